part of seal

pub proof fn a_match_is_a_seal(saved_header: [u8], checksum: Checksum) {
  claim (verdict_of(saved_header, checksum) != :unsealed) == is_sealed(saved_header)

  seals_are_whole(checksum)
}

proof fn seals_are_whole(checksum: Checksum) {
  claim seal_of(checksum).size == whole_size and is_seal_at(seal_of(checksum), 0)
}

// A header can be searched in two parts, if they overlap by the size of a seal.
pub proof fn verdict_of_parts(bytes: [u8], first_end: Int, second_start: Int, checksum: Checksum) {
  require 0 <= second_start <= first_end <= bytes.size
  require second_start == 0 or first_end >= min(second_start + whole_size, bytes.size)

  spec first = verdict_of(bytes[..first_end], checksum)
  spec second = verdict_of(bytes[second_start..], checksum)
  claim verdict_of(bytes, checksum)
    == if first == :opened or second == :unsealed { first } else { second }

  seals_are_whole(checksum)
  part_contains(bytes, 0, first_end, seal_of(checksum))
  part_contains(bytes, second_start, bytes.size, seal_of(checksum))
  part_is_sealed(bytes, 0, first_end)
  part_is_sealed(bytes, second_start, bytes.size)
}

proof fn part_contains(bytes: [u8], start: Int, end: Int, text: [u8]) {
  require 0 <= start <= end <= bytes.size

  claim bytes[start..end].contains(text)
    == any at in start..end - text.size + 1 { appears_at(bytes, text, at) }

  prove every at in start..end - text.size + 1 {
    appears_at(bytes, text, at) == appears_at(bytes[start..end], text, at - start)
  }

  prove every at in 0..end - start + 1 {
    if appears_at(bytes[start..end], text, at) { appears_at(bytes, text, start + at) }
  }
}

proof fn part_is_sealed(bytes: [u8], start: Int, end: Int) {
  require 0 <= start <= end <= bytes.size

  claim is_sealed(bytes[start..end])
    == any at in start..end - whole_size + 1 { is_seal_at(bytes, at) }

  prove every at in start..end - whole_size + 1 {
    is_seal_at(bytes, at) == is_seal_at(bytes[start..end], at - start)
  }

  prove every at in 0..end - start {
    if is_seal_at(bytes[start..end], at) { is_seal_at(bytes, start + at) }
  }
}

pub proof fn checksum_goes_on(pixels: [u8], more: [u8]) {
  claim checksum_of(pixels + more) == checksum_of(pixels).after(more)

  crc.crc32_of_concatenation(0, pixels, more)
}
