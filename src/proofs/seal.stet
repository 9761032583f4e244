part of seal

pub proof fn a_match_is_a_seal(saved_header: [u8], checksum: Checksum) {
  claim (verdict_of(saved_header, checksum) != :unsealed) == is_sealed(saved_header)
}

// A header can be searched in two parts, if they overlap by the size of a seal.
pub proof fn verdict_of_parts(bytes: [u8], first_end: Int, second_start: Int, checksum: Checksum) {
  require 0 <= second_start <= first_end <= bytes.size
  require second_start == 0 or first_end >= min(second_start + whole_size, bytes.size)

  spec first = verdict_of(bytes[..first_end], checksum)
  spec second = verdict_of(bytes[second_start..], checksum)
  claim verdict_of(bytes, checksum)
    == if first == :opened or second == :unsealed { first } else { second }

  part_is_sealed(bytes, second_start, bytes.size)
}

proof fn part_is_sealed(bytes: [u8], start: Int, end: Int) {
  require 0 <= start <= end <= bytes.size

  claim is_sealed(bytes[start..end])
    == any at in start..end - whole_size + 1 { is_seal_at(bytes, at) }

  prove every at in start..end - whole_size + 1 {
    is_seal_at(bytes, at) == is_seal_at(bytes[start..end], at - start)
  }
}

pub proof fn a_seal_is_found(bytes: [u8], at: Int, checksum: Checksum) {
  require appears_at(bytes, seal_of(checksum), at)

  claim verdict_of(bytes, checksum) == :opened and is_sealed(bytes)
}

pub proof fn digits_tell_checksums_apart(a: Checksum, b: Checksum) {
  claim if a.digits() == b.digits() { a == b }
}
