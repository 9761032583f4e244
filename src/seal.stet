// Tells a solver whether the safe has opened.
//
// The right twists in the wrong order give a portrait that only looks right. So a portrait's header
// has a checksum of its pixels, in a comment, and locking leaves that alone.
part proofs/seal

import crc
import ./pgm
import ./picture { Frame }

const label = "ringsafe seal "
pub const checksum_digits = 8
pub const hex_digits = ascii_set("0123456789abcdef")

pub const whole_size = label.size + checksum_digits

// A picture from another program is `unsealed`, and there's no telling.
pub type Verdict = opened | still_locked | unsealed

// The checksum of the pixels so far.
pub data Checksum { crc: u32 = 0 }

pub fn Checksum.of(pixels: [u8]) -> Checksum { Checksum { crc: crc.crc32(0, pixels) } }

pub fn Checksum.add(edit self, pixels: [u8]) { @crc = crc.crc32(@crc, pixels) }

pub fn Checksum.digits(self) -> Text { @crc.hex(checksum_digits) }

pub spec fn Checksum.after(self, pixels: [u8]) -> Checksum {
  Checksum { crc: crc.crc32_of(@crc, pixels) }
}

pub spec fn checksum_of(pixels: [u8]) -> Checksum { Checksum {}.after(pixels) }

pub spec fn verdict_of(saved_header: [u8], checksum: Checksum) -> Verdict {
  opaque

  claim if result == :still_locked { is_sealed(saved_header) }

  if saved_header.contains(seal_of(checksum)) { return :opened }
  if is_sealed(saved_header) { :still_locked } else { :unsealed }
}

// The verdict on a whole file. It's none if the bytes aren't a picture.
pub spec fn verdict_on(bytes: [u8]) -> Verdict? {
  (_, size) = try pgm.header_of(bytes)
  if not pgm.is_picture(bytes) { return none }
  verdict_of(bytes[..size], checksum_of(bytes[size..]))
}

pub spec fn is_sealed(saved_header: [u8]) -> Bool {
  opaque

  any at in 0..saved_header.size { is_seal_at(saved_header, at) }
}

spec fn is_seal_at(bytes: [u8], at: Int) -> Bool {
  appears_at(bytes, label, at)
    and at + whole_size <= bytes.size
    and every i in at + label.size..at + whole_size { hex_digits.has(bytes[i]) }
}

// Its size doesn't depend on the checksum, so a file can leave room for it.
pub fn header(frame: Frame, checksum: Checksum) -> List<u8> { pgm.header(frame, seal_of(checksum)) }

pub fn check(saved_header: [u8], checksum: Checksum) -> Verdict {
  claim result == verdict_of(saved_header, checksum)

  if saved_header.contains(seal_of(checksum)) { return :opened }
  if has_seal(saved_header) { :still_locked } else { :unsealed }
}

// It only goes through the pixels if there's a seal.
pub fn check_picture(file: pgm.Pgm) -> Verdict {
  claim result == verdict_of(file.header, checksum_of(file.picture.pixels))

  proof a_match_is_a_seal(file.header, checksum_of(file.picture.pixels))
  if not has_seal(file.header) { return :unsealed }
  check(file.header, Checksum.of(file.picture.pixels))
}

// A comment may have the label with no checksum after it, and that's no seal.
pub fn has_seal(saved_header: [u8]) -> Bool {
  claim result == is_sealed(saved_header)

  var rest = saved_header
  while rest.cut_bytes(label).1 is some(after) {
    invariant rest.size <= saved_header.size
      and rest == saved_header[saved_header.size - rest.size..]
    invariant every at in 0..saved_header.size - rest.size { not is_seal_at(saved_header, at) }

    if after.skip(0, hex_digits) >= checksum_digits { return true }
    rest = after
  }

  false
}

pub fn seal_of(checksum: Checksum) -> Text { "{label}{checksum.digits()}" }
