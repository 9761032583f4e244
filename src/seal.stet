// Tells a solver whether the safe has opened.
//
// The right twists in the wrong order give a portrait that only looks right. So a portrait's header
// has a checksum of its pixels, in a comment, and locking leaves the header alone.
import crc
import ./pgm
import ./picture { Frame }

const label = "ringsafe seal "
const checksum_digits = 8
const hex_digits = ascii_set("0123456789abcdef")

pub const whole_size = label.size + checksum_digits

// A picture from another program is `unsealed`, and there's no telling.
pub type Verdict = opened | still_locked | unsealed

// The checksum of the pixels so far.
pub data Checksum { crc: u32 = 0 }

pub fn Checksum.add(edit self, pixels: [u8]) { @crc = crc.crc32(@crc, pixels) }

// Its size doesn't depend on the checksum, so a file can leave room for it.
pub fn header(frame: Frame, checksum: Checksum) -> List<u8> { pgm.header(frame, seal_of(checksum)) }

pub fn check(saved_header: [u8], checksum: Checksum) -> Verdict {
  if saved_header.contains(seal_of(checksum)) { return :opened }
  if has_seal(saved_header) { :still_locked } else { :unsealed }
}

// It only goes through the pixels if there's a seal.
pub fn check_picture(file: pgm.Pgm) -> Verdict {
  if not has_seal(file.header) { return :unsealed }
  var checksum = Checksum {}
  checksum.add(file.picture.pixels)
  check(file.header, checksum)
}

// A comment may have the label with no checksum after it, and that's no seal.
pub fn has_seal(saved_header: [u8]) -> Bool {
  var rest = saved_header
  while rest.cut_bytes(label).1 is some(after) {
    if after.skip(0, hex_digits) >= checksum_digits { return true }
    rest = after
  }

  false
}

fn seal_of(checksum: Checksum) -> Text { "{label}{checksum.crc.hex(checksum_digits)}" }
