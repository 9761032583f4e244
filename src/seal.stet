// Tells a solver whether the safe has opened.
//
// The right twists in the wrong order give a portrait that only looks right. So a portrait's header
// has a checksum of its pixels, in a comment, and locking leaves the header alone.
import crc
import ./pgm { Pgm }
import ./picture { Picture }

const label = "ringsafe seal "

// A picture from another program is `unsealed`, and there's no telling.
pub type Verdict = opened | still_locked | unsealed

pub fn sealed(take picture: Picture) -> Pgm {
  comment = seal_of(picture)
  Pgm.new(picture, comment)
}

pub fn check(file: Pgm) -> Verdict {
  if not file.header.contains(label) { return :unsealed }
  if file.header.contains(seal_of(file.picture)) { :opened } else { :still_locked }
}

fn seal_of(picture: Picture) -> Text { "{label}{crc.crc32(0, picture.pixels).hex(8)}" }

test "a seal notices two pixels that have changed places" {
  frame = picture.Frame { width: 3, height: 3 }
  var file = sealed(Picture { frame, pixels: copy "123456789".bytes })
  expect file.header == "P5\n# ringsafe seal cbf43926\n3 3\n255\n".bytes
  expect check(file) == :opened
  file.picture.pixels.swap(0, 8)
  expect check(file) == :still_locked
  expect check(Pgm.new(file.picture, "from elsewhere")) == :unsealed
}
