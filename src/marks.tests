import crc
import ./helpers { noise, plain_ring }

// Up to three batches of rows.
type Height = Int where 1 <= it <= 300
type Width = Int where 1 <= it <= 60

fn ring_at(frame: Frame, at: Int) -> Ring {
  plain_ring(at % frame.width, at / frame.width, frame.width, frame.height)
}

// It follows the words of README.md, and calls nothing of the real one.
fn plain_marks(picture: Picture) -> Text {
  var shares = List.filled(12, List<u8>())
  for at, pixel in picture.pixels { shares[ring_at(picture.frame, at)].push(pixel) }
  "ringsafe rings {shares.map(share => crc.crc32(0, share).hex(8)).join(" ")}"
}

test "a changed pixel makes just its own ring wrong" (width: Width, height: Height, place: u16) {
  var picture = noise(width, height)
  header = plain_marks(picture)
  expect of(picture) == header
  expect wrong_rings(header, picture) == some([])

  at = place % picture.pixels.size
  picture.pixels[at] ^= 1
  expect wrong_rings(header, picture) == some([ring_at(picture.frame, at)])
}

test "marks aren't whole if any byte is missing, added or misspelled" {
  whole = "ringsafe rings{" 0123cdef".repeat(12)}"
  expect find(whole) == 0
  for at in 0..whole.size {
    (before, after) = (whole[..at], whole[at + 1..])
    expect find(before) is none and find("{before}{after}\n") is none
    for other in ["C", "g", "\t", "\n"] {
      if other[0] != whole[at] { expect find("{before}{other}{after}") is none }
    }

    if whole[at] == ' ' {
      expect find("{before}  {after}") is none and find("{before}0 {after}") is none
    }
  }
}

test "the first whole set counts, whatever is around it" {
  picture = noise(30, 30)
  (right, blank) = (plain_marks(picture), "ringsafe rings{" 00000000".repeat(12)}")
  before = each("", "#x", "ringsafe rings", "ringsafe rings ", blank[..blank.size - 1])
  between = each("", "0", " 00000000", "\n# ")
  expect wrong_rings("{before}{right}{between}{blank}", picture) == some([])
  expect wrong_rings("{before}{blank}{between}{right}", picture)?.size == 12
  expect wrong_rings(before, picture) is none
}
