import ./rings

test "a seed always gives the same sitter, and another seed gives another" {
  expect draw(40, 7) == draw(40, 7)
  expect draw(40, 7) != draw(40, 8)
}

test "any seed can be drawn, down to a single pixel" (seed: Int) {
  for side in [1, 2, 9] {
    expect draw(side, seed).frame == Frame { width: side, height: side }
  }
}

// A twist of a flat ring wouldn't show.
test "every ring has both light and dark in it" (seed: Int) {
  drawn = draw(96, seed)
  for ring in 0..rings.ring_count {
    band = rings.Band.new(drawn.frame, ring)
    var darkest = 255, lightest = 0
    for at, grey in drawn.pixels {
      if band.has(picture.Point { x: at % 96, y: at / 96 }) {
        (darkest, lightest) = (min(darkest, grey), max(lightest, grey))
      }
    }

    expect lightest - darkest >= 25
  }
}

type QuickSide = Int where smallest_quick_side <= it <= 2000

// A wrong tone seldom changes a grey, so this looks at the tones, and with room to spare.
fn expect_plain_tones(side: Side, seed: Int, rows: [Int]) {
  portrait = Portrait(side, seed)
  var line = Scanline(portrait.canvas)
  for row in rows {
    portrait.sitter.paint_row(portrait.canvas, portrait.wallpaper, row, edit line)
    for column in 0..side {
      error = F64(line.tones[column]) - portrait.sitter.spot_at(column, row, side).tone
      expect error.abs() < scanline.tolerance / 3.0
    }
  }
}

test "a row's quick tones are close to the plain ones" (side: QuickSide, seed: Int, row: u16) {
  expect_plain_tones(side, seed, [row % side])
}

// Wide pixels reach furthest from their shapes. These seeds have every feature between them.
test "the quick tones are close in every row of the smallest portraits that use them" {
  side = smallest_quick_side + each(0, 1, 37)
  expect_plain_tones(side, each(1..9), List.filled_by(side, row => row))
}

// Narrow pixels are the most sensitive to an outline.
test "the quick tones are close in the rows through the largest portrait's features" {
  expect_plain_tones(picture.max_side, each(5, 6), [14_000, 29_700, 37_400, 40_400, 42_800, 58_000])
}

test "the greys are exactly the plain ones" {
  (side, seed) = each((99, 1), (100, 2), (333, 3))
  sitter = Sitter.new(seed)
  expected = List.filled_by(side * side, at => sitter.spot_at(at % side, at / side, side).grey())
  expect draw(side, seed).pixels == expected
}
