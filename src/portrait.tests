import ./rings

test "a seed always gives the same sitter, and another seed gives another" {
  expect draw(40, 7) == draw(40, 7)
  expect draw(40, 7) != draw(40, 8)
}

test "any seed can be drawn, down to a single pixel" (seed: Int) {
  for side in [1, 2, 9] {
    expect draw(side, seed).frame == Frame { width: side, height: side }
  }
}

// A twist of a flat ring wouldn't show.
test "every ring has both light and dark in it" (seed: Int) {
  drawn = draw(96, seed)
  for ring in 0..rings.ring_count {
    band = rings.Band.new(drawn.frame, ring)
    var darkest = 255, lightest = 0
    for at, grey in drawn.pixels {
      if band.has(picture.Point { x: at % 96, y: at / 96 }) {
        (darkest, lightest) = (min(darkest, grey), max(lightest, grey))
      }
    }

    expect lightest - darkest >= 25
  }
}
