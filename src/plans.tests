import ./helpers { noise, plain_ring }

type SmallSide = Int where 1 <= it <= 48
type Twists = List<Twist> where it.size <= 12

// The commands take the same steps, but save the last pass as it's drawn.
fn locked(take picture: Picture, twists: [Twist]) -> Picture {
  last_pass = Plan(picture.frame, twists).make_all_but_last(edit picture)
  var spare = List<u8>()
  last_pass.twist(edit picture, edit spare)
  picture
}

fn unlocked(take picture: Picture, twists: [Twist]) -> Picture {
  locked(picture, safe.undoing(twists))
}

// The plain version follows the words of SPEC.md and README.md, and calls nothing of the real one.
// It carries each pixel forwards, where the real one fetches it.
fn plain_twist(pixels: [u8], width: Int, height: Int, twist: Twist) -> List<u8> {
  radians = F64(twist.angle).to_radians()
  var twisted = copy pixels
  for at, pixel in pixels {
    var x = at % width, y = at / width
    if plain_ring(x, y, width, height) != twist.ring { continue }
    loop {
      x = (x + plain_slide(-(radians / 2.0).tan(), y - height / 2)).floor_mod(width)
      y = (y + plain_slide(radians.sin(), x - width / 2)).floor_mod(height)
      x = (x + plain_slide(-(radians / 2.0).tan(), y - height / 2)).floor_mod(width)
      if plain_ring(x, y, width, height) == twist.ring { break }
    }

    twisted[y * width + x] = pixel
  }

  twisted
}

fn plain_slide(slope: F64, offset: Int) -> Int {
  ((slope * 65_536.0).round() / 65_536.0 * F64(offset)).round().to_int() else panic("not finite")
}

test "locking matches the plain version" (width: SmallSide, height: SmallSide, twists: Twists) {
  picture = noise(width, height)
  var expected = copy picture.pixels
  for twist in twists { expected = plain_twist(expected, width, height, twist) }
  expect locked(picture, twists).pixels == expected
}

// Generated pictures are small, and their rings only a pixel or two wide.
test "every ring of a larger picture matches the plain version" {
  picture = noise(131, 100)
  twist = Twist { ring: each(0..rings.ring_count), angle: each(-90, -37, 8, 71) }
  expected = plain_twist(picture.pixels, 131, 100, twist)
  expect expected != picture.pixels
  expect locked(picture, [twist]).pixels == expected
}

test "the longest and thinnest pictures match the plain version" {
  (width, height) = each((65_535, 1), (1, 65_535), (65_535, 2), (2, 65_535))
  picture = noise(width, height)
  twist = Twist { ring: 11, angle: 89 }
  expect locked(picture, [twist]).pixels == plain_twist(picture.pixels, width, height, twist)
}

test "a twist only shuffles its own ring" (width: SmallSide, height: SmallSide, twist: Twist) {
  // Between them, the two pictures give each pixel a label of its own.
  frame = Frame { width, height }
  columns =
    locked(Picture { frame, pixels: List.filled_by(frame.area(), i => u8(i % width)) }, [twist])
  rows =
    locked(Picture { frame, pixels: List.filled_by(frame.area(), i => u8(i / width)) }, [twist])
  origins = List.filled_by(frame.area(), i => Int(rows.pixels[i]) * width + columns.pixels[i])

  expect origins.sorted() == List.filled_by(frame.area(), i => i)
  for at, origin in origins {
    expect origin == at or plain_ring(at % width, at / width, width, height) == twist.ring
  }
}

test "unlocking undoes locking" (width: SmallSide, height: SmallSide, twists: Twists, seed: u8) {
  picture = noise(width, height, seed)
  expect unlocked(locked(picture, twists), twists) == picture
}

test "order matters within a ring, and not between rings" {
  picture = noise(96, 96)
  first = Twist { ring: 6, angle: 40 }
  same_ring = Twist { ring: 6, angle: -17 }
  other_ring = Twist { ring: 7, angle: -17 }
  expect unlocked(locked(picture, [first, same_ring]), [same_ring, first]) != picture
  expect unlocked(locked(picture, [first, other_ring]), [other_ring, first]) == picture
}

// Wide rings, walks that last into every queue, and more twists of a ring than one pass can make.
test "long walks and long combinations match the plain version" {
  (width, height) = each((300, 300), (331, 210), (8200, 30))
  picture = noise(width, height)
  twists = List.filled_by(30, i => Twist { ring: 11 - i % 5, angle: i * 67 % 181 - 90 })
  var expected = copy picture.pixels
  for twist in twists { expected = plain_twist(expected, width, height, twist) }
  expect locked(picture, twists).pixels == expected
}

// Only a large picture needs several waves, so this asks for them.
test "a pass gives the same picture in any number of waves" {
  picture = noise(210, 331)
  twists = List.filled_by(12, i => Twist { ring: 11 - i % 4, angle: 85 - 17 * (i / 4) })
  round = courses.rounds(picture.frame, twists)[0]
  var twisted = copy picture, spare = List.filled(each(0, picture.pixels.size), u8(7))
  Pass(round, each(2, 3, 7)).twist(edit twisted, edit spare)
  expect twisted == locked(picture, twists)
}

test "only a round with many strays is made in waves" {
  twists = List.filled_by(16, i => Twist { ring: 8 + i % 4, angle: 85 })
  expect Plan(Frame { width: 1500, height: 1000 }, twists).first.wave_count == 1
  expect Plan(Frame { width: 1000, height: 1500 }, twists).first.wave_count > 1
}
