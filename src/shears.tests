type SmallSide = Int where 1 <= it <= 40

// Saved puzzles depend on every one of these numbers, which were worked out separately in Python.
test "the slopes never change" {
  expect sines == [
    0, 1144, 2287, 3430, 4572, 5712, 6850, 7987, 9121, 10252, 11380, 12505, 13626,
    14742, 15855, 16962, 18064, 19161, 20252, 21336, 22415, 23486, 24550, 25607, 26656, 27697,
    28729, 29753, 30767, 31772, 32768, 33754, 34729, 35693, 36647, 37590, 38521, 39441, 40348,
    41243, 42126, 42995, 43852, 44695, 45525, 46341, 47143, 47930, 48703, 49461, 50203, 50931,
    51643, 52339, 53020, 53684, 54332, 54963, 55578, 56175, 56756, 57319, 57865, 58393, 58903,
    59396, 59870, 60326, 60764, 61183, 61584, 61966, 62328, 62672, 62997, 63303, 63589, 63856,
    64104, 64332, 64540, 64729, 64898, 65048, 65177, 65287, 65376, 65446, 65496, 65526, 65536,
  ]
  expect half_tangents == [
    0, 572, 1144, 1716, 2289, 2861, 3435, 4008, 4583, 5158, 5734, 6310, 6888,
    7467, 8047, 8628, 9210, 9794, 10380, 10967, 11556, 12146, 12739, 13333, 13930, 14529,
    15130, 15734, 16340, 16949, 17560, 18175, 18792, 19413, 20036, 20663, 21294, 21928, 22566,
    23208, 23853, 24503, 25157, 25815, 26478, 27146, 27818, 28496, 29179, 29866, 30560, 31259,
    31964, 32675, 33392, 34116, 34846, 35583, 36327, 37078, 37837, 38604, 39378, 40161, 40951,
    41751, 42560, 43377, 44205, 45042, 45889, 46746, 47615, 48494, 49385, 50288, 51202, 52130,
    53070, 54024, 54991, 55973, 56970, 57981, 59009, 60053, 61113, 62191, 63287, 64402, 65536,
  ]
}

test "three shears, worked by hand" {
  // 30 degrees has the slopes -0.268 and 0.5. From the centre, (10, 0) stays in its row, slides
  // down by 5, and then left by 1.
  shears = Shears.new(Frame { width: 41, height: 41 }, 30)
  expect shears.move(Point { x: 30, y: 20 }) == Point { x: 29, y: 25 }
}

test "the shears wrap at the edges" {
  // The top right corner slides right by 5 and wraps to column 4. That slides up by 8 and wraps to
  // row 33, which slides left by 3.
  shears = Shears.new(Frame { width: 41, height: 41 }, 30)
  expect shears.move(Point { x: 40, y: 0 }) == Point { x: 1, y: 33 }
}

test "a quarter turn of an odd square is exact" {
  shears = Shears.new(Frame { width: 9, height: 9 }, 90)
  for y in 0..9 {
    for x in 0..9 {
      expect shears.move(Point { x, y }) == Point { x: 8 - y, y: x }
    }
  }
}

test "away from the edges, a point lands within two pixels of a true rotation" (dx: i8, dy: i8) {
  frame = Frame { width: 600, height: 600 }
  for angle in -max_degrees..=max_degrees {
    moved = Shears.new(frame, angle).move(Point { x: 300 + Int(dx), y: 300 + Int(dy) })
    (sin, cos) = (F64(angle).to_radians().sin(), F64(angle).to_radians().cos())
    expect (F64(moved.x - 300) - (F64(dx) * cos - F64(dy) * sin)).abs() < 2.0
    expect (F64(moved.y - 300) - (F64(dx) * sin + F64(dy) * cos)).abs() < 2.0
  }
}

test "the opposite angle takes every point back" (
  width: SmallSide,
  height: SmallSide,
  angle: Angle,
) {
  frame = Frame { width, height }
  (there, back) = (Shears.new(frame, angle), Shears.new(frame, -angle))
  for y in 0..height {
    for x in 0..width {
      expect back.move(there.move(Point { x, y })) == Point { x, y }
    }
  }
}

fn distance(frame: Frame, x: Int, y: Int) -> F64 {
  F64(x - frame.centre().x).hypot(F64(y - frame.centre().y))
}

test "shears that don't wrap keep a point at nearly the same distance from the centre" (
  frame: Frame,
  column: u16,
  row: u16,
) {
  (x, y) = (column % frame.width, row % frame.height)
  for angle in -max_degrees..=max_degrees {
    first = x + slide(row_slope(angle), y, frame.height)
    if not (0 <= first < frame.width) { continue }
    second = y + slide(column_slope(angle), first, frame.width)
    if not (0 <= second < frame.height) { continue }
    third = first + slide(row_slope(angle), second, frame.height)
    expect (distance(frame, third, second) - distance(frame, x, y)).abs() < F64(max_drift)
  }
}
