type SmallSide = Int where 1 <= it <= 60

fn rings_at(frame: Frame, point: Point) -> List<Int> {
  var found = List<Int>()
  for ring in 0..ring_count {
    if Band.new(frame, ring).has(point) { found.push(ring) }
  }

  found
}

test "the rings of a 240-pixel square are 10 pixels wide" {
  frame = Frame { width: 240, height: 240 }
  expect rings_at(frame, Point { x: 120, y: 120 }) == [0]
  expect rings_at(frame, Point { x: 129, y: 120 }) == [0]
  expect rings_at(frame, Point { x: 130, y: 120 }) == [1]
  expect rings_at(frame, Point { x: 114, y: 112 }) == [1]
  expect rings_at(frame, Point { x: 120, y: 11 }) == [10]
  expect rings_at(frame, Point { x: 120, y: 10 }) == [11]
}

test "the last ring reaches the corners of the largest picture" {
  frame = Frame { width: picture.max_side, height: picture.max_side }
  expect rings_at(frame, Point { x: each(0, 65_534), y: each(0, 65_534) }) == [11]
}

test "every pixel is in exactly one ring" (frame: Frame, x: u16, y: u16) {
  expect rings_at(frame, Point { x: x % frame.width, y: y % frame.height }).size == 1
}

test "a ring's runs hold its pixels and no others" (
  width: SmallSide,
  height: SmallSide,
  ring: Ring,
) {
  band = Band.new(Frame { width, height }, ring)
  for y in 0..height {
    (left, right) = band.runs(y)
    expect left.end <= right.start and right.end <= width
    for x in 0..width {
      is_listed = left.start <= x < left.end or right.start <= x < right.end
      expect is_listed == band.has(Point { x, y })
    }
  }
}
