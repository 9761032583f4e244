import ./picture { Point }
import ./rings { Ring }
import ./shears { max_degrees }

fn angles(round: Round, ring: Ring) -> List<Int> { round.courses[ring].legs.map(leg => leg.angle) }

test "a ring's twists fill its courses in order, and each course runs backwards" {
  twists = [1, 2, 3, 4, 5, 6].map(angle => Twist { ring: 3, angle }) + [Twist { ring: 0, angle: 7 }]
  [first, second] = rounds(Frame { width: 9, height: 9 }, twists) else panic("not two rounds")
  expect angles(first, 3) == [-4, -3, -2, -1] and angles(second, 3) == [-6, -5]
  expect angles(first, 0) == [-7] and angles(second, 0).is_empty()
}

test "a leg that isn't meant to wrap keeps its ring's rim in the picture, and near the ring" (
  frame: Frame,
  ring: Ring,
  row: u16,
) {
  band = Band(frame, ring)
  y = row % frame.height
  (left, right) = band.runs(y)
  if left.start == right.end { return }
  for angle in -max_degrees..=max_degrees {
    if Leg.new(band, angle).wraps { continue }
    for x in [left.start, right.end - 1] {
      first = x + shears.slide(shears.row_slope(angle), y, frame.height)
      expect 0 <= first < frame.width
      second = y + shears.slide(shears.column_slope(angle), first, frame.width)
      expect 0 <= second < frame.height
      third = first + shears.slide(shears.row_slope(angle), second, frame.height)
      expect 0 <= third < frame.width
      drift = distance(frame, Point { x: third, y: second }) - distance(frame, Point { x, y })
      expect drift.abs() < F64(max_drift)
    }
  }
}

fn distance(frame: Frame, point: Point) -> F64 {
  F64(point.x - frame.centre().x).hypot(F64(point.y - frame.centre().y))
}
