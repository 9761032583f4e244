import ./rings { Ring }
import ./shears { Shears, max_degrees }

fn slid_in_lanes(axis: Axis, at: Int, line: Int, slope: Slope) -> Int {
  var along = [u16(at)]
  axis.shear(edit along, [u16(line)], _ => Rate(slope))
  along[0]
}

// Returns the first line of the largest picture that a slope slides by the wrong distance.
fn wrong_slide(slope: Slope) -> Int? {
  side = picture.max_side
  lines = List.filled_by(side, line => u16(line))
  var along = List.filled(side, u16(0))
  rate = Rate(slope)
  Axis(side, side).shear(edit along, lines, _ => rate)
  lines.find_where(line => along[line] != shears.slide(slope, line, side).floor_mod(side))
}

test "every slide of every angle is exact" {
  for angle in 0..=max_degrees {
    expect wrong_slide(shears.row_slope(angle)) is none
    expect wrong_slide(shears.column_slope(angle)) is none
  }
}

// Tries both sides of the seam, as many laps away as a slide can go.
fn wraps_exactly(length: Side, lines: Side) -> Bool {
  axis = Axis(length, lines)
  [0, lines / 2, lines - 1].all(line => {
    slide = line - lines / 2
    [(-slide).floor_mod(length), (-slide - 1).floor_mod(length)].all(at => {
      slid_in_lanes(axis, at, line, shears.one) == (at + slide).floor_mod(length)
    })
  })
}

test "a side of any length wraps exactly" {
  for length in 1..=picture.max_side {
    expect wraps_exactly(length, picture.max_side)
    expect wraps_exactly(length, min(2 * length + 1, picture.max_side))
  }
}

fn expect_plain_move(frame: Frame, angle: Angle, ring: Ring, x: u16, y: u16) {
  from = Point { x: x % frame.width, y: y % frame.height }
  expected = Shears.new(frame, angle).move(from)
  (torus, band) = (Torus(frame), Band(frame, ring))
  var tile = Tile([pack(from), pack(from).opposite(frame)])
  tile.move(torus, proof_only([angle]), _ => Slopes(angle))
  expect tile.at(0).point() == expected
  expect has(tile.inside(torus, band), 0) == band.has(expected)
  if not has(tile.parted(), 0) { expect tile.at(1) == tile.at(0).opposite(frame) }
}

test "a point moves as the tables say" (frame: Frame, angle: Angle, ring: Ring, x: u16, y: u16) {
  expect_plain_move(frame, angle, ring, x, y)
  small = Frame { width: frame.width % 8191 + 1, height: frame.height % 8191 + 1 }
  expect_plain_move(small, angle, ring, x, y)
}
