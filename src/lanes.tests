import ./rings { Band, Ring }
import ./shears { Shears, max_degrees }

const widest_for_f32 = 8191

// Returns the first line that a slope slides by the wrong distance.
fn wrong_slide<T: Lane>(side: Side, slope: Slope) -> Int? {
  frame = Frame { width: side, height: side }
  (shape, fast) = (torus<T>(frame), T(nudged(frame, slope)))
  for line in 0..side {
    // A half rounds one way from an even place, and the other way from an odd one.
    for from in [T.bias(), T.bias() + 1.0] {
      distance = shape.slide_across(from, T(line) + T.bias(), fast) - from
      if distance != T(shears.slide(slope, line, side)) { return line }
    }
  }

  none
}

test "every slide of every angle is exact" {
  expect fits_f32(Frame { width: widest_for_f32, height: widest_for_f32 })
  expect not fits_f32(Frame { width: 1, height: widest_for_f32 + 1 })
  for angle in 0..=max_degrees {
    for slope in [shears.row_slope(angle), shears.column_slope(angle)] {
      expect wrong_slide<F32>(widest_for_f32, slope) is none
      expect wrong_slide<F64>(picture.max_side, slope) is none
    }
  }
}

// Tries both sides of the seam, as many laps away as two slides can go.
fn wraps_exactly<T: Lane>(side: Side, furthest: Int) -> Bool {
  laps = furthest / side + 1
  [-laps, -1, 0, 1, laps].all(lap => [lap * side - 1, lap * side].all(at => {
    axis<T>(side).wrap(T(at) + T.bias()) - T.bias() == T(at.floor_mod(side))
  }))
}

test "a side of any length wraps exactly" {
  for side in 1..=widest_for_f32 { expect wraps_exactly<F32>(side, widest_for_f32) }
  for side in 1..=picture.max_side { expect wraps_exactly<F64>(side, picture.max_side) }
}

fn expect_plain_move<T: Lane>(frame: Frame, angle: Angle, ring: Ring, x: u16, y: u16) {
  from = Point { x: x % frame.width, y: y % frame.height }
  expected = Shears.new(frame, angle).move(from)
  (shape, slopes, band) = (torus<T>(frame), Slopes(frame, angle), Band(frame, ring))
  point = pack(u16(from.x), u16(from.y))
  var points = [point; tile_size]
  points[1] = opposite(frame, point)
  var moved = tile<T>(points)
  moved.move(shape, grid(T(slopes.row)), grid(T(slopes.column)))
  moved.wrap_last_shear(shape)
  moved.store(edit points)
  expect points[0] == pack(u16(expected.x), u16(expected.y))
  expect shape.is_between(moved.x[0][0], moved.y[0][0], T(band.inner), T(band.outer))
    == band.has(expected)
  if from.y > 0 and moved.parted() & 1 == 0 { expect points[1] == opposite(frame, points[0]) }
}

test "a point moves as in whole numbers" (frame: Frame, angle: Angle, ring: Ring, x: u16, y: u16) {
  if not fits_f32(frame) { expect_plain_move<F64>(frame, angle, ring, x, y) }
  small = Frame {
    width: frame.width % widest_for_f32 + 1,
    height: frame.height % widest_for_f32 + 1,
  }

  expect_plain_move<F32>(small, angle, ring, x, y)
}
