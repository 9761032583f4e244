// Turns a picture's points about its centre by three whole-pixel shears (Paeth's method).
//
// The first slides each row sideways, the second slides each column up or down, and the third is
// the first again. What slides off one edge comes back at the other, so no two points ever meet.
part proofs/drift, proofs/shears

import ./picture { Coordinate, Frame, Point, Side, reflected }

// Beyond a quarter turn, the rows' slope grows without limit and the result is just noise.
pub const max_degrees = 90

// Whole degrees, clockwise.
pub type Angle = Int where -max_degrees <= it <= max_degrees

// Slopes are in fixed point, so that a picture locked on one machine unlocks on any other.
pub const one = 1 << 16

pub type Slope = Int where -one <= it <= one
type SlopesByDegree = List<Slope> where it.size == max_degrees + 1

const sines: SlopesByDegree = slopes_by_degree(radians => radians.sin()) else panic("too steep")

const half_tangents: SlopesByDegree =
  slopes_by_degree(radians => (radians / 2.0).tan()) else panic("too steep")

fn slopes_by_degree(slope: fn(F64) -> F64) -> SlopesByDegree? {
  var slopes = List<Slope>()
  for degrees in 0..=max_degrees {
    slopes.push(try (slope(F64(degrees).to_radians()) * F64(one)).round().to_int(0, one))
  }

  SlopesByDegree.of(slopes)
}

pub fn row_slope(angle: Angle) -> Slope {
  if angle < 0 { half_tangents[-angle] } else { -half_tangents[angle] }
}

pub fn column_slope(angle: Angle) -> Slope {
  if angle < 0 { -sines[-angle] } else { sines[angle] }
}

// How far a shear slides line number `line` of `count`. Halves round away from zero, so that the
// opposite slope slides it back by exactly as much.
pub fn slide(slope: Slope, line: Coordinate, count: Side) -> Int {
  exact = slope * (line - count / 2)
  if exact < 0 { -((one / 2 - exact) / one) } else { (one / 2 + exact) / one }
}

// Shears that don't wrap change a pixel's distance from the centre by less than this. Rounding the
// three slides can add 2 pixels, and rounding the slopes up to 1 in the largest picture.
pub const max_drift = 3

// Where the three shears take a point. `Shears.move` is the fast version.
pub spec fn sheared(frame: Frame, angle: Angle, point: Point) -> Point {
  opaque

  claim frame.has(result)

  x = slid(point.x, slide(row_slope(angle), point.y, frame.height), frame.width)
  y = slid(point.y, slide(column_slope(angle), x, frame.width), frame.height)
  Point { x: slid(x, slide(row_slope(angle), y, frame.height), frame.width), y }
}

pub spec fn slid(at: Int, distance: Int, length: Side) -> Int {
  claim 0 <= result < length

  (at + distance).floor_mod(length)
}

// Whether the shears slide a point along neither the first row nor the first column.
pub spec fn avoids_first_lines(frame: Frame, angle: Angle, point: Point) -> Bool {
  x = slid(point.x, slide(row_slope(angle), point.y, frame.height), frame.width)
  point.y > 0 and x > 0 and sheared(frame, angle, point).y > 0
}

// The three shears for one angle.
pub type Shears {
  pub readonly frame: Frame,
  pub readonly angle: Angle,
  rows: List<u16>,
  columns: List<u16>,
}
  claim are_slides(@rows, row_slope(@angle), @frame.height, @frame.width)
  claim are_slides(@columns, column_slope(@angle), @frame.width, @frame.height)

pub fn Shears.new(frame: Frame, angle: Angle) -> Shears {
  claim result.frame == frame and result.angle == angle

  Shears {
    frame,
    angle,
    rows: wrapped_slides(row_slope(angle), frame.height, frame.width),
    columns: wrapped_slides(column_slope(angle), frame.width, frame.height),
  }
}

// The slide of each of `count` lines that are `length` pixels long. They're worked out once, and
// already wrapped, so that moving a point needs no multiplication or division.
fn wrapped_slides(slope: Slope, count: Side, length: Side) -> List<u16> {
  claim are_slides(result, slope, count, length)

  List.filled_by(count, line => u16(slide(slope, line, count).floor_mod(length)))
}

spec fn are_slides(slides: [u16], slope: Slope, count: Side, length: Side) -> Bool {
  slides.size == count
    and every line in 0..count { slides[line] == slide(slope, line, count).floor_mod(length) }
}

pub inline fn Shears.move(self, point: Point) -> Point {
  proved require @frame.has(point)
  claim result == sheared(@frame, @angle, point)

  x = add_around(point.x, @rows[point.y], @frame.width)
  y = add_around(point.y, @columns[x], @frame.height)
  Point { x: add_around(x, @rows[y], @frame.width), y }
}

inline fn add_around(at: Coordinate, wrapped: u16, length: Side) -> Coordinate {
  proved require at < length and wrapped < length
  claim every distance: Int {
    if distance.floor_mod(length) == wrapped { result == slid(at, distance, length) }
  }

  // A long walk wraps at random, so this has no branch. `past >> 63` is all ones if it's negative.
  past = at - length + wrapped
  past + (length & (past >> 63))
}
