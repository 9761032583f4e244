// Turns a picture's points about its centre by three whole-pixel shears (Paeth's method).
//
// The first slides each row sideways, the second slides each column up or down, and the third is
// the first again. What slides off one edge comes back at the other, so no two points ever meet.
import ./picture { Coordinate, Frame, Point, Side }

// Beyond a quarter turn, the rows' slope grows without limit and the result is just noise.
pub const max_degrees = 90

// Whole degrees, clockwise.
pub type Angle = Int where -max_degrees <= it <= max_degrees

// Slopes are in fixed point, so that a picture locked on one machine unlocks on any other.
const one = 1 << 16

type Slope = Int where -one <= it <= one
type Slopes = List<Slope> where it.size == max_degrees + 1

const sines: Slopes = slopes_by_degree(radians => radians.sin())
const half_tangents: Slopes = slopes_by_degree(radians => (radians / 2.0).tan())

fn slopes_by_degree(slope: fn(F64) -> F64) -> Slopes {
  List.filled_by(max_degrees + 1, degrees => {
    (slope(F64(degrees).to_radians()) * F64(one)).round().to_int(0, one) else panic("too steep")
  })
}

fn row_slope(angle: Angle) -> Slope {
  if angle < 0 { half_tangents[-angle] } else { -half_tangents[angle] }
}

fn column_slope(angle: Angle) -> Slope {
  if angle < 0 { -sines[-angle] } else { sines[angle] }
}

// How far a shear slides line number `line` of `count`. Halves round away from zero, so that the
// opposite slope slides it back by exactly as much.
fn slide(slope: Slope, line: Coordinate, count: Side) -> Int {
  exact = slope * (line - count / 2)
  if exact < 0 { -((one / 2 - exact) / one) } else { (one / 2 + exact) / one }
}

// The three shears for one angle. The slides are worked out once, and already wrapped, so that
// moving a point needs no multiplication or division.
pub type Shears { frame: Frame, row_slides: List<u16>, column_slides: List<u16> }

pub fn Shears.new(frame: Frame, angle: Angle) -> Shears {
  Shears {
    frame,
    row_slides: wrapped_slides(row_slope(angle), frame.height, frame.width),
    column_slides: wrapped_slides(column_slope(angle), frame.width, frame.height),
  }
}

// The slide of each of `count` lines that are `length` pixels long.
fn wrapped_slides(slope: Slope, count: Side, length: Side) -> List<u16> {
  List.filled_by(count, line => u16(slide(slope, line, count).floor_mod(length)))
}

// Returns where the three shears take a point.
pub inline fn Shears.move(self, point: Point) -> Point {
  x = add_around(point.x, @row_slides[point.y], @frame.width)
  y = add_around(point.y, @column_slides[x], @frame.height)
  Point { x: add_around(x, @row_slides[y], @frame.width), y }
}

inline fn add_around(at: Coordinate, distance: u16, length: Side) -> Coordinate {
  sum = at + distance
  if sum < length { sum } else { sum - length }
}
