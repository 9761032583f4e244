// Divides a picture into twelve concentric rings.
//
// They're equally wide, and together span the picture's shorter side. The last one also takes
// whatever lies beyond, out to the corners, so that every pixel is in exactly one ring.
import ./picture { Frame, Point }

pub const ring_count = 12

// Rings are numbered from the centre outwards.
pub type Ring = Int where 0 <= it < ring_count

pub fn letter(ring: Ring) -> Char { Char(u8('A' + ring)) }

// The square of a distance from the centre. Comparing squares keeps the rings' edges exact.
type Square = Int where 0 <= it <= 1 << 32

// Further from the centre than any pixel of any picture.
const beyond_the_corners = 1 << 32

// One ring of one picture: the pixels whose squared distance is in inner..outer.
pub data Band { frame: Frame, inner: Square, outer: Square }
  where inner <= outer,
    (if outer == beyond_the_corners { inner } else { outer }) <= inner_edge(frame, ring_count - 1)

// The columns start..end of one row.
pub data Run { start: Size, end: Size } where start <= end

pub spec fn Run.has(self, x: Int) -> Bool { @start <= x < @end }

// Whether a point is in a ring, where each ring is a 24th of the picture's shorter side wide.
pub spec fn is_in_ring(frame: Frame, ring: Ring, point: Point) -> Bool {
  opaque

  is_outside(frame, ring, point) and (ring == 11 or not is_outside(frame, ring + 1, point))
}

// Whether a point is at least this many rings' widths from the centre.
spec fn is_outside(frame: Frame, widths: Int, point: Point) -> Bool {
  (dx, dy) = (point.x - frame.width / 2, point.y - frame.height / 2)
  reach = widths * min(frame.width, frame.height)
  24 * 24 * (dx * dx + dy * dy) >= reach * reach
}

// Whether two pictures have the same pixels in a ring.
pub spec fn agree_on(frame: Frame, ring: Ring, a: [u8], b: [u8]) -> Bool {
  a.size == b.size and every at in 0..a.size {
    if is_in_ring(frame, ring, frame.point(at)) { a[at] == b[at] }
  }
}

pub proof fn rings_share_out_the_picture(frame: Frame, point: Point) {
  claim any ring in 0..ring_count { is_in_ring(frame, ring, point) }
  claim every ring in 0..ring_count {
    every other in 0..ring {
      not (is_in_ring(frame, ring, point) and is_in_ring(frame, other, point))
    }
  }
}

pub fn Band.new(frame: Frame, ring: Ring) -> Band {
  claim result.frame == frame
  claim every point: Point {
    if frame.has(point) { result.has(point) == is_in_ring(frame, ring, point) }
  }

  outer = if ring == ring_count - 1 { beyond_the_corners } else { inner_edge(frame, ring + 1) }
  Band { frame, inner: inner_edge(frame, ring), outer }
}

fn inner_edge(frame: Frame, ring: Ring) -> Square {
  diameter = ring * min(frame.width, frame.height)
  (diameter * diameter).ceil_div(4 * ring_count * ring_count)
}

pub fn Band.is_outermost(self) -> Bool { @outer == beyond_the_corners }

// The disc that a ring goes round.
pub fn Band.hole(self) -> Band { Band { frame: @frame, inner: 0, outer: @inner } }

pub fn Band.has(self, point: Point) -> Bool { @inner <= squared_distance(@frame, point) < @outer }

fn squared_distance(frame: Frame, point: Point) -> Int {
  (dx, dy) = (point.x - frame.centre().x, point.y - frame.centre().y)
  dx * dx + dy * dy
}

// Returns the ring's pixels in row y: those left of its hole, and those right of it.
pub fn Band.runs(self, y: picture.Coordinate) -> (Run, Run) {
  claim result.0.end <= result.1.start and result.1.end <= @frame.width
  claim every x in 0..@frame.width { (result.0.has(x) or result.1.has(x)) == @has(Point { x, y }) }

  disc = columns_within(@frame, @outer, y)
  hole = columns_within(@frame, @inner, y)
  (Run { start: disc.start, end: hole.start }, Run { start: hole.end, end: disc.end })
}

// Returns the pixels of row y whose squared distance is below the limit. If there are none, the run
// is an empty one at the centre.
fn columns_within(frame: Frame, limit: Square, y: picture.Coordinate) -> Run {
  claim result.start <= frame.centre().x <= result.end <= frame.width
  claim every x in 0..frame.width {
    result.has(x) == (squared_distance(frame, Point { x, y }) < limit)
  }

  centre = frame.centre()
  room = limit - (y - centre.y) * (y - centre.y)
  if room <= 0 { return Run { start: centre.x, end: centre.x } }

  reach = (room - 1).isqrt()
  Run { start: max(centre.x - reach, 0), end: min(centre.x + reach + 1, frame.width) }
}

// The ring that a point is in.
pub spec fn ring_of(frame: Frame, point: Point) -> Ring {
  opaque

  claim every ring in 0..ring_count { is_in_ring(frame, ring, point) == (ring == result) }

  proof rings_share_out_the_picture(frame, point)

  range_list(0, ring_count).find_where(ring => is_in_ring(frame, ring, point)) else 0
}

pub proof fn twins_share_a_ring(band: Band, point: Point) {
  require band.frame.has(point)

  claim band.has(band.frame.opposite(point)) == band.has(point)
}

pub proof fn outermost_ring_and_hole(band: Band, point: Point) {
  require band.frame.has(point)

  claim if band.is_outermost() { band.has(point) != band.hole().has(point) }
}
