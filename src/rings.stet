// Divides a picture into twelve concentric rings.
//
// They're equally wide, and together span the picture's shorter side. The last one also takes
// whatever lies beyond, out to the corners, so that every pixel is in exactly one ring.
import ./picture { Frame, Point }

pub const ring_count = 12

// Rings are numbered from the centre outwards.
pub type Ring = Int where 0 <= it < ring_count

pub fn letter(ring: Ring) -> Char { Char(u8('A' + ring)) }

// The square of a distance from the centre. Comparing squares keeps the rings' edges exact.
type Square = Int where 0 <= it <= 1 << 32

// Further from the centre than any pixel of any picture.
const beyond_the_corners = 1 << 32

// One ring of one picture: the pixels whose squared distance is in inner..outer.
pub data Band { frame: Frame, inner: Square, outer: Square } where inner <= outer

// The columns start..end of one row.
pub data Run { start: Size, end: Size } where start <= end

pub fn Band.new(frame: Frame, ring: Ring) -> Band {
  outer = if ring == ring_count - 1 { beyond_the_corners } else { inner_edge(frame, ring + 1) }
  Band { frame, inner: inner_edge(frame, ring), outer }
}

fn inner_edge(frame: Frame, ring: Ring) -> Square {
  diameter = ring * min(frame.width, frame.height)
  (diameter * diameter).ceil_div(4 * ring_count * ring_count)
}

pub fn Band.has(self, point: Point) -> Bool {
  centre = @frame.centre()
  (dx, dy) = (point.x - centre.x, point.y - centre.y)
  @inner <= dx * dx + dy * dy < @outer
}

// Returns the ring's pixels in row y: those left of its hole, and those right of it.
pub fn Band.runs(self, y: picture.Coordinate) -> (Run, Run) {
  disc = columns_within(@frame, @outer, y)
  hole = columns_within(@frame, @inner, y)
  (Run { start: disc.start, end: hole.start }, Run { start: hole.end, end: disc.end })
}

// Returns the pixels of row y whose squared distance is below the limit. If there are none, the run
// is an empty one at the centre.
fn columns_within(frame: Frame, limit: Square, y: picture.Coordinate) -> Run {
  centre = frame.centre()
  room = limit - (y - centre.y) * (y - centre.y)
  if room <= 0 { return Run { start: centre.x, end: centre.x } }

  reach = (room - 1).isqrt()
  Run { start: max(centre.x - reach, 0), end: min(centre.x + reach + 1, frame.width) }
}
