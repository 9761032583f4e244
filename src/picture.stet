// A greyscale picture in memory.

// As in GIF and JPEG, a side fits in 16 bits.
pub const max_side = 65_535

pub type Side = Int where 1 <= it <= max_side
pub type Coordinate = Int where 0 <= it <= max_side

// A pixel's place, counted from the top left corner.
pub data Point { x: Coordinate, y: Coordinate }

// A picture's size.
pub data Frame { width: Side, height: Side }

pub fn Frame.area(self) -> Size { @width * @height }

pub fn Frame.has(self, point: Point) -> Bool { point.x < @width and point.y < @height }

// Whether this many pixels from the start of a row on are whole rows of the picture.
pub spec fn Frame.has_rows(self, top: Coordinate, pixels: Size) -> Bool {
  top < @height and top * @width + pixels <= @area() and pixels % @width == 0
}

// Whether every point whose squared distance from the centre is below the limit is in the picture.
pub spec fn Frame.fits_circle(self, limit: Int) -> Bool {
  4 * (limit - 1) < min(@width, @height) * min(@width, @height)
}

// The pixel that the rings turn around. Where a side is even, it's just past the middle.
pub fn Frame.centre(self) -> Point { Point { x: @width / 2, y: @height / 2 } }

// The point on the opposite side of the centre. Where a side is even, its first line is its own
// opposite.
pub inline fn Frame.opposite(self, point: Point) -> Point {
  Point { x: reflected(point.x, @width), y: reflected(point.y, @height) }
}

pub inline fn reflected(line: Coordinate, count: Side) -> Coordinate {
  other = count / 2 * 2 - line
  if 0 <= other < count { other } else { 0 }
}

// Where a point is in a picture's list of pixels.
pub fn Frame.index(self, point: Point) -> Size {
  claim if @has(point) { result < @area() }

  point.y * @width + point.x
}

// The point that an index stands for.
pub spec fn Frame.point(self, at: Int) -> Point {
  opaque

  claim @has(result)
  claim if 0 <= at < @area() { @index(result) == at }

  Point { x: at.floor_mod(@width), y: (at / @width).floor_mod(@height) }
}

pub proof fn index_is_unique(frame: Frame, point: Point) {
  require frame.has(point)

  claim frame.point(frame.index(point)) == point
}

// The point that an index stands for in a *slab*, which is some whole rows from `top` down.
pub spec fn Frame.slab_point(self, top: Coordinate, at: Int) -> Point {
  opaque

  claim @has(result)

  @point(top * @width + at)
}

pub proof fn slab_row(frame: Frame, top: Coordinate, slab_size: Size, y: Int) {
  require frame.has_rows(top, slab_size), top <= y < top + slab_size / frame.width

  spec start = (y - top) * frame.width
  claim y < frame.height and 0 <= start and start + frame.width <= slab_size
  claim every at in start..start + frame.width {
    frame.slab_point(top, at) == Point { x: at - start, y }
  }
}

// The pixels go row by row from the top, and run from 0 for black to 255 for white.
pub data Picture { frame: Frame, pixels: List<u8> } where pixels.size == frame.area()
