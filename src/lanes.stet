// The shears of shears.stet in floating point, which is the quickest way to move many points side
// by side. It's exact, and moves every point to just the same pixel.
//
// A coordinate is kept with a large *bias* added, which leaves its float no room for a fraction. So
// one fused multiply-add works out a slide, rounds it to whole pixels and adds it on.
import masks
import ./picture { Coordinate, Frame, Point, Side }
import ./shears { Angle, Slope }

// A lane is an F32 if the picture is small enough, and otherwise an F64.
pub trait Lane: Float + Ordered + Number {
  bias() -> Self
  low_bits(self) -> u32
}

pub F32 is Lane {
  fn bias() -> F32 { F32(3 << 22) }
  fn low_bits(self) -> u32 { @bits() }
}

pub F64 is Lane {
  fn bias() -> F64 { F64(3 << 51) }
  fn low_bits(self) -> u32 { u32.wrap(@bits()) }
}

// An F32 has 24 bits. That's enough for the slides and the rings' edges while every pixel is less
// than 4,096 from the centre each way.
pub fn fits_f32(frame: Frame) -> Bool { max(frame.width, frame.height) / 2 < 1 << 12 }

// A point in 32 bits, with its row above its column.
pub type Packed = u32

pub inline fn pack(x: u16, y: u16) -> Packed { (u32(y) << 16) | u32(x) }
pub inline fn column_of(point: Packed) -> u32 { point & 0xffff }
pub inline fn row_of(point: Packed) -> u32 { point >> 16 }

pub inline fn unpack(frame: Frame, point: Packed) -> Point {
  claim frame.has(result) and result.y == row_of(point)

  (x, y) = (column_of(point), row_of(point))
  if x >= frame.width or y >= frame.height { panic("the shears keep a point in the picture") }
  Point { x, y }
}

// The point on the opposite side of the centre. Where a side is even, its first line is its own
// opposite.
//
// Opposite points have opposite slides, so the shears keep them opposite. That only fails on such a
// line, so a point's *twin* needn't be followed until the point touches the first row or column.
pub fn opposite(frame: Frame, point: Packed) -> Packed {
  Point { x, y } = unpack(frame, point)
  pack(reflected(x, frame.width), reflected(y, frame.height))
}

inline fn reflected(at: Coordinate, side: Side) -> u16 {
  require at < side

  other = side / 2 * 2 - at
  if other == side { 0 } else { u16(other) }
}

pub inline fn biased<T: Lane>(coordinate: u32) -> T {
  require coordinate <= 0xffff

  T(i32(coordinate)) + T.bias()
}

// The low bits of a biased coordinate are the coordinate itself.
pub inline fn unbiased<T: Lane>(at: T) -> u32 { at.low_bits() & 0xffff }

pub inline fn packed<T: Lane>(x: T, y: T) -> Packed { (unbiased(y) << 16) | unbiased(x) }

// The slopes of one angle's shears.
pub data Slopes { row: F64, column: F64 }

pub fn Slopes.new(frame: Frame, angle: Angle) -> Slopes {
  Slopes {
    row: nudged(frame, shears.row_slope(angle)),
    column: nudged(frame, shears.column_slope(angle)),
  }
}

// A float rounds a half to even, where a slide has to round it away from zero. So a slope that can
// give a half is made steeper, by too little to change any other slide. Within an F32's reach, only
// a multiple of 16 can give one.
fn nudged(frame: Frame, slope: Slope) -> F64 {
  nudge = if not fits_f32(frame) {
    1.0 / F64(1 << 40)
  } else if slope % 16 == 0 {
    1.0 / F64(1 << 24)
  } else {
    0.0
  }

  F64(slope) / F64(shears.one) + F64(slope.sign()) * nudge
}

// One direction in a picture, whose two ends are joined.
pub data Axis<T: Lane> { centre: T, past_middle: T, length: T, per_length: T }

fn axis<T: Lane>(side: Side) -> Axis<T> {
  Axis {
    centre: T(side / 2) + T.bias(),
    past_middle: if side % 2 == 0 { T(0.5) } else { T(0.0) },
    length: T(side),
    per_length: T(1.0) / T(side),
  }
}

// How far a biased coordinate is from the centre.
pub inline fn Axis.offset(self, at: T) -> T { at - @centre }

// Brings a biased coordinate back into the picture, from any number of laps away.
pub inline fn Axis.wrap(self, at: T) -> T {
  laps = (@offset(at) + @past_middle).mul_add(@per_length, T.bias()) - T.bias()
  laps.mul_add(-@length, at)
}

// A picture whose opposite edges are joined.
pub data Torus<T: Lane> { across: Axis<T>, down: Axis<T> }

pub inline fn torus<T: Lane>(frame: Frame) -> Torus<T> {
  Torus { across: axis<T>(frame.width), down: axis<T>(frame.height) }
}

// Slides a point along its row, and returns its new x, which may be outside the picture.
pub inline fn Torus.slide_across(self, x: T, y: T, slope: T) -> T {
  @down.offset(y).mul_add(slope, x)
}

// Slides a point along its column, and returns its new y, which may be outside the picture.
pub inline fn Torus.slide_down(self, x: T, y: T, slope: T) -> T {
  @across.offset(x).mul_add(slope, y)
}

// Whether a point's squared distance from the centre is in inner..outer.
pub inline fn Torus.is_between(self, x: T, y: T, inner: T, outer: T) -> Bool {
  (dx, dy) = (@across.offset(x), @down.offset(y))
  square = dx.mul_add(dx, dy * dy)
  (inner <= square) & (square < outer)
}

// `min` and `max` take extra instructions to pass on a NaN, and there are none here.
pub inline fn smaller<T: Float + Ordered>(a: T, b: T) -> T {
  if a < b { a } else { b }
}

pub inline fn larger<T: Float + Ordered>(a: T, b: T) -> T {
  if a > b { a } else { b }
}

// Points are moved a tile at a time. Each shear has to wait for the last, so it takes this many to
// keep a processor's vector units busy.
pub const tile_width = 16
pub const tile_height = 4
pub const tile_size = tile_width * tile_height

pub type Grid<T> = [[T; tile_width]; tile_height]

pub inline fn grid<T: Plain>(item: T) -> Grid<T> { [[item; tile_width]; tile_height] }

pub inline fn grid_of<T: Lane>(items: [T; tile_size]) -> Grid<T> {
  var made = grid(T(0))
  each_lane((r, k) => { made[r][k] = items[r * tile_width + k] })
  made
}

// Calls `f` with the row and column of each lane of a tile.
pub inline fn each_lane(f: fn(Int, Int)) {
  for r in 0..tile_height {
    for k in 0..tile_width { f(r, k) }
  }
}

// Returns a bit for each lane that passes a test.
pub inline fn mask(passes: fn(Int, Int) -> Bool) -> u64 {
  var bits: u64 = 0
  for r in 0..tile_height {
    bits |= u64(masks.bitmask_x16(k => passes(r, k))) << (r * tile_width)
  }

  bits
}

pub inline fn has(bits: u64, lane: Int) -> Bool { (bits >> lane) & 1 == 1 }

// Biased points. `lowest` is the least coordinate that the wrapping shears have taken each one to.
pub data Tile<T: Lane> { x: Grid<T>, y: Grid<T>, lowest: Grid<T> }

pub inline fn tile<T: Lane>(points: [Packed; tile_size]) -> Tile<T> {
  var made = Tile { x: grid(T(0)), y: grid(T(0)), lowest: grid(T.bias() + 1.0) }
  each_lane((r, k) => {
    made.x[r][k] = biased<T>(column_of(points[r * tile_width + k]))
    made.y[r][k] = biased<T>(row_of(points[r * tile_width + k]))
  })

  made
}

pub inline fn Tile.store(self, edit points: [Packed; tile_size]) {
  each_lane((r, k) => { points[r * tile_width + k] = packed(@x[r][k], @y[r][k]) })
}

// Sends the points through the three shears, each with its own slopes. The last shear is left
// unwrapped, since the first of another move can wrap for both.
pub inline fn Tile.move(edit self, torus: Torus<T>, rows: Grid<T>, columns: Grid<T>) {
  each_lane((r, k) => {
    @x[r][k] = torus.across.wrap(torus.slide_across(@x[r][k], @y[r][k], rows[r][k]))
  })

  each_lane((r, k) => {
    @y[r][k] = torus.down.wrap(torus.slide_down(@x[r][k], @y[r][k], columns[r][k]))
    @lowest[r][k] = smaller(@lowest[r][k], smaller(@x[r][k], @y[r][k]))
    @x[r][k] = torus.slide_across(@x[r][k], @y[r][k], rows[r][k])
  })
}

pub inline fn Tile.wrap_last_shear(edit self, torus: Torus<T>) {
  each_lane((r, k) => { @x[r][k] = torus.across.wrap(@x[r][k]) })
}

// Returns a bit for each point that has touched the first row or column, and so may have parted
// from its twin.
pub inline fn Tile.parted(self) -> u64 { mask((r, k) => @lowest[r][k] == T.bias()) }
