// The shears of shears.stet in floating point, which is the quickest way to move many points side
// by side. It's exact, and moves every point to just the same pixel.
//
// A coordinate is kept with a large *bias* added, which leaves its float no room for a fraction. So
// one fused multiply-add works out a slide, rounds it to whole pixels and adds it on.
import masks
import ./picture { Frame, Point, Side }
import ./shears { Angle, Slope }

// A lane is an F32 if the picture is small enough, and otherwise an F64.
pub trait Lane: Float + Ordered + Number {
  bias() -> Self
  low_bits(self) -> u32
}

pub F32 is Lane {
  fn bias() -> F32 { F32(3 << 22) }
  fn low_bits(self) -> u32 { @bits() }
}

pub F64 is Lane {
  fn bias() -> F64 { F64(3 << 51) }
  fn low_bits(self) -> u32 { u32.wrap(@bits()) }
}

// An F32 has 24 bits. That's enough for the slides and the rings' edges while every pixel is less
// than 4,096 from the centre each way.
pub fn fits_f32(frame: Frame) -> Bool { max(frame.width, frame.height) / 2 < 1 << 12 }

// A point in 32 bits, with its row above its column.
pub type Packed = u32

pub inline fn pack(x: u16, y: u16) -> Packed { (u32(y) << 16) | u32(x) }
pub inline fn column_of(point: Packed) -> u32 { point & 0xffff }
pub inline fn row_of(point: Packed) -> u32 { point >> 16 }

pub inline fn biased<T: Lane>(coordinate: u32) -> T {
  require coordinate <= 0xffff

  T(i32(coordinate)) + T.bias()
}

// The low bits of a biased coordinate are the coordinate itself.
pub inline fn unbiased<T: Lane>(at: T) -> u32 { at.low_bits() & 0xffff }

pub inline fn packed<T: Lane>(x: T, y: T) -> Packed { (unbiased(y) << 16) | unbiased(x) }

// The slopes of one angle's shears.
pub data Slopes { row: F64, column: F64 }

pub fn Slopes.new(frame: Frame, angle: Angle) -> Slopes {
  Slopes {
    row: nudged(frame, shears.row_slope(angle)),
    column: nudged(frame, shears.column_slope(angle)),
  }
}

// A float rounds a half to even, where a slide has to round it away from zero. So a slope that can
// give a half is made steeper, by too little to change any other slide. Within an F32's reach, only
// a multiple of 16 can give one.
fn nudged(frame: Frame, slope: Slope) -> F64 {
  nudge = if not fits_f32(frame) {
    1.0 / F64(1 << 40)
  } else if slope % 16 == 0 {
    1.0 / F64(1 << 24)
  } else {
    0.0
  }

  F64(slope) / F64(shears.one) + F64(slope.sign()) * nudge
}

// One direction in a picture, whose two ends are joined.
pub data Axis<T: Lane> { centre: T, past_middle: T, length: T, per_length: T }

fn axis<T: Lane>(side: Side) -> Axis<T> {
  Axis {
    centre: T(side / 2) + T.bias(),
    past_middle: if side % 2 == 0 { T(0.5) } else { T(0.0) },
    length: T(side),
    per_length: T(1.0) / T(side),
  }
}

// How far a biased coordinate is from the centre.
pub inline fn Axis.offset(self, at: T) -> T { at - @centre }

// Brings a biased coordinate back into the picture, from any number of laps away.
pub inline fn Axis.wrap(self, at: T) -> T {
  laps = (@offset(at) + @past_middle).mul_add(@per_length, T.bias()) - T.bias()
  laps.mul_add(-@length, at)
}

// A picture whose opposite edges are joined.
pub data Torus<T: Lane> { across: Axis<T>, down: Axis<T> }

pub inline fn torus<T: Lane>(frame: Frame) -> Torus<T> {
  Torus { across: axis<T>(frame.width), down: axis<T>(frame.height) }
}

// Slides a point along its row, and returns its new x, which may be outside the picture.
pub inline fn Torus.slide_across(self, x: T, y: T, slope: T) -> T {
  @down.offset(y).mul_add(slope, x)
}

// Slides a point along its column, and returns its new y, which may be outside the picture.
pub inline fn Torus.slide_down(self, x: T, y: T, slope: T) -> T {
  @across.offset(x).mul_add(slope, y)
}

// Sends a point through all three shears.
pub inline fn Torus.move(self, x: T, y: T, row: T, column: T) -> (T, T) {
  across = @across.wrap(@slide_across(x, y, row))
  down = @down.wrap(@slide_down(across, y, column))
  (@across.wrap(@slide_across(across, down, row)), down)
}

// Whether a point's squared distance from the centre is in inner..outer.
pub inline fn Torus.is_between(self, x: T, y: T, inner: T, outer: T) -> Bool {
  (dx, dy) = (@across.offset(x), @down.offset(y))
  square = dx.mul_add(dx, dy * dy)
  (inner <= square) & (square < outer)
}

// Points are moved a tile at a time. Each shear has to wait for the last, so it takes this many to
// keep a processor's vector units busy.
pub const tile_width = 16
pub const tile_height = 4
pub const tile_size = tile_width * tile_height

pub type Grid<T> = [[T; tile_width]; tile_height]

pub inline fn grid<T: Plain>(item: T) -> Grid<T> { [[item; tile_width]; tile_height] }

// Calls `f` with the row and column of each lane of a tile.
pub inline fn each_lane(f: fn(Int, Int)) {
  for r in 0..tile_height {
    for k in 0..tile_width { f(r, k) }
  }
}

// Returns a bit for each lane that isn't 0.
pub inline fn mask(flags: Grid<u32>) -> u64 {
  var bits: u64 = 0
  for r in 0..tile_height {
    bits |= u64(masks.bitmask_x16(k => flags[r][k] != 0)) << (r * tile_width)
  }

  bits
}
