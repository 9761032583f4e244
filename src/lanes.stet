// The shears of shears.stet in 16 bits and without tables, which is a quick way to move many points
// side by side. It moves every point to just the same pixel.
import masks
import ./picture { Frame, Point, Side }
import ./rings { Band }
import ./shears { Angle, Slope }

// A point in 32 bits.
pub data Packed { x: u16, y: u16 }

pub inline fn pack(point: Point) -> Packed { Packed { x: u16(point.x), y: u16(point.y) } }
pub inline fn Packed.point(self) -> Point { Point { x: @x, y: @y } }

pub inline fn Packed.opposite(self, frame: Frame) -> Packed { pack(frame.opposite(@point())) }

// A slope in 16 bits and a sign, which is -1 or 0. The steepest is cut short by one, which changes
// no slide.
pub data Rate { steepness: u16, sign: i16 }

fn Rate.new(slope: Slope) -> Rate {
  Rate { steepness: u16(min(slope.abs(), 0xffff)), sign: if slope < 0 { -1 } else { 0 } }
}

// The slopes of one angle's shears.
pub data Slopes { row: Rate, column: Rate }

pub fn Slopes.new(angle: Angle) -> Slopes {
  Slopes { row: Rate(shears.row_slope(angle)), column: Rate(shears.column_slope(angle)) }
}

// A shear of lines that are `length` pixels long, and that slide either way from the `middle` one.
// It `laps` if the picture is so thin that a slide can go all the way round.
pub type Axis { length: u16, middle: u16, per_length: u16, laps: Bool }

fn Axis.new(length: Side, lines: Side) -> Axis {
  Axis {
    length: u16(length),
    middle: u16(lines / 2),
    per_length: u16(0xffff / length),
    laps: lines / 2 > length,
  }
}

// Slides each point along its line.
pub inline fn Axis.shear(self, edit along: [u16], lines: [u16], rate: fn(Int) -> Rate) {
  require along.size == lines.size

  if @laps {
    for k in 0..along.size { along[k] = @slid(along[k], lines[k], rate(k), true) }
  } else {
    for k in 0..along.size { along[k] = @slid(along[k], lines[k], rate(k), false) }
  }
}

// A tile's spare lanes may be outside the picture, so the arithmetic here has to wrap.
inline fn Axis.slid(self, at: u16, line: u16, rate: Rate, laps: Bool) -> u16 {
  offset = i16.wrap(line -% @middle)
  whole = scaled(magnitude(offset), rate.steepness)
  size = if laps { @without_laps(whole) } else { whole }
  back = if (offset ^ rate.sign) < 0 { size } else { @length -% size }
  if at < back { at -% back +% @length } else { at - back }
}

inline fn magnitude(offset: i16) -> u16 {
  u16.wrap(if offset < 0 { i16(0) -% offset } else { offset })
}

// Multiplies by so many 65,536ths, and rounds a half up.
inline fn scaled(distance: u16, steepness: u16) -> u16 {
  u16((u32(upper_product(distance +% distance, steepness)) + 1) >> 1)
}

inline fn upper_product(a: u16, b: u16) -> u16 { u16((u32(a) * u32(b)) >> 16) }

// The quotient is at most one too small.
inline fn Axis.without_laps(self, size: u16) -> u16 {
  rest = size -% upper_product(size, @per_length) *% @length
  if rest < @length { rest } else { rest - @length }
}

// A picture whose opposite edges are joined.
pub type Torus { pub readonly across: Axis, pub readonly down: Axis }

pub fn Torus.new(frame: Frame) -> Torus {
  Torus { across: Axis(frame.width, frame.height), down: Axis(frame.height, frame.width) }
}

// Sends points through the three shears. Each shear has a loop of its own, so that the lanes of
// one vector needn't wait for the last.
pub inline fn Torus.move(self, edit xs: [u16], edit ys: [u16], slopes: Slopes) {
  require xs.size == ys.size

  @across.shear(edit xs, ys, _ => slopes.row)
  @down.shear(edit ys, xs, _ => slopes.column)
  @across.shear(edit xs, ys, _ => slopes.row)
}

// A ring's edges in 32 bits. No pixel is as far out as the largest u32.
pub data Edges { inner: u32, outer: u32 }

pub fn Edges.new(band: Band) -> Edges {
  Edges { inner: u32(band.inner), outer: u32(min(band.outer, u32.max_value())) }
}

pub inline fn Torus.is_between(self, point: Packed, edges: Edges) -> Bool {
  dx = u32(magnitude(i16.wrap(point.x -% @down.middle)))
  dy = u32(magnitude(i16.wrap(point.y -% @across.middle)))
  square = dx * dx +% dy * dy
  (edges.inner <= square) & (square < edges.outer)
}

pub const tile_size = 64

pub type Lane = Int where 0 <= it < tile_size

// Points that each stand for their *twin* too, which is the opposite point.
//
// Opposite lines have opposite slides, so the shears keep twins opposite. That only fails where a
// side is even, since its first line is then its own opposite. So `lowest` is the least line that
// each point has slid along, and the twin needn't be followed until that's 0.
pub data Tile {
  x: [u16; tile_size] = [0; tile_size],
  y: [u16; tile_size] = [0; tile_size],
  lowest: [u16; tile_size] = [1; tile_size],
}

pub inline fn Tile.new(points: [Packed]) -> Tile {
  require points.size <= tile_size

  var tile = Tile {}
  if points.size == tile_size {
    for k in 0..tile_size { tile.x[k] = points[k].x }
    for k in 0..tile_size { tile.y[k] = points[k].y }
  } else {
    for lane, point in points { tile.put(lane, point) }
  }

  tile
}

pub inline fn Tile.at(self, lane: Lane) -> Packed { Packed { x: @x[lane], y: @y[lane] } }

pub inline fn Tile.put(edit self, lane: Lane, point: Packed) {
  (@x[lane], @y[lane]) = (point.x, point.y)
}

// Sends the points through the three shears, each with its own slopes.
pub inline fn Tile.move(edit self, torus: Torus, slopes: fn(Lane) -> Slopes) {
  torus.across.shear(edit @x, @y, k => slopes(k).row)
  for k in 0..tile_size { @lowest[k] = min(@lowest[k], min(@x[k], @y[k])) }
  torus.down.shear(edit @y, @x, k => slopes(k).column)
  for k in 0..tile_size { @lowest[k] = min(@lowest[k], @y[k]) }
  torus.across.shear(edit @x, @y, k => slopes(k).row)
}

// Returns a bit for each point that may have parted from its twin.
pub inline fn Tile.parted(self) -> u64 { masks.bitmask_x64(k => @lowest[k] == 0) }

// Returns a bit for each point that's in a ring.
pub inline fn Tile.inside(self, torus: Torus, edges: Edges) -> u64 {
  masks.bitmask_x64(k => torus.is_between(@at(k), edges))
}

pub inline fn has(bits: u64, lane: Lane) -> Bool { (bits >> lane) & 1 == 1 }
