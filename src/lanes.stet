// The shears of shears.stet in 16 bits and without tables, which is a quick way to move many points
// side by side. It moves every point to just the same pixel.
part proofs/lanes

import masks
import ./picture { Coordinate, Frame, Point, Side }
import ./rings { Band }
import ./shears { Angle, Slope, avoids_first_lines, sheared, slid, slide, twins_stay_opposite }

// A point in 32 bits.
pub data Packed { x: u16, y: u16 }

pub inline fn pack(point: Point) -> Packed { Packed { x: u16(point.x), y: u16(point.y) } }
pub inline fn Packed.point(self) -> Point { Point { x: @x, y: @y } }

pub inline fn Packed.opposite(self, frame: Frame) -> Packed { pack(frame.opposite(@point())) }

// Whether a point is this one, or is its twin.
pub spec fn Packed.stands_for(self, frame: Frame, has_twin: Bool, point: Point) -> Bool {
  point == @point() or (has_twin and point == frame.opposite(@point()))
}

// A slope in 16 bits and a sign, which is -1 or 0. The steepest is cut short by one, which changes
// no slide.
pub data Rate { steepness: u16, sign: i16 }

spec fn Rate.slope(self) -> Slope {
  if @sign < 0 { -Int(@steepness) } else { Int(@steepness) }
}

fn Rate.new(slope: Slope) -> Rate {
  Rate { steepness: u16(min(slope.abs(), 0xffff)), sign: if slope < 0 { -1 } else { 0 } }
}

// The slopes of one angle's shears.
pub data Slopes { row: Rate, column: Rate }

pub fn Slopes.new(angle: Angle) -> Slopes {
  Slopes { row: Rate(shears.row_slope(angle)), column: Rate(shears.column_slope(angle)) }
}

// A shear of so many lines of one length. It `laps` if the picture is so thin that a slide can go
// all the way round.
type Axis { length: u16, lines: u16, per_length: u16, laps: Bool }
  claim @length > 0 and @lines > 0 and @per_length == 0xffff / @length
  claim @laps == (@lines / 2 > @length)

fn Axis.new(length: Side, lines: Side) -> Axis {
  claim result.length == length and result.lines == lines

  Axis {
    length: u16(length),
    lines: u16(lines),
    per_length: u16(0xffff / length),
    laps: lines / 2 > length,
  }
}

// Whether a point of the picture would slide from one place in its line to another.
spec fn Axis.slides(self, from: u16, to: u16, line: u16, rate: Rate) -> Bool {
  opaque

  from >= @length or line >= @lines or to == slid(from, slide(rate.slope(), line, @lines), @length)
}

// Slides each point along its line.
inline fn Axis.shear(self, edit along: [u16], lines: [u16], rate: fn(Int) -> Rate) {
  require along.size == lines.size
  claim every k in 0..along.size { @slides((old along)[k], along[k], lines[k], rate(k)) }

  if @laps {
    for k in 0..along.size { along[k] = @slid(along[k], lines[k], rate(k), true) }
  } else {
    for k in 0..along.size { along[k] = @slid(along[k], lines[k], rate(k), false) }
  }
}

// A tile's spare lanes may be outside the picture, so the arithmetic here has to wrap.
inline fn Axis.slid(self, at: u16, line: u16, rate: Rate, laps: Bool) -> u16 {
  proved require laps == @laps
  claim @slides(at, result, line, rate)

  offset = from_middle(line, @lines)
  whole = scaled(magnitude(offset), rate.steepness)
  size = if laps { @without_laps(whole) } else { whole }
  goes_back = signs_differ(offset, rate.sign)

  back = if goes_back { size } else { @length -% size }
  to = if at < back { at -% back +% @length } else { at - back }
  prove if line < @lines and at < @length {
    to == slid(at, if goes_back { -Int(whole) } else { Int(whole) }, @length)
  }

  to
}

inline fn from_middle(line: u16, lines: u16) -> i16 {
  claim if line < lines { result == Int(line) - lines / 2 }

  i16.wrap(line -% lines / 2)
}

inline fn signs_differ(a: i16, b: i16) -> Bool {
  claim result == ((a < 0) != (b < 0))

  (a ^ b) < 0
}

inline fn magnitude(offset: i16) -> u16 {
  claim result == Int(offset).abs()

  u16.wrap(if offset < 0 { i16(0) -% offset } else { offset })
}

// Multiplies by so many 65,536ths, and rounds a half up.
inline fn scaled(distance: u16, steepness: u16) -> u16 {
  claim if distance < 0x8000 {
    result == (Int(distance) * steepness + 0x8000) / 0x1_0000 and result <= distance
  }

  u16((u32(upper_product(distance +% distance, steepness)) + 1) >> 1)
}

inline fn upper_product(a: u16, b: u16) -> u16 { u16((u32(a) * u32(b)) >> 16) }

// The quotient is at most one too small.
inline fn Axis.without_laps(self, size: u16) -> u16 {
  claim result == size % @length

  proof quotient_is_close(size, @length)
  rest = size -% upper_product(size, @per_length) *% @length
  if rest < @length { rest } else { rest - @length }
}

// A picture whose opposite edges are joined.
pub type Torus { pub readonly frame: Frame, across: Axis, down: Axis }
  claim @across.length == @frame.width and @across.lines == @frame.height
  claim @down.length == @frame.height and @down.lines == @frame.width

pub fn Torus.new(frame: Frame) -> Torus {
  claim result.frame == frame

  Torus { frame, across: Axis(frame.width, frame.height), down: Axis(frame.height, frame.width) }
}

// Sends points through the three shears. Each shear has a loop of its own, so that the lanes of
// one vector needn't wait for the last.
pub inline fn Torus.move(
  self,
  edit xs: [u16],
  edit ys: [u16],
  angle: ProofOnly<Angle>,
  slopes: Slopes,
) {
  require xs.size == ys.size
  proved require slopes == Slopes(angle)
  claim every k in 0..xs.size {
    from = Point { x: (old xs)[k], y: (old ys)[k] }
    if @frame.has(from) { Point { x: xs[k], y: ys[k] } == sheared(@frame, angle, from) }
  }

  @across.shear(edit xs, ys, _ => slopes.row)
  spec between = xs
  @down.shear(edit ys, xs, _ => slopes.column)
  @across.shear(edit xs, ys, _ => slopes.row)
  prove every k in 0..xs.size {
    from = Point { x: (old xs)[k], y: (old ys)[k] }
    if @frame.has(from) { Point { x: xs[k], y: ys[k] } == sheared(@frame, angle, from) }
  } by {
    three_shears(self, angle, Packed { x: (old xs)[k], y: (old ys)[k] }, between[k], Packed {
      x: xs[k],
      y: ys[k],
    })
  }
}

// A ring's edges in 32 bits. No pixel is as far out as the largest u32.
pub data Edges { inner: u32, span: u32 }

pub fn Edges.new(band: Band) -> Edges {
  Edges { inner: u32(band.inner), span: u32(min(band.outer, u32.max_value()) - band.inner) }
}

pub inline fn Torus.is_between(self, point: Packed, edges: Edges) -> Bool {
  claim every band: Band {
    if band.frame == @frame and edges == Edges(band) and @frame.has(point.point()) {
      result == band.has(point.point())
    }
  }

  dx = i32(from_middle(point.x, @down.lines))
  dy = i32(from_middle(point.y, @across.lines))
  u32.wrap(dx * dx +% dy * dy) -% edges.inner < edges.span
}

pub const tile_size = 64

pub type Lane = Int where 0 <= it < tile_size

// Points that each stand for their *twin* too, which is the opposite point.
//
// Opposite lines have opposite slides, so the shears keep twins opposite. That only fails where a
// side is even, since its first line is then its own opposite. So `lowest` is the least line that
// each point has slid along, and the twin needn't be followed until that's 0.
pub data Tile {
  x: [u16; tile_size] = [0; tile_size],
  y: [u16; tile_size] = [0; tile_size],
  lowest: [u16; tile_size] = [1; tile_size],
}

pub inline fn Tile.new(points: [Packed]) -> Tile {
  require points.size <= tile_size
  claim every k in 0..points.size { result.at(k) == points[k] }

  var tile = Tile {}
  if points.size == tile_size {
    for k in 0..tile_size { tile.x[k] = points[k].x }
    for k in 0..tile_size { tile.y[k] = points[k].y }
  } else {
    for lane, point in points { tile.put(lane, point) }
  }

  tile
}

pub inline fn Tile.at(self, lane: Lane) -> Packed { Packed { x: @x[lane], y: @y[lane] } }

pub inline fn Tile.put(edit self, lane: Lane, point: Packed) {
  (@x[lane], @y[lane]) = (point.x, point.y)
}

// Sends the points through the three shears, each with its own slopes.
pub inline fn Tile.move(
  edit self,
  torus: Torus,
  angles: ProofOnly<List<Angle>>,
  slopes: fn(Lane) -> Slopes,
) {
  proved require angles.size <= tile_size
  proved require every k in 0..angles.size {
    slopes(k) == Slopes(angles[k]) and torus.frame.has(@at(k).point())
  }

  claim every k in 0..angles.size { @has_moved(old self, torus.frame, angles[k], k) }

  torus.across.shear(edit @x, @y, k => slopes(k).row)
  spec between = @x
  for k in 0..tile_size { @lowest[k] = min(@lowest[k], min(@x[k], @y[k])) }
  torus.down.shear(edit @y, @x, k => slopes(k).column)
  for k in 0..tile_size { @lowest[k] = min(@lowest[k], @y[k]) }
  torus.across.shear(edit @x, @y, k => slopes(k).row)
  prove every k in 0..angles.size { @has_moved(old self, torus.frame, angles[k], k) } by {
    three_shears(torus, angles[k], (old self).at(k), between[k], @at(k))
    if @lowest[k] > 0 {
      twins_stay_opposite(torus.frame, angles[k], (old self).at(k).point())
    }
  }
}

// The same, with one angle for all. Only the first `count` lanes have to be in the picture.
pub inline fn Tile.move_all(edit self, torus: Torus, angle: Angle, count: ProofOnly<Size>) {
  proved require count <= tile_size and every k in 0..count { torus.frame.has(@at(k).point()) }
  claim every k in 0..count { @has_moved(old self, torus.frame, angle, k) }

  slopes = Slopes(angle)
  @move(torus, proof_only(range_list(0, count).map(_ => angle)), _ => slopes)
}

// Whether a lane's point has been through the shears, and its twin too unless they've parted.
pub spec fn Tile.has_moved(self, was: Tile, frame: Frame, angle: Angle, k: Lane) -> Bool {
  (from, to) = (was.at(k).point(), @at(k).point())
  to == sheared(frame, angle, from)
    and (@lowest[k] == 0
      or (was.lowest[k] > 0
        and from.y > 0
        and to.y > 0
        and frame.opposite(to) == sheared(frame, angle, frame.opposite(from))))
}

// Returns a bit for each point that may have parted from its twin.
pub inline fn Tile.parted(self) -> u64 {
  claim every k in 0..tile_size { has(result, k) == (@lowest[k] == 0) }

  masks.bitmask_x64(k => @lowest[k] == 0)
}

// Returns a bit for each point that's in a ring.
pub inline fn Tile.inside(self, torus: Torus, band: Band) -> u64 {
  proved require band.frame == torus.frame
  claim every k in 0..tile_size {
    if band.frame.has(@at(k).point()) { has(result, k) == band.has(@at(k).point()) }
  }

  edges = Edges(band)
  masks.bitmask_x64(k => torus.is_between(@at(k), edges))
}

pub inline fn has(bits: u64, lane: Lane) -> Bool { (bits >> lane) & 1 == 1 }

pub inline fn both(a: u64, b: u64) -> u64 {
  claim every k in 0..tile_size { has(result, k) == (has(a, k) and has(b, k)) }

  a & b
}

pub inline fn either(a: u64, b: u64) -> u64 {
  claim every k in 0..tile_size { has(result, k) == (has(a, k) or has(b, k)) }

  a | b
}

pub inline fn but_not(a: u64, b: u64) -> u64 {
  claim every k in 0..tile_size { has(result, k) == (has(a, k) and not has(b, k)) }

  a & ~b
}

pub inline fn nonzero(flags: [u16; tile_size]) -> u64 {
  claim every k in 0..tile_size { has(result, k) == (flags[k] != 0) }

  masks.bitmask_x64(k => flags[k] != 0)
}
