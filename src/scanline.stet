// Paints a whole row of paint.stet's canvas, one layer at a time and many pixels at once.
//
// A layer only visits the columns that it can change. Outlines are F64s, since a pixel on one is
// sensitive to their last digits, but tones are only F32s. So a tone is a little off, and if that
// could change its grey, the pixel has to be painted again in the plain way.
import masks
import math { pi, tau }
import ./paint { Spot }
import ./picture { Coordinate, Side }

// So many pixels are painted at once.
const step = 16

// How far a tone may be from the plain one. Each layer adds a few of an F32's roundings, of up to
// 0.00000006 each, and no pixel has enough layers to come near this.
pub const tolerance = 0.000_002

// The columns start..end, which is none of them unless start < end.
pub data Span { start: Column, end: Column }

type Column = Int where 0 <= it <= picture.max_side

pub fn Span.within(self, other: Span) -> Span {
  Span { start: max(@start, other.start), end: min(@end, other.end) }
}

// What every row of a square canvas has in common. Lists by column are padded, so that a whole
// vector can start at any column.
pub data Canvas { side: Side, pixel_width: F64, xs: List<F64> } where xs.size == side + step

pub fn Canvas.new(side: Side) -> Canvas {
  xs = List.filled_by(side + step, column => Spot.new(column, 0, side).x)
  Canvas { side, pixel_width: 2.0 / F64(side), xs }
}

// The columns whose x is between these two, give or take a rounding error.
pub inline fn Canvas.span(self, from: F64, to: F64) -> Span {
  Span { start: @columns_before(from), end: @columns_before(to) }
}

inline fn Canvas.columns_before(self, x: F64) -> Column {
  ((x + 1.0) * (F64(@side) / 2.0) + 0.5).to_int_clamped(0, @side)
}

// The columns on each side whose distance from the middle is between these two.
pub inline fn Canvas.both_sides(self, near: F64, far: F64) -> [Span; 2] {
  left = @span(-far, -max(near, 0.0))
  right = @span(near, far)
  [left, Span { start: max(left.end, right.start), end: right.end }]
}

// The columns of `whole` on each side of `hole`.
pub inline fn around(whole: Span, hole: Span) -> [Span; 2] {
  if hole.start >= hole.end { return [whole, Span { start: 0, end: 0 }] }
  [
    Span { start: whole.start, end: min(whole.end, hole.start) },
    Span { start: max(whole.start, hole.end), end: whole.end },
  ]
}

// One pixel of a row, which is painted much as a Spot is.
pub data Dab { column: Size, x: F64, per_pixel: F64, tone: F32 }

pub inline fn Dab.fill(edit self, shape: F64, tone: F32) {
  cover = between_0_and_1(F32(shape.mul_add(-@per_pixel, 0.5)))
  @tone = (tone - @tone).mul_add(cover, @tone)
}

pub inline fn Dab.shade(edit self, shape: F32, blur: F32, amount: F32) {
  @tone *= amount.mul_add(ramp(-blur, blur, shape), 1.0 - amount)
}

// The tones of one row.
pub type Scanline { pub readonly canvas: read Canvas, pub readonly tones: List<F32> }
  where tones.size == canvas.side + step

pub fn Scanline.new(canvas: Canvas) -> Scanline {
  Scanline { canvas, tones: List.filled(canvas.side + step, F32(0)) }
}

// Paints some layers on each pixel of the spans.
pub inline fn Scanline.paint<n>(edit self, spans: [Span; n], layers: fn(edit Dab)) {
  per_pixel = F64(@canvas.side) / 2.0
  for span in spans {
    end = min(span.end, @canvas.side)
    for first in span.start..end by step {
      var xs = [F64(0); step], tones = [F32(0); step]
      for k in 0..step { xs[k] = @canvas.xs[first + k] }
      for k in 0..step { tones[k] = @tones[first + k] }
      left = i32(end - first)
      for k in 0..step {
        var dab = Dab { column: first + k, x: xs[k], per_pixel, tone: tones[k] }
        layers(edit dab)
        tones[k] = if i32(k) < left { dab.tone } else { tones[k] }
      }

      for k in 0..step { @tones[first + k] = tones[k] }
    }
  }
}

// Rounds the tones to greys, and lists the columns where that's too close to call.
pub simd fn Scanline.finish(self, edit greys: [u8], edit doubtful: List<Size>) {
  require greys.size == @canvas.side, greys.size >= step
  claim doubtful.all(column => column < greys.size)

  doubtful.clear()
  for next in 0..greys.size by step {
    first = min(next, greys.size - step)
    var wholes = [u32(0); step], errors = [F32(0); step]
    for k in 0..step {
      tone = between_0_and_1(@tones[first + k])
      biased = tone.mul_add(255.0, F32(3 << 22))
      wholes[k] = biased.bits() & 0xff
      errors[k] = tone.mul_add(255.0, F32(3 << 22) - biased).abs()
    }

    for k in 0..step { greys[first + k] = u8(wholes[k]) }
    var close = masks.bitmask_x16(k => errors[k] > F32(0.5 - 255.0 * tolerance))
    while close != 0 {
      doubtful.push(first + close.trailing_zeros())
      close &= close - 1
    }
  }
}

// One row of an ellipse.
pub data Oval { centre: F64, half_width: F64, per_half_width: F64, down_squared: F64, scale: F64 }

// `y` is how far the row is below the ellipse's centre.
pub inline fn oval(centre: F64, y: F64, half_width: F64, half_height: F64) -> Oval {
  Oval {
    centre,
    half_width,
    per_half_width: 1.0 / half_width,
    down_squared: (y * (1.0 / half_height)).powi(2),
    scale: min(half_width, half_height),
  }
}

// The same distance as `paint.ellipse` gives.
pub inline fn Oval.at(self, x: F64) -> F64 { (@square(x).sqrt() - 1.0) * @scale }

// Quicker, and close enough for a shade.
pub inline fn Oval.roughly_at(self, x: F64) -> F32 { (F32(@square(x)).sqrt() - 1.0) * F32(@scale) }

inline fn Oval.square(self, x: F64) -> F64 {
  across = (x - @centre) * @per_half_width
  across.mul_add(across, @down_squared)
}

// How far from its centre, along this row, the distance stays below a limit.
pub inline fn Oval.reach(self, limit: F64) -> F64 {
  room = max(1.0 + limit / @scale, 0.0).powi(2) - @down_squared
  if room > 0.0 { room.sqrt() * @half_width } else { 0.0 }
}

pub inline fn Oval.span(self, canvas: Canvas, limit: F64) -> Span {
  reach = @reach(limit)
  canvas.span(@centre - reach, @centre + reach)
}

// For an oval that's drawn on both sides of the middle.
pub inline fn Oval.both_sides(self, canvas: Canvas, limit: F64) -> [Span; 2] {
  reach = @reach(limit)
  canvas.both_sides(@centre - reach, @centre + reach)
}

inline fn between_0_and_1(x: F32) -> F32 { smaller(larger(x, F32(0)), F32(1)) }

pub inline fn ramp(low: F32, high: F32, at: F32) -> F32 {
  t = between_0_and_1((at - low) * (1.0 / (high - low)))
  t * t * t.mul_add(-2.0, 3.0)
}

pub inline fn length(x: F32, y: F32) -> F32 { x.mul_add(x, y * y).sqrt() }

// The sine of an angle in radians, to within 0.000001.
pub inline fn sine(angle: F64) -> F32 {
  whole_turns = angle.mul_add(1.0 / tau, F64(3 << 51)) - F64(3 << 51)
  turn = F32(angle.mul_add(1.0 / tau, -whole_turns))
  square = turn * turn
  var sum = F32(12.071_281_8)
  for term in [F32(-38.062_436_9), 67.037_847_1, -64.834_607_5, 25.132_735_1] {
    sum = sum.mul_add(square, term)
  }

  turn * (0.25 - square) * sum
}

const arctangent_terms = [
  0.010_487_649_273_9, -0.030_351_864_823_1, 0.057_089_555_970_2, -0.083_497_249_708_1,
  0.109_323_415_022_4, -0.142_600_160_830_2, 0.199_980_752_811_7, -0.333_332_762_919_8,
  0.999_999_997_160_5,
]

// The same as `y.atan2(x)` for an x above 0, to within 0.000000002.
pub inline fn arctangent(y: F64, x: F64) -> F64 {
  from_diagonal = (y.abs() - x) / (y.abs() + x)
  square = from_diagonal * from_diagonal
  var sum = -0.001_701_170_068_1
  for term in arctangent_terms { sum = sum.mul_add(square, term) }
  from_diagonal.mul_add(sum, pi / 4.0).copysign(y)
}

// `min` and `max` take extra instructions to pass on a NaN, and there are none here.
pub inline fn smaller<T: Float + Ordered>(a: T, b: T) -> T {
  if a < b { a } else { b }
}

pub inline fn larger<T: Float + Ordered>(a: T, b: T) -> T {
  if a > b { a } else { b }
}
