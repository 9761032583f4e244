// Paints one pixel at a time, in layers.
//
// The canvas runs from -1 to 1 each way, with y going down. A shape is given by how far the pixel
// is from its outline, which is negative inside it. Tones run from 0 for black to 1 for white.

pub type Spot { pub readonly x: F64, pub readonly y: F64, width: F64, pub readonly tone: F64 = 0.0 }

// The pixel in this column and row of a square canvas.
pub fn Spot.new(column: Int, row: Int, side: Int) -> Spot {
  width = 2.0 / F64(side)
  Spot { x: (F64(column) + 0.5) * width - 1.0, y: (F64(row) + 0.5) * width - 1.0, width }
}

// Covers the shape with a tone. A pixel on the outline is partly covered.
pub fn Spot.fill(edit self, shape: F64, tone: F64) {
  @tone += (tone - @tone) * (0.5 - shape / @width).clamp(0.0, 1.0)
}

// Darkens the shape by a fraction, which fades away over the distance `blur` around its outline.
pub fn Spot.shade(edit self, shape: F64, blur: F64, amount: F64) {
  @tone *= 1.0 - amount * (1.0 - ramp(-blur, blur, shape))
}

// Whether the shape is close enough to cover any of this pixel.
pub fn Spot.touches(self, shape: F64) -> Bool { shape < @width }

pub fn Spot.grey(self) -> u8 { u8((@tone * 255.0).round().to_int_clamped(0, 255)) }

// Rises smoothly from 0 at `low` to 1 at `high`.
pub fn ramp(low: F64, high: F64, at: F64) -> F64 {
  t = ((at - low) / (high - low)).clamp(0.0, 1.0)
  t * t * (3.0 - 2.0 * t)
}

pub fn length(x: F64, y: F64) -> F64 { (x * x + y * y).sqrt() }

// An ellipse about the origin. The distance is only close to true near the outline.
pub fn ellipse(x: F64, y: F64, half_width: F64, half_height: F64) -> F64 {
  (length(x / half_width, y / half_height) - 1.0) * min(half_width, half_height)
}

// A line along a shape's outline.
pub fn outline(shape: F64, thickness: F64) -> F64 { shape.abs() - thickness / 2.0 }

test "a pixel on the outline gets half of the tone" {
  var inside = Spot.new(0, 0, 10), on_edge = Spot.new(0, 0, 10), outside = Spot.new(0, 0, 10)
  inside.fill(-0.1, 0.8)
  on_edge.fill(0.0, 0.8)
  outside.fill(0.1, 0.8)
  expect (inside.grey(), on_edge.grey(), outside.grey()) == (204, 102, 0)
}
