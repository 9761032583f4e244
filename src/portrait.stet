// Draws the portrait of a made-up sitter, who is lit from the top left.
part quick_portrait

import random
import ./drawing { Drawing }
import ./paint { Spot, ellipse, length, outline, ramp }
import ./picture { Coordinate, Frame, Picture, Side }
import ./scanline { Canvas, Oval, Scanline, Span, arctangent, around, oval, sine, larger, smaller }

// Lengths are in the canvas's units, and tones run from 0 to 1.
type Sitter {
  face_width: F64,
  chin_taper: F64,
  skin_tone: F64,
  hair_tone: F64,
  hair_length: F64,
  parting: F64,
  eye_offset: F64,
  gaze: F64,
  smile: F64,
  coat_tone: F64,
  has_glasses: Bool,
  has_moustache: Bool,
}

// A portrait that's ready to be drawn, in any order.
pub type Portrait { sitter: Sitter, canvas: Canvas, wallpaper: Wallpaper }
  claim @wallpaper.fits(@canvas)

// The same seed gives the same sitter at any size.
pub fn Portrait.new(side: Side, seed: Int) -> Portrait {
  canvas = Canvas(side)
  Portrait { sitter: Sitter.new(seed), wallpaper: Wallpaper(canvas), canvas }
}

pub fn draw(side: Side, seed: Int) -> Picture { drawing.whole(Portrait(side, seed)) }

pub Portrait is Drawing {
  fn frame(self) -> Frame { Frame { width: @canvas.side, height: @canvas.side } }

  // Its greys are only tested.
  spec fn allows(self, _at: Int, _grey: u8) -> Bool { true }

  fn draw_slab(self, top: Coordinate, edit slab: [u8]) {
    side = @canvas.side
    var line = Scanline(@canvas), doubtful = List.filled_by(side, column => Size(column))
    for number in 0..slab.size / side {
      edit greys = slab.chunk(number, side)
      if side >= smallest_quick_side {
        @sitter.paint_row(@canvas, @wallpaper, top + number, edit line)
        line.finish(edit greys, edit doubtful)
      }

      for column in doubtful {
        greys[column] = @sitter.spot_at(column, top + number, side).grey()
      }
    }
  }
}

fn Sitter.new(seed: Int) -> Sitter {
  var rng = random.new(seed)
  has_long_hair = rng.below(2) == 0
  Sitter {
    face_width: between(edit rng, 0.40, 0.46),
    chin_taper: between(edit rng, 0.10, 0.32),
    skin_tone: between(edit rng, 0.62, 0.95),
    hair_tone: between(edit rng, 0.10, 0.36),
    hair_length: if has_long_hair { between(edit rng, 0.3, 0.75) } else { 0.0 },
    parting: between(edit rng, -0.26, 0.26),
    eye_offset: between(edit rng, 0.165, 0.19),
    gaze: between(edit rng, -0.022, 0.022),
    smile: between(edit rng, 0.3, 1.8),
    coat_tone: between(edit rng, 0.14, 0.34),
    has_glasses: rng.below(3) == 0,
    has_moustache: not has_long_hair and rng.below(2) == 0,
  }
}

fn between(edit rng: random.Rng, low: F64, high: F64) -> F64 { low + (high - low) * rng.float() }

// Paints from the back to the front.
fn Sitter.spot_at(self, column: Int, row: Int, side: Side) -> Spot {
  var spot = Spot.new(column, row, side)
  paint_wallpaper(edit spot)
  @paint_back_hair(edit spot)
  @paint_body(edit spot)
  @paint_ears(edit spot)
  if spot.touches(@face(spot.x, spot.y)) {
    @paint_face(edit spot)
    @paint_eyes(edit spot)
    @paint_nose(edit spot)
    @paint_mouth(edit spot)
  }

  if @has_glasses { @paint_glasses(edit spot) }
  @paint_fringe(edit spot)
  spot
}

fn paint_wallpaper(edit spot: Spot) {
  paint_stripes(edit spot, 0.68 - 0.22 * length(spot.x + 0.5, spot.y + 0.5))
  spot.shade(ellipse(spot.x - 0.14, spot.y - 0.05, 0.56, 0.85), 0.15, 0.35)
}

// The stripes make a twist of an outer ring easy to see.
fn paint_stripes(edit spot: Spot, glow: F64) {
  across = (spot.x * 5.0 - (spot.x * 5.0).round()).abs() / 5.0
  spot.fill(-1.0, glow)
  spot.fill(across - 0.035, glow + 0.13)
  spot.fill(outline(across - 0.05, 0.006), glow - 0.12)
}

// The brightness of a ball, at a point that's given as a fraction of its radius.
fn lighting(x: F64, y: F64) -> F64 {
  towards_viewer = max(1.0 - x * x - y * y, 0.0).sqrt()
  0.52 + 0.5 * (0.85 * towards_viewer - 0.42 * x - 0.25 * y)
}

// Strands that fan out from the parting.
fn Sitter.hair_at(self, x: F64, y: F64) -> F64 {
  sweep = (x - @parting).atan2(y + 0.86) / (0.55 + 0.6 * ramp(1.5, -0.2, y + 0.86))
  strands = (sweep * 61.0).sin() + (sweep * 37.0 + y * 4.0).sin() + 0.6 * (sweep * 149.0).sin()
  sheen = 1.0 - ramp(0.0, 0.16, (length(x + 0.08, y + 0.14) - 0.52).abs())
  (@hair_tone + 0.16 * sheen * ramp(0.0, -0.5, y)) * (1.0 + 0.16 * strands - 0.5 * x)
}

fn Sitter.paint_back_hair(self, edit spot: Spot) {
  // A dome, then straight sides for as long as the hair is, and a rounded end.
  (x, y) = (spot.x, spot.y)
  past_sides = y - y.clamp(-0.25, @hair_length - 0.25)
  hair = ellipse(x, past_sides, @face_width + 0.11, if past_sides < 0.0 { 0.56 } else { 0.36 })
  depth = 0.55 + 0.45 * ramp(0.2, 0.5, length(x, min(y, 0.0)))
  if spot.touches(hair) { spot.fill(hair, @hair_at(x, y) * depth) }
}

fn Sitter.paint_body(self, edit spot: Spot) {
  (x, y) = (spot.x, spot.y)
  if y < 0.2 { return }

  coat = ellipse(x, y - 1.2, 0.98, 0.56)
  weave = 0.1 * ((x.abs() + y) * 110.0).sin()
  spot.fill(coat, @coat_tone * (1.0 + weave - 0.4 * x))

  // The lapels, and the shirt between them.
  opening = x.abs() - (1.25 - y) * 0.48
  spot.fill(max(coat, outline(opening - 0.13, 0.012)), 0.04)
  spot.fill(max(opening, 0.6 + 0.2 * x.abs() - y), 0.88 - 0.35 * x)
  collar = outline(y - 0.8 - 1.1 * x.abs(), 0.012)
  spot.fill(max(opening, collar), 0.45)

  neckline = y - 0.8 + 0.9 * x.abs()
  under_chin = 0.6 + 0.4 * ramp(-0.05, 0.05, @face(x - 0.03, y - 0.07))
  spot.fill(max(x.abs() - 0.19, neckline), @skin_tone * lighting(x / 0.22, 0.3) * under_chin)
  spot.fill(max(x.abs() - 0.19, outline(neckline, 0.008)), 0.35)
}

fn Sitter.paint_ears(self, edit spot: Spot) {
  if @hair_length > 0.0 { return }
  (x, y) = (spot.x.abs() - @face_width - 0.005, spot.y + 0.01)
  spot.fill(ellipse(x + 0.12 * y, y, 0.062, 0.115), @skin_tone * (0.68 - 0.3 * spot.x))
  spot.shade(ellipse(x + 0.12 * y, y, 0.03, 0.07), 0.012, 0.35)
}

// The face's outline, which narrows towards the chin.
fn Sitter.face(self, x: F64, y: F64) -> F64 {
  ellipse(x * (1.0 + @chin_taper * ramp(0.0, 0.8, y)), y + 0.06, @face_width, 0.6)
}

fn Sitter.paint_face(self, edit spot: Spot) {
  (x, y) = (spot.x, spot.y)
  spot.fill(@face(x, y), @skin_tone * lighting(x / (@face_width + 0.03), (y + 0.06) / 0.68))
  spot.shade(ellipse(x.abs() - @eye_offset, y + 0.115, 0.11, 0.06), 0.05, 0.2)
  spot.shade(ellipse(x.abs() - 0.25, y - 0.13, 0.07, 0.05), 0.08, 0.08)
  spot.shade(ellipse(x, y - 0.385, 0.07, 0.015), 0.025, 0.2)
}

fn Sitter.paint_eyes(self, edit spot: Spot) {
  // Both eyes are drawn at once, with x running outwards from the middle of the nearer one.
  (x, y) = (spot.x.abs() - @eye_offset, spot.y + 0.09)
  arch = 1.0 - (x / 0.088).powi(2)
  eye = max(-0.042 * arch - y, y - 0.03 * arch)
  spot.fill(eye, 0.92 - 0.5 * spot.x.abs() + 3.0 * min(y, 0.0))

  // The irises and their glints aren't mirrored.
  from_iris = (if spot.x < 0.0 { -x } else { x }) - @gaze
  radius = length(from_iris, y + 0.007)
  spot.fill(max(eye, radius - 0.037), 0.12 + @hair_tone * (0.6 + 20.0 * max(y, 0.0)))
  spot.fill(max(eye, radius - 0.017), 0.02)
  spot.fill(max(eye, length(from_iris + 0.013, y + 0.018) - 0.008), 1.0)

  spot.fill(max(outline(y + 0.042 * arch, 0.013), x.abs() - 0.092), 0.07)
  spot.shade(max(outline(y + 0.024 + 0.04 * arch, 0.004), x.abs() - 0.08), 0.006, 0.35)
  brow = ellipse(x - 0.005, y + 0.125 - 2.6 * (x - 0.025).powi(2), 0.11, 0.017)
  spot.fill(brow, @hair_tone * 0.7)
}

fn Sitter.paint_nose(self, edit spot: Spot) {
  (x, y) = (spot.x, spot.y - 0.14)
  spot.shade(ellipse(x - 0.062 - 0.16 * y, y + 0.08, 0.024, 0.13), 0.028, 0.26)
  spot.shade(ellipse(x - 0.012, y - 0.028, 0.07, 0.018), 0.018, 0.3)
  spot.shade(ellipse(x + 0.008, y + 0.06, 0.012, 0.07), 0.025, -0.08)
  wing = outline(length(x.abs() - 0.05, y + 0.003) - 0.028, 0.004)
  spot.shade(max(wing, 0.058 - x.abs()), 0.007, 0.4)
  spot.shade(ellipse(x.abs() - 0.037, y - 0.016, 0.018, 0.009), 0.005, 0.7)
}

fn Sitter.paint_mouth(self, edit spot: Spot) {
  (x, y) = (spot.x, spot.y - 0.305 + @smile * spot.x * spot.x)
  fullness = 1.0 - (x / 0.135).powi(2)
  bow = 0.009 * (1.0 - ramp(0.0, 0.03, x.abs()))
  spot.shade(max(bow - 0.034 * fullness - y, y), 0.004, 0.42)
  spot.shade(max(-y, y - 0.046 * fullness), 0.004, 0.26)
  spot.fill(ellipse(x, y, 0.145, 0.006), 0.12)

  if @has_moustache {
    curl = spot.y - 0.232 - 0.022 * (x.abs() * 21.0).sin()
    bristles = 0.2 * ((x.abs() - curl) * 300.0).sin()
    spot.fill(ellipse(x.abs() - 0.095, curl, 0.11, 0.03), @hair_tone * (0.8 + bristles))
  }
}

fn Sitter.paint_glasses(self, edit spot: Spot) {
  (x, y) = (spot.x.abs(), spot.y + 0.085)
  lens = length(x - @eye_offset, y) - 0.128
  bridge_and_arms = max(outline(y + 0.035 - 3.0 * min(x, 0.06).powi(2), 0.012), x - @face_width)
  spot.shade(lens, 0.004, -0.06)
  spot.fill(min(outline(lens, 0.015), max(bridge_and_arms, -lens)), 0.06)
}

fn Sitter.paint_fringe(self, edit spot: Spot) {
  (x, y) = (spot.x, spot.y)
  if y > 0.0 { return }

  // The hairline is highest at the parting, and falls to each temple. Dividing by its steepness
  // keeps the edge smooth there.
  temple = if x < @parting { -@face_width } else { @face_width }
  along = (x - @parting) / (temple - @parting)
  hairline = (y + 0.54 - 0.2 * along.sqrt() - 0.24 * along.powi(6)) / (1.0 + 3.0 * along.powi(5))
  spot.shade(max(hairline - 0.015, @face(x, y) + 0.02), 0.025, 0.3)
  fringe = max(hairline, @face(x, y) - 0.04 * ramp(0.0, -0.2, y))
  if spot.touches(fringe) { spot.fill(fringe, @hair_at(x, y)) }
}
