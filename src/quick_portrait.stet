// Draws the same portrait as `Sitter.spot_at`, a row at a time.
//
// Each function has the layers of its namesake in portrait.stet, and adds where they can show. A
// filled shape shows up to half a pixel outside its outline, and a shade as far as its blur.
part of portrait

// The bounds below assume that a pixel is no wider than in a picture of this size.
const smallest_quick_side = 100

// What the wallpaper's rows have in common, by column.
data Wallpaper { stripes: List<F32>, from_lamp_squared: List<F32>, from_shadow_squared: List<F32> }

spec fn Wallpaper.fits(self, canvas: Canvas) -> Bool {
  @stripes.size == canvas.xs.size
    and @from_lamp_squared.size == canvas.xs.size
    and @from_shadow_squared.size == canvas.xs.size
}

fn Wallpaper.new(canvas: Canvas) -> Wallpaper {
  claim result.fits(canvas)

  Wallpaper {
    stripes: List.filled_by(canvas.xs.size, column => {
      var spot = Spot.new(column, 0, canvas.side)
      paint_stripes(edit spot, 0.0)
      F32(spot.tone)
    }),
    from_lamp_squared: canvas.xs.map(x => F32((x + 0.5).powi(2))),
    from_shadow_squared: canvas.xs.map(x => F32(((x - 0.14) / 0.56).powi(2))),
  }
}

// One row, and the outlines that several layers need.
data Row { canvas: read Canvas, y: F64, edge: F64, face: Oval }

fn Sitter.face_oval(self, centre: F64, y: F64) -> Oval {
  half_width = @face_width / (1.0 + @chin_taper * ramp(0.0, 0.8, y))
  Oval { ..oval(centre, y + 0.06, half_width, 0.6), scale: @face_width }
}

fn Sitter.paint_row(
  self,
  canvas: Canvas,
  wallpaper: Wallpaper,
  number: Coordinate,
  edit line: Scanline,
) {
  proved require number < canvas.side and line.canvas.side == canvas.side and wallpaper.fits(canvas)

  y = canvas.xs[number]
  row = Row { canvas, y, edge: canvas.pixel_width / 2.0, face: @face_oval(0.0, y) }
  past_sides = y - y.clamp(-0.25, @hair_length - 0.25)
  hair = oval(0.0, past_sides, @face_width + 0.11, if past_sides < 0.0 { 0.56 } else { 0.36 })
  coat = oval(0.0, y - 1.2, 0.98, 0.56)

  // These three are centred, so the widest hides all that the others do.
  behind_face = row.face.reach(-row.edge)
  behind_coat = max(behind_face, coat.reach(-row.edge))
  behind_hair = max(behind_coat, hair.reach(-row.edge))

  wallpaper.paint_row(row, canvas.span(-behind_hair, behind_hair), edit line)
  @back_hair_row(row, hair, canvas.span(-behind_coat, behind_coat), edit line)
  if y >= 0.2 {
    @body_row(row, coat, canvas.span(-behind_face, behind_face), edit line)
  }

  if @hair_length <= 0.0 { @ears_row(row, edit line) }
  touched = @touched_by_face(row)
  if touched.start < touched.end {
    @face_row(row, touched, edit line)
    @eyes_row(row, touched, edit line)
    @nose_row(row, touched, edit line)
    @mouth_row(row, touched, edit line)
    if @has_moustache { @moustache_row(row, touched, edit line) }
  }

  if @has_glasses { @glasses_row(row, edit line) }
  if y <= 0.0 { @fringe_row(row, edit line) }
}

// Fills what isn't hidden of an oval. Only the pixels on its outline need their distance.
inline fn fill_oval(
  row: Row,
  shape: Oval,
  hidden: Span,
  edit line: Scanline,
  tone: fn(F64) -> F32,
) {
  inside = shape.span(row.canvas, -row.edge)
  line.paint(around(inside, hidden), (edit dab) => { dab.tone = tone(dab.x) })
  line.paint(around(shape.span(row.canvas, row.edge), inside), (edit dab) => {
    dab.fill(shape.at(dab.x), tone(dab.x))
  })
}

simd fn Wallpaper.paint_row(self, row: Row, hidden: Span, edit line: Scanline) {
  proved require @fits(line.canvas)

  lamp = F32((row.y + 0.5).powi(2))
  line.paint(around(Span { start: 0, end: row.canvas.side }, hidden), (edit dab) => {
    glow = (@from_lamp_squared[dab.column] + lamp).sqrt().mul_add(-0.22, 0.68)
    dab.tone = glow + @stripes[dab.column]
  })

  shadow = oval(0.14, row.y - 0.05, 0.56, 0.85)
  down = F32(shadow.down_squared)
  line.paint(around(shadow.span(row.canvas, 0.15), hidden), (edit dab) => {
    dab.shade(((@from_shadow_squared[dab.column] + down).sqrt() - 1.0) * 0.56, 0.15, 0.35)
  })
}

inline fn quick_lighting(x: F64, y: F64) -> F32 {
  towards_viewer = larger(F32(x.mul_add(-x, 1.0 - y * y)), F32(0)).sqrt()
  towards_viewer.mul_add(0.425, F32(x).mul_add(-0.21, F32(0.52 - 0.125 * y)))
}

// What `hair_at` has in common along a row.
data Strands { parting: F64, y: F64, spread: F64, tone: F32, sheen: F32 }

fn Sitter.strands(self, y: F64) -> Strands {
  Strands {
    parting: @parting,
    y,
    spread: 1.0 / (0.55 + 0.6 * ramp(1.5, -0.2, y + 0.86)),
    tone: F32(@hair_tone),
    sheen: F32(0.16 * ramp(0.0, -0.5, y)),
  }
}

inline fn Strands.at(self, x: F64) -> F32 {
  sweep = arctangent(x - @parting, @y + 0.86) * @spread
  strands =
    sine(sweep * 149.0).mul_add(0.6, sine(sweep * 61.0) + sine(sweep.mul_add(37.0, @y * 4.0)))
  from_sheen = (scanline.length(F32(x) + 0.08, F32(@y + 0.14)) - 0.52).abs()
  lit = (1.0 - scanline.ramp(0.0, 0.16, from_sheen)).mul_add(@sheen, @tone)
  lit * strands.mul_add(0.16, F32(x).mul_add(-0.5, 1.0))
}

simd fn Sitter.back_hair_row(self, row: Row, hair: Oval, hidden: Span, edit line: Scanline) {
  strands = @strands(row.y)
  above = F32(min(row.y, 0.0))
  fill_oval(row, hair, hidden, edit line, x => {
    strands.at(x) * scanline.ramp(0.2, 0.5, scanline.length(F32(x), above)).mul_add(0.45, 0.55)
  })
}

simd fn Sitter.body_row(self, row: Row, coat: Oval, hidden: Span, edit line: Scanline) {
  (canvas, y, edge) = (row.canvas, row.y, row.edge)
  (coat_tone, skin_tone) = (F32(@coat_tone), F32(@skin_tone))
  fill_oval(row, coat, hidden, edit line, x => {
    coat_tone * sine((x.abs() + y) * 110.0).mul_add(0.1, F32(x).mul_add(-0.4, 1.0))
  })

  opening = (1.25 - y) * 0.48
  if y > 0.6 - edge {
    line.paint(canvas.both_sides(opening + 0.124 - edge, opening + 0.136 + edge), (edit dab) => {
      dab.fill(larger(coat.at(dab.x), outline(dab.x.abs() - opening - 0.13, 0.012)), 0.04)
    })

    line.paint([canvas.span(-opening - edge, opening + edge)], (edit dab) => {
      x = dab.x.abs()
      dab.fill(larger(x - opening, 0.6 - y + 0.2 * x), F32(dab.x).mul_add(-0.35, 0.88))
      dab.fill(larger(x - opening, outline(y - 0.8 - 1.1 * x, 0.012)), 0.45)
    })
  }

  chin = @face_oval(0.03, y - 0.07)
  neck = min(0.19 + edge, (0.804 + edge - y) / 0.9)
  line.paint(around(canvas.span(-neck, neck), hidden), (edit dab) => {
    (side, neckline) = (dab.x.abs() - 0.19, y - 0.8 + 0.9 * dab.x.abs())
    under_chin = scanline.ramp(-0.05, 0.05, chin.roughly_at(dab.x)).mul_add(0.4, 0.6)
    dab.fill(
      larger(side, neckline),
      skin_tone * quick_lighting(dab.x * (1.0 / 0.22), 0.3) * under_chin,
    )
    dab.fill(larger(side, outline(neckline, 0.008)), 0.35)
  })
}

simd fn Sitter.ears_row(self, row: Row, edit line: Scanline) {
  y = row.y + 0.01
  centre = @face_width + 0.005 - 0.12 * y
  (ear, hollow) = (oval(centre, y, 0.062, 0.115), oval(centre, y, 0.03, 0.07))
  skin_tone = F32(@skin_tone)
  line.paint(ear.both_sides(row.canvas, row.edge), (edit dab) => {
    dab.fill(ear.at(dab.x.abs()), skin_tone * F32(dab.x).mul_add(-0.3, 0.68))
    dab.shade(hollow.roughly_at(dab.x.abs()), 0.012, 0.35)
  })
}

// The face's shades stop short at its edge, so this has to be exactly the pixels that `spot_at`
// finds to touch it.
fn Sitter.touched_by_face(self, row: Row) -> Span {
  canvas = row.canvas
  Span { start, end } = row.face.span(canvas, 1.01 * canvas.pixel_width)
  var first = start, last = end
  while first < last and @face(canvas.xs[first], row.y) >= canvas.pixel_width { first += 1 }
  while first < last and @face(canvas.xs[last - 1], row.y) >= canvas.pixel_width { last -= 1 }
  Span { start: first, end: last }
}

inline fn shade_oval(
  row: Row,
  touched: Span,
  shape: Oval,
  blur: F64,
  amount: F32,
  edit line: Scanline,
) {
  line.paint([shape.span(row.canvas, blur).within(touched)], (edit dab) => {
    dab.shade(shape.roughly_at(dab.x), F32(blur), amount)
  })
}

inline fn shade_ovals(
  row: Row,
  touched: Span,
  shape: Oval,
  blur: F64,
  amount: F32,
  edit line: Scanline,
) {
  line.paint(both_within(shape.both_sides(row.canvas, blur), touched), (edit dab) => {
    dab.shade(shape.roughly_at(dab.x.abs()), F32(blur), amount)
  })
}

inline fn both_within(spans: [Span; 2], touched: Span) -> [Span; 2] {
  [spans[0].within(touched), spans[1].within(touched)]
}

simd fn Sitter.face_row(self, row: Row, touched: Span, edit line: Scanline) {
  (y, skin_tone) = (row.y, F32(@skin_tone))
  (per_width, down) = (1.0 / (@face_width + 0.03), (y + 0.06) / 0.68)
  fill_oval(row, row.face, Span { start: 0, end: 0 }, edit line, x => {
    skin_tone * quick_lighting(x * per_width, down)
  })

  shade_ovals(row, touched, oval(@eye_offset, y + 0.115, 0.11, 0.06), 0.05, 0.2, edit line)
  shade_ovals(row, touched, oval(0.25, y - 0.13, 0.07, 0.05), 0.08, 0.08, edit line)
  shade_oval(row, touched, oval(0.0, y - 0.385, 0.07, 0.015), 0.025, 0.2, edit line)
}

simd fn Sitter.eyes_row(self, row: Row, touched: Span, edit line: Scanline) {
  (y, offset, gaze) = (row.y + 0.09, @eye_offset, @gaze)
  if -0.073 < y < 0.03 + row.edge {
    iris_tone = F32(0.12 + @hair_tone * (0.6 + 20.0 * max(y, 0.0)))
    white_tone = F32(0.92 + 3.0 * min(y, 0.0))
    eyes = row.canvas.both_sides(offset - 0.103, offset + 0.103)
    line.paint(both_within(eyes, touched), (edit dab) => {
      x = dab.x.abs() - offset
      arch = 1.0 - (x * (1.0 / 0.088)).powi(2)
      eye = larger(-0.042 * arch - y, y - 0.03 * arch)
      dab.fill(eye, F32(dab.x).abs().mul_add(-0.5, white_tone))

      from_iris = (if dab.x < 0.0 { -x } else { x }) - gaze
      radius = length(from_iris, y + 0.007)
      dab.fill(larger(eye, radius - 0.037), iris_tone)
      dab.fill(larger(eye, radius - 0.017), 0.02)
      dab.fill(larger(eye, length(from_iris + 0.013, y + 0.018) - 0.008), 1.0)

      dab.fill(larger(outline(y + 0.042 * arch, 0.013), x.abs() - 0.092), 0.07)
      dab.shade(F32(larger(outline(y + 0.024 + 0.04 * arch, 0.004), x.abs() - 0.08)), 0.006, 0.35)
    })
  }

  (reach, height) = (0.11 * (1.0 + row.edge / 0.017), 0.017 + row.edge)
  if -height < y + 0.125 < height + 2.6 * (reach + 0.02).powi(2) {
    brow_tone = F32(@hair_tone * 0.7)
    brows = row.canvas.both_sides(offset + 0.005 - reach, offset + 0.005 + reach)
    line.paint(both_within(brows, touched), (edit dab) => {
      x = dab.x.abs() - offset
      dab.fill(oval(0.005, y + 0.125 - 2.6 * (x - 0.025).powi(2), 0.11, 0.017).at(x), brow_tone)
    })
  }
}

simd fn Sitter.nose_row(self, row: Row, touched: Span, edit line: Scanline) {
  y = row.y - 0.14
  if not (-0.37 < y < 0.21) { return }
  shade_oval(row, touched, oval(0.062 + 0.16 * y, y + 0.08, 0.024, 0.13), 0.028, 0.26, edit line)
  shade_oval(row, touched, oval(0.012, y - 0.028, 0.07, 0.018), 0.018, 0.3, edit line)
  shade_oval(row, touched, oval(-0.008, y + 0.06, 0.012, 0.07), 0.025, -0.08, edit line)
  if (y + 0.003).abs() < 0.037 {
    line.paint(both_within(row.canvas.both_sides(0.051, 0.087), touched), (edit dab) => {
      wing = outline(length(dab.x.abs() - 0.05, y + 0.003) - 0.028, 0.004)
      dab.shade(F32(larger(wing, 0.058 - dab.x.abs())), 0.007, 0.4)
    })
  }

  shade_ovals(row, touched, oval(0.037, y - 0.016, 0.018, 0.009), 0.005, 0.7, edit line)
}

simd fn Sitter.mouth_row(self, row: Row, touched: Span, edit line: Scanline) {
  (reach, smile) = (max(0.151, 0.145 * (1.0 + row.edge / 0.006)), @smile)
  if not (-0.038 - smile * reach * reach < row.y - 0.305 < 0.05) { return }
  line.paint([row.canvas.span(-reach, reach).within(touched)], (edit dab) => {
    (x, y) = (dab.x, row.y - 0.305 + smile * dab.x * dab.x)
    fullness = 1.0 - (x * (1.0 / 0.135)).powi(2)
    from_middle = smaller(x.abs() * (1.0 / 0.03), 1.0)
    bow = 0.009 * (1.0 - from_middle * from_middle * (3.0 - 2.0 * from_middle))
    dab.shade(F32(larger(bow - 0.034 * fullness - y, y)), 0.004, 0.42)
    dab.shade(F32(larger(-y, y - 0.046 * fullness)), 0.004, 0.26)
    dab.fill(oval(0.0, y, 0.145, 0.006).at(x), 0.12)
  })
}

// The curl is part of an outline, so it needs the exact sine.
simd fn Sitter.moustache_row(self, row: Row, touched: Span, edit line: Scanline) {
  (reach, hair_tone) = (0.095 + 0.11 * (1.0 + row.edge / 0.03), F32(@hair_tone))
  if (row.y - 0.232).abs() >= 0.052 + row.edge { return }
  line.paint([row.canvas.span(-reach, reach).within(touched)], (edit dab) => {
    x = dab.x.abs()
    curl = row.y - 0.232 - 0.022 * (x * 21.0).sin()
    dab.fill(
      oval(0.095, curl, 0.11, 0.03).at(x),
      hair_tone * sine((x - curl) * 300.0).mul_add(0.2, 0.8),
    )
  })
}

simd fn Sitter.glasses_row(self, row: Row, edit line: Scanline) {
  (y, offset, face_width) = (row.y + 0.085, @eye_offset, @face_width)
  if y.abs() >= 0.136 + row.edge { return }
  line.paint([row.canvas.span(-face_width - row.edge, face_width + row.edge)], (edit dab) => {
    x = dab.x.abs()
    lens = length(x - offset, y) - 0.128
    bridge_and_arms =
      larger(outline(y + 0.035 - 3.0 * smaller(x, 0.06).powi(2), 0.012), x - face_width)
    dab.shade(F32(lens), 0.004, -0.06)
    dab.fill(smaller(outline(lens, 0.015), larger(bridge_and_arms, -lens)), 0.06)
  })
}

simd fn Sitter.fringe_row(self, row: Row, edit line: Scanline) {
  (y, parting) = (row.y, @parting)
  overhang = 0.04 * ramp(0.0, -0.2, y)
  head = row.face.span(row.canvas, max(overhang + row.edge, 0.005))
  if head.start >= head.end { return }

  bare = bare_forehead(y)
  (left, right) = (-@face_width - parting, @face_width - parting)
  forehead = row.canvas.span(parting + bare * left, parting + bare * right)
  (per_left, per_right, strands) = (1.0 / left, 1.0 / right, @strands(y))
  line.paint(around(head, forehead), (edit dab) => {
    along = (dab.x - parting) * (if dab.x < parting { per_left } else { per_right })
    fifth = along.powi(5)
    hairline = (y + 0.54 - 0.2 * along.sqrt() - 0.24 * fifth * along) / (1.0 + 3.0 * fifth)
    face = row.face.at(dab.x)
    dab.shade(F32(larger(hairline - 0.015, face + 0.02)), 0.025, 0.3)
    dab.fill(larger(hairline, face - overhang), strands.at(dab.x))
  })
}

// How much of the way from the parting to each temple is clear of both the fringe and its shadow.
// They end where the hairline's distance is 0.04, which only falls along the way.
fn bare_forehead(y: F64) -> F64 {
  var root = 0.0, step = 0.5
  for _ in 0..6 {
    along = (root + step).powi(2)
    if y + 0.5 - 0.2 * (root + step) > along.powi(5) * (0.24 * along + 0.12) { root += step }
    step /= 2.0
  }

  root * root
}
