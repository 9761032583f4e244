part of lanes

proof fn rates_slide_alike(slope: Slope, line: Coordinate, count: Side) {
  require line < count

  claim slide(Rate(slope).slope(), line, count) == slide(slope, line, count)
}

proof fn three_shears(torus: Torus, angle: Angle, from: Packed, between: u16, to: Packed) {
  require torus.frame.has(from.point())
  require torus.across.slides(from.x, between, from.y, Slopes(angle).row)
  require torus.down.slides(from.y, to.y, between, Slopes(angle).column)
  require torus.across.slides(between, to.x, to.y, Slopes(angle).row)

  claim to.point() == sheared(torus.frame, angle, from.point())
  claim avoids_first_lines(torus.frame, angle, from.point())
    == (from.y > 0 and between > 0 and to.y > 0)

  // Each shear slides its line as far as the definition says.
  rates_slide_alike(shears.row_slope(angle), from.y, torus.frame.height)
  rates_slide_alike(shears.column_slope(angle), between, torus.frame.width)
  rates_slide_alike(shears.row_slope(angle), to.y, torus.frame.height)
}

proof fn quotient_is_close(size: u16, length: u16) {
  require length > 0

  claim 0 <= size - (Int(size) * (0xffff / Int(length)) / 0x1_0000) * length < 2 * Int(length)

  per_length = 0xffff / Int(length)
  prove 0x1_0000 - length <= per_length * length <= 0xffff
}
