part of shears

pub proof fn opposite_angle_goes_back(frame: Frame, angle: Angle, point: Point) {
  require frame.has(point)

  claim sheared(frame, -angle, sheared(frame, angle, point)) == point

  first = slide(row_slope(angle), point.y, frame.height)
  x = slid(point.x, first, frame.width)
  second = slide(column_slope(angle), x, frame.width)
  y = slid(point.y, second, frame.height)
  third = slide(row_slope(angle), y, frame.height)

  // The opposite angle's first shear undoes the third.
  opposite_slides(angle, y, frame.height)
  slides_back(x, third, frame.width)

  // Its second undoes the second.
  opposite_slides(angle, x, frame.width)
  slides_back(point.y, second, frame.height)

  // And its third undoes the first.
  opposite_slides(angle, point.y, frame.height)
  slides_back(point.x, first, frame.width)
}

proof fn opposite_slides(angle: Angle, line: Coordinate, count: Side) {
  claim slide(row_slope(-angle), line, count) == -slide(row_slope(angle), line, count)
  claim slide(column_slope(-angle), line, count) == -slide(column_slope(angle), line, count)
}

proof fn slides_back(at: Int, distance: Int, length: Side) {
  require 0 <= at < length

  claim slid(slid(at, distance, length), -distance, length) == at
}
