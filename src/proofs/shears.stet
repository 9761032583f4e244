part of shears

pub proof fn opposite_angle_goes_back(frame: Frame, angle: Angle, point: Point) {
  require frame.has(point)

  claim sheared(frame, -angle, sheared(frame, angle, point)) == point

  first = slide(row_slope(angle), point.y, frame.height)
  x = slid(point.x, first, frame.width)
  second = slide(column_slope(angle), x, frame.width)
  y = slid(point.y, second, frame.height)
  third = slide(row_slope(angle), y, frame.height)

  // The opposite angle's first shear undoes the third.
  opposite_slides(angle, y, frame.height)
  slides_back(x, third, frame.width)

  // Its second undoes the second.
  opposite_slides(angle, x, frame.width)
  slides_back(point.y, second, frame.height)

  // And its third undoes the first.
  opposite_slides(angle, point.y, frame.height)
  slides_back(point.x, first, frame.width)
}

proof fn opposite_slides(angle: Angle, line: Coordinate, count: Side) {
  claim slide(row_slope(-angle), line, count) == -slide(row_slope(angle), line, count)
  claim slide(column_slope(-angle), line, count) == -slide(column_slope(angle), line, count)
}

proof fn slides_back(at: Int, distance: Int, length: Side) {
  require 0 <= at < length

  claim slid(slid(at, distance, length), -distance, length) == at
}

pub proof fn twins_stay_opposite(frame: Frame, angle: Angle, point: Point) {
  require frame.has(point), avoids_first_lines(frame, angle, point)

  claim sheared(frame, angle, frame.opposite(point)) == frame.opposite(sheared(frame, angle, point))

  x = slid(point.x, slide(row_slope(angle), point.y, frame.height), frame.width)
  y = slid(point.y, slide(column_slope(angle), x, frame.width), frame.height)

  // Each of the three shears keeps them opposite.
  shear_is_symmetric(row_slope(angle), point.x, frame.width, point.y, frame.height)
  shear_is_symmetric(column_slope(angle), point.y, frame.height, x, frame.width)
  shear_is_symmetric(row_slope(angle), x, frame.width, y, frame.height)
}

proof fn shear_is_symmetric(
  slope: Slope,
  at: Coordinate,
  length: Side,
  line: Coordinate,
  count: Side,
) {
  require at < length, 0 < line < count

  claim slid(reflected(at, length), slide(slope, reflected(line, count), count), length)
    == reflected(slid(at, slide(slope, line, count), length), length)

  // Opposite lines slide opposite ways, and that keeps opposite places opposite.
  opposite_lines(slope, line, count)
  reflections_slide_back(at, slide(slope, line, count), length)
}

pub proof fn opposite_lines(slope: Slope, line: Coordinate, count: Side) {
  require line < count, line > 0 or count % 2 == 1

  claim slide(slope, reflected(line, count), count) == -slide(slope, line, count)
}

proof fn reflections_slide_back(at: Coordinate, distance: Int, length: Side) {
  require at < length

  claim slid(reflected(at, length), -distance, length)
    == reflected(slid(at, distance, length), length)
}
