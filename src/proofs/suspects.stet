part of strays

// Every stray has a suspect, which is among the points that are tried.

// Whether the picture has a row that's `down` from the centre, and columns short of `end` each way.
spec fn is_in_reach(frame: Frame, end: Int, down: Int) -> Bool {
  2 * down < min(frame.width, frame.height) and 2 * (end - 1) < frame.width
}

spec fn are_in_reach(frame: Frame, cores: [Core]) -> Bool {
  every core in cores { is_in_reach(frame, core.end, core.down) }
}

spec fn Core.has(self, frame: Frame, point: Point) -> Bool {
  point.y == frame.centre().y + @down and @start <= (point.x - frame.centre().x).abs() < @end
}

spec fn is_in_rows(frame: Frame, downs: [Coordinate], point: Point) -> Bool {
  any down in downs { point.y == frame.centre().y + down }
}

spec fn is_in_cores(frame: Frame, cores: [Core], point: Point) -> Bool {
  any core in cores { core.has(frame, point) }
}

spec fn is_split(middle: Band, rims: [Packed], cores: [Core], point: Point) -> Bool {
  if middle.has(point) {
    is_in_cores(middle.frame, cores, point)
  } else {
    rims.has(lanes.pack(point))
  }
}

// Whether the first shear slides a point over an edge, or its twin.
spec fn may_wrap(frame: Frame, angle: Angle, point: Point) -> Bool {
  across = point.x - frame.centre().x + slide(row_slope(angle), point.y, frame.height)
  across.abs() >= (frame.width + 1) / 2
}

spec fn is_suspect(zone: Band, angle: Angle, point: Point) -> Bool {
  zone.has(point) and (not well_inside(zone).has(point) or may_wrap(zone.frame, angle, point))
}

// How many of its legs a place gets through without leaving the ring.
spec fn legs_survived(course: Course, legs: Int, place: Point) -> Int {
  claim 0 <= result <= max(legs, 0)
  claim if legs >= 0 and course.band.has(place) { course.stays(result, place) }
  claim if result < legs { not course.stays(result + 1, place) }

  if legs <= 0 { return 0 }
  if course.stays(legs, place) { legs } else { legs_survived(course, legs - 1, place) }
}

spec fn exit_leg(course: Course, place: Point) -> Int {
  opaque

  claim if course.is_stray(place) { 0 <= result < course.legs.size }

  legs_survived(course, course.legs.size, place)
}

spec fn suspect_of(course: Course, place: Point) -> Point {
  claim if course.band.frame.has(place) { course.band.frame.has(result) }

  course.unwalked(exit_leg(course, place) + if course.band.is_outermost() { 1 } else { 0 }, place)
}

spec fn lower_twin(frame: Frame, point: Point) -> Point {
  if point.y >= frame.centre().y { point } else { frame.opposite(point) }
}

proof fn stray_has_a_suspect(course: Course, place: Point) {
  require course.is_stray(place)

  spec frame = course.band.frame
  spec leg = u8(exit_leg(course, place))
  spec suspect = suspect_of(course, place)
  spec lower = lower_twin(frame, suspect)
  claim place_of(course, leg, suspect) == place
  claim is_suspect(zone_of(course.band), outward_angle(course, leg), lower)
  claim lower.y - frame.centre().y == suspect_row(course, place)
  claim suspect == lower or suspect == frame.opposite(lower)

  (zone, angle) = (zone_of(course.band), outward_angle(course, leg))
  (at, next) = (course.unwalked(leg, place), course.unwalked(leg + 1, place))
  prove course.stays(leg, place) and course.band.has(at) and not course.band.has(next)
  retracing_is_complete(course, leg, place)
  opposite_angle_goes_back(frame, course.legs[leg].angle, at)
  rings.outermost_ring_and_hole(course.band, next)
  only_suspects_leave(zone, angle, suspect)
  twins_are_both_suspects(zone, angle, suspect)
}

proof fn retracing_is_complete(course: Course, legs: Int, place: Point) {
  require 0 <= legs <= course.legs.size, course.band.frame.has(place), course.stays(legs, place)

  claim retraced(course, legs, course.unwalked(legs, place)) == place

  if legs > 0 {
    retracing_is_complete(course, legs - 1, place)
    opposite_angle_goes_back(
      course.band.frame,
      course.legs[legs - 1].angle,
      course.unwalked(legs - 1, place),
    )
  }
}

proof fn only_suspects_leave(zone: Band, angle: Angle, point: Point) {
  require zone.frame.fits_circle(zone.outer), not zone.is_outermost(), zone.frame.has(point)
  require zone.has(point), not zone.has(sheared(zone.frame, angle, point))

  claim is_suspect(zone, angle, point)

  if not is_suspect(zone, angle, point) {
    shears.drift_is_small(zone.frame, angle, point, zone.inner.isqrt() + 1, zone.outer.isqrt())
  }
}

proof fn twins_are_both_suspects(zone: Band, angle: Angle, point: Point) {
  require zone.frame.fits_circle(zone.outer), not zone.is_outermost(), zone.frame.has(point)
  require is_suspect(zone, angle, point)

  spec frame = zone.frame
  claim is_suspect(zone, angle, frame.opposite(point))
  claim frame.opposite(frame.opposite(point)) == point
  claim frame.opposite(point).y - frame.centre().y == frame.centre().y - point.y

  shears.fits_in_frame(frame, zone.outer, point.x - frame.centre().x, point.y - frame.centre().y)
}
