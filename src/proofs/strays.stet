part of strays

// What trying a suspect finds out, and that it's sound.

// The place that so many legs take to a point without leaving the ring, if there is one.
spec fn retraced(course: Course, legs: Int, at: Point) -> Point? {
  if not course.band.has(at) or legs > course.legs.size { return none }
  if legs <= 0 { return at }
  retraced(course, legs - 1, sheared(course.band.frame, -course.legs[legs - 1].angle, at))
}

// The place of the stray that a suspect leads to, if any.
spec fn place_of(course: Course, leg: LegNumber, suspect: Point) -> Point? {
  opaque

  if leg >= course.legs.size { return none }
  moved = sheared(course.band.frame, outward_angle(course, leg), suspect)
  if course.band.is_outermost() { return retraced(course, leg, moved) }
  if course.band.has(moved) { none } else { retraced(course, leg, suspect) }
}

// Whether a suspect's stray, if it has one, leaves from `at` and has been retraced to `now`, with
// so many legs left.
spec fn is_retracing(
  course: Course,
  leg: LegNumber,
  left: Int,
  suspect: Point,
  is_stray: Bool,
  at: Point,
  now: Point,
) -> Bool {
  if not is_stray { return place_of(course, leg, suspect) is none }
  course.band.has(now)
    and place_of(course, leg, suspect) == retraced(course, left, now)
    and place_of(course, leg, suspect) == retraced(course, leg, at)
}

spec fn Sifted.is_right(
  self,
  course: Course,
  leg: LegNumber,
  left: Int,
  suspect: Packed,
  k: Lane,
) -> Bool {
  frame = course.band.frame
  (is_stray, at, now) = (lanes.has(@strays, k), @ats.at(k).point(), @places.at(k).point())
  frame.has(at)
    and frame.has(now)
    and is_retracing(course, leg, left, suspect.point(), is_stray, at, now)
    and (lanes.has(@parted, k)
      or (now.y > 0
        and is_retracing(
          course,
          leg,
          left,
          frame.opposite(suspect.point()),
          is_stray,
          frame.opposite(at),
          frame.opposite(now),
        )))
}

proof fn sifted_by_an_earlier_leg(
  course: Course,
  leg: LegNumber,
  earlier: Int,
  suspect: Packed,
  was: Sifted,
  now: Sifted,
  k: Lane,
) {
  require 0 <= earlier < leg < course.legs.size, was.is_right(course, leg, earlier + 1, suspect, k)
  require now.places.has_moved(was.places, course.band.frame, -course.legs[earlier].angle, k)
  require now.ats.at(k) == was.ats.at(k)
  require lanes.has(now.strays, k)
    == (lanes.has(was.strays, k) and course.band.has(now.places.at(k).point()))
  require lanes.has(now.parted, k) == (lanes.has(was.parted, k) or now.places.lowest[k] == 0)

  claim now.is_right(course, leg, earlier, suspect, k)

  twins_share_a_ring(course.band, now.places.at(k).point())
}

proof fn sifted_stray_is_sound(
  course: Course,
  leg: LegNumber,
  suspect: Packed,
  sifted: Sifted,
  k: Lane,
  has_twin: Bool,
) {
  require leg < course.legs.size,
    sifted.is_right(course, leg, 0, suspect, k),
    lanes.has(sifted.strays, k)
  require not (has_twin and lanes.has(sifted.parted, k))

  spec frame = course.band.frame
  spec place = sifted.places.at(k).point()
  claim course.are_on_the_way(leg, sifted.places.at(k), sifted.ats.at(k), has_twin)
  claim place_of(course, leg, suspect.point()) == place
  claim if has_twin {
    place_of(course, leg, frame.opposite(suspect.point())) == frame.opposite(place)
  }

  at = sifted.ats.at(k).point()
  retracing_is_sound(course, leg, at, place)
}

proof fn retracing_is_sound(course: Course, legs: Int, at: Point, place: Point) {
  require 0 <= legs < course.legs.size,
    course.band.frame.has(at),
    retraced(course, legs, at) == place

  claim course.is_on_the_way(legs, place, at)

  walks.comes_back(course.band, course.legs[legs].angle, at)
  if legs > 0 {
    angle = course.legs[legs - 1].angle
    before = sheared(course.band.frame, -angle, at)
    retracing_is_sound(course, legs - 1, before, place)
    opposite_angle_goes_back(course.band.frame, -angle, at)
    walks.takes_a_step(course.band, angle, before)
  }
}

spec fn are_in_picture(frame: Frame, points: [Packed]) -> Bool {
  every it in points { frame.has(it.point()) }
}

spec fn keeps_all(frame: Frame, was: [Stray], now: [Stray]) -> Bool {
  every place: Point {
    if is_listed(frame, was, place) { is_listed(frame, now, place) }
  }
}

// Whether a suspect's stray is listed, if it has one.
spec fn is_cleared_up(course: Course, leg: LegNumber, strays: [Stray], suspect: Point) -> Bool {
  place = place_of(course, leg, suspect) else return true
  is_listed(course.band.frame, strays, place)
}

spec fn has_tried(
  course: Course,
  leg: LegNumber,
  strays: [Stray],
  suspect: Packed,
  has_twin: Bool,
) -> Bool {
  is_cleared_up(course, leg, strays, suspect.point())
    and (not has_twin
      or is_cleared_up(course, leg, strays, course.band.frame.opposite(suspect.point())))
}

// The same, except that its twin may be waiting to be tried alone.
spec fn has_dealt_with(
  course: Course,
  leg: LegNumber,
  strays: [Stray],
  alone: [Packed],
  suspect: Packed,
  has_twin: Bool,
) -> Bool {
  has_tried(
    course,
    leg,
    strays,
    suspect,
    has_twin and not alone.has(suspect.opposite(course.band.frame)),
  )
}
