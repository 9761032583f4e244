part of courses

// A place of a ring goes by that ring's course.
pub proof fn goes_by_its_ring(round: Round, ring: Ring, place: Point) {
  require round.frame.has(place)

  spec course = round.courses[ring]
  claim course.band.frame == round.frame
  claim course.band.has(place) == (ring_of(round.frame, place) == ring)
  claim if course.band.has(place) {
    round.origin(place) == course.finish(0, place)
      and round.unwalked(place) == course.unwalked(course.legs.size, place)
      and round.is_stray(place) == not course.stays(course.legs.size, place)
  }
}

pub proof fn only_strays_need_walks(round: Round, place: Point) {
  require round.frame.has(place), not round.is_stray(place)

  claim round.origin(place) == round.unwalked(place)

  staying_needs_no_walk(round.course_at(place), round.course_at(place).legs.size, place)
}

pub proof fn staying_needs_no_walk(course: Course, legs: Int, place: Point) {
  require 0 <= legs <= course.legs.size, course.band.frame.has(place), course.stays(legs, place)

  claim course.finish(legs, course.unwalked(legs, place)) == course.finish(0, place)

  if legs > 0 {
    staying_needs_no_walk(course, legs - 1, place)
    walks.takes_a_step(course.band, course.legs[legs - 1].angle, course.unwalked(legs - 1, place))
  }
}

// One more time through a leg's shears either ends that leg, or brings its end closer.
pub proof fn a_step_is_progress(course: Course, leg: Int, place: Point, at: Point) {
  require 0 <= leg < course.legs.size, course.is_on_the_way(leg, place, at)

  spec next = sheared(course.band.frame, course.legs[leg].angle, at)
  spec next_leg = if course.band.has(next) { leg + 1 } else { leg }
  claim course.is_on_the_way(next_leg, place, next)
  claim course.steps_left(next_leg, next) < course.steps_left(leg, at)

  walks.takes_a_step(course.band, course.legs[leg].angle, at)
  if course.band.has(next) and next_leg < course.legs.size {
    walks.comes_back(course.band, course.legs[next_leg].angle, next)
  }
}

pub proof fn a_walk_is_progress(course: Course, leg: Int, place: Point, at: Point) {
  require 0 <= leg < course.legs.size, course.is_on_the_way(leg, place, at)

  spec end = landing(course.band, course.legs[leg].angle, at)
  claim course.band.has(end) and course.is_on_the_way(leg + 1, place, end)
  claim course.steps_left(leg + 1, end) < course.steps_left(leg, at)

  if leg + 1 < course.legs.size {
    walks.comes_back(course.band, course.legs[leg + 1].angle, end)
  }
}

pub proof fn the_way_ends_at_the_origin(round: Round, ring: Ring, place: Point, at: Point) {
  require round.courses[ring].is_on_the_way(round.courses[ring].legs.size, place, at)

  claim round.frame.has(place) and round.origin(place) == at
}
