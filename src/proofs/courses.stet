part of courses

// A place of a ring goes by that ring's course.
pub proof fn goes_by_its_ring(round: Round, ring: Ring, place: Point) {
  require round.frame.has(place)

  spec course = round.courses[ring]
  claim course.band.frame == round.frame
  claim course.band.has(place) == (ring_of(round.frame, place) == ring)
  claim if course.band.has(place) {
    round.origin(place) == course.finish(0, place)
      and round.unwalked(place) == course.unwalked(course.legs.size, place)
      and round.is_stray(place) == not course.stays(course.legs.size, place)
  }
}

pub proof fn only_strays_need_walks(round: Round, place: Point) {
  require round.frame.has(place), not round.is_stray(place)

  claim round.origin(place) == round.unwalked(place)

  staying_needs_no_walk(round.course_at(place), round.course_at(place).legs.size, place)
}

pub proof fn staying_needs_no_walk(course: Course, legs: Int, place: Point) {
  require 0 <= legs <= course.legs.size, course.band.frame.has(place), course.stays(legs, place)

  claim course.finish(legs, course.unwalked(legs, place)) == course.finish(0, place)

  if legs > 0 {
    staying_needs_no_walk(course, legs - 1, place)
    walks.takes_a_step(course.band, course.legs[legs - 1].angle, course.unwalked(legs - 1, place))
  }
}
