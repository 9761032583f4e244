part of plans

// Making the twists in rounds gives the same as making them one by one. Either way, a pixel is only
// moved by the twists of its own ring, in their order.

// The picture after the first few rounds.
spec fn after_rounds(pixels: [u8], rounds: [Round], count: Int) -> [u8] {
  if count <= 0 or count > rounds.size { return pixels }
  rounds[count - 1].twisted(after_rounds(pixels, rounds, count - 1))
}

proof fn rounds_make_the_twists(frame: Frame, pixels: [u8], twists: [Twist], rounds: [Round]) {
  require pixels.size == frame.area(), are_rounds_of(rounds, frame, twists)

  claim after_rounds(pixels, rounds, rounds.size) == after_locking(frame, pixels, twists)

  prove every at in 0..pixels.size {
    after_rounds(pixels, rounds, rounds.size)[at] == after_locking(frame, pixels, twists)[at]
  } by {
    place = frame.point(at)
    ring = ring_of(frame, place)
    rounds_fetch(frame, pixels, twists, rounds, rounds.size, ring, place)
    twists_fetch(frame, pixels, twists, ring, place)
  }
}

proof fn rounds_fetch(
  frame: Frame,
  pixels: [u8],
  twists: [Twist],
  rounds: [Round],
  count: Int,
  ring: Ring,
  place: Point,
) {
  require pixels.size == frame.area(),
    are_rounds_of(rounds, frame, twists),
    0 <= count <= rounds.size
  require frame.has(place), Band(frame, ring).has(place)

  spec own = of_ring(twists, ring)
  spec done = own[..min(count * courses.max_legs, own.size)]
  claim after_rounds(pixels, rounds, count).size == pixels.size
  claim after_rounds(pixels, rounds, count)[frame.index(place)]
    == pixels[frame.index(fetched(Band(frame, ring), done, place))]

  if count > 0 {
    (round, start) = (rounds[count - 1], min((count - 1) * courses.max_legs, own.size))
    prove round.courses[ring].undoes(own[start..done.size])
    index_is_unique(frame, place)
    courses.goes_by_its_ring(round, ring, place)
    course_fetches(round.courses[ring], own, start, 0, place)
    rounds_fetch(frame, pixels, twists, rounds, count - 1, ring, round.origin(place))
  }
}

// A course goes back through the twists from `start` on, and leaves those before it.
proof fn course_fetches(course: Course, twists: [Twist], start: Int, leg: Int, place: Point) {
  require 0 <= leg <= course.legs.size, 0 <= start, start + course.legs.size <= twists.size
  require course.undoes(twists[start..start + course.legs.size])
  require course.band.frame.has(place), course.band.has(place)
  decreases course.legs.size - leg

  claim course.band.has(course.finish(leg, place))
  claim fetched(course.band, twists[..start + course.legs.size - leg], place)
    == fetched(course.band, twists[..start], course.finish(leg, place))

  if leg < course.legs.size {
    angle = course.legs[leg].angle
    walks.comes_back(course.band, angle, place)
    course_fetches(course, twists, start, leg + 1, landing(course.band, angle, place))
  }
}
