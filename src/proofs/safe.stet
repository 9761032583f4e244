part of safe

// A twist is a true shuffle: each place's pixel comes from a place of its own, in the same ring.
pub proof fn twist_is_a_shuffle(frame: Frame, twist: Twist, at: Int) {
  require 0 <= at < frame.area()

  claim origin(frame, twist.inverse(), origin(frame, twist, at)) == at
  claim origin(frame, twist, origin(frame, twist.inverse(), at)) == at
  claim is_in_ring(frame, twist.ring, frame.point(origin(frame, twist, at)))
    == is_in_ring(frame, twist.ring, frame.point(at))

  origin_is_undone(frame, twist, at)
}

proof fn origin_is_undone(frame: Frame, twist: Twist, at: Int) {
  require 0 <= at < frame.area()

  claim origin(frame, twist.inverse(), origin(frame, twist, at)) == at
  claim is_in_ring(frame, twist.ring, frame.point(origin(frame, twist, at)))
    == is_in_ring(frame, twist.ring, frame.point(at))

  if is_in_ring(frame, twist.ring, frame.point(at)) {
    band = Band.new(frame, twist.ring)
    walks.comes_back(band, -twist.angle, frame.point(at))
    walks.opposite_angle_walks_back(band, -twist.angle, frame.point(at))
    index_is_unique(frame, landing(band, -twist.angle, frame.point(at)))
  }
}

proof fn inverse_undoes_twist(frame: Frame, pixels: [u8], twist: Twist) {
  require pixels.size == frame.area()

  claim twisted(frame, twisted(frame, pixels, twist), twist.inverse()) == pixels

  prove every at in 0..pixels.size {
    twisted(frame, twisted(frame, pixels, twist), twist.inverse())[at] == pixels[at]
  } by {
    twist_is_a_shuffle(frame, twist, at)
  }
}

pub proof fn unlocking_undoes_locking(frame: Frame, pixels: [u8], twists: [Twist]) {
  require pixels.size == frame.area()

  claim after_unlocking(frame, after_locking(frame, pixels, twists), twists) == pixels

  unlocks_back_to(frame, pixels, twists, 0)
}

// Undoing the twists from `kept` on leaves just the ones before it.
proof fn unlocks_back_to(frame: Frame, pixels: [u8], twists: [Twist], kept: Int) {
  require pixels.size == frame.area(), 0 <= kept <= twists.size
  decreases twists.size - kept

  claim after_unlocking(frame, after_locking(frame, pixels, twists), twists[kept..])
    == after_locking(frame, pixels, twists[..kept])

  if kept < twists.size {
    unlocks_back_to(frame, pixels, twists, kept + 1)
    inverse_undoes_twist(frame, after_locking(frame, pixels, twists[..kept]), twists[kept])
  }
}

proof fn twist_keeps_every_pixel(frame: Frame, pixels: [u8], twist: Twist) {
  require pixels.size == frame.area()

  claim is_permutation(twisted(frame, pixels, twist), pixels)

  places = range_list(0, pixels.size)
  origins = places.map(at => origin(frame, twist, at))
  prove every at in 0..pixels.size {
    origins[origin(frame, twist.inverse(), at)] == at
      and origin(frame, twist.inverse(), origins[at]) == at
  } by {
    twist_is_a_shuffle(frame, twist, at)
  }

  prove every at in origins + places { origins.count_of(at) == places.count_of(at) } by {
    occurs_once(origins, at)
    occurs_once(places, at)
  }

  permutation_map(origins, places, at => pixels.get(at) else 0)
  prove origins.map(at => pixels.get(at) else 0) == twisted(frame, pixels, twist)
  prove places.map(at => pixels.get(at) else 0) == pixels
}

proof fn occurs_once(items: [Int], item: Int) {
  require items.all_distinct(each_item => each_item)

  claim items.count_of(item) == if items.has(item) { 1 } else { 0 }

  if items.size > 0 { occurs_once(items[..items.size - 1], item) }
}

pub proof fn locking_does_no_harm(frame: Frame, pixels: [u8], twists: [Twist]) {
  require pixels.size == frame.area()

  claim does_no_harm(frame, pixels, after_locking(frame, pixels, twists), twists)

  if twists.last() is some(last) {
    earlier = twists[..twists.size - 1]
    locking_does_no_harm(frame, pixels, earlier)
    twist_keeps_every_pixel(frame, after_locking(frame, pixels, earlier), last)
  }
}

pub proof fn unlocking_does_no_harm(frame: Frame, pixels: [u8], twists: [Twist]) {
  require pixels.size == frame.area()

  claim does_no_harm(frame, pixels, after_unlocking(frame, pixels, twists), twists)

  if twists.first() is some(first) {
    unlocking_does_no_harm(frame, pixels, twists[1..])
    twist_keeps_every_pixel(frame, after_unlocking(frame, pixels, twists[1..]), first.inverse())
  }
}

pub proof fn undoing_unlocks(frame: Frame, pixels: [u8], twists: [Twist], backwards: [Twist]) {
  require are_opposite(twists, backwards)

  claim after_locking(frame, pixels, backwards) == after_unlocking(frame, pixels, twists)

  if twists.size > 0 {
    undoing_unlocks(frame, pixels, twists[1..], backwards[..backwards.size - 1])
  }
}

// Where the pixel that a ring's twists leave at one of its places came from.
pub spec fn fetched(band: Band, twists: [Twist], place: Point) -> Point {
  claim if band.frame.has(place) { band.frame.has(result) }

  last = twists.last() else return place
  fetched(band, twists[..twists.size - 1], landing(band, -last.angle, place))
}

// A pixel is only moved by the twists of its own ring, in their order.
pub proof fn twists_fetch(frame: Frame, pixels: [u8], twists: [Twist], ring: Ring, place: Point) {
  require pixels.size == frame.area(), frame.has(place), Band(frame, ring).has(place)

  claim after_locking(frame, pixels, twists)[frame.index(place)]
    == pixels[frame.index(fetched(Band(frame, ring), of_ring(twists, ring), place))]

  if twists.last() is some(last) {
    (band, earlier) = (Band(frame, ring), twists[..twists.size - 1])
    index_is_unique(frame, place)
    prove ring_of(frame, place) == ring
    if last.ring == ring {
      walks.comes_back(band, -last.angle, place)
      twists_fetch(frame, pixels, earlier, ring, landing(band, -last.angle, place))
      prove of_ring(twists, ring) == of_ring(earlier, ring) + [last]
    } else {
      twists_fetch(frame, pixels, earlier, ring, place)
      prove of_ring(twists, ring) == of_ring(earlier, ring)
    }
  }
}

// A guess restores a ring if it has that ring's twists right, whatever it does to the others.
pub proof fn a_ring_is_solved_by_itself(
  frame: Frame,
  pixels: [u8],
  twists: [Twist],
  guess: [Twist],
  ring: Ring,
) {
  require pixels.size == frame.area(), of_ring(guess, ring) == of_ring(twists, ring)

  spec puzzle = after_locking(frame, pixels, twists)
  claim rings.agree_on(frame, ring, after_unlocking(frame, puzzle, guess), pixels)

  spec guessed_puzzle = after_locking(frame, pixels, guess)
  prove every at in 0..pixels.size {
    if is_in_ring(frame, ring, frame.point(at)) { puzzle[at] == guessed_puzzle[at] }
  } by {
    if is_in_ring(frame, ring, frame.point(at)) {
      twists_fetch(frame, pixels, twists, ring, frame.point(at))
      twists_fetch(frame, pixels, guess, ring, frame.point(at))
    }
  }

  unlocking_keeps_to_the_ring(frame, puzzle, guessed_puzzle, guess, ring)
  unlocking_undoes_locking(frame, pixels, guess)
}

proof fn unlocking_keeps_to_the_ring(frame: Frame, a: [u8], b: [u8], twists: [Twist], ring: Ring) {
  require a.size == frame.area(), rings.agree_on(frame, ring, a, b)

  claim rings.agree_on(
    frame,
    ring,
    after_unlocking(frame, a, twists),
    after_unlocking(frame, b, twists),
  )

  if twists.first() is some(first) {
    unlocking_keeps_to_the_ring(frame, a, b, twists[1..], ring)
    prove every at in 0..a.size {
      ring_of(frame, frame.point(origin(frame, first.inverse(), at)))
        == ring_of(frame, frame.point(at))
    } by {
      twist_is_a_shuffle(frame, first.inverse(), at)
    }
  }
}
