// Groups twists by ring, so that one pass over a picture can make several twists of every ring.
//
// Each place fetches its pixel, by going through its ring's twists backwards, last one first. That
// route is the ring's *course*, and each twist is a *leg* of it.
part proofs/courses

import ./lanes { Packed, Slopes }
import ./picture { Frame, Point, index_is_unique }
import ./rings { Band, Ring, ring_count, ring_of }
import ./shears { Angle, sheared }
import ./twist { Twist }
import ./walks { landing }

// Every leg adds strays that have to be remembered, so a longer course would take more memory.
pub const max_legs = 4

pub type Leg { pub readonly angle: Angle, pub readonly slopes: Slopes }
  claim @slopes == Slopes(@angle)

fn Leg.new(angle: Angle) -> Leg { Leg { angle, slopes: Slopes(angle) } }

pub type LegNumber = u8 where it < max_legs
pub type Legs = List<Leg> where it.size <= max_legs
pub data Course { band: Band, legs: Legs }

// Where a point ends up, by the legs from this one on.
pub spec fn Course.finish(self, leg: Int, at: Point) -> Point {
  decreases max(@legs.size - leg, 0)
  claim if @band.frame.has(at) { @band.frame.has(result) }

  if leg < 0 or leg >= @legs.size { return at }
  @finish(leg + 1, landing(@band, @legs[leg].angle, at))
}

// Where so many legs would take a place, if each went through its shears just once.
pub spec fn Course.unwalked(self, legs: Int, place: Point) -> Point {
  claim if @band.frame.has(place) { @band.frame.has(result) }

  if legs <= 0 or legs > @legs.size { return place }
  sheared(@band.frame, @legs[legs - 1].angle, @unwalked(legs - 1, place))
}

// Whether that keeps it in the ring all the way.
pub spec fn Course.stays(self, legs: Int, place: Point) -> Bool {
  @band.has(@unwalked(legs, place)) and (legs <= 0 or @stays(legs - 1, place))
}

pub spec fn Course.is_stray(self, place: Point) -> Bool {
  @band.frame.has(place) and @band.has(place) and not @stays(@legs.size, place)
}

// Whether the walks from this leg on end in the ring. They always do from inside it.
pub spec fn Course.can_land(self, leg: Int, at: Point) -> Bool {
  @band.frame.has(at)
    and leg >= 0
    and (leg >= @legs.size or @band.has(landing(@band, @legs[leg].angle, at)))
}

// Whether the pixel for a place has been traced back as far as `at`, with this leg still to finish.
pub spec fn Course.is_on_the_way(self, leg: Int, place: Point, at: Point) -> Bool {
  opaque

  claim if result { @band.frame.has(at) }

  @band.frame.has(place)
    and @band.has(place)
    and @can_land(leg, at)
    and @finish(leg, at) == @finish(0, place)
}

// The same, and likewise for its twin if it has one.
pub spec fn Course.are_on_the_way(
  self,
  leg: Int,
  place: Packed,
  at: Packed,
  has_twin: Bool,
) -> Bool {
  frame = @band.frame
  @is_on_the_way(leg, place.point(), at.point())
    and (not has_twin
      or (place.y > 0
        and @is_on_the_way(leg, frame.opposite(place.point()), frame.opposite(at.point()))))
}

// How many more times a point goes through the shears, from this leg on.
pub spec fn Course.steps_left(self, leg: Int, at: Point) -> Int {
  decreases max(@legs.size - leg, 0)
  claim result >= 0

  if leg < 0 or leg >= @legs.size { return 0 }
  angle = @legs[leg].angle
  walks.length(@band, angle, at) + @steps_left(leg + 1, landing(@band, angle, at))
}

// The twists of one pass, with a course for each ring.
pub type Round { pub readonly frame: Frame, pub readonly courses: List<Course> }
  where courses.size == ring_count
  claim every ring in 0..ring_count { @courses[ring].band == Band(@frame, ring) }

pub spec fn Round.course_at(self, place: Point) -> Course { @courses[ring_of(@frame, place)] }

// Where the pixel that a round leaves at a place came from.
pub spec fn Round.origin(self, place: Point) -> Point {
  opaque

  claim if @frame.has(place) { @frame.has(result) }

  @course_at(place).finish(0, place)
}

// The grey that a round leaves at a place.
pub spec fn Round.grey(self, pixels: [u8], place: Point) -> u8 {
  opaque

  pixels.get(@frame.index(@origin(place))) else 0
}

// The picture that a round makes.
pub spec fn Round.twisted(self, pixels: [u8]) -> [u8] {
  opaque

  claim result.size == @frame.area()
  claim every at in 0..result.size { result[at] == @grey(pixels, @frame.point(at)) }

  range_list(0, @frame.area()).map(at => @grey(pixels, @frame.point(at)))
}

// Whether some leg takes a place's pixel out of its ring.
pub spec fn Round.is_stray(self, place: Point) -> Bool {
  opaque

  not @course_at(place).stays(@course_at(place).legs.size, place)
}

// Where a place's pixel comes from if it isn't a stray.
pub spec fn Round.unwalked(self, place: Point) -> Point {
  opaque

  claim if @frame.has(place) { @frame.has(result) }

  @course_at(place).unwalked(@course_at(place).legs.size, place)
}

// Whether these rounds make the twists of each ring in order, as many at a time as fit.
pub spec fn are_rounds_of(all: [Round], frame: Frame, twists: [Twist]) -> Bool {
  all.size > 0
    and (every ring in 0..ring_count { of_ring(twists, ring).size <= all.size * max_legs })
    and every number in 0..all.size {
      all[number].frame == frame and all[number].is_round_of(twists, number)
    }
}

pub spec fn Round.is_round_of(self, twists: [Twist], number: Int) -> Bool {
  number >= 0 and every ring in 0..ring_count {
    own = of_ring(twists, ring)
    @courses[ring].undoes(
      own[min(number * max_legs, own.size)..min((number + 1) * max_legs, own.size)]
    )
  }
}

pub spec fn of_ring(twists: [Twist], ring: Ring) -> [Twist] {
  twists.filter(twist => twist.ring == ring)
}

// Whether its legs go back through these twists.
pub spec fn Course.undoes(self, twists: [Twist]) -> Bool {
  @legs.size == twists.size
    and every leg in 0..@legs.size { @legs[leg].angle == -twists[twists.size - 1 - leg].angle }
}

// Twists of different rings don't affect each other, so each goes in the first round where its ring
// has room. There's always at least one round.
pub fn rounds(frame: Frame, twists: [Twist]) -> List<Round> {
  claim are_rounds_of(result, frame, twists)
  claim if twists.is_empty() { result.size == 1 }

  by_ring = List.filled_by(ring_count, ring => twists.filter(twist => twist.ring == ring))
  List.filled_by(round_count(twists), number => Round.new(frame, by_ring, number))
}

// The ring with the most twists decides it.
pub fn round_count(twists: [Twist]) -> Size {
  claim 1 <= result <= max(twists.size, 1)
  claim every ring in 0..ring_count { of_ring(twists, ring).size <= result * max_legs }

  var count: Size = 1
  for ring in 0..ring_count {
    count = max(count, twists.count(twist => twist.ring == ring).ceil_div(max_legs))
  }

  count
}

fn Round.new(frame: Frame, by_ring: [List<Twist>], number: Size) -> Round {
  require by_ring.size == ring_count
  claim result.frame == frame and every ring in 0..ring_count {
    own = by_ring[ring]
    result.courses[ring].undoes(
      own[min(number * max_legs, own.size)..min((number + 1) * max_legs, own.size)]
    )
  }

  Round {
    frame,
    courses: List.filled_by(ring_count, ring => {
      own = by_ring[ring]
      Course.new(Band(frame, ring), own[min(number * max_legs, own.size)..].first_items(max_legs))
    }),
  }
}

fn Course.new(band: Band, twists: [Twist]) -> Course {
  require twists.size <= max_legs
  claim result.band == band and result.undoes(twists)

  Course { band, legs: twists.reversed().map(twist => Leg(-twist.angle)) }
}
