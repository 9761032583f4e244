// Groups twists by ring, so that one pass over a picture can make several twists of every ring.
//
// Each place fetches its pixel, by going through its ring's twists backwards, last one first. That
// route is the ring's *course*, and each twist is a *leg* of it.
import ./lanes { Slopes }
import ./picture { Frame }
import ./rings { Band, ring_count }
import ./shears { Angle }
import ./twist { Twist }

// Every leg adds strays that have to be remembered, so a longer course would take more memory.
pub const max_legs = 4

pub type Leg { pub readonly angle: Angle, pub readonly slopes: Slopes }
  claim @slopes == Slopes(@angle)

fn Leg.new(angle: Angle) -> Leg { Leg { angle, slopes: Slopes(angle) } }

pub type LegNumber = u8 where it < max_legs
pub type Legs = List<Leg> where it.size <= max_legs
pub data Course { band: Band, legs: Legs }

// The twists of one pass, with a course for each ring.
pub data Round { frame: Frame, courses: List<Course> }
  where courses.size == ring_count, courses.all(course => course.band.frame == frame)

// Twists of different rings don't affect each other, so each goes in the first round where its ring
// has room. There's always at least one round.
pub fn rounds(frame: Frame, twists: [Twist]) -> List<Round> {
  claim result.size > 0 and result.all(round => round.frame == frame)

  by_ring = List.filled_by(ring_count, ring => twists.filter(twist => twist.ring == ring))
  var count = 1
  for own in by_ring { count = max(count, own.size.ceil_div(max_legs)) }
  List.filled_by(count, number => Round {
    frame,
    courses: List.filled_by(
      ring_count,
      ring => Course.new(Band(frame, ring), by_ring[ring], number * max_legs),
    ),
  })
}

// The course for as many of a ring's twists as fit, after those that are done.
fn Course.new(band: Band, twists: [Twist], done: Size) -> Course {
  claim result.band == band

  next = twists[min(done, twists.size)..].first_items(max_legs)
  Course { band, legs: next.reversed().map(twist => Leg(-twist.angle)) }
}
