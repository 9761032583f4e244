// Groups twists by ring, so that one pass over a picture can make several twists of every ring.
//
// Each place fetches its pixel, by going through its ring's twists backwards, last one first. That
// route is the ring's *course*, and each twist is a *leg* of it.
import ./lanes { Slopes }
import ./picture { Frame }
import ./rings { Band, ring_count }
import ./shears { Angle }
import ./twist { Twist }

// Every leg adds strays that have to be remembered, so a longer course would take more memory.
pub const max_legs = 4

// `wraps` is false if the shears can't take any pixel of the ring over the picture's edge.
pub data Leg { angle: Angle, slopes: Slopes, wraps: Bool }

pub type LegNumber = Int where 0 <= it < max_legs
pub type Legs = List<Leg> where it.size <= max_legs
pub data Course { band: Band, legs: Legs }

// The twists of one pass, with a course for each ring.
pub data Round { frame: Frame, courses: List<Course> }
  where courses.size == ring_count, courses.all(course => course.band.frame == frame)

// Twists of different rings don't affect each other, so each goes in the first round where its ring
// has room. There's always at least one round.
pub fn rounds(frame: Frame, twists: [Twist]) -> List<Round> {
  claim result.size > 0 and result.all(round => round.frame == frame)

  by_ring = List.filled_by(ring_count, ring => twists.filter(twist => twist.ring == ring))
  var count = 1
  for own in by_ring { count = max(count, own.size.ceil_div(max_legs)) }
  List.filled_by(count, number => Round {
    frame,
    courses: List.filled_by(
      ring_count,
      ring => Course.new(Band(frame, ring), by_ring[ring], number * max_legs),
    ),
  })
}

// The course for as many of a ring's twists as fit, after those that are done.
fn Course.new(band: Band, twists: [Twist], done: Size) -> Course {
  claim result.band == band

  next = twists[min(done, twists.size)..].first_items(max_legs)
  Course { band, legs: next.reversed().map(twist => Leg.new(band, -twist.angle)) }
}

fn Leg.new(band: Band, angle: Angle) -> Leg {
  slopes = Slopes(band.frame, angle)

  // The first shear stretches the ring sideways, and the other two bring it back to a circle.
  radius = F64(band.outer).sqrt() + F64(max_drift)
  across = radius * (1.0 + slopes.row * slopes.row).sqrt()
  wraps = across > F64((band.frame.width - 1) / 2) or radius > F64((band.frame.height - 1) / 2)
  Leg { angle, slopes, wraps }
}

// Shears that don't wrap change a pixel's distance from the centre by less than this. Rounding the
// three slides can add 1.71 pixels, and rounding the slopes 0.8 in the largest picture.
pub const max_drift = 3
