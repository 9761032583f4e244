import ./picture { Point }
import ./rings { Ring }
import ./shears { Shears }
import ./twist { Twist }

type SmallSide = Int where 1 <= it <= 120
type Angles = List<Angle> where it.size <= courses.max_legs

// Tries every pixel of the ring, in whole numbers.
fn plain_strays(course: Course) -> Set<Stray> {
  band = course.band
  route = course.legs.map(leg => Shears.new(band.frame, leg.angle))
  var strays = Set<Stray>()
  for y in 0..band.frame.height {
    for x in 0..band.frame.width {
      place = Point { x, y }
      if not band.has(place) { continue }
      var at = place
      for leg, shears in route {
        if not band.has(shears.move(at)) {
          strays.add(Stray {
            place: lanes.pack(place),
            at: lanes.pack(at),
            leg: u8(leg),
            has_twin: false,
          })

          break
        }

        at = shears.move(at)
      }
    }
  }

  strays
}

fn expect_all_found(frame: Frame, ring: Ring, angles: [Angle]) {
  course = courses.rounds(frame, angles.map(angle => Twist { ring, angle }))[0].courses[ring]
  var strays = Set<Stray>()
  for stray in find(course, List.filled_by(frame.height / 2 + 1, down => Coordinate(down))) {
    strays.add(Stray { ..stray, has_twin: false })
    if stray.has_twin {
      (place, at) = (stray.place.opposite(frame), stray.at.opposite(frame))
      strays.add(Stray { place, at, leg: stray.leg, has_twin: false })
    }
  }

  expect strays == plain_strays(course)
}

test "the strays are just those that a search of the whole ring finds" (
  width: SmallSide,
  height: SmallSide,
  ring: Ring,
  angles: Angles,
) {
  expect_all_found(Frame { width, height }, ring, angles)
}

// Generated pictures are so small that nearly every pixel is near an edge of its ring.
test "the strays of wide rings that wrap are just those that a whole search finds" {
  (width, height) = each((400, 400), (401, 431), (8200, 40))
  expect_all_found(Frame { width, height }, each(0, 9, 10, 11), [-62, 90, 7, 75])
}
