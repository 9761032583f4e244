import ./helpers { noise }
import ./picture { Point }
import ./shears { Shears }
import ./twist { Twist }

type SmallSide = Int where 1 <= it <= 80
type Twists = List<Twist> where it.size <= 12

// Follows the course in whole numbers, and gives up if that leaves the ring.
fn plain_origin(course: Course, route: [Shears], place: Point) -> Point? {
  var point = place
  for shears in route {
    point = shears.move(point)
    if not course.band.has(point) { return none }
  }

  point
}

fn expect_drawn(frame: Frame, twists: [Twist], top: Coordinate) {
  source = noise(frame.width, frame.height)
  round = courses.rounds(frame, twists)[0]
  var slab = List.filled((frame.height - top) * frame.width, u8(0))
  draw(source, round, top, edit slab)
  for course in round.courses {
    route = course.legs.map(leg => Shears.new(frame, leg.angle))
    for at, grey in slab {
      place = Point { x: at % frame.width, y: top + at / frame.width }
      if course.band.has(place) and plain_origin(course, route, place) is some(origin) {
        expect grey == source.pixels[frame.index(origin)]
      }
    }
  }
}

test "a pixel that stays in its ring is drawn in the right place" (
  width: SmallSide,
  height: SmallSide,
  twists: Twists,
  top: u8,
) {
  expect_drawn(Frame { width, height }, twists, top % height)
}

// These stretches span several windows and bundles.
test "a pixel that stays in its ring is drawn in place in a long stretch or a thin picture" {
  twists = List.filled_by(48, i => Twist { ring: i % 12, angle: i * 67 % 181 - 90 })
  expect_drawn(each(Frame { width: 301, height: 200 }, Frame { width: 9000, height: 7 }), twists, 2)
}
