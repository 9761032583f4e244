// Keeps a point in its ring, by sending it through the shears until it lands in the ring again.
//
// The shears never take two points to the same place, so a walk can't join a loop that it didn't
// start in. It gets back to its own start at the latest. For the same reason no two walks cross, so
// all of a twist's walks together take at most one step for each pixel of the picture.
part proofs/walks

import ./picture { Point }
import ./rings { Band }
import ./shears { Angle, Shears, opposite_angle_goes_back, sheared }

// Takes one walk, or the rest of one. crowds.stet takes many at once.
pub inline fn walk(band: Band, shears: Shears, start: Point) -> Point {
  proved require shears.frame == band.frame and band.frame.has(start)
  proved require band.has(landing(band, shears.angle, start))
  claim result == landing(band, shears.angle, start)
  claim terminates

  spec var steps = 1
  var point = shears.move(start)
  while not band.has(point) {
    invariant 1 <= steps <= length(band, shears.angle, start)
    invariant point == after(band, shears.angle, start, steps)
    decreases length(band, shears.angle, start) - steps

    point = shears.move(point)
    spec steps += 1
  }

  point
}

// Where a walk ends.
pub spec fn landing(band: Band, angle: Angle, start: Point) -> Point {
  opaque

  claim if band.frame.has(start) { band.frame.has(result) }

  after(band, angle, start, length(band, angle, start))
}

// Where a point is once it has been through the shears this many times.
spec fn after(band: Band, angle: Angle, start: Point, steps: Int) -> Point {
  claim if band.frame.has(start) { band.frame.has(result) }

  if steps <= 0 {
    start
  } else {
    sheared(band.frame, angle, after(band, angle, start, steps - 1))
  }
}

// How many steps a walk takes.
pub spec fn length(band: Band, angle: Angle, start: Point) -> Int {
  claim result >= 1

  first_inside(band, angle, start, 1)
}

// The first number of steps, from `steps` on, that ends in the ring. The search gives up at the
// picture's area, and `comes_back` shows that it never has to.
spec fn first_inside(band: Band, angle: Angle, start: Point, steps: Int) -> Int {
  decreases max(band.frame.area() - steps, 0)
  claim steps <= result <= max(steps, band.frame.area())
  claim every earlier in steps..result { not band.has(after(band, angle, start, earlier)) }
  claim result >= band.frame.area() or band.has(after(band, angle, start, result))

  if steps >= band.frame.area() or band.has(after(band, angle, start, steps)) { return steps }
  first_inside(band, angle, start, steps + 1)
}
