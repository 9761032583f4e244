// Locks and unlocks a picture by twisting its rings.
part proofs/safe

import ./picture { Coordinate, Frame, Picture, Point, index_is_unique }
import ./rings { Band, Ring, Run, is_in_ring }
import ./shears { Angle, Shears }
import ./walks { landing, walk }

// A turn of one ring.
pub data Twist { ring: Ring, angle: Angle }

// Returns the twist that undoes this one.
pub fn Twist.inverse(self) -> Twist { Twist { ring: @ring, angle: -@angle } }

// Where the pixel that a twist leaves at an index came from.
pub spec fn origin(frame: Frame, twist: Twist, at: Int) -> Int {
  opaque

  claim if 0 <= at < frame.area() { 0 <= result < frame.area() }

  if not is_in_ring(frame, twist.ring, frame.point(at)) { return at }
  frame.index(landing(Band.new(frame, twist.ring), -twist.angle, frame.point(at)))
}

pub spec fn twisted(frame: Frame, pixels: [u8], twist: Twist) -> [u8] {
  claim result.size == pixels.size

  if pixels.size != frame.area() { return pixels }
  range_list(0, pixels.size).map(at => pixels[origin(frame, twist, at)])
}

pub spec fn after_locking(frame: Frame, pixels: [u8], twists: [Twist]) -> [u8] {
  claim result.size == pixels.size

  last = twists.last() else return pixels
  twisted(frame, after_locking(frame, pixels, twists[..twists.size - 1]), last)
}

pub spec fn after_unlocking(frame: Frame, pixels: [u8], twists: [Twist]) -> [u8] {
  claim result.size == pixels.size

  first = twists.first() else return pixels
  twisted(frame, after_unlocking(frame, pixels, twists[1..]), first.inverse())
}

// Every grey is there as often as it was, and a pixel only changes if its ring is twisted.
pub spec fn does_no_harm(frame: Frame, was: [u8], now: [u8], twists: [Twist]) -> Bool {
  now.size == was.size and is_permutation(now, was) and every at in 0..was.size {
    now[at] == was[at] or any twist in twists { is_in_ring(frame, twist.ring, frame.point(at)) }
  }
}

pub fn lock(edit picture: Picture, twists: [Twist]) {
  claim picture.frame == old picture.frame
  claim picture.pixels == after_locking(picture.frame, old picture.pixels, twists)
  claim does_no_harm(picture.frame, old picture.pixels, picture.pixels, twists) by {
    locking_does_no_harm(picture.frame, old picture.pixels, twists)
  }

  claim terminates

  var spare = copy picture
  for twist in twists { apply(edit picture, twist, edit spare) }
}

pub fn unlock(edit picture: Picture, twists: [Twist]) {
  claim picture.frame == old picture.frame
  claim picture.pixels == after_unlocking(picture.frame, old picture.pixels, twists)
  claim does_no_harm(picture.frame, old picture.pixels, picture.pixels, twists) by {
    unlocking_does_no_harm(picture.frame, old picture.pixels, twists)
  }

  claim terminates

  var spare = copy picture
  for twist in reverse twists { apply(edit picture, twist.inverse(), edit spare) }
}

// Draws the twisted picture on the spare one, and then exchanges the two.
fn apply(edit picture: Picture, twist: Twist, edit spare: Picture) {
  require spare.frame == picture.frame
  claim picture.frame == old picture.frame and spare.frame == picture.frame
  claim picture.pixels == twisted(picture.frame, old picture.pixels, twist)

  // Each place fetches its pixel, by going through the shears backwards. So a row is written by
  // just one core, and in order.
  backwards = Shears.new(picture.frame, -twist.angle)
  spare.pixels.parallel_chunks(picture.frame.width, (start, edit row) => {
    invariant every at in 0..start {
      spare.pixels[at] == picture.pixels[origin(picture.frame, twist, at)]
    }

    draw_row(picture, twist, backwards, start / picture.frame.width, edit row)
  })

  swap(edit picture, edit spare)
}

fn draw_row(source: Picture, twist: Twist, backwards: Shears, y: Coordinate, edit row: [u8]) {
  proved require backwards.frame == source.frame and backwards.angle == -twist.angle
  proved require y < source.frame.height and row.size == source.frame.width
  claim every x in 0..row.size {
    row[x] == source.pixels[origin(source.frame, twist, y * source.frame.width + x)]
  }

  start = source.frame.index(Point { x: 0, y })
  row.copy_from(source.pixels[start..start + row.size])
  band = Band.new(source.frame, twist.ring)
  (left, right) = band.runs(y)
  draw_run(source, band, backwards, y, left, edit row)
  draw_run(source, band, backwards, y, right, edit row)
}

fn draw_run(
  source: Picture,
  band: Band,
  backwards: Shears,
  y: Coordinate,
  run: Run,
  edit row: [u8],
) {
  proved require band.frame == source.frame and backwards.frame == source.frame
  proved require y < source.frame.height and run.end <= row.size and row.size == source.frame.width
  proved require every x in run.start..run.end { band.has(Point { x, y }) }
  claim every x in 0..row.size {
    row[x]
      == if run.has(x) {
        source.pixels[source.frame.index(landing(band, backwards.angle, Point { x, y }))]
      } else {
        (old row)[x]
      }
  }

  for x in run.start..run.end {
    row[x] = source.pixels[source.frame.index(walk(band, backwards, Point { x, y }))]
  }
}
