// Defines what twists do to a picture's pixels. plans.stet is proved to give the same, quickly.
part proofs/safe

import ./courses { of_ring }
import ./picture { Frame, Point, index_is_unique }
import ./rings { Band, Ring, is_in_ring, ring_of }
import ./twist { Twist }
import ./walks { landing }

// Where the pixel that a twist leaves at an index came from.
pub spec fn origin(frame: Frame, twist: Twist, at: Int) -> Int {
  opaque

  claim if 0 <= at < frame.area() { 0 <= result < frame.area() }

  if not is_in_ring(frame, twist.ring, frame.point(at)) { return at }
  frame.index(landing(Band.new(frame, twist.ring), -twist.angle, frame.point(at)))
}

pub spec fn twisted(frame: Frame, pixels: [u8], twist: Twist) -> [u8] {
  claim result.size == pixels.size

  if pixels.size != frame.area() { return pixels }
  range_list(0, pixels.size).map(at => pixels[origin(frame, twist, at)])
}

pub spec fn after_locking(frame: Frame, pixels: [u8], twists: [Twist]) -> [u8] {
  claim result.size == pixels.size

  last = twists.last() else return pixels
  twisted(frame, after_locking(frame, pixels, twists[..twists.size - 1]), last)
}

pub spec fn after_unlocking(frame: Frame, pixels: [u8], twists: [Twist]) -> [u8] {
  claim result.size == pixels.size

  first = twists.first() else return pixels
  twisted(frame, after_unlocking(frame, pixels, twists[1..]), first.inverse())
}

// Every grey is there as often as it was, and a pixel only changes if its ring is twisted.
pub spec fn does_no_harm(frame: Frame, was: [u8], now: [u8], twists: [Twist]) -> Bool {
  now.size == was.size and is_permutation(now, was) and every at in 0..was.size {
    now[at] == was[at] or any twist in twists { is_in_ring(frame, twist.ring, frame.point(at)) }
  }
}

// Returns the twists that undo these.
pub fn undoing(twists: [Twist]) -> List<Twist> {
  claim are_opposite(twists, result)
  claim terminates

  twists.reversed().map(twist => twist.inverse())
}

pub spec fn are_opposite(twists: [Twist], backwards: [Twist]) -> Bool {
  backwards.size == twists.size
    and every i in 0..twists.size { backwards[i] == twists[twists.size - 1 - i].inverse() }
}
