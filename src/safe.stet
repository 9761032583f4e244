// Locks and unlocks a picture by twisting its rings.
part proofs/safe

import ./courses { Round }
import ./passes { Pass }
import ./picture { Frame, Picture, index_is_unique }
import ./rings { Band, is_in_ring }
import ./twist { Twist }
import ./waves
import ./walks { landing }

// Where the pixel that a twist leaves at an index came from.
pub spec fn origin(frame: Frame, twist: Twist, at: Int) -> Int {
  opaque

  claim if 0 <= at < frame.area() { 0 <= result < frame.area() }

  if not is_in_ring(frame, twist.ring, frame.point(at)) { return at }
  frame.index(landing(Band.new(frame, twist.ring), -twist.angle, frame.point(at)))
}

pub spec fn twisted(frame: Frame, pixels: [u8], twist: Twist) -> [u8] {
  claim result.size == pixels.size

  if pixels.size != frame.area() { return pixels }
  range_list(0, pixels.size).map(at => pixels[origin(frame, twist, at)])
}

pub spec fn after_locking(frame: Frame, pixels: [u8], twists: [Twist]) -> [u8] {
  claim result.size == pixels.size

  last = twists.last() else return pixels
  twisted(frame, after_locking(frame, pixels, twists[..twists.size - 1]), last)
}

pub spec fn after_unlocking(frame: Frame, pixels: [u8], twists: [Twist]) -> [u8] {
  claim result.size == pixels.size

  first = twists.first() else return pixels
  twisted(frame, after_unlocking(frame, pixels, twists[1..]), first.inverse())
}

// Every grey is there as often as it was, and a pixel only changes if its ring is twisted.
pub spec fn does_no_harm(frame: Frame, was: [u8], now: [u8], twists: [Twist]) -> Bool {
  now.size == was.size and is_permutation(now, was) and every at in 0..was.size {
    now[at] == was[at] or any twist in twists { is_in_ring(frame, twist.ring, frame.point(at)) }
  }
}

// The commands take the same steps, by way of `Plan`.
pub fn lock(edit picture: Picture, twists: [Twist]) {
  claim picture.frame == old picture.frame
  tested claim picture.pixels == after_locking(picture.frame, old picture.pixels, twists)
  tested claim does_no_harm(picture.frame, old picture.pixels, picture.pixels, twists)

  last = Plan(picture.frame, twists).make_all_but_last(edit picture)
  picture = last.twisted(picture)
}

pub fn unlock(edit picture: Picture, twists: [Twist]) {
  claim picture.frame == old picture.frame
  tested claim picture.pixels == after_unlocking(picture.frame, old picture.pixels, twists)
  tested claim does_no_harm(picture.frame, old picture.pixels, picture.pixels, twists)

  lock(edit picture, undoing(twists))
}

// Returns the twists that undo these.
pub fn undoing(twists: [Twist]) -> List<Twist> { twists.reversed().map(twist => twist.inverse()) }

// The steps of `lock`, for a caller that saves the last pass as it's drawn. Most combinations have
// no other.
pub type Plan { first: Pass, later: List<Round> }
  claim @later.all(round => round.frame == @first.round.frame)

pub spec fn Plan.frame(self) -> Frame { @first.round.frame }

pub fn Plan.new(frame: Frame, twists: [Twist]) -> Plan {
  claim result.frame() == frame

  var rounds = courses.rounds(frame, twists)
  round = rounds.remove(0)
  first = prepare(round, rounds.is_empty())
  Plan { first, later: rounds }
}

// Returns the pass that's left, which has all of its patches.
pub fn Plan.make_all_but_last(take self, edit picture: Picture) -> Pass {
  proved require @frame() == picture.frame
  claim picture.frame == old picture.frame and result.round.frame == picture.frame

  Plan { first, later } = take self
  var pass = first
  for number, round in later {
    picture = pass.twisted(picture)
    pass = prepare(round, number == later.size - 1)
  }

  if pass.wave_count == 1 { return pass }
  picture = pass.twisted(picture)
  Pass(courses.rounds(picture.frame, [])[0], 1)
}

// A last pass needs no second copy of the picture if all its patches can be held in place of one.
// Any other pass does, so its patches have to be small.
fn prepare(take round: Round, is_last: Bool) -> Pass {
  claim result.round.frame == (old round).frame

  (bytes, area) = (waves.estimate_bytes(round), round.frame.area())
  Pass(round, if is_last and bytes <= area { 1 } else { waves.count_within(bytes, area / 10) })
}
