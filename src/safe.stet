// Locks and unlocks a picture by twisting its rings.
part proofs/rounds, proofs/safe

import ./budget
import ./courses { Course, Round, are_rounds_of, of_ring }
import ./passes { Pass }
import ./picture { Frame, Picture, Point, index_is_unique }
import ./rings { Band, Ring, is_in_ring, ring_of }
import ./twist { Twist }
import ./waves
import ./walks { landing }

// Where the pixel that a twist leaves at an index came from.
pub spec fn origin(frame: Frame, twist: Twist, at: Int) -> Int {
  opaque

  claim if 0 <= at < frame.area() { 0 <= result < frame.area() }

  if not is_in_ring(frame, twist.ring, frame.point(at)) { return at }
  frame.index(landing(Band.new(frame, twist.ring), -twist.angle, frame.point(at)))
}

pub spec fn twisted(frame: Frame, pixels: [u8], twist: Twist) -> [u8] {
  claim result.size == pixels.size

  if pixels.size != frame.area() { return pixels }
  range_list(0, pixels.size).map(at => pixels[origin(frame, twist, at)])
}

pub spec fn after_locking(frame: Frame, pixels: [u8], twists: [Twist]) -> [u8] {
  claim result.size == pixels.size

  last = twists.last() else return pixels
  twisted(frame, after_locking(frame, pixels, twists[..twists.size - 1]), last)
}

pub spec fn after_unlocking(frame: Frame, pixels: [u8], twists: [Twist]) -> [u8] {
  claim result.size == pixels.size

  first = twists.first() else return pixels
  twisted(frame, after_unlocking(frame, pixels, twists[1..]), first.inverse())
}

// Every grey is there as often as it was, and a pixel only changes if its ring is twisted.
pub spec fn does_no_harm(frame: Frame, was: [u8], now: [u8], twists: [Twist]) -> Bool {
  now.size == was.size and is_permutation(now, was) and every at in 0..was.size {
    now[at] == was[at] or any twist in twists { is_in_ring(frame, twist.ring, frame.point(at)) }
  }
}

// Locks a picture in memory. The commands take the same steps, but save the last pass as it's
// drawn.
pub fn lock(edit picture: Picture, twists: [Twist]) {
  claim picture.frame == old picture.frame
  claim picture.pixels == after_locking(picture.frame, old picture.pixels, twists)
  claim does_no_harm(picture.frame, old picture.pixels, picture.pixels, twists)
  claim terminates

  proof locking_does_no_harm(picture.frame, picture.pixels, twists)
  last = Plan(picture.frame, twists).make_all_but_last(edit picture)
  var spare = List<u8>()
  last.twist(edit picture, edit spare)
}

pub fn unlock(edit picture: Picture, twists: [Twist]) {
  claim picture.frame == old picture.frame
  claim picture.pixels == after_unlocking(picture.frame, old picture.pixels, twists)
  claim does_no_harm(picture.frame, old picture.pixels, picture.pixels, twists)
  claim terminates

  backwards = undoing(twists)
  proof undoing_unlocks(picture.frame, picture.pixels, twists, backwards)
  lock(edit picture, backwards)
}

// Returns the twists that undo these.
pub fn undoing(twists: [Twist]) -> List<Twist> {
  claim are_opposite(twists, result)

  twists.reversed().map(twist => twist.inverse())
}

pub spec fn are_opposite(twists: [Twist], backwards: [Twist]) -> Bool {
  backwards.size == twists.size
    and every i in 0..twists.size { backwards[i] == twists[twists.size - 1 - i].inverse() }
}

// The rounds that make some twists, with the first one's pass ready. Most combinations have no
// other.
pub type Plan {
  pub readonly frame: Frame,
  pub readonly twists: ProofOnly<List<Twist>>,
  rounds: List<Round>,
  first: Pass,
}
  claim are_rounds_of(@rounds, @frame, @twists) and identical(@first.round, @rounds[0])

pub fn Plan.new(frame: Frame, twists: [Twist]) -> Plan {
  claim result.frame == frame and result.twists == twists
  claim terminates

  rounds = courses.rounds(frame, twists)
  first = prepare(rounds[0], is_only_pass: rounds.size == 1)
  Plan { frame, twists: proof_only(twists), rounds, first }
}

// Returns the pass that's left, which has all of its patches.
pub fn Plan.make_all_but_last(take self, edit picture: Picture) -> Pass {
  proved require @frame == picture.frame
  claim picture.frame == old picture.frame and result.round.frame == picture.frame
  claim result.wave_count == 1
  claim result.round.twisted(picture.pixels)
    == after_locking(picture.frame, old picture.pixels, (old self).twists)
  claim terminates

  proof rounds_make_the_twists(@frame, picture.pixels, @twists, @rounds)
  Plan { frame, rounds, first, .. } = take self
  var pass = first, spare = List<u8>()
  for number in 1..rounds.size {
    invariant picture.frame == frame and identical(pass.round, rounds[number - 1])
    invariant picture.pixels == after_rounds(old picture.pixels, rounds, number - 1)

    pass.twist(edit picture, edit spare)
    pass = prepare(rounds[number], is_only_pass: false)
  }

  if pass.wave_count == 1 { return pass }

  // Its waves need the whole picture, which leaves a last pass with nothing to do.
  pass.twist(edit picture, edit spare)
  idle = courses.rounds(frame, [])
  proof rounds_make_the_twists(frame, picture.pixels, [], idle)
  Pass(idle[0], 1)
}

fn prepare(take round: Round, is_only_pass: Bool) -> Pass {
  claim identical(result.round, old round)

  wave_count = budget.wave_count(round.frame.area(), waves.estimate_bytes(round), is_only_pass)
  Pass(round, wave_count)
}
