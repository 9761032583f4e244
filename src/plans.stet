// Makes a combination's twists in a few passes. The last is left for the caller to draw, so that it
// can be saved without being held.
part proofs/plans

import ./budget
import ./courses { Course, Round, are_rounds_of, of_ring }
import ./passes { Pass }
import ./picture { Frame, Picture, Point, index_is_unique }
import ./rings { Band, Ring, ring_of }
import ./safe { after_locking, fetched, twists_fetch }
import ./twist { Twist }
import ./waves
import ./walks { landing }

// The rounds that make some twists, with the first one's pass ready. Most combinations have no
// other.
pub type Plan {
  pub readonly frame: Frame,
  pub readonly twists: ProofOnly<List<Twist>>,
  rounds: List<Round>,
  first: Pass,
}
  claim are_rounds_of(@rounds, @frame, @twists) and identical(@first.round, @rounds[0])

pub fn Plan.new(frame: Frame, twists: [Twist]) -> Plan {
  claim result.frame == frame and result.twists == twists
  claim terminates

  rounds = courses.rounds(frame, twists)
  first = prepare(rounds[0], is_only_pass: rounds.size == 1)
  Plan { frame, twists: proof_only(twists), rounds, first }
}

// Returns the pass that's left, which has all of its patches.
pub fn Plan.make_all_but_last(take self, edit picture: Picture) -> Pass {
  proved require @frame == picture.frame
  claim picture.frame == old picture.frame and result.round.frame == picture.frame
  claim result.wave_count == 1
  claim result.round.twisted(picture.pixels)
    == after_locking(picture.frame, old picture.pixels, (old self).twists)
  claim terminates

  proof rounds_make_the_twists(@frame, picture.pixels, @twists, @rounds)
  Plan { frame, rounds, first, .. } = take self
  var pass = first, spare = List<u8>()
  for number in 1..rounds.size {
    invariant picture.frame == frame and identical(pass.round, rounds[number - 1])
    invariant picture.pixels == after_rounds(old picture.pixels, rounds, number - 1)

    pass.twist(edit picture, edit spare)
    pass = prepare(rounds[number], is_only_pass: false)
  }

  if pass.wave_count == 1 { return pass }

  // Its waves need the whole picture, which leaves a last pass with nothing to do.
  pass.twist(edit picture, edit spare)
  idle = courses.rounds(frame, [])
  proof rounds_make_the_twists(frame, picture.pixels, [], idle)
  Pass(idle[0], 1)
}

fn prepare(take round: Round, is_only_pass: Bool) -> Pass {
  claim identical(result.round, old round)

  wave_count = budget.wave_count(round.frame.area(), waves.estimate_bytes(round), is_only_pass)
  Pass(round, wave_count)
}
