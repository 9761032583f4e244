// Finds a round's patches on all cores, in as many *waves* as it takes to keep them small.
//
// Most rounds need one. But steep twists of an upright picture can make strays of a quarter of its
// pixels, and all their patches together would be larger than the picture. budget.stet says how
// many waves there are.
import parallel
import ./budget { WaveCount, max_rows_per_search }
import ./courses { Round, goes_by_its_ring }
import ./crowds { Crowd }
import ./patches { Patches }
import ./picture { Coordinate, Frame, Picture, Point }
import ./rings { ring_of }
import ./strays

// The work is dealt out by rows, so that each share has some of every ring. Each ends with a few
// long walks, so more shares take more time in all.
const shares_per_wave = 4

// Neighbouring rows go in the same wave, so that its patches share their cache lines.
const rows_together = 32

// One row in so many is searched for an estimate.
const sample_spacing = 63

// A patch takes 8 bytes, and as many again while it's being sorted.
const bytes_per_stray = 16

// About how many bytes all of a round's patches take.
pub fn estimate_bytes(round: Round) -> Int {
  downs = rows_where(round.frame, down => down % sample_spacing == sample_spacing / 2)
  var sampled = 0
  for course in round.courses {
    for some_downs in downs.chunks(max_rows_per_search) {
      sampled = min(sampled + strays.find(course, some_downs).size, round.frame.area())
    }
  }

  sampled * sample_spacing * bytes_per_stray
}

fn wave_of(down: Coordinate, count: WaveCount) -> Size { down / rows_together % count }

// How far from the centre's row the search finds a stray.
spec fn row_of_stray(round: Round, place: Point) -> Coordinate {
  opaque

  claim if round.frame.has(place) { result <= round.frame.height / 2 }

  if round.frame.has(place) { strays.suspect_row(round.course_at(place), place) } else { 0 }
}

pub spec fn wave_of_stray(round: Round, place: Point, count: WaveCount) -> Int {
  opaque

  claim 0 <= result < count

  wave_of(row_of_stray(round, place), count)
}

// The patches of one wave.
pub type Wave { shares: List<Patches> }

// Whether its patches are all right, and it has one for each stray of this wave.
pub spec fn Wave.is_for(self, round: Round, number: Int, count: WaveCount) -> Bool {
  (every share in @shares { share.frame == round.frame and share.pile.is_right(round) })
    and every place: Point {
      if round.frame.has(place)
          and round.is_stray(place)
          and wave_of_stray(round, place, count) == number {
        has_patch(@shares, place)
      }
    }
}

spec fn has_patch(shares: [Patches], place: Point) -> Bool {
  any share in shares { share.pile.has(share.frame, place) }
}

pub fn Wave.new(round: Round, number: Size, count: WaveCount) -> Wave {
  claim result.is_for(round, number, count)

  shares = parallel.filled_by(shares_per_wave, share => find_share(round, number, count, share))

  Wave { shares }
}

// Puts right a slab of the twisted picture, whose first row is `top`.
pub fn Wave.apply(self, source: Picture, round: Round, top: Coordinate, edit slab: [u8]) {
  proved require round.frame == source.frame and source.frame.has_rows(top, slab.size)
  proved require every share in @shares {
    share.frame == round.frame and share.pile.is_right(round)
  }

  claim every at in 0..slab.size {
    place = round.frame.slab_point(top, at)
    grey = round.grey(source.pixels, place)
    if (old slab)[at] == grey or has_patch(@shares, place) { slab[at] == grey }
  }

  for patches in @shares { patches.apply(source, proof_only(round), top, edit slab) }
}

// The rows are counted down from the centre.
inline fn rows_where(frame: Frame, is_wanted: fn(Coordinate) -> Bool) -> List<Coordinate> {
  claim every down in 0..frame.height / 2 + 1 { not is_wanted(down) or result.has(down) }

  var downs = List<Coordinate>()
  for down in 0..frame.height / 2 + 1 {
    if is_wanted(down) { downs.push(down) }
  }

  downs
}

fn find_share(round: Round, number: Size, count: WaveCount, share: Size) -> Patches {
  claim result.frame == round.frame and result.pile.is_right(round)
  claim every place: Point {
    if round.frame.has(place)
        and round.is_stray(place)
        and wave_of_stray(round, place, count) == number
        and row_of_stray(round, place) % shares_per_wave == share {
      result.pile.has(round.frame, place)
    }
  }

  downs = rows_where(
    round.frame,
    down => wave_of(down, count) == number and down % shares_per_wave == share,
  )

  at_once = budget.rows_per_search(count)

  // The outer rings have the longest walks, so they start first.
  var crowd = Crowd.new(round)
  for ring in reverse 0..rings.ring_count {
    invariant every place: Point {
      if round.frame.has(place)
          and round.is_stray(place)
          and downs.has(row_of_stray(round, place))
          and ring_of(round.frame, place) >= ring {
        crowd.has(place)
      }
    }

    add_strays(edit crowd, round, ring, downs, at_once)
  }

  Patches(round.frame, crowd.finish())
}

// Adds the strays that some rows lead to in one ring.
inline fn add_strays(
  edit crowd: Crowd,
  round: Round,
  ring: rings.Ring,
  downs: [Coordinate],
  at_once: Size,
) {
  proved require identical(crowd.round, round) and 1 <= at_once <= max_rows_per_search
  claim crowd.keeps_all(old crowd)
  claim every place: Point {
    if round.frame.has(place)
        and round.is_stray(place)
        and downs.has(row_of_stray(round, place))
        and ring_of(round.frame, place) == ring {
      crowd.has(place)
    }
  }

  course = round.courses[ring]
  for number in 0..downs.size.ceil_div(at_once) {
    invariant every place: Point {
      if course.is_stray(place)
          and downs[..min(number * at_once, downs.size)].has(strays.suspect_row(course, place)) {
        crowd.has(place)
      }
    }

    first = number * at_once
    crowd.add(ring, strays.find(course, downs[first..min(first + at_once, downs.size)]))
  }
}
