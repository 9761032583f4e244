// Finds a round's patches on all cores, in as many *waves* as it takes to keep them small.
//
// Most rounds need one. But steep twists of an upright picture can make strays of a quarter of its
// pixels, and all their patches together would be larger than the picture.
import parallel
import ./courses { Round }
import ./crowds { Crowd }
import ./patches { Patches }
import ./picture { Coordinate, Frame, Picture }
import ./strays

// The work is dealt out by rows, so that each share has some of every ring. Each ends with a few
// long walks, so more shares take more time in all.
const shares_per_wave = 4

// Neighbouring rows go in the same wave, so that its patches share their cache lines.
const rows_together = 32

// So many rows are searched before their strays are walked.
const rows_at_once = 16

// One row in so many is searched for an estimate.
const sample_spacing = 63

// A patch takes 8 bytes, and as many again while it's being sorted.
const bytes_per_stray = 16

// So little memory isn't worth saving.
const least_budget = 1 << 20

const max_waves = 256

pub type WaveCount = Int where 1 <= it <= max_waves

// About how many bytes all of a round's patches take.
pub fn estimate_bytes(round: Round) -> Int {
  downs = rows_where(round.frame, down => down % sample_spacing == sample_spacing / 2)
  var sampled = 0
  for course in round.courses {
    for some_downs in downs.chunks(rows_at_once) {
      sampled = min(sampled + strays.find(course, some_downs).size, round.frame.area())
    }
  }

  sampled * sample_spacing * bytes_per_stray
}

// How many waves it takes for each to have no more than a budget of those bytes.
pub fn count_within(bytes: Int, budget: Size) -> WaveCount {
  bytes.ceil_div(max(budget, least_budget)).clamp(1, max_waves)
}

fn wave_of(down: Coordinate, count: WaveCount) -> Size { down / rows_together % count }

// The patches of one wave.
pub type Wave { shares: List<Patches> }

pub fn Wave.new(round: Round, number: Size, count: WaveCount) -> Wave {
  require number < count

  shares = parallel.filled_by(shares_per_wave, share => {
    downs = rows_where(
      round.frame,
      down => wave_of(down, count) == number and down % shares_per_wave == share,
    )
    find_patches(round, downs)
  })

  Wave { shares }
}

// Puts right a slab of the twisted picture, whose first row is `top`.
pub fn Wave.apply(self, source: Picture, top: Coordinate, edit slab: [u8]) {
  proved require source.frame.has_rows(top, slab.size)

  for patches in @shares { patches.apply(source, top, edit slab) }
}

// The rows are counted down from the centre.
inline fn rows_where(frame: Frame, is_wanted: fn(Coordinate) -> Bool) -> List<Coordinate> {
  var downs = List<Coordinate>()
  for down in 0..frame.height / 2 + 1 {
    if is_wanted(down) { downs.push(down) }
  }

  downs
}

fn find_patches(round: Round, downs: [Coordinate]) -> Patches {
  // The outer rings have the longest walks, so they start first.
  var crowd = Crowd.new(round)
  for ring, course in reverse round.courses {
    for some_downs in downs.chunks(rows_at_once) {
      crowd.add(ring, strays.find(course, some_downs))
    }
  }

  Patches(round.frame, crowd.finish())
}
