// Finds the *strays*: the pixels that some leg of their course takes out of their ring.
//
// Shears that don't wrap keep a pixel at nearly the same distance from the centre. So it can only
// stray from near the ring's edges, or from where the first shear wraps. Only those *suspects* are
// tried, and they're a small part of the picture.
import masks
import ./courses { Course, Leg, LegNumber, max_drift }
import ./lanes { Grid, Lane, Packed, Torus, each_lane, tile_size, tile_width }
import ./picture { Frame }
import ./rings { Band }
import ./shears { Angle }

// The pixel for `place` has been traced back as far as `at`, and this leg takes it out of the ring.
pub data Stray { place: Packed, at: Packed, leg: LegNumber }

// The work is dealt out by rows, so that each share has some of every ring. Each ends with a few
// long walks, so more shares take more time in all. Reading the picture makes an eighth job.
pub const share_count = 7

pub type Share = Int where 0 <= it < share_count

// Suspects are tried once there are this many.
const batch_size = 1024

// In the rows that are `down` from the centre either way, the columns that are start..end from it
// are well inside the ring.
data Core { down: Int, start: Int, end: Int }

// Passes on one share of the course's strays, each at the first leg where it leaves the ring. A few
// may come twice.
pub fn find(course: Course, share: Share, found: fn(Stray)) {
  if course.legs.is_empty() { return }

  // The outermost ring can wrap almost anywhere, but only loses pixels to its hole. So it's the
  // hole that's searched, for the places where they land.
  band = course.band
  (inner, outer) = if band.is_outermost() { (0, band.inner) } else { (band.inner, band.outer) }
  core_inner = if inner == 0 { 0 } else { (inner.isqrt() + 1 + max_drift).pow(2) }
  core_outer = max(outer.isqrt() - max_drift, 0).pow(2)

  var suspects = List<Packed>(), cores = List<Core>()
  for down in share..reach(outer, 0) by share_count {
    end = reach(outer, down)
    core_start = min(reach(core_inner, down), end)
    core = Core { down, start: core_start, end: max(reach(core_outer, down), core_start) }
    for across in reach(inner, down)..core.start {
      add_four(edit suspects, band.frame, across, down)
    }

    for across in core.end..end { add_four(edit suspects, band.frame, across, down) }
    cores.push(core)
  }

  for number, leg in course.legs {
    try_suspects(course, number, suspects, found)
    if leg.wraps { search_cores(course, number, cores, found) }
  }
}

// How many pixels of a row, from the centre's column on, have a squared distance below the limit.
fn reach(limit: Int, down: Int) -> Int {
  room = limit - down * down
  if room <= 0 { 0 } else { (room - 1).isqrt() + 1 }
}

// Adds a point and its three reflections.
fn add_four(edit points: List<Packed>, frame: Frame, across: Int, down: Int) {
  points.extend([
    from_centre(frame, across, down),
    from_centre(frame, -across, down),
    from_centre(frame, across, -down),
    from_centre(frame, -across, -down),
  ])
}

fn from_centre(frame: Frame, across: Int, down: Int) -> Packed {
  lanes.pack(u16(frame.centre().x + across), u16(frame.centre().y + down))
}

// Tries the pixels of the cores that the leg's first shear slides over the picture's edge.
fn search_cores(course: Course, number: LegNumber, cores: [Core], found: fn(Stray)) {
  frame = course.band.frame
  angle = course.legs[number].angle
  slope = shears.row_slope(if course.band.is_outermost() { -angle } else { angle })
  var suspects = List<Packed>()
  for core in cores {
    slide = shears.slide(slope, frame.centre().y + core.down, frame.height)
    for across in max((frame.width + 1) / 2 - slide.abs(), core.start)..core.end {
      suspects.push(from_centre(frame, slide.sign() * across, core.down))
      suspects.push(from_centre(frame, -slide.sign() * across, -core.down))
    }

    if suspects.size >= batch_size {
      try_suspects(course, number, suspects, found)
      suspects.clear()
    }
  }

  try_suspects(course, number, suspects, found)
}

fn try_suspects(course: Course, leg: LegNumber, suspects: [Packed], found: fn(Stray)) {
  var tile = Tile { points: [0; tile_size], places: [0; tile_size] }
  for some_suspects in suspects.chunks(tile_size) {
    tile.points[..some_suspects.size].copy_from(some_suspects)
    var guilty = if lanes.fits_f32(course.band.frame) {
      sift<F32>(course, leg, edit tile)
    } else {
      sift<F64>(course, leg, edit tile)
    }

    while masks.first_set_bit(guilty) < some_suspects.size {
      lane = masks.first_set_bit(guilty)
      found(Stray { place: tile.places[lane], at: tile.points[lane], leg })
      guilty = masks.clear_first_set_bit(guilty)
    }
  }
}

data Tile { points: [Packed; tile_size], places: [Packed; tile_size] }

// Returns a bit for each suspect that's a stray, and leaves its `at` and `place` in the tile.
simd fn sift<T: Lane>(course: Course, leg: LegNumber, edit tile: Tile) -> u64 {
  torus = lanes.torus<T>(course.band.frame)
  (inner, outer) = (T(course.band.inner), T(course.band.outer))
  var x = lanes.grid(T(0)), y = lanes.grid(T(0)), strays = lanes.grid(u32(0))
  each_lane((r, k) => {
    point = tile.points[r * tile_width + k]
    (x[r][k], y[r][k]) =
      (lanes.biased<T>(lanes.column_of(point)), lanes.biased<T>(lanes.row_of(point)))
  })

  if course.band.is_outermost() {
    move(torus, course.legs[leg], -1.0, edit x, edit y)
    each_lane((r, k) => {
      tile.points[r * tile_width + k] = lanes.packed(x[r][k], y[r][k])
    })

    each_lane((r, k) => {
      strays[r][k] = u32(torus.is_between(x[r][k], y[r][k], inner, outer))
    })
  } else {
    var to_x = copy x, to_y = copy y
    move(torus, course.legs[leg], 1.0, edit to_x, edit to_y)
    each_lane((r, k) => {
      strays[r][k] = u32(not torus.is_between(to_x[r][k], to_y[r][k], inner, outer))
    })
  }

  if lanes.mask(strays) == 0 { return 0 }

  // The earlier legs lead back to its place, unless one of them made it a stray already.
  for earlier in reverse course.legs[..leg] {
    move(torus, earlier, -1.0, edit x, edit y)
    each_lane((r, k) => {
      strays[r][k] &= u32(torus.is_between(x[r][k], y[r][k], inner, outer))
    })
  }

  each_lane((r, k) => {
    tile.places[r * tile_width + k] = lanes.packed(x[r][k], y[r][k])
  })

  lanes.mask(strays)
}

// Sends a tile through a leg's shears, forwards if `direction` is 1 and backwards if it's -1.
inline fn move<T: Lane>(
  torus: Torus<T>,
  leg: Leg,
  direction: F64,
  edit x: Grid<T>,
  edit y: Grid<T>,
) {
  (row, column) = (T(direction * leg.slopes.row), T(direction * leg.slopes.column))
  if leg.wraps {
    each_lane((r, k) => {
      (x[r][k], y[r][k]) = torus.move(x[r][k], y[r][k], row, column)
    })
  } else {
    each_lane((r, k) => { x[r][k] = torus.slide_across(x[r][k], y[r][k], row) })
    each_lane((r, k) => { y[r][k] = torus.slide_down(x[r][k], y[r][k], column) })
    each_lane((r, k) => { x[r][k] = torus.slide_across(x[r][k], y[r][k], row) })
  }
}
