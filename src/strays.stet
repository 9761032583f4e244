// Finds the *strays*: the pixels that some leg of their course takes out of their ring.
//
// Shears that don't wrap keep a pixel at nearly the same distance from the centre. So it can only
// stray from near the ring's edges, or from where the first shear wraps. Only those *suspects* are
// tried, and they're a small part of the picture.
import masks
import ./courses { Course, Leg, LegNumber, max_drift }
import ./lanes { Lane, Packed, Tile, Torus, each_lane, tile_size }
import ./picture { Frame }
import ./rings { Band }
import ./shears { Angle }

// The pixel for `place` has been traced back as far as `at`, and this leg takes it out of the ring.
// If it has a twin, the same is true of the opposite points.
pub data Stray { place: Packed, at: Packed, leg: LegNumber, has_twin: Bool }

// The work is dealt out by rows, so that each share has some of every ring. Each ends with a few
// long walks, so more shares take more time in all.
pub const share_count = 4

pub type Share = Int where 0 <= it < share_count

// Suspects are tried once there are this many.
const batch_size = 1024

// In the row that's `down` from the centre, the columns that are start..end from it either way are
// well inside the ring.
data Core { down: Size, start: Size, end: Size }

// Passes on one share of the course's strays, each at the first leg where it leaves the ring. A few
// may come twice.
pub fn find(course: Course, share: Share, found: fn(Stray)) {
  if course.legs.is_empty() { return }

  // The outermost ring can wrap almost anywhere, but only loses pixels to its hole. So it's the
  // hole that's searched, for the places where they land.
  (band, frame) = (course.band, course.band.frame)
  (inner, outer) = (if band.is_outermost() { 0 } else { band.inner }, band.furthest_edge())
  core_inner = if inner == 0 { 0 } else { min((inner.isqrt() + 1 + max_drift).pow(2), outer) }
  core_radius = max(outer.isqrt() - max_drift, 0)
  core_outer = core_radius * core_radius

  // The upper half is left to the twins.
  var suspects = List<Packed>(), cores = List<Core>()
  for down in share..reach(frame, outer, 0) by share_count {
    start = reach(frame, core_inner, down)
    core = Core { down, start, end: max(reach(frame, core_outer, down), start) }
    add_pairs(edit suspects, frame, down, reach(frame, inner, down), core.start)
    add_pairs(edit suspects, frame, down, core.end, reach(frame, outer, down))
    cores.push(core)
  }

  for number, leg in course.legs {
    try_suspects(course, number, suspects, found)
    if leg.wraps { search_cores(course, number, cores, found) }
  }
}

// Whether the picture has a row that's `down` from the centre, and columns short of `end` each way.
spec fn is_in_reach(frame: Frame, end: Int, down: Int) -> Bool {
  2 * down < frame.height and 2 * (end - 1) < frame.width
}

// How many pixels of a row, from the centre's column on, have a squared distance below the limit.
fn reach(frame: Frame, limit: Size, down: Size) -> Size {
  require down < frame.height
  proved require frame.fits_circle(limit)
  claim 2 * (result - 1) < min(frame.width, frame.height)

  room = limit - down * down
  if room <= 0 { 0 } else { (room - 1).isqrt() + 1 }
}

// Adds the points of a row that are start..end from the centre, either way.
fn add_pairs(edit points: List<Packed>, frame: Frame, down: Size, start: Size, end: Size) {
  proved require is_in_reach(frame, end, down)

  for across in start..end {
    points.extend([from_centre(frame, across, down), from_centre(frame, -across, down)])
  }
}

fn from_centre(frame: Frame, across: Int, down: Size) -> Packed {
  proved require is_in_reach(frame, across.abs() + 1, down)

  lanes.pack(u16(frame.centre().x + across), u16(frame.centre().y + down))
}

// Tries the pixels of the cores that the leg's first shear slides over the picture's edge.
fn search_cores(course: Course, number: LegNumber, cores: [Core], found: fn(Stray)) {
  proved require number < course.legs.size
  proved require cores.all(core => is_in_reach(course.band.frame, core.end, core.down))

  frame = course.band.frame
  angle = course.legs[number].angle
  slope = shears.row_slope(if course.band.is_outermost() { -angle } else { angle })
  var suspects = List<Packed>()
  for core in cores {
    slide = shears.slide(slope, frame.centre().y + core.down, frame.height)
    for across in max((frame.width + 1) / 2 - slide.abs(), core.start)..core.end {
      suspects.push(from_centre(frame, slide.sign() * across, core.down))
    }

    if suspects.size >= batch_size {
      try_suspects(course, number, suspects, found)
      suspects.clear()
    }
  }

  try_suspects(course, number, suspects, found)
}

// Tries the suspects and their twins.
fn try_suspects(course: Course, leg: LegNumber, suspects: [Packed], found: fn(Stray)) {
  proved require leg < course.legs.size

  var parted = List<Packed>()
  try_tiles(course, leg, suspects, (suspect, stray, has_twin) => {
    if stray is some(it) { found(Stray { ..it, has_twin }) }
    if not has_twin { parted.push(lanes.opposite(course.band.frame, suspect)) }
  })

  try_tiles(course, leg, parted, (_, stray, _) => {
    if stray is some(it) { found(it) }
  })
}

// Reports each suspect that's a stray or has parted from its twin, and whether it still has one.
inline fn try_tiles(
  course: Course,
  leg: LegNumber,
  suspects: [Packed],
  report: fn(Packed, Stray?, Bool),
) {
  proved require leg < course.legs.size

  var points = [Packed(0); tile_size], places = [Packed(0); tile_size]
  for some_suspects in suspects.chunks(tile_size) {
    points[..some_suspects.size].copy_from(some_suspects)
    (strays, parted) = if lanes.fits_f32(course.band.frame) {
      sift<F32>(course, leg, edit points, edit places)
    } else {
      sift<F64>(course, leg, edit points, edit places)
    }

    var left = strays | parted
    while masks.first_set_bit(left) < some_suspects.size {
      lane = masks.first_set_bit(left)
      stray = Stray { place: places[lane], at: points[lane], leg, has_twin: false }
      report(
        some_suspects[lane],
        if lanes.has(strays, lane) { stray } else { none },
        not lanes.has(parted, lane),
      )
      left = masks.clear_first_set_bit(left)
    }
  }
}

// Returns which of the suspects in `points` are strays, and which have parted from their twins.
// Leaves each stray's `at` in `points`, and its place in `places`.
simd fn sift<T: Lane>(
  course: Course,
  leg: LegNumber,
  edit points: [Packed; tile_size],
  edit places: [Packed; tile_size],
) -> (u64, u64) {
  proved require leg < course.legs.size

  torus = lanes.torus<T>(course.band.frame)
  var tile = lanes.tile<T>(points), strays: u64 = 0, parted: u64 = 0
  if course.band.is_outermost() {
    strays = try_leg(torus, course.band, course.legs[leg], -1.0, edit tile)
    parted = tile.parted()
    tile.store(edit points)
  } else {
    var ahead = copy tile
    strays = ~try_leg(torus, course.band, course.legs[leg], 1.0, edit ahead)
    parted = ahead.parted()
  }

  if strays == 0 { return (0, parted) }

  // The earlier legs lead back to its place, unless one of them made it a stray already.
  for earlier in reverse course.legs[..leg] {
    strays &= try_leg(torus, course.band, earlier, -1.0, edit tile)
  }

  tile.store(edit places)
  (strays, parted | tile.parted())
}

// Sends a tile through a leg's shears, forwards if `direction` is 1 and backwards if it's -1.
// Returns which of its points land in the ring.
inline fn try_leg<T: Lane>(
  torus: Torus<T>,
  band: Band,
  leg: Leg,
  direction: F64,
  edit tile: Tile<T>,
) -> u64 {
  (row, column) = (T(direction * leg.slopes.row), T(direction * leg.slopes.column))
  if leg.wraps {
    tile.move(torus, lanes.grid(row), lanes.grid(column))
    tile.wrap_last_shear(torus)
  } else {
    each_lane((r, k) => {
      tile.x[r][k] = torus.slide_across(tile.x[r][k], tile.y[r][k], row)
    })

    each_lane((r, k) => {
      tile.y[r][k] = torus.slide_down(tile.x[r][k], tile.y[r][k], column)
    })

    each_lane((r, k) => {
      tile.x[r][k] = torus.slide_across(tile.x[r][k], tile.y[r][k], row)
    })
  }

  (inner, outer) = (T(band.inner), T(band.outer))
  lanes.mask((r, k) => torus.is_between(tile.x[r][k], tile.y[r][k], inner, outer))
}
