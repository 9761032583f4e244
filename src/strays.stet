// Finds the *strays*: the pixels that some leg of their course takes out of their ring.
//
// Shears that don't wrap keep a pixel at nearly the same distance from the centre. So it can only
// stray from near the ring's edges, or from where the first shear wraps. Only those *suspects* are
// tried, and they're a small part of the picture.
import masks
import ./courses { Course, LegNumber }
import ./lanes { Packed, Slopes, Tile, Torus, tile_size }
import ./picture { Coordinate, Frame }
import ./rings { Band }
import ./shears { Angle, max_drift }

// The pixel for `place` has been traced back as far as `at`, and this leg takes it out of the ring.
// If it has a twin, the same is true of the opposite points.
pub data Stray { place: Packed, at: Packed, leg: LegNumber, has_twin: Bool }

// In the row that's `down` from the centre, the columns that are start..end from it either way are
// well inside the ring.
data Core { down: Coordinate, start: Size, end: Size }

// Returns the strays whose suspects are in some rows, each at the first leg where it leaves the
// ring. The rows are counted down from the centre, since the upper half is left to the twins. A few
// strays may come twice.
pub fn find(course: Course, downs: [Coordinate]) -> List<Stray> {
  var strays = List<Stray>()
  if course.legs.is_empty() { return strays }

  // The outermost ring can wrap almost anywhere, but only loses pixels to its hole. So it's the
  // hole that's searched, for the places where they land.
  zone = if course.band.is_outermost() { course.band.hole() } else { course.band }
  (rims, cores) = split_rows(zone, downs)
  for number, leg in course.legs {
    try_suspects(course, u8(number), rims, edit strays)
    angle = if course.band.is_outermost() { -leg.angle } else { leg.angle }
    try_suspects(course, u8(number), wrapping(zone.frame, angle, cores), edit strays)
  }

  strays
}

// The part of a ring that's too far from its edges to drift over them.
fn well_inside(zone: Band) -> Band {
  least = if zone.inner == 0 { 0 } else { zone.inner.isqrt() + 1 + max_drift }
  most = max(zone.outer.isqrt() - max_drift, 0)
  inner = min(least * least, zone.outer)
  Band { frame: zone.frame, inner, outer: max(most * most, inner) }
}

// Returns the rows' points that are near the ring's edges, and the cores that are left.
fn split_rows(zone: Band, downs: [Coordinate]) -> (List<Packed>, List<Core>) {
  (frame, middle) = (zone.frame, well_inside(zone))
  var rims = List<Packed>(), cores = List<Core>()
  for down in downs {
    if down * down >= zone.outer { continue }
    (start, end) = (reach(frame, middle.inner, down), reach(frame, middle.outer, down))
    add_pairs(edit rims, frame, down, reach(frame, zone.inner, down), start)
    add_pairs(edit rims, frame, down, end, reach(frame, zone.outer, down))
    cores.push(Core { down, start, end })
  }

  (rims, cores)
}

// Whether the picture has a row that's `down` from the centre, and columns short of `end` each way.
spec fn is_in_reach(frame: Frame, end: Int, down: Int) -> Bool {
  2 * down < frame.height and 2 * (end - 1) < frame.width
}

// How many pixels of a row, from the centre's column on, have a squared distance below the limit.
fn reach(frame: Frame, limit: Size, down: Coordinate) -> Size {
  proved require frame.fits_circle(limit)
  claim 2 * (result - 1) < min(frame.width, frame.height)

  room = limit - down * down
  if room <= 0 { 0 } else { (room - 1).isqrt() + 1 }
}

// Adds the points of a row that are start..end from the centre, either way.
fn add_pairs(edit points: List<Packed>, frame: Frame, down: Coordinate, start: Size, end: Size) {
  proved require is_in_reach(frame, end, down)

  for across in start..end {
    points.extend([from_centre(frame, across, down), from_centre(frame, -across, down)])
  }
}

inline fn from_centre(frame: Frame, across: Int, down: Coordinate) -> Packed {
  proved require is_in_reach(frame, across.abs() + 1, down)

  Packed { x: u16(frame.centre().x + across), y: u16(frame.centre().y + down) }
}

// Returns the points of the cores that an angle's first shear slides over the picture's edge.
fn wrapping(frame: Frame, angle: Angle, cores: [Core]) -> List<Packed> {
  proved require cores.all(core => is_in_reach(frame, core.end, core.down))

  var points = List<Packed>()
  for core in cores {
    slide = shears.slide(shears.row_slope(angle), frame.centre().y + core.down, frame.height)
    for across in max((frame.width + 1) / 2 - slide.abs(), core.start)..core.end {
      points.push(from_centre(frame, if slide < 0 { -across } else { across }, core.down))
    }
  }

  points
}

// Tries the suspects and their twins.
fn try_suspects(course: Course, leg: LegNumber, suspects: [Packed], edit strays: List<Stray>) {
  proved require leg < course.legs.size

  parted = try_tiles(course, leg, suspects, true, edit strays)
  _ = try_tiles(course, leg, parted, false, edit strays)
}

// Adds the suspects that are strays. If they have twins, returns those that have to be tried alone.
fn try_tiles(
  course: Course,
  leg: LegNumber,
  suspects: [Packed],
  have_twins: Bool,
  edit strays: List<Stray>,
) -> List<Packed> {
  proved require leg < course.legs.size

  var alone = List<Packed>()
  for first in 0..suspects.size by tile_size {
    some_suspects = suspects[first..min(first + tile_size, suspects.size)]
    sifted = sift(course, leg, some_suspects)
    var left = sifted.strays | sifted.parted
    while masks.first_set_bit(left) < some_suspects.size {
      lane = masks.first_set_bit(left)
      has_twin = have_twins and not lanes.has(sifted.parted, lane)
      if lanes.has(sifted.strays, lane) {
        strays.push(Stray { place: sifted.places.at(lane), at: sifted.ats.at(lane), leg, has_twin })
      }

      if have_twins and not has_twin { alone.push(some_suspects[lane].opposite(course.band.frame)) }
      left = masks.clear_first_set_bit(left)
    }
  }

  alone
}

// Which of a tile of suspects are strays, and which have parted from their twins.
data Sifted { strays: u64, parted: u64, ats: Tile, places: Tile }

simd fn sift(course: Course, leg: LegNumber, suspects: [Packed]) -> Sifted {
  require suspects.size <= tile_size
  proved require leg < course.legs.size

  torus = Torus(course.band.frame)
  var tile = Tile(suspects), strays = u64.max_value(), parted: u64 = 0
  if course.band.is_outermost() {
    back = Slopes(-course.legs[leg].angle)
    tile.move(torus, proof_only([]), _ => back)
  } else {
    forth = course.legs[leg].slopes
    var ahead = copy tile
    ahead.move(torus, proof_only([]), _ => forth)
    (strays, parted) = (~ahead.inside(torus, course.band), ahead.parted())
  }

  // The earlier legs lead back to its place, unless one of them made it a stray already.
  ats = copy tile
  strays &= tile.inside(torus, course.band)
  if strays != 0 {
    for earlier in reverse 0..leg {
      back = Slopes(-course.legs[earlier].angle)
      tile.move(torus, proof_only([]), _ => back)
      strays &= tile.inside(torus, course.band)
    }
  }

  Sifted { strays, parted: parted | tile.parted(), ats, places: tile }
}
