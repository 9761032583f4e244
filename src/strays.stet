// Finds the *strays*: the pixels that some leg of their course takes out of their ring.
//
// Shears that don't wrap keep a pixel at nearly the same distance from the centre. So it can only
// stray from near the ring's edges, or from where the first shear wraps. Only those *suspects* are
// tried, and they're a small part of the picture.
part proofs/strays, proofs/suspects

import masks
import ./courses { Course, LegNumber }
import ./lanes { Lane, Packed, Slopes, Tile, Torus, tile_size }
import ./picture { Coordinate, Frame, Point }
import ./rings { Band, twins_share_a_ring }
import ./shears { Angle, max_drift, opposite_angle_goes_back, row_slope, sheared, slide }
import ./walks

// The pixel for `place` has been traced back as far as `at`, and this leg takes it out of the ring.
// If it has a twin, the same is true of the opposite points.
pub data Stray { place: Packed, at: Packed, leg: LegNumber, has_twin: Bool }

pub spec fn are_sound(course: Course, strays: [Stray]) -> Bool {
  every it in strays {
    it.leg < course.legs.size and course.are_on_the_way(it.leg, it.place, it.at, it.has_twin)
  }
}

pub spec fn is_listed(frame: Frame, strays: [Stray], place: Point) -> Bool {
  any it in strays { it.place.stands_for(frame, it.has_twin, place) }
}

// How far from the centre's row a stray's suspect is.
pub spec fn suspect_row(course: Course, place: Point) -> Int {
  opaque

  claim if course.band.frame.has(place) { 0 <= result <= course.band.frame.height / 2 }

  (suspect_of(course, place).y - course.band.frame.centre().y).abs()
}

// In the row that's `down` from the centre, the columns that are start..end from it either way are
// well inside the ring.
data Core { down: Coordinate, start: Size, end: Size }

// Returns the strays whose suspects are in some rows, each at the first leg where it leaves the
// ring. The rows are counted down from the centre, since the upper half is left to the twins. A few
// strays may come twice.
pub fn find(course: Course, downs: [Coordinate]) -> List<Stray> {
  claim are_sound(course, result)
  claim every place: Point {
    if course.is_stray(place) and downs.has(suspect_row(course, place)) {
      is_listed(course.band.frame, result, place)
    }
  }

  var strays = List<Stray>()
  if course.legs.is_empty() { return strays }

  zone = zone_of(course.band)
  (rims, cores) = split_rows(zone, downs)
  for leg in 0..course.legs.size {
    invariant every place: Point {
      if course.is_stray(place)
          and downs.has(suspect_row(course, place))
          and exit_leg(course, place) < leg {
        is_listed(course.band.frame, strays, place)
      }
    }

    wraps = wrapping(zone.frame, outward_angle(course, u8(leg)), cores)
    try_suspects(course, u8(leg), rims, edit strays)
    try_suspects(course, u8(leg), wraps, edit strays)
    prove every place: Point {
      if course.is_stray(place)
          and downs.has(suspect_row(course, place))
          and exit_leg(course, place) == leg {
        is_listed(course.band.frame, strays, place)
      }
    } by {
      stray_has_a_suspect(course, place)
      lower = lower_twin(zone.frame, suspect_of(course, place))
      prove rims.has(lanes.pack(lower)) or wraps.has(lanes.pack(lower))
      prove has_tried(course, u8(leg), strays, lanes.pack(lower), true)
    }
  }

  strays
}

// The outermost ring can wrap almost anywhere, but only loses pixels to its hole. So it's the hole
// that's searched, for the places where they land.
fn zone_of(band: Band) -> Band {
  claim result.frame == band.frame and result.frame.fits_circle(result.outer)
  claim not result.is_outermost()

  if band.is_outermost() { band.hole() } else { band }
}

// The angle that takes a leg's suspects out of that zone.
fn outward_angle(course: Course, leg: LegNumber) -> Angle {
  require leg < course.legs.size

  if course.band.is_outermost() { -course.legs[leg].angle } else { course.legs[leg].angle }
}

// The part of a zone that's too far from its edges to drift over them.
fn well_inside(zone: Band) -> Band {
  proved require not zone.is_outermost()
  claim result.frame == zone.frame and zone.inner <= result.inner and result.outer <= zone.outer

  least = if zone.inner == 0 { 0 } else { zone.inner.isqrt() + 1 + max_drift }
  most = max(zone.outer.isqrt() - max_drift, 0)
  inner = min(least * least, zone.outer)
  Band { frame: zone.frame, inner, outer: max(most * most, inner) }
}

// Returns the rows' points that are near the zone's edges, and the cores that are left.
fn split_rows(zone: Band, downs: [Coordinate]) -> (List<Packed>, List<Core>) {
  proved require zone.frame.fits_circle(zone.outer) and not zone.is_outermost()
  claim are_in_picture(zone.frame, result.0) and are_in_reach(zone.frame, result.1)
  claim every point: Point {
    if zone.has(point) and is_in_rows(zone.frame, downs, point) {
      is_split(well_inside(zone), result.0, result.1, point)
    }
  }

  (frame, middle) = (zone.frame, well_inside(zone))
  var rims = List<Packed>(), cores = List<Core>()
  for down in downs {
    invariant are_in_picture(frame, rims) and are_in_reach(frame, cores)

    if down * down >= zone.outer { continue }
    (start, end) = (reach(frame, middle.inner, down), reach(frame, middle.outer, down))
    add_pairs(edit rims, frame, down, reach(frame, zone.inner, down), start)
    add_pairs(edit rims, frame, down, end, reach(frame, zone.outer, down))
    cores.push(Core { down, start, end })
  }

  (rims, cores)
}

// How many pixels of a row, from the centre's column on, have a squared distance below the limit.
fn reach(frame: Frame, limit: Size, down: Coordinate) -> Size {
  proved require frame.fits_circle(limit)
  claim 2 * (result - 1) < min(frame.width, frame.height)
  claim every point: Point {
    if point.y == frame.centre().y + down {
      ((point.x - frame.centre().x).abs() < result) == (shears.square(frame, point) < limit)
    }
  }

  room = limit - down * down
  if room <= 0 { 0 } else { (room - 1).isqrt() + 1 }
}

// Adds the points of a row that are start..end from the centre, either way.
fn add_pairs(edit points: List<Packed>, frame: Frame, down: Coordinate, start: Size, end: Size) {
  proved require is_in_reach(frame, end, down) and are_in_picture(frame, points)
  claim are_in_picture(frame, points)
  claim every point: Point {
    if (old points).has(lanes.pack(point)) or Core { down, start, end }.has(frame, point) {
      points.has(lanes.pack(point))
    }
  }

  for across in start..end {
    points.extend([from_centre(frame, across, down), from_centre(frame, -across, down)])
  }
}

inline fn from_centre(frame: Frame, across: Int, down: Coordinate) -> Packed {
  proved require is_in_reach(frame, across.abs() + 1, down)

  Packed { x: u16(frame.centre().x + across), y: u16(frame.centre().y + down) }
}

// Returns the points of the cores that an angle's first shear slides over the picture's edge.
fn wrapping(frame: Frame, angle: Angle, cores: [Core]) -> List<Packed> {
  proved require are_in_reach(frame, cores)
  claim are_in_picture(frame, result)
  claim every point: Point {
    if is_in_cores(frame, cores, point) and may_wrap(frame, angle, point) {
      result.has(lanes.pack(point))
    }
  }

  var points = List<Packed>()
  for core in cores { add_wrapping(edit points, frame, angle, core) }

  points
}

inline fn add_wrapping(edit points: List<Packed>, frame: Frame, angle: Angle, core: Core) {
  proved require is_in_reach(frame, core.end, core.down) and are_in_picture(frame, points)
  claim are_in_picture(frame, points)
  claim every point: Point {
    if (old points).has(lanes.pack(point))
        or (core.has(frame, point) and may_wrap(frame, angle, point)) {
      points.has(lanes.pack(point))
    }
  }

  distance = slide(row_slope(angle), frame.centre().y + core.down, frame.height)
  start = max((frame.width + 1) / 2 - distance.abs(), core.start)
  for across in start..core.end {
    invariant every point: Point {
      if (old points).has(lanes.pack(point))
          or (Core { ..core, end: across }.has(frame, point) and may_wrap(frame, angle, point)) {
        points.has(lanes.pack(point))
      }
    }

    points.push(from_centre(frame, if distance < 0 { -across } else { across }, core.down))
  }
}

// Tries the suspects and their twins.
fn try_suspects(course: Course, leg: LegNumber, suspects: [Packed], edit strays: List<Stray>) {
  proved require leg < course.legs.size and are_in_picture(course.band.frame, suspects)
  proved require are_sound(course, strays)
  claim are_sound(course, strays) and keeps_all(course.band.frame, old strays, strays)
  claim every it in suspects { has_tried(course, leg, strays, it, true) }

  parted = try_tiles(course, leg, suspects, true, edit strays)
  _ = try_tiles(course, leg, parted, false, edit strays)
}

// Adds the suspects that are strays. If they have twins, returns those that have to be tried alone.
fn try_tiles(
  course: Course,
  leg: LegNumber,
  suspects: [Packed],
  have_twins: Bool,
  edit strays: List<Stray>,
) -> List<Packed> {
  proved require leg < course.legs.size and are_in_picture(course.band.frame, suspects)
  proved require are_sound(course, strays)
  claim are_sound(course, strays) and keeps_all(course.band.frame, old strays, strays)
  claim are_in_picture(course.band.frame, result)
  claim every it in suspects { has_dealt_with(course, leg, strays, result, it, have_twins) }

  var alone = List<Packed>()
  for tile in 0..suspects.size.ceil_div(tile_size) {
    first = tile * tile_size
    try_tile(
      course,
      leg,
      suspects[first..min(first + tile_size, suspects.size)],
      have_twins,
      edit strays,
      edit alone,
    )
  }

  alone
}

inline fn try_tile(
  course: Course,
  leg: LegNumber,
  suspects: [Packed],
  have_twins: Bool,
  edit strays: List<Stray>,
  edit alone: List<Packed>,
) {
  require suspects.size <= tile_size
  proved require leg < course.legs.size and are_in_picture(course.band.frame, suspects)
  proved require are_sound(course, strays) and are_in_picture(course.band.frame, alone)
  claim are_sound(course, strays) and keeps_all(course.band.frame, old strays, strays)
  claim are_in_picture(course.band.frame, alone) and every it in old alone { alone.has(it) }
  claim every it in suspects { has_dealt_with(course, leg, strays, alone, it, have_twins) }

  sifted = sift(course, leg, suspects)
  var left = lanes.either(sifted.strays, sifted.parted)
  while masks.first_set_bit(left) < suspects.size {
    invariant every k in 0..suspects.size {
      lanes.has(left, k) or has_dealt_with(course, leg, strays, alone, suspects[k], have_twins)
    }

    decreases left

    lane = masks.first_set_bit(left)
    has_twin = have_twins and not lanes.has(sifted.parted, lane)
    if lanes.has(sifted.strays, lane) {
      stray = Stray { place: sifted.places.at(lane), at: sifted.ats.at(lane), leg, has_twin }
      proof sifted_stray_is_sound(course, leg, suspects[lane], sifted, lane, has_twin)
      strays.push(stray)
    }

    if have_twins and not has_twin { alone.push(suspects[lane].opposite(course.band.frame)) }
    prove has_dealt_with(course, leg, strays, alone, suspects[lane], have_twins)
    left = masks.clear_first_set_bit(left)
  }
}

// Which of a tile of suspects are strays, and which have parted from their twins.
data Sifted { strays: u64, parted: u64, ats: Tile, places: Tile }

simd fn sift(course: Course, leg: LegNumber, suspects: [Packed]) -> Sifted {
  require suspects.size <= tile_size
  proved require leg < course.legs.size and are_in_picture(course.band.frame, suspects)
  claim every k in 0..suspects.size { result.is_right(course, leg, 0, suspects[k], k) }

  torus = Torus(course.band.frame)
  var sifted = sift_by_own_leg(torus, course, leg, suspects)
  if sifted.strays == 0 { return sifted }

  // The earlier legs lead back to its place, unless one of them made it a stray already.
  for earlier in reverse 0..Int(leg) {
    invariant every k in 0..suspects.size { sifted.is_right(course, leg, earlier, suspects[k], k) }

    spec before = sifted
    sifted.places.move_all(torus, -course.legs[earlier].angle, proof_only(suspects.size))
    sifted.strays = lanes.both(sifted.strays, sifted.places.inside(torus, course.band))
    sifted.parted = lanes.either(sifted.parted, sifted.places.parted())
    prove every k in 0..suspects.size { sifted.is_right(course, leg, earlier, suspects[k], k) } by {
      sifted_by_an_earlier_leg(course, leg, earlier, suspects[k], before, sifted, k)
    }
  }

  sifted
}

// Finds the suspects that cross the ring's edge in this leg.
inline fn sift_by_own_leg(
  torus: Torus,
  course: Course,
  leg: LegNumber,
  suspects: [Packed],
) -> Sifted {
  require suspects.size <= tile_size
  proved require leg < course.legs.size and are_in_picture(course.band.frame, suspects)
  proved require torus.frame == course.band.frame
  claim every k in 0..suspects.size { result.is_right(course, leg, leg, suspects[k], k) }

  given = Tile(suspects)
  var moved = copy given
  moved.move_all(torus, outward_angle(course, leg), proof_only(suspects.size))
  (lands_inside, parted) = (moved.inside(torus, course.band), moved.parted())
  sifted = if course.band.is_outermost() {
    Sifted { strays: lands_inside, parted, ats: moved, places: moved }
  } else {
    strays = lanes.but_not(given.inside(torus, course.band), lands_inside)
    Sifted { strays, parted, ats: given, places: given }
  }

  prove every k in 0..suspects.size { sifted.is_right(course, leg, leg, suspects[k], k) } by {
    twins_share_a_ring(course.band, given.at(k).point())
    twins_share_a_ring(course.band, moved.at(k).point())
  }

  sifted
}
