// Remembers where the strays' pixels really come from, until their rows are drawn.
part proofs/patches

import ./courses { Round }
import ./lanes { Packed }
import ./picture { Coordinate, Frame, Picture, Point }

// A place in the twisted picture, and where its pixel comes from.
pub data Patch { place: Packed, origin: Packed }

pub fn Patch.twin(self, frame: Frame) -> Patch {
  Patch { place: @place.opposite(frame), origin: @origin.opposite(frame) }
}

// Whether a patch is what a round calls for, and its twin too if it has one.
pub spec fn Patch.is_right(self, round: Round, has_twin: Bool) -> Bool {
  (frame, place, origin) = (round.frame, @place.point(), @origin.point())
  frame.has(place)
    and round.origin(place) == origin
    and (not has_twin
      or (place.y > 0 and round.origin(frame.opposite(place)) == frame.opposite(origin)))
}

// Patches in the order that they were found. Each of the `pairs` also stands for its twin.
pub data Pile { singles: List<Patch> = [], pairs: List<Patch> = [] }

pub spec fn Pile.is_right(self, round: Round) -> Bool {
  (every it in @singles { it.is_right(round, false) })
    and every it in @pairs { it.is_right(round, true) }
}

pub spec fn Pile.has(self, frame: Frame, place: Point) -> Bool {
  (any it in @singles { it.place.stands_for(frame, false, place) })
    or any it in @pairs { it.place.stands_for(frame, true, place) }
}

// The same patches, ready to use.
pub type Patches { singles: ByRow, pairs: ByRow }

pub fn Patches.new(frame: Frame, take pile: Pile) -> Patches {
  Pile { singles, pairs } = take pile
  Patches { singles: ByRow(frame, singles), pairs: ByRow(frame, pairs) }
}

// Puts right a slab of the twisted picture, whose first row is `top`.
pub fn Patches.apply(self, source: Picture, top: Coordinate, edit slab: [u8]) {
  proved require source.frame.has_rows(top, slab.size)

  frame = source.frame
  bottom = top + slab.size / frame.width
  for patch in @singles.rows(top, bottom) { apply(patch, source, top, edit slab) }
  for patch in @pairs.rows(top, bottom) { apply(patch, source, top, edit slab) }

  // No pair is in the first row unless it's opposite the last, so none wraps to get here.
  beyond = 2 * frame.centre().y + 1
  for patch in @pairs.rows(max(beyond - bottom, 0), min(beyond - top, frame.height)) {
    apply(patch.twin(frame), source, top, edit slab)
  }
}

inline fn apply(patch: Patch, source: Picture, top: Coordinate, edit slab: [u8]) {
  frame = source.frame
  place = frame.index(patch.place.point()) - top * frame.width
  edit pixel = slab.get(place) else panic("the patches are sorted by row")
  pixel = source.pixels[frame.index(patch.origin.point())]
}

// The patches of row y begin at starts[y].
type ByRow { patches: List<Patch>, starts: List<Size> }

// A counting sort.
fn ByRow.new(frame: Frame, take found: List<Patch>) -> ByRow {
  var counts = List.filled(frame.height, Size(0))
  for at, patch in found {
    invariant every y in 0..frame.height { counts[y] == in_row(found[..at], y) }

    counts[Int(patch.place.y)] += 1
  }

  var starts: List<Size> = [0]
  for y, count in counts {
    invariant starts.size == y + 1 and every row in 0..=y { starts[row] == above(found, row) }

    proof counts_add_up(found, y)
    starts.push(starts[y] + count)
  }

  corner = Packed { x: 0, y: 0 }
  var patches = List.filled(found.size, Patch { place: corner, origin: corner })
  counts.fill(0)
  for at, patch in found {
    invariant every y in 0..frame.height { counts[y] == in_row(found[..at], y) }

    y = Int(patch.place.y)
    proof counts_add_up(found, y)
    prove in_row(found[..at + 1], y) <= in_row(found, y)
    patches[starts[y] + counts[y]] = patch
    counts[y] += 1
  }

  ByRow { patches, starts }
}

fn ByRow.rows(self, top: Int, bottom: Int) -> [Patch] {
  start = @starts.get(top) else panic("a slab's rows are in the picture")
  end = @starts.get(bottom) else panic("a slab's rows are in the picture")
  @patches.slice(start, end) else panic("the patches are sorted by row")
}

test "a pair mends its own place and the opposite one, in whichever slabs they are" {
  source = Picture { frame: Frame { width: 3, height: 4 }, pixels: copy "abcdefghijkl".bytes }
  patches = Patches(source.frame, Pile {
    singles: [Patch { place: Packed { x: 2, y: 0 }, origin: Packed { x: 0, y: 3 } }],
    pairs: [Patch { place: Packed { x: 0, y: 3 }, origin: Packed { x: 2, y: 2 } }],
  })

  var twisted = List.filled(12, u8('.'))
  cut = each(1..4)
  patches.apply(source, 0, edit twisted[..cut * 3])
  patches.apply(source, cut, edit twisted[cut * 3..])
  expect twisted == "..j..g...i..".bytes
}
