// Remembers where the strays' pixels really come from, until their rows are drawn.
part proofs/patches

import ./courses { Round }
import ./lanes { Packed }
import ./picture { Coordinate, Frame, Picture, Point, slab_row }

// A place in the twisted picture, and where its pixel comes from.
pub data Patch { place: Packed, origin: Packed }

inline fn Patch.or_twin(self, frame: Frame, wants_twin: Bool) -> Patch {
  if not wants_twin { return self }
  Patch { place: @place.opposite(frame), origin: @origin.opposite(frame) }
}

// Whether a patch is what a round calls for, and its twin too if it has one.
pub spec fn Patch.is_right(self, round: Round, has_twin: Bool) -> Bool {
  (frame, place, origin) = (round.frame, @place.point(), @origin.point())
  frame.has(place)
    and round.origin(place) == origin
    and (not has_twin
      or (place.y > 0 and round.origin(frame.opposite(place)) == frame.opposite(origin)))
}

// Patches in the order that they were found. Each of the `pairs` also stands for its twin.
pub data Pile { singles: List<Patch> = [], pairs: List<Patch> = [] }

pub spec fn Pile.is_right(self, round: Round) -> Bool {
  (every it in @singles { it.is_right(round, false) })
    and every it in @pairs { it.is_right(round, true) }
}

pub spec fn Pile.has(self, frame: Frame, place: Point) -> Bool {
  (any it in @singles { it.place.stands_for(frame, false, place) })
    or any it in @pairs { it.place.stands_for(frame, true, place) }
}

// The same patches, ready to use.
pub type Patches {
  pub readonly frame: Frame,
  pub readonly pile: ProofOnly<Pile>,
  singles: ByRow,
  pairs: ByRow,
}
  claim @singles.sorts(@frame, @pile.singles) and @pairs.sorts(@frame, @pile.pairs)

pub fn Patches.new(frame: Frame, take pile: Pile) -> Patches {
  proved require are_in_rows(frame, pile.singles) and are_in_rows(frame, pile.pairs)
  claim result.frame == frame and result.pile == old pile

  spec found = pile
  Pile { singles, pairs } = take pile
  Patches {
    frame,
    pile: proof_only(found),
    singles: ByRow(frame, singles),
    pairs: ByRow(frame, pairs),
  }
}

// Puts right a slab of the twisted picture, whose first row is `top`.
pub fn Patches.apply(
  self,
  source: Picture,
  round: ProofOnly<Round>,
  top: Coordinate,
  edit slab: [u8],
) {
  proved require @frame == source.frame and @frame == round.frame and @pile.is_right(round)
  proved require @frame.has_rows(top, slab.size)
  claim every at in 0..slab.size {
    place = @frame.slab_point(top, at)
    grey = round.grey(source.pixels, place)
    if (old slab)[at] == grey or @pile.has(@frame, place) { slab[at] == grey }
  }

  width = @frame.width
  for y in top..top + slab.size / width {
    proof slab_row(@frame, top, slab.size, y)
    start = (y - top) * width
    @apply_to_row(source, round, y, edit slab[start..start + width])
  }
}

inline fn Patches.apply_to_row(
  self,
  source: Picture,
  round: ProofOnly<Round>,
  y: Coordinate,
  edit row: [u8],
) {
  proved require @frame == source.frame and @frame == round.frame and @pile.is_right(round)
  proved require y < @frame.height and row.size == @frame.width
  claim every x in 0..row.size {
    grey = round.grey(source.pixels, Point { x, y })
    if (old row)[x] == grey or @pile.has(@frame, Point { x, y }) { row[x] == grey }
  }

  apply(@singles.row(y), false, source, round, y, edit row)
  apply(@pairs.row(y), false, source, round, y, edit row)

  // No pair is in the first row, so none wraps to get here.
  opposite_y = 2 * @frame.centre().y - y
  if opposite_y < @frame.height {
    apply(@pairs.row(opposite_y), true, source, round, y, edit row)
  }
}

// Puts some patches in a row, or else their twins.
inline fn apply(
  patches: [Patch],
  as_twins: Bool,
  source: Picture,
  round: ProofOnly<Round>,
  y: Coordinate,
  edit row: [u8],
) {
  proved require round.frame == source.frame and row.size == source.frame.width
  proved require every it in patches {
    patch = it.or_twin(source.frame, as_twins)
    patch.place.y == y and patch.is_right(round, false)
  }

  claim every x in 0..row.size {
    grey = round.grey(source.pixels, Point { x, y })
    if (old row)[x] == grey or has_column(source.frame, patches, as_twins, x) { row[x] == grey }
  }

  for number, listed in patches {
    invariant every x in 0..row.size {
      grey = round.grey(source.pixels, Point { x, y })
      if (old row)[x] == grey or has_column(source.frame, patches[..number], as_twins, x) {
        row[x] == grey
      }
    }

    patch = listed.or_twin(source.frame, as_twins)
    row[patch.place.x] = source.pixels[source.frame.index(patch.origin.point())]
  }
}

// The patches of row `top + n` begin at starts[n]. That only covers the rows from the first patch
// to the last, since a tall, thin picture has all of them near its centre.
type ByRow { patches: List<Patch>, top: Coordinate, starts: List<Size> }

// A counting sort.
fn ByRow.new(frame: Frame, take found: List<Patch>) -> ByRow {
  proved require are_in_rows(frame, found)
  claim result.sorts(frame, old found)

  (top, end) = rows_spanned(frame, found)
  var counts = List.filled(end - top, Size(0))
  for patch in found { counts[Int(patch.place.y) - top] += 1 }

  var starts: List<Size> = [0]
  for n, count in counts {
    invariant starts.size == n + 1 and every row in 0..=n { starts[row] == above(found, top + row) }

    proof counts_add_up(found, top + n)
    starts.push(starts[n] + count)
  }

  corner = Packed { x: 0, y: 0 }
  var patches = List.filled(found.size, Patch { place: corner, origin: corner })
  counts.fill(0)
  for at, patch in found {
    invariant every row in 0..end - top {
      is_placed(found[..at], top + row, patches, starts[row], counts[row])
    }

    n = Int(patch.place.y) - top
    spec patches_before = patches
    patches[starts[n] + counts[n]] = patch
    counts[n] += 1
    prove every row in 0..end - top {
      is_placed(found[..at + 1], top + row, patches, starts[row], counts[row])
    } by {
      places_the_next(found, at, top + row, patches_before, patches)
    }
  }

  ByRow { patches, top, starts }
}

// Returns the first patch's row, and the row after the last.
fn rows_spanned(frame: Frame, patches: [Patch]) -> (Coordinate, Coordinate) {
  proved require are_in_rows(frame, patches)
  claim result.0 <= result.1 and every it in patches { result.0 <= it.place.y < result.1 }

  var top: Coordinate = frame.height, end: Coordinate = 0
  for patch in patches {
    top = min(top, patch.place.y)
    end = max(end, Int(patch.place.y) + 1)
  }

  (top, max(top, end))
}

inline fn ByRow.row(self, y: Size) -> [Patch] {
  n = y - @top
  if 0 <= n < @starts.size - 1 { @patches[@starts[n]..@starts[n + 1]] } else { [] }
}

test "a pair mends its own place and the opposite one, in whichever slabs they are" {
  source = Picture { frame: Frame { width: 3, height: 4 }, pixels: copy "abcdefghijkl".bytes }
  patches = Patches(source.frame, Pile {
    singles: [Patch { place: Packed { x: 2, y: 0 }, origin: Packed { x: 0, y: 3 } }],
    pairs: [Patch { place: Packed { x: 0, y: 3 }, origin: Packed { x: 2, y: 2 } }],
  })

  round = courses.rounds(source.frame, [])[0]
  var twisted = List.filled(12, u8('.'))
  cut = each(1..4)
  patches.apply(source, proof_only(round), 0, edit twisted[..cut * 3])
  patches.apply(source, proof_only(round), cut, edit twisted[cut * 3..])
  expect twisted == "..j..g...i..".bytes
}
