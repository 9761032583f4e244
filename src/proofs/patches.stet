part of patches

spec fn are_in_rows(frame: Frame, patches: [Patch]) -> Bool {
  every it in patches { it.place.y < frame.height }
}

spec fn has_column(frame: Frame, patches: [Patch], as_twins: Bool, x: Int) -> Bool {
  any it in patches { it.or_twin(frame, as_twins).place.x == x }
}

// How many patches are above a row, and which are in it.
spec fn above(patches: [Patch], y: Int) -> Int { patches.count(it => it.place.y < y) }
spec fn in_row(patches: [Patch], y: Int) -> [Patch] { patches.filter(it => it.place.y == y) }

spec fn ByRow.sorts(self, frame: Frame, found: [Patch]) -> Bool {
  every y in 0..frame.height {
    n = y - @top
    if 0 <= n < @starts.size - 1 {
      @starts[n] <= @starts[n + 1] <= @patches.size
        and @patches[@starts[n]..@starts[n + 1]] == in_row(found, y)
    } else {
      in_row(found, y).is_empty()
    }
  }
}

// Whether a row's patches are the `count` that begin at `start`.
spec fn is_placed(found: [Patch], y: Int, sorted: [Patch], start: Int, count: Int) -> Bool {
  count == in_row(found, y).size
    and 0 <= start <= start + count <= sorted.size
    and sorted[start..start + count] == in_row(found, y)
}

proof fn counts_add_up(patches: [Patch], y: Int) {
  claim above(patches, y + 1) == above(patches, y) + in_row(patches, y).size
}

// The place for the next patch is within its row's.
proof fn has_room(found: [Patch], at: Int) {
  require 0 <= at < found.size

  spec y = Int(found[at].place.y)
  claim above(found, y) + in_row(found[..at], y).size < above(found, y + 1) <= found.size
}

proof fn places_the_next(found: [Patch], at: Int, row: Int, was: [Patch], now: [Patch]) {
  require 0 <= at < found.size, was.size == found.size
  require is_placed(found[..at], row, was, above(found, row), in_row(found[..at], row).size)

  spec y = Int(found[at].place.y)
  spec place = above(found, y) + in_row(found[..at], y).size

  require place < was.size, now == was.with_item_at(place, found[at])

  claim is_placed(
    found[..at + 1],
    row,
    now,
    above(found, row),
    in_row(found[..at], row).size + if row == y { 1 } else { 0 },
  )

  has_room(found, at)
  counts_add_up(found, row)
}
