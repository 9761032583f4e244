part of patches

// How many patches are above a row, and how many are in it.
spec fn above(patches: [Patch], y: Int) -> Int { patches.count(it => it.place.y < y) }
spec fn in_row(patches: [Patch], y: Int) -> Int { patches.count(it => it.place.y == y) }

proof fn counts_add_up(patches: [Patch], y: Int) {
  claim above(patches, y + 1) == above(patches, y) + in_row(patches, y)
}
