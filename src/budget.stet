// Makes each choice that keeps `lock` and `unlock` to their memory limit, which is two and a
// quarter copies of the picture, and 16 MB for the program. A pass spends that in one of two ways:
//
//                   An only pass with few strays    Any other pass
//   First copy      the picture                     the picture
//   Second copy     all of its patches              the twisted picture
//   The quarter     slack                           one wave's patches, and slack
//
// The first way needs no twisted picture, since that's saved as it's drawn. In the second, all the
// passes share the same two copies (`Pass.twist`).
//
// The slack is for what isn't counted: the rows that are being saved, the search's own lists, and
// the memory that each core keeps once it has freed it. The patches' size is only an estimate, too.
// So these numbers were found by measuring, and test/memory_*.py measure them again.

// A wave's patches may take a quarter of the quarter copy. The rest of it is slack.
const quarters_per_copy = 4
const waves_per_quarter = 4

// A wave may always have this much, since a small picture's share isn't worth saving. It comes out
// of the program's 16 MB.
const least_wave_bytes = 1 << 20

const max_waves = 256

// A search finds the strays of so many rows before any is walked. It takes fewer if the strays are
// too many for one wave, so that its lists fit in the slack.
pub const max_rows_per_search = 16
const rows_per_search_in_waves = 2

// A smaller picture isn't worth a huge page, and a larger one gets them without asking.
const min_area_for_huge_pages = 500_000
const max_area_for_huge_pages = 4_000_000

pub type WaveCount = Int where 1 <= it <= max_waves

// How many waves a pass needs, if all its patches take so many bytes. A copy takes `area` bytes.
pub fn wave_count(area: Size, patch_bytes: Int, is_only_pass: Bool) -> WaveCount {
  if is_only_pass and patch_bytes <= area { return 1 }
  wave_bytes = max(area / quarters_per_copy / waves_per_quarter, least_wave_bytes)
  patch_bytes.ceil_div(wave_bytes).clamp(1, max_waves)
}

pub fn rows_per_search(waves: WaveCount) -> Size {
  if waves == 1 { max_rows_per_search } else { rows_per_search_in_waves }
}

// Huge pages are quicker, but they come out of the program's 16 MB. Over several passes, each core
// would come to hold too many.
pub fn suits_huge_pages(area: Size, passes: Size) -> Bool {
  passes == 1 and min_area_for_huge_pages <= area <= max_area_for_huge_pages
}
