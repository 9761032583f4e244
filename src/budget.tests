test "an only pass has one wave while its patches are no larger than a copy" {
  expect wave_count(32_000_000, 32_000_000, is_only_pass: true) == 1
  expect wave_count(32_000_000, 32_000_001, is_only_pass: true) == 17
}

test "any other wave has a sixteenth of a copy, or a megabyte if that's more" {
  expect wave_count(32_000_000, each(0, 2_000_000), is_only_pass: false) == 1
  expect wave_count(32_000_000, 2_000_001, is_only_pass: false) == 2
  expect wave_count(1_000_000, 1 << 20, is_only_pass: false) == 1
  expect wave_count(1_000_000, (1 << 20) + 1, is_only_pass: false) == 2
}

test "huge pages are only for a single pass over a picture of a few megabytes" {
  expect suits_huge_pages(each(500_000, 4_000_000), passes: 1)
  expect not suits_huge_pages(each(499_999, 4_000_001), passes: 1)
  expect not suits_huge_pages(1_000_000, passes: 2)
}
