part of marks

spec fn are_checksums(checksums: [Checksum; ring_count], frame: Frame, pixels: [u8]) -> Bool {
  every ring in 0..ring_count { checksums[ring] == ring_checksum(frame, ring, pixels) }
}

// Whether these two runs are a ring's share of row y.
spec fn are_runs(frame: Frame, ring: Ring, y: Coordinate, left: Run, right: Run) -> Bool {
  y < frame.height
    and left.end <= right.start
    and right.end <= frame.width
    and every x in 0..frame.width {
      (left.has(x) or right.has(x)) == is_in_ring(frame, ring, Point { x, y })
    }
}

proof fn a_row_adds_its_runs(
  frame: Frame,
  ring: Ring,
  y: Coordinate,
  above: [u8],
  row: [u8],
  left: Run,
  right: Run,
) {
  require are_runs(frame, ring, y, left, right),
    above.size == y * frame.width,
    row.size == frame.width

  claim ring_checksum(frame, ring, above + row)
    == ring_checksum(frame, ring, above)
      .after(row[left.start..left.end])
      .after(row[right.start..right.end])

  share_of_row(frame, ring, y, above, row, left, right, row.size)
}

// A ring's share of a row's first x pixels.
proof fn share_of_row(
  frame: Frame,
  ring: Ring,
  y: Coordinate,
  above: [u8],
  row: [u8],
  left: Run,
  right: Run,
  x: Int,
) {
  require are_runs(frame, ring, y, left, right),
    above.size == y * frame.width,
    0 <= x <= row.size,
    row.size == frame.width

  claim ring_pixels(frame, ring, above + row[..x])
    == ring_pixels(frame, ring, above)
      + row[min(left.start, x)..min(left.end, x)]
      + row[min(right.start, x)..min(right.end, x)]

  if x > 0 {
    share_of_row(frame, ring, y, above, row, left, right, x - 1)
    index_is_unique(frame, Point { x: x - 1, y })
  }
}

// Marks that are written anywhere are whole, and each ring's is where it's looked for.
pub proof fn marks_are_found(bytes: [u8], start: Int, frame: Frame, pixels: [u8]) {
  require appears_at(bytes, spelled(frame, pixels, ring_count), start)

  claim first_set(bytes) is some(first) and first <= start
  claim every ring in 0..ring_count {
    appears_at(
      bytes,
      mark_of(ring_checksum(frame, ring, pixels)),
      start + label.size + ring * mark_size,
    )
  }

  marks_are_in_place(bytes, start, frame, pixels, ring_count)
}

proof fn marks_are_in_place(bytes: [u8], start: Int, frame: Frame, pixels: [u8], count: Int) {
  require 0 <= count <= ring_count, appears_at(bytes, spelled(frame, pixels, count), start)

  claim appears_at(bytes, label, start)
  claim spelled(frame, pixels, count).size == label.size + count * mark_size
  claim every ring in 0..count {
    at = start + label.size + ring * mark_size
    is_mark_at(bytes, at) and appears_at(bytes, mark_of(ring_checksum(frame, ring, pixels)), at)
  }

  if count > 0 { marks_are_in_place(bytes, start, frame, pixels, count - 1) }
}

pub proof fn marks_are_one_line(frame: Frame, pixels: [u8], count: Int) {
  claim every byte in spelled(frame, pixels, count) { byte != '\r' and byte != '\n' }

  if count > 0 { marks_are_one_line(frame, pixels, count - 1) }
}

// A ring that's as it was when the header's first marks were written isn't wrong.
pub proof fn an_intact_ring_is_right(
  header: [u8],
  start: Int,
  frame: Frame,
  was: [u8],
  now: [u8],
  ring: Ring,
) {
  require appears_at(header, spelled(frame, was, ring_count), start)
  require every at in 0..start { not appears_at(header, label, at) }
  require rings.agree_on(frame, ring, now, was)

  claim not is_wrong(header, frame, now, ring)

  marks_are_found(header, start, frame, was)
  a_ring_ignores_the_others(frame, ring, now, was)
}

proof fn a_ring_ignores_the_others(frame: Frame, ring: Ring, a: [u8], b: [u8]) {
  require rings.agree_on(frame, ring, a, b)

  claim ring_pixels(frame, ring, a) == ring_pixels(frame, ring, b)

  if a.size > 0 {
    a_ring_ignores_the_others(frame, ring, a[..a.size - 1], b[..b.size - 1])
  }
}
