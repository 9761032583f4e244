part of pgm

// A header stays valid, and keeps its picture's size, when a comment is added, changed or removed.

pub proof fn a_comment_can_be_added(header: [u8], frame: Frame, comment: [u8]) {
  require is_header(header, frame), is_comment(comment)

  claim is_header(comment_added(header, comment), frame)

  spec at = comment_place(header)
  spec added = comment_added(header, comment)
  spec resumed = at + comment.size + 1
  prove not ends_in_comment(header[..at])
  a_comment_is_skipped(added, at + 1, at + comment.size)
  gap_in_suffix(header, added, at, resumed, false)
  a_gap_can_change(header, added, frame, at)
}

pub proof fn a_comment_can_change(before: [u8], was: [u8], now: [u8], after: [u8], frame: Frame) {
  require is_header(before + was + after, frame), is_comment(was), is_comment(now)

  claim is_header(before + now + after, frame)

  spec header = before + was + after
  spec changed = before + now + after
  a_comment_is_skipped(header, before.size + 1, before.size + was.size)
  a_comment_is_skipped(changed, before.size + 1, before.size + now.size)
  gap_in_suffix(header, changed, before.size + was.size, before.size + now.size, true)
  a_gap_can_change(header, changed, frame, before.size)
}

pub proof fn a_comment_can_be_removed(before: [u8], comment: [u8], after: [u8], frame: Frame) {
  require is_header(before + comment + after, frame), is_comment(comment)
  require not ends_in_comment(before), after.is_empty() or line_ends.has(after[0])

  claim is_header(comment_removed(before, after), frame)

  spec header = before + comment + after
  spec removed = comment_removed(before, after)
  spec end = before.size + comment.size
  a_comment_is_in_a_gap(header, frame, before.size)
  a_comment_is_skipped(header, before.size + 1, end)
  gap_in_suffix(header, removed, end + 1, removed.size - after.size + 1, false)
  a_gap_can_change(header, removed, frame, before.size)
}

pub proof fn an_added_comment_is_first(header: [u8], comment: [u8]) {
  require header.starts_with("P5"), is_comment(comment)

  spec at = comment_place(header)
  claim first_comment(comment_added(header, comment)) is some((found, after))
    and found == comment
    and after == ['\n'] + header[at..]
}

pub proof fn removing_undoes_adding(header: [u8]) {
  require header_of(header) is not none

  spec at = comment_place(header)
  claim comment_removed(header[..at], ['\n'] + header[at..]) == header
}

// A header's first comment is this whole one, unless there's one before it.
pub proof fn first_comment_of_parts(before: [u8], comment: [u8], after: [u8]) {
  require not ends_in_comment(before), is_comment(comment)
  require after.is_empty() or line_ends.has(after[0])

  claim first_comment(before + comment + after) is some((found, rest))
    and if first_comment(before) is some((earlier, between)) {
      found == earlier and rest == between + comment + after
    } else {
      found == comment and rest == after
    }
}

// Where a header's gap goes on to from `at`.
spec fn gap_end_from(bytes: [u8], at: Int) -> Int {
  require 0 <= at <= bytes.size

  gap_end(bytes, at, ends_in_comment(bytes[..at]))
}

// Whether there's a gap on either side of `at`.
spec fn touches_gap(bytes: [u8], at: Int) -> Bool {
  0 < at < bytes.size and (blanks.has(bytes[at - 1]) or blanks.has(bytes[at]) or bytes[at] == '#')
}

// Whether two headers are the same, apart from the rest of the gap at `at`.
spec fn differ_in_gap(bytes: [u8], other: [u8], at: Int) -> Bool {
  touches_gap(bytes, at)
    and touches_gap(other, at)
    and bytes[..at] == other[..at]
    and bytes[gap_end_from(bytes, at)..] == other[gap_end_from(other, at)..]
}

proof fn a_gap_can_change(bytes: [u8], other: [u8], frame: Frame, changed: Int) {
  require is_header(bytes, frame), differ_in_gap(bytes, other, changed)
  require 2 <= changed < bytes.size - 1

  claim is_header(other, frame)

  if number_at(bytes, 2) is some((_, width_end))
      and number_at(bytes, width_end) is some((_, height_end)) {
    a_number_is_kept(bytes, other, changed, 2)
    a_number_is_kept(bytes, other, changed, width_end)
    a_number_is_kept(bytes, other, changed, height_end)
  }
}

// Whether a field may start at `at`, given that a gap has changed.
spec fn is_between_fields(bytes: [u8], changed: Int, at: Int) -> Bool {
  require 0 <= changed <= bytes.size

  0 < at <= bytes.size
    and digits.has(bytes[at - 1])
    and if at <= changed {
      not ends_in_comment(bytes[..at])
    } else {
      at > gap_end_from(bytes, changed)
    }
}

spec fn moved(bytes: [u8], other: [u8], changed: Int, at: Int) -> Int {
  if at <= changed { at } else { at + other.size - bytes.size }
}

proof fn a_number_is_kept(bytes: [u8], other: [u8], changed: Int, at: Int) {
  require differ_in_gap(bytes, other, changed), is_between_fields(bytes, changed, at)

  claim if number_at(bytes, at) is some((number, end)) {
    is_between_fields(bytes, changed, end)
      and number_at(other, moved(bytes, other, changed, at)) is some((other_number, other_end))
      and other_number == number
      and other_end == moved(bytes, other, changed, end)
  }

  spec start = gap_end(bytes, at, false)
  spec shift = other.size - bytes.size
  if at > changed {
    gap_in_suffix(bytes, other, at, at + shift, false)
  } else {
    gap_in_prefix(bytes, other, at, changed)
    if start < changed { digits_in_prefix(bytes, other, start, changed) }
  }
}

proof fn gap_in_prefix(bytes: [u8], other: [u8], at: Int, size: Int) {
  require 0 <= at <= size <= min(bytes.size, other.size), bytes[..size] == other[..size]
  decreases size - at

  spec end = gap_end_from(bytes, at)
  claim if end < size {
    gap_end_from(other, at) == end and not ends_in_comment(bytes[..end])
  } else {
    gap_end_from(bytes, size) == end and gap_end_from(other, size) == gap_end_from(other, at)
  }

  if at < size { gap_in_prefix(bytes, other, at + 1, size) }
}

proof fn digits_in_prefix(bytes: [u8], other: [u8], start: Int, size: Int) {
  require touches_gap(bytes, size), touches_gap(other, size), bytes[..size] == other[..size]
  require 0 <= start < size, not ends_in_comment(bytes[..start])

  spec end = digits_end(bytes, start)
  claim end <= size and digits_end(other, start) == end and bytes[start..end] == other[start..end]
  claim not ends_in_comment(bytes[..end])
}

proof fn gap_in_suffix(bytes: [u8], other: [u8], at: Int, other_at: Int, in_comment: Bool) {
  require 0 <= at <= bytes.size, 0 <= other_at <= other.size, bytes[at..] == other[other_at..]
  decreases bytes.size - at

  claim gap_end(other, other_at, in_comment) - other_at == gap_end(bytes, at, in_comment) - at

  if at < bytes.size {
    byte = bytes[at]
    is_inside = not line_ends.has(byte) and (in_comment or byte == '#')
    gap_in_suffix(bytes, other, at + 1, other_at + 1, is_inside)
  }
}

proof fn a_comment_is_skipped(bytes: [u8], at: Int, end: Int) {
  require 0 <= at <= end <= bytes.size, every i in at..end { not line_ends.has(bytes[i]) }
  decreases end - at

  claim gap_end(bytes, at, true) == gap_end(bytes, end, true)

  if at < end { a_comment_is_skipped(bytes, at + 1, end) }
}

// A comment is after "P5", and its line ends before the header's last number.
proof fn a_comment_is_in_a_gap(bytes: [u8], frame: Frame, at: Int) {
  require is_header(bytes, frame), 0 <= at < bytes.size, bytes[at] == '#'

  claim 2 <= at and gap_end(bytes, at, true) < bytes.size

  if number_at(bytes, 2) is some((_, width_end))
      and number_at(bytes, width_end) is some((_, height_end)) {
    a_gap_holds_its_comments(bytes, 2, false, at)
    a_gap_holds_its_comments(bytes, width_end, false, at)
    a_gap_holds_its_comments(bytes, height_end, false, at)
  }
}

proof fn a_gap_holds_its_comments(bytes: [u8], at: Int, in_comment: Bool, comment: Int) {
  require 0 <= at <= bytes.size, 0 <= comment < bytes.size, bytes[comment] == '#'
  decreases bytes.size - at

  spec end = gap_end(bytes, at, in_comment)
  claim if at <= comment < end { gap_end(bytes, comment, true) == end }

  if at < comment {
    byte = bytes[at]
    is_inside = not line_ends.has(byte) and (in_comment or byte == '#')
    a_gap_holds_its_comments(bytes, at + 1, is_inside, comment)
  }
}
