part of pgm

// A header reads the same whatever follows it. So no pixel can be mistaken for a part of it.
pub proof fn header_ignores_the_rest(bytes: [u8], other: [u8]) {
  claim if header_of(bytes) is some((frame, size)) and other.starts_with(bytes[..size]) {
    header_of(other) is some((other_frame, other_size))
      and other_frame == frame
      and other_size == size
  }

  if header_of(bytes) is some((_, size)) and other.starts_with(bytes[..size]) {
    if number_at(bytes, 2) is some((_, width_end))
        and number_at(bytes, width_end) is some((_, height_end)) {
      number_ignores_the_rest(bytes, other, 2, size)
      number_ignores_the_rest(bytes, other, width_end, size)
      number_ignores_the_rest(bytes, other, height_end, size)
    }
  }
}

proof fn number_ignores_the_rest(bytes: [u8], other: [u8], at: Int, size: Int) {
  require 0 <= at <= size <= min(bytes.size, other.size), bytes[..size] == other[..size]
  require number_at(bytes, at) is some((_, end)) and end < size

  claim number_at(other, at) == number_at(bytes, at)

  gap_ignores_the_rest(bytes, other, at, false, size)
}

proof fn gap_ignores_the_rest(bytes: [u8], other: [u8], at: Int, in_comment: Bool, size: Int) {
  require 0 <= at <= size <= min(bytes.size, other.size), bytes[..size] == other[..size]
  require gap_end(bytes, at, in_comment) < size
  decreases size - at

  claim gap_end(other, at, in_comment) == gap_end(bytes, at, in_comment)

  if at < gap_end(bytes, at, in_comment) {
    byte = bytes[at]
    gap_ignores_the_rest(
      bytes,
      other,
      at + 1,
      byte != '\n' and byte != '\r' and (in_comment or byte == '#'),
      size,
    )
  }
}

// A picture's first bytes either have its whole header, or can be seen to end in it.
pub proof fn start_is_enough(bytes: [u8], start: [u8]) {
  claim if header_of(bytes) is some((frame, size))
      and bytes.starts_with(start)
      and start.size >= 2
      and not ends_in_header(start) {
    header_of(start) is some((start_frame, start_size))
      and start_frame == frame
      and start_size == size
  }

  if header_of(bytes) is not none and bytes.starts_with(start) and start.size >= 2 {
    width_end = field_end(bytes, 2)
    height_end = field_end(bytes, width_end)
    field_is_cut(bytes, start, 2)
    field_is_cut(bytes, start, width_end)
    field_is_cut(bytes, start, height_end)
    header_ignores_the_rest(bytes, start)
  }
}

proof fn field_is_cut(bytes: [u8], start: [u8], at: Int) {
  require 0 <= at <= bytes.size, start.size <= bytes.size, bytes[..start.size] == start

  claim field_end(start, min(at, start.size)) == min(field_end(bytes, at), start.size)

  if at <= start.size { gap_is_cut(bytes, start, at, false) }
}

proof fn gap_is_cut(bytes: [u8], start: [u8], at: Int, in_comment: Bool) {
  require 0 <= at <= start.size <= bytes.size, bytes[..start.size] == start
  decreases start.size - at

  claim gap_end(start, at, in_comment) == min(gap_end(bytes, at, in_comment), start.size)

  if at < start.size {
    byte = bytes[at]
    gap_is_cut(bytes, start, at + 1, byte != '\n' and byte != '\r' and (in_comment or byte == '#'))
  }
}
