part of pgm

// Whether every line is a comment, and ends in a line feed.
pub spec fn are_comment_lines(lines: [u8]) -> Bool {
  every at in 0..lines.size {
    lines[at] != '\r'
      and (lines[at] == '#' or (at > 0 and lines[at - 1] != '\n'))
      and (lines[at] == '\n' or at < lines.size - 1)
  }
}

pub proof fn a_written_header_reads_back(frame: Frame, lines: [u8], pixels: [u8]) {
  require are_comment_lines(lines)

  spec written = written_header(frame, lines)
  claim header_of(written + pixels) is some((found, size))
    and found == frame
    and size == written.size

  spec bytes = written + pixels
  spec width_start = 3 + lines.size
  spec width_end = width_start + decimal(frame.width).size
  spec height_end = width_end + 1 + decimal(frame.height).size
  lines_are_a_gap(bytes, lines, 0)
  a_number_reads_back(bytes, 2, width_start, frame.width)
  a_number_reads_back(bytes, width_end, width_end + 1, frame.height)
  a_number_reads_back(bytes, height_end, height_end + 1, 255)
}

proof fn lines_are_a_gap(bytes: [u8], lines: [u8], at: Int) {
  require are_comment_lines(lines), appears_at(bytes, lines, 3), 0 <= at <= lines.size
  require 3 + lines.size < bytes.size, digits.has(bytes[3 + lines.size])
  decreases lines.size - at

  claim gap_end(bytes, 3 + at, at > 0 and lines[at - 1] != '\n') == 3 + lines.size

  if at < lines.size { lines_are_a_gap(bytes, lines, at + 1) }
}

proof fn a_number_reads_back(bytes: [u8], at: Int, start: Int, number: Side) {
  spec end = start + decimal(number).size

  require 0 <= at < start, end < bytes.size, gap_end(bytes, at, false) == start
  require appears_at(bytes, decimal(number), start), not digits.has(bytes[end])

  claim number_at(bytes, at) is some((found, found_end)) and found == number and found_end == end

  number_reads_back_at(bytes, start, number)
}

pub proof fn a_comment_ends_with_its_line(comment: [u8], rest: [u8]) {
  require is_comment(comment)

  claim first_comment(comment + ['\n'] + rest) is some((found, after))
    and found == comment
    and after == ['\n'] + rest
}
