part of pgm

// The header that a scan will find if it goes on from `at`.
pub spec fn HeaderScan.outcome(self, bytes: [u8], at: Int) -> (Frame, Int)? {
  opaque

  if not 0 <= at <= bytes.size { return none }
  next = match @place {
    :start if bytes[at..].starts_with("P5") => number_at(bytes, at + 2)
    :letter_p if bytes[at..].starts_with("5") => number_at(bytes, at + 1)
    :start | :letter_p => none
    :digit_5 => number_at(bytes, at)
    :gap | :comment => number_from(bytes, gap_end(bytes, at, @place == :comment))
    :number(so_far) => some(rest_of_number(bytes, at, so_far))
  }

  match @field {
    :width => header_from_width(bytes, next)
    :height(width) => header_from_height(bytes, width, next)
    :white(frame) => header_from_white(bytes, frame, next)
  }
}

// Each of these three takes a number and where it ends.
spec fn header_from_width(bytes: [u8], next: (Int, Int)?) -> (Frame, Int)? {
  (width, end) = try next
  if not (1 <= width <= picture.max_side and 0 <= end <= bytes.size) { return none }
  header_from_height(bytes, width, number_at(bytes, end))
}

spec fn header_from_height(bytes: [u8], width: Side, next: (Int, Int)?) -> (Frame, Int)? {
  (height, end) = try next
  if not (1 <= height <= picture.max_side and 0 <= end <= bytes.size) { return none }
  header_from_white(bytes, Frame { width, height }, number_at(bytes, end))
}

spec fn header_from_white(bytes: [u8], frame: Frame, next: (Int, Int)?) -> (Frame, Int)? {
  (white, end) = try next
  if white != 255 or not blanks.has(try bytes.get(end)) { return none }
  (frame, end + 1)
}

spec fn number_from(bytes: [u8], start: Int) -> (Int, Int)? {
  if not digits.has(try bytes.get(start)) { return none }
  rest_of_number(bytes, start, 0)
}

spec fn rest_of_number(bytes: [u8], at: Int, so_far: Int) -> (Int, Int) {
  require 0 <= at <= bytes.size, so_far >= 0
  decreases bytes.size - at
  claim result.0 >= so_far and result.1 == digits_end(bytes, at)

  if at == bytes.size or not digits.has(bytes[at]) { return (so_far, at) }
  rest_of_number(bytes, at + 1, 10 * so_far + Int(bytes[at]) - Int('0'))
}

pub proof fn a_scan_finds_the_header(bytes: [u8]) {
  claim HeaderScan().outcome(bytes, 0) == header_of(bytes)
}

pub proof fn a_scan_needs_more_bytes(scan: HeaderScan, bytes: [u8]) {
  claim scan.outcome(bytes, bytes.size) is none
}

// A number can be read a digit at a time.
proof fn number_follows_gap(bytes: [u8], at: Int) {
  require 0 <= at <= bytes.size

  spec start = gap_end(bytes, at, false)
  claim number_at(bytes, at) == if start == at { none } else { number_from(bytes, start) }

  digits_add_up(bytes, start, start)
}

proof fn digits_add_up(bytes: [u8], start: Int, at: Int) {
  require 0 <= start <= at <= bytes.size
  decreases bytes.size - at

  claim rest_of_number(bytes, at, value_of_digits(bytes[start..at], 10)).0
    == value_of_digits(bytes[start..digits_end(bytes, at)], 10)

  if at < digits_end(bytes, at) { digits_add_up(bytes, start, at + 1) }
}
