// Reads and writes binary PGM (netpbm's P5) with 256 greys.
//
// A file is "P5", its width, its height and 255, with blanks or # comments between them. One more
// blank follows, and then a byte for each pixel.
must not panic

part header_scan, proofs/edited_header, proofs/header_scan, proofs/pgm, proofs/written_header

import ./picture { Frame, Picture, Side }

// The header is kept as it was read, so that unlocking restores the whole file byte for byte.
pub data Pgm { header: List<u8>, picture: Picture }

pub table Damage | message: Str {
  not_pgm        | "it isn't a binary PGM picture (P5)"
  bad_header     | "its PGM header is damaged"
  bad_size       | "its width and height have to be from 1 to 65535"
  not_256_greys  | "its maximum grey has to be 255"
  too_short      | "it has fewer pixels than its header says"
  too_long       | "it has more pixels than its header says"
}

const blanks = ascii_set(" \t\r\n")
const line_ends = ascii_set("\r\n")
const digits = ascii_set("0123456789")

pub fn header(frame: Frame, comment: Str) -> List<u8> {
  require not comment.has('\n'), not comment.has('\r')

  header_with_lines(frame, "# {comment}\n")
}

pub spec fn written_header(frame: Frame, lines: [u8]) -> [u8] {
  "P5\n".bytes + lines + last_lines(frame)
}

pub spec fn last_lines(frame: Frame) -> [u8] {
  decimal(frame.width) + [' '] + decimal(frame.height) + "\n255\n".bytes
}

// Each line has to be a comment, with its line feed.
pub fn header_with_lines(frame: Frame, lines: [u8]) -> List<u8> {
  claim result == written_header(frame, lines)

  concat(["P5\n", lines, "{frame.width} {frame.height}\n255\n"])
}

pub spec fn is_comment(bytes: [u8]) -> Bool {
  bytes.size > 0 and bytes[0] == '#' and every byte in bytes { byte != '\r' and byte != '\n' }
}

// A header's first comment, from its # up to the end of its line, and what follows it.
pub spec fn first_comment(bytes: [u8]) -> ([u8], [u8])? {
  opaque

  claim if result is some((comment, after)) { is_comment(comment) and after.size < bytes.size }

  rest = bytes[(try bytes.find_where(byte => byte == '#'))..]
  size = rest.find_where(byte => byte == '\r' or byte == '\n') else rest.size
  (rest[..size], rest[size..])
}

pub fn cut_comment(bytes: [u8]) -> ([u8], [u8])? {
  claim result == first_comment(bytes)

  rest = bytes[(try bytes.find('#'))..]
  size = rest.find_in(line_ends) else rest.size
  (rest[..size], rest[size..])
}

// Whether these first bytes of a header stop inside a comment.
pub spec fn ends_in_comment(bytes: [u8]) -> Bool {
  bytes.find_last_where(byte => byte is '#' | '\r' | '\n') is some(at) and bytes[at] == '#'
}

// A new comment goes after "P5" and its blanks, since some readers need a blank there.
pub spec fn comment_place(header: [u8]) -> Int { header.skip(min(2, header.size), blanks) }

pub spec fn comment_added(header: [u8], comment: [u8]) -> [u8] {
  at = comment_place(header)
  header[..at] + comment + ['\n'] + header[at..]
}

pub fn with_comment(header: [u8], comment: [u8]) -> List<u8> {
  require header.size >= 2
  claim result == comment_added(header, comment)

  at = header.skip(2, blanks)
  concat([header[..at], comment, "\n", header[at..]])
}

// Joins what was on either side of a comment. The end of its line goes too, unless that would leave
// two fields with no gap between them.
pub spec fn comment_removed(before: [u8], after: [u8]) -> [u8] {
  has_gap = after.get(1) == '#' or (before.size > 0 and blanks.has(before[before.size - 1]))
  before + if after.size >= 2 and has_gap { after[1..] } else { after }
}

pub fn without_comment(before: [u8], after: [u8]) -> List<u8> {
  claim result == comment_removed(before, after)

  [_, next, ..] = after else return concat([before, after])
  has_gap = next == '#' or (before.last() is some(last) and blanks.has(last))
  concat([before, if has_gap { after[1..] } else { after }])
}

// The picture's size and where its pixels start, if these bytes begin with a whole header.
pub spec fn header_of(bytes: [u8]) -> (Frame, Int)? {
  opaque

  claim if result is some((_, size)) { 0 < size <= bytes.size }

  if not bytes.starts_with("P5") { return none }
  (width, width_end) = try number_at(bytes, 2)
  (height, height_end) = try number_at(bytes, width_end)
  (white, white_end) = try number_at(bytes, height_end)
  if white != 255 or white_end == bytes.size or not blanks.has(bytes[white_end]) { return none }
  if not (1 <= width <= picture.max_side and 1 <= height <= picture.max_side) { return none }
  (Frame { width, height }, white_end + 1)
}

// The number that follows a gap, and where it ends.
spec fn number_at(bytes: [u8], at: Int) -> (Int, Int)? {
  require 0 <= at <= bytes.size
  claim if result is some((_, end)) { at < end <= bytes.size }

  start = gap_end(bytes, at, false)
  end = digits_end(bytes, start)
  if start == at or end == start { return none }
  (try parsed_int(bytes[start..end]), end)
}

// Where a gap and the digits after it end, even if either is empty.
spec fn field_end(bytes: [u8], at: Int) -> Int {
  require 0 <= at <= bytes.size
  claim at <= result <= bytes.size

  digits_end(bytes, gap_end(bytes, at, false))
}

spec fn gap_end(bytes: [u8], at: Int, in_comment: Bool) -> Int {
  require 0 <= at <= bytes.size
  decreases bytes.size - at
  claim at <= result <= bytes.size

  byte = bytes.get(at) else return at
  if byte == '\n' or byte == '\r' { return gap_end(bytes, at + 1, false) }
  if in_comment or byte == '#' { return gap_end(bytes, at + 1, true) }
  if blanks.has(byte) { gap_end(bytes, at + 1, false) } else { at }
}

spec fn digits_end(bytes: [u8], at: Int) -> Int {
  require 0 <= at <= bytes.size
  decreases bytes.size - at
  claim at <= result <= bytes.size and every i in at..result { digits.has(bytes[i]) }
  claim result == bytes.size or not digits.has(bytes[result])

  if at < bytes.size and digits.has(bytes[at]) { digits_end(bytes, at + 1) } else { at }
}

// Whether these bytes are a whole header and no more.
pub spec fn is_header(bytes: [u8], frame: Frame) -> Bool {
  header_of(bytes) is some((found, size)) and found == frame and size == bytes.size
}

// Whether a file's bytes are a picture's header and its pixels, with nothing after them.
pub spec fn is_file(bytes: [u8], header: [u8], frame: Frame, pixels: [u8]) -> Bool {
  bytes == header + pixels
    and pixels.size == frame.area()
    and header_of(bytes) is some((found, size))
    and found == frame
    and size == header.size
}

pub spec fn is_picture(bytes: [u8]) -> Bool {
  header_of(bytes) is some((frame, size)) and size + frame.area() == bytes.size
}

pub spec fn Pgm.is_read_from(self, bytes: [u8]) -> Bool {
  is_file(bytes, @header, @picture.frame, @picture.pixels)
}

// Passes on the file's bytes, without making another copy of the pixels.
pub fn Pgm.write<E>(self, add: fn([u8]) fails E) {
  add(@header)
  add(@picture.pixels)
}

// Takes the file's bytes, so that the pixels can stay in the same memory.
pub fn decode(take bytes: List<u8>) -> Pgm fails Damage {
  claim if succeeds { result.header + result.picture.pixels == old bytes }
  claim if succeeds { result.is_read_from(old bytes) }
  claim succeeds == is_picture(old bytes)

  (frame, header_size) = locate_pixels(bytes, bytes.size)
  kept = copy bytes[..header_size]
  bytes.remove_range(0, header_size)
  Pgm { header: kept, picture: Picture { frame, pixels: bytes } }
}

// Returns the picture's size, and where its pixels start. The file's first bytes are enough, as
// long as they hold its whole header.
pub fn locate_pixels(start: [u8], file_size: Size) -> (Frame, Size) fails Damage {
  claim if succeeds {
    result.1 <= start.size and result.1 + result.0.area() == file_size
  }

  claim if header_of(start) is some((frame, size)) and size + frame.area() == file_size {
    succeeds and result.0 == frame and result.1 == size
  } else {
    fails
  }

  (frame, header_size) = read_header(start)
  if file_size - header_size < frame.area() { fail :too_short }
  if file_size - header_size > frame.area() { fail :too_long }
  (frame, header_size)
}

// Whether a file's first bytes stop before a header that they begin could be judged.
pub fn ends_in_header(start: [u8]) -> Bool {
  claim result
    == (start.starts_with("P5")
      and field_end(start, field_end(start, field_end(start, 2))) == start.size)

  if not start.starts_with("P5") { return false }
  width_end = skip_field(start, 2)
  height_end = skip_field(start, width_end)
  skip_field(start, height_end) == start.size
}

fn skip_field(bytes: [u8], at: Size) -> Size {
  require at <= bytes.size
  claim result == field_end(bytes, at)

  bytes.skip(skip_gap(bytes, at), digits)
}

fn read_header(bytes: [u8]) -> (Frame, Size) fails Damage {
  claim if header_of(bytes) is some((frame, size)) {
    succeeds and result.0 == frame and result.1 == size
  } else {
    fails
  }

  if not bytes.starts_with("P5") { fail :not_pgm }
  (width, width_end) = read_digits(bytes, 2)
  (height, height_end) = read_digits(bytes, width_end)
  (white, white_end) = read_digits(bytes, height_end)
  if white_end == bytes.size or not blanks.has(bytes[white_end]) { fail :bad_header }

  frame = Frame { width: parse_side(width), height: parse_side(height) }
  if white.to_int() != 255 { fail :not_256_greys }
  (frame, white_end + 1)
}

fn parse_side(text: [u8]) -> Side fails Damage {
  Side.of(text.to_int() else fail :bad_size) else fail :bad_size
}

// Reads a gap and the digits after it. Returns the digits, and where they end.
fn read_digits(bytes: [u8], at: Size) -> ([u8], Size) fails Damage {
  require at <= bytes.size
  claim if number_at(bytes, at) is some((number, end)) {
    succeeds and parsed_int(result.0) == number and result.1 == end
  } else {
    fails
  }

  start = skip_gap(bytes, at)
  end = bytes.skip(start, digits)
  if start == at or end == start { fail :bad_header }
  (bytes[start..end], end)
}

// Returns where a run of blanks and comments ends.
fn skip_gap(bytes: [u8], start: Size) -> Size {
  require start <= bytes.size
  claim result == gap_end(bytes, start, false)

  var at = start, in_comment = false
  while at < bytes.size {
    byte = bytes[at]
    if byte == '#' { in_comment = true }
    if byte == '\n' or byte == '\r' { in_comment = false }
    if not in_comment and not blanks.has(byte) { break }
    at += 1
  }

  at
}
