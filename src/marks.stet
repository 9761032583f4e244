// Tells a solver which rings are still wrong.
//
// A picture's *marks* are a checksum of each ring's pixels. Like the seal, they're in its header.
part proofs/marks

import ./drawing { Drawing, batch_count, batch_start, draw_batch, draws_only }
import ./pgm
import ./picture { Coordinate, Frame, Picture, Point, index_is_unique }
import ./rings { Band, Ring, Run, is_in_ring, ring_count }
import ./seal { Checksum }

const label = "ringsafe rings"

// A space and a checksum.
const mark_size = 1 + seal.checksum_digits

const whole_size = label.size + ring_count * mark_size

// A ring's share of a picture's first pixels, in the file's order.
pub spec fn ring_pixels(frame: Frame, ring: Ring, pixels: [u8]) -> [u8] {
  last = pixels.last() else return []
  earlier = ring_pixels(frame, ring, pixels[..pixels.size - 1])
  if is_in_ring(frame, ring, frame.point(pixels.size - 1)) { earlier + [last] } else { earlier }
}

pub spec fn ring_checksum(frame: Frame, ring: Ring, pixels: [u8]) -> Checksum {
  opaque

  claim if pixels.is_empty() { result == Checksum {} }

  seal.checksum_of(ring_pixels(frame, ring, pixels))
}

// Where the first whole set of marks starts.
pub spec fn first_set(bytes: [u8]) -> Int? {
  opaque

  claim if result is some(start) {
    is_whole_at(bytes, start) and every at in 0..start { not is_whole_at(bytes, at) }
  } else {
    every at in 0..bytes.size { not is_whole_at(bytes, at) }
  }

  range_list(0, bytes.size).find_where(at => is_whole_at(bytes, at))
}

spec fn is_whole_at(bytes: [u8], start: Int) -> Bool {
  appears_at(bytes, label, start)
    and start + whole_size <= bytes.size
    and every ring in 0..ring_count { is_mark_at(bytes, start + label.size + ring * mark_size) }
}

spec fn is_mark_at(bytes: [u8], at: Int) -> Bool {
  0 <= at <= bytes.size - mark_size
    and bytes[at] == ' '
    and every i in at + 1..at + mark_size { seal.hex_digits.has(bytes[i]) }
}

// Whether a header has marks, and this ring of these pixels doesn't match its own.
pub spec fn is_wrong(saved_header: [u8], frame: Frame, pixels: [u8], ring: Ring) -> Bool {
  opaque

  start = first_set(saved_header) else return false
  mark = mark_of(ring_checksum(frame, ring, pixels))
  not appears_at(saved_header, mark, start + label.size + ring * mark_size)
}

// Whether these are just the wrong rings, each once and in order, or none for want of marks.
pub spec fn are_the_wrong_rings(
  named: List<Ring>?,
  saved_header: [u8],
  frame: Frame,
  pixels: [u8],
) -> Bool {
  opaque

  list = named else return first_set(saved_header) is none
  first_set(saved_header) is not none
    and (every i in 1..list.size { list[i - 1] < list[i] })
    and every ring in 0..ring_count {
      list.has(ring) == is_wrong(saved_header, frame, pixels, ring)
    }
}

// Whether these are the rings that follow the verdict on a whole file. `unlock` and `check` are
// both proved to go by this.
pub spec fn are_named_for(named: List<Ring>?, bytes: [u8]) -> Bool {
  (frame, size) = pgm.header_of(bytes) else return false
  if seal.verdict_on(bytes) != :still_locked { return named is none }
  are_the_wrong_rings(named, bytes[..size], frame, bytes[size..])
}

// The label, and the marks of a picture's first rings.
pub spec fn spelled(frame: Frame, pixels: [u8], count: Int) -> [u8] {
  if not 0 < count <= ring_count { return label.bytes }
  spelled(frame, pixels, count - 1) + mark_of(ring_checksum(frame, count - 1, pixels)).bytes
}

// A picture's marks, as a header holds them.
pub fn of(picture: Picture) -> Text {
  claim result.bytes == spelled(picture.frame, picture.pixels, ring_count)

  var text = "{label}"
  for checksum in checksums_of(picture) { text.add(mark_of(checksum)) }
  text
}

// The rings that don't match their marks, from the centre outwards. It's none if the header has no
// marks, and then nothing is drawn.
pub fn wrong_rings<D: Drawing>(saved_header: [u8], picture: D) -> List<Ring>? {
  claim every pixels: List<u8> {
    if draws_only(picture, pixels) {
      are_the_wrong_rings(result, saved_header, picture.frame(), pixels)
    }
  }

  start = try find(saved_header)
  var wrong = List<Ring>()
  for ring, checksum in checksums_of(picture) {
    if not saved_header[mark_start(start, ring)..].starts_with(mark_of(checksum)) {
      wrong.push(ring)
    }
  }

  wrong
}

// Returns where the first whole set of marks starts.
pub fn find(saved_header: [u8]) -> Size? {
  claim result == first_set(saved_header)

  var from = 0
  loop {
    invariant every at in 0..from { not is_whole_at(saved_header, at) }

    start = from + (try saved_header[from..].find_bytes(label))
    if has_every_mark(saved_header, start) { return start }
    from = start + 1
  }
}

fn has_every_mark(bytes: [u8], start: Size) -> Bool {
  claim if appears_at(bytes, label, start) { result == is_whole_at(bytes, start) }

  if start + whole_size > bytes.size { return false }
  for ring in 0..ring_count {
    at = mark_start(start, ring)
    if bytes[at] != ' ' or bytes.skip(at + 1, seal.hex_digits) < at + mark_size { return false }
  }

  true
}

// Where a ring's mark is, if the label is at `start`.
fn mark_start(start: Size, ring: Ring) -> Int { start + label.size + ring * mark_size }

fn mark_of(checksum: Checksum) -> Text { " {checksum.digits()}" }

fn checksums_of<D: Drawing>(picture: D) -> [Checksum; ring_count] {
  claim every pixels: List<u8> {
    if draws_only(picture, pixels) { are_checksums(result, picture.frame(), pixels) }
  }

  frame = picture.frame()
  var checksums = [Checksum {}; ring_count], drawn = List<u8>()
  for number in 0..batch_count(frame) {
    invariant every pixels: List<u8> {
      if draws_only(picture, pixels) {
        are_checksums(checksums, frame, pixels[..batch_start(frame, number)])
      }
    }

    draw_batch(picture, number, edit drawn)
    add_rows(edit checksums, frame, number * drawing.batch_height, drawn)
  }

  checksums
}

// Adds each ring's share of some rows, which go from `top` down.
fn add_rows(edit checksums: [Checksum; ring_count], frame: Frame, top: Coordinate, rows: [u8]) {
  proved require frame.has_rows(top, rows.size)
  claim every above: List<u8> {
    if above.size == top * frame.width and are_checksums(old checksums, frame, above) {
      are_checksums(checksums, frame, above + rows)
    }
  }

  for ring in 0..ring_count { add_ring(edit checksums[ring], frame, ring, top, rows) }
}

fn add_ring(edit checksum: Checksum, frame: Frame, ring: Ring, top: Coordinate, rows: [u8]) {
  proved require frame.has_rows(top, rows.size)
  claim every above: List<u8> {
    if above.size == top * frame.width and old checksum == ring_checksum(frame, ring, above) {
      checksum == ring_checksum(frame, ring, above + rows)
    }
  }

  band = Band(frame, ring)
  for y in top..top + rows.size / frame.width {
    start = (y - top) * frame.width
    row = rows[start..start + frame.width]
    (left, right) = band.runs(y)
    prove every above: List<u8> {
      if above.size == top * frame.width {
        ring_checksum(frame, ring, above + rows[..start + frame.width])
          == ring_checksum(frame, ring, above + rows[..start])
            .after(row[left.start..left.end])
            .after(row[right.start..right.end])
      }
    } by {
      if above.size == top * frame.width {
        a_row_adds_its_runs(frame, ring, y, above + rows[..start], row, left, right)
      }
    }

    checksum.add(row[left.start..left.end])
    checksum.add(row[right.start..right.end])
  }
}
