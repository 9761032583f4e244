// Tells a solver which rings are still wrong.
//
// A picture's *marks* are a checksum of each ring's pixels. Like the seal, they're in its header.
import ./drawing { Drawing, batch_count, draw_batch }
import ./picture { Coordinate, Frame, Picture }
import ./rings { Band, Ring, ring_count }
import ./seal { Checksum }

const label = "ringsafe rings"

// A space and a checksum.
const mark_size = 1 + seal.checksum_digits

const whole_size = label.size + ring_count * mark_size

// A picture's marks, as a header holds them.
pub fn of(picture: Picture) -> Text {
  var text = "{label}"
  for checksum in checksums_of(picture) { text.add(mark_of(checksum)) }
  text
}

// The rings that don't match their marks, from the centre outwards. It's none if the header has no
// marks, and then nothing is drawn.
pub fn wrong_rings<D: Drawing>(saved_header: [u8], picture: D) -> List<Ring>? {
  start = try find(saved_header)
  var wrong = List<Ring>()
  for ring, checksum in checksums_of(picture) {
    if not saved_header[mark_start(start, ring)..].starts_with(mark_of(checksum)) {
      wrong.push(ring)
    }
  }

  wrong
}

// Returns where the first whole set of marks starts.
pub fn find(saved_header: [u8]) -> Size? {
  var from = 0
  loop {
    start = from + (try saved_header[from..].find_bytes(label))
    if has_every_mark(saved_header, start) { return start }
    from = start + 1
  }
}

fn has_every_mark(bytes: [u8], start: Size) -> Bool {
  if start + whole_size > bytes.size { return false }
  for ring in 0..ring_count {
    at = mark_start(start, ring)
    if bytes[at] != ' ' or bytes.skip(at + 1, seal.hex_digits) < at + mark_size { return false }
  }

  true
}

// Where a ring's mark is, if the label is at `start`.
fn mark_start(start: Size, ring: Ring) -> Int { start + label.size + ring * mark_size }

fn mark_of(checksum: Checksum) -> Text { " {checksum.digits()}" }

fn checksums_of<D: Drawing>(picture: D) -> [Checksum; ring_count] {
  frame = picture.frame()
  var checksums = [Checksum {}; ring_count], drawn = List<u8>()
  for number in 0..batch_count(frame) {
    draw_batch(picture, number, edit drawn)
    for ring in 0..ring_count {
      add_ring(edit checksums[ring], frame, ring, number * drawing.batch_height, drawn)
    }
  }

  checksums
}

// Adds a ring's share of some rows, which go from `top` down.
fn add_ring(edit checksum: Checksum, frame: Frame, ring: Ring, top: Coordinate, rows: [u8]) {
  proved require frame.has_rows(top, rows.size)

  band = Band(frame, ring)
  for y in top..top + rows.size / frame.width {
    row = rows[(y - top) * frame.width..]
    (left, right) = band.runs(y)
    checksum.add(row[left.start..left.end])
    checksum.add(row[right.start..right.end])
  }
}
