// Shows a picture in a terminal, with a line below it that names the rings across its middle.
import colors { ColorSupport }
import ./picture { Coordinate, Frame, Picture, Point, Side }
import ./rings { Band }

// From dark to light, for a terminal with a dark background.
const shades = " .:-=+*#%@"

// A picture is read this many bytes at a time, or else a row, which keeps it in the cache.
const piece_size = 64 * 1024

// Shows the dots that a picture of this frame was shrunk to. A character is one dot wide and two
// dots high.
pub fn write<E>(frame: Frame, dots: Picture, palette: ColorSupport, add: fn([u8]) fails E) {
  Frame { width, height } = dots.frame
  for y in 0..height by 2 {
    var line = ""
    for x in 0..width {
      upper = dots.pixels[dots.frame.index(Point { x, y })]
      lower = dots.pixels[dots.frame.index(Point { x, y: min(y + 1, height - 1) })]
      add_character(edit line, upper, lower, palette)
    }

    if palette is :true_color | :ansi256 { line.add("\u{1b}[0m") }
    add("{line}\n")
  }

  add("{ring_letters(frame, width)}\n")
}

// Shrinks a frame until its longer side has at most `size` dots.
pub fn fit(frame: Frame, size: Side) -> Frame {
  claim result.width <= frame.width and result.height <= frame.height

  longer = max(frame.width, frame.height)
  if longer <= size { return frame }
  Frame {
    width: (frame.width * size).ceil_div(longer),
    height: (frame.height * size).ceil_div(longer),
  }
}

pub fn shrunk(picture: Picture, size: Side) -> Picture {
  dots = fit(picture.frame, size)
  pixels = shrink_rows(picture.frame, dots, 0, dots.height, (at, edit piece) => {
    piece.copy_from(picture.pixels[at..at + piece.size])
  })

  Picture { frame: dots, pixels }
}

// Returns the rows first..end of the dots. Each has the mean grey of the pixels that it stands for.
// `read` fills a buffer with the pixels from an index on.
pub inline fn shrink_rows<E>(
  frame: Frame,
  dots: Frame,
  first: Size,
  end: Size,
  read: fn(Size, edit [u8]) fails E,
) -> List<u8> fails E {
  require first <= end <= dots.height <= frame.height and dots.width <= frame.width
  claim if succeeds { result.size == (end - first) * dots.width }

  width = frame.width
  last_row = end * frame.height / dots.height
  piece_rows = min(max(piece_size / width, 1), frame.height)
  var piece = List.filled(piece_rows * width, u8(0)), next_in_piece = piece_rows
  var totals = List.filled(width, u32(0)), greys = List<u8>()
  for dot_y in first..end {
    (top, bottom) = share(dot_y, dots.height, frame.height)
    totals.fill(0)
    for row in top..bottom {
      invariant totals.size == width and totals.all(total => total <= 255 * (row - top))

      if next_in_piece == piece_rows {
        read(row * width, edit piece[..min(piece_rows, last_row - row) * width])
        next_in_piece = 0
      }

      add_row(edit totals, piece.chunk(next_in_piece, width))
      next_in_piece += 1
    }

    add_means(edit greys, totals, bottom - top, dots.width)
  }

  greys
}

simd fn add_row(edit totals: [u32], row: [u8]) {
  require totals.size == row.size
  proved require totals.all(total => total < 1 << 24)
  claim every x in 0..row.size { totals[x] == (old totals)[x] + row[x] }

  for x, edit total in totals { total += row[x] }
}

// Adds a row of dots, given each column's total over so many rows.
fn add_means(edit greys: List<u8>, totals: [u32], rows: Side, dots: Side) {
  require dots <= totals.size <= picture.max_side
  proved require totals.all(total => total <= 255 * rows)
  claim greys.size == old greys.size + dots

  for dot in 0..dots {
    (left, right) = share(dot, dots, totals.size)
    greys.push(u8(totals[left..right].sum(total => Int(total)) / (rows * (right - left))))
  }
}

// Along one side, where a dot's pixels start and end.
fn share(dot: Coordinate, dots: Side, pixels: Side) -> (Size, Size) {
  proved require dot < dots <= pixels
  claim result.0 < result.1 <= pixels

  (dot * pixels / dots, (dot + 1) * pixels / dots)
}

fn add_character(edit line: Text, upper: u8, lower: u8, palette: ColorSupport) {
  match palette {
    :true_color => line.add("\u{1b}[38;2;{upper};{upper};{upper};48;2;{lower};{lower};{lower}m▀")
    :ansi256 => line.add("\u{1b}[38;5;{ansi_grey(upper)};48;5;{ansi_grey(lower)}m▀")
    :ansi16 | :no_color | :plain => {
      line.push_char(Char(shades[(Int(upper) + lower) * shades.size / 512]))
    }
  }
}

// The last 24 of the 256 colors are greys.
fn ansi_grey(grey: u8) -> Int { 232 + Int(grey) * 24 / 256 }

fn ring_letters(frame: Frame, columns: Side) -> Text {
  var letters = ""
  for column in 0..columns {
    point = Point { x: (2 * column + 1) * frame.width / (2 * columns), y: frame.centre().y }
    for ring in 0..rings.ring_count {
      if Band.new(frame, ring).has(point) { letters.push_char(rings.letter(ring)) }
    }
  }

  letters
}
