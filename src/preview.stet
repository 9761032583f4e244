// Shows a picture in a terminal, with a line below it that names the rings across its middle.
import colors { ColorSupport }
import ./picture { Coordinate, Frame, Picture, Point, Side }
import ./rings { Band }

// From dark to light, for a terminal with a dark background.
const shades = " .:-=+*#%@"

// Shrinks the picture until its longer side has at most `size` dots. A character is one dot wide
// and two dots high.
pub fn write<E>(picture: Picture, size: Side, palette: ColorSupport, add: fn([u8]) fails E) {
  dots = fit(picture.frame, size)
  for y in 0..dots.height by 2 {
    var line = ""
    for x in 0..dots.width {
      upper = average(picture, dots, Point { x, y })
      lower = if y + 1 < dots.height {
        average(picture, dots, Point { x, y: y + 1 })
      } else {
        upper
      }

      add_character(edit line, upper, lower, palette)
    }

    if palette is :true_color | :ansi256 { line.add("\u{1b}[0m") }
    add("{line}\n")
  }

  add("{ring_letters(picture.frame, dots.width)}\n")
}

fn fit(frame: Frame, size: Side) -> Frame {
  longer = max(frame.width, frame.height)
  if longer <= size { return frame }
  Frame {
    width: (frame.width * size).ceil_div(longer),
    height: (frame.height * size).ceil_div(longer),
  }
}

// The mean grey of the pixels that one dot stands for.
fn average(picture: Picture, dots: Frame, dot: Point) -> u8 {
  proved require dots.has(dot)
  proved require dots.width <= picture.frame.width and dots.height <= picture.frame.height

  width = picture.frame.width
  (left, right) = share(dot.x, dots.width, width)
  (top, bottom) = share(dot.y, dots.height, picture.frame.height)
  var total = 0, count = 0
  for row in top..bottom {
    invariant 0 <= total <= 255 * count and row - top <= count <= (row - top) * width

    greys = picture.pixels[row * width + left..row * width + right]
    total += greys.sum(grey => Int(grey))
    count += greys.size
  }

  u8(total / count)
}

// Along one side, where a dot's pixels start and end.
fn share(dot: Coordinate, dots: Side, pixels: Side) -> (Size, Size) {
  proved require dot < dots <= pixels
  claim result.0 < result.1 <= pixels

  (dot * pixels / dots, (dot + 1) * pixels / dots)
}

fn add_character(edit line: Text, upper: u8, lower: u8, palette: ColorSupport) {
  match palette {
    :true_color => line.add("\u{1b}[38;2;{upper};{upper};{upper};48;2;{lower};{lower};{lower}m▀")
    :ansi256 => line.add("\u{1b}[38;5;{ansi_grey(upper)};48;5;{ansi_grey(lower)}m▀")
    :ansi16 | :no_color | :plain => {
      line.push_char(Char(shades[(Int(upper) + lower) * shades.size / 512]))
    }
  }
}

// The last 24 of the 256 colors are greys.
fn ansi_grey(grey: u8) -> Int { 232 + Int(grey) * 24 / 256 }

fn ring_letters(frame: Frame, columns: Side) -> Text {
  var letters = ""
  for column in 0..columns {
    point = Point { x: (2 * column + 1) * frame.width / (2 * columns), y: frame.centre().y }
    for ring in 0..rings.ring_count {
      if Band.new(frame, ring).has(point) { letters.push_char(rings.letter(ring)) }
    }
  }

  letters
}
