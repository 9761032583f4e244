// Shows a picture in a terminal, with a line below it that names the rings across its middle.
import colors { ColorSupport }
import ./picture { Frame, Picture, Point, Side }
import ./rings { Band }

// From dark to light, for a terminal with a dark background.
const shades = " .:-=+*#%@"

// Shrinks the picture until its longer side has at most `size` dots. A character is one dot wide
// and two dots high.
pub fn write<E>(picture: Picture, size: Side, palette: ColorSupport, add: fn([u8]) fails E) {
  dots = fit(picture.frame, size)
  for y in 0..dots.height by 2 {
    var line = ""
    for x in 0..dots.width {
      upper = average(picture, dots, x, y)
      lower = if y + 1 < dots.height { average(picture, dots, x, y + 1) } else { upper }
      add_character(edit line, upper, lower, palette)
    }

    if palette is :true_color | :ansi256 { line.add("\u{1b}[0m") }
    add("{line}\n")
  }

  add("{ring_letters(picture.frame, dots.width)}\n")
}

fn fit(frame: Frame, size: Side) -> Frame {
  longer = max(frame.width, frame.height)
  if longer <= size { return frame }
  Frame {
    width: (frame.width * size).ceil_div(longer),
    height: (frame.height * size).ceil_div(longer),
  }
}

// The mean grey of the pixels that one dot stands for.
fn average(picture: Picture, dots: Frame, x: Int, y: Int) -> u8 {
  Frame { width, height } = picture.frame
  (left, right) = (x * width / dots.width, (x + 1) * width / dots.width)
  (top, bottom) = (y * height / dots.height, (y + 1) * height / dots.height)
  var total = 0
  for row in top..bottom {
    for grey in picture.pixels[row * width + left..row * width + right] { total += grey }
  }

  u8(total / ((right - left) * (bottom - top)))
}

fn add_character(edit line: Text, upper: u8, lower: u8, palette: ColorSupport) {
  match palette {
    :true_color => line.add("\u{1b}[38;2;{upper};{upper};{upper};48;2;{lower};{lower};{lower}m▀")
    :ansi256 => line.add("\u{1b}[38;5;{ansi_grey(upper)};48;5;{ansi_grey(lower)}m▀")
    :ansi16 | :no_color | :plain => {
      line.push_char(Char(shades[(Int(upper) + lower) * shades.size / 512]))
    }
  }
}

// The last 24 of the 256 colors are greys.
fn ansi_grey(grey: u8) -> Int { 232 + Int(grey) * 24 / 256 }

fn ring_letters(frame: Frame, columns: Side) -> Text {
  var letters = ""
  for column in 0..columns {
    point = Point { x: (2 * column + 1) * frame.width / (2 * columns), y: frame.centre().y }
    for ring in 0..rings.ring_count {
      if Band.new(frame, ring).has(point) { letters.push_char(rings.letter(ring)) }
    }
  }

  letters
}
