import ./helpers { noise }

type SmallSide = Int where 1 <= it <= 50

fn shown(picture: Picture, size: Side, palette: ColorSupport = :plain) -> Text {
  var bytes = List<u8>()
  write(picture.frame, shrunk(picture, size), palette, piece => bytes.extend(piece))
  bytes.into_text() else panic("the preview isn't UTF-8")
}

test "without colors, a character shows the mean of its pixels" {
  pixels: List<u8> = [0, 0, 255, 255, 0, 0, 255, 255, 0, 0, 0, 0, 0, 0, 255, 255]
  picture = Picture { frame: Frame { width: 4, height: 4 }, pixels }
  expect shown(picture, 4) == "  @@\n  ==\nLGAG\n"
  expect shown(picture, 2) == " #\nGG\n"
}

test "with colors, a character shows two dots" {
  picture = Picture { frame: Frame { width: 1, height: 2 }, pixels: [0, 255] }
  expect shown(picture, 9, :true_color) == "\u{1b}[38;2;0;0;0;48;2;255;255;255m▀\u{1b}[0m\nA\n"
  expect shown(picture, 9, :ansi256) == "\u{1b}[38;5;232;48;5;255m▀\u{1b}[0m\nA\n"
}

test "any picture fits the size, in lines of one length" (
  width: SmallSide,
  height: SmallSide,
  size: SmallSide,
) {
  white = Picture { frame: Frame { width, height }, pixels: List.filled(width * height, u8(255)) }
  text = shown(white, size)
  lines = text.lines()
  expect 2 <= lines.size <= size.ceil_div(2) + 1
  expect 1 <= lines[0].size <= size and lines.all(line => line.size == lines[0].size)
  expect lines[..lines.size - 1].all(line => line == "@".repeat(line.size))
}

// The plain version adds up each dot's pixels by themselves.
fn plain_dots(picture: Picture, dots: Frame) -> List<u8> {
  Frame { width, height } = picture.frame
  List.filled_by(dots.area(), at => {
    (x, y) = (at % dots.width, at / dots.width)
    var total = 0, count = 0
    for row in y * height / dots.height..(y + 1) * height / dots.height {
      for column in x * width / dots.width..(x + 1) * width / dots.width {
        total += picture.pixels[row * width + column]
        count += 1
      }
    }

    u8(total / count)
  })
}

fn expect_plain_dots(width: Side, height: Side, size: Side) {
  picture = noise(width, height)
  expect shrunk(picture, size).pixels == plain_dots(picture, fit(picture.frame, size))
}

test "the dots match the plain version" (width: SmallSide, height: SmallSide, size: SmallSide) {
  expect_plain_dots(width, height, size)
}

test "the dots of a picture that's read in several pieces match the plain version" {
  (width, height) = each((500, 400), (65_535, 3), (3, 65_535))
  expect_plain_dots(width, height, each(1, 72, 65_535))
}
