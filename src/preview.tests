type SmallSide = Int where 1 <= it <= 50

fn shown(picture: Picture, size: Side, palette: ColorSupport = :plain) -> Text {
  var bytes = List<u8>()
  write(picture, size, palette, piece => bytes.extend(piece))
  bytes.into_text() else panic("the preview isn't UTF-8")
}

test "without colors, a character shows the mean of its pixels" {
  pixels: List<u8> = [0, 0, 255, 255, 0, 0, 255, 255, 0, 0, 0, 0, 0, 0, 255, 255]
  picture = Picture { frame: Frame { width: 4, height: 4 }, pixels }
  expect shown(picture, 4) == "  @@\n  ==\nLGAG\n"
  expect shown(picture, 2) == " #\nGG\n"
}

test "with colors, a character shows two dots" {
  picture = Picture { frame: Frame { width: 1, height: 2 }, pixels: [0, 255] }
  expect shown(picture, 9, :true_color) == "\u{1b}[38;2;0;0;0;48;2;255;255;255m▀\u{1b}[0m\nA\n"
  expect shown(picture, 9, :ansi256) == "\u{1b}[38;5;232;48;5;255m▀\u{1b}[0m\nA\n"
}

test "any picture fits the size, in lines of one length" (
  width: SmallSide,
  height: SmallSide,
  size: SmallSide,
) {
  white = Picture { frame: Frame { width, height }, pixels: List.filled(width * height, u8(255)) }
  text = shown(white, size)
  lines = text.lines()
  expect 2 <= lines.size <= size.ceil_div(2) + 1
  expect 1 <= lines[0].size <= size and lines.all(line => line.size == lines[0].size)
  expect lines[..lines.size - 1].all(line => line == "@".repeat(line.size))
}
