type SmallSide = Int where 1 <= it <= 20

fn encoded(file: Pgm) -> List<u8> {
  var bytes = List<u8>()
  file.write(piece => bytes.extend(piece))
  bytes
}

fn decoded(bytes: [u8]) -> Pgm { decode(copy bytes) }

test "the format, worked by hand" {
  picture = Picture { frame: Frame { width: 3, height: 2 }, pixels: copy "abcdef".bytes }
  expect encoded(Pgm { header: header(picture.frame, "hello"), picture })
    == "P5\n# hello\n3 2\n255\nabcdef".bytes
  expect decoded("P5\n3 2\n255\nabcdef").picture == picture
}

test "a saved picture reads back the same" (width: SmallSide, height: SmallSide, first: u8) {
  pixels = List.filled_by(width * height, i => u8.wrap(first + i))
  frame = Frame { width, height }
  file = Pgm { header: header(frame, ""), picture: Picture { frame, pixels } }
  expect decode(encoded(file)) == file
}

// A twist can bring any pixel to the front.
test "pixels that look like more header are still pixels" {
  pixels = each("\n\n", " 1", "#\n", "12")
  expect decoded("P5 2 1 255\r{pixels}").picture.pixels == pixels.bytes
}

test "another program's header is kept exactly" {
  bytes = "P5# made by é\r\n  02\t#1 2 3\n#\n1\n\n255 xy".bytes
  expect decoded(bytes).picture.frame == Frame { width: 2, height: 1 }
  expect encoded(decoded(bytes)) == bytes
}

test "each kind of damage is named" {
  expect decoded(each("", "P", "P2 1 1 255 7", "P6 1 1 255 rgb")) fails :not_pgm
  expect decoded(each("P51 1 255 x", "P5 -1 1 255 x", "P5 1 1 255x", "P5 1 1 #")) fails :bad_header
  expect decoded("P5 {each("0 1", "1 65536", "1 99999999999999999999")} 255 x") fails :bad_size
  expect decoded("P5 1 1 {each("15", "65535")} x") fails :not_256_greys
  expect decoded("P5 65535 65535 255 x") fails :too_short
  expect decoded("P5 1 1 255 xy") fails :too_long
}

test "a file that's cut short anywhere is refused" {
  bytes = "P5\n# hello\n3 2\n255\nabcdef".bytes
  for size in 0..bytes.size { expect decoded(bytes[..size]) fails _ }
}

test "the start of a file is judged as the whole would be, unless it ends in the header" {
  bytes = each(
    "P5# 1 2 3\r\n 02\t#\n1\n\n255 xy",
    "P5 2 1 255 xyz",
    "P5 2 1 255xy",
    "P5 2 x 255 xy",
    "P5 2 1 2550 xy",
    "P6 2 1 255 xy",
  ).bytes

  expect not ends_in_header(bytes)
  for size in 2..bytes.size {
    if ends_in_header(bytes[..size]) { continue }
    expect judgement(bytes[..size], bytes.size) == judgement(bytes, bytes.size)
  }
}

fn judgement(start: [u8], file_size: Size) -> Text {
  "{locate_pixels(start, file_size)}" catch damage { copy damage.message }
}

fn scanned(bytes: [u8]) -> (Frame, Size)? {
  var scan = HeaderScan()
  for at, byte in bytes {
    found = scan.add(byte) catch _ { return none }
    if found is some(frame) { return (frame, at + 1) }
  }

  none
}

test "a scan agrees with reading a header whole, whichever byte is changed, added or dropped" {
  valid = each("P5 3 2 255 x", "P5#a 1\r\t000000000000000000000065535#\n\n10 #\n0255\n\n").bytes
  expect scanned(valid) is not none
  for at in 0..valid.size {
    for byte in 0..256 {
      (before, added) = (valid[..at], [u8(byte)])
      for bytes in [
        concat([before, added, valid[at + 1..]]),
        concat([before, added, valid[at..]]),
        concat([before, valid[at + 1..]]),
      ] {
        expect scanned(bytes) == (some(read_header(bytes)) catch _ { none })
      }
    }
  }
}
