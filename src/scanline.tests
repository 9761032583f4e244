test "the quick sine and arctangent are as close as they say" {
  for step in -3000..=3000 {
    at = F64(step) / 3000.0
    expect (F64(sine(at * 500.0)) - (at * 500.0).sin()).abs() < 0.000_001
    for x in [0.001, 0.3, 2.0] {
      expect (arctangent(at, x) - at.atan2(x)).abs() < 0.000_000_002
    }
  }
}

test "a layer is painted once on each column of its spans, and on no other" (near: i8, far: i8) {
  canvas = Canvas(51)
  (from, to) = (F64(near) / 100.0 + 0.001, F64(far) / 100.0 + 0.001)
  var line = Scanline(canvas)
  line.paint(canvas.both_sides(from, to), (edit dab) => { dab.tone += 1.0 })
  for column in 0..51 {
    expect line.tones[column] == if from < canvas.xs[column].abs() < to { 1.0 } else { 0.0 }
  }
}

test "a tone that's nearly halfway between two greys is doubtful" {
  canvas = Canvas(20)
  var line = Scanline(canvas), greys = List.filled(20, u8(9)), doubtful = List<Size>()
  line.tones[..5].copy_from([-0.1, 1.1, 100.49 / 255.0, 100.4999 / 255.0, 100.51 / 255.0])
  line.finish(edit greys, edit doubtful)
  expect greys[..6] == [0, 255, 100, 100, 101, 0] and doubtful == [3]
}
