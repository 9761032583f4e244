// Each slab has a grey of its own.
data Stripes { size: Frame }

Stripes is Drawing {
  fn frame(self) -> Frame { @size }
  spec fn allows(self, _at: Int, _grey: u8) -> Bool { true }
  fn draw_slab(self, top: Coordinate, edit slab: [u8]) { slab.fill(u8(top / slab_height)) }
}

test "a stream has the same pixels as the whole picture" {
  stripes = Stripes { size: Frame { width: 3, height: each(1, 16, 128, 129, 600) } }
  var streamed = List<u8>(), batch = List<u8>()
  for number in 0..batch_count(stripes.size) {
    draw_batch(stripes, number, edit batch)
    streamed.extend(batch)
  }

  expect streamed == whole(stripes).pixels
  expect streamed == List.filled_by(stripes.size.area(), at => u8(at / 3 / slab_height))
}
