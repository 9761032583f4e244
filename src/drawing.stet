// Draws a picture on all cores, a *slab* of rows at a time, either into memory or as a stream.
import ./picture { Coordinate, Frame, Picture }

// A slab has this many rows, though the last may have fewer.
pub const slab_height = 16

// A stream has two batches of this many rows in memory.
pub const batch_height = 8 * slab_height

// A picture that needn't be in memory yet.
pub trait Drawing {
  frame(self) -> Frame uses nothing

  // Whether this grey may be drawn at an index of the picture.
  spec allows(self, at: Int, grey: u8) -> Bool

  draw_slab(self, top: Coordinate, edit slab: [u8]) uses nothing
    proved require @frame().has_rows(top, slab.size)
    claim every at in 0..slab.size { @allows(top * @frame().width + at, slab[at]) }
}

pub Picture is Drawing {
  fn frame(self) -> Frame { @frame }

  spec fn allows(self, at: Int, grey: u8) -> Bool { @pixels.get(at) == grey }

  fn draw_slab(self, top: Coordinate, edit slab: [u8]) {
    start = top * @frame.width
    slab.copy_from(@pixels[start..start + slab.size])
  }
}

// Whether these are a drawing's pixels from an index on.
pub spec fn are_drawn<D: Drawing>(drawing: D, start: Int, pixels: [u8]) -> Bool {
  every at in 0..pixels.size { drawing.allows(start + at, pixels[at]) }
}

pub spec fn draws_only<D: Drawing>(picture: D, pixels: [u8]) -> Bool {
  pixels.size == picture.frame().area() and every at in 0..pixels.size {
    every grey: u8 {
      if picture.allows(at, grey) { grey == pixels[at] }
    }
  }
}

pub fn whole<D: Drawing>(drawing: D) -> Picture {
  claim result.frame == drawing.frame() and are_drawn(drawing, 0, result.pixels)

  var pixels = List<u8>()
  draw_whole(drawing, edit pixels)
  Picture { frame: drawing.frame(), pixels }
}

// Replaces the pixels with the drawing's, in the same memory if they're as many.
pub fn draw_whole<D: Drawing>(drawing: D, edit pixels: List<u8>) {
  claim pixels.size == drawing.frame().area() and are_drawn(drawing, 0, pixels)

  if pixels.size != drawing.frame().area() { pixels = List.filled(drawing.frame().area(), u8(0)) }
  draw_slabs(drawing, 0, edit pixels)
}

// A stream's pixels come in this many batches.
pub fn batch_count(frame: Frame) -> Size { frame.height.ceil_div(batch_height) }

// How many pixels come before a batch.
pub spec fn batch_start(frame: Frame, number: Int) -> Int {
  (number * batch_height).clamp(0, frame.height) * frame.width
}

// Whether these are the pixels of one batch. Each begins where the last ended.
pub spec fn is_batch<D: Drawing>(drawing: D, number: Int, pixels: [u8]) -> Bool {
  Frame { width, height } = drawing.frame()
  (top, bottom) = (number * batch_height, min((number + 1) * batch_height, height))
  0 <= top < height
    and pixels.size == (bottom - top) * width
    and are_drawn(drawing, top * width, pixels)
}

// Replaces the pixels with those of a batch.
pub fn draw_batch<D: Drawing>(drawing: D, number: Size, edit pixels: List<u8>) {
  proved require number < batch_count(drawing.frame())
  claim is_batch(drawing, number, pixels)
  claim terminates

  Frame { width, height } = drawing.frame()
  top = number * batch_height
  size = min(batch_height, height - top) * width
  if pixels.size < size { pixels = List.filled(size, u8(0)) }
  pixels.truncate(size)
  draw_slabs(drawing, top, edit pixels)
}

fn draw_slabs<D: Drawing>(drawing: D, top: Coordinate, edit pixels: [u8]) {
  proved require drawing.frame().has_rows(top, pixels.size)
  claim are_drawn(drawing, top * drawing.frame().width, pixels)

  width = drawing.frame().width
  pixels.parallel_chunks(slab_height * width, (start, edit slab) => {
    invariant every at in 0..min(start, pixels.size) {
      drawing.allows(top * width + at, pixels[at])
    }

    drawing.draw_slab(top + start / width, edit slab)
  })
}
