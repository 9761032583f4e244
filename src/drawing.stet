// Draws a picture on all cores, a *slab* of rows at a time, either into memory or as a stream.
// `draw` is given each slab and the number of its first row.
import parallel
import ./picture { Coordinate, Frame, Picture }

// A slab has this many rows, though the last may have fewer.
const slab_height = 16

// A stream has two batches of this many slabs in memory.
const batch_slabs = 8

pub inline fn whole(frame: Frame, draw: pure fn(Coordinate, edit [u8])) -> Picture {
  var pixels = List.filled(frame.area(), u8(0))
  draw_slabs(frame, 0, edit pixels, draw)
  Picture { frame, pixels }
}

// Passes on the pixels in order. One core does that for each batch, while the rest draw the next.
pub inline fn stream<E>(
  frame: Frame,
  draw: pure fn(Coordinate, edit [u8]),
  add: nonblocking fn([u8]) fails E,
) fails E {
  var drawn = List<u8>(), next = List<u8>()
  for top in 0..frame.height by batch_slabs * slab_height {
    size = min(batch_slabs * slab_height, frame.height - top) * frame.width
    if next.size < size { next = List.filled(size, u8(0)) }
    next.truncate(size)
    _ = parallel.both_complete(() => add(drawn), () => draw_slabs(frame, top, edit next, draw))
    swap(edit drawn, edit next)
  }

  add(drawn)
}

pub inline fn draw_slabs(
  frame: Frame,
  top: Coordinate,
  edit pixels: [u8],
  draw: pure fn(Coordinate, edit [u8]),
) {
  pixels.parallel_chunks(
    slab_height * frame.width,
    (start, edit slab) => draw(top + start / frame.width, edit slab),
  )
}

test "a stream has the same pixels as the whole picture" {
  frame = Frame { width: 3, height: each(1, 16, 128, 129, 600) }
  var streamed = List<u8>()
  stream(
    frame,
    (top, edit slab) => slab.fill(u8(top / slab_height)),
    pixels => streamed.extend(pixels),
  )
  expect streamed == whole(frame, (top, edit slab) => slab.fill(u8(top / slab_height))).pixels
  expect streamed == List.filled_by(frame.area(), at => u8(at / 3 / slab_height))
}
