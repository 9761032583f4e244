// Makes a round of twists in one pass over a picture.
//
// First the strays are found and walked, which doesn't need the pixels. Then each slab of the
// twisted picture can be drawn and patched by itself.
import parallel
import ./courses { Round }
import ./crowds { Arrival, Crowd }
import ./drawing { slab_height }
import ./lanes
import ./picture { Frame, Picture }
import ./slabs
import ./strays { Share, share_count }

// `place` is an index into a slab, and `origin` one into the picture.
data Patch { place: u32, origin: u32 }

// One share of the patches, by slab.
type Patches = List<List<Patch>>

pub type Pass { round: Round, shares: List<Patches> }

pub fn Pass.new(take round: Round) -> Pass {
  shares = parallel.filled_by(share_count, share => find_patches(round, share))
  Pass { round, shares }
}

fn find_patches(round: Round, share: Share) -> Patches {
  var patches = List.filled(round.frame.height.ceil_div(slab_height), List<Patch>())
  var crowd = Crowd.new()
  for ring, course in reverse round.courses {
    strays.find(course, share, stray => {
      crowd.add(round, ring, stray, arrival => add_patch(edit patches, round.frame, arrival))
    })
  }

  crowd.finish(round, arrival => add_patch(edit patches, round.frame, arrival))
  patches
}

fn add_patch(edit patches: Patches, frame: Frame, arrival: Arrival) {
  (row, width) = (lanes.row_of(arrival.place), u32(frame.width))
  patches[row / slab_height].push(Patch {
    place: row % slab_height * width + lanes.column_of(arrival.place),
    origin: lanes.row_of(arrival.origin) * width + lanes.column_of(arrival.origin),
  })
}

// Draws a slab of the twisted picture.
pub fn Pass.draw_slab(self, source: Picture, number: Size, edit slab: [u8]) {
  slabs.draw(source, @round, number * slab_height, edit slab)
  for patches in @shares {
    for patch in patches[number] { slab[patch.place] = source.pixels[patch.origin] }
  }
}

pub fn Pass.twisted(self, source: Picture) -> Picture {
  claim result.frame == source.frame

  drawing.whole(source.frame, (number, edit slab) => @draw_slab(source, number, edit slab))
}
