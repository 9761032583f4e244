// Makes a round of twists in one pass over a picture.
//
// First the strays are found and walked, which doesn't need the pixels. Then each slab of the
// twisted picture can be drawn and patched by itself.
import parallel
import ./courses { Round }
import ./crowds { Crowd }
import ./drawing
import ./patches { Patches }
import ./picture { Coordinate, Picture }
import ./slabs
import ./strays { Share, share_count }

pub type Pass { pub readonly round: Round, shares: List<Patches> }

pub fn Pass.new(take round: Round) -> Pass {
  claim result.round.frame == (old round).frame

  shares = parallel.filled_by(share_count, share => find_patches(round, share))
  Pass { round, shares }
}

fn find_patches(round: Round, share: Share) -> Patches {
  // The outer rings have the longest walks, so they start first.
  var crowd = Crowd.new()
  for ring, course in reverse round.courses {
    strays.find(course, share, stray => crowd.add(round, ring, stray))
  }

  Patches(round.frame, crowd.finish(round))
}

// Draws a slab of the twisted picture.
pub fn Pass.draw_slab(self, source: Picture, top: Coordinate, edit slab: [u8]) {
  proved require source.frame == @round.frame and source.frame.has_rows(top, slab.size)

  slabs.draw(source, @round, top, edit slab)
  for patches in @shares { patches.apply(source, top, edit slab) }
}

pub fn Pass.twisted(self, source: Picture) -> Picture {
  proved require source.frame == @round.frame
  claim result.frame == source.frame

  drawing.whole(source.frame, (top, edit slab) => @draw_slab(source, top, edit slab))
}
