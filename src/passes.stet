// Makes a round of twists in one pass over a picture.
//
// First the strays are found and walked, which doesn't need the pixels. Then each slab of the
// twisted picture can be drawn and patched by itself.
import parallel
import ./courses { Round }
import ./crowds { Crowd }
import ./drawing
import ./patches { Patches }
import ./picture { Coordinate, Picture }
import ./slabs
import ./strays

// The work is dealt out by rows, so that each share has some of every ring. Each ends with a few
// long walks, so more shares take more time in all.
const share_count = 4

// So many rows are searched before their strays are walked.
const rows_at_once = 32

pub type Pass { pub readonly round: Round, shares: List<Patches> }

pub fn Pass.new(take round: Round) -> Pass {
  claim result.round.frame == (old round).frame

  shares = parallel.filled_by(share_count, share => find_patches(round, share))
  Pass { round, shares }
}

fn find_patches(round: Round, share: Size) -> Patches {
  var downs = List<Coordinate>()
  for down in share..=round.frame.height / 2 by share_count { downs.push(down) }

  // The outer rings have the longest walks, so they start first.
  var crowd = Crowd.new()
  for ring, course in reverse round.courses {
    for some_downs in downs.chunks(rows_at_once) {
      crowd.add(round, ring, strays.find(course, some_downs))
    }
  }

  Patches(round.frame, crowd.finish(round))
}

// Draws a slab of the twisted picture.
pub fn Pass.draw_slab(self, source: Picture, top: Coordinate, edit slab: [u8]) {
  proved require source.frame == @round.frame and source.frame.has_rows(top, slab.size)

  slabs.draw(source, @round, top, edit slab)
  for patches in @shares { patches.apply(source, top, edit slab) }
}

pub fn Pass.twisted(self, source: Picture) -> Picture {
  proved require source.frame == @round.frame
  claim result.frame == source.frame

  drawing.whole(source.frame, (top, edit slab) => @draw_slab(source, top, edit slab))
}
