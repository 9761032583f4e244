// Makes a round of twists in one pass over a picture.
//
// First the strays are found and walked, which doesn't need the pixels. Then each slab of the
// twisted picture can be drawn and patched by itself. If the patches come in several waves, the
// whole picture is drawn with the first, and then patched by each of the others.
import ./courses { Round }
import ./drawing
import ./picture { Coordinate, Picture }
import ./slabs
import ./waves { Wave, WaveCount }

pub type Pass { pub readonly round: Round, pub readonly wave_count: WaveCount, first_wave: Wave }

pub fn Pass.new(take round: Round, wave_count: WaveCount) -> Pass {
  claim result.round.frame == (old round).frame

  first_wave = Wave(round, 0, wave_count)
  Pass { round, wave_count, first_wave }
}

// Draws a slab of the twisted picture, apart from the patches of any later waves.
pub fn Pass.draw_slab(self, source: Picture, top: Coordinate, edit slab: [u8]) {
  proved require source.frame == @round.frame and source.frame.has_rows(top, slab.size)

  slabs.draw(source, @round, top, edit slab)
  @first_wave.apply(source, @round, top, edit slab)
}

pub fn Pass.twisted(take self, source: Picture) -> Picture {
  proved require source.frame == @round.frame
  claim result.frame == source.frame

  var picture = drawing.whole(source.frame, (top, edit slab) => @draw_slab(source, top, edit slab))
  Pass { round, wave_count, first_wave } = take self
  _ = take first_wave
  for number in 1..wave_count {
    wave = Wave(round, number, wave_count)
    drawing.draw_slabs(
      source.frame,
      0,
      edit picture.pixels,
      (top, edit slab) => wave.apply(source, round, top, edit slab),
    )
  }

  picture
}
