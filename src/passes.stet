// Makes a round of twists in one pass over a picture.
//
// First the strays are found and walked, which doesn't need the pixels. Then each slab of the
// twisted picture can be drawn and patched by itself. If the patches come in several waves, the
// whole picture is drawn with the first, and then patched by each of the others.
import ./budget { WaveCount }
import ./courses { Round }
import ./drawing { Drawing, slab_height }
import ./picture { Coordinate, Frame, Picture }
import ./slabs
import ./waves { Wave }

pub type Pass { pub readonly round: Round, pub readonly wave_count: WaveCount, first_wave: Wave }
  claim @first_wave.is_for(@round, 0, @wave_count)

pub fn Pass.new(take round: Round, wave_count: WaveCount) -> Pass {
  claim identical(result.round, old round) and result.wave_count == wave_count

  first_wave = Wave(round, 0, wave_count)
  Pass { round, wave_count, first_wave }
}

// Whether a grey is right for an index, or else belongs to a stray that a later wave will patch.
pub spec fn is_right_so_far(
  round: Round,
  source: [u8],
  waves_done: Int,
  count: WaveCount,
  at: Int,
  grey: u8,
) -> Bool {
  place = round.frame.point(at)
  grey == round.grey(source, place)
    or (round.is_stray(place) and waves.wave_of_stray(round, place, count) >= waves_done)
}

// A picture as a pass twists it, apart from the patches of any later waves.
pub type Twisted { pub readonly pass: read Pass, pub readonly source: read Picture }
  claim @pass.round.frame == @source.frame

pub fn Twisted.new(pass: Pass, source: Picture) -> Twisted {
  proved require pass.round.frame == source.frame
  claim identical(result.pass, pass) and result.source == source

  Twisted { pass, source }
}

pub spec fn Twisted.pixels(self) -> [u8] { @pass.round.twisted(@source.pixels) }

// With all of its patches, it can only draw those pixels.
pub proof fn draws_its_pixels(twisted: Twisted, at: Int, grey: u8) {
  require twisted.pass.wave_count == 1, 0 <= at < twisted.pixels().size

  claim twisted.allows(at, grey) == (grey == twisted.pixels()[at])
}

pub Twisted is Drawing {
  fn frame(self) -> Frame { @source.frame }

  spec fn allows(self, at: Int, grey: u8) -> Bool {
    is_right_so_far(@pass.round, @source.pixels, 1, @pass.wave_count, at, grey)
  }

  fn draw_slab(self, top: Coordinate, edit slab: [u8]) {
    round = @pass.round
    slabs.draw(@source, round, top, edit slab)
    prove every at in 0..slab.size {
      place = round.frame.slab_point(top, at)
      round.is_stray(place) or slab[at] == round.grey(@source.pixels, place)
    } by {
      place = round.frame.slab_point(top, at)
      if not round.is_stray(place) { courses.only_strays_need_walks(round, place) }
    }

    @pass.first_wave.apply(@source, round, top, edit slab)
  }
}

// The twisted picture is drawn in the spare list, and the old pixels are then the spare. So all the
// passes share two lists. One that was freed could stay in memory beside the next.
pub fn Pass.twist(take self, edit picture: Picture, edit spare: List<u8>) {
  proved require picture.frame == @round.frame
  claim picture.frame == old picture.frame
  claim picture.pixels == (old self).round.twisted(old picture.pixels)
  claim terminates

  drawing.draw_whole(Twisted(self, picture), edit spare)
  Pass { round, wave_count, first_wave } = take self
  _ = take first_wave
  for number in 1..wave_count {
    patch_with_wave(picture, round, number, wave_count, edit spare[..])
  }

  swap(edit picture.pixels, edit spare)
}

fn patch_with_wave(
  source: Picture,
  round: Round,
  number: Size,
  count: WaveCount,
  edit pixels: [u8],
) {
  proved require round.frame == source.frame and pixels.size == source.frame.area()
  proved require every at in 0..pixels.size {
    is_right_so_far(round, source.pixels, number, count, at, pixels[at])
  }

  claim every at in 0..pixels.size {
    is_right_so_far(round, source.pixels, number + 1, count, at, pixels[at])
  }

  wave = Wave(round, number, count)
  width = source.frame.width
  pixels.parallel_chunks(slab_height * width, (start, edit slab) => {
    invariant every at in 0..pixels.size {
      is_right_so_far(
        round,
        source.pixels,
        if at < start { number + 1 } else { number },
        count,
        at,
        pixels[at],
      )
    }

    wave.apply(source, round, start / width, edit slab)
  })
}
