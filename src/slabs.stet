// Draws a *slab*, which is some rows of a twisted picture, as if no pixel ever left its ring.
//
// That's true of nearly all of them, and needs no tests or walks, so it's done many pixels at a
// time. The others are wrong until they're patched.
import ./courses { Course, Leg, Round }
import ./lanes { Torus }
import ./picture { Coordinate, Frame, Picture }
import ./rings { Run }

// A row's pixels may come from as many different rows. Going down the slab in windows this wide
// uses each of those while it's still in the cache.
const window_width = 128

// Pixels are traced back in strips this wide, and this many strips at a time. It takes that many to
// keep a processor's vector units busy.
const strip_width = 16
const group_size = 8

// So many strips are traced back before their pixels are fetched.
const batch_size = 256

// Some of a ring's pixels, side by side in one row.
data Stretch { y: Coordinate, run: Run }

// A piece of a stretch that has the full width, unless the whole stretch is shorter.
data Strip { x: u16, y: u16, size: u32 } where size <= strip_width

spec fn is_in_slab(y: Int, end: Int, frame: Frame, top: Coordinate, slab_size: Size) -> Bool {
  top <= y and end <= frame.width and (y - top) * frame.width + end <= slab_size
}

spec fn are_in_slab(strips: [Strip], frame: Frame, top: Coordinate, slab_size: Size) -> Bool {
  every strip in strips {
    is_in_slab(strip.y, strip.x + strip.size, frame, top, slab_size)
  }
}

// Where the pixels of one strip come from.
type Origins = [u32; strip_width]

type Batch { strips: [Strip; batch_size], origins: [Origins; batch_size], count: Size = 0 }
  where count <= batch_size

// Draws the rows from `top` down.
pub fn draw(source: Picture, round: Round, top: Coordinate, edit slab: [u8]) {
  proved require round.frame == source.frame and source.frame.has_rows(top, slab.size)

  // One copy is the quickest way to draw all the rings that aren't twisted.
  if round.courses.any(course => course.legs.is_empty()) {
    slab.copy_from(source.pixels[top * source.frame.width..][..slab.size])
  }

  var batch = Batch {
    strips: [Strip { x: 0, y: 0, size: 0 }; batch_size],
    origins: [[0; strip_width]; batch_size],
  }

  var lefts = List<Stretch>(), rights = List<Stretch>()
  for course in round.courses {
    if course.legs.is_empty() { continue }
    lefts.clear()
    rights.clear()
    for y in top..top + slab.size / source.frame.width {
      (left, right) = course.band.runs(y)
      if left.end == right.start {
        add(edit lefts, y, Run { start: left.start, end: right.end })
      } else {
        add(edit lefts, y, left)
        add(edit rights, y, right)
      }
    }

    batch.add_side(source, course, lefts, top, edit slab)
    batch.add_side(source, course, rights, top, edit slab)
    batch.draw(source, course, top, edit slab)
  }
}

fn add(edit stretches: List<Stretch>, y: Coordinate, run: Run) {
  if run.start < run.end { stretches.push(Stretch { y, run }) }
}

// Cuts the stretches into strips, and draws the batch whenever it's full.
fn Batch.add_side(
  edit self,
  source: Picture,
  course: Course,
  stretches: [Stretch],
  top: Coordinate,
  edit slab: [u8],
) {
  proved require stretches.all(it => is_in_slab(it.y, it.run.end, source.frame, top, slab.size))
  proved require are_in_slab(@strips[..@count], source.frame, top, slab.size)
  claim are_in_slab(@strips[..@count], source.frame, top, slab.size)

  var longest: Size = 0
  for stretch in stretches { longest = max(longest, stretch.run.end - stretch.run.start) }
  for window in 0..longest by window_width {
    for stretch in stretches {
      Run { start, end } = stretch.run
      size = min(end - start, strip_width)
      for x in start + window..min(start + window + window_width, end) by strip_width {
        if @count == batch_size { @draw(source, course, top, edit slab) }

        // The last strip overlaps the one before it, which is quicker than a short one.
        @strips[@count] = Strip { x: u16(min(x, end - size)), y: u16(stretch.y), size: u32(size) }
        @count += 1
      }
    }
  }
}

fn Batch.draw(edit self, source: Picture, course: Course, top: Coordinate, edit slab: [u8]) {
  proved require are_in_slab(@strips[..@count], source.frame, top, slab.size)
  claim @count == 0

  padded = @count.round_up(group_size)
  trace_back(source, course.legs, @strips[..padded], edit @origins[..padded])
  fetch(source, @strips[..@count], @origins[..@count], top, edit slab)
  @count = 0
}

// Kept apart from `fetch`, whose bytes would keep it from getting a version for AVX-512.
simd fn trace_back(source: Picture, legs: [Leg], strips: [Strip], edit origins: [Origins]) {
  require origins.size == strips.size

  (torus, width) = (Torus(source.frame), u32(source.frame.width))
  var xs = [u16(0); group_size * strip_width], ys = [u16(0); group_size * strip_width]
  for group in 0..strips.size / group_size {
    first = group * group_size
    for r in 0..group_size {
      strip = strips[first + r]
      for k in 0..strip_width { xs[r * strip_width + k] = strip.x +% u16(k) }
      for k in 0..strip_width { ys[r * strip_width + k] = strip.y }
    }

    for leg in legs {
      torus.move(edit xs, edit ys, proof_only(leg.angle), leg.slopes)
    }

    for r in 0..group_size {
      at = first + r
      for k in 0..strip_width {
        origins[at][k] = u32(ys[r * strip_width + k]) * width + u32(xs[r * strip_width + k])
      }

      // Neighbouring strips share their cache lines, so a sample of each asks for nearly all of
      // them.
      sample = (at + at / 8 * 3) % 8
      source.pixels.prefetch(origins[at][sample])
      source.pixels.prefetch(origins[at][sample + 8])
    }
  }
}

simd fn fetch(
  source: Picture,
  strips: [Strip],
  origins: [Origins],
  top: Coordinate,
  edit slab: [u8],
) {
  require origins.size == strips.size
  proved require are_in_slab(strips, source.frame, top, slab.size)

  pixels = source.pixels[..]
  for at, strip in strips {
    start = (Int(strip.y) - top) * source.frame.width + strip.x
    if strip.size == strip_width {
      edit out = slab[start..start + strip_width]
      for k in 0..strip_width { out[k] = pixels.get(origins[at][k]) else 0 }
    } else {
      for k in 0..Int(strip.size) { slab[start + k] = pixels.get(origins[at][k]) else 0 }
    }
  }
}
