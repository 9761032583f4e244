// Draws a *slab*, which is some rows of a twisted picture, as if no pixel ever left its ring.
//
// That's true of nearly all of them, and needs no tests or walks, so it's done many pixels at a
// time. The others are wrong until they're patched.
part proofs/slabs

import ./courses { Course, Round, goes_by_its_ring }
import ./lanes { Torus }
import ./picture { Coordinate, Frame, Picture, Point, slab_row }
import ./rings { Band, Ring, Run, ring_of }

// A row's pixels may come from as many different rows. Going down the slab in windows this wide
// uses each of those while it's still in the cache.
const window_width = 128

// Pixels are traced back in strips this wide, and this many strips at a time. It takes that many to
// keep a processor's vector units busy.
const strip_width = 16
const group_size = 8
const group_lanes = group_size * strip_width

// A *bundle* of so many strips is traced back before their pixels are fetched.
const bundle_size = 256

// Some of a ring's pixels, side by side in one row.
data Stretch { y: Coordinate, run: Run }

// A piece of a stretch that has the full width, unless the whole stretch is shorter.
data Strip { x: u16, y: u16, size: u32 } where size <= strip_width

// Where the pixels of one strip come from.
type Origins = [u32; strip_width]

type Bundle { strips: [Strip; bundle_size], origins: [Origins; bundle_size], count: Size = 0 }
  where count <= bundle_size

// What's being drawn: one ring's part of a slab.
type Job { source: read Picture, round: read Round, ring: Ring, top: Coordinate, slab_size: Size }
  claim @round.frame == @source.frame and @source.frame.has_rows(@top, @slab_size)

// The grey that's drawn at an index of the slab.
pub spec fn sketched(source: Picture, round: Round, top: Coordinate, at: Int) -> u8 {
  opaque

  source.pixels.get(source.frame.index(round.unwalked(source.frame.slab_point(top, at)))) else 0
}

// Draws the rows from `top` down.
pub fn draw(source: Picture, round: Round, top: Coordinate, edit slab: [u8]) {
  proved require round.frame == source.frame and source.frame.has_rows(top, slab.size)
  claim every at in 0..slab.size { slab[at] == sketched(source, round, top, at) }

  // One copy is the quickest way to draw all the rings that aren't twisted.
  frame = source.frame
  if round.courses.any(course => course.legs.is_empty()) {
    slab.copy_from(source.pixels[top * frame.width..][..slab.size])
    prove every at in 0..slab.size {
      if round.course_at(frame.slab_point(top, at)).legs.is_empty() {
        slab[at] == sketched(source, round, top, at)
      }
    } by {
      untwisted_rings_are_copied(source, round, top, at)
    }
  }

  var bundle = Bundle {
    strips: [Strip { x: 0, y: 0, size: 0 }; bundle_size],
    origins: [[0; strip_width]; bundle_size],
  }

  var lefts = List<Stretch>(), rights = List<Stretch>()
  for ring, course in round.courses {
    invariant bundle.count == 0
    invariant every at in 0..slab.size {
      own = ring_of(frame, frame.slab_point(top, at))
      if own < ring or round.courses[own].legs.is_empty() {
        slab[at] == sketched(source, round, top, at)
      }
    }

    if course.legs.is_empty() { continue }
    job = Job { source, round, ring, top, slab_size: slab.size }
    list_stretches(job, edit lefts, edit rights)
    bundle.add_side(job, lefts, edit slab)
    bundle.add_side(job, rights, edit slab)
    bundle.draw(job, edit slab)
  }
}

// Lists the ring's pixels: those left of its hole, and those right of it.
inline fn list_stretches(job: Job, edit lefts: List<Stretch>, edit rights: List<Stretch>) {
  claim job.has_stretches(lefts) and job.has_stretches(rights)
  claim every at in 0..job.slab_size {
    if job.is_for(at) {
      job.is_in_stretches(lefts, at) or job.is_in_stretches(rights, at)
    }
  }

  lefts.clear()
  rights.clear()
  width = job.source.frame.width
  for y in job.top..job.top + job.slab_size / width {
    invariant every at in 0..job.row_start(y) {
      if job.is_for(at) {
        job.is_in_stretches(lefts, at) or job.is_in_stretches(rights, at)
      }
    }

    proof row_of_job(job, y)
    (left, right) = job.round.courses[job.ring].band.runs(y)
    if left.end == right.start {
      add(job, edit lefts, y, Run { start: left.start, end: right.end })
    } else {
      add(job, edit lefts, y, left)
      add(job, edit rights, y, right)
    }
  }
}

inline fn add(job: Job, edit stretches: List<Stretch>, y: Coordinate, run: Run) {
  proved require job.has_stretches(stretches) and job.has_run(y, run.start, run.end)
  claim job.has_stretches(stretches)
  claim every at in 0..job.slab_size {
    if job.is_in_stretches(old stretches, at) or job.is_in_run(y, run.start, run.end, at) {
      job.is_in_stretches(stretches, at)
    }
  }

  if run.start < run.end { stretches.push(Stretch { y, run }) }
}

// Cuts the stretches into strips, and draws the bundle whenever it's full.
fn Bundle.add_side(edit self, job: Job, stretches: [Stretch], edit slab: [u8]) {
  proved require slab.size == job.slab_size and job.has_stretches(stretches) and @suits(job)
  claim @suits(job)
  claim every at in 0..slab.size {
    if (old self).sees_to(job, old slab, at) or job.is_in_stretches(stretches, at) {
      @sees_to(job, slab, at)
    }
  }

  windows = window_count(stretches)
  for window in 0..windows {
    for number, stretch in stretches {
      invariant every at in 0..slab.size {
        if (old self).sees_to(job, old slab, at)
            or job.is_in_windows(stretches, window, at)
            or job.is_in_windows(stretches[..number], window + 1, at) {
          @sees_to(job, slab, at)
        }
      }

      @add_window(job, stretch, stretch.run.start + window * window_width, edit slab)
    }
  }
}

// How many windows the longest stretch has.
inline fn window_count(stretches: [Stretch]) -> Size {
  proved require every it in stretches { it.run.end <= picture.max_side }
  claim result <= 512
    and every it in stretches { it.run.end <= it.run.start + result * window_width }

  var longest: Size = 0
  for stretch in stretches { longest = max(longest, stretch.run.end - stretch.run.start) }
  longest.ceil_div(window_width)
}

inline fn Bundle.add_window(edit self, job: Job, stretch: Stretch, from: Int, edit slab: [u8]) {
  proved require slab.size == job.slab_size and @suits(job) and stretch.run.start <= from <= 1 << 20
  proved require job.has_run(stretch.y, stretch.run.start, stretch.run.end)
  claim @suits(job)
  claim every at in 0..slab.size {
    if (old self).sees_to(job, old slab, at)
        or job.is_in_run(stretch.y, from, min(from + window_width, stretch.run.end), at) {
      @sees_to(job, slab, at)
    }
  }

  Run { start, end } = stretch.run
  size = min(end - start, strip_width)
  var x = from
  while x < min(from + window_width, end) {
    if @count == bundle_size { @draw(job, edit slab) }

    // The last strip overlaps the one before it, which is quicker than a short one.
    @push(job, Strip { x: u16(min(x, end - size)), y: u16(stretch.y), size: u32(size) })
    x += strip_width
  }
}

inline fn Bundle.push(edit self, job: Job, strip: Strip) {
  proved require @count < bundle_size and @suits(job) and job.has_strip(strip)
  claim @suits(job)
  claim every at in 0..job.slab_size {
    if (old self).holds(job, at) or job.is_in_strip(strip, at) { @holds(job, at) }
  }

  @strips[@count] = strip
  @count += 1
}

fn Bundle.draw(edit self, job: Job, edit slab: [u8]) {
  proved require slab.size == job.slab_size and @suits(job)
  claim @count == 0
  claim every at in 0..slab.size {
    if (old self).sees_to(job, old slab, at) { slab[at] == job.grey(at) }
  }

  padded = @count.round_up(group_size)
  trace_back(job.source, job.round.courses[job.ring], @strips[..padded], edit @origins[..padded])
  prove every i in 0..@count { job.is_fetched_by(@strips[i], @origins[i]) } by {
    traced_strip_is_fetched(job, @strips[i], @origins[i])
  }

  fetch(job, @strips[..@count], @origins[..@count], edit slab)
  @count = 0
}

// Kept apart from `fetch`, whose bytes would keep it from getting a version for AVX-512.
simd fn trace_back(source: Picture, course: Course, strips: [Strip], edit origins: [Origins]) {
  require origins.size == strips.size
  proved require course.band.frame == source.frame and strips.size % group_size == 0
  claim every i in 0..strips.size { is_traced(course, strips[i], origins[i]) }

  torus = Torus(source.frame)
  var xs = [u16(0); group_lanes], ys = [u16(0); group_lanes]
  for group in 0..strips.size / group_size {
    first = group * group_size
    spread(strips[first..first + group_size], edit xs, edit ys)
    follow(torus, course, edit xs, edit ys)
    for r in 0..group_size {
      invariant every i in 0..first + r { is_traced(course, strips[i], origins[i]) }

      at = first + r
      origins[at] = indexes(source.frame, xs, ys, r * strip_width)
      prove is_traced(course, strips[at], origins[at])

      // Neighbouring strips share their cache lines, so a sample of each asks for nearly all of
      // them.
      sample = (at + at / 8 * 3) % 8
      source.pixels.prefetch(origins[at][sample])
      source.pixels.prefetch(origins[at][sample + 8])
    }
  }
}

// Gives each pixel of a group of strips a lane.
inline fn spread(strips: [Strip], edit xs: [u16; group_lanes], edit ys: [u16; group_lanes]) {
  require strips.size == group_size
  claim every lane in 0..group_lanes { is_spread(strips, lane, xs[lane], ys[lane]) }

  for r in 0..group_size {
    strip = strips[r]
    for k in 0..strip_width { xs[r * strip_width + k] = strip.x +% u16(k) }
    for k in 0..strip_width { ys[r * strip_width + k] = strip.y }
  }
}

// Sends each lane through the shears of every leg.
inline fn follow(
  torus: Torus,
  course: Course,
  edit xs: [u16; group_lanes],
  edit ys: [u16; group_lanes],
) {
  proved require torus.frame == course.band.frame
  claim every k in 0..group_lanes {
    place = Point { x: (old xs)[k], y: (old ys)[k] }
    if torus.frame.has(place) {
      Point { x: xs[k], y: ys[k] } == course.unwalked(course.legs.size, place)
    }
  }

  for leg in course.legs {
    torus.move(edit xs, edit ys, proof_only(leg.angle), leg.slopes)
  }
}

// Returns where a strip's lanes are in the list of pixels.
inline fn indexes(
  frame: Frame,
  xs: [u16; group_lanes],
  ys: [u16; group_lanes],
  first: Size,
) -> Origins {
  require first <= group_lanes - strip_width
  claim every k in 0..strip_width {
    result[k] == frame.index(Point { x: xs[first + k], y: ys[first + k] })
  }

  width = u32(frame.width)
  var made = [u32(0); strip_width]
  for k in 0..strip_width { made[k] = u32(ys[first + k]) * width + u32(xs[first + k]) }
  made
}

simd fn fetch(job: Job, strips: [Strip], origins: [Origins], edit slab: [u8]) {
  require origins.size == strips.size
  proved require slab.size == job.slab_size
  proved require every i in 0..strips.size { job.is_fetched_by(strips[i], origins[i]) }
  claim every at in 0..slab.size {
    if (old slab)[at] == job.grey(at)
        or any i in 0..strips.size { job.is_in_strip(strips[i], at) } {
      slab[at] == job.grey(at)
    }
  }

  (pixels, top, width) = (job.source.pixels[..], job.top, job.source.frame.width)
  for number, strip in strips {
    start = (Int(strip.y) - top) * width + strip.x
    if strip.size == strip_width {
      edit out = slab[start..start + strip_width]
      for k in 0..strip_width { out[k] = pixels[origins[number][k]] }
    } else {
      for k in 0..Int(strip.size) { slab[start + k] = pixels[origins[number][k]] }
    }
  }
}
