part of slabs

spec fn Job.course(self) -> Course { @round.courses[@ring] }
spec fn Job.grey(self, at: Int) -> u8 { sketched(@source, @round, @top, at) }
spec fn Job.row_start(self, y: Int) -> Int { (y - @top) * @source.frame.width }

// Whether an index of the slab is in the job's ring.
spec fn Job.is_for(self, at: Int) -> Bool {
  ring_of(@source.frame, @source.frame.slab_point(@top, at)) == @ring
}

// Whether the columns start..end of a row are all in the slab and in the ring.
spec fn Job.has_run(self, y: Coordinate, start: Size, end: Size) -> Bool {
  @top <= y < @top + @slab_size / @source.frame.width
    and end <= @source.frame.width
    and every x in start..end { @course().band.has(Point { x, y }) }
}

spec fn Job.has_strip(self, strip: Strip) -> Bool {
  @has_run(strip.y, strip.x, Int(strip.x) + strip.size)
}

spec fn Job.has_stretches(self, stretches: [Stretch]) -> Bool {
  every it in stretches { @has_run(it.y, it.run.start, it.run.end) }
}

// Whether an index of the slab is among the columns start..end of a row.
spec fn Job.is_in_run(self, y: Int, start: Int, end: Int, at: Int) -> Bool {
  start <= at - @row_start(y) < end
}

spec fn Job.is_in_strip(self, strip: Strip, at: Int) -> Bool {
  @is_in_run(strip.y, strip.x, Int(strip.x) + strip.size, at)
}

spec fn Job.is_in_stretches(self, stretches: [Stretch], at: Int) -> Bool {
  any it in stretches { @is_in_run(it.y, it.run.start, it.run.end, at) }
}

// The same, of just the first windows of each stretch.
spec fn Job.is_in_windows(self, stretches: [Stretch], windows: Int, at: Int) -> Bool {
  any it in stretches {
    @is_in_run(it.y, it.run.start, min(it.run.start + windows * window_width, it.run.end), at)
  }
}

spec fn Bundle.suits(self, job: Job) -> Bool {
  every i in 0..@count { job.has_strip(@strips[i]) }
}

spec fn Bundle.holds(self, job: Job, at: Int) -> Bool {
  any i in 0..@count { job.is_in_strip(@strips[i], at) }
}

// Whether a pixel has been drawn, or will be with this bundle.
spec fn Bundle.sees_to(self, job: Job, slab: [u8], at: Int) -> Bool {
  slab.get(at) == job.grey(at) or @holds(job, at)
}

spec fn is_spread(strips: [Strip], lane: Int, x: u16, y: u16) -> Bool {
  strips.get(lane / strip_width) is some(strip)
    and y == strip.y
    and x == (strip.x + lane % strip_width) % 0x1_0000
}

// Whether these are the origins of those of a strip's pixels that are in the picture.
spec fn is_traced(course: Course, strip: Strip, origins: Origins) -> Bool {
  opaque

  frame = course.band.frame
  strip.y >= frame.height or every k in 0..min(strip_width, frame.width - strip.x) {
    origins[k]
      == frame.index(course.unwalked(course.legs.size, Point { x: strip.x + k, y: strip.y }))
  }
}

// Whether a strip is in the slab, and these origins hold its greys.
spec fn Job.is_fetched_by(self, strip: Strip, origins: Origins) -> Bool {
  start = @row_start(strip.y) + strip.x
  0 <= start and start + strip.size <= @slab_size and every k in 0..Int(strip.size) {
    origins[k] < @source.pixels.size and @source.pixels[origins[k]] == @grey(start + k)
  }
}

proof fn traced_strip_is_fetched(job: Job, strip: Strip, origins: Origins) {
  require job.has_strip(strip), is_traced(job.course(), strip, origins)

  claim job.is_fetched_by(strip, origins)

  slab_row(job.source.frame, job.top, job.slab_size, strip.y)
  start = job.row_start(strip.y) + strip.x
  prove every k in 0..Int(strip.size) {
    origins[k] < job.source.pixels.size and job.source.pixels[origins[k]] == job.grey(start + k)
  } by {
    goes_by_its_ring(job.round, job.ring, Point { x: strip.x + k, y: strip.y })
  }
}

proof fn row_of_job(job: Job, y: Coordinate) {
  require job.top <= y < job.top + job.slab_size / job.source.frame.width

  claim job.course().band.frame == job.source.frame
  claim 0 <= job.row_start(y) and job.row_start(y + 1) == job.row_start(y) + job.source.frame.width
  claim job.row_start(y + 1) <= job.slab_size
  claim every at in job.row_start(y)..job.row_start(y + 1) {
    job.is_for(at) == job.course().band.has(Point { x: at - job.row_start(y), y })
  }

  slab_row(job.source.frame, job.top, job.slab_size, y)
}

proof fn untwisted_rings_are_copied(source: Picture, round: Round, top: Coordinate, at: Int) {
  require round.frame == source.frame, 0 <= at, top * source.frame.width + at < source.frame.area()

  claim if round.course_at(source.frame.slab_point(top, at)).legs.is_empty() {
    sketched(source, round, top, at) == source.pixels[top * source.frame.width + at]
  }
}
