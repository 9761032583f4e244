part of walks

pub proof fn comes_back(band: Band, angle: Angle, start: Point) {
  require band.frame.has(start), band.has(start)

  claim band.has(landing(band, angle, start))

  if not band.has(landing(band, angle, start)) {
    // The walk would have visited more different places than the picture has.
    visits = range_list(0, band.frame.area() + 1)
    prove every later in 0..visits.size {
      every earlier in 0..later {
        band.frame.index(after(band, angle, start, earlier))
          != band.frame.index(after(band, angle, start, later))
      }
    } by {
      retrace(band, angle, start, earlier, earlier)
      retrace(band, angle, start, later, earlier)
    }

    pigeonhole_in_range(
      visits,
      steps => band.frame.index(after(band, angle, start, steps)),
      0,
      band.frame.area(),
    )
  }
}

pub proof fn opposite_angle_walks_back(band: Band, angle: Angle, start: Point) {
  require band.frame.has(start), band.has(start)

  claim landing(band, -angle, landing(band, angle, start)) == start

  end = landing(band, angle, start)
  (out, back) = (length(band, angle, start), length(band, -angle, end))
  retrace(band, angle, start, out, min(out, back))
}

// The opposite angle visits the same places, in reverse order.
proof fn retrace(band: Band, angle: Angle, start: Point, out: Int, back: Int) {
  require band.frame.has(start), 0 <= back <= out

  claim after(band, -angle, after(band, angle, start, out), back)
    == after(band, angle, start, out - back)

  if back > 0 {
    retrace(band, angle, start, out, back - 1)
    opposite_angle_goes_back(band.frame, angle, after(band, angle, start, out - back))
  }
}

// A walk either ends with its next step, or goes on from there.
pub proof fn takes_a_step(band: Band, angle: Angle, start: Point) {
  require band.frame.has(start)

  spec next = sheared(band.frame, angle, start)
  claim if band.has(next) { landing(band, angle, start) == next }
  claim if not band.has(next) and band.has(landing(band, angle, start)) {
    landing(band, angle, next) == landing(band, angle, start)
      and length(band, angle, next) < length(band, angle, start)
  }

  prove after(band, angle, start, 1) == next
  if not band.has(next) and band.has(landing(band, angle, start)) {
    (whole, rest) = (length(band, angle, start), length(band, angle, next))
    starts_later(band, angle, start, whole - 1)
  }
}

proof fn starts_later(band: Band, angle: Angle, start: Point, steps: Int) {
  require steps >= 0

  claim after(band, angle, sheared(band.frame, angle, start), steps)
    == after(band, angle, start, steps + 1)

  if steps > 0 { starts_later(band, angle, start, steps - 1) }
}
