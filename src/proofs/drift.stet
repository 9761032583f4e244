part of shears

// Shears that don't wrap keep a point at nearly the same distance from the centre. Here a point is
// its two offsets from the centre.

spec fn rounded(slope: Int, offset: Int) -> Int {
  claim 2 * (one * result - slope * offset).abs() <= one

  exact = slope * offset
  if exact < 0 { -((one / 2 - exact) / one) } else { (one / 2 + exact) / one }
}

// Exact slopes a and b would have 2a + a²b + b = 0. This is that sum for the rounded ones, times
// the cube of `one`.
spec fn mismatch(a: Int, b: Int) -> Int { 2 * a * one * one + a * a * b + b * one * one }

proof fn slopes_match(angle: Angle) {
  claim mismatch(row_slope(angle), column_slope(angle)).abs() <= 1 << 33
}

// If a point is inside the inner circle and its first shear doesn't wrap, it ends up inside the
// outer one. If it's outside the outer, it ends up outside the inner.
pub proof fn drift_is_small(frame: Frame, angle: Angle, point: Point, inner: Int, outer: Int) {
  require 0 <= inner, 0 <= outer, frame.has(point), frame.fits_circle(outer * outer)
  require 0 <= point.x + slide(row_slope(angle), point.y, frame.height) < frame.width
  require outer >= max_drift, square(frame, point) < (outer - max_drift) * (outer - max_drift)

  claim square(frame, sheared(frame, angle, point)) < outer * outer
  claim if square(frame, point) >= (inner + max_drift) * (inner + max_drift) {
    square(frame, sheared(frame, angle, point)) >= inner * inner
  }

  (a, b) = (row_slope(angle), column_slope(angle))
  (x, y) = (point.x - frame.width / 2, point.y - frame.height / 2)
  x1 = x + rounded(a, y)
  y1 = y + rounded(b, x1)
  x2 = x1 + rounded(a, y1)
  slide_is_rounded(a, point.y, frame.height)
  slopes_match(angle)
  squares_are_close(a, b, x, y, x1, y1, x2)
  stays_within(x, y, x2, y1, outer - max_drift)
  if x2 * x2 + y1 * y1 < inner * inner { stays_within(x2, y1, x, y, inner) }

  // So the other two shears don't wrap either.
  fits_in_frame(frame, outer * outer, x2, y1)
  slide_is_rounded(a, y1 + frame.height / 2, frame.height)
  stays_put(point.x, rounded(a, y), frame.width)
  stays_put(point.y, rounded(b, x1), frame.height)
  prove sheared(frame, angle, point) == Point { x: x2 + frame.width / 2, y: y1 + frame.height / 2 }
}

pub spec fn square(frame: Frame, point: Point) -> Int {
  (x, y) = (point.x - frame.width / 2, point.y - frame.height / 2)
  x * x + y * y
}

proof fn slide_is_rounded(slope: Slope, line: Coordinate, count: Side) {
  claim slide(slope, line, count) == rounded(slope, line - count / 2)
}

proof fn stays_put(at: Int, distance: Int, length: Side) {
  require 0 <= at + distance < length

  claim slid(at, distance, length) == at + distance
}

pub proof fn fits_in_frame(frame: Frame, limit: Int, x: Int, y: Int) {
  require frame.fits_circle(limit), x * x + y * y < limit

  claim 2 * max(x.abs(), y.abs()) < min(frame.width, frame.height)
}

proof fn smaller_root(a: Int, b: Int) {
  require b >= 0, a * a < b * b

  claim a.abs() < b
}

// Whether two points' squared distances differ by no more than the drift allows.
spec fn are_close(x: Int, y: Int, u: Int, v: Int) -> Bool {
  (u * u + v * v - x * x - y * y).abs() <= max_drift * max((x + u).abs(), (y + v).abs())
}

proof fn squares_are_close(a: Slope, b: Slope, x: Int, y: Int, x1: Int, y1: Int, x2: Int) {
  require mismatch(a, b).abs() <= 1 << 33, x1.abs() <= 1 << 15
  require x1 == x + rounded(a, y), y1 == y + rounded(b, x1), x2 == x1 + rounded(a, y1)

  claim are_close(x, y, x2, y1)

  // The three slides' rounding errors.
  (e1, e2, e3) = (one * (x1 - x) - a * y, one * (y1 - y) - b * x1, one * (x2 - x1) - a * y1)
  p = mismatch(a, b) * x1 + (one * one + a * a) * e2 + a * one * (e3 - e1)
  q = one * one * (e1 + e3)
  prove one * one * one * (x2 * x2 + y1 * y1 - x * x - y * y) == p * (y + y1) + q * (x + x2)

  product_is_within(mismatch(a, b), x1, 1 << 33, 1 << 15)
  product_is_within(one * one + a * a, e2, 2 * one * one, one / 2)
  product_is_within(a * one, e3 - e1, one * one, (e3 - e1).abs())

  // The slopes' mismatch adds at most a pixel, the middle slide another, and the outer two a third.
  prove p.abs() + q.abs() <= max_drift * one * one * one
  sum_is_within(p, y + y1, q, x + x2, max_drift * one * one * one)
}

proof fn product_is_within(a: Int, b: Int, most_a: Int, most_b: Int) {
  require a.abs() <= most_a, b.abs() <= most_b

  claim (a * b).abs() <= most_a * most_b
}

proof fn sum_is_within(p: Int, m: Int, q: Int, n: Int, most: Int) {
  require p.abs() + q.abs() <= most

  claim (p * m + q * n).abs() <= most * max(m.abs(), n.abs())
}

proof fn stays_within(x: Int, y: Int, u: Int, v: Int, radius: Int) {
  require are_close(x, y, u, v), radius >= 0, x * x + y * y < radius * radius

  claim u * u + v * v < (radius + max_drift) * (radius + max_drift)

  smaller_root(x, radius)
  smaller_root(y, radius)
  far = max(max(u.abs(), v.abs()), radius + max_drift)
  prove u * u + v * v < radius * radius + max_drift * (radius + far)
}
