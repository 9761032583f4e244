// Walks strays back into their rings, many side by side.
//
// Most walks take a step or two, and a few take thousands. So the walkers wait in queues, by how
// long they've been out, and a tile of them takes a number of steps that suits its queue.
import arrays
import ./courses { LegNumber, Round }
import ./lanes { Lane, Packed, each_lane, tile_size, tile_width }
import ./rings { Ring }
import ./picture { Point }
import ./shears { Shears }
import ./strays { Stray }

const queue_count = 5
const steps_by_queue: [Int; queue_count] = [1, 4, 16, 64, 256]
const slowest = queue_count - 1

type Queue = Int where 0 <= it < queue_count

// A tile's step takes as long as about this many steps of a lone walker.
const few = 3

// It has got as far as `at`, in one leg of its ring's course.
data Walker { place: Packed, at: Packed, ring: Ring, leg: LegNumber }

// A pixel of the twisted picture, and where it comes from.
pub data Arrival { place: Packed, origin: Packed }

pub type Crowd { queues: [List<Walker>; queue_count] }

pub fn Crowd.new() -> Crowd { Crowd { queues: arrays.filled_by(_ => List<Walker>()) } }

// Passes on any walkers that get to the end of their course meanwhile.
pub fn Crowd.add(edit self, round: Round, ring: Ring, stray: Stray, arrived: fn(Arrival)) {
  // Its first step is known not to be enough.
  @queues[1].push(Walker { place: stray.place, at: stray.at, ring, leg: stray.leg })
  if @queues[1].size < tile_size { return }
  while @queues.find_where(queue => queue.size >= tile_size) is some(queue) {
    @advance(round, queue, arrived)
  }
}

// Passes on all the rest.
pub fn Crowd.finish(edit self, round: Round, arrived: fn(Arrival)) {
  while @queues[..slowest].find_where(queue => not queue.is_empty()) is some(queue) {
    @advance(round, queue, arrived)
  }

  while not @queues[slowest].is_empty() {
    @advance(round, slowest, arrived)
    if @queues[slowest].size + @queues[0].size <= few {
      while @queues[slowest].pop() is some(walker) {
        @land(round, walk_alone(round, walker), arrived)
      }
    }

    // The tile has room to spare by now, so those that have begun another leg can ride along.
    while @queues[0].pop() is some(walker) { @queues[slowest].push(walker) }
  }
}

// Takes up to a tile of walkers from a queue, and moves them on.
fn Crowd.advance(edit self, round: Round, queue: Queue, arrived: fn(Arrival)) {
  first = max(@queues[queue].size - tile_size, 0)
  count = @queues[queue].size - first
  var tile = [Walker { place: 0, at: 0, ring: 0, leg: 0 }; tile_size]
  tile[..count].copy_from(@queues[queue][first..])
  @queues[queue].truncate(first)

  landed = if lanes.fits_f32(round.frame) {
    walk_together<F32>(round, edit tile[..count], steps_by_queue[queue])
  } else {
    walk_together<F64>(round, edit tile[..count], steps_by_queue[queue])
  }

  for lane, walker in tile[..count] {
    if (landed >> lane) & 1 == 0 {
      @queues[min(queue + 1, slowest)].push(walker)
    } else {
      @land(round, walker, arrived)
    }
  }
}

inline fn Crowd.land(edit self, round: Round, walker: Walker, arrived: fn(Arrival)) {
  if walker.leg + 1 < round.courses[walker.ring].legs.size {
    @queues[0].push(Walker { ..walker, leg: walker.leg + 1 })
  } else {
    arrived(Arrival { place: walker.place, origin: walker.at })
  }
}

// Finishes a walker's leg. A step in whole numbers is the quickest, once its tables have been made.
fn walk_alone(round: Round, walker: Walker) -> Walker {
  band = round.courses[walker.ring].band
  shears = Shears.new(round.frame, round.courses[walker.ring].legs[walker.leg].angle)
  var point = Point { x: lanes.column_of(walker.at), y: lanes.row_of(walker.at) }
  while not band.has(point) { point = shears.move(point) }
  Walker { ..walker, at: lanes.pack(u16(point.x), u16(point.y)) }
}

// Sends each walker through its leg's shears until it's in its ring, but at most `steps` times.
// Returns a bit for each one that has landed.
simd fn walk_together<T: Lane>(round: Round, edit walkers: [Walker], steps: Int) -> u64 {
  var points = [u32(0); tile_size]
  var rows = [T(0); tile_size], columns = [T(0); tile_size]
  var inners = [T(0); tile_size], outers = [T(0); tile_size]
  for lane, walker in walkers {
    course = round.courses[walker.ring]
    slopes = course.legs[walker.leg].slopes
    points[lane] = walker.at
    (rows[lane], columns[lane]) = (T(slopes.row), T(slopes.column))
    (inners[lane], outers[lane]) = (T(course.band.inner), T(course.band.outer))
  }

  torus = lanes.torus<T>(round.frame)
  var x = lanes.grid(T(0)), y = lanes.grid(T(0))
  each_lane((r, k) => {
    point = points[r * tile_width + k]
    (x[r][k], y[r][k]) =
      (lanes.biased<T>(lanes.column_of(point)), lanes.biased<T>(lanes.row_of(point)))
  })

  // A walker that has landed keeps going, so that no step has to wait for the test of the last one.
  // Its landing is noted, and is 0 until then.
  var landing_x = lanes.grid(T(0)), landing_y = lanes.grid(T(0))
  for _ in 0..steps {
    each_lane((r, k) => {
      x[r][k] = torus.across.wrap(torus.slide_across(x[r][k], y[r][k], rows[r * tile_width + k]))
    })

    each_lane((r, k) => {
      y[r][k] = torus.down.wrap(torus.slide_down(x[r][k], y[r][k], columns[r * tile_width + k]))
    })

    each_lane((r, k) => {
      lane = r * tile_width + k
      x[r][k] = torus.slide_across(x[r][k], y[r][k], rows[lane])
      wrapped = torus.across.wrap(x[r][k])
      lands =
        (landing_x[r][k] == 0.0) & torus.is_between(wrapped, y[r][k], inners[lane], outers[lane])
      landing_x[r][k] = if lands { wrapped } else { landing_x[r][k] }
      landing_y[r][k] = if lands { y[r][k] } else { landing_y[r][k] }
    })
  }

  var landed = lanes.grid(u32(0))
  each_lane((r, k) => {
    has_landed = landing_x[r][k] != 0.0
    end_x = if has_landed { landing_x[r][k] } else { torus.across.wrap(x[r][k]) }
    end_y = if has_landed { landing_y[r][k] } else { y[r][k] }
    points[r * tile_width + k] = lanes.packed(end_x, end_y)
    landed[r][k] = u32(has_landed)
  })

  for lane, edit walker in walkers { walker.at = points[lane] }
  lanes.mask(landed)
}
