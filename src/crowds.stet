// Walks strays back into their rings, many side by side.
//
// Most walks take a step or two, and a few take thousands. So the walkers wait in queues, by how
// long they've been out, and a tile of them takes a number of steps that suits its queue.
import ./courses { Leg, LegNumber, Round }
import ./lanes { Lane, Packed, each_lane, tile_size }
import ./patches { Patch, Pile }
import ./picture { Frame }
import ./rings { Ring }
import ./shears { Shears }
import ./strays { Stray }

const queue_count = 5
const steps_by_queue: [Int; queue_count] = [1, 4, 16, 64, 256]
const slowest = queue_count - 1

type Queue = Int where 0 <= it < queue_count

// A tile's step takes as long as about this many steps of a lone walker.
const few = 3

// It has got as far as `at`, in one leg of its ring's course. Its twin takes the opposite path.
data Walker { place: Packed, at: Packed, ring: Ring, leg: LegNumber, has_twin: Bool }

fn Walker.twin(self, frame: Frame) -> Walker {
  (place, at) = (lanes.opposite(frame, @place), lanes.opposite(frame, @at))
  Walker { ..self, place, at, has_twin: false }
}

inline fn Walker.current_leg(self, round: Round) -> Leg {
  round.courses[@ring].legs.get(@leg) else panic("a walker stops at the end of its course")
}

pub type Crowd {
  queues: [List<Walker>; queue_count],
  spare: List<Walker> = [],
  arrived: Pile = Pile {},
}

pub fn Crowd.new() -> Crowd { Crowd { queues: [List<Walker>(); queue_count] } }

pub fn Crowd.add(edit self, round: Round, ring: Ring, stray: Stray) {
  // Its first step is known not to be enough.
  Stray { place, at, leg, has_twin } = stray
  @queues[1].push(Walker { place, at, ring, leg, has_twin })
  if @queues[1].size < tile_size { return }
  while @queues.find_where(queue => queue.size >= tile_size) is some(queue) {
    @advance(round, queue)
  }
}

// Takes every walker to the end of its course, and returns a patch for each.
pub fn Crowd.finish(edit self, round: Round) -> Pile {
  while @queues[..slowest].find_where(queue => not queue.is_empty()) is some(queue) {
    @advance(round, queue)
  }

  while not @queues[slowest].is_empty() {
    @advance(round, slowest)
    if @queues[slowest].size + @queues[0].size <= few {
      while @queues[slowest].pop() is some(walker) {
        @land(round, walk_alone(round, walker))
        if walker.has_twin { @land(round, walk_alone(round, walker.twin(round.frame))) }
      }
    }

    // The tile has room to spare by now, so those that have begun another leg can ride along.
    while @queues[0].pop() is some(walker) { @queues[slowest].push(walker) }
  }

  replace(edit @arrived, Pile {})
}

// Takes up to a tile of walkers from a queue, and moves them on.
fn Crowd.advance(edit self, round: Round, queue: Queue) {
  first = max(@queues[queue].size - tile_size, 0)
  var walkers = replace(edit @spare, [])
  walkers.clear()
  walkers.extend(@queues[queue][first..])
  @queues[queue].truncate(first)

  var ends = [Packed(0); tile_size]
  (landed, parted) = if lanes.fits_f32(round.frame) {
    walk_together<F32>(round, walkers, steps_by_queue[queue], edit ends)
  } else {
    walk_together<F64>(round, walkers, steps_by_queue[queue], edit ends)
  }

  for lane, walker in walkers {
    var moved = Walker { ..walker, at: ends[lane] }
    if lanes.has(parted, lane) and walker.has_twin {
      @queues[queue].push(walker.twin(round.frame))
      moved.has_twin = false
    }

    if lanes.has(landed, lane) {
      @land(round, moved)
    } else {
      @queues[min(queue + 1, slowest)].push(moved)
    }
  }

  @spare = walkers
}

inline fn Crowd.land(edit self, round: Round, walker: Walker) {
  if walker.leg + 1 < round.courses[walker.ring].legs.size {
    @queues[0].push(Walker { ..walker, leg: walker.leg + 1 })
  } else {
    edit patches = if walker.has_twin { @arrived.pairs } else { @arrived.singles }
    patches.push(Patch { place: walker.place, origin: walker.at })
  }
}

// Finishes a walker's leg. A step in whole numbers is the quickest, once its tables have been made.
fn walk_alone(round: Round, walker: Walker) -> Walker {
  band = round.courses[walker.ring].band
  shears = Shears.new(band.frame, walker.current_leg(round).angle)
  var point = shears.move(lanes.unpack(band.frame, walker.at))
  while not band.has(point) { point = shears.move(point) }

  Walker { ..walker, at: lanes.pack(u16(point.x), u16(point.y)), has_twin: false }
}

// Sends each walker through its leg's shears until it's in its ring, but at most `steps` times.
// Returns which of them have landed, and which have parted from their twins.
simd fn walk_together<T: Lane>(
  round: Round,
  walkers: [Walker],
  steps: Int,
  edit ends: [Packed; tile_size],
) -> (u64, u64) {
  require walkers.size <= tile_size

  var rows = [T(0); tile_size], columns = [T(0); tile_size]
  var inners = [T(0); tile_size], outers = [T(0); tile_size]
  for lane, walker in walkers {
    course = round.courses[walker.ring]
    slopes = walker.current_leg(round).slopes
    ends[lane] = walker.at
    (rows[lane], columns[lane]) = (T(slopes.row), T(slopes.column))
    (inners[lane], outers[lane]) = (T(course.band.inner), T(course.band.outer))
  }

  torus = lanes.torus<T>(round.frame)
  var tile = lanes.tile<T>(ends)
  (row, column) = (lanes.grid_of(rows), lanes.grid_of(columns))
  (inner, outer) = (lanes.grid_of(inners), lanes.grid_of(outers))

  // A walker that has landed keeps going, so that no step has to wait for the test of the last one.
  // Its landing is noted, and is 0 until then.
  var landing_x = lanes.grid(T(0)), landing_y = lanes.grid(T(0))
  for _ in 0..steps {
    tile.move(torus, row, column)
    each_lane((r, k) => {
      (x, y) = (torus.across.wrap(tile.x[r][k]), tile.y[r][k])
      lands = (landing_x[r][k] == 0.0) & torus.is_between(x, y, inner[r][k], outer[r][k])
      landing_x[r][k] = if lands { x } else { landing_x[r][k] }
      landing_y[r][k] = if lands { y } else { landing_y[r][k] }
    })
  }

  tile.wrap_last_shear(torus)
  each_lane((r, k) => {
    has_landed = landing_x[r][k] != 0.0
    tile.x[r][k] = if has_landed { landing_x[r][k] } else { tile.x[r][k] }
    tile.y[r][k] = if has_landed { landing_y[r][k] } else { tile.y[r][k] }
  })

  tile.store(edit ends)
  (lanes.mask((r, k) => landing_x[r][k] != 0.0), tile.parted())
}
