// Walks strays back into their rings, many side by side.
//
// Most walks take a step or two, and a few take thousands. So the walkers wait in queues, by how
// long they've been out, and a tile of them takes a number of steps that suits its queue.
import masks
import ./courses { Leg, LegNumber, Round }
import ./lanes { Edges, Lane, Packed, Rate, Slopes, Tile, Torus, tile_size }
import ./patches { Patch, Pile }
import ./picture { Frame }
import ./rings { Ring, ring_count }
import ./shears { Shears }
import ./strays { Stray }

const queue_count = 5
const steps_by_queue: [Int; queue_count] = [1, 4, 16, 64, 256]
const slowest = queue_count - 1

type Queue = Int where 0 <= it < queue_count

// A tile's step takes as long as about this many steps of a lone walker.
const few = 3

// A ring in one byte, which keeps a walker small.
type RingNumber = u8 where it < ring_count

// It has got as far as `at`, in one leg of its ring's course. Its twin takes the opposite path.
data Walker { place: Packed, at: Packed, ring: RingNumber, leg: LegNumber, has_twin: Bool }

fn Walker.twin(self, frame: Frame) -> Walker {
  Walker { ..self, place: @place.opposite(frame), at: @at.opposite(frame), has_twin: false }
}

inline fn Walker.current_leg(self, round: Round) -> Leg {
  round.courses[@ring].legs.get(@leg) else panic("a walker stops at the end of its course")
}

pub type Crowd {
  queues: [List<Walker>; queue_count],
  spare: List<Walker> = [],
  arrived: Pile = Pile {},
}

pub fn Crowd.new() -> Crowd { Crowd { queues: [List<Walker>(); queue_count] } }

pub fn Crowd.add(edit self, round: Round, ring: Ring, strays: [Stray]) {
  for stray in strays {
    // Its first step is known not to be enough.
    Stray { place, at, leg, has_twin } = stray
    @queues[1].push(Walker { place, at, ring: u8(ring), leg, has_twin })
    if @queues[1].size >= tile_size { @advance_full_tiles(round) }
  }
}

fn Crowd.advance_full_tiles(edit self, round: Round) {
  while @queues.find_where(queue => queue.size >= tile_size) is some(queue) {
    @advance(round, queue)
  }
}

// Takes every walker to the end of its course, and returns a patch for each.
pub fn Crowd.finish(edit self, round: Round) -> Pile {
  while @queues.find_where(queue => not queue.is_empty()) is some(queue) {
    @advance(round, queue)
    if queue == slowest { @hurry_the_last(round) }
  }

  replace(edit @arrived, Pile {})
}

fn Crowd.hurry_the_last(edit self, round: Round) {
  if @queues[slowest].size + @queues[0].size <= few {
    while @queues[slowest].pop() is some(walker) {
      @land(round, walk_alone(round, walker))
      if walker.has_twin { @land(round, walk_alone(round, walker.twin(round.frame))) }
    }
  }

  // The tile has room to spare by now, so those that have begun another leg can ride along.
  while @queues[0].pop() is some(walker) { @queues[slowest].push(walker) }
}

// Takes up to a tile of walkers from a queue, and moves them on.
fn Crowd.advance(edit self, round: Round, queue: Queue) {
  first = max(@queues[queue].size - tile_size, 0)
  var walkers = replace(edit @spare, [])
  walkers.clear()
  walkers.extend(@queues[queue][first..])
  @queues[queue].truncate(first)

  walked = walk_together(round, walkers, steps_by_queue[queue])
  for lane, walker in walkers {
    var moved = Walker { ..walker, at: walked.ends.at(lane) }
    if lanes.has(walked.parted, lane) and walker.has_twin {
      @queues[queue].push(walker.twin(round.frame))
      moved.has_twin = false
    }

    if lanes.has(walked.landed, lane) {
      @land(round, moved)
    } else {
      @queues[min(queue + 1, slowest)].push(moved)
    }
  }

  @spare = walkers
}

inline fn Crowd.land(edit self, round: Round, walker: Walker) {
  if walker.leg + 1 < round.courses[walker.ring].legs.size {
    @queues[0].push(Walker { ..walker, leg: walker.leg + 1 })
  } else {
    edit patches = if walker.has_twin { @arrived.pairs } else { @arrived.singles }
    patches.push(Patch { place: walker.place, origin: walker.at })
  }
}

// Finishes a walker's leg. A step by the tables is the quickest, once they've been made.
fn walk_alone(round: Round, walker: Walker) -> Walker {
  band = round.courses[walker.ring].band
  shears = Shears.new(band.frame, walker.current_leg(round).angle)
  var point = shears.move(walker.at.point())
  while not band.has(point) { point = shears.move(point) }

  Walker { ..walker, at: lanes.pack(point), has_twin: false }
}

// The slopes and the ring of each lane, laid out for vectors.
data Routes {
  row_steepness: [u16; tile_size] = [0; tile_size],
  row_sign: [i16; tile_size] = [0; tile_size],
  column_steepness: [u16; tile_size] = [0; tile_size],
  column_sign: [i16; tile_size] = [0; tile_size],
  inner: [u32; tile_size] = [0; tile_size],
  span: [u32; tile_size] = [0; tile_size],
}

inline fn Routes.put(edit self, k: Lane, slopes: Slopes, edges: Edges) {
  (@row_steepness[k], @row_sign[k]) = (slopes.row.steepness, slopes.row.sign)
  (@column_steepness[k], @column_sign[k]) = (slopes.column.steepness, slopes.column.sign)
  (@inner[k], @span[k]) = (edges.inner, edges.span)
}

inline fn Routes.slopes(self, k: Lane) -> Slopes {
  Slopes {
    row: Rate { steepness: @row_steepness[k], sign: @row_sign[k] },
    column: Rate { steepness: @column_steepness[k], sign: @column_sign[k] },
  }
}

inline fn Routes.edges(self, k: Lane) -> Edges { Edges { inner: @inner[k], span: @span[k] } }

// Where a tile of walkers have got to, which have landed, and which have parted from their twins.
data Walked { ends: Tile, landed: u64, parted: u64 }

// Sends each walker through its leg's shears until it's in its ring, but at most `steps` times.
simd fn walk_together(round: Round, walkers: [Walker], steps: Int) -> Walked {
  require walkers.size <= tile_size

  var tile = Tile {}, routes = Routes {}
  for lane, walker in walkers {
    tile.put(lane, walker.at)
    routes.put(lane, walker.current_leg(round).slopes, Edges(round.courses[walker.ring].band))
  }

  // A walker that has landed keeps going, so that no step has to wait for the test of the last one.
  // Only its end stays put.
  torus = Torus(round.frame)
  var ends = copy tile, landed = [u16(0); tile_size]
  for _ in 0..steps {
    tile.move(torus, proof_only([]), k => routes.slopes(k))
    for k in 0..tile_size {
      ends.x[k] = if landed[k] == 0 { tile.x[k] } else { ends.x[k] }
      ends.y[k] = if landed[k] == 0 { tile.y[k] } else { ends.y[k] }
      landed[k] = if torus.is_between(tile.at(k), routes.edges(k)) { 1 } else { landed[k] }
    }
  }

  Walked { ends, landed: masks.bitmask_x64(k => landed[k] != 0), parted: tile.parted() }
}
