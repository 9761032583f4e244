// Walks strays back into their rings, many side by side.
//
// Most walks take a step or two, and a few take thousands. So the walkers wait in queues, by how
// long they've been out, and a tile of them takes a number of steps that suits its queue.
part proofs/crowds

import ./courses { Course, LegNumber, Round }
import ./lanes { Edges, Lane, Packed, Rate, Slopes, Tile, Torus, tile_size }
import ./patches { Patch, Pile }
import ./picture { Frame, Point }
import ./rings { Ring, ring_count, twins_share_a_ring }
import ./shears { Angle, Shears }
import ./strays { Stray }
import ./walks

const queue_count = 5
const steps_by_queue: [Int; queue_count] = [1, 4, 16, 64, 256]
const slowest = queue_count - 1

type Queue = Int where 0 <= it < queue_count

// A tile's step takes as long as about this many steps of a lone walker.
const few = 3

// A ring in one byte, which keeps a walker small.
type RingNumber = u8 where it < ring_count

// It has got as far as `at`, in one leg of its ring's course. Its twin takes the opposite path.
data Walker { place: Packed, at: Packed, ring: RingNumber, leg: LegNumber, has_twin: Bool }

fn Walker.twin(self, frame: Frame) -> Walker {
  Walker { ..self, place: @place.opposite(frame), at: @at.opposite(frame), has_twin: false }
}

pub type Crowd {
  pub readonly round: read Round,
  queues: [List<Walker>; queue_count],
  spare: List<Walker> = [],
  arrived: Pile = Pile {},
}
  claim every queue in 0..queue_count { are_sound(@round, @queues[queue]) }
  claim @arrived.is_right(@round)

// Whether a place has a walker or a patch.
pub spec fn Crowd.has(self, place: Point) -> Bool {
  opaque

  @arrived.has(@round.frame, place)
    or any queue in 0..queue_count { is_among(@round.frame, @queues[queue], place) }
}

pub fn Crowd.new(round: Round) -> Crowd {
  claim result.round == round

  Crowd { round, queues: [List<Walker>(); queue_count] }
}

pub fn Crowd.add(edit self, ring: Ring, found: [Stray]) {
  proved require strays.are_sound(@round.courses[ring], found)
  claim terminates
  claim @keeps_all(old self)
  claim every place: Point {
    if strays.is_listed(@round.frame, found, place) { @has(place) }
  }

  for stray in found {
    // Its first step is known not to be enough.
    Stray { place, at, leg, has_twin } = stray
    @enqueue(1, Walker { place, at, ring: u8(ring), leg, has_twin })
    if @queues[1].size >= tile_size { @advance_full_tiles() }
  }
}

fn Crowd.advance_full_tiles(edit self) {
  claim @keeps_all(old self)

  while @queues.find_where(queue => queue.size >= tile_size) is some(queue) {
    decreases @work()

    @advance(queue)
  }
}

// Takes every walker to the end of its course, and returns a patch for each.
pub fn Crowd.finish(edit self) -> Pile {
  claim terminates
  claim result.is_right(old @round)
  claim every place: Point {
    if (old self).has(place) { result.has((old @round).frame, place) }
  }

  while @queues.find_where(queue => not queue.is_empty()) is some(queue) {
    invariant @keeps_all(old self)
    decreases @work()

    @advance(queue)
    if queue == slowest { @hurry_the_last() }
  }

  replace(edit @arrived, Pile {})
}

fn Crowd.hurry_the_last(edit self) {
  claim @keeps_all(old self) and @work() <= (old self).work()

  if @queues[slowest].size + @queues[0].size <= few {
    for _ in 0..@queues[slowest].size {
      invariant @keeps_all(old self) and @work() <= (old self).work()

      walker = @dequeue(slowest) else break
      @walk_alone(Walker { ..walker, has_twin: false })
      if walker.has_twin { @walk_alone(walker.twin(@round.frame)) }
    }
  }

  // The tile has room to spare by now, so those that have begun another leg can ride along.
  for _ in 0..@queues[0].size {
    invariant @keeps_all(old self) and @work() <= (old self).work()

    walker = @dequeue(0) else break
    @enqueue(slowest, walker)
  }
}

// Finishes a walker's leg. A step by the tables is the quickest, once they've been made.
fn Crowd.walk_alone(edit self, walker: Walker) {
  proved require walker.is_sound(@round) and not walker.has_twin
  claim @gains(old self, walker) and @work() <= (old self).work() + walker.work(@round, walker.leg)

  course = @round.courses[walker.ring]
  proof courses.a_walk_is_progress(course, walker.leg, walker.place.point(), walker.at.point())
  shears = Shears.new(course.band.frame, course.legs[walker.leg].angle)
  end = lanes.pack(walks.walk(course.band, shears, walker.at.point()))
  @land(Walker { ..walker, at: end })
}

// Takes up to a tile of walkers from a queue, and moves them on.
fn Crowd.advance(edit self, queue: Queue) {
  proved require not @queues[queue].is_empty()
  claim @keeps_all(old self) and @work() < (old self).work()

  walkers = @dequeue_tile(queue)
  spec without = self
  walked = walk_together(@round, walkers, steps_by_queue[queue])
  for lane, walker in walkers {
    invariant @keeps_all(without)
      and @work() + lane <= without.work() + work_of(@round, walkers[..lane])
    invariant every place: Point {
      if is_among(@round.frame, walkers[..lane], place) { @has(place) }
    }

    @move_on(
      queue,
      walker,
      walked.ends.at(lane),
      lanes.has(walked.landed, lane),
      lanes.has(walked.parted, lane),
    )
  }

  @spare = walkers
}

inline fn Crowd.move_on(
  edit self,
  queue: Queue,
  walker: Walker,
  end: Packed,
  has_landed: Bool,
  has_parted: Bool,
) {
  proved require walker.is_sound(@round) and walker.has_reached(@round, end, has_landed, has_parted)
  claim @gains(old self, walker) and @work() < (old self).work() + walker.work(@round, walker.leg)

  // A twin that has parted goes again from where they were last together.
  if has_parted and walker.has_twin { @enqueue(queue, walker.twin(@round.frame)) }
  moved = Walker { ..walker, at: end, has_twin: walker.has_twin and not has_parted }
  if has_landed { @land(moved) } else { @enqueue(min(queue + 1, slowest), moved) }
}

inline fn Crowd.land(edit self, walker: Walker) {
  proved require walker.leg < walker.course(@round).legs.size
    and walker.is_on_the_way(@round, walker.leg + 1)
  claim @gains(old self, walker)
    and @work() <= (old self).work() + walker.work(@round, walker.leg + 1)

  if walker.leg + 1 < @round.courses[walker.ring].legs.size {
    @enqueue(0, Walker { ..walker, leg: walker.leg + 1 })
    return
  }

  patch = Patch { place: walker.place, origin: walker.at }
  proof arrival_is_right(@round, walker)
  if walker.has_twin { @arrived.pairs.push(patch) } else { @arrived.singles.push(patch) }
}

inline fn Crowd.enqueue(edit self, queue: Queue, walker: Walker) {
  proved require walker.is_sound(@round)
  claim @gains(old self, walker) and @work() == (old self).work() + walker.work(@round, walker.leg)

  @queues[queue].push(walker)
}

inline fn Crowd.dequeue(edit self, queue: Queue) -> Walker? {
  claim if result is some(walker) {
    @has_given_up(old self, [walker])
  } else {
    @has_given_up(old self, [])
  }

  @queues[queue].pop()
}

inline fn Crowd.dequeue_tile(edit self, queue: Queue) -> List<Walker> {
  claim result.size == min((old @queues[queue]).size, tile_size) and @has_given_up(old self, result)

  first = max(@queues[queue].size - tile_size, 0)
  var walkers = replace(edit @spare, [])
  walkers.clear()
  walkers.extend(@queues[queue][first..])
  @queues[queue].truncate(first)
  prove (old @queues[queue]) == @queues[queue] + walkers
  walkers
}

// The slopes and the ring of each lane, laid out for vectors.
data Routes {
  row_steepness: [u16; tile_size] = [0; tile_size],
  row_sign: [i16; tile_size] = [0; tile_size],
  column_steepness: [u16; tile_size] = [0; tile_size],
  column_sign: [i16; tile_size] = [0; tile_size],
  inner: [u32; tile_size] = [0; tile_size],
  span: [u32; tile_size] = [0; tile_size],
}

inline fn Routes.put(edit self, k: Lane, slopes: Slopes, edges: Edges) {
  (@row_steepness[k], @row_sign[k]) = (slopes.row.steepness, slopes.row.sign)
  (@column_steepness[k], @column_sign[k]) = (slopes.column.steepness, slopes.column.sign)
  (@inner[k], @span[k]) = (edges.inner, edges.span)
}

inline fn Routes.slopes(self, k: Lane) -> Slopes {
  Slopes {
    row: Rate { steepness: @row_steepness[k], sign: @row_sign[k] },
    column: Rate { steepness: @column_steepness[k], sign: @column_sign[k] },
  }
}

inline fn Routes.edges(self, k: Lane) -> Edges { Edges { inner: @inner[k], span: @span[k] } }

// Returns a tile of walkers, and their routes.
inline fn line_up(round: Round, walkers: [Walker]) -> (Tile, Routes) {
  require walkers.size <= tile_size
  proved require are_sound(round, walkers)
  claim every k in 0..walkers.size {
    result.0.at(k) == walkers[k].at and result.1.suits(round, walkers[k], k)
  }

  var tile = Tile {}, routes = Routes {}
  for lane, walker in walkers {
    course = round.courses[walker.ring]
    tile.put(lane, walker.at)
    routes.put(lane, course.legs[walker.leg].slopes, Edges(course.band))
  }

  (tile, routes)
}

// Where a tile of walkers have got to, which have landed, and which have parted from their twins.
data Walked { ends: Tile, landed: u64, parted: u64 }

// Sends each walker through its leg's shears until it's in its ring, but at most `steps` times.
simd fn walk_together(round: Round, walkers: [Walker], steps: Int) -> Walked {
  require walkers.size <= tile_size
  proved require are_sound(round, walkers) and steps > 0
  claim every k in 0..walkers.size {
    walkers[k].has_reached(
      round,
      result.ends.at(k),
      lanes.has(result.landed, k),
      lanes.has(result.parted, k),
    )
  }

  (starts, routes) = line_up(round, walkers)
  torus = Torus(round.frame)
  var tile = copy starts, ends = copy starts, landed = [u16(0); tile_size]
  for step in 0..steps {
    invariant every k in 0..walkers.size {
      is_walking(round, walkers[k], k, step, tile, ends, landed[k])
    }

    spec (tile_before, ends_before, landed_before) = (tile, ends, landed)
    tile.move(torus, proof_only(walkers.map(walker => walker.angle(round))), k => routes.slopes(k))
    note_landings(torus, routes, tile, edit ends, edit landed)
    prove every k in 0..walkers.size {
      is_walking(round, walkers[k], k, step + 1, tile, ends, landed[k])
    } by {
      walks_on(
        round,
        walkers[k],
        k,
        step,
        tile_before,
        ends_before,
        landed_before[k],
        tile,
        ends,
        landed[k],
      )
    }
  }

  Walked { ends, landed: lanes.nonzero(landed), parted: tile.parted() }
}

// A walker that has landed keeps going, so that no step has to wait for the test of the last one.
// Only its end stays put.
inline fn note_landings(
  torus: Torus,
  routes: Routes,
  tile: Tile,
  edit ends: Tile,
  edit landed: [u16; tile_size],
) {
  claim every k in 0..tile_size {
    ends.at(k) == (if (old landed)[k] == 0 { tile.at(k) } else { (old ends).at(k) })
      and (landed[k] != 0)
        == ((old landed)[k] != 0 or torus.is_between(tile.at(k), routes.edges(k)))
  }

  for k in 0..tile_size {
    ends.x[k] = if landed[k] == 0 { tile.x[k] } else { ends.x[k] }
    ends.y[k] = if landed[k] == 0 { tile.y[k] } else { ends.y[k] }
    landed[k] = if torus.is_between(tile.at(k), routes.edges(k)) { 1 } else { landed[k] }
  }
}
