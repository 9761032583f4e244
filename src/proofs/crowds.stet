part of crowds

spec fn Walker.course(self, round: Round) -> Course { round.courses[@ring] }

spec fn Walker.angle(self, round: Round) -> Angle { @course(round).legs.get(@leg)?.angle else 0 }

spec fn Walker.is_on_the_way(self, round: Round, leg: Int) -> Bool {
  @course(round).are_on_the_way(leg, @place, @at, @has_twin)
}

spec fn Walker.is_sound(self, round: Round) -> Bool {
  @leg < @course(round).legs.size and @is_on_the_way(round, @leg)
}

spec fn are_sound(round: Round, walkers: [Walker]) -> Bool {
  every it in walkers { it.is_sound(round) }
}

spec fn is_among(frame: Frame, walkers: [Walker], place: Point) -> Bool {
  any it in walkers { it.place.stands_for(frame, it.has_twin, place) }
}

// The steps that a walker and its twin have left, if they're in this leg.
spec fn Walker.work(self, round: Round, leg: Int) -> Int {
  claim result >= 0

  twin = @course(round).steps_left(leg, round.frame.opposite(@at.point()))
  @course(round).steps_left(leg, @at.point()) + if @has_twin { twin } else { 0 }
}

spec fn work_of(round: Round, walkers: [Walker]) -> Int {
  claim result >= 0

  walkers.sum(it => it.work(round, it.leg))
}

spec fn Crowd.work(self) -> Int {
  opaque

  claim result >= 0

  work_of(@round, @queues[0])
    + work_of(@round, @queues[1])
    + work_of(@round, @queues[2])
    + work_of(@round, @queues[3])
    + work_of(@round, @queues[4])
}

pub spec fn Crowd.keeps_all(self, was: Crowd) -> Bool {
  identical(@round, was.round) and every place: Point {
    if was.has(place) { @has(place) }
  }
}

spec fn Crowd.gains(self, was: Crowd, walker: Walker) -> Bool {
  @keeps_all(was) and every place: Point {
    if walker.place.stands_for(@round.frame, walker.has_twin, place) { @has(place) }
  }
}

spec fn Crowd.has_given_up(self, was: Crowd, walkers: [Walker]) -> Bool {
  identical(@round, was.round)
    and are_sound(@round, walkers)
    and was.work() == @work() + work_of(@round, walkers)
    and every place: Point {
      if was.has(place) { @has(place) or is_among(@round.frame, walkers, place) }
    }
}

proof fn arrival_is_right(round: Round, walker: Walker) {
  require walker.is_on_the_way(round, walker.course(round).legs.size)

  claim Patch { place: walker.place, origin: walker.at }.is_right(round, walker.has_twin)

  (place, at) = (walker.place.point(), walker.at.point())
  courses.the_way_ends_at_the_origin(round, walker.ring, place, at)
  if walker.has_twin {
    courses.the_way_ends_at_the_origin(
      round,
      walker.ring,
      round.frame.opposite(place),
      round.frame.opposite(at),
    )
  }
}

// Whether a place's pixel has been traced further back, from one point to another.
spec fn is_further(
  course: Course,
  leg: Int,
  place: Point,
  from: Point,
  to: Point,
  has_landed: Bool,
) -> Bool {
  next_leg = if has_landed { leg + 1 } else { leg }
  course.is_on_the_way(next_leg, place, to)
    and course.steps_left(next_leg, to) < course.steps_left(leg, from)
}

// Whether a walker has got further, and its twin too unless they've parted.
spec fn Walker.has_reached(
  self,
  round: Round,
  end: Packed,
  has_landed: Bool,
  has_parted: Bool,
) -> Bool {
  (course, frame) = (@course(round), round.frame)
  (place, from, to) = (@place.point(), @at.point(), end.point())
  is_further(course, @leg, place, from, to, has_landed)
    and (has_parted
      or not @has_twin
      or is_further(
        course,
        @leg,
        frame.opposite(place),
        frame.opposite(from),
        frame.opposite(to),
        has_landed,
      ))
}

spec fn Routes.suits(self, round: Round, walker: Walker, k: Lane) -> Bool {
  @slopes(k) == Slopes(walker.angle(round)) and @edges(k) == Edges(walker.course(round).band)
}

// What's true of a walker's lane after so many steps.
spec fn is_walking(
  round: Round,
  walker: Walker,
  k: Lane,
  steps: Int,
  tile: Tile,
  ends: Tile,
  landed: u16,
) -> Bool {
  round.frame.has(tile.at(k).point())
    and (landed != 0 or ends.at(k) == tile.at(k))
    and if steps == 0 {
      landed == 0 and ends.at(k) == walker.at
    } else {
      walker.has_reached(round, ends.at(k), landed != 0, tile.lowest[k] == 0)
    }
}

proof fn walks_on(
  round: Round,
  walker: Walker,
  k: Lane,
  steps: Int,
  tile_before: Tile,
  ends_before: Tile,
  landed_before: u16,
  tile: Tile,
  ends: Tile,
  landed: u16,
) {
  require walker.is_sound(round), steps >= 0
  require is_walking(round, walker, k, steps, tile_before, ends_before, landed_before)
  require tile.has_moved(tile_before, round.frame, walker.angle(round), k)
  require ends.at(k) == if landed_before == 0 { tile.at(k) } else { ends_before.at(k) }
  require (landed != 0) == (landed_before != 0 or walker.course(round).band.has(tile.at(k).point()))

  claim is_walking(round, walker, k, steps + 1, tile, ends, landed)

  if landed_before == 0 {
    (course, place, at) = (walker.course(round), walker.place.point(), tile_before.at(k).point())
    courses.a_step_is_progress(course, walker.leg, place, at)
    if walker.has_twin and tile.lowest[k] != 0 {
      courses.a_step_is_progress(
        course,
        walker.leg,
        round.frame.opposite(place),
        round.frame.opposite(at),
      )
      twins_share_a_ring(course.band, tile.at(k).point())
    }
  }
}
