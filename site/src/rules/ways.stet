// The ways that a crew could have gone, and whether its position can be taken at its word.
import ./board { Board }
import ./crews { Crew, Overrun }
import ./routes { Route }
import ./tunnel { Place, Point, Section }

part proofs/ways

// One way that a crew could have gone, with whatever speaks against it.
pub data Way { points: List<Point>, meters: Int, overrun: Overrun?, shut_doors: List<Section> }

pub fn Way.is_possible(self) -> Bool { @overrun is none and @shut_doors.is_empty() }

// The lists have the ways that are worth putting to the crew, with the shortest first.
pub type Verdict = plain(Way) | ambiguous(List<Way>) | impossible(List<Way>)

pub spec fn Verdict.ways(self) -> [Way] {
  match self {
    :plain(way) => [way]
    :ambiguous(ways) | :impossible(ways) => ways
  }
}

// A way doesn't double back: it comes to no point twice, and doesn't go right through the section
// that it starts or ends in. A crew that's still there has just one way, which has no points.
pub spec fn is_way(from: Place, walk: [Point], to: Place) -> Bool {
  opaque
  if from == to { return walk.is_empty() }
  routes.leads(from, walk, to) and never_turns_back(from, walk, to)
}

spec fn never_turns_back(from: Place, walk: [Point], to: Place) -> Bool {
  every i in 1..walk.size {
    not walk[..i].has(walk[i])
      and not (from.touches(walk[i - 1]) and from.touches(walk[i]))
      and not (to.touches(walk[i - 1]) and to.touches(walk[i]))
  }
}

// The crew had time for it, and each door on it has been open since the crew's last position.
pub spec fn is_feasible(board: Board, crew: Crew, walk: [Point], to: Place, now: Moment) -> Bool {
  opaque
  not crew.is_too_far(walk, now) and every section: Section {
    if Route.stated(walk).passes_doors(section, crew.place, to) {
      board.was_open_since(section, crew.placed_at)
    }
  }
}

spec fn is_described(way: Way, board: Board, crew: Crew, to: Place, now: Moment) -> Bool {
  is_way(crew.place, way.points, to)
    and way.meters == routes.length(way.points)
    and way.is_possible() == is_feasible(board, crew, way.points, to, now)
}

pub fn judge(board: Board, crew: Crew, to: Place, now: Moment) -> Verdict {
  // Every possible way is offered.
  claim every walk: List<Point> {
    if is_way(crew.place, walk, to) and is_feasible(board, crew, walk, to, now) {
      any way in result.ways() { way.points == walk }
    }
  }

  // All that's offered leads there, and comes with a warning just if it isn't possible.
  claim every way in result.ways() { is_described(way, board, crew, to, now) }

  // A report is called impossible just when it is.
  claim (result is :impossible(_)) == every walk: List<Point> {
    not (is_way(crew.place, walk, to) and is_feasible(board, crew, walk, to, now))
  }

  // It's logged without a question only if one way is possible, and no other is, and none is
  // shorter.
  claim if result is :plain(way) {
    is_feasible(board, crew, way.points, to, now) and every walk: List<Point> {
      if is_way(crew.place, walk, to) and walk != way.points {
        not is_feasible(board, crew, walk, to, now)
          and routes.length(walk) >= routes.length(way.points)
      }
    }
  }

  // No move is taken for granted if the clock has gone back past the crew's last position.
  claim if now < crew.placed_at and to != crew.place { result is not :plain(_) }

  // "Still there" is never questioned.
  claim if to == crew.place { result is :plain(way) and way.points.is_empty() }

  offered = worth_asking(all_ways(board, crew, to, now))
  match offered.filter(way => way.is_possible()) {
    [] => :impossible(offered)
    _ if to != crew.place and crew.is_ahead_of_clock(now) => :ambiguous(offered)
    // A detour isn't taken for granted, since a shortcut through shut doors is as likely.
    [only] if only.meters == offered[0].meters => :plain(only)
    else => :ambiguous(offered)
  }
}

// Keeps the possible ways, and the likeliest explanations of a report that seems impossible.
fn worth_asking(ways: [Way]) -> List<Way> {
  claim every way in result { ways.has(way) }
  claim every way in ways {
    if way.is_possible() { result.has(way) }
  }

  claim result.first() == ways.first()

  shortest = ways[0].meters
  shortest_without_doors = ways.first_where(way => way.shut_doors.is_empty())?.meters
  ways.filter(way => {
    stays_outside = way.points.size == 2 and way.meters == tunnel.pass_road_meters
    way.is_possible()
      or way.meters == shortest
      or way.meters == shortest_without_doors
      or stays_outside
  })
}

// Every way that doesn't double back, with the shortest first. There's always at least one.
fn all_ways(board: Board, crew: Crew, to: Place, now: Moment) -> List<Way> {
  claim every way in result {
    is_described(way, board, crew, to, now) and way.meters >= result[0].meters
  }

  claim every walk: List<Point> {
    if is_way(crew.place, walk, to) {
      any way in result { way.points == walk }
    }
  }

  ways = paths(crew.place, to).map(points => describe(points, board, crew, to, now))
  ways.sorted_by(way => (way.meters, way.shut_doors.size))
}

fn describe(points: [Point], board: Board, crew: Crew, to: Place, now: Moment) -> Way {
  claim result.points == points
  claim if is_way(crew.place, points, to) { is_described(result, board, crew, to, now) }

  passed = Route.stated(points).doors_passed(crew.place, to)
  shut_doors = passed.filter(passage => not board.was_open_since(passage, crew.placed_at))
  Way { points, meters: routes.meters(points), overrun: crew.overrun(points, now), shut_doors }
}

fn paths(from: Place, to: Place) -> List<List<Point>> {
  claim every walk in result { is_way(from, walk, to) }
  claim every walk: List<Point> {
    if is_way(from, walk, to) { result.has(walk) }
  }

  if from == to { return [[]] }
  starts = Point.all.filter(point => from.touches(point))
  starts.flat_map(start => paths_onward([start], from, to))
}

// A way that has come to one end of a section may still go round, and enter it by the other.
fn paths_onward(so_far: [Point], from: Place, to: Place) -> List<List<Point>> {
  proved require so_far.size > 0 and is_begun(from, so_far, to)
  claim every walk in result { is_way(from, walk, to) }
  claim every walk: List<Point> {
    if is_way(from, walk, to) and starts_with(walk, so_far) { result.has(walk) }
  }

  proof a_way_grows_by_steps(from, so_far, to)
  here = so_far[so_far.size - 1]
  if to == :at(here) { return [so_far] }
  onward = Point.all.filter(next => can_go_on(so_far, next, from, to))
  longer = onward.flat_map(next => paths_onward(so_far + [next], from, to))
  prove every next in onward {
    every walk: List<Point> {
      if is_way(from, walk, to) and starts_with(walk, so_far + [next]) { longer.has(walk) }
    }
  }

  prove every walk: List<Point> {
    if is_way(from, walk, to) and starts_with(walk, so_far) and walk.size > so_far.size {
      longer.has(walk)
    }
  } by {
    prove onward.has(walk[so_far.size]) and starts_with(walk, so_far + [walk[so_far.size]])
  }

  if to.touches(here) { [so_far] + longer } else { longer }
}

// It would be doubling back to go right through the section that the crew starts or ends in.
fn can_go_on(so_far: [Point], next: Point, from: Place, to: Place) -> Bool {
  claim result == is_next_step(so_far, next, from, to)

  here = so_far[so_far.size - 1]
  not so_far.has(next)
    and routes.are_linked(here, next)
    and not (from.touches(here) and from.touches(next))
    and not (to.touches(here) and to.touches(next))
}
