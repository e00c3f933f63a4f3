// Whether a report can be taken at its word, or the controller should ask the crew about it first.
import ./board { Board, can_sweep }
import ./crews { Crew, Overrun }
import ./journeys { Journey }
import ./routes { Pace, Route }
import ./sweeps { Mark }
import ./tunnel { Place, Point, Section }
import ./visits { Visit }

part proofs/ways

// One way that a crew could have gone, with whatever speaks against it.
pub data Way { points: List<Point>, meters: Int, overrun: Overrun?, shut_doors: List<Section> }

pub fn Way.is_possible(self) -> Bool { @overrun is none and @shut_doors.is_empty() }

// The lists have the ways that are worth putting to the crew, with the shortest first.
pub type Verdict = plain(Way) | ambiguous(List<Way>) | impossible(List<Way>)

pub spec fn Verdict.ways(self) -> [Way] {
  match self {
    :plain(way) => [way]
    :ambiguous(ways) | :impossible(ways) => ways
  }
}

// A way doesn't double back: it comes to no point twice, and doesn't go right through the section
// that it starts or ends in. A crew that's still there has just one way, which has no points.
pub spec fn is_way(from: Place, walk: [Point], to: Place) -> Bool {
  opaque
  if from == to { return walk.is_empty() }
  routes.leads(from, walk, to) and never_turns_back(from, walk, to)
}

spec fn never_turns_back(from: Place, walk: [Point], to: Place) -> Bool {
  every i in 1..walk.size {
    not walk[..i].has(walk[i])
      and not (from.touches(walk[i - 1]) and from.touches(walk[i]))
      and not (to.touches(walk[i - 1]) and to.touches(walk[i]))
  }
}

// The crew had time for it, and each door on it has been open since the crew's last position.
pub spec fn is_feasible(board: Board, crew: Crew, walk: [Point], to: Place, now: Moment) -> Bool {
  opaque
  not crew.is_too_far(walk, now) and every section: Section {
    if Route.stated(walk).passes_doors(section, crew.place, to) {
      board.was_open_since(section, crew.placed_at)
    }
  }
}

spec fn is_described(way: Way, board: Board, crew: Crew, to: Place, now: Moment) -> Bool {
  is_way(crew.place, way.points, to)
    and way.meters == routes.length(way.points)
    and way.is_possible() == is_feasible(board, crew, way.points, to, now)
}

pub fn judge(board: Board, crew: Crew, to: Place, now: Moment) -> Verdict {
  // Every possible way is offered.
  claim every walk: List<Point> {
    if is_way(crew.place, walk, to) and is_feasible(board, crew, walk, to, now) {
      any way in result.ways() { way.points == walk }
    }
  }

  // All that's offered leads there, and comes with a warning just if it isn't possible.
  claim every way in result.ways() { is_described(way, board, crew, to, now) }

  // A report is called impossible just when it is.
  claim (result is :impossible(_)) == every walk: List<Point> {
    not (is_way(crew.place, walk, to) and is_feasible(board, crew, walk, to, now))
  }

  // It's logged without a question only if one way is possible, and no other is, and none is
  // shorter.
  claim if result is :plain(way) {
    is_feasible(board, crew, way.points, to, now) and every walk: List<Point> {
      if is_way(crew.place, walk, to) and walk != way.points {
        not is_feasible(board, crew, walk, to, now)
          and routes.length(walk) >= routes.length(way.points)
      }
    }
  }

  // No move is taken for granted if the clock has gone back past the crew's last position.
  claim if now < crew.placed_at and to != crew.place { result is not :plain(_) }

  // "Still there" is never questioned.
  claim if to == crew.place { result is :plain(way) and way.points.is_empty() }

  offered = worth_asking(all_ways(board, crew, to, now))
  match offered.filter(way => way.is_possible()) {
    [] => :impossible(offered)
    _ if to != crew.place and crew.is_ahead_of_clock(now) => :ambiguous(offered)
    // A detour isn't taken for granted, since a shortcut through shut doors is as likely.
    [only] if only.meters == offered[0].meters => :plain(only)
    else => :ambiguous(offered)
  }
}

// The sweeps that a crew can report from this place, each with the point where it would finish.
pub fn sweeps_from(place: Place) -> List<(Section, Point)> {
  claim every section: Section {
    every finish: Point {
      result.has((section, finish)) == can_sweep(place, section, finish)
    }
  }

  both_ways = Section.all.flat_map(section => [(section, section.start), (section, section.end)])
  both_ways.filter(((section, finish)) => can_sweep(place, section, finish))
}

pub type SweepVerdict = plain | occupied(List<Text>) | doubtful(visitor: Mark?, rushed: Journey?)

pub fn judge_sweep(
  board: Board,
  name: Str,
  crew: Crew,
  section: Section,
  finish: Point,
  now: Moment,
) -> SweepVerdict {
  // No sweep is taken at its word if another crew may have been in its section since it began.
  claim if result is :plain {
    every visit in board.visits { not interrupts(visit, crew, section) }
  }

  // An occupied section comes first. Otherwise one question gives every reason that there is.
  claim (result is :occupied(_)) == board.has_others_in(section, name)
  spec reasons = (last_visitor(board, crew, section), sweep_overrun(crew, section, finish, now))
  claim if result is :plain { reasons is (none, none) }
  claim if result is :doubtful(visitor, rushed) {
    reasons == (visitor, rushed) and reasons is not (none, none)
  }

  occupants = overlooked_by(name, section, board)
  if not occupants.is_empty() { return :occupied(occupants) }
  match (last_visitor(board, crew, section), sweep_overrun(crew, section, finish, now)) {
    (none, none) => :plain
    (visitor, rushed) => :doubtful(visitor, rushed)
  }
}

// The latest other crew, or traffic, that may have been in the section since this sweep began.
pub fn last_visitor(board: Board, sweeper: Crew, section: Section) -> Mark? {
  claim (result is none) == every visit in board.visits { not interrupts(visit, sweeper, section) }
  claim if result is some(mark) {
    any i, visit in board.visits {
      visit.mark == mark
        and interrupts(visit, sweeper, section)
        and every later in i + 1..board.visits.size {
          not interrupts(board.visits[later], sweeper, section)
        }
    }
  }

  for visit in reverse board.visits {
    if visit.turn <= sweeper.sweep_start(section) { break }
    is_own = visit.crew_number == sweeper.number and visit.turn > sweeper.apart_turn
    if not is_own and visit.sections.has(section) { return visit.mark }
  }

  none
}

pub spec fn interrupts(visit: Visit, sweeper: Crew, section: Section) -> Bool {
  (visit.crew_number != sweeper.number or visit.turn <= sweeper.apart_turn)
    and visit.sections.has(section)
    and visit.turn > sweeper.sweep_start(section)
}

// Whatever counted against either crew's sweep counts against that of the crew that they form in a
// section. The exception is a position that they gave together, if neither has called since.
pub proof fn no_merger_hides_a_visit(board: Board, name: Str, into: Str, merged: Crew) {
  require board.roster.crews.has(name) and board.roster.crews.has(into)

  spec (joining, host) = (board.roster.crews[name], board.roster.crews[into])

  require merged.is_merger_of(joining, host) and merged.place is :within(_)

  claim every visit in board.visits {
    every section: Section {
      is_shared = joining.placed_turn == host.placed_turn
        and visit.crew_number == host.number
        and joining.apart_turn < visit.turn <= joining.placed_turn
      if interrupts(visit, host, section)
          or (interrupts(visit, joining, section) and not is_shared) {
        interrupts(visit, merged, section)
      }
    }
  }
}

// The route of a crew that walked a section, and can't say that it's clear.
pub fn walk_through(from: Place, section: Section, finish: Point) -> Route {
  // The board accepts it wherever it would the sweep, and it cancels that section's sweep alone.
  claim if can_sweep(from, section, finish) {
    result is :stated(points) and routes.leads(from, points, :at(finish)) and every other: Section {
      result.may_use(other, from, :at(finish), 0) == (other == section)
    }
  }

  :stated(if from is :at(start) { [start, finish] } else { [finish] })
}

// The other crews and the equipment that the sweeper should have come across.
pub fn overlooked_by(sweeper: Str, section: Section, board: Board) -> List<Text> {
  // So there's a warning just when Board.apply wouldn't clear the section.
  claim result.is_empty() == not board.has_others_in(section, sweeper)

  here = Place.within(section)
  others = board.roster.crews.filter((name, crew) => name != sweeper and crew.place == here)
  others.keys() + board.items.filter(item => item.place == here).map(item => item.name)
}

// A sweep is walked, whatever the crew drives. One that's reported from inside its section is timed
// from the start of each of the crew's journeys, and there has to have been time to get there too.
// The result is a journey that leaves too little time for the sweep.
pub fn sweep_overrun(crew: Crew, section: Section, finish: Point, now: Moment) -> Journey? {
  spec is_too_soon =
    crew.place is :at(_) and section.meters() > Pace.on_foot.reach(crew.timed_from, now)
  claim (result is not none)
    == (is_too_soon or any journey in crew.journeys {
      lengths = if journey.reached == finish { 2 } else { 1 }
      section.meters() > Pace.on_foot.reach(journey.began_at, now)
        or journey.meters + lengths * section.meters() > crew.reach(journey.began_at, now)
    })

  // Whichever end it finishes at, the crew had time to get to both since each journey began.
  claim if result is none and crew.place == :within(section) and section.ends_at(finish) {
    every journey in crew.journeys {
      journey.origin.distance_to(section.other_end(finish)) + section.meters()
        <= crew.reach(journey.began_at, now)
    }
  }

  // A stray tap can't clear a stretch of a tube within two minutes of a portal or junction, or of
  // the start of a journey.
  spec has_just_come = (crew.place is :at(_) and now - crew.timed_from <= 2m)
    or any journey in crew.journeys { now - journey.began_at <= 2m }
  claim if has_just_come and not section.is_passage() { result is not none }

  if crew.place is :at(start) and section.meters() > Pace.on_foot.reach(crew.timed_from, now) {
    return Journey(crew.place, crew.timed_from, start)
  }

  // This comes first so that the question gives it, if a merged crew came in by both ends.
  turned = crew.journeys.first_where(it => is_too_far_and_back(crew, it, section, finish, now))
  turned else crew.journeys.first_where(journey => {
    section.meters() > Pace.on_foot.reach(journey.began_at, now)
      or journey.meters + section.meters() > crew.reach(journey.began_at, now)
  })
}

// A crew that finishes at the end that it came in by had to reach the far end first.
pub fn is_too_far_and_back(
  crew: Crew,
  journey: Journey,
  section: Section,
  finish: Point,
  now: Moment,
) -> Bool {
  journey.reached == finish
    and journey.meters + 2 * section.meters() > crew.reach(journey.began_at, now)
}

pub fn is_sweep_too_quick(crew: Crew, section: Section, finish: Point, now: Moment) -> Bool {
  sweep_overrun(crew, section, finish, now) is not none
}

// Keeps the possible ways, and the likeliest explanations of a report that seems impossible.
fn worth_asking(ways: [Way]) -> List<Way> {
  claim every way in result { ways.has(way) }
  claim every way in ways {
    if way.is_possible() { result.has(way) }
  }

  claim result.first() == ways.first()

  shortest = ways[0].meters
  shortest_without_doors = ways.first_where(way => way.shut_doors.is_empty())?.meters
  ways.filter(way => {
    stays_outside = way.points.size == 2 and way.meters == tunnel.pass_road_meters
    way.is_possible()
      or way.meters == shortest
      or way.meters == shortest_without_doors
      or stays_outside
  })
}

// Every way that doesn't double back, with the shortest first. There's always at least one.
fn all_ways(board: Board, crew: Crew, to: Place, now: Moment) -> List<Way> {
  claim every way in result {
    is_described(way, board, crew, to, now) and way.meters >= result[0].meters
  }

  claim every walk: List<Point> {
    if is_way(crew.place, walk, to) {
      any way in result { way.points == walk }
    }
  }

  ways = paths(crew.place, to).map(points => describe(points, board, crew, to, now))
  ways.sorted_by(way => (way.meters, way.shut_doors.size))
}

fn describe(points: [Point], board: Board, crew: Crew, to: Place, now: Moment) -> Way {
  claim result.points == points
  claim if is_way(crew.place, points, to) { is_described(result, board, crew, to, now) }

  passed = Route.stated(points).doors_passed(crew.place, to)
  shut_doors = passed.filter(passage => not board.was_open_since(passage, crew.placed_at))
  Way { points, meters: routes.meters(points), overrun: crew.overrun(points, now), shut_doors }
}

fn paths(from: Place, to: Place) -> List<List<Point>> {
  claim every walk in result { is_way(from, walk, to) }
  claim every walk: List<Point> {
    if is_way(from, walk, to) { result.has(walk) }
  }

  if from == to { return [[]] }
  starts = Point.all.filter(point => from.touches(point))
  starts.flat_map(start => paths_onward([start], from, to))
}

// A way that has come to one end of a section may still go round, and enter it by the other.
fn paths_onward(so_far: [Point], from: Place, to: Place) -> List<List<Point>> {
  proved require so_far.size > 0 and is_begun(from, so_far, to)
  claim every walk in result { is_way(from, walk, to) }
  claim every walk: List<Point> {
    if is_way(from, walk, to) and starts_with(walk, so_far) { result.has(walk) }
  }

  proof a_way_grows_by_steps(from, so_far, to)
  here = so_far[so_far.size - 1]
  if to == :at(here) { return [so_far] }
  onward = Point.all.filter(next => can_go_on(so_far, next, from, to))
  longer = onward.flat_map(next => paths_onward(so_far + [next], from, to))
  prove every next in onward {
    every walk: List<Point> {
      if is_way(from, walk, to) and starts_with(walk, so_far + [next]) { longer.has(walk) }
    }
  }

  prove every walk: List<Point> {
    if is_way(from, walk, to) and starts_with(walk, so_far) and walk.size > so_far.size {
      longer.has(walk)
    }
  } by {
    prove onward.has(walk[so_far.size]) and starts_with(walk, so_far + [walk[so_far.size]])
  }

  if to.touches(here) { [so_far] + longer } else { longer }
}

// It would be doubling back to go right through the section that the crew starts or ends in.
fn can_go_on(so_far: [Point], next: Point, from: Place, to: Place) -> Bool {
  claim result == is_next_step(so_far, next, from, to)

  here = so_far[so_far.size - 1]
  not so_far.has(next)
    and routes.are_linked(here, next)
    and not (from.touches(here) and from.touches(next))
    and not (to.touches(here) and to.touches(next))
}
