// Whether a report can be taken at its word, or the controller should ask the crew about it first.
import ./board { Board, can_sweep }
import ./crews { Crew, Overrun }
import ./routes { Pace, Route }
import ./tunnel { Place, Point, Section }

// One way that a crew could have gone, with whatever speaks against it.
pub data Way { points: List<Point>, meters: Int, overrun: Overrun?, shut_doors: List<Section> }

pub fn Way.is_possible(self) -> Bool { @overrun is none and @shut_doors.is_empty() }

// The lists have the ways that are worth putting to the crew, with the shortest first.
pub type Verdict = plain(Way) | ambiguous(List<Way>) | impossible(List<Way>)

pub fn judge(board: Board, crew: Crew, to: Place, now: Moment) -> Verdict {
  offered = worth_asking(all_ways(board, crew, to, now))
  match offered.filter(way => way.is_possible()) {
    [] => :impossible(offered)
    // A detour isn't taken for granted, since a shortcut through shut doors is as likely.
    [only] if only.meters == offered[0].meters => :plain(only)
    else => :ambiguous(offered)
  }
}

// The sweeps that a crew can report from this place, each with the point where it would finish.
pub fn sweeps_from(place: Place) -> List<(Section, Point)> {
  both_ways = Section.all.flat_map(section => [(section, section.start), (section, section.end)])
  both_ways.filter(((section, finish)) => can_sweep(place, section, finish))
}

// The other crews and the equipment that the sweeper should have come across.
pub fn overlooked_by(sweeper: Str, section: Section, board: Board) -> List<Text> {
  here = Place.within(section)
  others = board.roster.crews.filter((name, crew) => name != sweeper and crew.place == here)
  others.keys() + board.items.filter(item => item.place == here).map(item => item.name)
}

// A sweep is walked, whatever the crew drives. One that's reported from inside its section is timed
// from the start of the crew's journey, and there has to have been time to get there as well.
pub fn is_sweep_too_quick(crew: Crew, section: Section, now: Moment) -> Bool {
  if crew.place is :at(_) {
    return section.meters() > Pace.on_foot.reach(crew.placed_at, now)
  }

  journey = crew.journey else return false
  section.meters() > Pace.on_foot.reach(journey.began_at, now)
    or journey.meters + section.meters() > crew.reach(journey.began_at, now)
}

// Keeps the possible ways, and the likeliest explanations of a report that seems impossible.
fn worth_asking(ways: [Way]) -> List<Way> {
  shortest = ways[0].meters
  shortest_without_doors = ways.first_where(way => way.shut_doors.is_empty())?.meters
  ways.filter(way => {
    stays_outside = way.points.size == 2 and way.meters == tunnel.pass_road_meters
    way.is_possible()
      or way.meters == shortest
      or way.meters == shortest_without_doors
      or stays_outside
  })
}

// Every way that doesn't double back, with the shortest first. There's always at least one.
fn all_ways(board: Board, crew: Crew, to: Place, now: Moment) -> List<Way> {
  ways = paths(crew.place, to).map(points => {
    passed = Route.stated(points).doors_passed(crew.place, to)
    shut_doors = passed.filter(passage => not board.was_open_since(passage, crew.placed_at))
    Way { points, meters: routes.meters(points), overrun: crew.overrun(points, now), shut_doors }
  })

  ways.sorted_by(way => (way.meters, way.shut_doors.size))
}

fn paths(from: Place, to: Place) -> List<List<Point>> {
  if from == to { return [[]] }
  starts = Point.all.filter(point => from.touches(point))
  starts.flat_map(start => paths_onward([start], from, to))
}

// A way that has come to one end of a section may still go round, and enter it by the other.
fn paths_onward(so_far: [Point], from: Place, to: Place) -> List<List<Point>> {
  here = so_far[so_far.size - 1]
  if to == :at(here) { return [so_far] }

  // It would be doubling back to go right through the section that the crew starts or ends in.
  onward = Point.all.filter(next => {
    not so_far.has(next)
      and routes.are_linked(here, next)
      and not (from.touches(here) and from.touches(next))
      and not (to.touches(here) and to.touches(next))
  })

  longer = onward.flat_map(next => paths_onward(so_far + [next], from, to))
  if to.touches(here) { [so_far] + longer } else { longer }
}
