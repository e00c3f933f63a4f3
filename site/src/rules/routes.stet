// How a crew gets from one place to another, and which sections it uses on the way.
import json { Json }
import ./tunnel { Place, Point, Section, Tube, distance }

// A stated route lists the points that the crew passed, in order. It has none if the crew stayed
// where it was.
pub type Route = stated(List<Point>) | unknown

// The speeds are the most that a crew could keep up, and not what's usual.
pub table Pace | label: Str   | meters_a_second: Int {
  on_foot      | "On foot"    | 2
  by_vehicle   | "By vehicle" | 12
}

pub Route is Json
pub Pace is Json

// A report may be logged some time after it was true, so a crew gets this much extra time.
const grace_seconds = 60

// The farthest that a crew can have gone between two reports, in meters.
pub fn Pace.reach(self, from: Moment, until: Moment) -> Int {
  // The figures are README.md's, and are written out so that a slip in the table is caught.
  spec speed = if self == :on_foot { 2 } else { 12 }
  spec micros = max(until.micros() - from.micros(), 0)
  claim result == speed * (micros / 1_000_000 + 60)

  // Nobody who keeps to that speed gets beyond it, even with 59 seconds' start.
  claim result * 1_000_000 >= speed * (micros + 59_000_000)

  seconds = max((until - from).ms() / 1000, 0)
  @meters_a_second * (seconds + grace_seconds)
}

pub fn section_between(a: Point, b: Point) -> Section? {
  Section.all.first_where(section => joins(section, a, b))
}

fn joins(section: Section, a: Point, b: Point) -> Bool {
  a != b and section.ends_at(a) and section.ends_at(b)
}

pub fn is_pass_road(a: Point, b: Point) -> Bool { a != b and a.is_portal() and b.is_portal() }

pub fn are_linked(a: Point, b: Point) -> Bool {
  spec is_section = any section: Section {
    (a, b) == (section.start, section.end) or (b, a) == (section.start, section.end)
  }

  claim result == (is_section or (a, b) is (:west, :east) | (:east, :west))

  is_pass_road(a, b) or Section.all.any(section => joins(section, a, b))
}

fn leg_meters(a: Point, b: Point) -> Int {
  if is_pass_road(a, b) { tunnel.pass_road_meters } else { distance(a, b) }
}

// The length of a walk from its first point to its last.
pub spec fn length(walk: [Point]) -> Int {
  claim result >= 0

  if walk.size < 2 { return 0 }
  (a, b) = (walk[walk.size - 2], walk[walk.size - 1])
  leg = if (a, b) is (:west, :east) | (:east, :west) { 7000 } else { distance(a, b) }
  length(walk[..walk.size - 1]) + leg
}

pub fn meters(points: [Point]) -> Int {
  claim result == length(points)

  if points.size < 2 { return 0 }
  last = points.size - 1
  meters(points[..last]) + leg_meters(points[last - 1], points[last])
}

// Whether the points lead from one place to the other without a gap. They may double back.
pub spec fn leads(from: Place, walk: [Point], to: Place) -> Bool {
  if walk.is_empty() { return from == to }
  from.touches(walk[0])
    and to.touches(walk[walk.size - 1])
    and every i in 1..walk.size { are_linked(walk[i - 1], walk[i]) }
}

pub fn connects(from: Place, points: [Point], to: Place) -> Bool {
  claim result == leads(from, points, to)

  if points.is_empty() { return from == to }
  from.touches(points[0]) and to.touches(points[points.size - 1]) and is_unbroken(points)
}

fn is_unbroken(points: [Point]) -> Bool {
  for i in 1..points.size {
    if not are_linked(points[i - 1], points[i]) { return false }
  }

  true
}

// Whether the walk goes through the section from one end to the other.
pub fn crosses(points: [Point], section: Section) -> Bool {
  claim result == any i in 1..points.size {
    (points[i - 1], points[i]) == (section.start, section.end)
      or (points[i - 1], points[i]) == (section.end, section.start)
  }

  for i in 1..points.size {
    if joins(section, points[i - 1], points[i]) { return true }
  }

  false
}

// Whether a crew that went from one place to the other may have set foot in the section.
pub fn Route.may_use(self, section: Section, from: Place, to: Place, reach: Int) -> Bool {
  spec is_an_end = from == :within(section) or to == :within(section)
  claim if is_an_end { result }
  claim if self is :stated(walk) { result == (is_an_end or crosses(walk, section)) }

  if from == :within(section) or to == :within(section) { return true }
  match self {
    :stated(points) => crosses(points, section)
    // A crew that has outrun its top speed can't be held to it, so it may have been anywhere.
    :unknown => are_too_far_apart(from, to, reach)
      or can_pass(section.start, from, to, reach)
      or can_pass(section.end, from, to, reach)
  }
}

pub fn Route.sections(self, from: Place, to: Place, reach: Int) -> List<Section> {
  Section.all.filter(section => @may_use(section, from, to, reach))
}

pub fn Route.takes_pass_road(self) -> Bool {
  :stated(points) = self else return false
  for i in 1..points.size {
    if is_pass_road(points[i - 1], points[i]) { return true }
  }

  false
}

// The passages whose doors the crew has certainly gone through.
pub fn Route.doors_passed(self, from: Place, to: Place) -> List<Section> {
  claim every section: Section { result.has(section) == @passes_doors(section, from, to) }

  known = if self is :unknown { Route.stated([]) } else { self }
  if from == to and known == :stated([]) { return [] }
  known.sections(from, to, 0).filter(section => section.is_passage())
}

// A crew uses a passage's doors as it goes in, out or through, but not while it's still there.
pub spec fn Route.passes_doors(self, section: Section, from: Place, to: Place) -> Bool {
  is_an_end = from == :within(section) or to == :within(section)
  section is :p1 | :p2 | :p3 | :p4 and match self {
    :stated(walk) => (is_an_end and (from != to or walk.size > 0)) or crosses(walk, section)
    :unknown => is_an_end and from != to
  }
}

// Whether there was time to go by way of this point.
fn can_pass(point: Point, from: Place, to: Place, reach: Int) -> Bool {
  from.distance_to(point) + to.distance_to(point) <= reach
}

// Unlike `Crew.is_out_of_reach`, this goes by one distance, and knows nothing of journeys.
fn are_too_far_apart(from: Place, to: Place, reach: Int) -> Bool {
  not Point.all.any(point => can_pass(point, from, to, reach))
}

// Take any walk that the crew had time for, through any doors and doubling back as it likes. An
// unknown route covers every section that the walk so much as reaches the end of.
pub proof fn unknown_route_covers_every_walk(
  from: Place,
  walk: [Point],
  to: Place,
  reach: Int,
  step: Int,
  section: Section,
) {
  require leads(from, walk, to) and length(walk) <= reach
  require 0 <= step < walk.size and section.ends_at(walk[step])

  about leads(from, walk, to), walk[step], Route.unknown.may_use(section, from, to, reach)
  claim Route.unknown.may_use(section, from, to, reach)

  no_walk_beats_the_distance(walk, step)
}

// If the crew had time to come at all, an unknown route covers no section but those that it had
// time to get to on the way.
pub proof fn unknown_route_spares_the_rest(
  from: Place,
  walk: [Point],
  to: Place,
  reach: Int,
  section: Section,
) {
  require walk.size > 0 and leads(from, walk, to) and length(walk) <= reach
  require from != :within(section) and to != :within(section)
  require Route.unknown.may_use(section, from, to, reach)
  claim any end: Point {
    section.ends_at(end) and from.distance_to(end) + to.distance_to(end) <= reach
  }

  no_walk_beats_the_distance(walk, 0)
  prove can_pass(walk[0], from, to, reach)
  prove can_pass(section.start, from, to, reach) or can_pass(section.end, from, to, reach)
}

// A crew that comes into a tube has used one of its sections, even if it's now at a junction.
pub proof fn no_tube_is_entered_unnoticed(from: Place, route: Route, to: Place, reach: Int) {
  require if route is :stated(walk) { leads(from, walk, to) }
  claim every tube: Tube {
    if to.is_part_of(tube) and not from.is_part_of(tube) {
      any section: Section {
        section.is_part_of(tube) and route.may_use(section, from, to, reach)
      }
    }
  }
}

pub proof fn no_walk_beats_the_distance(walk: [Point], step: Int) {
  require 0 <= step < walk.size
  claim distance(walk[0], walk[step]) + distance(walk[step], walk[walk.size - 1]) <= length(walk)

  last = walk.size - 1
  if last > 0 {
    no_walk_beats_the_distance(walk[..last], min(step, last - 1))
  }
}

// No distance is an underestimate either: there's a walk of just that length.
spec fn shortest_walk(from: Point, to: Point) -> [Point] {
  decreases distance(from, to)
  claim 1 <= result.size <= 1 + distance(from, to)
  claim leads(:at(from), result, :at(to)) and length(result) == distance(from, to)

  if from == to { return [to] }
  shortest_walk(from, step_back(from, to)) + [to]
}

// The point before `to` on a shortest walk.
spec fn step_back(from: Point, to: Point) -> Point {
  opaque

  claim if from != to {
    are_linked(result, to)
      and not is_pass_road(result, to)
      and distance(result, to) > 0
      and distance(from, result) + distance(result, to) == distance(from, to)
  }

  Point.all.first_where(point => {
    are_linked(point, to)
      and not is_pass_road(point, to)
      and distance(from, point) + distance(point, to) == distance(from, to)
  }) else from
}

pub proof fn has_shortest_walk(from: Place, exit: Point, to: Place) {
  require from.touches(exit)
  claim any walk: List<Point> {
    walk.first() == exit and leads(from, walk, to) and length(walk) == to.distance_to(exit)
  }

  entry = match to {
    :at(point) => point
    :within(section) => if distance(section.start, exit) <= distance(section.end, exit) {
      section.start
    } else {
      section.end
    }
  }

  walk = shortest_walk(exit, entry)
  prove walk.first() == exit and leads(from, walk, to) and length(walk) == to.distance_to(exit)
}
