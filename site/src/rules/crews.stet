// Who is on site. People come and go only at the portals, and are counted both ways.
import ./journeys { Journey }
import ./routes { Pace, Route }
import ./tunnel { Place, Point, Section, distance }
import ./visits { Turn }

part proofs/crews

// A third digit is far likelier to be a slip of the finger than a crew.
pub type HeadCount = Int where 1 <= it <= 99, "A crew has from 1 to 99 people."

pub data Crew {
  people: HeadCount,
  place: Place,
  pace: Pace,
  // When the crew last gave its position. Its other reports don't say where it is.
  placed_at: Moment,
  // That's the older position if two crews have merged since, and this is the newer.
  timed_from: Moment,
  // Crews are numbered as they form, which tells them apart and keeps them in a steady order.
  number: Int,
  // A crew in a section has one from each place that it has called from, back to its last portal
  // or junction, unless it came by an unknown route. They're kept through splits and mergers.
  journeys: List<Journey> = [],
  // When some of its people last split off from a crew that had a vehicle.
  rode_until: Moment? = none,
  // The turn of its last position, and of its last one outside any section that it's in now.
  placed_turn: Turn = 0,
  outside_turn: Turn = 0,
  // The turn of the latest position that only some of its people gave, before they merged. Up to
  // then, a position counts as another crew's even if it has this crew's number.
  apart_turn: Turn = 0,
} where placed_at <= timed_from and have_come_to(place, journeys)

// A journey has always come to the crew's point, or to one end of the section that it's in.
fn have_come_to(place: Place, journeys: [Journey]) -> Bool {
  journeys.all(journey => place.touches(journey.reached))
}

// The latest position from any of the crew's people, as far as the board remembers.
pub fn Crew.last_seen_at(self) -> Moment {
  claim result >= @timed_from and every journey in @journeys { result >= journey.began_at }
  claim result == @timed_from or any journey in @journeys { result == journey.began_at }

  max(@timed_from, @journeys.map(journey => journey.began_at).max() else @timed_from)
}

// A sweep begins at the crew's last position outside that section.
pub fn Crew.sweep_start(self, section: Section) -> Turn {
  if @place == :within(section) { @outside_turn } else { @placed_turn }
}

// The clock has been set back, so there's no telling how long the crew has had.
pub fn Crew.is_ahead_of_clock(self, now: Moment) -> Bool { now < @last_seen_at() }

// The farthest that any of the crew's people can have gone since then, in meters. A split doesn't
// say where it happened, so those who left a vehicle may have been driven until they did.
pub fn Crew.reach(self, since: Moment, now: Moment) -> Int {
  claim @pace.reach(since, now) <= result <= Pace.by_vehicle.reach(since, now)
  claim result == match @rode_until {
    some(end) if @pace == :on_foot and end >= since => {
      ride = Pace.by_vehicle.reach(since, min(end, now))
      walk = Pace.on_foot.reach(since, now) - Pace.on_foot.reach(since, min(end, now))
      ride + walk
    }
    else => @pace.reach(since, now)
  }

  unaided = @pace.reach(since, now)
  ride_end = @rode_until else return unaided
  if ride_end < since { return unaided }
  until = min(ride_end, now)
  unaided + (Pace.by_vehicle.reach(since, until) - @pace.reach(since, until))
}

// How far its people may have strayed since they last gave a position.
pub spec fn Crew.leeway(self, now: Moment) -> Int { @reach(@placed_at, now) }

// A length that a crew can't have covered since it was at that place.
pub data Overrun { meters: Int, from: Place, since: Moment }

// A way is too far if it's beyond the crew's reach since its last call, or that of either crew that
// has merged since, or takes a journey beyond its reach since that began.
pub spec fn Crew.is_too_far(self, walk: [Point], now: Moment) -> Bool {
  walk.size > 0 and @is_too_far_beyond(walk[0], routes.length(walk), now)
}

spec fn Crew.is_too_far_beyond(self, exit: Point, meters: Int, now: Moment) -> Bool {
  opaque
  meters > @leeway(now) or meters > @reach(@timed_from, now) or any journey in @journeys {
    @meters_behind(journey, exit) + meters > @reach(journey.began_at, now)
  }
}

// Whatever would be too far for the other crew, at this one's speed, is too far for this one.
spec fn Crew.gains_no_time_on(self, other: Crew) -> Bool {
  opaque
  as_fast = Crew { ..other, pace: @pace, rode_until: @rode_until }
  every then: Moment {
    every exit: Point {
      every meters: Int {
        if as_fast.is_too_far_beyond(exit, meters, then) { @is_too_far_beyond(exit, meters, then) }
      }
    }
  }
}

// What a crew keeps of the two that it was merged from.
pub spec fn Crew.is_merger_of(self, joining: Crew, host: Crew) -> Bool {
  opaque
  @people == joining.people + host.people
    and @place == joining.place
    and @place == host.place
    and @number == host.number
    and (@pace == :on_foot) == (joining.pace == :on_foot and host.pace == :on_foot)
    and @placed_at == min(joining.placed_at, host.placed_at)
    and @rode_until == match (joining.rode_until, host.rode_until) {
      (some(a), some(b)) => some(max(a, b))
      (only, none) | (none, only) => only
    }
    and (@placed_turn, @outside_turn)
      == if @place is :at(_) {
        (max(joining.placed_turn, host.placed_turn), max(joining.outside_turn, host.outside_turn))
      } else {
        (min(joining.placed_turn, host.placed_turn), min(joining.outside_turn, host.outside_turn))
      }
    and @apart_turn == max(
      max(joining.apart_turn, host.apart_turn),
      if joining.placed_turn == host.placed_turn {
        host.apart_turn
      } else {
        max(joining.placed_turn, host.placed_turn)
      },
    )
    and @timed_from == max(joining.timed_from, host.timed_from)
    and @journeys.all(it => joining.journeys.has(it) or host.journeys.has(it))
    and joining.journeys.all(it => it.is_covered_by(@journeys))
    and host.journeys.all(it => it.is_covered_by(@journeys))
}

// Why the crew can't have gone by these points, if it can't. "Still there" is never too far.
pub fn Crew.overrun(self, points: [Point], now: Moment) -> Overrun? {
  claim if points.is_empty() or @place.touches(points[0]) {
    (result is not none) == @is_too_far(points, now)
  }

  // No way gets by that ends farther from a journey's start than the crew could have gone.
  claim if result is none and points.last() is some(end) {
    every journey in @journeys {
      journey.origin.distance_to(end) <= @reach(journey.began_at, now)
    }
  }

  if not points.is_empty() {
    proof routes.no_walk_beats_the_distance(points, 0)
  }

  @overrun_beyond(try points.first(), routes.meters(points), now)
}

// The same, for any way that leaves the crew's place at `exit` and then goes this far.
fn Crew.overrun_beyond(self, exit: Point, meters: Int, now: Moment) -> Overrun? {
  claim if @place.touches(exit) {
    (result is not none) == @is_too_far_beyond(exit, meters, now)
  }

  if meters > @reach(@placed_at, now) { return Overrun { meters, from: @place, since: @placed_at } }
  found = @journeys.first_where(it => it.meters_to(exit) + meters > @reach(it.began_at, now))
  if found is some(rushed) {
    total = rushed.meters_to(exit) + meters
    return Overrun { meters: total, from: rushed.origin, since: rushed.began_at }
  }

  if meters <= @reach(@timed_from, now) { return none }
  Overrun { meters, from: @place, since: @timed_from }
}

// That's through any doors, and whether or not it doubles back.
pub spec fn Crew.is_every_way_too_far(self, to: Place, now: Moment) -> Bool {
  opaque
  every walk: List<Point> {
    if routes.leads(@place, walk, to) { @is_too_far(walk, now) }
  }
}

pub fn Crew.is_out_of_reach(self, to: Place, now: Moment) -> Bool {
  claim result == @is_every_way_too_far(to, now)

  proof the_shortest_ways_decide(self, to, now)

  to != @place and not Point.all.any(exit => {
    @place.touches(exit) and @overrun_beyond(exit, to.distance_to(exit), now) is none
  })
}

pub spec fn Crew.may_have_used(
  self,
  section: Section,
  to: Place,
  route: Route,
  now: Moment,
) -> Bool {
  is_unbounded = route is :unknown and (now < @last_seen_at() or @is_every_way_too_far(to, now))
  is_unbounded or route.may_use(section, @place, to, @leeway(now))
}

// The sections that the crew may have set foot in, on its way to a new position.
pub fn Crew.sections_used(self, to: Place, route: Route, now: Moment) -> List<Section> {
  claim every section: Section {
    result.has(section) == @may_have_used(section, to, route, now)
  }

  if route is :unknown and (@is_ahead_of_clock(now) or @is_out_of_reach(to, now)) {
    return Section.all
  }

  route.sections(@place, to, @reach(@placed_at, now))
}

// How a position starts, keeps, extends or ends journeys, as README.md has it.
pub spec fn Crew.are_next_journeys(self, next: [Journey], to: Place, route: Route) -> Bool {
  opaque
  if to is :at(_) { return next.is_empty() }
  :stated(points) = route else return if to == @place { next == @journeys } else { next.is_empty() }
  end = points.last() else return next == @journeys
  if @place is :within(_) and @journeys.is_empty() { return next.is_empty() }

  // Each goes on, and another begins at the call before this one.
  next.size == @journeys.size + 1 and every i, journey in next {
    journey.reached == end and match @journeys.get(i) {
      some(so_far) => (journey.origin, journey.began_at) == (so_far.origin, so_far.began_at)
        and journey.meters == @meters_behind(so_far, points[0]) + routes.length(points)
      none => (journey.origin, journey.began_at) == (@place, @timed_from)
        and journey.meters == routes.length(points)
    }
  }
}

// How far the crew has come when it leaves its place at `exit`. The section that it's in counts in
// full unless it leaves by the end that it came in by.
spec fn Crew.meters_behind(self, journey: Journey, exit: Point) -> Int {
  :within(section) = @place else return journey.meters
  journey.meters + (if exit == journey.reached { 0 } else { section.meters() })
}

pub fn Crew.journeys_to(self, to: Place, route: Route) -> List<Journey> {
  claim if route is :stated(points) and routes.leads(@place, points, to) {
    @are_next_journeys(result, to, route) and have_come_to(to, result)
  }

  claim if route is :unknown {
    @are_next_journeys(result, to, route) and have_come_to(to, result)
  }

  match route {
    _ if to is :at(_) => []
    // Wherever a crew that's still there may have wandered, it has come at least as far.
    :unknown | :stated([]) => if to == @place { @journeys } else { [] }
    _ if @place is :within(_) and @journeys.is_empty() => []
    :stated(points) =>
      (@journeys + [Journey(@place, @timed_from, points[0])]).map(it => it.continued_by(points))
  }
}

pub table CrewRefusal | reason: Str {
  no_such_crew        | "That crew is no longer on the board."
  call_sign_taken     | "Another crew already has that call sign."
  not_at_portal       | "A crew can only be counted in or out at a portal."
  nobody_left         | "A split has to leave at least one person in the crew."
  too_many            | "A crew can have at most 99 people."
  not_together        | "Only two crews that are in the same place can merge."
}

pub type Roster {
  pub readonly crews: Map<Text, Crew>,
  pub readonly counted_in: Int,
  pub readonly counted_out: Int,
  pub readonly crews_formed: Int,
  pub readonly last_turn: Turn,
}
  // Everyone who was counted in is either in a crew or was counted out.
  claim @counted_in == head_count(@crews) + @counted_out
  // Whatever is logged next comes after the start of every crew's sweep.
  claim every _, crew in @crews { crew.outside_turn <= crew.placed_turn <= @last_turn }
  claim every _, crew in @crews { crew.number < @crews_formed }
  claim every name, crew in @crews {
    every other_name, other in @crews { name == other_name or crew.number != other.number }
  }

pub spec fn head_count(crews: Map<Text, Crew>) -> Int { crews.values().sum(crew => crew.people) }

pub fn Roster.new() -> Roster {
  Roster { crews: Map(), counted_in: 0, counted_out: 0, crews_formed: 0, last_turn: 0 }
}

pub fn Roster.on_site(self) -> Int {
  claim result == head_count(@crews)

  @counted_in - @counted_out
}

pub fn Roster.crew(self, name: Str) -> Crew { @crews.get(name) else fail CrewRefusal.no_such_crew }

pub fn Roster.in_order(self) -> List<(Text, Crew)> {
  @crews.map((name, crew) => (name, crew)).sorted_by(((_, crew)) => crew.number)
}

pub fn Roster.count_in(
  edit self,
  name: Str,
  people: HeadCount,
  pace: Pace,
  portal: Point,
  now: Moment,
) {
  claim succeeds == (portal.is_portal() and not (old @crews).has(name))
  claim if succeeds { head_count(@crews) == head_count(old @crews) + people }

  if @crews.has(name) { fail CrewRefusal.call_sign_taken }
  if not portal.is_portal() { fail CrewRefusal.not_at_portal }
  @last_turn += 1
  @crews[name] = Crew {
    people,
    place: :at(portal),
    pace,
    placed_at: now,
    timed_from: now,
    number: @crews_formed,
    placed_turn: @last_turn,
    outside_turn: @last_turn,
  }

  @crews_formed += 1
  @counted_in += people
}

pub fn Roster.count_out(edit self, name: Str) {
  claim succeeds == ((old @crews).get(name) is some(leaving) and leaving.place.is_outside())
  claim if succeeds {
    head_count(@crews) == head_count(old @crews) - (old @crews)[name].people
  }

  crew = @crew(name)
  if not crew.place.is_outside() { fail CrewRefusal.not_at_portal }
  @crews.swap_remove(name)
  @counted_out += crew.people
}

pub fn Roster.place(edit self, name: Str, place: Place, now: Moment, journeys: [Journey] = []) {
  proved require have_come_to(place, journeys)

  // A sweep of any section now begins here, unless the crew is inside it.
  claim if succeeds {
    every section: Section {
      @crews[name].sweep_start(section)
        == if place == :within(section) {
          (old @crews)[name].sweep_start(section)
        } else {
          @last_turn
        }
    }
  }

  crew = @crew(name)
  @last_turn += 1
  outside_turn = if place is :within(section) { crew.sweep_start(section) } else { @last_turn }
  @crews[name] = Crew {
    ..crew,
    place,
    placed_at: now,
    timed_from: now,
    journeys,
    placed_turn: @last_turn,
    outside_turn,
  }
}

// Every sweep that's under way began before this turn.
pub fn Roster.take_turn(edit self) { @last_turn += 1 }

// Nothing slows a crew down again. Its pace is only a limit, and a high one is on the safe side.
pub fn Roster.take_vehicle(edit self, name: Str) {
  crew = @crew(name)
  @crews[name] = Crew { ..crew, pace: :by_vehicle }
}

// Some of a crew's people leave it, and form a party with a call sign of its own.
pub fn Roster.split(edit self, name: Str, party: Str, people: HeadCount, pace: Pace, now: Moment) {
  claim succeeds
    == ((old @crews).get(name) is some(whole)
      and people < whole.people
      and not (old @crews).has(party))
  claim head_count(@crews) == head_count(old @crews)
  claim if succeeds {
    @crews[party].people == people and @crews[name].people == (old @crews)[name].people - people
  }

  claim if succeeds {
    @crews[party].place == (old @crews)[name].place and @crews[name].place == @crews[party].place
  }

  // Whatever the party's pace, it may be as far off as the whole crew could have got by now. From
  // then on it goes at its own pace, give or take the second that's rounded off.
  claim if succeeds {
    every then: Moment {
      gone_since = pace.reach(now, then) - pace.reach(now, now)
      then < now
        or (old @crews)[name].placed_at > now
        or @crews[party].leeway(then) >= (old @crews)[name].leeway(now) + gone_since
    }
  }

  // But neither of the two gains any time.
  claim if succeeds {
    @crews[party].gains_no_time_on((old @crews)[name])
      and @crews[name].gains_no_time_on((old @crews)[name])
  }

  crew = @crew(name)
  if @crews.has(party) { fail CrewRefusal.call_sign_taken }
  if people >= crew.people { fail CrewRefusal.nobody_left }
  spec whole = crew
  @crews[name] = Crew { ..crew, people: crew.people - people }
  rode_until = if crew.pace == :by_vehicle {
    some(max(now, crew.placed_at))
  } else {
    crew.rode_until
  }

  @crews[party] = Crew { ..crew, people, pace, number: @crews_formed, rode_until }
  @crews_formed += 1
  proof keeping_every_call_gains_no_time(@crews[name], whole)
  proof keeping_every_call_gains_no_time(@crews[party], whole)
}

// A crew joins another, and gives up its call sign.
pub fn Roster.merge(edit self, name: Str, into: Str) {
  claim succeeds
    == (name != into
      and (old @crews).get(name) is some(a)
      and (old @crews).get(into) is some(b)
      and a.place == b.place
      and a.people + b.people <= 99)
  claim head_count(@crews) == head_count(old @crews)
  claim if succeeds {
    @crews[into].people == (old @crews)[name].people + (old @crews)[into].people
  }

  claim if succeeds {
    @crews[into].place == (old @crews)[into].place and not @crews.has(name)
  }

  claim if succeeds {
    @crews[into].is_merger_of((old @crews)[name], (old @crews)[into])
  }

  // The merged crew may have gone as far as either of the two.
  claim if succeeds {
    every then: Moment {
      @crews[into].leeway(then)
        >= max((old @crews)[name].leeway(then), (old @crews)[into].leeway(then))
    }
  }

  // But it gains no time on either, wherever they merge.
  claim if succeeds {
    @crews[into].gains_no_time_on((old @crews)[name])
      and @crews[into].gains_no_time_on((old @crews)[into])
  }

  // At a portal or junction, a way is too far for it if either of the two was there too recently to
  // have gone that way at the merged crew's speed.
  claim if succeeds and @crews[into].place is :at(here) {
    spec latest = max((old @crews)[name].last_seen_at(), (old @crews)[into].last_seen_at())
    every then: Moment {
      every meters: Int {
        meters <= @crews[into].reach(latest, then)
          or @crews[into].is_too_far_beyond(here, meters, then)
      }
    }
  }

  // Its sweep counts from the newer of the two at a portal or junction, and otherwise the older.
  claim if succeeds {
    every section: Section {
      (a, b) = ((old @crews)[name].sweep_start(section), (old @crews)[into].sweep_start(section))
      @crews[into].sweep_start(section)
        == if @crews[into].place is :at(_) { max(a, b) } else { min(a, b) }
    }
  }

  (joining, host) = (@crew(name), @crew(into))
  if name == into or joining.place != host.place { fail CrewRefusal.not_together }
  people = HeadCount.of(host.people + joining.people) else fail CrewRefusal.too_many
  spec both = (host, joining)
  @crews.swap_remove(name)

  // The faster pace, the older position and the later ride leave room for all that either crew
  // might have done. The newer position and the journeys hold them to what both can do.
  @crews[into] = Crew {
    ..host,
    people,
    pace: if joining.pace == :by_vehicle { joining.pace } else { host.pace },
    placed_at: min(host.placed_at, joining.placed_at),
    timed_from: max(host.timed_from, joining.timed_from),
    journeys: journeys.longest_of(host.journeys + joining.journeys),
    rode_until: later(host.rode_until, joining.rode_until),
    placed_turn: merged_turn(host.place, host.placed_turn, joining.placed_turn),
    outside_turn: merged_turn(host.place, host.outside_turn, joining.outside_turn),
    apart_turn: last_turn_apart(host, joining),
  }

  proof keeping_every_call_gains_no_time(@crews[into], both.0)
  proof keeping_every_call_gains_no_time(@crews[into], both.1)
}

// Two crews set out together from a portal or junction. In a section, either may be partway through
// its sweep.
fn merged_turn(place: Place, a: Turn, b: Turn) -> Turn {
  if place is :at(_) { max(a, b) } else { min(a, b) }
}

// Two crews have the same last position only if one split from the other, and neither has called.
fn last_turn_apart(a: Crew, b: Crew) -> Turn {
  before = max(a.apart_turn, b.apart_turn)
  if a.placed_turn == b.placed_turn {
    before
  } else {
    max(before, max(a.placed_turn, b.placed_turn))
  }
}

fn later(a: Moment?, b: Moment?) -> Moment? { max(a else return b, b else return a) }
