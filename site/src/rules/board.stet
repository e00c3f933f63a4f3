// The state of the tunnel, and what each report does to it.
import ./crews { Crew, Roster, head_count }
import ./reopening
import ./reports { Report }
import ./routes { Route }
import ./sweep_checks
import ./sweeps { Mark, Sweeps }
import ./traffic { Intrusion, Traffic }
import ./tunnel { Place, Point, Section, Tube }
import ./visits { Turn, Visit }

// Equipment is recorded from when it's set down until it's picked up. Otherwise it's with a crew.
pub data Item { name: Text, place: Place, left: Mark }

// The doors at a passage's two ends are reported together.
type Doors = open | shut(Moment)

pub table Refusal | reason: Str {
  broken_route    | "That route doesn't lead from the crew's last position."
  not_at_section  | "A sweep has to begin where the crew was last reported."
  outside         | "Equipment is only recorded inside the tunnel."
  no_such_item    | "That equipment isn't recorded where the crew is."
  no_doors        | "Only the passages have doors."
  doors_unchanged | "Those doors are already recorded that way."
  not_clear       | "A tube is only handed back while it's Clear."
  no_name         | "A hand-back needs the name of whoever authorizes it."
  already_closed  | "That tube is already closed."
}

pub type Board {
  pub readonly roster: Roster,
  pub readonly sweeps: Sweeps,
  pub readonly items: List<Item>,
  pub readonly visits: List<Visit>,
  pub readonly traffic: Traffic,
  // Doors that have stayed shut all night have no entry.
  doors: Map<Section, Doors>,
}
  // No sweep holds while anyone or anything is recorded in its section.
  claim every _, crew in @roster.crews { is_uncleared(crew.place, @sweeps) }
  claim every item in @items { is_uncleared(item.place, @sweeps) }
  // An open tube's own sections have traffic in place of a sweep, and no others do.
  claim every section: Section {
    (@sweeps.clearance(section) is :in_traffic)
      == (section.tube is some(tube) and @traffic.runs_in(tube))
  }
  // A tube that has traffic and no alarm has nobody and nothing in it, and every door shut.
  claim every tube: Tube {
    if @traffic.runs_in(tube) and not @traffic.has_alarm(tube) {
      (every _, crew in @roster.crews { not crew.place.is_part_of(tube) })
        and (every item in @items { not item.place.is_part_of(tube) })
        and every section: Section {
          not section.is_passage() or @doors.get(section) != Doors.open
        }
    }
  }
  // The visits are in the order that they were logged.
  claim every i, visit in @visits {
    visit.turn <= @roster.last_turn and every earlier in 0..i { @visits[earlier].turn < visit.turn }
  }
  claim every visit in @visits {
    if visit.crew_number is some(number) { number < @roster.crews_formed }
  }
  // A crew's own positions end with its last one, or the latest that only some of its people gave.
  claim every visit in @visits {
    every _, crew in @roster.crews {
      if visit.crew_number == crew.number { visit.turn <= max(crew.placed_turn, crew.apart_turn) }
    }
  }

spec fn is_uncleared(place: Place, sweeps: Sweeps) -> Bool {
  not (place is :within(section) and sweeps.holds(section))
}

pub fn Board.new() -> Board {
  claim result.is_deserted() and result.roster.counted_in == 0
  claim result.visits.is_empty()
  claim every tube: Tube { not result.traffic.runs_in(tube) }
  claim every section: Section {
    not result.sweeps.holds(section) and not result.is_open(section)
  }

  Board {
    roster: Roster(),
    sweeps: Sweeps(),
    items: [],
    visits: [],
    traffic: Traffic(),
    doors: Map(),
  }
}

pub fn Board.is_open(self, passage: Section) -> Bool {
  claim result == (@doors.get(passage) is some(:open))

  @doors.get(passage) == :open
}

pub fn Board.was_open_since(self, passage: Section, since: Moment) -> Bool {
  claim result == (@is_open(passage) or (@doors.get(passage) is some(:shut(at)) and since <= at))

  match @doors.get(passage) {
    some(:open) => true
    some(:shut(at)) => at >= since
    none => false
  }
}

pub fn Board.is_empty_at(self, place: Place) -> Bool {
  @roster.crews.all((_, crew) => crew.place != place) and @items.all(item => item.place != place)
}

pub fn Board.has_traffic(self, section: Section) -> Bool {
  @sweeps.clearance(section) is :in_traffic
}

pub fn Board.is_deserted(self) -> Bool {
  claim result == (@roster.crews.size == 0 and @items.size == 0)
  claim if result { @roster.counted_out == @roster.counted_in }

  @roster.crews.is_empty() and @items.is_empty()
}

// The open tubes whose alarm this report would raise, or add to.
pub fn Board.tubes_intruded(self, report: Report, now: Moment) -> List<Tube> {
  claim every tube: Tube { result.has(tube) == @is_intruded(tube, report, now) }

  @traffic.reached_by(match report {
    :position(name, to, route) =>
      (@roster.crews.get(name) else return []).sections_used(to, route, now)
    :sweep(_, section, _) | :doors(section, true) => [section]
    else => []
  })
}

spec fn Board.is_intruded(self, tube: Tube, report: Report, now: Moment) -> Bool {
  @traffic.runs_in(tube) and match report {
    :position(name, to, route) => @roster.crews.get(name) is some(crew) and any section: Section {
      section.is_part_of(tube) and crew.may_have_used(section, to, route, now)
    }
    :sweep(_, section, _) | :doors(section, true) => section.is_part_of(tube)
    else => false
  }
}

// This is the only way to change a board. A sweep is unconfirmed if it was logged without
// clearance.
pub fn Board.apply(edit self, report: Report, now: Moment, is_unconfirmed: Bool = false) {
  claim succeeds == (old self).accepts(report)
  claim if fails { identical(self, old self) }

  // Nothing but a sweep of a section clears it.
  claim every section: Section {
    if @sweeps.holds(section) and not (old @sweeps).holds(section) {
      report is :sweep(_, swept, _) and swept == section
    }
  }

  // A sweep clears its section unless someone or something else is recorded there, or it has
  // traffic, or it's unconfirmed and there's anything to ask about it.
  spec is_unearned = is_unconfirmed and sweep_checks.is_questionable(old self, report, now)
  claim if succeeds and report is :sweep(name, section, _) {
    if is_unearned
        or (old self).has_others_in(section, name)
        or (section.tube is some(tube) and (old @traffic).runs_in(tube)) {
      not @sweeps.holds(section)
    } else {
      @sweeps.clearance(section) == :holds(Mark { crew: name, at: now })
    }
  }

  // Nothing ends a sweep but a position, traffic in its own tube, or such an unconfirmed sweep.
  claim if report is not :position(..) {
    every section: Section {
      (report is :sweep(_, swept, _)
          and swept == section
          and (@sweeps.holds(section) or is_unearned))
        or (report is :hand_back(tube, _) | :close(tube) and section.tube == tube)
        or @sweeps.clearance(section) == (old @sweeps).clearance(section)
    }
  }

  // A tube opens only by its own hand-back, and closes only by its own closing.
  claim if succeeds {
    every tube: Tube {
      @traffic.opening(tube)?.since == match report {
        :hand_back(handed, _) if handed == tube => some(now)
        :close(closed) if closed == tube => none
        else => (old @traffic).opening(tube)?.since
      }
    }
  }

  // An alarm is raised by just the reports that intrude, and ends only when its tube is closed.
  claim if succeeds { is_alarm_change(report, now, old self, @traffic) }

  // An unknown route raises it if the crew had time to get to any part of an open tube on the way.
  claim if succeeds and report is :position(name, to, :unknown) {
    crew = (old @roster).crews[name]
    every walk: List<Point> {
      if routes.leads(crew.place, walk, to) and routes.length(walk) <= crew.leeway(now) {
        every point in walk {
          every section: Section {
            every tube: Tube {
              if section.ends_at(point) and section.is_part_of(tube) and @traffic.runs_in(tube) {
                @traffic.has_alarm(tube)
              }
            }
          }
        }
      }
    }
  }

  // No sweep of a tube's own sections outlasts its traffic.
  claim if succeeds and report is :close(tube) {
    every section: Section {
      section.tube != tube or @sweeps.clearance(section) == :lapsed(now)
    }
  }

  // A position cancels the sweep of every section that its route may have used, and no other.
  // An unknown route may have used any, if every way was too far or the clock has gone back.
  claim if succeeds and report is :position(name, to, route) {
    crew = (old @roster).crews[name]
    reach = crew.reach(crew.placed_at, now)
    is_unbounded =
      route is :unknown and (now < crew.last_seen_at() or crew.is_every_way_too_far(to, now))
    @roster.crews[name].place == to and every section: Section {
      may_be_used = is_unbounded or route.may_use(section, crew.place, to, reach)
      @sweeps.holds(section) == ((old @sweeps).holds(section) and not may_be_used)
    }
  }

  // No sweep outlasts an unknown route if the crew had time to get to its section on the way.
  claim if succeeds and report is :position(name, to, :unknown) {
    crew = (old @roster).crews[name]
    every walk: List<Point> {
      if routes.leads(crew.place, walk, to) and routes.length(walk) <= crew.leeway(now) {
        every point in walk {
          every section: Section { not (section.ends_at(point) and @sweeps.holds(section)) }
        }
      }
    }
  }

  // Nor does any if the clock has gone back past the crew's last position, since it may then have
  // had any amount of time.
  claim if succeeds and report is :position(name, _, :unknown) {
    now >= (old @roster).crews[name].placed_at
      or every section: Section { not @sweeps.holds(section) }
  }

  // Each position is remembered, with just the sections whose sweeps it would cancel. So is each
  // closing, as traffic in the tube's own sections. Nothing else is, and none is forgotten.
  claim if succeeds and report is :position(name, to, route) {
    crew = (old @roster).crews[name]
    @visits.last() is some(visit)
      and @visits[..@visits.size - 1] == old @visits
      and (visit.turn, visit.crew_number) == (@roster.last_turn, some(crew.number))
      and visit.mark == Mark { crew: name, at: now }
      and every section: Section {
        visit.sections.has(section) == crew.may_have_used(section, to, route, now)
      }
  } else if succeeds and report is :close(tube) {
    @visits.last() is some(visit)
      and @visits[..@visits.size - 1] == old @visits
      and visit.turn == @roster.last_turn
      and visit.crew_number is none
      and visit.mark == Mark { crew: "Traffic", at: now }
      and every section: Section { visit.sections.has(section) == (section.tube == tube) }
  } else {
    @visits == old @visits
  }

  // A new crew is never taken for another, past or present, whatever its call sign.
  claim if succeeds and report is :count_in(name, ..) | :split(_, name, ..) {
    number = @roster.crews[name].number
    @visits.all(visit => visit.crew_number != number)
      and every _, other in (old @roster).crews { other.number != number }
  }

  // Each count-in, position, sweep and closing has a turn of its own.
  claim if succeeds {
    @roster.last_turn
      == (old @roster).last_turn
        + (if report is :count_in(..) | :position(..) | :sweep(..) | :close(_) { 1 } else { 0 })
  }

  // The number of people changes only when they're counted in or out.
  claim if report is not (:count_in(..) | :count_out(_)) {
    head_count(@roster.crews) == head_count((old @roster).crews)
  }

  // The totals on the record grow by just those who come or go.
  claim if succeeds {
    spec arriving = if report is :count_in(_, people, ..) { people } else { 0 }
    spec leaving = if report is :count_out(name) { (old @roster).crews[name].people } else { 0 }
    @roster.counted_in == (old @roster).counted_in + arriving
      and @roster.counted_out == (old @roster).counted_out + leaving
  }

  // A report changes the crews that it names in just these ways, and leaves the others alone.
  claim if succeeds {
    is_crew_change(report, now, @roster.last_turn, (old @roster).crews, @roster.crews)
  }

  claim every name: Text {
    names_crew(report, name) or @roster.crews.get(name) == (old @roster).crews.get(name)
  }

  // A crew stays where it was recorded until a report from that crew says otherwise.
  claim every name, crew in (old @roster).crews {
    report.caller() == name or @roster.crews.get(name)?.place == crew.place
  }

  // Equipment that's set down is recorded where its crew is.
  claim if succeeds and report is :set_down(name, left) {
    @items.last() is some(item) and item.name == left and item.place == @roster.crews[name].place
  }

  // Equipment stays on the board until it's picked up.
  claim every item in old @items {
    @items.has(item)
      or (report is :pick_up(name, taken)
        and taken == item.name
        and (old @roster).crews[name].place == item.place)
  }

  // Equipment comes and goes a piece at a time, even if two pieces are just alike.
  claim if succeeds {
    match report {
      :set_down(..) =>
        @items.size == (old @items).size + 1 and @items[..@items.size - 1] == old @items
      :pick_up(name, taken) => any i, item in old @items {
        item.name == taken
          and item.place == @roster.crews[name].place
          and @items == (old @items)[..i] + (old @items)[i + 1..]
      }
      else => @items == old @items
    }
  }

  // Doors change only by their own report, or when a crew uses them.
  claim if succeeds {
    every section: Section {
      @doors.get(section) == match report {
        :doors(passage, true) if passage == section => some(Doors.open)
        :doors(passage, false) if passage == section => some(Doors.shut(now))
        :sweep(_, swept, _) if swept == section and section.is_passage() => some(Doors.open)
        :position(name, to, route)
          if route.passes_doors(section, (old @roster).crews[name].place, to) => some(Doors.open)
        else => (old @doors).get(section)
      }
    }
  }

  // Whatever else is reported, open doors keep a tube closed until someone says that they're shut.
  claim every section: Section {
    if (old self).is_open(section) and not @is_open(section) { report == :doors(section, false) }
  }

  match report {
    :count_in(crew, people, pace, portal) => @roster.count_in(crew, people, pace, portal, now)
    :count_out(crew) => @roster.count_out(crew)
    :split(crew, party, people, pace) => @roster.split(crew, party, people, pace, now)
    :merge(crew, into) => @roster.merge(crew, into)
    :take_vehicle(crew) => @roster.take_vehicle(crew)
    :position(crew, place, route) => @move(crew, place, route, now)
    :sweep(crew, section, finish) => {
      may_clear = not (is_unconfirmed and sweep_checks.is_questioned(self, report, now))
      @sweep(crew, section, finish, now, may_clear)
    }
    :set_down(crew, item) => @set_down(crew, item, now)
    :pick_up(crew, item) => @pick_up(crew, item)
    :doors(passage, are_open) => @set_doors(passage, are_open, now)
    :remark(_) => {}
    :hand_back(tube, name) => @hand_back(tube, name, now)
    :close(tube) => @close(tube, now)
  }
}

// Every other report is refused. Speed plays no part, since a crew may confirm any jump.
pub spec fn Board.accepts(self, report: Report) -> Bool {
  crews = @roster.crews
  match report {
    :count_in(name, _, _, portal) => portal is :west | :east and not crews.has(name)
    :count_out(name) => crews.get(name)?.place is some(:at(:west | :east))
    :split(name, party, people, _) =>
      crews.get(name) is some(whole) and people < whole.people and not crews.has(party)
    :merge(name, into) => name != into
      and crews.get(name) is some(joining)
      and crews.get(into) is some(host)
      and joining.place == host.place
      and joining.people + host.people <= 99
    :take_vehicle(name) | :position(name, _, :unknown) => crews.has(name)
    :position(name, to, :stated(points)) =>
      crews.get(name) is some(crew) and routes.leads(crew.place, points, to)
    :sweep(name, section, finish) => match crews.get(name)?.place {
      some(:at(start)) => (start, finish) == (section.start, section.end)
        or (finish, start) == (section.start, section.end)
      some(:within(here)) => here == section and (finish == section.start or finish == section.end)
      none => false
    }
    :set_down(name, _) => crews.get(name) is some(crew) and crew.place is not :at(:west | :east)
    :pick_up(name, taken) => crews.get(name) is some(crew)
      and any item in @items { item.name == taken and item.place == crew.place }
    :doors(passage, are_open) => passage is :p1 | :p2 | :p3 | :p4 and @is_open(passage) != are_open
    :remark(_) => true
    :hand_back(tube, name) => reopening.is_empty_and_swept(self, tube) and not name.is_blank()
    :close(tube) => @traffic.runs_in(tube)
  }
}

pub spec fn Board.has_others_in(self, section: Section, sweeper: Str) -> Bool {
  has_crew = any name, crew in @roster.crews { name != sweeper and crew.place == :within(section) }
  has_crew or any item in @items { item.place == :within(section) }
}

spec fn names_crew(report: Report, name: Text) -> Bool {
  match report {
    :count_in(crew, ..) | :count_out(crew) | :take_vehicle(crew) => name == crew
    :position(crew, ..) | :sweep(crew, ..) => name == crew
    :split(crew, other, ..) | :merge(crew, other) => name == crew or name == other
    :set_down(..) | :pick_up(..) | :doors(..) | :remark(_) | :hand_back(..) | :close(_) => false
  }
}

spec fn is_alarm_change(report: Report, now: Moment, before: Board, after: Traffic) -> Bool {
  every tube: Tube {
    after.has_alarm(tube)
      == (report != :close(tube)
        and (before.traffic.has_alarm(tube) or before.is_intruded(tube, report, now)))
  }
}

// Only a count-in, a position or a sweep says where a crew is, and so restarts its clock.
spec fn is_crew_change(
  report: Report,
  now: Moment,
  turn: Turn,
  before: Map<Text, Crew>,
  after: Map<Text, Crew>,
) -> Bool {
  match report {
    :count_in(name, people, pace, portal) => after.get(name) is some(crew)
      and crew == Crew {
        people,
        place: :at(portal),
        pace,
        placed_at: now,
        timed_from: now,
        number: crew.number,
        placed_turn: turn,
        outside_turn: turn,
      }
    :count_out(name) => before.get(name)?.place is some(:at(:west | :east)) and not after.has(name)
    :position(name, place, route) => before.get(name) is some(was)
      and after.get(name) is some(crew)
      and crew == Crew {
        ..was,
        place,
        placed_at: now,
        timed_from: now,
        journeys: crew.journeys,
        placed_turn: turn,
        outside_turn: if place is :within(section) { was.sweep_start(section) } else { turn },
      }
      and was.are_next_journeys(crew.journeys, place, route)
    :sweep(name, _, finish) => before.get(name) is some(was)
      and after.get(name) == Crew {
        ..was,
        place: :at(finish),
        placed_at: now,
        timed_from: now,
        journeys: [],
        placed_turn: turn,
        outside_turn: turn,
      }
    :take_vehicle(name) => before.get(name) is some(was)
      and after.get(name) == Crew { ..was, pace: :by_vehicle }
    :split(name, party, people, pace) => before.get(name) is some(whole)
      and after.get(name) is some(rest)
      and after.get(party) is some(leaving)
      and rest.people + people == whole.people
      and rest == Crew { ..whole, people: rest.people }
      and leaving == Crew {
        people,
        place: whole.place,
        pace,
        placed_at: whole.placed_at,
        timed_from: whole.timed_from,
        number: leaving.number,
        journeys: whole.journeys,
        placed_turn: whole.placed_turn,
        outside_turn: whole.outside_turn,
        apart_turn: whole.apart_turn,
        rode_until: if whole.pace == :by_vehicle {
          some(max(now, whole.placed_at))
        } else {
          whole.rode_until
        },
      }
    :merge(name, into) => before.get(name) is some(joining)
      and before.get(into) is some(host)
      and after.get(into) is some(merged)
      and not after.has(name)
      and merged.is_merger_of(joining, host)
    :set_down(..) | :pick_up(..) | :doors(..) | :remark(_) | :hand_back(..) | :close(_) => true
  }
}

fn Board.move(edit self, name: Str, to: Place, route: Route, now: Moment) {
  claim if succeeds { @roster.last_turn == (old @roster).last_turn + 1 }
  claim every other: Text {
    other == name or @roster.crews.get(other) == (old @roster).crews.get(other)
  }

  claim if succeeds {
    every section: Section {
      @doors.get(section)
        == if route.passes_doors(section, (old @roster).crews[name].place, to) {
          some(Doors.open)
        } else {
          (old @doors).get(section)
        }
    }
  }

  claim if succeeds {
    is_crew_change(
      :position(name, to, route),
      now,
      @roster.last_turn,
      (old @roster).crews,
      @roster.crews,
    )
  }

  claim if succeeds {
    is_alarm_change(:position(name, to, route), now, old self, @traffic)
  }

  crew = @roster.crew(name)
  if route is :stated(points) and not routes.connects(crew.place, points, to) {
    fail Refusal.broken_route
  }

  used = crew.sections_used(to, route, now)
  proof routes.no_tube_is_entered_unnoticed(crew.place, route, to, crew.leeway(now))
  prove every tube: Tube {
    if to.is_part_of(tube) and not crew.place.is_part_of(tube) {
      any section in used { section.is_part_of(tube) }
    }
  }

  prove every tube: Tube {
    @is_intruded(tube, :position(name, to, route), now)
      == (@traffic.runs_in(tube) and any section in used { section.is_part_of(tube) })
  }

  mark = Mark { crew: name, at: now }
  @sweeps.cancel(used, mark, route != :unknown)
  @traffic.intrude(used, Intrusion {
    intruder: :crew(name, crew.number),
    at: now,
    is_certain: route != :unknown,
  })

  prove every tube: Tube {
    if @traffic.runs_in(tube) and to.is_part_of(tube) { @traffic.has_alarm(tube) }
  }

  @roster.place(name, to, now, journeys: crew.journeys_to(to, route))
  @visits.push(Visit { turn: @roster.last_turn, crew_number: crew.number, mark, sections: used })

  // Doors that a crew has gone through count as open until someone reports them shut.
  open_all(edit @doors, route.doors_passed(crew.place, to))
}

fn open_all(edit doors: Map<Section, Doors>, passages: [Section]) {
  claim every section: Section {
    doors.get(section)
      == if passages.has(section) { some(Doors.open) } else { (old doors).get(section) }
  }

  for passage in passages { doors[passage] = :open }
}

// The crew has walked the section even if the board can't accept that it's clear.
fn Board.sweep(
  edit self,
  name: Str,
  section: Section,
  finish: Point,
  now: Moment,
  may_clear: Bool,
) {
  claim if succeeds { @roster.last_turn == (old @roster).last_turn + 1 }
  claim every other: Text {
    other == name or @roster.crews.get(other) == (old @roster).crews.get(other)
  }

  claim if succeeds {
    @sweeps.holds(section)
      == (may_clear and @is_empty_at(:within(section)) and not @has_traffic(section))
  }

  claim if succeeds {
    every other: Section {
      @doors.get(other)
        == if other == section and section.is_passage() {
          some(Doors.open)
        } else {
          (old @doors).get(other)
        }
    }
  }

  claim if succeeds {
    is_crew_change(
      :sweep(name, section, finish),
      now,
      @roster.last_turn,
      (old @roster).crews,
      @roster.crews,
    )
  }

  claim if succeeds {
    is_alarm_change(:sweep(name, section, finish), now, old self, @traffic)
  }

  crew = @roster.crew(name)
  if not sweep_checks.can_sweep(crew.place, section, finish) { fail Refusal.not_at_section }
  @traffic.intrude([section], Intrusion { intruder: :crew(name, crew.number), at: now })
  @roster.place(name, :at(finish), now)
  if section.is_passage() { @doors[section] = :open }
  mark = Mark { crew: name, at: now }
  if not may_clear {
    @sweeps.cancel([section], mark, true)
  } else if @is_empty_at(:within(section)) and not @has_traffic(section) {
    @sweeps.grant(section, mark)
  }
}

fn Board.set_down(edit self, name: Str, item: Str, now: Moment) {
  place = @roster.crew(name).place
  if place.is_outside() { fail Refusal.outside }
  @items.push(Item { name: item, place, left: Mark { crew: name, at: now } })
}

fn Board.pick_up(edit self, name: Str, item: Str) {
  place = @roster.crew(name).place
  found = @items.find_where(other => other.name == item and other.place == place)
  @items.remove(found else fail Refusal.no_such_item)
}

fn Board.set_doors(edit self, passage: Section, are_open: Bool, now: Moment) {
  claim if succeeds {
    is_alarm_change(:doors(passage, are_open), now, old self, @traffic)
  }

  if not passage.is_passage() { fail Refusal.no_doors }
  if @is_open(passage) == are_open { fail Refusal.doors_unchanged }
  if are_open {
    @traffic.intrude([passage], Intrusion { intruder: :doors(passage), at: now })
  }

  @doors[passage] = if are_open { :open } else { :shut(now) }
}

fn Board.hand_back(edit self, tube: Tube, authorized_by: Str, now: Moment) {
  claim succeeds == (old self).accepts(:hand_back(tube, authorized_by))
  claim if succeeds {
    is_alarm_change(:hand_back(tube, authorized_by), now, old self, @traffic)
  }

  if not reopening.is_clear(self, tube) { fail Refusal.not_clear }
  if authorized_by.is_blank() { fail Refusal.no_name }
  @traffic.admit(tube, now)
  @sweeps.lapse(tube, :in_traffic)
}

fn Board.close(edit self, tube: Tube, now: Moment) {
  claim if succeeds { is_alarm_change(:close(tube), now, old self, @traffic) }

  if not @traffic.runs_in(tube) { fail Refusal.already_closed }
  @traffic.stop(tube)
  @sweeps.lapse(tube, :lapsed(now))

  // A sweep that's already under way is then judged as if another crew had gone in behind it.
  @roster.take_turn()
  mark = Mark { crew: "Traffic", at: now }
  @visits.push(Visit {
    turn: @roster.last_turn,
    crew_number: none,
    mark,
    sections: tube.own_sections(),
  })
}
