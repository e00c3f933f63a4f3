// The state of the tunnel, and what each report does to it.
import ./crews { Crew, Roster, head_count }
import ./reopening
import ./reports { Report }
import ./routes { Route }
import ./sweep_checks
import ./sweeps { Mark, Sweeps }
import ./traffic { Intrusion, Traffic }
import ./tunnel { Place, Point, Section, Tube }
import ./visits { Turn, Visit }

part promises

// Equipment is recorded from when it's set down until it's picked up. Otherwise it's with a crew.
pub data Item { name: Text, place: Place, left: Mark }

// The doors at a passage's two ends are reported together.
type Doors = open | shut(Moment)

pub table Refusal | reason: Str {
  broken_route    | "That route doesn't lead from the crew's last position."
  not_at_section  | "A sweep has to begin where the crew was last reported."
  outside         | "Equipment is only recorded inside the tunnel."
  no_such_item    | "That equipment isn't recorded where the crew is."
  no_doors        | "Only the passages have doors."
  doors_unchanged | "Those doors are already recorded that way."
  not_clear       | "A tube is only handed back while it's Clear."
  no_name         | "A hand-back needs the name of whoever authorizes it."
  already_closed  | "That tube is already closed."
}

pub type Board {
  pub readonly roster: Roster,
  pub readonly sweeps: Sweeps,
  pub readonly items: List<Item>,
  pub readonly visits: List<Visit>,
  pub readonly traffic: Traffic,
  // Doors that have stayed shut all night have no entry.
  doors: Map<Section, Doors>,
}
  // No sweep holds while anyone or anything is recorded in its section.
  claim every _, crew in @roster.crews { is_uncleared(crew.place, @sweeps) }
  claim every item in @items { is_uncleared(item.place, @sweeps) }
  // An open tube's own sections have traffic in place of a sweep, and no others do.
  claim every section: Section {
    (@sweeps.clearance(section) is :in_traffic)
      == (section.tube is some(tube) and @traffic.runs_in(tube))
  }
  // A tube that has traffic and no alarm has nobody and nothing in it, and every door shut.
  claim every tube: Tube {
    if @traffic.runs_in(tube) and not @traffic.has_alarm(tube) {
      (every _, crew in @roster.crews { not crew.place.is_part_of(tube) })
        and (every item in @items { not item.place.is_part_of(tube) })
        and every section: Section {
          not section.is_passage() or @doors.get(section) != Doors.open
        }
    }
  }
  // The visits are in the order that they were logged.
  claim every i, visit in @visits {
    visit.turn <= @roster.last_turn and every earlier in 0..i { @visits[earlier].turn < visit.turn }
  }
  claim every visit in @visits {
    if visit.crew_number is some(number) { number < @roster.crews_formed }
  }
  // A crew's own positions end with its last one, or the latest that only some of its people gave.
  claim every visit in @visits {
    every _, crew in @roster.crews {
      if visit.crew_number == crew.number { visit.turn <= max(crew.placed_turn, crew.apart_turn) }
    }
  }

spec fn is_uncleared(place: Place, sweeps: Sweeps) -> Bool {
  not (place is :within(section) and sweeps.holds(section))
}

pub fn Board.new() -> Board {
  claim result.is_deserted() and result.roster.counted_in == 0
  claim result.visits.is_empty()
  claim every tube: Tube { not result.traffic.runs_in(tube) }
  claim every section: Section {
    not result.sweeps.holds(section) and not result.is_open(section)
  }

  Board {
    roster: Roster(),
    sweeps: Sweeps(),
    items: [],
    visits: [],
    traffic: Traffic(),
    doors: Map(),
  }
}

pub fn Board.is_open(self, passage: Section) -> Bool {
  claim result == (@doors.get(passage) is some(:open))

  @doors.get(passage) == :open
}

pub fn Board.was_open_since(self, passage: Section, since: Moment) -> Bool {
  claim result == (@is_open(passage) or (@doors.get(passage) is some(:shut(at)) and since <= at))

  match @doors.get(passage) {
    some(:open) => true
    some(:shut(at)) => at >= since
    none => false
  }
}

pub fn Board.is_empty_at(self, place: Place) -> Bool {
  @roster.crews.all((_, crew) => crew.place != place) and @items.all(item => item.place != place)
}

pub fn Board.has_traffic(self, section: Section) -> Bool {
  @sweeps.clearance(section) is :in_traffic
}

pub fn Board.is_deserted(self) -> Bool {
  claim result == (@roster.crews.size == 0 and @items.size == 0)
  claim if result { @roster.counted_out == @roster.counted_in }

  @roster.crews.is_empty() and @items.is_empty()
}

// The open tubes whose alarm this report would raise, or add to.
pub fn Board.tubes_intruded(self, report: Report, now: Moment) -> List<Tube> {
  claim every tube: Tube { result.has(tube) == @is_intruded(tube, report, now) }

  @traffic.reached_by(match report {
    :position(name, to, route) =>
      (@roster.crews.get(name) else return []).sections_used(to, route, now)
    :sweep(_, section, _) | :doors(section, true) => [section]
    else => []
  })
}

spec fn Board.is_intruded(self, tube: Tube, report: Report, now: Moment) -> Bool {
  @traffic.runs_in(tube) and match report {
    :position(name, to, route) => @roster.crews.get(name) is some(crew) and any section: Section {
      section.is_part_of(tube) and crew.may_have_used(section, to, route, now)
    }
    :sweep(_, section, _) | :doors(section, true) => section.is_part_of(tube)
    else => false
  }
}

// This is the only way to change a board. A sweep is unconfirmed if it was logged without
// clearance. promises.stet spells out these claims, in the same order.
pub fn Board.apply(edit self, report: Report, now: Moment, is_unconfirmed: Bool = false) {
  claim succeeds == (old self).accepts(report)
  claim if fails { identical(self, old self) }

  spec step = Step { before: old self, report, now, is_unconfirmed }

  // Sweeps
  claim fails or step.only_a_sweep_clears(self)
  claim fails or step.a_sweep_clears_unless_spoiled(self)
  claim fails or step.a_position_cancels_what_it_may_have_used(self)
  claim fails or step.no_sweep_outlasts_an_unknown_walk(self)
  claim fails or step.no_sweep_outlasts_traffic(self)
  claim fails or step.nothing_else_ends_a_sweep(self)

  // Who went in behind a sweeper
  claim fails or step.each_visit_is_remembered(self)
  claim fails or step.a_new_crew_has_a_new_number(self)
  claim fails or step.turns_are_counted(self)

  // Traffic and alarms
  claim fails or is_opening_change(report, now, old @traffic, @traffic)
  claim fails or is_alarm_change(report, now, old self, @traffic)
  claim fails or step.an_unknown_walk_raises_the_alarm(self)

  // Crews
  claim fails or step.the_head_count_is_kept(self)
  claim fails or step.the_totals_follow_who_comes_and_goes(self)
  claim fails or is_crew_change(report, now, @roster.last_turn, (old @roster).crews, @roster.crews)
  claim fails or step.other_crews_are_left_alone(self)
  claim fails or step.only_its_own_report_moves_a_crew(self)

  // Equipment and doors
  claim fails or step.equipment_lies_where_its_crew_is(self)
  claim fails or step.equipment_stays_until_picked_up(self)
  claim fails or step.equipment_changes_a_piece_at_a_time(self)
  claim fails or step.doors_change_only_by_report_or_use(self)

  match report {
    :count_in(crew, people, pace, portal) => @roster.count_in(crew, people, pace, portal, now)
    :count_out(crew) => @roster.count_out(crew)
    :split(crew, party, people, pace) => @roster.split(crew, party, people, pace, now)
    :merge(crew, into) => @roster.merge(crew, into)
    :take_vehicle(crew) => @roster.take_vehicle(crew)
    :position(crew, place, route) => @move(crew, place, route, now)
    :sweep(crew, section, finish) => {
      may_clear = not (is_unconfirmed and sweep_checks.is_questioned(self, report, now))
      @sweep(crew, section, finish, now, may_clear)
    }
    :set_down(crew, item) => @set_down(crew, item, now)
    :pick_up(crew, item) => @pick_up(crew, item)
    :doors(passage, are_open) => @set_doors(passage, are_open, now)
    :remark(_) => {}
    :hand_back(tube, name) => @hand_back(tube, name, now)
    :close(tube) => @close(tube, now)
  }
}

pub spec fn Board.has_others_in(self, section: Section, sweeper: Str) -> Bool {
  has_crew = any name, crew in @roster.crews { name != sweeper and crew.place == :within(section) }
  has_crew or any item in @items { item.place == :within(section) }
}

fn Board.move(edit self, name: Str, to: Place, route: Route, now: Moment) {
  claim succeeds == (old self).accepts(:position(name, to, route))
  claim fails or is_opening_change(:position(name, to, route), now, old @traffic, @traffic)
  claim if succeeds { @roster.last_turn == (old @roster).last_turn + 1 }
  claim every other: Text {
    other == name or @roster.crews.get(other) == (old @roster).crews.get(other)
  }

  claim if succeeds {
    every section: Section {
      @doors.get(section)
        == if route.passes_doors(section, (old @roster).crews[name].place, to) {
          some(Doors.open)
        } else {
          (old @doors).get(section)
        }
    }
  }

  claim if succeeds {
    is_crew_change(
      :position(name, to, route),
      now,
      @roster.last_turn,
      (old @roster).crews,
      @roster.crews,
    )
  }

  claim if succeeds {
    is_alarm_change(:position(name, to, route), now, old self, @traffic)
  }

  crew = @roster.crew(name)
  if route is :stated(points) and not routes.connects(crew.place, points, to) {
    fail Refusal.broken_route
  }

  used = crew.sections_used(to, route, now)
  proof routes.no_tube_is_entered_unnoticed(crew.place, route, to, crew.leeway(now))
  prove every tube: Tube {
    if to.is_part_of(tube) and not crew.place.is_part_of(tube) {
      any section in used { section.is_part_of(tube) }
    }
  }

  prove every tube: Tube {
    @is_intruded(tube, :position(name, to, route), now)
      == (@traffic.runs_in(tube) and any section in used { section.is_part_of(tube) })
  }

  mark = Mark { crew: name, at: now }
  @sweeps.cancel(used, mark, route != :unknown)
  @traffic.intrude(used, Intrusion {
    intruder: :crew(name, crew.number),
    at: now,
    is_certain: route != :unknown,
  })

  prove every tube: Tube {
    if @traffic.runs_in(tube) and to.is_part_of(tube) { @traffic.has_alarm(tube) }
  }

  @roster.place(name, to, now, journeys: crew.journeys_to(to, route))
  @visits.push(Visit { turn: @roster.last_turn, crew_number: crew.number, mark, sections: used })

  // Doors that a crew has gone through count as open until someone reports them shut.
  open_all(edit @doors, route.doors_passed(crew.place, to))
}

fn open_all(edit doors: Map<Section, Doors>, passages: [Section]) {
  claim every section: Section {
    doors.get(section)
      == if passages.has(section) { some(Doors.open) } else { (old doors).get(section) }
  }

  for passage in passages { doors[passage] = :open }
}

// The crew has walked the section even if the board can't accept that it's clear.
fn Board.sweep(
  edit self,
  name: Str,
  section: Section,
  finish: Point,
  now: Moment,
  may_clear: Bool,
) {
  claim succeeds == (old self).accepts(:sweep(name, section, finish))
  claim fails or is_opening_change(:sweep(name, section, finish), now, old @traffic, @traffic)
  claim if succeeds { @roster.last_turn == (old @roster).last_turn + 1 }
  claim every other: Text {
    other == name or @roster.crews.get(other) == (old @roster).crews.get(other)
  }

  claim if succeeds {
    @sweeps.holds(section)
      == (may_clear and @is_empty_at(:within(section)) and not @has_traffic(section))
  }

  claim if succeeds {
    every other: Section {
      @doors.get(other)
        == if other == section and section.is_passage() {
          some(Doors.open)
        } else {
          (old @doors).get(other)
        }
    }
  }

  claim if succeeds {
    is_crew_change(
      :sweep(name, section, finish),
      now,
      @roster.last_turn,
      (old @roster).crews,
      @roster.crews,
    )
  }

  claim if succeeds {
    is_alarm_change(:sweep(name, section, finish), now, old self, @traffic)
  }

  crew = @roster.crew(name)
  if not sweep_checks.can_sweep(crew.place, section, finish) { fail Refusal.not_at_section }
  @traffic.intrude([section], Intrusion { intruder: :crew(name, crew.number), at: now })
  @roster.place(name, :at(finish), now)
  if section.is_passage() { @doors[section] = :open }
  mark = Mark { crew: name, at: now }
  if not may_clear {
    @sweeps.cancel([section], mark, true)
  } else if @is_empty_at(:within(section)) and not @has_traffic(section) {
    @sweeps.grant(section, mark)
  }
}

fn Board.set_down(edit self, name: Str, item: Str, now: Moment) {
  claim succeeds == (old self).accepts(:set_down(name, item))

  place = @roster.crew(name).place
  if place.is_outside() { fail Refusal.outside }
  @items.push(Item { name: item, place, left: Mark { crew: name, at: now } })
}

fn Board.pick_up(edit self, name: Str, item: Str) {
  claim succeeds == (old self).accepts(:pick_up(name, item))

  place = @roster.crew(name).place
  found = @items.find_where(other => other.name == item and other.place == place)
  @items.remove(found else fail Refusal.no_such_item)
}

fn Board.set_doors(edit self, passage: Section, are_open: Bool, now: Moment) {
  claim succeeds == (old self).accepts(:doors(passage, are_open))
  claim fails or is_opening_change(:doors(passage, are_open), now, old @traffic, @traffic)
  claim if succeeds {
    is_alarm_change(:doors(passage, are_open), now, old self, @traffic)
  }

  if not passage.is_passage() { fail Refusal.no_doors }
  if @is_open(passage) == are_open { fail Refusal.doors_unchanged }
  if are_open {
    @traffic.intrude([passage], Intrusion { intruder: :doors(passage), at: now })
  }

  @doors[passage] = if are_open { :open } else { :shut(now) }
}

fn Board.hand_back(edit self, tube: Tube, authorized_by: Str, now: Moment) {
  claim succeeds == (old self).accepts(:hand_back(tube, authorized_by))
  claim fails or is_opening_change(:hand_back(tube, authorized_by), now, old @traffic, @traffic)
  claim if succeeds {
    is_alarm_change(:hand_back(tube, authorized_by), now, old self, @traffic)
  }

  if not reopening.is_clear(self, tube) { fail Refusal.not_clear }
  if authorized_by.is_blank() { fail Refusal.no_name }
  @traffic.admit(tube, now)
  @sweeps.lapse(tube, :in_traffic)
}

fn Board.close(edit self, tube: Tube, now: Moment) {
  claim succeeds == (old self).accepts(:close(tube))
  claim fails or is_opening_change(:close(tube), now, old @traffic, @traffic)
  claim if succeeds { is_alarm_change(:close(tube), now, old self, @traffic) }

  if not @traffic.runs_in(tube) { fail Refusal.already_closed }
  @traffic.stop(tube)
  @sweeps.lapse(tube, :lapsed(now))

  // A sweep that's already under way is then judged as if another crew had gone in behind it.
  @roster.take_turn()
  mark = Mark { crew: "Traffic", at: now }
  @visits.push(Visit {
    turn: @roster.last_turn,
    crew_number: none,
    mark,
    sections: tube.own_sections(),
  })
}
