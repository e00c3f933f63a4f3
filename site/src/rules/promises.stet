// What Board.apply promises, by subject. None of this runs, and all of it is proved.
part of board

// Which reports are accepted

// Every other report is refused. Speed plays no part, since a crew may confirm any jump.
pub spec fn Board.accepts(self, report: Report) -> Bool {
  crews = @roster.crews
  match report {
    :count_in(name, _, _, portal) => portal is :west | :east and not crews.has(name)
    :count_out(name) => crews.get(name)?.place is some(:at(:west | :east))
    :split(name, party, people, _) =>
      crews.get(name) is some(whole) and people < whole.people and not crews.has(party)
    :merge(name, into) => name != into
      and crews.get(name) is some(joining)
      and crews.get(into) is some(host)
      and joining.place == host.place
      and joining.people + host.people <= 99
    :take_vehicle(name) | :position(name, _, :unknown) => crews.has(name)
    :position(name, to, :stated(points)) =>
      crews.get(name) is some(crew) and routes.leads(crew.place, points, to)
    :sweep(name, section, finish) => match crews.get(name)?.place {
      some(:at(start)) => (start, finish) == (section.start, section.end)
        or (finish, start) == (section.start, section.end)
      some(:within(here)) => here == section and (finish == section.start or finish == section.end)
      none => false
    }
    :set_down(name, _) => crews.get(name) is some(crew) and crew.place is not :at(:west | :east)
    :pick_up(name, taken) => crews.get(name) is some(crew)
      and any item in @items { item.name == taken and item.place == crew.place }
    :doors(passage, are_open) => passage is :p1 | :p2 | :p3 | :p4 and @is_open(passage) != are_open
    :remark(_) => true
    :hand_back(tube, name) => reopening.is_empty_and_swept(self, tube) and not name.is_blank()
    :close(tube) => @traffic.runs_in(tube)
  }
}

// An accepted report, with the board that it was applied to. Each promise takes the board after it.
spec data Step { before: Board, report: Report, now: Moment, is_unconfirmed: Bool }

// Sweeps

spec fn Step.only_a_sweep_clears(self, after: Board) -> Bool {
  every section: Section {
    if after.sweeps.holds(section) and not @before.sweeps.holds(section) {
      @report is :sweep(_, swept, _) and swept == section
    }
  }
}

// The sweep is unconfirmed, and there's something to ask about it.
spec fn Step.is_unearned(self) -> Bool {
  @is_unconfirmed and sweep_checks.is_questionable(@before, @report, @now)
}

// A sweep clears its section unless it's unearned, or the section is occupied or has traffic.
spec fn Step.a_sweep_clears_unless_spoiled(self, after: Board) -> Bool {
  :sweep(name, section, _) = @report else return true
  if @is_unearned()
      or @before.has_others_in(section, name)
      or (section.tube is some(tube) and @before.traffic.runs_in(tube)) {
    not after.sweeps.holds(section)
  } else {
    after.sweeps.clearance(section) == :holds(Mark { crew: name, at: @now })
  }
}

// A position cancels the sweep of every section that its route may have used, and no other. An
// unknown route may have used any, if every way was too far or the clock has gone back.
spec fn Step.a_position_cancels_what_it_may_have_used(self, after: Board) -> Bool {
  :position(name, to, route) = @report else return true
  crew = @before.roster.crews.get(name) else return false
  reach = crew.reach(crew.placed_at, @now)
  is_unbounded =
    route is :unknown and (@now < crew.last_seen_at() or crew.is_every_way_too_far(to, @now))
  after.roster.crews.get(name)?.place == to and every section: Section {
    may_be_used = is_unbounded or route.may_use(section, crew.place, to, reach)
    after.sweeps.holds(section) == (@before.sweeps.holds(section) and not may_be_used)
  }
}

// No sweep outlasts an unknown route if the crew had time to get to its section on the way.
spec fn Step.no_sweep_outlasts_an_unknown_walk(self, after: Board) -> Bool {
  :position(name, to, :unknown) = @report else return true
  crew = @before.roster.crews.get(name) else return false
  every walk: List<Point> {
    if routes.leads(crew.place, walk, to) and routes.length(walk) <= crew.leeway(@now) {
      every point in walk {
        every section: Section { not (section.ends_at(point) and after.sweeps.holds(section)) }
      }
    }
  }
}

spec fn Step.no_sweep_outlasts_traffic(self, after: Board) -> Bool {
  :close(tube) = @report else return true
  every section: Section {
    section.tube != tube or after.sweeps.clearance(section) == :lapsed(@now)
  }
}

// Nothing ends a sweep but a position, traffic in its own tube, or an unearned sweep.
spec fn Step.nothing_else_ends_a_sweep(self, after: Board) -> Bool {
  @report is :position(..) or every section: Section {
    (@report is :sweep(_, swept, _)
        and swept == section
        and (after.sweeps.holds(section) or @is_unearned()))
      or (@report is :hand_back(tube, _) | :close(tube) and section.tube == tube)
      or after.sweeps.clearance(section) == @before.sweeps.clearance(section)
  }
}

// Who went in behind a sweeper

// Each position is remembered, with just the sections whose sweeps it would cancel. So is each
// closing, as traffic in the tube's own sections. Nothing else is, and none is forgotten.
spec fn Step.each_visit_is_remembered(self, after: Board) -> Bool {
  match @report {
    :position(name, to, route) => @before.roster.crews.get(name) is some(crew)
      and after.visits.last() is some(visit)
      and after.visits[..after.visits.size - 1] == @before.visits
      and (visit.turn, visit.crew_number) == (after.roster.last_turn, some(crew.number))
      and visit.mark == Mark { crew: name, at: @now }
      and every section: Section {
        visit.sections.has(section) == crew.may_have_used(section, to, route, @now)
      }
    :close(tube) => after.visits.last() is some(visit)
      and after.visits[..after.visits.size - 1] == @before.visits
      and visit.turn == after.roster.last_turn
      and visit.crew_number is none
      and visit.mark == Mark { crew: "Traffic", at: @now }
      and every section: Section { visit.sections.has(section) == (section.tube == tube) }
    else => after.visits == @before.visits
  }
}

// A new crew is never taken for another, past or present, whatever its call sign.
spec fn Step.a_new_crew_has_a_new_number(self, after: Board) -> Bool {
  if @report is :count_in(name, ..) | :split(_, name, ..) {
    after.roster.crews.get(name) is some(crew)
      and after.visits.all(visit => visit.crew_number != crew.number)
      and every _, other in @before.roster.crews { other.number != crew.number }
  } else {
    true
  }
}

// Each count-in, position, sweep and closing has a turn of its own.
spec fn Step.turns_are_counted(self, after: Board) -> Bool {
  turns = if @report is :count_in(..) | :position(..) | :sweep(..) | :close(_) { 1 } else { 0 }
  after.roster.last_turn == @before.roster.last_turn + turns
}

// Traffic and alarms

// A tube opens only by its own hand-back, and closes only by its own closing.
spec fn is_opening_change(report: Report, now: Moment, before: Traffic, after: Traffic) -> Bool {
  every tube: Tube {
    after.opening(tube)?.since == match report {
      :hand_back(handed, _) if handed == tube => some(now)
      :close(closed) if closed == tube => none
      else => before.opening(tube)?.since
    }
  }
}

// An alarm is raised by just the reports that intrude, and ends only when its tube is closed.
spec fn is_alarm_change(report: Report, now: Moment, before: Board, after: Traffic) -> Bool {
  every tube: Tube {
    after.has_alarm(tube)
      == (report != :close(tube)
        and (before.traffic.has_alarm(tube) or before.is_intruded(tube, report, now)))
  }
}

// An unknown route raises it if the crew had time to get to any part of an open tube on the way.
spec fn Step.an_unknown_walk_raises_the_alarm(self, after: Board) -> Bool {
  :position(name, to, :unknown) = @report else return true
  crew = @before.roster.crews.get(name) else return false
  every walk: List<Point> {
    if routes.leads(crew.place, walk, to) and routes.length(walk) <= crew.leeway(@now) {
      every point in walk {
        every section: Section {
          every tube: Tube {
            if section.ends_at(point) and section.is_part_of(tube) and after.traffic.runs_in(tube) {
              after.traffic.has_alarm(tube)
            }
          }
        }
      }
    }
  }
}

// Crews

// The number of people changes only when they're counted in or out.
spec fn Step.the_head_count_is_kept(self, after: Board) -> Bool {
  @report is :count_in(..) | :count_out(_)
    or head_count(after.roster.crews) == head_count(@before.roster.crews)
}

spec fn Step.the_totals_follow_who_comes_and_goes(self, after: Board) -> Bool {
  arriving = if @report is :count_in(_, people, ..) { people } else { 0 }
  after.roster.counted_in == @before.roster.counted_in + arriving and match @report {
    :count_out(name) => @before.roster.crews.get(name) is some(leaving)
      and after.roster.counted_out == @before.roster.counted_out + leaving.people
    else => after.roster.counted_out == @before.roster.counted_out
  }
}

// A report changes the crews that it names in just these ways.
// Only a count-in, a position or a sweep says where a crew is, and so restarts its clock.
spec fn is_crew_change(
  report: Report,
  now: Moment,
  turn: Turn,
  before: Map<Text, Crew>,
  after: Map<Text, Crew>,
) -> Bool {
  match report {
    :count_in(name, people, pace, portal) => after.get(name) is some(crew)
      and crew == Crew {
        people,
        place: :at(portal),
        pace,
        placed_at: now,
        timed_from: now,
        number: crew.number,
        placed_turn: turn,
        outside_turn: turn,
      }
    :count_out(name) => before.get(name)?.place is some(:at(:west | :east)) and not after.has(name)
    :position(name, place, route) => before.get(name) is some(was)
      and after.get(name) is some(crew)
      and crew == Crew {
        ..was,
        place,
        placed_at: now,
        timed_from: now,
        journeys: crew.journeys,
        placed_turn: turn,
        outside_turn: if place is :within(section) { was.sweep_start(section) } else { turn },
      }
      and was.are_next_journeys(crew.journeys, place, route)
    :sweep(name, _, finish) => before.get(name) is some(was)
      and after.get(name) == Crew {
        ..was,
        place: :at(finish),
        placed_at: now,
        timed_from: now,
        journeys: [],
        placed_turn: turn,
        outside_turn: turn,
      }
    :take_vehicle(name) => before.get(name) is some(was)
      and after.get(name) == Crew { ..was, pace: :by_vehicle }
    :split(name, party, people, pace) => before.get(name) is some(whole)
      and after.get(name) is some(rest)
      and after.get(party) is some(leaving)
      and rest.people + people == whole.people
      and rest == Crew { ..whole, people: rest.people }
      and leaving == Crew {
        people,
        place: whole.place,
        pace,
        placed_at: whole.placed_at,
        timed_from: whole.timed_from,
        number: leaving.number,
        journeys: whole.journeys,
        placed_turn: whole.placed_turn,
        outside_turn: whole.outside_turn,
        apart_turn: whole.apart_turn,
        rode_until: if whole.pace == :by_vehicle {
          some(max(now, whole.placed_at))
        } else {
          whole.rode_until
        },
      }
    :merge(name, into) => before.get(name) is some(joining)
      and before.get(into) is some(host)
      and after.get(into) is some(merged)
      and not after.has(name)
      and merged.is_merger_of(joining, host)
    :set_down(..) | :pick_up(..) | :doors(..) | :remark(_) | :hand_back(..) | :close(_) => true
  }
}

spec fn Step.other_crews_are_left_alone(self, after: Board) -> Bool {
  every name: Text {
    names_crew(@report, name) or after.roster.crews.get(name) == @before.roster.crews.get(name)
  }
}

spec fn names_crew(report: Report, name: Text) -> Bool {
  match report {
    :count_in(crew, ..) | :count_out(crew) | :take_vehicle(crew) => name == crew
    :position(crew, ..) | :sweep(crew, ..) => name == crew
    :split(crew, other, ..) | :merge(crew, other) => name == crew or name == other
    :set_down(..) | :pick_up(..) | :doors(..) | :remark(_) | :hand_back(..) | :close(_) => false
  }
}

spec fn Step.only_its_own_report_moves_a_crew(self, after: Board) -> Bool {
  every name, crew in @before.roster.crews {
    @report.caller() == name or after.roster.crews.get(name)?.place == crew.place
  }
}

// Equipment and doors

spec fn Step.equipment_lies_where_its_crew_is(self, after: Board) -> Bool {
  :set_down(name, left) = @report else return true
  after.items.last() is some(item)
    and item.name == left
    and after.roster.crews.get(name)?.place == item.place
}

spec fn Step.equipment_stays_until_picked_up(self, after: Board) -> Bool {
  every item in @before.items {
    after.items.has(item)
      or (@report is :pick_up(name, taken)
        and taken == item.name
        and @before.roster.crews.get(name)?.place == item.place)
  }
}

// That's so even if two pieces are just alike.
spec fn Step.equipment_changes_a_piece_at_a_time(self, after: Board) -> Bool {
  match @report {
    :set_down(..) => after.items.size == @before.items.size + 1
      and after.items[..after.items.size - 1] == @before.items
    :pick_up(name, taken) => any i, item in @before.items {
      item.name == taken
        and after.roster.crews.get(name)?.place == item.place
        and after.items == @before.items[..i] + @before.items[i + 1..]
    }
    else => after.items == @before.items
  }
}

// Doors that are open therefore keep a tube closed until someone says that they're shut.
spec fn Step.doors_change_only_by_report_or_use(self, after: Board) -> Bool {
  every section: Section {
    after.doors.get(section) == match @report {
      :doors(passage, true) if passage == section => some(Doors.open)
      :doors(passage, false) if passage == section => some(Doors.shut(@now))
      :sweep(_, swept, _) if swept == section and section.is_passage() => some(Doors.open)
      :position(name, to, route)
        if @before.roster.crews.get(name) is some(crew)
          and route.passes_doors(section, crew.place, to) => some(Doors.open)
      else => @before.doors.get(section)
    }
  }
}
