// Which sweeps a crew can report, and whether one can be taken at its word.
import ./board { Board }
import ./crews { Crew }
import ./journeys { Journey }
import ./routes { Pace, Route }
import ./sweeps { Mark }
import ./tunnel { Place, Point, Section }
import ./visits { Visit }

part proofs/sweep_checks

// A sweep finishes at one end of its section, and begins at the other or inside it.
pub fn can_sweep(from: Place, section: Section, finish: Point) -> Bool {
  section.ends_at(finish) and (from == :within(section) or from == :at(section.other_end(finish)))
}

// The sweeps that a crew can report from this place, each with the point where it would finish.
pub fn sweeps_from(place: Place) -> List<(Section, Point)> {
  claim every section: Section {
    every finish: Point {
      result.has((section, finish)) == can_sweep(place, section, finish)
    }
  }

  both_ways = Section.all.flat_map(section => [(section, section.start), (section, section.end)])
  both_ways.filter(((section, finish)) => can_sweep(place, section, finish))
}

// The route of a crew that walked a section, and can't say that it's clear.
pub fn walk_through(from: Place, section: Section, finish: Point) -> Route {
  // The board accepts it wherever it would the sweep, and it cancels that section's sweep alone.
  claim if can_sweep(from, section, finish) {
    result is :stated(points) and routes.leads(from, points, :at(finish)) and every other: Section {
      result.may_use(other, from, :at(finish), 0) == (other == section)
    }
  }

  :stated(if from is :at(start) { [start, finish] } else { [finish] })
}

pub type SweepVerdict = plain | occupied(List<Text>) | doubtful(visitor: Mark?, rushed: Journey?)

pub fn judge_sweep(
  board: Board,
  name: Str,
  crew: Crew,
  section: Section,
  finish: Point,
  now: Moment,
) -> SweepVerdict {
  // No sweep is taken at its word if another crew may have been in its section since it began.
  claim if result is :plain {
    every visit in board.visits { not interrupts(visit, crew, section) }
  }

  // An occupied section comes first. Otherwise one question gives every reason that there is.
  claim (result is :occupied(_)) == board.has_others_in(section, name)
  spec reasons = (last_visitor(board, crew, section), sweep_overrun(crew, section, finish, now))
  claim if result is :plain { reasons is (none, none) }
  claim if result is :doubtful(visitor, rushed) {
    reasons == (visitor, rushed) and reasons is not (none, none)
  }

  occupants = overlooked_by(name, section, board)
  if not occupants.is_empty() { return :occupied(occupants) }
  match (last_visitor(board, crew, section), sweep_overrun(crew, section, finish, now)) {
    (none, none) => :plain
    (visitor, rushed) => :doubtful(visitor, rushed)
  }
}

// The other crews and the equipment that the sweeper should have come across.
pub fn overlooked_by(sweeper: Str, section: Section, board: Board) -> List<Text> {
  // So there's a warning just when Board.apply wouldn't clear the section.
  claim result.is_empty() == not board.has_others_in(section, sweeper)

  here = Place.within(section)
  others = board.roster.crews.filter((name, crew) => name != sweeper and crew.place == here)
  others.keys() + board.items.filter(item => item.place == here).map(item => item.name)
}

// The latest other crew, or traffic, that may have been in the section since this sweep began.
pub fn last_visitor(board: Board, sweeper: Crew, section: Section) -> Mark? {
  claim (result is none) == every visit in board.visits { not interrupts(visit, sweeper, section) }
  claim if result is some(mark) {
    any i, visit in board.visits {
      visit.mark == mark
        and interrupts(visit, sweeper, section)
        and every later in i + 1..board.visits.size {
          not interrupts(board.visits[later], sweeper, section)
        }
    }
  }

  for visit in reverse board.visits {
    if visit.turn <= sweeper.sweep_start(section) { break }
    is_own = visit.crew_number == sweeper.number and visit.turn > sweeper.apart_turn
    if not is_own and visit.sections.has(section) { return visit.mark }
  }

  none
}

pub spec fn interrupts(visit: Visit, sweeper: Crew, section: Section) -> Bool {
  (visit.crew_number != sweeper.number or visit.turn <= sweeper.apart_turn)
    and visit.sections.has(section)
    and visit.turn > sweeper.sweep_start(section)
}

// A sweep is walked, whatever the crew drives. One that's reported from inside its section is timed
// from the start of each of the crew's journeys, and there has to have been time to get there too.
// The result is a journey that leaves too little time for the sweep.
pub fn sweep_overrun(crew: Crew, section: Section, finish: Point, now: Moment) -> Journey? {
  spec is_too_soon =
    crew.place is :at(_) and section.meters() > Pace.on_foot.reach(crew.timed_from, now)
  claim (result is not none)
    == (is_too_soon or any journey in crew.journeys {
      lengths = if journey.reached == finish { 2 } else { 1 }
      section.meters() > Pace.on_foot.reach(journey.began_at, now)
        or journey.meters + lengths * section.meters() > crew.reach(journey.began_at, now)
    })

  // Whichever end it finishes at, the crew had time to get to both since each journey began.
  claim if result is none and crew.place == :within(section) and section.ends_at(finish) {
    every journey in crew.journeys {
      journey.origin.distance_to(section.other_end(finish)) + section.meters()
        <= crew.reach(journey.began_at, now)
    }
  }

  // A stray tap can't clear a stretch of a tube within two minutes of a portal or junction, or of
  // the start of a journey.
  spec has_just_come = (crew.place is :at(_) and now - crew.timed_from <= 2m)
    or any journey in crew.journeys { now - journey.began_at <= 2m }
  claim if has_just_come and not section.is_passage() { result is not none }

  if crew.place is :at(start) and section.meters() > Pace.on_foot.reach(crew.timed_from, now) {
    return Journey(crew.place, crew.timed_from, start)
  }

  // This comes first so that the question gives it, if a merged crew came in by both ends.
  turned = crew.journeys.first_where(it => is_too_far_and_back(crew, it, section, finish, now))
  turned else crew.journeys.first_where(journey => {
    section.meters() > Pace.on_foot.reach(journey.began_at, now)
      or journey.meters + section.meters() > crew.reach(journey.began_at, now)
  })
}

// A crew that finishes at the end that it came in by had to reach the far end first.
pub fn is_too_far_and_back(
  crew: Crew,
  journey: Journey,
  section: Section,
  finish: Point,
  now: Moment,
) -> Bool {
  journey.reached == finish
    and journey.meters + 2 * section.meters() > crew.reach(journey.began_at, now)
}

pub fn is_sweep_too_quick(crew: Crew, section: Section, finish: Point, now: Moment) -> Bool {
  sweep_overrun(crew, section, finish, now) is not none
}
