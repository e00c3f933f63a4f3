// Which sweeps a crew can report, and whether one can be taken at its word.
import ./board { Board }
import ./crews { Crew }
import ./journeys { Journey }
import ./reports { Report }
import ./routes { Pace, Route }
import ./sweeps { Mark }
import ./tunnel { Place, Point, Section, Tube }
import ./visits { Visit }

part proofs/sweep_checks

// A sweep finishes at one end of its section, and begins at the other or inside it.
pub fn can_sweep(from: Place, section: Section, finish: Point) -> Bool {
  section.ends_at(finish) and (from == :within(section) or from == :at(section.other_end(finish)))
}

// The sweeps that a crew can report from this place, each with the point where it would finish.
pub fn sweeps_from(place: Place) -> List<(Section, Point)> {
  claim every section: Section {
    every finish: Point {
      result.has((section, finish)) == can_sweep(place, section, finish)
    }
  }

  both_ways = Section.all.flat_map(section => [(section, section.start), (section, section.end)])
  both_ways.filter(((section, finish)) => can_sweep(place, section, finish))
}

// The route of a crew that walked a section, and can't say that it's clear.
pub fn walk_through(from: Place, section: Section, finish: Point) -> Route {
  // The board accepts it wherever it would the sweep, and it cancels that section's sweep alone.
  claim if can_sweep(from, section, finish) {
    result is :stated(points) and routes.leads(from, points, :at(finish)) and every other: Section {
      result.may_use(other, from, :at(finish), 0) == (other == section)
    }
  }

  :stated(if from is :at(start) { [start, finish] } else { [finish] })
}

// All that speaks against a sweep. The question, the board and the record each go by this.
pub data Findings {
  occupants: List<Text>,
  // Nobody is looked for if there are occupants.
  visitor: Mark?,
  rush: Rush?,
  // Any sweep in traffic intrudes on an open tube, and so does one of a passage beside it.
  intrudes: Bool,
  is_in_traffic: Bool,
}

pub fn examine(
  board: Board,
  name: Str,
  crew: Crew,
  section: Section,
  finish: Point,
  now: Moment,
) -> Findings {
  // No sweep is taken at its word if another crew may have been in its section since it began.
  claim if result.verdict() is :plain {
    every visit in board.visits { not interrupts(visit, crew, section) }
  }

  // An occupied section comes first. Otherwise every reason that there is, is found.
  claim (result.verdict() is :occupied(_)) == board.has_others_in(section, name)
  claim board.has_others_in(section, name) or result.visitor == last_visitor(board, crew, section)
  claim result.rush == find_rush(crew, section, finish, now)
  claim result.intrudes
    == any tube: Tube { board.traffic.runs_in(tube) and section.is_part_of(tube) }

  occupants = occupants_of(board, section, name)
  Findings {
    occupants,
    visitor: if occupants.is_empty() { last_visitor(board, crew, section) } else { none },
    rush: find_rush(crew, section, finish, now),
    intrudes: not board.tubes_intruded(:sweep(name, section, finish), now).is_empty(),
    is_in_traffic: board.has_traffic(section),
  }
}

// What the controller is asked before the sweep is logged.
pub type Verdict = plain | occupied(List<Text>) | doubtful(Findings)

pub fn Findings.verdict(self) -> Verdict {
  spec has_reason = @visitor is not none or @rush is not none or @intrudes
  claim if result is :plain { not has_reason }
  claim if result is :doubtful(given) { given == self and has_reason }

  if not @occupants.is_empty() { return :occupied(@occupants) }
  if @visitor is none and @rush is none and not @intrudes { :plain } else { :doubtful(self) }
}

// The last two are of a sweep that's unconfirmed, once its section is no longer occupied.
pub type Setback = in_traffic | occupied | unconfirmed_doubt | unconfirmed_intrusion

// The record's reason, for a sweep that cleared nothing.
pub fn Findings.setback(self) -> Setback {
  if @is_in_traffic { return :in_traffic }
  if not @occupants.is_empty() { return :occupied }
  if @visitor is none and @rush is none { :unconfirmed_intrusion } else { :unconfirmed_doubt }
}

// Whether the controller has to be asked about this report before it's logged, if it's a sweep.
pub fn is_questioned(board: Board, report: Report, now: Moment) -> Bool {
  claim result == is_questionable(board, report, now)

  :sweep(name, section, finish) = report else return false
  crew = board.roster.crews.get(name) else return false
  examine(board, name, crew, section, finish, now).verdict() is not :plain
}

pub spec fn is_questionable(board: Board, report: Report, now: Moment) -> Bool {
  opaque
  :sweep(name, section, finish) = report else return false
  crew = board.roster.crews.get(name) else return false
  board.has_others_in(section, name)
    or find_rush(crew, section, finish, now) is not none
    or (any visit in board.visits { interrupts(visit, crew, section) })
    or any tube: Tube { board.traffic.runs_in(tube) and section.is_part_of(tube) }
}

// Whether this is a sweep of an occupied section, which can only be logged without clearance.
pub fn is_occupied(board: Board, report: Report) -> Bool {
  claim result == (report is :sweep(name, section, _) and board.has_others_in(section, name))

  report is :sweep(name, section, _) and not occupants_of(board, section, name).is_empty()
}

// The other crews and the equipment that the sweeper should have come across.
pub fn occupants_of(board: Board, section: Section, sweeper: Str) -> List<Text> {
  // So there's a warning just when Board.apply wouldn't clear the section.
  claim result.is_empty() == not board.has_others_in(section, sweeper)

  here = Place.within(section)
  var names = List<Text>()
  for name, crew in board.roster.crews {
    if crew.place == here and name != sweeper { names.push(name) }
  }

  for item in board.items {
    if item.place == here { names.push(item.name) }
  }

  names
}

// The latest other crew, or traffic, that may have been in the section since this sweep began.
pub fn last_visitor(board: Board, sweeper: Crew, section: Section) -> Mark? {
  claim (result is none) == every visit in board.visits { not interrupts(visit, sweeper, section) }
  claim if result is some(mark) {
    any i, visit in board.visits {
      visit.mark == mark
        and interrupts(visit, sweeper, section)
        and every later in i + 1..board.visits.size {
          not interrupts(board.visits[later], sweeper, section)
        }
    }
  }

  for visit in reverse board.visits {
    if visit.turn <= sweeper.sweep_start(section) { break }
    is_own = visit.crew_number == sweeper.number and visit.turn > sweeper.apart_turn
    if not is_own and visit.sections.has(section) { return visit.mark }
  }

  none
}

pub spec fn interrupts(visit: Visit, sweeper: Crew, section: Section) -> Bool {
  (visit.crew_number != sweeper.number or visit.turn <= sweeper.apart_turn)
    and visit.sections.has(section)
    and visit.turn > sweeper.sweep_start(section)
}

// Why there was too little time for a sweep.
pub type Rush =
  // The crew was at the section's other end then.
  | from_other_end(since: Moment)
  // The crew is inside, and this journey leaves no time to walk the section's length.
  | one_length(Journey)
  // This journey came in by the end where the sweep finishes, and leaves no time for two lengths.
  | there_and_back(Journey)

// A sweep is walked, whatever the crew drives. One that's reported from inside its section is timed
// from the start of each of the crew's journeys, and there has to have been time to get there too.
pub fn find_rush(crew: Crew, section: Section, finish: Point, now: Moment) -> Rush? {
  spec is_too_soon =
    crew.place is :at(_) and section.meters() > Pace.on_foot.reach(crew.timed_from, now)
  claim (result is not none)
    == (is_too_soon or any journey in crew.journeys {
      lengths = if journey.reached == finish { 2 } else { 1 }
      section.meters() > Pace.on_foot.reach(journey.began_at, now)
        or journey.meters + lengths * section.meters() > crew.reach(journey.began_at, now)
    })

  // Whichever end it finishes at, the crew had time to get to both since each journey began.
  claim if result is none and crew.place == :within(section) and section.ends_at(finish) {
    every journey in crew.journeys {
      journey.origin.distance_to(section.other_end(finish)) + section.meters()
        <= crew.reach(journey.began_at, now)
    }
  }

  // A stray tap can't clear a stretch of a tube within two minutes of a portal or junction, or of
  // the start of a journey.
  spec has_just_come = (crew.place is :at(_) and now - crew.timed_from <= 2m)
    or any journey in crew.journeys { now - journey.began_at <= 2m }
  claim if has_just_come and not section.is_passage() { result is not none }

  if crew.place is :at(_) and section.meters() > Pace.on_foot.reach(crew.timed_from, now) {
    return :from_other_end(crew.timed_from)
  }

  // This comes first so that the question gives it, if a merged crew came in by both ends.
  turned = crew.journeys.first_where(it => {
    it.reached == finish and it.meters + 2 * section.meters() > crew.reach(it.began_at, now)
  })

  if turned is some(journey) { return :there_and_back(journey) }
  :one_length(try crew.journeys.first_where(it => {
    section.meters() > Pace.on_foot.reach(it.began_at, now)
      or it.meters + section.meters() > crew.reach(it.began_at, now)
  }))
}
