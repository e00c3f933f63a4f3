// What the night's record says beyond the entries themselves: what each one did, which sweeps a
// tube rests on, and how each alarm ended.
import ./board { Board }
import ./crews { Crew }
import ./night { Entry, Night, Sweep }
import ./reopening
import ./sweep_checks { Findings, Setback }
import ./sweeps { Mark }
import ./tunnel { Section, Tube }

// What followed from an entry, beyond what its report says.
pub data Outcome {
  entry: Entry,
  // The crew that called, as it was before the report.
  caller: Crew?,
  people_inside: Int,
  canceled: List<Section>,
  // The tubes whose alarm it raises, or did until it was struck out.
  raised: List<Tube>,
  // Doors that a crew went through, which nobody had reported open.
  left_open: List<Section>,
  is_move_too_quick: Bool,
  // The entry's sweep, whether or not it cleared its section.
  sweep: Sweep?,
  not_cleared: (Section, Setback)?,
  became_clear: List<Tube>,
  no_longer_clear: List<Tube>,
}

pub fn outcomes(night: Night) -> List<Outcome> {
  // The record has every entry, in order, whether or not it stands.
  claim result.map(outcome => outcome.entry) == night.entries

  var board = Board(), played = List<Outcome>()
  for entry in night.entries { played.push(play(entry, edit board)) }

  played
}

// It notes what it needs before the board changes, since a board grows too large to copy each time.
fn play(entry: Entry, edit board: Board) -> Outcome {
  claim result.entry == entry

  caller = caller_of(entry, board)
  examined = if caller is some(crew) { examine(entry, crew, board) } else { none }
  was_held = Section.all.filter(it => board.sweeps.holds(it))
  was_shut = Section.all.filter(it => not board.is_open(it))
  was_clear = Tube.all.filter(tube => reopening.is_clear(board, tube))
  was_quiet = Tube.all.filter(tube => not board.traffic.has_alarm(tube))
  if entry.struck_at is none {
    entry.apply_to(edit board) catch _ { panic("a log is checked when it's read") }
  }

  is_clear = Tube.all.filter(tube => reopening.is_clear(board, tube))
  Outcome {
    entry,
    caller,
    people_inside: reopening.people_inside(board),
    canceled: was_held.filter(it => not board.sweeps.holds(it) and not board.has_traffic(it)),
    raised: if entry.struck_at is none {
      was_quiet.filter(tube => board.traffic.has_alarm(tube))
    } else {
      entry.raised
    },
    left_open: if entry.report is :doors(..) {
      []
    } else {
      was_shut.filter(it => board.is_open(it))
    },
    is_move_too_quick: caller is some(crew) and is_move_too_quick(entry, crew),
    sweep: examined?.0,
    not_cleared: match examined {
      some((sweep, found)) if not board.sweeps.holds(sweep.section) =>
        (sweep.section, found.setback())
      else => none
    },
    became_clear: is_clear.filter(tube => not was_clear.has(tube)),
    no_longer_clear: was_clear.filter(
      tube => not is_clear.has(tube) and not board.traffic.runs_in(tube)
    ),
  }
}

// A struck entry may have followed others that were struck, so the board can't place its caller.
fn caller_of(entry: Entry, board: Board) -> Crew? {
  if entry.struck_at is not none { return none }
  board.roster.crews.get(try entry.report.caller())
}

fn is_move_too_quick(entry: Entry, crew: Crew) -> Bool {
  match entry.report {
    :position(_, _, :stated(points)) => crew.overrun(points, entry.at) is not none
    :position(_, to, :unknown) => crew.is_out_of_reach(to, entry.at)
    else => false
  }
}

// This is none unless the entry is a sweep.
fn examine(entry: Entry, crew: Crew, board: Board) -> (Sweep, Findings)? {
  :sweep(name, section, finish) = entry.report else return none
  found = sweep_checks.examine(board, name, crew, section, finish, entry.at)
  sweep = Sweep {
    section,
    mark: Mark { crew: name, at: entry.at },
    is_too_quick: found.rush is not none,
    visitor: if found.is_in_traffic { none } else { found.visitor },
  }

  (sweep, found)
}

// The sweeps that hold in a tube, which are all nine if it's clear.
pub fn sweeps_in(night: Night, tube: Tube) -> List<Sweep> {
  (sweeps, all) = (night.board().sweeps, outcomes(night))
  Section.all.filter(section => section.is_part_of(tube) and sweeps.holds(section)).map(section => {
    latest: read Outcome? = all.last_where(it => it.sweep?.section == section)
    latest?.sweep else panic("only a sweep of a section clears it")
  })
}

pub type AlarmEnd = closed(Moment) | struck_out(Moment)

// How the alarm ended that the entry at this index began. It's none if that still stands.
pub fn alarm_end(night: Night, index: Size, tube: Tube) -> AlarmEnd? {
  (entry, onward) = (night.entries[index], night.entries[index..])
  closing = onward.find_where(it => it.struck_at is none and it.report == :close(tube))
  if closing is some(i) and (entry.struck_at is none or entry.was_struck_after(i)) {
    return :closed(onward[i].at)
  }

  entry.struck_at.map(at => AlarmEnd.struck_out(at))
}
