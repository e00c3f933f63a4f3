// A night's log. The board is never saved, and is worked out afresh from the entries.
import json { Json }
import ./board { Board }
import ./crews { Crew }
import ./reopening
import ./reports { Report }
import ./sweep_checks { Findings, Setback }
import ./sweeps { Mark }
import ./tunnel { Section, Tube }

part proofs/night

// A mistaken entry is struck out and not erased, so that the supervisor sees it too.
pub data Entry {
  at: Moment,
  report: Report,
  struck_at: Moment? = none,
  // A sweep that was logged without clearance, since its section was occupied. Nobody was asked
  // about any other doubt, which matters if the occupant is later struck out.
  is_unconfirmed: Bool = false,
  // A hand-back's sweeps, and the tubes whose alarm this entry began. The record has to give them
  // even once it's struck out, when they can no longer be worked out. The board doesn't read them.
  rested_on: List<Sweep> = [],
  raised: List<Tube> = [],
  // How many entries followed it when it was struck out, which tells what was logged before that.
  followed_by: Size = 0,
}

fn Entry.apply_to(self, edit board: Board) {
  board.apply(@report, @at, is_unconfirmed: @is_unconfirmed)
}

pub type Night {
  pub readonly entries: List<Entry> = [],
  pub readonly controller: Text = "",
  pub readonly supervisor: Text = "",
}
  // Only a new night erases or rewrites an entry, and one that's struck out stays so.
  claim every method except [start_over] { keeps((old self).entries, @entries) }

spec fn keeps(before: [Entry], after: [Entry]) -> Bool {
  before.size <= after.size
    and every i, entry in before { after[i] == entry or is_crossed_out(entry, after[i]) }
}

// An entry that's struck out keeps all that it said, and only gains notes for the record.
spec fn is_crossed_out(before: Entry, after: Entry) -> Bool {
  before.struck_at is none
    and after.struck_at is not none
    and (after.at, after.report, after.rested_on) == (before.at, before.report, before.rested_on)
    and after.is_unconfirmed == before.is_unconfirmed
    and every tube in before.raised { after.raised.has(tube) }
}

// The entry in this position is struck out, and every other is just as it was.
spec fn strikes_only(before: [Entry], after: [Entry], position: Int, now: Moment) -> Bool {
  after.size == before.size and 0 <= position < before.size and every i, entry in before {
    if i == position {
      is_crossed_out(entry, after[i]) and after[i].struck_at == now
    } else {
      after[i] == entry
    }
  }
}

// The board that comes of applying each entry that stands, in order, if none of them is refused.
spec fn replayed(entries: [Entry]) -> Board? {
  entry = entries.last() else return Board()
  before = try replayed(entries[..entries.size - 1])
  if entry.struck_at is none { applied(before, entry) } else { before }
}

// A claim can't call Board.apply, which edits its board, so it calls this.
fn applied(board: Board, entry: Entry) -> Board? {
  var after = copy board
  entry.apply_to(edit after) catch _ { return none }
  after
}

pub Night is Json
pub Entry is Json { omits_defaults = true }
pub Sweep is Json

pub fn Night.new() -> Night { Night {} }

pub fn Night.name_staff(edit self, controller: Str, supervisor: Str) {
  @controller = controller
  @supervisor = supervisor
}

// This is none only for a log that was damaged or edited by hand.
pub fn Night.replay(self) -> Board? {
  claim identical(result, replayed(@entries))

  board_after(@entries)
}

fn board_after(entries: [Entry]) -> Board? {
  claim identical(result, replayed(entries))

  var board = Board()
  for i, entry in entries {
    invariant identical(some(board), replayed(entries[..i]))

    if entry.struck_at is none {
      entry.apply_to(edit board) catch _ { return none }
    }
  }

  board
}

// A log that an older page saved doesn't say which sweeps were unconfirmed, so this works that out.
// One that already holds is left to hold, since a hand-back may rest on it.
pub fn Night.upgraded(self) -> Night? {
  claim if result is some(night) {
    replayed(night.entries) is not none and only_marks(@entries, night.entries)
  }

  var board = Board(), entries = List<Entry>()
  for i, saved in @entries {
    invariant identical(some(board), replayed(entries)) and only_marks(@entries[..i], entries)

    var entry = copy saved
    if entry.struck_at is none {
      if not entry.is_unconfirmed and sweep_checks.is_occupied(board, entry.report) {
        entry.is_unconfirmed = @was_occupied_when_logged(i)
      }

      entry.apply_to(edit board) catch _ { return none }
    }

    entries.push(entry)
  }

  Night { ..self, entries }
}

// No entry is lost or changed, except that some may now be unconfirmed.
spec fn only_marks(before: [Entry], after: [Entry]) -> Bool {
  after.size == before.size and every i, entry in before {
    after[i] == entry or after[i] == Entry { ..entry, is_unconfirmed: true }
  }
}

// This sweep's section is occupied now, but a strike since it was logged may have made it so.
fn Night.was_occupied_when_logged(self, position: Size) -> Bool {
  earlier = @entries[..position]
  then = List.filled_by(position, i => {
    if i + earlier[i].followed_by < position {
      earlier[i]
    } else {
      Entry { ..earlier[i], struck_at: none }
    }
  })

  // A log that was edited by hand may not tell, and then nobody is known to have confirmed it.
  then == earlier
    or sweep_checks.is_occupied(board_after(then) else return true, @entries[position].report)
}

pub fn Night.board(self) -> Board {
  claim identical(some(result), replayed(@entries))

  @replay() else panic("a log is checked when it's read")
}

pub fn Night.log(edit self, report: Report, now: Moment) {
  claim if succeeds {
    @entries.last() is some(it)
      and @entries
        == old @entries + [
          Entry {
            at: now,
            report,
            is_unconfirmed: it.is_unconfirmed,
            rested_on: it.rested_on,
            raised: it.raised,
          },
        ]
  } else {
    @entries == old @entries
  }

  // A sweep is unconfirmed just if its section is occupied as it's logged.
  claim if succeeds and replayed(old @entries) is some(before) and @entries.last() is some(it) {
    it.is_unconfirmed
      == (report is :sweep(name, section, _) and before.has_others_in(section, name))
  }

  // A report is logged just if the board accepts it, so the log still replays.
  claim replayed(old @entries) is some(board) and succeeds == board.accepts(report)
  claim replayed(@entries) is not none

  var trial = @board()
  quiet = Tube.all.filter(tube => not trial.traffic.has_alarm(tube))
  is_unconfirmed = sweep_checks.is_occupied(trial, report)
  trial.apply(report, now, is_unconfirmed: is_unconfirmed)
  rested_on = if report is :hand_back(tube, _) { @sweeps_in(tube) } else { [] }
  raised = quiet.filter(tube => trial.traffic.has_alarm(tube))
  @entries.push(Entry { at: now, report, is_unconfirmed, rested_on, raised })
}

// The position of the latest entry that hasn't been struck out.
pub fn Night.last_standing(self) -> Size? {
  @entries.find_last_where(entry => entry.struck_at is none)
}

// No entry can depend on the last one that stands, so that can always be struck out.
pub fn Night.strike(edit self, position: Size, now: Moment) -> Bool {
  claim if result {
    strikes_only(old @entries, @entries, position, now)
  } else {
    @entries == old @entries
  }

  claim result
    == (position < (old @entries).size and every i in position..(old @entries).size {
      ((old @entries)[i].struck_at is none) == (i == position)
    })

  // The board goes back to just what it was before that entry.
  claim if result and replayed(old @entries) is not none {
    replayed(@entries) is not none
      and identical(replayed(@entries), replayed((old @entries)[..position]))
  }

  if @last_standing() != position { return false }
  @entries[position] = @crossed_out(position, now)
  proof struck_entries_change_nothing(@entries, position)
  true
}

// The position of the latest entry that stands, of those called in by the crew that now has this
// call sign. The search stops where that crew was formed, so it never reaches an earlier one's.
pub fn Night.last_call(self, name: Str) -> Size? {
  claim every position in 0..@entries.size {
    (result == position) == is_last_call(@entries, name, position)
  }

  // Whoever called it in is the very crew that's on the board now.
  claim if result is some(position) and replayed(@entries) is some(board) {
    position < @entries.size
      and replayed(@entries[..position + 1]) is some(then)
      and then.roster.crews.get(name) is some(caller)
      and board.roster.crews.get(name)?.number == caller.number
  }

  found = try @entries.find_last_where(it => {
    it.struck_at is none and (it.report.caller() == name or it.report.party() == name)
  })

  report = @entries[found].report
  if report.party() == name or report is :count_out(_) | :merge(..) { return none }
  proof the_caller_is_still_there(@entries, name, found)
  found
}

spec fn is_call_from(entry: Entry, name: Str) -> Bool {
  entry.struck_at is none and match entry.report {
    :count_in(crew, ..) | :position(crew, ..) | :sweep(crew, ..) | :take_vehicle(crew) =>
      crew == name
    :set_down(crew, _) | :pick_up(crew, _) => crew == name
    :split(crew, party, ..) => crew == name and party != name
    else => false
  }
}

// The crew with this call sign goes, or a party is given it.
spec fn passes_on(entry: Entry, name: Str) -> Bool {
  entry.struck_at is none and match entry.report {
    :count_out(crew) | :merge(crew, _) | :split(_, crew, ..) => crew == name
    else => false
  }
}

spec fn is_last_call(entries: [Entry], name: Str, position: Int) -> Bool {
  0 <= position < entries.size
    and is_call_from(entries[position], name)
    and every i in position + 1..entries.size {
      not is_call_from(entries[i], name) and not passes_on(entries[i], name)
    }
}

// The log as it would be if the entry in this position had never been logged.
spec fn without(entries: [Entry], position: Int) -> [Entry] {
  if 0 <= position < entries.size { entries[..position] + entries[position + 1..] } else { entries }
}

// The position of the first entry that the board would refuse if this one had never been logged.
pub fn Night.first_dependent(self, position: Size) -> Size? {
  claim (result is none) == (replayed(without(@entries, position)) is not none)

  var board = Board()
  for i, entry in @entries {
    invariant identical(some(board), replayed(without(@entries[..i], position)))

    if i != position and entry.struck_at is none {
      entry.apply_to(edit board) catch _ {
        proof no_later_entry_mends_a_log(@entries, position, i + 1)
        return i
      }
    }
  }

  none
}

// An entry that another depends on has to stay, or the log would no longer replay.
pub fn Night.strike_last_call(edit self, name: Str, now: Moment) -> Bool {
  // It's refused only if there's no such call, or the rest of the log can't stand without it.
  claim result == any position in 0..(old @entries).size {
    is_last_call(old @entries, name, position)
      and replayed(without(old @entries, position)) is not none
  }

  claim result or @entries == old @entries

  // No other entry changes, and the board is as if that one had never been logged.
  claim every position in 0..(old @entries).size {
    if result and is_last_call(old @entries, name, position) {
      strikes_only(old @entries, @entries, position, now)
        and identical(replayed(@entries), replayed(without(old @entries, position)))
    }
  }

  // A reload never finds the log unreadable, which would lose every crew.
  claim if result { replayed(@entries) is not none }

  position = @last_call(name) else return false
  if @first_dependent(position) is not none { return false }
  spec before = @entries
  @entries[position] = @crossed_out(position, now)
  proof a_struck_entry_might_never_have_been_logged(@entries, position)
  prove without(@entries, position) == without(before, position)
  true
}

// The entry may have taken over an alarm since it was logged, from an earlier one that was struck
// out.
fn Night.crossed_out(self, position: Size, now: Moment) -> Entry {
  entry = @entries[position]
  before = board_after(@entries[..position]) else panic("a log is checked when it's read")
  intruded = before.tubes_intruded(entry.report, entry.at)
  raised = Tube.all.filter(tube => {
    entry.raised.has(tube) or (intruded.has(tube) and not before.traffic.has_alarm(tube))
  })

  Entry { ..entry, struck_at: now, raised, followed_by: @entries.size - 1 - position }
}

// Starting over would forget whoever and whatever is still recorded, and any alarm, so it waits
// until they've gone.
pub fn Night.start_over(edit self) -> Bool {
  claim replayed(old @entries) is some(board)
    and result
      == (board.roster.crews.size == 0
        and board.items.size == 0
        and every tube: Tube { not board.traffic.has_alarm(tube) })
  claim if result { self == Night {} } else { identical(self, old self) }

  last = @board()
  if not last.is_deserted() or last.traffic.has_any_alarm() { return false }
  @entries.clear()
  @name_staff("", "")
  true
}

pub type AlarmEnd = closed(Moment) | struck_out(Moment)

// How the alarm ended that the entry in this position began. It's none if that still stands.
pub fn Night.alarm_end(self, position: Size, tube: Tube) -> AlarmEnd? {
  (entry, onward) = (@entries[position], @entries[position..])
  closing = onward.find_where(it => it.struck_at is none and it.report == :close(tube))
  if closing is some(i) and (entry.struck_at is none or i <= entry.followed_by) {
    return :closed(onward[i].at)
  }

  entry.struck_at.map(at => AlarmEnd.struck_out(at))
}

// What followed from an entry, beyond what its report says.
pub data Outcome {
  entry: Entry,
  // The crew that called, as it was before the report.
  caller: Crew?,
  people_inside: Int,
  canceled: List<Section>,
  // The tubes whose alarm it raises, or did until it was struck out.
  raised: List<Tube>,
  // Doors that a crew went through, which nobody had reported open.
  left_open: List<Section>,
  is_move_too_quick: Bool,
  // The entry's sweep, whether or not it cleared its section.
  sweep: Sweep?,
  not_cleared: (Section, Setback)?,
  became_clear: List<Tube>,
  no_longer_clear: List<Tube>,
}

pub fn Night.outcomes(self) -> List<Outcome> {
  // The record has every entry, in order, whether or not it stands.
  claim result.map(outcome => outcome.entry) == @entries

  var board = Board(), outcomes = List<Outcome>()
  for entry in @entries { outcomes.push(play(entry, edit board)) }

  outcomes
}

// A sweep, with its flags. `visitor` is the last other crew that may have been in the section while
// it was swept, unless that was occupied or had traffic.
pub data Sweep { section: Section, mark: Mark, is_too_quick: Bool, visitor: Mark? }

// The sweeps that hold in a tube, which are all nine if it's clear.
pub fn Night.sweeps_in(self, tube: Tube) -> List<Sweep> {
  (sweeps, outcomes) = (@board().sweeps, @outcomes())
  Section.all.filter(section => section.is_part_of(tube) and sweeps.holds(section)).map(section => {
    latest: read Outcome? = outcomes.last_where(it => it.sweep?.section == section)
    latest?.sweep else panic("only a sweep of a section clears it")
  })
}

// A struck entry may have followed others that were struck, so the board can't place its caller.
fn caller_of(entry: Entry, board: Board) -> Crew? {
  if entry.struck_at is not none { return none }
  board.roster.crews.get(try entry.report.caller())
}

fn is_move_too_quick(entry: Entry, crew: Crew) -> Bool {
  match entry.report {
    :position(_, _, :stated(points)) => crew.overrun(points, entry.at) is not none
    :position(_, to, :unknown) => crew.is_out_of_reach(to, entry.at)
    else => false
  }
}

// This is none unless the entry is a sweep that stands.
fn examine(entry: Entry, board: Board) -> (Sweep, Findings)? {
  :sweep(name, section, finish) = entry.report else return none
  if entry.struck_at is not none { return none }
  crew = try board.roster.crews.get(name)
  found = sweep_checks.examine(board, name, crew, section, finish, entry.at)
  sweep = Sweep {
    section,
    mark: Mark { crew: name, at: entry.at },
    is_too_quick: found.rush is not none,
    visitor: if found.is_in_traffic { none } else { found.visitor },
  }

  (sweep, found)
}

// It notes what it needs before the board changes, since a board grows too large to copy each time.
fn play(entry: Entry, edit board: Board) -> Outcome {
  claim result.entry == entry

  caller = caller_of(entry, board)
  examined = examine(entry, board)
  was_held = Section.all.filter(it => board.sweeps.holds(it))
  was_shut = Section.all.filter(it => not board.is_open(it))
  was_clear = Tube.all.filter(tube => reopening.is_clear(board, tube))
  was_quiet = Tube.all.filter(tube => not board.traffic.has_alarm(tube))
  if entry.struck_at is none {
    entry.apply_to(edit board) catch _ { panic("a log is checked when it's read") }
  }

  is_clear = Tube.all.filter(tube => reopening.is_clear(board, tube))
  Outcome {
    entry,
    caller,
    people_inside: reopening.people_inside(board),
    canceled: was_held.filter(it => not board.sweeps.holds(it) and not board.has_traffic(it)),
    raised: if entry.struck_at is none {
      was_quiet.filter(tube => board.traffic.has_alarm(tube))
    } else {
      entry.raised
    },
    left_open: if entry.report is :doors(..) {
      []
    } else {
      was_shut.filter(it => board.is_open(it))
    },
    is_move_too_quick: caller is some(crew) and is_move_too_quick(entry, crew),
    sweep: examined?.0,
    not_cleared: match examined {
      some((sweep, found)) if not board.sweeps.holds(sweep.section) =>
        (sweep.section, found.setback())
      else => none
    },
    became_clear: is_clear.filter(tube => not was_clear.has(tube)),
    no_longer_clear: was_clear.filter(
      tube => not is_clear.has(tube) and not board.traffic.runs_in(tube)
    ),
  }
}
