// A night's log. The board is never saved, and is worked out afresh from the entries.
import json { Json }
import ./board { Board }
import ./record
import ./reports { Report }
import ./sweep_checks
import ./sweeps { Mark }
import ./tunnel { Section, Tube }

part upgrade, proofs/night

// A mistaken entry is struck out and not erased, so that the supervisor sees it too.
pub data Entry {
  at: Moment,
  report: Report,
  struck_at: Moment? = none,
  // A sweep that was logged without clearance, since its section was occupied. Nobody was asked
  // about any other doubt, which matters if the occupant is later struck out.
  is_unconfirmed: Bool = false,
  // A hand-back's sweeps, and the tubes whose alarm this entry began. The record has to give them
  // even once it's struck out, when they can no longer be worked out. The board doesn't read them.
  rested_on: List<Sweep> = [],
  raised: List<Tube> = [],
  // How many entries followed it when it was struck out, which tells what was logged before that.
  followed_by: Size = 0,
}

// A sweep, with its flags. `visitor` is the last other crew that may have been in the section while
// it was swept, unless that was occupied or had traffic.
pub data Sweep { section: Section, mark: Mark, is_too_quick: Bool, visitor: Mark? }

internal fn Entry.apply_to(self, edit board: Board) {
  board.apply(@report, @at, is_unconfirmed: @is_unconfirmed)
}

// Whether it was struck out after the entry that's this many places on had been logged. The log
// only grows at its end, so the entries that were there by then are the next `followed_by` of them.
// Comparing times wouldn't do, since they can tie, and the clock can be set back.
internal fn Entry.was_struck_after(self, places: Int) -> Bool {
  @struck_at is not none and places <= @followed_by
}

pub type Night {
  pub readonly entries: List<Entry> = [],
  pub readonly controller: Text = "",
  pub readonly supervisor: Text = "",
}
  // Only a new night erases or rewrites an entry, and one that's struck out stays so.
  claim every method except [start_over] { keeps((old self).entries, @entries) }

spec fn keeps(before: [Entry], after: [Entry]) -> Bool {
  before.size <= after.size
    and every i, entry in before { after[i] == entry or is_crossed_out(entry, after[i]) }
}

// An entry that's struck out keeps all that it said, and only gains notes for the record.
spec fn is_crossed_out(before: Entry, after: Entry) -> Bool {
  before.struck_at is none
    and after.struck_at is not none
    and (after.at, after.report, after.rested_on) == (before.at, before.report, before.rested_on)
    and after.is_unconfirmed == before.is_unconfirmed
    and every tube in before.raised { after.raised.has(tube) }
}

// The entry at this index is struck out, and every other is just as it was.
spec fn strikes_only(before: [Entry], after: [Entry], index: Int, now: Moment) -> Bool {
  after.size == before.size and 0 <= index < before.size and every i, entry in before {
    if i == index {
      is_crossed_out(entry, after[i]) and after[i].struck_at == now
    } else {
      after[i] == entry
    }
  }
}

// The board that comes of applying each entry that stands, in order, if none of them is refused.
spec fn replayed(entries: [Entry]) -> Board? {
  entry = entries.last() else return Board()
  before = try replayed(entries[..entries.size - 1])
  if entry.struck_at is none { applied(before, entry) } else { before }
}

// A claim can't call Board.apply, which edits its board, so it calls this.
fn applied(board: Board, entry: Entry) -> Board? {
  var after = copy board
  entry.apply_to(edit after) catch _ { return none }
  after
}

pub Night is Json
pub Entry is Json { omits_defaults = true }
pub Sweep is Json

pub fn Night.new() -> Night { Night {} }

pub fn Night.name_staff(edit self, controller: Str, supervisor: Str) {
  @controller = controller
  @supervisor = supervisor
}

// This is none only for a log that was damaged or edited by hand.
pub fn Night.replay(self) -> Board? {
  claim identical(result, replayed(@entries))

  board_after(@entries)
}

fn board_after(entries: [Entry]) -> Board? {
  claim identical(result, replayed(entries))

  var board = Board()
  for i, entry in entries {
    invariant identical(some(board), replayed(entries[..i]))

    if entry.struck_at is none {
      entry.apply_to(edit board) catch _ { return none }
    }
  }

  board
}

pub fn Night.board(self) -> Board {
  claim identical(some(result), replayed(@entries))

  @replay() else panic("a log is checked when it's read")
}

pub fn Night.log(edit self, report: Report, now: Moment) {
  claim if succeeds {
    @entries.last() is some(it)
      and @entries
        == old @entries + [
          Entry {
            at: now,
            report,
            is_unconfirmed: it.is_unconfirmed,
            rested_on: it.rested_on,
            raised: it.raised,
          },
        ]
  } else {
    @entries == old @entries
  }

  // A sweep is unconfirmed just if its section is occupied as it's logged.
  claim if succeeds and replayed(old @entries) is some(before) and @entries.last() is some(it) {
    it.is_unconfirmed
      == (report is :sweep(name, section, _) and before.has_others_in(section, name))
  }

  // A report is logged just if the board accepts it, so the log still replays.
  claim replayed(old @entries) is some(board) and succeeds == board.accepts(report)
  claim replayed(@entries) is not none

  var trial = @board()
  quiet = Tube.all.filter(tube => not trial.traffic.has_alarm(tube))
  is_unconfirmed = sweep_checks.is_occupied(trial, report)
  trial.apply(report, now, is_unconfirmed: is_unconfirmed)
  rested_on = if report is :hand_back(tube, _) { record.sweeps_in(self, tube) } else { [] }
  raised = quiet.filter(tube => trial.traffic.has_alarm(tube))
  @entries.push(Entry { at: now, report, is_unconfirmed, rested_on, raised })
}

// The index of the latest entry that hasn't been struck out.
pub fn Night.last_standing(self) -> Size? {
  @entries.find_last_where(entry => entry.struck_at is none)
}

// No entry can depend on the last one that stands, so that can always be struck out.
pub fn Night.strike(edit self, index: Size, now: Moment) -> Bool {
  claim if result {
    strikes_only(old @entries, @entries, index, now)
  } else {
    @entries == old @entries
  }

  claim result
    == (index < (old @entries).size and every i in index..(old @entries).size {
      ((old @entries)[i].struck_at is none) == (i == index)
    })

  // The board goes back to just what it was before that entry.
  claim if result and replayed(old @entries) is not none {
    replayed(@entries) is not none
      and identical(replayed(@entries), replayed((old @entries)[..index]))
  }

  if @last_standing() != index { return false }
  @entries[index] = @crossed_out(index, now)
  proof struck_entries_change_nothing(@entries, index)
  true
}

// The index of the latest entry that stands, of those called in by the crew that now has this
// call sign. The search stops where that crew was formed, so it never reaches an earlier one's.
pub fn Night.last_call(self, name: Str) -> Size? {
  claim every index in 0..@entries.size { (result == index) == is_last_call(@entries, name, index) }

  // Whoever called it in is the very crew that's on the board now.
  claim if result is some(index) and replayed(@entries) is some(board) {
    index < @entries.size
      and replayed(@entries[..index + 1]) is some(then)
      and then.roster.crews.get(name) is some(caller)
      and board.roster.crews.get(name)?.number == caller.number
  }

  found = try @entries.find_last_where(it => {
    it.struck_at is none and (it.report.caller() == name or it.report.party() == name)
  })

  report = @entries[found].report
  if report.party() == name or report is :count_out(_) | :merge(..) { return none }
  proof the_caller_is_still_there(@entries, name, found)
  found
}

spec fn is_call_from(entry: Entry, name: Str) -> Bool {
  entry.struck_at is none and match entry.report {
    :count_in(crew, ..) | :position(crew, ..) | :sweep(crew, ..) | :take_vehicle(crew) =>
      crew == name
    :set_down(crew, _) | :pick_up(crew, _) => crew == name
    :split(crew, party, ..) => crew == name and party != name
    else => false
  }
}

// The crew with this call sign goes, or a party is given it.
spec fn passes_on(entry: Entry, name: Str) -> Bool {
  entry.struck_at is none and match entry.report {
    :count_out(crew) | :merge(crew, _) | :split(_, crew, ..) => crew == name
    else => false
  }
}

spec fn is_last_call(entries: [Entry], name: Str, index: Int) -> Bool {
  0 <= index < entries.size
    and is_call_from(entries[index], name)
    and every i in index + 1..entries.size {
      not is_call_from(entries[i], name) and not passes_on(entries[i], name)
    }
}

// The log as it would be if the entry at this index had never been logged.
spec fn without(entries: [Entry], index: Int) -> [Entry] {
  if 0 <= index < entries.size { entries[..index] + entries[index + 1..] } else { entries }
}

// The index of the first entry that the board would refuse if this one had never been logged.
pub fn Night.first_dependent(self, index: Size) -> Size? {
  claim (result is none) == (replayed(without(@entries, index)) is not none)

  var board = Board()
  for i, entry in @entries {
    invariant identical(some(board), replayed(without(@entries[..i], index)))

    if i != index and entry.struck_at is none {
      entry.apply_to(edit board) catch _ {
        proof no_later_entry_mends_a_log(@entries, index, i + 1)
        return i
      }
    }
  }

  none
}

// An entry that another depends on has to stay, or the log would no longer replay.
pub fn Night.strike_last_call(edit self, name: Str, now: Moment) -> Bool {
  // It's refused only if there's no such call, or the rest of the log can't stand without it.
  claim result == any index in 0..(old @entries).size {
    is_last_call(old @entries, name, index) and replayed(without(old @entries, index)) is not none
  }

  claim result or @entries == old @entries

  // No other entry changes, and the board is as if that one had never been logged.
  claim every index in 0..(old @entries).size {
    if result and is_last_call(old @entries, name, index) {
      strikes_only(old @entries, @entries, index, now)
        and identical(replayed(@entries), replayed(without(old @entries, index)))
    }
  }

  // A reload never finds the log unreadable, which would lose every crew.
  claim if result { replayed(@entries) is not none }

  index = @last_call(name) else return false
  if @first_dependent(index) is not none { return false }
  spec before = @entries
  @entries[index] = @crossed_out(index, now)
  proof a_struck_entry_might_never_have_been_logged(@entries, index)
  prove without(@entries, index) == without(before, index)
  true
}

// The entry may have taken over an alarm since it was logged, from an earlier one that was struck
// out.
fn Night.crossed_out(self, index: Size, now: Moment) -> Entry {
  entry = @entries[index]
  before = board_after(@entries[..index]) else panic("a log is checked when it's read")
  intruded = before.tubes_intruded(entry.report, entry.at)
  raised = Tube.all.filter(tube => {
    entry.raised.has(tube) or (intruded.has(tube) and not before.traffic.has_alarm(tube))
  })

  Entry { ..entry, struck_at: now, raised, followed_by: @entries.size - 1 - index }
}

// Starting over would forget whoever and whatever is still recorded, and any alarm, so it waits
// until they've gone.
pub fn Night.start_over(edit self) -> Bool {
  claim replayed(old @entries) is some(board)
    and result
      == (board.roster.crews.size == 0
        and board.items.size == 0
        and every tube: Tube { not board.traffic.has_alarm(tube) })
  claim if result { self == Night {} } else { identical(self, old self) }

  last = @board()
  if not last.is_deserted() or last.traffic.has_any_alarm() { return false }
  @entries.clear()
  @name_staff("", "")
  true
}
