// The night that's on the board, which is saved in the browser and shared by its tabs. A
// practice night takes its place for a while, and is never saved.
import json
import locale
import router
import storage
import time
import widgets/toasts
import ./premises { Premise }
import ./rules/board { Refusal }
import ./rules/crews { CrewRefusal }
import ./rules/night { Night }
import ./rules/practice { Practice }
import ./rules/record { Outcome }
import ./rules/reopening
import ./rules/reports { Report }
import ./rules/traffic { Intrusion, Traffic }
import ./rules/tunnel { Tube }

const log_key = "tonight"

// The area :unsent is the one that outlasts a crash of the browser.
live store =
  storage.slot(log_key, Night(), from_text: read_night, area: :unsent, shows_notice: false)

// Once a save has failed, the slot keeps this tab's entries and takes in no other's. It saves again
// only if the storage still has the text that they were added to.
var built_on: Text? = none
pub var is_out_of_date = false

// What's saved, while this tab is out of date.
var newer_log: Text? = none
live other_tabs = storage.watch(log_key, on.outside_change: check_saved_log())

var wall_time = Clock.now()
pub var rehearsal: Practice? = none

// If another tab saves something unreadable, the slot keeps its last value. That's out of date, and
// mustn't go on showing a tube as clear. After a failed save, though, the value is this tab's own.
live real_night = if @store.is_unreadable and not @store.has_failed {
  Night()
} else {
  @store.value
}

pub live tonight = @rehearsal?.night else @real_night
live real_board = @real_night.board()
pub live state = @rehearsal?.night.board() else @real_board

// A tab that's out of date still has to warn of the traffic and the alarms that it has missed.
pub live saved_traffic =
  @newer_log.map(text => (read_night(text) else Night()).board().traffic) else Traffic()

// These are the real tunnel's, even during practice.
pub fn real_intrusions(tube: Tube) -> List<Intrusion> {
  own = @real_board.traffic.intrusions(tube)
  own + @saved_traffic.intrusions(tube).filter(it => not own.has(it))
}

// An entry's effects would otherwise announce a tube as clear.
pub live outcomes = if @is_board_behind {
  record.outcomes(@tonight).map(outcome => Outcome { ..outcome, became_clear: [] })
} else {
  record.outcomes(@tonight)
}

pub live is_unreadable = @store.is_unreadable
pub live has_save_failed = @store.has_failed
pub live now = @rehearsal?.now() else @wall_time

// The night that's on the board lacks something that's saved, so it can't call a tube clear.
pub live is_board_behind = @is_out_of_date and @rehearsal is none

pub fn is_clear(tube: Tube) -> Bool { not @is_board_behind and reopening.is_clear(@state, tube) }

pub fn check_saved_log() {
  @store.read_again()
  @is_out_of_date = @store.has_failed and Storage.get(:unsent, log_key) != @built_on
  @newer_log = if @is_out_of_date { Storage.get(:unsent, log_key) } else { none }
}

pub fn is_stale(premise: Premise) -> Bool { premise.is_stale(@tonight, @is_board_behind) }

// Whether an answer can still be acted on. It catches up first, in case this tab was frozen.
pub fn recheck(premise: Premise) -> Bool {
  check_saved_log()
  not is_stale(premise)
}

// Skipping an entry that doesn't replay could lose a crew, so the whole log counts as unreadable.
fn read_night(text: Str) -> Night? { (try json.try_decode<Night>(text)).upgraded() }

task guard_unsaved_entries {
  run while @has_save_failed

  await router.ask_before_leaving("The latest entries aren't saved. Leave, and lose them?")
}

task keep_time {
  loop {
    await sleep(1s)
    @wall_time = Clock.now()

    // A tab that was frozen hasn't been told of what the others saved.
    check_saved_log()
  }
}

pub fn read_clock() -> Moment { @rehearsal?.now() else Clock.now() }

fn change<R: Owned, E>(make_change: pure fn(edit Night) -> R fails E) -> R fails E {
  if edit @rehearsal is some(session) { return make_change(edit session.night) }
  check_saved_log()
  if not @store.has_failed {
    // `set` replaces whatever is saved, so it's only for a log that has just been found unreadable.
    if @store.is_unreadable { @store.set(after_lost_log(Clock.now())) }
    @built_on = Storage.get(:unsent, log_key)
  }

  @store.change(make_change)
}

// The warning goes at the next save, so the log that's saved has to say what's missing.
fn after_lost_log(at: Moment) -> Night {
  var fresh = Night()
  remark = "The saved log couldn't be read, so anything that was logged before this is missing."
  fresh.log(:remark(remark), at) catch _ { panic("a remark is never refused") }
  fresh
}

pub fn log(report: Report) -> ignorable Bool { log_at(report, read_clock()) }

pub fn strike(index: Size, premise: Premise) -> Bool {
  at = read_clock()
  change(it => premise.fits(it) and it.strike(index, at))
}

pub fn strike_last_call(name: Str, premise: Premise) -> Bool {
  if not recheck(premise) { return false }
  at = read_clock()
  change(it => premise.fits(it) and it.strike_last_call(name, at))
}

pub fn name_staff(take controller: Text, take supervisor: Text) {
  change(it => it.name_staff(controller, supervisor))
}

// Returns false, and tells the controller why, if the board refuses the report.
pub fn log_at(report: Report, at: Moment) -> ignorable Bool {
  change(it => it.log(report, at)) catch refusal {
    reason = match refusal {
      Refusal(it) => it.reason
      CrewRefusal(it) => it.reason
    }

    toasts.show("Not logged. {reason}", kind: :error)
    return false
  }

  true
}

pub fn start_new_night() -> Bool { change(it => it.start_over()) }

pub fn begin_practice() {
  @rehearsal = Practice.after(0, this_evening() else Clock.now())
}

fn this_evening() -> Moment? {
  locale.moment_at(try locale.local_date(Clock.now()), try time.TimeOfDay.of(22, 0, 0))
}

pub fn skip_practice_to(count: Int) {
  @rehearsal = @rehearsal.map(session => Practice.after(count, session.began_at))
}

pub fn end_practice() { @rehearsal = none }
