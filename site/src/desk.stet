// Which crew is on the radio, and how its reports reach the log.
import widgets/toasts
import ./logbook
import ./premises { Premise }
import ./rules/crews { Crew }
import ./rules/practice_calls { calls }
import ./rules/reports { Report }
import ./rules/sweep_checks { Findings }
import ./rules/tunnel { Place, Point, Section }
import ./rules/ways { Way }

pub type Doubt =
  | which_way(Place, List<Way>)
  | impossible_jump(Place, List<Way>)
  | way_into_traffic(Place, Way)
  | doubtful_sweep(Section, finish: Point, Findings)
  | occupied_sweep(Section, finish: Point, occupants: List<Text>)

// A report that waits for the crew's answer. It's logged at the time when it was heard.
pub data Question { name: Text, crew: Crew, heard_at: Moment, doubt: Doubt }

// A report of doors is no crew's.
pub type Pending = call(Question) | doors(passage: Section, heard_at: Moment)

var chosen: Text? = none

// These crews can't vouch for their route to the next place that's tapped for them.
var real_unsure = Set<Text>()
var practice_unsure = Set<Text>()
live unsure = if logbook.rehearsal is none { @real_unsure } else { @practice_unsure }
pub live is_unsure = @chosen is some(name) and @unsure.has(name)

pub var question: Pending? = none
var premise = Premise.own_log([])

// This is none once the chosen crew has left the board. No other takes its place, since the next
// tap would then be logged for a crew that nobody chose.
pub live caller: (Text, Crew)? = match @chosen {
  some(name) => logbook.state.roster.crews.get(name).map(crew => (name, crew))
  none => none
}

pub fn choose(name: Str) { @chosen = name }

pub fn is_calling(name: Str) -> Bool { @chosen == name }

pub fn set_unsure(name: Str, to: Bool) {
  edit ticked = if logbook.rehearsal is none { @real_unsure } else { @practice_unsure }
  if to { ticked.add(name) } else { ticked.swap_remove(name) }
}

// Logging a position took the crew's tick, and its route is no better known for striking that out.
pub fn restore_tick(struck: Report) {
  if struck is :position(name, _, :unknown) { set_unsure(name, true) }
}

// A tab that was frozen may have missed a hand-back, so this catches up before a report is judged.
fn hear() -> Moment {
  logbook.check_saved_log()
  logbook.read_clock()
}

fn intrudes(report: Report, heard_at: Moment) -> Bool {
  not logbook.state.tubes_intruded(report, heard_at).is_empty()
}

fn ask(pending: Pending) {
  @question = pending
  @premise = :own_log(logbook.tonight.entries)
}

pub fn report_position(to: Place) {
  heard_at = hear()
  (name, crew) = copy (@caller else return toasts.show("First tap the crew that's calling."))
  doubt: Doubt = match ways.judge(logbook.state, crew, to, heard_at) {
    :impossible(offered) => :impossible_jump(to, offered)
    :plain(_) | :ambiguous(_) if @is_unsure => :which_way(to, [])
    :ambiguous(offered) => :which_way(to, offered)
    :plain(way) => {
      report = Report.position(name, to, :stated(way.points))
      if not intrudes(report, heard_at) {
        logbook.log(report)
        return
      }

      :way_into_traffic(to, way)
    }
  }

  ask(:call(Question { name, crew, heard_at, doubt }))
}

pub fn report_sweep(section: Section, finish: Point) {
  heard_at = hear()
  (name, crew) = copy (@caller else return)
  findings = sweep_checks.examine(logbook.state, name, crew, section, finish, heard_at)
  doubt: Doubt = match findings.verdict() {
    :occupied(occupants) => :occupied_sweep(section, finish, occupants)
    :doubtful(found) => :doubtful_sweep(section, finish, found)
    :plain => {
      logbook.log(:sweep(name, section, finish))
      return
    }
  }

  ask(:call(Question { name, crew, heard_at, doubt }))
}

pub fn report_doors(passage: Section, are_open: Bool) {
  heard_at = hear()
  report = Report.doors(passage, are_open)
  if intrudes(report, heard_at) { return ask(:doors(passage, heard_at)) }
  logbook.log(report)
}

pub fn answer(report: Report) {
  if not logbook.recheck(@premise) { return }
  pending = @question.take() else return
  match pending {
    :call(asked) => {
      logbook.log_at(report, asked.heard_at)
      set_unsure(asked.name, false)
    }
    :doors(_, heard_at) => logbook.log_at(report, heard_at)
  }
}

pub fn drop_question() { @question = none }

task withdraw {
  run while @question is not none and logbook.is_stale(@premise)

  whose = match @question.take() {
    some(:call(asked)) => asked.name
    some(:doors(passage, _)) => passage.label
    none => return
  }

  @premise.warn("The log changed in another tab. Enter {whose}'s report again.")
}

// The real night and the practice night may both have an Alpha, so switching drops the caller.
pub fn begin_practice() {
  logbook.begin_practice()
  hang_up()
}

pub fn end_practice() {
  logbook.end_practice()
  hang_up()
}

pub fn skip_practice_to(count: Int) {
  logbook.skip_practice_to(count)
  hang_up()
  @chosen = calls[..count].filter_map(call => call.report.caller()).last()
}

fn hang_up() {
  @chosen = none
  @practice_unsure.clear()
}
