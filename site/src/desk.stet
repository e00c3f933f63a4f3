// Which crew is on the radio, and how its reports reach the log.
import widgets/toasts
import ./logbook
import ./rules/crews { Crew }
import ./rules/journeys { Journey }
import ./rules/practice_calls { calls }
import ./rules/reports { Report }
import ./rules/sweeps { Mark }
import ./rules/tunnel { Place, Point, Section }
import ./rules/ways { Way }

pub type Doubt =
  | which_way(Place, List<Way>)
  | impossible_jump(Place, List<Way>)
  | doubtful_sweep(Section, finish: Point, visitor: Mark?, rushed: Journey?)
  | occupied_sweep(Section, finish: Point, occupants: List<Text>)

// A report that waits for the crew's answer. It's logged at the time when it was heard.
pub data Question { name: Text, crew: Crew, heard_at: Moment, doubt: Doubt }

var chosen: Text? = none

// These crews can't vouch for their route to the next place that's tapped for them.
var unsure = Set<Text>()
pub live is_unsure = @chosen is some(name) and @unsure.has(name)

pub var question: Question? = none

// This is none once the chosen crew has left the board. No other takes its place, since the next
// tap would then be logged for a crew that nobody chose.
pub live caller: (Text, Crew)? = match @chosen {
  some(name) => logbook.state.roster.crews.get(name).map(crew => (name, crew))
  none => none
}

pub fn choose(name: Str) { @chosen = name }

pub fn is_calling(name: Str) -> Bool { @chosen == name }

pub fn set_unsure(name: Str, to: Bool) {
  if to { @unsure.add(name) } else { @unsure.swap_remove(name) }
}

pub fn report_position(to: Place) {
  (name, crew) = copy (@caller else return toasts.show("First tap the crew that's calling."))
  heard_at = logbook.read_clock()
  doubt: Doubt = match ways.judge(logbook.state, crew, to, heard_at) {
    :impossible(offered) => :impossible_jump(to, offered)
    :plain(_) | :ambiguous(_) if @is_unsure => :which_way(to, [])
    :ambiguous(offered) => :which_way(to, offered)
    :plain(way) => {
      logbook.log(:position(name, to, :stated(way.points)))
      return
    }
  }

  @question = Question { name, crew, heard_at, doubt }
}

pub fn report_sweep(section: Section, finish: Point) {
  (name, crew) = copy (@caller else return)
  heard_at = logbook.read_clock()
  doubt: Doubt = match ways.judge_sweep(logbook.state, name, crew, section, heard_at) {
    :occupied(occupants) => :occupied_sweep(section, finish, occupants)
    :doubtful(visitor, rushed) => :doubtful_sweep(section, finish, visitor, rushed)
    :plain => {
      logbook.log(:sweep(name, section, finish))
      return
    }
  }

  @question = Question { name, crew, heard_at, doubt }
}

pub fn answer(report: Report) {
  asked = @question.take() else return
  logbook.log_at(report, asked.heard_at)
  set_unsure(asked.name, false)
}

pub fn drop_question() { @question = none }

// A question describes the board as it was when it was asked, and another tab may change that.
task drop_stale_question {
  restart on logbook.tonight.entries

  if @question.take() is some(asked) {
    toasts.show(
      "The log changed in another tab. Enter {asked.name}'s report again.",
      kind: :warning,
      duration: 0s,
    )
  }
}

// The real night and the practice night may both have an Alpha, so switching drops the caller.
pub fn begin_practice() {
  logbook.begin_practice()
  hang_up()
}

pub fn end_practice() {
  logbook.end_practice()
  hang_up()
}

pub fn skip_practice_to(count: Int) {
  logbook.skip_practice_to(count)
  hang_up()
  @chosen = calls[..count].filter_map(call => call.report.caller()).last()
}

fn hang_up() {
  @chosen = none
  @unsure.clear()
}
