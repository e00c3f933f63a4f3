// How the log's entries read, on the board and in the printed record.
import ./rules/night { Night, Sweep }
import ./rules/record { Outcome }
import ./rules/routes { Route }
import ./rules/sweep_checks { Setback }
import ./rules/tunnel { Place }
import ./wording { people, sections, whereabouts }

pub fn report(outcome: Outcome) -> Text {
  there = outcome.caller.map(it => " {whereabouts(it.place)}") else ""
  how_many = outcome.caller.map(it => " with {people(it.people)}") else ""
  match outcome.entry.report {
    :count_in(crew, count, pace, portal) =>
      "{crew} counted in {whereabouts(:at(portal))}: {people(count)} {pace.label.lower_ascii()}."
    :count_out(crew) => "{crew} counted out{there}{how_many}."
    :split(crew, party, count, _) => "{party} split off from {crew}{there} with {people(count)}."
    :merge(crew, into) => "{crew} joined {into}{there}{how_many}."
    :take_vehicle(crew) => "{crew} now has a vehicle."
    :position(crew, to, route) => position(crew, outcome.caller?.place, to, route)
    :sweep(crew, section, finish) =>
      "{crew} swept {section.label} {wording.heading(section, finish)}."
    :set_down(crew, item) => "{crew} set down {item}{there}."
    :pick_up(crew, item) => "{crew} picked up {item}{there}."
    :doors(passage, true) => "{passage.label} doors opened."
    :doors(passage, false) => "{passage.label} doors shut."
    :remark(text) => "Remark: {text}"
    :hand_back(tube, name) => "{tube.label} handed back to traffic by {name}."
    :close(tube) => "{tube.label} closed to traffic."
  }
}

// A struck entry has no `from`, so its route is told from the first point that the crew passed.
fn position(crew: Str, from: Place?, to: Place, route: Route) -> Text {
  match route {
    :unknown => "{crew} {whereabouts(to)}, route unknown."
    :stated([]) => "{crew} still {whereabouts(to)}."
    // One point is just a step into or out of a section, which has no route worth telling.
    :stated([_]) => "{crew} {whereabouts(to)}."
    :stated(points) =>
      "{crew} {whereabouts(to)}, by {wording.route(from else :at(points[0]), points, to)}."
  }
}

const too_quick = "Implausibly quick."

pub fn flags(sweep: Sweep) -> List<Text> {
  var found = List<Text>()
  if sweep.is_too_quick { found.push(too_quick) }
  if sweep.visitor is some(mark) {
    found.push("{wording.visit(mark, sweep.section)}, after the sweep began.")
  }

  found
}

table reason(setback: Setback) -> Str {
  :in_traffic            => "open to traffic"
  :occupied              => "still occupied"
  :unconfirmed_doubt     => "doubtful, and not confirmed"
  :unconfirmed_intrusion => "it intruded on an open tube, and wasn't confirmed"
}

pub fn effects(outcome: Outcome) -> Text {
  if outcome.entry.struck_at is some(at) { return struck(at) }
  var effects = List<Text>()
  if outcome.is_move_too_quick { effects.push(too_quick) }
  if outcome.sweep is some(sweep) { effects.extend(flags(sweep)) }
  if not outcome.canceled.is_empty() { effects.push("Cancels {sections(outcome.canceled)}.") }
  if outcome.not_cleared is some((section, setback)) {
    effects.push("{section.label} not cleared: {reason(setback)}.")
  }

  if outcome.entry.report is :hand_back(tube, _) {
    effects.push("The sweeps of {sections(tube.own_sections())} lapse.")
  }

  for tube in outcome.raised { effects.push("Raises the {tube.name} tube's alarm.") }
  for passage in outcome.left_open { effects.push("{passage.label} doors now open.") }
  for tube in outcome.no_longer_clear { effects.push("{tube.label} no longer clear.") }
  for tube in outcome.became_clear { effects.push("{tube.label} clear.") }

  effects.join(" ")
}

// A hand-back, a closing or an alarm, as the record lists it.
pub data TrafficLine { text: Text, struck_at: Moment? = none, sweeps: List<Sweep> = [] }

pub fn traffic(night: Night, outcomes: [Outcome]) -> List<TrafficLine> {
  var lines = List<TrafficLine>()
  for i, outcome in outcomes {
    entry = outcome.entry
    if entry.report is :hand_back(..) | :close(_) {
      text = "{wording.clock(entry.at)} {report(outcome)}"
      lines.push(TrafficLine { text, struck_at: entry.struck_at, sweeps: entry.rested_on })
    }

    for tube in outcome.raised {
      ending = match record.alarm_end(night, i, tube) {
        some(:closed(at)) => " to {wording.clock(at)}, when the tube was closed."
        some(:struck_out(at)) => " to {wording.clock(at)}, when what raised it was struck out."
        none => ". It still stands."
      }

      lines.push(TrafficLine {
        text: "Alarm in the {tube.name} tube from {wording.clock(entry.at)}{ending}",
      })
    }
  }

  lines
}

pub fn struck(at: Moment) -> Text { "Struck out at {wording.clock(at)}." }

pub fn whole_log(night: Night) -> Text {
  heading: List<Text> = [
    "{tunnel.name}: radio log",
    "Controller: {night.controller}",
    "Supervisor: {night.supervisor}",
    "",
  ]

  outcomes = record.outcomes(night)
  var lines = outcomes.map(it => "{wording.dated(it.entry.at)}  {report(it)} {effects(it)}")
  for line in traffic(night, outcomes) {
    lines.push("\n{line.text} {line.struck_at.map(at => struck(at)) else ""}")
    for it in line.sweeps {
      lines.push("  {it.section.label} {wording.swept(it.mark)}. {flags(it).join(" ")}")
    }
  }

  (heading + lines).join("\n")
}
