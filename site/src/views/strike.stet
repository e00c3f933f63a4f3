// Striking out the log's last entry, or the chosen crew's even if others have called since.
import icons { Icon }
import widgets/dialog
import widgets/toasts
import ../desk
import ../logbook
import ../narration
import ../premises { Premise }
import ../wording
import ./report_button { ReportButton }

type Target = last_entry | last_call(name: Text)

// What the controller is asked about the entry at `index`.
data Prompt { index: Size, title: Text, detail: Text, premise: Premise }

const nothing_struck = "The log changed in another tab, so nothing was struck out."

var premise = Premise.whole_log([])

pub view StrikeButton() {
  <button
    class="ghost small"
    disabled={logbook.tonight.last_standing() is none}
    on.click={ask_to_strike(:last_entry)}
  >
    <Icon name={icons.undo_2}/>
    "Strike out"
  </button>
}

pub view CrewStrikeButton(name: Str) {
  <ReportButton
    disabled={logbook.is_board_behind or logbook.tonight.last_call(name) is none}
    on.press={ask_to_strike(:last_call(name))}
  >
    <Icon name={icons.undo_2}/>
    "Strike out their last entry"
  </ReportButton>
}

action ask_to_strike(target: Target) {
  skip if running

  prompt = match target {
    :last_entry => about_last_entry() else return
    :last_call(name) => about_last_call(name) else return
  }

  @premise = prompt.premise
  report = copy logbook.tonight.entries[prompt.index].report
  if not await dialog.confirm(prompt.title, detail: prompt.detail, accept: "Strike it out") {
    return
  }

  is_struck = match target {
    :last_entry => logbook.strike(prompt.index, @premise)
    :last_call(name) => logbook.strike_last_call(name, @premise)
  }

  if is_struck { desk.restore_tick(report) } else { @premise.warn(nothing_struck) }
}

task withdraw {
  run while ask_to_strike.running and @premise.withdraws_dialog() and logbook.is_stale(@premise)

  @premise.warn(nothing_struck)
  ask_to_strike.stop()
}

fn about_last_entry() -> Prompt? {
  index = try logbook.tonight.last_standing()
  entry = logbook.tonight.entries[index]
  detail = "“{narration.report(logbook.outcomes[index])}” will no longer count. It stays in the record, crossed out."
  warning = match entry.report {
    :hand_back(tube, _) => " That's only right if no traffic went in, since the {tube.name} tube's sweeps will hold again. If any did, close the tube instead."
    else => ""
  }

  Prompt {
    index,
    title: "Strike out the last entry?",
    detail: detail + warning,
    premise: :last_entry(index, entry),
  }
}

// If the entry can't be struck out, this tells the controller why, and is none.
fn about_last_call(name: Str) -> Prompt? {
  // A tab that was frozen hasn't been told of what the others saved.
  logbook.check_saved_log()
  seen = Premise.whole_log(logbook.tonight.entries)
  index = logbook.tonight.last_call(name) else {
    seen.warn(nothing_struck)
    return none
  }

  if logbook.tonight.first_dependent(index) is some(later) {
    explain_refusal(index, later)
    return none
  }

  Prompt {
    index,
    title: "Strike out {name}'s last entry?",
    detail: "{quote(index)} will no longer count. It stays in the record, crossed out, and any later entries stand.",
    premise: seen,
  }
}

fn quote(index: Size) -> Text {
  outcome = logbook.outcomes[index]
  "“{narration.report(outcome)}” at {wording.clock(outcome.entry.at)}"
}

fn explain_refusal(index: Size, later: Size) {
  advice = match logbook.tonight.entries[later].report {
    :hand_back(tube, _) if logbook.state.traffic.runs_in(tube) =>
      "If the {tube.name} tube wasn't really clear, stop its traffic and close it."
    :hand_back(..) => "Add a remark to say what was wrong."
    else => "Strike that out first, or log how things stand and add a remark."
  }

  toasts.show(
    "Nothing was struck out. {quote(index)} has to stay, because {quote(later)} depends on it. {advice}",
    kind: :warning,
    duration: 20s,
  )
}
