// Striking out the chosen crew's last entry, even if others have called since.
import icons { Icon }
import widgets/dialog
import widgets/toasts
import ../desk
import ../logbook
import ../narration
import ../rules/night { Entry }
import ../wording
import ./report_button { ReportButton }

var asked_about = List<Entry>()
live is_stale = logbook.is_board_behind or logbook.tonight.entries != @asked_about

pub view CrewStrikeButton(name: Str) {
  <ReportButton
    disabled={logbook.is_board_behind or logbook.tonight.last_call(name) is none}
    on.press={ask_to_strike(name)}
  >
    <Icon name={icons.undo_2}/>
    "Strike out their last entry"
  </ReportButton>
}

action ask_to_strike(name: Text) {
  skip if running

  // A tab that was frozen hasn't been told of what the others saved.
  logbook.check_saved_log()
  position = logbook.tonight.last_call(name) else return say_log_changed()
  if logbook.tonight.first_dependent(position) is some(later) {
    return explain_refusal(position, later)
  }

  @asked_about = logbook.tonight.entries
  if not await dialog.confirm(
    "Strike out {name}'s last entry?",
    detail: "{quote(position)} will no longer count. It stays in the record, crossed out, and any later entries stand.",
    accept: "Strike it out",
  ) {
    return
  }

  logbook.check_saved_log()
  if @is_stale or not logbook.strike_last_call(name, @asked_about) { return say_log_changed() }
  desk.restore_tick(@asked_about[position].report)
}

task withdraw {
  run while ask_to_strike.running and @is_stale

  say_log_changed()
  ask_to_strike.stop()
}

fn quote(position: Size) -> Text {
  outcome = logbook.outcomes[position]
  "“{narration.report(outcome)}” at {wording.clock(outcome.entry.at)}"
}

fn say_log_changed() {
  toasts.show(
    "The log changed in another tab, so nothing was struck out.",
    kind: :warning,
    duration: 0s,
  )
}

fn explain_refusal(position: Size, later: Size) {
  advice = match logbook.tonight.entries[later].report {
    :hand_back(tube, _) if logbook.state.traffic.runs_in(tube) =>
      "If the {tube.name} tube wasn't really clear, stop its traffic and close it."
    :hand_back(..) => "Add a remark to say what was wrong."
    else => "Strike that out first, or log how things stand and add a remark."
  }

  toasts.show(
    "Nothing was struck out. {quote(position)} has to stay, because {quote(later)} depends on it. {advice}",
    kind: :warning,
    duration: 20s,
  )
}
