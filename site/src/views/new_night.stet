// Ending one closure and starting the next.
import browser
import locale
import widgets/dialog
import widgets/toasts
import ../logbook
import ../narration
import ../wording

pub view NewNightButton() {
  <button
    disabled={logbook.tonight.entries.is_empty() or logbook.is_out_of_date}
    on.click={ask_for_new_night()}
  >
    "Start a new night"
  </button>
}

action ask_for_new_night() {
  skip if running

  if logbook.state.traffic.has_any_alarm() or not logbook.state.is_deserted() {
    return explain_refusal()
  }

  detail = "This clears the board and its log. A copy of the log is downloaded, but print the record first if it has to be signed."
  open = logbook.state.traffic.open_tubes()
  warning = if open.is_empty() {
    ""
  } else {
    " {wording.traffic(open)} The new night begins with both tubes closed."
  }

  if not await dialog.confirm(
    "Start a new night?",
    detail: detail + warning,
    accept: "Clear the board",
    is_destructive: true,
  ) {
    return
  }

  // Another tab may have saved while the question was open.
  logbook.check_saved_log()
  if logbook.is_out_of_date {
    return toasts.show("This tab is out of date, so nothing was cleared.", kind: :warning)
  }

  if logbook.state.traffic.open_tubes().any(tube => not open.has(tube)) {
    return toasts.show(
      "Another tab has handed a tube back, so nothing was cleared.",
      kind: :warning,
    )
  }

  day = locale.local_date(Clock.now()).map(date => "-{date}") else ""
  Files.download(File([narration.whole_log(logbook.tonight)], "tunnel-log{day}.txt"))
  if not logbook.start_new_night() { explain_refusal() }
}

fn explain_refusal() {
  reason = if logbook.state.traffic.has_any_alarm() {
    "A new night can't start during an alarm. Stop the traffic, and close the tube."
  } else {
    "First pick up all the equipment, and count every crew out."
  }

  toasts.show(reason, kind: :warning)
}
