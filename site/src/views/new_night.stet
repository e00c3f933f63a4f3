// Ending one closure and starting the next.
import browser
import locale
import widgets/dialog
import widgets/toasts
import ../logbook
import ../narration

pub view NewNightButton() {
  <button
    disabled={logbook.tonight.entries.is_empty() or logbook.is_out_of_date}
    on.click={ask_for_new_night()}
  >
    "Start a new night"
  </button>
}

action ask_for_new_night() {
  skip if running

  if not logbook.state.is_deserted() { return explain_refusal() }
  detail = "This clears the board and its log. A copy of the log is downloaded, but print the record first if it has to be signed."
  if not await dialog.confirm(
    "Start a new night?",
    detail: detail,
    accept: "Clear the board",
    is_destructive: true,
  ) {
    return
  }

  // Another tab may have saved while the question was open.
  if logbook.is_out_of_date {
    return toasts.show("This tab is out of date, so nothing was cleared.", kind: :warning)
  }

  day = locale.local_date(Clock.now()).map(date => "-{date}") else ""
  Files.download(File([narration.whole_log(logbook.tonight)], "tunnel-log{day}.txt"))
  if not logbook.start_new_night() { explain_refusal() }
}

fn explain_refusal() {
  toasts.show("First pick up all the equipment, and count every crew out.", kind: :warning)
}
