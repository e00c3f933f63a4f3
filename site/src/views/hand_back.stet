// Handing a tube back to traffic, and closing it again.
import unicode
import widgets/dialog
import ../logbook
import ../premises { Premise }
import ../rules/record
import ../rules/tunnel { Tube }
import ../wording
import ./report_button { ReportButton }
import ./sweep_list { SweepList }

var offered: Tube? = none

pub view TrafficButton(tube: Tube) {
  if logbook.state.traffic.runs_in(tube) {
    <ReportButton
      class="small"
      aria-label="Close again: {tube.label}"
      on.press={ask_to_close(tube)}
    >
      "Close again"
    </ReportButton>
  } else {
    <ReportButton
      class="small"
      aria-label="Hand back: {tube.label}"
      disabled={not logbook.is_clear(tube)}
      on.press={@offered = tube}
    >
      "Hand back"
    </ReportButton>
  }
}

action ask_to_close(tube: Tube) {
  skip if running

  if await dialog.confirm(
    "Has traffic stopped in the {tube.name} tube?",
    detail: "Close it only once the last vehicle is out. That ends any alarm there, and its five sections will have to be swept afresh.",
    accept: "It has stopped: close the tube",
  ) {
    logbook.log(:close(tube))
  }
}

pub view HandBackDialog() {
  if @offered is some(tube) { <Confirmation tube={tube} on.close={@offered = none}/> }
}

view Confirmation(tube: Tube, on.close) {
  var typed = logbook.tonight.supervisor
  var premise = Premise.whole_log(logbook.tonight.entries)

  live name: Text = unicode.trim(@typed)
  live sweeps = record.sweeps_in(logbook.tonight, tube)

  task withdraw {
    run while logbook.is_stale(@premise)

    @premise.warn("The log changed in another tab, so nothing was handed back.")
    on.close()
  }

  fn submit() {
    if logbook.recheck(@premise) and logbook.log(:hand_back(tube, @name)) { on.close() }
  }

  <dialog.AlertDialog class="hand-back" aria-labelledby="hand-back" on.close={on.close()}>
    // The focus starts up here, so that the sweeps are seen, and a held key confirms nothing.
    <h2 id="hand-back" tabindex="-1" autofocus>"Hand the {tube.name} tube back to traffic?"</h2>
    <h3 class="caption">"It rests on these sweeps"</h3>
    <SweepList sweeps={@sweeps}/>
    <h3 class="caption">"Crews on site"</h3>
    <ul class="on-site">
      for (call_sign, crew) in logbook.state.roster.in_order() key call_sign {
        <li>
          <b>{call_sign}</b>
          " {wording.people(crew.people)} {wording.whereabouts(crew.place)}, "
          "last call {wording.clock(crew.placed_at)}"
        </li>
      }
      if logbook.state.roster.crews.is_empty() { <li>"None"</li> }
    </ul>
    <form on.submit={submit()}>
      <label>"Authorized by" <input maxlength="60" autocomplete="off" value={edit @typed}/></label>
      <footer>
        <button type="button" on.click={on.close()}>"Cancel"</button>
        <button class="primary" disabled={@name.is_blank()}>"Open it to traffic"</button>
      </footer>
    </form>
  </dialog.AlertDialog>
}
