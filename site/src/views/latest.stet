// The last entry, to read back to the crew, and to strike out if it's wrong.
import icons { Icon }
import unicode
import widgets/dialog
import widgets/toasts
import ../desk
import ../logbook
import ../narration
import ../wording

pub view Latest() {
  var is_remarking = false

  live position = logbook.tonight.last_standing()

  <section class="panel" aria-label="Last entry">
    <p class="latest" role="status">
      if @position is some(last) {
        outcome = logbook.outcomes[last]
        <time>{wording.clock(outcome.entry.at)}</time>
        " {narration.report(outcome)} "
        <b>{narration.effects(outcome)}</b>
      } else {
        <span class="muted">"Nothing has been logged."</span>
      }
    </p>
    <button class="ghost small" disabled={@position is none} on.click={ask_to_strike()}>
      <Icon name={icons.undo_2}/>
      "Strike out"
    </button>
    <button class="ghost small" on.click={@is_remarking = true}>
      <Icon name={icons.pencil}/>
      "Add a remark"
    </button>
    if @is_remarking { <RemarkForm on.close={@is_remarking = false}/> }
  </section>
}

action ask_to_strike() {
  skip if running

  last = logbook.tonight.last_standing() else return
  entry = copy logbook.tonight.entries[last]
  detail = "“{narration.report(logbook.outcomes[last])}” will no longer count. It stays in the record, crossed out."
  warning = match entry.report {
    :hand_back(tube, _) => " That's only right if no traffic went in, since the {tube.name} tube's sweeps will hold again. If any did, close the tube instead."
    else => ""
  }

  if not await dialog.confirm(
    "Strike out the last entry?",
    detail: detail + warning,
    accept: "Strike it out",
  ) {
    return
  }

  if not logbook.strike(last, entry) {
    return toasts.show("The log changed in another tab, so nothing was struck out.", kind: :warning)
  }

  desk.restore_tick(entry.report)
}

view RemarkForm(on.close) {
  var typed = ""

  live remark: Text = unicode.trim(@typed)

  <dialog.AlertDialog aria-label="A remark for the record" on.close={on.close()}>
    <h2>"A remark for the record"</h2>
    <form on.submit={if logbook.log(:remark(@remark)) { on.close() }}>
      <label>"Remark" <input maxlength="400" autocomplete="off" value={edit @typed}/></label>
      <footer>
        <button type="button" on.click={on.close()}>"Cancel"</button>
        <button class="primary" disabled={@remark.is_empty()}>"Log it"</button>
      </footer>
    </form>
  </dialog.AlertDialog>
}
