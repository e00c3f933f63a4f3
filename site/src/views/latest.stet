// The last entry, to read back to the crew, and to strike out if it's wrong.
import icons { Icon }
import unicode
import widgets/dialog
import ../logbook
import ../narration
import ../wording
import ./strike { StrikeButton }

pub view Latest() {
  var is_remarking = false

  <section class="panel" aria-label="Last entry">
    <p class="latest" role="status">
      if logbook.tonight.last_standing() is some(last) {
        outcome = logbook.outcomes[last]
        <time>{wording.clock(outcome.entry.at)}</time>
        " {narration.report(outcome)} "
        <b>{narration.effects(outcome)}</b>
      } else {
        <span class="muted">"Nothing has been logged."</span>
      }
    </p>
    <StrikeButton/>
    <button class="ghost small" on.click={@is_remarking = true}>
      <Icon name={icons.pencil}/>
      "Add a remark"
    </button>
    if @is_remarking { <RemarkForm on.close={@is_remarking = false}/> }
  </section>
}

view RemarkForm(on.close) {
  var typed = ""

  live remark: Text = unicode.trim(@typed)

  <dialog.AlertDialog aria-label="A remark for the record" on.close={on.close()}>
    <h2>"A remark for the record"</h2>
    <form on.submit={if logbook.log(:remark(@remark)) { on.close() }}>
      <label>"Remark" <input maxlength="400" autocomplete="off" value={edit @typed}/></label>
      <footer>
        <button type="button" on.click={on.close()}>"Cancel"</button>
        <button class="primary" disabled={@remark.is_empty()}>"Log it"</button>
      </footer>
    </form>
  </dialog.AlertDialog>
}
