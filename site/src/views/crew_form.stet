import unicode
import widgets/dialog
import ../logbook
import ../rules/call_signs
import ../rules/crews { HeadCount }
import ../rules/routes { Pace }

pub data NewCrew { call_sign: Text, people: HeadCount, pace: Pace }

// The head count starts blank, so that it's always one that somebody gave.
pub view CrewForm(
  title: Str,
  accept: Str,
  most: Int = 99,
  children: view(),
  on.accept: NewCrew,
  on.close,
) {
  var call_sign = call_signs.suggest(logbook.state.roster)
  var people: HeadCount? = none
  var pace = Pace.on_foot

  live name: Text = unicode.trim(@call_sign)
  live is_taken = call_signs.is_taken(logbook.state.roster, @name)
  live is_too_many = @people is some(count) and count > most
  live is_ready = not (@name.is_empty() or @is_taken or @people is none or @is_too_many)

  fn submit() {
    count = @people else return
    if @is_ready {
      on.accept(NewCrew { call_sign: @name, people: count, pace: @pace })
    }
  }

  <dialog.AlertDialog aria-label={title} on.close={on.close()}>
    <h2>{title}</h2>
    <form on.submit={submit()}>
      <label>
        "Call sign"
        <input maxlength="16" autocomplete="off" value={edit @call_sign}/>
      </label>
      if @is_taken {
        <p class="danger" role="alert">"Another crew already has that call sign."</p>
      }
      <label>
        "People"
        <input type="number" min="1" max={most} autofocus value={edit @people}/>
      </label>
      if @is_too_many {
        <p class="danger" role="alert">"At most {most} can go. Someone has to stay."</p>
      }
      <label>
        "Traveling"
        <select value={edit @pace}>
          for choice in Pace.all { <option value={choice.name}>{choice.label}</option> }
        </select>
      </label>
      children()
      <footer>
        <button type="button" on.click={on.close()}>"Cancel"</button>
        <button class="primary" disabled={not @is_ready}>{accept}</button>
      </footer>
    </form>
  </dialog.AlertDialog>
}
