import icons { Icon }
import ../desk
import ../logbook
import ../rules/crews { Crew }
import ../rules/tunnel { Point }
import ../wording
import ./crew_form { CrewForm, NewCrew }

// A crew underground is flagged once its position is this old.
const check_interval = 30m

pub view CrewList() {
  var is_adding = false

  <section class="panel" aria-label="Crews">
    <header>
      <h2 class="caption">"Who's calling?"</h2>
      <button class="small" on.click={@is_adding = true}>
        <Icon name={icons.plus}/>
        "Count a crew in"
      </button>
    </header>
    if logbook.state.roster.crews.is_empty() { <p class="muted">"No crews are on site."</p> }
    for (name, crew) in logbook.state.roster.in_order() key name {
      <CrewRow name={name} crew={crew}/>
    }
    if @is_adding { <CountInForm on.close={@is_adding = false}/> }
  </section>
}

view CrewRow(name: Str, crew: Crew) {
  live age = logbook.now - crew.placed_at
  live is_overdue = @age >= check_interval and not crew.place.is_outside()

  <button class="crew" aria-pressed={desk.is_calling(name)} on.click={desk.choose(name)}>
    <Icon name={if crew.pace == :on_foot { icons.footprints } else { icons.truck }}/>
    <b>{name}</b>
    <span>" {crew.people} {wording.whereabouts(crew.place)} "</span>
    if @is_overdue {
      <small class="overdue">"{@age.ms() / 60_000} min ago"</small>
    } else {
      <small>{wording.clock(crew.placed_at)}</small>
    }
  </button>
}

view CountInForm(on.close) {
  var portal = Point.west

  fn count_in(crew: NewCrew) {
    if not logbook.log(:count_in(crew.call_sign, crew.people, crew.pace, @portal)) { return }
    desk.choose(crew.call_sign)
    on.close()
  }

  <CrewForm
    title="A crew arrives"
    accept="Count in"
    on.accept={count_in(value)}
    on.close={on.close()}
  >
    <label>
      "Portal"
      <select value={edit @portal}>
        for choice in [Point.west, :east] { <option value={choice.name}>{choice.label}</option> }
      </select>
    </label>
  </CrewForm>
}
