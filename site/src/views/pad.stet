// The reports that the crew on the radio can make from where it is.
import icons { Icon }
import text_search
import unicode
import widgets/combobox
import ../desk
import ../logbook
import ../rules/crews { Crew }
import ../rules/sweep_checks
import ../wording
import ./crew_form { CrewForm, NewCrew }
import ./report_button { ReportButton }
import ./strike { CrewStrikeButton }

const usual_equipment: List<Text> = [
  "Cable drum", "Cones", "Generator", "Ladder", "Lift", "Toolbox", "Van", "Work lights",
]

pub view Pad() {
  <section class="panel pad" aria-label="Reports" tabindex="-1">
    if desk.caller is some((name, crew)) {
      <Reports key={name} name={name} crew={crew}/>
    } else {
      <Instructions/>
    }
  </section>
}

view Instructions() {
  <h2 class="caption">"How to take a call"</h2>
  <ol>
    <li>"Count each crew in at a portal."</li>
    <li>"Tap the crew that's calling, and then the place that it reports."</li>
    <li>"Log its sweeps and equipment here, and tap doors on the plan."</li>
  </ol>
}

view Reports(name: Str, crew: Crew) {
  <h2 class="caller">
    <Icon name={icons.radio}/>
    <b>{name}</b>
    <span>" {wording.people(crew.people)} {wording.whereabouts(crew.place)}"</span>
  </h2>
  <Group title="Position"><PositionReports name={name} crew={crew}/></Group>
  if desk.is_unsure {
    <p class="warning">"Tap where {name} is now. Their other reports can follow."</p>
  } else {
    <Group title="Swept"><SweepReports crew={crew}/></Group>
    if not crew.place.is_outside() {
      <Group title="Equipment"><EquipmentReports name={name} crew={crew}/></Group>
    }
    <Group title="Crew"><CrewReports name={name} crew={crew}/></Group>
  }
  <Group title="Mistake"><CrewStrikeButton name={name}/></Group>
}

view Group(title: Str, children: view()) {
  <div class="group" role="group" aria-label={title}>
    <h3 class="caption">{title}</h3>
    <div class="choices">children()</div>
  </div>
}

view PositionReports(name: Str, crew: Crew) {
  <span>"Tap it on the plan, or"</span>
  <ReportButton on.press={desk.report_position(crew.place)}>"Still there"</ReportButton>
  <label>
    <input type="checkbox" checked={desk.is_unsure} on.change={desk.set_unsure(name, checked)}/>
    "Unsure of their route"
  </label>
}

view SweepReports(crew: Crew) {
  for (section, finish) in sweep_checks.sweeps_from(crew.place) key "{section.name} {finish.name}" {
    <ReportButton class="sweep" on.press={desk.report_sweep(section, finish)}>
      <Icon name={icons.flashlight}/>
      "{section.label} {wording.heading(section, finish)}"
    </ReportButton>
  }
}

view EquipmentReports(name: Str, crew: Crew) {
  var typed = ""

  live item: Text = unicode.trim(@typed)

  fn set_down() {
    if not @item.is_empty() and logbook.log(:set_down(name, @item)) { @typed = "" }
  }

  <form on.submit={set_down()}>
    <combobox.Combobox
      aria-label="Equipment to set down"
      placeholder="Ladder, cones…"
      maxlength="40"
      text={@typed}
      options={usual_equipment.filter(usual => text_search.contains(usual, @item))}
      no_options=""
      on.input={@typed = value}
      on.pick={@typed = value}
    >
      view row(usual) { {usual} }
    </combobox.Combobox>
    <button disabled={@item.is_empty()}>"Set down"</button>
  </form>
  for i, lying in logbook.state.items key "{i} {lying.name}" {
    if lying.place != crew.place { continue }
    <ReportButton on.press={logbook.log(:pick_up(name, lying.name))}>
      <Icon name={icons.traffic_cone}/>
      "Pick up {lying.name}"
    </ReportButton>
  }
}

view CrewReports(name: Str, crew: Crew) {
  var is_splitting = false

  fn split(party: NewCrew) {
    if logbook.log(:split(name, party.call_sign, party.people, party.pace)) {
      @is_splitting = false
    }
  }

  <button disabled={crew.people == 1} on.click={@is_splitting = true}>
    <Icon name={icons.split}/>
    "Split"
  </button>
  if @is_splitting {
    <CrewForm
      title="A party splits off from {name}"
      accept="Split off"
      most={crew.people - 1}
      on.accept={split(value)}
      on.close={@is_splitting = false}
    />
  }
  for (other, host) in logbook.state.roster.in_order() key other {
    if other == name or host.place != crew.place { continue }
    <ReportButton on.press={if logbook.log(:merge(name, other)) { desk.choose(other) }}>
      <Icon name={icons.merge}/>
      "Join {other}"
    </ReportButton>
  }
  if crew.pace == :on_foot {
    <ReportButton on.press={logbook.log(:take_vehicle(name))}>
      <Icon name={icons.truck}/>
      "Now has a vehicle"
    </ReportButton>
  }
  if crew.place.is_outside() {
    <ReportButton on.press={logbook.log(:count_out(name))}>
      <Icon name={icons.log_out}/>
      "Count {crew.people} out"
    </ReportButton>
  }
}
