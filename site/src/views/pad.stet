// The reports that the crew on the radio can make from where it is.
import icons { Icon }
import ../desk
import ../logbook
import ../rules/crews { Crew }
import ../rules/ways
import ../wording
import ./report_button { ReportButton }

pub view Pad() {
  <section class="panel pad" aria-label="Reports" tabindex="-1">
    if desk.caller is some((name, crew)) {
      <Reports key={name} name={name} crew={crew}/>
    } else {
      <Instructions/>
    }
  </section>
}

view Instructions() {
  <h2 class="caption">"How to take a call"</h2>
  <ol>
    <li>"Count each crew in at a portal."</li>
    <li>"Tap the crew that's calling, and then the place that it reports."</li>
    <li>"Log its sweeps and equipment here, and tap doors on the plan."</li>
  </ol>
}

view Reports(name: Str, crew: Crew) {
  <h2 class="caller">
    <Icon name={icons.radio}/>
    <b>{name}</b>
    <span>" {wording.people(crew.people)} {wording.whereabouts(crew.place)}"</span>
  </h2>
  <Group title="Position"><PositionReports crew={crew}/></Group>
  if desk.is_unsure {
    <p class="warning">"Tap where {name} is now. Their other reports can follow."</p>
  } else {
    <Group title="Swept"><SweepReports crew={crew}/></Group>
    <Group title="Crew"><CrewReports name={name} crew={crew}/></Group>
  }
}

view Group(title: Str, children: view()) {
  <div class="group" role="group" aria-label={title}>
    <h3 class="caption">{title}</h3>
    <div class="choices">children()</div>
  </div>
}

view PositionReports(crew: Crew) {
  <span>"Tap it on the plan, or"</span>
  <ReportButton on.press={desk.report_position(crew.place)}>"Still there"</ReportButton>
  <label>
    <input type="checkbox" checked={desk.is_unsure} on.change={desk.set_unsure(checked)}/>
    "Unsure of their route"
  </label>
}

view SweepReports(crew: Crew) {
  for (section, finish) in ways.sweeps_from(crew.place) key "{section.name} {finish.name}" {
    <ReportButton class="sweep" on.press={desk.report_sweep(section, finish)}>
      <Icon name={icons.flashlight}/>
      "{section.label} {wording.heading(section, finish)}"
    </ReportButton>
  }
}

view CrewReports(name: Str, crew: Crew) {
  if crew.place.is_outside() {
    <ReportButton on.press={logbook.log(:count_out(name))}>
      <Icon name={icons.log_out}/>
      "Count {crew.people} out"
    </ReportButton>
  }
}
