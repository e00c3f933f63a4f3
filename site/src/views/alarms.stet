// An alarm has no button. Only the log can end it.
import icons { Icon }
import ../logbook
import ../rules/traffic { Intrusion }
import ../rules/tunnel { Tube }
import ../wording

pub view Alarms() {
  live is_practice = logbook.rehearsal is not none

  for tube in Tube.all {
    <Alarm tube={tube} intrusions={logbook.real_intrusions(tube)}>
      if @is_practice { "The real tunnel, not practice: " }
    </Alarm>
  }
  if @is_practice {
    for tube in Tube.all {
      <Alarm tube={tube} intrusions={logbook.state.traffic.intrusions(tube)} is_real={false}>
        "Practice only: "
      </Alarm>
    }
  }
}

view Alarm(tube: Tube, intrusions: [Intrusion], is_real: Bool = true, children: view()) {
  if intrusions.is_empty() { return }

  <div class="alarm" class.real={is_real} role="alert">
    <Icon name={icons.siren}/>
    <h2>children() "Stop traffic in the {tube.name} tube"</h2>
    <p>{intrusions.map(it => describe(it, tube)).join(" ")}</p>
  </div>
}

fn describe(intrusion: Intrusion, tube: Tube) -> Text {
  time = wording.clock(intrusion.at)
  match intrusion.intruder {
    :crew(name, _) if intrusion.is_certain => "{name} was in the {tube.name} tube at {time}."
    :crew(name, _) => "{name} may have been in the {tube.name} tube at {time}."
    :doors(passage) => "{passage.label} doors opened at {time}."
  }
}
