// The crews and equipment that are recorded at one place on the plan.
import icons { Icon }
import ../desk
import ../logbook
import ../rules/tunnel { Place }
import ../wording

pub view Markers(place: Place) {
  for (name, crew) in logbook.state.roster.in_order() key name {
    if crew.place != place { continue }
    <button
      class="marker"
      aria-label="{name}, {wording.people(crew.people)} {wording.whereabouts(place)}"
      aria-pressed={desk.is_calling(name)}
      on.click={desk.choose(name)}
    >
      <span>{name}</span>
      <b>" {crew.people}"</b>
    </button>
  }
  for i, item in logbook.state.items key i {
    if item.place != place { continue }
    <div class="marker equipment" data-tip={item.name}>
      <Icon name={icons.traffic_cone}/>
      <span>{item.name}</span>
    </div>
  }
}
