// Whether each tube is clear or open to traffic, and if not, why.
import icons { Icon }
import ../logbook
import ../rules/reopening { Blocker }
import ../rules/sweeps { Mark }
import ../rules/tunnel { Section, Tube }
import ../wording
import ./hand_back { TrafficButton }

pub view Signals() {
  <section class="signals" aria-label="Clearance" aria-live="polite">
    if logbook.rehearsal is not none {
      <span class="badge warning">"Practice, not the real tunnel"</span>
    }
    for tube in Tube.all { <Signal tube={tube}/> }
  </section>
}

// It's drawn as the lane signal that hangs over a tunnel's mouth.
view Signal(tube: Tube) {
  live is_clear = logbook.is_clear(tube)
  live opening = logbook.state.traffic.opening(tube)
  live needed = Section.all.filter(section => section.is_part_of(tube))
  live held = @needed.count(section => logbook.state.sweeps.holds(section))

  <div
    class="panel signal"
    class.clear={@is_clear}
    class.open={@opening is not none}
    aria-atomic="true"
  >
    <Icon
      name={
        if @opening is not none {
          icons.car_front
        } else if @is_clear {
          icons.arrow_down
        } else {
          icons.x
        }
      }
    />
    <h2 class="caption">{tube.label}</h2>
    <strong>
      if @opening is not none {
        "Open to traffic"
      } else if @is_clear {
        "Clear"
      } else {
        "Not clear"
      }
    </strong>
    <small>
      if @opening is some(opening) {
        "since {wording.clock(opening.since)}"
        if logbook.is_board_behind { ". Tab out of date" }
      } else if logbook.is_board_behind {
        "Tab out of date"
      } else {
        "{@held} of {@needed.size} sweeps hold"
      }
    </small>
    <TrafficButton tube={tube}/>
  </div>
}

pub view HeadCounts() {
  live roster = logbook.state.roster
  live inside = reopening.people_inside(logbook.state)

  <dl class="counts">
    <div><dt>"Counted in"</dt><dd>{@roster.counted_in}</dd></div>
    <div class.warning={@inside > 0}><dt>"Inside"</dt><dd>{@inside}</dd></div>
    <div><dt>"At portals"</dt><dd>{@roster.on_site() - @inside}</dd></div>
    <div><dt>"Counted out"</dt><dd>{@roster.counted_out}</dd></div>
  </dl>
}

pub view Blockers() {
  live blockers = reopening.blockers(logbook.state)

  // These share one line, or at dusk they'd bury everything else.
  live never_swept = Section.all.filter(section => @blockers.has(:needs_sweep(section, :unswept)))

  if @blockers.is_empty() and not logbook.is_board_behind {
    open = logbook.state.traffic.open_tubes()
    if open.is_empty() {
      <p class="success">
        "Nothing. Every sweep holds, every door is shut, and the tunnel is empty."
      </p>
    } else {
      <p>"Nothing. {wording.traffic(open)}"</p>
    }
  }
  <ul class="blockers">
    if logbook.is_board_behind {
      <Line
        title="This tab is out of date"
        detail="Another tab has saved changes that it lacks"
        tubes={Tube.all}
      >
        <Icon class="danger" name={icons.triangle_alert}/>
      </Line>
    }
    for i, blocker in @blockers key i { <BlockerLine blocker={blocker}/> }
    if not @never_swept.is_empty() {
      <Line
        title="{@never_swept.size.with_noun("section", "sections")} not yet swept"
        detail={wording.sections(@never_swept)}
        tubes={Tube.all.filter(tube => @never_swept.any(section => section.is_part_of(tube)))}
      >
        <Icon name={icons.flashlight}/>
      </Line>
    }
  </ul>
}

view BlockerLine(blocker: Blocker) {
  live tubes = Tube.all.filter(tube => blocker.blocks(tube))

  match blocker {
    :people(name, crew) => {
      <Line
        title="{name} is inside"
        detail="{wording.people(crew.people)} {wording.whereabouts(crew.place)}"
        tubes={@tubes}
      >
        <Icon name={icons.users}/>
      </Line>
    }
    :equipment(item) => {
      <Line
        title="{item.name} {wording.whereabouts(item.place)}"
        detail="Set down {signed(item.left)}"
        tubes={@tubes}
      >
        <Icon class="warning" name={icons.traffic_cone}/>
      </Line>
    }
    :open_doors(passage) => {
      <Line title="{passage.label} doors are open" tubes={@tubes}>
        <Icon class="warning" name={icons.door_open}/>
      </Line>
    }
    :needs_sweep(section, :entered(mark)) => {
      <Line title="Sweep {section.label} again" detail="Entered {signed(mark)}" tubes={@tubes}>
        <Icon class="danger" name={icons.footprints}/>
      </Line>
    }
    :needs_sweep(section, :in_doubt(mark)) => {
      <Line
        title="Sweep {section.label} again"
        detail="{mark.crew}'s route unknown at {wording.clock(mark.at)}"
        tubes={@tubes}
      >
        <Icon class="warning" name={icons.route_off}/>
      </Line>
    }
    :needs_sweep(section, :lapsed(closed_at)) => {
      <Line
        title="Sweep {section.label} again"
        detail="Traffic ran until {wording.clock(closed_at)}"
        tubes={@tubes}
      >
        <Icon name={icons.car}/>
      </Line>
    }
    :needs_sweep(_, :unswept | :holds(_) | :in_traffic) => {}
  }
}

fn signed(mark: Mark) -> Text { "by {mark.crew} at {wording.clock(mark.at)}" }

view Line(title: Str, detail: Str = "", tubes: [Tube], children: view()) {
  <li>
    children()
    <div><b>{title}</b><small>" {detail} "</small></div>
    <span class="tubes">
      if tubes is [tube] { {tube.name} } else { "both" }
    </span>
  </li>
}
