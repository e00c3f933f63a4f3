// The plan of the tunnel. It's a grid of real buttons, which plan.css turns upright on a phone.
import icons { Icon }
import ../desk
import ../logbook
import ../rules/sweeps { Clearance }
import ../rules/tunnel { Place, Point, Section, Tube }
import ../wording
import ./markers { Markers }
import ./mountain { Mountain }
import ./report_button { ReportButton }

pub view Plan() {
  <section class="plan" aria-label="Tunnel plan">
    <Mountain/>
    <div class="grid">
      for tube in Tube.all {
        <div class="bore {tube.name}" class.open={logbook.state.traffic.runs_in(tube)}></div>
      }
      for point in Point.all { <PointButton point={point}/> }
      for section in Section.all {
        <SectionButton section={section}/>
        if section.is_passage() { <DoorsButton passage={section}/> }
      }
      for i, place in tunnel.places key i {
        if not logbook.state.is_empty_at(place) { <Margin place={place}/> }
      }
    </div>
  </section>
}

// The grid's tracks alternate between points and the sections that join them, from the west.
fn track(place: Place) -> Int {
  match place {
    :at(point) => 2 * point.station + 1
    :within(section) => section.start.station + section.end.station + 1
  }
}

table side(tube: Tube?) -> Literal {
  some(:north) => "north"
  some(:south) => "south"
  none         => "between"
}

// Markers go beside their place, where they never cover something that has to be tapped.
view Margin(place: Place) {
  live tube = match place {
    :at(point) => point.tube
    :within(section) => section.tube
  }

  // A junction is narrow, so its markers spread over the sections beside it while those are empty.
  live is_roomy = place is :at(point) and not point.is_portal() and Section.all.all(section => {
    section.is_passage()
      or not section.ends_at(point)
      or logbook.state.is_empty_at(:within(section))
  })

  <div
    class="margin {side(@tube)}"
    class.roomy={@is_roomy}
    class.outside={place.is_outside()}
    style.--track={track(place)}
    role="group"
    aria-label="Recorded {wording.whereabouts(place)}"
  >
    <Markers place={place}/>
  </div>
}

view PointButton(point: Point) {
  <ReportButton
    class="place {side(point.tube)}"
    class.current={desk.caller?.1.place == Place.at(point)}
    class.portal={point.is_portal()}
    class.junction={not point.is_portal()}
    style.--track={track(:at(point))}
    aria-label={point.label}
    data-tip={if point.is_portal() { none } else { point.label }}
    on.press={desk.report_position(:at(point))}
  >
    if point.is_portal() { {point.label} }
  </ReportButton>
}

view SectionButton(section: Section) {
  live clearance = logbook.state.sweeps.clearance(section)

  <ReportButton
    class="place section {side(section.tube)} {tone(@clearance)}"
    class.current={desk.caller?.1.place == Place.within(section)}
    style.--track={track(:within(section))}
    aria-label={section.label}
    aria-describedby="state-{section.name}"
    on.press={desk.report_position(:within(section))}
  >
    if @clearance is :in_traffic { <Icon name={icons.car_front}/> }
    <b>{section.label}</b>
    <small id="state-{section.name}">{caption(@clearance)}</small>
  </ReportButton>
}

table tone(clearance: Clearance) -> Literal {
  :unswept     => "unswept"
  :holds(_)    => "holds"
  :entered(_)  => "entered"
  :in_doubt(_) => "in-doubt"
  :in_traffic  => "in-traffic"
  :lapsed(_)   => "lapsed"
}

fn caption(clearance: Clearance) -> Text {
  match clearance {
    :unswept => "not swept"
    :holds(mark) => "swept {wording.clock(mark.at)}"
    :entered(_) => "entered"
    :in_doubt(_) => "in doubt"
    :in_traffic => "traffic"
    :lapsed(_) => "lapsed"
  }
}

view DoorsButton(passage: Section) {
  live is_open = logbook.state.is_open(passage)

  <ReportButton
    class="doors"
    style.--track={track(:within(passage)) + 1}
    aria-label="{passage.label} doors open"
    aria-pressed={@is_open}
    on.press={desk.report_doors(passage, not @is_open)}
  >
    <Icon name={if @is_open { icons.door_open } else { icons.door_closed }}/>
    <small>
      if @is_open { "open" } else { "shut" }
    </small>
  </ReportButton>
}
