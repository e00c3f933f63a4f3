// A small plan that picks out the sections that one answer would use.
import ../logbook
import ../rules/tunnel { Place, Point, Section }

pub view Sketch(from: Place, to: Place, used: [Section], takes_pass_road: Bool) {
  <svg viewBox="0 0 220 66" aria-hidden="true">
    if takes_pass_road { <path class="road" d="M10 40C14 2 40 4 110 4s96-2 100 36"/> }
    for section in Section.all {
      (start, end) = (point_position(section.start), point_position(section.end))
      <line
        class="line-{section.name}"
        class.used={used.has(section)}
        class.swept={logbook.state.sweeps.holds(section)}
        class.traffic={logbook.state.has_traffic(section)}
        x1={start.0}
        y1={start.1}
        x2={end.0}
        y2={end.1}
      />
    }
    <circle class="from" cx={position(from).0} cy={position(from).1} r="4.5"/>
    <circle class="to" cx={position(to).0} cy={position(to).1} r="6"/>
  </svg>
}

fn point_position(point: Point) -> (Int, Int) {
  y = match point.tube {
    some(:north) => 22
    none => 40
    some(:south) => 58
  }

  (10 + 40 * point.station, y)
}

fn position(place: Place) -> (Int, Int) {
  match place {
    :at(point) => point_position(point)
    :within(section) => {
      (start, end) = (point_position(section.start), point_position(section.end))
      ((start.0 + end.0) / 2, (start.1 + end.1) / 2)
    }
  }
}
