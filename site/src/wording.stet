// How the page puts times, places and counts into words.
import locale
import ./rules/routes
import ./rules/sweeps { Mark }
import ./rules/tunnel { Place, Point, Section, Tube }

// Radio logs use the 24-hour clock in any language.
pub fn clock(at: Moment) -> Text {
  local = at + (locale.utc_offset(at) else 0s)
  minutes = local.ms().floor_div(60_000).floor_mod(24 * 60)
  "{(minutes / 60).zero_pad(2)}:{(minutes % 60).zero_pad(2)}"
}

pub fn dated(at: Moment) -> Text { "{locale.moment_date(at)} at {clock(at)}" }

// Gives "in N2", "at P1 north" or "at the west portal".
pub fn whereabouts(place: Place) -> Text {
  match place {
    :at(point) if point.is_portal() => "at the {point.label.lower_ascii()}"
    :at(point) => "at {point.label}"
    :within(section) => "in {section.label}"
  }
}

pub fn people(count: Int) -> Text { count.with_noun("person", "people") }

pub fn length(meters: Int) -> Text { "{meters.with_commas()} m" }

pub fn time_taken(duration: Duration) -> Text {
  if duration < 1m { "under a minute" } else { "{duration.ms() / 60_000} min" }
}

pub fn sections(listed: [Section]) -> Text { listed.map(section => section.label).join(", ") }

// Gives "the north tube" or "both tubes".
pub fn tubes(listed: [Tube]) -> Text {
  if listed is [tube] { "the {tube.name} tube" } else { "both tubes" }
}

// This is empty if neither is open.
pub fn traffic(open: [Tube]) -> Text {
  match open {
    [] => ""
    [tube] => "The {tube.name} tube is open to traffic."
    else => "Both tubes are open to traffic."
  }
}

pub fn swept(mark: Mark) -> Text { "Swept {clock(mark.at)}, {mark.crew}" }

pub fn visit(mark: Mark, section: Section) -> Text {
  "{mark.crew} may have been in {section.label} until {clock(mark.at)}"
}

pub fn heading(section: Section, finish: Point) -> Text {
  if section.is_passage() {
    if finish == section.end { "southbound" } else { "northbound" }
  } else {
    if finish == section.end { "eastbound" } else { "westbound" }
  }
}

// Names what a route goes through, in order, as in "N2 → P2 → S3".
pub fn route(from: Place, points: [Point], to: Place) -> Text {
  var legs = List<Text>()
  if from is :within(first) { legs.push(first.label) }
  for i in 1..points.size {
    legs.push(routes.section_between(points[i - 1], points[i])?.label else "pass road")
  }

  if to is :within(last) and to != from { legs.push(last.label) }
  legs.join(" → ")
}
