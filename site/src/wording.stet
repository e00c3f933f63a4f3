// How the page puts times, places and counts into words.
import locale
import ./rules/tunnel { Place }

// Radio logs use the 24-hour clock in any language.
pub fn clock(at: Moment) -> Text {
  local = at + (locale.utc_offset(at) else 0s)
  minutes = local.ms().floor_div(60_000).floor_mod(24 * 60)
  "{(minutes / 60).zero_pad(2)}:{(minutes % 60).zero_pad(2)}"
}

pub fn place_name(place: Place) -> Text {
  match place {
    :at(point) => point.label
    :within(section) => section.label
  }
}

// Gives "in N2", "at P1 north" or "at the west portal".
pub fn whereabouts(place: Place) -> Text {
  match place {
    :at(point) if point.is_portal() => "at the {point.label.lower_ascii()}"
    :at(point) => "at {point.label}"
    :within(section) => "in {section.label}"
  }
}

pub fn people(count: Int) -> Text { count.with_noun("person", "people") }
