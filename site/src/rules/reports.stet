// What the controller can be told over the radio. These are saved, and all else follows from them.
import json { Json }
import ./crews { HeadCount }
import ./routes { Pace, Route }
import ./tunnel { Place, Point, Section, Tube }

pub type Report =
  | count_in(crew: Text, people: HeadCount, pace: Pace, portal: Point)
  | count_out(crew: Text)
  | split(crew: Text, party: Text, people: HeadCount, pace: Pace)
  | merge(crew: Text, into: Text)
  | take_vehicle(crew: Text)
  | position(crew: Text, place: Place, route: Route)
  | sweep(crew: Text, section: Section, finish: Point)
  | set_down(crew: Text, item: Text)
  | pick_up(crew: Text, item: Text)
  | doors(passage: Section, are_open: Bool)
  | remark(text: Text)
  | hand_back(tube: Tube, authorized_by: Text)
  | close(tube: Tube)

pub Report is Json

// The call sign of the crew that the report is about.
pub fn Report.caller(self) -> Text? {
  match self {
    :count_in(crew, ..) | :count_out(crew) | :split(crew, ..) | :merge(crew, _) => crew
    :position(crew, ..) | :sweep(crew, ..) | :set_down(crew, _) | :pick_up(crew, _) => crew
    :take_vehicle(crew) => crew
    :doors(..) | :remark(_) | :hand_back(..) | :close(_) => none
  }
}

// The call sign of the party that the report sends off.
pub fn Report.party(self) -> Text? {
  if self is :split(_, party, ..) { party } else { none }
}
