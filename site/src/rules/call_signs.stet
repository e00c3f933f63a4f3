// Call signs have to be told apart by ear, so two that differ only in case are the same.
import unicode
import ./crews { Roster }

const usual: List<Text> = [
  "Alpha", "Bravo", "Charlie", "Delta", "Echo", "Foxtrot", "Golf", "Hotel", "India", "Juliett",
]

pub fn is_taken(roster: Roster, call_sign: Str) -> Bool {
  roster.crews.any((name, _) => unicode.name_key(name) == unicode.name_key(call_sign))
}

pub fn suggest(roster: Roster) -> Text {
  usual.first_where(call_sign => not is_taken(roster, call_sign)) else ""
}
