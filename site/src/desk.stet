// Which crew is on the radio, and how its reports reach the log.
import ./logbook
import ./rules/crews { Crew }

var chosen: Text? = none

// This is none once the chosen crew has left the board. No other takes its place, since the next
// tap would then be logged for a crew that nobody chose.
pub live caller: (Text, Crew)? = match @chosen {
  some(name) => logbook.state.roster.crews.get(name).map(crew => (name, crew))
  none => none
}

pub fn choose(name: Str) { @chosen = name }

pub fn is_calling(name: Str) -> Bool { @chosen == name }
