// Why a merger can't hide that one crew went in behind the other.
part of sweep_checks

// Whatever counted against either crew's sweep counts against that of the crew that they form in a
// section. The exception is a position that they gave together, if neither has called since.
pub proof fn no_merger_hides_a_visit(board: Board, name: Str, into: Str, merged: Crew) {
  require board.roster.crews.has(name) and board.roster.crews.has(into)

  spec (joining, host) = (board.roster.crews[name], board.roster.crews[into])

  require merged.is_merger_of(joining, host) and merged.place is :within(_)

  claim every visit in board.visits {
    every section: Section {
      is_shared = joining.placed_turn == host.placed_turn
        and visit.crew_number == host.number
        and joining.apart_turn < visit.turn <= joining.placed_turn
      if interrupts(visit, host, section)
          or (interrupts(visit, joining, section) and not is_shared) {
        interrupts(visit, merged, section)
      }
    }
  }
}
