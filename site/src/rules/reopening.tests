import ./samples { at, swept_board }
import ./tunnel { Point }

fn clear_tubes(board: Board) -> List<Tube> { Tube.all.filter(tube => is_clear(board, tube)) }

expect clear_tubes(Board()).is_empty() and blockers(Board()).size == 14

test "a crew at a portal blocks nothing" {
  expect blockers(swept_board()).is_empty() and people_inside(swept_board()) == 0
}

test "open doors block both tubes" {
  var board = swept_board()
  board.apply(:doors(:p3, true), at(1))
  expect blockers(board) == [:open_doors(:p3)] and clear_tubes(board).is_empty()
}

test "people or equipment at a junction block its tube, though every sweep holds" {
  var board = swept_board()
  board.apply(:sweep("Alpha", :n1, :north_1), at(8))
  expect clear_tubes(board) == [:south] and people_inside(board) == 4

  board.apply(:set_down("Alpha", "Lamp"), at(9))
  board.apply(:sweep("Alpha", :n1, :west), at(17))
  expect clear_tubes(board) == [:south] and blockers(board) is [:equipment(_)]
}

type Team = alpha | bravo
type Step = walk(Team, turn: u8) | sweep(Team, turn: u8) | call_in(Team, knows_route: Bool)

// Two crews really wander about, and only sometimes tell the controller. Nothing here uses the
// board's own idea of a route, so it's an independent account of where people have been.
test "once everyone has called in, no sweep holds where anyone has trodden since" (
  steps: List<Step>,
) {
  var board = swept_board(), now = at(0), trodden = Set<Section>()
  var trails = Map<Team, List<Point>>()
  for team in Team.all {
    board.apply(:count_in(team.name, 2, :on_foot, :west), now)
    trails[team] = [:west]
  }

  for step in steps + [:call_in(:alpha, false), :call_in(:bravo, true)] {
    match step {
      :walk(team, turn) | :sweep(team, turn) => {
        here = trails[team][trails[team].size - 1]
        exits = Section.all.filter(it => it.ends_at(here))
        section = exits[Int(turn) % exits.size]
        there = section.other_end(here)
        now += 500ms * section.meters()
        if step is :sweep(..) and trails[team].size == 1 {
          board.apply(:sweep(team.name, section, there), now)
          trodden.swap_remove(section)
          trails[team] = [there]
        } else {
          trodden.add(section)
          trails[team].push(there)
        }
      }
      :call_in(team, knows_route) => {
        here = trails[team][trails[team].size - 1]
        board.apply(
          :position(
            team.name,
            :at(here),
            if knows_route { :stated(trails[team]) } else { :unknown },
          ),
          now,
        )
        trails[team] = [here]
      }
    }

    if trails.all((_, trail) => trail.size == 1) {
      expect not trodden.any(section => board.sweeps.holds(section))
      expect not trails.any((_, trail) => trail[0].tube is some(tube) and is_clear(board, tube))
    }
  }
}
