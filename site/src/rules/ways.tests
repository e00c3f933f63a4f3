import ./samples { at }

fn walkers(place: Place) -> Crew {
  Crew { people: 2, place, pace: :on_foot, placed_at: at(0), number: 0 }
}

fn summary(verdict: Verdict) -> (Text, List<Int>) {
  match verdict {
    :plain(way) => ("plain", [way.meters])
    :ambiguous(ways) => ("ambiguous", ways.map(way => way.meters))
    :impossible(ways) => ("impossible", ways.map(way => way.meters))
  }
}

test "a report goes from impossible to plain to ambiguous as time passes" {
  crew = walkers(:at(:west))
  expect summary(judge(Board(), crew, :at(:north_1), at(3) - 1s)) == ("impossible", [480])
  expect summary(judge(Board(), crew, :at(:north_1), at(3))) == ("plain", [480])
  expect summary(judge(Board(), crew, :at(:north_1), at(36))) == ("ambiguous", [480, 4420])
}

test "shut doors make a jump impossible, and stay on offer beside a possible detour" {
  crew = walkers(:at(:north_1))
  expect summary(judge(Board(), crew, :at(:south_1), at(1))) == ("impossible", [40, 960])
  expect summary(judge(Board(), crew, :at(:south_1), at(9))) == ("ambiguous", [40, 960])
}

test "doors may have been used if they were open at any time since the last position" {
  (shut_at, expected) = each((-1, "impossible"), (1, "plain"))
  var board = Board()
  board.apply(:doors(:p1, true), at(-5))
  board.apply(:doors(:p1, false), at(shut_at))
  expect summary(judge(board, walkers(:at(:north_1)), :at(:south_1), at(2))).0 == expected
}

test "from portal to portal there are both tubes and the pass road" {
  verdict = judge(Board(), walkers(:at(:west)), :at(:east), at(30))
  expect summary(verdict) == ("ambiguous", [2450, 2450, 7000])
}

test "any two places are joined, and only by ways that the board accepts" {
  for from in tunnel.places {
    for to in tunnel.places {
      found = paths(from, to)
      expect not found.is_empty() and found.all(points => routes.connects(from, points, to))
    }
  }
}

// A crew picks a tube for each of the five stretches, or else takes the pass road.
expect paths(:at(:west), :at(:east)).size == 2 * 2 * 2 * 2 * 2 + 1

test "a sweep is held to a walking pace" {
  drivers = Crew { ..walkers(:at(:west)), pace: :by_vehicle }
  expect is_sweep_too_quick(drivers, :n1, at(2)) and not is_sweep_too_quick(drivers, :n1, at(3))
  expect not is_sweep_too_quick(walkers(:within(:n1)), :n1, at(0))
}
