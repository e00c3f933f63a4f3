import ./samples { at }

fn walkers(place: Place) -> Crew {
  Crew { people: 2, place, pace: :on_foot, placed_at: at(0), number: 0 }
}

fn summary(verdict: Verdict) -> (Text, List<Int>) {
  match verdict {
    :plain(way) => ("plain", [way.meters])
    :ambiguous(ways) => ("ambiguous", ways.map(way => way.meters))
    :impossible(ways) => ("impossible", ways.map(way => way.meters))
  }
}

test "a report goes from impossible to plain to ambiguous as time passes" {
  crew = walkers(:at(:west))
  expect summary(judge(Board(), crew, :at(:north_1), at(3) - 1s)) == ("impossible", [480])
  expect summary(judge(Board(), crew, :at(:north_1), at(3))) == ("plain", [480])
  expect summary(judge(Board(), crew, :at(:north_1), at(36))) == ("ambiguous", [480, 4420])
}

test "shut doors make a jump impossible, and stay on offer beside a possible detour" {
  crew = walkers(:at(:north_1))
  expect summary(judge(Board(), crew, :at(:south_1), at(1))) == ("impossible", [40, 960])
  expect summary(judge(Board(), crew, :at(:south_1), at(9))) == ("ambiguous", [40, 960])
}

test "doors may have been used if they were open at any time since the last position" {
  (shut_at, expected) = each((-1, "impossible"), (1, "plain"))
  var board = Board()
  board.apply(:doors(:p1, true), at(-5))
  board.apply(:doors(:p1, false), at(shut_at))
  expect summary(judge(board, walkers(:at(:north_1)), :at(:south_1), at(2))).0 == expected
}

test "from portal to portal there are both tubes and the pass road" {
  verdict = judge(Board(), walkers(:at(:west)), :at(:east), at(30))
  expect summary(verdict) == ("ambiguous", [2450, 2450, 7000])
}

test "any two places are joined, and only by ways that the board accepts" {
  for from in tunnel.places {
    for to in tunnel.places {
      found = paths(from, to)
      expect not found.is_empty() and found.all(points => routes.connects(from, points, to))
    }
  }
}

// A crew picks a tube for each of the five stretches, or else takes the pass road.
expect paths(:at(:west), :at(:east)).size == 2 * 2 * 2 * 2 * 2 + 1

// A plain model of the ways. A walk lists each place on it, sections as well as points, so it
// doubles back just when it comes to a place twice.
fn walks(so_far: [Place], to: Place) -> List<List<Place>> {
  here = so_far[so_far.size - 1]
  if here == to { return [so_far] }
  onward = tunnel.places.filter(next => are_adjacent(here, next) and not so_far.has(next))
  onward.flat_map(next => walks(so_far + [next], to))
}

fn are_adjacent(a: Place, b: Place) -> Bool {
  match (a, b) {
    (:at(point), :within(section)) | (:within(section), :at(point)) => section.ends_at(point)
    else => a.is_outside() and b.is_outside()
  }
}

fn points_on(walk: [Place]) -> List<Point> {
  walk.filter_map(place => if place is :at(point) { point } else { none })
}

// The sections that a walk starts and ends in count as nothing.
fn length_of(walk: [Place]) -> Int {
  var total = 0
  for i in 1..walk.size {
    if walk[i] is :within(section) and i < walk.size - 1 { total += section.meters() }
    if walk[i - 1].is_outside() and walk[i].is_outside() { total += 7000 }
  }

  total
}

test "every way that doesn't double back is found, once, and no other" {
  for from in tunnel.places {
    for to in tunnel.places.filter(place => place != from) {
      (found, expected) = (paths(from, to), walks([from], to).map(walk => points_on(walk)))
      expect found.size == expected.size and expected.all(points => found.has(points))
    }
  }
}

type Passage = Section where it.is_passage()
type Minutes = Int where 0 <= it <= 90

test "a crew that had two possible ways is asked, and offered them all" (
  from: Place,
  open: List<Passage>,
  minutes: Minutes,
) {
  var board = Board()
  for passage in Set.of(open) { board.apply(:doors(passage, true), at(0)) }

  for to in tunnel.places.filter(place => place != from) {
    possible = walks([from], to).filter(walk => {
      length_of(walk) <= 120 * (minutes + 1)
        and not walk.any(place => place is :within(it) and it.is_passage() and not open.has(it))
    })

    match judge(board, walkers(from), to, at(minutes)) {
      :plain(way) => expect possible.map(walk => points_on(walk)) == [way.points]
      :impossible(_) => expect possible.is_empty()
      :ambiguous(offered) => {
        taken = offered.filter(way => way.is_possible()).map(way => way.points)
        expect taken.size == possible.size and possible.all(walk => taken.has(points_on(walk)))
      }
    }
  }
}

test "a sweep is held to a walking pace" {
  drivers = Crew { ..walkers(:at(:west)), pace: :by_vehicle }
  expect is_sweep_too_quick(drivers, :n1, at(2)) and not is_sweep_too_quick(drivers, :n1, at(3))
  expect not is_sweep_too_quick(walkers(:within(:n1)), :n1, at(0))
}
