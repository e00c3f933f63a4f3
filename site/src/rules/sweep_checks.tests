import ./samples { at, walkers }

test "a sweep is held to a walking pace" {
  drivers = Crew { ..walkers(:at(:west)), pace: :by_vehicle }
  expect is_sweep_too_quick(drivers, :n1, :north_1, at(2))
    and not is_sweep_too_quick(drivers, :n1, :north_1, at(3))
  expect not is_sweep_too_quick(walkers(:within(:n1)), :n1, :north_1, at(0))
}

test "a crew that drove into a section has to walk it, but not the way there" {
  var board = samples.swept_board()
  board.apply(:take_vehicle("Alpha"), at(0))
  board.apply(:position("Alpha", :within(:n3), :stated([:west, :north_1, :north_2])), at(1))
  drivers = board.roster.crew("Alpha")
  expect is_sweep_too_quick(drivers, :n3, :north_3, at(3))
    and not is_sweep_too_quick(drivers, :n3, :north_3, at(4))
}

test "a crew that came in by both ends is timed there and back from the end where it finishes" {
  (joining, host) = each(("Bravo", "Alpha"), ("Alpha", "Bravo"))
  var board = Board()
  board.apply(:count_in("Alpha", 2, :on_foot, :west), at(0))
  board.apply(:count_in("Bravo", 2, :on_foot, :west), at(0))
  board.apply(:position("Bravo", :at(:north_1), :stated([:west, :north_1])), at(0))
  board.apply(:position("Alpha", :within(:n1), :stated([:west])), at(0))
  board.apply(:position("Bravo", :within(:n1), :stated([:north_1])), at(0))
  board.apply(:merge(joining, host), at(0))
  (merged, finish) = (board.roster.crew(host), each(Point.west, Point.north_1))
  for minute in [0, 6] {
    expect sweep_overrun(merged, :n1, finish, at(minute))?.reached == finish
  }

  expect not is_sweep_too_quick(merged, :n1, finish, at(7))
}
