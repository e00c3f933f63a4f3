import ./samples { at, walkers }

test "a sweep is held to a walking pace" {
  drivers = Crew { ..walkers(:at(:west)), pace: :by_vehicle }
  expect find_rush(drivers, :n1, :north_1, at(2)) is not none
    and find_rush(drivers, :n1, :north_1, at(3)) is none
  expect find_rush(walkers(:within(:n1)), :n1, :north_1, at(0)) is none
}

test "a crew that drove into a section has to walk it, but not the way there" {
  var board = samples.swept_board()
  board.apply(:take_vehicle("Alpha"), at(0))
  board.apply(:position("Alpha", :within(:n3), :stated([:west, :north_1, :north_2])), at(1))
  drivers = board.roster.crew("Alpha")
  expect find_rush(drivers, :n3, :north_3, at(3)) is not none
    and find_rush(drivers, :n3, :north_3, at(4)) is none
}

test "a crew that came in by both ends is timed there and back from the end where it finishes" {
  (joining, host) = each(("Bravo", "Alpha"), ("Alpha", "Bravo"))
  var board = Board()
  board.apply(:count_in("Alpha", 2, :on_foot, :west), at(0))
  board.apply(:count_in("Bravo", 2, :on_foot, :west), at(0))
  board.apply(:position("Bravo", :at(:north_1), :stated([:west, :north_1])), at(0))
  board.apply(:position("Alpha", :within(:n1), :stated([:west])), at(0))
  board.apply(:position("Bravo", :within(:n1), :stated([:north_1])), at(0))
  board.apply(:merge(joining, host), at(0))
  (merged, finish) = (board.roster.crew(host), each(Point.west, Point.north_1))
  for minute in [0, 6] {
    expect find_rush(merged, :n1, finish, at(minute)) is some(:there_and_back(journey))
      and journey.reached == finish
  }

  expect find_rush(merged, :n1, finish, at(7)) is none
}
