import ./samples { at, canceled, swept_board }

test "entering a swept section cancels its sweep, and leaving doesn't bring it back" {
  var board = swept_board()
  expect canceled(board).is_empty()
  board.apply(:position("Alpha", :within(:n1), :stated([:west])), at(1))
  board.apply(:position("Alpha", :at(:west), :stated([:west])), at(2))
  expect canceled(board) == [:n1]
  expect board.sweeps.clearance(:n1) == :entered(Mark { crew: "Alpha", at: at(1) })
}

test "an unknown route puts in doubt all that the crew had time to reach" {
  var board = swept_board()
  board.apply(:position("Alpha", :at(:north_1), :unknown), at(6))
  expect canceled(board) == [:n1, :n2, :s1, :s2, :p1]
  expect board.sweeps.clearance(:s2) == :in_doubt(Mark { crew: "Alpha", at: at(6) })
}

test "a sweep past equipment or another crew moves the crew, and clears nothing" {
  report = each(Report.set_down("Alpha", "Ladder"), Report.split("Alpha", "Bravo", 1, :on_foot))
  var board = swept_board()
  board.apply(:position("Alpha", :within(:n1), :stated([:west])), at(1))
  board.apply(report, at(2))
  board.apply(:sweep("Alpha", :n1, :north_1), at(9))
  expect canceled(board) == [:n1] and board.roster.crew("Alpha").place == :at(:north_1)
}

test "equipment is picked up a piece at a time, and only where it lies" {
  var board = swept_board()
  expect board.apply(:set_down("Alpha", "Lamp"), at(0)) fails Refusal.outside
  board.apply(:position("Alpha", :within(:n1), :stated([:west])), at(1))
  board.apply(:set_down("Alpha", "Lamp"), at(2))
  board.apply(:set_down("Alpha", "Lamp"), at(2))
  board.apply(:pick_up("Alpha", "Lamp"), at(3))
  board.apply(:position("Alpha", :at(:west), :stated([:west])), at(4))
  expect board.apply(:pick_up("Alpha", "Lamp"), at(5)) fails Refusal.no_such_item
  expect board.items.map(item => item.place) == [:within(:n1)]
}

test "doors count as open once a crew has used them, but not while it waits behind them" {
  var board = swept_board()
  board.apply(:position("Alpha", :within(:p1), :stated([:west, :north_1])), at(9))
  expect board.is_open(:p1)
  board.apply(:doors(:p1, false), at(10))
  board.apply(:position("Alpha", :within(:p1), :stated([])), at(11))
  expect not board.is_open(:p1)
  expect board.was_open_since(:p1, at(10)) and not board.was_open_since(:p1, at(11))
  board.apply(:sweep("Alpha", :p1, :south_1), at(12))
  expect board.is_open(:p1) and board.sweeps.holds(:p1)
}

test "a report that doesn't fit the board is refused" {
  var board = swept_board()
  expect board.apply(:sweep("Alpha", :n2, :north_2), at(9)) fails Refusal.not_at_section
  expect board.apply(:sweep("Alpha", :n1, :west), at(9)) fails Refusal.not_at_section
  expect board.apply(:sweep("Alpha", :n1, :east), at(9)) fails Refusal.not_at_section
  expect board.apply(:position("Alpha", :at(:east), :stated([])), at(9)) fails Refusal.broken_route
  expect board.apply(:doors(:n1, true), at(9)) fails Refusal.no_doors
  expect board.apply(:doors(:p1, false), at(9)) fails Refusal.doors_unchanged
}

// They were driven to P4 north in three minutes, looked into N5, and walked back.
test "a party that got out of a vehicle may have been wherever the vehicle could take it" {
  var board = swept_board()
  board.apply(:take_vehicle("Alpha"), at(0))
  board.apply(:split("Alpha", "Bravo", 2, :on_foot), at(3))
  board.apply(:position("Bravo", :at(:north_1), :unknown), at(17))
  expect not board.sweeps.holds(:n5)
}

test "a crew that keeps splitting and merging has one journey from each call, the longest" {
  var board = swept_board()
  board.apply(:position("Alpha", :within(:n1), :stated([:west])), at(0))
  for round in 1..=40 {
    board.apply(:split("Alpha", "Bravo", 2, :on_foot), at(round))
    board.apply(:position("Bravo", :within(:n1), :stated([:west, :south_1, :west])), at(round))
    board.apply(:merge("Bravo", "Alpha"), at(round))
    kept = board.roster.crew("Alpha").journeys
    expect kept.size == round + 1 and kept[0].meters == round * 960
  }
}
