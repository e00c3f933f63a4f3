import ./samples { at, swept_board }

fn clear_tubes(board: Board) -> List<Tube> { Tube.all.filter(tube => is_clear(board, tube)) }

expect clear_tubes(Board()).is_empty() and blockers(Board()).size == 14

test "a crew at a portal blocks nothing" {
  expect blockers(swept_board()).is_empty() and people_inside(swept_board()) == 0
}

test "open doors block both tubes" {
  var board = swept_board()
  board.apply(:doors(:p3, true), at(1))
  expect blockers(board) == [:open_doors(:p3)] and clear_tubes(board).is_empty()
}

test "people or equipment at a junction block its tube, though every sweep holds" {
  var board = swept_board()
  board.apply(:sweep("Alpha", :n1, :north_1), at(8))
  expect clear_tubes(board) == [:south] and people_inside(board) == 4

  board.apply(:set_down("Alpha", "Lamp"), at(9))
  board.apply(:sweep("Alpha", :n1, :west), at(17))
  expect clear_tubes(board) == [:south] and blockers(board) is [:equipment(_)]
}
