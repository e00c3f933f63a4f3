import ./board { Board, Refusal }
import ./night { Night }
import ./reopening { Blocker, blockers, is_clear }
import ./samples { at, canceled, swept_board }
import ./sweep_checks
import ./sweeps { Mark }
import ./tunnel { Section }

fn north_open() -> Board {
  var board = swept_board()
  board.apply(:hand_back(:north, "R. Keller"), at(5))
  board
}

test "a tube is handed back only while it's clear, and in somebody's name" {
  var board = swept_board()
  expect board.apply(:hand_back(:north, " \t"), at(1)) fails Refusal.no_name
  expect board.apply(:close(:north), at(1)) fails Refusal.already_closed
  board.apply(:position("Alpha", :within(:s1), :stated([:west])), at(2))
  expect board.apply(:hand_back(:south, "R. Keller"), at(3)) fails Refusal.not_clear
  board.apply(:hand_back(:north, "R. Keller"), at(4))
  expect board.apply(:hand_back(:north, "R. Keller"), at(5)) fails Refusal.not_clear
  expect board.traffic.open_tubes() == [:north] and board.traffic.opening(:north)?.since == at(4)
}

test "traffic ends a tube's own sweeps, which are listed only once it's closed again" {
  var board = north_open()
  expect canceled(board) == [:n1, :n2, :n3, :n4, :n5] and blockers(board).is_empty()
  expect not is_clear(board, :north) and is_clear(board, :south)

  board.apply(:close(:north), at(20))
  expect blockers(board) == canceled(board).map(it => Blocker.needs_sweep(it, :lapsed(at(20))))
  expect blockers(board).size == 5 and is_clear(board, :south)
}

test "a sweep in traffic clears nothing, and a second hand-back needs all five afresh" {
  var board = north_open()
  board.apply(:sweep("Alpha", :n1, :north_1), at(10))
  board.apply(:sweep("Alpha", :n1, :west), at(15))
  board.apply(:close(:north), at(20))
  for section in Tube.north.own_sections() {
    expect not board.sweeps.holds(section)
    expect board.apply(:hand_back(:north, "R. Keller"), at(30)) fails Refusal.not_clear
    board.apply(:sweep("Alpha", section, section.end), at(30))
  }

  board.apply(:hand_back(:north, "R. Keller"), at(31))
  expect board.traffic.opening(:north)?.since == at(31)
}

fn alpha_sweeping(board: Board, section: Section) -> sweep_checks.Verdict {
  crew = board.roster.crew("Alpha")
  sweep_checks.examine(board, "Alpha", crew, section, section.end, at(25)).verdict()
}

test "a sweep that began before the closing is doubted, in the tube's own sections alone" {
  var board = north_open()
  board.apply(:close(:north), at(20))
  section = each(Section.n1, Section.s1)
  if section == :n1 {
    expect alpha_sweeping(board, section) is :doubtful(found)
      and found.visitor == Mark { crew: "Traffic", at: at(20) }
      and found.rush is none
  } else {
    expect alpha_sweeping(board, section) is :plain
  }

  // What counts is the order of the log, and not the clock.
  board.apply(:position("Alpha", :at(:west), :stated([])), at(19))
  expect alpha_sweeping(board, section) is :plain
}

test "an alarm has each intruder once it may have gone in, and once it certainly has" {
  var board = north_open()
  for minute in [6, 7] {
    board.apply(:position("Alpha", :at(:west), :unknown), at(minute))
  }

  board.apply(:sweep("Alpha", :n1, :north_1), at(12))
  board.apply(:position("Alpha", :at(:west), :unknown), at(20))
  board.apply(:count_out("Alpha"), at(21))
  for are_open in [true, false, true] { board.apply(:doors(:p2, are_open), at(22)) }

  // This is another crew, though it has the same call sign.
  board.apply(:count_in("Alpha", 2, :on_foot, :west), at(23))
  board.apply(:position("Alpha", :within(:n1), :stated([:west])), at(24))
  expect board.traffic.intrusions(:north) == [
    Intrusion { intruder: :crew("Alpha", 1), at: at(6), is_certain: false },
    Intrusion { intruder: :crew("Alpha", 1), at: at(12) },
    Intrusion { intruder: :doors(:p2), at: at(22) },
    Intrusion { intruder: :crew("Alpha", 2), at: at(24) },
  ]
  expect not board.traffic.has_alarm(:south)
}

test "a new night waits for an alarm to end, but not for an open tube to be closed" {
  var night = Night()
  for report in samples.full_sweep() + [:hand_back(:south, "R. Keller"), :doors(:p1, true)] {
    night.log(report, at(0))
  }

  expect not night.start_over()
  expect night.strike(night.entries.size - 1, at(1)) and night.start_over()
  expect night.board().traffic.open_tubes().is_empty()
}
