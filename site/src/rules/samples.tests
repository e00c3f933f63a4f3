// Shorthand for the tests of the rules.
import ./board { Board }
import ./crews { Crew }
import ./reports { Report }
import ./tunnel { Place, Section }

pub fn at(minute: Int) -> Moment { Moment.epoch() + 1m * minute }

pub fn canceled(board: Board) -> List<Section> {
  Section.all.filter(section => not board.sweeps.holds(section))
}

// The reports of a crew that sweeps everything, shuts every door and goes home.
pub fn full_sweep() -> List<Report> {
  var reports: List<Report> = [:count_in("Sweeper", 2, :on_foot, :west)]
  for section in [Section.n1, :n2, :n3, :n4, :n5] {
    reports.push(:sweep("Sweeper", section, section.end))
    passage = Section.all.first_where(it => it.is_passage() and it.start == section.end) else break
    reports.push(:sweep("Sweeper", passage, passage.end))
    reports.push(:sweep("Sweeper", passage, passage.start))
    reports.push(:doors(passage, false))
  }

  for section in [Section.s5, :s4, :s3, :s2, :s1] {
    reports.push(:sweep("Sweeper", section, section.start))
  }

  reports.push(:count_out("Sweeper"))
  reports
}

// Every sweep holds, and Alpha's four people have just been counted in at the west portal.
pub fn swept_board() -> Board {
  var board = Board()
  for report in full_sweep() { board.apply(report, at(-60)) }
  board.apply(:count_in("Alpha", 4, :on_foot, :west), at(0))
  board
}

pub fn walkers(place: Place) -> Crew {
  Crew { people: 2, place, pace: :on_foot, placed_at: at(0), timed_from: at(0), number: 0 }
}
