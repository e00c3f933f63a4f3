import ./crews { CrewRefusal }
import ./samples { at, canceled, full_sweep }

fn swept_night() -> Night {
  var night = Night()
  for report in full_sweep() { night.log(report, at(0)) }
  night.log(:count_in("Alpha", 4, :on_foot, :west), at(1))
  night
}

fn last_outcome(night: Night) -> record.Outcome {
  record.outcomes(night).last() else panic("an empty log")
}

test "striking out a position brings back the sweeps that it canceled, and keeps the entry" {
  var night = swept_night()
  night.log(:position("Alpha", :at(:south_1), :stated([:west, :north_1, :south_1])), at(9))
  outcome = last_outcome(night)
  expect outcome.canceled == [:n1, :p1] and outcome.left_open == [:p1]
  expect outcome.no_longer_clear == [:north, :south] and outcome.people_inside == 4

  last = night.entries.size - 1
  expect not night.strike(last - 1, at(10))
  expect night.strike(last, at(10))
  expect not night.strike(last, at(11))
  expect canceled(night.board()).is_empty() and night.entries[last].struck_at == at(10)
  expect last_outcome(night).canceled.is_empty()
}

test "a refused report isn't logged" {
  var night = Night()
  expect night.log(:count_out("Nobody"), at(0)) fails CrewRefusal.no_such_crew
  expect night.entries.is_empty()
}

test "a saved night reads back, and one that has lost an entry doesn't replay" {
  var night = swept_night()
  expect json.try_decode<Night>(json.encode(night)) == night
  night.entries.remove(0)
  expect night.replay() is none
}

test "a night that was saved before tubes could be open has both closed" {
  saved = `{"entries":[{"at":"2027-03-01T09:00:00Z","report":{"doors":["p1",true]}}],"controller":"","supervisor":"R. Keller"}`
  board = json.decode<Night>(saved).board()
  expect board.is_open(:p1) and board.traffic.open_tubes().is_empty()
}

test "every kind of report reads back as it was saved, struck out or not" (
  reports: List<(Report, u32, Bool)>,
  raised: List<Tube>,
  controller: Text,
  supervisor: Text,
) {
  entries = reports.map(((report, ms, is_struck)) => {
    heard_at = at(0) + 1ms * Int(ms)
    mark = Mark { crew: controller, at: heard_at }
    sweep = Sweep { section: :p1, mark, is_too_quick: is_struck, visitor: mark }
    rested_on: List<Sweep> = if report is :hand_back(..) {
      [sweep, Sweep { ..sweep, visitor: none }]
    } else {
      []
    }

    Entry {
      at: heard_at,
      report,
      struck_at: if is_struck { heard_at + 1s } else { none },
      is_unconfirmed: report is :sweep(..) and ms % 2 == 0,
      rested_on,
      raised,
      followed_by: if is_struck { reports.size } else { 0 },
    }
  })

  night = Night { entries, controller, supervisor }
  expect json.try_decode<Night>(json.encode(night)) == night
}
