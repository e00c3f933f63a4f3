// Drawn nights of several crews, compared with a plain model of who went into a section after its
// sweep began. The model keeps nothing as it goes, and reads back through the log at each sweep.
import random
import ./board { Board }
import ./night { Night }
import ./record
import ./reports { Report }
import ./samples { at }
import ./sweep_checks
import ./tunnel { Place }
import ./ways

// An entry that stands, with the board as it was just before.
data Logged { report: Report, at: Moment, before: Board }

// The entry at which a sweep of the section by this crew would have begun.
fn sweep_start(log: [Logged], name: Str, section: Section) -> Int {
  last = log.size - 1
  match log[last].report {
    :count_in(crew, ..) | :sweep(crew, ..) if crew == name => last
    :position(crew, place, _) if crew == name and place != :within(section) => last
    :split(crew, party, ..) if party == name => sweep_start(log[..last], crew, section)
    :merge(crew, into) if into == name => {
      (a, b) = (sweep_start(log[..last], crew, section), sweep_start(log[..last], into, section))
      if log[last].before.roster.crew(into).place is :at(_) { max(a, b) } else { min(a, b) }
    }
    else => sweep_start(log[..last], name, section)
  }
}

// The entries of the positions that any of a crew's people logged. Those in `apart` were logged by
// one of two crews that have since merged in a section, without the other and after its sweep
// began.
data Positions { all: List<Int> = [], apart: List<Int> = [] }

fn positions(log: [Logged], name: Str, section: Section) -> Positions {
  (earlier, last) = (log[..log.size - 1], log.size - 1)
  match log[last].report {
    :count_in(crew, ..) if crew == name => Positions {}
    :position(crew, ..) if crew == name => {
      so_far = positions(earlier, name, section)
      Positions { ..so_far, all: so_far.all + [last] }
    }
    :split(crew, party, ..) if party == name => positions(earlier, crew, section)
    :merge(crew, into) if into == name => {
      (a, b) = (positions(earlier, crew, section), positions(earlier, into, section))
      var apart = a.apart + b.apart
      if log[last].before.roster.crew(into).place is :within(_) {
        (a_start, b_start) =
          (sweep_start(earlier, crew, section), sweep_start(earlier, into, section))
        apart += a.all.filter(it => not b.all.has(it) and it > b_start)
        apart += b.all.filter(it => not a.all.has(it) and it > a_start)
      }

      Positions { all: a.all + b.all, apart }
    }
    else => positions(earlier, name, section)
  }
}

fn latest_visitor(log: [Logged], name: Str, section: Section) -> Mark? {
  apart = positions(log, name, section).apart

  // A call sign that was in use before the sweeper took it was another crew's.
  var is_formed = true
  for i in reverse sweep_start(log, name, section) + 1..log.size {
    entry = log[i]
    if entry.report is :split(_, party, ..) | :count_in(party, ..) and party == name {
      is_formed = false
    }

    if entry.report is :close(tube) and section.tube == tube {
      return Mark { crew: "Traffic", at: entry.at }
    }

    :position(crew, to, route) = entry.report else continue
    used = entry.before.roster.crew(crew).sections_used(to, route, entry.at)
    is_own = crew == name and is_formed and not apart.has(i)
    if used.has(section) and not is_own { return Mark { crew, at: entry.at } }
  }

  none
}

// Crews keep near the west portal, so that they often meet.
const near: List<Place> = [
  :at(:west), :at(:west), :within(:n1), :within(:n1), :at(:north_1), :within(:n2), :within(:s1),
]

const names: List<Text> = ["Alpha", "Bravo", "Charlie"]

// The board may refuse it.
fn draw_report(board: Board, now: Moment, edit dice: random.Rng) -> Report {
  if board.traffic.runs_in(:north) and dice.below(8) == 0 { return :close(:north) }
  (name, other) = (names[dice.below(3)], names[dice.below(3)])
  crew = board.roster.crews.get(name) else return :count_in(name, 16, :on_foot, :west)
  to = near[dice.below(near.size)]
  match dice.below(16) {
    0 => :count_out(name)
    1..=2 => :split(name, other, max(crew.people / 2, 1), :on_foot)
    3..=6 => :merge(other, name)
    7 => :position(name, to, :unknown)
    8..=10 => {
      choices = sweep_checks.sweeps_from(crew.place)
      (section, finish) = choices[dice.below(choices.size)]
      :sweep(name, section, finish)
    }
    else => match ways.judge(board, crew, to, now) {
      :plain(way) => :position(name, to, :stated(way.points))
      :ambiguous(all) | :impossible(all) => :position(name, to, :stated(all[0].points))
    }
  }
}

// Few of the sweeps that could be reported ever are, so this tries them all after each entry.
fn expect_visitors(log: [Logged], board: Board) {
  for name, crew in board.roster.crews {
    for (section, _) in sweep_checks.sweeps_from(crew.place) {
      expect sweep_checks.last_visitor(board, crew, section) == latest_visitor(log, name, section)
    }
  }
}

test "a sweep is questioned and flagged just if another crew or traffic may have been in its section after it began" (
  seed: u64,
) {
  var dice = random.new(seed), night = Night(), log = List<Logged>(), minute = 0
  if each(false, true) {
    for report in samples.full_sweep() + [:hand_back(:north, "R. Keller")] {
      night.log(report, at(0))
    }
  }

  var expected = List<Mark?>.filled(night.entries.size, none)
  for _ in 0..40 {
    // Entries often share a time, and now and then the clock is set back.
    minute += if dice.below(20) == 0 { -9 } else { dice.below(3) }
    (before, now) = (night.board(), at(minute))
    report = draw_report(before, now, edit dice)
    night.log(report, now) catch _ { continue }
    if dice.below(12) == 0 {
      expect night.strike(night.entries.size - 1, now)
      expected.push(none)
      continue
    }

    log.push(Logged { report, at: now, before })
    expect_visitors(log, night.board())

    var visitor: Mark? = none
    if report is :sweep(name, section, finish) and night.board().sweeps.holds(section) {
      visitor = latest_visitor(log[..log.size - 1], name, section)
      crew = before.roster.crew(name)
      match sweep_checks.examine(before, name, crew, section, finish, now).verdict() {
        :doubtful(found) => expect found.visitor == visitor
        verdict => expect verdict is :plain and visitor is none
      }
    }

    expected.push(visitor)
  }

  expect record.outcomes(night).map(outcome => outcome.sweep?.visitor) == expected
}
