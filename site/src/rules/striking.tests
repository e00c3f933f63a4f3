// Striking out a crew's last entry from behind later ones.
import json
import random
import ./board { Board }
import ./night { Entry, Night }
import ./record { AlarmEnd }
import ./reports { Report }
import ./samples { at, full_sweep }
import ./sweep_checks
import ./tunnel { Section, Tube }

const start = full_sweep().size + 2

// Both tubes are clear, and Alpha and Bravo are at the west portal. These reports follow, from
// index `start`, a minute apart.
fn night_with(reports: [Report]) -> Night {
  var so_far = Night()
  for report in full_sweep() { so_far.log(report, at(-60)) }
  so_far.log(:count_in("Alpha", 4, :on_foot, :west), at(0))
  so_far.log(:count_in("Bravo", 2, :on_foot, :west), at(0))
  for i, report in reports { so_far.log(report, at(i + 1)) }
  so_far
}

fn enters(name: Str, section: Section) -> Report {
  :position(name, :within(section), :stated([:west]))
}

test "a crew's calls are struck out from the last back, and an earlier crew's never are" {
  var log = night_with([
    :count_out("Alpha"),
    :count_in("Alpha", 3, :on_foot, :west),
    :take_vehicle("Alpha"),
    enters("Bravo", :s1),
    enters("Alpha", :n1),
    :doors(:p4, true),
  ])

  for index in [start + 4, start + 2, start + 1] {
    expect log.last_call("Alpha") == index and log.strike_last_call("Alpha", at(9))
  }

  expect not log.strike_last_call("Alpha", at(9)) and not log.strike_last_call("Nobody", at(9))
  expect log.entries.count(it => it.struck_at == at(9)) == 3 and log.board().roster.on_site() == 2
}

test "a party that hasn't called has nothing to strike out, whoever had its call sign" {
  var log = night_with([:merge("Bravo", "Alpha"), :split("Alpha", "Bravo", 1, :on_foot)])
  expect log.last_call("Bravo") is none and not log.strike_last_call("Bravo", at(9))
  expect log.strike_last_call("Alpha", at(9)) and log.board().roster.crew("Alpha").people == 6
}

test "an entry stays if a later one depends on it" {
  // Each of these ends with Alpha's last call, and then the first entry that depends on it.
  cases: List<List<Report>> = [
    [:merge("Bravo", "Alpha")],
    [:split("Alpha", "Charlie", 1, :on_foot), enters("Charlie", :n1)],
    [enters("Bravo", :n1), enters("Alpha", :n1), :merge("Bravo", "Alpha")],
    [
      enters("Bravo", :n1), enters("Alpha", :n1), :set_down("Alpha", "Van"),
      :pick_up("Bravo", "Van"),
    ],
    [:position("Alpha", :within(:p1), :stated([:west, :north_1])), :doors(:p1, false)],
    [enters("Alpha", :n1), :sweep("Alpha", :n1, :west), :hand_back(:north, "R. Keller")],
  ]

  for reports in cases {
    var log = night_with(reports + [:remark("Later")])
    before = copy log
    index = log.last_call("Alpha") else panic("Alpha has called")
    expect log.first_dependent(index) == start + reports.size - 1
    expect not log.strike_last_call("Alpha", at(9)) and log == before
  }
}

test "a sweep that only the struck entry had spoiled now holds, and one that's too quick doesn't" {
  minute = each(2, 3)
  var log = night_with([enters("Alpha", :n1)])
  log.log(:sweep("Bravo", :n1, :north_1), at(minute))
  expect not log.board().sweeps.holds(:n1)
  expect log.strike_last_call("Alpha", at(9)) and log.board().sweeps.holds(:n1) == (minute == 3)
}

// When each of the tube's alarms in the record began, and how it ended.
fn alarms(log: Night, tube: Tube) -> List<(Moment, AlarmEnd?)> {
  var listed = List<(Moment, AlarmEnd?)>()
  for i, outcome in record.outcomes(log) {
    if outcome.raised.has(tube) {
      listed.push((outcome.entry.at, record.alarm_end(log, i, tube)))
    }
  }

  listed
}

test "an alarm passes to a later intruder, and stays in the record when that's struck out too" {
  var log =
    night_with([:hand_back(:north, "R. Keller"), enters("Alpha", :n1), enters("Bravo", :n1)])
  expect log.strike_last_call("Alpha", at(8))
  expect alarms(log, :north) == [(at(2), some(:struck_out(at(8)))), (at(3), none)]
  expect log.board().traffic.intrusions(:north).map(it => it.at) == [at(3)]

  expect if each(true, false) {
    log.strike_last_call("Bravo", at(9))
  } else {
    log.strike(start + 2, at(9))
  }

  expect alarms(log, :north)
    == [(at(2), some(:struck_out(at(8)))), (at(3), some(:struck_out(at(9))))]
}

test "an alarm ends at the closing or the strike, whichever came first, whatever the clock says" {
  intrusion: List<Report> = [:hand_back(:north, "R. Keller"), enters("Alpha", :n1)]
  var closed_first = night_with(intrusion + [:close(:north)])
  expect closed_first.strike_last_call("Alpha", at(each(0, 3, 9)))
  expect alarms(closed_first, :north) == [(at(2), some(:closed(at(3))))]

  var struck_first = night_with(intrusion)
  expect struck_first.strike_last_call("Alpha", at(3))
  struck_first.log(:close(:north), at(each(0, 3, 9)))
  expect alarms(struck_first, :north) == [(at(2), some(:struck_out(at(3))))]
}

// Call signs are few and the crews keep to the west end, so that entries often depend on others.
fn any_report(edit dice: random.Rng) -> Report {
  names = ["Alpha", "Bravo", "Charlie"]
  (name, other) = (names[dice.below(3)], names[dice.below(3)])
  section = [Section.n1, :s1, :p1][dice.below(3)]
  tube = Tube.all[dice.below(2)]
  match dice.below(14) {
    0 => :count_in(name, 3, :on_foot, :west)
    1 => :count_out(name)
    2 => :split(name, other, 1, :on_foot)
    3 => :merge(name, other)
    4 => :take_vehicle(name)
    5 => enters(name, section)
    6 => :position(name, :within(section), :unknown)
    7 => :position(name, :at(:west), :stated([:west]))
    8 => :sweep(name, section, section.start)
    9 => :set_down(name, "Ladder")
    10 => :pick_up(name, "Ladder")
    11 => :doors(:p1, false)
    12 => :hand_back(tube, "R. Keller")
    else => :close(tube)
  }
}

// A plain model, which knows each crew by its number and not by its call sign.
fn own_calls(entries: [Entry], name: Str) -> List<Size> {
  var so_far = Board(), callers = List<(Size, Int)>()
  for i, entry in entries {
    if entry.struck_at is not none { continue }
    so_far.apply(entry.report, entry.at)
    if so_far.roster.crews.get(entry.report.caller() else continue) is some(crew) {
      callers.push((i, crew.number))
    }
  }

  number = so_far.roster.crews.get(name)?.number
  callers.filter(it => it.1 == number).map(it => it.0)
}

// The board that comes of logging all that stands but this entry, with the answers that were given,
// if that can be done.
fn logged_without(entries: [Entry], index: Size) -> Board? {
  var fresh = Board()
  for i, entry in entries {
    if i == index or entry.struck_at is not none { continue }
    fresh.apply(entry.report, entry.at, is_unconfirmed: entry.is_unconfirmed) catch _ {
      return none
    }
  }

  fresh
}

test "a strike leaves the board of a night in which that entry was never logged" (seed: u64) {
  var dice = random.new(seed), log = night_with([])
  if dice.below(2) == 0 { log.log(:hand_back(:north, "R. Keller"), at(0)) }
  for minute in 1..60 {
    if dice.below(8) > 0 {
      log.log(any_report(edit dice), at(minute)) catch _ { continue }
      continue
    }

    name = ["Alpha", "Bravo", "Charlie"][dice.below(3)]
    before = copy log
    last = own_calls(before.entries, name).last()
    expect log.last_call(name) == last
    is_struck = log.strike_last_call(name, at(minute))
    index = last else continue
    wanted = logged_without(before.entries, index)
    expect is_struck == (wanted is not none)
    expect log.board() == (wanted else before.board())
    expect json.decode<Night>(json.encode(log)).board() == log.board()

    // The record loses no alarm, and has one standing just if the board does.
    for tube in Tube.all {
      listed = alarms(log, tube)
      expect alarms(before, tube).all(
        it => listed.has(it) or (it.1 is none and listed.has((it.0, some(:struck_out(at(minute))))))
      )
      expect listed.count(it => it.1 is none)
        == if log.board().traffic.has_alarm(tube) { 1 } else { 0 }
    }

    for i, entry in log.entries {
      if is_struck and i == index {
        was = before.entries[i]
        expect (entry.at, entry.report, entry.struck_at) == (was.at, was.report, some(at(minute)))
      } else {
        expect entry == before.entries[i]
      }
    }
  }
}

// What the controller is asked before a sweep is logged.
type Asked = nothing | to_confirm | about_occupants

fn asked_of(board: Board, report: Report, now: Moment) -> Asked {
  :sweep(name, section, finish) = report else return :nothing
  if not sweep_checks.occupants_of(board, section, name).is_empty() { return :about_occupants }
  crew = board.roster.crew(name)
  is_plain = sweep_checks.last_visitor(board, crew, section) is none
    and sweep_checks.find_rush(crew, section, finish, now) is none
    and board.tubes_intruded(report, now).is_empty()
  if is_plain { :nothing } else { :to_confirm }
}

// A plain model. It goes through what stands as if every sweep were confirmed, and then leaves out
// each section whose latest sweep would now need a confirmation that it was never given.
fn earned(entries: [Entry], confirmed: Set<Size>) -> List<Section> {
  var trusting = Board(), is_earned = Map<Section, Bool>()
  for i, entry in entries {
    if entry.struck_at is not none { continue }
    if entry.report is :sweep(_, section, _) {
      is_earned[section] =
        i < start or confirmed.has(i) or asked_of(trusting, entry.report, entry.at) == :nothing
    }

    trusting.apply(entry.report, entry.at)
  }

  Section.all.filter(section => trusting.sweeps.holds(section) and is_earned[section])
}

// Crews mostly go in and out of N1 and P1, and sweep them, so they're often in each other's way.
fn crowded_report(board: Board, edit dice: random.Rng) -> Report {
  name = ["Alpha", "Bravo", "Charlie"][dice.below(3)]
  crew = board.roster.crews.get(name) else return :count_in(name, 3, :on_foot, :west)
  choices = sweep_checks.sweeps_from(crew.place).filter(((section, _)) => section is :n1 | :p1)
  if choices.is_empty() or dice.below(5) == 0 { return any_report(edit dice) }
  (section, finish) = choices[dice.below(choices.size)]
  if dice.below(2) == 0 { return :sweep(name, section, finish) }
  match crew.place {
    :at(point) => :position(name, :within(section), :stated([point]))
    :within(_) => :position(name, :at(finish), :stated([finish]))
  }
}

test "whatever is struck out, a sweep holds just if it was confirmed or there's nothing to ask" (
  seed: u64,
) {
  var dice = random.new(seed), log = night_with([]), confirmed = Set<Size>(), minute = 0
  if dice.below(3) == 0 { log.log(:hand_back(:north, "R. Keller"), at(0)) }
  for _ in 0..40 {
    minute += dice.below(4)
    (before, now) = (log.board(), at(minute))
    if dice.below(3) > 0 {
      report = crowded_report(before, edit dice)
      log.log(report, now) catch _ { continue }
      if asked_of(before, report, now) == :to_confirm { confirmed.add(log.entries.size - 1) }
      continue
    }

    if not log.strike_last_call(["Alpha", "Bravo", "Charlie"][dice.below(3)], now) { continue }
    after = json.decode<Night>(json.encode(log)).board()
    expect Section.all.filter(it => after.sweeps.holds(it)) == earned(log.entries, confirmed)
    expect log.upgraded() == log
  }
}

// The night as an older page saved it.
fn unmarked(log: Night) -> Night {
  json.decode<Night>(json.encode(log).replace(`,"is_unconfirmed":true`, ""))
}

test "an older page's night keeps its board, and its sweeps that are still occupied keep their answers" (
  seed: u64,
) {
  var dice = random.new(seed), log = night_with([])
  for minute in 0..40 {
    if dice.below(4) == 0 {
      _ = log.strike_last_call(["Alpha", "Bravo", "Charlie"][dice.below(3)], at(minute))
    } else {
      log.log(crowded_report(log.board(), edit dice), at(minute)) catch _ { continue }
    }
  }

  saved = unmarked(log)
  opened = saved.upgraded() else panic("an older page's night opens")
  expect opened.board() == saved.board() and unmarked(opened) == saved
  for i, outcome in record.outcomes(saved) {
    is_occupied = outcome.not_cleared is some((_, :occupied))
    if outcome.not_cleared is not some((_, :in_traffic)) {
      expect opened.entries[i].is_unconfirmed == (is_occupied and log.entries[i].is_unconfirmed)
    }
  }
}
