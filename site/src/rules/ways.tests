import random
import ./night { Night }
import ./record
import ./samples { at, walkers }
import ./sweep_checks { find_rush, sweeps_from }

fn summary(verdict: Verdict) -> (Text, List<Int>) {
  match verdict {
    :plain(way) => ("plain", [way.meters])
    :ambiguous(ways) => ("ambiguous", ways.map(way => way.meters))
    :impossible(ways) => ("impossible", ways.map(way => way.meters))
  }
}

test "a report goes from impossible to plain to ambiguous as time passes" {
  crew = walkers(:at(:west))
  expect summary(judge(Board(), crew, :at(:north_1), at(3) - 1s)) == ("impossible", [480])
  expect summary(judge(Board(), crew, :at(:north_1), at(3))) == ("plain", [480])
  expect summary(judge(Board(), crew, :at(:north_1), at(36))) == ("ambiguous", [480, 4420])
}

test "shut doors make a jump impossible, and stay on offer beside a possible detour" {
  crew = walkers(:at(:north_1))
  expect summary(judge(Board(), crew, :at(:south_1), at(1))) == ("impossible", [40, 960])
  expect summary(judge(Board(), crew, :at(:south_1), at(9))) == ("ambiguous", [40, 960])
}

test "doors may have been used if they were open at any time since the last position" {
  (shut_at, expected) = each((-1, "impossible"), (1, "plain"))
  var board = Board()
  board.apply(:doors(:p1, true), at(-5))
  board.apply(:doors(:p1, false), at(shut_at))
  expect summary(judge(board, walkers(:at(:north_1)), :at(:south_1), at(2))).0 == expected
}

test "from portal to portal there are both tubes and the pass road" {
  verdict = judge(Board(), walkers(:at(:west)), :at(:east), at(30))
  expect summary(verdict) == ("ambiguous", [2450, 2450, 7000])
}

test "any two places are joined, and only by ways that the board accepts" {
  for from in tunnel.places {
    for to in tunnel.places {
      found = paths(from, to)
      expect not found.is_empty() and found.all(points => routes.connects(from, points, to))
    }
  }
}

// A crew picks a tube for each of the five stretches, or else takes the pass road.
expect paths(:at(:west), :at(:east)).size == 2 * 2 * 2 * 2 * 2 + 1

// A plain model of the ways. A walk lists each place on it, sections as well as points, so it
// doubles back just when it comes to a place twice.
fn walks(so_far: [Place], to: Place) -> List<List<Place>> {
  here = so_far[so_far.size - 1]
  if here == to { return [so_far] }
  onward = tunnel.places.filter(next => are_adjacent(here, next) and not so_far.has(next))
  onward.flat_map(next => walks(so_far + [next], to))
}

fn are_adjacent(a: Place, b: Place) -> Bool {
  match (a, b) {
    (:at(point), :within(section)) | (:within(section), :at(point)) => section.ends_at(point)
    else => a.is_outside() and b.is_outside()
  }
}

fn points_on(walk: [Place]) -> List<Point> {
  walk.filter_map(place => if place is :at(point) { point } else { none })
}

// The sections that a walk starts and ends in count as nothing.
fn length_of(walk: [Place]) -> Int {
  var total = 0
  for i in 1..walk.size {
    if walk[i] is :within(section) and i < walk.size - 1 { total += section.meters() }
    if walk[i - 1].is_outside() and walk[i].is_outside() { total += 7000 }
  }

  total
}

test "every way that doesn't double back is found, once, and no other" {
  for from in tunnel.places {
    for to in tunnel.places.filter(place => place != from) {
      (found, expected) = (paths(from, to), walks([from], to).map(walk => points_on(walk)))
      expect found.size == expected.size and expected.all(points => found.has(points))
    }
  }
}

type Passage = Section where it.is_passage()
type Minutes = Int where 0 <= it <= 90

test "a crew that had two possible ways is asked, and offered them all" (
  from: Place,
  open: List<Passage>,
  minutes: Minutes,
) {
  var board = Board()
  for passage in Set.of(open) { board.apply(:doors(passage, true), at(0)) }

  for to in tunnel.places.filter(place => place != from) {
    possible = walks([from], to).filter(walk => {
      length_of(walk) <= 120 * (minutes + 1)
        and not walk.any(place => place is :within(it) and it.is_passage() and not open.has(it))
    })

    match judge(board, walkers(from), to, at(minutes)) {
      :plain(way) => expect possible.map(walk => points_on(walk)) == [way.points]
      :impossible(_) => expect possible.is_empty()
      :ambiguous(offered) => {
        taken = offered.filter(way => way.is_possible()).map(way => way.points)
        expect taken.size == possible.size and possible.all(walk => taken.has(points_on(walk)))

        // A crew with just one possible way is asked only if that's a detour.
        shortest = walks([from], to).map(walk => length_of(walk)).min()
        expect possible.size >= 2 or (possible is [only] and length_of(only) != shortest)
      }
    }
  }
}

// Every place that a crew has been since one of its calls.
data Trail { minute: Int, places: List<Place> }

// A plain model of a crew's speed. It has a trail from each of its calls, back to its last position
// at a portal or junction, and has none if it came into its section by an unknown route.
data Traveler {
  name: Text = "Alpha",
  place: Place = :at(:west),
  speed: Int = 2,
  // The last call of each crew that has merged into it since, and its own.
  called_minutes: List<Int> = [0],
  trails: List<Trail> = [Trail { minute: 0, places: [:at(:west)] }],
  // When its people got out of a vehicle, if they ever did.
  rode_until_minute: Int? = none,
}

fn covers(speed: Int, from_minute: Int, until_minute: Int) -> Int {
  speed * 60 * (until_minute - from_minute + 1)
}

// It adds up minute by minute, starting with the minute's grace.
fn Traveler.covers(self, from_minute: Int, until_minute: Int) -> Int {
  var total = 0
  for minute in from_minute..=until_minute {
    total += 60 * (if @rode_until_minute is some(last) and minute <= last { 12 } else { @speed })
  }

  total
}

// A section counts in full unless the trail leaves it by the end that it came in by.
fn trail_length(trail: [Place]) -> Int {
  var total = length_of(trail)
  for i in 2..trail.size {
    if trail[i - 1] is :within(section) and trail[i - 2] == trail[i] { total -= section.meters() }
  }

  total
}

fn Traveler.is_too_far(self, walk: [Place], minute: Int) -> Bool {
  if walk.size == 1 { return false }
  @called_minutes.any(it => length_of(walk) > @covers(it, minute))
    or @trails.any(it => trail_length(it.places + walk[1..]) > @covers(it.minute, minute))
}

// A sweeper goes to the end where its sweep starts, and then through the section to the other.
fn with_sweep(trail: [Place], section: Section, finish: Point) -> List<Place> {
  start = Place.at(section.other_end(finish))
  (if trail.last() == start { trail } else { trail + [start] }) + [:within(section), :at(finish)]
}

fn Traveler.sweeps_too_quickly(self, section: Section, finish: Point, minute: Int) -> Bool {
  // The sweep may have begun before a call from inside its section.
  @trails.filter(it => it.places != [:within(section)]).any(it => {
    section.meters() > covers(2, it.minute, minute)
      or trail_length(with_sweep(it.places, section, finish)) > @covers(it.minute, minute)
  })
}

fn Traveler.follow(edit self, walk: [Place], minute: Int) {
  @place = walk[walk.size - 1]
  @called_minutes = [minute]
  for edit trail in @trails { trail.places.extend(walk[1..]) }
  if @place is :at(_) { @trails.clear() } else if @trails.is_empty() { return }
  @trails.push(Trail { minute, places: [@place] })
}

fn Traveler.join(edit self, other: Traveler) {
  @called_minutes += other.called_minutes
  @trails += other.trails
  if @trails.is_empty() { return }
  @trails += @called_minutes.map(minute => Trail { minute, places: [@place] })
}

// The walk goes on until it's this many places on, or has nowhere new to go.
fn wander(from: Place, hops: Int, edit dice: random.Rng) -> List<Place> {
  var walk: List<Place> = [from]
  for _ in 0..hops {
    onward = tunnel.places.filter(it => are_adjacent(walk[walk.size - 1], it) and not walk.has(it))
    if onward.is_empty() { break }
    walk.push(onward[dice.below(onward.size)])
  }

  walk
}

test "a report is questioned and flagged just when the crew can't have been so quick" (seed: u64) {
  var dice = random.new(seed), model = Traveler {}, minute = 0
  var night = Night(), flags = List<Bool>()
  for report in samples.full_sweep() { night.log(report, at(-60)) }
  for passage in [Section.p1, :p2, :p3, :p4] { night.log(:doors(passage, true), at(0)) }
  night.log(:count_in("Alpha", 80, :on_foot, :west), at(0))

  for turn in 0..16 {
    minute += if dice.below(8) == 0 { 20 } else { dice.below(6) }
    (board, now) = (night.board(), at(minute))
    crew = board.roster.crew(model.name)
    walk = wander(crew.place, [0, 1, 2, 2, 2, 3, 4][dice.below(7)], edit dice)
    to = walk[walk.size - 1]
    possible = walks([crew.place], to).count(it => not model.is_too_far(it, minute))
    match judge(board, crew, to, now) {
      :impossible(_) => expect possible == 0
      :plain(_) => expect possible == 1
      :ambiguous(offered) => expect possible == offered.count(way => way.is_possible())
    }

    var is_too_quick = false
    match dice.below(24) {
      0 => {
        night.log(:take_vehicle(model.name), now)
        model.speed = 12
      }
      1 | 2 if crew.people > 1 => {
        night.log(:split(model.name, "Party {turn}", crew.people / 2, :on_foot), now)
        if dice.below(2) == 0 {
          if model.speed == 12 { model.rode_until_minute = minute }
          model = Traveler { ..model, name: "Party {turn}", speed: 2 }
        }
      }
      3 if crew.people > 1 => {
        night.log(:split(model.name, "Party {turn}", 1, :on_foot), now)
        night.log(:merge("Party {turn}", model.name), now)
      }
      // It merges with a crew that has come to the same place, often only just, by any route.
      11..=14 => {
        arrived = minute - [0, 0, 2, 15][dice.below(4)]
        set_out = arrived - dice.below(12)
        var newcomer = Traveler {
          name: "Newcomer {turn}",
          called_minutes: [set_out],
          trails: [Trail { minute: set_out, places: [:at(:west)] }],
        }

        night.log(:count_in(newcomer.name, 1, :on_foot, :west), at(set_out))
        flags.grow_by(night.entries.size - flags.size, false)
        ways_in = walks([:at(:west)], crew.place).sorted_by(it => length_of(it))
        way_in = ways_in[dice.below(min(ways_in.size, 3))]
        if dice.below(3) == 0 {
          night.log(:position(newcomer.name, crew.place, :unknown), at(arrived))
          flags.push(newcomer.is_too_far(ways_in[0], arrived))
          newcomer.trails.clear()
        } else {
          night.log(:position(newcomer.name, crew.place, :stated(points_on(way_in))), at(arrived))
          flags.push(newcomer.is_too_far(way_in, arrived))
        }

        newcomer.follow(way_in, arrived)
        (joining, host) = if turn % 2 == 0 {
          (newcomer.name, model.name)
        } else {
          (model.name, newcomer.name)
        }

        night.log(:merge(joining, host), now)
        model.name = host
        model.join(newcomer)
      }
      4..=6 => {
        night.log(:position(model.name, to, :unknown), now)
        reach = model.covers(model.called_minutes.min() else panic("it has called"), minute)
        is_too_quick = possible == 0
        spared = Section.all.filter(it => {
          board.sweeps.holds(it) and not Route.unknown.may_use(it, crew.place, to, reach)
        })

        after = night.board()
        expect Section.all.filter(it => after.sweeps.holds(it))
          == if is_too_quick { [] } else { spared }
        if to != crew.place { model.trails.clear() }
        model.follow(walk, minute)
      }
      7..=10 => {
        choices = sweeps_from(crew.place)
        (section, finish) = choices[dice.below(choices.size)]
        is_too_quick = model.sweeps_too_quickly(section, finish, minute)
        expect (find_rush(crew, section, finish, now) is not none) == is_too_quick
        night.log(:sweep(model.name, section, finish), now)
        model.follow([crew.place, :at(finish)], minute)
      }
      else => {
        night.log(:position(model.name, to, :stated(points_on(walk))), now)
        is_too_quick = model.is_too_far(walk, minute)
        model.follow(walk, minute)
      }
    }

    flags.grow_by(night.entries.size - 1 - flags.size, false)
    flags.push(is_too_quick)
  }

  // The sweeps that set the scene were all logged at once, so they're flagged too.
  setup = samples.full_sweep().size
  flagged = record.outcomes(night).map(it => it.is_move_too_quick or it.sweep?.is_too_quick == true)
  expect flagged[setup..] == flags[setup..]
}
