// Crews really move about, as fast as they can, and only sometimes give their position. Nothing
// here uses the board's idea of a route or a reach, so it's an independent account of where people
// have been.
import random
import ./board { Board }
import ./samples { at }
import ./tunnel { Place, Point, Section, Tube }
import ./crews
import ./routes

data Party {
  name: Text,
  people: Int,
  has_vehicle: Bool,
  // A party that's inside a section has only just stepped in, from `point`.
  point: Point = :west,
  inside: Section? = none,
  // Where any of its people have been since they last gave a position.
  trodden: List<Section> = [],
}

fn Party.place(self) -> Place {
  @inside.map(section => Place.within(section)) else :at(@point)
}

// Steps into a section, or leaves it by either end. Returns the time that this took.
fn Party.move(edit self, edit dice: random.Rng) -> Duration {
  if @inside.take() is some(section) {
    if dice.below(4) == 0 { return 0s }
    @point = section.other_end(@point)
    return 1ms * (1000 * section.meters()).ceil_div(if @has_vehicle { 12 } else { 2 })
  }

  exits = Section.all.filter(section => section.ends_at(@point))
  entered = exits[dice.below(exits.size)]
  @inside = entered
  @trodden.push(entered)
  0s
}

// Whatever the party's people did, the board has to believe it and cancel it. All that can be swept
// is swept first, so that no earlier report covers for this one.
fn Party.call_in(edit self, edit board: Board, now: Moment) {
  for report in samples.full_sweep() { board.apply(report, now) }
  expect not board.roster.crew(@name).is_out_of_reach(@place(), now)
  board.apply(:position(@name, @place(), :unknown), now)
  expect @trodden.filter(section => board.sweeps.holds(section)) == []
  @trodden = if @inside is some(section) { [section] } else { [] }
}

test "an unknown route cancels all that its people trod, however they split, merged and drove" (
  seed: u64,
) {
  var dice = random.new(seed), board = Board(), now = at(0)
  var parties: List<Party> = [Party { name: "Alpha", people: 64, has_vehicle: dice.below(2) == 0 }]
  board.apply(
    :count_in("Alpha", 64, if parties[0].has_vehicle { :by_vehicle } else { :on_foot }, :west),
    now,
  )

  // The last party in the list is the one that acts.
  for turn in 0..40 {
    var party = parties.pop() else panic("the last party never leaves")
    match dice.below(8) {
      0 => party.call_in(edit board, now)
      1 if party.people > 1 => {
        has_vehicle = dice.below(3) == 0
        leaving = Party { ..party, name: "Party {turn}", people: party.people / 2, has_vehicle }
        people = crews.HeadCount.of(leaving.people) else panic("at most 64 were counted in")
        board.apply(
          :split(
            party.name,
            leaving.name,
            people,
            if has_vehicle { :by_vehicle } else { :on_foot },
          ),
          now,
        )
        party.people -= people
        parties.push(party)
        party = leaving
      }
      2 => {
        recorded = board.roster.crew(party.name).place
        found = parties.find_where(it => {
          (it.point, it.inside) == (party.point, party.inside)
            and board.roster.crews[it.name].place == recorded
        })

        if found is some(index) {
          other = parties.remove(index)
          board.apply(:merge(other.name, party.name), now)
          party.people += other.people
          party.has_vehicle = party.has_vehicle or other.has_vehicle
          party.trodden += other.trodden
        }
      }
      3 if dice.below(4) == 0 => {
        board.apply(:take_vehicle(party.name), now)
        party.has_vehicle = true
      }
      else => now += party.move(edit dice)
    }

    parties.insert(if dice.below(6) == 0 { 0 } else { parties.size }, party)
    expect board.roster.on_site() == 64
      and parties.all(it => board.roster.crews[it.name].people == it.people)
  }

  for edit party in parties { party.call_in(edit board, now) }
}

test "wherever people really trod in an open tube, its alarm stands until it's closed" (
  seed: u64,
  tube: Tube,
) {
  var dice = random.new(seed), board = samples.swept_board(), now = at(0), has_intruded = false
  var party = Party { name: "Alpha", people: 4, has_vehicle: false }
  board.apply(:hand_back(tube, "R. Keller"), now)

  // They begin well into the other tube, or the first unknown route would always raise the alarm.
  first: Section = if tube == :north { :s1 } else { :n1 }
  party.point = first.end
  board.apply(:sweep("Alpha", first, first.end), now)
  var walk: List<Point> = [party.point]
  for _ in 0..12 {
    now += party.move(edit dice)
    if walk.last() != party.point { walk.push(party.point) }
    if party.inside is not none or dice.below(2) == 0 { continue }

    // A stated route can't tell of a section that was only looked into.
    is_told = party.trodden.all(section => routes.crosses(walk, section))
    board.apply(
      :position("Alpha", party.place(), if is_told { :stated(walk) } else { :unknown }),
      now,
    )
    has_intruded = has_intruded or party.trodden.any(section => section.is_part_of(tube))
    if has_intruded { expect board.traffic.has_alarm(tube) }
    (walk, party.trodden) = ([party.point], [])
  }

  board.apply(:close(tube), now)
  expect not board.traffic.has_any_alarm()
}
