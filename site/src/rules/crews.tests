import ./samples { at }

fn with_alpha() -> Roster {
  var roster = Roster()
  roster.count_in("Alpha", 5, :on_foot, :west, at(0))
  roster
}

fn sizes(roster: Roster) -> List<Text> {
  roster.in_order().map(((name, crew)) => "{name} {crew.people}")
}

test "a party that splits off and goes home leaves the rest on the count" {
  var roster = with_alpha()
  roster.split("Alpha", "Bravo", 2, :by_vehicle, at(0))
  expect sizes(roster) == ["Alpha 3", "Bravo 2"]
  roster.count_out("Bravo")
  expect (roster.counted_in, roster.counted_out, roster.on_site()) == (5, 2, 3)
}

test "a merged crew has everyone, the faster pace and the older position" {
  var roster = with_alpha()
  roster.count_in("Bravo", 2, :by_vehicle, :west, at(1))
  roster.place("Alpha", :at(:west), at(9))
  roster.merge("Bravo", "Alpha")
  expect sizes(roster) == ["Alpha 7"]
  expect (roster.crew("Alpha").pace, roster.crew("Alpha").placed_at) == (Pace.by_vehicle, at(1))
}

test "a party on foot has a vehicle's reach up to its split, and keeps it when it joins others" {
  var roster = with_alpha()
  roster.count_in("Van", 3, :by_vehicle, :west, at(0))
  roster.split("Van", "Bravo", 2, :on_foot, at(4))
  roster.split("Bravo", "Charlie", 1, :on_foot, at(6))
  roster.merge("Charlie", "Alpha")
  for name in ["Bravo", "Alpha"] {
    expect roster.crew(name).reach(at(0), at(10)) == 5 * 720 + 6 * 120
    expect roster.crew(name).reach(at(5), at(10)) == 6 * 120
  }
}

test "crews keep their order when one leaves" {
  var roster = with_alpha()
  roster.count_in("Bravo", 2, :on_foot, :east, at(0))
  roster.count_in("Charlie", 1, :on_foot, :east, at(0))
  roster.count_out("Alpha")
  expect sizes(roster) == ["Bravo 2", "Charlie 1"]
}

test "nobody can be lost or counted twice" {
  var roster = with_alpha()
  roster.count_in("Bravo", 2, :on_foot, :east, at(0))
  expect roster.count_in("Alpha", 1, :on_foot, :west, at(0)) fails CrewRefusal.call_sign_taken
  expect roster.count_in("Echo", 1, :on_foot, :north_1, at(0)) fails CrewRefusal.not_at_portal
  expect roster.split("Alpha", "Bravo", 1, :on_foot, at(0)) fails CrewRefusal.call_sign_taken
  expect roster.split("Alpha", "Echo", 5, :on_foot, at(0)) fails CrewRefusal.nobody_left
  expect roster.merge("Alpha", "Alpha") fails CrewRefusal.not_together
  expect roster.merge("Alpha", "Bravo") fails CrewRefusal.not_together
  roster.place("Alpha", :within(:n1), at(1))
  expect roster.count_out("Alpha") fails CrewRefusal.not_at_portal
  expect sizes(roster) == ["Alpha 5", "Bravo 2"]
}
