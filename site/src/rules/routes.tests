fn used(route: Route, from: Place, to: Place, reach: Int) -> List<Section> {
  Section.all.filter(section => route.may_use(section, from, to, reach))
}

test "a stated route uses the sections that it starts in, crosses and ends in" {
  route = Route.stated([:north_1, :north_2, :south_2])
  expect used(route, :within(:n1), :within(:s3), 0) == [:n1, :n2, :s3, :p2]
}

test "the pass road uses no section" {
  expect used(:stated([:west, :east]), :at(:west), :at(:east), 9000).is_empty()
  expect meters([:north_1, :west, :east]) == 7480
}

test "an unknown route spreads as the time allows" {
  (from, to) = (Place.at(:west), Place.at(:north_1))
  expect used(:unknown, from, to, 480) == [:n1, :n2, :s1, :p1]
  expect used(:unknown, from, to, 519) == [:n1, :n2, :s1, :p1]
  expect used(:unknown, from, to, 520) == [:n1, :n2, :s1, :s2, :p1]
  expect used(:unknown, from, to, 1480) == [:n1, :n2, :n3, :s1, :s2, :p1, :p2]
}

test "an unknown route that was too far for the time may have used anything" {
  expect used(:unknown, :at(:west), :at(:north_1), 479) == Section.all
}

test "a route has to join its two places without a gap" {
  expect connects(:within(:n1), [:north_1, :south_1], :within(:s2))
  expect connects(:within(:n1), [], :within(:n1))
  expect not connects(:within(:n1), [], :within(:n2))
  expect not connects(:at(:west), [:west, :north_2], :at(:north_2))
  expect not connects(:at(:west), [:north_1, :north_2], :at(:north_2))
  expect not connects(:at(:west), [:west, :north_1], :at(:north_2))
}

test "reach grows with the time, and survives a clock that's set back" {
  start = Moment.epoch() + 1h
  expect Pace.on_foot.reach(start, start + 4m) == 600
  expect Pace.by_vehicle.reach(start, start + 4m) == 3600
  expect Pace.on_foot.reach(start, start - 1h) == 120
}
