import ./rules/board { Board }
import ./rules/samples { at }
import ./rules/tunnel
import ./rules/ways

test "a struck position tells its route as it did, from the first point that the crew passed" (
  from: Place,
  to: Place,
) {
  var start = Night()
  start.log(:count_in("Alpha", 2, :by_vehicle, :west), at(0))
  start.log(:position("Alpha", from, :unknown), at(0))

  // With every door open and a day to spare, every way is offered.
  var open = Board()
  for passage in [tunnel.Section.p1, :p2, :p3, :p4] { open.apply(:doors(passage, true), at(0)) }
  offered = match ways.judge(open, start.board().roster.crew("Alpha"), to, at(1440)) {
    :plain(way) => [way]
    :ambiguous(all) | :impossible(all) => all
  }

  for way in offered {
    var night = copy start
    night.log(:position("Alpha", to, :stated(way.points)), at(1440))
    standing = report(record.outcomes(night)[2])
    expect night.strike(2, at(1440))
    expect report(record.outcomes(night)[2]) == match from {
      :within(first) => standing.replace("by {first.label} → ", "by ")
      :at(_) => standing
    }
  }
}
