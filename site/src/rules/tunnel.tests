test "each tube's sections run from portal to portal without a gap" {
  for tube in Tube.all {
    var reached = Point.west, meters = 0
    for section in Section.all.filter(section => section.tube == tube) {
      expect section.start == reached
      expect section.end == :east or section.end.tube == tube
      reached = section.end
      meters += section.meters()
    }

    expect (reached, meters) == (Point.east, 2450)
  }
}

test "a passage joins the two tubes at one station, and is part of both" {
  for passage in Section.all.filter(section => section.is_passage()) {
    expect passage.start.tube == :north and passage.end.tube == :south
    expect passage.start.station == passage.end.station and passage.meters() == 40
    expect passage.is_part_of(:north) and passage.is_part_of(:south)
  }
}

expect distance(:north_1, :south_3) == 1060
expect distance(:east, :south_4) == 450
expect Place.within(:n2).distance_to(:north_3) == 520
expect not Place.within(:n2).is_part_of(:south)
