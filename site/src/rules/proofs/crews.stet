// Why it's enough to try the shortest way from each exit of a crew's place, and why a split or a
// merger gains no time.
part of crews

proof fn the_shortest_ways_decide(crew: Crew, to: Place, now: Moment) {
  spec is_each_too_far = every exit: Point {
    if crew.place.touches(exit) { crew.is_too_far_beyond(exit, to.distance_to(exit), now) }
  }

  claim crew.is_every_way_too_far(to, now) == (to != crew.place and is_each_too_far)

  if to == crew.place {
    // "Still there" is a way, and is never too far.
    prove routes.leads(crew.place, [], to) and not crew.is_too_far([], now)
  } else if is_each_too_far {
    prove every walk: List<Point> {
      if routes.leads(crew.place, walk, to) { crew.is_too_far(walk, now) }
    } by {
      routes.no_walk_beats_the_distance(walk, 0)
    }
  } else {
    prove every exit: Point {
      if crew.place.touches(exit) and crew.is_every_way_too_far(to, now) {
        crew.is_too_far_beyond(exit, to.distance_to(exit), now)
      }
    } by {
      routes.has_shortest_walk(crew.place, exit, to)
    }
  }
}

proof fn keeping_every_call_gains_no_time(crew: Crew, earlier: Crew) {
  require crew.place == earlier.place and crew.timed_from >= earlier.timed_from
  require every journey in earlier.journeys { journey.is_covered_by(crew.journeys) }
  claim crew.gains_no_time_on(earlier)
  claim if crew.place is :at(here) {
    every then: Moment {
      every meters: Int {
        meters <= crew.reach(earlier.last_seen_at(), then)
          or crew.is_too_far_beyond(here, meters, then)
      }
    }
  }
}
