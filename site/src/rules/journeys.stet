// A call from inside a section doesn't say how far along it the crew is, so its speed can't be
// judged one call at a time. A journey is what it has done since one of its earlier calls, or
// one from a crew that it has split from or merged with.
import ./routes
import ./tunnel { Place, Point, distance }

// `meters` is the length of the stated routes from `origin` to `reached`, which is the end that the
// crew came into its section by.
pub type Journey {
  pub readonly origin: Place,
  pub readonly began_at: Moment,
  pub readonly reached: Point,
  pub readonly meters: Int,
}
  // However many calls it's told in, a journey is never shorter than the shortest way.
  claim @meters >= @origin.distance_to(@reached)

// A crew that calls from a section may already be at the end that it leaves by.
pub fn Journey.new(origin: Place, began_at: Moment, exit: Point) -> Journey {
  Journey { origin, began_at, reached: exit, meters: origin.distance_to(exit) }
}

// A section counts in full if the crew leaves it by the far end, and otherwise as nothing.
pub fn Journey.meters_to(self, exit: Point) -> Int { @meters + distance(@reached, exit) }

pub fn Journey.continued_by(self, points: [Point]) -> Journey {
  if points.is_empty() { return self }
  proof routes.no_walk_beats_the_distance(points, 0)
  Journey {
    ..self,
    reached: points[points.size - 1],
    meters: @meters_to(points[0]) + routes.meters(points),
  }
}

fn Journey.has_ends_of(self, other: Journey) -> Bool {
  (@origin, @began_at, @reached) == (other.origin, other.began_at, other.reached)
}

// Whatever makes the journey too quick makes one of these too quick.
pub spec fn Journey.is_covered_by(self, others: [Journey]) -> Bool {
  any other in others { other.has_ends_of(self) and other.meters >= @meters }
}

// Two crews that split earlier have journeys from the same calls. Only the longer can matter, and
// keeping both would multiply them at each merger.
pub fn longest_of(all: [Journey]) -> List<Journey> {
  claim every journey in result { all.has(journey) }
  claim every journey in all { journey.is_covered_by(result) }

  var kept = List<Journey>()
  for journey in all {
    match kept.find_where(other => other.has_ends_of(journey)) {
      some(i) => if journey.meters > kept[i].meters { kept[i] = journey }
      none => kept.push(journey)
    }
  }

  kept
}
