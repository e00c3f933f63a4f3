// A call from inside a section doesn't say how far along it the crew is, so its speed can't be
// judged one call at a time. A journey is what it has done since one of its earlier calls, or
// since the last call from either of two crews that have merged.
import ./routes
import ./tunnel { Place, Point, distance }

// `meters` is the length of the stated routes from `origin` to `reached`, which is the end that the
// crew came into its section by.
pub type Journey {
  pub readonly origin: Place,
  pub readonly began_at: Moment,
  pub readonly reached: Point,
  pub readonly meters: Int,
}
  // However many calls it's told in, a journey is never shorter than the shortest way.
  claim @meters >= @origin.distance_to(@reached)

// A crew that calls from a section may already be at the end that it leaves by.
pub fn Journey.new(origin: Place, began_at: Moment, exit: Point) -> Journey {
  Journey { origin, began_at, reached: exit, meters: origin.distance_to(exit) }
}

// A section counts in full if the crew leaves it by the far end, and otherwise as nothing.
pub fn Journey.meters_to(self, exit: Point) -> Int { @meters + distance(@reached, exit) }

pub fn Journey.continued_by(self, points: [Point]) -> Journey {
  if points.is_empty() { return self }
  proof routes.no_walk_beats_the_distance(points, 0)
  Journey {
    ..self,
    reached: points[points.size - 1],
    meters: @meters_to(points[0]) + routes.meters(points),
  }
}
