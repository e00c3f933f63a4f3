// A call from inside a section doesn't say how far along it the crew is. So a crew that calls only
// from sections is also measured from its last position at a portal or junction.
import ./routes
import ./tunnel { Point, distance }

// `meters` is the length of the stated routes from `origin` to `reached`, which is the end that the
// crew came into its section by.
pub type Journey {
  pub readonly origin: Point,
  pub readonly began_at: Moment,
  pub readonly reached: Point,
  pub readonly meters: Int,
}
  // However many calls it's told in, a journey is never shorter than the shortest way.
  claim @meters >= distance(@origin, @reached)

pub fn Journey.new(origin: Point, began_at: Moment) -> Journey {
  Journey { origin, began_at, reached: origin, meters: 0 }
}

// A section counts in full if the crew leaves it by the far end, and otherwise as nothing.
pub fn Journey.meters_to(self, exit: Point) -> Int { @meters + distance(@reached, exit) }

pub fn Journey.continued_by(self, points: [Point]) -> Journey {
  if points.is_empty() { return self }
  proof routes.no_walk_beats_the_distance(points, 0)
  Journey {
    ..self,
    reached: points[points.size - 1],
    meters: @meters_to(points[0]) + routes.meters(points),
  }
}
