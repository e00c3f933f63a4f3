// Why the search finds every way, and nothing else.
part of ways

// The walk is the first part of a way, if it can be finished.
spec fn is_begun(from: Place, so_far: [Point], to: Place) -> Bool {
  opaque
  from != to
    and so_far.size > 0
    and routes.leads(from, so_far, :at(so_far[so_far.size - 1]))
    and never_turns_back(from, so_far, to)
}

spec fn is_next_step(so_far: [Point], next: Point, from: Place, to: Place) -> Bool {
  opaque
  here = so_far.last() else return false
  routes.are_linked(here, next)
    and not so_far.has(next)
    and not (from.touches(here) and from.touches(next))
    and not (to.touches(here) and to.touches(next))
}

spec fn starts_with(walk: [Point], so_far: [Point]) -> Bool {
  opaque
  walk.size >= so_far.size and walk[..so_far.size] == so_far
}

proof fn a_way_grows_by_steps(from: Place, so_far: [Point], to: Place) {
  require so_far.size > 0 and is_begun(from, so_far, to)

  spec here = so_far[so_far.size - 1]
  claim if to.touches(here) { is_way(from, so_far, to) }
  claim every next: Point {
    if is_next_step(so_far, next, from, to) { is_begun(from, so_far + [next], to) }
  }

  claim every walk: List<Point> {
    if is_way(from, walk, to) and starts_with(walk, so_far) {
      match walk.get(so_far.size) {
        none => walk == so_far and to.touches(here)
        some(next) => to != :at(here)
          and is_next_step(so_far, next, from, to)
          and starts_with(walk, so_far + [next])
      }
    }
  }
}
