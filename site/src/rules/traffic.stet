// Which tubes have been handed back to traffic.
import ./tunnel { Tube }

pub data Opening { since: Moment }

// A tube that's closed has no entry.
pub type Traffic { openings: Map<Tube, Opening> }

pub fn Traffic.new() -> Traffic { Traffic { openings: Map() } }

pub fn Traffic.opening(self, tube: Tube) -> Opening? { @openings.get(tube) }

pub fn Traffic.runs_in(self, tube: Tube) -> Bool { @openings.has(tube) }

pub fn Traffic.open_tubes(self) -> List<Tube> { Tube.all.filter(tube => @runs_in(tube)) }

pub fn Traffic.admit(edit self, tube: Tube, now: Moment) {
  @openings[tube] = Opening { since: now }
}

pub fn Traffic.stop(edit self, tube: Tube) { @openings.swap_remove(tube) }
