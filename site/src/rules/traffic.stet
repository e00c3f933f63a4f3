// Which tubes have been handed back to traffic, and who has intruded on them since.
import ./tunnel { Section, Tube }

// A crew's number tells it from any other that has had its call sign.
pub type Intruder = crew(name: Text, number: Int) | doors(Section)

// It isn't certain if the crew's route is unknown.
pub data Intrusion { intruder: Intruder, at: Moment, is_certain: Bool = true }

// The tube's alarm stands if there are any intrusions.
pub data Opening { since: Moment, intrusions: List<Intrusion> = [] }

// A tube that's closed has no entry.
pub type Traffic { openings: Map<Tube, Opening> }

pub fn Traffic.new() -> Traffic { Traffic { openings: Map() } }

pub fn Traffic.opening(self, tube: Tube) -> Opening? { @openings.get(tube) }

pub fn Traffic.runs_in(self, tube: Tube) -> Bool { @openings.has(tube) }

pub fn Traffic.has_alarm(self, tube: Tube) -> Bool {
  @openings.get(tube) is some(opening) and not opening.intrusions.is_empty()
}

pub fn Traffic.intrusions(self, tube: Tube) -> List<Intrusion> {
  claim result.is_empty() == not @has_alarm(tube)

  @openings.get(tube)?.intrusions else []
}

pub fn Traffic.has_any_alarm(self) -> Bool { @has_alarm(:north) or @has_alarm(:south) }

pub fn Traffic.open_tubes(self) -> List<Tube> { Tube.all.filter(tube => @runs_in(tube)) }

// The open tubes that any of these sections is part of.
pub fn Traffic.reached_by(self, sections: [Section]) -> List<Tube> {
  claim every tube: Tube {
    result.has(tube) == (@runs_in(tube) and any section in sections { section.is_part_of(tube) })
  }

  Tube.all.filter(tube => @runs_in(tube) and sections.any(section => section.is_part_of(tube)))
}

pub fn Traffic.admit(edit self, tube: Tube, now: Moment) {
  @openings[tube] = Opening { since: now }
}

pub fn Traffic.stop(edit self, tube: Tube) { @openings.swap_remove(tube) }

// Raises the alarm in each open tube that any of these sections is part of.
pub fn Traffic.intrude(edit self, sections: [Section], intrusion: Intrusion) {
  claim every tube: Tube {
    is_reached = any section in sections { section.is_part_of(tube) }
    @opening(tube)?.since == (old self).opening(tube)?.since
      and @runs_in(tube) == (old self).runs_in(tube)
      and @has_alarm(tube) == ((old self).has_alarm(tube) or (@runs_in(tube) and is_reached))
  }

  if @openings.is_empty() { return }
  reached = @reached_by(sections)
  if reached.has(:north) { @openings[:north].add(intrusion) }
  if reached.has(:south) { @openings[:south].add(intrusion) }
}

// An intruder is listed when it first may have gone in, and when it first certainly did.
fn Opening.add(edit self, intrusion: Intrusion) {
  claim @since == old @since
  claim @intrusions == old @intrusions or @intrusions == old @intrusions + [intrusion]
  claim any listed in @intrusions { listed.covers(intrusion) }

  if not @intrusions.any(listed => listed.covers(intrusion)) { @intrusions.push(intrusion) }
}

fn Intrusion.covers(self, later: Intrusion) -> Bool {
  @intruder == later.intruder and (@is_certain or not later.is_certain)
}
