// What's known about each section: whether it has been swept, and whether that sweep still holds.
import ./tunnel { Section }

// Who did something, and when.
pub data Mark { crew: Text, at: Moment }

pub type Clearance =
  | unswept
  | holds(Mark)
  // The sweep was canceled by a crew that went in.
  | entered(Mark)
  // The sweep was canceled by a crew whose route is unknown.
  | in_doubt(Mark)

pub type Sweeps { clearances: Map<Section, Clearance> }

pub fn Sweeps.new() -> Sweeps {
  claim every section: Section { not result.holds(section) }

  Sweeps { clearances: Map() }
}

pub fn Sweeps.clearance(self, section: Section) -> Clearance {
  @clearances.get(section) else :unswept
}

pub fn Sweeps.holds(self, section: Section) -> Bool { @clearance(section) is :holds(_) }

pub fn Sweeps.grant(edit self, section: Section, mark: Mark) { @clearances[section] = :holds(mark) }

// A sweep that's already canceled keeps its first cause.
pub fn Sweeps.cancel(edit self, sections: [Section], mark: Mark, is_certain: Bool) {
  claim every section: Section {
    @holds(section) == (old @holds(section) and not sections.has(section))
  }

  for section in sections {
    if not @holds(section) { continue }
    @clearances[section] = if is_certain { :entered(mark) } else { :in_doubt(mark) }
  }
}
