// What's known about each section: whether it has been swept, and whether that sweep still holds.
import json { Json }
import ./tunnel { Section, Tube }

// Who did something, and when.
pub data Mark { crew: Text, at: Moment }

pub Mark is Json

pub type Clearance =
  | unswept
  | holds(Mark)
  // The sweep was canceled by a crew that went in.
  | entered(Mark)
  // The sweep was canceled by a crew whose route is unknown.
  | in_doubt(Mark)
  // The sweep lapsed when its tube was handed back, and the tube is still open.
  | in_traffic
  // The tube has been closed again, and the section hasn't been swept since.
  | lapsed(closed_at: Moment)

pub type Sweeps { clearances: Map<Section, Clearance> }

pub fn Sweeps.new() -> Sweeps {
  claim every section: Section { not result.holds(section) }

  Sweeps { clearances: Map() }
}

pub fn Sweeps.clearance(self, section: Section) -> Clearance {
  @clearances.get(section) else :unswept
}

pub fn Sweeps.holds(self, section: Section) -> Bool { @clearance(section) is :holds(_) }

pub fn Sweeps.grant(edit self, section: Section, mark: Mark) { @clearances[section] = :holds(mark) }

// A sweep that's already canceled keeps its first cause.
pub fn Sweeps.cancel(edit self, sections: [Section], mark: Mark, is_certain: Bool) {
  claim every section: Section {
    @holds(section) == (old @holds(section) and not sections.has(section))
  }

  claim every section: Section {
    @clearance(section) == old @clearance(section)
      or (sections.has(section)
        and @clearance(section) is :entered(_) | :in_doubt(_)
        and old @holds(section))
  }

  for section in sections {
    if not @holds(section) { continue }
    @clearances[section] = if is_certain { :entered(mark) } else { :in_doubt(mark) }
  }
}

// Traffic runs only in the tube's own five sections, so the passages keep their sweeps.
pub fn Sweeps.lapse(edit self, tube: Tube, clearance: Clearance) {
  claim every section: Section {
    @clearance(section) == if section.tube == tube { clearance } else { old @clearance(section) }
  }

  own = tube.own_sections()
  for i, section in own {
    invariant every other: Section {
      @clearance(other) == if own[..i].has(other) { clearance } else { old @clearance(other) }
    }

    @clearances[section] = clearance
  }
}
