// Where the crews have been, for asking whether one went into a section while another swept it.
import ./sweeps { Mark }
import ./tunnel { Section }

// Count-ins, positions, sweeps and closings are numbered as they're logged. That tells which came
// first even if two share a time, or the clock is set back.
pub type Turn = Int

// A position, with the sections that it used or might have. The crew's number tells it from any
// other that has had its call sign. A closing is traffic's last visit, which has no number.
pub data Visit { turn: Turn, crew_number: Int?, mark: Mark, sections: List<Section> }
