// What stands between a tube and its reopening.
import ./board { Board, Item }
import ./crews { Crew }
import ./sweeps { Clearance }
import ./tunnel { Section, Tube }

pub type Blocker =
  | people(call_sign: Text, crew: Crew)
  | equipment(Item)
  | open_doors(Section)
  | needs_sweep(Section, Clearance)

pub fn Blocker.blocks(self, tube: Tube) -> Bool {
  match self {
    :people(_, crew) => crew.place.is_part_of(tube)
    :equipment(item) => item.place.is_part_of(tube)
    :open_doors(section) | :needs_sweep(section, _) => section.is_part_of(tube)
  }
}

// Everything that keeps either tube closed, with people first.
pub fn blockers(board: Board) -> List<Blocker> {
  claim every blocker: Blocker { result.has(blocker) == is_real(blocker, board) }

  crews_inside(board)
    + board.items.map(item => Blocker.equipment(item))
    + open_doors(board, Section.all)
    + missing_sweeps(board, Section.all)
}

spec fn is_real(blocker: Blocker, board: Board) -> Bool {
  match blocker {
    :people(name, crew) => board.roster.crews.get(name) == crew and not crew.place.is_outside()
    :equipment(item) => board.items.has(item)
    :open_doors(passage) => board.is_open(passage)
    :needs_sweep(section, clearance) =>
      clearance == board.sweeps.clearance(section) and clearance is not (:holds(_) | :in_traffic)
  }
}

fn crews_inside(board: Board) -> List<Blocker> {
  claim every blocker: Blocker {
    result.has(blocker) == (blocker is :people(..) and is_real(blocker, board))
  }

  inside = board.roster.in_order().filter(((_, crew)) => not crew.place.is_outside())
  inside.map(((name, crew)) => Blocker.people(name, crew))
}

fn open_doors(board: Board, sections: [Section]) -> List<Blocker> {
  claim every blocker: Blocker {
    result.has(blocker)
      == (blocker is :open_doors(section) and sections.has(section) and is_real(blocker, board))
  }

  sections.filter(section => board.is_open(section)).map(passage => Blocker.open_doors(passage))
}

fn missing_sweeps(board: Board, sections: [Section]) -> List<Blocker> {
  claim every blocker: Blocker {
    result.has(blocker)
      == (blocker is :needs_sweep(section, _) and sections.has(section) and is_real(blocker, board))
  }

  unswept =
    sections.filter(section => not board.sweeps.holds(section) and not board.has_traffic(section))
  unswept.map(section => Blocker.needs_sweep(section, board.sweeps.clearance(section)))
}

pub spec fn is_empty_and_swept(board: Board, tube: Tube) -> Bool {
  opaque
  has_people = any _, crew in board.roster.crews { crew.place.is_part_of(tube) }
  has_equipment = any item in board.items { item.place.is_part_of(tube) }
  is_swept_and_shut = every section: Section {
    if section.is_part_of(tube) { board.sweeps.holds(section) and not board.is_open(section) }
  }

  not has_people and not has_equipment and is_swept_and_shut
}

// The verdict comes from the list, so a tube can't be kept closed without a reason that's shown.
pub fn is_clear(board: Board, tube: Tube) -> Bool {
  claim result == is_empty_and_swept(board, tube)
  claim if board.traffic.runs_in(tube) { not result }

  listed = blockers(board)
  prove every item in board.items { listed.has(:equipment(item)) }
  prove every name, crew in board.roster.crews {
    crew.place.is_outside() or listed.has(:people(name, crew))
  }

  prove every section: Section { board.is_open(section) == listed.has(:open_doors(section)) }
  prove every section: Section {
    board.sweeps.holds(section)
      or board.has_traffic(section)
      or listed.has(:needs_sweep(section, board.sweeps.clearance(section)))
  }

  not board.traffic.runs_in(tube) and not listed.any(blocker => blocker.blocks(tube))
}

// Traffic is never let into the whole tunnel while someone is anywhere but at a portal.
pub proof fn nobody_is_shut_in(board: Board) {
  require is_clear(board, :north) and is_clear(board, :south)
  claim every _, crew in board.roster.crews { crew.place == :at(:west) or crew.place == :at(:east) }
}

pub fn people_inside(board: Board) -> Int {
  claim result == board.roster.crews.values()
    .sum(crew => if crew.place is :at(:west | :east) { 0 } else { crew.people })
  claim (result == 0) == every _, crew in board.roster.crews { crew.place is :at(:west | :east) }

  board.roster.crews.values().sum(crew => if crew.place.is_outside() { 0 } else { crew.people })
}
