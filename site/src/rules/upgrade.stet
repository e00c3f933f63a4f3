// Opening a night that an older page saved. It's a part of night.stet, since it writes entries.
part of night

// A log that an older page saved doesn't say which sweeps were unconfirmed, so this works that out.
// One that already holds is left to hold, since a hand-back may rest on it.
pub fn Night.upgraded(self) -> Night? {
  claim if result is some(night) {
    replayed(night.entries) is not none and only_marks(@entries, night.entries)
  }

  var board = Board(), entries = List<Entry>()
  for i, saved in @entries {
    invariant identical(some(board), replayed(entries)) and only_marks(@entries[..i], entries)

    var entry = copy saved
    if entry.struck_at is none {
      if not entry.is_unconfirmed and sweep_checks.is_occupied(board, entry.report) {
        entry.is_unconfirmed = @was_occupied_when_logged(i)
      }

      entry.apply_to(edit board) catch _ { return none }
    }

    entries.push(entry)
  }

  Night { ..self, entries }
}

// No entry is lost or changed, except that some may now be unconfirmed.
spec fn only_marks(before: [Entry], after: [Entry]) -> Bool {
  after.size == before.size and every i, entry in before {
    after[i] == entry or after[i] == Entry { ..entry, is_unconfirmed: true }
  }
}

// This sweep's section is occupied now, but a strike since it was logged may have made it so. To
// tell, this puts back each earlier entry that was struck out after the sweep was logged.
fn Night.was_occupied_when_logged(self, index: Size) -> Bool {
  earlier = @entries[..index]
  then = List.filled_by(index, i => {
    entry = earlier[i]
    if entry.was_struck_after(index - i) { Entry { ..entry, struck_at: none } } else { entry }
  })

  // A log that was edited by hand may not tell, and then nobody is known to have confirmed it.
  then == earlier
    or sweep_checks.is_occupied(board_after(then) else return true, @entries[index].report)
}
