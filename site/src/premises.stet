// A dialog describes the log as it was when it opened, and another tab may change that. Its premise
// is what has to stay true for its answer to count.
//
// "Close again" and "Start a new night" have no premise. They stay open whatever is logged, and
// their answers are checked against the board as it then is.
import widgets/toasts
import ./rules/night { Entry, Night }

pub type Premise =
  // A question about a report goes by this tab's entries, since a tab that's out of date still has
  // to take calls.
  | own_log(List<Entry>)
  // A hand-back or a crew's strike could be made wrong by any entry, even one that this tab lacks.
  | whole_log(List<Entry>)
  // "Strike out" quotes one entry, which only has to be the last that stands once it's confirmed.
  // The index isn't enough, since another tab may have started a new night.
  | last_entry(index: Size, Entry)

pub fn Premise.fits(self, night: Night) -> Bool {
  match self {
    :own_log(seen) | :whole_log(seen) => night.entries == seen
    :last_entry(index, seen) => night.last_standing() == index and night.entries[index] == seen
  }
}

pub fn Premise.is_stale(self, night: Night, is_out_of_date: Bool) -> Bool {
  (self is :whole_log(_) and is_out_of_date) or not @fits(night)
}

// Whether the dialog goes as soon as it's stale. Otherwise it stays open, and its answer is
// refused.
pub fn Premise.withdraws_dialog(self) -> Bool { self is not :last_entry(..) }

// A dialog may be withdrawn while nobody is looking, so that warning stays until it's dismissed.
pub fn Premise.warn(self, text: Str) {
  toasts.show(text, kind: :warning, duration: if @withdraws_dialog() { 0s } else { 5s })
}
