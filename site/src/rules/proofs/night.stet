// Why striking out the last entry that stands takes the board back to before it.
part of night

proof fn struck_entries_change_nothing(entries: [Entry], count: Int) {
  require 0 <= count <= entries.size
  require every i in count..entries.size { entries[i].struck_at is not none }
  claim identical(replayed(entries), replayed(entries[..count]))

  if count < entries.size {
    struck_entries_change_nothing(entries[..entries.size - 1], count)
  }
}
