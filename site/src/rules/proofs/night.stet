// Why striking out the last entry that stands takes the board back to before it.
part of night

proof fn each_start_replays(entries: [Entry], count: Int) {
  require 0 <= count <= entries.size
  claim if replayed(entries) is not none { replayed(entries[..count]) is not none }

  if count < entries.size { each_start_replays(entries[..entries.size - 1], count) }
}

proof fn struck_entries_change_nothing(entries: [Entry], count: Int) {
  require 0 <= count <= entries.size
  require every i in count..entries.size { entries[i].struck_at is not none }
  claim identical(replayed(entries), replayed(entries[..count]))

  if count < entries.size {
    struck_entries_change_nothing(entries[..entries.size - 1], count)
  }
}
