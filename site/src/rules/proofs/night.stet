// Why the board is as if an entry that's struck out had never been logged, and whose entry that is.
part of night

proof fn struck_entries_change_nothing(entries: [Entry], count: Int) {
  require 0 <= count <= entries.size
  require every i in count..entries.size { entries[i].struck_at is not none }
  claim identical(replayed(entries), replayed(entries[..count]))

  if count < entries.size {
    struck_entries_change_nothing(entries[..entries.size - 1], count)
  }
}

proof fn a_struck_entry_might_never_have_been_logged(entries: [Entry], index: Int) {
  require 0 <= index < entries.size and entries[index].struck_at is not none
  claim identical(replayed(entries), replayed(without(entries, index)))

  if index < entries.size - 1 {
    a_struck_entry_might_never_have_been_logged(entries[..entries.size - 1], index)
  }
}

proof fn no_later_entry_mends_a_log(entries: [Entry], index: Int, count: Int) {
  require 0 <= count <= entries.size and replayed(without(entries[..count], index)) is none
  claim replayed(without(entries, index)) is none

  if count < entries.size {
    no_later_entry_mends_a_log(entries[..entries.size - 1], index, count)
  }
}

proof fn the_caller_is_still_there(entries: [Entry], name: Str, index: Int) {
  require is_last_call(entries, name, index)
  claim if replayed(entries) is some(board) {
    replayed(entries[..index + 1]) is some(then)
      and then.roster.crews.get(name) is some(caller)
      and board.roster.crews.get(name)?.number == caller.number
  }

  if index < entries.size - 1 {
    the_caller_is_still_there(entries[..entries.size - 1], name, index)
  }
}
