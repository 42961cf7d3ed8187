// Appending, reading, committing and applying entries.
import termlog { Entry, LogError }
import ./support/logs {
  TextLog, at, batch_of, saved_log, snapshot_at, terms_of, unsaved_log, write_of,
}

test "entries are numbered from 1" {
  var log = TextLog.new("")
  expect log.last() == at(0, 0)
  expect log.append(1, "a") == at(1, 1)
  expect log.append(3, "b") == at(2, 3)
  expect log.get(2) == Entry<Text> { term: 3, command: "b" }
  expect log.term_at(0) == 0 and log.term_at(1) == 1
  expect log.get(each(Int.min_value(), -1, 0, 3, Int.max_value())) is none
}

test "an entry of an earlier term isn't appended" {
  var log = unsaved_log([2])
  expect log.append(1, "late") fails :term_decreases
  expect terms_of(log) == [2]
}

test "only a position that the log has is committed, and commits never go back" {
  var log = unsaved_log([1, 1, 2])
  expect not log.commit(at(2, 2)) and not log.commit(at(4, 2))
  expect log.commit(at(3, 2))
  expect not log.commit(at(1, 1))
  expect log.committed == 3
}

test "an entry is applied only once it's both committed and saved" {
  var log = unsaved_log([1, 2])
  write = write_of(edit log)
  log.commit(at(1, 1))
  expect log.next_to_apply() is none
  expect log.mark_applied(1) fails :not_ready

  log.mark_saved(write.id)
  expect log.next_to_apply() is some(:run(entries)) and entries == log.entries[..1]
  expect log.mark_applied(2) fails :not_ready
  log.mark_applied(1)
  log.mark_applied(0)
  expect log.applied == 1 and log.next_to_apply() is none
}

test "replacing the tail doesn't offer an applied entry again" {
  var log = saved_log([1, 1, 1])
  log.commit(at(2, 1))
  log.mark_applied(1)
  expect log.accept(batch_of(at(2, 1), [2])) == :truncated(at(3, 2))
  expect log.applied == 1
  expect log.next_to_apply() is some(:run(entries)) and entries == log.entries[1..2]
}

test "the last index can be used, and nothing can follow it" {
  var log = TextLog.new("")
  _ = log.install(snapshot_at(Int.max_value() - 1, 1))
  expect log.append(1, "last") == at(Int.max_value(), 1)
  expect log.append(1, "one more") fails :out_of_indexes
}

test "each error says what went wrong" {
  expect LogError.all.map(error => "{error}") == [
    "an entry's term is lower than the one before it",
    "an entry's index would be too large for an Int",
    "the sender's log conflicts with a committed entry",
    "an entry can't be applied until it's committed and saved",
    "an entry can't be compacted until it's applied",
    "the stored entries don't start just after the snapshot",
  ]
}
