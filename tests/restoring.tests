// Restoring a log from storage, and the notices that outlive a restart.
import termlog { Batch, Entry, Index, Position, RestartCount, Term, Write }
import ./support/logs {
  TextLog, at, batch_of, entries_of, entry, restored_log, snapshot_at, unsaved_log, write_of,
}

test "a restored log is saved, and replays its entries as they're committed again" {
  var log = restored_log(after: at(5, 2), [2, 3])
  expect log.last() == at(7, 3) and log.saved() == 7 and log.committed == 5 and log.applied == 5
  expect log.next_write() is none and log.next_to_apply() is none
  log.commit(at(7, 3))
  expect log.next_to_apply() is some(:run(entries)) and entries == log.entries
}

test "a restored entry can't be marked as applied until it's committed again" {
  var log = restored_log(after: at(5, 2), [2, 3])
  expect log.mark_applied(6) fails :not_ready
  expect log.commit(at(7, 3))
  log.mark_applied(6)
  expect log.next_to_apply() is some(:run(entries)) and entries == entries_of([3])
}

// Has the log accept this as its first entry, and hands out the write.
fn write_first(edit log: TextLog, first: Entry<Text>, committed: Index = 0) -> Write<Text, Text> {
  _ = log.accept(Batch { after: at(0, 0), entries: [first], committed })
  write_of(edit log)
}

// This and the next hold even if the caller uses a count twice.
test "a notice from before a restart doesn't save the entries that replaced its own" {
  var lost = restored_log(after: at(0, 0), [], restarts: 1)
  stale = write_first(edit lost, entry(1, "a"))

  var log = TextLog.restore(lost.snapshot, stale.entries, first_index: 1, restarts: each(1, 2))
  _ = log.accept(batch_of(at(0, 0), List.filled(each(1, 3), Term(2))))
  write = write_of(edit log)
  expect not log.mark_saved(stale.id) and log.saved() == 0
  expect log.mark_saved(write.id) and log.saved() == log.last().index
}

test "a notice from before a restart doesn't save the entries that follow its own" {
  var lost = restored_log(after: at(0, 0), [], restarts: 1)
  stale = write_first(edit lost, entry(1, "a"))

  var log = TextLog.restore(lost.snapshot, stale.entries, first_index: 1, restarts: each(1, 2))
  _ = log.accept(batch_of(at(1, 1), [1]))
  write = write_of(edit log)
  expect not log.mark_saved(stale.id) and log.saved() == 1
  expect log.mark_saved(write.id) and log.saved() == 2
}

test "a notice from before a restart doesn't save an entry that has come back" {
  var lost = TextLog.new("")
  first = write_first(edit lost, entry(1, "a"))
  overwrite = write_first(edit lost, entry(2, "b"))

  var log = TextLog.restore(lost.snapshot, overwrite.entries, first_index: 1, restarts: 1)
  again = write_first(edit log, entry(1, "a"), committed: 1)
  expect not log.mark_saved(first.id) and log.saved() == 0 and log.next_to_apply() is none
  expect not log.mark_saved(overwrite.id)
  expect log.mark_saved(again.id) and log.saved() == 1
  expect log.next_to_apply() is some(:run(entries)) and entries == [entry(1, "a")]
}

test "a notice from before a restart is ignored even if the very same write is made again" {
  var lost = restored_log(after: at(0, 0), [], restarts: 1)
  var log = restored_log(after: at(0, 0), [], restarts: each(2, Int.max_value()))
  stale = write_first(edit lost, entry(1, "a"))
  write = write_first(edit log, entry(1, "a"))
  expect not log.mark_saved(stale.id) and log.saved() == 0
  expect not lost.mark_saved(write.id) and lost.saved() == 0
  expect log.mark_saved(write.id) and log.saved() == 1
}

test "a new log ignores the notice of another, whose write ends at a different entry" {
  var other = unsaved_log([1]), log = unsaved_log([2])
  stray = write_of(edit other)
  write = write_of(edit log)
  expect not log.mark_saved(stray.id)
  expect log.mark_saved(write.id)
}

test "no restored log has the count of a new one" {
  expect RestartCount.of(each(Int.min_value(), -1, 0)) is none
}

fn restore_at(last: Position, stored: [Entry<Text>], first_index: Int) -> TextLog {
  TextLog.restore(snapshot_at(last.index, last.term), stored, first_index, restarts: 1)
}

test "entries that the snapshot stands for aren't restored" {
  stored = [entry(1, "a"), entry(1, "b"), entry(1, "c")]
  expect restore_at(at(2, 1), stored, first_index: 1) fails :wrong_first_index
  expect restore_at(at(2, 1), stored[1..], first_index: 2) fails :wrong_first_index

  var log = restore_at(at(2, 1), stored[2..], first_index: 3)
  expect log.last() == at(3, 1) and log.get(3) == entry(1, "c")
  expect log.saved() == 3 and log.committed == 2 and log.applied == 2
  expect log.next_write() is none
}

test "entries that don't start just after the snapshot aren't restored" {
  first_index = each(Int.min_value(), 0, 4, Int.max_value())
  expect restore_at(at(2, 1), [entry(1, "d")], first_index) fails :wrong_first_index
}

test "a log with no entries is restored with any first index" {
  log = restore_at(at(2, 1), [], first_index: each(-1, 0, 3, 9))
  expect log.last() == at(2, 1) and log.saved() == 2
}

test "the last index can be restored, and nothing after it" {
  top = Int.max_value()
  stored = [entry(1, "a"), entry(1, "b")]
  expect restore_at(at(top - 1, 1), stored[..1], first_index: top).last() == at(top, 1)
  expect restore_at(at(top - 1, 1), stored, first_index: top) fails :out_of_indexes
  expect restore_at(at(top, 1), [], first_index: top).last() == at(top, 1)
  expect restore_at(at(top, 1), stored[..1], first_index: top) fails :wrong_first_index
}

test "stored entries whose terms decrease aren't restored" {
  expect restore_at(at(5, 2), entries_of([1]), first_index: 6) fails :term_decreases
}

test "a wrong first index is reported before terms that decrease" {
  expect restore_at(at(2, 2), [entry(1, "c")], first_index: 3) fails :term_decreases
  expect restore_at(at(2, 2), [entry(1, "c")], first_index: 1) fails :wrong_first_index
}
