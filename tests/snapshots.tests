// Compacting, and installing a leader's snapshot.
import termlog { Snapshot }
import ./support/logs {
  TextLog, apply_through, at, batch_of, compacted_log, saved_log, snapshot_at, terms_of,
  unsaved_log, write_of,
}

test "a snapshot replaces an applied prefix, and goes to storage once" {
  var log = compacted_log([1, 2, 3], through: 2)
  expect log.snapshot == Snapshot<Text> { last: at(2, 2), state: "own state" }
  expect log.get(2) is none and log.term_at(1) is none and log.term_at(2) == 2
  expect terms_of(log) == [3] and log.last() == at(3, 3) and log.saved() == 3

  write = write_of(edit log)
  expect write.after == 3 and write.snapshot == log.snapshot and write.entries == []
  expect not log.compact(2, "stale")
  expect log.compact(3, "early") fails :not_applied
  expect log.next_write() is none
}

test "a snapshot of less than what's applied goes to storage too" {
  var log = saved_log([1, 1, 1])
  apply_through(edit log, 3)
  expect log.compact(2, "own state")

  write = write_of(edit log)
  expect write.snapshot == Snapshot<Text> { last: at(2, 1), state: "own state" }
  expect write.after == 3 and write.entries == []
}

test "a delayed batch may start inside the snapshot" {
  var log = compacted_log([1, 1, 2, 2], through: 3)
  expect log.accept(batch_of(at(0, 0), [1])) == :ignored(at(1, 1))
  expect log.accept(batch_of(at(0, 0), [3])) fails :conflicts_with_committed
  expect log.accept(batch_of(at(1, 1), [1, 1, 3])) fails :conflicts_with_committed
  expect log.accept(batch_of(at(1, 1), [1, 2, 2, 3])) == :appended(at(5, 3))
  expect terms_of(log) == [2, 3]
}

test "no batch can reach a follower that's behind the snapshot" {
  log = compacted_log([1, 2, 2], through: 2)
  expect log.batch_for(each(at(1, 1), at(9, 1)), 9) is none
  expect log.batch_for(at(2, 2), 9)?.after == at(2, 2)
}

test "a leader's snapshot replaces a log that lacks it, and is loaded once it's saved" {
  var log = unsaved_log([1, 1, 3, 3])
  log.commit(at(1, 1))
  log.mark_saved(write_of(edit log).id)
  _ = log.append(3, "in flight")
  replaced = write_of(edit log)

  snapshot = snapshot_at(each(3, 9), 2)
  expect log.install(snapshot) == :installed(snapshot.last)
  expect log.last() == snapshot.last and log.committed == snapshot.last.index
  expect not log.mark_saved(replaced.id) and log.saved() == 1
  expect log.next_to_apply() is none

  write = write_of(edit log)
  expect write.after == snapshot.last.index and write.snapshot == snapshot
  log.mark_saved(write.id)
  expect log.next_to_apply() is some(:load(found)) and found == snapshot
  log.mark_applied(snapshot.last.index)
  expect log.next_to_apply() is none
}

test "a leader's snapshot still goes to storage if the entries after it are replaced first" {
  var log = TextLog.new("")
  _ = log.install(snapshot_at(5, 1))
  _ = log.accept(batch_of(at(5, 1), [1]))
  expect log.accept(batch_of(at(5, 1), [2])) == :truncated(at(6, 2))

  write = write_of(edit log)
  expect write.after == 5 and write.snapshot == snapshot_at(5, 1) and write.entries == log.entries
  expect log.mark_saved(write.id) and log.saved() == 6
}

test "a leader's snapshot spares the notice of a write whose entries are all committed" {
  var log = unsaved_log([1])
  kept = write_of(edit log)
  _ = log.append(1, "uncommitted")
  replaced = write_of(edit log)
  log.commit(at(1, 1))
  _ = log.install(snapshot_at(5, 2))
  expect not log.mark_saved(replaced.id) and log.saved() == 0
  expect log.mark_saved(kept.id) and log.saved() == 1
}

test "of two snapshots from leaders, only the later is written and loaded" {
  var log = TextLog.new("")
  later = snapshot_at(9, 3)
  for sent in [snapshot_at(5, 2), later] { expect log.install(sent) == :installed(sent.last) }
  expect not log.compact(7, "stale")

  write = write_of(edit log)
  expect write.after == 9 and write.snapshot == later and write.entries == []
  expect log.next_to_apply() is none
  expect log.mark_saved(write.id)
  expect log.next_to_apply() is some(:load(found)) and found == later
}

test "a snapshot that matches the log only commits" {
  var log = compacted_log([1, 1, 2, 2], through: 2)
  expect log.install(snapshot_at(1, 1)) == :ignored(at(1, 1))
  expect log.install(snapshot_at(3, 2)) == :ignored(at(3, 2))
  expect terms_of(log) == [2, 2] and log.committed == 3
}

test "a snapshot that conflicts with a committed entry fails" {
  var log = unsaved_log([1, 2])
  log.commit(at(2, 2))
  expect log.install(snapshot_at(2, 3)) fails :conflicts_with_committed
  expect log.install(snapshot_at(9, 1)) fails :conflicts_with_committed
  expect terms_of(log) == [1, 2]
}
