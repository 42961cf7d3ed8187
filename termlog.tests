import ./tests/support/logs {
  TextLog, apply_through, at, batch_of, compacted_log, entries_of, entry, restored_log, saved_log,
  snapshot_at, terms_of, unsaved_log, write_of,
}

test "entries are numbered from 1" {
  var log = TextLog.new("")
  expect log.last() == at(0, 0)
  expect log.append(1, "a") == at(1, 1)
  expect log.append(3, "b") == at(2, 3)
  expect log.get(2) == Entry<Text> { term: 3, command: "b" }
  expect log.term_at(0) == 0 and log.term_at(1) == 1
  expect log.get(each(Int.min_value(), -1, 0, 3, Int.max_value())) is none
}

test "an entry of an earlier term isn't appended" {
  var log = unsaved_log([2])
  expect log.append(1, "late") fails :term_decreases
  expect terms_of(log) == [2]
}

test "only a position that the log has is committed, and commits never go back" {
  var log = unsaved_log([1, 1, 2])
  expect not log.commit(at(2, 2)) and not log.commit(at(4, 2))
  expect log.commit(at(3, 2))
  expect not log.commit(at(1, 1))
  expect log.committed == 3
}

test "a batch that overlaps the end adds only what's new" {
  var log = unsaved_log([1, 1])
  batch = Batch { after: at(1, 1), entries: [entry(1, "sent"), entry(2, "sent")] }
  expect log.accept(batch) == :appended(at(3, 2))
  expect log.entries == entries_of([1, 1]) + [entry(2, "sent")]
}

test "a repeated or delayed batch doesn't shorten the log" {
  var log = unsaved_log([1, 1, 2, 2])
  expect log.accept(batch_of(at(0, 0), [1, 1, 2, 2])) == :ignored(at(4, 2))
  expect log.accept(batch_of(at(1, 1), [1])) == :ignored(at(2, 1))
  expect log.accept(batch_of(at(1, 1), [])) == :ignored(at(1, 1))
  expect terms_of(log) == [1, 1, 2, 2]
}

test "the tail is replaced from the first conflict" {
  var log = unsaved_log([1, 1, 3, 3, 3])
  term = each(2, 4)
  batch = Batch { after: at(1, 1), entries: [entry(1, "sent"), entry(term, "sent")] }
  expect log.accept(batch) == :truncated(at(3, term))
  expect log.entries == entries_of([1, 1]) + [entry(term, "sent")]
}

test "a batch that conflicts with a committed entry fails" {
  var log = unsaved_log([1, 2, 2])
  expect log.commit(at(2, 2))
  expect log.accept(batch_of(at(1, 1), [3])) fails :conflicts_with_committed
  expect log.accept(batch_of(at(2, 3), [3])) fails :conflicts_with_committed
  expect log.accept(batch_of(at(9, 1), [])) fails :conflicts_with_committed
  expect terms_of(log) == [1, 2, 2]
  expect log.accept(batch_of(at(2, 2), [3])) == :truncated(at(3, 3))
}

test "a batch that no log could hold fails" {
  var log = unsaved_log([2, 2])
  expect log.accept(batch_of(at(1, 2), [1])) fails :term_decreases
  expect log.accept(batch_of(at(1, 2), [4, 3])) fails :term_decreases
  expect log.accept(batch_of(at(Int.max_value(), 2), [2])) fails :out_of_indexes
  expect terms_of(log) == [2, 2]
}

test "a batch commits no further than its own end" {
  var log = unsaved_log([1, 1, 1])
  _ = log.accept(batch_of(at(1, 1), [1], committed: 9))
  expect log.committed == 2
  _ = log.accept(batch_of(at(3, 1), [], committed: 1))
  expect log.committed == 2
}

test "a refusal's hint skips the terms that the sender can't have" {
  var log = unsaved_log([1, 1, 3, 3, 4, 4])
  expect log.accept(batch_of(at(6, 2), [5], committed: 6)) == :refused(at(2, 1))
  expect log.accept(batch_of(at(6, 3), [])) == :refused(at(4, 3))
  expect log.accept(batch_of(at(90, 5), [])) == :refused(at(6, 4))
  expect log.last() == at(6, 4) and log.committed == 0
}

test "a batch has at most as many entries as were asked for" {
  var log = unsaved_log([1, 1, 2, 3])
  expect log.commit(at(3, 2))
  batch = log.batch_for(at(1, 1), 2) else panic("nothing is compacted")
  expect batch.after == at(1, 1) and batch.entries == log.entries[1..3] and batch.committed == 3
  expect log.batch_for(log.last(), 2)?.entries == []
}

// Sends batches until the follower has all of the leader's log, and counts the refusals.
fn catch_up(leader: TextLog, edit follower: TextLog) -> Int {
  var position = leader.last(), refusals = 0
  loop {
    outcome = follower.accept(leader.batch_for(position, 100) else panic("nothing is compacted"))
    position = outcome.position()
    if outcome is :refused(_) { refusals += 1 }
    if position == leader.last() { return refusals }
  }
}

test "the followers in figure 7 of the Raft paper catch up" {
  leader = unsaved_log([1, 1, 1, 4, 4, 5, 5, 6, 6, 6, 8])
  followers: List<List<Term>> = [
    [1, 1, 1, 4, 4, 5, 5, 6, 6],
    [1, 1, 1, 4],
    [1, 1, 1, 4, 4, 5, 5, 6, 6, 6, 6],
    [1, 1, 1, 4, 4, 5, 5, 6, 6, 6, 7, 7],
    [1, 1, 1, 4, 4, 4, 4],
    [1, 1, 1, 2, 2, 2, 3, 3, 3, 3, 3],
  ]

  for terms in followers {
    var follower = unsaved_log(terms)
    expect catch_up(leader, edit follower) == 1
    expect follower.entries == leader.entries
  }
}

test "long terms that alternate between two copies cost one refusal each" {
  leader = unsaved_log([1, 3, 5, 7].flat_map(term => List.filled(1000, Term(term))))
  var follower = unsaved_log([1, 2, 4, 6].flat_map(term => List.filled(1000, Term(term))))
  expect catch_up(leader, edit follower) == 3
  expect follower.entries == leader.entries
}

test "each entry is handed to storage once, and is saved when the notice comes" {
  var log = unsaved_log([1, 1])
  first = write_of(edit log)
  expect first.after == 0 and first.entries == log.entries
  expect log.next_write() is none
  _ = log.append(1, "c")
  second = write_of(edit log)
  expect second.after == 2 and second.entries == log.entries[2..]
  expect log.saved() == 0
  expect log.mark_saved(first.id) and log.saved() == 2
  expect log.mark_saved(second.id) and log.saved() == 3
}

test "a notice covers the earlier writes, whose own notices are then old news" {
  var log = unsaved_log([1])
  first = write_of(edit log)
  _ = log.append(1, "b")
  second = write_of(edit log)
  expect log.mark_saved(second.id)
  expect not log.mark_saved(each(first.id, second.id))
  expect log.saved() == 2
}

test "replaced entries have to be saved again" {
  var log = saved_log([1, 1, 1])
  _ = log.accept(batch_of(at(1, 1), [2]))
  expect log.saved() == 1
  write = write_of(edit log)
  expect write.after == 1 and write.entries == log.entries[1..]
}

test "a late notice is ignored only if its own entries were replaced" {
  var log = unsaved_log([1])
  kept = write_of(edit log)
  _ = log.append(1, "b")
  replaced = write_of(edit log)
  _ = log.accept(batch_of(at(1, 1), [2, 2]))
  expect not log.mark_saved(replaced.id) and log.saved() == 0
  expect log.mark_saved(kept.id) and log.saved() == 1
}

test "a late notice is ignored even if the replaced entry has come back" {
  var log = unsaved_log([1])
  first = write_of(edit log)
  _ = log.accept(batch_of(at(0, 0), [2]))
  overwrite = write_of(edit log)
  _ = log.accept(batch_of(at(0, 0), [1]))
  again = write_of(edit log)
  expect not log.mark_saved(first.id) and not log.mark_saved(overwrite.id) and log.saved() == 0
  expect log.mark_saved(again.id) and log.saved() == 1
}

fn write_one_by_one(edit log: TextLog, term: Term, count: Size) -> List<WriteId> {
  List.filled_by(count, _ => {
    _ = log.append(term, "")
    write_of(edit log).id
  })
}

// This runs out of steps if any kind of notice has to look through the writes in flight.
test "late notices are turned away quickly, however many writes are in flight" {
  kept = 300_000
  var log = TextLog.new(""), other = TextLog.new("")
  ids = write_one_by_one(edit log, 1, 3 * kept)
  strays = write_one_by_one(edit other, 2, 3 * kept)
  _ = log.accept(batch_of(at(2 * kept, 1), [3]))
  expect log.mark_saved(ids[kept - 1]) and log.saved() == kept

  old_news = ids[..kept]
  replaced = ids[2 * kept..]
  for id in old_news + replaced + strays { expect not log.mark_saved(id) }
  for id in ids[kept..2 * kept] { expect log.mark_saved(id) }
  expect log.saved() == 2 * kept
}

test "an entry is applied only once it's both committed and saved" {
  var log = unsaved_log([1, 2])
  write = write_of(edit log)
  log.commit(at(1, 1))
  expect log.next_to_apply() is none
  expect log.mark_applied(1) fails :not_ready

  log.mark_saved(write.id)
  expect log.next_to_apply() is some(:run(entries)) and entries == log.entries[..1]
  expect log.mark_applied(2) fails :not_ready
  log.mark_applied(1)
  log.mark_applied(0)
  expect log.applied == 1 and log.next_to_apply() is none
}

test "replacing the tail doesn't offer an applied entry again" {
  var log = saved_log([1, 1, 1])
  log.commit(at(2, 1))
  log.mark_applied(1)
  expect log.accept(batch_of(at(2, 1), [2])) == :truncated(at(3, 2))
  expect log.applied == 1
  expect log.next_to_apply() is some(:run(entries)) and entries == log.entries[1..2]
}

test "a snapshot replaces an applied prefix, and goes to storage once" {
  var log = compacted_log([1, 2, 3], through: 2)
  expect log.snapshot == Snapshot<Text> { last: at(2, 2), state: "own state" }
  expect log.get(2) is none and log.term_at(1) is none and log.term_at(2) == 2
  expect terms_of(log) == [3] and log.last() == at(3, 3) and log.saved() == 3

  write = write_of(edit log)
  expect write.after == 3 and write.snapshot == log.snapshot and write.entries == []
  expect not log.compact(2, "stale")
  expect log.compact(3, "early") fails :not_applied
  expect log.next_write() is none
}

test "a snapshot of less than what's applied goes to storage too" {
  var log = saved_log([1, 1, 1])
  apply_through(edit log, 3)
  expect log.compact(2, "own state")

  write = write_of(edit log)
  expect write.snapshot == Snapshot<Text> { last: at(2, 1), state: "own state" }
  expect write.after == 3 and write.entries == []
}

test "a delayed batch may start inside the snapshot" {
  var log = compacted_log([1, 1, 2, 2], through: 3)
  expect log.accept(batch_of(at(0, 0), [1])) == :ignored(at(1, 1))
  expect log.accept(batch_of(at(0, 0), [3])) fails :conflicts_with_committed
  expect log.accept(batch_of(at(1, 1), [1, 1, 3])) fails :conflicts_with_committed
  expect log.accept(batch_of(at(1, 1), [1, 2, 2, 3])) == :appended(at(5, 3))
  expect terms_of(log) == [2, 3]
}

test "no batch can reach a follower that's behind the snapshot" {
  log = compacted_log([1, 2, 2], through: 2)
  expect log.batch_for(each(at(1, 1), at(9, 1)), 9) is none
  expect log.batch_for(at(2, 2), 9)?.after == at(2, 2)
}

test "a leader's snapshot replaces a log that lacks it, and is loaded once it's saved" {
  var log = unsaved_log([1, 1, 3, 3])
  log.commit(at(1, 1))
  log.mark_saved(write_of(edit log).id)
  _ = log.append(3, "in flight")
  replaced = write_of(edit log)

  snapshot = snapshot_at(each(3, 9), 2)
  expect log.install(snapshot) == :installed(snapshot.last)
  expect log.last() == snapshot.last and log.committed == snapshot.last.index
  expect not log.mark_saved(replaced.id) and log.saved() == 1
  expect log.next_to_apply() is none

  write = write_of(edit log)
  expect write.after == snapshot.last.index and write.snapshot == snapshot
  log.mark_saved(write.id)
  expect log.next_to_apply() is some(:load(found)) and found == snapshot
  log.mark_applied(snapshot.last.index)
  expect log.next_to_apply() is none
}

test "a leader's snapshot still goes to storage if the entries after it are replaced first" {
  var log = TextLog.new("")
  _ = log.install(snapshot_at(5, 1))
  _ = log.accept(batch_of(at(5, 1), [1]))
  expect log.accept(batch_of(at(5, 1), [2])) == :truncated(at(6, 2))

  write = write_of(edit log)
  expect write.after == 5 and write.snapshot == snapshot_at(5, 1) and write.entries == log.entries
  expect log.mark_saved(write.id) and log.saved() == 6
}

test "a leader's snapshot spares the notice of a write whose entries are all committed" {
  var log = unsaved_log([1])
  kept = write_of(edit log)
  _ = log.append(1, "uncommitted")
  replaced = write_of(edit log)
  log.commit(at(1, 1))
  _ = log.install(snapshot_at(5, 2))
  expect not log.mark_saved(replaced.id) and log.saved() == 0
  expect log.mark_saved(kept.id) and log.saved() == 1
}

test "a snapshot that matches the log only commits" {
  var log = compacted_log([1, 1, 2, 2], through: 2)
  expect log.install(snapshot_at(1, 1)) == :ignored(at(1, 1))
  expect log.install(snapshot_at(3, 2)) == :ignored(at(3, 2))
  expect terms_of(log) == [2, 2] and log.committed == 3
}

test "a snapshot that conflicts with a committed entry fails" {
  var log = unsaved_log([1, 2])
  log.commit(at(2, 2))
  expect log.install(snapshot_at(2, 3)) fails :conflicts_with_committed
  expect log.install(snapshot_at(9, 1)) fails :conflicts_with_committed
  expect terms_of(log) == [1, 2]
}

test "the last index can be used, and nothing can follow it" {
  var log = TextLog.new("")
  _ = log.install(snapshot_at(Int.max_value() - 1, 1))
  expect log.append(1, "last") == at(Int.max_value(), 1)
  expect log.append(1, "one more") fails :out_of_indexes
}

test "a restored log is saved, and replays its entries as they're committed again" {
  var log = restored_log(after: at(5, 2), [2, 3])
  expect log.last() == at(7, 3) and log.saved() == 7 and log.committed == 5 and log.applied == 5
  expect log.next_write() is none and log.next_to_apply() is none
  log.commit(at(7, 3))
  expect log.next_to_apply() is some(:run(entries)) and entries == log.entries
}

// Has the log accept this as its first entry, and hands out the write.
fn write_first(edit log: TextLog, first: Entry<Text>, committed: Index = 0) -> Write<Text, Text> {
  _ = log.accept(Batch { after: at(0, 0), entries: [first], committed })
  write_of(edit log)
}

// This and the next hold even if the caller uses a count twice.
test "a notice from before a restart doesn't save the entries that replaced its own" {
  var lost = restored_log(after: at(0, 0), [], restarts: 1)
  stale = write_first(edit lost, entry(1, "a"))

  var log = TextLog.restore(lost.snapshot, stale.entries, first_index: 1, restarts: each(1, 2))
  _ = log.accept(batch_of(at(0, 0), List.filled(each(1, 3), Term(2))))
  write = write_of(edit log)
  expect not log.mark_saved(stale.id) and log.saved() == 0
  expect log.mark_saved(write.id) and log.saved() == log.last().index
}

test "a notice from before a restart doesn't save the entries that follow its own" {
  var lost = restored_log(after: at(0, 0), [], restarts: 1)
  stale = write_first(edit lost, entry(1, "a"))

  var log = TextLog.restore(lost.snapshot, stale.entries, first_index: 1, restarts: each(1, 2))
  _ = log.accept(batch_of(at(1, 1), [1]))
  write = write_of(edit log)
  expect not log.mark_saved(stale.id) and log.saved() == 1
  expect log.mark_saved(write.id) and log.saved() == 2
}

test "a notice from before a restart doesn't save an entry that has come back" {
  var lost = TextLog.new("")
  first = write_first(edit lost, entry(1, "a"))
  overwrite = write_first(edit lost, entry(2, "b"))

  var log = TextLog.restore(lost.snapshot, overwrite.entries, first_index: 1, restarts: 1)
  again = write_first(edit log, entry(1, "a"), committed: 1)
  expect not log.mark_saved(first.id) and log.saved() == 0 and log.next_to_apply() is none
  expect not log.mark_saved(overwrite.id)
  expect log.mark_saved(again.id) and log.saved() == 1
  expect log.next_to_apply() is some(:run(entries)) and entries == [entry(1, "a")]
}

test "a notice from before a restart is ignored even if the very same write is made again" {
  var lost = restored_log(after: at(0, 0), [], restarts: 1)
  var log = restored_log(after: at(0, 0), [], restarts: each(2, Int.max_value()))
  stale = write_first(edit lost, entry(1, "a"))
  write = write_first(edit log, entry(1, "a"))
  expect not log.mark_saved(stale.id) and log.saved() == 0
  expect not lost.mark_saved(write.id) and lost.saved() == 0
  expect log.mark_saved(write.id) and log.saved() == 1
}

test "a new log ignores the notice of another, whose write ends at a different entry" {
  var other = unsaved_log([1]), log = unsaved_log([2])
  stray = write_of(edit other)
  write = write_of(edit log)
  expect not log.mark_saved(stray.id)
  expect log.mark_saved(write.id)
}

test "no restored log has the count of a new one" {
  expect RestartCount.of(each(Int.min_value(), -1, 0)) is none
}

fn restore_at(last: Position, stored: [Entry<Text>], first_index: Int) -> TextLog {
  TextLog.restore(snapshot_at(last.index, last.term), stored, first_index, restarts: 1)
}

test "entries that the snapshot stands for aren't restored" {
  stored = [entry(1, "a"), entry(1, "b"), entry(1, "c")]
  expect restore_at(at(2, 1), stored, first_index: 1) fails :wrong_first_index
  expect restore_at(at(2, 1), stored[1..], first_index: 2) fails :wrong_first_index

  var log = restore_at(at(2, 1), stored[2..], first_index: 3)
  expect log.last() == at(3, 1) and log.get(3) == entry(1, "c")
  expect log.saved() == 3 and log.committed == 2 and log.applied == 2
  expect log.next_write() is none
}

test "entries that start anywhere else aren't restored either" {
  first_index = each(Int.min_value(), 0, 4, Int.max_value())
  expect restore_at(at(2, 1), [entry(1, "d")], first_index) fails :wrong_first_index
}

test "with no entries, any first index will do" {
  log = restore_at(at(2, 1), [], first_index: each(-1, 0, 3, 9))
  expect log.last() == at(2, 1) and log.saved() == 2
}

test "the last index can be restored, and nothing after it" {
  top = Int.max_value()
  stored = [entry(1, "a"), entry(1, "b")]
  expect restore_at(at(top - 1, 1), stored[..1], first_index: top).last() == at(top, 1)
  expect restore_at(at(top - 1, 1), stored, first_index: top) fails :out_of_indexes
  expect restore_at(at(top, 1), [], first_index: top).last() == at(top, 1)
  expect restore_at(at(top, 1), stored[..1], first_index: top) fails :wrong_first_index
}

test "stored entries whose terms decrease aren't restored" {
  expect restore_at(at(5, 2), entries_of([1]), first_index: 6) fails :term_decreases
}

test "a wrong first index is reported before terms that decrease" {
  expect restore_at(at(2, 2), [entry(1, "c")], first_index: 3) fails :term_decreases
  expect restore_at(at(2, 2), [entry(1, "c")], first_index: 1) fails :wrong_first_index
}

test "each error says what went wrong" {
  expect LogError.all.map(error => "{error}") == [
    "an entry's term is lower than the one before it",
    "an entry's index would be too large for an Int",
    "the sender's log conflicts with a committed entry",
    "an entry can't be applied until it's committed and saved",
    "an entry can't be compacted until it's applied",
    "the stored entries don't start just after the snapshot",
  ]
}
