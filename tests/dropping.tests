// Storage drops its unfinished writes, and the next write makes up for them.
import termlog { Index, Leader, Snapshot, Term, WriteId }
import ./support/logs {
  TextLog, apply_through, at, batch_of, compact_through, compacted_log, entries_of, restored_log,
  save, saved_log, snapshot_at, write_of,
}

fn append(edit log: TextLog) { _ = log.append(1, "by 1") }

// Expects a write that starts after this index, with entries of these terms.
fn writes(
  edit log: TextLog,
  after: Index,
  terms: [Term],
  snapshot: Snapshot<Text>? = none,
) -> ignorable WriteId {
  write = write_of(edit log)
  expect write.after == after and write.entries == entries_of(terms) and write.snapshot == snapshot
  write.id
}

fn append_and_write(edit log: TextLog) -> ignorable WriteId {
  append(edit log)
  writes(edit log, after: log.last().index - 1, [1])
}

// Entries 1 to 3 are saved, committed and applied, and the snapshot at 2:1 has yet to be written.
fn log_owing_snapshot() -> TextLog {
  var log = compacted_log([1, 1, 1], through: 2)
  apply_through(edit log, 3)
  log
}

const own = Snapshot<Text> { last: at(2, 1), state: "own state" }
const sent = snapshot_at(5, 2)

test "one write makes up for all that were dropped, and later ones go on from its end" {
  var log = saved_log([1, 1])
  for _ in 0..2 { append_and_write(edit log) }
  for _ in 0..each(1, 2) { log.mark_dropped() }
  expect log.saved() == 2

  append(edit log)
  first = writes(edit log, after: 2, [1, 1, 1])
  expect log.next_write() is none
  append(edit log)
  second = writes(edit log, after: 5, [1])
  expect log.mark_saved(first) and log.saved() == 5
  expect log.mark_saved(second) and log.saved() == 6
}

test "a notice that comes just after a drop counts, and the next write starts after it" {
  var log = saved_log([])
  for _ in 0..2 { append(edit log) }
  finished = writes(edit log, after: 0, [1, 1])
  append_and_write(edit log)
  log.mark_dropped()
  expect log.mark_saved(finished) and log.saved() == 2
  expect log.mark_saved(writes(edit log, after: 2, [1])) and log.saved() == 3
}

test "a drop with nothing to make up for leads to no write" {
  var fresh = TextLog.new("")
  fresh.mark_dropped()
  expect fresh.next_write() is none

  var log = restored_log(after: at(5, 1), [1])
  for _ in 0..2 { log.mark_dropped() }
  expect log.next_write() is none
  append(edit log)
  writes(edit log, after: 6, [1])
}

test "entries that were replaced aren't written again after a drop" {
  var log = saved_log([1, 1])
  _ = log.accept(batch_of(at(2, 1), [1]))
  writes(edit log, after: 2, [1])
  _ = log.accept(batch_of(at(1, 1), [2]))
  writes(edit log, after: 1, [2])
  log.mark_dropped()
  expect log.saved() == 1
  expect log.mark_saved(writes(edit log, after: 1, [2])) and log.saved() == 2
}

test "a dropped snapshot is brought again, until a notice says that it's stored" {
  var log = log_owing_snapshot()
  writes(edit log, after: 3, [], own)
  log.mark_dropped()
  expect log.mark_saved(writes(edit log, after: 3, [], own))

  append_and_write(edit log)
  log.mark_dropped()
  writes(edit log, after: 3, [1])
}

test "a leader's snapshot is brought after each drop, and isn't loaded until it's saved" {
  var log = saved_log([1])
  log.commit(at(1, 1))
  _ = log.install(sent)
  _ = log.accept(batch_of(at(5, 2), [2]))
  var id = writes(edit log, after: 5, [2], sent)
  for _ in 0..2 {
    log.mark_dropped()
    expect log.saved() == 1
    id = writes(edit log, after: 5, [2], sent)
    expect log.next_to_apply() is none
  }

  expect log.mark_saved(id) and log.saved() == 6
  expect log.next_to_apply() is some(:load(snapshot)) and snapshot == sent
}

test "a reply is still renewed after a drop, and its leader commits" {
  var a = saved_log([]), b = saved_log([])
  var leader = Leader.new(a, term: 1, followers: 1, max_entries: 1, window: 1)
  append(edit a)
  save(edit a)
  leader.take_reply(edit a, b.receive(leader.next_message(a, 0) else panic("it searches first")))
  reply = b.receive(leader.next_message(a, 0) else panic("it has an entry to send"))

  writes(edit b, after: 0, [1])
  b.mark_dropped()
  expect b.renew(reply).acknowledged == 0
  b.mark_saved(writes(edit b, after: 0, [1]))
  expect b.renew(reply).acknowledged == 1
  expect leader.take_reply(edit a, b.renew(reply)) and a.committed == 1
}

test "a later write's notice says that the snapshot is stored, and an earlier one's doesn't" {
  var log = saved_log([1, 1])
  apply_through(edit log, 2)
  earlier = append_and_write(edit log)
  compact_through(edit log, 2)
  writes(edit log, after: 3, [], own)
  later = append_and_write(edit log)
  append_and_write(edit log)
  log.mark_dropped()
  if each(true, false) {
    expect log.mark_saved(later)
    writes(edit log, after: 4, [1])
  } else {
    expect log.mark_saved(earlier)
    writes(edit log, after: 3, [1, 1], own)
  }
}

test "the notice of one snapshot says nothing of the next" {
  var log = log_owing_snapshot()
  id = writes(edit log, after: 3, [], own)
  _ = log.install(sent)
  writes(edit log, after: 5, [], sent)
  expect log.mark_saved(id)
  log.mark_dropped()
  writes(edit log, after: 5, [], sent)
}

// Storage deletes entry 2 as it starts the new write, so a crash would lose what the notice saved.
test "a notice is ignored once its entries have been handed out again" {
  var log = saved_log([1])
  finished = append_and_write(edit log)
  append_and_write(edit log)
  log.commit(at(2, 1))
  log.mark_dropped()
  again = writes(edit log, after: 1, [1, 1])
  expect not log.mark_saved(finished) and log.saved() == 1
  expect log.mark_applied(2) fails :not_ready
  expect log.mark_saved(again) and log.saved() == 3
}

test "a notice is ignored even if a drop's next write brings just the same entries" {
  var log = TextLog.new("")
  first = append_and_write(edit log)
  log.mark_dropped()
  second = writes(edit log, after: 0, [1])
  expect not log.mark_saved(first) and log.saved() == 0
  expect log.mark_saved(second) and log.saved() == 1
}

test "a notice still counts if it ends where a drop's next write starts" {
  var log = log_owing_snapshot()
  finished = writes(edit log, after: 3, [], own)
  append_and_write(edit log)
  log.mark_dropped()
  writes(edit log, after: 3, [1], own)
  expect log.mark_saved(finished)

  log.mark_dropped()
  writes(edit log, after: 3, [1])
}

test "a notice still counts if a leader's snapshot has moved a drop's next write past its end" {
  var log = saved_log([])
  finished = append_and_write(edit log)
  log.commit(at(1, 1))
  _ = log.install(sent)
  log.mark_dropped()
  writes(edit log, after: 5, [], sent)
  expect log.mark_saved(finished) and log.saved() == 1
}
