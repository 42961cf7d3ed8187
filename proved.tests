// A law would also hold if its steps could never be taken, so these take them.
import ./tests/support/logs { at, compact_through, entry, restored_log }

test "the proof's storage can finish its writes, and drop what's compacted" {
  var replica = Replica.new("")
  for command in ["a", "b"] { replica.make(:append(1, command)) }
  replica.start_write()
  replica.store_snapshot()
  for offset in 0..2 { replica.store_entry(offset) }
  replica.finish_write()
  replica.give_notice(0)
  expect replica.run.log.saved() == 2

  replica.make(:commit(at(2, 1)))
  replica.make(:mark_applied(2))
  replica.make(:compact(1, "a"))
  replica.start_write()
  replica.store_snapshot()
  replica.delete_compacted_entry(1)
  replica.crash(restarts: 1)
  expect replica.run.log.snapshot.state == "a" and replica.run.log.entries == [entry(1, "b")]
}

test "an entry that a crash leaves beyond a gap never comes back" {
  var replica = Replica.new("")
  for command in ["a", "b"] { replica.make(:append(1, command)) }
  replica.start_write()
  replica.store_snapshot()
  replica.store_entry(1)
  replica.crash(restarts: 1)
  expect replica.run.log.entries == []

  replica.make(:append(2, "c"))
  replica.start_write()
  replica.delete_tail_entry(2)
  replica.store_snapshot()
  replica.store_entry(0)
  replica.crash(restarts: 2)
  expect replica.run.log.entries == [entry(2, "c")]
}

test "the proof's notices can outlive several crashes" {
  var replica = Replica.new("")
  for restarts in [1, 5] {
    replica.make(:append(1, "a"))
    replica.start_write()
    replica.crash(restarts)
  }

  replica.make(:append(1, "a"))
  replica.start_write()
  expect not replica.give_old_notice(each(0, 1))
}

test "the proof's storage can drop its writes at any step, and then save the whole log" {
  var replica = Replica.new("")
  for command in ["a", "b"] { replica.make(:append(1, command)) }
  replica.start_write()
  for _ in 0..2 {
    if each(false, true) {
      replica.store_snapshot()
      replica.store_entry(1)
    }

    replica.drop_writes()
    replica.start_write()
    replica.delete_tail_entry(2)
  }

  replica.store_snapshot()
  for offset in 0..2 { replica.store_entry(offset) }
  replica.finish_write()
  replica.give_last_notice()
  expect replica.run.log.saved() == 2

  replica.crash(restarts: 1)
  expect replica.run.log.entries == [entry(1, "a"), entry(1, "b")]
}

test "the proof's follower catches up, whatever either side has compacted" {
  terms: List<Term> = [1, 1, 3, 3, 5, 7]
  shared = each(0..=4)
  tails: List<List<Term>> = [[], [4], [4, 4, 6, 6, 6, 6, 6]]
  history = restored_log(after: at(0, 0), terms)
  var leader = copy history, follower = restored_log(after: at(0, 0), terms[..shared] + each(tails))
  compact_through(edit leader, each(0..=6))
  compact_through(edit follower, each(0..=shared))

  // There's at most one refusal for each of the leader's four terms, and a batch for each entry.
  var heard = leader.last()
  for _ in 0..4 + terms.size {
    claim is_copy_through(leader, history, terms.size) and may_follow(follower, history)

    heard = send(history, leader, edit follower, heard, 1).position()
  }

  expect heard == leader.last()
  expect follower.entries == history.entries[follower.snapshot.last.index..]
}

test "the proof's search can be retried, and then answered or refused" {
  var log = restored_log(after: at(0, 0), [1, 1])
  var follower = restored_log(after: at(0, 0), each([1], [1, 1]))
  var leader = Leader.new(log, term: 2, followers: 1, max_entries: 1, window: 1)
  _ = log.append(2, "by 2")
  reply = follower.receive(leader.next_message(log, 0) else panic("it searches first"))
  reply_after_retries(edit leader, edit log, reply, retries: each(0, 3))
  expect leader.next_message(log, 0)?.body is some(:batch(batch)) and batch.after == follower.last()
}

test "the proof's leader gets replies, which can be renewed after other calls" {
  history = restored_log(after: at(0, 0), [1, 3, 3])
  var log = copy history, follower = restored_log(after: at(0, 0), [1, 2])
  compact_through(edit log, each(0, 2))
  var leader = Leader.new(log, term: 3, followers: 1, max_entries: 2, window: 1)
  while deliver(history, edit leader, log, 0, edit follower) is some(reply) {
    claim is_copy_through(log, history, 3) and may_follow(follower, history)

    notices = if follower.next_write() is some(write) {
      [Call.mark_saved(write.id)]
    } else {
      List<Call>()
    }

    leader.take_reply(edit log, renew_late(edit follower, reply, notices))
  }

  expect leader.acknowledged(0) == 3 and log.committed == 3 and follower.committed == 3
}
