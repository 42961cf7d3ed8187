// Building and accepting batches, and finding where two copies diverge.
import termlog { Batch, Term }
import ./support/logs {
  TextLog, at, batch_of, entries_of, entry, restored_log, terms_of, unsaved_log,
}

test "a batch that overlaps the end adds only what's new" {
  var log = unsaved_log([1, 1])
  batch = Batch { after: at(1, 1), entries: [entry(1, "sent"), entry(2, "sent")] }
  expect log.accept(batch) == :appended(at(3, 2))
  expect log.entries == entries_of([1, 1]) + [entry(2, "sent")]
}

test "a repeated or delayed batch doesn't shorten the log" {
  var log = unsaved_log([1, 1, 2, 2])
  expect log.accept(batch_of(at(0, 0), [1, 1, 2, 2])) == :ignored(at(4, 2))
  expect log.accept(batch_of(at(1, 1), [1])) == :ignored(at(2, 1))
  expect log.accept(batch_of(at(1, 1), [])) == :ignored(at(1, 1))
  expect terms_of(log) == [1, 1, 2, 2]
}

test "the tail is replaced from the first conflict" {
  var log = unsaved_log([1, 1, 3, 3, 3])
  term = each(2, 4)
  batch = Batch { after: at(1, 1), entries: [entry(1, "sent"), entry(term, "sent")] }
  expect log.accept(batch) == :truncated(at(3, term))
  expect log.entries == entries_of([1, 1]) + [entry(term, "sent")]
}

test "a batch that conflicts with a committed entry fails" {
  var log = unsaved_log([1, 2, 2])
  expect log.commit(at(2, 2))
  expect log.accept(batch_of(at(1, 1), [3])) fails :conflicts_with_committed
  expect log.accept(batch_of(at(2, 3), [3])) fails :conflicts_with_committed
  expect log.accept(batch_of(at(9, 1), [])) fails :conflicts_with_committed
  expect terms_of(log) == [1, 2, 2]
  expect log.accept(batch_of(at(2, 2), [3])) == :truncated(at(3, 3))
}

test "a batch that no log could hold fails" {
  var log = unsaved_log([2, 2])
  expect log.accept(batch_of(at(1, 2), [1])) fails :term_decreases
  expect log.accept(batch_of(at(1, 2), [4, 3])) fails :term_decreases
  expect log.accept(batch_of(at(Int.max_value(), 2), [2])) fails :out_of_indexes
  expect terms_of(log) == [2, 2]
}

test "a batch commits no further than its own end" {
  var log = unsaved_log([1, 1, 1])
  _ = log.accept(batch_of(at(1, 1), [1], committed: 9))
  expect log.committed == 2
  _ = log.accept(batch_of(at(3, 1), [], committed: 1))
  expect log.committed == 2
}

test "a refusal's hint skips the terms that the sender can't have" {
  var log = unsaved_log([1, 1, 3, 3, 4, 4])
  expect log.accept(batch_of(at(6, 2), [5], committed: 6)) == :refused(at(2, 1))
  expect log.accept(batch_of(at(6, 3), [])) == :refused(at(4, 3))
  expect log.accept(batch_of(at(90, 5), [])) == :refused(at(6, 4))
  expect log.last() == at(6, 4) and log.committed == 0
}

test "the last possible match has no later index or term, and isn't inside the snapshot" {
  log = restored_log(after: at(2, 1), [3, 3, 5])
  expect log.last_possible_match(at(9, 4)) == at(4, 3)
  expect log.last_possible_match(at(3, 9)) == at(3, 3)
  expect log.last_possible_match(at(4, 2)) == at(2, 1)
  expect log.last_possible_match(each(at(1, 1), at(9, 0))) is none
}

test "a batch has at most as many entries as were asked for" {
  var log = unsaved_log([1, 1, 2, 3])
  expect log.commit(at(3, 2))
  batch = log.batch_for(at(1, 1), 2) else panic("nothing is compacted")
  expect batch.after == at(1, 1) and batch.entries == log.entries[1..3] and batch.committed == 3
  expect log.batch_for(log.last(), 2)?.entries == []
}

// Sends batches until the follower has all of the leader's log, and counts the refusals.
fn catch_up(leader: TextLog, edit follower: TextLog) -> Int {
  var position = leader.last(), refusals = 0
  loop {
    outcome = follower.accept(leader.batch_for(position, 100) else panic("nothing is compacted"))
    position = outcome.position()
    if outcome is :refused(_) { refusals += 1 }
    if position == leader.last() { return refusals }
  }
}

test "the followers in figure 7 of the Raft paper catch up" {
  leader = unsaved_log([1, 1, 1, 4, 4, 5, 5, 6, 6, 6, 8])
  followers: List<List<Term>> = [
    [1, 1, 1, 4, 4, 5, 5, 6, 6],
    [1, 1, 1, 4],
    [1, 1, 1, 4, 4, 5, 5, 6, 6, 6, 6],
    [1, 1, 1, 4, 4, 5, 5, 6, 6, 6, 7, 7],
    [1, 1, 1, 4, 4, 4, 4],
    [1, 1, 1, 2, 2, 2, 3, 3, 3, 3, 3],
  ]

  for terms in followers {
    var follower = unsaved_log(terms)
    expect catch_up(leader, edit follower) == 1
    expect follower.entries == leader.entries
  }
}

test "long terms that alternate between two copies cost one refusal each" {
  leader = unsaved_log([1, 3, 5, 7].flat_map(term => List.filled(1000, Term(term))))
  var follower = unsaved_log([1, 2, 4, 6].flat_map(term => List.filled(1000, Term(term))))
  expect catch_up(leader, edit follower) == 3
  expect follower.entries == leader.entries
}
