// The follower's side: taking a message, and what its reply acknowledges.
import termlog { Body, Message, MessageId, Position, Reply, Term }
import ./support/logs {
  TextLog, TextMessage, at, batch_of, compact_through, restored_log, save, saved_log, snapshot_at,
}

const id = MessageId { term: 3, follower: 1, number: 7 }

fn message_of(take body: Body<Text, Text>) -> TextMessage { Message { id, body } }

test "a reply names its message, and acknowledges no more than is saved" {
  var log = saved_log([1, 1])
  reply = log.receive(message_of(:batch(batch_of(at(2, 1), [3, 3], committed: 3))))
  expect reply.to == id and reply.outcome == :appended(at(4, 3)) and reply.acknowledged == 2
  expect log.last() == at(4, 3) and log.committed == 3
}

test "a reply doesn't acknowledge a saved tail that may not be the leader's" {
  var log = saved_log([1, 2, 2])
  expect log.receive(message_of(:batch(batch_of(at(1, 1), [])))).acknowledged == 1
  expect log.receive(message_of(:batch(batch_of(at(1, 1), [3, 3])))).acknowledged == 1
}

test "a refusal acknowledges nothing" {
  var log = saved_log([1, 1])
  reply = log.receive(message_of(:batch(batch_of(at(5, 3), []))))
  expect reply.outcome == :refused(at(2, 1)) and reply.acknowledged == 0
}

test "a snapshot isn't acknowledged before it's saved" {
  var log = saved_log([1, 1])
  reply = log.receive(message_of(:snapshot(snapshot_at(2, 3))))
  expect reply.outcome == :installed(at(2, 3)) and reply.acknowledged == 0
  expect log.snapshot.state == "sent state"
}

test "a message that conflicts with a committed entry fails" {
  var log = saved_log([1, 1])
  log.commit(at(2, 1))
  body = each(Body<Text, Text>.batch(batch_of(at(1, 1), [3])), :snapshot(snapshot_at(2, 3)))
  expect log.receive(message_of(body)) fails :conflicts_with_committed
  expect log.last() == at(2, 1)
}

fn receive_batch(edit log: TextLog, after: Position, terms: [Term]) -> Reply {
  log.receive(message_of(:batch(batch_of(after, terms))))
}

test "a renewed reply acknowledges what's now saved, up to its outcome" {
  var log = saved_log([1])
  reply = receive_batch(edit log, at(1, 1), [3, 3])
  expect log.renew(reply) == reply

  _ = receive_batch(edit log, at(3, 3), [3])
  save(edit log)
  expect log.renew(reply) == Reply { ..reply, acknowledged: 3 }
}

test "a renewed refusal still acknowledges nothing" {
  var log = saved_log([1, 1])
  reply = receive_batch(edit log, at(5, 3), [])
  expect log.renew(reply).acknowledged == 0
}

test "a reply is renewed after its entry is compacted, or later ones are replaced" {
  var log = saved_log([])
  reply = receive_batch(edit log, at(0, 0), [1])
  for term in [2, 3] { _ = receive_batch(edit log, at(1, 1), [term]) }
  save(edit log)
  compact_through(edit log, 2)
  expect log.renew(reply).acknowledged == 1
}

test "a renewed reply acknowledges nothing once its entry is replaced" {
  var log = saved_log([1])
  reply = receive_batch(edit log, at(1, 1), [1])
  _ = receive_batch(edit log, at(1, 1), [2, 2])
  save(edit log)
  expect log.renew(reply).acknowledged == 0

  // The snapshot's position alone can't show that the entry is gone.
  compact_through(edit log, 3)
  expect log.renew(reply).acknowledged == 0
}

// The leader of term 2 could still win again, so the leader of term 1 mustn't commit on this.
test "a renewed reply acknowledges nothing even if its replaced entry comes back" {
  var log = saved_log([])
  reply = receive_batch(edit log, at(0, 0), [1])
  for term in [2, 1] { _ = receive_batch(edit log, at(0, 0), [term]) }
  save(edit log)
  expect log.has(at(1, 1)) and log.renew(log.renew(reply)).acknowledged == 0
}

test "after a leader's snapshot, a renewed reply acknowledges no entry that was uncommitted" {
  var log = saved_log([])
  committed = receive_batch(edit log, at(0, 0), [1])
  uncommitted = receive_batch(edit log, at(1, 1), [1])
  log.commit(at(1, 1))
  installed = log.receive(message_of(:snapshot(snapshot_at(5, 2))))
  save(edit log)
  expect [committed, uncommitted, installed].map(reply => log.renew(reply).acknowledged)
    == [1, 0, 5]
}

test "a reply from before a restart acknowledges nothing" {
  var log = saved_log([])
  reply = receive_batch(edit log, at(0, 0), [1])
  restored = restored_log(after: at(2, 2), [])
  expect restored.renew(reply).acknowledged == 0
}
