// The follower's side: taking a message, and what its reply acknowledges.
import termlog { Body, Message, MessageId, Snapshot }
import ./logs { at, batch_of, log_of }

const id = MessageId { term: 3, follower: 1, number: 7 }

fn message_of(take body: Body<Text, Text>) -> Message<Text, Text> { Message { id, body } }

test "a reply names its message, and acknowledges no more than is saved" {
  var log = log_of([1, 1])
  reply = log.receive(message_of(:batch(batch_of(at(2, 1), [3, 3], committed: 3))))
  expect reply.to == id and reply.outcome == :appended(at(4, 3)) and reply.acknowledged == 2
  expect log.last() == at(4, 3) and log.committed == 3
}

test "a reply doesn't acknowledge a saved tail that may not be the leader's" {
  var log = log_of([1, 2, 2])
  expect log.receive(message_of(:batch(batch_of(at(1, 1), [])))).acknowledged == 1
  expect log.receive(message_of(:batch(batch_of(at(1, 1), [3, 3])))).acknowledged == 1
}

test "a refusal acknowledges nothing" {
  var log = log_of([1, 1])
  reply = log.receive(message_of(:batch(batch_of(at(5, 3), []))))
  expect reply.outcome == :refused(at(2, 1)) and reply.acknowledged == 0
}

test "a snapshot isn't acknowledged before it's saved" {
  var log = log_of([1, 1])
  reply = log.receive(message_of(:snapshot(Snapshot { last: at(2, 3), state: "theirs" })))
  expect reply.outcome == :installed(at(2, 3)) and reply.acknowledged == 0
  expect log.snapshot.state == "theirs"
}

test "a message that conflicts with a committed entry fails" {
  var log = log_of([1, 1])
  log.commit(at(2, 1))
  body = each(
    Body<Text, Text>.batch(batch_of(at(1, 1), [3])),
    :snapshot(Snapshot { last: at(2, 3), state: "" }),
  )
  expect log.receive(message_of(body)) fails :conflicts_with_committed
  expect log.last() == at(2, 1)
}
