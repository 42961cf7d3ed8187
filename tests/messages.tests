// Messages and replies as JSON.
import json { Json }
import termlog { Batch, Message, Outcome, Reply, Snapshot }
import ./support/logs { TextMessage, at, restored_log }

type OwnMessage = batch(Batch<Text>) | snapshot(Snapshot<Text>) | reply(Outcome)

OwnMessage is Json

test "a user's message type can carry what replicas send" (message: OwnMessage) {
  expect json.decode<OwnMessage>(json.encode(message)) == message
}

test "a negative index is refused as it's read from JSON" {
  expect json.try_decode<OwnMessage>(`{"reply":{"refused":{"index":1,"term":1}}}`) is not none
  expect json.try_decode<OwnMessage>(`{"reply":{"refused":{"index":-1,"term":1}}}`) is none
}

test "a leader's message survives JSON" (message: Message<Text, List<Int>>) {
  expect json.decode<Message<Text, List<Int>>>(json.encode(message)) == message
}

test "a reply survives JSON" (reply: Reply) {
  expect json.decode<Reply>(json.encode(reply)) == reply
}

data Order { item: Text, count: Int }
type Packet = message(Message<Order, List<Order>>) | reply(Reply)

Packet is Json

test "a user's own type can carry messages and replies as JSON" (packet: Packet) {
  expect json.decode<Packet>(json.encode(packet)) == packet
}

// Replicas that run different versions of the package have to understand each other.
test "a message and its reply keep their JSON" {
  id = `{"term":3,"follower":1,"number":7}`
  batch = `{"after":{"index":0,"term":0},"entries":[{"term":3,"command":"a"}],"committed":1}`
  sent = `{"id":` + id + `,"body":{"batch":` + batch + `}}`
  message = json.decode<TextMessage>(sent)
  expect json.encode(message) == sent

  var log = restored_log(after: at(0, 0), [1], restarts: 4)
  expect json.encode(log.receive(message))
    == `{"to":`
      + id
      + `,"outcome":{"truncated":{"index":1,"term":3}},`
      + `"acknowledged":0,"stamp":{"restarts":4,"cuts":1}}`
}
