import json { Json }
import termlog { Batch, Outcome, Reply, Snapshot }

type Message = batch(Batch<Text>) | snapshot(Snapshot<Text>) | reply(Outcome)

Message is Json

test "a user's message type can carry what replicas send" (message: Message) {
  expect json.decode<Message>(json.encode(message)) == message
}

test "a negative index is refused as it's read from JSON" {
  expect json.try_decode<Message>(`{"reply":{"refused":{"index":1,"term":1}}}`) is not none
  expect json.try_decode<Message>(`{"reply":{"refused":{"index":-1,"term":1}}}`) is none
}

test "a leader's message survives JSON" (message: termlog.Message<Text, List<Int>>) {
  expect json.decode<termlog.Message<Text, List<Int>>>(json.encode(message)) == message
}

test "a reply survives JSON" (reply: Reply) {
  expect json.decode<Reply>(json.encode(reply)) == reply
}

data Order { item: Text, count: Int }
type Packet = message(termlog.Message<Order, List<Order>>) | reply(Reply)

Packet is Json

test "a user's own type can carry messages and replies as JSON" (packet: Packet) {
  expect json.decode<Packet>(json.encode(packet)) == packet
}
