import json { Json }
import termlog { Batch, Outcome, Snapshot }

type Message = batch(Batch<Text>) | snapshot(Snapshot<Text>) | reply(Outcome)

Message is Json

test "a user's message type can carry what replicas send" (message: Message) {
  expect json.decode<Message>(json.encode(message)) == message
}

test "a negative index is refused as it's read" {
  expect json.try_decode<Message>(`{"reply":{"refused":{"index":1,"term":1}}}`) is not none
  expect json.try_decode<Message>(`{"reply":{"refused":{"index":-1,"term":1}}}`) is none
}
