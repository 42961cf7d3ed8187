#!/bin/sh
# A program that makes all of the package's calls releases, whatever its commands and states are. A
# release only looks at the calls that a program reaches, so add any new one here.
. test/support/user.sh

# Takes the type of commands and states, a value of it, and any declarations that those need.
expect_release_with() {
  cat >src/main.stet <<STET
import json
import you/termlog { Leader, LogError, Message, Reply, TermLog }

${3-}
type Value = $1
type MyLog = TermLog<Value, Value>

fn value() -> Value { $2 }

fn save(edit log: MyLog) {
  _ = log.next_write()
  log.mark_dropped()
  write = log.next_write() else return
  log.mark_saved(write.id)
}

fn catch_up(edit leader: Leader, edit log: MyLog, number: Int, edit follower: MyLog) {
  leader.retry(number)
  while leader.next_message(log, number) is some(message) {
    reply = follower.receive(json.decode<Message<Value, Value>>(json.encode_deep(message)))
    save(edit follower)
    leader.take_reply(edit log, json.decode<Reply>(json.encode(follower.renew(reply))))
  }
}

fn main() {
  var log = MyLog.new(value()), followers = List.filled(2, MyLog.new(value()))
  var leader = Leader.new(log, term: 1, followers: 2, max_entries: 2, window: 2)
  for _ in 0..3 { _ = log.append(leader.term, value()) }
  save(edit log)
  leader.commit(edit log)
  catch_up(edit leader, edit log, 0, edit followers[0])
  if log.next_to_apply() is some(:run(entries)) { log.mark_applied(entries.size) }
  log.compact(2, value())
  catch_up(edit leader, edit log, 1, edit followers[1])

  restored = MyLog.restore(log.snapshot, log.entries, first_index: 3, restarts: 1)
  var by_hand = MyLog.new(value())
  start = by_hand.install(restored.snapshot).position()
  if restored.batch_for(start, 10) is some(batch) { _ = by_hand.accept(batch) }
  by_hand.commit(log.last())

  Console.print("{leader.acknowledged(leader.followers() - 1)} {followers[1].snapshot.last.index}")
  Console.print("{by_hand.committed} {by_hand.saved()} {by_hand.get(3)?.term == log.term_at(3)}")
  Console.print("{by_hand.has(start)} {by_hand.last_possible_match(start) == start}")
  Console.print("{LogError.not_ready}")
}
STET
  expect_program_prints "3 2
3 0 true
true true
an entry can't be applied until it's committed and saved"
}

new_project tool
expect_release_with Int 7
expect_release_with F64 0.5
expect_release_with 'Text?' none
expect_release_with 'Frozen<List<u8>>' 'Frozen.of(List.filled(9, u8(0)))'
expect_release_with 'Map<Text, Int>' 'Map.of_pairs([("x", 1)])'
expect_release_with Nothing 'Nothing {}' 'data Nothing {}'
expect_release_with Tree ':node([:leaf])' 'type Tree = leaf | node(List<Tree>)'
