// A law would also hold if its steps could never be taken, so these take them.

fn entry(term: Term, command: Text) -> Entry<Text> { Entry { term, command } }

test "the proof's storage can finish its writes, and drop what's compacted" {
  var replica = Replica.new("")
  for command in ["a", "b"] { replica.make(:append(1, command)) }
  replica.start_write()
  replica.store_snapshot()
  for offset in 0..2 { replica.store_entry(offset) }
  replica.finish_write()
  replica.give_notice(0)
  expect replica.run.log.saved() == 2

  replica.make(:commit(Position { index: 2, term: 1 }))
  replica.make(:mark_applied(2))
  replica.make(:compact(1, "a"))
  replica.start_write()
  replica.store_snapshot()
  replica.delete_compacted_entry(1)
  replica.crash()
  expect replica.run.log.snapshot.state == "a" and replica.run.log.entries == [entry(1, "b")]
}

test "an entry that a crash leaves beyond a gap never comes back" {
  var replica = Replica.new("")
  for command in ["a", "b"] { replica.make(:append(1, command)) }
  replica.start_write()
  replica.store_snapshot()
  replica.store_entry(1)
  replica.crash()
  expect replica.run.log.entries == []

  replica.make(:append(2, "c"))
  replica.start_write()
  replica.delete_tail_entry(2)
  replica.store_snapshot()
  replica.store_entry(0)
  replica.crash()
  expect replica.run.log.entries == [entry(2, "c")]
}
