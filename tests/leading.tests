// The leader's side. A leads B and C, with 2 entries to a batch and a window of 2.
import termlog { Leader, MessageId, Reply, Term }
import ./support/logs {
  TextLog, TextMessage, answer, at, batch_of, compact_through, entries_of, restored_log, save,
  saved_log, write_of,
}

const to_b = 0
const to_c = 1

data Node { log: TextLog, leader: Leader }

fn lead(take log: TextLog, term: Term, followers: Size = 2) -> Node {
  Node { leader: Leader.new(log, term, followers, max_entries: 2, window: 2), log }
}

fn Node.append_and_save(edit self, count: Size) {
  for _ in 0..count { _ = @log.append(@leader.term, "by {@leader.term}") }
  save(edit @log)
}

fn Node.hear(edit self, reply: Reply) { @leader.take_reply(edit @log, reply) }

fn describe(message: TextMessage) -> Text {
  match message.body {
    :snapshot(snapshot) => "snapshot {snapshot.last.index}:{snapshot.last.term}"
    :batch(batch) => match batch.entries.size {
      0 => "empty after {batch.after.index}:{batch.after.term}"
      1 => "entry {batch.after.index + 1}"
      size => "entries {batch.after.index + 1} to {batch.after.index + size}"
    }
  }
}

// Expects these messages and then no more, and returns them.
fn Node.sends(edit self, follower: Int, expected: [Text]) -> ignorable List<TextMessage> {
  var messages = List<TextMessage>()
  while @leader.next_message(@log, follower) is some(message) { messages.push(message) }
  expect messages.map(describe) == expected
  messages
}

fn Node.sends_one(edit self, follower: Int, expected: Text) -> ignorable TextMessage {
  @sends(follower, [expected])[0]
}

fn log_with_only_snapshot() -> TextLog { restored_log(after: at(5, 1), []) }

// A leads in term 1 with 7 entries, and has sent B entries 1 to 4, in the two batches returned.
fn start_streaming() -> (Node, TextLog, TextMessage, TextMessage) {
  var a = lead(saved_log([]), term: 1), b = saved_log([])
  a.append_and_save(7)
  a.hear(answer(edit b, a.sends_one(to_b, "empty after 0:0")))
  batches = a.sends(to_b, ["entries 1 to 2", "entries 3 to 4"])
  (a, b, batches[0], batches[1])
}

test "a term below the log's last can't lead" {
  expect lead(saved_log([1, 2, 2]), term: 1) fails :term_decreases
  expect lead(saved_log([1, 2, 2]), term: 2).leader.followers() == 2
}

test "a snapshot goes alone, and never straight after a retry" {
  var a = lead(log_with_only_snapshot(), term: 2), b = saved_log([])
  a.append_and_save(1)
  refusal = answer(edit b, a.sends_one(to_b, "empty after 5:1"))
  expect refusal.outcome == :refused(at(0, 0))
  a.hear(refusal)
  a.sends_one(to_b, "snapshot 5:1")

  a.leader.retry(to_b)
  a.hear(answer(edit b, a.sends_one(to_b, "empty after 5:1")))
  expect answer(edit b, a.sends_one(to_b, "snapshot 5:1")).outcome == :installed(at(5, 1))

  a.leader.retry(to_b)
  a.hear(answer(edit b, a.sends_one(to_b, "empty after 5:1")))
  expect a.leader.acknowledged(to_b) == 5
  a.sends_one(to_b, "entry 6")
}

test "a follower's first message is never the snapshot" {
  var a = lead(saved_log([]), term: 1)
  a.append_and_save(3)
  compact_through(edit a.log, 3)
  a.sends_one(to_c, "empty after 3:1")
}

test "a snapshot may follow a batch, whose reply doesn't answer it" {
  var (a, b, p, q) = start_streaming()
  compact_through(edit a.log, 6)
  a.sends(to_b, [])
  a.hear(answer(edit b, p))
  snapshot = a.sends_one(to_b, "snapshot 6:1")
  a.hear(answer(edit b, q))
  a.sends(to_b, [])
  a.hear(answer(edit b, snapshot))
  a.sends_one(to_b, "entry 7")
}

test "a follower needs another snapshot only if compaction has passed it" {
  var a = lead(log_with_only_snapshot(), term: 2), b = saved_log([]), c = log_with_only_snapshot()
  a.hear(answer(edit b, a.sends_one(to_b, "empty after 5:1")))
  snapshot = a.sends_one(to_b, "snapshot 5:1")

  a.append_and_save(2)
  a.hear(answer(edit c, a.sends_one(to_c, "empty after 5:1")))
  a.hear(answer(edit c, a.sends_one(to_c, "entries 6 to 7")))
  expect a.log.committed == 7
  a.log.mark_applied(7)

  waits = each(false, true)
  a.log.compact(if waits { a.leader.acknowledged(to_b) } else { 7 }, "")
  a.hear(answer(edit b, snapshot))
  a.sends_one(to_b, if waits { "entries 6 to 7" } else { "snapshot 7:2" })
}

test "a retry searches from the last message's end, and old replies then only acknowledge" {
  var (a, b, p, q) = start_streaming()
  refusal = answer(edit b, q)
  a.leader.retry(to_b)
  a.hear(refusal)
  a.sends_one(to_b, "empty after 4:1")
  a.hear(answer(edit b, p))
  expect a.leader.acknowledged(to_b) == 2 and a.leader.acknowledged(to_c) == 0
  a.sends(to_b, [])
}

test "a reply to a search's earlier empty batch counts as the reply to its latest" {
  var a = lead(saved_log([]), term: 1, followers: 1), b = saved_log([])
  a.append_and_save(1)
  p = a.sends_one(to_b, "empty after 0:0")
  a.leader.retry(to_b)
  q = a.sends_one(to_b, "empty after 0:0")

  a.hear(answer(edit b, p))
  entry = a.sends_one(to_b, "entry 1")
  a.hear(answer(edit b, q))
  a.sends(to_b, [])
  a.hear(answer(edit b, entry))
  expect a.log.committed == 1
}

test "a refusal of an earlier empty batch counts as the latest's, until its search is over" {
  var a = lead(log_with_only_snapshot(), term: 2, followers: 1), b = saved_log([])
  a.append_and_save(1)
  refusal_of_p = answer(edit b, a.sends_one(to_b, "empty after 5:1"))
  a.leader.retry(to_b)
  refusal_of_q = answer(edit b, a.sends_one(to_b, "empty after 5:1"))
  expect [refusal_of_p, refusal_of_q].all(reply => reply.outcome == :refused(at(0, 0)))

  a.hear(refusal_of_p)
  snapshot = a.sends_one(to_b, "snapshot 5:1")
  a.hear(refusal_of_q)
  a.sends(to_b, [])

  a.leader.retry(to_b)
  r = a.sends_one(to_b, "empty after 5:1")
  a.hear(refusal_of_q)
  a.sends(to_b, [])

  a.hear(answer(edit b, snapshot))
  expect a.leader.acknowledged(to_b) == 5
  a.sends(to_b, [])
  a.hear(answer(edit b, r))
  a.sends_one(to_b, "entry 6")
}

test "a reply that comes between a retry and its empty batch only acknowledges" {
  var a = lead(log_with_only_snapshot(), term: 2), b = each(saved_log([]), log_with_only_snapshot())
  a.append_and_save(1)
  reply = answer(edit b, a.sends_one(to_b, "empty after 5:1"))
  a.leader.retry(to_b)
  a.hear(reply)
  expect a.leader.acknowledged(to_b) == b.saved()
  a.sends_one(to_b, "empty after 5:1")

  a.hear(reply)
  a.sends_one(to_b, if reply.outcome is :refused(_) { "snapshot 5:1" } else { "entry 6" })
}

test "a search that goes on from a hint outlasts a retry" {
  var a = lead(saved_log([1, 1, 1]), term: 3, followers: 1)
  var b = restored_log(after: at(2, 1), [2, 2])
  a.append_and_save(1)
  refusal = answer(edit b, a.sends_one(to_b, "empty after 3:1"))
  expect refusal.outcome == :refused(at(2, 1))
  a.hear(refusal)
  q = a.sends_one(to_b, "empty after 2:1")
  a.leader.retry(to_b)
  a.sends_one(to_b, "empty after 2:1")

  a.hear(answer(edit b, q))
  reply = answer(edit b, a.sends_one(to_b, "entries 3 to 4"))
  expect reply.outcome == :truncated(at(4, 3))
  a.hear(reply)
  expect a.log.committed == 4
}

test "a retry straight after the reply that ends a search starts another" {
  var a = lead(saved_log([]), term: 1, followers: 1), b = saved_log([])
  a.append_and_save(1)
  reply_to_p = answer(edit b, a.sends_one(to_b, "empty after 0:0"))
  a.hear(reply_to_p)
  a.leader.retry(to_b)
  q = a.sends_one(to_b, "empty after 0:0")

  a.hear(reply_to_p)
  a.sends(to_b, [])
  a.hear(answer(edit b, q))
  a.sends_one(to_b, "entry 1")
}

test "a retry while streaming starts a new search, which the batches' replies don't end" {
  var a = lead(saved_log([]), term: 1, followers: 1), b = saved_log([])
  a.append_and_save(5)
  a.hear(answer(edit b, a.sends_one(to_b, "empty after 0:0")))
  batches = a.sends(to_b, ["entries 1 to 2", "entries 3 to 4"])
  a.leader.retry(to_b)
  a.sends_one(to_b, "empty after 4:1")

  a.hear(answer(edit b, batches[0]))
  expect a.leader.acknowledged(to_b) == 2 and a.log.committed == 2
  a.sends(to_b, [])
}

test "a reply changes nothing if it's for another term or no message, or acknowledges too much" {
  var (a, b, p, _) = start_streaming()
  reply = answer(edit b, p)
  a.hear(
    each(
      Reply { ..reply, to: MessageId { ..reply.to, term: each(0, 2) } },
      Reply { ..reply, to: MessageId { ..reply.to, follower: each(-1, to_c, 2) } },
      Reply { ..reply, to: MessageId { ..reply.to, number: each(-1, 0, 4) } },
      Reply { ..reply, acknowledged: 8 },
    )
  )
  expect a.leader.acknowledged(to_b) == 0 and a.leader.acknowledged(to_c) == 0
  expect a.log.committed == 0
  a.sends(to_b, [])
}

test "a refusal acknowledges nothing, whatever it says" {
  var (a, b, _, q) = start_streaming()
  a.hear(Reply { ..answer(edit b, q), acknowledged: 4 })
  expect a.leader.acknowledged(to_b) == 0
}

test "a reply answers the earlier messages too, and the last commit is passed on" {
  var (a, b, p, q) = start_streaming()
  reply_to_p = answer(edit b, p)
  a.hear(answer(edit b, q))
  expect a.leader.acknowledged(to_b) == 4 and a.log.committed == 4
  batches = a.sends(to_b, ["entries 5 to 6", "entry 7"])

  a.hear(reply_to_p)
  expect a.leader.acknowledged(to_b) == 4
  a.sends(to_b, [])

  for batch in batches { a.hear(answer(edit b, batch)) }
  expect a.log.committed == 7
  a.hear(answer(edit b, a.sends_one(to_b, "empty after 7:1")))
  expect b.committed == 7
  a.sends(to_b, [])
}

test "a batch that overtakes another starts a search, once" {
  var (a, b, p, q) = start_streaming()
  refusal = answer(edit b, q)
  expect refusal.outcome == :refused(at(0, 0))
  a.hear(refusal)
  empty_batch = a.sends_one(to_b, "empty after 0:0")

  a.hear(answer(edit b, p))
  expect a.leader.acknowledged(to_b) == 2 and a.log.committed == 2
  a.sends(to_b, [])

  a.hear(answer(edit b, empty_batch))
  a.sends(to_b, ["entries 1 to 2", "entries 3 to 4"])
  a.hear(refusal)
  a.sends(to_b, [])
}

test "what a follower took but never saved isn't committed, and is sent again" {
  var (a, b, p, q) = start_streaming()
  early = b.receive(p)
  expect early.acknowledged == 0
  a.hear(early)
  save(edit b)
  a.hear(b.renew(early))
  expect a.log.committed == 2

  reply_to_q = b.receive(q)
  expect reply_to_q.acknowledged == 2
  a.hear(reply_to_q)
  batches = a.sends(to_b, ["entries 5 to 6", "entry 7"])

  b = TextLog.restore(b.snapshot, b.entries[..2], first_index: 1, restarts: 1)
  refusal = answer(edit b, batches[0])
  expect refusal.outcome == :refused(at(2, 1))
  a.hear(refusal)
  a.hear(answer(edit b, a.sends_one(to_b, "empty after 2:1")))
  a.sends(to_b, ["entries 3 to 4", "entries 5 to 6"])
  expect a.log.committed == 2
}

test "an earlier term's entries are only committed along with one of the leader's own" {
  var a = lead(saved_log([1, 2, 2]), term: 4), b = saved_log([1, 3, 3, 3, 3])
  a.append_and_save(1)
  refusal = answer(edit b, a.sends_one(to_b, "empty after 3:2"))
  expect refusal.outcome == :refused(at(1, 1))
  a.hear(refusal)
  a.hear(answer(edit b, a.sends_one(to_b, "empty after 1:1")))
  expect a.leader.acknowledged(to_b) == 1

  batches = a.sends(to_b, ["entries 2 to 3", "entry 4"])
  a.hear(answer(edit b, batches[0]))
  expect a.leader.acknowledged(to_b) == 3 and a.log.committed == 0
  a.hear(answer(edit b, batches[1]))
  expect a.log.committed == 4
}

test "a silent follower gets one empty batch for each retry, and no snapshot" {
  var a = lead(saved_log([]), term: 1), b = saved_log([])
  a.sends_one(to_c, "empty after 0:0")
  a.append_and_save(3)
  a.hear(answer(edit b, a.sends_one(to_b, "empty after 0:0")))
  for batch in a.sends(to_b, ["entries 1 to 2", "entry 3"]) { a.hear(answer(edit b, batch)) }
  expect a.log.committed == 3
  compact_through(edit a.log, 3)
  a.sends(to_c, [])

  for _ in 0..2 {
    a.leader.retry(to_c)
    a.sends_one(to_c, "empty after 3:1")
  }
}

// A leads in term 1, and has appended 1:1 without saving it.
fn lead_with_unsaved_entry(followers: Size) -> Node {
  var a = lead(saved_log([]), term: 1, followers)
  _ = a.log.append(1, "by 1")
  a
}

// Sends A's only entry to an empty follower, and returns the reply that acknowledges it.
fn Node.send_only_entry(edit self, follower: Int) -> Reply {
  var log = saved_log([])
  @hear(answer(edit log, @sends_one(follower, "empty after 0:0")))
  answer(edit log, @sends_one(follower, "entry 1"))
}

test "a leader with no followers commits what it has saved" {
  var a = lead_with_unsaved_entry(followers: 0)
  expect not a.leader.commit(edit a.log) and a.log.committed == 0
  save(edit a.log)
  expect a.leader.commit(edit a.log) and a.log.committed == 1
}

test "two followers can commit an entry that the leader hasn't saved" {
  var a = lead_with_unsaved_entry(followers: 2)
  a.hear(a.send_only_entry(to_b))
  expect a.log.committed == 0
  a.hear(a.send_only_entry(to_c))
  expect a.log.committed == 1 and a.log.next_to_apply() is none
}

test "half isn't a majority, however often a reply arrives" {
  var a = lead_with_unsaved_entry(followers: 3)
  save(edit a.log)
  reply = a.send_only_entry(to_b)
  for _ in 0..3 { expect not a.leader.take_reply(edit a.log, reply) }
  expect a.log.committed == 0
  expect a.leader.take_reply(edit a.log, a.send_only_entry(to_c)) and a.log.committed == 1
}

test "a leader of five commits what any two followers have acknowledged" {
  var a = lead(saved_log([]), term: 1, followers: 4)
  a.append_and_save(4)

  // These are B's, C's and D's replies to each of two batches. E is silent.
  var replies = List<List<Reply>>()
  for follower in 0..3 {
    var log = saved_log([])
    a.hear(answer(edit log, a.sends_one(follower, "empty after 0:0")))
    batches = a.sends(follower, ["entries 1 to 2", "entries 3 to 4"])
    replies.push(batches.map(batch => answer(edit log, batch)))
  }

  a.hear(replies[0][1])
  expect a.log.committed == 0
  a.hear(replies[1][0])
  expect a.log.committed == 2
  a.hear(replies[2][1])
  expect a.log.committed == 4
}

test "a leader that has dropped a write commits once it has made up for it, and is asked to" {
  var a = lead_with_unsaved_entry(followers: 1)
  _ = write_of(edit a.log)
  a.log.mark_dropped()
  a.hear(a.send_only_entry(to_b))
  expect a.leader.acknowledged(to_b) == 1 and a.log.committed == 0

  write = write_of(edit a.log)
  expect write.after == 0 and write.entries == entries_of([1])
  expect a.log.mark_saved(write.id) and a.log.committed == 0
  expect a.leader.commit(edit a.log) and a.log.committed == 1
  a.sends_one(to_b, "empty after 1:1")
}

test "a reply that changes nothing doesn't commit the leader's own save" {
  var a = lead_with_unsaved_entry(followers: 1)
  reply = a.send_only_entry(to_b)
  a.hear(reply)
  save(edit a.log)
  a.hear(Reply { ..reply, acknowledged: 2 })
  expect a.log.committed == 0
  a.hear(reply)
  expect a.log.committed == 1
}

test "an entry that a later leader has replaced isn't acknowledged" {
  var a = lead(saved_log([]), term: 1), b = saved_log([])
  a.append_and_save(1)
  a.hear(answer(edit b, a.sends_one(to_b, "empty after 0:0")))
  reply = b.receive(a.sends_one(to_b, "entry 1"))
  _ = b.accept(batch_of(at(0, 0), [2]))
  save(edit b)
  expect b.renew(reply).acknowledged == 0
  a.hear(b.renew(reply))
  expect a.log.committed == 0
}

test "a reply from the same leader's earlier term doesn't count" {
  var a = lead(saved_log([]), term: 1)
  a.append_and_save(1)
  delayed = a.send_only_entry(to_b)
  expect delayed.acknowledged == 1

  a = lead(a.log, term: 2)
  empty_batch = a.sends_one(to_b, "empty after 1:1")
  a.hear(each(delayed, Reply { ..delayed, to: MessageId { ..empty_batch.id, term: 1 } }))
  expect a.leader.acknowledged(to_b) == 0
  a.sends(to_b, [])
}

// Counts the round trips until an empty follower has acknowledged a new leader's 10,000 entries.
fn count_round_trips(max_entries: Int, window: Int) -> Int {
  var log = saved_log([]), b = saved_log([]), trips = 0
  var leader = Leader.new(log, term: 1, followers: 1, max_entries, window)
  for _ in 0..10_000 { _ = log.append(1, "") }
  while leader.acknowledged(to_b) < 10_000 {
    var replies = List<Reply>()
    while leader.next_message(log, to_b) is some(message) { replies.push(answer(edit b, message)) }
    for reply in replies { leader.take_reply(edit log, reply) }
    trips += 1
  }

  trips
}

test count_round_trips {
  100, 1             => 101
  100, 10            => 11
  100, 100           => 2
  1, Int.max_value() => 2
  Int.max_value(), 1 => 2
}

test "the last index can be sent, acknowledged and committed" {
  top = Int.max_value()
  start = restored_log(after: at(top - 1, 1), [])
  var a = lead(start, term: 2), b = start
  a.append_and_save(1)
  a.hear(answer(edit b, a.sends_one(to_b, "empty after {top - 1}:1")))
  a.hear(answer(edit b, a.sends_one(to_b, "entry {top}")))
  a.hear(answer(edit b, a.sends_one(to_b, "empty after {top}:2")))
  expect a.log.committed == top and b.committed == top
}
