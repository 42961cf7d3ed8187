// What a leader's message does to a follower, however late it comes and whatever either has
// compacted.
part of proved

// Sends the batch or snapshot for a follower that was last heard to be at `heard`. `history` is the
// leader's log with nothing compacted, and may have grown since `leader` made the message.
pub fn send(
  history: TextLog,
  leader: TextLog,
  edit follower: TextLog,
  heard: Position,
  max_entries: Size,
) -> Outcome {
  proved require is_copy_through(leader, history, leader.last().index)
  proved require may_follow(follower, history)

  // An honest leader is never taken for a faulty one, by this message or by the next.
  claim succeeds and may_follow(follower, history)

  // The follower vouches for nothing but the leader's own entries.
  claim if succeeds and result is not :refused(_) {
    history.has(result.position()) and is_copy_through(follower, history, result.position().index)
  }

  // It never loses an entry of the leader's, or commits one that the leader hasn't.
  claim every index: Int {
    if is_copy_through(old follower, history, index) { is_copy_through(follower, history, index) }
  }

  claim follower.committed <= max(old follower.committed, leader.committed)

  // Once the two have found an entry that they share, the follower takes all that it's sent.
  claim if succeeds and history.has(heard) and (old follower).holds(heard.index, heard.term) {
    result is not :refused(_)
      and if heard.index < leader.snapshot.last.index {
        result.position() == leader.snapshot.last
      } else {
        result.position().index == min(heard.index + max_entries, leader.last().index)
      }
  }

  batch = leader.batch_for(heard, max_entries) else return follower.install(leader.snapshot)
  spec start = batch.after.index
  spec end = start + batch.entries.size
  spec was = old follower
  prove history.has(batch.after)

  outcome = follower.accept(batch)
  if outcome is :refused(_) { return outcome }

  // Each entry came with the batch, or else stands at or before a position that both already had.
  prove every index in was.snapshot.last.index + 1..=start {
    identical(was.get(index), history.get(index))
  }

  prove follower.shares_entries(history, end)

  outcome
}

// The log's snapshot ends in this history, and its entries through this index are the history's.
spec fn is_copy_through(log: TextLog, history: TextLog, index: Int) -> Bool {
  history.has(log.snapshot.last) and log.shares_entries(history, index)
}

// What elections have to ensure. The leader has all that the follower has committed, and where the
// two have the same position, they have the same entries up to there.
spec fn may_follow(follower: TextLog, history: TextLog) -> Bool {
  is_copy_through(follower, history, follower.committed)
    and every index in follower.snapshot.last.index..=follower.last().index {
      follower.term_at(index) != history.term_at(index) or follower.shares_entries(history, index)
    }
}
