// A search for an entry that two logs share moves back at each refusal, and retries can't stall it.
part of proved

// The leader sends an empty batch after `tried`, is refused, and works out where to try next.
pub fn search_again(leader: TextLog, edit follower: TextLog, tried: Position) -> Position? {
  require leader.has(tried)

  spec is_held = (old follower).holds(tried.index, tried.term)

  claim fails == (not is_held and (old follower).committed_rules_out(tried))

  // The leader only falls back on its snapshot if the two have no entry to go on from.
  claim if succeeds and result is none and not is_held {
    every shared: Position {
      not (leader.has(shared) and follower.has(shared) and shared.index <= tried.index)
    }
  }

  // The search moves back, and never past an entry that both copies have.
  claim if succeeds and result is some(next) {
    next.index < tried.index and every shared: Position {
      if leader.has(shared) and follower.has(shared) and shared.index <= tried.index {
        shared.index <= next.index
      }
    }
  }

  // The whole of that term is skipped, unless the follower has some of it, and then the next empty
  // batch follows the last of it that the follower has.
  claim if succeeds and result is some(next) { next.term < tried.term or follower.has(next) }

  outcome = follower.accept(try leader.batch_for(tried, 0))
  if outcome is not :refused(_) { return none }
  leader.batch_for(outcome.position(), 0)?.after
}

// However many retries come first, a search that's under way ends at the reply to any of its empty
// batches.
pub fn reply_after_retries(edit leader: Leader, edit log: TextLog, reply: Reply, retries: Size) {
  proved require leader.search_awaits(reply.to) and reply.acknowledged <= log.last().index

  claim leader.goes_on_from(reply)

  for _ in 0..retries {
    invariant leader.search_awaits(reply.to)

    leader.retry(reply.to.follower)
    _ = leader.next_message(log, reply.to.follower)
  }

  leader.take_reply(edit log, reply)
}
