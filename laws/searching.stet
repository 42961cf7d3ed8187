// Retries can't keep a search going, however many come before a reply does.
part of proved

// The reply is to one of the empty batches of a search that's under way.
pub fn reply_after_retries(edit leader: Leader, edit log: TextLog, reply: Reply, retries: Size) {
  proved require leader.search_awaits(reply.to) and reply.acknowledged <= log.last().index

  claim leader.goes_on_from(reply)

  for _ in 0..retries {
    invariant leader.search_awaits(reply.to)

    leader.retry(reply.to.follower)
    _ = leader.next_message(log, reply.to.follower)
  }

  leader.take_reply(edit log, reply)
}
