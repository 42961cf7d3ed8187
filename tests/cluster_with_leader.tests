// A cluster whose replicas lead with a `Leader`, and follow with `receive` and `renew`.
import random { Rng }
import termlog { Leader, Message, Reply, Term }
import ./support/cluster { Protocol, follower_count, run_cluster }
import ./support/fake_storage { History, HistoryLog }

type HistoryMessage = Message<u64, History>

data WithLeader {
  leader: Leader? = none,
  // The reply to this term's highest-numbered message, which is renewed after each save.
  reply: Reply? = none,
}

WithLeader is Protocol {
  Request = HistoryMessage
  Response = Reply

  fn following() -> WithLeader { WithLeader {} }

  fn leading(log: HistoryLog, term: Term, edit rng: Rng) -> WithLeader {
    max_entries = rng.between(1, 4)
    window = rng.between(1, 4)
    WithLeader { leader: Leader.new(log, term, follower_count, max_entries, window) }
  }

  fn leads(self) -> Bool { @leader is not none }

  fn send(edit self, log: HistoryLog, follower: Int, edit rng: Rng) -> List<HistoryMessage> {
    edit leader = @leader else panic("only a leader sends")
    if rng.chance(0.2) { leader.retry(follower) }
    var messages = List<HistoryMessage>()
    while leader.next_message(log, follower) is some(message) { messages.push(message) }
    messages
  }

  fn take_response(edit self, edit log: HistoryLog, _follower: Int, response: Reply) {
    edit leader = @leader else panic("only a leader takes replies")
    leader.take_reply(edit log, response)
  }

  fn acknowledged(self, follower: Int) -> Int {
    @leader?.acknowledged(follower) else panic("only a leader has followers")
  }

  fn take_request(edit self, edit log: HistoryLog, request: HistoryMessage) -> Reply {
    reply = log.receive(request)
    if reply.to.number >= (@reply?.to.number else 0) { @reply = reply }
    reply
  }

  fn after_save(self, edit log: HistoryLog) -> Reply? {
    if @leader is some(leader) { leader.commit(edit log) }
    log.renew(try @reply)
  }
}

test "replicas that use a Leader agree, lose nothing that's committed, and catch up" (seed: u32) {
  set_time_limit(120s)
  run_cluster<WithLeader>(seed)
}
