// What a follower's reply tells a leader, however late the message comes and whatever happens
// before the reply is renewed.
part of proved

pub type TextMessage = Message<Text, Text>

// `receive` is no more than `accept` or `install`, so all that's proved of those holds of it too.
pub proof fn receive_is_accept_or_install(log: TextLog, message: TextMessage) {
  claim identical(after_receive(log, message), after_accept_or_install(log, message))
}

type Answer = returned(Outcome) | failed(LogError)

fn after_receive(take log: TextLog, message: TextMessage) -> (Answer, TextLog) {
  reply = log.receive(message) catch e { return (:failed(e), log) }
  (:returned(reply.outcome), log)
}

fn after_accept_or_install(take log: TextLog, message: TextMessage) -> (Answer, TextLog) {
  outcome = match message.body {
    :batch(batch) => log.accept(batch) catch e { return (:failed(e), log) }
    :snapshot(snapshot) => log.install(snapshot) catch e { return (:failed(e), log) }
  }

  (:returned(outcome), log)
}

// Delivers the leader's next message. `history` is as for `send`.
pub fn deliver(
  history: TextLog,
  edit leader: Leader,
  log: TextLog,
  number: Int,
  edit follower: TextLog,
) -> Reply? {
  require 0 <= number < leader.followers()
  proved require is_copy_through(log, history, log.last().index)
  proved require may_follow(follower, history)

  claim succeeds and may_follow(follower, history)

  // The follower acknowledges only the leader's own entries, and only those that it has saved.
  claim if succeeds and result is some(reply) {
    reply.acknowledged <= follower.saved()
      and is_copy_through(follower, history, reply.acknowledged)
      and (reply.outcome is :refused(_)
        or is_copy_through(follower, history, reply.outcome.position().index))
  }

  // It loses none of those entries, and commits none that the leader hasn't.
  claim every index: Int {
    if is_copy_through(old follower, history, index) { is_copy_through(follower, history, index) }
  }

  claim follower.committed <= max(old follower.committed, log.committed)

  follower.receive(try leader.next_message(log, number))
}

// Whatever happens before a reply is renewed, even a change of leader, it only acknowledges entries
// that are saved, and that have stayed as the message left them.
pub fn renew_late(edit log: TextLog, reply: Reply, meanwhile: [Call]) -> Reply {
  proved require log.has_stamped(reply.stamp) and reply.outcome.position().index <= log.last().index

  spec end = reply.outcome.position().index
  spec term = reply.outcome.position().term
  spec is_undisturbed = (old log).holds(end, term)
    and (old log).records_no_cut(end, reply.stamp)
    and every call in meanwhile { call is not :accept(_) | :install(_) | :receive(_) }

  claim result.acknowledged <= min(end, log.saved())
  claim if result.acknowledged > 0 { log.preserves_entries(old log, end) }

  // The log's own saves, commits and compactions never spoil a reply.
  claim if is_undisturbed { result.acknowledged == log.may_acknowledge(reply.outcome) }

  for call in meanwhile {
    invariant if is_undisturbed {
      log.holds(end, term) and log.records_no_cut(end, reply.stamp)
    }

    invariant log.has_stamped(reply.stamp)
    invariant if log.records_no_cut(end, reply.stamp) { log.preserves_entries(old log, end) }

    make(edit log, call) catch _ { continue }
  }

  log.renew(reply)
}
