// Laws about several calls, each written as a function that makes them. They're in laws/, and this
// file has only what they share. It's all here for its proofs, and users can't import it.

// This covers the whole package, through the import below. It can't go in a module that users load,
// since their releases would then have to prove the guards again, for their own types, and can't.
must only panic explicitly

import ./termlog {
  Batch, Entry, Index, Leader, LogError, Message, Outcome, Position, Reply, RestartCount, Snapshot,
  Term, TermLog, Write, WriteId,
}

part laws/sending, laws/replying, laws/searching, laws/writes, laws/storage

pub type TextLog = TermLog<Text, Text>

// Each call that changes a log. The laws cover just these, so add any new one here.
pub type Call =
  | append(Term, Text)
  | accept(Batch<Text>)
  | install(Snapshot<Text>)
  | receive(Message<Text, Text>)
  | commit(Position)
  | next_write
  | mark_saved(WriteId)
  | mark_dropped
  | mark_applied(Index)
  | compact(Index, Text)

fn make(edit log: TextLog, call: Call) {
  match call {
    :append(term, command) => _ = log.append(term, command)
    :accept(batch) => _ = log.accept(batch)
    :install(snapshot) => _ = log.install(snapshot)
    :receive(message) => _ = log.receive(message)
    :commit(through) => log.commit(through)
    :next_write => _ = log.next_write()
    :mark_saved(id) => log.mark_saved(id)
    :mark_dropped => log.mark_dropped()
    :mark_applied(through) => log.mark_applied(through)
    :compact(through, state) => log.compact(through, state)
  }
}
