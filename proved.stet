// Laws about several calls, each written as a function that makes them. This file is only here for
// its proofs, and the package's users can't import it.

// This covers the whole package, through the import below. It can't go in a module that users load,
// since their releases would then have to prove the guards again, for their own types, and can't.
must only panic explicitly

import ./termlog {
  Batch, Entry, Index, Leader, LogError, Message, Outcome, Position, Reply, RestartCount, Snapshot,
  Term, TermLog, Write, WriteId,
}

part laws/sending, laws/replying, laws/searching, laws/writes, laws/storage

pub type TextLog = TermLog<Text, Text>

// The leader probes a follower, is refused, and works out where to probe next.
pub fn probe_again(leader: TextLog, edit follower: TextLog, probe: Position) -> Position? {
  require leader.has(probe)

  spec is_held = (old follower).holds(probe.index, probe.term)

  claim fails == (not is_held and (old follower).committed_rules_out(probe))

  // The leader only falls back on its snapshot if the two have no entry to go on from.
  claim if succeeds and result is none and not is_held {
    every shared: Position {
      not (leader.has(shared) and follower.has(shared) and shared.index <= probe.index)
    }
  }

  // The search moves back, and never past an entry that both copies have.
  claim if succeeds and result is some(next) {
    next.index < probe.index and every shared: Position {
      if leader.has(shared) and follower.has(shared) and shared.index <= probe.index {
        shared.index <= next.index
      }
    }
  }

  // The whole of the probe's term is skipped, unless the follower has some of that term, and then
  // the next probe is for the last of it that the follower has.
  claim if succeeds and result is some(next) { next.term < probe.term or follower.has(next) }

  outcome = follower.accept(try leader.batch_for(probe, 0))
  if outcome is not :refused(_) { return none }
  leader.batch_for(outcome.position(), 0)?.after
}

pub type Call =
  | append(Term, Text)
  | accept(Batch<Text>)
  | install(Snapshot<Text>)
  | receive(Message<Text, Text>)
  | commit(Position)
  | next_write
  | mark_saved(WriteId)
  | mark_dropped
  | mark_applied(Index)
  | compact(Index, Text)

fn make(edit log: TextLog, call: Call) {
  match call {
    :append(term, command) => _ = log.append(term, command)
    :accept(batch) => _ = log.accept(batch)
    :install(snapshot) => _ = log.install(snapshot)
    :receive(message) => _ = log.receive(message)
    :commit(through) => log.commit(through)
    :next_write => _ = log.next_write()
    :mark_saved(id) => log.mark_saved(id)
    :mark_dropped => log.mark_dropped()
    :mark_applied(through) => log.mark_applied(through)
    :compact(through, state) => log.compact(through, state)
  }
}

// Whatever happens while a write is in flight, its notice only counts if the log still has what it
// had when the write was handed out.
pub fn give_late_notice(edit log: TextLog, meanwhile: [Call]) -> Bool {
  spec end = (old log).last().index

  claim if result { log.saved() == end and log.preserves_entries(old log, end) }

  write = log.next_write() else return false
  for call in meanwhile {
    invariant log.has_issued(write.id)
    invariant if log.awaits(write.id) { log.preserves_entries(old log, end) }

    make(edit log, call) catch _ { continue }
  }

  log.mark_saved(write.id)
}

// A notice may go astray. Whichever log it came from, it only counts if that log has the same count
// of restarts, and then only for a write that ends at the same entry as its own.
pub fn give_stray_notice(edit log: TextLog, edit other: TextLog) -> Bool {
  spec end = (old other).last()

  claim if result { log.restarts() == other.restarts() }
  claim if result { log.saved() == end.index and log.holds(end.index, end.term) }

  write = other.next_write() else return false
  log.mark_saved(write.id)
}
