// Laws about several calls, each written as a function that makes them. This file is only here for
// its proofs, and the package's users can't import it.
import ./termlog { Position, TermLog }

pub type TextLog = TermLog<Text, Text>

// The leader probes a follower, is refused, and works out where to probe next.
pub fn probe_again(leader: TextLog, edit follower: TextLog, probe: Position) -> Position? {
  require leader.has(probe)

  // The search moves back, and never past an entry that both copies have.
  claim if succeeds and result is some(next) {
    next.index < probe.index and every shared: Position {
      if leader.has(shared) and follower.has(shared) and shared.index <= probe.index {
        shared.index <= next.index
      }
    }
  }

  // The whole of the probe's term is skipped, unless the follower has some of that term, and then
  // the next probe is for the last of it that the follower has.
  claim if succeeds and result is some(next) { next.term < probe.term or follower.has(next) }

  :refused(hint) = follower.accept(try leader.batch_for(probe, 0)) else return none
  leader.batch_for(hint, 0)?.after
}
