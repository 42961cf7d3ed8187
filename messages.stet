// What a leader sends to a follower, and what it gets back.
part of termlog

// What a leader sends: some entries, the one that they follow, and how far it has committed.
pub data Batch<Command: Owned> {
  after: Position,
  entries: List<Entry<Command>>,
  committed: Index = 0,
}

// What `accept` or `install` did. Unless it refused, the log now matches the sender's through the
// position.
pub type Outcome =
  | appended(Position)
  | truncated(Position)  // A conflicting tail was dropped, and the batch's entries took its place.
  | ignored(Position)    // The log already had all that was sent.
  | installed(Position)  // A snapshot took the place of the whole log.
  | refused(Position)    // The log lacks the entry that the batch follows. This is the hint.

// Where the sender should go on from, by passing it to `batch_for`.
pub fn Outcome.position(self) -> Position {
  match self {
    :appended(at) | :truncated(at) | :ignored(at) | :installed(at) | :refused(at) => at
  }
}

// Names one of a leader's messages. Followers are numbered from 0, and each one's messages from 1.
pub data MessageId { term: Term, follower: Int, number: Int }

pub type Body<Command: Owned, State: Owned> = batch(Batch<Command>) | snapshot(Snapshot<State>)

// What a `Leader` sends, for a follower to pass to `receive`.
pub data Message<Command: Owned, State: Owned> { id: MessageId, body: Body<Command, State> }

pub data Reply {
  to: MessageId,
  outcome: Outcome,
  // The follower has saved the leader's log through this index.
  acknowledged: Index,
  // Lets `renew` tell what has been replaced since. The leader doesn't look at it.
  stamp: Stamp,
}

// A point in the life of a log, after this many restarts and then this many replacements. An index
// and a term can't show that an entry was never replaced, since it may have come back, or a
// snapshot may now stand for the one that took its place.
pub data Stamp { restarts: Int, cuts: Size }

pub Message<C: Owned + Json, S: Owned + Json> is Json
pub Reply is Json
