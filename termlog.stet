// An indexed log for a replicated system. Each entry carries the term of the leader who wrote it.
//
// The log is a plain value that does no input or output. Its caller sends the batches, does the
// writes and runs the commands, and tells the log what has been done.

pub module

must only panic explicitly

// Entries are numbered from 1. Index 0 is the place before the first.
pub type Index = Int where it >= 0

// The numbered reign of a leader.
pub type Term = Int where it >= 0

// Names an entry. A leader writes each index once, so two copies that have the same position have
// the same entries up to there.
pub data Position { index: Index, term: Term }

// An entry's index follows from where it stands, so a list of entries can't have a gap.
pub data Entry<Command: Owned> { term: Term, command: Command }

// The application's state after every entry through `last`.
pub data Snapshot<State: Owned> { last: Position, state: State }

pub type LogError = term_decreases | out_of_indexes

LogError is Shown {
  fn text(self) -> LogLine {
    match self {
      :term_decreases => "an entry's term is lower than the one before it"
      :out_of_indexes => "an entry's index would be too large for an Int"
    }
  }
}

pub type TermLog<Command: Owned, State: Owned> {
  // Stands for the entries that are no longer held.
  pub readonly snapshot: Snapshot<State>,
  // The entries after the snapshot.
  pub readonly entries: List<Entry<Command>>,
  pub readonly committed: Index,
}
  claim terms_never_decrease(@snapshot.last.term, @entries)
  claim @snapshot.last.index <= @committed <= @snapshot.last.index + @entries.size
  claim @snapshot.last.index + @entries.size <= Int.max_value()
  claim every pub method { keeps_committed(old self, self) }

// Makes an empty log, for an application that starts in this state.
pub fn TermLog.new(take state: State) -> TermLog<Command, State> {
  claim result.last() == Position { index: 0, term: 0 }

  TermLog {
    snapshot: Snapshot { last: Position { index: 0, term: 0 }, state },
    entries: [],
    committed: 0,
  }
}

// The position of the last entry, which may be the snapshot's.
pub fn TermLog.last(self) -> Position {
  claim result.index == @snapshot.last.index + @entries.size and @has(result)

  end_of(@snapshot.last, @entries)
}

// Returns none if the index is past the end, or the snapshot stands for it.
pub fn TermLog.get(self, index: Int) -> read Entry<Command>? {
  if index <= @snapshot.last.index { return none }
  @entries.get(index - @snapshot.last.index - 1)
}

// Unlike `get`, this also knows the snapshot's last entry.
pub fn TermLog.term_at(self, index: Int) -> Term? {
  if index == @snapshot.last.index { @snapshot.last.term } else { @get(index)?.term }
}

pub fn TermLog.has(self, position: Position) -> Bool { @term_at(position.index) == position.term }

// Adds a leader's own entry at the end.
pub fn TermLog.append(edit self, term: Term, take command: Command) -> Position fails LogError {
  spec end = (old self).last()

  claim fails == (term < end.term or end.index == Int.max_value())
  claim if fails { identical(self, old self) }
  claim if succeeds { result == @last() }
  claim if succeeds {
    identical(@entries, old @entries + [Entry { term, command: old command }])
  }

  entry = Entry { term, command }
  if term < @last().term { fail :term_decreases }
  if @last().index == Int.max_value() { fail :out_of_indexes }
  @entries.push(entry)
  @last()
}

// Commits every entry through this position, if the log has it, and says whether that was news.
// A leader passes the index that a majority has saved, and its own term, since a majority isn't
// enough to commit an earlier leader's entry.
pub fn TermLog.commit(edit self, through: Position) -> Bool {
  claim result == (@has(through) and through.index > old @committed)
  claim @committed == if result { through.index } else { old @committed }
  claim identical(self, TermLog { ..old self, committed: @committed })

  if through.index <= @committed or not @has(through) { return false }
  @committed = through.index
  true
}

// The position that's reached when these entries follow `start`.
fn end_of<Command: Owned>(start: Position, entries: [Entry<Command>]) -> Position {
  require entries.size <= Int.max_value() - start.index

  Position { index: start.index + entries.size, term: entries.last()?.term else start.term }
}

// The claims above are written in these terms.

pub spec fn terms_never_decrease<Command: Owned>(first: Int, entries: [Entry<Command>]) -> Bool {
  every later in 0..entries.size {
    first <= entries[later].term
      and every earlier in 0..later { entries[earlier].term <= entries[later].term }
  }
}

// Whatever was committed still is, and is the same, unless a snapshot now stands for it.
pub spec fn keeps_committed<Command: Owned, State: Owned>(
  before: TermLog<Command, State>,
  after: TermLog<Command, State>,
) -> Bool {
  start = after.snapshot.last.index
  before.committed <= after.committed
    and before.snapshot.last.index <= start
    and (start > before.committed or before.has(after.snapshot.last))
    and every index in start + 1..=before.committed {
      identical(after.get(index), before.get(index))
    }
}
