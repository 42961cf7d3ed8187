// Storage for the other tests, which does a write one entry at a time and can stop after any.
import termlog { Entry, Position, Snapshot, TermLog, Write }

// The application's state is just the list of commands that it has run.
pub type History = List<u64>

pub type HistoryLog = TermLog<u64, History>

pub fn history_of(log: HistoryLog) -> History {
  log.snapshot.state + log.entries.map(entry => entry.command)
}

pub data FakeStorage {
  snapshot: Snapshot<History> = Snapshot { last: Position { index: 0, term: 0 }, state: [] },
  entries: Map<Int, Entry<u64>> = Map(),
  // Whether it deletes the entries that a snapshot stands for, which a write leaves up to it.
  is_tidy: Bool = true,
  restarts: Int = 0,
}

type Change = delete(Int) | store_snapshot(Snapshot<History>) | store(Int, Entry<u64>)

fn FakeStorage.changes_for(self, write: Write<u64, History>) -> List<Change> {
  stored = @entries.keys().sorted()
  var changes = List<Change>()
  for index in reverse stored {
    if index > write.after { changes.push(:delete(index)) }
  }

  if write.snapshot is some(snapshot) {
    changes.push(:store_snapshot(snapshot))
    for index in stored {
      if @is_tidy and index <= snapshot.last.index { changes.push(:delete(index)) }
    }
  }

  for offset, entry in write.entries { changes.push(:store(write.after + offset + 1, entry)) }
  changes
}

pub fn FakeStorage.count_changes(self, write: Write<u64, History>) -> Size {
  @changes_for(write).size
}

// Makes just the first few of a write's changes.
pub fn FakeStorage.tear(edit self, write: Write<u64, History>, changes_made: Size) {
  changes = @changes_for(write)
  for change in changes[..changes_made] {
    match change {
      :delete(index) => @entries.swap_remove(index)
      :store_snapshot(snapshot) => @snapshot = snapshot
      :store(index, entry) => @entries[index] = entry
    }
  }
}

pub fn FakeStorage.perform(edit self, write: Write<u64, History>) {
  @tear(write, @count_changes(write))
}

pub fn FakeStorage.restart(edit self) -> HistoryLog {
  log = @load()
  @restarts += 1
  log
}

// The log that the next restart would begin with.
pub fn FakeStorage.load(self) -> HistoryLog {
  first_index = @snapshot.last.index + 1
  var entries = List<Entry<u64>>()
  while @entries.get(first_index + entries.size) is some(entry) { entries.push(entry) }

  // In this order, no write leaves a gap, wherever it stops.
  expect @entries.all((index, _) => index <= @snapshot.last.index + entries.size)
  TermLog.restore(@snapshot, entries, first_index, restarts: @restarts + 1)
}
