// A crash stops storage at each step of a write.
import termlog { Snapshot }
import ./support/fake_storage { FakeStorage, History, HistoryLog, history_of }
import ./support/logs { at }

// Random runs seldom get here, and `restore` couldn't tell that the old tail doesn't belong.
test "a crash while a leader's snapshot is saved never joins it to the old tail" {
  var log = HistoryLog.new([]), storage = FakeStorage {}
  for command in [7, 8, 9] { _ = log.append(3, u64(command)) }
  storage.perform(log.next_write() else panic("the entries are new"))
  _ = log.install(Snapshot { last: at(1, 2), state: [1] })
  for command in [2, 3] { _ = log.append(4, u64(command)) }
  write = log.next_write() else panic("the snapshot is new")

  changes_made = each(0..=6)
  storage.tear(write, changes_made)
  expected: List<History> = [[7, 8, 9], [7, 8], [7], [1], [1], [1, 2], [1, 2, 3]]
  expect history_of(storage.restart()) == expected[changes_made]
  expect storage.entries.has(1) == (changes_made < 4)
}

test "a late notice and a crash lose nothing that's saved, wherever a drop's next write stops" {
  var log = HistoryLog.new([]), storage = FakeStorage {}
  for command in [1, 2] { _ = log.append(1, u64(command)) }
  finished = log.next_write() else panic("the entries are new")
  storage.perform(finished)
  _ = log.append(1, 3)
  storage.tear(log.next_write() else panic("the entry is new"), each(0, 1))
  log.mark_dropped()

  again = log.next_write() else panic("nothing is saved")
  log.mark_saved(finished.id)
  saved = history_of(log)[..log.saved()]
  storage.tear(again, each(0..=storage.count_changes(again)))
  expect history_of(storage.restart()).starts_with(saved)
}
