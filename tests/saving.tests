// Writes, and the notices that they're durable.
import termlog { Term, WriteId }
import ./support/logs { TextLog, at, batch_of, entries_of, saved_log, unsaved_log, write_of }

test "each entry is handed to storage once, and is saved when the notice comes" {
  var log = unsaved_log([1, 1])
  first = write_of(edit log)
  expect first.after == 0 and first.entries == log.entries
  expect log.next_write() is none
  _ = log.append(1, "c")
  second = write_of(edit log)
  expect second.after == 2 and second.entries == log.entries[2..]
  expect log.saved() == 0
  expect log.mark_saved(first.id) and log.saved() == 2
  expect log.mark_saved(second.id) and log.saved() == 3
}

test "a notice covers the earlier writes, whose own notices are then old news" {
  var log = unsaved_log([1])
  first = write_of(edit log)
  _ = log.append(1, "b")
  second = write_of(edit log)
  expect log.mark_saved(second.id)
  expect not log.mark_saved(each(first.id, second.id))
  expect log.saved() == 2
}

test "replaced entries have to be saved again" {
  var log = saved_log([1, 1, 1])
  _ = log.accept(batch_of(at(1, 1), [2]))
  expect log.saved() == 1
  write = write_of(edit log)
  expect write.after == 1 and write.entries == log.entries[1..]
}

test "a late notice is ignored only if its own entries were replaced" {
  var log = unsaved_log([1])
  kept = write_of(edit log)
  _ = log.append(1, "b")
  replaced = write_of(edit log)
  _ = log.accept(batch_of(at(1, 1), [2, 2]))
  expect not log.mark_saved(replaced.id) and log.saved() == 0
  expect log.mark_saved(kept.id) and log.saved() == 1
}

test "a write that's partly replaced has its other entries saved by the next write's notice" {
  var log = unsaved_log([1, 1, 1])
  first = write_of(edit log)
  _ = log.accept(batch_of(at(2, 1), [2]))
  expect not log.mark_saved(first.id) and log.saved() == 0

  second = write_of(edit log)
  expect second.after == 2 and second.entries == entries_of([2]) and second.snapshot is none
  expect log.mark_saved(second.id) and log.saved() == 3
}

test "a late notice is ignored even if the replaced entry has come back" {
  var log = unsaved_log([1])
  first = write_of(edit log)
  _ = log.accept(batch_of(at(0, 0), [2]))
  overwrite = write_of(edit log)
  _ = log.accept(batch_of(at(0, 0), [1]))
  again = write_of(edit log)
  expect not log.mark_saved(first.id) and not log.mark_saved(overwrite.id) and log.saved() == 0
  expect log.mark_saved(again.id) and log.saved() == 1
}

fn write_one_by_one(edit log: TextLog, term: Term, count: Size) -> List<WriteId> {
  List.filled_by(count, _ => {
    _ = log.append(term, "")
    write_of(edit log).id
  })
}

// This runs out of steps if any kind of notice has to look through the writes in flight.
test "late notices are turned away quickly, however many writes are in flight" {
  kept = 300_000
  var log = TextLog.new(""), other = TextLog.new("")
  ids = write_one_by_one(edit log, 1, 3 * kept)
  strays = write_one_by_one(edit other, 2, 3 * kept)
  _ = log.accept(batch_of(at(2 * kept, 1), [3]))
  expect log.mark_saved(ids[kept - 1]) and log.saved() == kept

  old_news = ids[..kept]
  replaced = ids[2 * kept..]
  for id in old_news + replaced + strays { expect not log.mark_saved(id) }
  for id in ids[kept..2 * kept] { expect log.mark_saved(id) }
  expect log.saved() == 2 * kept
}
