// Storage that follows a log's writes holds all that `saved()` says, wherever a crash stops it.
//
// Each method is one thing that can happen next, and its `require` is all that the proof asks of
// real storage. The type's claims hold after each, and so after any number of them in any order.
part of proved

pub type Replica {
  run: Run,
  snapshot: Snapshot<Text>,
  entries: Map<Int, Entry<Text>> = Map(),
  // How many of the run's writes are durable or torn. Storage is working on the next.
  finished: Size = 0,
  is_past_snapshot: Bool = false,
  // The writes that were dropped after step 2. They stay in the run, but no notice of them comes.
  torn: Set<Int> = Set(),
  // A drop may have left entries missing after this index, until the next write passes step 2.
  gap_after: Int? = none,
  restarts: Int = 0,
  // Every write that was handed out before a crash, however many crashes ago.
  old_writes: List<TextWrite> = [],
}
  claim @run.noticed <= @finished <= @version() <= @run.writes.size
  claim is_part_of(@snapshot, @entries, @run.versions[@version()])
  claim every index in @snapshot.last.index + 1..=@run.versions[@version()].last().index {
    @entries.has(index)
      or (@finished < @run.writes.size and index > @run.writes[@finished].after)
      or (@gap_after is some(gap) and index > gap)
  }

  // Nothing that a drop left missing is saved, or could be saved by a notice that's still to come.
  claim if @gap_after is some(gap) {
    @run.log.saved() <= gap and every n in 0..@finished {
      id = @run.writes[n].id
      @torn.has(n) or not @run.log.awaits(id) or id.through <= gap
    }
  }

  // The next write brings all of that again, as entries or in its snapshot.
  claim if @gap_after is some(gap) {
    not @is_past_snapshot
      and if @finished < @run.writes.size {
        @run.writes[@finished].after <= max(gap, @run.versions[@finished + 1].snapshot.last.index)
      } else {
        @run.log.has_dropped()
      }
  }

  claim if @run.log.has_dropped() { @finished == @run.writes.size }
  claim every n in @torn {
    n < @finished and (n + 1 < @run.writes.size or @run.log.has_dropped())
  }

  // Each write carries the count of the log that handed it out.
  claim @run.log.restarts() == @restarts
  claim every write in @old_writes { write.id.restarts < @restarts }

  // Storage keeps an entry that counts as saved, until its own snapshot stands for that entry.
  claim every pub method {
    @snapshot.last.index >= old @snapshot.last.index
      and every index in @snapshot.last.index + 1..=(old @run.log).saved() {
        identical(@entries.get(index), (old @entries).get(index))
      }
  }

pub fn Replica.new(state: Text) -> Replica {
  log = TextLog.new(state)
  Replica { snapshot: log.snapshot, run: Run.new(log) }
}

pub fn Replica.make(edit self, call: Call) {
  require call is not :next_write | :mark_saved(_) | :mark_dropped

  @run.make(call)
}

pub fn Replica.start_write(edit self) { @run.start_write() }

// A notice may come late, twice or out of order, but not before its write is durable.
pub fn Replica.give_notice(edit self, number: Size) {
  require number < @finished and not @torn.has(number)

  @run.give_notice(number)
}

// A notice may also outlive any number of crashes, and then it never counts.
pub fn Replica.give_old_notice(edit self, number: Size) -> Bool {
  require number < @old_writes.size

  claim not result and identical(self, old self)

  @run.log.mark_saved(@old_writes[number].id)
}

// Step 1 of a write, for one entry. A retry may come back to this from any later step.
pub fn Replica.delete_tail_entry(edit self, index: Int) {
  require @finished < @run.writes.size and index > @run.writes[@finished].after

  @entries.swap_remove(index)
}

// Step 2, which can't be torn. It's passed even by a write that has no snapshot.
pub fn Replica.store_snapshot(edit self) {
  require @finished < @run.writes.size
  require every index, _ in @entries { index <= @run.writes[@finished].after }

  if @run.writes[@finished].snapshot is some(snapshot) { @snapshot = snapshot }
  @is_past_snapshot = true
  @gap_after = none
}

pub fn Replica.delete_compacted_entry(edit self, index: Int) {
  require index <= @snapshot.last.index

  @entries.swap_remove(index)
}

// Step 3, for one entry.
pub fn Replica.store_entry(edit self, offset: Size) {
  require @is_past_snapshot and offset < @run.writes[@finished].entries.size

  write = @run.writes[@finished]
  @entries[write.after + offset + 1] = write.entries[offset]
}

pub fn Replica.finish_write(edit self) {
  require @is_past_snapshot
  require has_entries_of(@entries, @run.writes[@finished])

  @finished += 1
  @is_past_snapshot = false
}

fn has_entries_of(stored: Map<Int, Entry<Text>>, write: TextWrite) -> Bool {
  last = write.after.checked_add(write.entries.size) else panic("the log had these entries")
  last == write.after or every index in write.after + 1..=last { stored.has(index) }
}

// Drops the unfinished writes, wherever the oldest has got to.
pub fn Replica.drop_writes(edit self) {
  if @run.writes.get(@finished) is some(oldest) {
    @gap_after = min(oldest.after, @gap_after else oldest.after)
  }

  if @is_past_snapshot {
    @torn.add(@finished)
    @finished += 1
    @is_past_snapshot = false
  }

  @run.drop_writes(kept: @finished)
}

// However many writes were dropped, the whole log is saved once storage has done the later ones and
// given notice of the last.
pub fn Replica.give_last_notice(edit self) {
  proved require @run.log.owes_nothing() and @finished == @run.writes.size

  claim @run.log.saved() == @run.log.last().index

  if @finished > 0 and not @torn.has(@finished - 1) { @give_notice(@finished - 1) }
}

// Loses the log and the writes in flight, and starts again from what storage holds.
pub fn Replica.crash(edit self, restarts: RestartCount) {
  require restarts > @restarts

  spec lost = old @run.log
  spec saved = lost.saved()

  claim succeeds

  // Nothing that was saved is lost.
  claim @run.log.last().index >= saved and lost.preserves_entries(@run.log, saved)

  // Any of the lost log's notices may still come.
  claim identical(@old_writes, old @old_writes + old @run.writes)

  // Nothing is made up, as it would be by joining one leader's entries to another's.
  claim any earlier in old @run.versions { is_start_of(@run.log, earlier) }

  // With every write handed out and done, nothing at all is lost.
  claim if lost.owes_nothing() and old @finished == old @run.writes.size {
    is_start_of(@run.log, lost) and @run.log.last() == lost.last()
  }

  log = load(@snapshot, @entries, after: @snapshot.last.index, restarts)
  old_writes = @old_writes + @run.writes
  self = Replica { run: Run.new(log), snapshot: @snapshot, entries: @entries, restarts, old_writes }
}

// Whatever storage holds, and wherever the caller starts to read it, each entry is restored at the
// index where storage had it, or there's no log.
pub fn load(
  snapshot: Snapshot<Text>,
  stored: Map<Int, Entry<Text>>,
  after: Index,
  restarts: RestartCount,
) -> TextLog {
  claim if succeeds {
    every index in result.snapshot.last.index + 1..=result.last().index {
      identical(result.get(index), stored.get(index))
    }
  }

  entries = read_to_gap(stored, after)
  first_index = if entries.is_empty() { 0 } else { after + 1 }
  TextLog.restore(snapshot, entries, first_index, restarts)
}

fn read_to_gap(stored: Map<Int, Entry<Text>>, after: Index) -> List<Entry<Text>> {
  claim every offset, entry in result { identical(stored.get(after + offset + 1), some(entry)) }
  claim not stored.has(after + result.size + 1)

  var entries = List<Entry<Text>>()
  while (after + entries.size).checked_add(1) is some(index) and stored.get(index) is some(entry) {
    entries.push(entry)
  }

  entries
}

// Which of the run's versions storage holds, or holds a part of.
spec fn Replica.version(self) -> Int {
  if @is_past_snapshot { @finished + 1 } else { @finished }
}

// Storage has this log's snapshot, and nothing that the log lacks can be read after it.
spec fn is_part_of(snapshot: Snapshot<Text>, entries: Map<Int, Entry<Text>>, log: TextLog) -> Bool {
  identical(snapshot, log.snapshot)
    and not entries.has(log.last().index + 1)
    and every index in snapshot.last.index + 1..=log.last().index {
      not entries.has(index) or identical(entries.get(index), log.get(index))
    }
}

spec fn is_start_of(log: TextLog, whole: TextLog) -> Bool {
  identical(log.snapshot, whole.snapshot) and log.shares_entries(whole, log.last().index)
}
