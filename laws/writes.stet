// Which notices count, and what a log's writes add up to, over any run of calls.
part of proved

pub type TextWrite = Write<Text, Text>

// Whatever happens while a write is in flight, its notice only counts if the log still has what it
// had when the write was handed out.
pub fn give_late_notice(edit log: TextLog, meanwhile: [Call]) -> Bool {
  spec end = (old log).last().index

  claim if result { log.saved() == end and log.preserves_entries(old log, end) }

  write = log.next_write() else return false
  for call in meanwhile {
    invariant log.has_issued(write.id)
    invariant if log.awaits(write.id) { log.preserves_entries(old log, end) }

    make(edit log, call) catch _ { continue }
  }

  log.mark_saved(write.id)
}

// A notice may go astray. Whichever log it came from, it only counts if that log has the same count
// of restarts, and then only for a write that ends at the same entry as its own.
pub fn give_stray_notice(edit log: TextLog, edit other: TextLog) -> Bool {
  spec end = (old other).last()

  claim if result { log.restarts() == other.restarts() }
  claim if result { log.saved() == end.index and log.holds(end.index, end.term) }

  write = other.next_write() else return false
  log.mark_saved(write.id)
}

// A log, with the writes that it has handed out since it was started, less some that were dropped.
pub type Run {
  log: TextLog,
  writes: List<TextWrite> = [],
  // The log at the start, and then at each write. So the first n writes should store `versions[n]`.
  versions: List<TextLog>,
  // How many of the writes the notices so far have spoken for.
  noticed: Size = 0,
}
  claim @versions.size == @writes.size + 1 and @noticed <= @writes.size
  claim every n in 0..@writes.size { turns_into(@versions[n], @writes[n], @versions[n + 1]) }
  claim @log.owes_changes_since(@versions[@writes.size])

  // No write that may still be in flight disturbs what's saved, or what an earlier one's notice
  // would make saved.
  claim stays_stored(@log, @log.saved(), @writes, @versions, @noticed)
  claim every n in 0..@writes.size { @log.has_issued(@writes[n].id) }
  claim every write in @writes { write.id.restarts == @log.restarts() }
  claim every n in 0..@writes.size {
    id = @writes[n].id
    not @log.awaits(id) or stays_stored(@log, id.through, @writes, @versions, n + 1)
  }

  // Likewise, the snapshot is only known to be stored if storage has it from there on.
  claim if @log.is_snapshot_stored() { has_snapshot_from(@log, @versions, @noticed) }
  claim every n in 0..@writes.size {
    not @log.vouches_for_snapshot(@writes[n].id) or has_snapshot_from(@log, @versions, n + 1)
  }

  // Saving never stalls. With nothing left to write, the latest write's notice saves the whole log.
  claim if @log.owes_nothing() and @log.saved() < @log.last().index {
    @noticed < @writes.size
      and @writes.last() is some(latest)
      and @log.awaits(latest.id)
      and latest.id.through == @log.last().index
  }

// Takes a log as `new` or `restore` returns it.
pub fn Run.new(take log: TextLog) -> Run {
  proved require log.owes_nothing() and log.saved() == log.last().index

  Run { versions: [log], log }
}

// Makes any of the calls that don't deal with storage.
pub fn Run.make(edit self, call: Call) {
  require call is not :next_write | :mark_saved(_) | :mark_dropped

  make(edit @log, call) catch _ {}
}

pub fn Run.start_write(edit self) {
  write = @log.next_write() else return
  @writes.push(write)
  @versions.push(@log)
}

pub fn Run.give_notice(edit self, number: Size) {
  require number < @writes.size

  @log.mark_saved(@writes[number].id)
  @noticed = max(@noticed, number + 1)
}

// Storage drops its unfinished writes, of which all but the first few have left no trace.
pub fn Run.drop_writes(edit self, kept: Size) {
  require @noticed <= kept <= @writes.size

  @log.mark_dropped()
  @writes.truncate(kept)
  @versions.truncate(kept + 1)
}

// Doing this write on storage that holds `before` leaves it holding `after`.
spec fn turns_into(before: TextLog, write: TextWrite, after: TextLog) -> Bool {
  start = after.snapshot.last.index
  identical(after.snapshot, write.snapshot else before.snapshot)
    and before.snapshot.last.index <= start <= write.after
    and write.after + write.entries.size == start + after.entries.size
    and after.shares_entries(before, write.after)
    and every offset, entry in write.entries {
      identical(after.entries[write.after - start + offset], entry)
    }
}

// Storage has the log through this index after the first few writes, and all during the others. If
// that's the whole log, it has no more.
spec fn stays_stored(
  log: TextLog,
  through: Int,
  writes: [TextWrite],
  versions: [TextLog],
  done: Int,
) -> Bool {
  require done >= 0

  (every n in done..writes.size { through <= writes[n].after }) and every n in done..versions.size {
    through <= versions[n].last().index
      and log.preserves_entries(versions[n], through)
      and (through < log.last().index or through == versions[n].last().index)
  }
}

spec fn has_snapshot_from(log: TextLog, versions: [TextLog], done: Int) -> Bool {
  require done >= 0

  every n in done..versions.size { identical(versions[n].snapshot, log.snapshot) }
}
