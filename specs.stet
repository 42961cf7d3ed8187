// The terms that the claims and the laws are written in. None of this runs, and it's kept apart
// from the code that it checks, however alike they look.
part of termlog

// Entries

pub spec fn terms_never_decrease<Command: Owned>(first: Int, entries: [Entry<Command>]) -> Bool {
  every later in 0..entries.size {
    first <= entries[later].term
      and every earlier in 0..later { entries[earlier].term <= entries[later].term }
  }
}

pub spec fn can_follow<Command: Owned>(start: Position, entries: [Entry<Command>]) -> Bool {
  start.index + entries.size <= Int.max_value() and terms_never_decrease(start.term, entries)
}

// Whether a log that ends at `end` could have this position.
pub spec fn is_within(position: Position, end: Position) -> Bool {
  position.index <= end.index and position.term <= end.term
}

// The log has an entry of this term at this index, or its snapshot may stand for one.
pub spec fn TermLog.holds(self, index: Int, term: Int) -> Bool {
  offset = index - @snapshot.last.index
  if offset < 0 { return term <= @snapshot.last.term }
  if offset == 0 { return term == @snapshot.last.term }
  offset <= @entries.size and @entries[offset - 1].term == term
}

// For a position that this log lacks, whether a copy that has it must differ in a committed entry.
pub spec fn TermLog.committed_rules_out(self, missing: Position) -> Bool {
  missing.index <= @committed or (@term_at(@committed) is some(term) and missing.term < term)
}

// The log holds each of the batch's entries, as far as this index.
pub spec fn TermLog.matches(self, batch: Batch<Command>, through: Int) -> Bool {
  every offset, entry in batch.entries {
    index = batch.after.index + offset + 1
    index > through or @holds(index, entry.term)
  }
}

// From this log's snapshot through this index, the other log has the very same entries.
pub spec fn TermLog.shares_entries(self, other: TermLog<Command, State>, through: Int) -> Bool {
  every index in @snapshot.last.index + 1..=through { identical(@get(index), other.get(index)) }
}

// The entries through this index are as they were, apart from those that a snapshot now stands for.
pub spec fn TermLog.preserves_entries(self, before: TermLog<Command, State>, through: Int) -> Bool {
  start = @snapshot.last.index
  before.snapshot.last.index <= start
    and (start > through or before.has(@snapshot.last))
    and @shares_entries(before, through)
}

// The log is as it was, except that it may have committed further.
pub spec fn TermLog.only_commits(self, before: TermLog<Command, State>) -> Bool {
  @committed >= before.committed and identical(self, TermLog { ..before, committed: @committed })
}

// What storage is owed

// Storage is owed the entries after this index.
pub spec fn TermLog.owes_after(self) -> Int {
  if @has_dropped() { max(@saving.saved, @snapshot.last.index) } else { @saving.handed_out }
}

pub spec fn TermLog.owes_snapshot(self) -> Bool {
  match @saving.snapshot {
    :unwritten => true
    :handed_out(_) => @has_dropped()
    :stored => false
  }
}

// All of the log has been handed to storage, and none of it is owed again.
pub spec fn TermLog.owes_nothing(self) -> Bool {
  @owes_after() == @snapshot.last.index + @entries.size and not @owes_snapshot()
}

// Whatever differs from this earlier version of the log will go into the next write.
pub spec fn TermLog.owes_changes_since(self, written: TermLog<Command, State>) -> Bool {
  written.snapshot.last.index <= @snapshot.last.index
    and (@owes_snapshot() or identical(@snapshot, written.snapshot))
    and @shares_entries(written, @owes_after())
    and (not @owes_nothing() or @entries.size == written.entries.size)
}

// A new snapshot has yet to be written, and any other has got no further than it had.
spec fn TermLog.tracks_new_snapshot(self, before: TermLog<Command, State>) -> Bool {
  is_same = identical(@snapshot, before.snapshot)
  @saving.snapshot == if is_same { before.saving.snapshot } else { :unwritten }
}

// No entry counts as handed out unless it already did, and hasn't been replaced since.
spec fn TermLog.hands_out_nothing(self, before: TermLog<Command, State>) -> Bool {
  @saving.handed_out <= max(before.saving.handed_out, @snapshot.last.index)
    and @shares_entries(before, @saving.handed_out)
}

// The log's end isn't saved, and no write so far can save it. That has to be so whenever the end
// moves, since storage may hold a tail that the log has lost.
spec fn TermLog.needs_new_write(self) -> Bool {
  @saved() < @last().index and every id: WriteId {
    if @awaits(id) { id.through < @last().index }
  }
}

// There's a drop that no write has made up for yet.
pub spec fn TermLog.has_dropped(self) -> Bool { @saving.has_dropped }

pub spec fn TermLog.is_snapshot_stored(self) -> Bool { @saving.snapshot == :stored }

// Notices

pub spec fn TermLog.restarts(self) -> Int { @saving.restarts }

pub spec fn TermLog.has_issued(self, id: WriteId) -> Bool { id.number < @saving.next_number }

// Whether a notice of this write would count.
pub spec fn TermLog.awaits(self, id: WriteId) -> Bool { @saving.awaits(id) }

// This write brought the snapshot, which isn't yet known to be stored, or came after one that did.
pub spec fn TermLog.vouches_for_snapshot(self, id: WriteId) -> Bool {
  @saving.snapshot is :handed_out(first) and first <= id.number
}

// Each awaited write ends at an entry that the log holds. A notice that says the snapshot is stored
// also saves all that the snapshot stands for.
spec fn TermLog.notices_fit(self) -> Bool {
  start = @snapshot.last.index
  (not @is_snapshot_stored() or start <= @saving.saved) and every id: WriteId {
    if @awaits(id) {
      @holds(id.through, id.term) and (not @vouches_for_snapshot(id) or start <= id.through)
    }
  }
}

// An earlier write's notice is only awaited if it was before, and none of its entries is replaced.
spec fn TermLog.awaits_only_intact_writes(self, before: TermLog<Command, State>) -> Bool {
  every id: WriteId {
    if before.has_issued(id) and @awaits(id) {
      before.awaits(id) and @preserves_entries(before, id.through)
    }
  }
}

// Through this index, what was saved still is, and each notice that was awaited still is.
pub spec fn TermLog.undoes_no_save(self, before: TermLog<Command, State>, through: Int) -> Bool {
  @saved() >= min(before.saved(), through) and every id: WriteId {
    if id.through <= through and before.awaits(id) { @awaits(id) }
  }
}

// Replies

// The lower of the outcome's index and what's saved, or nothing for a refusal.
pub spec fn TermLog.may_acknowledge(self, outcome: Outcome) -> Int {
  match outcome {
    :refused(_) => 0
    :appended(at) | :truncated(at) | :ignored(at) | :installed(at) => min(at.index, @saving.saved)
  }
}

pub spec fn TermLog.has_stamped(self, stamp: Stamp) -> Bool {
  stamp.restarts == @restarts() and stamp.cuts <= @cuts.size
}

// Since this log made the stamp, it has recorded no replacement of an entry through this index.
pub spec fn TermLog.records_no_cut(self, through: Int, since: Stamp) -> Bool {
  @has_stamped(since) and every cut in since.cuts..@cuts.size { @cuts[cut] >= through }
}

// An earlier reply can only be renewed if it could before, and none of its entries is replaced.
spec fn TermLog.records_every_cut(self, before: TermLog<Command, State>) -> Bool {
  every stamp: Stamp {
    every through in 0..=before.last().index {
      if before.has_stamped(stamp) and @records_no_cut(through, stamp) {
        before.records_no_cut(through, stamp) and @preserves_entries(before, through)
      }
    }
  }
}

// Each reply whose outcome is at this index, and could be renewed, still can.
pub spec fn TermLog.spoils_no_reply(self, before: TermLog<Command, State>, through: Int) -> Bool {
  every stamp: Stamp {
    if before.records_no_cut(through, stamp) { @records_no_cut(through, stamp) }
  }
}

// Earlier names, which users' own claims may still have. Don't use them in the package.

pub spec fn TermLog.keeps(self, before: TermLog<Command, State>, through: Int) -> Bool {
  @preserves_entries(before, through)
}

pub spec fn TermLog.keeps_saving(self, before: TermLog<Command, State>, through: Int) -> Bool {
  @undoes_no_save(before, through)
}

pub spec fn TermLog.has_kept(self, through: Int, since: Stamp) -> Bool {
  @records_no_cut(through, since)
}

pub spec fn TermLog.keeps_replies(self, before: TermLog<Command, State>, through: Int) -> Bool {
  @spoils_no_reply(before, through)
}
