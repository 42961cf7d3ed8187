// Tracks what storage has of a log, what's on its way there, and what it's still owed.

// A log's count of restarts, a write's number, and the index and term at which the log then ended.
//
// It needs the number because an entry can be replaced and later come back from another leader, and
// a late notice of its first write would then vouch for an entry that storage is about to
// overwrite. It needs the count because a restored log uses the numbers again. The index and term
// tell apart most writes of two logs that have the same count.
pub type WriteId {
  internal restarts: Int,
  internal number: Int,
  internal through: Int,
  internal term: Int,
}

pub WriteId is Equal

// An id without the count, which all of a log's writes share. Repeating it would slow a long queue.
data Pending { number: Int, through: Int, term: Int }

fn Pending.of(id: WriteId) -> Pending {
  Pending { number: id.number, through: id.through, term: id.term }
}

// How far a log's snapshot has got on its way to storage.
pub type SnapshotStatus =
  | unwritten
  | handed_out(Int)  // This is the number of the first write that brought it.
  | stored

// What the next write has to bring: the entries after an index, and perhaps the snapshot.
pub data Owed { after: Int, has_snapshot: Bool }

pub type Progress {
  pub readonly restarts: Int,
  pub readonly saved: Int,
  // The next write's entries start after this index, unless it has a drop to make up for.
  pub readonly handed_out: Int,
  pub readonly snapshot: SnapshotStatus = :stored,
  // Whether storage has dropped its unfinished writes since the latest was handed out.
  pub readonly has_dropped: Bool = false,
  // The writes whose notices would count. Some may have been dropped, but there's no telling which.
  pending: Deque<Pending> = Deque(),
  pub readonly next_number: Int = 0,
}
  claim 0 <= @saved <= @handed_out
  claim is_oldest_first(@pending)
  claim every at in 0..@pending.size {
    @pending[at].number < @next_number and @saved <= @pending[at].through <= @handed_out
  }

pub fn Progress.new(saved: Int, restarts: Int) -> Progress {
  require saved >= 0

  Progress { restarts, saved, handed_out: saved }
}

// After a drop, nothing that was handed out can be counted on, unless a notice has come for it.
pub fn Progress.owed(self, snapshot_index: Int) -> Owed {
  if @has_dropped {
    Owed { after: max(@saved, snapshot_index), has_snapshot: @snapshot != :stored }
  } else {
    Owed { after: @handed_out, has_snapshot: @snapshot == :unwritten }
  }
}

// Records a write of all that's owed, and returns an id that no earlier write had. Without
// `inline`, the call slows a long run of small writes.
pub inline fn Progress.start_write(edit self, owed: Owed, through: Int, term: Int) -> WriteId {
  require @saved <= owed.after <= through

  claim @awaits(result)
  claim every id: WriteId {
    id == result or @awaits(id) == ((old self).awaits(id) and id.through <= owed.after)
  }

  // The write deletes what's stored after its start, so no earlier write's notice can vouch for
  // that any more, even if that write was finished.
  if owed.after < @handed_out { remove_past(edit @pending, owed.after) }

  id = WriteId { restarts: @restarts, number: @next_number, through, term }
  @next_number += 1
  @handed_out = through
  @has_dropped = false
  if @snapshot == :unwritten { @snapshot = :handed_out(id.number) }
  @pending.push_back(Pending.of(id))
  id
}

// Writes are done in order, so this also finishes the earlier ones.
pub fn Progress.finish_write(edit self, id: WriteId) -> Bool {
  claim result == (old self).awaits(id)
  claim if result { @saved == id.through } else { identical(self, old self) }
  claim every other: WriteId {
    if @awaits(other) { (old self).awaits(other) }
  }

  if id.restarts != @restarts { return false }
  at = @find(Pending.of(id)) else return false
  @saved = id.through
  if @snapshot is :handed_out(first) and id.number >= first { @snapshot = :stored }
  remove_oldest(edit @pending, at + 1)
  true
}

fn Progress.find(self, write: Pending) -> Size? {
  claim if result is some(at) { at < @pending.size and @pending[at] == write }
  claim if result is none {
    every at in 0..@pending.size { @pending[at] != write }
  }

  if @pending.first() == write { return 0 }  // Notices mostly come in order, and need no search.
  at = @pending.size.partition_point(at => @pending[at].number < write.number)
  if @pending.get(at) == write { at } else { none }
}

// Records that the entries after this index have been replaced.
pub fn Progress.forget_after(edit self, kept: Int) {
  require kept >= 0

  claim every id: WriteId {
    @awaits(id) == ((old self).awaits(id) and id.through <= kept)
  }

  @saved = min(@saved, kept)
  @handed_out = min(@handed_out, kept)
  remove_past(edit @pending, kept)
}

// Records that the log has a new snapshot, which stands for the entries through this index.
pub fn Progress.owe_snapshot(edit self, index: Int) {
  @snapshot = :unwritten
  @handed_out = max(@handed_out, index)
}

pub fn Progress.mark_dropped(edit self) { @has_dropped = true }

fn remove_oldest(edit writes: Deque<Pending>, count: Size) {
  require count <= writes.size

  claim writes.size == old writes.size - count
  claim every at in 0..writes.size { writes[at] == (old writes)[at + count] }

  for removed in 0..count {
    invariant writes.size == old writes.size - removed

    writes.pop_front()
  }
}

fn remove_past(edit writes: Deque<Pending>, kept: Int) {
  claim writes.size <= old writes.size
  claim every at in 0..writes.size { writes[at] == (old writes)[at] }
  claim every at in writes.size..old writes.size { (old writes)[at].through > kept }
  claim writes.size == 0 or writes[writes.size - 1].through <= kept

  while writes.last() is some(write) and write.through > kept {
    invariant every at in 0..writes.size { writes[at] == (old writes)[at] }

    writes.pop_back()
  }
}

// Whether a notice of this write would count.
pub spec fn Progress.awaits(self, id: WriteId) -> Bool {
  id.restarts == @restarts and any at in 0..@pending.size { @pending[at] == Pending.of(id) }
}

spec fn is_oldest_first(writes: Deque<Pending>) -> Bool {
  every later in 0..writes.size {
    every earlier in 0..later {
      writes[earlier].number < writes[later].number
        and writes[earlier].through <= writes[later].through
    }
  }
}
