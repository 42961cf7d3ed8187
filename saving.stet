// Tracks how much of a log is saved, while writes to storage are still in flight.

// A log's count of restarts, a write's number, and the index and term at which the log then ended.
//
// It needs the number because an entry can be replaced and later come back from another leader, and
// a late notice of its first write would then vouch for an entry that storage is about to
// overwrite. It needs the count because a restored log uses the numbers again. The index and term
// tell apart most writes of two logs that have the same count.
pub type WriteId {
  internal restarts: Int,
  internal number: Int,
  internal through: Int,
  internal term: Int,
}

pub WriteId is Equal

// An id without the count, which all of a log's writes share. Repeating it would slow a long queue.
data Pending { number: Int, through: Int, term: Int }

fn Pending.of(id: WriteId) -> Pending {
  Pending { number: id.number, through: id.through, term: id.term }
}

pub type Progress {
  pub readonly restarts: Int,
  pub readonly saved: Int,
  // The next write's entries start after this index, unless it has a drop to make up for.
  pub readonly handed_out: Int,
  // Whether storage has dropped its unfinished writes since the latest was handed out.
  pub readonly has_dropped: Bool = false,
  // The writes whose notices would count. Some may have been dropped, but there's no telling which.
  pending: Deque<Pending> = Deque(),
  pub readonly next_number: Int = 0,
  // For each time that entries were replaced, the index of the last one that was kept.
  pub readonly cuts: List<Int> = [],
}
  claim 0 <= @saved <= @handed_out
  claim is_oldest_first(@pending)
  claim every at in 0..@pending.size {
    @pending[at].number < @next_number and @saved <= @pending[at].through <= @handed_out
  }

pub fn Progress.new(saved: Int, restarts: Int) -> Progress {
  require saved >= 0

  Progress { restarts, saved, handed_out: saved }
}

// Returns an id that no earlier write had.
pub fn Progress.start_write(edit self, through: Int, term: Int) -> WriteId {
  require through >= @handed_out

  claim @awaits(result)

  id = WriteId { restarts: @restarts, number: @next_number, through, term }
  @next_number += 1
  @handed_out = through
  @pending.push_back(Pending.of(id))
  id
}

// Writes are done in order, so this also finishes the earlier ones.
pub fn Progress.finish_write(edit self, id: WriteId) -> Bool {
  claim result == (old self).awaits(id)
  claim if result { @saved == id.through } else { identical(self, old self) }
  claim every other: WriteId {
    if @awaits(other) { (old self).awaits(other) }
  }

  if id.restarts != @restarts { return false }
  at = @find(Pending.of(id)) else return false
  @saved = id.through
  drop_oldest(edit @pending, at + 1)
  true
}

fn Progress.find(self, write: Pending) -> Size? {
  claim if result is some(at) { at < @pending.size and @pending[at] == write }
  claim if result is none {
    every at in 0..@pending.size { @pending[at] != write }
  }

  if @pending.first() == write { return 0 }  // Notices mostly come in order, and need no search.
  at = @pending.size.partition_point(at => @pending[at].number < write.number)
  if @pending.get(at) == write { at } else { none }
}

fn drop_oldest(edit writes: Deque<Pending>, count: Size) {
  require count <= writes.size

  claim writes.size == old writes.size - count
  claim every at in 0..writes.size { writes[at] == (old writes)[at + count] }

  for dropped in 0..count {
    invariant writes.size == old writes.size - dropped

    writes.pop_front()
  }
}

// Records that the entries after this index have been replaced.
pub fn Progress.forget_after(edit self, kept: Int) {
  require kept >= 0

  claim every id: WriteId {
    @awaits(id) == ((old self).awaits(id) and id.through <= kept)
  }

  @saved = min(@saved, kept)
  @handed_out = min(@handed_out, kept)
  drop_past(edit @pending, kept)
  @cuts.push(kept)
}

pub fn Progress.mark_dropped(edit self) { @has_dropped = true }

// Goes back to this index, to make up for a drop. The next write will delete what's stored after
// it, so no earlier write's notice can vouch for that any more, even if that write was finished.
pub fn Progress.rewind(edit self, after: Int) {
  require after >= @saved

  claim every id: WriteId {
    @awaits(id) == ((old self).awaits(id) and id.through <= after)
  }

  @handed_out = after
  @has_dropped = false
  drop_past(edit @pending, after)
}

// A point in the life of a log, after this many restarts and then this many replacements. An index
// and a term can't show that an entry was never replaced, since it may have come back, or a
// snapshot may now stand for the one that took its place.
pub data Stamp { restarts: Int, cuts: Size }

pub fn Progress.stamp(self) -> Stamp { Stamp { restarts: @restarts, cuts: @cuts.size } }

// Whether there's been no restart since then, and no entry through this index has been replaced.
pub fn Progress.has_kept(self, through: Int, since: Stamp) -> Bool {
  since.restarts == @restarts
    and since.cuts <= @cuts.size
    and @cuts[since.cuts..].all(kept => kept >= through)
}

// Records that the next write will bring a snapshot in place of the entries through this index.
pub fn Progress.skip_to(edit self, index: Int) {
  require index >= @handed_out

  @handed_out = index
}

fn drop_past(edit writes: Deque<Pending>, kept: Int) {
  claim writes.size <= old writes.size
  claim every at in 0..writes.size { writes[at] == (old writes)[at] }
  claim every at in writes.size..old writes.size { (old writes)[at].through > kept }
  claim writes.size == 0 or writes[writes.size - 1].through <= kept

  while writes.last() is some(write) and write.through > kept {
    invariant every at in 0..writes.size { writes[at] == (old writes)[at] }

    writes.pop_back()
  }
}

// Whether a notice of this write would count.
pub spec fn Progress.awaits(self, id: WriteId) -> Bool {
  id.restarts == @restarts and any at in 0..@pending.size { @pending[at] == Pending.of(id) }
}

spec fn is_oldest_first(writes: Deque<Pending>) -> Bool {
  every later in 0..writes.size {
    every earlier in 0..later {
      writes[earlier].number < writes[later].number
        and writes[earlier].through <= writes[later].through
    }
  }
}
