// Tracks how much of a log is saved, while writes to storage are still in flight.
//
// A notice names a write, and not an index and a term. An entry can be replaced and later come back
// from another leader, and a late notice of its first write would then vouch for an entry that
// storage is about to overwrite.

// A write in flight, none of whose entries has been replaced.
data Pending { id: Int, through: Int }

pub type Progress {
  pub readonly saved: Int,
  // The next write's entries start after this index.
  pub readonly handed_out: Int,
  pending: Deque<Pending> = Deque(),
  pub readonly next_id: Int = 0,
}
  claim 0 <= @saved <= @handed_out
  claim is_oldest_first(@pending)
  claim every at in 0..@pending.size {
    @pending[at].id < @next_id and @saved <= @pending[at].through <= @handed_out
  }

pub fn Progress.new(saved: Int) -> Progress {
  require saved >= 0

  Progress { saved, handed_out: saved }
}

// Returns an id that no earlier write had.
pub fn Progress.start_write(edit self, through: Int) -> Int {
  require through >= @handed_out

  claim @awaits(result, through)

  id = @next_id
  @next_id += 1
  @handed_out = through
  @pending.push_back(Pending { id, through })
  id
}

// Writes are done in order, so this also finishes the earlier ones.
pub fn Progress.finish_write(edit self, id: Int) -> Bool {
  claim if result { (old self).awaits(id, @saved) } else { identical(self, old self) }
  claim every through: Int {
    if (old self).awaits(id, through) { result and @saved == through }
  }

  claim every other: Int, through: Int {
    if @awaits(other, through) { (old self).awaits(other, through) }
  }

  at = @find(id) else return false
  @saved = @pending[at].through
  drop_oldest(edit @pending, at + 1)
  true
}

// Notices mostly come in order, so this seldom looks past the first write.
fn Progress.find(self, id: Int) -> Size? {
  claim if result is some(at) { at < @pending.size and @pending[at].id == id }
  claim if result is none {
    every at in 0..@pending.size { @pending[at].id != id }
  }

  for at in 0..@pending.size {
    if @pending[at].id == id { return at }
    if @pending[at].id > id { return none }
  }

  none
}

fn drop_oldest(edit writes: Deque<Pending>, count: Size) {
  require count <= writes.size

  claim writes.size == old writes.size - count
  claim every at in 0..writes.size { writes[at] == (old writes)[at + count] }

  for dropped in 0..count {
    invariant writes.size == old writes.size - dropped

    writes.pop_front()
  }
}

// Records that the entries after this index have been replaced.
pub fn Progress.forget_after(edit self, kept: Int) {
  require kept >= 0

  claim every id: Int, through: Int {
    @awaits(id, through) == ((old self).awaits(id, through) and through <= kept)
  }

  @saved = min(@saved, kept)
  @handed_out = min(@handed_out, kept)
  drop_past(edit @pending, kept)
}

// Records that the next write will bring a snapshot in place of the entries through this index.
pub fn Progress.skip_to(edit self, index: Int) {
  require index >= @handed_out

  @handed_out = index
}

fn drop_past(edit writes: Deque<Pending>, kept: Int) {
  claim writes.size <= old writes.size
  claim every at in 0..writes.size { writes[at] == (old writes)[at] }
  claim every at in writes.size..old writes.size { (old writes)[at].through > kept }
  claim writes.size == 0 or writes[writes.size - 1].through <= kept

  while writes.last() is some(write) and write.through > kept {
    invariant every at in 0..writes.size { writes[at] == (old writes)[at] }

    writes.pop_back()
  }
}

// Whether a notice of this write would be taken to mean that the log is saved through this index.
pub spec fn Progress.awaits(self, id: Int, through: Int) -> Bool {
  any at in 0..@pending.size { @pending[at].id == id and @pending[at].through == through }
}

spec fn is_oldest_first(writes: Deque<Pending>) -> Bool {
  every later in 0..writes.size {
    every earlier in 0..later {
      writes[earlier].id < writes[later].id and writes[earlier].through <= writes[later].through
    }
  }
}
