// An indexed log for a replicated system. Each entry carries the term of the leader who wrote it.
//
// The log is a plain value that does no input or output. Its caller sends the batches, does the
// writes and runs the commands, and tells the log what has been done.

pub module

import json { Json }
import ./leading
import ./saving

part messages, following, specs

// Entries are numbered from 1. Index 0 is the place before the first.
pub type Index = Int where it >= 0

// The numbered reign of a leader.
pub type Term = Int where it >= 0

// How many times a replica has restarted. It may skip numbers, but has to rise at each restart.
pub type RestartCount = Int where it >= 1

// Names an entry. A leader writes each index once, so two copies that have the same position have
// the same entries up to there.
pub data Position { index: Index, term: Term }

// An entry's index follows from where it stands, so a list of entries can't have a gap.
pub data Entry<Command: Owned> { term: Term, command: Command }

// The application's state after every entry through `last`.
pub data Snapshot<State: Owned> { last: Position, state: State }

// Tracks a leader's followers, builds their messages, and commits what a majority has saved.
pub type Leader = leading.Leader

// The most entries in a batch, or the most messages unanswered.
pub type Limit = leading.Limit

// Names one write of one log. A log with another count of restarts never takes it for its own. One
// with the same count could, but only if a write of its own ends at the same entry, and has as many
// writes before it.
pub type WriteId = saving.WriteId

// A job for storage. Unless it's done atomically, its steps have to become durable in this order:
// 1. Delete the stored entries whose index is above `after`, from the last one back.
// 2. Store the snapshot, if there is one. The entries that it stands for may then be deleted.
// 3. Store the entries, the first of them at index `after + 1`.
// A crash may stop it anywhere, but mustn't leave half of an entry or of the snapshot.
pub data Write<Command: Owned, State: Owned> {
  id: WriteId,
  after: Index,
  snapshot: Snapshot<State>?,
  entries: List<Entry<Command>>,
}

// What the application should do next.
pub type Work<Command: Owned, State: Owned> =
  | load(read Snapshot<State>)
  | run([Entry<Command>])  // The first of these is at index `applied + 1`.

pub type LogError =
  | term_decreases
  | out_of_indexes
  | conflicts_with_committed
  | not_ready
  | not_applied
  | wrong_first_index

LogError is Shown {
  fn text(self) -> LogLine {
    match self {
      :term_decreases => "an entry's term is lower than the one before it"
      :out_of_indexes => "an entry's index would be too large for an Int"
      :conflicts_with_committed => "the sender's log conflicts with a committed entry"
      :not_ready => "an entry can't be applied until it's committed and saved"
      :not_applied => "an entry can't be compacted until it's applied"
      :wrong_first_index => "the stored entries don't start just after the snapshot"
    }
  }
}

pub type TermLog<Command: Owned, State: Owned> {
  // Stands for the entries that are no longer held.
  pub readonly snapshot: Snapshot<State>,
  // The entries after the snapshot.
  pub readonly entries: List<Entry<Command>>,
  pub readonly committed: Index,
  pub readonly applied: Index,
  saving: saving.Progress,
  // For each time that entries were replaced, the index of the last one that was kept. This lets
  // `renew` tell whether a reply is still true.
  cuts: List<Int> = [],
}
  // The four rules of SPEC.md come first. A committed entry is never replaced, and nor is the
  // snapshot that stands for such entries, except by a later one.
  claim every pub method {
    @committed >= old @committed and @preserves_entries(old self, old @committed)
  }

  claim every pub method {
    @snapshot.last.index > old @snapshot.last.index or identical(@snapshot, old @snapshot)
  }

  // A batch that matches the log never shortens it. That's about the batch, so `accept` claims it.

  // A late notice is ignored if any of its write's entries has been replaced.
  claim every pub method { @awaits_only_intact_writes(old self) }

  // Terms never decrease along the log.
  claim terms_never_decrease(@snapshot.last.term, @entries)

  // Indexes: each mark is within the log, and only what's committed and saved is applied.
  claim @snapshot.last.index + @entries.size <= Int.max_value()
  claim @snapshot.last.index <= @committed <= @snapshot.last.index + @entries.size
  claim @snapshot.last.index <= @saving.handed_out <= @snapshot.last.index + @entries.size
  claim @applied <= @committed and @applied <= @saving.saved

  // Applying: only the application says how far it has got, and it never goes back. Only a leader's
  // snapshot takes the place of entries that haven't been applied.
  claim every pub method { @applied >= old @applied }
  claim every pub method except [mark_applied] { @applied == old @applied }
  claim every pub method except [install, receive] {
    @snapshot.last.index <= max(old @snapshot.last.index, @applied)
  }

  // Writes: storage is owed whatever a call changes. It's owed each new snapshot, each entry that's
  // new or replaced, and all that a drop lost, until a write takes it there.
  claim every pub method { @owes_changes_since(old self) }
  claim every pub method {
    @last().index == (old self).last().index or @needs_new_write()
  }
  claim every pub method except [next_write, mark_saved] { @tracks_new_snapshot(old self) }
  claim every pub method except [next_write] { @hands_out_nothing(old self) }
  claim every pub method except [next_write, mark_dropped] {
    @has_dropped() == (old self).has_dropped()
  }

  // Notices: only a notice saves an entry, and it only vouches for what the log has. Only a
  // leader's batch or snapshot takes back a save. Only those, and a drop's next write, void a
  // notice.
  claim @notices_fit()
  claim every pub method { @saving.next_number >= old @saving.next_number }
  claim every pub method { @restarts() == (old self).restarts() }
  claim every pub method except [mark_saved] {
    @saved() <= (old self).saved() and @preserves_entries(old self, @saved())
  }

  claim every pub method except [accept, install, receive, next_write, mark_saved] {
    @undoes_no_save(old self, (old self).last().index)
  }

  // Replies: each replacement is recorded for `renew`, and only a leader's message makes one.
  claim every pub method { @records_every_cut(old self) }
  claim every pub method { @cuts.size >= old @cuts.size }
  claim every pub method except [accept, install, receive] { @cuts == old @cuts }

// Makes an empty log, for an application that starts in this state. Its count of restarts is 0, so
// every later start has to go through `restore`, even if storage is empty.
pub fn TermLog.new(take state: State) -> TermLog<Command, State> {
  claim result.last() == Position { index: 0, term: 0 }
  claim identical(result.snapshot.state, old state) and result.owes_nothing()
  claim result.restarts() == 0 and result.is_snapshot_stored()

  snapshot = Snapshot { last: Position { index: 0, term: 0 }, state }
  starting_from(snapshot, List<Entry<Command>>(), restarts: 0)
}

// Rebuilds a log from storage's snapshot and the entries that follow it, up to the first missing
// index. The application starts in the snapshot's state, and the entries are uncommitted until a
// leader says otherwise.
//
// `first_index` is where storage holds the first of the entries, and can be anything if there are
// none. Give a higher count of restarts each time, and no old notice will count.
pub fn TermLog.restore(
  take snapshot: Snapshot<State>,
  take entries: List<Entry<Command>>,
  first_index: Int,
  restarts: RestartCount,
) -> TermLog<Command, State> fails LogError {
  spec start = old snapshot.last
  spec is_in_place = old entries.size == 0 or first_index == start.index + 1
  spec overflows = start.index + old entries.size > Int.max_value()

  claim succeeds == (is_in_place and can_follow(start, old entries))
  claim (fails :wrong_first_index) == not is_in_place
  claim (fails :out_of_indexes) == (is_in_place and overflows)
  claim if fails { fails :wrong_first_index | :out_of_indexes | :term_decreases }
  claim if succeeds {
    identical(result.snapshot, old snapshot)
      and identical(result.entries, old entries)
      and result.saved() == result.last().index
      and result.owes_nothing()
      and result.is_snapshot_stored()
      and result.committed == result.snapshot.last.index
      and result.applied == result.committed
      and result.restarts() == restarts
  }

  if not entries.is_empty() and snapshot.last.index.checked_add(1) != first_index {
    fail :wrong_first_index
  }

  check_run(snapshot.last, entries)
  starting_from(snapshot, entries, restarts)
}

fn starting_from<Command: Owned, State: Owned>(
  take snapshot: Snapshot<State>,
  take entries: List<Entry<Command>>,
  restarts: Int,
) -> TermLog<Command, State> {
  proved require can_follow(snapshot.last, entries)

  start = snapshot.last.index
  saved = end_of(snapshot.last, entries).index
  progress = saving.Progress(saved, restarts)
  TermLog { snapshot, entries, committed: start, applied: start, saving: progress }
}

// The position of the last entry, which may be the snapshot's.
pub fn TermLog.last(self) -> Position {
  claim result.index == @snapshot.last.index + @entries.size and @has(result)

  end_of(@snapshot.last, @entries)
}

// Returns none if the index is past the end, or the snapshot stands for it.
pub fn TermLog.get(self, index: Int) -> read Entry<Command>? {
  claim (result is none) == not (0 < index - @snapshot.last.index <= @entries.size)
  claim if result is some(entry) { identical(entry, @entries[index - @snapshot.last.index - 1]) }

  if index <= @snapshot.last.index { return none }
  @entries.get(index - @snapshot.last.index - 1)
}

// Unlike `get`, this also knows the snapshot's last entry.
pub fn TermLog.term_at(self, index: Int) -> Term? {
  claim (result is none) == not (0 <= index - @snapshot.last.index <= @entries.size)
  claim if result is some(term) { @holds(index, term) }

  if index == @snapshot.last.index { @snapshot.last.term } else { @get(index)?.term }
}

pub fn TermLog.has(self, position: Position) -> Bool {
  claim result == (position.index >= @snapshot.last.index and @holds(position.index, position.term))

  @term_at(position.index) == position.term
}

// Adds a leader's own entry at the end.
pub fn TermLog.append(edit self, term: Term, take command: Command) -> Position fails LogError {
  spec end = (old self).last()

  claim fails == (term < end.term or end.index == Int.max_value())
  claim if fails {
    if term < end.term { fails :term_decreases } else { fails :out_of_indexes }
  }

  claim if fails { identical(self, old self) }
  claim identical(self, TermLog { ..old self, entries: @entries })
  claim if succeeds { result == @last() }
  claim if succeeds {
    identical(@entries, old @entries + [Entry { term, command: old command }])
  }

  if term < @last().term { fail :term_decreases }
  if @last().index == Int.max_value() { fail :out_of_indexes }
  @entries.push(Entry { term, command })
  @last()
}

// Finds the last entry that this log could share with a copy that ends at `other`. That copy has no
// later index or term, so those terms are skipped whole. Returns none if the search ends before the
// snapshot's last entry.
pub fn TermLog.last_possible_match(self, other: Position) -> Position? {
  claim if result is some(found) { @has(found) and is_within(found, other) }
  claim every own: Position {
    if @has(own) and is_within(own, other) { result is some(found) and own.index <= found.index }
  }

  if @has(other) { return other }  // A follower that's in step needs no search.
  start = @snapshot.last
  if other.index < start.index or other.term < start.term { return none }
  candidates = @entries.first_items(other.index - start.index)
  end_of(start, candidates[..candidates.partition_point(entry => entry.term <= other.term)])
}

// Builds a leader's next batch for a follower, from the position in that follower's latest Outcome,
// or from `last()` if it hasn't answered yet. Returns none if the follower needs the snapshot.
pub fn TermLog.batch_for<Command: Owned + Copy, State: Owned>(
  self,
  follower: Position,
  max_entries: Size,
) -> Batch<Command>? {
  claim result?.after == @last_possible_match(follower)
  claim if result is some(batch) {
    from = batch.after.index - @snapshot.last.index
    identical(batch.entries, @entries[from..min(from + max_entries, @entries.size)])
      and batch.committed == @committed
  }

  after = try @last_possible_match(follower)
  entries = @entries_after(after.index).first_items(max_entries)
  Batch { after, entries, committed: @committed }
}

fn TermLog.entries_after(self, index: Index) -> [Entry<Command>] {
  require 0 <= index - @snapshot.last.index <= @entries.size

  @entries[index - @snapshot.last.index..]
}

// Commits every entry through this position, if the log has it, and says whether that was news.
// A leader passes the index that a majority has saved, and its own term, since a majority isn't
// enough to commit an earlier leader's entry.
pub fn TermLog.commit(edit self, through: Position) -> ignorable Bool {
  claim result == (@has(through) and through.index > old @committed)
  claim @committed == if result { through.index } else { old @committed }
  claim @only_commits(old self)

  if through.index <= @committed or not @has(through) { return false }
  @committed = through.index
  true
}

// The index through which storage is known to match the log. A follower may acknowledge no more
// than this, and a leader counts this as its own share of a majority.
pub fn TermLog.saved(self) -> Index { @saving.saved }

// Hands out whatever storage hasn't been asked to save yet. Several writes may be in flight, but
// storage has to do every one of them, in order, so retry one that fails, or call `mark_dropped`.
pub fn TermLog.next_write<Command: Owned + Copy, State: Owned + Copy>(
  edit self,
) -> Write<Command, State>? {
  spec was = old self

  claim identical(self, TermLog { ..was, saving: @saving })
  claim (result is none) == was.owes_nothing()
  claim if result is none { identical(self, was) } else { @owes_nothing() and not @has_dropped() }
  claim if result is some(write) {
    write.after == was.owes_after()
      and identical(write.entries, @entries[write.after - @snapshot.last.index..])
      and identical(write.snapshot, if was.owes_snapshot() { some(@snapshot) } else { none })
      and not was.has_issued(write.id)
      and @has_issued(write.id)
      and @awaits(write.id)
      and write.id.restarts == @restarts()
      and write.id.through == @last().index
      and write.id.term == @last().term
  }

  claim if result is some(write) and was.saving.snapshot == :unwritten {
    @saving.snapshot == :handed_out(write.id.number)
  } else {
    @saving.snapshot == was.saving.snapshot
  }

  // It only voids the notices that would vouch for entries which it has storage delete.
  claim @undoes_no_save(was, was.owes_after())
  claim if not was.has_dropped() { @undoes_no_save(was, @last().index) }
  claim every id: WriteId {
    if was.has_issued(id) and @awaits(id) { id.through <= was.owes_after() }
  }

  owed = @saving.owed(@snapshot.last.index)
  end = @last()
  if owed.after == end.index and not owed.has_snapshot { return none }
  Write {
    id: @saving.start_write(owed, end.index, end.term),
    after: owed.after,
    snapshot: if owed.has_snapshot { @snapshot } else { none },
    entries: @entries_after(owed.after),
  }
}

// Takes the notice that a write is durable, along with all those before it. Returns false, and
// changes nothing, if it's old news, if any of that write's entries has since been replaced or
// handed out again, or if it's from a log with another count of restarts.
pub fn TermLog.mark_saved(edit self, id: WriteId) -> ignorable Bool {
  claim result == (old self).awaits(id)
  claim if id.restarts != @restarts() { not result }
  claim if result { @saved() == id.through } else { identical(self, old self) }
  claim every later: WriteId {
    if later.number > id.number and (old self).awaits(later) { @awaits(later) }
  }

  claim not @awaits(id)
  claim @saved() >= (old self).saved()
  claim identical(self, TermLog { ..old self, saving: @saving })
  claim @saving.snapshot
    == if result and (old self).vouches_for_snapshot(id) { :stored } else { old @saving.snapshot }

  @saving.finish_write(id)
}

// Records that storage has dropped all its unfinished writes, the oldest perhaps partly done, and
// won't go on with them. The next write makes up for them all. It starts after what's saved by
// then, or after the snapshot, and brings the snapshot unless that's known to be stored.
pub fn TermLog.mark_dropped(edit self) {
  claim identical(self, TermLog { ..old self, saving: @saving }) and @has_dropped()
  claim @saved() == (old self).saved()
  claim every id: WriteId { @awaits(id) == (old self).awaits(id) }
  claim if (old self).has_dropped() { identical(self, old self) }

  @saving.mark_dropped()
}

// Lends what's committed and saved but not yet applied, until `mark_applied` says that it's done.
pub fn TermLog.next_to_apply(self) -> Work<Command, State>? {
  claim match result {
    none => @applied == @ready() or @ready() < @snapshot.last.index
    some(:load(snapshot)) => {
      identical(snapshot, @snapshot) and @applied < snapshot.last.index <= @ready()
    }
    some(:run(entries)) => {
      0 < entries.size and entries.size == @ready() - @applied and every offset, entry in entries {
        identical(@entries.get(@applied + offset - @snapshot.last.index), some(entry))
      }
    }
  }

  if @applied == @ready() or @ready() < @snapshot.last.index { return none }
  if @applied < @snapshot.last.index { return :load(@snapshot) }
  :run(@entries_after(@applied)[..@ready() - @applied])
}

// Records that the application has got this far. An index that it had already passed is ignored.
pub fn TermLog.mark_applied(edit self, through: Index) fails LogError {
  claim fails == (through > @committed or through > @saved())
  claim if fails { fails :not_ready }
  claim @applied == if succeeds { max(old @applied, through) } else { old @applied }
  claim identical(self, TermLog { ..old self, applied: @applied })

  if through > @ready() { fail :not_ready }
  @applied = max(@applied, through)
}

// How far the application may go. Waiting for the save keeps it from being ahead of the log after
// a crash.
fn TermLog.ready(self) -> Index {
  claim result == min(@committed, @saving.saved)

  min(@committed, @saved())
}

// Replaces the entries through this index with the state that applying them led to. Returns false
// if the log's snapshot is already that recent, as when a leader's came while this one was made.
pub fn TermLog.compact(edit self, through: Index, take state: State) -> ignorable Bool
    fails LogError {
  spec is_newer = through > old @snapshot.last.index

  claim fails == (is_newer and through > @applied)
  claim if fails { fails :not_applied }
  claim if fails or not is_newer { identical(self, old self) }
  claim if succeeds { result == is_newer }
  claim if succeeds and is_newer {
    @snapshot.last.index == through and identical(@snapshot.state, old state)
  }

  claim @last() == (old self).last() and @preserves_entries(old self, @last().index)
  claim @committed == old @committed and @applied == old @applied

  if through <= @snapshot.last.index { return false }
  if through > @applied { fail :not_applied }
  count = through - @snapshot.last.index
  @snapshot = Snapshot { last: end_of(@snapshot.last, @entries[..count]), state }
  @saving.owe_snapshot(through)
  @entries.remove_range(0, count)
  true
}

// Fails unless these entries can follow `start` in a log.
fn check_run<Command: Owned>(start: Position, entries: [Entry<Command>]) fails LogError {
  claim succeeds == can_follow(start, entries)
  claim if fails {
    if start.index + entries.size > Int.max_value() {
      fails :out_of_indexes
    } else {
      fails :term_decreases
    }
  }

  if entries.size > Int.max_value() - start.index { fail :out_of_indexes }
  var previous = start.term
  for entry in entries {
    if entry.term < previous { fail :term_decreases }
    previous = entry.term
  }
}

// The position that's reached when these entries follow `start`.
internal fn end_of<Command: Owned>(start: Position, entries: [Entry<Command>]) -> Position {
  // This is only proved for this project's types, so the sum is checked too.
  proved require start.index + entries.size <= Int.max_value()

  claim result.index - start.index == entries.size
  claim result.term == if entries.is_empty() { start.term } else { entries[entries.size - 1].term }

  index = start.index.checked_add(entries.size) else panic("a log can hold these entries")
  Position { index, term: entries.last()?.term else start.term }
}
