// Runs random calls, honest or not, on the log and on a plain model of it.
import random { Rng }
import termlog { Batch, Entry, LogError, Outcome, Position, Snapshot, TermLog, Write, WriteId }
import ./support/fake_storage { FakeStorage, History }

// The model keeps every entry for good, at its own index, and searches them one by one.
data Model {
  entries: List<Entry<u64>> = [Entry { term: 0, command: 0 }],
  compacted: Int = 0,
  compacted_state: History = [],
  committed: Int = 0,
  saved: Int = 0,
  applied: Int = 0,
  // How far the entries, and which snapshot, have gone into a write.
  written: Int = 0,
  written_snapshot: Int = 0,
  // The latest snapshot that's known to be stored.
  stored_snapshot: Int = 0,
  has_dropped: Bool = false,
}

fn Model.end(self) -> Int { @entries.size - 1 }

fn Model.snapshot(self) -> Snapshot<History> {
  last = Position { index: @compacted, term: @entries[@compacted].term }
  Snapshot { last, state: @compacted_state }
}

fn Model.expect_held_by(self, log: TermLog<u64, History>) {
  expect log.snapshot == @snapshot()
  expect log.entries == @entries[@compacted + 1..]
}

fn Model.agrees(self, index: Int, term: Int) -> Bool {
  if index < @compacted { return term <= @entries[@compacted].term }
  index <= @end() and @entries[index].term == term
}

fn Model.cut_after(edit self, index: Int) {
  @entries.truncate(index + 1)
  @saved = min(@saved, index)
  @written = min(@written, index)
}

fn Model.hint(self, missing: Position) -> Position {
  for index in reverse @committed..min(missing.index, @end()) + 1 {
    term = @entries[index].term
    if missing.index > @committed and term <= missing.term { return Position { index, term } }
  }

  fail LogError.conflicts_with_committed
}

fn Model.accept(edit self, batch: Batch<u64>) -> Outcome {
  terms = [batch.after.term] + batch.entries.map(entry => entry.term)
  if not terms.is_sorted() { fail LogError.term_decreases }
  if not @agrees(batch.after.index, batch.after.term) { return :refused(@hint(batch.after)) }

  var at = batch.after, was_cut = false, has_grown = false
  for entry in batch.entries {
    at = Position { index: at.index + 1, term: entry.term }
    if @agrees(at.index, at.term) { continue }
    if at.index <= @committed { fail LogError.conflicts_with_committed }
    if at.index <= @end() { was_cut = true }
    @cut_after(at.index - 1)
    @entries.push(entry)
    has_grown = true
  }

  while @committed < batch.committed and @committed < at.index { @committed += 1 }
  if was_cut { :truncated(at) } else if has_grown { :appended(at) } else { :ignored(at) }
}

// Takes the model as it was last written. What's committed and applied wasn't stored.
fn Model.restarted(self) -> Model {
  Model {
    ..self,
    committed: @compacted,
    saved: @end(),
    applied: @compacted,
    stored_snapshot: @compacted,
  }
}

fn Model.expect_write(edit self, write: Write<u64, History>?) {
  after = max(@compacted, if @has_dropped { @saved } else { @written })
  has_snapshot = @compacted != if @has_dropped { @stored_snapshot } else { @written_snapshot }
  expect (write is none) == (after == @end() and not has_snapshot)
  if write is some(job) {
    expect job.after == after and job.entries == @entries[after + 1..]
    expect job.snapshot == if has_snapshot { some(@snapshot()) } else { none }
  }

  @written = @end()
  @written_snapshot = @compacted
  @has_dropped = false
}

// The filler stands for the entries that the snapshot brings, and for its state.
fn Model.install(edit self, last: Position, filler: u64) -> Outcome {
  if @agrees(last.index, last.term) {
    @committed = max(@committed, last.index)
    return :ignored(last)
  }

  _ = @hint(last)
  @cut_after(@committed)
  @entries.grow_to(last.index + 1, Entry { term: last.term, command: filler })
  @compacted = last.index
  @compacted_state = [filler]
  @committed = last.index
  :installed(last)
}

// A write, with the whole log as it then was. No two commands are alike, so comparing shows whether
// an entry has been replaced since.
data Sent { id: WriteId, entries: List<Entry<u64>>, compacted: Int, is_undone: Bool = false }

data Pair {
  rng: Rng,
  log: TermLog<u64, History> = TermLog.new([]),
  model: Model = Model {},
  storage: FakeStorage = FakeStorage {},
  stored: Model = Model {},
  writes: List<Sent> = [],
  finished_writes: Int = 0,
  // The writes of the logs before this one.
  old_writes: List<Sent> = [],
}

// Picks a position near the end, which the log more often has than not.
fn Pair.pick_position(edit self) -> Position {
  index = max(0, @model.end() + @rng.between(-6, 2))
  term = @model.entries[min(index, @model.end())].term
  Position { index, term: if @rng.chance(0.7) { term } else { max(0, term + @rng.between(-2, 2)) } }
}

fn Pair.pick_batch(edit self) -> Batch<u64> {
  var batch = Batch<u64> { after: @pick_position(), entries: [] }
  if @rng.chance(0.1) { batch.committed = @pick_position().index }
  var term = batch.after.term
  for index in batch.after.index + 1..=batch.after.index + @rng.below(7) {
    term = match @model.entries.get(index) {
      some(own) if own.term >= term and @rng.chance(0.8) => own.term
      _ if @rng.chance(0.03) => max(0, term - 1)
      _ => term + @rng.below(2)
    }

    batch.entries.push(Entry { term, command: @rng.next() })
  }

  batch
}

type Answer = returned(Outcome) | failed(LogError)

fn answer_of(call: fn() -> Outcome fails LogError) -> Answer {
  :returned(call() catch e { return :failed(e) })
}

type Call = append | accept | install | commit | write | drop | notice | apply | compact | restart

fn Pair.next_write(edit self) -> Write<u64, History>? {
  makes_up = @model.has_dropped
  write = @log.next_write()
  @model.expect_write(write)

  // To make up for a drop, storage deletes what's after the write's start, whoever stored it.
  after = try write?.after
  for edit sent in @writes {
    if makes_up and sent.entries.size - 1 > after { sent.is_undone = true }
  }

  write
}

fn Pair.make(edit self, call: Call) {
  at = @pick_position()
  match call {
    :append => if at.term >= @model.entries[@model.end()].term {
      command = @rng.next()
      @model.entries.push(Entry { term: at.term, command })
      expect @log.append(at.term, command) == Position { index: @model.end(), term: at.term }
    } else {
      expect @log.append(at.term, 0) fails :term_decreases
    }
    :accept => {
      batch = @pick_batch()
      expect answer_of(() => @log.accept(batch)) == answer_of(() => @model.accept(batch))
    }
    :install => {
      filler = @rng.next()
      snapshot = Snapshot<History> { last: at, state: [filler] }
      expect answer_of(() => @log.install(snapshot)) == answer_of(() => @model.install(at, filler))
    }
    :commit => {
      @log.commit(at)
      if @model.agrees(at.index, at.term) { @model.committed = max(@model.committed, at.index) }
    }
    :write => {
      if @next_write() is some(write) {
        @writes.push(Sent { id: write.id, entries: @model.entries, compacted: @model.compacted })
        @storage.perform(write)
        @stored = @model
        for sent in @old_writes { expect not @log.mark_saved(sent.id) }
      }

      @model.expect_held_by(@storage.load())
    }
    :drop => {
      if @rng.chance(0.5) { _ = @next_write() }  // Storage never starts this one.
      @log.mark_dropped()
      @model.has_dropped = true
    }
    :notice => if not @writes.is_empty() { @give_notice(max(0, @writes.size - 1 - @rng.below(4))) }
    :apply => if at.index <= @model.committed and at.index <= @model.saved {
      @log.mark_applied(at.index)
      @model.applied = max(@model.applied, at.index)
    } else {
      expect @log.mark_applied(at.index) fails :not_ready
    }
    :compact => @compact(max(0, @model.applied + @rng.between(-2, 1)))
    :restart => @restart()
  }
}

fn Pair.restart(edit self) {
  @log = @storage.restart()
  @model = @stored.restarted()
  @old_writes.append(replace(edit @writes, []))
  @finished_writes = 0
}

fn Pair.compact(edit self, through: Int) {
  state: History = [@rng.next()]
  if through <= @model.compacted {
    expect not @log.compact(through, state)
  } else if through <= @model.applied {
    expect @log.compact(through, state)
    @model.compacted = through
    @model.compacted_state = state
  } else {
    expect @log.compact(through, state) fails :not_applied
  }
}

fn Pair.give_notice(edit self, number: Int) {
  sent = @writes[number]
  is_news = number >= @finished_writes and @model.entries.starts_with(sent.entries)
  counts = is_news and not sent.is_undone
  expect @log.mark_saved(sent.id) == counts
  if counts {
    @model.stored_snapshot = sent.compacted
    @model.saved = sent.entries.size - 1
    @finished_writes = number + 1
  }
}

fn compare_with_model(seed: u32, calls: [Call]) {
  var pair = Pair { rng: random.new(seed) }

  // Each run favors different calls, so that some build up long tails or many writes.
  weights = calls.map(call => if call == :accept { 1.0 } else { pair.rng.float() })
  for _ in 0..200 {
    pair.make(calls[pair.rng.weighted(weights) else panic("accept has a weight")])
    Pair { log, model, .. } = pair
    model.expect_held_by(log)
    expect log.committed == model.committed
    expect log.saved() == model.saved and log.applied == model.applied
  }
}

// Restarts and drops would cut the long tails and the runs of writes short, so they have tests of
// their own.
test "the log agrees with a plain model" (seed: u32) {
  compare_with_model(seed, Call.all.filter(call => call is not :restart | :drop))
}

test "the log agrees with a plain model across restarts, and no old notice counts" (seed: u32) {
  compare_with_model(seed, Call.all.filter(call => call != :drop))
}

test "the log agrees with a plain model when writes are dropped, restarts or not" (seed: u32) {
  compare_with_model(seed, Call.all.filter(call => call != :restart))
  compare_with_model(seed, Call.all)
}
