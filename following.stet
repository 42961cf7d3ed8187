// A follower's side of replication: taking a leader's batches and snapshots, and replying to them.
part of termlog

// Takes a leader's batch. The caller has to drop batches from deposed leaders first.
pub fn TermLog.accept(edit self, take batch: Batch<Command>) -> Outcome fails LogError {
  spec was = old self
  spec sent = old batch
  spec sent_end = sent.after.index + sent.entries.size
  spec follows = was.holds(sent.after.index, sent.after.term)
  spec respects_committed = if follows {
    was.matches(sent, was.committed)
  } else {
    not was.committed_rules_out(sent.after)
  }

  claim succeeds == (can_follow(sent.after, sent.entries) and respects_committed)
  claim (fails :out_of_indexes) == (sent_end > Int.max_value())
  claim (fails :conflicts_with_committed) == (fails and can_follow(sent.after, sent.entries))
  claim if fails {
    fails :out_of_indexes | :term_decreases | :conflicts_with_committed
  }

  claim if fails or not follows { identical(self, was) }
  claim identical(@snapshot, was.snapshot)
  claim if succeeds and not follows {
    result is :refused(hint) and was.last_possible_match(sent.after) == hint
  }

  claim if succeeds and follows {
    result.position() == end_of(sent.after, sent.entries)
      and @holds(sent_end, result.position().term)
      and @matches(sent, sent_end)
      and @committed == max(was.committed, min(sent.committed, sent_end))
  }

  // A repeated or delayed batch that matches the log leaves its entries as they were.
  claim if succeeds and follows {
    if was.matches(sent, sent_end) {
      result is :ignored(_) and @only_commits(was)
    } else if was.matches(sent, was.last().index) {
      result == :appended(@last())
    } else {
      result == :truncated(@last())
    }
  }

  // No entry is lost unless the batch conflicts with it, or with one before it.
  claim every offset, entry in was.entries {
    if was.matches(sent, was.snapshot.last.index + offset + 1) {
      offset < @entries.size and identical(@entries[offset], entry)
    }
  }

  // From there on, the entries are the batch's own.
  claim every offset, entry in sent.entries {
    index = sent.after.index + offset + 1
    not (succeeds and follows)
      or was.matches(sent, index)
      or identical(@entries.get(index - @snapshot.last.index - 1), some(entry))
  }

  // Whatever comes before the first conflict stays saved, or on its way to being saved.
  claim every through: Int {
    if was.matches(sent, through) { @undoes_no_save(was, through) }
  }

  // Its replies can still be renewed, too.
  claim every through: Int {
    if was.matches(sent, through) { @spoils_no_reply(was, through) }
  }

  check_run(batch.after, batch.entries)
  if not @agrees_with(batch.after) { return :refused(@hint_for(batch.after)) }

  end = end_of(batch.after, batch.entries)
  shared = @count_shared(batch)
  var outcome = Outcome.ignored(end)
  if shared < batch.entries.size {
    kept = batch.after.index + shared
    if kept < @committed { fail :conflicts_with_committed }
    outcome = :appended(end)
    if kept < @last().index {
      outcome = :truncated(end)
      @saving.forget_after(kept)
      @cuts.push(kept)
      @entries.truncate(kept - @snapshot.last.index)
    }

    batch.entries.remove_range(0, shared)
    @entries.append(take batch.entries)
  }

  // Entries past the batch's end may not be the leader's, however far the leader has committed.
  @committed = max(@committed, min(batch.committed, end.index))
  outcome
}

// Like `has`, but it allows for what the snapshot stands for. Those entries are committed, so every
// leader has them, and all that's still known of their terms is that none is above the snapshot's.
fn TermLog.agrees_with(self, position: Position) -> Bool {
  if position.index < @snapshot.last.index { return position.term <= @snapshot.last.term }
  @has(position)
}

// Counts the entries at the start of a batch that the log already has.
fn TermLog.count_shared(self, batch: Batch<Command>) -> Size {
  require batch.entries.size <= Int.max_value() - batch.after.index

  for offset, entry in batch.entries {
    index = batch.after.index + offset + 1
    if not @agrees_with(Position { index, term: entry.term }) { return offset }
  }

  batch.entries.size
}

fn TermLog.hint_for(self, missing: Position) -> Position fails LogError {
  hint = @last_possible_match(missing) else fail :conflicts_with_committed
  if missing.index <= @committed or hint.index < @committed { fail :conflicts_with_committed }
  hint
}

// Takes a leader's snapshot. If the log already has the snapshot's last entry, this only commits
// through there, so a delayed snapshot loses none of the entries that follow it.
pub fn TermLog.install(edit self, take snapshot: Snapshot<State>) -> Outcome fails LogError {
  spec was = old self
  spec sent = old snapshot
  spec is_held = was.holds(sent.last.index, sent.last.term)

  claim fails == (not is_held and was.committed_rules_out(sent.last))
  claim if fails { fails :conflicts_with_committed }
  claim if fails { identical(self, was) } else { @committed == max(was.committed, sent.last.index) }
  claim if succeeds and is_held { result == :ignored(sent.last) and @only_commits(was) }

  claim if succeeds and not is_held {
    result == :installed(sent.last) and identical(@snapshot, sent) and @entries.is_empty()
  }

  // Of the entries that were here, only the committed ones are known to be the leader's too.
  claim if succeeds and not is_held {
    @saved() <= was.committed and every id: WriteId {
      if @awaits(id) { id.through <= was.committed }
    }
  }

  claim @undoes_no_save(was, was.committed)
  claim every through in 0..=was.committed { @spoils_no_reply(was, through) }

  end = snapshot.last
  if @agrees_with(end) {
    @committed = max(@committed, end.index)
    return :ignored(end)
  }

  _ = @hint_for(end)  // This fails if the snapshot contradicts a committed entry.
  @saving.forget_after(@committed)
  @saving.owe_snapshot(end.index)
  @cuts.push(@committed)
  @entries.clear()
  @snapshot = snapshot
  @committed = end.index
  :installed(end)
}

// Takes a leader's message, as `accept` or `install` does, and returns the reply to send back. The
// caller has to drop messages from deposed leaders first.
pub fn TermLog.receive(edit self, take message: Message<Command, State>) -> Reply fails LogError {
  claim if fails or result.outcome is :refused(_) { identical(self, old self) }
  claim if old message.body is :batch(_) { identical(@snapshot, old @snapshot) }
  claim if succeeds {
    result.to == old message.id
      and result.acknowledged == @may_acknowledge(result.outcome)
      and @has_stamped(result.stamp)
      and @renew(result) == result
  }

  outcome = match take message.body {
    :batch(batch) => @accept(batch)
    :snapshot(snapshot) => @install(snapshot)
  }

  stamp = Stamp { restarts: @saving.restarts, cuts: @cuts.size }
  Reply { to: message.id, outcome, acknowledged: @saved_of(outcome), stamp }
}

// Brings one of this log's replies up to date after a save. It acknowledges nothing if the
// outcome's entry has since been replaced, or if the reply is from before a restart.
pub fn TermLog.renew(self, reply: Reply) -> Reply {
  spec at = reply.outcome.position()

  claim result == Reply { ..reply, acknowledged: result.acknowledged }
  claim result.acknowledged
    == if @holds(at.index, at.term) and @records_no_cut(at.index, reply.stamp) {
      @may_acknowledge(reply.outcome)
    } else {
      0
    }

  end = reply.outcome.position()
  is_intact = @agrees_with(end) and @is_uncut(end.index, since: reply.stamp)
  Reply { ..reply, acknowledged: if is_intact { @saved_of(reply.outcome) } else { 0 } }
}

// Whether there's been no restart since then, and no entry through this index has been replaced.
fn TermLog.is_uncut(self, through: Int, since: Stamp) -> Bool {
  since.restarts == @saving.restarts
    and since.cuts <= @cuts.size
    and @cuts[since.cuts..].all(kept => kept >= through)
}

fn TermLog.saved_of(self, outcome: Outcome) -> Index {
  if outcome is :refused(_) { 0 } else { min(outcome.position().index, @saved()) }
}
