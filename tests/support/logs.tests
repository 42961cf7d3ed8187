// Small logs, and the runs of calls that tests make on them.
import random { Rng }
import termlog {
  Batch, Entry, Index, Message, Position, Reply, RestartCount, Snapshot, Term, TermLog, Write,
}

pub type TextLog = TermLog<Text, Text>
pub type TextMessage = Message<Text, Text>

pub fn at(index: Index, term: Term) -> Position { Position { index, term } }

pub fn entry(term: Term, command: Text) -> Entry<Text> { Entry { term, command } }

// Each command follows from its term, so two logs with the same terms have the same entries.
pub fn entries_of(terms: [Term]) -> List<Entry<Text>> {
  terms.map(term => entry(term, "by {term}"))
}

pub fn terms_of(log: TextLog) -> List<Term> { log.entries.map(each => each.term) }

pub fn batch_of(after: Position, terms: [Term], committed: Index = 0) -> Batch<Text> {
  Batch { after, entries: entries_of(terms), committed }
}

// A snapshot from a leader or from storage. Its state isn't the one that `compact_through` gives.
pub fn snapshot_at(index: Index, term: Term) -> Snapshot<Text> {
  Snapshot { last: at(index, term), state: "sent state" }
}

// A log that has entries of these terms, and has handed out no write.
pub fn unsaved_log(terms: [Term]) -> TextLog {
  var log = TextLog.new("")
  for each in entries_of(terms) { _ = log.append(each.term, each.command) }
  log
}

pub fn saved_log(terms: [Term]) -> TextLog {
  var log = unsaved_log(terms)
  save(edit log)
  log
}

// A saved log that has then been compacted, and has yet to write its snapshot.
pub fn compacted_log(terms: [Term], through: Index) -> TextLog {
  var log = saved_log(terms)
  compact_through(edit log, through)
  log
}

// A log that has restarted, with a snapshot at `after` and then entries of these terms.
pub fn restored_log(after: Position, terms: [Term], restarts: RestartCount = 1) -> TextLog {
  snapshot = snapshot_at(after.index, after.term)
  TextLog.restore(snapshot, entries_of(terms), first_index: after.index + 1, restarts)
}

pub fn write_of(edit log: TextLog) -> Write<Text, Text> {
  log.next_write() else panic("nothing to write")
}

pub fn save(edit log: TextLog) {
  if log.next_write() is some(write) { log.mark_saved(write.id) }
}

// Commits and applies.
pub fn apply_through(edit log: TextLog, index: Index) {
  log.commit(at(index, log.term_at(index) else panic("the log lacks that entry")))
  log.mark_applied(index)
}

// Commits, applies and compacts.
pub fn compact_through(edit log: TextLog, index: Index) {
  apply_through(edit log, index)
  log.compact(index, "own state")
}

// The follower takes the message, and saves before its reply is made.
pub fn answer(edit follower: TextLog, message: TextMessage) -> Reply {
  reply = follower.receive(message)
  save(edit follower)
  follower.renew(reply)
}

pub fn pick_terms(edit rng: Rng, choices: [Term]) -> List<Term> {
  choices.flat_map(term => List.filled(rng.below(3), term))
}

// A saved log that has the first few of these odd terms, and then a tail from other leaders.
pub fn diverged_from(edit rng: Rng, terms: [Term]) -> TextLog {
  shared = terms[..rng.between(0, terms.size)]
  tail = pick_terms(edit rng, [2, 4, 6, 8]).filter(term => term > (shared.last() else 0))
  saved_log(shared + tail)
}
