// Small logs for the tests of leading and replying.
import random { Rng }
import termlog { Batch, Entry, Index, Position, Term, TermLog }

pub type TextLog = TermLog<Text, Text>

pub fn at(index: Index, term: Term) -> Position { Position { index, term } }

pub fn entries_of(terms: [Term]) -> List<Entry<Text>> {
  terms.map(term => Entry<Text> { term, command: "by {term}" })
}

pub fn batch_of(after: Position, terms: [Term], committed: Index = 0) -> Batch<Text> {
  Batch { after, entries: entries_of(terms), committed }
}

// A log that has saved entries of these terms.
pub fn log_of(terms: [Term]) -> TextLog {
  var log = TextLog.new("")
  for entry in entries_of(terms) { _ = log.append(entry.term, entry.command) }
  save(edit log)
  log
}

pub fn save(edit log: TextLog) {
  if log.next_write() is some(write) { log.mark_saved(write.id) }
}

pub fn pick_terms(edit rng: Rng, choices: [Term]) -> List<Term> {
  choices.flat_map(term => List.filled(rng.below(3), term))
}

// A log that has the first few of these odd terms, and then a tail from other leaders.
pub fn diverged_from(edit rng: Rng, terms: [Term]) -> TextLog {
  shared = terms[..rng.between(0, terms.size)]
  log_of(shared + pick_terms(edit rng, [2, 4, 6, 8]).filter(term => term > (shared.last() else 0)))
}
