// Small logs for the tests of leading and replying.
import termlog { Batch, Entry, Index, Position, Term, TermLog }

pub type TextLog = TermLog<Text, Text>

pub fn at(index: Index, term: Term) -> Position { Position { index, term } }

pub fn entries_of(terms: [Term]) -> List<Entry<Text>> {
  terms.map(term => Entry<Text> { term, command: "by {term}" })
}

pub fn batch_of(after: Position, terms: [Term], committed: Index = 0) -> Batch<Text> {
  Batch { after, entries: entries_of(terms), committed }
}

// A log that has saved entries of these terms.
pub fn log_of(terms: [Term]) -> TextLog {
  var log = TextLog.new("")
  for entry in entries_of(terms) { _ = log.append(entry.term, entry.command) }
  save(edit log)
  log
}

pub fn save(edit log: TextLog) {
  if log.next_write() is some(write) { log.mark_saved(write.id) }
}
