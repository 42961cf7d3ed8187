type TextLog = TermLog<Text, Text>

fn at(index: Index, term: Term) -> Position { Position { index, term } }

fn log_of(terms: [Term]) -> TextLog {
  var log = TextLog.new("")
  for term in terms { _ = log.append(term, "own") }
  log
}

fn terms_of(log: TextLog) -> List<Term> { log.entries.map(entry => entry.term) }

test "entries are numbered from 1" {
  var log = TextLog.new("")
  expect log.last() == at(0, 0)
  expect log.append(1, "a") == at(1, 1)
  expect log.append(3, "b") == at(2, 3)
  expect log.get(2) == Entry<Text> { term: 3, command: "b" }
  expect log.term_at(0) == 0 and log.term_at(1) == 1
  expect log.get(each(Int.min_value(), -1, 0, 3, Int.max_value())) is none
}

test "an entry of an earlier term isn't appended" {
  var log = log_of([2])
  expect log.append(1, "late") fails :term_decreases
  expect terms_of(log) == [2]
}

test "only a position that the log has is committed, and commits never go back" {
  var log = log_of([1, 1, 2])
  expect not log.commit(at(2, 2)) and not log.commit(at(4, 2))
  expect log.commit(at(3, 2))
  expect not log.commit(at(1, 1))
  expect log.committed == 3
}
