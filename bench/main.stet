// Times each job on a log of ten million entries.
import termlog { Leader, Position, Reply, TermLog, WriteId }

const entry_count = 10_000_000
const term_length = 1000

type CounterLog = TermLog<Int, Int>

fn time(name: Str, job: fn() -> Int fails termlog.LogError) {
  start = Clock.monotonic()
  count = job()
  Console.print("{count.with_commas()} {name}: {Clock.monotonic() - start}")
}

// Uses every other term, so that two logs can alternate, which is the worst case for hints.
fn fill(edit log: CounterLog, first_term: Int) -> Int {
  for n in 0..entry_count { _ = log.append(first_term + 2 * (n / term_length), n) }
  entry_count
}

fn count_refusals(leader: CounterLog, edit follower: CounterLog) -> Int {
  var position = leader.last(), refusals = 0
  while leader.batch_for(position, 0) is some(empty) and follower.accept(empty) is :refused(hint) {
    position = hint
    refusals += 1
  }

  refusals
}

fn send_all(leader: CounterLog, edit follower: CounterLog, batch_size: Size) -> Int {
  var position = Position { index: 0, term: 0 }
  while position != leader.last() and leader.batch_for(position, batch_size) is some(batch) {
    position = follower.accept(batch).position()
  }

  position.index
}

fn save_with_all_writes_in_flight() -> Int {
  var log = CounterLog.new(0), ids = List<WriteId>()
  for n in 0..entry_count {
    _ = log.append(1, n)
    if log.next_write() is some(write) { ids.push(write.id) }
  }

  for id in ids { log.mark_saved(id) }
  log.saved()
}

fn save(edit log: CounterLog) {
  if log.next_write() is some(write) { log.mark_saved(write.id) }
}

fn make_up_for_dropped_writes() -> Int {
  var log = CounterLog.new(0)
  for n in 0..entry_count {
    _ = log.append(1, n)
    _ = log.next_write()
  }

  log.mark_dropped()
  save(edit log)
  log.saved()
}

// Fills two empty followers. Each takes a window of messages, saves, and then replies to them all.
fn lead(take log: CounterLog, max_entries: Int, window: Int) -> Int {
  var leader = Leader.new(log, log.last().term, followers: 2, max_entries, window)
  var followers = List.filled(2, CounterLog.new(0))
  while followers.any(follower => follower.committed < log.last().index) {
    for number, edit follower in followers {
      var replies = List<Reply>()
      while leader.next_message(log, number) is some(message) {
        replies.push(follower.receive(message))
      }

      save(edit follower)
      for reply in replies { leader.take_reply(edit log, follower.renew(reply)) }
    }
  }

  log.committed
}

fn apply_and_compact(edit log: CounterLog, step: Size) -> Int {
  save(edit log)
  log.commit(log.last())
  var total = 0
  while log.next_to_apply() is some(:run(ready)) {
    entries = ready.first_items(step)
    total += entries.sum(entry => entry.command)
    log.mark_applied(log.applied + entries.size)
    log.compact(log.applied, total)
  }

  log.applied
}

fn main() {
  var leader = CounterLog.new(0), follower = CounterLog.new(0)
  time("entries appended", () => fill(edit leader, 2) + fill(edit follower, 1))
  time("refusals to find the divergence", () => count_refusals(leader, edit follower))
  time("entries replaced, in batches of 100", () => send_all(leader, edit follower, 100))
  time("entries repeated, one to a batch", () => send_all(leader, edit follower, 1))
  time("entries led to two followers, in batches of 100", () => lead(leader, 100, window: 100))
  time("entries led to two followers, one to a batch", () => lead(leader, 1, window: 100))
  time("writes in flight, and then saved", () => save_with_all_writes_in_flight())
  time("writes dropped, and then made up for", () => make_up_for_dropped_writes())
  time(
    "entries applied, with ten snapshots",
    () => apply_and_compact(edit leader, entry_count / 10),
  )
}
