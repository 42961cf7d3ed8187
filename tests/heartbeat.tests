// A leader retries on a fixed beat, over a link that takes time and loses nothing. Times are in ms.
import random
import termlog { Leader, Reply }
import ./support/logs {
  TextLog, TextMessage, answer, apply_through, compact_through, diverged_from, pick_terms, save,
  saved_log,
}

type Packet = message(TextMessage) | reply(Reply)

data InFlight { arrives_at: Int, packet: Packet }

data Link {
  log: TextLog,
  leader: Leader,
  follower: TextLog,
  one_way: Int,
  retry_every: Int,
  now: Int = 0,
  in_flight: Deque<InFlight> = Deque(),
  first_entry_sent_at: Int? = none,
}

fn Link.post(edit self, take packet: Packet) {
  @in_flight.push_back(InFlight { arrives_at: @now + @one_way, packet })
}

fn Link.send_all(edit self) {
  while @leader.next_message(@log, 0) is some(message) {
    if message.body is :batch(batch) and not batch.entries.is_empty() {
      @first_entry_sent_at = @first_entry_sent_at else @now
    }

    @post(:message(message))
  }
}

fn Link.deliver(edit self, packet: Packet) {
  match packet {
    :message(message) => @post(:reply(answer(edit @follower, message)))
    :reply(reply) => {
      @leader.take_reply(edit @log, reply)
      @send_all()
    }
  }
}

// Runs until the leader has committed its whole log, or the time is up.
fn Link.run(edit self, until: Int) {
  @send_all()
  while @log.committed < @log.last().index and @now < until {
    @now += 1
    if @now % @retry_every == 0 {
      @leader.retry(0)
      @send_all()
    }

    while @in_flight.first()?.arrives_at == @now and @in_flight.pop_front() is some(next) {
      @deliver(next.packet)
    }
  }
}

// When the leader sends its only entry and when it commits it, if it retries every 50 ms.
fn time_one_entry(one_way: Int) -> (Int?, Int) {
  var log = saved_log([])
  leader = Leader.new(log, term: 1, followers: 1, max_entries: 2, window: 2)
  _ = log.append(1, "by 1")
  save(edit log)
  var link = Link { log, leader, follower: saved_log([]), one_way, retry_every: 50 }
  link.run(until: 20_000)
  (link.first_entry_sent_at, link.now)
}

test "retries that come faster than replies don't delay an entry" {
  expect time_one_entry(one_way: 30) == (some(60), 120)
  expect time_one_entry(one_way: 500) == (some(1000), 2000)
}

test "any follower catches up in a time that doesn't depend on how often it's retried" (seed: u32) {
  var rng = random.new(seed)
  terms = pick_terms(edit rng, [1, 3, 5, 7])
  follower = diverged_from(edit rng, terms)
  var log = saved_log(terms)
  apply_through(edit log, terms.size)
  compact_through(edit log, rng.between(0, terms.size))

  leader = Leader.new(log, term: 9, followers: 1, rng.between(1, 4), window: rng.between(1, 4))
  for _ in 0..rng.between(1, 20) { _ = log.append(9, "by 9") }
  save(edit log)

  // Each refusal, the snapshot, the search's end and each window of batches takes a round trip. A
  // retry that comes during one may add another.
  refusals = Set.of(terms).size
  windows = log.entries.size.ceil_div(leader.max_entries * leader.window)
  one_way = rng.between(1, 30)
  round_trip = 2 * one_way
  retry_every = rng.between(1, if rng.chance(0.5) { 3 } else { 2 * round_trip })

  var link = Link { log, leader, follower, one_way, retry_every }
  link.run(until: 2 * round_trip * (refusals + 2 + windows))
  expect link.log.committed == log.last().index
  expect link.follower.last() == log.last() and link.follower.saved() == log.last().index
}

type Step = retry | take_replies | send

// Whether an entry is ever committed by a loop that takes these steps at each tick. Each message is
// answered by the next tick.
fn commits_with(steps: [Step]) -> Bool {
  var log = saved_log([]), follower = saved_log([]), replies = List<Reply>()
  var leader = Leader.new(log, term: 1, followers: 1, max_entries: 2, window: 2)
  _ = log.append(1, "by 1")
  save(edit log)
  for _ in 0..100 {
    arrived = replace(edit replies, [])
    for step in steps {
      match step {
        :retry => leader.retry(0)
        :take_replies => for reply in arrived { leader.take_reply(edit log, reply) }
        :send => while leader.next_message(log, 0) is some(message) {
          replies.push(answer(edit follower, message))
        }
      }
    }
  }

  log.committed == 1
}

test "a loop that asks for messages only once a tick stalls, and one that asks twice doesn't" {
  expect not commits_with([:retry, :take_replies, :send])
  expect not commits_with([:take_replies, :retry, :send])
  expect commits_with([:take_replies, :send, :retry, :send])
  expect commits_with([:retry, :send, :take_replies, :send])
}
