// A leader's side of replication: what to send each follower next, and what its replies add up to.

import ./termlog {
  Batch, Body, Index, LogError, Message, MessageId, Position, Reply, Term, TermLog, end_of,
}

pub type Limit = Int where it >= 1

// The leader looks for an entry that the follower shares, with one empty batch at a time.
data Search {
  // The messages after this number are the search's own.
  began_after: Int,
  // Whether it goes on from a refusal's hint. Otherwise the follower has been silent since leading
  // began or since a retry, and may be dead, so it isn't sent the snapshot.
  is_from_hint: Bool = false,
}

type Phase =
  | searching(Search)
  | streaming
  | snapshot_sent  // The latest message is the snapshot, and it's unanswered.

// What the leader knows of one follower.
data Peer {
  // The next message is built from here.
  place: Position,
  phase: Phase = :searching(Search { began_after: 0 }),
  // The number of the latest message.
  sent: Int = 0,
  // The messages through this number are answered or given up on.
  settled: Int = 0,
  // How far the latest message said that the leader had committed.
  told_committed: Index = 0,
  acknowledged: Index = 0,
} where 0 <= settled <= sent

// One term's leader. It doesn't hold the log, so pass the same one to each call.
pub type Leader {
  pub readonly term: Term,
  pub readonly max_entries: Limit,
  pub readonly window: Limit,
  peers: List<Peer>,
}
  // No follower has more than the window unanswered, or more than one message during a search.
  claim every peer in @peers {
    peer.unanswered() <= if peer.is_searching() { 1 } else { @window }
  }

  // No message from before a search is still unanswered.
  claim every peer in @peers {
    not peer.is_searching() or 0 <= peer.before_search() <= peer.settled
  }

  // A snapshot only holds things up while it's unanswered.
  claim every peer in @peers { peer.phase != :snapshot_sent or peer.unanswered() > 0 }

  claim every pub method {
    identical(self, Leader { ..old self, peers: @peers }) and @peers.size == old @peers.size
  }

  // A follower's acknowledged index never falls, and only a reply raises it.
  claim every pub method {
    every follower, peer in @peers { peer.acknowledged >= (old @peers)[follower].acknowledged }
  }

  claim every pub method except [take_reply] {
    every follower, peer in @peers { peer.acknowledged == (old @peers)[follower].acknowledged }
  }

// Starts leading, with followers that are numbered from 0. A batch has at most `max_entries`, and a
// follower has at most `window` messages unanswered.
pub fn Leader.new<Command: Owned, State: Owned>(
  log: TermLog<Command, State>,
  term: Term,
  followers: Size,
  max_entries: Limit,
  window: Limit,
) -> Leader fails LogError {
  claim fails == (term < log.last().term)
  claim if fails { fails :term_decreases }
  claim if succeeds {
    result.term == term
      and result.max_entries == max_entries
      and result.window == window
      and result.followers() == followers
      and every peer in result.peers {
        peer.place == log.last() and peer.is_unheard() and peer.sent == 0 and peer.acknowledged == 0
      }
  }

  if term < log.last().term { fail :term_decreases }
  Leader { term, max_entries, window, peers: List.filled(followers, Peer { place: log.last() }) }
}

pub fn Leader.followers(self) -> Size { @peers.size }

// The highest index that this follower has acknowledged to this leader.
pub fn Leader.acknowledged(self, follower: Int) -> Index {
  require 0 <= follower < @followers()

  @peers[follower].acknowledged
}

// Returns what to send this follower now, and counts it as sent. Call it until it returns none.
pub fn Leader.next_message<Command: Owned + Copy, State: Owned + Copy>(
  edit self,
  log: TermLog<Command, State>,
  follower: Int,
) -> Message<Command, State>? {
  require 0 <= follower < @followers()

  spec was = (old @peers)[follower]
  spec start = log.last_possible_match(was.place)
  spec has_news = start?.index != log.last().index or log.committed > was.told_committed

  claim (result is not none) == match was.phase {
    :searching(_) => was.unanswered() == 0
    :streaming => was.unanswered() < @window and has_news
    :snapshot_sent => false
  }

  claim if result is none { identical(self, old self) } else { @only_changed(old self, follower) }

  // Each message has a new number, and is unanswered until a reply or a retry says otherwise.
  claim if result is some(message) {
    message.id == MessageId { term: @term, follower, number: @peers[follower].sent }
      and @peers[follower].sent == was.sent + 1
      and @peers[follower].settled == was.settled
  }

  // A search waits for the reply to each empty batch that it sends.
  claim if result is some(message) and message.body is :batch(_) and was.is_searching() {
    @search_awaits(message.id)
  }

  claim if result?.body is some(:batch(batch)) {
    from = batch.after.index - log.snapshot.last.index
    count = if was.is_searching() { 0 } else { @max_entries }
    batch.after == (start else log.snapshot.last)
      and (start is not none or was.is_unheard())
      and identical(batch.entries, log.entries[from..min(from + count, log.entries.size)])
      and batch.committed == log.committed
      and log.has(@peers[follower].place)
      and @peers[follower].place.index == batch.after.index + batch.entries.size
      and @peers[follower].told_committed == batch.committed
      and @peers[follower].phase == was.phase
  }

  claim if result?.body is some(:snapshot(snapshot)) {
    start is none
      and not was.is_unheard()
      and identical(snapshot, log.snapshot)
      and @peers[follower].place == snapshot.last
      and @peers[follower].told_committed == snapshot.last.index
      and @peers[follower].phase == :snapshot_sent
  }

  edit peer = @peers[follower]
  body = try peer.send(log, @max_entries, @window)
  Message { id: MessageId { term: @term, follower, number: peer.sent }, body }
}

fn Peer.send<Command: Owned + Copy, State: Owned + Copy>(
  edit self,
  log: TermLog<Command, State>,
  max_entries: Limit,
  window: Limit,
) -> Body<Command, State>? {
  if not @has_room(window) { return none }

  is_streaming = @phase is :streaming
  count = if is_streaming { min(max_entries, log.entries.size) } else { 0 }
  if log.batch_for(@place, count) is some(batch) {
    is_news = not batch.entries.is_empty() or batch.committed > @told_committed
    if is_streaming and not is_news { return none }
    @note_sent(end_of(batch.after, batch.entries), batch.committed)
    return :batch(batch)
  }

  // The follower's place is behind the snapshot.
  start = log.snapshot.last
  if @phase is :searching(search) and not search.is_from_hint {
    @note_sent(start, log.committed)
    return :batch(Batch { after: start, entries: [], committed: log.committed })
  }

  @note_sent(start, committed: start.index)
  @phase = :snapshot_sent
  :snapshot(log.snapshot)
}

fn Peer.has_room(self, window: Limit) -> Bool {
  match @phase {
    :searching(_) => @sent == @settled
    :streaming => @sent - @settled < window
    :snapshot_sent => false  // Nothing follows a snapshot until it's answered or given up on.
  }
}

fn Peer.note_sent(edit self, end: Position, committed: Index) {
  @sent += 1
  @place = end
  @told_committed = committed
}

// Says that this follower has been silent too long. That gives up on its unanswered messages, and
// searches from its place, so its next message also serves as a heartbeat. A search that's under
// way goes on, so once that message is sent, a reply to any of the search's messages will do.
pub fn Leader.retry(edit self, follower: Int) {
  require 0 <= follower < @followers()

  spec was = (old @peers)[follower]
  spec goes_on = Search { began_after: was.before_search(), is_from_hint: false }

  claim @peers[follower] == Peer { ..was, phase: :searching(goes_on), settled: was.sent }
  claim @only_changed(old self, follower)

  edit peer = @peers[follower]
  began_after = if peer.phase is :searching(search) { search.began_after } else { peer.sent }
  peer.phase = :searching(Search { began_after })
  peer.settled = peer.sent
}

// Takes a follower's reply, however late or repeated, and then does as `commit` does. It changes
// nothing if it's for another term, names a message that was never sent, or acknowledges past the
// log's end.
pub fn Leader.take_reply<Command: Owned, State: Owned>(
  edit self,
  edit log: TermLog<Command, State>,
  reply: Reply,
) -> ignorable Bool {
  spec follower = reply.to.follower
  spec counts = reply.to.term == old @term
    and 0 <= follower < old @peers.size
    and 1 <= reply.to.number <= (old @peers)[follower].sent
    and reply.acknowledged <= (old log).last().index

  claim if not counts { identical(self, old self) and identical(log, old log) }
  claim if counts {
    @only_changed(old self, follower) and @has_committed_by_majority(log, old log)
  }

  claim result == (log.committed > old log.committed)
  claim if counts {
    was = (old @peers)[follower]
    acknowledged = max(was.acknowledged, reply.acknowledged)
    number = if was.search_awaits(reply.to.number) { was.sent } else { reply.to.number }
    @peers[follower] == match reply.outcome {
      :refused(_) if number <= was.settled => was
      :refused(hint) => {
        search = Search { began_after: was.sent, is_from_hint: true }
        Peer { ..was, place: hint, phase: :searching(search), settled: was.sent }
      }
      _ if number <= was.settled => Peer { ..was, acknowledged }
      _ if was.phase == :snapshot_sent and number < was.sent => {
        Peer { ..was, acknowledged, settled: number }
      }
      _ => Peer { ..was, acknowledged, settled: number, phase: :streaming }
    }
  }

  if not @has_sent(reply.to) or reply.acknowledged > log.last().index { return false }
  @peers[reply.to.follower].take_reply(reply)
  @commit(edit log)
}

fn Leader.has_sent(self, id: MessageId) -> Bool {
  id.term == @term and @peers.get(id.follower) is some(peer) and 1 <= id.number <= peer.sent
}

fn Peer.take_reply(edit self, reply: Reply) {
  require reply.to.number <= @sent

  if reply.outcome is not :refused(_) { @acknowledged = max(@acknowledged, reply.acknowledged) }

  // Any of a search's replies answers its latest message, or quick retries would keep it going.
  is_of_search = @phase is :searching(search) and reply.to.number > search.began_after
  number = if is_of_search { @sent } else { reply.to.number }
  if number <= @settled { return }

  if reply.outcome is :refused(hint) {
    @place = hint
    @phase = :searching(Search { began_after: @sent, is_from_hint: true })
    @settled = @sent
  } else {
    @settled = number

    // A snapshot may have followed the message that's answered.
    if @settled == @sent { @phase = :streaming }
  }
}

// Commits through the highest index that more than half of the replicas have saved, if that entry
// has this leader's term, and says whether that was news. Call it after the leader's own save.
pub fn Leader.commit<Command: Owned, State: Owned>(
  self,
  edit log: TermLog<Command, State>,
) -> ignorable Bool {
  claim @has_committed_by_majority(log, old log)
  claim result == (log.committed > old log.committed)

  log.commit(Position { index: @saved_by_majority(log.saved()), term: @term })
}

fn Leader.saved_by_majority(self, own: Index) -> Index {
  claim every index: Int { @is_saved_by_majority(index, own) == (index <= result) }

  var saved = @peers.map(peer => peer.acknowledged)
  saved.push(own)
  saved.sort()
  middle = (saved.size - 1) / 2
  prove every index: Int {
    @is_saved_by_majority(index, own) == (index <= saved[middle])
  } by {
    count_from_sorted(saved, middle, index)
  }

  saved[middle]
}

// An item of a sorted list reaches a bound just when as many items do as there are from it on.
proof fn count_from_sorted(sorted: [Int], at: Int, bound: Int) {
  require 0 <= at < sorted.size
  require every later in 0..sorted.size {
    every earlier in 0..later { sorted[earlier] <= sorted[later] }
  }

  claim (sorted.count(each => each >= bound) >= sorted.size - at) == (sorted[at] >= bound)

  if sorted[at] >= bound {
    // Every item from there on reaches the bound too.
    prove sorted[at..].count(each => each >= bound) == sorted.size - at
  } else {
    count_join(sorted[..at + 1], sorted[at + 1..], each => each >= bound)
  }
}

// The claims above are written in these terms.

spec fn Peer.unanswered(self) -> Int { @sent - @settled }

spec fn Peer.is_searching(self) -> Bool { @phase is :searching(_) }

// The follower hasn't answered an empty batch since leading began, or since its last retry.
spec fn Peer.is_unheard(self) -> Bool { @phase is :searching(search) and not search.is_from_hint }

// The latest message that isn't part of a search that's under way.
spec fn Peer.before_search(self) -> Int {
  if @phase is :searching(search) { search.began_after } else { @sent }
}

// This message is one of a search's empty batches, and the latest of those is unanswered.
spec fn Peer.search_awaits(self, number: Int) -> Bool {
  @is_searching() and @unanswered() > 0 and @before_search() < number <= @sent
}

internal spec fn Leader.search_awaits(self, id: MessageId) -> Bool {
  id.term == @term and @peers.get(id.follower) is some(peer) and peer.search_awaits(id.number)
}

// The follower's next message needn't wait, and is built from a refusal's hint, or else streams.
internal spec fn Leader.goes_on_from(self, reply: Reply) -> Bool {
  @peers.get(reply.to.follower) is some(peer) and peer.unanswered() == 0 and match reply.outcome {
    :refused(hint) => peer.is_searching() and not peer.is_unheard() and peer.place == hint
    _ => peer.phase == :streaming
  }
}

spec fn Leader.only_changed(self, before: Leader, follower: Int) -> Bool {
  @peers.size == before.peers.size
    and every other, peer in @peers { other == follower or peer == before.peers[other] }
}

// More than half of the replicas have saved this far, if the leader has saved through `own`.
pub spec fn Leader.is_saved_by_majority(self, index: Int, own: Int) -> Bool {
  2 * (@peers.count(peer => peer.acknowledged >= index) + Int(own >= index)) > @peers.size + 1
}

// Any new commit ends at an entry of this leader's term that a majority has saved. The highest
// index that a majority has saved is committed if it has that term, and nothing else has changed.
pub spec fn Leader.has_committed_by_majority<Command: Owned, State: Owned>(
  self,
  log: TermLog<Command, State>,
  before: TermLog<Command, State>,
) -> Bool {
  log.only_commits(before)
    and (log.committed == before.committed
      or (log.term_at(log.committed) == @term
        and @is_saved_by_majority(log.committed, log.saved())))
    and every index in log.committed + 1..=log.last().index {
      log.term_at(index) != @term
        or not @is_saved_by_majority(index, log.saved())
        or @is_saved_by_majority(index + 1, log.saved())
    }
}
