// A leader's side of replication: what to send each follower next, and what its replies add up to.

import ./termlog {
  Batch, Body, Index, LogError, Message, MessageId, Position, Reply, Term, TermLog,
}

pub type Limit = Int where it >= 1

type Phase =
  | first_probe  // A search that nothing has been heard from, so the snapshot may not be needed.
  | searching    // A search from a refusal's hint.
  | streaming
  | snapshot_sent  // The latest message is the snapshot, and it's unanswered.

// What the leader knows of one follower.
data Peer {
  // The next message is built from here.
  place: Position,
  phase: Phase = :first_probe,
  // The number of the latest message.
  sent: Int = 0,
  // The messages through this number are answered or given up on.
  settled: Int = 0,
  // How far the latest message said that the leader had committed.
  told_committed: Index = 0,
  acknowledged: Index = 0,
} where 0 <= settled <= sent

// One term's leader. It doesn't hold the log, so pass the same one to each call.
pub type Leader {
  pub readonly term: Term,
  pub readonly max_entries: Limit,
  pub readonly window: Limit,
  peers: List<Peer>,
}

// Starts leading, with followers that are numbered from 0. A batch has at most `max_entries`, and a
// follower has at most `window` messages unanswered.
pub fn Leader.new<Command: Owned, State: Owned>(
  log: TermLog<Command, State>,
  term: Term,
  followers: Size,
  max_entries: Limit,
  window: Limit,
) -> Leader fails LogError {
  if term < log.last().term { fail :term_decreases }
  Leader { term, max_entries, window, peers: List.filled(followers, Peer { place: log.last() }) }
}

pub fn Leader.followers(self) -> Size { @peers.size }

// The highest index that this follower has acknowledged to this leader.
pub fn Leader.acknowledged(self, follower: Int) -> Index {
  require 0 <= follower < @followers()

  @peers[follower].acknowledged
}

// Returns what to send this follower now, and counts it as sent. Call it until it returns none.
pub fn Leader.next_message<Command: Owned + Copy, State: Owned + Copy>(
  edit self,
  log: TermLog<Command, State>,
  follower: Int,
) -> Message<Command, State>? {
  require 0 <= follower < @followers()

  edit peer = @peers[follower]
  body = try peer.next_body(log, @max_entries, @window)
  peer.note_sent(body)
  Message { id: MessageId { term: @term, follower, number: peer.sent }, body }
}

fn Peer.next_body<Command: Owned + Copy, State: Owned + Copy>(
  self,
  log: TermLog<Command, State>,
  max_entries: Limit,
  window: Limit,
) -> Body<Command, State>? {
  is_streaming = @phase == :streaming
  if @sent - @settled >= (if is_streaming { window } else { 1 }) { return none }

  count = if is_streaming { min(max_entries, log.entries.size) } else { 0 }
  if log.batch_for(@place, count) is some(batch) {
    is_news = not batch.entries.is_empty() or batch.committed > @told_committed
    return if is_streaming and not is_news { none } else { :batch(batch) }
  }

  if @phase != :first_probe { return :snapshot(log.snapshot) }
  :batch(Batch { after: log.snapshot.last, entries: [], committed: log.committed })
}

fn Peer.note_sent<Command: Owned, State: Owned>(edit self, body: Body<Command, State>) {
  @sent += 1
  match body {
    :batch(batch) => {
      @place = termlog.end_of(batch.after, batch.entries)
      @told_committed = batch.committed
    }
    :snapshot(snapshot) => {
      @place = snapshot.last
      @told_committed = snapshot.last.index
      @phase = :snapshot_sent
    }
  }
}

// Says that this follower has been silent too long. That gives up on its unanswered messages, and
// starts a search from its place, so its next message also serves as a heartbeat.
pub fn Leader.retry(edit self, follower: Int) {
  require 0 <= follower < @followers()

  @peers[follower].start_search(:first_probe)
}

fn Peer.start_search(edit self, phase: Phase) {
  @settled = @sent
  @phase = phase
}

// Takes a follower's reply, however late or repeated, and then does as `commit` does. It changes
// nothing if it's for another term, names a message that was never sent, or acknowledges past the
// log's end.
pub fn Leader.take_reply<Command: Owned, State: Owned>(
  edit self,
  edit log: TermLog<Command, State>,
  reply: Reply,
) -> ignorable Bool {
  if not @has_sent(reply.to) or reply.acknowledged > log.last().index { return false }
  @peers[reply.to.follower].take_reply(reply)
  @commit(edit log)
}

fn Leader.has_sent(self, id: MessageId) -> Bool {
  id.term == @term and @peers.get(id.follower) is some(peer) and 1 <= id.number <= peer.sent
}

fn Peer.take_reply(edit self, reply: Reply) {
  require reply.to.number <= @sent

  if reply.outcome is not :refused(_) { @acknowledged = max(@acknowledged, reply.acknowledged) }
  if reply.to.number <= @settled { return }

  if reply.outcome is :refused(hint) {
    @place = hint
    @start_search(:searching)
  } else {
    @settled = reply.to.number

    // A search has only the one message, but a snapshot may have followed the one that's answered.
    if @settled == @sent { @phase = :streaming }
  }
}

// Commits through the highest index that more than half of the replicas have saved, if that entry
// has this leader's term, and says whether that was news. Call it after the leader's own save.
pub fn Leader.commit<Command: Owned, State: Owned>(
  self,
  edit log: TermLog<Command, State>,
) -> ignorable Bool {
  log.commit(Position { index: @saved_by_majority(log.saved()), term: @term })
}

fn Leader.saved_by_majority(self, own: Index) -> Index {
  var saved = @peers.map(peer => peer.acknowledged)
  saved.push(own)
  saved.sort()
  saved[(saved.size - 1) / 2]
}
