// Runs a Leader beside a plain model of it, while messages and replies are lost, repeated,
// reordered and forged.
import random { Rng }
import termlog { Batch, Body, Leader, Message, MessageId, Position, Reply }
import ./support/logs {
  TextLog, TextMessage, answer, at, diverged_from, pick_terms, save, saved_log,
}

const leader_term = 9

data Sent { number: Int, body: Body<Text, Text> }

// The model keeps every message, and lists those that are unanswered.
data ModelPeer {
  place: Position,
  is_searching: Bool = true,
  is_first: Bool = true,
  sent: List<Sent> = [],
  unanswered: List<Sent> = [],
  // The numbers of the latest search's empty batches.
  search: List<Int> = [],
  acknowledged: Int = 0,
}

data Model { max_entries: Size, window: Int, peers: List<ModelPeer>, committed: Int = 0 }

fn Model.choose_body(self, log: TextLog, peer: ModelPeer) -> Body<Text, Text>? {
  if peer.unanswered.size == @window { return none }
  if peer.is_searching and not peer.unanswered.is_empty() { return none }
  if peer.unanswered.any(sent => sent.body is :snapshot(_)) { return none }

  batch = log.batch_for(peer.place, if peer.is_searching { 0 } else { @max_entries }) else {
    if not peer.is_first { return :snapshot(log.snapshot) }
    return :batch(Batch { after: log.snapshot.last, entries: [], committed: @committed })
  }

  if peer.is_searching or not batch.entries.is_empty() { return :batch(batch) }
  said = match peer.sent[peer.sent.size - 1].body {
    :batch(last) => last.committed
    :snapshot(last) => last.last.index
  }

  if @committed > said { :batch(batch) } else { none }
}

fn Model.next_message(edit self, log: TextLog, follower: Int) -> TextMessage? {
  body = try @choose_body(log, @peers[follower])
  edit peer = @peers[follower]
  number = peer.sent.size + 1
  peer.sent.push(Sent { number, body })
  peer.unanswered.push(Sent { number, body })
  if peer.is_searching and body is :batch(_) { peer.search.push(number) }
  peer.is_first = false
  end = match body {
    :batch(batch) => batch.after.index + batch.entries.size
    :snapshot(snapshot) => snapshot.last.index
  }

  peer.place = at(end, log.term_at(end) else panic("the message came from this log"))
  Message { id: MessageId { term: leader_term, follower, number }, body }
}

fn Model.retry(edit self, follower: Int) {
  edit peer = @peers[follower]
  if not peer.is_searching or peer.unanswered.any(sent => sent.body is :snapshot(_)) {
    peer.search = []
  }

  peer.unanswered = []
  peer.is_searching = true
  peer.is_first = true
}

fn Model.take_reply(edit self, log: TextLog, reply: Reply) {
  if reply.to.term != leader_term or reply.acknowledged > log.last().index { return }
  edit peer = @peers.get(reply.to.follower) else return
  if not peer.sent.any(sent => sent.number == reply.to.number) { return }

  var number = reply.to.number
  if peer.search.has(number) and peer.search.last() is some(latest) {
    if peer.unanswered.any(sent => sent.number == latest) { number = latest }
  }

  if peer.unanswered.any(sent => sent.number == number) {
    peer.unanswered.retain(sent => sent.number > number)
    peer.is_searching = false
    if reply.outcome is :refused(hint) {
      peer.unanswered = []
      peer.is_searching = true
      peer.search = []
      peer.place = hint
    }
  }

  if reply.outcome is not :refused(_) and reply.acknowledged > peer.acknowledged {
    peer.acknowledged = reply.acknowledged
  }

  @commit(log)
}

fn Model.commit(edit self, log: TextLog) {
  for index in reverse @committed + 1..log.last().index + 1 {
    savers = @peers.count(peer => peer.acknowledged >= index) + Int(log.saved() >= index)
    if 2 * savers > @peers.size + 1 {
      if log.term_at(index) == leader_term { @committed = index }
      return
    }
  }
}

data World {
  rng: Rng,
  log: TextLog,
  leader: Leader,
  model: Model,
  followers: List<TextLog>,
  messages: List<TextMessage> = [],
  replies: List<Reply> = [],
}

fn World.new(seed: u32) -> World {
  var rng = random.new(seed)
  terms = pick_terms(edit rng, [1, 3, 5, 7])
  log = saved_log(terms)
  followers = List.filled_by(rng.below(5), _ => diverged_from(edit rng, terms))
  max_entries = rng.between(1, 4)
  window = rng.between(1, 4)
  leader = Leader.new(log, leader_term, followers.size, max_entries, window)
  peers = List.filled(followers.size, ModelPeer { place: log.last() })
  World { rng, log, leader, model: Model { max_entries, window, peers }, followers }
}

fn World.send(edit self, follower: Int) -> TextMessage? {
  message = @leader.next_message(@log, follower)
  expect message == @model.next_message(@log, follower)
  message
}

fn World.retry(edit self, follower: Int) {
  @leader.retry(follower)
  @model.retry(follower)
}

fn World.hear(edit self, reply: Reply) {
  before = @model.committed
  @model.take_reply(@log, reply)
  expect @leader.take_reply(edit @log, reply) == (@model.committed > before)
}

fn World.commit(edit self) {
  @model.commit(@log)
  @leader.commit(edit @log)
}

// Mostly picks one of the latest few, and leaves it to be picked again.
fn pick_recent<T: Owned + Copy>(edit rng: Rng, items: [T]) -> T? {
  rng.choice(if rng.chance(0.9) { items.last_items(4) } else { items })
}

fn World.forge(edit self, take reply: Reply) -> Reply {
  match @rng.below(4) {
    0 => reply.to.term += @rng.between(-1, 1)
    1 => reply.to.follower = if @rng.chance(0.5) { -1 } else { @followers.size }
    2 => reply.to.number = if @rng.chance(0.5) { 0 } else { Int.max_value() }
    else => reply.acknowledged = @log.last().index + 1
  }

  reply
}

type Event =
  | append
  | save
  | commit
  | compact
  | send
  | deliver
  | store
  | renew
  | hear
  | forge
  | retry

fn World.step(edit self, event: Event) {
  follower = if @followers.is_empty() { none } else { some(@rng.below(@followers.size)) }
  message = pick_recent(edit @rng, @messages)
  reply = pick_recent(edit @rng, @replies)
  match event {
    :append => _ = @log.append(leader_term, "new")
    :save => save(edit @log)
    :commit => @commit()
    :compact => {
      @log.mark_applied(min(@log.committed, @log.saved()))
      @log.compact(@rng.between(0, @log.applied), "")
    }
    :send => if @send(follower else return) is some(sent) { @messages.push(sent) }
    :deliver => if message is some(sent) {
      @replies.push(@followers[sent.id.follower].receive(sent))
    }
    :store => save(edit @followers[follower else return])
    :renew => if reply is some(made) { @replies.push(@followers[made.to.follower].renew(made)) }
    :hear => @hear(reply else return)
    :forge => @hear(@forge(reply else return))
    :retry => if @rng.chance(0.2) { @retry(follower else return) }
  }
}

// Delivers every message and reply in order, until the leader has nothing more to send.
fn World.settle(edit self) {
  for _ in 0..1000 {
    var messages = List<TextMessage>()
    for follower in 0..@followers.size {
      while @send(follower) is some(message) { messages.push(message) }
    }

    if messages.is_empty() { return }
    for message in messages { @hear(answer(edit @followers[message.id.follower], message)) }
  }

  panic("the leader never stops sending")
}

test "a leader agrees with a plain model, and one retry then catches each follower up" (seed: u32) {
  var world = World(seed)
  weights = Event.all.map(event => {
    world.rng.float() + if event is :send | :deliver | :hear { 2.0 } else { 0.0 }
  })

  for _ in 0..300 {
    world.step(Event.all[world.rng.weighted(weights) else panic("some weights are positive")])
    expect world.log.committed == world.model.committed
    for follower, peer in world.model.peers {
      expect world.leader.acknowledged(follower) == peer.acknowledged
    }
  }

  end = world.log.append(leader_term, "last")
  save(edit world.log)
  world.commit()
  for follower in 0..world.followers.size { world.retry(follower) }
  world.settle()
  expect world.log.committed == end.index
  for follower, log in world.followers {
    expect log.last() == end and log.committed == end.index
    expect world.leader.acknowledged(follower) == end.index
  }
}
