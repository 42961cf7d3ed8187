// Three replicas use the log as README.md says to, while leaders change, messages are lost, delayed
// and repeated, notices come late, even after a restart, and crashes and drops tear writes. This
// tries the advice with the code, both with a `Leader` and with a leader that's written by hand.
import random { Rng }
import termlog { Batch, Leader, Outcome, Position, Reply, Snapshot, TermLog, Write, WriteId }
import ./support/fake_storage { FakeStorage, History, history_of }

data Peer { position: Position, saved: Int = 0 }

data Replica {
  log: TermLog<u64, History> = TermLog.new([]),
  state: History = [],
  term: Int = 0,
  // This is empty unless the replica leads by hand.
  peers: List<Peer> = [],
  leader: Leader? = none,
  // The reply to this term's highest-numbered message, which is renewed after each save.
  reply: Reply? = none,
  storage: FakeStorage = FakeStorage {},
  writes: Deque<Write<u64, History>> = Deque(),
  notices: List<WriteId> = [],
}

fn Replica.enter_term(edit self, term: Int) {
  if term > @term {
    @peers = []
    @leader = none
    @reply = none
  }

  @term = term
}

fn Replica.leads(self) -> Bool { @leader is not none or not @peers.is_empty() }

// A leader numbers its followers from 0, starting with the replica after itself.
fn follower_number(leader: Int, replica: Int) -> Int { (replica - leader + 2) % 3 }
fn replica_of(leader: Int, follower: Int) -> Int { (leader + follower + 1) % 3 }
fn leader_of(replica: Int, follower: Int) -> Int { (replica - follower + 2) % 3 }

fn Replica.apply(edit self) {
  match @log.next_to_apply() {
    some(:load(snapshot)) => @state = snapshot.state
    some(:run(entries)) => @state += entries.map(entry => entry.command)
    none => {}
  }

  @log.mark_applied(@state.size)
}

// Stops anywhere in the oldest write. Unless a crash or a drop follows, it's retried from the
// start.
fn Replica.tear_write(edit self, edit rng: Rng) {
  write = @writes.first() else return
  @storage.tear(write, rng.between(0, @storage.count_changes(write)))
}

fn Replica.drop_writes(edit self) {
  @writes = Deque()
  @log.mark_dropped()
}

fn Replica.crash(edit self) {
  log = @storage.restart()
  self = Replica {
    log,
    state: @storage.snapshot.state,
    term: @term,
    storage: @storage,
    notices: @notices,
  }
}

type Body =
  | batch(Batch<u64>)
  | snapshot(Snapshot<History>)
  | reply(Peer)
  | from_leader(termlog.Message<u64, History>)
  | to_leader(Reply)

data Message { from: Int, to: Int, term: Int, body: Body }

data Cluster {
  rng: Rng,
  is_by_hand: Bool,
  replicas: List<Replica> = List.filled(3, Replica {}),
  network: List<Message> = [],
  latest_term: Int = 0,
  // Every command that any replica has ever taken as committed.
  committed: History = [],
}

fn Cluster.elect(edit self, candidate: Int, voter: Int) {
  own = @replicas[candidate].log.last()
  other = @replicas[voter].log.last()
  if (own.term, own.index) < (other.term, other.index) { return }
  @latest_term += 1
  for id in [candidate, voter] { @replicas[id].enter_term(@latest_term) }
  edit winner = @replicas[candidate]
  if @is_by_hand {
    winner.peers = List.filled(3, Peer { position: own })
  } else {
    max_entries = @rng.between(1, 4)
    winner.leader = Leader.new(winner.log, @latest_term, 2, max_entries, window: @rng.between(1, 4))
  }

  @propose(candidate)
}

fn Cluster.propose(edit self, id: Int) {
  edit leader = @replicas[id]
  if leader.leads() { _ = leader.log.append(leader.term, @rng.next()) }
}

fn Cluster.send(edit self, from: Int, to: Int) {
  edit replica = @replicas[from]
  edit leader = replica.leader else return
  follower = follower_number(from, to)
  if @rng.chance(0.2) { leader.retry(follower) }
  while leader.next_message(replica.log, follower) is some(message) {
    @network.push(Message { from, to, term: message.id.term, body: :from_leader(message) })
  }
}

fn Cluster.send_reply(edit self, from: Int, reply: Reply) {
  to = leader_of(from, reply.to.follower)
  @network.push(Message { from, to, term: reply.to.term, body: :to_leader(reply) })
}

fn Cluster.send_by_hand(edit self, from: Int, to: Int) {
  leader = @replicas[from]
  peer = leader.peers.get(to) else return
  body: Body = match leader.log.batch_for(peer.position, @rng.below(5)) {
    some(batch) => :batch(batch)
    none => :snapshot(leader.log.snapshot)
  }

  @network.push(Message { from, to, term: leader.term, body })
}

fn Cluster.deliver(edit self, message: Message) {
  edit replica = @replicas[message.to]
  if message.term < replica.term { return }
  replica.enter_term(message.term)
  outcome: Outcome = match message.body {
    :batch(batch) => replica.log.accept(batch)
    :snapshot(snapshot) => replica.log.install(snapshot)
    :reply(peer) => {
      if replica.peers.is_empty() { return }
      replica.peers[message.from] = peer
      replica.peers[message.to].saved = replica.log.saved()
      majority = replica.peers.map(each => each.saved).sorted()[1]
      replica.log.commit(Position { index: majority, term: replica.term })
      return
    }
    :from_leader(sent) => {
      reply = replica.log.receive(sent)
      if reply.to.number >= (replica.reply?.to.number else 0) { replica.reply = reply }
      return @send_reply(message.to, reply)
    }
    :to_leader(reply) => {
      if edit replica.leader is some(leader) { leader.take_reply(edit replica.log, reply) }
      return
    }
  }

  position = outcome.position()
  saved = if outcome is :refused(_) { 0 } else { min(position.index, replica.log.saved()) }
  body = Body.reply(Peer { position, saved })
  @network.push(Message { from: message.to, to: message.from, term: message.term, body })
}

fn Cluster.notify(edit self, id: Int, notice: WriteId) {
  edit replica = @replicas[id]
  if not replica.log.mark_saved(notice) { return }
  if replica.leader is some(leader) { leader.commit(edit replica.log) }
  renewed = replica.log.renew(replica.reply else return)
  @send_reply(id, renewed)
}

// The first three are left out while the cluster settles.
table Event    | weight: F64 {
  elect        | 0.4
  crash        | 0.2
  propose      | 1.0
  send         | 3.0
  deliver      | 8.0
  start_write  | 3.0
  fail_write   | 1.0
  drop_writes  | 0.5
  finish_write | 3.0
  notify       | 3.0
  apply        | 2.0
  compact      | 0.5
}

fn Cluster.step(edit self, event: Event) {
  id = @rng.below(3)
  other = (id + 1 + @rng.below(2)) % 3
  match event {
    :elect => @elect(id, other)
    :crash => {
      @replicas[id].tear_write(edit @rng)
      @replicas[id].crash()
    }
    :propose => @propose(id)
    :send => if @is_by_hand { @send_by_hand(id, other) } else { @send(id, other) }
    :deliver => if not @network.is_empty() {
      message = @network.swap_remove(@rng.below(@network.size))
      if @rng.chance(0.1) { @network.push(message) }
      if @rng.chance(0.9) { @deliver(message) }
    }
    :start_write => if @replicas[id].log.next_write() is some(write) {
      @replicas[id].writes.push_back(write)
    }
    :fail_write => @replicas[id].tear_write(edit @rng)
    :drop_writes => {
      @replicas[id].tear_write(edit @rng)
      @replicas[id].drop_writes()
    }
    :finish_write => if @replicas[id].writes.pop_front() is some(write) {
      @replicas[id].storage.perform(write)
      @replicas[id].notices.push(write.id)
    }
    :notify => if not @replicas[id].notices.is_empty() {
      notice = @replicas[id].notices.swap_remove(@rng.below(@replicas[id].notices.size))
      @notify(id, notice)
    }
    :apply => @replicas[id].apply()
    :compact => {
      // A snapshot takes time to make, so more may have been applied since.
      state = @replicas[id].state
      through = max(0, state.size - @rng.below(3))
      @replicas[id].log.compact(through, state[..through])
    }
  }
}

fn Cluster.expect_no_harm(edit self) {
  stored = @replicas.map(replica => history_of(replica.storage.load()))
  for id, replica in @replicas {
    history = history_of(replica.log)
    committed = history[..replica.log.committed]
    if committed.starts_with(@committed) { @committed = committed }
    expect @committed.starts_with(committed)
    expect @committed.starts_with(replica.state)
    expect stored[id].starts_with(history[..replica.log.saved()])

    // A later leader may replace what a follower acknowledged, but nothing else may.
    leader = replica.leader else continue
    for follower in 0..2 {
      other = replica_of(id, follower)
      if @replicas[other].term > leader.term { continue }
      expect stored[other].starts_with(history[..leader.acknowledged(follower)])
    }
  }

  expect stored.count(history => history.starts_with(@committed)) >= 2
}

fn run_cluster(seed: u32, is_by_hand: Bool) {
  var cluster = Cluster { rng: random.new(seed), is_by_hand }
  for edit replica in cluster.replicas { replica.storage.is_tidy = cluster.rng.chance(0.5) }
  weights = Event.all.map(event => event.weight * (0.2 + cluster.rng.float()))
  for _ in 0..1000 {
    cluster.step(Event.all[cluster.rng.weighted(weights) else panic("the weights are positive")])
    cluster.expect_no_harm()
  }

  // One of these has to win.
  cluster.elect(0, 1)
  cluster.elect(1, 0)
  leader = cluster.replicas.first_where(each => each.term == cluster.latest_term and each.leads())
  goal = history_of(leader?.log else panic("one of them won"))
  for _ in 0..20_000 {
    if cluster.replicas.all(replica => replica.state == goal) { break }
    cluster.step(cluster.rng.choice(Event.all[3..]) else panic("there are more events"))
    cluster.expect_no_harm()
  }

  expect cluster.replicas.all(replica => replica.state == goal)
}

test "replicas that lead by hand agree, lose nothing that's committed, and catch up" (seed: u32) {
  set_time_limit(120s)
  run_cluster(seed, is_by_hand: true)
}

test "replicas that use a Leader agree, lose nothing that's committed, and catch up" (seed: u32) {
  set_time_limit(120s)
  run_cluster(seed, is_by_hand: false)
}
