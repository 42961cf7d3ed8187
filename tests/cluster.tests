// Three replicas use the log as README.md says to, while leaders change, messages are lost, delayed
// and repeated, notices come late, even after a restart, and crashes tear writes. This tries the
// advice with the code.
import random { Rng }
import termlog { Batch, Outcome, Position, Snapshot, TermLog, Write, WriteId }
import ./fake_storage { FakeStorage, History }

fn history_of(log: TermLog<u64, History>) -> History {
  log.snapshot.state + log.entries.map(entry => entry.command)
}

data Peer { position: Position, saved: Int = 0 }

data Replica {
  log: TermLog<u64, History> = TermLog.new([]),
  state: History = [],
  term: Int = 0,
  // This is empty unless the replica leads.
  peers: List<Peer> = [],
  storage: FakeStorage = FakeStorage {},
  writes: Deque<Write<u64, History>> = Deque(),
  notices: List<WriteId> = [],
}

fn Replica.enter_term(edit self, term: Int) {
  if term > @term { @peers = [] }
  @term = term
}

fn Replica.apply(edit self) {
  match @log.next_to_apply() {
    some(:load(snapshot)) => @state = snapshot.state
    some(:run(entries)) => @state += entries.map(entry => entry.command)
    none => {}
  }

  @log.mark_applied(@state.size)
}

// Stops anywhere in the oldest write. Unless the replica then crashes, it retries from the start.
fn Replica.tear_write(edit self, edit rng: Rng) {
  write = @writes.first() else return
  @storage.tear(write, rng.between(0, @storage.count_changes(write)))
}

fn Replica.crash(edit self) {
  log = @storage.restart()
  self = Replica {
    log,
    state: @storage.snapshot.state,
    term: @term,
    storage: @storage,
    notices: @notices,
  }
}

type Body = batch(Batch<u64>) | snapshot(Snapshot<History>) | reply(Peer)
data Message { from: Int, to: Int, term: Int, body: Body }

data Cluster {
  rng: Rng,
  replicas: List<Replica> = List.filled(3, Replica {}),
  network: List<Message> = [],
  latest_term: Int = 0,
  // Every command that any replica has ever taken as committed.
  committed: History = [],
}

fn Cluster.elect(edit self, candidate: Int, voter: Int) {
  own = @replicas[candidate].log.last()
  other = @replicas[voter].log.last()
  if (own.term, own.index) < (other.term, other.index) { return }
  @latest_term += 1
  for id in [candidate, voter] { @replicas[id].enter_term(@latest_term) }
  @replicas[candidate].peers = List.filled(3, Peer { position: own })
  @propose(candidate)
}

fn Cluster.propose(edit self, id: Int) {
  edit leader = @replicas[id]
  if not leader.peers.is_empty() { _ = leader.log.append(leader.term, @rng.next()) }
}

fn Cluster.send(edit self, from: Int, to: Int) {
  leader = @replicas[from]
  peer = leader.peers.get(to) else return
  body: Body = match leader.log.batch_for(peer.position, @rng.below(5)) {
    some(batch) => :batch(batch)
    none => :snapshot(leader.log.snapshot)
  }

  @network.push(Message { from, to, term: leader.term, body })
}

fn Cluster.deliver(edit self, message: Message) {
  edit replica = @replicas[message.to]
  if message.term < replica.term { return }
  replica.enter_term(message.term)
  outcome: Outcome = match message.body {
    :batch(batch) => replica.log.accept(batch)
    :snapshot(snapshot) => replica.log.install(snapshot)
    :reply(peer) => {
      if replica.peers.is_empty() { return }
      replica.peers[message.from] = peer
      replica.peers[message.to].saved = replica.log.saved()
      majority = replica.peers.map(each => each.saved).sorted()[1]
      replica.log.commit(Position { index: majority, term: replica.term })
      return
    }
  }

  position = outcome.position()
  saved = if outcome is :refused(_) { 0 } else { min(position.index, replica.log.saved()) }
  body = Body.reply(Peer { position, saved })
  @network.push(Message { from: message.to, to: message.from, term: message.term, body })
}

// The first three are left out while the cluster settles.
table Event    | weight: F64 {
  elect        | 0.4
  crash        | 0.2
  propose      | 1.0
  send         | 3.0
  deliver      | 8.0
  start_write  | 3.0
  fail_write   | 1.0
  finish_write | 3.0
  notify       | 3.0
  apply        | 2.0
  compact      | 0.5
}

fn Cluster.step(edit self, event: Event) {
  id = @rng.below(3)
  other = (id + 1 + @rng.below(2)) % 3
  match event {
    :elect => @elect(id, other)
    :crash => {
      @replicas[id].tear_write(edit @rng)
      @replicas[id].crash()
    }
    :propose => @propose(id)
    :send => @send(id, other)
    :deliver => if not @network.is_empty() {
      message = @network.swap_remove(@rng.below(@network.size))
      if @rng.chance(0.1) { @network.push(message) }
      if @rng.chance(0.9) { @deliver(message) }
    }
    :start_write => if @replicas[id].log.next_write() is some(write) {
      @replicas[id].writes.push_back(write)
    }
    :fail_write => @replicas[id].tear_write(edit @rng)
    :finish_write => if @replicas[id].writes.pop_front() is some(write) {
      @replicas[id].storage.perform(write)
      @replicas[id].notices.push(write.id)
    }
    :notify => if not @replicas[id].notices.is_empty() {
      notice = @replicas[id].notices.swap_remove(@rng.below(@replicas[id].notices.size))
      @replicas[id].log.mark_saved(notice)
    }
    :apply => @replicas[id].apply()
    :compact => {
      // A snapshot takes time to make, so more may have been applied since.
      state = @replicas[id].state
      through = max(0, state.size - @rng.below(3))
      @replicas[id].log.compact(through, state[..through])
    }
  }
}

fn Cluster.expect_no_harm(edit self) {
  stored = @replicas.map(replica => history_of(replica.storage.load()))
  for id, replica in @replicas {
    history = history_of(replica.log)
    committed = history[..replica.log.committed]
    if committed.starts_with(@committed) { @committed = committed }
    expect @committed.starts_with(committed)
    expect @committed.starts_with(replica.state)
    expect stored[id].starts_with(history[..replica.log.saved()])
  }

  expect stored.count(history => history.starts_with(@committed)) >= 2
}

test "replicas agree, lose nothing that's committed, and catch up in the end" (seed: u32) {
  set_time_limit(120s)
  var cluster = Cluster { rng: random.new(seed) }
  for edit replica in cluster.replicas { replica.storage.is_tidy = cluster.rng.chance(0.5) }
  weights = Event.all.map(event => event.weight * (0.2 + cluster.rng.float()))
  for _ in 0..1000 {
    cluster.step(Event.all[cluster.rng.weighted(weights) else panic("the weights are positive")])
    cluster.expect_no_harm()
  }

  // One of these has to win.
  cluster.elect(0, 1)
  cluster.elect(1, 0)
  leader = cluster.replicas.first_where(
    each => each.term == cluster.latest_term and not each.peers.is_empty()
  )
  goal = history_of(leader?.log else panic("one of them won"))
  for _ in 0..20_000 {
    if cluster.replicas.all(replica => replica.state == goal) { break }
    cluster.step(cluster.rng.choice(Event.all[3..]) else panic("there are more events"))
    cluster.expect_no_harm()
  }

  expect cluster.replicas.all(replica => replica.state == goal)
}

// Random runs seldom get here, and `restore` couldn't tell that the old tail doesn't belong.
test "a crash while a leader's snapshot is saved never joins it to the old tail" {
  var replica = Replica {}
  for command in [7, 8, 9] { _ = replica.log.append(3, u64(command)) }
  replica.storage.perform(replica.log.next_write() else panic("the entries are new"))
  _ = replica.log.install(Snapshot { last: Position { index: 1, term: 2 }, state: [1] })
  for command in [2, 3] { _ = replica.log.append(4, u64(command)) }
  write = replica.log.next_write() else panic("the snapshot is new")

  changes_made = each(0..=6)
  replica.storage.tear(write, changes_made)
  replica.crash()
  expected: List<History> = [[7, 8, 9], [7, 8], [7], [1], [1], [1, 2], [1, 2, 3]]
  expect history_of(replica.log) == expected[changes_made]
  expect replica.storage.entries.has(1) == (changes_made < 4)
}
