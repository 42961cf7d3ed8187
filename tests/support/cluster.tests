// Three replicas use the log as README.md says to, while leaders change, messages are lost, delayed
// and repeated, notices come late, even after a restart, and crashes and drops tear writes. This
// tries the advice with the code. What the replicas send each other is up to a `Protocol`.
import random { Rng }
import termlog { LogError, Term, Write, WriteId }
import ./fake_storage { FakeStorage, History, HistoryLog, history_of }

pub const follower_count = 2

// What one replica does and remembers during one term, as its leader or as a follower.
pub trait Protocol: Owned + Copy {
  type Request: Owned + Copy
  type Response: Owned + Copy

  following() -> Self
  leading(log: HistoryLog, term: Term, edit rng: Rng) -> Self fails LogError
  leads(self) -> Bool

  // These are only called on a leader.
  send(edit self, log: HistoryLog, follower: Int, edit rng: Rng) -> List<Self.Request>
  take_response(edit self, edit log: HistoryLog, follower: Int, response: Self.Response)
  acknowledged(self, follower: Int) -> Int

  take_request(edit self, edit log: HistoryLog, request: Self.Request) -> Self.Response
    fails LogError

  // This follows each notice that counts. A follower may have a new response for its leader.
  after_save(self, edit log: HistoryLog) -> Self.Response?
}

// A leader numbers its followers from 0, starting with the replica after itself.
fn follower_number(leader: Int, replica: Int) -> Int { (replica - leader + 2) % 3 }
fn replica_of(leader: Int, follower: Int) -> Int { (leader + follower + 1) % 3 }

data Replica<P: Protocol> {
  protocol: P,
  log: HistoryLog = HistoryLog.new([]),
  state: History = [],
  term: Int = 0,
  // The replica that sent the latest request.
  heard_from: Int? = none,
  storage: FakeStorage = FakeStorage {},
  writes: Deque<Write<u64, History>> = Deque(),
  notices: List<WriteId> = [],
}

fn Replica.enter_term(edit self, term: Int) {
  if term > @term { @protocol = P.following() }
  @term = term
}

fn Replica.apply(edit self) {
  match @log.next_to_apply() {
    some(:load(snapshot)) => @state = snapshot.state
    some(:run(entries)) => @state += entries.map(entry => entry.command)
    none => {}
  }

  @log.mark_applied(@state.size)
}

// Stops anywhere in the oldest write. Unless a crash or a drop follows, it's retried from the
// start.
fn Replica.tear_write(edit self, edit rng: Rng) {
  write = @writes.first() else return
  @storage.tear(write, rng.between(0, @storage.count_changes(write)))
}

fn Replica.drop_writes(edit self) {
  @writes = Deque()
  @log.mark_dropped()
}

fn Replica.crash(edit self) {
  log = @storage.restart()
  self = Replica {
    protocol: P.following(),
    log,
    state: @storage.snapshot.state,
    term: @term,
    storage: @storage,
    notices: @notices,
  }
}

type Payload<P: Protocol> = request(P.Request) | response(P.Response)

data Packet<P: Protocol> { from: Int, to: Int, term: Int, payload: Payload<P> }

data Cluster<P: Protocol> {
  rng: Rng,
  replicas: List<Replica<P>>,
  network: List<Packet<P>> = [],
  latest_term: Int = 0,
  // Every command that any replica has ever taken as committed.
  committed: History = [],
}

fn Cluster.elect(edit self, candidate: Int, voter: Int) {
  own = @replicas[candidate].log.last()
  other = @replicas[voter].log.last()
  if (own.term, own.index) < (other.term, other.index) { return }
  @latest_term += 1
  for id in [candidate, voter] { @replicas[id].enter_term(@latest_term) }
  edit winner = @replicas[candidate]
  winner.protocol = P.leading(winner.log, @latest_term, edit @rng)
  @propose(candidate)
}

fn Cluster.propose(edit self, id: Int) {
  edit leader = @replicas[id]
  if leader.protocol.leads() { _ = leader.log.append(leader.term, @rng.next()) }
}

fn Cluster.post(edit self, from: Int, to: Int, take payload: Payload<P>) {
  @network.push(Packet { from, to, term: @replicas[from].term, payload })
}

fn Cluster.send(edit self, from: Int, to: Int) {
  edit leader = @replicas[from]
  if not leader.protocol.leads() { return }
  requests = leader.protocol.send(leader.log, follower_number(from, to), edit @rng)
  for request in requests { @post(from, to, :request(request)) }
}

fn Cluster.deliver(edit self, packet: Packet<P>) {
  edit replica = @replicas[packet.to]
  if packet.term < replica.term { return }
  replica.enter_term(packet.term)
  match packet.payload {
    :request(request) => {
      replica.heard_from = packet.from
      response = replica.protocol.take_request(edit replica.log, request)
      @post(packet.to, packet.from, :response(response))
    }
    :response(response) => if replica.protocol.leads() {
      follower = follower_number(packet.to, packet.from)
      replica.protocol.take_response(edit replica.log, follower, response)
    }
  }
}

fn Cluster.notify(edit self, id: Int, notice: WriteId) {
  edit replica = @replicas[id]
  if not replica.log.mark_saved(notice) { return }
  response = replica.protocol.after_save(edit replica.log) else return
  leader = replica.heard_from else panic("a response follows a request")
  @post(id, leader, :response(response))
}

table Event    | weight: F64 | happens_while_settling: Bool {
  elect        | 0.4         | false
  crash        | 0.2         | false
  propose      | 1.0         | false
  send         | 3.0         | true
  deliver      | 8.0         | true
  start_write  | 3.0         | true
  fail_write   | 1.0         | true
  drop_writes  | 0.5         | true
  finish_write | 3.0         | true
  notify       | 3.0         | true
  apply        | 2.0         | true
  compact      | 0.5         | true
}

fn Cluster.step(edit self, event: Event) {
  id = @rng.below(3)
  other = (id + 1 + @rng.below(2)) % 3
  match event {
    :elect => @elect(id, other)
    :crash => {
      @replicas[id].tear_write(edit @rng)
      @replicas[id].crash()
    }
    :propose => @propose(id)
    :send => @send(id, other)
    :deliver => if not @network.is_empty() {
      packet = @network.swap_remove(@rng.below(@network.size))
      if @rng.chance(0.1) { @network.push(packet) }
      if @rng.chance(0.9) { @deliver(packet) }
    }
    :start_write => if @replicas[id].log.next_write() is some(write) {
      @replicas[id].writes.push_back(write)
    }
    :fail_write => @replicas[id].tear_write(edit @rng)
    :drop_writes => {
      @replicas[id].tear_write(edit @rng)
      @replicas[id].drop_writes()
    }
    :finish_write => if @replicas[id].writes.pop_front() is some(write) {
      @replicas[id].storage.perform(write)
      @replicas[id].notices.push(write.id)
    }
    :notify => if not @replicas[id].notices.is_empty() {
      notice = @replicas[id].notices.swap_remove(@rng.below(@replicas[id].notices.size))
      @notify(id, notice)
    }
    :apply => @replicas[id].apply()
    :compact => {
      // A snapshot takes time to make, so more may have been applied since.
      state = @replicas[id].state
      through = max(0, state.size - @rng.below(3))
      @replicas[id].log.compact(through, state[..through])
    }
  }
}

fn Cluster.expect_no_harm(edit self) {
  stored = @replicas.map(replica => history_of(replica.storage.load()))
  for id, replica in @replicas {
    history = history_of(replica.log)
    committed = history[..replica.log.committed]
    if committed.starts_with(@committed) { @committed = committed }
    expect @committed.starts_with(committed)
    expect @committed.starts_with(replica.state)
    expect stored[id].starts_with(history[..replica.log.saved()])

    // A later leader may replace what a follower acknowledged, but nothing else may.
    if not replica.protocol.leads() { continue }
    for follower in 0..follower_count {
      other = replica_of(id, follower)
      if @replicas[other].term > replica.term { continue }
      expect stored[other].starts_with(history[..replica.protocol.acknowledged(follower)])
    }
  }

  expect stored.count(history => history.starts_with(@committed)) >= 2
}

// Expects no harm at any step, and that every replica catches up once there's a lasting leader.
pub fn run_cluster<P: Protocol>(seed: u32) {
  replicas = List.filled(3, Replica<P> { protocol: P.following() })
  var cluster = Cluster<P> { rng: random.new(seed), replicas }
  for edit replica in cluster.replicas { replica.storage.is_tidy = cluster.rng.chance(0.5) }
  weights = Event.all.map(event => event.weight * (0.2 + cluster.rng.float()))
  for _ in 0..1000 {
    cluster.step(Event.all[cluster.rng.weighted(weights) else panic("the weights are positive")])
    cluster.expect_no_harm()
  }

  // One of these has to win.
  cluster.elect(0, 1)
  cluster.elect(1, 0)
  leader = cluster.replicas.first_where(each => {
    each.term == cluster.latest_term and each.protocol.leads()
  })

  goal = history_of(leader?.log else panic("one of them won"))
  events = Event.all.filter(event => event.happens_while_settling)
  for _ in 0..20_000 {
    if cluster.replicas.all(replica => replica.state == goal) { break }
    cluster.step(cluster.rng.choice(events) else panic("some events still happen"))
    cluster.expect_no_harm()
  }

  expect cluster.replicas.all(replica => replica.state == goal)
}
