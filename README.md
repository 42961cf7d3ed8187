# termlog
This Stet package is the log of a replicated system such as Raft, in which several replicas have to
run the same commands in the same order. Each entry holds a command and its *term*, the numbered
reign of the leader who wrote it. A `TermLog` finds where another copy diverges, and replaces only
the uncommitted entries that conflict. A `Leader` sends it to followers, and commits what a majority
has saved. Both are plain values, so elections, timers, the network and storage are yours.

## Replicating an entry
Run `stet new app tool empty`. In app, run `stet add DIR you/termlog`, where DIR is this folder.
Save this program as src/main.stet, and `stet run` prints `1 x = 1`. For a longer example, which
also applies and compacts, run `stet run demo/main.stet` in this folder.

```stet
import you/termlog { Leader, TermLog }

// The types are those of your commands, and of the state that a snapshot holds.
type MyLog = TermLog<Text, Text>

fn save(edit log: MyLog) {
  write = log.next_write() else return

  // Make the write durable here, before you tell the log that it's saved.
  log.mark_saved(write.id)
}

fn main() {
  var log = MyLog.new(""), followers = [MyLog.new(""), MyLog.new("")]
  var leader = Leader.new(log, term: 1, followers: 2, max_entries: 100, window: 16)
  _ = log.append(leader.term, "x = 1")
  save(edit log)
  leader.commit(edit log)  // Its own save may be the one that makes a majority.

  for number, edit follower in followers {
    while leader.next_message(log, number) is some(message) {
      // Over a network, drop the message if you know of a later term than `message.id.term`.
      reply = follower.receive(message)
      save(edit follower)
      leader.take_reply(edit log, follower.renew(reply))
    }
  }

  Console.print("{log.committed} {followers[1].entries[0].command}")  // This prints 1 x = 1.
}
```

## How it works
The log hands out *writes*, which are jobs for your storage. When one is durable, you give the log
*notice* of that with `mark_saved`, and its entries count as *saved*. An entry that's *committed* is
final. Once an entry is both saved and committed, you *apply* it by running its command. You can
then *compact* the log, which replaces applied entries with a *snapshot* of your application's
state.

A leader sends *batches* of entries, and each names the entry that it follows. A follower that lacks
that entry refuses with a *hint*, which is its last entry that the two could still share. Any other
reply *acknowledges* an index, which means that the follower has saved the leader's log that far.

The leader first *searches* for a shared entry, with one empty batch at a time. It then *streams*
batches without waiting, until a *window* of them is unanswered. So with a window of 100, 10,000
entries at 100 to a batch take two round trips. A follower that's too far behind gets the snapshot.
`Message` and `Reply` work with `json.encode` and `json.decode`, alone or inside a type of yours.
NOTES.md has the finer rules.

| Call | What it does |
|-|-|
| `TermLog.new(state)`, `TermLog.restore(snapshot, entries, first_index, restarts)` | Starts empty, with a snapshot at index 0, or from what storage holds. |
| `log.append(term, command)` | Adds a leader's own entry. |
| `log.next_write()`, `mark_saved(id)`, `mark_dropped()` | Hands out a write, takes its notice, or learns that storage has dropped its unfinished writes. |
| `log.next_to_apply()`, `mark_applied(index)` | Lends entries to run or a snapshot to load, and records that it's done. |
| `log.compact(index, state)` | Replaces the applied entries through that index with a snapshot. |
| `log.receive(message)`, `renew(reply)` | Takes a leader's message and replies, or brings a reply up to date after a save. |
| `Leader.new(log, term, followers, max_entries, window)` | Starts leading followers that are numbered from 0. |
| `leader.next_message(log, follower)` | Returns a batch or the snapshot to send now, or none. |
| `leader.take_reply(edit log, reply)`, `commit(edit log)` | Takes a reply, however late or repeated. Both commit what they can. |
| `leader.retry(follower)` | Gives up on unanswered messages, and starts a search or goes on with one. |
| `leader.acknowledged(follower)`, `term`, `followers()`, `max_entries`, `window` | Read the leader. |
| `log.get`, `term_at`, `has`, `last()`, `last_possible_match`, `saved()`, `committed`, `applied`, `entries`, `snapshot` | Read the log. |
| `log.batch_for(position, max_entries)`, `accept(batch)`, `install(snapshot)`, `commit(position)` | Let you lead by hand, as demo/main.stet does. A batch is `appended`, `ignored`, `truncated` or `refused`, and a snapshot is `installed` or `ignored`. |

## Your duties
The package can't check most of these, and a slip can lose data with no error. The cluster tests in
tests/ have replicas that keep to them, both with a `Leader` and by hand.

**Elections and membership**
- Hold the elections, and make one `Leader` for each term that you win. Append an entry of that
  term, since earlier ones are only committed along with it.
- When you learn of a later term, stop leading, and stop renewing replies to the old leader. Drop a
  deposed leader's messages before they reach `receive`, `accept` or `install`, since the log
  doesn't know the current term, and would let them replace entries.
- Start every replica in the same state, since the snapshot at index 0 is never sent.
- Send each follower's messages to a replica of its own, or one replica is counted twice.
- Handle changes of membership, since a `Leader` has the same followers for all of its term. A
  replica that has lost its storage has to join as a new member, or what it lost is still counted.

**Sending and replying**
- Ask for messages until you get none, after each append, commit, reply and retry, and before that
  follower's next reply or retry. So the order that works is `take_reply`, `next_message` until
  none, `retry` if it's due, and `next_message` until none again.
- **Don't ask only once a tick, after both your retries and your replies. That can stall a follower
  for good.** A search can't end on a reply that comes between a retry and its empty batch, and a
  retry straight after the reply that ends one starts another.
- Call `retry` when a follower has been silent too long, even if it has answered everything. That's
  your heartbeat, and it makes up for lost replies. Any timer works, but each retry pauses the
  stream for a round trip, so it's fastest to restart the timer at each reply, and allow more than
  that.
- Call `leader.commit` after the leader's own save. After a follower's save, renew its reply and
  send it again. It may reply before it saves, and need only keep its reply to the term's highest
  `message.id.number`.
- Compact no further than each follower has acknowledged, or one can stay on outdated snapshots for
  as long as the load lasts. But limit how far the log may grow while it waits for a dead follower.
- If you lead by hand, commit with your own term and the index that a majority has saved. Have a
  follower acknowledge the lower of `saved()` and its outcome's index, or nothing for a refusal.

**Storage**
- Do every write in order, and its steps in the order that `stet doc termlog.Write` gives. Notices
  may come late, twice or out of order, but never before the write is durable.
- If a write fails, either retry it from its first step, or drop all the unfinished writes, even one
  that's partly done or that you haven't passed on yet. Call `mark_dropped` once storage has stopped
  on them for good, and before you give it another. The next write makes up for them all, so you
  needn't keep copies, and replies and leading go on as before.

**Restarting**
- Use `new` only for a replica's first start, and `restore` after that, even if nothing was stored.
- Drop the old log's unfinished writes, and sync storage, since all that you restore counts as
  saved.
- Give `restore` a higher count of restarts each time, from 1 up. If you store the count, make it
  durable before the first write. If you use one twice, an old notice can vouch for entries that
  aren't stored.
- Give it the stored snapshot. No write brings the one at index 0, so until there's another, make
  that from the state that you gave `new`.
- Give it only the entries after the snapshot, and the index at which storage holds the first, which
  it checks. Stop reading at the first missing index, since it can't see a gap among the entries.
- Start your application from `snapshot.state`, since `next_to_apply` won't ask you to load it. The
  log's `committed` and `applied` start there too.
- Win a new term before you lead again, since followers may have entries that you never saved.

## Costs and limits
- A call's time is in proportion to the entries that it takes, returns or removes, plus at most a
  binary search. `mark_saved` and `next_write` also take a step for each write that they finish or
  make up for, and `take_reply` and `leader.commit` sort one index for each replica. In
  bench/main.stet, leading two followers through ten million small entries, at 100 to a batch, takes
  about 200 ms.
- `compact` moves the entries that remain, so with a long backlog, call it every few thousand.
- Batches and writes hold copies, so wrap a large command or state in `Frozen`.
- The log keeps one Int for each truncation or installed snapshot until it restarts, and `renew`
  takes a step for each since its reply was made.
- The write after a drop brings the whole unsaved tail, however long, so it's best asked for only
  once storage is back. Each dropped write also holds a little memory until a later notice counts.
- A snapshot that's slower than the retry timer may be sent again at each retry, if empty batches
  can overtake it.
- A call panics if a count of restarts, a batch's limit or a window is below 1, if you name a
  follower that the leader lacks, or if the count of writes or messages outgrows an Int.

## What's proved
`stet prove` proves these of one log, one `Leader` or one message, if you keep to your duties.

- **The log** never replaces a committed entry or takes back a commit, and its terms never decrease.
  A batch or a snapshot that matches it leaves its entries alone, and a batch that conflicts
  replaces them from the first conflict on. Only committed and saved entries are applied, and only
  applied ones are compacted. A call that's refused or fails changes nothing, and its error is the
  true cause.
- **A follower** never fails on a rightful leader's message, however late it comes. It loses none of
  that leader's entries, commits none that the leader hasn't, and acknowledges only those that it
  has saved. A renewed reply acknowledges no more than is saved, and nothing that has been replaced,
  apart from one case that's only tested, below.
- **A `Leader`** commits through the highest index that a majority has acknowledged, counting its
  own saves, if that entry has its own term. It never commits without such a majority for such an
  entry. An acknowledged index never falls. Messages keep to the window, and none follows an
  unanswered snapshot.
- **A search** moves back at each refusal, and skips no entry that both logs hold. However many
  retries come first, each with its empty batch, a reply to any of the search's batches ends it.
- **The next write** brings all that's new, replaced or dropped, and only a notice raises `saved()`.
  A notice is ignored if its entries have been replaced, if a later write has brought them again
  after a drop, or if it has another count of restarts. Once the last write's notice comes, and
  nothing is left to write, the whole log is saved.
- **Storage** that follows the writes holds all that `saved()` says. Wherever a crash stops it,
  `restore` succeeds, loses nothing that was saved, and never mixes two versions of the log.

A leader is *rightful* if it has all that the follower has committed, and wherever the two have an
entry with the same index and term, they have the same entries up to there. Your elections have to
choose such a leader. The code never looks inside a command or a state, so it takes entries with the
same index and term to be the same, and trusts that a snapshot is what it says.

The proofs are checked for this project's types of command and state, and the laws about several
calls cover those that proved.stet lists. Storage is the model in laws/storage.stet, which stores
each entry and snapshot whole or not at all, and never loses or damages what's durable. The
package's other run-time checks are proved here never to fail. Your release doesn't prove them
again, so it keeps some, and `stet add` counts those as unproved.

## What's only tested
`stet test --scripts` compares random calls with plain models of the log and the leader. It also
tests the following, none of which is proved.
- Replicas agree and catch up, despite lost messages, late notices, torn or dropped writes and
  changes of leader, and storage holds all that a leader counts as acknowledged.
- A follower catches up in a bounded number of round trips, however often it's retried, while
  compaction waits for it.
- `leader.acknowledged(follower)` returns the index that the leader counts for that follower.
- A renewed reply acknowledges nothing that was replaced by a leader's snapshot which ends past it.
- Notices are quick with hundreds of thousands of writes in flight. Other costs are only measured.
- Messages and replies survive JSON, and errors have the right wording.
- A program or a library that adds the package releases, and answers as it does when it's run.
