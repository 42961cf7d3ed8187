# termlog
The log of a replicated system such as Raft, as a Stet package. Each entry carries its term, the
numbered reign of the leader who wrote it. The log finds where another copy diverges, replaces only
the uncommitted entries that conflict, tracks what's saved, committed and applied, and replaces old
entries with a snapshot. A `Leader` streams it to followers, and commits what a majority has saved.
Both are plain values: elections, timers, the network and storage are yours.

Add it with `stet add DIR you/termlog`, where DIR is this folder.

```stet
import you/termlog { Leader, TermLog }

// The types are those of your commands, and of the state that a snapshot holds.
type MyLog = TermLog<Text, Text>

fn save(edit log: MyLog) {
  write = log.next_write() else return

  // Make the write durable here, before you give notice.
  log.mark_saved(write.id)
}

fn main() {
  var log = MyLog.new(""), followers = [MyLog.new(""), MyLog.new("")]
  var leader = Leader.new(log, term: 1, followers: 2, max_entries: 100, window: 16)
  _ = log.append(leader.term, "x = 1")
  save(edit log)
  leader.commit(edit log)  // Its own save may be the one that makes a majority.

  for number, edit follower in followers {
    while leader.next_message(log, number) is some(message) {
      // Over a network, drop the message if you know of a later term than `message.id.term`.
      reply = follower.receive(message)
      save(edit follower)
      leader.take_reply(edit log, follower.renew(reply))
    }
  }

  Console.print("{log.committed} {followers[1].entries[0].command}")  // This prints 1 x = 1.
}
```

## Leading and following
| Call | What it does |
|-|-|
| `Leader.new(log, term, followers, max_entries, window)` | Starts leading. Followers are numbered from 0, and each may have `window` messages unanswered. |
| `leader.next_message(log, follower)` | Returns a batch or the snapshot to send now, or none. |
| `log.receive(message)` | Hands a message to a follower's log, and returns the reply. |
| `log.renew(reply)` | Brings a reply up to date after a save. |
| `leader.take_reply(edit log, reply)` | Takes a reply, however late or repeated, and commits what it can. |
| `leader.commit(edit log)` | Commits what a majority has saved, if that ends in the leader's own term. |
| `leader.retry(follower)` | Gives up on a silent follower's unanswered messages, and starts a search or goes on with one. |
| `acknowledged(follower)`, `term`, `followers()`, `max_entries`, `window` | Read the leader. |

The leader first searches, with one empty batch at a time, for an entry that the follower shares.
It then streams batches without waiting, up to the window. So with a window of 100, 10,000 entries
at 100 to a batch take two round trips. A refusal starts another search. The snapshot only goes
to a follower that has replied since leading began and since its last retry, and nothing follows it
until it's answered or given up on.

A retry during a search sends another empty batch, but it's still the same search. While the latest
is unanswered, a reply to any of that search's batches counts as its reply, even a refusal. Any
other retry starts a new search, and replies to earlier messages then only acknowledge.

`Message` and `Reply` work with `json.encode` and `json.decode`, alone or inside a type of yours.

- **Ask for messages until you get none,** after each append, commit, reply and retry. Don't put
  that off past a follower's next reply or retry. A search can't end on a reply that comes between a
  retry and its empty batch, and a retry straight after the reply that ends one starts another.
- **Call `leader.commit` after the leader's own save.**
- **Renew a follower's reply after each save,** and send it again. It may reply before it saves, and
  only needs to keep its reply to the term's highest `message.id.number`.
- **Keep the timers.** Call `retry` when a follower has been silent too long, even if it has
  answered everything. That's your heartbeat, and it makes up for a renewed reply that was lost.
  A follower catches up however short the timer is. But each retry pauses the stream for a round
  trip, so it's fastest to restart the timer at each reply, and allow more than a round trip.
- **Compact no further than each follower has acknowledged,** as `leader.acknowledged` tells you. A
  follower only catches up if compaction doesn't keep passing it. Otherwise one lost batch can leave
  it on snapshots for as long as the load lasts, each out of date when it arrives. But a dead
  follower would then hold compaction back for good, so set a limit on how far you let the log grow.
- **Hold the elections,** and make one `Leader` for each term that you win. Append an entry of that
  term, since earlier ones are only committed along with it.
- **On learning of a later term, stop leading, and stop renewing** replies to the old leader.
- **Turn away a deposed leader** before its message reaches `receive`.
- **Send each follower's messages to a replica of its own.** One that gets the messages of two
  followers is counted twice, so a minority could commit.
- **Handle changes of membership.** A `Leader` has the same followers for all of its term.

## The log's calls
| Call | What it does |
|-|-|
| `new(state)`, `restore(snapshot, entries, first_index, restarts)` | Starts empty, with a snapshot at index 0, or from what storage holds. |
| `append(term, command)` | Adds a leader's own entry. |
| `batch_for(position, max_entries)` | Builds a follower's next batch, or returns none if it needs the snapshot. |
| `accept(batch)` | Answers `appended`, `ignored`, `truncated`, or `refused` with a hint. |
| `install(snapshot)` | Answers `installed`, or `ignored` if the log already has those entries. |
| `commit(position)` | Commits through that position, if the log has it. |
| `next_write()`, `mark_saved(id)` | Hands out a job for storage, and takes the notice that it's durable. |
| `mark_dropped()` | Says that storage has dropped its unfinished writes. The next write makes up for them. |
| `next_to_apply()`, `mark_applied(index)` | Lends entries to run or a snapshot to load, and records that it's done. |
| `compact(index, state)` | Replaces the applied entries through that index with a snapshot. |
| `last_possible_match(position)` | Finds the last entry that a copy which ends there could share. |
| `get`, `term_at`, `has`, `last()`, `saved()`, `committed`, `applied`, `entries`, `snapshot` | Read the log. |

A call's time is in proportion to the entries that it takes, returns or drops, plus at most a binary
search. `mark_saved` also takes a step for each write that it finishes, and `next_write` for each
that it makes up for. `compact` moves the entries that remain, so with a long backlog, call it every
few thousand entries and not after each one.
Batches and writes hold copies, so wrap a large command or state in `Frozen`. In bench/main.stet,
replacing ten million small entries takes about 40 ms, and leading two followers through them, at
100 to a batch, takes about 200 ms.

`take_reply` and `leader.commit` sort one index for each replica. `renew` takes a step for each time
that entries were replaced since the reply was made. For that, the log keeps one Int for each
truncation or installed snapshot, until it restarts.

## When a write fails
Either retry it from its first step, and then go on with those behind it. Or have storage drop all
its unfinished writes, even if the oldest is partly done, and call `mark_dropped()`. Then you keep
no copies, since the next write makes up for them all:
- It starts after what's saved when you ask for it, or after the snapshot if that's further on, and
  brings every entry from there to the log's end.
- It brings the snapshot too, unless the log started with it, or a notice has counted for a write
  that brought it or for a later one.
- If that leaves nothing to bring, there's no write.

Storage does it in the usual steps, and later writes go on from its end. Nothing else changes, so
replies can still be renewed, and a leader goes on leading.

The notice of a write that finished before the drop still counts, and makes the next write smaller.
But once you've asked for that write, a notice that ends past its start is ignored, since its first
step deletes those entries. Its own notice saves them.

## Your part
- **Drop messages from deposed leaders** before they reach `receive`, `accept` or `install`. The log
  doesn't know the current term, and would let them replace uncommitted entries.
- **Do every write, in order,** unless you drop it, and its steps in the order that `Write` gives.
  Notices may come late, twice or out of order, but never before the write is durable.
- **Drop all the unfinished writes, or none.** Call `mark_dropped` once storage has stopped on them
  for good, and before you give it another write. That includes any that you've taken from
  `next_write` and not yet passed on.
- **On a restart, drop the old log's unfinished writes.** Its notices may still come.
- **Start every replica in the same state.** The snapshot at index 0 is never sent, so replicas that
  give `new` different states take the same entries, and disagree for good, with no error.
- **Start with `new` only once.** Every later start goes through `restore`, even if nothing has been
  stored yet, since a log from `new` always has a count of restarts of 0.
- **Never bring back a replica that has lost its storage as itself.** It has to join as a new
  member. A leader goes on counting what it acknowledged, and could commit an entry that only the
  leader holds.
- **Give `restore` a higher count at each restart,** from 1 up. If you keep the count in storage,
  make it durable before the log's first write. If you use a count twice, the new log can take an
  old notice for that of a write of its own which ends at the same entry, and has as many writes
  before it. It would then acknowledge and apply entries that a crash can lose.
- **Give `restore` only the entries after the snapshot,** and the index at which storage holds the
  first of them. Storage may still hold earlier ones, so skip those. Unless that index is just after
  the snapshot's last, `restore` fails with `wrong_first_index`. With no entries, any index will do.
- **Stop reading at the first missing index,** even if that leaves no entries. `restore` can't see a
  gap among the entries, and would renumber those after it.
- **Sync storage before you restore,** since all that you pass counts as saved. No write brings the
  snapshot at index 0, so until one brings another, make it from the state that you gave `new`.
- **Start a restored application from `snapshot.state`.** `next_to_apply` won't ask you to load it.
- **Win a new term before you lead again after a restart.** Followers may have entries of the old
  term that you never saved, and would take new ones at those indexes to be the same.

You can still lead by hand, with `batch_for`, `accept`, `install` and the log's `commit`. Then:
- **Acknowledge no more than `saved()`.** Either save before you answer, or send the lower of that
  and the outcome's index. A refusal acknowledges nothing.
- **As leader, commit with your own term,** and the index that a majority has saved.

tests/cluster.tests has three replicas that do all of this, both with a `Leader` and by hand.
demo/main.stet leads by hand, and also applies and compacts. Run it with `stet run demo/main.stet`.

## What's proved
A *rightful* leader has all that the follower has committed, and wherever the two have an entry with
the same index and term, they have the same entries up to there.

**The log**
- No call replaces a committed entry or takes back a commit. Only a snapshot can take such an
  entry's place.
- A batch or a snapshot that matches the log leaves its entries as they were. A batch that conflicts
  replaces them from the first conflict on, and keeps all those before it.
- Terms never decrease along the log.
- Only entries that are committed and saved are applied, and only applied ones are compacted.
  `applied` never goes back, and only `mark_applied` moves it.
- A call that's refused or fails changes nothing, and its error gives the true cause. A batch fails
  only if its terms decrease, its indexes overflow or it conflicts with a committed entry.

**Following**
- `receive` changes the log, and answers or fails, just as `accept` or `install` would.
- A rightful leader's batch or snapshot never fails, however late it comes and whatever either side
  has compacted. The follower loses none of that leader's entries, and commits none that the leader
  hasn't.
- The follower takes all of that leader's batch if it follows an entry which the two share. After
  any answer but a refusal, the entries that it holds through that position are the leader's.
- A reply to a rightful leader acknowledges only that leader's entries, and only saved ones.
- A renewed reply acknowledges no more than is saved, and nothing if its entries have been replaced.
  That's only tested when they're replaced by a leader's snapshot that ends past them.
- The follower's own saves, commits and compactions never stop a reply from being renewed.

**Leading**
- A `Leader` finds the highest index that more than half of the replicas have acknowledged, counting
  itself by what it has saved. It commits through there if that entry has its own term, and never
  commits without such a majority for an entry of its own term.
- A follower's acknowledged index never falls. It only rises to what a reply acknowledges, and only
  if the reply answers a message that was sent in this term, and stays within the leader's log.
- No follower has more than the window unanswered, or more than one message during a search. Nothing
  follows an unanswered snapshot, and no snapshot is the first message, or the first after a retry.
  Within those limits, a message goes just when there's a search, an entry or a commit to send.
- However many retries come first, each with its empty batch, the reply to any empty batch of a
  search that's under way ends that search. The leader then streams, or goes on from a refusal's
  hint.
- After a refusal, the search moves back, to an entry that the follower has or to an earlier term.
  It skips no entry that both still hold, and only needs the snapshot if there's none to go back to.

**Writes and notices**
- The next write brings the snapshot if it's new, and every entry that's new or was replaced. After
  a drop, it brings just what "When a write fails" says.
- Only a notice raises `saved()`.
- A notice is ignored if an entry that it would save has been replaced since the write was handed
  out, even if that entry has come back. A leader's snapshot, once installed, replaces every
  uncommitted entry.
- Once the write that makes up for a drop is handed out, an earlier notice that ends past its start
  is ignored.
- Any other notice of the log's own writes counts, unless it or a later one already has.
- A notice from a log with another count of restarts answers false and changes nothing. So when each
  restart has a higher count, no notice from before one counts after it.
- A notice from another log with the same count can be taken for this log's own. But that needs this
  log to have the write's last entry, or a snapshot that may stand for it, and it saves no further.
- `mark_dropped` leaves the entries, the snapshot and what's saved, committed and applied as they
  were. It spoils no notice or reply, and a second call before the next write changes nothing.
- However many writes were dropped, the whole log is saved once there's nothing left to write, and
  storage has done the later writes and given notice of the last.

**Crashes**
- Storage that follows the writes holds all that `saved()` says, as entries or in its snapshot. That
  covers retries, drops at any step of a write, and deleting compacted entries.
- Wherever and however often a crash stops that storage, `restore` succeeds and loses nothing that
  was saved. It gives the first part of the log as it once was, and never a mix of two versions.
- A restored log has its first entry at the index that you gave, or there's no log. If you read up
  to the first missing index, each entry is where storage had it, wherever you started.

## Where the proofs stop
- They're about one log, one `Leader`, or one message between two logs, and take it that you do
  your part.
- A restart makes a new log, whose `committed` and `applied` go back to its snapshot.
- Your elections have to choose a rightful leader. Its own messages are proved to keep it so.
- They're checked for the types that this project uses, and the code never looks inside a command or
  a state. So it takes two entries with the same index and term to be the same. It trusts a
  snapshot's state, and that a leader's snapshot includes the entries committed here.
- Storage is the model in laws/storage.stet, and not yours. It stores each entry and each snapshot
  whole or not at all, and never loses or damages what's durable.
- The laws about several calls cover those listed in proved.stet's `Call`, so add any new one there.

## What's only tested
- That replicas agree and catch up, despite lost messages, late notices, torn or dropped writes and
  changes of leader.
- That a follower catches up in a bounded number of round trips, however often it's retried, while
  compaction waits for it.
- That those proved steps add up, so that storage holds all that a `Leader` counts as acknowledged.
- That `leader.acknowledged(follower)` returns the index that the leader counts for that follower.
- That notices are handled quickly, with hundreds of thousands of writes in flight.
- That messages and replies survive JSON, and the wording of errors.
- That a program or a library which adds the package releases, and answers as it does when it's run.
  The scripts in test/ try that with several types of commands and states.

Random calls are also compared with plain models of the log and the leader. Other costs are only
measured, by the benchmark.

That the counts of writes and messages fit an Int is checked at run time, as is a batch's last
index. Unless your call proves them, so are that a count of restarts, a batch's limit and a window
are at least 1, and that you name one of the leader's followers. Each check panics if it fails.
The package's other guards are proved never to fail, by `stet prove` in this project. Your release
doesn't prove them again, so it keeps some as checks, and `stet add` counts those as unproved.
