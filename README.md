# termlog
The log of a replicated system such as Raft, as a Stet package. Each entry carries its term, the
numbered reign of the leader who wrote it. The log finds where another copy diverges, replaces only
the uncommitted entries that conflict, tracks what's saved, committed and applied, and replaces old
entries with a snapshot. It's a plain value: elections, the network and storage are yours.

Add it with `stet add DIR you/termlog`, where DIR is this folder.

```stet
import you/termlog { TermLog }

fn main() {
  // The types are those of your commands, and of the state that a snapshot holds.
  var leader = TermLog<Text, Text>.new(""), follower = TermLog<Text, Text>.new("")
  _ = follower.append(1, "never committed")
  _ = leader.append(2, "x = 1")

  var position = leader.last()
  loop {
    outcome = match leader.batch_for(position, max_entries: 100) {
      some(batch) => follower.accept(batch)
      none => follower.install(leader.snapshot)
    }

    if follower.next_write() is some(write) {
      // Make the write durable here, before the leader hears the outcome.
      follower.mark_saved(write.id)
    }

    position = outcome.position()
    if position == leader.last() { break }
  }

  Console.print(follower.entries[0].command)  // This prints x = 1.
}
```

demo/main.stet also commits, applies and compacts. Run it with `stet run demo/main.stet`.

## Calls
| Call | What it does |
|-|-|
| `new(state)`, `restore(snapshot, entries, first_index, restarts)` | Starts empty, with a snapshot at index 0, or from what storage holds. |
| `append(term, command)` | Adds a leader's own entry. |
| `batch_for(position, max_entries)` | Builds a follower's next batch, or returns none if it needs the snapshot. |
| `accept(batch)` | Answers `appended`, `ignored`, `truncated`, or `refused` with a hint. |
| `install(snapshot)` | Answers `installed`, or `ignored` if the log already has those entries. |
| `commit(position)` | Commits through that position, if the log has it. |
| `next_write()`, `mark_saved(id)` | Hands out a job for storage, and takes the notice that it's durable. |
| `next_to_apply()`, `mark_applied(index)` | Lends entries to run or a snapshot to load, and records that it's done. |
| `compact(index, state)` | Replaces the applied entries through that index with a snapshot. |
| `last_possible_match(position)` | Finds the last entry that a copy which ends there could share. |
| `get`, `term_at`, `has`, `last()`, `saved()`, `committed`, `applied`, `entries`, `snapshot` | Read the log. |

A call's time is in proportion to the entries that it takes, returns or drops, plus at most a binary
search. `mark_saved` also takes a step for each write that it finishes. `compact` moves the entries
that remain, so with a long backlog, call it every few thousand entries and not after each one.
Batches and writes hold copies, so wrap a large command or state in `Frozen`. In bench/main.stet,
replacing ten million small entries takes about 40 ms.

## Your part
- **Drop messages from deposed leaders** before they reach `accept` or `install`. The log doesn't
  know the current term, and would let them replace uncommitted entries.
- **Acknowledge no more than `saved()`.** Either save before you answer, or send the lower of that
  and the outcome's index. A refusal acknowledges nothing.
- **Do every write, in order,** and its steps in the order that `Write` gives. Notices may come
  late, twice or out of order, but never before the write is durable.
- **On a restart, drop the old log's unfinished writes.** Its notices may still come.
- **Start with `new` only once.** Every later start goes through `restore`, even if storage is
  empty, since a log from `new` always has a count of restarts of 0.
- **Give `restore` a higher count at each restart,** from 1 up. If you keep the count in storage,
  make it durable before the log's first write. If you use a count twice, the new log can take an
  old notice for that of a write of its own which ends at the same entry, and has as many writes
  before it. It would then acknowledge and apply entries that a crash can lose.
- **Give `restore` only the entries after the snapshot,** and the index at which storage holds the
  first of them. Storage may still hold earlier ones, so skip those. Unless that index is just after
  the snapshot's last, `restore` fails with `wrong_first_index`. With no entries, any index will do.
- **Stop reading at the first missing index,** even if that leaves no entries. `restore` can't see a
  gap among the entries, and would renumber those after it.
- **Sync storage before you restore,** since all that you pass counts as saved. No write brings the
  snapshot at index 0, so until one brings another, make it from the state that you gave `new`.
- **Start a restored application from `snapshot.state`.** `next_to_apply` won't ask you to load it.
- **Win a new term before you lead again after a restart.** Followers may have entries of the old
  term that you never saved, and would take new ones at those indexes to be the same.
- **As leader, commit with your own term,** and the index that a majority has saved.

tests/cluster.tests has three replicas that do all of this.

## What's proved
- No call replaces a committed entry or takes back a commit. Only a snapshot can take such an
  entry's place.
- A batch that matches the log leaves its entries as they were, and so does a snapshot. A batch
  that conflicts replaces them from the first conflict on, and keeps all those before it.
- Whatever happens while a write is in flight, its notice is ignored if another entry has taken the
  place of one of its own, even if that one has since come back. Only a notice raises `saved()`.
- A notice from a log with another count of restarts answers false and changes nothing. So when each
  restart has a higher count, no notice from before one counts after it, whatever either log did.
- A notice from another log with the same count only counts if this log has the entry at which that
  write ended, or a snapshot that may stand for it. It saves no further.
- A log's own notice counts unless it's old news, or a batch or a leader's snapshot has since
  replaced an uncommitted entry that it vouches for. With nothing left to write, the latest write's
  notice saves the whole log.
- The next write brings the snapshot if it's new, and every entry that's new or was replaced.
- Storage that follows the writes holds all that `saved()` says, as entries or in its snapshot.
  Wherever a crash stops it, `restore` succeeds, and gives the start of a log that this one once
  was, at least that long. That covers retries, deleting compacted entries, and repeated crashes.
- A restored log has its first entry at the index that you gave, or there's no log. If you read up
  to the first missing index, each entry is where storage had it, wherever you started.
- Terms never decrease along the log.
- After a refusal, the leader's next batch is further back, and skips no entry that both still hold.
  It follows either an entry that the follower has, or one in an earlier term. The snapshot is only
  needed if there's no earlier entry that both still hold.
- A rightful leader's batch or snapshot never fails, however late it comes and whatever either side
  has compacted. The follower loses none of that leader's entries, and commits none that the leader
  hasn't. Unless it refuses, it has the leader's very entries through its answer's position, apart
  from those in its snapshot. It takes all of a batch that follows an entry which the two share.
- Only entries that are committed and saved are applied, and only applied ones are compacted.
  A log's `applied` never goes back, and only `mark_applied` moves it.
- A call that's refused or fails changes nothing, and its error gives the true cause. A batch fails
  only if its terms decrease, its indexes overflow or it conflicts with a committed entry.

## Where the proofs stop
- They're about one log, or one message between two, and take it that you do your part.
- A rightful leader is one that has all that the follower has committed, and the same entries up to
  any position that the two share. Its own messages keep that so, but your elections have to make it
  so in the first place.
- They're checked for the types that this project uses, and the code never looks inside a command or
  a state. So it takes two entries with the same index and term to be the same. It trusts a
  snapshot's state, and that a leader's snapshot includes the entries committed here.
- Storage is the model in laws/storage.stet, and not yours. It stores each entry and each snapshot
  whole or not at all, and never loses or damages what's durable.
- The laws about several calls cover those listed in proved.stet's `Call`, so add any new one there.

## What's only tested
- That replicas agree and catch up, despite lost messages, late notices, torn writes and changes of
  leader.
- That notices are handled quickly, with hundreds of thousands of writes in flight.
- That messages survive JSON, and the wording of errors.

Random calls are also compared with a plain model. Other costs are only measured, by the benchmark.

That the count of writes fits an Int is checked at run time. So is that a count of restarts is at
least 1, unless your call proves it. Either check panics if it fails.
