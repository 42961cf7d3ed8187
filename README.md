# termlog
The log of a replicated system such as Raft, as a Stet package. Each entry carries its term, the
numbered reign of the leader who wrote it. The log finds where another copy diverges, replaces only
the uncommitted entries that conflict, tracks what's saved, committed and applied, and replaces old
entries with a snapshot. It's a plain value: elections, the network and storage are yours.

Add it with `stet add DIR you/termlog`, where DIR is this folder.

```stet
import you/termlog { TermLog }

fn main() {
  // The types are those of your commands, and of the state that a snapshot holds.
  var leader = TermLog<Text, Text>.new(""), follower = TermLog<Text, Text>.new("")
  _ = follower.append(1, "never committed")
  _ = leader.append(2, "x = 1")

  var position = leader.last()
  loop {
    outcome = match leader.batch_for(position, max_entries: 100) {
      some(batch) => follower.accept(batch)
      none => follower.install(leader.snapshot)
    }

    if follower.next_write() is some(write) {
      // Make the write durable here, before the leader hears the outcome.
      follower.mark_saved(write.id)
    }

    position = outcome.position()
    if position == leader.last() { break }
  }

  Console.print(follower.entries[0].command)  // This prints x = 1.
}
```

demo/main.stet also commits, applies and compacts. Run it with `stet run demo/main.stet`.

## Calls
| Call | What it does |
|-|-|
| `new(state)`, `restore(snapshot, entries)` | Starts empty, with a snapshot at index 0, or from what storage holds. |
| `append(term, command)` | Adds a leader's own entry. |
| `batch_for(position, max_entries)` | Builds a follower's next batch, or returns none if it needs the snapshot. |
| `accept(batch)` | Answers `appended`, `ignored`, `truncated`, or `refused` with a hint. |
| `install(snapshot)` | Answers `installed`, or `ignored` if the log already has those entries. |
| `commit(position)` | Commits through that position, if the log has it. |
| `next_write()`, `mark_saved(id)` | Hands out a job for storage, and takes the notice that it's durable. |
| `next_to_apply()`, `mark_applied(index)` | Lends entries to run or a snapshot to load, and records that it's done. |
| `compact(index, state)` | Replaces the applied entries through that index with a snapshot. |
| `last_possible_match(position)` | Finds the last entry that a copy which ends there could share. |
| `get`, `term_at`, `has`, `last()`, `saved()`, `committed`, `applied`, `entries`, `snapshot` | Read the log. |

A call's time is in proportion to the entries that it takes, returns or drops, plus at most a binary
search, and `compact` also moves the entries that remain. Batches and writes hold copies, so wrap a
large command or state in `Frozen`. In bench/main.stet, replacing ten million small entries takes
about 40 ms.

## Your part
- **Drop messages from deposed leaders** before they reach `accept` or `install`. The log doesn't
  know the current term, and would let them replace uncommitted entries.
- **Acknowledge no more than `saved()`.** Either save before you answer, or send the lower of that
  and the outcome's index. A refusal acknowledges nothing.
- **Do every write, in order,** and its steps in the order that `Write` gives. Notices may come
  late, twice or out of order.
- **As leader, commit with your own term,** and the index that a majority has saved.

tests/cluster.tests has three replicas that do all of this.

## What's proved
- No call replaces a committed entry or takes back a commit. Only a snapshot can take such an
  entry's place.
- A batch that matches the log leaves its entries as they were, and so does a snapshot. A batch
  that conflicts replaces them from the first conflict on, and keeps all those before it.
- Whatever happens while a write is in flight, its notice is ignored if another entry has taken the
  place of one of its own, even if that one has since come back. Only a notice raises `saved()`.
- Terms never decrease along the log.
- After a refusal, the leader's next try is further back, and skips no entry that both still hold.
  It's either for an entry that the follower has, or in an earlier term.
- Only entries that are committed and saved are applied, and only applied ones are compacted.
- A call that's refused or fails changes nothing. A batch fails only if its terms decrease, its
  indexes overflow or it conflicts with a committed entry.

The proofs are checked for logs of Text, and the code never looks inside a command or a state. So it
takes two entries with the same index and term to be the same, and trusts a snapshot's state.

## What's only tested
- That storage which follows the writes holds all that `saved()` says, and restores after a crash.
- That replicas agree and catch up, despite lost messages, late notices and changes of leader.
- Which error a call fails with, and that a notice is never ignored without cause. Random calls are
  compared with a plain model.

That the count of writes fits an Int is checked at run time.
