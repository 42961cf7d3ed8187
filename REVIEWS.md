# Reviews

## 2027-01-08, after `mark_dropped` was added
No bug found. Below, 2:1 is the position with index 2 and term 1.

### What I tried
All of it ran in a separate program that imported the package, and isn't committed.
- 6,000 random runs of 1 to 5 replicas, with voted elections and every message sent as JSON. They
  had lost, repeated and reordered messages, late and repeated notices, torn, retried and dropped
  writes, entries stored in any order, crashes and compaction. Logs began at index 0, near 2^53 or
  near the largest Int, and batch limits and windows went from 1 to the largest Int. Replicas always
  agreed, a majority always stored what was committed, and one retry was enough to catch up.
- JSON with optional, byte, Map and `Frozen` commands or states, a 200 MB snapshot, and replies with
  negative or made-up numbers. The largest index and term, in the log's own calls.
- Times, changing one thing at a time: twice the calls, a backlog of three million entries, a 100 MB
  state, and a million truncations. Each grew as README.md says.
- README.md's example, the demo and the benchmark.

### For the owner to decide
Each follows from a ticket, README.md or NOTES.md, so none counts as a bug, but each can hurt.
1. **The caller's slips lose data with no error.** README.md warns of all three.
   - A deposed leader: a follower has saved 1:2, and is handed a batch with 1:1. It answers
     `truncated`, and drops an entry that the later leader may have committed. Each `Message` has
     its term, so `receive` could turn this one away.
   - A term led twice: a leader restarts without its entry 1:1, which a follower has saved. It leads
     in term 1 again, and appends another command. Both commit index 1, with different commands.
   - A count of restarts used twice: both logs append 1:1, and hand out a write. The first log's
     notice makes `saved()` 1 in the second, whose write hasn't been done.
2. **`retry` on a fixed beat can stall a healthy follower for good.** README.md calls it the
   heartbeat. With a retry every 50 ms, a round trip of 60 ms and nothing lost, the follower had no
   entry after ten simulated minutes and 11,999 replies. Each reply is to a message that's been
   given up on, so the search never ends. When each reply restarted the timer, as README.md means,
   the entry was committed in 170 ms. Should a late reply that isn't a refusal end a search?
3. **One kind of notice stops counting after a drop,** though TICKET.md says that they count as
   before. This is NOTES.md's open question. Append 1:1, take its write, call `mark_dropped` and
   take the next write. The first write's notice then answers false, and `saved()` is 0. I'd keep
   that, since the second write begins by deleting that entry.
4. **A dropped write that brings only a snapshot costs memory until a notice counts.** Ten million
   such attempts in a row peaked at 402 MB, so it would take a tight loop against a dead disk.

### What README.md called proved
I made slips in a scratch copy, and two of them passed `stet prove`. Tests cover both.
- README.md said that a renewed reply is proved to acknowledge nothing once its entries are
  replaced. That isn't proved when a leader's snapshot that ends past them replaces them. I had
  `install` record its cut at the snapshot's index less one, and not at `committed`. A reply for the
  uncommitted 2:1 then acknowledged 2 after a snapshot at 5:2, where it should acknowledge 0.
  `keeps` says nothing about entries that a later snapshot has passed.
- No claim says what `Leader.acknowledged` returns. The claims are about the field behind it.
