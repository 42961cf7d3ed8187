# Reviews

## 2027-01-08, a second look
One bug found. The earlier review, below, ran random clusters, so I looked at shipping a program
that uses the package, at every order of a few events, and at steady load and long outages.

### Bug 1: a program that uses the package can't be released
**Input.** With stet 20270105-b000e3838, and DIR as this folder:
1. Run `stet new user tool`, and in that project, `stet add DIR you/termlog`.
2. Empty src/ and test/, and save README.md's example as src/main.stet.
3. Run `stet release`.

**The right answer** is a release that prints `1 x = 1`. SPEC.md asks for a package that other
programs import, and `stet release` is how they ship. That project releases if main only prints.

**What it did.** `stet check`, `stet prove`, `stet build` and `stet run` all pass, so a user finds
out last. The release then builds nothing:
```
deps/you.termlog/termlog.stet:311:11: error: unproved: This call may not satisfy a `require` clause,
and `must only panic explicitly` covers it. This is in package `you/termlog`. Its author needs to
fix it. Also at 320:3, 438:9, 448:7, 537:3, 602:13, 671:8, 677:14.
deps/you.termlog/termlog.stet:627:39: error: unproved: This value may not satisfy its `where`
clause, ... Also at 675:5.
FAILED: 10 errors. Nothing was built.
```
- It failed with each of the four pairs of command and state types that I tried.
- So does `stet release --lib` of a library that calls the package, for Python, JavaScript or Wasm.
- A program that only calls `TermLog.new` gets one error, at 311:11. demo/main.stet as a user's
  program gets 13: those ten, two at 731:8 and one at 773:55.
- Running `stet prove deps` first doesn't help.
- It doesn't show from inside this project, where `stet release` passes for the package and for
  demo/main.stet. The first finished version, 1742d68, fails in the same way.

### What else I tried
All of it ran in separate programs that added the package, and isn't committed. It found no bug.
- Every order of up to nine events for a leader and one follower, from twelve starts: 86 million
  runs. They had reordered messages and replies, retries, torn and dropped writes, late notices, a
  crash and compaction. Storage always held what was saved or acknowledged, and the follower always
  caught up with at most one retry.
- The same up to six events, as JavaScript too, from index 0, near 2^53 and near the largest Int.
  Both builds gave the same counts.
- A user's own command and state types inside a JSON message, and errors as a user sees them.
- The benchmark before and after `mark_dropped` was added. Three runs of each showed no difference
  that I could tell from noise.
- Ten simulated minutes of steady appends, with slow snapshots, a slow disk and a broken link.

### For the owner to decide
Each follows from a ticket or is the caller's slip, but README.md warns of none of them. The earlier
review's four points still stand.
1. **One lost batch can put a follower on snapshots for as long as the load lasts.** The leader
   appends 10,000 entries a second, and compacts every 3,000, as README.md suggests for a backlog. A
   snapshot takes 500 ms to send. One batch was lost, 10 ms before a compaction. In the next ten
   minutes, with nothing else lost, the follower got 1,152 snapshots and never streamed again, since
   each was out of date when it arrived. In a run with a link cut for a second, and 600 ms to save a
   snapshot, it had applied 9,970 of six million entries. It catches up when the load stops. When I
   compacted no further than `leader.acknowledged`, one snapshot was enough. Should README.md advise
   that, or rule 15 in NOTES.md say that it needs compaction to wait?
2. **Replicas that give `new` different states disagree for good.** The leader starts with 100 and
   two followers with 0, and one command adds 5. The follower that got the entry has 5, and the one
   that came after a compaction has 105. All have committed 1. The snapshot at index 0 is never
   sent, and README.md doesn't say that every replica has to start with the same state.
3. **The write after a drop has no limit, and throws away what a torn one stored.** With 2,000
   unsaved entries and a connection that breaks after 1,000, `saved()` was still 0 after 10,000
   tries. And asking for a write after each append, while the disk is full, copies the whole backlog
   each time: 20,000 short texts took 4.7 s, and 80,000 took 95 s. README.md could say to ask only
   once storage is back.
4. **A leader can count a copy that isn't there.** A follower acknowledges entry 1, loses its disk,
   restores empty and refuses with the hint 0:0. The leader still counts it, and commits 1 as the
   only holder of three. README.md assumes that storage loses nothing, but doesn't say how to
   replace a disk. Likewise, a replica that's given the messages of two followers counts twice, so
   two of five can commit.
5. **A snapshot that's slower than the retry timer is sent many times,** if probes can overtake it,
   as on a connection of their own. With 30 s to send and a timer of 1 s, the leader sent 30 copies.
   On one ordered link it sent one.

## 2027-01-08, after `mark_dropped` was added
No bug found. Below, 2:1 is the position with index 2 and term 1.

### What I tried
All of it ran in a separate program that imported the package, and isn't committed.
- 6,000 random runs of 1 to 5 replicas, with voted elections and every message sent as JSON. They
  had lost, repeated and reordered messages, late and repeated notices, torn, retried and dropped
  writes, entries stored in any order, crashes and compaction. Logs began at index 0, near 2^53 or
  near the largest Int, and batch limits and windows went from 1 to the largest Int. Replicas always
  agreed, a majority always stored what was committed, and one retry was enough to catch up.
- JSON with optional, byte, Map and `Frozen` commands or states, a 200 MB snapshot, and replies with
  negative or made-up numbers. The largest index and term, in the log's own calls.
- Times, changing one thing at a time: twice the calls, a backlog of three million entries, a 100 MB
  state, and a million truncations. Each grew as README.md says.
- README.md's example, the demo and the benchmark.

### For the owner to decide
Each follows from a ticket, README.md or NOTES.md, so none counts as a bug, but each can hurt.
1. **The caller's slips lose data with no error.** README.md warns of all three.
   - A deposed leader: a follower has saved 1:2, and is handed a batch with 1:1. It answers
     `truncated`, and drops an entry that the later leader may have committed. Each `Message` has
     its term, so `receive` could turn this one away.
   - A term led twice: a leader restarts without its entry 1:1, which a follower has saved. It leads
     in term 1 again, and appends another command. Both commit index 1, with different commands.
   - A count of restarts used twice: both logs append 1:1, and hand out a write. The first log's
     notice makes `saved()` 1 in the second, whose write hasn't been done.
2. **`retry` on a fixed beat can stall a healthy follower for good.** README.md calls it the
   heartbeat. With a retry every 50 ms, a round trip of 60 ms and nothing lost, the follower had no
   entry after ten simulated minutes and 11,999 replies. Each reply is to a message that's been
   given up on, so the search never ends. When each reply restarted the timer, as README.md means,
   the entry was committed in 170 ms. Should a late reply that isn't a refusal end a search?
3. **One kind of notice stops counting after a drop,** though TICKET.md says that they count as
   before. This is NOTES.md's open question. Append 1:1, take its write, call `mark_dropped` and
   take the next write. The first write's notice then answers false, and `saved()` is 0. I'd keep
   that, since the second write begins by deleting that entry.
4. **A dropped write that brings only a snapshot costs memory until a notice counts.** Ten million
   such attempts in a row peaked at 402 MB, so it would take a tight loop against a dead disk.

### What README.md called proved
I made slips in a scratch copy, and two of them passed `stet prove`. Tests cover both.
- README.md said that a renewed reply is proved to acknowledge nothing once its entries are
  replaced. That isn't proved when a leader's snapshot that ends past them replaces them. I had
  `install` record its cut at the snapshot's index less one, and not at `committed`. A reply for the
  uncommitted 2:1 then acknowledged 2 after a snapshot at 5:2, where it should acknowledge 0.
  `keeps` says nothing about entries that a later snapshot has passed.
- No claim says what `Leader.acknowledged` returns. The claims are about the field behind it.
