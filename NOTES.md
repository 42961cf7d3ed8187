# Notes

There are no open questions.

## Rules that always hold
These rely on the caller's duties in README.md, which also explains the words.

1. A committed entry is never replaced.
2. A repeated or delayed batch that matches the log never shortens it.
3. A late notice is ignored if any of its write's entries has since been replaced, if it's from
   before a restart, or if it ends past the start of a write that has since been handed out to make
   up for a drop.
4. Terms never decrease along the log.
5. A refusal's hint skips whole terms, and never skips an entry that both copies share.
6. Nothing is applied until it's committed and saved, and nothing is compacted until it's applied.
   A log's `applied` never goes back, and only `mark_applied` moves it.
7. A call that's refused or fails changes nothing.
8. The next write brings the snapshot if it's new, and every entry that's new or was replaced. So
   however many writes were dropped, the whole log is saved once storage has done the later ones
   and given notice.
9. Storage that follows the writes holds all that `saved()` says. Wherever a crash stops it,
   `restore` succeeds, and loses nothing that was saved.
10. A restored log has its first entry at the index where storage had it, or there's no log.
11. A leader commits an entry only once a majority has saved an entry of the leader's own term, at
    or after it.
12. However replies are lost, repeated or reordered, a follower's acknowledged index never falls,
    and never passes what it has saved of this leader's log.
13. No follower has more than the window unanswered, and each catches up once messages get through,
    however often the caller retries, so long as compaction doesn't keep passing it.
14. A program or a library can be released with the package in it, whatever its commands and states
    are, and gives the same answers as when it's run.

## Other rules
**The log**
- A batch commits no further than its own last entry, whatever its sender has committed.
- A batch may start inside the snapshot. Its entries there are taken to match, unless one has a term
  above the snapshot's, or differs in term from the snapshot's last entry at that index.
- A batch or a snapshot that conflicts with a committed entry fails, and gets no hint, since only a
  deposed or faulty leader could send it.
- A snapshot that's ignored because the log has its last entry still commits through there.
  One that's installed replaces every uncommitted entry, and compacting replaces none.
- A commit, an apply or a compaction that's already been overtaken is ignored.
- `restore` takes any first index if there are no entries.

**Writes and notices**
- Apart from those in rule 3, a notice of the log's own write counts unless it or a later one
  already has, even after a drop. An ignored write's surviving entries are saved by a later notice.
- A notice from another log with the same count of restarts is taken for this log's own if the two
  writes end at the same entry, and have as many writes before them.
- After a drop, the next write starts after what's saved when it's asked for, or after the snapshot
  if that's further on. It brings the snapshot too, unless the log started with it, or a notice has
  counted for a write that brought it or for a later one. With nothing to bring, there's no write.

**Messages**
- A follower's next message is built from its place: at first the log's end when leading began, then
  the end of the last message sent, or a refusal's hint.
- A search starts when leading does, on a refusal that counts, and on a retry outside a search, even
  if nothing was unanswered. If a follower's first message, or its first after a retry, would be the
  snapshot, it's an empty batch after the snapshot's last entry instead.
- Outside a search, an empty batch only goes if the leader has committed further than its last
  message said. A snapshot says that its own last entry is committed.

**Replies**
- A reply answers its own message and all earlier ones, and a refusal gives up on the later ones.
- While a search's latest empty batch is unanswered, a reply or a refusal to any of that search's
  batches counts as the latest's. Any other reply to a message that's answered or given up on only
  acknowledges. That includes one that comes between a retry and its empty batch.
- A reply changes nothing, and so commits nothing, if it's for another term, names a message that
  was never sent, or acknowledges past the log's end.
- A refusal acknowledges nothing, whatever its `acknowledged` says. Nor does a renewed reply if its
  follower has restarted, or if its outcome's entry was replaced and has come back.
