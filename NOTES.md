# Notes

## Open questions
- Should a reply end a search if it comes after a retry, but before that retry's empty batch is
  asked for? The retry has given up on the search's latest batch, so none is unanswered, and the
  reply only acknowledges. That keeps the first message after a retry an empty batch. But a caller
  who always retries, then takes replies, and only then asks for messages never ends a search.
  README.md says to ask straight after each retry and each reply.

## Rules that always hold
1. A committed entry is never replaced.
2. A repeated or delayed batch that matches the log never shortens it.
3. A late notice that entries were saved is ignored if those entries have since been replaced.
4. Terms never decrease along the log.
5. A refusal's hint skips whole terms, and never skips an entry that both copies share.
6. Nothing is applied until it's committed and saved, and nothing is compacted until it's applied.
7. A call that's refused or fails changes nothing.
8. The next write brings the snapshot if it's new, and every entry that's new or was replaced.
9. Storage that follows the writes holds all that `saved()` says. Wherever a crash stops it,
   `restore` succeeds, and loses nothing that was saved.
10. A log's `applied` never goes back, and only `mark_applied` moves it.
11. When each restart has a higher count, no notice from before a restart counts after it, whatever
    either log has done.
12. A restored log has its first entry at the index where storage had it, or there's no log.
13. A leader commits an entry only once a majority has saved an entry of the leader's own term, at
    or after it.
14. However replies are lost, repeated or reordered, a follower's acknowledged index never falls,
    and never passes what it has saved of this leader's log.
15. No follower has more than the window unanswered, and each catches up once messages get through,
    however often the caller retries, so long as compaction doesn't keep passing it.
16. However many writes were dropped, once storage has done the later ones and given notice, the
    whole log is saved.
17. A program or a library can be released with the package in it, whatever its commands and states
    are, and gives the same answers as when it's run.
18. Once the write that makes up for a drop is handed out, an earlier notice that ends past its
    start is ignored.

These rely on the caller's part in README.md. So every replica starts in the same state, each
follower is a replica of its own, and one that has lost its storage only joins as a new member.

## Other rules
- A batch commits no further than its own last entry, whatever its sender has committed.
- A batch may start inside the snapshot. Its entries there are taken to match, unless one has a term
  above the snapshot's, or differs in term from the snapshot's last entry at that index.
- A batch or a snapshot that conflicts with a committed entry fails, and gets no hint, since only a
  deposed or faulty leader could send it.
- A snapshot that's ignored because the log has its last entry still commits through there.
- If only some of a write's entries were replaced, its whole notice is ignored. The rest count as
  saved with the notice of the next write.
- After a drop, the next write starts after what's saved when it's asked for, or after the snapshot
  if that's further on. If there's nothing to bring, there's no write.
- That write brings the snapshot too, unless the log started with it, or a notice has counted for a
  write that brought it or for a later one.
- A drop changes nothing but the next write, and two before that write are the same as one.
- What's committed and applied isn't saved. After `restore`, both start at the snapshot.
- A commit, an apply or a compaction that's already been overtaken is ignored.
- A follower's next message is built from its place: at first the log's end when leading began, then
  the end of the last message sent, or a refusal's hint.
- A search sends one empty batch at a time, and any reply but a refusal ends it. A new one starts
  when leading does, on a refusal that counts, and on a retry while a snapshot is unanswered or
  while streaming, even if nothing was unanswered.
- A retry during a search sends another empty batch, in the same search. While a search's latest
  empty batch is unanswered, a reply or a refusal to an earlier one counts as the latest's.
- Outside a search, an empty batch only goes if the leader has committed further than its last
  message said. A snapshot says that its own last entry is committed.
- Nothing follows a snapshot until it's answered or given up on. A follower's first message, and its
  first after a retry, is never the snapshot, but an empty batch after the snapshot's last entry.
- A reply answers its own message and all earlier ones, and a refusal gives up on the later ones.
  Apart from a search's own, as above, a reply to a message that's answered or given up on counts only
  for what it acknowledges.
- A reply changes nothing, and so commits nothing, if it's for another term, names a message that
  was never sent, or acknowledges past the log's end.
- A refusal acknowledges nothing, whatever its `acknowledged` says.
- A renewed reply acknowledges nothing if its outcome's entry has been replaced, even if that entry
  has come back, or if the follower has restarted. Installing a snapshot replaces every uncommitted
  entry, and compacting replaces none.
