# Notes

## Open questions
None.

## Rules that always hold
1. A committed entry is never replaced.
2. A repeated or delayed batch that matches the log never shortens it.
3. A late notice that entries were saved is ignored if those entries have since been replaced.
4. Terms never decrease along the log.
5. A refusal's hint skips whole terms, and never skips an entry that both copies share.
6. Nothing is applied until it's committed and saved, and nothing is compacted until it's applied.
7. A call that's refused or fails changes nothing.
8. The next write brings the snapshot if it's new, and every entry that's new or was replaced.
9. Storage that follows the writes holds all that `saved()` says. Wherever a crash stops it,
   `restore` succeeds, and loses nothing that was saved.
10. A log's `applied` never goes back, and only `mark_applied` moves it.
11. When each restart has a higher count, no notice from before a restart counts after it, whatever
    either log has done.
12. A restored log has its first entry at the index where storage had it, or there's no log.

## Other rules
- A batch commits no further than its own last entry, whatever its sender has committed.
- A batch may start inside the snapshot. Its entries there are taken to match, unless one has a term
  above the snapshot's, or differs in term from the snapshot's last entry at that index.
- A batch or a snapshot that conflicts with a committed entry fails, and gets no hint, since only a
  deposed or faulty leader could send it.
- A snapshot that's ignored because the log has its last entry still commits through there.
- If only some of a write's entries were replaced, its whole notice is ignored. The rest count as
  saved with the notice of the next write.
- What's committed and applied isn't saved. After `restore`, both start at the snapshot.
- A commit, an apply or a compaction that's already been overtaken is ignored.
