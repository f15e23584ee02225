# Reviews

## 2027-01-07, after `--rebuild` (e51c31e)
**No bug found.**

### What was tried
All of it was with the built program, against a supplier on a real socket.
- About 11,000 generated histories, judged by a model written for this review. They mixed late and repeated changes, reused ids, snapshots that were short or edited while they were read, expiries, failed calls, choices, `--rebuild` and `--accept-removals`. Every list led to its catalog, with no orphan or loop at any step, and every folder ended at the chosen part of the supplier's catalog.
- Odd ids, positions, addresses, tokens and folder names. Huge numbers, repeated names, and values nested on both sides of the limit.
- Replies that were cut off, gzipped, empty, redirected or had no length, retries, and 410 with various bodies.
- Files cut short, links, one folder inside another, two runs at once, and kills during ordinary runs and `--rebuild`.
- A million records (9 s and 1.0 GB for the first run, 7 s and 1.4 GB for `--rebuild`), a catalog.json of 2.2 GB, pages of 256 MiB and one byte more, 200,000 fields in a record, 300,000 changes to one record, and categories 2,000 deep. Nothing was slow.

### For the owner to decide
README.md or NOTES.md names each of these gaps, or it follows from their rules. Each was seen, and could hurt a shop. The records are those of the `--rebuild` ticket: 17 at version 17, with p1 to p6, each with one variant.

1. **One change with a version that's far too high can't be mended, even by `--rebuild`.** The feed sets v1's price to 1 at version 1800000000000, as if a timestamp had been sent, and then to 7 at version 19. The price stays 1, with no warning. `--rebuild --accept-removals`, with a whole snapshot at version 20, exits with 1, since "its snapshot is older than the catalog". Only a new folder helps, and readers then start over. Should the shop be able to override that check?
2. **A stopped `--rebuild` that's resumed as the help says loses its choice.** `--rebuild --except toys` fails at the feed. A run with no options finishes the rebuild, exits with 0, and still publishes toys. Likewise `--rebuild --only toys` is refused, and suggests `--rebuild --accept-removals`, which by itself publishes all 17 records. Should the help and the message say to give the choice again?
3. **A bad snapshot is believed unless it removes over half.** One that lacks p3 and v3 removes them with no warning, and they stay out until the next rebuild. Four runs of `--rebuild`, with snapshots that halve each time, took 16 products down to 1. One whose records have no fields empties them. One at version 18 that still lists p1, which was deleted at 18, brings back p1 and v1.
4. **Nothing limits an ordinary edition.** Deleting all six products in the feed empties the shop. With `--only shirts`, a `put` of p1 that leaves out `parent` moves it to the top level, so p1 and v1 leave the shop.
5. **A state from another folder goes unnoticed.** With the state of a folder that had only the five categories, at the same edition, the run exits with 0. catalog.json drops from 17 records to 5, and the list of changes is empty, so readers are wrong from then on.
6. **A variant can be removed or added wrongly while a move is late.** If p1's deletion (19) comes before v1's move to p2 (18), one edition removes v1, with nothing in `held_back`, and the next adds it again. If v1 had moved back (19) before the deletion (20), the late first move adds the deleted v1 until the second arrives.
7. **A refused `--rebuild` doesn't go back to the position of a rebuild that was under way.** The position expires, a run reads a whole snapshot and fails at the feed, and then `--rebuild` gets an empty one and is refused. The whole snapshot and its position are forgotten, and the next run takes a third. The catalog is unharmed. This is the open question in NOTES.md, but that speaks only of a partly read snapshot, and rule 9 reads as if the folder would go back.
8. **`--rebuild` doesn't get past an invalid change that's sent again after the snapshot's position,** even if the snapshot already includes its version. Runs exit with 1 until another `--rebuild` gets a position that's past it.
9. **Two ids that differ only in half a surrogate pair become one record.** Products `"a\ud800"` and `"a\ud801"` are published as one, with no warning.
