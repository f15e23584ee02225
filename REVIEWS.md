# Reviews

## 2027-01-07, after `--rebuild` (e51c31e)
**No bug found.**

### What was tried
All of it was with the built program, against a supplier on a real socket.
- About 11,000 generated histories, judged by a model written for this review. They mixed late and repeated changes, reused ids, snapshots that were short or edited while they were read, expiries, failed calls, choices, `--rebuild` and `--accept-removals`. Every list led to its catalog, with no orphan or loop at any step, and every folder ended at the chosen part of the supplier's catalog.
- Odd ids, positions, addresses, tokens and folder names. Huge numbers, repeated names, and values nested on both sides of the limit.
- Replies that were cut off, gzipped, empty, redirected or had no length, retries, and 410 with various bodies.
- Files cut short, links, one folder inside another, two runs at once, and kills during ordinary runs and `--rebuild`.
- A million records (9 s and 1.0 GB for the first run, 7 s and 1.4 GB for `--rebuild`), a catalog.json of 2.2 GB, pages of 256 MiB and one byte more, 200,000 fields in a record, 300,000 changes to one record, and categories 2,000 deep. Nothing was slow.

### For the owner to decide
README.md or NOTES.md names each of these gaps, or it follows from their rules. Each was seen, and could hurt a shop. The records are those of the `--rebuild` ticket: 17 at version 17, with p1 to p6, each with one variant.

1. **One change with a version that's far too high can't be mended, even by `--rebuild`.** The feed sets v1's price to 1 at version 1800000000000, as if a timestamp had been sent, and then to 7 at version 19. The price stays 1, with no warning. `--rebuild --accept-removals`, with a whole snapshot at version 20, exits with 1, since "its snapshot is older than the catalog". Only a new folder helps, and readers then start over. Should the shop be able to override that check?
2. **A stopped `--rebuild` that's resumed as the help says loses its choice.** `--rebuild --except toys` fails at the feed. A run with no options finishes the rebuild, exits with 0, and still publishes toys. Likewise `--rebuild --only toys` is refused, and suggests `--rebuild --accept-removals`, which by itself publishes all 17 records. Should the help and the message say to give the choice again?
3. **A bad snapshot is believed unless it removes over half.** One that lacks p3 and v3 removes them with no warning, and they stay out until the next rebuild. Four runs of `--rebuild`, with snapshots that halve each time, took 16 products down to 1. One whose records have no fields empties them. One at version 18 that still lists p1, which was deleted at 18, brings back p1 and v1.
4. **Nothing limits an ordinary edition.** Deleting all six products in the feed empties the shop. With `--only shirts`, a `put` of p1 that leaves out `parent` moves it to the top level, so p1 and v1 leave the shop.
5. **A state from another folder goes unnoticed.** With the state of a folder that had only the five categories, at the same edition, the run exits with 0. catalog.json drops from 17 records to 5, and the list of changes is empty, so readers are wrong from then on.
6. **A variant can be removed or added wrongly while a move is late.** If p1's deletion (19) comes before v1's move to p2 (18), one edition removes v1, with nothing in `held_back`, and the next adds it again. If v1 had moved back (19) before the deletion (20), the late first move adds the deleted v1 until the second arrives.
7. **A refused `--rebuild` doesn't go back to the position of a rebuild that was under way.** The position expires, a run reads a whole snapshot and fails at the feed, and then `--rebuild` gets an empty one and is refused. The whole snapshot and its position are forgotten, and the next run takes a third. The catalog is unharmed. This is the open question in NOTES.md, but that speaks only of a partly read snapshot, and rule 9 reads as if the folder would go back.
8. **`--rebuild` doesn't get past an invalid change that's sent again after the snapshot's position,** even if the snapshot already includes its version. Runs exit with 1 until another `--rebuild` gets a position that's past it.
9. **Two ids that differ only in half a surrogate pair become one record.** Products `"a\ud800"` and `"a\ud801"` are published as one, with no warning.

## 2027-01-07, a second look (2dda85f)
**One bug found.** The records below are again those of the `--rebuild` ticket.

### Bug: a run overwrites a folder that was replaced while it ran
The run writes its edition into whatever is then at the folder's path, even over newer editions, and exits with 0 and no warning. It takes a shop that restores or deletes the folder during a run, which can last minutes if the supplier is slow.

**Input.** The folder `shop` is at edition 1.
1. The feed sets v1's price to 5 (18). Start run A, and have the supplier delay its reply, which has just that change.
2. Replace the folder whole, as a restore would: `mv shop shop.old && cp -a shop.old shop`.
3. The feed sets the price to 7 (19). Run B publishes edition 2, and changes/2.json says 7. A reader applies it.
4. Let A's reply through.
5. The feed sets the price back to 5 (20). Run again.

**The right answer.** changes/2.json still says 7, and edition 3 updates the price to 5. By rule 6 in NOTES.md, a published list never changes, and by rule 1, an older change never overwrites a newer value. README.md allows a folder to be restored whole, and doesn't say to stop the runs first. So one of the two runs should exit with 3, as B does without step 2, or A should leave the new folder alone.

**What it did.** All three runs exited with 0. A published a second edition 2, so changes/2.json and catalog.json went from 7 back to 5. Edition 3's list was empty. The reader keeps the price 7, while the catalog says 5.

It was also seen in these forms:
- **Starting over is undone.** A folder at edition 6 has a price of 1 that's frozen by a wrongly high version (gap 1 above). While A waits, the shop runs `rm -r shop`, and a new first run publishes edition 1 with the right price, 7. A then replaces that with edition 7, at price 1, with an empty list. Lists 2 to 6 don't exist, and the next run goes on from the bad state.
- **The folder stops working.** If editions 2 and 3 are published at step 3, A takes catalog.json back to edition 2. The next run exits with 3, even with `--rebuild`.
- **Another folder is lost.** `shop` is a link, and while A waits it's pointed at a second supplier's folder, which is at edition 2. A replaces that folder's state, catalog and changes/2.json with its own. No second run is needed.

### What else was tried
All of it was with the built program, and none of it showed a bug.
- Upgrades. The six earlier releases were built from this history, and about 11,800 generated histories passed a folder from them to this one, with late changes, expiries, failed calls and choices. Every list led to its catalog, every folder ended at the chosen part of the supplier's catalog, and `--categories` matched a model. An empty rebuild that each of them began was refused, and each refused a state that this release saved.
- A disk error, a full disk and a kill at each file call of a run that publishes, 471 in all. The next run always recovered, and no temporary file stayed.
- Replies that stalled before or within the body, or came after 55 seconds. Chunks, a byte order mark, `Retry-After` as a date and from 1 to 900 seconds, suppliers that fail on every page, and HTTPS with a trusted and an untrusted certificate.
- 25 odd category ids as arguments, stray files in changes/, and that folder removed during a run.
- 400,000 records in pages of 20, a choice of 20,000 ids, and 200,000 category deletions that came before the 200,000 moves that emptied them. No run took over 14 seconds.

### For the owner to decide
Each of these was seen, and follows from what README.md or NOTES.md says.

10. **Restoring a whole folder from a backup leaves readers wrong,** even with no run under way. A reader has applied edition 2, and the folder is restored to edition 1. The next run publishes another edition 2, which also removes p3 and v3. The reader goes on at edition 3, and keeps them. Should README.md say that readers have to start over after a restore?
11. **One run with the wrong SUPPLIER_URL can spoil a folder for good,** if that supplier accepts the position, as a test server might. Its feed deleted p1 (500) and added a product (501), and both were published. Back at the right supplier, they stayed, and `--rebuild --accept-removals` exited with 1, since "its snapshot is older than the catalog". Should a folder remember its supplier?
12. **`--rebuild` fails while the snapshot's version trails the feed,** even if the feed after it has the missing edits, as the API allows. With an edition that has seen version 18, a snapshot at 17 whose feed has 18 is refused. If a supplier makes its snapshot once a night, a shop that has followed the feed since then can't rebuild until the next one.
13. **What `--except` leaves out can be published while a change is late.** Under `--except toys`, the supplier creates games at the top level (18), moves it into toys (19), and moves p4 into it (20). If 19 is late, one edition adds games, p4 and v4, with nothing in `held_back`, though p4 was never outside toys. The next removes them.
