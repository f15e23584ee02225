# Notes

## Rules that must always hold
The *full catalog* is what would be published with no choice of categories. Wherever these notes say when a record stays, leaves or returns, they speak of it.

1. An older change never overwrites a newer value, except in a rebuild from an older snapshot that the shop accepted (rule 15).
2. An older change never brings back a deleted record, not even after a rebuild, with two exceptions: a variant that went with its product may come back by a move to another product, and an older snapshot that the shop accepted brings back what it lists (rule 15). A deleted product is never kept, and a deleted category that has left returns only by a newer whole record.
3. Whatever the choice, the published catalog never holds a variant without its product, anything without the category that it names, or a category inside itself. The full catalog of an edition that's made once every change has arrived is exactly the supplier's catalog.
4. A change that arrives before the record it refers to isn't lost. It takes effect when that record arrives.
5. Stopping anywhere, and running again with the same options, gives exactly the same records as an uninterrupted run.
6. A list of changes turns the previous published catalog into the new one, and lists nothing that stayed the same. Once it's published, it never changes.
7. A product leaves the full catalog only when its own deletion has arrived, or a rebuild's snapshot lacks it.
8. Without `--accept-removals`, no rebuild removes more than half of the products or of the variants, either from the full catalog or from the published one, however many runs it's spread over and wherever they're stopped. What a new choice removes counts too. No other edition is limited.
9. A refused rebuild leaves no trace. The next edition is just what it would have been if that snapshot had never been read. So if `--rebuild` left a position in the feed while no rebuild was under way, the folder goes back to it, with every change that it had read or held. But a refused `--rebuild` doesn't bring back a rebuild that it replaced, whether partly or wholly read. Both are forgotten, as if they were one.
10. Every edition is exactly the chosen part of the full catalog, whatever was chosen before. No choice affects the full catalog, so nothing is lost or goes stale while it's left out.
11. A choice takes effect only with its run's edition. A run that makes none leaves the old choice in force, and one that names an unknown category is like one that was stopped after the feed's last page.
12. If its snapshot is whole and every change has arrived, the edition that `--rebuild` publishes is exactly the chosen part of the supplier's catalog, whatever earlier snapshots lacked.
13. No rebuild makes readers start over. The editions go on in number, and rule 6 holds of each list.
14. A run never writes over an edition or a state that it didn't itself read or write. If its folder has been replaced, or an earlier state has been restored into it, it changes nothing there, not even its progress, and exits with 3. README.md gives the limits.
15. Without `--accept-older-snapshot`, no run begins a rebuild from a snapshot that's older than the catalog. With it, the edition is made like any rebuild's, so rules 8, 9 and 13 hold of it. The versions that were seen before that snapshot stop counting once its edition is made, and not before.
16. Once a run with `--rebuild` has asked for anything after the snapshot's first page, the rebuild has begun, however that run is stopped.

## Other rules
- A move is held if its new parent isn't in the catalog, or if it would put a category inside itself. A new record stays out of the catalog meanwhile. The fields of a `put` don't wait for its parent if the record is already in the catalog.
- A deleted category that the previous edition had still takes a move or a new record that's older than its deletion. A newer one waits for the id to be used again.
- If a deleted category's id is used again under a parent that's late, the category gets its new fields, and stays under its old parent for as long as anything is in it. If it's empty, it's removed until that parent arrives.
- A product or a variant whose id is used again, after its deletion or a snapshot that lacked it, counts as new, so it's removed if its new parent is late.
- What the first release removed along with a category stays out of the catalog until its own change arrives.
- A deletion that comes late can take a record out of the catalog after a newer move or update was made. The record is then named in `held_back` until it returns. So is a variant that went with its product and has a newer update. A record that has been out since the first release removed it with a category isn't named for that.
- Earlier releases can't read a state that this one has saved. The oldest saved theirs with no checksum, so damage to one may go unnoticed. They get one when they're next saved.
- A rebuild that an earlier release began is limited too. Its state doesn't say that one is under way, so that's assumed if no record has been given a place since the snapshot, and the snapshot is as new as the edition. In the rare case that its last edition came from a rebuild in which every move was held, the next edition is limited as well.
- If a run with `--accept-removals` or a new choice is stopped while it writes its edition, the next run finishes that edition, whatever its own options are. That choice is then the remembered one, and `--categories` already describes that edition.
- A deleted category that's still kept in the full catalog can be chosen, and one that's still held back from it can't.
- A refusal that suggests an option also says to keep the run's other options.
- A missing category is warned of by each run that publishes with a choice that names it. A run that fails, or whose new choice drops it, gives no warning.
- `--categories` doesn't wait for a run or keep one out. Like a run, it exits with 3 if the state is damaged, or is older than what's published.
- Of changes to one record that have the same version, a deletion wins. Between the others, which shouldn't differ, no winner is promised.
- A field whose value is null isn't published. Numbers keep their digits, so 19.9 after 19.90 counts as an update. Spacing and the order of an object's members don't count.
- Products and variants are sorted by id, and categories come after their parents.
- A run that finds no changes still publishes an edition, with an empty list.
- A page is refused whole if it has an unknown kind or operation, a missing member, more than 256 MiB, or a value that's nested over 100 levels or so. But a whole category or product may leave out `parent`, and is then at the top level. An `update` that has a `parent`, even a null one, is refused too, and so is a `move` that has `fields`, a field that's named twice, or null in place of an empty list. Unknown members are ignored.
- A call is tried up to five times, for a minute each, after a lost reply or the status 429, 500, 502, 503 or 504. A `Retry-After` is obeyed, but one that asks for many minutes ends the run. So does a reply that gave no length and was cut off. Redirects aren't followed, and the message gives the status and points to SUPPLIER_URL.
- Progress is saved every 10 seconds, and when the supplier fails. After a kill, the pages since the last save are read again. A run with `--rebuild` or `--accept-older-snapshot` also saves right after its snapshot's first page.
- A run begins at most one snapshot. If that expires, the run fails and the next starts over, with or without `--rebuild`. If the rebuild is then refused, the folder still goes back to any position that `--rebuild` left.
- If catalog.json is missing, the next run writes it and its list of changes again. If the state is damaged, or is missing or older than catalog.json or any list of changes, the run refuses to go on. To start over, use a new folder, and have readers begin again from its catalog.
