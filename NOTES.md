# Notes

## Rules that must always hold
The *full catalog* is what would be published with no choice of categories. Wherever these notes or README.md say when a record stays, leaves or returns, they speak of it.

1. An older change never overwrites a newer value or brings back a deleted record, not even after a rebuild, and no rebuild begins from a snapshot that's older than the catalog. A deleted product is never kept, and a deleted category that has left returns only by a newer whole record. There are two exceptions. A variant that went with its product may come back by a move to another product. And with `--accept-older-snapshot`, an older snapshot makes an edition like any rebuild's, whatever that undoes. The versions that were seen before it stop counting once that edition is made, and not before.
2. Whatever the choice, the published catalog never holds a variant without its product, anything without the category that it names, or a category inside itself.
3. A change that arrives before the record it refers to isn't lost, and takes effect when that record arrives. Once every change has arrived, the full catalog is exactly the supplier's. After a rebuild from a whole snapshot, that's so whatever earlier snapshots lacked.
4. A product leaves the full catalog only when its own deletion has arrived, or a rebuild's snapshot lacks it.
5. A list of changes turns the previous published catalog into the new one, and lists nothing that stayed the same. Once it's published, it never changes. The editions go on in number through any rebuild, so none makes readers start over.
6. Stopping anywhere, and running again with the same options, gives exactly the same records as an uninterrupted run. Once a run with `--rebuild` has asked for anything after the snapshot's first page, the rebuild has begun, however that run is stopped, and goes on without that option.
7. Every edition is exactly the chosen part of the full catalog, whatever was chosen before, and no choice affects the full catalog. A choice takes effect only with its run's edition. A run that makes none leaves the old choice in force, and one that names an unknown category is like one that was stopped after the feed's last page.
8. Without `--accept-removals`, no rebuild removes more than half of the products or of the variants, either from the full catalog or from the published one, however many runs it's spread over. No other edition is limited.
9. A refused rebuild leaves no trace. The next edition is just what it would have been if that snapshot had never been read. So if `--rebuild` left a position in the feed while no rebuild was under way, the folder goes back to it, with every change that it had read or held. But a refused `--rebuild` doesn't bring back a rebuild that it replaced, whether partly or wholly read.
10. A run never writes over an edition or a state that it didn't itself read or write. If its folder has been replaced, or an earlier state has been restored into it, it changes nothing there, not even its progress, and exits with 3. README.md gives the limits.

## Other rules
### Late changes
- A move is held if its new parent isn't in the catalog, or if it would put a category inside itself. A new record stays out of the catalog meanwhile. The fields of a `put` don't wait for its parent if the record is already in the catalog.
- A deleted category that the previous edition had still takes a move or a new record that's older than its deletion. A newer one waits for the id to be used again.
- If a deleted category's id is used again, what was in it stays there until its own change arrives. If its new parent is late, the category gets its new fields, and stays under its old parent for as long as anything is in it. If it's empty, it's removed until that parent arrives.
- A product or a variant whose id is used again, after its deletion or a snapshot that lacked it, counts as new, so it's removed if its new parent is late.
- A deletion that comes late can take a record out of the catalog after a newer move or update was made. The record is then named in `held_back` until it returns. So is a variant that went with its product and has a newer update.
- Of changes to one record that have the same version, a deletion wins. Between the others, which shouldn't differ, no winner is promised.

### What's published
- A field whose value is null isn't published. Numbers keep their digits, so 19.9 after 19.90 counts as an update. Spacing and the order of an object's members don't count.
- Products and variants are sorted by id, and categories come after their parents.
- A run that finds no changes still publishes an edition, with an empty list.

### Choices
- A run exits with 2 if it names one id in both `--only` and `--except`, or gives either with `--everything`.
- A new id is one that the remembered choice doesn't name, and it's checked once the run has caught up. A deleted category that's still kept in the full catalog can be chosen, and one that's still held back from it can't.
- A missing category is warned of on standard error, by each run that publishes with a choice that names it. It counts again if its id returns.
- `held_back` leaves out the records that the full catalog has and the edition doesn't.
- `--categories` doesn't wait for a run or keep one out. Like a run, it exits with 3 if the state is damaged, or is older than what's published.

### Rebuilds
- The limit allows exactly half. It counts every removal, whether the snapshot or the feed after it caused it. Categories aren't counted, and added records offset nothing.
- The full catalog's limit is checked first, then the choice's ids, and then the published catalog's limit. A refusal gives the counts for the catalog that broke its limit.
- `--accept-removals` counts only in the run that ends the rebuild, and `--accept-older-snapshot` only in the run that begins the snapshot. Neither does the other's job, or begins a rebuild.
- The catalog's version is the newest that the last edition had seen, in its snapshot or the feed since. The refusal of an older snapshot gives both versions.
- A refusal that suggests an option also says to keep the run's other options.
- In a new folder, `--rebuild` is just a first run.
- A run begins at most one snapshot. If that expires, the run fails, and the next takes another, with or without `--rebuild`.

### The supplier's replies
- A page is refused whole if it has an unknown kind or operation, a missing member, more than 256 MiB, or a value that's nested over 100 levels or so. An `update` that has a `parent`, even a null one, is refused too, and so is a `move` that has `fields`, a field that's named twice, or null in place of an empty list. Unknown members are ignored.
- A call is tried up to five times, for a minute each, after a lost reply or the status 429, 500, 502, 503 or 504. A `Retry-After` is obeyed, but one that asks for many minutes ends the run. So does a reply that gave no length and was cut off. Redirects aren't followed, and the message gives the status and points to SUPPLIER_URL.

### The folder
- Progress is saved every 10 seconds, and when the supplier fails. After a kill, the pages since the last save are read again. A run with `--rebuild` or `--accept-older-snapshot` also saves right after its snapshot's first page.
- If a run is stopped while it writes its edition, the next run finishes that edition, whatever its own options are. That edition's choice is then the remembered one, and `--categories` already describes it.
- If catalog.json is missing, the next run writes it and its list of changes again. If the state is damaged, or is missing or older than catalog.json or any list of changes, the run refuses to go on. To start over, use a new folder, and have readers begin again from its catalog.
- Deleting catalog.json or lists doesn't stop a run that's under way, and nor does putting the same bytes back into the same folder.

### Folders from earlier releases
- Earlier releases can't read a state that this one has saved. The oldest saved theirs with no checksum, so damage to one may go unnoticed. They get one when they're next saved.
- What the first release removed along with a category stays out of the catalog until its own change arrives, and isn't named in `held_back` for that. src/first_release.stet says why.
- A state from before rebuilds were limited doesn't say whether one is under way. That's assumed if no move or whole record has taken effect since the snapshot, and the snapshot is as new as the edition. In the rare case that its last edition came from a rebuild in which every move was held, the next edition is limited as well.
