# Notes

## Open questions
- **What is the supplier's real API?** SPEC.md names none, so this project defines one, in README.md. Only src/supplier.stet knows its paths and its JSON. The rest relies on one thing that a real supplier may not offer: versions that are numbered across the whole catalog.
- **Can a deleted id be used again?** Assumed yes, by a whole record that's newer than the deletion. Nothing of the deleted record comes back with it.
- **What happens to the contents of something that's deleted?** They leave the catalog with it. The supplier is assumed to empty a category before deleting it, with a change for each thing in it. A product's variants need no changes of their own.

## Rules that must always hold
1. An older change never overwrites a newer value.
2. An older change never brings back a deleted record, not even after a rebuild.
3. The published catalog never holds a variant without its product, or anything without the category that it names.
4. A change that arrives before the record it refers to isn't lost. It takes effect when that record arrives.
5. Stopping and resuming gives exactly the same records as an uninterrupted run.
6. A list of changes turns the previous catalog into the new one, and lists nothing that stayed the same. Once it's published, it never changes.
