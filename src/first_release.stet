// What's needed to go on from a state that the first release saved. That's the release whose layout
// is the first in saved/, before `Entry.outlasts_category` was added by the second.
//
// The first release treated a category like a product: its deletion took everything below it out of
// the catalog. Those records kept their entries, and their places in the deleted category. It also
// let a record move into a deleted category without checking for a loop.
//
// Today, what's in a deleted category stays there. If that rule applied to those old places, the
// records would come back unasked once the category's id was used again, and a loop among them
// would end every run. So each move now sets `outlasts_category`, and a place without it is one
// that the first release gave. For a record that has such a place:
// - If it's in the catalog, it's treated like any other.
// - If it isn't, it stays out if its category was deleted, until its own change arrives. It isn't
//   named in `held_back` just for being out, since nothing is waiting.
//
// A record's next move ends this for it, and a rebuild that's published ends it for all of them.
// scenes/earlier_releases.tests tries states that the first release really saved.
part of replicas

// This is only asked of a record that has a place.
fn was_left_out_by_first_release(key: Key, entry: Entry, catalog: Catalog) -> Bool {
  not entry.outlasts_category and not catalog.records.has(key)
}

// Whether any record has ever made a move, for a state that doesn't say if it's being rebuilt. A
// deletion clears a place, but not `outlasts_category`. The first release's moves show only by
// their places.
pub fn Replica.has_placed_anything(self) -> Bool {
  @entries.any((_, entry) => entry.place is not none or entry.outlasts_category)
}
