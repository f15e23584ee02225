// Everything that has been received from the supplier since a snapshot began, and the rules for
// which of it can be published.
import bytes { Bytes }
import ./catalogs { Catalog, Record }
import ./entries { Entry, Place }
import ./records { Change, Key, Kind, VersionOrZero }

pub type Replica {
  // The snapshot includes the effect of every change up to this version.
  snapshot_version: VersionOrZero,
  pub readonly newest_version: VersionOrZero,
  // A deleted record keeps its entry, so that a late change can't bring it back.
  entries: Map<Key, Entry> = Map(),
}

pub Replica is Bytes

pub fn Replica.new(snapshot_version: VersionOrZero) -> Replica {
  Replica { snapshot_version, newest_version: snapshot_version }
}

// Every change up to this version has been superseded by the record's deletion, or by its absence
// from the snapshot. It's none if the record exists.
spec fn Replica.gone_as_of(self, key: Key) -> Int? {
  entry = @entries.get(key) else return @snapshot_version
  if entry.exists() { none } else { max(entry.deleted_at, @snapshot_version) }
}

pub fn Replica.apply_from_snapshot(edit self, change: Change) {
  claim every key: Key {
    key == change.key or identical(@entries.get(key), (old @entries).get(key))
  }

  @entries.get_or_insert(change.key, Entry.new()).apply(change.version, change.action)
  @newest_version = max(@newest_version, change.version)
}

pub fn Replica.apply_from_feed(edit self, change: Change) {
  // A record that's gone stays gone, unless this is a newer whole record for it.
  claim every key: Key {
    if (old self).gone_as_of(key) is some(version) {
      (@gone_as_of(key) is some(later) and later >= version)
        or (key == change.key and change.action is :put(_, _) and change.version > version)
    }
  }

  // A snapshot says nothing of what was deleted before it, so there's no entry to turn away a late
  // change to such a record. Only the snapshot's version can do that.
  if change.version > @snapshot_version { @apply_from_snapshot(change) }
}

// Makes each record's newest move take effect, of those that can. The rest go on waiting.
pub fn Replica.release_moves(edit self) {
  claim every key: Key { @gone_as_of(key) == (old self).gone_as_of(key) }

  for kind in Kind.all {
    // Of two moves that would make a loop, only the first is made. Sorting keeps that choice from
    // depending on how the changes were split into pages.
    var waiting = @held_back().filter(key => key.kind == kind)

    // Categories nest, so one move can clear the way for others.
    loop {
      var has_moved = false
      for key in waiting {
        place = @newest_possible_move(key) else continue
        @entries[key].take_move(place)
        has_moved = true
      }

      if not has_moved { break }
      waiting.retain(key => @entries[key].has_held_changes())
    }
  }
}

fn Replica.newest_possible_move(self, key: Key) -> Place? {
  entry = @entries[key]
  if not entry.exists() { return none }
  entry.held_moves.filter(place => @can_move(key, place)).max_by(place => place.version)
}

// A record can move into a parent that's in the catalog, and isn't inside the record itself. It
// also follows a parent that has since been deleted, since that one will never arrive.
fn Replica.can_move(self, key: Key, place: Place) -> Bool {
  if @was_parent_deleted(key, place) { return true }

  var ancestor = key.parent_key(place.parent else return true)
  for _ in 0..=@entries.size {
    if ancestor == key { return false }
    above = @current_place(ancestor) else return false
    ancestor = ancestor.parent_key(above.parent else return true)
  }

  panic("a category is inside itself")
}

// This stays true if the parent's id is used again, so a new product doesn't get old variants.
fn Replica.was_parent_deleted(self, key: Key, place: Place) -> Bool {
  parent = @entries.get(key.parent_key(place.parent else return false)) else return false
  parent.deleted_at > place.version
}

// Returns none if the record hasn't arrived, has no place yet, or was deleted by itself or with its
// parent.
fn Replica.current_place(self, key: Key) -> Place? {
  entry = try @entries.get(key)
  place = try entry.place
  if entry.exists() and not @was_parent_deleted(key, place) { place } else { none }
}

pub fn Replica.catalog(self) -> Catalog {
  claim every key, _ in result.records { @gone_as_of(key) is none }

  var candidates = Map<Key, Record>()
  for key, entry in @entries {
    place = @current_place(key) else continue
    candidates[key] = Record { parent: place.parent, fields: entry.fields_json() }
  }

  Catalog.of(candidates)
}

// The records that have a change waiting, in order of kind and id.
pub fn Replica.held_back(self) -> List<Key> {
  var keys = @entries.filter_map((key, entry) => if entry.has_held_changes() { key } else { none })
  keys.sort_by(key => (Int(key.kind), key.id[..]))
  keys
}
