// The terms that the claims about a replica are stated in. None of this runs.
part of replicas

// A record that hasn't been mentioned is like one whose entry is blank.
pub spec fn Replica.entry(self, key: Key) -> Entry {
  @entries.get(key) else Entry.missing_from_snapshot()
}

// Every change up to this version has been superseded by the record's deletion, or by its absence
// from the snapshot. It's none if the record exists.
pub spec fn Replica.gone_as_of(self, key: Key) -> Int? {
  entry = @entries.get(key) else return @snapshot_version
  if entry.exists() { none } else { max(entry.deleted_at, @snapshot_version) }
}

// Whether the record exists, and hasn't been deleted or found missing from a snapshot since it was
// last given a place.
pub spec fn Replica.stands(self, key: Key) -> Bool {
  @entry(key).exists() and (@entry(key).place is not none or @entry(key).is_original())
}

// Whether each record here came from the snapshot, and none has been deleted.
pub spec fn Replica.has_only_originals(self) -> Bool {
  every _, entry in @entries { entry.is_original() }
}

// ## Between editions

// Whether this fits the catalog that was last published from it, or that it's rebuilding. It's true
// from the first run on (see `Follower.is_sound`), and isn't tested when a state is read.
pub spec fn Replica.is_sound(self, published: Catalog) -> Bool {
  @agrees_with(published) and @has_no_loops(published) and @knows_its_newest_version()
}

// Between editions, no record has a place other than the one where it's published.
spec fn Replica.agrees_with(self, published: Catalog) -> Bool {
  every key, record in published.records {
    if @entry(key).place is some(place) { place.parent == record.parent }
  }
}

spec fn Replica.knows_its_newest_version(self) -> Bool {
  @snapshot_version <= @newest_version
    and every key: Key { @entry(key).deleted_at <= @newest_version }
}

// ## Taking in a page

// Whether this is `before` with each of the changes that's newer than `version` taken in, and
// nothing else. So each field is as the newest change to it left it.
pub spec fn Replica.has_merged(self, before: Replica, changes: [Change], version: Int) -> Bool {
  (every change in changes {
    change.version <= version
      or (@entry(change.key).has_taken_in(change.version, change.action)
        and change.version <= @newest_version)
  })
    and @snapshot_version == before.snapshot_version
    and @newest_version >= before.newest_version
    and (every key: Key {
      @entry(key).deleted_at <= max(@newest_version, before.entry(key).deleted_at)
    })
    and every key: Key { follows_from(key, @entry(key), before.entry(key), changes) }
}

// Whether all that's new in a record's entry was said by one of the changes to that record.
pub spec fn follows_from(key: Key, now: Entry, was: Entry, changes: [Change]) -> Bool {
  now.is_no_older_than(was)
    and (now.put_at == was.put_at or any change in changes {
      change.key == key and change.action is :put(_, _) and change.version == now.put_at
    })
    and (now.deleted_at == was.deleted_at or any change in changes {
      change.key == key and change.action is :delete and change.version == now.deleted_at
    })
    and (now.place == was.place or (now.place is none and now.deleted_at > was.deleted_at))
    and now.outlasts_category == was.outlasts_category
    and (now.is_original() or not was.is_original() or now.deleted_at > was.deleted_at)
    and (every name: Text {
      now.has_same_field(was, name) or any change in changes {
        change.key == key and now.has_field_from(change.version, change.action, name)
      }
    })
    and every held in now.held_moves {
      was.held_moves.has(held) or any change in changes {
        change.key == key and entries.is_move_to(held, change.version, change.action)
      }
    }
}

pub spec fn has_put_after(changes: [Change], key: Key, version: Int) -> Bool {
  any change in changes {
    change.key == key and change.action is :put(_, _) and change.version > version
  }
}

spec fn Replica.after_each(self, changes: [Change]) -> Replica? {
  last = changes.last() else return self
  earlier = @after_each(changes[..changes.size - 1]) else return none
  earlier.after(last)
}

fn Replica.after(self, change: Change) -> Replica? {
  var replica = copy self
  replica.apply_from_feed(change)
  replica
}

// It makes no difference where the feed is split into pages, which may change when a run is
// resumed.
pub proof fn pages_add_up(start: Replica, middle: Replica, first: [Change], rest: [Change]) {
  require identical(start.after_each(first), middle)
  claim identical(middle.after_each(rest), start.after_each(first + rest))

  if rest.size > 0 { pages_add_up(start, middle, first, rest[..rest.size - 1]) }
}

// ## Making moves

pub fn Replica.after_moves(self, published: Catalog) -> Replica {
  var replica = copy self
  replica.release_moves(published)
  replica
}

// Whether this is `before` with some of its held moves made, and nothing else changed.
pub spec fn Replica.has_only_moved(self, before: Replica) -> Bool {
  @snapshot_version == before.snapshot_version
    and @newest_version == before.newest_version
    and every key: Key {
      @entries.has(key) == before.entries.has(key) and @entry(key).has_only_moved(before.entry(key))
    }
}

pub spec fn Replica.has_made_every_move(self, published: Catalog) -> Bool {
  every key: Key { @is_stuck(key, published) }
}

// Whether a move has a reason to wait: its parent isn't in the catalog, is inside the record, or is
// only being kept since a deletion that's older than the move.
pub spec fn Replica.is_blocked(self, key: Key, place: Place, catalog: Catalog) -> Bool {
  id = place.parent else return false
  parent = key.parent_key(id)
  not catalog.records.has(parent)
    or parent == key
    or catalog.is_inside(parent, key, catalog.records.size)
    or (not @stands(parent) and place.version > max(@entry(parent).deleted_at, @snapshot_version))
}

pub spec fn Replica.holds_only_blocked_moves(self, catalog: Catalog) -> Bool {
  every key: Key {
    every held in @entry(key).held_moves {
      not @entry(key).exists() or @is_blocked(key, held, catalog)
    }
  }
}

// ## What a catalog holds

// Whether this is the full catalog that the replica calls for, after `published`.
pub spec fn Replica.is_shown_by(self, catalog: Catalog, published: Catalog) -> Bool {
  @revives_nothing(catalog.records, published)
    and @has_current_fields(catalog.records)
    and @has_current_places(catalog.records, published)
    and @has_no_leftover_variant(catalog.records)
    and @leaves_nothing_out(catalog)
    and @has_all_rooted(catalog, published)
    and every key, record in catalog.records {
      @parent_to_publish(key, published) == some(record.parent)
    }
}

// Of the records that are gone, only a published category can be here, and it's just as it was.
pub spec fn Replica.revives_nothing(self, records: Map<Key, Record>, published: Catalog) -> Bool {
  every key, record in records {
    @gone_as_of(key) is none or (key.kind is :category and published.records.get(key) == record)
  }
}

// Each record that exists has its entry's fields.
pub spec fn Replica.has_current_fields(self, records: Map<Key, Record>) -> Bool {
  every key, record in records {
    if @entries.get(key) is some(entry) and entry.exists() { record.fields == entry.fields_json() }
  }
}

// Each record is where its last move put it. One that's deleted, or has made no move since the
// snapshot, is where it was published.
pub spec fn Replica.has_current_places(
  self,
  records: Map<Key, Record>,
  published: Catalog,
) -> Bool {
  every key, record in records {
    if @entry(key).exists() and @entry(key).place is some(place) {
      record.parent == place.parent
    } else {
      published.records.get(key) is some(was) and was.parent == record.parent
    }
  }
}

// No variant is in a product that has been deleted since it was put there, or that the snapshot
// lacked, even if that product's id is in use again.
pub spec fn Replica.has_no_leftover_variant(self, records: Map<Key, Record>) -> Bool {
  every key, record in records {
    if key.kind is :variant and record.parent is some(id) {
      product = @entry(Key { kind: :product, id })
      if @entry(key).place is some(place) {
        place.version >= product.deleted_at
      } else {
        product.is_original()
      }
    }
  }
}

// Whether a record exists at this place, and hasn't gone with its parent. Only a variant does that,
// and what the first release removed along with a category (see first_release.stet).
pub spec fn Replica.is_live_at(self, key: Key, place: Place) -> Bool {
  entry = @entry(key)
  if not entry.exists() or entry.place != place { return false }
  id = place.parent else return true
  place.version >= @entry(key.parent_key(id)).deleted_at
    or (key.kind is not :variant and entry.outlasts_category)
}

// Each live record is here, unless its parent isn't.
pub spec fn Replica.leaves_nothing_out(self, catalog: Catalog) -> Bool {
  every key, entry in @entries {
    if entry.place is some(place)
        and @is_live_at(key, place)
        and catalog.has_room_for(key, place.parent) {
      catalog.records.has(key)
    }
  }
}

// Whether each category or product that has a way to the top level is in the catalog.
pub spec fn Replica.has_all_rooted(self, catalog: Catalog, published: Catalog) -> Bool {
  every key: Key {
    if key.kind is not :variant and @is_live(key, published) and @is_rooted(key, none, published) {
      catalog.records.has(key)
    }
  }
}

// The keys name each record that has a held move, or a field or a place from after its deletion.
// They also name each live record that the catalog lacks, and each deleted category that it has.
pub spec fn Replica.names_what_waits(self, keys: [Key], catalog: Catalog) -> Bool {
  every key: Key { keys.has(key) or not @must_be_named(key, catalog) }
}

spec fn Replica.must_be_named(self, key: Key, catalog: Catalog) -> Bool {
  entry = @entry(key)
  if not entry.held_moves.is_empty() { return true }
  if catalog.records.has(key) { return key.kind is :category and not entry.exists() }
  if not entry.exists() {
    return entry.place is not none or any name: Text { entry.value(name) is not none }
  }

  entry.outlasts_category and entry.place is some(place) and @is_live_at(key, place)
}
