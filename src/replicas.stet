// Everything that has been received from the supplier since a snapshot began, and the rules for
// which of it can be published. In those, `published` is the full catalog of the previous edition.
// Nothing here depends on which categories are chosen.
part first_release, replica_rules, proofs/replicas, proofs/moves, proofs/loops

import bytes { Bytes }
import ./catalogs { Catalog, Record }
import ./entries { Entry, Place }
import ./records { Change, Id, Key, Kind, VersionOrZero }

pub type Replica {
  // The snapshot includes the effect of every change up to this version.
  pub readonly snapshot_version: VersionOrZero,
  pub readonly newest_version: VersionOrZero,
  // A deleted record keeps its entry, so that a late change can't bring it back.
  entries: Map<Key, Entry> = Map(),
}

pub Replica is Bytes

pub fn Replica.new(snapshot_version: VersionOrZero) -> Replica {
  Replica { snapshot_version, newest_version: snapshot_version }
}

// ## Taking in changes

pub fn Replica.apply_snapshot_page(edit self, records: [Change]) {
  proved require every record in records { record.action is :put(_, _) }
  claim @has_merged(old self, records, 0)
  claim if (old self).has_only_originals() { @has_only_originals() }

  for at, record in records {
    spec before = self
    @merge(record)
    proof merges_add_up(old self, before, self, records[..at], record, 0)
  }
}

pub fn Replica.apply_feed_page(edit self, changes: [Change]) {
  claim @has_merged(old self, changes, old @snapshot_version)
  claim every key: Key {
    if (old self).gone_as_of(key) is some(version) {
      (@gone_as_of(key) is some(later) and later >= version) or has_put_after(changes, key, version)
    }
  }

  claim identical((old self).after_each(changes), self)

  for at, change in changes {
    invariant identical((old self).after_each(changes[..at]), self)

    spec before = self
    @apply_from_feed(change)
    proof merges_add_up(old self, before, self, changes[..at], change, @snapshot_version)
    prove changes[..at] + [change] == changes[..at + 1]
  }
}

pub fn Replica.apply_from_feed(edit self, change: Change) {
  // A record that's gone stays gone, unless this is a newer whole record for it.
  claim every key: Key {
    if (old self).gone_as_of(key) is some(version) {
      (@gone_as_of(key) is some(later) and later >= version)
        or (key == change.key and change.action is :put(_, _) and change.version > version)
    }
  }

  // A record that the snapshot lacked, or that has been deleted, is never taken for the original.
  claim every key: Key {
    if @entry(key).is_original() {
      (old @entries).has(key)
        and (old self).entry(key).is_original()
        and @entry(key).deleted_at == 0
    }
  }

  claim @has_merged(old self, [change], old @snapshot_version)

  // A snapshot says nothing of what was deleted before it, so there's no entry to turn away a late
  // change to such a record. Only the snapshot's version can do that.
  if change.version <= @snapshot_version { return }

  if not @entries.has(change.key) { @entries[change.key] = Entry.missing_from_snapshot() }
  @merge(change)
}

// Merges a change into its record's entry, whether it came from the snapshot or the feed.
fn Replica.merge(edit self, change: Change) {
  claim every key: Key {
    key == change.key or identical(@entries.get(key), (old @entries).get(key))
  }

  claim @has_merged(old self, [change], 0)
  claim if (old self).has_only_originals() and change.action is :put(_, _) { @has_only_originals() }

  @entries.get_or_insert(change.key, Entry.new()).apply(change.version, change.action)
  @newest_version = max(@newest_version, change.version)
}

// ## Making moves

// Makes each record's newest move take effect, of those that can. The rest go on waiting.
pub fn Replica.release_moves(edit self, published: Catalog) {
  claim every key: Key { @gone_as_of(key) == (old self).gone_as_of(key) }
  claim @has_only_moved(old self)
  claim @has_made_every_move(published)
  claim @cuts_nothing_off(old self, published)
  claim if (old self).has_no_loops(published) { @has_no_loops(published) }
  claim before found_a_loop() { not (old self).has_no_loops(published) }

  @release_moves_of(:category, published)
  @release_moves_of(:product, published)
  spec after_products = self
  @release_moves_of(:variant, published)
  proof stays_settled(after_products, self, :category, published)
  proof stays_settled(after_products, self, :product, published)
}

fn Replica.release_moves_of(edit self, kind: Kind, published: Catalog) {
  claim @has_only_moved(old self) and @cuts_nothing_off(old self, published)
  claim every key: Key {
    key.kind == kind or identical(@entries.get(key), (old @entries).get(key))
  }

  claim @is_settled(kind, published)
  claim if (old self).has_no_loops(published) { @has_no_loops(published) }
  claim before found_a_loop() { not (old self).has_no_loops(published) }

  // Of two moves that would make a loop, only the first is made. Sorting keeps that choice from
  // depending on how the changes were split into pages.
  var waiting = in_order(@with_held_changes(kind))

  // Categories nest, so one move can clear the way for others.
  loop {
    invariant @has_only_moved(old self) and @cuts_nothing_off(old self, published)

    invariant if (old self).has_no_loops(published) { @has_no_loops(published) }
    invariant every key in waiting { key.kind == kind and @entries.has(key) }
    invariant every key, entry in @entries {
      key.kind != kind or entry.held_moves.is_empty() or waiting.has(key)
    }

    var has_moved = false
    for at, key in waiting {
      invariant @has_only_moved(old self) and @cuts_nothing_off(old self, published)
      invariant every each: Key {
        each.kind == kind or identical(@entries.get(each), (old @entries).get(each))
      }

      invariant every each, entry in @entries {
        each.kind != kind or entry.held_moves.is_empty() or waiting.has(each)
      }

      invariant if (old self).has_no_loops(published) { @has_no_loops(published) }
      invariant has_moved or every each in waiting[..at] { @is_stuck(each, published) }

      place = @newest_possible_move(key, published) else continue
      spec before = self
      @make_move(key, place, proof_only(published))
      proof moves_add_up(old self, before, self)
      has_moved = true
    }

    if not has_moved { break }
    waiting.retain(key => @entries[key].has_held_changes())
  }
}

fn Replica.make_move(edit self, key: Key, place: Place, published: ProofOnly<Catalog>) {
  proved require @entry(key).exists() and @entry(key).held_moves.has(place)
  proved require @may_move(key, place, published)
  claim every other: Key {
    other == key or identical(@entries.get(other), (old @entries).get(other))
  }

  claim @has_only_moved(old self) and @cuts_nothing_off(old self, published)
  claim if (old self).has_no_loops(published) { @has_no_loops(published) }

  @entries[key].take_move(place)
  proof a_move_cuts_nothing_off(old self, self, key, place, published)
  proof a_move_makes_no_loop(old self, self, key, published)
}

fn Replica.newest_possible_move(self, key: Key, published: Catalog) -> Place? {
  claim if result is some(place) {
    @entry(key).exists() and @entry(key).held_moves.has(place) and @may_move(key, place, published)
  } else {
    @is_stuck(key, published)
  }

  claim before found_a_loop() { not @has_no_loops(published) }

  entry = @entries[key]
  if not entry.exists() { return none }
  entry.held_moves.filter(place => @can_move(key, place, published)).max_by(place => place.version)
}

// A record can move into a parent that's in the catalog, and isn't inside the record itself. A
// variant also follows a product that has since been deleted, since that one will never arrive.
fn Replica.can_move(self, key: Key, place: Place, published: Catalog) -> Bool {
  claim result == @may_move(key, place, published)
  claim before found_a_loop() { not @has_no_loops(published) }

  if key.kind is :variant and @was_parent_deleted(key, place) { return true }

  // A move that's newer than its parent's deletion is meant for the next record with that id.
  parent = key.parent_key(place.parent else return true)
  deleted_as_of = max(@entries.get(parent)?.deleted_at else 0, @snapshot_version)
  if place.version > deleted_as_of and not @is_live(parent, published) { return false }
  @leads_to_top(parent, key, published)
}

// Whether going up from `start` reaches the top level, without passing `avoiding`.
fn Replica.leads_to_top(self, start: Key, avoiding: Key, published: Catalog) -> Bool {
  proved require start.kind is not :variant
  claim result == @is_rooted(start, avoiding, published)
  claim before found_a_loop() { not @has_no_loops(published) }

  var ancestor = start
  spec var passed: List<Key> = []
  for step in 0..@entries.size + published.records.size + 1 {
    // Without a loop, each step passes another known record, so the steps can't run out.
    invariant if @has_no_loops(published) { @is_way_up(passed, ancestor, published) }
    invariant passed.size == step

    proof rooted_by_parent(self, ancestor, avoiding, published)
    if ancestor == avoiding { return false }
    above = @parent_to_publish(ancestor, published) else return false
    id = above else return true
    proof way_up_goes_on(self, passed, ancestor, id, published)
    spec passed = passed + [ancestor]
    ancestor = ancestor.parent_key(id)
  }

  proof way_up_is_short(self, passed, ancestor, published)
  found_a_loop()
}

// Only a state that this program didn't save could lead here.
pub fn found_a_loop() -> never { panic("a category is inside itself") }

// ## Where each record is

// This stays true if the parent's id is used again, so a new product doesn't get old variants.
fn Replica.was_parent_deleted(self, key: Key, place: Place) -> Bool {
  @parent_deleted_at(key, place) > place.version
}

fn Replica.parent_deleted_at(self, key: Key, place: Place) -> VersionOrZero {
  @entries.get(key.parent_key(place.parent else return 0))?.deleted_at else 0
}

// Where the record is if it's in the next catalog, with `some(none)` for the top level. A category
// that isn't live stays where it was published, for as long as anything is in it. For any other
// record that isn't live, this is none.
fn Replica.parent_to_publish(self, key: Key, published: Catalog) -> Id?? {
  if @entries.get(key) is some(entry) and @parent_if_live(key, entry, published) is some(parent) {
    return some(parent)
  }

  if key.kind is :category { some((try published.records.get(key)).parent) } else { none }
}

// A record is live if it has arrived, has somewhere to be, and wasn't deleted by itself or with its
// parent.
fn Replica.is_live(self, key: Key, published: Catalog) -> Bool {
  @entries.get(key) is some(entry) and @parent_if_live(key, entry, published) is not none
}

// This takes the record's entry, so that a loop over the entries doesn't look each one up again.
fn Replica.parent_if_live(self, key: Key, entry: Entry, published: Catalog) -> Id?? {
  if not entry.exists() { return none }
  if entry.place is some(place) {
    if @has_gone_with_parent(key, entry, place, published) { return none }
    return some(place.parent)
  }

  // A rebuild begins with no places, so until its first move is made, a record stays where it was
  // published. It doesn't if its id, or its product's, has been used again.
  record = try published.records.get(key)
  if not entry.is_original() { return none }
  if key.kind is :variant and not @is_original(key.parent_key(try record.parent)) { return none }
  some(record.parent)
}

// A variant goes with its product, but what's in a deleted category stays there.
fn Replica.has_gone_with_parent(
  self,
  key: Key,
  entry: Entry,
  place: Place,
  published: Catalog,
) -> Bool {
  @was_parent_deleted(key, place)
    and (key.kind is :variant or was_left_out_by_first_release(key, entry, published))
}

fn Replica.is_original(self, key: Key) -> Bool {
  @entries.get(key) is some(entry) and entry.is_original()
}

// ## The next catalog, and what it holds back

pub fn Replica.catalog(self, published: Catalog) -> Catalog {
  claim @is_shown_by(result, published)
  claim if @has_made_every_move(published) { @holds_only_blocked_moves(result) }

  candidates = @candidates(published)
  catalog = Catalog.of(candidates)
  prove every key: Key {
    every levels: Levels {
      if key.kind is not :variant
          and candidates.has(key)
          and @is_rooted_within(key, none, published, levels.count) {
        catalog.records.has(key)
      }
    }
  } by {
    rooted_is_listed(self, candidates, catalog, key, published, levels.count)
  }

  proof stuck_moves_are_blocked(self, catalog, published)
  catalog
}

fn Replica.candidates(self, published: Catalog) -> Map<Key, Record> {
  claim every key, record in result { @is_candidate(key, record, published) }
  claim every key: Key {
    if @is_live(key, published) { result.has(key) }
  }

  claim every key, record in result {
    if key.kind is not :variant and record.parent is some(id) {
      @has_category(result, id, published)
    }
  }

  var candidates = Map<Key, Record>(), occupied = Set<Id>()
  for key, entry in @entries {
    invariant every each, record in candidates { @is_candidate(each, record, published) }
    invariant every each: Key {
      if @is_live(each, published) { _rest.has(each) or candidates.has(each) }
    }

    invariant every each, record in candidates {
      if each.kind is not :variant and record.parent is some(id) { occupied.has(id) }
    }

    parent = @parent_if_live(key, entry, published) else continue
    candidates[key] = Record { parent, fields: entry.fields_json() }
    if key.kind is not :variant and parent is some(id) { occupied.add(id) }
  }

  for id in occupied {
    invariant every each, record in candidates { @is_candidate(each, record, published) }
    invariant every each: Key {
      if @is_live(each, published) { candidates.has(each) }
    }

    invariant every each, record in candidates {
      if each.kind is not :variant and record.parent is some(above) {
        _rest.has(above) or @has_category(candidates, above, published)
      }
    }

    @keep_category(id, published, edit candidates)
  }

  candidates
}

// Makes a category that has something in it a candidate, and those above it too, if they're deleted
// but still published. If one has been created again, its new fields don't wait for its new parent.
fn Replica.keep_category(self, id: Id, published: Catalog, edit candidates: Map<Key, Record>) {
  proved require every key, record in candidates { @is_candidate(key, record, published) }
  proved require every key: Key {
    if @is_live(key, published) { candidates.has(key) }
  }

  claim every key, record in candidates { @is_candidate(key, record, published) }
  claim every key, record in old candidates { candidates.get(key) == record }
  claim @has_category(candidates, id, published)
  claim every key, record in candidates {
    if not (old candidates).has(key) and record.parent is some(above) {
      @has_category(candidates, above, published)
    }
  }

  var key = Key { kind: :category, id }
  while not candidates.has(key) and published.records.get(key) is some(record) {
    invariant every each, kept in candidates { @is_candidate(each, kept, published) }
    invariant every each, kept in old candidates { candidates.get(each) == kept }
    invariant key.id == id or @has_category(candidates, id, published)
    invariant every each, kept in candidates {
      if not (old candidates).has(each) and kept.parent is some(above) {
        above == key.id or @has_category(candidates, above, published)
      }
    }

    candidates[key] = if @entries.get(key) is some(entry) and entry.exists() {
      Record { parent: record.parent, fields: entry.fields_json() }
    } else {
      record
    }

    key = key.parent_key(record.parent else return)
  }
}

// The records that have a change waiting, which includes each deleted category that the new catalog
// still has.
pub fn Replica.held_back(self, catalog: Catalog) -> List<Key> {
  claim @names_what_waits(result, catalog)

  kept = catalog.records.filter_map((key, _) => {
    if key.kind is :category and not @is_live(key, catalog) { key } else { none }
  })

  waiting = @entries.filter_map((key, entry) => {
    if entry.has_held_changes() or @is_stranded(key, entry, catalog) { key } else { none }
  })

  in_order(waiting + kept)
}

// A deletion that comes late can take a record out of the catalog after a newer change to it was
// made. That change is then waiting again, for the record or its parent to return.
fn Replica.is_stranded(self, key: Key, entry: Entry, catalog: Catalog) -> Bool {
  place = entry.place else return false
  if catalog.records.has(key) { return false }
  if not entry.exists() { return true }
  if @has_gone_with_parent(key, entry, place, catalog) {
    return entry.was_edited_after(@parent_deleted_at(key, place))
  }

  not was_left_out_by_first_release(key, entry, catalog)
}

fn Replica.with_held_changes(self, kind: Kind) -> List<Key> {
  @entries.filter_map((key, entry) => if key.kind == kind and entry.has_held_changes() {
    key
  } else {
    none
  })
}

// Each key once, in order of kind and id.
fn in_order(take keys: List<Key>) -> List<Key> {
  claim every key: Key { result.has(key) == (old keys).has(key) }

  keys.sort_by(key => (Int(key.kind), key.id[..]))
  keys.dedup()
  keys
}
