// Lemmas about the order of a catalog, and of a list of changes.
part of catalogs

proof fn ancestors_come_first(catalog: Catalog, key: Key, ancestor: Key, levels: Int) {
  claim if catalog.is_inside(key, ancestor, levels) {
    catalog.records.position(key) is some(at)
      and catalog.records.position(ancestor) is some(above)
      and above < at
  }
}

spec fn is_among(key: Key, changes: [NetChange], count: Int) -> Bool {
  any at in 0..changes.size { at < count and changes[at].key == key }
}

proof fn applied_is_before_or_after(
  changes: [NetChange],
  count: Int,
  before: Catalog,
  after: Catalog,
  key: Key,
) {
  require 0 <= count <= changes.size
  require every change in changes { is_true_of(change, before, after) }
  claim applied(changes[..count], before, key)
    == if is_among(key, changes, count) { after.records.get(key) } else { before.records.get(key) }
  decreases count

  if count > 0 {
    applied_is_before_or_after(changes, count - 1, before, after, key)
  }
}

// Arrivals are in the order of `after`, and then removals in the opposite order of `before`.
spec fn rank(key: Key, before: Catalog, after: Catalog) -> Int {
  after.records.position(key)
    else (after.records.size + before.records.size - (before.records.position(key) else 0))
}

spec fn are_ranked(changes: [NetChange], before: Catalog, after: Catalog) -> Bool {
  every j in 0..changes.size {
    every i in 0..j {
      rank(changes[i].key, before, after) < rank(changes[j].key, before, after)
    }
  }
}

proof fn ranked_changes_are_safe(changes: [NetChange], before: Catalog, after: Catalog) {
  require are_net_changes(changes, before, after), are_ranked(changes, before, after)
  claim are_safe_in_order(changes, before, after)

  prove every key: Key { applied(changes, before, key) == after.records.get(key) } by {
    applied_is_before_or_after(changes, changes.size, before, after, key)
  }

  prove every count in 0..=changes.size {
    every key: Key {
      if applied(changes[..count], before, key)?.parent is some(id) {
        applied(changes[..count], before, key.parent_key(id)) is not none
      }
    }
  } by {
    parent_is_there(changes, count, before, after, key)
  }
}

proof fn parent_is_there(
  changes: [NetChange],
  count: Int,
  before: Catalog,
  after: Catalog,
  key: Key,
) {
  require 0 <= count <= changes.size
  require are_net_changes(changes, before, after), are_ranked(changes, before, after)
  claim if applied(changes[..count], before, key)?.parent is some(id) {
    applied(changes[..count], before, key.parent_key(id)) is not none
  }

  applied_is_before_or_after(changes, count, before, after, key)
  if applied(changes[..count], before, key)?.parent is some(id) {
    spec parent = key.parent_key(id)
    applied_is_before_or_after(changes, count, before, after, parent)
    if not is_among(key, changes, count) {
      prove if not after.records.has(parent) {
        rank(key, before, after) < rank(parent, before, after)
          and before.records.get(key) != after.records.get(key)
      }
    }
  }
}

proof fn only_removals_count(arrivals: [NetChange], removals: [NetChange]) {
  require every change in arrivals { change.outcome is not :removed }
  claim every kind: Kind {
    count_removals(arrivals + removals.reversed(), kind) == count_removals(removals, kind)
  }
}

spec fn removals_from(entries: [MapEntry<Key, Record>], after: Catalog) -> [NetChange] {
  entries.filter_map(entry => if after.records.has(entry.key) {
    none
  } else {
    NetChange { outcome: :removed, key: entry.key, record: entry.value }
  })
}

proof fn removals_are_counted(entries: [MapEntry<Key, Record>], after: Catalog) {
  claim every kind: Kind {
    count_removals(removals_from(entries, after), kind)
      == entries.count(entry => entry.key.kind == kind and not after.records.has(entry.key))
  }

  if entries.size > 0 { removals_are_counted(entries[..entries.size - 1], after) }
}

proof fn leads_on_up(catalog: Catalog, below: Key, key: Key, parent: Id) {
  require catalog.leads_up_to(below, key), catalog.records.get(key)?.parent == parent
  claim catalog.leads_up_to(below, key.parent_key(parent))
  decreases catalog.records.position(below) else 0

  if below != key and catalog.records.get(below)?.parent is some(id) {
    leads_on_up(catalog, below.parent_key(id), key, parent)
  }
}

spec fn Catalog.has_parents_in(self, keys: Set<Key>) -> Bool {
  every key, record in @records {
    if keys.has(key) and record.parent is some(id) { keys.has(key.parent_key(id)) }
  }
}

proof fn ancestors_are_in(catalog: Catalog, keys: Set<Key>, below: Key, key: Key) {
  require catalog.has_parents_in(keys), keys.has(below)
  claim if catalog.leads_up_to(below, key) { keys.has(key) }
  decreases catalog.records.position(below) else 0

  if catalog.records.get(below)?.parent is some(id) {
    ancestors_are_in(catalog, keys, below.parent_key(id), key)
  }
}
