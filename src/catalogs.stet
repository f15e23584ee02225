// A consistent catalog, as it's published, and the net changes between two of them.
part proofs/catalogs

import bytes { Bytes }
import ./records { Id, Key, Kind }

// `fields` is a JSON object, written so that the same fields always give the same text.
pub data Record { parent: Id?, fields: Text }

// The records are in order of their kinds, and each comes after its parent.
pub type Catalog { pub readonly records: Map<Key, Record> = Map() }
  claim every key, record in @records { key.kind is not :variant or record.parent is not none }
  // Each record comes after its parent.
  claim every at in 0..@records.size {
    if @records.value_at(at).parent is some(id) {
      @records.position(@records.key_at(at).parent_key(id)) is some(above) and above < at
    }
  }

pub Catalog is Bytes

pub fn Catalog.new() -> Catalog { Catalog {} }

// These follow from the type's claims. They aren't among them, since each of those is tested on
// every record when a state is read.
pub proof fn every_parent_is_there(catalog: Catalog) {
  // Every variant has its product.
  claim every key, record in catalog.records {
    if key.kind is :variant {
      record.parent is some(id) and catalog.records.has(Key { kind: :product, id })
    }
  }

  // Every category that a product or another category is in is there.
  claim every key, record in catalog.records {
    if key.kind is not :variant and record.parent is some(id) {
      catalog.records.has(Key { kind: :category, id })
    }
  }
}

// Whether going up from `key` leads to `ancestor` within so many levels.
pub spec fn Catalog.is_inside(self, key: Key, ancestor: Key, levels: Int) -> Bool {
  decreases levels

  if levels <= 0 { return false }
  id = @records.get(key)?.parent else return false
  parent = key.parent_key(id)
  parent == ancestor or @is_inside(parent, ancestor, levels - 1)
}

pub proof fn nothing_is_inside_itself(catalog: Catalog, key: Key, levels: Int) {
  claim not catalog.is_inside(key, key, levels)

  ancestors_come_first(catalog, key, key, levels)
}

// Makes a catalog of the candidates whose parents, all the way up, are candidates too. Its order
// doesn't depend on theirs.
pub fn Catalog.of(candidates: Map<Key, Record>) -> Catalog {
  claim every key, record in result.records { candidates.get(key) == record }
  claim every key, record in candidates {
    if result.has_room_for(key, record.parent) { result.records.get(key) == record }
  }

  var catalog = Catalog.new()
  catalog.add_all(:category, candidates)
  catalog.add_all(:product, candidates)
  catalog.add_all(:variant, candidates)
  catalog
}

// Adds each candidate of one kind that there's room for.
fn Catalog.add_all(edit self, kind: Kind, candidates: Map<Key, Record>) {
  proved require every key, record in @records { candidates.get(key) == record }
  claim every key, record in @records { candidates.get(key) == record }
  claim every key: Key {
    key.kind == kind or @records.get(key) == (old @records).get(key)
  }

  claim every key, record in candidates {
    if key.kind == kind and @has_room_for(key, record.parent) { @records.has(key) }
  }

  var waiting = candidates.keys().filter(key => key.kind == kind).sorted_by(key => key.id[..])

  // Categories nest, so one that's added can make room for others.
  loop {
    // The prover can find this one and its twin below, but it takes a long search.
    invariant every key, record in @records { candidates.get(key) == record }
    invariant every key in waiting { key.kind == kind }

    // No candidate is forgotten.
    invariant every key, _ in candidates {
      key.kind != kind or @records.has(key) or waiting.has(key)
    }

    var still_waiting = List<Key>()
    for at, key in waiting {
      // Only candidates are added.
      invariant every each, record in @records { candidates.get(each) == record }
      invariant still_waiting.size <= at
      invariant every each, _ in candidates {
        each.kind != kind
          or @records.has(each)
          or still_waiting.has(each)
          or waiting[at..].has(each)
      }

      invariant if still_waiting.size == at {
        every each in still_waiting {
          candidates.get(each) is some(record) and not @has_room_for(each, record.parent)
        }
      }

      if not @add(key, candidates[key]) { still_waiting.push(key) }
    }

    if still_waiting.size == waiting.size { break }
    waiting = still_waiting
  }
}

// Whether going up from `key`, beginning with itself, leads to `ancestor`.
pub spec fn Catalog.leads_up_to(self, key: Key, ancestor: Key) -> Bool {
  decreases @records.position(key) else 0

  if key == ancestor { return true }
  id = @records.get(key)?.parent else return false
  @leads_up_to(key.parent_key(id), ancestor)
}

// Just the wanted records and those above them, unaltered and in the same order.
pub fn Catalog.part_with(self, take wanted: Set<Key>) -> Catalog {
  claim every key, record in result.records { @records.get(key) == record }
  claim every key, _ in @records {
    result.records.has(key) == any below in old wanted { @leads_up_to(below, key) }
  }

  for at in reverse 0..@records.size {
    invariant every each in old wanted { wanted.has(each) }
    invariant every each in wanted {
      any below in old wanted { @leads_up_to(below, each) }
    }

    invariant every done in at..@records.size {
      if wanted.has(@records.key_at(done)) and @records.value_at(done).parent is some(id) {
        wanted.has(@records.key_at(done).parent_key(id))
      }
    }

    key = @records.key_at(at)
    if wanted.has(key) and @records.value_at(at).parent is some(id) {
      prove every below: Key {
        if @leads_up_to(below, key) { @leads_up_to(below, key.parent_key(id)) }
      } by {
        leads_on_up(self, below, key, id)
      }

      wanted.add(key.parent_key(id))
    }
  }

  prove @has_parents_in(wanted)
  var kept = Catalog.new()
  for at in 0..@records.size {
    invariant every each, record in kept.records {
      @records.get(each) == record and wanted.has(each)
    }

    invariant every done in 0..at {
      if wanted.has(@records.key_at(done)) { kept.records.has(@records.key_at(done)) }
    }

    key = @records.key_at(at)
    if wanted.has(key) { _ = kept.add(key, @records.value_at(at)) }
  }

  prove every below in old wanted {
    every key: Key {
      if @leads_up_to(below, key) { wanted.has(key) }
    }
  } by {
    ancestors_are_in(self, wanted, below, key)
  }

  kept
}

// Whether the record's parent is here, or it needs none.
pub spec fn Catalog.has_room_for(self, key: Key, parent: Id?) -> Bool {
  if parent is some(id) { @records.has(key.parent_key(id)) } else { key.kind is not :variant }
}

// Returns false, and adds nothing, if the record's parent isn't here.
fn Catalog.add(edit self, key: Key, record: Record) -> Bool {
  proved require @records.get(key) is none or @records.get(key) == record
  claim result == (old self).has_room_for(key, record.parent)
  claim every other: Key {
    @records.get(other) == if result and other == key { record } else { (old @records).get(other) }
  }

  has_place = if record.parent is some(id) {
    @records.has(key.parent_key(id))
  } else {
    key.kind is not :variant
  }

  if has_place { @records[key] = record }
  has_place
}

// How many products are at any depth below each category. One that has none may be left out.
pub fn Catalog.product_counts(self) -> Map<Id, Int> {
  // Children come after their parents, so each count is complete before it's passed up.
  var counts = Map<Id, Int>()
  for at in reverse 0..@records.size {
    key = @records.key_at(at)
    parent = @records.value_at(at).parent else continue
    count = match key.kind {
      :category => counts.get(key.id) else 0
      :product => 1
      :variant => continue
    }

    counts.get_or_insert(parent, 0) += count
  }

  counts
}

// Of one kind of record, how many a later catalog lacks, and how many there were.
pub data Loss { removed: Size, out_of: Size }

pub fn Catalog.loss_of(self, kind: Kind, after: Catalog) -> Loss {
  claim result.removed == @count_lost(kind, after) and result.out_of == @count_of(kind)

  Loss {
    removed: @records.count((key, _) => key.kind == kind and not after.records.has(key)),
    out_of: @records.count((key, _) => key.kind == kind),
  }
}

pub fn Loss.is_over_half(self) -> Bool { @removed * 2 > @out_of }

pub type Outcome = added | updated | removed

// `record` is the new one, or for a removal, the one that was removed.
pub data NetChange { outcome: Outcome, key: Key, record: Record }

spec fn is_true_of(change: NetChange, before: Catalog, after: Catalog) -> Bool {
  was = before.records.get(change.key)
  now = after.records.get(change.key)
  match change.outcome {
    :added => was is none and now == change.record
    :updated => was is not none and was != now and now == change.record
    :removed => was == change.record and now is none
  }
}

// Each change is a real difference between the two catalogs, and no difference is left out.
pub spec fn are_net_changes(changes: [NetChange], before: Catalog, after: Catalog) -> Bool {
  changes.all(change => is_true_of(change, before, after)) and every key: Key {
    before.records.get(key) == after.records.get(key) or changes.any(change => change.key == key)
  }
}

pub spec fn Catalog.count_of(self, kind: Kind) -> Int {
  @records.count((key, _) => key.kind == kind)
}

// How many records of this kind are here, and not in `after`.
pub spec fn Catalog.count_lost(self, kind: Kind, after: Catalog) -> Int {
  @records.count((key, _) => key.kind == kind and not after.records.has(key))
}

pub spec fn count_removals(changes: [NetChange], kind: Kind) -> Int {
  changes.count(change => change.outcome is :removed and change.key.kind == kind)
}

// The list has as many removals of each kind as there are records lost.
pub spec fn has_each_removal_once(changes: [NetChange], before: Catalog, after: Catalog) -> Bool {
  every kind: Kind {
    count_removals(changes, kind) == before.count_lost(kind, after)
  }
}

// What a copy of `before` has for this key once the changes have been applied to it in order.
pub spec fn applied(changes: [NetChange], before: Catalog, key: Key) -> Record? {
  last = changes.last() else return before.records.get(key)
  if last.key != key { return applied(changes[..changes.size - 1], before, key) }
  if last.outcome is :removed { none } else { last.record }
}

// The copy ends as `after`. On the way, no record is changed twice, and each has its parent.
pub spec fn are_safe_in_order(changes: [NetChange], before: Catalog, after: Catalog) -> Bool {
  (every key: Key { applied(changes, before, key) == after.records.get(key) })
    and (every at, change in changes { changes[..at].all(earlier => earlier.key != change.key) })
    and every count in 0..=changes.size {
      every key: Key {
        if applied(changes[..count], before, key)?.parent is some(id) {
          applied(changes[..count], before, key.parent_key(id)) is not none
        }
      }
    }
}

// The changes are in an order that keeps a copy consistent while they're applied to it: parents are
// added before their children, and removed after them.
pub fn net_changes(before: Catalog, after: Catalog) -> List<NetChange> {
  claim are_net_changes(result, before, after)
  claim are_safe_in_order(result, before, after)
  claim has_each_removal_once(result, before, after)

  arrivals = after.records.filter_map((key, record) => match before.records.get(key) {
    none => some(NetChange { outcome: :added, key, record })
    some(was) if was != record => some(NetChange { outcome: :updated, key, record })
    some(_) => none
  })

  removals = before.records.filter_map((key, record) => {
    if after.records.has(key) { none } else { NetChange { outcome: :removed, key, record } }
  })

  prove are_ranked(arrivals, before, after)
  prove every j in 0..removals.size {
    every i in 0..j {
      rank(removals[i].key, before, after) > rank(removals[j].key, before, after)
    }
  }

  prove has_each_removal_once(removals, before, after) by {
    removals_are_counted(before.records.entry_list(), after)
    prove removals == removals_from(before.records.entry_list(), after)
    prove every kind: Kind {
      before.count_lost(kind, after) == before.records.entry_list()
        .count(entry => entry.key.kind == kind and not after.records.has(entry.key))
    }
  }

  prove has_each_removal_once(arrivals + removals.reversed(), before, after) by {
    only_removals_count(arrivals, removals)
  }

  changes = arrivals + removals.reversed()
  prove are_ranked(changes, before, after)
  proof ranked_changes_are_safe(changes, before, after)
  changes
}
