// A consistent catalog, as it's published, and the net changes between two of them.
import bytes { Bytes }
import ./records { Id, Key, Kind }

// `fields` is a JSON object, written so that the same fields always give the same text.
pub data Record { parent: Id?, fields: Text }

// The records are in order of their kinds, and each comes after its parent.
pub type Catalog { pub readonly records: Map<Key, Record> = Map() }
  // Every variant has its product.
  claim every key, record in @records {
    if key.kind is :variant {
      record.parent is some(id) and @records.has(Key { kind: :product, id })
    }
  }
  // Every category that a product or another category is in is there.
  claim every key, record in @records {
    if key.kind is not :variant and record.parent is some(id) {
      @records.has(Key { kind: :category, id })
    }
  }

pub Catalog is Bytes

pub fn Catalog.new() -> Catalog { Catalog {} }

// Makes a catalog of the candidates whose parents, all the way up, are candidates too. Its order
// doesn't depend on theirs.
pub fn Catalog.of(candidates: Map<Key, Record>) -> Catalog {
  claim every key, record in result.records { candidates.get(key) == record }

  var catalog = Catalog.new()
  for kind in Kind.all {
    var waiting = candidates.keys().filter(key => key.kind == kind).sorted_by(key => key.id[..])

    // Categories nest, so one that's added can make room for others.
    loop {
      var still_waiting = List<Key>()
      for key in waiting {
        if not catalog.add(key, candidates[key]) { still_waiting.push(key) }
      }

      if still_waiting.size == waiting.size { break }
      waiting = still_waiting
    }
  }

  catalog
}

// Returns false, and adds nothing, if the record's parent isn't here.
fn Catalog.add(edit self, key: Key, record: Record) -> Bool {
  has_place = if record.parent is some(id) {
    @records.has(key.parent_key(id))
  } else {
    key.kind is not :variant
  }

  if has_place { @records[key] = record }
  has_place
}

pub type Outcome = added | updated | removed

// `record` is the new one, or for a removal, the one that was removed.
pub data NetChange { outcome: Outcome, key: Key, record: Record }

spec fn is_true_of(change: NetChange, before: Catalog, after: Catalog) -> Bool {
  was = before.records.get(change.key)
  now = after.records.get(change.key)
  match change.outcome {
    :added => was is none and now == change.record
    :updated => was is not none and was != now and now == change.record
    :removed => was == change.record and now is none
  }
}

// Each change is a real difference between the two catalogs, and no difference is left out.
pub spec fn are_net_changes(changes: [NetChange], before: Catalog, after: Catalog) -> Bool {
  changes.all(change => is_true_of(change, before, after)) and every key: Key {
    before.records.get(key) == after.records.get(key) or changes.any(change => change.key == key)
  }
}

// The changes are in an order that keeps a copy consistent while they're applied to it: parents are
// added before their children, and removed after them.
pub fn net_changes(before: Catalog, after: Catalog) -> List<NetChange> {
  claim are_net_changes(result, before, after)

  arrivals = after.records.filter_map((key, record) => match before.records.get(key) {
    none => some(NetChange { outcome: :added, key, record })
    some(was) if was != record => some(NetChange { outcome: :updated, key, record })
    some(_) => none
  })

  removals = before.records.filter_map((key, record) => {
    if after.records.has(key) { none } else { NetChange { outcome: :removed, key, record } }
  })

  arrivals + removals.reversed()
}
