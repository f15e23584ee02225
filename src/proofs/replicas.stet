// Lemmas about merging changes, and about what a catalog is made of.
part of replicas

proof fn merges_add_up(
  first: Replica,
  second: Replica,
  third: Replica,
  changes: [Change],
  last: Change,
  version: Int,
) {
  require second.has_merged(first, changes, version), third.has_merged(second, [last], version)
  claim third.has_merged(first, changes + [last], version)
}

// The record as it would be published.
spec fn Replica.is_candidate(self, key: Key, record: Record, published: Catalog) -> Bool {
  @parent_to_publish(key, published) == some(record.parent)
    and if @entries.get(key) is some(entry) and entry.exists() {
      record.fields == entry.fields_json()
    } else {
      published.records.get(key) == record
    }
}

// Whether a candidate's category is one too, unless there's nowhere to put that.
spec fn Replica.has_category(
  self,
  candidates: Map<Key, Record>,
  id: Id,
  published: Catalog,
) -> Bool {
  candidates.has(Key { kind: :category, id })
    or not published.records.has(Key { kind: :category, id })
}

pub proof fn a_listed_product_stands(replica: Replica, published: Catalog, catalog: Catalog) {
  require every key, record in catalog.records {
    replica.parent_to_publish(key, published) == some(record.parent)
  }

  claim every key, _ in catalog.records { key.kind is not :product or replica.stands(key) }
}
