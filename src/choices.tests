import random
import ./catalogs { Record }
import ./records { Kind }

fn catalog_of(records: [(Kind, Text, Text?)]) -> Catalog {
  Catalog.of(
    Map.of(records, ((kind, id, parent)) => (Key { kind, id }, Record { parent, fields: id }))
  )
}

// Every kind has the same ids, so a choice has to tell a category from a product.
fn ids_in_part(rules: [(Id, Rule)]) -> Text {
  full = catalog_of([
    (:category, "a", none),
    (:category, "b", "a"),
    (:category, "c", "b"),
    (:product, "a", "c"),
    (:product, "b", none),
    (:product, "c", "a"),
    (:variant, "a", "b"),
    (:variant, "b", "a"),
  ])
  chosen = Choice { rules: Map.of(rules, pair => pair) }.part_of(full)
  chosen.records.map((key, _) => "{key.kind.name[..1]}:{key.id}").join(" ")
}

expect ids_in_part([]) == "c:a c:b c:c p:a p:b p:c v:a v:b"
expect ids_in_part([("c", :only)]) == "c:a c:b c:c p:a v:b"
expect ids_in_part([("b", :except)]) == "c:a p:b p:c v:a"
expect ids_in_part([("a", :only), ("c", :except)]) == "c:a c:b p:c"
expect ids_in_part([("a", :only), ("b", :except), ("c", :only)]) == "c:a c:b c:c p:a p:c v:b"

// An --only shuts out the top level, even if it's below an --except or isn't in the catalog.
expect ids_in_part([("a", :except), ("b", :only)]) == "c:a c:b c:c p:a v:b"
expect ids_in_part([("z", :only)]) == ""
expect ids_in_part([("z", :except)]) == ids_in_part([])

// The record, its parent, and so on up to the top level.
fn way_up(key: Key, full: Catalog) -> List<Key> {
  id = full.records[key].parent else return [key]
  [key] + way_up(key.parent_key(id), full)
}

fn slow_part(choice: Choice, full: Catalog) -> Map<Key, Record> {
  var shown = Map<Key, Record>()
  for key, _ in full.records {
    way = way_up(key, full)
    is_in = match way.first_where(step => step.kind is :category and choice.rules.has(step.id)) {
      some(named) => choice.rules[named.id] is :only
      none => not choice.rules.values().has(:only)
    }

    if not is_in { continue }
    for step in way { shown[step] = full.records[step] }
  }

  shown
}

test "the chosen part is what going up from each record gives, in a catalog's order" (seed: u64) {
  var rng = random.new(seed)
  var ids = List.filled_by(8, n => "{n}")
  rng.shuffle(edit ids)

  var records = List<(Kind, Text, Text?)>(), choice = Choice {}
  for at, id in ids {
    records.push((:category, id, ids[..at].get(rng.below(at + 1))))
    records.push((:product, id, ids.get(rng.below(9))))
    records.push((:variant, id, ids[rng.below(8)]))
  }

  for _ in 0..rng.below(6) { choice.rules["{rng.below(9)}"] = Rule.all[rng.below(2)] }

  full = catalog_of(records)
  expect full.records.size == 24
  expect choice.part_of(full).records.entry_list()
    == Catalog.of(slow_part(choice, full)).records.entry_list()
}
