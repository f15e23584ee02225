import ./records { Change, Fields }

fn catalog_text(edition: Edition) -> Text {
  var bytes = List<u8>()
  edition.write_catalog(piece => bytes.extend(piece))
  bytes.utf8_lossy()
}

fn changes_text(edition: Edition) -> Text {
  var bytes = List<u8>()
  edition.write_changes(piece => bytes.extend(piece))
  bytes.utf8_lossy()
}

fn edition_of(changes: [Change]) -> Edition {
  var replica = Replica.new(0)
  for change in changes { replica.apply_from_feed(change) }
  replica.release_moves(Catalog.new())
  Edition.new().next(replica, Choice {})
}

test "an edition is written with a line for each record" {
  fields: Fields = Map.of_pairs([("price", "19.90")])
  edition = edition_of([
    Change { key: Key { kind: :variant, id: "v1" }, version: 2, action: :put("p1", fields) },
    Change { key: Key { kind: :product, id: "p1" }, version: 1, action: :put(none, Map()) },
    Change { key: Key { kind: :product, id: "p2" }, version: 4, action: :update(fields) },
  ])
  expect edition.summary() == "Edition 1 has 2 records: 2 added, 0 updated, 0 removed, 1 held back."
  expect catalog_text(edition).lines() == [
    `{"edition":1,`,
    `"categories":[],`,
    `"products":[`,
    `{"id":"p1","parent":null,"fields":{}}`,
    `],`,
    `"variants":[`,
    `{"id":"v1","parent":"p1","fields":{"price":19.90}}`,
    `]}`,
  ]
  expect changes_text(edition).lines() == [
    `{"edition":1,`,
    `"changes":[`,
    `{"change":"added","kind":"product","id":"p1","parent":null,"fields":{}},`,
    `{"change":"added","kind":"variant","id":"v1","parent":"p1","fields":{"price":19.90}}`,
    `],`,
    `"held_back":[`,
    `{"kind":"product","id":"p2"}`,
    `]}`,
  ]
}

test "any id and any field name read back from both files" (id: records.Id, name: Text) {
  fields: Fields = Map.of_pairs([(name, "1")])
  edition = edition_of([
    Change { key: Key { kind: :product, id }, version: 1, action: :put(none, fields) },
    Change { key: Key { kind: :variant, id }, version: 2, action: :put(id, fields) },
  ])
  for (text, list, index) in [
    (catalog_text(edition), "variants", 0),
    (changes_text(edition), "changes", 1),
  ] {
    document = json.parse(text)
    variant = document.at(list).item(index)
    expect variant.at("id").text() == id and variant.at("parent").text() == id
    expect variant.at("fields").at(name).int() == 1
  }
}
