import ./records { Action, Id, Version }

// In these tests, the first letter of an id gives its kind.
fn change(version: Version, id: Id, action: Action) -> Change {
  kind = Kind.all.first_where(each => each.name[0] == id[0]) else panic("no such kind")
  Change { key: Key { kind, id }, version, action }
}

fn put(version: Version, id: Id, parent: Id? = none) -> Change {
  change(version, id, :put(parent, Map()))
}

fn move(version: Version, id: Id, parent: Id?) -> Change { change(version, id, :move(parent)) }

fn delete(version: Version, id: Id) -> Change { change(version, id, :delete) }

type Shop { replica: Replica = Replica.new(0), catalog: Catalog = Catalog.new() }

// Applies the changes, and describes the next catalog and what's held back.
fn Shop.after(edit self, changes: [Change]) -> Text {
  for each in changes { @replica.apply_from_feed(each) }
  @replica.release_moves(@catalog)
  @catalog = @replica.catalog(@catalog)

  listed = @catalog.records.map((key, record) => {
    if record.parent is some(parent) { "{parent}/{key.id}" } else { "{key.id}" }
  })

  (listed + @replica.held_back(@catalog).map(key => "({key.id})")).join(" ")
}

test "a variant waits for its product, which waits for its category" {
  var shop = Shop {}
  expect shop.after([put(3, "v1", "p1")]) == "(v1)"
  expect shop.after([put(2, "p1", "c1")]) == "(p1) (v1)"
  expect shop.after([put(1, "c1")]) == "c1 c1/p1 p1/v1"
}

test "a product stays where it is until its new category, and all above that, has arrived" {
  var shop = Shop {}
  expect shop.after([put(1, "c1"), put(2, "p1", "c1"), move(5, "p1", "c3")]) == "c1 c1/p1 (p1)"
  expect shop.after([put(4, "c3", "c2")]) == "c1 c1/p1 (c3) (p1)"
  expect shop.after([put(3, "c2")]) == "c1 c2 c2/c3 c3/p1"
}

test "a held move is dropped once a newer one has been made" {
  var shop = Shop {}
  expect shop.after([put(1, "p1"), move(3, "p1", "c1"), move(4, "p1", none)]) == "p1"
  expect shop.after([put(2, "c1"), move(3, "p1", "c1")]) == "c1 p1"
}

test "a move that would put a category inside itself waits for the move that clears its way" {
  var shop = Shop {}
  expect shop.after([put(1, "c1"), put(2, "c2", "c1"), move(4, "c1", "c2")]) == "c1 c1/c2 (c1)"
  expect shop.after([move(3, "c2", none)]) == "c2 c2/c1"
}

test "a product's variants go with it, and don't come back when its id is used again" {
  var shop = Shop {}
  expect shop.after([put(1, "p1"), put(2, "v1", "p1"), delete(4, "p1")]) == ""
  expect shop.after([put(1, "p1")]) == ""
  expect shop.after([put(5, "p1"), put(3, "v2", "p1"), put(6, "v3", "p1")]) == "p1 p1/v3"
}

test "a variant that was moved to a product that's since been deleted goes with it" {
  var shop = Shop {}
  changes = [put(1, "p1"), put(2, "v1", "p1"), move(4, "v1", "p2"), delete(5, "p2")]
  expect shop.after(changes) == "p1"
}

test "a move to a deleted category that's being created again waits for it" {
  var shop = Shop {}
  expect shop.after([put(1, "p1"), delete(3, "c1"), move(5, "p1", "c1")]) == "p1 (p1)"
  expect shop.after([put(4, "c1")]) == "c1 c1/p1"
}

test "a late change doesn't bring back a product that was deleted before the snapshot" {
  var shop = Shop { replica: Replica.new(10) }
  shop.replica.merge(put(2, "p1"))
  expect shop.after([put(10, "p2"), put(11, "p3")]) == "p1 p3"
}

// ## Changes that a late deletion leaves waiting

test "a variant is held back if an older deletion of its product arrives after it" {
  var shop = Shop {}
  expect shop.after([put(1, "p1"), put(4, "v1", "p1")]) == "p1 p1/v1"
  expect shop.after([delete(2, "p1")]) == "(v1)"
  expect shop.after([put(3, "p1")]) == "p1 p1/v1"
}

test "a move that was made is held back if an older deletion of its record arrives" {
  var shop = Shop {}
  expect shop.after([put(1, "c1"), put(2, "p1"), move(5, "p1", "c1")]) == "c1 c1/p1"
  expect shop.after([delete(3, "p1"), delete(7, "c1")]) == "(p1)"
  expect shop.after([put(4, "p1")]) == "(p1)"
  expect shop.after([move(6, "p1", none)]) == "p1"
}

test "an update to a variant is held back only if it's newer than its product's deletion" {
  var shop = Shop {}
  update = Action.update(Map.of_pairs([("price", "1")]))
  expect shop.after([put(1, "p1"), put(2, "v1", "p1"), delete(4, "p1")]) == ""
  expect shop.after([change(3, "v1", update)]) == ""
  expect shop.after([put(5, "p1"), change(7, "v1", update)]) == "p1 (v1)"
  expect shop.after([put(6, "v1", "p1")]) == "p1 p1/v1"
}

// ## Deleted categories

fn stocked_shop() -> Shop {
  var shop = Shop {}
  stock = [put(1, "c1"), put(2, "c2", "c1"), put(3, "p1", "c2"), put(4, "c3")]
  expect shop.after(stock) == "c1 c1/c2 c3 c2/p1"
  shop
}

test "deleted categories stay above what's in them, and leave together once they're empty" {
  var shop = stocked_shop()
  expect shop.after([delete(6, "c2"), delete(7, "c1")]) == "c1 c1/c2 c3 c2/p1 (c1) (c2)"
  expect shop.after([]) == "c1 c1/c2 c3 c2/p1 (c1) (c2)"
  expect shop.after([move(5, "p1", "c3")]) == "c3 c3/p1"
  expect shop.after([put(1, "c1"), put(2, "c2", "c1")]) == "c3 c3/p1"
}

test "a deleted category that the previous edition didn't have is never added" {
  var shop = stocked_shop()
  changes = [put(5, "c4"), move(6, "p1", "c4"), put(7, "p2", "c4"), delete(10, "c4")]
  expect shop.after(changes) == "c1 c1/c2 c3 c2/p1 (p1) (p2)"
  expect shop.after([move(8, "p1", "c3"), delete(9, "p2")]) == "c1 c1/c2 c3 c3/p1"
}

test "a category that has left doesn't return for a late move into it" {
  var shop = stocked_shop()
  expect shop.after([delete(7, "c3")]) == "c1 c1/c2 c2/p1"
  expect shop.after([move(5, "p1", "c3")]) == "c1 c1/c2 c2/p1 (p1)"
}

test "a deleted category that's still published takes only moves that are older than its deletion" {
  var shop = stocked_shop()
  changes = [move(5, "p1", "c3"), put(6, "p2", "c3"), delete(9, "c3"), put(11, "p3", "c3")]
  expect shop.after(changes) == "c1 c1/c2 c3 c3/p1 c3/p2 (c3) (p3)"
}

test "a move can't make a loop through a deleted category" {
  var shop = stocked_shop()
  changes = [move(6, "c1", "c2"), delete(9, "c2")]
  expect shop.after(changes) == "c1 c1/c2 c3 c2/p1 (c1) (c2)"
  expect shop.after([move(7, "c1", none), move(8, "p1", "c1")]) == "c1 c3 c1/p1"
}

test "a category that's created again under a late parent is kept only while it's needed" {
  var shop = stocked_shop()
  changes = [delete(6, "c2"), change(8, "c2", :put("c4", Map.of_pairs([("name", "1")])))]
  expect shop.after(changes) == "c1 c1/c2 c3 c2/p1 (c2)"
  expect shop.catalog.records[Key { kind: :category, id: "c2" }].fields == `{"name":1}`
  expect shop.after([move(5, "p1", "c3")]) == "c1 c3 c3/p1 (c2)"
  expect shop.after([put(7, "c4")]) == "c1 c3 c4 c4/c2 c3/p1"
}

test "a deleted product isn't kept for a new one with its id that has to wait" {
  var shop = stocked_shop()
  expect shop.after([delete(5, "p1"), put(7, "p1", "c4")]) == "c1 c1/c2 c3 (p1)"
}

// ## Rebuilding

fn Shop.rebuild(edit self, version: Version, records: [Change]) {
  @replica = Replica.new(version)
  for record in records { @replica.merge(record) }
}

test "in a rebuild, what's below a held category stays with it, and its fields don't wait" {
  var shop = stocked_shop()
  shop.rebuild(4, [put(1, "c1"), put(6, "c2", "c4"), put(3, "p1", "c2"), put(7, "p2", "c2")])
  rename = change(8, "c2", :update(Map.of_pairs([("name", "1")])))
  expect shop.after([rename]) == "c1 c1/c2 c2/p1 c2/p2 (c2)"
  expect shop.catalog.records[Key { kind: :category, id: "c2" }].fields == `{"name":1}`

  shop.rebuild(8, [put(9, "c2", "c4"), put(3, "p1", "c2")])
  expect shop.after([]) == "c1 c1/c2 c2/p1 (c1) (c2)"
}

test "a snapshot that shows a loop leaves its categories where they were" {
  var shop = stocked_shop()
  shop.rebuild(4, [put(6, "c1", "c2"), put(2, "c2", "c1"), put(3, "p1", "c2")])
  expect shop.after([]) == "c1 c1/c2 c2/p1 (c1)"
  expect shop.after([move(5, "c2", none)]) == "c2 c2/c1 c2/p1"
}

test "a rebuild doesn't keep a deleted product for a new one with its id that has to wait" {
  var shop = Shop {}
  expect shop.after([put(1, "p1")]) == "p1"
  if each(false, true) {
    shop.rebuild(2, [])
    expect shop.after([put(4, "p1", "c1")]) == "(p1)"
  } else {
    shop.rebuild(1, [put(4, "p1", "c1")])
    expect shop.after([delete(2, "p1")]) == "(p1)"
  }
}

test "in a rebuild, a variant stays with its old product only until that's deleted" {
  var shop = Shop {}
  expect shop.after([put(1, "p1"), put(2, "v1", "p1")]) == "p1 p1/v1"
  if each(false, true) {
    shop.rebuild(2, [put(4, "v1", "p2")])
    expect shop.after([put(6, "p1")]) == "p1 (v1)"
  } else {
    shop.rebuild(2, [put(1, "p1"), put(4, "v1", "p2")])
    expect shop.after([]) == "p1 p1/v1 (v1)"
    expect shop.after([delete(5, "p1"), put(6, "p1")]) == "p1 (v1)"
  }

  expect shop.after([put(3, "p2")]) == "p1 p2 p2/v1"
}
