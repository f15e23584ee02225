import ./records { Action, Id, Version }

// In these tests, the first letter of an id gives its kind.
fn change(version: Version, id: Id, action: Action) -> Change {
  kind = Kind.all.first_where(each => each.name[0] == id[0]) else panic("no such kind")
  Change { key: Key { kind, id }, version, action }
}

fn put(version: Version, id: Id, parent: Id? = none) -> Change {
  change(version, id, :put(parent, Map()))
}

fn move(version: Version, id: Id, parent: Id?) -> Change { change(version, id, :move(parent)) }

fn delete(version: Version, id: Id) -> Change { change(version, id, :delete) }

// Applies the changes, and describes the catalog and what's held back.
fn Replica.after(edit self, changes: [Change]) -> Text {
  for each in changes { @apply_from_feed(each) }
  @release_moves()

  listed = @catalog().records.map((key, record) => {
    if record.parent is some(parent) { "{parent}/{key.id}" } else { "{key.id}" }
  })

  (listed + @held_back().map(key => "({key.id})")).join(" ")
}

test "a variant waits for its product, which waits for its category" {
  var replica = Replica.new(0)
  expect replica.after([put(3, "v1", "p1")]) == "(v1)"
  expect replica.after([put(2, "p1", "c1")]) == "(p1) (v1)"
  expect replica.after([put(1, "c1")]) == "c1 c1/p1 p1/v1"
}

test "a product stays where it is until its new category, and all above that, has arrived" {
  var replica = Replica.new(0)
  expect replica.after([put(1, "c1"), put(2, "p1", "c1"), move(5, "p1", "c3")]) == "c1 c1/p1 (p1)"
  expect replica.after([put(4, "c3", "c2")]) == "c1 c1/p1 (c3) (p1)"
  expect replica.after([put(3, "c2")]) == "c1 c2 c2/c3 c3/p1"
}

test "a held move is dropped once a newer one has been made" {
  var replica = Replica.new(0)
  expect replica.after([put(1, "p1"), move(3, "p1", "c1"), move(4, "p1", none)]) == "p1"
  expect replica.after([put(2, "c1"), move(3, "p1", "c1")]) == "c1 p1"
}

test "a move that would put a category inside itself waits for the move that clears its way" {
  var replica = Replica.new(0)
  expect replica.after([put(1, "c1"), put(2, "c2", "c1"), move(4, "c1", "c2")]) == "c1 c1/c2 (c1)"
  expect replica.after([move(3, "c2", none)]) == "c2 c2/c1"
}

test "a product's variants go with it, and don't come back when its id is used again" {
  var replica = Replica.new(0)
  expect replica.after([put(1, "p1"), put(2, "v1", "p1"), delete(4, "p1")]) == ""
  expect replica.after([put(1, "p1")]) == ""
  expect replica.after([put(5, "p1"), put(3, "v2", "p1"), put(6, "v3", "p1")]) == "p1 p1/v3"
}

test "a variant that was moved to a product that's since been deleted goes with it" {
  var replica = Replica.new(0)
  changes = [put(1, "p1"), put(2, "v1", "p1"), move(4, "v1", "p2"), delete(5, "p2")]
  expect replica.after(changes) == "p1"
}

test "a move to a deleted category that's being created again waits for it" {
  var replica = Replica.new(0)
  expect replica.after([put(1, "p1"), delete(3, "c1"), move(5, "p1", "c1")]) == "p1 (p1)"
  expect replica.after([put(4, "c1")]) == "c1 c1/p1"
}

test "a late change doesn't bring back a product that was deleted before the snapshot" {
  var replica = Replica.new(10)
  replica.apply_from_snapshot(put(2, "p1"))
  expect replica.after([put(10, "p2"), put(11, "p3")]) == "p1 p3"
}
