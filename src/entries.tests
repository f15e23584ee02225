fn fields(pairs: [(Text, Text?)]) -> Fields { Map.of_pairs(copy pairs) }

fn after(changes: [(Version, Action)]) -> Entry {
  var entry = Entry.new()
  for (version, action) in changes { entry.apply(version, action) }
  entry
}

test "a late update fills in only the fields that nothing newer has set" {
  entry = after([
    (1, :put(none, fields([("price", "5"), ("stock", "1")]))),
    (3, :update(fields([("price", "7")]))),
    (2, :update(fields([("price", "6"), ("stock", "2")]))),
  ])
  expect entry.fields_json() == `{"price":7,"stock":2}`
}

test "a late update doesn't bring back a field that was unset or left out of a whole record" {
  entry = after([
    (2, :put(none, fields([("price", "5")]))),
    (4, :update(fields([("price", none)]))),
    (3, :update(fields([("price", "6")]))),
    (1, :update(fields([("stock", "2")]))),
  ])
  expect entry.fields_json() == `{}`
}

test "an update is held until its record arrives" {
  var entry = after([(2, :update(fields([("price", "6")])))])
  expect not entry.exists()

  entry.apply(1, :put(none, fields([("stock", "1"), ("price", "5")])))
  expect entry.exists() and entry.fields_json() == `{"price":6,"stock":1}`
}

test "only a newer whole record undoes a deletion, and none of the old fields come back" {
  var entry = after([
    (3, :delete),
    (1, :put(none, fields([("price", "5")]))),
    (2, :update(fields([("stock", "1")]))),
    (5, :update(fields([("size", "9")]))),
  ])
  expect not entry.exists()

  entry.apply(4, :put(none, fields([("color", "0")])))
  expect entry.exists() and entry.fields_json() == `{"color":0,"size":9}`
}

test "a deletion wins a tie with a whole record" {
  expect not after([(1, :delete), (1, :put(none, Map()))]).exists()
  expect not after([(1, :put(none, Map())), (1, :delete)]).exists()
}
