// A shop that applies the lists of changes, and checks each step.
import json
import server/scenarios { Peers }
import ./fake_supplier { FakeSupplier }
import ./shop { latest_edition, line_of, published, read_json }

with scenarios, Peers = FakeSupplier.new()

// A shop's own copy, which is kept up to date from nothing but the lists of changes.
pub data Reader {
  edition: Int = 0,
  lines: Map<Text, Text> = Map(),
  parents: Map<Text, Text?> = Map(),
  highest_prices: Map<Text, Int> = Map(),
}

pub fn Reader.catch_up(edit self) {
  latest = latest_edition()
  while @edition < latest {
    @edition += 1
    list = read_json("shop/changes/{@edition}.json")
    for change in list.at("changes").items() { @apply(change) }
  }

  expect @lines.values().sorted() == published()
}

fn Reader.apply(edit self, change: json.Node) {
  id = change.at("id").text()
  outcome = change.at("change").text()
  expect @lines.has(id) == (outcome != "added")
  expect (@lines.get(id) == line_of(change)) == (outcome == "removed")

  price = change.at("fields").at("price").int()
  expect price >= (@highest_prices.get(id) else 0)
  @highest_prices[id] = price

  if outcome == "removed" {
    _ = @lines.swap_remove(id)
    _ = @parents.swap_remove(id)
  } else {
    @lines[id] = line_of(change)
    @parents[id] = change.at("parent").opt_text()
  }

  for child, _ in @parents { expect @reaches_top(child) }
}

fn Reader.reaches_top(self, id: Str) -> Bool {
  var ancestor = Text(id)
  for _ in 0..@parents.size {
    parent = @parents.get(ancestor) else return false
    ancestor = parent else return ancestor[0] != 'v'
  }

  false
}
