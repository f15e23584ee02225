// With only a few ids, generated records often name each other.
type Name = a | b | c
data Candidate { kind: Kind, id: Name, parent: Name?, is_on_sale: Bool = false }

fn catalog_of(candidates: [Candidate]) -> Catalog {
  Catalog.of(
    Map.of(
      candidates,
      each => (
        Key { kind: each.kind, id: each.id.name },
        Record { parent: each.parent.map(name => Text(name.name)), fields: "{each.is_on_sale}" },
      ),
    )
  )
}

fn names(catalog: Catalog) -> Text {
  catalog.records.map((key, _) => "{key.kind.name} {key.id}").join(", ")
}

test "parents come first, whatever order the candidates are in" {
  catalog = catalog_of([
    Candidate { kind: :variant, id: :a, parent: :b },
    Candidate { kind: :product, id: :b, parent: :a },
    Candidate { kind: :product, id: :a, parent: none },
    Candidate { kind: :category, id: :a, parent: :b },
    Candidate { kind: :category, id: :b, parent: none },
  ])
  expect names(catalog) == "category b, category a, product a, product b, variant a"
}

test "what has a missing parent, or is inside itself, is left out with all that's below it" {
  catalog = catalog_of([
    Candidate { kind: :category, id: :a, parent: :b },
    Candidate { kind: :category, id: :b, parent: :a },
    Candidate { kind: :product, id: :a, parent: :c },
    Candidate { kind: :product, id: :b, parent: none },
    Candidate { kind: :variant, id: :a, parent: :a },
    Candidate { kind: :variant, id: :b, parent: none },
  ])
  expect names(catalog) == "product b"
}

test "net changes lead from one catalog to the next, and keep a copy consistent on the way" (
  first: List<Candidate>,
  second: List<Candidate>,
) {
  before = catalog_of(first)
  after = catalog_of(second)
  changes = net_changes(before, after)
  expect Set.of(changes.map(change => change.key)).size == changes.size

  var mirror = copy before.records
  for change in changes {
    if change.outcome is :removed {
      _ = mirror.swap_remove(change.key)
    } else {
      mirror[change.key] = change.record
    }

    expect Catalog.of(mirror).records == mirror
  }

  expect mirror == after.records
}
