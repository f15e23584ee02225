// Which categories a shop sells, and the part of a catalog that they make up.
import bytes { Bytes }
import ./catalogs { Catalog }
import ./records { Id, Key }

pub type Rule = only | except

// The categories that the options name. With none, everything is chosen.
pub data Choice { rules: Map<Id, Rule> = Map() }

pub Choice is Bytes

pub fn Choice.is_everything(self) -> Bool { @rules.is_empty() }

pub fn Choice.ids_not_in(self, other: Choice) -> List<Id> {
  @rules.keys().filter(id => not other.rules.has(id))
}

// The records that are in, and the categories above them.
pub fn Choice.part_of(self, full: Catalog) -> Catalog {
  is_top_in = not @rules.any((_, rule) => rule is :only)

  // Each record comes after its parent, so that's already been decided.
  var chosen = Set<Key>()
  for key, record in full.records {
    is_in = if key.kind is :category and @rules.get(key.id) is some(rule) {
      rule is :only
    } else if record.parent is some(id) {
      chosen.has(key.parent_key(id))
    } else {
      is_top_in
    }

    if is_in { chosen.add(key) }
  }

  full.part_with(chosen)
}
