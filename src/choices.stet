// Which categories a shop sells, and the part of a catalog that they make up.
import bytes { Bytes }
import ./catalogs { Catalog }
import ./records { Id, Key }

pub type Rule = only | except

// The categories that the options name. With none, everything is chosen.
pub data Choice { rules: Map<Id, Rule> = Map() }

pub Choice is Bytes

pub fn Choice.is_everything(self) -> Bool { @rules.is_empty() }

pub fn Choice.ids_not_in(self, other: Choice) -> List<Id> {
  claim every id: Id {
    result.has(id) == (@rules.has(id) and not other.rules.has(id))
  }

  @rules.keys().filter(id => not other.rules.has(id))
}

// Go up from a record, beginning with itself, to the first category that the choice names. If
// there's none, it's in just when the choice has no --only.
pub spec fn Choice.is_in(self, key: Key, full: Catalog) -> Bool {
  decreases full.records.position(key) else 0

  if key.kind is :category and @rules.has(key.id) { return @rules.get(key.id) == :only }
  id = full.records.get(key)?.parent else return every _, rule in @rules { rule is :except }
  @is_in(key.parent_key(id), full)
}

// Whether `shown` has just the records that are in and those above them, each as `full` has it.
pub spec fn Choice.is_part(self, shown: Catalog, full: Catalog) -> Bool {
  (every key, record in shown.records { full.records.get(key) == record })
    and every key, _ in full.records {
      shown.records.has(key)
        == any below, _ in full.records { @is_in(below, full) and full.leads_up_to(below, key) }
    }
}

// The records that are in, and the categories above them.
pub fn Choice.part_of(self, full: Catalog) -> Catalog {
  claim @is_part(result, full)

  is_top_in = not @rules.any((_, rule) => rule is :only)

  // Each record comes after its parent, so that's already been decided.
  var chosen = Set<Key>()
  for at in 0..full.records.size {
    invariant every each in chosen { full.records.has(each) and @is_in(each, full) }
    invariant every done in 0..at {
      if @is_in(full.records.key_at(done), full) { chosen.has(full.records.key_at(done)) }
    }

    key = full.records.key_at(at)
    is_in = if key.kind is :category and @rules.get(key.id) is some(rule) {
      rule is :only
    } else if full.records.value_at(at).parent is some(id) {
      chosen.has(key.parent_key(id))
    } else {
      is_top_in
    }

    if is_in { chosen.add(key) }
  }

  full.part_with(chosen)
}

pub proof fn the_empty_choice_takes_everything(choice: Choice, full: Catalog) {
  claim if choice.is_everything() { choice.is_part(full, full) }

  if choice.is_everything() {
    prove every key, _ in full.records { choice.is_in(key, full) and full.leads_up_to(key, key) }
  }
}

// A shop sells all that's in, and nothing that's out: only categories are published for the sake of
// what's below them.
pub proof fn just_what_is_in_is_sold(choice: Choice, shown: Catalog, full: Catalog, key: Key) {
  require choice.is_part(shown, full), key.kind is not :category, full.records.has(key)
  claim shown.records.has(key) == choice.is_in(key, full)

  prove every below, _ in full.records {
    if full.leads_up_to(below, key) { choice.is_in(below, full) == choice.is_in(key, full) }
  } by {
    goes_with_its_product(choice, full, below, key)
  }
}

proof fn goes_with_its_product(choice: Choice, full: Catalog, below: Key, key: Key) {
  require key.kind is not :category
  claim if full.leads_up_to(below, key) {
    below.kind is not :category and choice.is_in(below, full) == choice.is_in(key, full)
  }

  decreases full.records.position(below) else 0

  if full.records.get(below)?.parent is some(id) {
    goes_with_its_product(choice, full, below.parent_key(id), key)
  }
}
