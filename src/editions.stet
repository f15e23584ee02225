// What one run publishes, and how that's written.
import bytes { Bytes }
import json
import ./catalogs { Catalog, NetChange, Outcome, Record }
import ./choices { Choice }
import ./records { Id, Key, Kind, VersionOrZero }
import ./replicas { Replica }

// Edition 0 is the empty catalog before the first run, and is never published.
pub type Edition {
  pub readonly number: Size = 0,
  // The full catalog, whatever is chosen. The two lists below are about the chosen part.
  pub readonly catalog: Catalog = Catalog.new(),
  pub readonly changes: List<NetChange> = [],
  pub readonly held_back: List<Key> = [],
  // The newest version that had been received since its snapshot began. A rebuild mustn't start
  // from anything older, unless the shop accepts that.
  pub readonly newest_version: VersionOrZero = 0,
  pub readonly choice: Choice = Choice {},
  // It's none if everything is chosen, so that the catalog isn't held twice.
  subset: Catalog? = none,
}

pub Edition is Bytes

pub fn Edition.new() -> Edition { Edition {} }

// What catalog.json shows.
pub fn Edition.chosen_part(self) -> read Catalog {
  if @subset is some(subset) { subset } else { @catalog }
}

pub fn Edition.next(self, replica: Replica, choice: Choice) -> Edition {
  claim result.number == @number + 1 and result.lists_changes_since(self)
  claim result.shows(replica, self) and result.is_chosen_by(choice)
  claim identical(result.catalog, replica.catalog(@catalog))
  claim if replica.has_made_every_move(@catalog) {
    replica.holds_only_blocked_moves(result.catalog)
  }

  // `held_back` is the full catalog's, less the records that the choice leaves out.
  claim every key: Key {
    result.held_back.has(key)
      == (replica.held_back(result.catalog).has(key) and not result.left_out().has(key))
  }

  catalog = replica.catalog(@catalog)
  proof choices.the_empty_choice_takes_everything(choice, catalog)
  var next = Edition {
    number: @number + 1,
    subset: if choice.is_everything() { none } else { choice.part_of(catalog) },
    catalog,
    newest_version: replica.newest_version,
    choice,
  }

  next.changes = catalogs.net_changes(@chosen_part(), next.chosen_part())
  next.held_back = replica.held_back(next.catalog).filter(key => not next.leaves_out(key))
  next
}

// Whether the list of changes leads from what `previous` published to what this does.
pub spec fn Edition.lists_changes_since(self, previous: Edition) -> Bool {
  catalogs.are_net_changes(@changes, previous.chosen_part(), @chosen_part())
    and catalogs.are_safe_in_order(@changes, previous.chosen_part(), @chosen_part())
    and catalogs.has_each_removal_once(@changes, previous.chosen_part(), @chosen_part())
}

// Whether the full catalog has what the replica has received, and whatever waits is named.
pub spec fn Edition.shows(self, replica: Replica, previous: Edition) -> Bool {
  replica.is_shown_by(@catalog, previous.catalog)
    and replica.names_what_waits(@held_back + @left_out(), @catalog)
    and @newest_version == replica.newest_version
}

// Whether this remembers the choice, and publishes just that part of its full catalog.
pub spec fn Edition.is_chosen_by(self, choice: Choice) -> Bool {
  identical(@choice, choice) and choice.is_part(@chosen_part(), @catalog)
}

fn Edition.leaves_out(self, key: Key) -> Bool {
  @catalog.records.has(key) and not @chosen_part().records.has(key)
}

// The records that the full catalog has, and the chosen part doesn't.
pub spec fn Edition.left_out(self) -> [Key] {
  claim every key: Key {
    result.has(key) == (@catalog.records.has(key) and not @chosen_part().records.has(key))
  }

  @catalog.records.keys().filter(key => not @chosen_part().records.has(key))
}

// The ids that the choice names, and that aren't categories in the full catalog.
pub fn Edition.missing_categories(self) -> List<Id> {
  claim every id: Id {
    result.has(id)
      == (@choice.rules.has(id) and not @catalog.records.has(Key { kind: :category, id }))
  }

  @choice.rules.keys().filter(id => not @catalog.records.has(Key { kind: :category, id }))
}

pub fn Edition.summary(self) -> Text {
  counts = Outcome.all.map(outcome => {
    "{@changes.count(change => change.outcome == outcome)} {outcome.name}"
  })

  records = @chosen_part().records.size.with_noun("record", "records")
  "Edition {@number} has {records}: {counts.join(", ")}, {@held_back.size} held back."
}

// Each record has a line of its own, here and in the list of changes, so that grep and diff work.
pub fn Edition.write_catalog<E>(self, add: fn([u8]) fails E) {
  add("\{\"edition\":{@number}")
  for kind in Kind.all {
    lines = @chosen_part().records.filter_map((key, record) => {
      if key.kind == kind {
        "\{\"id\":{json.quote(key.id)},{record_members(record)}\}"
      } else {
        none
      }
    })

    write_list(kind.plural, lines, add)
  }

  add("\}\n")
}

pub fn Edition.write_changes<E>(self, add: fn([u8]) fails E) {
  add("\{\"edition\":{@number}")
  write_list("changes", @changes.map(change => change_json(change)), add)
  write_list("held_back", @held_back.map(key => "\{{key_members(key)}\}"), add)
  add("\}\n")
}

// A line for each category in the full catalog, parents first.
pub fn Edition.category_lines(self) -> List<Text> {
  products = @catalog.product_counts()
  published = @chosen_part().product_counts()
  @catalog.records.filter_map((key, record) => {
    if key.kind is not :category { return none }
    counts =
      "\"products\":{products.get(key.id) else 0},\"published\":{published.get(key.id) else 0}"
    "\{\"id\":{json.quote(key.id)},{record_members(record)},{counts}\}"
  })
}

fn write_list<E>(name: Str, items: [Text], add: fn([u8]) fails E) {
  add(",\n\"{name}\":[")
  for index, item in items {
    add(if index == 0 { "\n" } else { ",\n" })
    add(item)
  }

  add(if items.is_empty() { "]" } else { "\n]" })
}

fn change_json(change: NetChange) -> Text {
  "\{\"change\":\"{change.outcome.name}\",{key_members(change.key)},{record_members(change.record)}\}"
}

fn key_members(key: Key) -> Text { "\"kind\":\"{key.kind.name}\",\"id\":{json.quote(key.id)}" }

fn record_members(record: Record) -> Text {
  parent = if record.parent is some(id) { json.quote(id) } else { "null" }
  "\"parent\":{parent},\"fields\":{record.fields}"
}
