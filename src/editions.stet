// What one run publishes, and how that's written.
import bytes { Bytes }
import json
import ./catalogs { Catalog, NetChange, Outcome, Record }
import ./records { Key, Kind, VersionOrZero }
import ./replicas { Replica }

// Edition 0 is the empty catalog before the first run, and is never published.
pub type Edition {
  pub readonly number: Size = 0,
  pub readonly catalog: Catalog = Catalog.new(),
  pub readonly changes: List<NetChange> = [],
  pub readonly held_back: List<Key> = [],
  // The newest version that had been received. A rebuild mustn't start from anything older.
  pub readonly newest_version: VersionOrZero = 0,
}

pub Edition is Bytes

pub fn Edition.new() -> Edition { Edition {} }

pub fn Edition.next(self, replica: Replica) -> Edition {
  claim result.number == @number + 1
  claim catalogs.are_net_changes(result.changes, @catalog, result.catalog)
  claim catalogs.are_safe_in_order(result.changes, @catalog, result.catalog)
  claim catalogs.has_each_removal_once(result.changes, @catalog, result.catalog)
  claim replica.revives_nothing(result.catalog.records, @catalog)
  claim replica.has_current_fields(result.catalog.records)
  claim replica.has_current_places(result.catalog.records, @catalog)
  claim replica.has_no_leftover_variant(result.catalog.records)
  claim replica.leaves_nothing_out(result.catalog)
  claim if replica.has_made_every_move(@catalog) {
    replica.holds_only_blocked_moves(result.catalog)
  }

  claim every key, record in result.catalog.records {
    replica.parent_of(key, @catalog) == some(record.parent)
  }

  claim replica.has_all_rooted(result.catalog, @catalog)
  claim replica.names_what_waits(result.held_back, result.catalog)
  claim result.newest_version == replica.newest_version

  catalog = replica.catalog(@catalog)
  changes = catalogs.net_changes(@catalog, catalog)
  Edition {
    number: @number + 1,
    catalog,
    changes,
    held_back: replica.held_back(catalog),
    newest_version: replica.newest_version,
  }
}

// Of one kind of record, how many an edition removes, and how many the previous one had.
pub data Loss { removed: Size, out_of: Size }

pub fn Edition.loss_of(self, kind: Kind, previous: Edition) -> Loss {
  Loss {
    removed: @changes.count(change => change.outcome is :removed and change.key.kind == kind),
    out_of: previous.catalog.records.count((key, _) => key.kind == kind),
  }
}

pub fn Loss.is_over_half(self) -> Bool { @removed * 2 > @out_of }

pub fn Edition.summary(self) -> Text {
  counts = Outcome.all.map(outcome => {
    "{@changes.count(change => change.outcome == outcome)} {outcome.name}"
  })

  records = @catalog.records.size.with_noun("record", "records")
  "Edition {@number} has {records}: {counts.join(", ")}, {@held_back.size} held back."
}

// Each record has a line of its own, here and in the list of changes, so that grep and diff work.
pub fn Edition.write_catalog<E>(self, add: fn([u8]) fails E) {
  add("\{\"edition\":{@number}")
  for kind in Kind.all {
    lines = @catalog.records.filter_map((key, record) => {
      if key.kind == kind {
        "\{\"id\":{json.quote(key.id)},{record_members(record)}\}"
      } else {
        none
      }
    })

    write_list(kind.plural, lines, add)
  }

  add("\}\n")
}

pub fn Edition.write_changes<E>(self, add: fn([u8]) fails E) {
  add("\{\"edition\":{@number}")
  write_list("changes", @changes.map(change => change_json(change)), add)
  write_list("held_back", @held_back.map(key => "\{{key_members(key)}\}"), add)
  add("\}\n")
}

fn write_list<E>(name: Str, items: [Text], add: fn([u8]) fails E) {
  add(",\n\"{name}\":[")
  for index, item in items {
    add(if index == 0 { "\n" } else { ",\n" })
    add(item)
  }

  add(if items.is_empty() { "]" } else { "\n]" })
}

fn change_json(change: NetChange) -> Text {
  "\{\"change\":\"{change.outcome.name}\",{key_members(change.key)},{record_members(change.record)}\}"
}

fn key_members(key: Key) -> Text { "\"kind\":\"{key.kind.name}\",\"id\":{json.quote(key.id)}" }

fn record_members(record: Record) -> Text {
  parent = if record.parent is some(id) { json.quote(id) } else { "null" }
  "\"parent\":{parent},\"fields\":{record.fields}"
}
