// What's known about one record. Changes may arrive late or twice, so each part of an entry keeps
// the version that set it, and only gives way to a newer one.
import bytes { Bytes }
import json
import ./records { Action, Fields, Id, Version, VersionOrZero }

// A field that was unset is kept too, so that an older value can't fill it in again.
data Field { version: Version, value: Text? }

// Where a change put the record. A parent of none is the top level.
pub data Place { version: Version, parent: Id? }

// A move is held until `take_move` picks it, and meanwhile the record stays at `place`. That's none
// until its first move has been taken.
pub type Entry {
  pub readonly put_at: VersionOrZero = 0,
  pub readonly deleted_at: VersionOrZero = 0,
  fields: Map<Text, Field> = Map(),
  pub readonly place: Place? = none,
  pub readonly held_moves: List<Place> = [],
  // Whether `place` holds if the category there is deleted. Every move sets this, except those that
  // the first release made (see first_release.stet).
  pub readonly outlasts_category: Bool = false,
  // Whether the feed was the first to mention the record.
  was_missing_from_snapshot: Bool = false,
}
  // No field is left over from before the record was replaced or deleted.
  claim every _, field in @fields { field.version >= @put_at and field.version > @deleted_at }
  // A deletion leaves no place behind, and no held move would take the record to an older place.
  claim if @place is some(place) { place.version > @deleted_at }
  claim every held in @held_moves { held.version > (@place?.version else @deleted_at) }

pub Entry is Bytes

pub fn Entry.new() -> Entry { Entry {} }

pub fn Entry.missing_from_snapshot() -> Entry { Entry { was_missing_from_snapshot: true } }

// Until this is true, updates are only held.
pub fn Entry.exists(self) -> Bool { @put_at > @deleted_at }

// Whether this is still the record that the snapshot had, and not a later one with the same id.
pub fn Entry.is_original(self) -> Bool { @deleted_at == 0 and not @was_missing_from_snapshot }

// The last time that the whole record was replaced or deleted.
fn Entry.reset_at(self) -> VersionOrZero { max(@put_at, @deleted_at) }

// A move has to be newer than this to matter.
fn Entry.placed_at(self) -> VersionOrZero { @place?.version else @deleted_at }

pub spec fn Entry.value(self, name: Text) -> Text? { (try @fields.get(name)).value }

// The version of the newest change that set this field or took it away.
pub spec fn Entry.version_of(self, name: Text) -> Int {
  if @fields.get(name) is some(field) { field.version } else { max(@put_at, @deleted_at) }
}

// What an action makes of a field, or none if it leaves that field alone.
spec fn written_by(action: Action, name: Text) -> Text?? {
  match action {
    :put(_, fields) => some(fields.get(name) else none)
    :update(fields) => fields.get(name)
    :move(_) => none
    :delete => some(none)
  }
}

// Whether the move is held, or the record's place or its deletion is at least as new.
pub spec fn Entry.has_heard_of(self, place: Place) -> Bool {
  @held_moves.has(place) or @placed_at() >= place.version
}

// Whether each thing that a change says is here, or has given way to something no older.
pub spec fn Entry.has_taken_in(self, version: Version, action: Action) -> Bool {
  (every name: Text {
    written_by(action, name) is none or @version_of(name) >= version
  })
    and match action {
      :put(parent, _) => @reset_at() >= version and @has_heard_of(Place { version, parent })
      :update(_) => true
      :move(parent) => @has_heard_of(Place { version, parent })
      :delete => @deleted_at >= version
    }
}

// Whether nothing has gone back to an older version, or been forgotten.
pub spec fn Entry.is_no_older_than(self, before: Entry) -> Bool {
  (every name: Text { @version_of(name) >= before.version_of(name) })
    and @put_at >= before.put_at
    and @deleted_at >= before.deleted_at
    and @placed_at() >= before.placed_at()
    and every held in before.held_moves { @has_heard_of(held) }
}

pub spec fn Entry.has_same_field(self, other: Entry, name: Text) -> Bool {
  @value(name) == other.value(name) and @version_of(name) == other.version_of(name)
}

// Whether a field is just as this change wrote it.
pub spec fn Entry.has_field_from(self, version: Version, action: Action, name: Text) -> Bool {
  written_by(action, name) is some(value) and @value(name) == value and @version_of(name) == version
}

pub spec fn is_move_to(place: Place, version: Version, action: Action) -> Bool {
  action is :put(parent, _) | :move(parent) and place == Place { version, parent }
}

pub fn Entry.apply(edit self, version: Version, action: Action) {
  // A change that's older than a field, or that isn't about it, leaves it alone.
  claim every name: Text {
    if version < (old self).version_of(name) or written_by(action, name) is none {
      @value(name) == (old self).value(name) and @version_of(name) == (old self).version_of(name)
    }
  }

  // A newer one always takes effect.
  claim every name: Text {
    if version > (old self).version_of(name) and written_by(action, name) is some(value) {
      @value(name) == value and @version_of(name) == version
    }
  }

  // A deletion is never forgotten, and only a newer whole record undoes it.
  claim @deleted_at
    == if action is :delete { max(old @deleted_at, version) } else { old @deleted_at }
  claim @exists() == match action {
    :put(_, _) => (old self).exists() or version > old @deleted_at
    :delete => (old self).exists() and version < old @put_at
    :update(_) | :move(_) => (old self).exists()
  }

  // Only a deletion that's no older than a place or a held move takes it away. A newer move is
  // held.
  claim @place == old @place
    or (action is :delete and version >= (old self).placed_at() and @place is none)
  claim every held in old @held_moves {
    @held_moves.has(held) or (action is :delete and version >= held.version)
  }

  claim if action is :put(parent, _) | :move(parent) and version > (old self).placed_at() {
    @held_moves.has(Place { version, parent })
  }

  // The change is taken in, and brings nothing that it doesn't say.
  claim @has_taken_in(version, action) and @is_no_older_than(old self)
  claim every name: Text {
    @has_same_field(old self, name) or @has_field_from(version, action, name)
  }

  claim every held in @held_moves {
    (old @held_moves).has(held) or is_move_to(held, version, action)
  }

  claim @put_at == old @put_at or (action is :put(_, _) and @put_at == version)
  claim @outlasts_category == old @outlasts_category
    and @was_missing_from_snapshot == old @was_missing_from_snapshot

  match action {
    :put(parent, fields) => {
      @replace_fields(version, fields)
      @hold_move(Place { version, parent })
    }
    :update(fields) => if version > @reset_at() { @set_fields(version, fields) }
    :move(parent) => @hold_move(Place { version, parent })
    :delete => @delete(version)
  }
}

fn Entry.replace_fields(edit self, version: Version, fields: Fields) {
  if version <= @reset_at() { return }
  @fields.retain((_, field) => field.version > version)
  @put_at = version
  @set_fields(version, fields)
}

fn Entry.set_fields(edit self, version: Version, fields: Fields) {
  proved require version >= @put_at and version > @deleted_at
  claim identical(self, Entry { ..old self, fields: @fields })
  claim every name: Text {
    @fields.get(name) == match (fields.get(name), (old @fields).get(name)) {
      (none, had) => had
      (some(_), some(had)) if had.version >= version => some(had)
      (some(value), _) => some(Field { version, value })
    }
  }

  for name, value in fields {
    if @fields.get(name) is some(field) and field.version >= version { continue }
    @fields[name] = Field { version, value }
  }
}

fn Entry.delete(edit self, version: Version) {
  if version <= @deleted_at { return }
  @fields.retain((_, field) => field.version > version)
  @held_moves.retain(held => held.version > version)
  if @place is some(place) and place.version <= version { @place = none }
  @deleted_at = version
}

fn Entry.hold_move(edit self, place: Place) {
  if place.version > @placed_at() { @held_moves.push(place) }
}

// Whether this is `before`, except that a held move may have been made.
pub spec fn Entry.has_only_moved(self, before: Entry) -> Bool {
  identical(@fields, before.fields)
    and @put_at == before.put_at
    and @deleted_at == before.deleted_at
    and @was_missing_from_snapshot == before.was_missing_from_snapshot
    and (every held in @held_moves { before.held_moves.has(held) })
    and (every held in before.held_moves { @has_heard_of(held) })
    and @placed_at() >= before.placed_at()
    and if @place == before.place {
      @outlasts_category == before.outlasts_category
    } else {
      @exists() and @outlasts_category and @place is some(place) and before.held_moves.has(place)
    }
}

// Makes a held move take effect. Newer ones go on waiting.
pub fn Entry.take_move(edit self, place: Place) {
  proved require @held_moves.has(place)
  claim @place == place and @placed_at() > (old self).placed_at()
  claim every held in old @held_moves { held.version <= place.version or @held_moves.has(held) }
  claim identical(@fields, old @fields)
    and @put_at == old @put_at
    and @deleted_at == old @deleted_at
  claim @outlasts_category and if @exists() { @has_only_moved(old self) }

  @held_moves.retain(held => held.version > place.version)
  @place = place
  @outlasts_category = true
}

pub fn Entry.has_held_changes(self) -> Bool {
  not @held_moves.is_empty() or (not @exists() and not @fields.is_empty())
}

pub fn Entry.was_edited_after(self, version: VersionOrZero) -> Bool {
  @put_at > version or @fields.any((_, field) => field.version > version)
}

// The fields that are set, as a JSON object. They're sorted by name, so that the text doesn't
// depend on the order in which they arrived.
pub fn Entry.fields_json(self) -> Text { "\{{@members().join(",")}\}" }

// There's a member for each field that's set, and no other.
fn Entry.members(self) -> List<Text> {
  claim every name: Text {
    if @value(name) is some(value) { result.has(json_member(name, value)) }
  }

  claim every member in result {
    any name, _ in @fields {
      @value(name) is some(value) and member == json_member(name, value)
    }
  }

  var members = List<Text>()
  for name in @fields.keys().sorted() {
    if @fields[name].value is some(value) { members.push(json_member(name, value)) }
  }

  members
}

fn json_member(name: Str, value: Str) -> Text { "{json.quote(name)}:{value}" }
