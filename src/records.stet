// The words that the other modules share: what names a record, and what a change to one is.

pub table Kind | parent: Kind | plural: Str {
  category     | :category    | "categories"
  product      | :category    | "products"
  variant      | :product     | "variants"
}

pub type Id = Text where not it.is_empty(), "can't be empty"

// Each kind has its own ids.
pub data Key { kind: Kind, id: Id }

pub fn Key.parent_key(self, parent: Id) -> Key { Key { kind: @kind.parent, id: parent } }

// The supplier numbers its edits across the whole catalog, so any two versions can be compared.
pub type Version = Int where it >= 1

// A version, or 0 for the time before the first one.
pub type VersionOrZero = Int where it >= 0

// Each field's name and its value as JSON text. A value of none means that it isn't set.
pub type Fields = Map<Text, Text?>

// A parent of none is the top level of the catalog.
pub type Action =
  | put(parent: Id?, fields: Fields)  // the whole record
  | update(fields: Fields)            // only the fields that it names
  | move(parent: Id?)
  | delete

pub data Change { key: Key, version: Version, action: Action }
