// What the shop is told when a rebuild or a choice is refused, or needs its attention.
import json
import system
import ./followers { OlderSnapshot, TooManyRemovals, UnknownCategories }
import ./records { Id }

pub fn say(message: Str) { Log.line("follow-catalog: {system.unquoted_line(message)}") }

pub fn missing_category(id: Id) -> Text {
  "the choice names {json.quote(id)}, but the catalog no longer has that category"
}

pub fn unknown_categories(unknown: UnknownCategories) -> Text {
  names = unknown.ids.map(id => json.quote(id)).join(" or ")
  "the catalog has no category with the id {names}"
}

pub fn too_many_removals(removals: TooManyRemovals) -> Text {
  TooManyRemovals { scope, products, variants, is_back_in_feed } = removals
  (place, condition) = match scope {
    :full_catalog => ("", "they're really gone")
    :chosen_part => (" from the published catalog", "they should leave it")
  }

  (next_step, options) = if is_back_in_feed {
    ("goes on from the saved position", "--rebuild --accept-removals")
  } else {
    ("takes a fresh snapshot", "--accept-removals")
  }

  "the rebuild was refused, since it would remove "
    + "{products.removed} of {products.out_of} products and "
    + "{variants.removed} of {variants.out_of} variants{place}. "
    + "The next run {next_step}. {advice(condition, options)}"
}

pub fn older_snapshot(older: OlderSnapshot) -> Text {
  "the supplier's snapshot is older than the catalog that's already published: "
    + "its version is {older.version}, and the catalog has seen {older.catalog_version}. "
    + advice("the snapshot is right", "--accept-older-snapshot")
}

// A refused run's choice isn't remembered, so a run with just these options would go without it.
fn advice(condition: Str, options: Str) -> Text {
  "If {condition}, run again with {options}, and keep the other options that you gave."
}
