// follow-catalog [--rebuild] [--accept-removals] [--accept-older-snapshot] [--only ID]...
//   [--except ID]... [--everything] FOLDER
// follow-catalog --categories FOLDER
//
// Brings the catalog in FOLDER up to date with the supplier at SUPPLIER_URL, and publishes the
// chosen part of it as a new edition. The second form only lists the last edition's categories.
import cli
import error
import io
import json
import system
import ./choices { Choice, Rule }
import ./folders { Folder }
import ./followers { Follower, OlderSnapshot, TooManyRemovals, UnknownCategories }
import ./records { Id }
import ./supplier { Supplier }

// Brings a local catalog up to date with the supplier at SUPPLIER_URL. If the supplier needs a
// bearer token, set SUPPLIER_TOKEN. A choice of categories is remembered until another replaces it.
// Use --rebuild if an invalid change in the feed fails every run, or if the catalog lacks records
// that the supplier has. To go on with a rebuild that was stopped, give the same options, leaving
// out only --rebuild.
data Options {
  folder: cli.File,  // where the catalog is kept
  rebuild: Bool,  // begin a fresh snapshot, instead of going on from the saved position
  accept_removals: Bool,  // publish a rebuild even if it removes most products or variants
  accept_older_snapshot: Bool,  // let a new snapshot be older than the catalog
  only: List<cli.AnyText>,  // publish this category, and leave out what isn't chosen
  except: List<cli.AnyText>,  // leave out this category
  everything: Bool,  // forget the choice, and publish every category
  categories: Bool,  // just list the last edition's categories, with their ids
}
  where not everything or (only.is_empty() and except.is_empty()),
    "--everything can't be given with --only or --except",
    not categories
      or (only.is_empty()
        and except.is_empty()
        and not (everything or accept_removals or accept_older_snapshot or rebuild)),
    "--categories can't be given with another option"

Options is cli.Cli {
  folder as "FOLDER", only as "--only ID", except as "--except ID"
}

// It's none if the run gives no choice, and so keeps the remembered one.
fn Options.choice(self) -> Choice? {
  var rules = Map<Id, Rule>()
  for (rule, words) in [(Rule.only, @only), (Rule.except, @except)] {
    for word in words {
      id = id_of(word.text()) else fail invalid("--{rule.name} needs the id of a category")
      if rules.get_or_insert(id, rule) != rule {
        fail invalid("--only and --except both name {json.quote(id)}")
      }
    }
  }

  if rules.is_empty() and not @everything { none } else { Choice { rules } }
}

// An argument has some characters escaped, as a file's name does, but an id doesn't.
fn id_of(argument: Str) -> Id? { Id.of(try system.raw_name_bytes(argument).into_text()) }

fn invalid(message: Str) -> cli.Error {
  cli.invalid("follow-catalog", system.unquoted_line(message))
}

table Problem | exit_code: u8 {
  supplier    | 1
  settings    | 2
  folder      | 3
}

// A save writes the whole state, so one after every page would make a large catalog very slow.
const save_interval = 10s

fn follow(
  source: Supplier,
  path: Path,
  starts_over: Bool,
  accepts_older: Bool,
  accepts_removals: Bool,
  choice: Choice?,
) {
  // A run that's stopped short makes no edition, and no run makes two.
  claim before Follower.make_edition(_, _, _) { Follower.catch_up returned _ }
  claim Follower.make_edition.calls.size <= 1
  claim before Follower.make_edition(_, is_accepted, _) { is_accepted == accepts_removals }
  claim before Follower.make_edition(_, _, given) { identical(given, choice) }
  claim before Follower.catch_up(_, _, is_asked, is_accepted, _) {
    is_asked == starts_over and is_accepted == accepts_older
  }

  // A refusal is saved, and nothing is published after it.
  claim before Folder.publish(_, _) { Follower.make_edition never failed }
  claim after Follower.make_edition(_, _, _) failed _ { Folder.save called }

  // Once the folder is open, nothing is written without a check that it's still the same.
  claim never uses files except [folders.open, Folder.write, io.read, io.list_names]

  var folder = folders.open(path)
  var follower = folder.load()

  // Readers may have seen part of the last edition, so it's finished just as it was.
  if folder.is_behind(follower.edition) { folder.publish(follower) }

  catch_up(edit follower, source, edit folder, starts_over, accepts_older)
  follower.make_edition(accepts_removals, choice) catch e {
    // After an unknown id, this keeps the progress. After too many removals, it keeps the next run
    // from resuming the rebuild.
    folder.save(follower)
    fail e
  }

  for id in follower.edition.missing_categories() {
    say("the choice names {json.quote(id)}, but the catalog no longer has that category")
  }

  folder.publish(follower)
  Console.print(follower.edition.summary())
}

// Saves the progress from time to time, and if the supplier fails. Options aren't remembered, so a
// snapshot that the next run might not begin without them is saved as soon as it has begun.
fn catch_up(
  edit follower: Follower,
  source: Supplier,
  edit folder: Folder,
  starts_over: Bool,
  accepts_older: Bool,
) {
  // A rebuild that was asked for is saved before anything after its first page is asked for.
  claim before Follower.ask(_, _, _, _) {
    if starts_over and Follower.ask called { Folder.save returned _ }
  }

  var saved_at = Clock.monotonic()
  follower.catch_up(source, starts_over, accepts_older, (so_far, is_first_page) => {
    is_urgent = is_first_page and (starts_over or accepts_older)
    if is_urgent or Clock.monotonic() - saved_at >= save_interval {
      folder.save(so_far)
      saved_at = Clock.monotonic()
    }
  }) catch e {
    if e is not io.Error(_) | folders.Refusal(_) { folder.save(follower) }
    fail e
  }
}

fn list_categories(path: Path) -> u8 {
  claim never uses files except [folders.last_edition]

  edition = folders.last_edition(path) catch e {
    return match e {
      io.Error(failure) => report(:folder, "{failure}")
      folders.Refusal(refusal) => report(:folder, refusal.message)
    }
  }

  for line in edition.category_lines() { Console.print(line) }
  0
}

fn say(message: Str) { Log.line("follow-catalog: {system.unquoted_line(message)}") }

fn report(problem: Problem, message: Str) -> u8 {
  say(message)
  problem.exit_code
}

fn refusal_message(removals: TooManyRemovals) -> Text {
  TooManyRemovals { scope, products, variants, is_back_in_feed } = removals
  (place, condition) = match scope {
    :full_catalog => ("", "they're really gone")
    :chosen_part => (" from the published catalog", "they should leave it")
  }

  (next_step, options) = if is_back_in_feed {
    ("goes on from the saved position", "--rebuild --accept-removals")
  } else {
    ("takes a fresh snapshot", "--accept-removals")
  }

  "the rebuild was refused, since it would remove "
    + "{products.removed} of {products.out_of} products and "
    + "{variants.removed} of {variants.out_of} variants{place}. "
    + "The next run {next_step}. {advice(condition, options)}"
}

fn older_snapshot_message(older: OlderSnapshot) -> Text {
  "the supplier's snapshot is older than the catalog that's already published: "
    + "its version is {older.version}, and the catalog has seen {older.catalog_version}. "
    + advice("the snapshot is right", "--accept-older-snapshot")
}

// A refused run's choice isn't remembered, so a run with just these options would go without it.
fn advice(condition: Str, options: Str) -> Text {
  "If {condition}, run again with {options}, and keep the other options that you gave."
}

pub fn main() -> u8 {
  claim before follow(_, _, starts_over, accepts_older, accepts_removals, _) {
    any cli.read<Options>(_, _, _, _, _) returned read {
      read.rebuild == starts_over
        and read.accept_older_snapshot == accepts_older
        and read.accept_removals == accepts_removals
    }
  }

  claim before follow(_, _, _, _, _, choice) {
    last Options.choice returned given and identical(given, choice)
  }

  options = cli.read<Options>("follow-catalog") catch e { return cli.report(e) }
  if options.categories { return list_categories(options.folder.path()) }

  choice = options.choice() catch e { return cli.report(e) }
  source = supplier.from_settings() catch e { return report(:settings, "{e}") }
  follow(
    source,
    options.folder.path(),
    options.rebuild,
    options.accept_older_snapshot,
    options.accept_removals,
    choice,
  ) catch e {
    return match e {
      io.Error(failure) => report(:folder, "{failure}")
      folders.Refusal(refusal) => report(:folder, refusal.message)
      error.Error(failure) => {
        report(:supplier, "can't follow the supplier: {failure.operator_message()}")
      }
      json.Error(failure) => report(:supplier, "can't read the supplier's reply: {failure}")
      OlderSnapshot(older) => report(:supplier, older_snapshot_message(older))
      TooManyRemovals(removals) => report(:supplier, refusal_message(removals))
      UnknownCategories(unknown) => {
        names = unknown.ids.map(id => json.quote(id)).join(" or ")
        report(:settings, "the catalog has no category with the id {names}")
      }
    }
  }

  0
}
