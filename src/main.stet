// follow-catalog [--rebuild] [--accept-removals] [--accept-older-snapshot] [--only ID]...
//   [--except ID]... [--everything] FOLDER
// follow-catalog --categories FOLDER
//
// Brings the catalog in FOLDER up to date with the supplier at SUPPLIER_URL, and publishes the
// chosen part of it as a new edition. The second form only lists the last edition's categories.
import cli
import error
import io
import json
import system
import ./choices { Choice, Rule }
import ./folders { Folder }
import ./followers { Follower, OlderSnapshot, Reply, TooManyRemovals, UnknownCategories }
import ./records { Id }
import ./run_options { RunOptions }
import ./supplier { Supplier }

// Brings a local catalog up to date with the supplier at SUPPLIER_URL. If the supplier needs a
// bearer token, set SUPPLIER_TOKEN. A choice of categories is remembered until another replaces it.
// Use --rebuild if an invalid change in the feed fails every run, or if the catalog lacks records
// that the supplier has. To go on with a rebuild that was stopped, give the same options, leaving
// out only --rebuild.
data CommandLine {
  folder: cli.File,  // where the catalog is kept
  rebuild: Bool,  // begin a fresh snapshot, instead of going on from the saved position
  accept_removals: Bool,  // publish a rebuild even if it removes most products or variants
  accept_older_snapshot: Bool,  // let a new snapshot be older than the catalog
  only: List<cli.AnyText>,  // publish this category, and leave out what isn't chosen
  except: List<cli.AnyText>,  // leave out this category
  everything: Bool,  // forget the choice, and publish every category
  categories: Bool,  // just list the last edition's categories, with their ids
}
  where not everything or (only.is_empty() and except.is_empty()),
    "--everything can't be given with --only or --except",
    not categories
      or (only.is_empty()
        and except.is_empty()
        and not (everything or accept_removals or accept_older_snapshot or rebuild)),
    "--categories can't be given with another option"

CommandLine is cli.Cli {
  folder as "FOLDER", only as "--only ID", except as "--except ID"
}

fn CommandLine.run_options(self) -> RunOptions {
  claim if succeeds {
    result.rebuild == @rebuild
      and result.accept_removals == @accept_removals
      and result.accept_older_snapshot == @accept_older_snapshot
      and last CommandLine.choice returned choice
      and identical(result.choice, choice)
  }

  RunOptions {
    rebuild: @rebuild,
    accept_removals: @accept_removals,
    accept_older_snapshot: @accept_older_snapshot,
    choice: @choice(),
  }
}

fn CommandLine.choice(self) -> Choice? {
  var rules = Map<Id, Rule>()
  for (rule, words) in [(Rule.only, @only), (Rule.except, @except)] {
    for word in words {
      id = id_of(word.text()) else fail invalid("--{rule.name} needs the id of a category")
      if rules.get_or_insert(id, rule) != rule {
        fail invalid("--only and --except both name {json.quote(id)}")
      }
    }
  }

  if rules.is_empty() and not @everything { none } else { Choice { rules } }
}

// An argument has some characters escaped, as a file's name does, but an id doesn't.
fn id_of(argument: Str) -> Id? { Id.of(try system.raw_name_bytes(argument).into_text()) }

fn invalid(message: Str) -> cli.Error {
  cli.invalid("follow-catalog", system.unquoted_line(message))
}

table Problem | exit_code: u8 {
  supplier    | 1
  settings    | 2
  folder      | 3
}

// A save writes the whole state, so one after every page would make a large catalog very slow.
const save_interval = 10s

fn follow(source: Supplier, path: Path, options: RunOptions) {
  // A run that's stopped short makes no edition, and no run makes two.
  claim before Follower.make_edition(_, _) { Follower.catch_up returned _ }
  claim Follower.make_edition.calls.size <= 1

  // Each stage gets this run's options.
  claim before Follower.catch_up(_, _, given, _) { identical(given, options) }
  claim before Follower.make_edition(_, given) { identical(given, options) }

  // A refusal is saved, and nothing is published after it.
  claim before Folder.publish(_, _) { Follower.make_edition never failed }
  claim after Follower.make_edition(_, _) failed _ { Folder.save called }

  // Once the folder is open, nothing is written without a check that it's still the same.
  claim never uses files except [folders.open, Folder.write, io.read, io.list_names]

  var folder = folders.open(path)
  var follower = folder.load()

  // Readers may have seen part of the last edition, so it's finished just as it was.
  if folder.is_behind(follower.edition) { folder.publish(follower) }

  read_and_save(edit follower, source, edit folder, options)
  follower.make_edition(options) catch e {
    // After an unknown id, this keeps the progress. After too many removals, it keeps the next run
    // from resuming the rebuild.
    folder.save(follower)
    fail e
  }

  for id in follower.edition.missing_categories() {
    say("the choice names {json.quote(id)}, but the catalog no longer has that category")
  }

  folder.publish(follower)
  Console.print(follower.edition.summary())
}

// Options aren't remembered, so a snapshot that the next run might not begin without them is saved
// as soon as it has begun.
fn must_save_at_once(reply: Reply, options: RunOptions) -> Bool {
  reply is :snapshot_start(_) and (options.rebuild or options.accept_older_snapshot)
}

// Reads the supplier's pages. Saves the progress from time to time, and if the supplier fails.
fn read_and_save(
  edit follower: Follower,
  source: Supplier,
  edit folder: Folder,
  options: RunOptions,
) {
  // A rebuild that was asked for is saved before anything after its first page is asked for.
  claim before Follower.ask(_, _, _, _) {
    if options.rebuild and Follower.ask called { Folder.save returned _ }
  }

  var saved_at = Clock.monotonic()
  follower.catch_up(source, options, (so_far, reply) => {
    if must_save_at_once(reply, options) or Clock.monotonic() - saved_at >= save_interval {
      folder.save(so_far)
      saved_at = Clock.monotonic()
    }
  }) catch e {
    if e is not io.Error(_) | folders.Refusal(_) { folder.save(follower) }
    fail e
  }
}

fn list_categories(path: Path) -> u8 {
  claim never uses files except [folders.last_edition]

  edition = folders.last_edition(path) catch e {
    return match e {
      io.Error(failure) => report(:folder, "{failure}")
      folders.Refusal(refusal) => report(:folder, refusal.message)
    }
  }

  for line in edition.category_lines() { Console.print(line) }
  0
}

fn say(message: Str) { Log.line("follow-catalog: {system.unquoted_line(message)}") }

fn report(problem: Problem, message: Str) -> u8 {
  say(message)
  problem.exit_code
}

fn refusal_message(removals: TooManyRemovals) -> Text {
  TooManyRemovals { scope, products, variants, is_back_in_feed } = removals
  (place, condition) = match scope {
    :full_catalog => ("", "they're really gone")
    :chosen_part => (" from the published catalog", "they should leave it")
  }

  (next_step, options) = if is_back_in_feed {
    ("goes on from the saved position", "--rebuild --accept-removals")
  } else {
    ("takes a fresh snapshot", "--accept-removals")
  }

  "the rebuild was refused, since it would remove "
    + "{products.removed} of {products.out_of} products and "
    + "{variants.removed} of {variants.out_of} variants{place}. "
    + "The next run {next_step}. {advice(condition, options)}"
}

fn older_snapshot_message(older: OlderSnapshot) -> Text {
  "the supplier's snapshot is older than the catalog that's already published: "
    + "its version is {older.version}, and the catalog has seen {older.catalog_version}. "
    + advice("the snapshot is right", "--accept-older-snapshot")
}

// A refused run's choice isn't remembered, so a run with just these options would go without it.
fn advice(condition: Str, options: Str) -> Text {
  "If {condition}, run again with {options}, and keep the other options that you gave."
}

pub fn main() -> u8 {
  // The run gets the options of the command line that was read.
  claim before follow(_, _, options) {
    any cli.read<CommandLine>(_, _, _, _, _) returned line {
      last CommandLine.run_options(asked) returned given
        and identical(asked, line)
        and identical(given, options)
    }
  }

  line = cli.read<CommandLine>("follow-catalog") catch e { return cli.report(e) }
  if line.categories { return list_categories(line.folder.path()) }

  options = line.run_options() catch e { return cli.report(e) }
  source = supplier.from_settings() catch e { return report(:settings, "{e}") }
  follow(source, line.folder.path(), options) catch e {
    return match e {
      io.Error(failure) => report(:folder, "{failure}")
      folders.Refusal(refusal) => report(:folder, refusal.message)
      error.Error(failure) => {
        report(:supplier, "can't follow the supplier: {failure.operator_message()}")
      }
      json.Error(failure) => report(:supplier, "can't read the supplier's reply: {failure}")
      OlderSnapshot(older) => report(:supplier, older_snapshot_message(older))
      TooManyRemovals(removals) => report(:supplier, refusal_message(removals))
      UnknownCategories(unknown) => {
        names = unknown.ids.map(id => json.quote(id)).join(" or ")
        report(:settings, "the catalog has no category with the id {names}")
      }
    }
  }

  0
}
