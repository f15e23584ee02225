// The command line, and the options that it gives a run. The comments on `CommandLine` are the
// help.
import cli
import json
import system
import ./choices { Choice, Rule }
import ./records { Id }
import ./run_options { RunOptions }

// Brings a local catalog up to date with the supplier at SUPPLIER_URL. If the supplier needs a
// bearer token, set SUPPLIER_TOKEN. A choice of categories is remembered until another replaces it.
// Use --rebuild if an invalid change in the feed fails every run, or if the catalog lacks records
// that the supplier has. To go on with a rebuild that was stopped, give the same options, leaving
// out only --rebuild.
pub data CommandLine {
  folder: cli.File,  // where the catalog is kept
  rebuild: Bool,  // begin a fresh snapshot, instead of going on from the saved position
  accept_removals: Bool,  // publish a rebuild even if it removes most products or variants
  accept_older_snapshot: Bool,  // let a new snapshot be older than the catalog
  only: List<cli.AnyText>,  // publish this category, and leave out what isn't chosen
  except: List<cli.AnyText>,  // leave out this category
  everything: Bool,  // forget the choice, and publish every category
  categories: Bool,  // just list the last edition's categories, with their ids
}
  where not everything or (only.is_empty() and except.is_empty()),
    "--everything can't be given with --only or --except",
    not categories
      or (only.is_empty()
        and except.is_empty()
        and not (everything or accept_removals or accept_older_snapshot or rebuild)),
    "--categories can't be given with another option"

pub CommandLine is cli.Cli {
  folder as "FOLDER", only as "--only ID", except as "--except ID"
}

pub fn CommandLine.run_options(self) -> RunOptions {
  claim if succeeds {
    result.rebuild == @rebuild
      and result.accept_removals == @accept_removals
      and result.accept_older_snapshot == @accept_older_snapshot
      and last CommandLine.choice returned choice
      and identical(result.choice, choice)
  }

  RunOptions {
    rebuild: @rebuild,
    accept_removals: @accept_removals,
    accept_older_snapshot: @accept_older_snapshot,
    choice: @choice(),
  }
}

fn CommandLine.choice(self) -> Choice? {
  var rules = Map<Id, Rule>()
  for (rule, words) in [(Rule.only, @only), (Rule.except, @except)] {
    for word in words {
      id = id_of(word.text()) else fail invalid("--{rule.name} needs the id of a category")
      if rules.get_or_insert(id, rule) != rule {
        fail invalid("--only and --except both name {json.quote(id)}")
      }
    }
  }

  if rules.is_empty() and not @everything { none } else { Choice { rules } }
}

// An argument has some characters escaped, as a file's name does, but an id doesn't.
fn id_of(argument: Str) -> Id? { Id.of(try system.raw_name_bytes(argument).into_text()) }

fn invalid(message: Str) -> cli.Error {
  cli.invalid("follow-catalog", system.unquoted_line(message))
}
