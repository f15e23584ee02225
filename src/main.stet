// follow-catalog [--rebuild] [--accept-removals] [--accept-older-snapshot] [--only ID]...
//   [--except ID]... [--everything] FOLDER
// follow-catalog --categories FOLDER
//
// Brings the catalog in FOLDER up to date with the supplier at SUPPLIER_URL, and publishes the
// chosen part of it as a new edition. The second form only lists the last edition's categories.
import cli
import error
import io
import json
import ./command_line { CommandLine }
import ./folders
import ./followers { OlderSnapshot, TooManyRemovals, UnknownCategories }
import ./messages
import ./runs
import ./supplier

table Problem | exit_code: u8 {
  supplier    | 1
  settings    | 2
  folder      | 3
}

pub fn main() -> u8 {
  // The run gets the options of the command line that was read.
  claim before runs.follow(_, _, options) {
    any cli.read<CommandLine>(_, _, _, _, _) returned line {
      last CommandLine.run_options(asked) returned given
        and identical(asked, line)
        and identical(given, options)
    }
  }

  line = cli.read<CommandLine>("follow-catalog") catch e { return cli.report(e) }
  carry_out(line) catch e {
    match e {
      io.Error(failure) => report(:folder, "{failure}")
      folders.Refusal(refusal) => report(:folder, refusal.message)
      error.Error(failure) => {
        report(:supplier, "can't follow the supplier: {failure.operator_message()}")
      }
      json.Error(failure) => report(:supplier, "can't read the supplier's reply: {failure}")
      OlderSnapshot(older) => report(:supplier, messages.older_snapshot(older))
      TooManyRemovals(removals) => report(:supplier, messages.too_many_removals(removals))
      UnknownCategories(unknown) => report(:settings, messages.unknown_categories(unknown))
    }
  }
}

// Reports a wrong argument or setting itself, and leaves every later failure to main.
fn carry_out(line: CommandLine) -> u8 {
  if line.categories {
    list_categories(line.folder.path())
    return 0
  }

  options = line.run_options() catch e { return cli.report(e) }
  source = supplier.from_settings() catch e { return report(:settings, "{e}") }
  runs.follow(source, line.folder.path(), options)
  0
}

fn list_categories(path: Path) {
  claim never uses files except [folders.last_edition]

  for line in folders.last_edition(path).category_lines() { Console.print(line) }
}

fn report(problem: Problem, message: Str) -> u8 {
  messages.say(message)
  problem.exit_code
}
