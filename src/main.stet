// follow-catalog FOLDER
//
// Brings the catalog in FOLDER up to date with the supplier at SUPPLIER_URL, and publishes it as a
// new edition.
import cli
import io
import system
import ./folders
import ./followers { Follower }
import ./supplier { Supplier }

// Brings a local catalog up to date with the supplier at SUPPLIER_URL. If the supplier needs a
// bearer token, set SUPPLIER_TOKEN.
data Options {
  folder: cli.File,  // where the catalog is kept
}

Options is cli.Cli { folder as "FOLDER" }

table Problem | exit_code: u8 {
  supplier    | 1
  settings    | 2
  folder      | 3
}

fn follow(source: Supplier, path: Path) {
  folder = folders.open(path)
  var follower = Follower.new()
  follower.catch_up(source)
  follower.make_edition()
  folder.publish(follower)
  Console.print(follower.edition.summary())
}

fn report(problem: Problem, message: Str) -> u8 {
  io.report(problem.exit_code, "follow-catalog: {system.unquoted_line(message)}")
}

fn main() -> u8 {
  options = cli.read<Options>("follow-catalog") catch e { return cli.report(e) }
  source = supplier.from_settings() catch e { return report(:settings, "{e}") }
  follow(source, options.folder.path()) catch e {
    return match e {
      io.Error(failure) => report(:folder, "{failure}")
      else => report(:supplier, "can't follow the supplier: {e}")
    }
  }

  0
}
