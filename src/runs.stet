// The stages of one run, and when it saves its progress.
import io
import ./folders { Folder }
import ./followers { Follower, Reply }
import ./messages
import ./run_options { RunOptions }
import ./supplier { Supplier }

// A save writes the whole state, so one after every page would make a large catalog very slow.
const save_interval = 10s

pub fn follow(source: Supplier, path: Path, options: RunOptions) {
  // A run that's stopped short makes no edition, and no run makes two.
  claim before Follower.make_edition(_, _) { Follower.catch_up returned _ }
  claim Follower.make_edition.calls.size <= 1

  // Each stage gets this run's options.
  claim before Follower.catch_up(_, _, given, _) { identical(given, options) }
  claim before Follower.make_edition(_, given) { identical(given, options) }

  // A refusal is saved, and nothing is published after it.
  claim before Folder.publish(_, _) { Follower.make_edition never failed }
  claim after Follower.make_edition(_, _) failed _ { Folder.save called }

  // Once the folder is open, nothing is written without a check that it's still the same.
  claim never uses files except [folders.open, Folder.write, io.read, io.list_names]

  var folder = folders.open(path)
  var follower = folder.load()

  // Readers may have seen part of the last edition, so it's finished just as it was.
  if folder.is_behind(follower.edition) { folder.publish(follower) }

  read_and_save(edit follower, source, edit folder, options)
  follower.make_edition(options) catch e {
    // After an unknown id, this keeps the progress. After too many removals, it keeps the next run
    // from resuming the rebuild.
    folder.save(follower)
    fail e
  }

  for id in follower.edition.missing_categories() { messages.say(messages.missing_category(id)) }

  folder.publish(follower)
  Console.print(follower.edition.summary())
}

// Options aren't remembered, so a snapshot that the next run might not begin without them is saved
// as soon as it has begun.
fn must_save_at_once(reply: Reply, options: RunOptions) -> Bool {
  reply is :snapshot_start(_) and (options.rebuild or options.accept_older_snapshot)
}

// Reads the supplier's pages. Saves the progress from time to time, and if the supplier fails.
fn read_and_save(
  edit follower: Follower,
  source: Supplier,
  edit folder: Folder,
  options: RunOptions,
) {
  // A rebuild that was asked for is saved before anything after its first page is asked for.
  claim before Follower.ask(_, _, _, _) {
    if options.rebuild and Follower.ask called { Folder.save returned _ }
  }

  var saved_at = Clock.monotonic()
  follower.catch_up(source, options, (so_far, reply) => {
    if must_save_at_once(reply, options) or Clock.monotonic() - saved_at >= save_interval {
      folder.save(so_far)
      saved_at = Clock.monotonic()
    }
  }) catch e {
    if e is not io.Error(_) | folders.Refusal(_) { folder.save(follower) }
    fail e
  }
}
