// The folder that holds the saved state and the published files. The state is the only source of
// truth, and an edition is written from it.
import crc
import file_details
import io
import json { Json }
import ./editions { Edition }
import ./followers { Follower }
import ./states

// No other run can use the folder until this is dropped. But the lock doesn't stop anyone from
// restoring the folder, or putting another at its path, so each write checks for that.
pub type Folder { path: Path, lock: io.Lock, known: Contents }

// The files that a run writes.
type Target = state | list(edition: Int) | catalog

// What's in a folder, as far as a run could write over it. A missing file has no checksum, and with
// no lists, `last_list` is 0.
data Contents { state: Checksum?, catalog: Checksum?, last_list: Int }

// A state ends with its own CRC-32, which makes a CRC-32 of the whole file a poor one.
type Checksum = u64

pub table Refusal | message: Str {
  busy            | "another run is using the folder"
  damaged_state   | "the file named state is damaged, or is from a newer release"
  foreign_catalog | "catalog.json wasn't published from the state that's in this folder"
  newer_list      | "the state is missing, or is older than a list in the folder named changes"
  no_edition      | "the folder has no edition"
  replaced        | "the folder was removed or replaced during this run, so the run has stopped"
  changed         | "the folder's files were restored or changed during this run, so the run has stopped"
}

pub fn open(path: Path) -> Folder {
  io.make_folders("{path}/changes")
  lock = io.lock("{path}/", wait: 0s) catch io.Error { reason: :busy, .. } { fail Refusal.busy }
  Folder { path, lock, known: read_contents(path) }
}

fn Target.path_in(self, folder: Path) -> Path {
  match self {
    :state => "{folder}/state"
    :list(edition) => "{folder}/changes/{edition}.json"
    :catalog => "{folder}/catalog.json"
  }
}

// ## Reading

// The catalog is read before the state. A missing catalog passes `check_unchanged`, so a folder
// that was emptied between the two would otherwise seem unchanged.
fn read_contents(path: Path) -> Contents {
  Contents {
    catalog: checksum_of(Target.catalog.path_in(path)),
    state: checksum_of(Target.state.path_in(path)),
    last_list: last_list(path),
  }
}

fn checksum_of(path: Path) -> Checksum? {
  file = io.open(path) catch io.Error { reason: :missing, .. } { return none }
  var checksum: Checksum = 0
  file.read_with(chunk => { checksum = crc.crc64(checksum, chunk) })
  checksum
}

// Readers may have deleted any of the lists.
fn last_list(path: Path) -> Int {
  names = io.list_names("{path}/changes") catch io.Error { reason: :missing, .. } { return 0 }
  names.filter_map(name => name.strip_suffix(".json")?.parse_digits(10)).max() else 0
}

data CatalogHeader is Json { edition: Size }

// It's 0 if there's no catalog.json. This parses the whole file, which is too slow for each write.
fn catalog_edition(path: Path) -> Size {
  text = io.read(Target.catalog.path_in(path)) catch io.Error { reason: :missing, .. } { return 0 }
  header = json.decode<CatalogHeader>(text) catch _ { fail Refusal.foreign_catalog }
  header.edition
}

pub fn Folder.load(self) -> Follower {
  // What `save` wrote is read back exactly.
  claim every follower: Follower {
    if last io.read returned saved and states.holds(saved, follower) {
      succeeds and identical(result, follower)
    }
  }

  // A file that can't be decoded is never taken for a missing one.
  claim if last io.read returned saved and states.decode(saved) is none { fails }

  read_state(@path)
}

fn read_state(path: Path) -> Follower {
  saved = io.read(Target.state.path_in(path)) catch io.Error { reason: :missing, .. } {
    return Follower.new()
  }

  states.decode(saved) else fail Refusal.damaged_state
}

// This takes no lock, so that it never makes a run give way. A run saves the state before it
// publishes, so reading the state last can't make it seem older than the files.
pub fn last_edition(path: Path) -> Edition {
  claim never uses files except [io.read, io.list_names]

  (list, catalog) = (last_list(path), catalog_edition(path))
  edition = read_state(path).edition
  check_none_is_ahead(edition, list, catalog)
  if edition.number == 0 { fail Refusal.no_edition }
  edition
}

// Says whether the edition has yet to be published in full.
pub fn Folder.is_behind(self, edition: Edition) -> Bool {
  (list, catalog) = (last_list(@path), catalog_edition(@path))
  check_none_is_ahead(edition, list, catalog)
  catalog < edition.number
}

// A list or a catalog that's ahead of the state's edition means that the state was lost or
// restored, and going on would replace lists that readers have used.
fn check_none_is_ahead(edition: Edition, list: Int, catalog: Int) {
  if list > edition.number { fail Refusal.newer_list }
  if catalog > edition.number { fail Refusal.foreign_catalog }
}

// ## Writing

pub fn Folder.save(edit self, follower: Follower) {
  claim if succeeds { io.save_with returned _ and add_chunk.calls.size == 1 }
  claim if succeeds {
    any add_chunk(saved, _, _) returned _ {
      states.holds(saved, follower) and states.is_intact(saved)
    }
  }

  @write(:state, add => add(states.encode(follower)))
}

// The state comes first, so that a run that's stopped here is finished with the same edition. The
// catalog comes last, so that a reader who sees an edition can also read its changes.
pub fn Folder.publish(edit self, follower: Follower) {
  claim before Edition.write_changes(_, _) {
    last Folder.save(_, saved) returned _ and identical(saved, follower)
  }

  // `write_changes` only fills a draft. The list is in place once its `io.save_with` has returned,
  // and that's the second to do so, after the state's.
  claim before Edition.write_catalog(_, _) {
    Edition.write_changes returned _
      and io.save_with.calls.count(call => call.result is not none) == 2
  }

  edition = follower.edition
  @save(follower)
  @write(:list(edition.number), add => edition.write_changes(add))
  @write(:catalog, add => edition.write_catalog(add))
}

// Every file is written by this, which keeps `known` up to date. The first check keeps even a draft
// out of someone else's folder. The second is for a change that came while the draft was filled.
fn Folder.write(edit self, target: Target, fill: fn(fn([u8]) fails io.Error) fails io.Error) {
  claim before io.save_with(_, _, _) { Folder.check_unchanged returned _ } except [fill]

  @check_unchanged()
  var checksum: Checksum = 0
  io.save_with(target.path_in(@path), add => {
    fill(chunk => add_chunk(chunk, edit checksum, add))
    @check_unchanged()
  })

  match target {
    :state => @known.state = checksum
    :list(edition) => @known.last_list = edition
    :catalog => @known.catalog = checksum
  }
}

// This is a function so that the claims of `Folder.save` can say which bytes are written. A claim
// can ask about a function's calls, but not about those of a closure such as `add`.
fn add_chunk(chunk: [u8], edit checksum: Checksum, add: fn([u8]) fails io.Error) {
  checksum = crc.crc64(checksum, chunk)
  add(chunk)
}

// The order of these steps matters. Reading the files can take seconds, so the folder's identity is
// looked up afterward, which catches a swap in that time. It's judged first, so that a folder which
// was replaced isn't reported as one whose files have changed.
fn Folder.check_unchanged(self) {
  found = read_contents(@path)
  locked = file_details.metadata_of(@lock.file)
  at_path = io.stat(@path) else fail Refusal.replaced
  if (at_path.device, at_path.inode) != (locked.device, locked.inode) { fail Refusal.replaced }

  // Lists and the catalog may have been deleted, since writing them again replaces nothing.
  if found.state != @known.state
      or (found.catalog is not none and found.catalog != @known.catalog)
      or found.last_list > @known.last_list {
    fail Refusal.changed
  }
}
