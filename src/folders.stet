// The folder that holds the saved state and the published files. The state is the only source of
// truth, and an edition is written from it.
import crc
import file_details
import io
import json { Json }
import ./editions { Edition }
import ./followers { Follower }
import ./states

// No other run can use the folder until this is dropped. But the lock doesn't stop anyone from
// restoring the folder, or putting another at its path, so each write checks for that.
pub type Folder { path: Path, lock: io.Lock, known: Contents }

// What's in a folder, as far as a run could write over it. A missing file has no checksum.
data Contents { state: Checksum?, catalog: Checksum?, last_list: Int }

// A state ends with its own CRC-32, which makes a CRC-32 of the whole file a poor one.
type Checksum = u64

pub table Refusal | message: Str {
  busy            | "another run is using the folder"
  damaged_state   | "the file named state is damaged, or is from a newer release"
  foreign_catalog | "catalog.json wasn't published from the state that's in this folder"
  newer_list      | "the state is missing, or is older than a list in the folder named changes"
  no_edition      | "the folder has no edition"
  replaced        | "the folder was removed or replaced during this run, so the run has stopped"
  changed         | "the folder's files were restored or changed during this run, so the run has stopped"
}

pub fn open(path: Path) -> Folder {
  io.make_folders("{path}/changes")
  lock = io.lock("{path}/", wait: 0s) catch io.Error { reason: :busy, .. } { fail Refusal.busy }
  Folder { path, lock, known: read_contents(path) }
}

fn read_contents(path: Path) -> Contents {
  Contents {
    catalog: checksum_of("{path}/catalog.json"),
    state: checksum_of("{path}/state"),
    last_list: list_numbers(path).max() else 0,
  }
}

fn checksum_of(path: Path) -> Checksum? {
  file = io.open(path) catch io.Error { reason: :missing, .. } { return none }
  var checksum: Checksum = 0
  file.read_with(chunk => { checksum = crc.crc64(checksum, chunk) })
  checksum
}

// Lists and the catalog may have been deleted, since writing them again replaces nothing.
fn Folder.check_unchanged(self) {
  found = read_contents(@path)
  locked = file_details.metadata_of(@lock.file)
  at_path = io.stat(@path) else fail Refusal.replaced
  if (at_path.device, at_path.inode) != (locked.device, locked.inode) { fail Refusal.replaced }

  if found.state != @known.state
      or (found.catalog is not none and found.catalog != @known.catalog)
      or found.last_list > @known.last_list {
    fail Refusal.changed
  }
}

// Every file is written by this. The first check keeps even a draft out of someone else's folder.
// The second is for a change that came while the draft was being filled.
fn Folder.write(self, file: Path, fill: fn(fn([u8]) fails io.Error) fails io.Error) -> Checksum {
  claim before io.save_with(_, _, _) { Folder.check_unchanged returned _ } except [fill]

  @check_unchanged()
  var checksum: Checksum = 0
  io.save_with(file, add => {
    fill(chunk => add_chunk(chunk, edit checksum, add))
    @check_unchanged()
  })

  checksum
}

fn add_chunk(chunk: [u8], edit checksum: Checksum, add: fn([u8]) fails io.Error) {
  checksum = crc.crc64(checksum, chunk)
  add(chunk)
}

pub fn Folder.load(self) -> Follower {
  // What `save` wrote is read back exactly.
  claim every follower: Follower {
    if last io.read returned saved and states.holds(saved, follower) {
      succeeds and identical(result, follower)
    }
  }

  // A file that can't be decoded is never taken for a missing one.
  claim if last io.read returned saved and states.decode(saved) is none { fails }

  read_state(@path)
}

fn read_state(path: Path) -> Follower {
  saved = io.read("{path}/state") catch io.Error { reason: :missing, .. } { return Follower.new() }
  states.decode(saved) else fail Refusal.damaged_state
}

// This takes no lock, so that it never makes a run give way. A run saves the state before it
// publishes, so reading the state last can't make it seem older than the files.
pub fn last_edition(path: Path) -> Edition {
  claim never uses files except [io.read, io.list_names]

  published = read_published(path)
  edition = read_state(path).edition
  published.check_against(edition)
  if edition.number == 0 { fail Refusal.no_edition }
  edition
}

pub fn Folder.save(edit self, follower: Follower) {
  claim if succeeds { io.save_with returned _ and add_chunk.calls.size == 1 }
  claim if succeeds {
    any add_chunk(saved, _, _) returned _ {
      states.holds(saved, follower) and states.is_intact(saved)
    }
  }

  @known.state = @write("{@path}/state", add => add(states.encode(follower)))
}

data CatalogHeader is Json { edition: Size }

// Says whether the edition has yet to be published in full.
pub fn Folder.is_behind(self, edition: Edition) -> Bool {
  published = read_published(@path)
  published.check_against(edition)
  published.catalog < edition.number
}

// The editions whose files are here. Readers may have deleted any of the lists. With no
// catalog.json, `catalog` is 0.
data Published { lists: List<Int>, catalog: Size }

fn read_published(path: Path) -> Published {
  lists = list_numbers(path)
  contents = io.read("{path}/catalog.json") catch io.Error { reason: :missing, .. } {
    return Published { lists, catalog: 0 }
  }

  header = json.decode<CatalogHeader>(contents) catch _ { fail Refusal.foreign_catalog }
  Published { lists, catalog: header.edition }
}

fn list_numbers(path: Path) -> List<Int> {
  names = io.list_names("{path}/changes") catch io.Error { reason: :missing, .. } { return [] }
  names.filter_map(name => name.strip_suffix(".json")?.parse_digits(10))
}

// A list or a catalog that's ahead of the state's edition means that the state was lost or
// restored, and going on would replace lists that readers have used.
fn Published.check_against(self, edition: Edition) {
  if @lists.any(number => number > edition.number) { fail Refusal.newer_list }
  if @catalog > edition.number { fail Refusal.foreign_catalog }
}

// The state comes first, so that a run that's stopped here is finished with the same edition. The
// catalog comes last, so that a reader who sees an edition can also read its changes.
pub fn Folder.publish(edit self, follower: Follower) {
  claim before Edition.write_changes(_, _) {
    last Folder.save(_, saved) returned _ and identical(saved, follower)
  }

  claim before Edition.write_catalog(_, _) {
    Edition.write_changes returned _
      and io.save_with.calls.count(call => call.result is not none) == 2
  }

  edition = follower.edition
  @save(follower)
  _ = @write("{@path}/changes/{edition.number}.json", add => edition.write_changes(add))
  @known.last_list = edition.number
  @known.catalog = @write("{@path}/catalog.json", add => edition.write_catalog(add))
}
