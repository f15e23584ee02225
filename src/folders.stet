// The folder that holds the saved state and the published files. The state is the only source of
// truth, and an edition is written from it.
import io
import json { Json }
import ./editions { Edition }
import ./followers { Follower }
import ./states

// No other run can use the folder until this is dropped.
pub type Folder { path: Path, lock: io.Lock }

pub table Refusal | message: Str {
  busy            | "another run is using the folder"
  damaged_state   | "the file named state is damaged, or is from a newer release"
  foreign_catalog | "catalog.json wasn't published from the state that's in this folder"
  newer_list      | "the state is missing, or is older than a list in the folder named changes"
  no_edition      | "the folder has no edition"
}

pub fn open(path: Path) -> Folder {
  io.make_folders("{path}/changes")
  lock = io.lock("{path}/", wait: 0s) catch io.Error { reason: :busy, .. } { fail Refusal.busy }
  Folder { path, lock }
}

pub fn Folder.load(self) -> Follower {
  // What `save` wrote is read back exactly.
  claim every follower: Follower {
    if last io.read returned saved and states.holds(saved, follower) {
      succeeds and identical(result, follower)
    }
  }

  // A file that can't be decoded is never taken for a missing one.
  claim if last io.read returned saved and states.decode(saved) is none { fails }

  read_state(@path)
}

fn read_state(path: Path) -> Follower {
  saved = io.read("{path}/state") catch io.Error { reason: :missing, .. } { return Follower.new() }
  states.decode(saved) else fail Refusal.damaged_state
}

// This takes no lock, so that it never makes a run give way. A run saves the state before it
// publishes, so reading the state last can't make it seem older than the files.
pub fn last_edition(path: Path) -> Edition {
  claim never uses files except [io.read, io.list_names]

  published = read_published(path)
  edition = read_state(path).edition
  published.check_against(edition)
  if edition.number == 0 { fail Refusal.no_edition }
  edition
}

pub fn Folder.save(self, follower: Follower) {
  claim if succeeds {
    any io.save(_, saved, _) returned _ {
      states.holds(saved, follower) and states.is_intact(saved)
    }
  }

  io.save("{@path}/state", states.encode(follower))
}

data CatalogHeader is Json { edition: Size }

// Says whether the edition has yet to be published in full.
pub fn Folder.is_behind(self, edition: Edition) -> Bool {
  published = read_published(@path)
  published.check_against(edition)
  published.catalog < edition.number
}

// The editions whose files are here. Readers may have deleted any of the lists. With no
// catalog.json, `catalog` is 0.
data Published { lists: List<Int>, catalog: Size }

fn read_published(path: Path) -> Published {
  names = io.list_names("{path}/changes") catch io.Error { reason: :missing, .. } { List<Text>() }
  lists = names.filter_map(name => name.strip_suffix(".json")?.parse_digits(10))
  contents = io.read("{path}/catalog.json") catch io.Error { reason: :missing, .. } {
    return Published { lists, catalog: 0 }
  }

  header = json.decode<CatalogHeader>(contents) catch _ { fail Refusal.foreign_catalog }
  Published { lists, catalog: header.edition }
}

// A list or a catalog that's ahead of the state's edition means that the state was lost or
// restored, and going on would replace lists that readers have used.
fn Published.check_against(self, edition: Edition) {
  if @lists.any(number => number > edition.number) { fail Refusal.newer_list }
  if @catalog > edition.number { fail Refusal.foreign_catalog }
}

// The state comes first, so that a run that's stopped here is finished with the same edition. The
// catalog comes last, so that a reader who sees an edition can also read its changes.
pub fn Folder.publish(self, follower: Follower) {
  claim before io.save_with(_, _, _) {
    last Folder.save(_, saved) returned _ and identical(saved, follower)
  }

  claim before Edition.write_catalog(_, _) {
    Edition.write_changes returned _ and io.save_with returned _
  }

  edition = follower.edition
  @save(follower)
  io.save_with("{@path}/changes/{edition.number}.json", add => edition.write_changes(add))
  io.save_with("{@path}/catalog.json", add => edition.write_catalog(add))
}
