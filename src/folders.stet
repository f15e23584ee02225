// The folder that holds the published files.
import io
import ./followers { Follower }

pub type Folder { path: Path }

pub fn open(path: Path) -> Folder {
  io.make_folders("{path}/changes")
  Folder { path }
}

// The catalog comes last, so that a reader who sees an edition can also read its changes.
pub fn Folder.publish(self, follower: Follower) {
  edition = follower.edition
  io.save_with("{@path}/changes/{edition.number}.json", add => edition.write_changes(add))
  io.save_with("{@path}/catalog.json", add => edition.write_catalog(add))
}
