// How far the supplier has been followed, and which page comes next.
import bytes { Bytes }
import error
import ./editions { Edition }
import ./replicas { Replica }
import ./supplier { Expired, SnapshotPage, Supplier, Token }

type Progress =
  | unstarted
  | in_snapshot(cursor: Token, feed_position: Token)
  | in_feed(position: Token)

type Standing = caught_up | behind

// This is all that one run leaves for the next. A page's changes and the step past it are taken
// together, so it can be saved whenever a call ends, even one that failed.
pub type Follower {
  progress: Progress = :unstarted,
  replica: Replica = Replica.new(0),
  pub readonly edition: Edition = Edition.new(),
}

pub Follower is Bytes { is_saved = true }

pub fn Follower.new() -> Follower { Follower {} }

// Reads pages until the feed has no more, and starts over if the saved position has expired.
// Between pages it calls `on_progress`.
pub fn Follower.catch_up<E>(edit self, source: Supplier, on_progress: fn(Follower) fails E) {
  var visited = Set<Progress>()
  loop {
    if not visited.add(@progress) { fail error.other("its pages go around in a circle") }
    standing = @read_page(source) catch Expired(_) {
      @progress = :unstarted

      // Starting over again could go on forever.
      if visited.has(:unstarted) {
        fail error.other("its snapshot expired while it was being read")
      }

      visited = Set()
      Log.line("follow-catalog: the saved position has expired, so the catalog is being rebuilt")
      continue
    }

    if standing is :caught_up { return }
    on_progress(self)
  }
}

fn Follower.read_page(edit self, source: Supplier) -> Standing {
  match @progress {
    :unstarted => {
      start = source.start_snapshot()
      if start.version < @edition.newest_version {
        fail error.other("its snapshot is older than the catalog that's already published")
      }

      // The old entries have to go, since the feed will never report what was deleted in the gap.
      @replica = Replica.new(start.version)
      @take_snapshot_page(start.page, start.position)
    }
    :in_snapshot(cursor, position) => @take_snapshot_page(source.snapshot_page(cursor), position)
    :in_feed(position) => {
      page = source.feed_page(position)
      @replica.apply_feed_page(page.changes)
      @progress = :in_feed(page.position)
      if not page.has_more { return :caught_up }
    }
  }

  :behind
}

fn Follower.take_snapshot_page(edit self, page: SnapshotPage, position: Token) {
  @replica.apply_snapshot_page(page.records)
  @progress = if page.next is some(cursor) {
    :in_snapshot(cursor, position)
  } else {
    :in_feed(position)
  }
}

// Moves are released only here, so that where a run was stopped can't affect which ones are made.
pub fn Follower.make_edition(edit self) {
  @replica.release_moves(@edition.catalog)
  @edition = @edition.next(@replica)
}
