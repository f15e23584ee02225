// How far the supplier has been followed, and which page comes next.
part follower_rules, proofs/followers

import bytes { Bytes }
import error
import ./catalogs { Catalog, Loss }
import ./editions { Edition }
import ./records { Id, Key, VersionOrZero }
import ./replicas { Replica }
import ./run_options { RunOptions }
import ./supplier { Expired, FeedPage, SnapshotPage, SnapshotStart, Supplier, Token }

type Progress =
  | unstarted
  | in_snapshot(cursor: Token, feed_position: Token)
  | in_feed(position: Token)

// What one call to the supplier brings.
pub type Reply =
  | snapshot_start(SnapshotStart)
  | snapshot_page(SnapshotPage, feed_position: Token)
  | feed_page(FeedPage)
  | expired

// What a rebuild would have removed, if it hadn't been refused. The next run takes a fresh
// snapshot, unless the follower is back in the feed.
pub data TooManyRemovals { scope: Scope, products: Loss, variants: Loss, is_back_in_feed: Bool }

pub type Scope = full_catalog | chosen_part

fn Scope.catalog_of(self, edition: Edition) -> read Catalog {
  match self {
    :full_catalog => edition.catalog
    :chosen_part => edition.chosen_part()
  }
}

// The version of a snapshot that was refused, and the newer one that the last edition had seen.
pub data OlderSnapshot { version: VersionOrZero, catalog_version: VersionOrZero }

// The ids that a new choice names by mistake.
pub data UnknownCategories { ids: List<Id> }

// A position in the feed that hadn't expired when a rebuild left it, and all that had been read up
// to there.
data Fallback { position: Token, replica: Replica }

// This is all that one run leaves for the next. A page's changes and the step past it are taken
// together, so it can be saved whenever a call ends, even one that failed.
pub type Follower {
  progress: Progress = :unstarted,
  replica: Replica = Replica.new(0),
  pub readonly edition: Edition = Edition.new(),
  // Whether the replica is from a snapshot that no edition has been made of yet.
  is_rebuilding: Bool = false,
  // Where to go back to if the rebuild is refused. Only one that the shop asked for has this.
  fallback: Fallback? = none,
}
  claim every method {
    if (old self).is_sound() { @is_sound() }
  }

pub Follower is Bytes {
  is_saved = true
  version = 2

  // Those releases never took a snapshot that was older than the edition, and only an edition gives
  // records places.
  fn upgrade(take old: FollowerV1) -> Follower {
    is_rebuilding = old.replica.snapshot_version >= old.edition.newest_version
      and not old.replica.has_placed_anything()
    Follower { progress: old.progress, replica: old.replica, edition: old.edition, is_rebuilding }
  }
}

// What releases saved before rebuilds were limited, up to the layout 0007 in saved/.
data FollowerV1 {
  progress: Progress = :unstarted,
  replica: Replica = Replica.new(0),
  edition: Edition = Edition.new(),
}

pub FollowerV1 is Bytes

// A new follower is sound, and every method keeps it so.
pub spec fn Follower.is_sound(self) -> Bool {
  @replica.is_sound(@edition.catalog)
    and if @fallback is some(fallback) {
      @is_rebuilding and fallback.replica.is_sound(@edition.catalog)
    }
}

pub fn Follower.new() -> Follower {
  claim result.is_sound()

  proof replicas.a_new_replica_is_sound(0, Edition.new().catalog)
  Follower {}
}

// Reads pages until the feed has no more. It begins at a fresh snapshot if the saved position has
// expired, or with `--rebuild`. Between pages, it calls `on_progress` with the one just taken in.
pub fn Follower.catch_up<E>(
  edit self,
  source: Supplier,
  options: RunOptions,
  on_progress: fn(Follower, Reply) fails E,
) {
  // However it ends, it has taken in each reply whole, and has done nothing else.
  claim (old self).leads_to(self, replies())
  claim if succeeds { @progress is :in_feed(_) }
  claim if succeeds {
    replies().last() is some(:feed_page(page)) and not page.has_more
  }

  claim before Follower.ask(asking, _, _, _) { (old self).leads_to(asking, replies()) }

  // It asks for the page after its position, except at first with `--rebuild`.
  claim before Follower.ask(asking, _, from, _) {
    from
      == if options.rebuild and replies().is_empty() { Progress.unstarted } else { asking.progress }
  }

  // A snapshot that's older than the edition is taken just if that's accepted.
  claim options.accept_older_snapshot or not has_older_snapshot(replies(), old @edition)
  claim before Follower.ask(_, _, _, given) { identical(given, options) }

  // What `--rebuild` begins is limited like any rebuild. Nothing else gives the follower a
  // fallback.
  claim if succeeds and options.rebuild { @is_rebuilding }
  claim options.rebuild or identical(@fallback, old @fallback)

  // The saved progress stands until the snapshot's first page has arrived.
  var next = if options.rebuild { Progress.unstarted } else { @progress }
  var visited = Set<Progress>()
  loop {
    invariant (old self).leads_to(self, replies())
    invariant if (old self).is_sound() { @is_sound() }
    invariant @edition.newest_version == old @edition.newest_version
    invariant options.accept_older_snapshot or not has_older_snapshot(replies(), old @edition)
    invariant next
      == if options.rebuild and replies().is_empty() { Progress.unstarted } else { @progress }
    invariant if options.rebuild {
      replies().is_empty() or @is_rebuilding
    } else {
      identical(@fallback, old @fallback)
    }

    if not visited.add(next) { fail error.other("its pages go around in a circle") }
    reply = @ask(source, next, options)
    @take_in(reply)
    next = @progress
    match reply {
      :expired => {
        // Taking one snapshot after another could go on forever.
        if visited.has(:unstarted) {
          fail error.other("its snapshot expired while it was being read")
        }

        visited = Set()
        Log.line("follow-catalog: the saved position has expired, so the catalog is being rebuilt")
      }
      :feed_page(page) if not page.has_more => return
      else => on_progress(self, reply)
    }
  }
}

spec fn replies() -> [Reply] { Follower.ask.calls.filter_map(call => call.result) }

fn Follower.expects(self, reply: Reply) -> Bool {
  match reply {
    :snapshot_start(_) => true
    :snapshot_page(_, position) => @progress is :in_snapshot(_, saved) and saved == position
    :feed_page(_) => @progress is :in_feed(_)
    :expired => true
  }
}

fn Follower.ask(self, source: Supplier, from: Progress, options: RunOptions) -> Reply {
  proved require from is :unstarted or from == @progress
  claim if succeeds {
    @expects(result) and (result is :snapshot_start(_)) == (from is :unstarted)
  }

  // A snapshot is refused just if it's older than the edition, and that isn't accepted.
  claim if last Supplier.start_snapshot returned start {
    succeeds == (options.accept_older_snapshot or start.version >= @edition.newest_version)
  }

  claim if fails OlderSnapshot(older) {
    not options.accept_older_snapshot
      and older.catalog_version == @edition.newest_version
      and last Supplier.start_snapshot returned start
      and older.version == start.version
  }

  // It asks for the page after `from`, and returns that page as it came.
  claim before Supplier.feed_page(_, position) { from == :in_feed(position) }
  claim before Supplier.snapshot_page(_, cursor) {
    from is :in_snapshot(saved, _) and saved == cursor
  }

  claim if succeeds {
    match result {
      :snapshot_start(start) =>
        last Supplier.start_snapshot returned sent and identical(sent, start)
      :snapshot_page(page, _) => last Supplier.snapshot_page returned sent and identical(sent, page)
      :feed_page(page) => last Supplier.feed_page returned sent and identical(sent, page)
      :expired => true
    }
  }

  match from {
    :unstarted => {
      start = source.start_snapshot()
      if start.version < @edition.newest_version and not options.accept_older_snapshot {
        fail OlderSnapshot { version: start.version, catalog_version: @edition.newest_version }
      }

      Reply.snapshot_start(start)
    }
    :in_snapshot(cursor, position) => Reply.snapshot_page(source.snapshot_page(cursor), position)
    :in_feed(position) => Reply.feed_page(source.feed_page(position))
  } catch Expired(_) {
    Reply.expired
  }
}

fn Follower.take_in(edit self, reply: Reply) {
  proved require @expects(reply)
  claim identical(@edition, old @edition)
  claim @is_rebuilding == (old @is_rebuilding or reply is :snapshot_start(_))

  // Only a snapshot that takes the follower from the feed into a rebuild sets the fallback.
  claim if reply is :snapshot_start(_)
      and not old @is_rebuilding
      and old @progress is :in_feed(position) {
    identical(@fallback, some(Fallback { position, replica: old @replica }))
  } else {
    identical(@fallback, old @fallback)
  }

  // Every change in the page reaches its record, and the next page is the one after it.
  claim match reply {
    :snapshot_start(start) => @replica.has_merged(Replica.new(start.version), start.page.records, 0)
      and @progress == progress_after(start.page, start.position)
    :snapshot_page(page, position) => @replica.has_merged(old @replica, page.records, 0)
      and @progress == progress_after(page, position)
    :feed_page(page) => @replica.has_merged(
      old @replica,
      page.changes,
      old @replica.snapshot_version,
    ) and @progress == :in_feed(page.position)
    :expired => identical(@replica, old @replica) and @progress is :unstarted
  }

  match reply {
    :snapshot_start(start) => {
      // The old entries have to go, since the feed will never report what was deleted in the gap.
      replica = replace(edit @replica, Replica.new(start.version))
      if not @is_rebuilding and @progress is :in_feed(position) {
        @fallback = Fallback { position, replica }
      }

      @is_rebuilding = true
      proof replicas.a_new_replica_is_sound(start.version, @edition.catalog)
      @take_snapshot_page(start.page, start.position)
    }
    :snapshot_page(page, position) => @take_snapshot_page(page, position)
    :feed_page(page) => {
      @replica.apply_feed_page(page.changes)
      proof replicas.a_page_keeps_it_sound(
        old @replica,
        @replica,
        page.changes,
        old @replica.snapshot_version,
        @edition.catalog,
      )
      @progress = :in_feed(page.position)
    }
    :expired => @progress = :unstarted
  }
}

spec fn progress_after(page: SnapshotPage, position: Token) -> Progress {
  cursor = page.next else return :in_feed(position)
  :in_snapshot(cursor, position)
}

fn Follower.take_snapshot_page(edit self, page: SnapshotPage, position: Token) {
  @replica.apply_snapshot_page(page.records)
  proof replicas.a_page_keeps_it_sound(old @replica, @replica, page.records, 0, @edition.catalog)
  @progress = if page.next is some(cursor) {
    :in_snapshot(cursor, position)
  } else {
    :in_feed(position)
  }
}

// Moves are released only here, so that where a run was stopped can't affect which ones are made.
// The claims' terms are in editions.stet and follower_rules.stet.
pub fn Follower.make_edition(edit self, options: RunOptions) {
  require @progress is :in_feed(_)

  // The edition follows the last one, by this run's choice or else the last one's, and breaks no
  // limit.
  claim if succeeds {
    @edition.number == old @edition.number + 1
      and @edition.lists_changes_since(old @edition)
      and @edition.is_chosen_by(options.choice else old @edition.choice)
      and not has_unknown_id(old @edition, @edition)
      and (both_keep_half(old @edition, @edition) or not (old self).is_limited(options))
  }

  // It shows what has arrived. No change is lost, and each move that can be made has been.
  claim if succeeds {
    @edition.shows(@replica, old @edition)
      and @replica.has_only_moved(old @replica)
      and @replica.holds_only_blocked_moves(@edition.catalog)
  }

  // The choice has no say in the replica or the full catalog.
  claim if succeeds {
    identical((old @replica).after_moves(old @edition.catalog), @replica)
      and identical(@edition.catalog, @replica.catalog(old @edition.catalog))
  }

  // A refusal has a reason in the edition that would have been made. After too many removals the
  // rebuild is discarded, and after an unknown id nothing has changed.
  claim before Edition.next(_, _, used) { identical(used, options.choice else old @edition.choice) }
  claim if fails TooManyRemovals(_) {
    last Edition.next returned refused
      and not both_keep_half(@edition, refused)
      and (old self).is_limited(options)
      and @has_discarded_rebuild(old self)
  }

  claim if fails UnknownCategories(_) {
    last Edition.next returned refused
      and has_unknown_id(@edition, refused)
      and identical(self, old self)
  }

  // Any rebuild is over, unless an id was unknown.
  claim fails UnknownCategories(_) or (not @is_rebuilding and @fallback is none)

  // If it began sound, what stands is kept, what's gone stays gone, and no loop is found.
  claim if (old self).is_sound() { @keeps_what_stands(old self) }
  claim if succeeds and (old self).is_sound() {
    @has_just_published() and @has_retired_what_was_gone(old self)
  }

  claim before replicas.found_a_loop() { not (old self).is_sound() }

  choice = options.choice else @edition.choice
  new_ids = choice.ids_not_in(@edition.choice)
  is_limited = @is_rebuilding and not options.accept_removals

  // Whether an id is known can depend on the moves, which have to be taken back if it isn't. The
  // copy is large, so it's only made if there's an id to check.
  unmoved = if new_ids.is_empty() { none } else { some(copy @replica) }
  @replica.release_moves(@edition.catalog)
  next = @edition.next(@replica, choice)

  if is_limited and @too_many_removals(:full_catalog, next) is some(refusal) {
    @discard_rebuild()
    fail refusal
  }

  if take unmoved is some(replica) {
    unknown = next.missing_categories().filter(id => new_ids.has(id))
    if not unknown.is_empty() {
      @replica = replica
      fail UnknownCategories { ids: unknown }
    }
  }

  if is_limited and @too_many_removals(:chosen_part, next) is some(refusal) {
    @discard_rebuild()
    fail refusal
  }

  @edition = next
  @is_rebuilding = false
  @fallback = none
  proof replicas.a_listed_product_stands(@replica, old @edition.catalog, @edition.catalog)
  proof replicas.what_stands_is_kept(old @replica, @replica, old @edition.catalog, @edition.catalog)
  proof replicas.an_edition_keeps_it_sound(
    old @replica,
    @replica,
    old @edition.catalog,
    @edition.catalog,
  )
}

// It's none if `next` keeps at least half of the products, and half of the variants.
fn Follower.too_many_removals(self, scope: Scope, next: Edition) -> TooManyRemovals? {
  claim (result is none) == match scope {
    :full_catalog => keeps_half(@edition.catalog, next.catalog)
    :chosen_part => keeps_half(@edition.chosen_part(), next.chosen_part())
  }

  before = scope.catalog_of(@edition)
  after = scope.catalog_of(next)
  (products, variants) = (before.loss_of(:product, after), before.loss_of(:variant, after))
  if not products.is_over_half() and not variants.is_over_half() { return none }
  TooManyRemovals { scope, products, variants, is_back_in_feed: @fallback is not none }
}

// Goes back to the fallback, or else leaves the follower to take a fresh snapshot.
fn Follower.discard_rebuild(edit self) {
  if @fallback.take() is some(fallback) {
    @progress = :in_feed(fallback.position)
    @replica = fallback.replica
  } else {
    @progress = :unstarted
    @replica = Replica.new(@edition.newest_version)
  }

  @is_rebuilding = false
  proof replicas.a_new_replica_is_sound(@edition.newest_version, @edition.catalog)
}
