// The terms of the claims about a follower, and the rules that are proved of any series of replies
// from the supplier. None of this runs.
part of followers

// ## A run is the replies that it got

spec fn Follower.leads_to(self, end: Follower, replies: [Reply]) -> Bool {
  @after_all(replies) is some(follower) and identical(follower, end)
}

// It's none unless each reply is one that the follower could have been given at that point.
spec fn Follower.after_all(self, replies: [Reply]) -> Follower? {
  last = replies.last() else return self
  earlier = @after_all(replies[..replies.size - 1]) else return none
  earlier.after(last)
}

fn Follower.after(self, reply: Reply) -> Follower? {
  if not @expects(reply) { return none }
  var follower = copy self
  follower.take_in(reply)
  follower
}

// It's none if the feed hasn't been reached, or the rebuild or the choice is refused.
fn Follower.after_edition(self, options: RunOptions) -> Follower? {
  if @progress is not :in_feed(_) { return none }
  var follower = copy self
  follower.make_edition(options) catch _ { return none }
  follower
}

// A run that saves after some replies, and is resumed for the rest, ends as one that never stopped.
pub proof fn stopping_changes_nothing(
  start: Follower,
  stopped: Follower,
  end: Follower,
  first: [Reply],
  rest: [Reply],
) {
  require start.leads_to(stopped, first)
  claim stopped.leads_to(end, rest) == start.leads_to(end, first + rest)
}

// ## When a product may leave

// What holds as soon as an edition has been made.
spec fn Follower.has_just_published(self) -> Bool {
  @is_sound() and @progress is :in_feed(_) and every key, _ in @edition.catalog.records {
    key.kind is not :product or @replica.stands(key)
  }
}

// Whether each category or product that was published and still stands is in the full catalog.
spec fn Follower.keeps_what_stands(self, before: Follower) -> Bool {
  every key, _ in before.edition.catalog.records {
    if key.kind is not :variant and before.replica.stands(key) { @edition.catalog.records.has(key) }
  }
}

spec fn lists(page: SnapshotPage, key: Key) -> Bool {
  page.records.any(record => record.key == key)
}

// Whether the latest snapshot among these replies lacks the record, or the feed has since deleted
// it.
spec fn is_reported_gone(key: Key, replies: [Reply]) -> Bool {
  last = replies.last() else return false
  was_gone = is_reported_gone(key, replies[..replies.size - 1])
  match last {
    :snapshot_start(start) => not lists(start.page, key)
    :snapshot_page(page, _) => was_gone and not lists(page, key)
    :feed_page(page) =>
      was_gone or page.changes.any(change => change.key == key and change.action is :delete)
    :expired => was_gone
  }
}

// A product is in the next edition's full catalog too, unless the replies in between report it
// gone.
pub proof fn a_product_leaves_only_if_reported_gone(
  start: Follower,
  replies: [Reply],
  end: Follower,
  options: RunOptions,
  key: Key,
) {
  require start.has_just_published(), start.leads_to(end, replies)
  require key.kind is :product, start.edition.catalog.records.has(key)
  claim if end.after_edition(options) returns some(next) {
    next.edition.catalog.records.has(key) or is_reported_gone(key, replies)
  }

  stands_until_reported_gone(start, replies, key)
}

// ## When a deleted record may return

// Whether the record is gone as of this version, and an edition has been made since.
spec fn Follower.has_retired(self, key: Key, version: Int) -> Bool {
  @replica.gone_as_of(key) is some(gone_at)
    and gone_at >= version
    and @edition.newest_version >= version
}

spec fn Follower.has_retired_what_was_gone(self, before: Follower) -> Bool {
  every key: Key {
    if before.replica.gone_as_of(key) is some(version) { @has_retired(key, version) }
  }
}

spec fn brings_back(reply: Reply, key: Key, version: Int) -> Bool {
  match reply {
    :snapshot_start(start) => lists(start.page, key)
    :snapshot_page(page, _) => lists(page, key)
    :feed_page(page) => replicas.has_put_after(page.changes, key, version)
    :expired => false
  }
}

spec fn has_older_snapshot(replies: [Reply], edition: Edition) -> Bool {
  any reply in replies {
    reply is :snapshot_start(start) and start.version < edition.newest_version
  }
}

// A deleted record stays gone through any number of rebuilds, unless a snapshot lists it or the
// feed has a newer whole record. Only `--accept-older-snapshot` lets in an older snapshot.
pub proof fn only_a_newer_record_undoes_a_deletion(
  start: Follower,
  replies: [Reply],
  key: Key,
  version: Int,
) {
  require start.has_retired(key, version), not has_older_snapshot(replies, start.edition)
  require every reply in replies { not brings_back(reply, key, version) }
  claim if start.after_all(replies) is some(end) { end.has_retired(key, version) }

  if replies.last() is some(last) {
    spec earlier = replies[..replies.size - 1]
    only_a_newer_record_undoes_a_deletion(start, earlier, key, version)
    replies_only_begin_rebuilds(start, earlier)
  }
}

// ## How much a rebuild may remove

spec fn Follower.is_limited(self, options: RunOptions) -> Bool {
  @is_rebuilding and not options.accept_removals
}

// Whether this is back at the fallback of `before`, or if that had none, needs a fresh snapshot.
spec fn Follower.has_discarded_rebuild(self, before: Follower) -> Bool {
  identical(@edition, before.edition) and match before.fallback {
    some(fallback) =>
      @progress == :in_feed(fallback.position) and identical(@replica, fallback.replica)
    none => @progress is :unstarted and @replica.newest_version == @edition.newest_version
  }
}

spec fn keeps_half(before: Catalog, after: Catalog) -> Bool {
  2 * before.count_lost(:product, after) <= before.count_of(:product)
    and 2 * before.count_lost(:variant, after) <= before.count_of(:variant)
}

spec fn both_keep_half(before: Edition, after: Edition) -> Bool {
  keeps_half(before.catalog, after.catalog)
    and keeps_half(before.chosen_part(), after.chosen_part())
}

spec fn has_snapshot(replies: [Reply]) -> Bool { replies.any(reply => reply is :snapshot_start(_)) }

// The replies may be spread over any number of runs, as `stopping_changes_nothing` shows.
pub proof fn a_rebuild_keeps_half(
  start: Follower,
  replies: [Reply],
  end: Follower,
  options: RunOptions,
) {
  require start.leads_to(end, replies), has_snapshot(replies), not options.accept_removals
  claim if end.after_edition(options) returns some(next) {
    both_keep_half(start.edition, next.edition)
  }

  replies_only_begin_rebuilds(start, replies)
}

pub proof fn only_a_rebuild_is_refused(
  start: Follower,
  replies: [Reply],
  end: Follower,
  options: RunOptions,
) {
  require not start.is_rebuilding, start.leads_to(end, replies), not has_snapshot(replies)
  claim end.after_refusal(options) is none

  replies_only_begin_rebuilds(start, replies)
}

// It's none unless the run would be refused here for its removals.
fn Follower.after_refusal(self, options: RunOptions) -> Follower? {
  if @progress is not :in_feed(_) { return none }
  var follower = copy self
  follower.make_edition(options) catch e {
    return if e is TooManyRemovals(_) { follower } else { none }
  }

  none
}

// With no fallback, whatever was read since `start`, the next snapshot is taken as if the position
// had only just expired. From there on the two followers are the same.
pub proof fn a_refused_rebuild_leaves_no_trace(
  start: Follower,
  replies: [Reply],
  end: Follower,
  options: RunOptions,
  fresh: SnapshotStart,
) {
  require start.leads_to(end, replies)
  claim if end.fallback is none
      and end.after_refusal(options) returns some(refused)
      and start.after(:expired) returns some(spared) {
    refused.progress is :unstarted
      and identical(refused.after(:snapshot_start(fresh)), spared.after(:snapshot_start(fresh)))
  }

  replies_only_begin_rebuilds(start, replies)
}

// If the shop asked for the rebuild while it was following the feed, a refusal leaves the follower
// just as it was then, however often the rebuild has expired or been begun again.
pub proof fn a_refusal_undoes_a_rebuild_that_was_asked_for(
  start: Follower,
  first: SnapshotStart,
  begun: Follower,
  replies: [Reply],
  end: Follower,
  options: RunOptions,
) {
  require start.progress is :in_feed(_), not start.is_rebuilding, start.fallback is none
  require identical(start.after(:snapshot_start(first)), begun), begun.leads_to(end, replies)
  claim if end.after_refusal(options) returns some(refused) { identical(refused, start) }

  replies_only_begin_rebuilds(begun, replies)
}

// ## What a choice may do

spec fn has_unknown_id(before: Edition, after: Edition) -> Bool {
  any id, _ in after.choice.rules {
    not before.choice.rules.has(id) and not after.catalog.records.has(Key { kind: :category, id })
  }
}

// Whether the two differ at most in what they've chosen, and so in what they've published.
spec fn Follower.follows_like(self, other: Follower) -> Bool {
  @progress == other.progress
    and @is_rebuilding == other.is_rebuilding
    and identical(@replica, other.replica)
    and identical(@fallback, other.fallback)
    and identical(@edition.catalog, other.edition.catalog)
    and @edition.newest_version == other.edition.newest_version
}

// Nothing is lost or goes stale while it's left out. Two shops that get the same replies, and make
// their editions at the same points, have the same full catalog whatever they choose.
pub proof fn no_choice_affects_the_full_catalog(
  one: Follower,
  other: Follower,
  reply: Reply,
  options: RunOptions,
  other_options: RunOptions,
) {
  require one.follows_like(other)
  claim if one.after(reply) returns some(next) and other.after(reply) returns some(other_next) {
    next.follows_like(other_next)
  }

  claim if one.after_edition(options) returns some(next)
      and other.after_edition(other_options) returns some(other_next) {
    next.follows_like(other_next)
  }
}
