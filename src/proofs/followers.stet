// Lemmas about what a series of replies does to a follower.
part of followers

proof fn stands_until_reported_gone(start: Follower, replies: [Reply], key: Key) {
  require start.has_just_published(), start.replica.stands(key)
  claim if start.after_all(replies) is some(end) {
    end.is_sound()
      and identical(end.edition, start.edition)
      and (end.progress is not :in_snapshot(_, _) or end.replica.has_only_originals())
      and (end.replica.stands(key) or is_reported_gone(key, replies))
  }

  if replies.last() is some(last) {
    spec earlier = replies[..replies.size - 1]
    stands_until_reported_gone(start, earlier, key)
    if start.after_all(earlier) is some(before) { stands_after_reply(before, last, key) }
  }
}

proof fn stands_after_reply(before: Follower, reply: Reply, key: Key) {
  require before.is_sound(),
    before.progress is not :in_snapshot(_, _) or before.replica.has_only_originals()
  claim if before.after(reply) is some(after) {
    after.is_sound()
      and identical(after.edition, before.edition)
      and (after.progress is not :in_snapshot(_, _) or after.replica.has_only_originals())
      and (after.replica.stands(key) or match reply {
        :snapshot_start(start) => not lists(start.page, key)
        :snapshot_page(page, _) => not before.replica.stands(key) and not lists(page, key)
        :feed_page(page) => not before.replica.stands(key)
          or page.changes.any(change => change.key == key and change.action is :delete)
        :expired => not before.replica.stands(key)
      })
  }
}

proof fn replies_only_begin_rebuilds(start: Follower, replies: [Reply]) {
  claim if start.after_all(replies) is some(end) {
    identical(end.edition, start.edition)
      and end.is_rebuilding == (start.is_rebuilding or has_snapshot(replies))
      and (start.fallback is none or end.fallback is not none)
      and (not start.is_rebuilding or identical(end.fallback, start.fallback))
  }

  if replies.size > 0 {
    replies_only_begin_rebuilds(start, replies[..replies.size - 1])
  }
}
