// Lemmas about making moves: which can be made, and that none cuts a record off from the top level.
part of replicas

spec data Levels { count: Int }

spec fn Replica.is_rooted_within(
  self,
  key: Key,
  avoiding: Key?,
  published: Catalog,
  levels: Int,
) -> Bool {
  decreases levels

  if levels <= 0 or key == avoiding { return false }
  parent = @parent_to_publish(key, published) else return false
  id = parent else return true
  @is_rooted_within(key.parent_key(id), avoiding, published, levels - 1)
}

// Whether going up from the record reaches the top level, without passing `avoiding`.
spec fn Replica.is_rooted(self, key: Key, avoiding: Key?, published: Catalog) -> Bool {
  opaque
  any levels: Levels { @is_rooted_within(key, avoiding, published, levels.count) }
}

proof fn rooted_in_so_many(
  replica: Replica,
  key: Key,
  avoiding: Key?,
  published: Catalog,
  levels: Levels,
) {
  claim if replica.is_rooted_within(key, avoiding, published, levels.count) {
    replica.is_rooted(key, avoiding, published)
  }
}

proof fn rooted_by_parent(replica: Replica, key: Key, avoiding: Key?, published: Catalog) {
  claim replica.is_rooted(key, avoiding, published)
    == (key != avoiding and match replica.parent_to_publish(key, published) {
      none => false
      some(none) => true
      some(some(id)) => replica.is_rooted(key.parent_key(id), avoiding, published)
    })

  rooted_in_so_many(replica, key, avoiding, published, Levels { count: 1 })
  if key != avoiding and replica.parent_to_publish(key, published) is some(some(id)) {
    spec parent = key.parent_key(id)
    prove every levels: Levels {
      if replica.is_rooted_within(key, avoiding, published, levels.count) {
        replica.is_rooted(parent, avoiding, published)
      }
    } by {
      rooted_in_so_many(replica, parent, avoiding, published, Levels { count: levels.count - 1 })
    }

    prove every levels: Levels {
      if replica.is_rooted_within(parent, avoiding, published, levels.count) {
        replica.is_rooted(key, avoiding, published)
      }
    } by {
      rooted_in_so_many(replica, key, avoiding, published, Levels { count: levels.count + 1 })
    }
  }
}

spec fn Replica.may_move(self, key: Key, place: Place, published: Catalog) -> Bool {
  id = place.parent else return true
  parent = key.parent_key(id)
  if key.kind is :variant and @entry(parent).deleted_at > place.version { return true }
  @is_rooted(parent, key, published)
    and (@is_live(parent, published)
      or place.version <= max(@entry(parent).deleted_at, @snapshot_version))
}

spec fn Replica.is_stuck(self, key: Key, published: Catalog) -> Bool {
  not @entry(key).exists()
    or every held in @entry(key).held_moves { not @may_move(key, held, published) }
}

spec fn Replica.is_settled(self, kind: Kind, published: Catalog) -> Bool {
  every key: Key { key.kind != kind or @is_stuck(key, published) }
}

spec fn Replica.cuts_nothing_off(self, before: Replica, published: Catalog) -> Bool {
  every key: Key {
    if key.kind is not :variant and before.is_rooted(key, none, published) {
      @is_rooted(key, none, published)
    }
  }
}

proof fn moves_add_up(first: Replica, second: Replica, third: Replica) {
  require second.has_only_moved(first), third.has_only_moved(second)
  claim third.has_only_moved(first)
}

// A way to the top is still there if nothing on it has moved.
proof fn way_is_kept(
  before: Replica,
  after: Replica,
  key: Key,
  avoiding: Key?,
  now_avoiding: Key?,
  published: Catalog,
  levels: Int,
) {
  require key.kind is not :variant, now_avoiding is none or now_avoiding == avoiding
  require every other: Key {
    if (other == key or other.kind is :category) and other != avoiding {
      after.parent_to_publish(other, published) == before.parent_to_publish(other, published)
    }
  }

  claim if before.is_rooted_within(key, avoiding, published, levels) {
    after.is_rooted(key, now_avoiding, published)
  }

  decreases levels

  rooted_by_parent(after, key, now_avoiding, published)
  if levels > 0 and before.parent_to_publish(key, published) is some(some(id)) {
    way_is_kept(before, after, key.parent_key(id), avoiding, now_avoiding, published, levels - 1)
  }
}

proof fn stays_rooted(
  before: Replica,
  after: Replica,
  key: Key,
  avoiding: Key?,
  now_avoiding: Key?,
  published: Catalog,
) {
  require key.kind is not :variant, now_avoiding is none or now_avoiding == avoiding
  require every other: Key {
    if (other == key or other.kind is :category) and other != avoiding {
      after.parent_to_publish(other, published) == before.parent_to_publish(other, published)
    }
  }

  claim if before.is_rooted(key, avoiding, published) {
    after.is_rooted(key, now_avoiding, published)
  }

  prove every levels: Levels {
    if before.is_rooted_within(key, avoiding, published, levels.count) {
      after.is_rooted(key, now_avoiding, published)
    }
  } by {
    way_is_kept(before, after, key, avoiding, now_avoiding, published, levels.count)
  }
}

// A way to the top that passed the record that has moved now goes on from its new parent.
proof fn way_is_rerouted(
  before: Replica,
  after: Replica,
  moved: Key,
  key: Key,
  published: Catalog,
  levels: Int,
) {
  require key.kind is not :variant,
    moved.kind is :variant or after.is_rooted(moved, none, published)
  require every other: Key {
    other == moved
      or after.parent_to_publish(other, published) == before.parent_to_publish(other, published)
  }

  claim if before.is_rooted_within(key, none, published, levels) {
    after.is_rooted(key, none, published)
  }

  decreases levels

  rooted_by_parent(after, key, none, published)
  if levels > 0 and before.parent_to_publish(key, published) is some(some(id)) {
    way_is_rerouted(before, after, moved, key.parent_key(id), published, levels - 1)
  }
}

proof fn a_move_cuts_nothing_off(
  before: Replica,
  after: Replica,
  moved: Key,
  place: Place,
  published: Catalog,
) {
  require after.has_only_moved(before), before.may_move(moved, place, published)
  require every other: Key {
    other == moved or identical(after.entries.get(other), before.entries.get(other))
  }

  require after.entry(moved).exists(),
    after.entry(moved).outlasts_category,
    after.entry(moved).place == place
  claim after.cuts_nothing_off(before, published)
  claim moved.kind is :variant or after.is_rooted(moved, none, published)

  prove every other: Key {
    if other != moved {
      after.parent_to_publish(other, published) == before.parent_to_publish(other, published)
    }
  }

  if moved.kind is not :variant {
    rooted_by_parent(after, moved, none, published)
    if place.parent is some(id) {
      stays_rooted(before, after, moved.parent_key(id), moved, none, published)
    }
  }

  prove every key: Key {
    every levels: Levels {
      if key.kind is not :variant and before.is_rooted_within(key, none, published, levels.count) {
        after.is_rooted(key, none, published)
      }
    }
  } by {
    way_is_rerouted(before, after, moved, key, published, levels.count)
  }
}

// Moving records of a later kind clears the way for none of this kind.
proof fn stays_settled(before: Replica, after: Replica, kind: Kind, published: Catalog) {
  require after.has_only_moved(before), before.is_settled(kind, published), kind is not :variant
  require every key: Key {
    if key.kind is :category or key.kind == kind {
      identical(after.entries.get(key), before.entries.get(key))
    }
  }

  claim after.is_settled(kind, published)

  prove every key: Key {
    every place: Place {
      if key.kind == kind and after.may_move(key, place, published) {
        before.may_move(key, place, published)
      }
    }
  } by {
    if place.parent is some(id) {
      stays_rooted(after, before, key.parent_key(id), key, key, published)
    }
  }
}

// Whether each category in the catalog is where the replica would put it.
spec fn Replica.has_same_tree(self, catalog: Catalog, published: Catalog) -> Bool {
  every key, record in catalog.records {
    key.kind is not :category or @parent_to_publish(key, published) == some(record.parent)
  }
}

proof fn listed_is_rooted(
  replica: Replica,
  catalog: Catalog,
  key: Key,
  avoiding: Key?,
  published: Catalog,
  levels: Int,
) {
  require replica.has_same_tree(catalog, published), key.kind is not :variant
  require catalog.records.get(key) is some(record)
    and replica.parent_to_publish(key, published) == some(record.parent)
  require catalog.records.position(key) is some(at) and at < levels
  claim replica.is_rooted(key, avoiding, published)
    or (avoiding is some(ancestor)
      and (key == ancestor or catalog.is_inside(key, ancestor, levels)))
  decreases levels

  rooted_by_parent(replica, key, avoiding, published)
  if catalog.records.get(key)?.parent is some(id) {
    listed_is_rooted(replica, catalog, key.parent_key(id), avoiding, published, levels - 1)
  }
}

proof fn stuck_moves_are_blocked(replica: Replica, catalog: Catalog, published: Catalog) {
  require every key, record in catalog.records {
    replica.parent_to_publish(key, published) == some(record.parent)
  }

  claim if replica.has_made_every_move(published) { replica.holds_only_blocked_moves(catalog) }

  prove every key: Key {
    every place: Place {
      replica.may_move(key, place, published) or replica.is_blocked(key, place, catalog)
    }
  } by {
    if place.parent is some(id) and catalog.records.has(key.parent_key(id)) {
      listed_is_rooted(replica, catalog, key.parent_key(id), key, published, catalog.records.size)
    }
  }
}

proof fn rooted_is_listed(
  replica: Replica,
  candidates: Map<Key, Record>,
  catalog: Catalog,
  key: Key,
  published: Catalog,
  levels: Int,
) {
  require every each, record in candidates {
    replica.parent_to_publish(each, published) == some(record.parent)
      and (catalog.records.has(each) or not catalog.has_room_for(each, record.parent))
      and if each.kind is not :variant and record.parent is some(id) {
        replica.has_category(candidates, id, published)
      }
  }

  require every each: Key {
    if replica.is_live(each, published) { candidates.has(each) }
  }

  require key.kind is not :variant, candidates.has(key)
  claim if replica.is_rooted_within(key, none, published, levels) { catalog.records.has(key) }
  decreases levels

  if replica.is_rooted_within(key, none, published, levels) and candidates[key].parent is some(id) {
    rooted_is_listed(replica, candidates, catalog, key.parent_key(id), published, levels - 1)
  }
}

// A published category or product is rooted before the moves are made, and so after them too.
pub proof fn what_stands_is_kept(
  before: Replica,
  after: Replica,
  published: Catalog,
  catalog: Catalog,
) {
  require after.has_only_moved(before), after.cuts_nothing_off(before, published)
  require after.has_all_rooted(catalog, published)
  claim every key: Key {
    if before.is_sound(published)
        and key.kind is not :variant
        and published.records.has(key)
        and before.stands(key) {
      catalog.records.has(key)
    }
  } by {
    listed_is_rooted(before, published, key, none, published, published.records.size)
  }
}
