// Lemmas which show that categories never make a loop, even those that aren't published.
part of replicas

// The category that this one is in. A deleted one counts too if it has a place, since a late put
// would bring it back there without a move.
spec fn Replica.link(self, id: Id, published: Catalog) -> Id? {
  key = Key { kind: :category, id }
  if @parent_to_publish(key, published) is some(parent) { return parent }
  place = @entry(key).place else return none
  if @was_parent_deleted(key, place) and not @entry(key).outlasts_category {
    none
  } else {
    place.parent
  }
}

spec fn Replica.ends_within(self, id: Id, published: Catalog, levels: Int) -> Bool {
  decreases levels

  if levels <= 0 { return false }
  above = @link(id, published) else return true
  @ends_within(above, published, levels - 1)
}

// Whether the links from this category come to an end.
spec fn Replica.ends(self, id: Id, published: Catalog) -> Bool {
  opaque
  any levels: Levels { @ends_within(id, published, levels.count) }
}

pub spec fn Replica.has_no_loops(self, published: Catalog) -> Bool {
  opaque
  every id: Id { @ends(id, published) }
}

proof fn ends_in_so_many(replica: Replica, id: Id, published: Catalog, levels: Levels) {
  claim if replica.ends_within(id, published, levels.count) { replica.ends(id, published) }
}

proof fn ends_by_link(replica: Replica, id: Id, published: Catalog) {
  claim match replica.link(id, published) {
    none => replica.ends(id, published)
    some(above) => if replica.ends(above, published) { replica.ends(id, published) }
  }

  ends_in_so_many(replica, id, published, Levels { count: 1 })
  if replica.link(id, published) is some(above) {
    prove every levels: Levels {
      if replica.ends_within(above, published, levels.count) { replica.ends(id, published) }
    } by {
      ends_in_so_many(replica, id, published, Levels { count: levels.count + 1 })
    }
  }
}

// ## What keeps them from making one

// Whether each link is one that `before` had, or is from a category whose links are known to end.
spec fn Replica.adds_no_loop(self, catalog: Catalog, before: Replica, published: Catalog) -> Bool {
  every id: Id {
    @link(id, catalog) is none
      or @link(id, catalog) == before.link(id, published)
      or @ends(id, catalog)
  }
}

proof fn still_ends(
  before: Replica,
  published: Catalog,
  after: Replica,
  catalog: Catalog,
  id: Id,
  levels: Int,
) {
  require after.adds_no_loop(catalog, before, published)
  claim if before.ends_within(id, published, levels) { after.ends(id, catalog) }
  decreases levels

  if levels > 0 and before.link(id, published) is some(above) {
    still_ends(before, published, after, catalog, above, levels - 1)
  }
}

proof fn still_has_no_loops(before: Replica, published: Catalog, after: Replica, catalog: Catalog) {
  require after.adds_no_loop(catalog, before, published)
  claim if before.has_no_loops(published) { after.has_no_loops(catalog) }

  prove every id: Id {
    every levels: Levels {
      if before.ends_within(id, published, levels.count) { after.ends(id, catalog) }
    }
  } by {
    still_ends(before, published, after, catalog, id, levels.count)
  }
}

proof fn rooted_ends(replica: Replica, id: Id, published: Catalog, levels: Int) {
  claim if replica.is_rooted_within(Key { kind: :category, id }, none, published, levels) {
    replica.ends(id, published)
  }

  decreases levels

  ends_by_link(replica, id, published)
  if levels > 0 and replica.link(id, published) is some(above) {
    rooted_ends(replica, above, published, levels - 1)
  }
}

proof fn a_move_makes_no_loop(before: Replica, after: Replica, moved: Key, published: Catalog) {
  require after.has_only_moved(before),
    moved.kind is :variant or after.is_rooted(moved, none, published)
  require every other: Key {
    other == moved or identical(after.entries.get(other), before.entries.get(other))
  }

  claim if before.has_no_loops(published) { after.has_no_loops(published) }

  prove every levels: Levels {
    if moved.kind is :category and after.is_rooted_within(moved, none, published, levels.count) {
      after.ends(moved.id, published)
    }
  } by {
    rooted_ends(after, moved.id, published, levels.count)
  }

  still_has_no_loops(before, published, after, published)
}

proof fn published_ends(replica: Replica, id: Id, published: Catalog) {
  require replica.entries.is_empty()
  claim replica.ends(id, published)
  decreases published.records.position(Key { kind: :category, id }) else 0

  ends_by_link(replica, id, published)
  if replica.link(id, published) is some(above) { published_ends(replica, above, published) }
}

pub proof fn a_new_replica_is_sound(version: VersionOrZero, published: Catalog) {
  claim Replica.new(version).is_sound(published)

  prove every id: Id { Replica.new(version).ends(id, published) } by {
    published_ends(Replica.new(version), id, published)
  }
}

pub proof fn a_page_keeps_it_sound(
  before: Replica,
  after: Replica,
  changes: [Change],
  version: Int,
  published: Catalog,
) {
  require after.has_merged(before, changes, version)
  claim if before.is_sound(published) { after.is_sound(published) }

  if before.is_sound(published) {
    prove after.agrees_with(published)
    prove every id: Id {
      after.link(id, published) is none or after.link(id, published) == before.link(id, published)
    }

    still_has_no_loops(before, published, after, published)
  }
}

pub proof fn an_edition_keeps_it_sound(
  before: Replica,
  after: Replica,
  published: Catalog,
  catalog: Catalog,
) {
  require after.has_only_moved(before), after.has_current_places(catalog.records, published)
  require every key, record in catalog.records {
    after.parent_to_publish(key, published) == some(record.parent)
  }

  claim if before.is_sound(published) and after.has_no_loops(published) { after.is_sound(catalog) }

  if before.is_sound(published) { still_has_no_loops(after, published, after, catalog) }
}

// ## Why a way up is no longer than the number of records

// Whether `upper` is nearer than `lower` to the end of its links.
spec fn Replica.is_higher(self, upper: Id, lower: Id, published: Catalog) -> Bool {
  opaque
  every levels: Levels {
    if @ends_within(lower, published, levels.count) {
      @ends_within(upper, published, levels.count - 1)
    }
  }
}

proof fn higher_than_itself_never_ends(replica: Replica, id: Id, published: Catalog, levels: Int) {
  require replica.is_higher(id, id, published)
  claim not replica.ends_within(id, published, levels)
  decreases levels

  if levels > 0 {
    higher_than_itself_never_ends(replica, id, published, levels - 1)
  }
}

proof fn ends_with_a_level_to_spare(replica: Replica, id: Id, published: Catalog, levels: Int) {
  claim if replica.ends_within(id, published, levels - 1) {
    replica.ends_within(id, published, levels)
  }

  decreases levels

  if levels > 0 and replica.link(id, published) is some(above) {
    ends_with_a_level_to_spare(replica, above, published, levels - 1)
  }
}

proof fn link_is_higher(replica: Replica, lower: Id, middle: Id, upper: Id, published: Catalog) {
  require replica.link(middle, published) == upper,
    lower == middle or replica.is_higher(middle, lower, published)
  claim replica.is_higher(upper, lower, published)

  prove every levels: Levels {
    if replica.ends_within(lower, published, levels.count) {
      replica.ends_within(upper, published, levels.count - 1)
    }
  } by {
    ends_with_a_level_to_spare(replica, upper, published, levels.count - 1)
  }
}

// Whether `passed` has different known records, which are all below `next`.
spec fn Replica.is_way_up(self, passed: [Key], next: Key, published: Catalog) -> Bool {
  passed.all_distinct(key => key)
    and (passed.size == 0 or next.kind is :category)
    and next.kind is not :variant
    and every key in passed {
      (@entries.has(key) or published.records.has(key))
        and (key.kind is not :category or @is_higher(next.id, key.id, published))
    }
}

proof fn way_up_goes_on(replica: Replica, passed: [Key], next: Key, above: Id, published: Catalog) {
  require replica.parent_to_publish(next, published) == some(some(above))
  claim if replica.has_no_loops(published) and replica.is_way_up(passed, next, published) {
    replica.is_way_up(passed + [next], next.parent_key(above), published)
  }

  if replica.has_no_loops(published)
      and replica.is_way_up(passed, next, published)
      and next.kind is :category {
    if replica.is_higher(next.id, next.id, published) {
      prove every levels: Levels { not replica.ends_within(next.id, published, levels.count) } by {
        higher_than_itself_never_ends(replica, next.id, published, levels.count)
      }
    }

    prove every key in passed + [next] {
      if key.kind is :category { replica.is_higher(above, key.id, published) }
    } by {
      link_is_higher(replica, key.id, next.id, above, published)
    }
  }
}

proof fn way_up_is_short(replica: Replica, passed: [Key], next: Key, published: Catalog) {
  claim if replica.is_way_up(passed, next, published) {
    passed.size <= replica.entries.size + published.records.size
  }

  if replica.is_way_up(passed, next, published) {
    spec known = replica.entries.entry_list().map(entry => entry.key)
      + published.records.entry_list().map(entry => entry.key)
    pigeonhole(passed, key => key, known)
  }
}
