// Generated histories of late and repeated changes.
import random
import server/scenarios { Peers, read_file, run_command }
import ./support/fake_supplier { Event, FakeSupplier, Reports }
import ./support/readers { Reader }
import ./support/shop {
  accept_removals, held_back_in, latest_edition, published, run_to_end, with_supplier,
}
import ./support/stories { Storyteller, story_ids }

with scenarios, Peers = FakeSupplier.new()

// Judges each edition by the one before it, and by what the supplier has said.
type Auditor {
  reader: Reader = Reader {},
  // The categories that have been reported gone since they were added.
  doomed: Set<Text> = Set(),
}

// One of `edits` is made after each reply.
fn Auditor.run_and_check(edit self, edits: [Event] = [], option: Str = "") {
  before = copy @reader
  Peers.schedule(edits)
  run_to_end(option)
  @reader.catch_up()
  reports = Peers.take_reports()
  @doomed.extend(story_ids.filter(id => reports.say_gone(id)))
  for id, parent in before.parents {
    if not @reader.lines.has(id) { expect @may_leave(id, parent, reports) }
  }

  @doomed.retain(id => @reader.lines.has(id))
  @reader.check_held_back()

  // A deletion that's made during a run may be too late for it.
  if not edits.is_empty() { return }

  // Of what's been deleted, only a category stays, just as it was, and only while it's needed.
  for id in Peers.announced_deletions() {
    line = @reader.lines.get(id) else continue
    expect id[0] == 'c' and before.lines.get(id) == line and @reader.is_waiting(id)
  }
}

fn Auditor.may_leave(self, id: Text, parent: Text?, reports: Reports) -> Bool {
  match (id[0], parent) {
    ('c', _) => @doomed.has(id)
    ('v', some(product)) => {
      reports.say_gone(id)
        or reports.say_gone(product)
        or Peers.had_other_deleted_product(id, product)
    }
    else => reports.say_gone(id)
  }
}

fn Reader.is_waiting(self, category: Text) -> Bool {
  @parents.values().has(category) and held_back_in(@edition).has(category)
}

// `held_back` names each record that has a change waiting. It names no other, except one whose
// move to the category that it's already in waits for that category.
fn Reader.check_held_back(self) {
  held = held_back_in(@edition)
  for id in story_ids {
    if @lacks_a_change(id) {
      expect held.has(id)
    } else if held.has(id) {
      expect @parents.get(id) is some(some(parent)) and parent[0] == 'c' and held.has(parent)
    }
  }
}

// Whether the supplier has sent a change to this record that the catalog doesn't show.
fn Reader.lacks_a_change(self, id: Text) -> Bool {
  news = Peers.news_of(id)
  changed_at = max(news.moved_at, news.updated_at)
  if changed_at <= news.deleted_at { return @lines.has(id) }
  if news.put_at <= news.deleted_at { return true }

  // A product's deletion settles the older changes to its variants.
  if id[0] == 'v' and news.parent is some(product) {
    if changed_at < Peers.news_of(product).deleted_at { return @lines.has(id) }
  }

  @parents.get(id) != some(news.parent)
}

test "however late changes come, every edition is sound, and the last is the truth" (seed: u64) {
  var story = Storyteller { rng: random.new(seed) }
  with_supplier(() => {
    var reader = Reader {}
    for _ in 0..5 {
      Peers.play(story.events(15))
      if story.rng.below(4) == 0 { Peers.play([:expire]) }
      Peers.schedule(story.events(4))
      run_to_end(accept_removals)

      // This run has the supplier to itself, so it has to see every deletion that's in the feed.
      Peers.schedule([])
      run_to_end()
      reader.catch_up()
      reader.check_held_back()
      for id in Peers.announced_deletions() {
        expect not reader.lines.has(id) or (id[0] == 'c' and reader.is_waiting(id))
      }
    }

    Peers.calm_down()
    run_to_end()
    reader.catch_up()
    expect published() == Peers.lines()
  })
}

test "however late changes come, nothing leaves the catalog until it's reported gone" (seed: u64) {
  var story = Storyteller { rng: random.new(seed) }
  with_supplier(() => {
    var auditor = Auditor {}
    auditor.run_and_check()
    for _ in 0..12 {
      Peers.play([:lag(true)])
      Peers.play(story.events(10))
      auditor.run_and_check()
    }

    Peers.calm_down()
    auditor.run_and_check()
    expect published() == Peers.lines() and held_back_in(latest_edition()).is_empty()
  })
}

test "however a rebuild's snapshot is edited, nothing leaves until it's reported gone" (seed: u64) {
  var story = Storyteller { rng: random.new(seed) }
  with_supplier(() => {
    var auditor = Auditor {}
    for _ in 0..6 {
      Peers.play([Event.lag(false)] + story.restock())
      auditor.run_and_check()

      Peers.play(story.events(10) + [:expire, :lag(true)])
      Peers.list_parents_first(story.rng.below(4) != 0)
      auditor.run_and_check(
        List.filled_by(5, _ => Event.several(story.events(10))),
        accept_removals,
      )
    }

    Peers.calm_down()
    auditor.run_and_check()
    expect published() == Peers.lines()
  })
}

test "a run that's stopped after every page publishes the same bytes as one that isn't" (
  seed: u64,
) {
  var story = Storyteller { rng: random.new(seed) }
  with_supplier(() => {
    for edition in 1..=3 {
      Peers.play(story.events(15))
      if story.rng.below(4) == 0 { Peers.play([:expire]) }
      run_to_end(accept_removals)

      // If the first call only finds that the position has expired, that's progress too.
      loop {
        Peers.schedule([:refuse])
        run = run_command("{accept_removals} stopped")
        if run.exit_code == 0 { break }
        expect run.exit_code == 1 and run.stderr.contains("403")
      }

      Peers.stop_refusing()
      for name in ["catalog.json", "changes/{edition}.json"] {
        expect read_file("stopped/{name}") == read_file("shop/{name}")
      }
    }
  })
}
