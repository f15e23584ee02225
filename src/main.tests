// These tests run the real main against a fake supplier, on a simulated disk and network.
import json
import random
import tasks
import server/scenarios {
  CommandResult, Peers, checkpoint, peer_address, power_loss, read_file, read_file_bytes,
  run_command, set_peer, start_command, wait,
}
import ./scenes/support/fake_supplier { Event, FakeSupplier, Reports }
import ./scenes/support/picks { Picks, chosen_lines, way_up }
import ./scenes/support/readers { Reader }
import ./scenes/support/shop {
  accept_older_snapshot, accept_removals, changes_in, edition_after, first_stock, held_back_in,
  id_in, latest_edition, line_of, older_snapshot_refusal, published, rebuild, refuse_rebuild,
  requests, run_to_end, run_with_stops, with_settings, with_supplier,
}
import ./scenes/support/stocks { with_shirts }
import ./scenes/support/stories { Storyteller, story_ids }

with scenarios, Peers = FakeSupplier.new()

// ## Choosing categories

test "options that contradict each other are refused before anything is read" {
  (options, named) = each(
    ("--only hats --except hats", "hats"),
    ("--everything --only hats", "--everything"),
    ("--except hats --everything", "--everything"),
    ("--only ''", "--only"),
  )
  with_shirts(() => {
    since = checkpoint()
    run = run_command("{options} shop")
    expect run.exit_code == 2 and run.stderr.contains(named)
    expect since.outgoing_calls("GET").is_empty() and latest_edition() == 1
  })
}

// ## Finding ids

test "categories aren't listed with another option" {
  option = each(
    accept_removals,
    accept_older_snapshot,
    rebuild,
    "--everything",
    "--only hats",
    "--except hats",
  )
  with_shirts(() => {
    since = checkpoint()
    run = run_command("--categories {option} shop")
    expect run.exit_code == 2 and run.stdout == "" and run.stderr.contains("another option")
    expect since.outgoing_calls("GET").is_empty()
  })
}

// ## The folder

test "a second run gives way to one that's under way" {
  with_supplier(() => {
    set_peer("supplier", :slow(1s))
    first = start_command("shop")
    wait(1s)
    expect run_command("shop")
      == CommandResult { exit_code: 3, stderr: "follow-catalog: another run is using the folder\n" }
    expect first.wait_for_exit(1m) == 0 and published() == Peers.lines()
  })
}

// ## Generated histories

test "however late changes come, every edition is sound, and the last is the truth" (seed: u64) {
  var story = Storyteller { rng: random.new(seed) }
  with_supplier(() => {
    var reader = Reader {}
    for _ in 0..5 {
      Peers.play(story.events(15))
      if story.rng.below(4) == 0 { Peers.play([:expire]) }
      Peers.schedule(story.events(4))
      run_to_end(accept_removals)

      // This run has the supplier to itself, so it has to see every deletion that's in the feed.
      Peers.schedule([])
      run_to_end()
      reader.catch_up()
      reader.check_held_back()
      for id in Peers.announced_deletions() {
        expect not reader.lines.has(id) or (id[0] == 'c' and reader.is_waiting(id))
      }
    }

    Peers.calm_down()
    run_to_end()
    reader.catch_up()
    expect published() == Peers.lines()
  })
}

// Judges each edition by the one before it, and by what the supplier has said.
type Auditor {
  reader: Reader = Reader {},
  // The categories that have been reported gone since they were added.
  doomed: Set<Text> = Set(),
}

// One of `edits` is made after each reply.
fn Auditor.run_and_check(edit self, edits: [Event] = [], option: Str = "") {
  before = copy @reader
  Peers.schedule(edits)
  run_to_end(option)
  @reader.catch_up()
  reports = Peers.take_reports()
  @doomed.extend(story_ids.filter(id => reports.say_gone(id)))
  for id, parent in before.parents {
    if not @reader.lines.has(id) { expect @may_leave(id, parent, reports) }
  }

  @doomed.retain(id => @reader.lines.has(id))
  @reader.check_held_back()

  // A deletion that's made during a run may be too late for it.
  if not edits.is_empty() { return }

  // Of what's been deleted, only a category stays, just as it was, and only while it's needed.
  for id in Peers.announced_deletions() {
    line = @reader.lines.get(id) else continue
    expect id[0] == 'c' and before.lines.get(id) == line and @reader.is_waiting(id)
  }
}

fn Auditor.may_leave(self, id: Text, parent: Text?, reports: Reports) -> Bool {
  match (id[0], parent) {
    ('c', _) => @doomed.has(id)
    ('v', some(product)) => {
      reports.say_gone(id)
        or reports.say_gone(product)
        or Peers.had_other_deleted_product(id, product)
    }
    else => reports.say_gone(id)
  }
}

fn Reader.is_waiting(self, category: Text) -> Bool {
  @parents.values().has(category) and held_back_in(@edition).has(category)
}

// `held_back` names each record that has a change waiting. It names no other, except one whose
// move to the category that it's already in waits for that category.
fn Reader.check_held_back(self) {
  held = held_back_in(@edition)
  for id in story_ids {
    if @lacks_a_change(id) {
      expect held.has(id)
    } else if held.has(id) {
      expect @parents.get(id) is some(some(parent)) and parent[0] == 'c' and held.has(parent)
    }
  }
}

// Whether the supplier has sent a change to this record that the catalog doesn't show.
fn Reader.lacks_a_change(self, id: Text) -> Bool {
  news = Peers.news_of(id)
  changed_at = max(news.moved_at, news.updated_at)
  if changed_at <= news.deleted_at { return @lines.has(id) }
  if news.put_at <= news.deleted_at { return true }

  // A product's deletion settles the older changes to its variants.
  if id[0] == 'v' and news.parent is some(product) {
    if changed_at < Peers.news_of(product).deleted_at { return @lines.has(id) }
  }

  @parents.get(id) != some(news.parent)
}

test "however late changes come, nothing leaves the catalog until it's reported gone" (seed: u64) {
  var story = Storyteller { rng: random.new(seed) }
  with_supplier(() => {
    var auditor = Auditor {}
    auditor.run_and_check()
    for _ in 0..12 {
      Peers.play([:lag(true)])
      Peers.play(story.events(10))
      auditor.run_and_check()
    }

    Peers.calm_down()
    auditor.run_and_check()
    expect published() == Peers.lines() and held_back_in(latest_edition()).is_empty()
  })
}

test "however a rebuild's snapshot is edited, nothing leaves until it's reported gone" (seed: u64) {
  var story = Storyteller { rng: random.new(seed) }
  with_supplier(() => {
    var auditor = Auditor {}
    for _ in 0..6 {
      Peers.play([Event.lag(false)] + story.restock())
      auditor.run_and_check()

      Peers.play(story.events(10) + [:expire, :lag(true)])
      Peers.list_parents_first(story.rng.below(4) != 0)
      auditor.run_and_check(
        List.filled_by(5, _ => Event.several(story.events(10))),
        accept_removals,
      )
    }

    Peers.calm_down()
    auditor.run_and_check()
    expect published() == Peers.lines()
  })
}

test "a run that's stopped after every page publishes the same bytes as one that isn't" (
  seed: u64,
) {
  var story = Storyteller { rng: random.new(seed) }
  with_supplier(() => {
    for edition in 1..=3 {
      Peers.play(story.events(15))
      if story.rng.below(4) == 0 { Peers.play([:expire]) }
      run_to_end(accept_removals)

      // If the first call only finds that the position has expired, that's progress too.
      loop {
        Peers.schedule([:refuse])
        run = run_command("{accept_removals} stopped")
        if run.exit_code == 0 { break }
        expect run.exit_code == 1 and run.stderr.contains("403")
      }

      Peers.stop_refusing()
      for name in ["catalog.json", "changes/{edition}.json"] {
        expect read_file("stopped/{name}") == read_file("shop/{name}")
      }
    }
  })
}

// ## Generated choices
// The folder named full is never given a choice, so it publishes the full catalog.

// It's none for a run that gives no choice. The supplier never has c5.
fn any_picks(edit rng: random.Rng) -> Picks? {
  if rng.below(3) == 0 { return none }
  var picks: Picks = Map()
  for _ in 0..rng.below(4) {
    id = if rng.below(20) == 0 { "c5" } else { "c{1 + rng.below(4)}" }
    picks[id] = if rng.below(2) == 0 { "--only" } else { "--except" }
  }

  picks
}

fn options_for(picks: Picks?) -> Text {
  given = picks else return ""
  if given.is_empty() {
    "--everything"
  } else {
    given.map((id, option) => "{option} {id}").join(" ")
  }
}

fn products_below(category: Str, lines: [Text]) -> Int {
  lines.count(line => line[0] == 'p' and way_up(id_in(line), lines).has(category))
}

fn check_categories(full: [Text], shown: [Text]) {
  var listed = List<Text>()
  for text in run_command("--categories shop").stdout.lines() {
    document = json.parse(text)
    id = document.at("id").text()
    expect document.at("products").int() == products_below(id, full)
    expect document.at("published").int() == products_below(id, shown)
    expect way_up(id, listed).is_empty()
    listed.push(line_of(document.root()))
    expect way_up(id, listed) == way_up(id, full)
  }

  expect listed.sorted() == full.filter(line => line[0] == 'c')
}

test "whatever was chosen before, each edition is the chosen part of the full catalog" (seed: u64) {
  var story = Storyteller { rng: random.new(seed) }
  with_supplier(() => {
    var reader = Reader {}, remembered: Picks = Map()
    for edition in 1..=6 {
      Peers.play(story.events(12))
      if story.rng.below(5) == 0 { Peers.play([:expire]) }
      expect run_command("{accept_removals} full").exit_code == 0
      full = published("full")
      full_ids = full.map(line => id_in(line))

      picks = any_picks(edit story.rng)
      var run = run_with_stops("{accept_removals} {options_for(picks)}", story.rng.below(3))
      choice = picks else remembered
      unknown = choice.keys().filter(id => not remembered.has(id) and not full_ids.has(id))
      if unknown.is_empty() {
        remembered = choice
      } else {
        expect run.exit_code == 2 and unknown.all(id => run.stderr.contains(id))
        run = run_command("{accept_removals} shop")
      }

      shown = chosen_lines(remembered, full)
      expect run.exit_code == 0 and latest_edition() == edition and published() == shown
      expect held_back_in(edition) == held_back_in(edition, "full")
        .filter(id => not full_ids.has(id) or shown.any(line => id_in(line) == id))
      for id in story_ids {
        expect run.stderr.contains(id) == (remembered.has(id) and not full_ids.has(id))
      }

      reader.catch_up()
      check_categories(full, shown)
    }
  })
}

// ## Generated rebuilds that the shop asks for

test "whatever earlier snapshots lacked, a whole one gives the chosen part of the truth" (
  seed: u64,
) {
  var story = Storyteller { rng: random.new(seed) }
  with_supplier(() => {
    var reader = Reader {}, remembered: Picks = Map()
    for round in 1..=4 {
      // A short snapshot and late changes spoil the catalog, and a run may be left unfinished.
      Peers.play(story.restock() + story.events(10))
      Peers.leave_out_of_snapshots(story_ids.filter(_ => story.rng.below(3) == 0))
      run_to_end("{rebuild} {accept_removals}")
      Peers.play([Event.lag(true)] + story.events(10))
      run_to_end()
      if story.rng.below(2) == 0 {
        Peers.schedule([:refuse])
        expect run_command("{rebuild} shop").stderr.contains("403")
      }

      Peers.play(story.events(10))
      Peers.calm_down()
      Peers.leave_out_of_snapshots([])
      var picks = any_picks(edit story.rng)
      if edit picks is some(given) {
        given.retain((id, _) => Peers.lines().any(line => id_in(line) == id))
        remembered = given
      }

      run = run_with_stops("{rebuild} {accept_removals} {options_for(picks)}", story.rng.below(2))
      expect run.exit_code == 0 and published() == chosen_lines(remembered, Peers.lines())
      reader.catch_up()
      expect reader.edition == 3 * round and held_back_in(reader.edition).is_empty()
    }
  })
}

test "whatever a wrong supplier sent, the shop can get back to the truth, and only by asking" (
  seed: u64,
) {
  var story = Storyteller { rng: random.new(seed) }
  with_supplier(() => {
    var reader = Reader {}
    for round in 1..=3 {
      Peers.play(story.restock() + story.events(10))
      Peers.calm_down()
      run_to_end(if story.rng.below(2) == 0 { "{rebuild} {accept_removals}" } else { "" })
      expect published() == Peers.lines()

      // These versions are far too high, and the right supplier doesn't know the new position.
      edits = (story.restock() + story.events(10)).filter(
        event => event is :put(_, _, _) | :update(_, _, _) | :move(_, _) | :delete(_)
      )
      Peers.script_feed(List.filled_by(edits.size, at => (1_000_000 + at, edits[at])))
      run_to_end()
      reader.catch_up()

      start = if story.rng.below(2) == 0 { rebuild } else { "" }
      expect older_snapshot_refusal("{start} {accept_removals}")
        .contains(" {1_000_000 + edits.size - 1}")

      // It may be stopped after the first page, and finished with neither option.
      if story.rng.below(2) == 0 {
        Peers.schedule([:refuse])
        expect run_command("{start} {accept_older_snapshot} shop").stderr.contains("403")
        run_to_end(accept_removals)
      } else {
        run_to_end("{start} {accept_older_snapshot} {accept_removals}")
      }

      reader.highest_prices = Map()  // This edition may bring back older values.
      reader.catch_up()
      expect published() == Peers.lines() and reader.edition == 3 * round
    }
  })
}

test "a folder whose rebuilds are all refused is just like one that asked for none" (seed: u64) {
  var story = Storyteller { rng: random.new(seed) }
  with_supplier(() => {
    Peers.play([:put("p9", none, 0)])  // No story deletes this, so an empty snapshot is refused.
    for edition in 1..=5 {
      Peers.play(story.events(12))
      if story.rng.below(5) == 0 { Peers.play([:expire]) }
      for folder in ["shop", "spared"] {
        expect run_command("{accept_removals} {folder}").exit_code == 0
      }

      for name in ["catalog.json", "changes/{edition}.json", "state"] {
        expect read_file_bytes("shop/{name}") == read_file_bytes("spared/{name}")
      }

      for _ in 0..story.rng.below(3) {
        Peers.schedule([:refuse])
        expect run_command("{rebuild} shop").stderr.contains("403")
      }

      _ = refuse_rebuild()
    }
  })
}

// ## Kills, power cuts, disk errors and lost replies

// Disturbs one run, and then checks that readers are never misled and that the next run recovers.
fn check_recovery(option: Str = "") {
  run = simulate(() => run_command("{option} shop"))
  if run.exit_code == 0 {
    power_loss()
    expect published() == Peers.lines()
  }

  if read_file("shop/catalog.json") is not none {
    var early_reader = Reader {}
    early_reader.catch_up()
  }

  lists = [1, 2].map(edition => read_file("shop/changes/{edition}.json"))
  power_loss()
  Peers.play([:put("p4", "c1", 40)])
  run_to_end()

  var reader = Reader {}
  reader.catch_up()
  expect published() == Peers.lines()
  for index, list in lists {
    expect list is none or read_file("shop/changes/{index + 1}.json") == list
  }
}

test "whatever fails in the first run, the next one recovers" {
  with_supplier(() => {
    set_peer("supplier", :slow(6s))  // This makes it save its progress along the way.
    check_recovery()
  })
}

test "whatever fails in a later run or a rebuild, the next one recovers" {
  with_supplier(() => {
    run_to_end()
    Peers.play([:update("p1", "price", 12), :move("v2", "p1"), :delete("c2")])
    if each(false, true) { Peers.play([:expire]) }
    set_peer("supplier", :slow(6s))
    check_recovery()
  })
}

test "whatever fails in a rebuild that's asked for, the next run recovers" {
  with_supplier(() => {
    run_to_end()
    Peers.play([:update("p1", "price", 12), :move("v2", "p1"), :delete("c2")])
    set_peer("supplier", :slow(6s))
    check_recovery(rebuild)
  })
}

test "whatever fails once a rebuild has got past its first page, the next run needs no option" {
  (option, is_expired) = each((rebuild, false), (accept_older_snapshot, true))
  has_one_page = each(true, false)
  with_supplier(() => {
    if has_one_page { Peers.play([:delete("p1"), :delete("p2")]) }

    // Only a rebuild can bring c1, and only the option can begin one.
    Peers.leave_out_of_snapshots(["c1"])
    run_to_end()
    Peers.leave_out_of_snapshots([])
    if is_expired { _ = edition_after([(1000, :delete("p9"))]) }

    since = checkpoint()
    _ = simulate(() => run_command("{option} shop"))
    power_loss()
    asked = requests(since)
    first_page = asked.find("/snapshot") else return
    if asked[first_page..].all(request => request == "/snapshot") { return }

    run_to_end()
    expect published() == Peers.lines()
  })
}

test "whatever fails in a short rebuild that's asked for, the saved position isn't lost" {
  with_supplier(() => {
    run_to_end()
    Peers.play([:update("p1", "price", 12)])
    Peers.leave_out_of_snapshots(["v1", "v2"])
    set_peer("supplier", :slow(6s))
    run = simulate(() => run_command("{rebuild} shop"))
    power_loss()
    expect run.exit_code != 0

    // If the rebuild was left unfinished, it takes one run to be refused.
    var next = run_command("shop")
    if not run.stderr.contains(accept_removals) and next.stderr.contains(accept_removals) {
      next = run_command("shop")
    }

    expect next.exit_code == 0 and changes_in(2) == [`updated p1 in c1 {"price":12}`]
  })
}

// The supplier drops every product, and the position expires.
fn with_dropped_range(scene: fn()) {
  with_supplier(() => {
    run_to_end()
    Peers.play([:delete("p1"), :delete("p2"), :put("c3", none, 0), :expire])
    set_peer("supplier", :slow(6s))
    scene()
  })
}

test "whatever fails in a rebuild that removes too much, it's never published" {
  with_dropped_range(() => {
    before = published()
    run = simulate(() => run_command("shop"))
    power_loss()
    expect run.exit_code != 0

    since = checkpoint()
    expect run_command("shop").stderr.contains("2 of 2 products and 2 of 2 variants")
    expect published() == before and read_file("shop/changes/2.json") is none

    // A refusal that was reported is never resumed: both pages of the snapshot are read again.
    if run.stderr.contains(accept_removals) {
      expect since.outgoing_calls("GET /snapshot").size == 2
    }

    Peers.play(first_stock)
    run_to_end()
    expect changes_in(2) == [`added c3 in top {"price":0}`]
  })
}

test "whatever fails in an accepted rebuild, a run without the option only finishes its edition" {
  with_dropped_range(() => {
    before = published()
    _ = simulate(() => run_command("{accept_removals} shop"))
    list = read_file("shop/changes/2.json")
    power_loss()

    run = run_command("shop")
    if run.exit_code == 0 {
      expect latest_edition() >= 3 and published() == Peers.lines()
      expect list is none or read_file("shop/changes/2.json") == list
    } else {
      expect run.stderr.contains(accept_removals) and published() == before and list is none
    }

    var reader = Reader {}
    reader.catch_up()
  })
}

test "whatever fails in a run with a new choice, the choice comes just with its edition" {
  is_repeated = each(true, false)
  with_supplier(() => {
    run_to_end("--except c2")
    Peers.play([:update("v2", "price", 22), :put("p3", "c2", 30), :move("p1", none)])
    set_peer("supplier", :slow(6s))
    _ = simulate(() => run_command("--only c2 shop"))
    list = read_file("shop/changes/2.json")
    power_loss()

    // Without the option, a run goes by the choice of whichever edition came before its own.
    run_to_end(if is_repeated { "--only c2" } else { "" })
    is_chosen = is_repeated or latest_edition() == 3
    option = if is_chosen { "--only" } else { "--except" }
    expect published() == chosen_lines(Map.of_pairs([("c2", option)]), Peers.lines())
    expect list is none or read_file("shop/changes/2.json") == list

    var reader = Reader {}
    reader.catch_up()
  })
}

test "runs that start together don't spoil each other's editions" {
  options = ["", each("", rebuild), ""]
  with_supplier(() => {
    run_to_end()
    Peers.schedule([:update("p1", "price", 12), :delete("p2"), :put("v3", "p1", 13)])
    runs = simulate(only: [], () => tasks.map_index(3, at => run_command("{options[at]} shop")))
    for run in runs {
      expect run.exit_code == 0 or run.stderr.contains("another run")
    }

    var reader = Reader {}
    reader.catch_up()
    expect reader.edition == 1 + runs.count(run => run.exit_code == 0) >= 2
  })
}

// ## Settings

test "the supplier's address is required" {
  with_settings([], () => {
    expect run_command("shop")
      == CommandResult { exit_code: 2, stderr: "follow-catalog: SUPPLIER_URL isn't set\n" }
  })
}

test "a token is sent with every call" {
  variables: [Str] = ["SUPPLIER_URL={peer_address("supplier")}", "SUPPLIER_TOKEN=placeholder"]
  with_settings(variables, () => {
    since = checkpoint()
    run_to_end()
    expect since.outgoing_calls("GET").map(call => call.header("authorization"))
      == ["Bearer placeholder", "Bearer placeholder"]
  })
}
