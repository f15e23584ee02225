// Generated histories in which the shop changes its choice, and asks for rebuilds.
import json
import random
import server/scenarios { Peers, read_file_bytes, run_command }
import ./support/fake_supplier { Event, FakeSupplier }
import ./support/picks { Picks, chosen_lines, way_up }
import ./support/readers { Reader }
import ./support/shop {
  accept_older_snapshot, accept_removals, held_back_in, id_in, latest_edition, line_of,
  older_snapshot_refusal, published, rebuild, refuse_rebuild, run_to_end, run_with_stops,
  with_supplier,
}
import ./support/stories { Storyteller, story_ids }

with scenarios, Peers = FakeSupplier.new()

// It's none for a run that gives no choice. The supplier never has c5.
fn any_picks(edit rng: random.Rng) -> Picks? {
  if rng.below(3) == 0 { return none }
  var picks: Picks = Map()
  for _ in 0..rng.below(4) {
    id = if rng.below(20) == 0 { "c5" } else { "c{1 + rng.below(4)}" }
    picks[id] = if rng.below(2) == 0 { "--only" } else { "--except" }
  }

  picks
}

fn options_for(picks: Picks?) -> Text {
  given = picks else return ""
  if given.is_empty() {
    "--everything"
  } else {
    given.map((id, option) => "{option} {id}").join(" ")
  }
}

// ## Choices
// The folder named full is never given a choice, so it publishes the full catalog.

fn products_below(category: Str, lines: [Text]) -> Int {
  lines.count(line => line[0] == 'p' and way_up(id_in(line), lines).has(category))
}

fn check_categories(full: [Text], shown: [Text]) {
  var listed = List<Text>()
  for text in run_command("--categories shop").stdout.lines() {
    document = json.parse(text)
    id = document.at("id").text()
    expect document.at("products").int() == products_below(id, full)
    expect document.at("published").int() == products_below(id, shown)
    expect way_up(id, listed).is_empty()
    listed.push(line_of(document.root()))
    expect way_up(id, listed) == way_up(id, full)
  }

  expect listed.sorted() == full.filter(line => line[0] == 'c')
}

test "whatever was chosen before, each edition is the chosen part of the full catalog" (seed: u64) {
  var story = Storyteller { rng: random.new(seed) }
  with_supplier(() => {
    var reader = Reader {}, remembered: Picks = Map()
    for edition in 1..=6 {
      Peers.play(story.events(12))
      if story.rng.below(5) == 0 { Peers.play([:expire]) }
      expect run_command("{accept_removals} full").exit_code == 0
      full = published("full")
      full_ids = full.map(line => id_in(line))

      picks = any_picks(edit story.rng)
      var run = run_with_stops("{accept_removals} {options_for(picks)}", story.rng.below(3))
      choice = picks else remembered
      unknown = choice.keys().filter(id => not remembered.has(id) and not full_ids.has(id))
      if unknown.is_empty() {
        remembered = choice
      } else {
        expect run.exit_code == 2 and unknown.all(id => run.stderr.contains(id))
        run = run_command("{accept_removals} shop")
      }

      shown = chosen_lines(remembered, full)
      expect run.exit_code == 0 and latest_edition() == edition and published() == shown
      expect held_back_in(edition) == held_back_in(edition, "full")
        .filter(id => not full_ids.has(id) or shown.any(line => id_in(line) == id))
      for id in story_ids {
        expect run.stderr.contains(id) == (remembered.has(id) and not full_ids.has(id))
      }

      reader.catch_up()
      check_categories(full, shown)
    }
  })
}

// ## Rebuilds

test "whatever earlier snapshots lacked, a whole one gives the chosen part of the truth" (
  seed: u64,
) {
  var story = Storyteller { rng: random.new(seed) }
  with_supplier(() => {
    var reader = Reader {}, remembered: Picks = Map()
    for round in 1..=4 {
      // A short snapshot and late changes spoil the catalog, and a run may be left unfinished.
      Peers.play(story.restock() + story.events(10))
      Peers.leave_out_of_snapshots(story_ids.filter(_ => story.rng.below(3) == 0))
      run_to_end("{rebuild} {accept_removals}")
      Peers.play([Event.lag(true)] + story.events(10))
      run_to_end()
      if story.rng.below(2) == 0 {
        Peers.schedule([:refuse])
        expect run_command("{rebuild} shop").stderr.contains("403")
      }

      Peers.play(story.events(10))
      Peers.calm_down()
      Peers.leave_out_of_snapshots([])
      var picks = any_picks(edit story.rng)
      if edit picks is some(given) {
        given.retain((id, _) => Peers.lines().any(line => id_in(line) == id))
        remembered = given
      }

      run = run_with_stops("{rebuild} {accept_removals} {options_for(picks)}", story.rng.below(2))
      expect run.exit_code == 0 and published() == chosen_lines(remembered, Peers.lines())
      reader.catch_up()
      expect reader.edition == 3 * round and held_back_in(reader.edition).is_empty()
    }
  })
}

test "whatever a wrong supplier sent, the shop can get back to the truth, and only by asking" (
  seed: u64,
) {
  var story = Storyteller { rng: random.new(seed) }
  with_supplier(() => {
    var reader = Reader {}
    for round in 1..=3 {
      Peers.play(story.restock() + story.events(10))
      Peers.calm_down()
      run_to_end(if story.rng.below(2) == 0 { "{rebuild} {accept_removals}" } else { "" })
      expect published() == Peers.lines()

      // These versions are far too high, and the right supplier doesn't know the new position.
      edits = (story.restock() + story.events(10)).filter(
        event => event is :put(_, _, _) | :update(_, _, _) | :move(_, _) | :delete(_)
      )
      Peers.script_feed(List.filled_by(edits.size, at => (1_000_000 + at, edits[at])))
      run_to_end()
      reader.catch_up()

      start = if story.rng.below(2) == 0 { rebuild } else { "" }
      expect older_snapshot_refusal("{start} {accept_removals}")
        .contains(" {1_000_000 + edits.size - 1}")

      // It may be stopped after the first page, and finished with neither option.
      if story.rng.below(2) == 0 {
        Peers.schedule([:refuse])
        expect run_command("{start} {accept_older_snapshot} shop").stderr.contains("403")
        run_to_end(accept_removals)
      } else {
        run_to_end("{start} {accept_older_snapshot} {accept_removals}")
      }

      reader.highest_prices = Map()  // This edition may bring back older values.
      reader.catch_up()
      expect published() == Peers.lines() and reader.edition == 3 * round
    }
  })
}

test "a folder whose rebuilds are all refused is just like one that asked for none" (seed: u64) {
  var story = Storyteller { rng: random.new(seed) }
  with_supplier(() => {
    Peers.play([:put("p9", none, 0)])  // No story deletes this, so an empty snapshot is refused.
    for edition in 1..=5 {
      Peers.play(story.events(12))
      if story.rng.below(5) == 0 { Peers.play([:expire]) }
      for folder in ["shop", "spared"] {
        expect run_command("{accept_removals} {folder}").exit_code == 0
      }

      for name in ["catalog.json", "changes/{edition}.json", "state"] {
        expect read_file_bytes("shop/{name}") == read_file_bytes("spared/{name}")
      }

      for _ in 0..story.rng.below(3) {
        Peers.schedule([:refuse])
        expect run_command("{rebuild} shop").stderr.contains("403")
      }

      _ = refuse_rebuild()
    }
  })
}
