// Runs that are disturbed by faults, or by each other.
import tasks
import server/scenarios {
  CommandResult, Peers, checkpoint, power_loss, read_file, run_command, set_peer, start_command,
  wait,
}
import ./support/fake_supplier { FakeSupplier }
import ./support/picks { chosen_lines }
import ./support/readers { Reader }
import ./support/shop {
  accept_older_snapshot, accept_removals, changes_in, edition_after, first_stock, latest_edition,
  published, rebuild, requests, run_to_end, with_supplier,
}

with scenarios, Peers = FakeSupplier.new()

// ## Kills, power cuts, disk errors and lost replies

// Disturbs one run, and then checks that readers are never misled and that the next run recovers.
fn check_recovery(option: Str = "") {
  run = simulate(() => run_command("{option} shop"))
  if run.exit_code == 0 {
    power_loss()
    expect published() == Peers.lines()
  }

  if read_file("shop/catalog.json") is not none {
    var early_reader = Reader {}
    early_reader.catch_up()
  }

  lists = [1, 2].map(edition => read_file("shop/changes/{edition}.json"))
  power_loss()
  Peers.play([:put("p4", "c1", 40)])
  run_to_end()

  var reader = Reader {}
  reader.catch_up()
  expect published() == Peers.lines()
  for index, list in lists {
    expect list is none or read_file("shop/changes/{index + 1}.json") == list
  }
}

test "whatever fails in the first run, the next one recovers" {
  with_supplier(() => {
    set_peer("supplier", :slow(6s))  // This makes it save its progress along the way.
    check_recovery()
  })
}

test "whatever fails in a later run or a rebuild, the next one recovers" {
  with_supplier(() => {
    run_to_end()
    Peers.play([:update("p1", "price", 12), :move("v2", "p1"), :delete("c2")])
    if each(false, true) { Peers.play([:expire]) }
    set_peer("supplier", :slow(6s))
    check_recovery()
  })
}

test "whatever fails in a rebuild that's asked for, the next run recovers" {
  with_supplier(() => {
    run_to_end()
    Peers.play([:update("p1", "price", 12), :move("v2", "p1"), :delete("c2")])
    set_peer("supplier", :slow(6s))
    check_recovery(rebuild)
  })
}

test "whatever fails once a rebuild has got past its first page, the next run needs no option" {
  (option, is_expired) = each((rebuild, false), (accept_older_snapshot, true))
  has_one_page = each(true, false)
  with_supplier(() => {
    if has_one_page { Peers.play([:delete("p1"), :delete("p2")]) }

    // Only a rebuild can bring c1, and only the option can begin one.
    Peers.leave_out_of_snapshots(["c1"])
    run_to_end()
    Peers.leave_out_of_snapshots([])
    if is_expired { _ = edition_after([(1000, :delete("p9"))]) }

    since = checkpoint()
    _ = simulate(() => run_command("{option} shop"))
    power_loss()
    asked = requests(since)
    first_page = asked.find("/snapshot") else return
    if asked[first_page..].all(request => request == "/snapshot") { return }

    run_to_end()
    expect published() == Peers.lines()
  })
}

test "whatever fails in a short rebuild that's asked for, the saved position isn't lost" {
  with_supplier(() => {
    run_to_end()
    Peers.play([:update("p1", "price", 12)])
    Peers.leave_out_of_snapshots(["v1", "v2"])
    set_peer("supplier", :slow(6s))
    run = simulate(() => run_command("{rebuild} shop"))
    power_loss()
    expect run.exit_code != 0

    // If the rebuild was left unfinished, it takes one run to be refused.
    var next = run_command("shop")
    if not run.stderr.contains(accept_removals) and next.stderr.contains(accept_removals) {
      next = run_command("shop")
    }

    expect next.exit_code == 0 and changes_in(2) == [`updated p1 in c1 {"price":12}`]
  })
}

// The supplier drops every product, and the position expires.
fn with_dropped_range(scene: fn()) {
  with_supplier(() => {
    run_to_end()
    Peers.play([:delete("p1"), :delete("p2"), :put("c3", none, 0), :expire])
    set_peer("supplier", :slow(6s))
    scene()
  })
}

test "whatever fails in a rebuild that removes too much, it's never published" {
  with_dropped_range(() => {
    before = published()
    run = simulate(() => run_command("shop"))
    power_loss()
    expect run.exit_code != 0

    since = checkpoint()
    expect run_command("shop").stderr.contains("2 of 2 products and 2 of 2 variants")
    expect published() == before and read_file("shop/changes/2.json") is none

    // A refusal that was reported is never resumed: both pages of the snapshot are read again.
    if run.stderr.contains(accept_removals) {
      expect since.outgoing_calls("GET /snapshot").size == 2
    }

    Peers.play(first_stock)
    run_to_end()
    expect changes_in(2) == [`added c3 in top {"price":0}`]
  })
}

test "whatever fails in an accepted rebuild, a run without the option only finishes its edition" {
  with_dropped_range(() => {
    before = published()
    _ = simulate(() => run_command("{accept_removals} shop"))
    list = read_file("shop/changes/2.json")
    power_loss()

    run = run_command("shop")
    if run.exit_code == 0 {
      expect latest_edition() >= 3 and published() == Peers.lines()
      expect list is none or read_file("shop/changes/2.json") == list
    } else {
      expect run.stderr.contains(accept_removals) and published() == before and list is none
    }

    var reader = Reader {}
    reader.catch_up()
  })
}

test "whatever fails in a run with a new choice, the choice comes just with its edition" {
  is_repeated = each(true, false)
  with_supplier(() => {
    run_to_end("--except c2")
    Peers.play([:update("v2", "price", 22), :put("p3", "c2", 30), :move("p1", none)])
    set_peer("supplier", :slow(6s))
    _ = simulate(() => run_command("--only c2 shop"))
    list = read_file("shop/changes/2.json")
    power_loss()

    // Without the option, a run goes by the choice of whichever edition came before its own.
    run_to_end(if is_repeated { "--only c2" } else { "" })
    is_chosen = is_repeated or latest_edition() == 3
    option = if is_chosen { "--only" } else { "--except" }
    expect published() == chosen_lines(Map.of_pairs([("c2", option)]), Peers.lines())
    expect list is none or read_file("shop/changes/2.json") == list

    var reader = Reader {}
    reader.catch_up()
  })
}

// ## Runs that overlap

test "a second run gives way to one that's under way" {
  with_supplier(() => {
    set_peer("supplier", :slow(1s))
    first = start_command("shop")
    wait(1s)
    expect run_command("shop")
      == CommandResult { exit_code: 3, stderr: "follow-catalog: another run is using the folder\n" }
    expect first.wait_for_exit(1m) == 0 and published() == Peers.lines()
  })
}

test "runs that start together don't spoil each other's editions" {
  options = ["", each("", rebuild), ""]
  with_supplier(() => {
    run_to_end()
    Peers.schedule([:update("p1", "price", 12), :delete("p2"), :put("v3", "p1", 13)])
    runs = simulate(only: [], () => tasks.map_index(3, at => run_command("{options[at]} shop")))
    for run in runs {
      expect run.exit_code == 0 or run.stderr.contains("another run")
    }

    var reader = Reader {}
    reader.catch_up()
    expect reader.edition == 1 + runs.count(run => run.exit_code == 0) >= 2
  })
}
