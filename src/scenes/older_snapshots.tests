// Snapshots that are older than the catalog.
import server/scenarios { Behavior, Peers, checkpoint, run_command, set_peer_behavior }
import ./support/fake_supplier { Event, FakeSupplier }
import ./support/shop {
  accept_older_snapshot, edition_after, expire_with_snapshot, latest_edition,
  older_snapshot_refusal, published, rebuild, removals_refusal, requests, run_to_end,
  run_until_cut_off, saved_state, with_supplier,
}
import ./support/stocks {
  missing_hat, most_of_wardrobe, price_of_v1, wardrobe, wardrobe_without, with_wardrobe,
}

with scenarios, Peers = FakeSupplier.new()

// The scene begins at edition 2, which lacks p3 and v3, and has seen version 18.
fn with_short_wardrobe(scene: fn()) {
  with_supplier(() => {
    Peers.script_snapshot(17, wardrobe_without("p3 v3"))
    expect edition_after([]).size == 15
    expect edition_after([price_of_v1(18, 5)]).size == 1
    scene()
  })
}

test "a rebuild refuses a snapshot that's older than the published catalog" {
  with_supplier(() => {
    run_to_end()
    Peers.play([:delete("p1")])
    run_to_end()

    Peers.play([:expire])
    body = `{"version":6,"position":"1:6","next":null,"records":[`
      + `{"kind":"product","id":"p1","version":3,"fields":{}}]}`
    set_peer_behavior("supplier", Behavior { path: "/snapshot", body })
    run = run_command("shop")
    expect run.exit_code == 1 and run.stderr.contains("older than the catalog")
    expect published() == Peers.lines()
  })
}

test "a price that a wrongly high version froze is mended by accepting an older snapshot" {
  with_wardrobe(() => {
    expect edition_after([price_of_v1(1800000000000, 1)]).size == 1
    expect edition_after([price_of_v1(19, 7)]).is_empty()

    snapshot = wardrobe_without("v1") + [(19, Event.put("v1", "p1", 7))]
    Peers.script_snapshot(20, snapshot)
    message = older_snapshot_refusal(rebuild)
    for part in [" 20", " 1800000000000", accept_older_snapshot] { expect message.contains(part) }

    option = each(rebuild, "")
    if option == "" { Peers.script_expiry() }
    Peers.script_snapshot(20, snapshot)
    expect edition_after([], "{option} {accept_older_snapshot}") == [`updated v1 in p1 {"price":7}`]

    Peers.script_snapshot(20, snapshot)
    expect edition_after([price_of_v1(21, 8)], rebuild) == [`updated v1 in p1 {"price":8}`]
    expect latest_edition() == 5
  })
}

test "a snapshot that trails the feed can be accepted, and its rebuild finished without the option" {
  with_short_wardrobe(() => {
    var options = "{rebuild} {accept_older_snapshot}"
    Peers.script_snapshot(17, wardrobe[..9], next: "second")
    if each(false, true) {
      run_until_cut_off(options)
      options = ""
    }

    Peers.script_snapshot(17, wardrobe[9..])
    expect edition_after([price_of_v1(18, 5)], options) == missing_hat and latest_edition() == 3
  })
}

test "accepting an older snapshot begins no rebuild, and isn't remembered" {
  with_short_wardrobe(() => {
    since = checkpoint()
    expect edition_after([], accept_older_snapshot).is_empty()
      and requests(since) == ["/changes?after=end"]
    expire_with_snapshot(17, wardrobe)
    _ = older_snapshot_refusal("")
  })
}

test "the catalog's version counts until the older snapshot's edition is made" {
  with_short_wardrobe(() => {
    Peers.script_snapshot(17, wardrobe[..9], next: "second")
    run_until_cut_off("{rebuild} {accept_older_snapshot}")

    option = each(rebuild, "")
    if option == "" { Peers.script_expiry() }
    Peers.script_snapshot(17, wardrobe)
    _ = older_snapshot_refusal(option)
  })
}

test "an older snapshot that removes too much is refused, and leaves no trace" {
  with_wardrobe(() => {
    _ = edition_after([price_of_v1(18, 5)])
    state = saved_state()
    Peers.script_snapshot(17, wardrobe_without(most_of_wardrobe))
    expect removals_refusal([], "{rebuild} {accept_older_snapshot}").contains("5 of 6 products")

    Peers.script_snapshot(17, wardrobe)
    _ = older_snapshot_refusal(rebuild)
    expect saved_state() == state

    since = checkpoint()
    expect edition_after([]).is_empty() and latest_edition() == 3
    expect requests(since) == ["/changes?after=end"]
  })
}

test "an older snapshot that's accepted brings back older values and deleted records" {
  with_wardrobe(() => {
    expect edition_after([price_of_v1(18, 5), (19, :delete("p3"))]).size == 3
    Peers.script_snapshot(17, wardrobe)
    expect edition_after([], "{rebuild} {accept_older_snapshot}").sorted()
      == missing_hat + [`updated v1 in p1 {}`]
  })
}
