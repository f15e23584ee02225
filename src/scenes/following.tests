// Following the snapshot and the feed, when nothing is late.
import server/scenarios {
  Behavior, CommandResult, Peers, checkpoint, read_file, run_command, set_peer, set_peer_behavior,
  start_command, wait,
}
import ./support/fake_supplier { FakeSupplier }
import ./support/shop { changes_in, published, run_to_end, with_supplier }
import ./support/stocks { raw_update_of_v1, with_wardrobe }

with scenarios, Peers = FakeSupplier.new()

// ## The first run

test "the first run publishes the supplier's catalog" {
  with_supplier(() => {
    summary = "Edition 1 has 6 records: 6 added, 0 updated, 0 removed, 0 held back.\n"
    expect run_command("shop") == CommandResult { stdout: summary }
    expect published() == Peers.lines()
  })
}

test "edits that are made while the snapshot is being read are caught up with" {
  with_supplier(() => {
    Peers.schedule([:delete("p1"), :update("v2", "price", 25), :put("p3", "c2", 30)])
    run_to_end()
    expect published() == [
      `c1 in top {"price":0}`,
      `c2 in c1 {"price":0}`,
      `p2 in c2 {"price":20}`,
      `p3 in c2 {"price":30}`,
      `v2 in p2 {"price":25}`,
    ]
  })
}

test "a run gives up if its own snapshot expires, and the next one starts over" {
  with_supplier(() => {
    Peers.schedule([:delete("v2"), :expire])
    run = run_command("shop")
    expect run.exit_code == 1 and run.stderr.contains("expired while it was being read")
    expect read_file("shop/catalog.json") is none

    run_to_end()
    expect published() == Peers.lines()
  })
}

// ## Later runs

test "a later run reads only the feed, and lists only the net changes" {
  with_supplier(() => {
    run_to_end()
    Peers.play([
      :update("p1", "price", 12),
      :update("p1", "price", 10),
      :put("p9", "c1", 90),
      :delete("p9"),
      :put("p3", "c1", 30),
      :move("v1", "p3"),
      :delete("p2"),
    ])
    since = checkpoint()
    run_to_end()
    expect since.outgoing_calls("GET /snapshot").is_empty() and published() == Peers.lines()
    expect changes_in(2) == [
      `added p3 in c1 {"price":30}`,
      `updated v1 in p3 {"price":11}`,
      `removed v2 in p2 {"price":21}`,
      `removed p2 in c2 {"price":20}`,
    ]

    run_to_end()
    expect changes_in(3).is_empty()
  })
}

test "a number's digits count as a change, but spacing and the order of members don't" {
  with_wardrobe(() => {
    for (version, fields) in [
      (18, `{"price":19.90,"size":{"w":1,"h":2}}`),
      (19, `{"size": {"h": 2, "w": 1}}`),
      (20, `{"price":19.9}`),
    ] {
      Peers.script_raw_feed([raw_update_of_v1(version, `"fields":` + fields)])
      run_to_end()
    }

    expect changes_in(2) == [`updated v1 in p1 {"price":19.90,"size":{"h":2,"w":1}}`]
    expect changes_in(3).is_empty()
    expect changes_in(4) == [`updated v1 in p1 {"price":19.9,"size":{"h":2,"w":1}}`]
  })
}

test "a run that the supplier cuts off is resumed after its last page" {
  with_supplier(() => {
    set_peer_behavior("supplier", Behavior { path: "/changes", body: "<html>" })
    expect run_command("shop").exit_code == 1 and read_file("shop/catalog.json") is none

    set_peer("supplier", :ok)
    since = checkpoint()
    run_to_end()
    expect since.outgoing_calls("GET /snapshot").is_empty() and published() == Peers.lines()
  })
}

test "a long run that's killed is resumed in the middle of the snapshot" {
  with_supplier(() => {
    set_peer("supplier", :slow(6s))
    process = start_command("shop")
    wait(15s)
    process.signal(:kill)
    wait(1m)

    since = checkpoint()
    run_to_end()
    expect since.outgoing_calls("GET /snapshot").size == 1 and published() == Peers.lines()
  })
}
