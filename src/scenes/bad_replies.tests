// A supplier that fails, or sends something that can't be used. src/supplier.tests has more of the
// pages that are refused.
import server/scenarios {
  Behavior, Peers, checkpoint, read_file, run_command, set_peer, set_peer_behavior,
}
import ./support/fake_supplier { FakeSupplier }
import ./support/shop { edition_after, latest_edition, refusal_of, requests, with_supplier }
import ./support/stocks { price_of_v1, raw_update_of_v1, with_wardrobe }

with scenarios, Peers = FakeSupplier.new()

test "nothing is published if the supplier keeps failing" {
  with_supplier(() => {
    set_peer("supplier", :status(503))
    since = checkpoint()
    run = run_command("shop")
    expect run.exit_code == 1 and run.stderr.contains("503")
    expect since.outgoing_calls("GET").size == 5 and read_file("shop/catalog.json") is none
  })
}

test "a run waits for as long as a Retry-After asks" {
  with_wardrobe(() => {
    since = checkpoint()
    Peers.script_status(429, [("retry-after", "3")])
    expect edition_after([price_of_v1(18, 5)]) == [`updated v1 in p1 {"price":5}`]

    calls = since.outgoing_calls("GET")
    expect calls.size == 2 and calls[1].at - calls[0].at >= 3000 and latest_edition() == 2
  })
}

test "a Retry-After of an hour ends the run" {
  with_wardrobe(() => {
    since = checkpoint()
    Peers.script_status(429, [("retry-after", "3600")])
    Peers.script_feed([price_of_v1(18, 5)])
    _ = refusal_of("", 1)
    expect requests(since).size == 1
  })
}

test "a page with an invalid change is refused whole, and is asked for again" {
  members = each(
    `"fields":{"size":1,"size":2}`,
    `"parent":null,"fields":{"size":1}`,
    `"fields":{"size":"DAMAGED"}`,
  )
  with_wardrobe(() => {
    since = checkpoint()
    valid = raw_update_of_v1(18, `"fields":{"price":5}`)
    Peers.script_raw_feed([valid, raw_update_of_v1(19, members)])
    Peers.damage_last_reply("DAMAGED", [0xff])
    _ = refusal_of("", 1)

    expect edition_after([]).is_empty() and latest_edition() == 2
    expect requests(since) == ["/changes?after=saved", "/changes?after=saved"]
  })
}

test "a redirect isn't followed, and its message points to the setting" {
  with_wardrobe(() => {
    headers: List<(Text, Text)> = [("location", "/moved")]
    set_peer_behavior("supplier", Behavior { response: :status(301), headers })
    since = checkpoint()
    run = run_command("shop")
    expect run.exit_code == 1 and requests(since) == ["/changes?after=saved"]
    expect not run.stderr.contains("max_redirects")
    for part in ["301", "redirects aren't followed", "SUPPLIER_URL"] {
      expect run.stderr.contains(part)
    }
  })
}

test "pages that never move on end the run" {
  (path, body) = each(
    ("/snapshot", `{"version":1,"position":"0:1","next":"0:again","records":[]}`),
    ("/changes", `{"position":"0:1","has_more":true,"changes":[]}`),
  )
  with_supplier(() => {
    set_peer_behavior("supplier", Behavior { path, body })
    run = run_command("shop")
    expect run.exit_code == 1 and run.stderr.contains("go around in a circle")
  })
}
