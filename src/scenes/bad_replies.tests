// A supplier that fails, or sends something that can't be used. src/supplier.tests has more of the
// pages that are refused.
import server/scenarios {
  Behavior, Peers, checkpoint, read_file, run_command, set_peer, set_peer_behavior,
}
import ./support/fake_supplier { FakeSupplier }
import ./support/shop { requests, with_supplier }
import ./support/stocks { with_wardrobe }

with scenarios, Peers = FakeSupplier.new()

test "nothing is published if the supplier keeps failing" {
  with_supplier(() => {
    set_peer("supplier", :status(503))
    since = checkpoint()
    run = run_command("shop")
    expect run.exit_code == 1 and run.stderr.contains("503")
    expect since.outgoing_calls("GET").size == 5 and read_file("shop/catalog.json") is none
  })
}

test "a redirect isn't followed, and its message points to the setting" {
  with_wardrobe(() => {
    headers: List<(Text, Text)> = [("location", "/moved")]
    set_peer_behavior("supplier", Behavior { response: :status(301), headers })
    since = checkpoint()
    run = run_command("shop")
    expect run.exit_code == 1 and requests(since) == ["/changes?after=saved"]
    expect not run.stderr.contains("max_redirects")
    for part in ["301", "redirects aren't followed", "SUPPLIER_URL"] {
      expect run.stderr.contains(part)
    }
  })
}

test "pages that never move on end the run" {
  (path, body) = each(
    ("/snapshot", `{"version":1,"position":"0:1","next":"0:again","records":[]}`),
    ("/changes", `{"position":"0:1","has_more":true,"changes":[]}`),
  )
  with_supplier(() => {
    set_peer_behavior("supplier", Behavior { path, body })
    run = run_command("shop")
    expect run.exit_code == 1 and run.stderr.contains("go around in a circle")
  })
}
