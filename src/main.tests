// The command line and the settings. The other tests of the whole program are in scenes/, by
// subject. They all run the real main against a fake supplier, on a simulated disk and network.
import server/scenarios { CommandResult, Peers, checkpoint, peer_address, run_command }
import ./scenes/support/fake_supplier { FakeSupplier }
import ./scenes/support/shop {
  accept_older_snapshot, accept_removals, edition_after, latest_edition, published, rebuild,
  requests, run_to_end, with_settings,
}
import ./scenes/support/stocks { wardrobe, with_shirts }

with scenarios, Peers = FakeSupplier.new()

// ## Options

test "options that contradict each other are refused before anything is read" {
  (options, named) = each(
    ("--only hats --except hats", "hats"),
    ("--everything --only hats", "--everything"),
    ("--except hats --everything", "--everything"),
    ("--only ''", "--only"),
  )
  with_shirts(() => {
    since = checkpoint()
    run = run_command("{options} shop")
    expect run.exit_code == 2 and run.stderr.contains(named)
    expect since.outgoing_calls("GET").is_empty() and latest_edition() == 1
  })
}

test "categories aren't listed with another option" {
  option = each(
    accept_removals,
    accept_older_snapshot,
    rebuild,
    "--everything",
    "--only hats",
    "--except hats",
  )
  with_shirts(() => {
    since = checkpoint()
    run = run_command("--categories {option} shop")
    expect run.exit_code == 2 and run.stdout == "" and run.stderr.contains("another option")
    expect since.outgoing_calls("GET").is_empty()
  })
}

// ## Settings

test "the supplier's address is required" {
  with_settings([], () => {
    expect run_command("shop")
      == CommandResult { exit_code: 2, stderr: "follow-catalog: SUPPLIER_URL isn't set\n" }
  })
}

test "a token is sent with every call" {
  variables: [Str] = ["SUPPLIER_URL={peer_address("supplier")}", "SUPPLIER_TOKEN=placeholder"]
  with_settings(variables, () => {
    since = checkpoint()
    run_to_end()
    expect since.outgoing_calls("GET").map(call => call.header("authorization"))
      == ["Bearer placeholder", "Bearer placeholder"]
  })
}

test "the address may have a path, a reply may be gzipped, and a position may need escapes" {
  with_settings(["SUPPLIER_URL={peer_address("supplier")}/api/v2{each("", "/")}"], () => {
    since = checkpoint()
    Peers.script_snapshot(17, wardrobe, position: "a+b&c d")
    Peers.gzip_last_reply()
    expect edition_after([]).size == 17 and published().size == 17 and latest_edition() == 1
    expect requests(since) == ["/api/v2/snapshot", "/api/v2/changes?after=a%2Bb%26c%20d"]
  })
}
