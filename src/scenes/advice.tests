// A shop that does as a refusal or the help says gets what it chose.
import server/scenarios { Peers, run_command }
import ./support/fake_supplier { FakeSupplier }
import ./support/picks { chosen_lines }
import ./support/shop {
  accept_older_snapshot, accept_removals, edition_after, id_in, latest_edition, published,
  published_ids, rebuild, removals_refusal, run_until_cut_off,
}
import ./support/stocks { wardrobe, wardrobe_without, with_wardrobe }

with scenarios, Peers = FakeSupplier.new()

test "the refusal of a rebuild with a new choice says to keep that choice" {
  with_wardrobe(() => {
    option = each(rebuild, "")
    if option == "" { Peers.script_expiry() }
    Peers.script_snapshot(17, wardrobe)
    expect removals_refusal([], "{option} --only toys").contains("keep the other options")

    Peers.script_snapshot(17, wardrobe)
    _ = edition_after([], "{rebuild} --only toys {accept_removals}")
    expect published_ids() == "p4 toys v4" and latest_edition() == 2
  })
}

test "the help says to go on with a stopped rebuild by giving the same options" {
  with_wardrobe(() => {
    help = run_command("--help").stdout.words().list().join(" ")
    expect help.contains("give the same options, leaving out only --rebuild")

    Peers.script_snapshot(17, wardrobe)
    run_until_cut_off("{rebuild} --except toys")
    expect edition_after([], "--except toys")
      == [`removed v4 in p4 {}`, `removed p4 in toys {}`, `removed toys in top {}`]
  })
}

// The options that a shop would give next, if it took the message at its word.
fn options_advised(message: Str, given: [Text]) -> List<Text> {
  var options = if message.contains("keep the other options") { copy given } else { List<Text>() }
  for word in message.words() {
    if word.starts_with("--") { options.push_unique(word.trim_chars(ascii_set(".,"))) }
  }

  options
}

test "whatever is refused, a shop that follows the advice gets just what it chose" {
  (id, rule) = (each("toys", "shirts", "wear"), each("--only", "--except"))
  (version, gone, is_expired) = (each(17, 18), each("", "v1 v2 v3 v4"), each(false, true))
  with_wardrobe(() => {
    _ = edition_after([(18, :update("v1", "price", none))])
    full = published().filter(line => not gone.words().has(id_in(line)))
    var options: List<Text> = ["{rule} {id}"]
    if is_expired { Peers.script_expiry() } else { options.push(rebuild) }

    // Each of the two overrides may have to be asked for.
    for _ in 0..3 {
      Peers.script_snapshot(version, wardrobe_without(gone))
      if version == 18 or options.has(accept_older_snapshot) { Peers.script_feed([]) }
      run = run_command("{options.join(" ")} shop")
      if run.exit_code == 0 { break }
      options = options_advised(run.stderr, options)
    }

    expect published() == chosen_lines(Map.of_pairs([(id, rule)]), full) and latest_edition() == 3
  })
}
