// Rebuilding from a fresh snapshot, because the position has expired or the shop has asked.
import server/scenarios { CommandResult, Peers, checkpoint, run_command, wait }
import ./support/fake_supplier { Event, FakeSupplier }
import ./support/shop {
  accept_removals, changes_in, choice_refusal, edition_after, expire_with_snapshot, latest_edition,
  published, rebuild, refusal_of, refuse_rebuild, removals_refusal, requests, run_to_end,
  run_until_cut_off, saved_state, start_waiting_run, with_supplier,
}
import ./support/stocks {
  missing_hat, most_of_wardrobe, wardrobe, wardrobe_without, with_shirts, with_wardrobe,
}

with scenarios, Peers = FakeSupplier.new()

// ## What a rebuild publishes

test "after a rebuild, the changes are still those since the previous edition" {
  with_supplier(() => {
    run_to_end()
    Peers.play([:delete("v1"), :update("p2", "price", 22), :expire])
    run = run_command("shop")
    expect run.exit_code == 0 and run.stderr.contains("being rebuilt")
    expect published() == Peers.lines()
    expect changes_in(2) == [`updated p2 in c2 {"price":22}`, `removed v1 in p1 {"price":11}`]
  })
}

test "a rebuild skips the saved position, and the next run goes on from where it ended" {
  with_wardrobe(() => {
    since = checkpoint()
    Peers.script_snapshot(17, wardrobe)
    Peers.script_feed([])
    summary = "Edition 2 has 17 records: 0 added, 0 updated, 0 removed, 0 held back.\n"
    expect run_command("{rebuild} shop") == CommandResult { stdout: summary }
    expect changes_in(2).is_empty() and requests(since) == ["/snapshot", "/changes?after=start"]

    later = checkpoint()
    expect edition_after([]).is_empty() and requests(later) == ["/changes?after=end"]
  })
}

test "a rebuild's snapshot may give the saved position again" {
  with_supplier(() => {
    run_to_end()
    run_to_end(rebuild)
    expect changes_in(2).is_empty()
  })
}

test "a rebuild adds what a short snapshot lacked" {
  with_supplier(() => {
    Peers.script_snapshot(17, wardrobe_without("p3 v3"))
    expect edition_after([]).size == 15
    Peers.script_snapshot(17, wardrobe)
    expect edition_after([], rebuild) == [`added p3 in hats {}`, `added v3 in p3 {}`]
  })
}

const invalid_change: Text = `{"op":"archive","kind":"product","id":"p4","version":18}`

test "a rebuild gets past an invalid change" {
  with_wardrobe(() => {
    Peers.script_raw_feed([invalid_change])
    run = run_command("shop")
    expect run.exit_code == 1 and run.stderr.contains("can't read the supplier's reply")

    Peers.script_snapshot(19, wardrobe_without("p4 v4"))
    expect edition_after([(20, :update("v1", "price", 7))], rebuild)
      == [`updated v1 in p1 {"price":7}`, `removed v4 in p4 {}`, `removed p4 in toys {}`]
    expect latest_edition() == 2
  })
}

test "an invalid change that's sent again after the snapshot takes another rebuild" {
  with_wardrobe(() => {
    Peers.script_snapshot(19, wardrobe)
    for options in [rebuild, ""] {
      Peers.script_raw_feed([invalid_change])
      _ = refusal_of(options, 1, "can't read the supplier's reply")
    }

    Peers.script_snapshot(19, wardrobe)
    expect edition_after([], rebuild).is_empty() and latest_edition() == 2
  })
}

test "a rebuild goes by the remembered choice, unless it's given another" {
  with_shirts(() => {
    added: List<(Int, Event)> = [(18, :put_bare("p7", "silk")), (19, :put_bare("p8", "hats"))]
    Peers.script_snapshot(19, wardrobe + added)
    if each(true, false) {
      expect edition_after([], rebuild) == [`added p7 in silk {}`]
    } else {
      list = edition_after([], "{rebuild} --everything")
      expect list.size == 12 and list.all(line => line.starts_with("added"))
    }
  })
}

test "in a new folder, a rebuild is just a first run" {
  with_supplier(() => {
    since = checkpoint()
    Peers.script_snapshot(17, wardrobe)
    expect edition_after([], rebuild).size == 17 and latest_edition() == 1
    expect requests(since) == ["/snapshot", "/changes?after=start"]
  })
}

// ## A rebuild that's stopped

test "a stopped rebuild is resumed without the option, and begun again with it" {
  with_wardrobe(() => {
    Peers.script_snapshot(17, wardrobe[..9], next: "second")
    run_until_cut_off(rebuild)

    since = checkpoint()
    option = each("", rebuild)
    var expected: List<Text> = ["/snapshot?cursor=second", "/changes?after=start"]
    if option == rebuild {
      Peers.script_snapshot(17, wardrobe[..9], next: "second")
      expected.insert(0, "/snapshot")
    }

    Peers.script_snapshot(17, wardrobe[9..])
    expect edition_after([], option).is_empty() and latest_edition() == 2
    expect requests(since) == expected
  })
}

test "a rebuild that's stopped while it waits for its second page is resumed there" {
  with_supplier(() => {
    Peers.script_snapshot(17, wardrobe_without("p3 v3"))
    expect edition_after([]).size == 15
    Peers.script_snapshot(17, wardrobe[..9], next: "second")
    Peers.script_snapshot(17, wardrobe[9..])
    process = start_waiting_run(rebuild)
    process.signal(each(:int, :kill))
    wait(1m)

    since = checkpoint()
    Peers.script_snapshot(17, wardrobe[9..])
    Peers.script_feed([])
    _ = run_command("shop")
    expect requests(since)[0] == "/snapshot?cursor=second" and changes_in(2) == missing_hat
  })
}

test "a rebuild is begun again even if the feed after its snapshot was partly read" {
  with_wardrobe(() => {
    Peers.script_snapshot(17, wardrobe_without("p3 v3"))
    Peers.script_feed([(18, :delete("p4"))], has_more: true)
    run_until_cut_off(rebuild)

    Peers.script_snapshot(17, wardrobe)
    expect edition_after([], rebuild).is_empty()
  })
}

test "no rebuild has begun if the first page doesn't come, is invalid or is too old" {
  with_wardrobe(() => {
    match each(0..4) {
      0 => Peers.play([:refuse])
      1 => Peers.script_expiry()
      2 => Peers.script_reply("<html>")
      else => Peers.script_snapshot(16, wardrobe[..16])
    }

    state = saved_state()
    expect run_command("{rebuild} shop").exit_code == 1 and saved_state() == state

    since = checkpoint()
    expect edition_after([]).is_empty() and latest_edition() == 2
    expect requests(since) == ["/changes?after=saved"]
  })
}

test "a rebuild gives up if its own snapshot expires, and the next run takes another" {
  with_wardrobe(() => {
    Peers.script_snapshot(17, wardrobe, next: if each(true, false) { "second" } else { none })
    Peers.script_expiry()
    stderr = "follow-catalog: can't follow the supplier: "
      + "its snapshot expired while it was being read\n"
    expect run_command("{rebuild} shop") == CommandResult { exit_code: 1, stderr }

    Peers.script_snapshot(17, wardrobe)
    expect edition_after([]).is_empty()
  })
}

// ## Where a refused rebuild leaves the folder

test "a refused rebuild goes back to the saved position, with all that was read or held" {
  with_wardrobe(() => {
    expect edition_after([(19, :put_bare("p7", "polo")), (21, :delete("v6"))])
      == [`removed v6 in p6 {}`, "held p7"]
    Peers.script_feed([(22, :update("v1", "price", 7))], "partway", has_more: true)
    run_until_cut_off()

    expect refuse_rebuild()
      == "follow-catalog: the rebuild was refused, since it would remove "
        + "6 of 6 products and 5 of 5 variants. The next run goes on from the saved position. "
        + "If they're really gone, run again with --rebuild --accept-removals, "
        + "and keep the other options that you gave.\n"

    since = checkpoint()
    expect edition_after([(18, :put_bare("polo", none)), (20, :put_bare("v6", "p6"))])
      == [`added polo in top {}`, `added p7 in polo {}`, `updated v1 in p1 {"price":7}`]
    expect requests(since) == ["/changes?after=partway"] and latest_edition() == 3
  })
}

test "a rebuild that's spread over runs is limited, and its refusal leaves the state as it was" {
  // The first breaks the full catalog's limit, and the second just the published list's.
  short = wardrobe_without(each(most_of_wardrobe, "p1 p2 v1 v2"))
  with_shirts(() => {
    state = saved_state()
    Peers.script_snapshot(17, short)
    if each(true, false) {
      run_until_cut_off("{rebuild} {accept_removals}")
    } else {
      _ = choice_refusal([], "{rebuild} {accept_removals} --only shrits")
    }

    // The next run resumes it, finds that it has expired, or begins it again.
    (is_expired, option) = each((false, ""), (true, ""), (false, rebuild))
    if is_expired { Peers.script_expiry() }
    if is_expired or option == rebuild { Peers.script_snapshot(17, short) }
    expect removals_refusal([], option).contains(rebuild) and saved_state() == state
  })
}

test "a refused rebuild doesn't go back to a position that has expired" {
  with_wardrobe(() => {
    Peers.script_expiry()
    if each(false, true) {
      Peers.script_snapshot(17, wardrobe, next: if each(true, false) { "second" } else { none })
    }

    run_until_cut_off()
    expect refuse_rebuild().contains("The next run takes a fresh snapshot.")

    since = checkpoint()
    Peers.script_snapshot(17, wardrobe)
    expect edition_after([]).is_empty() and requests(since)[0] == "/snapshot"
  })
}

test "a refusal doesn't go back past a rebuild that was published" {
  with_wardrobe(() => {
    Peers.script_snapshot(18, wardrobe_without("v4"))
    expect edition_after([], rebuild).size == 1
    expire_with_snapshot(18, [])
    expect removals_refusal([]).contains("The next run takes a fresh snapshot.")
  })
}
