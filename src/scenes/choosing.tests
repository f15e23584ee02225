// Publishing just the categories that a shop has chosen.
import system
import server/scenarios { Peers, checkpoint, run_command }
import ./support/fake_supplier { Event, FakeSupplier }
import ./support/shop {
  changes_in, choice_refusal, edition_after, latest_edition, published, published_ids,
  with_supplier,
}
import ./support/stocks { shirts_to_hats, wardrobe, with_shirts }

with scenarios, Peers = FakeSupplier.new()

// ## What's published

test "the nearest category that's named decides, and the categories above are published too" {
  (options, expected) = each(
    ("--except shirts", "hats p3 p4 p5 p6 toys v3 v4 v5 v6 wear"),
    ("--only wear --except shirts --only silk", "hats p2 p3 p5 shirts silk v2 v3 v5 wear"),
    ("--only toys --only hats --only toys", "hats p3 p4 toys v3 v4 wear"),
  )
  with_supplier(() => {
    Peers.script_snapshot(17, wardrobe)
    _ = edition_after([], options)
    expect published_ids() == expected
  })
}

test "what enters is added as it is now, and what leaves is removed as it was published" {
  with_shirts(() => {
    expect edition_after([(18, :update("v4", "price", 7))]).is_empty()
    expect edition_after([(19, :move("toys", "silk")), (20, :move("p1", "hats"))]) == [
      `added toys in silk {}`,
      `added p4 in toys {}`,
      `added v4 in p4 {"price":7}`,
      `removed v1 in p1 {}`,
      `removed p1 in shirts {}`,
    ]
  })
}

test "a chosen category that moves brings in its new parent, without what else is in that" {
  with_shirts(() => {
    expect edition_after([(18, :move("shirts", "toys"))])
      == [`added toys in top {}`, `updated shirts in toys {}`, `removed wear in top {}`]
  })
}

test "what's held back isn't named if the full catalog has it and the edition doesn't" {
  with_shirts(() => {
    expect edition_after([
      (19, :move("p1", "polo")),
      (20, :move("p3", "polo")),
      (21, :put_bare("p7", "polo")),
    ]) == ["held p1", "held p7"]
    expect edition_after([(18, :put_bare("polo", "shirts"))]) == [
      `added polo in shirts {}`,
      `updated p1 in polo {}`,
      `added p3 in polo {}`,
      `added p7 in polo {}`,
      `added v3 in p3 {}`,
    ]
  })
}

test "what --except leaves out can be published while a move is late" {
  with_supplier(() => {
    Peers.script_snapshot(17, wardrobe)
    _ = edition_after([], "--except toys")
    expect edition_after([(18, :put_bare("games", none)), (20, :move("p4", "games"))])
      == [`added games in top {}`, `added p4 in games {}`, `added v4 in p4 {}`]
    expect edition_after([(19, :move("games", "toys"))])
      == [`removed v4 in p4 {}`, `removed p4 in games {}`, `removed games in top {}`]
  })
}

// ## Changing the choice

test "a new choice replaces the old one with no snapshot, and is remembered" {
  with_shirts(() => {
    since = checkpoint()
    expect edition_after([], "--only hats") == shirts_to_hats
    expect edition_after([]).is_empty()

    rest = edition_after([], "--everything")
    expect rest.size == 13 and rest.all(line => line.starts_with("added"))
    expect edition_after([]).is_empty() and published().size == 17
    expect since.outgoing_calls("GET /snapshot").is_empty()
  })
}

test "a run that makes no edition leaves the old choice in force" {
  with_shirts(() => {
    Peers.play([:refuse])
    expect run_command("--only hats shop").exit_code == 1
    expect edition_after([]).is_empty() and latest_edition() == 2
  })
}

test "any id can be chosen" {
  id = each("-north", "--everything", "a=b c", "Größe", "\u{10fe80}")
  with_shirts(() => {
    _ = edition_after([(18, :put_bare(id, none))], "--only '{system.decode_file_name(id)}'")
    expect published() == ["{id} in top \{\}"]
  })
}

// ## Ids that aren't categories

test "a new id that isn't a category is named, and the progress is saved but not the choice" {
  (options, names) = each(
    ("--only shrits", `"shrits"`),
    ("--only hats --except p1", `"p1"`),
    ("--only shrits --only wear --except htas", `"shrits" or "htas"`),
    ("--only polo", `"polo"`),
  )
  with_shirts(() => {
    feed: List<(Int, Event)> = [(18, :update("v1", "price", 7)), (20, :put_bare("polo", "late"))]
    expect choice_refusal(feed, options)
      == "follow-catalog: the catalog has no category with the id {names}\n"
    expect edition_after([]) == [`updated v1 in p1 {"price":7}`, "held polo"]
  })
}

test "a category can be chosen in the run that brings it, but not in the one that removes it" {
  with_shirts(() => {
    expect edition_after([(18, :put_bare("polo", "hats"))], "--only shirts --only polo")
      == [`added hats in wear {}`, `added polo in hats {}`]
    expect choice_refusal([(19, :delete("p4")), (20, :delete("toys"))], "--except toys")
      .contains("toys")
  })
}

test "a run with an unknown id makes no moves, which could keep later ones from being made" {
  with_shirts(() => {
    // Of two moves that would make a loop, hats' is made first.
    _ = choice_refusal([(20, :move("shirts", "hats"))], "--only shrits")
    expect edition_after([(18, :move("hats", "shirts"))])
      == [`added hats in shirts {}`, `added p3 in hats {}`, `added v3 in p3 {}`, "held shirts"]
  })
}

test "a remembered category that's gone is warned of by each run, and counts again if it returns" {
  options = each("", "--only shirts")
  with_shirts(() => {
    Peers.script_feed([
      (18, :move("p1", "hats")),
      (19, :move("silk", "hats")),
      (20, :delete("shirts")),
    ])
    Peers.script_feed([])
    for _ in 0..2 {
      run = run_command("{options} shop")
      expect run.exit_code == 0 and run.stderr.lines().size == 1 and run.stderr.contains("shirts")
    }

    expect changes_in(2).size == 7 and published().is_empty()

    Peers.script_feed([(21, :put_bare("shirts", "wear"))])
    run = run_command("shop")
    expect run.exit_code == 0 and run.stderr == ""
    expect changes_in(4) == [`added wear in top {}`, `added shirts in wear {}`]
  })
}

test "a category that's gone may change options, but is unknown once a choice has dropped it" {
  with_shirts(() => {
    Peers.script_feed([
      (18, :move("p1", "hats")),
      (19, :move("silk", "hats")),
      (20, :delete("shirts")),
    ])
    run = run_command("--except shirts shop")
    expect run.exit_code == 0 and run.stderr.contains("shirts") and published().size == 16

    Peers.script_feed([])
    expect run_command("--everything shop").stderr == ""
    expect choice_refusal([], "--except shirts").contains("shirts")
  })
}
