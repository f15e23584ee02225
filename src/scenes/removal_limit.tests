// The limit on what a rebuild may remove.
import random
import server/scenarios { Peers, read_file, read_file_bytes, run_command }
import ./support/fake_supplier { Event, FakeSupplier }
import ./support/shop {
  accept_removals, choice_refusal, edition_after, expire_with_snapshot, latest_edition, on_sale,
  published_ids, rebuild, removals_refusal, with_supplier,
}
import ./support/stocks {
  clearance, most_of_wardrobe, range, shirts_to_hats, wardrobe, wardrobe_without, with_range,
  with_shirts, with_wardrobe,
}

with scenarios, Peers = FakeSupplier.new()

// The records of the range that have these ids, and c1.
fn part_of_range(listed: [Str]) -> List<(Int, Event)> {
  range.filter(((_, event)) => event is :put(id, _, _) and (id == "c1" or listed.has(id)))
}

fn removals_of(gone: [Str]) -> List<Text> {
  gone.flat_map(id => range.filter_map(((_, event)) => match event {
    :put(each_id, some(parent), price) if each_id == id =>
      some("removed {id} in {parent} \{\"price\":{price}\}")
    else => none
  }))
}

// ## What's counted

test "a rebuild may remove exactly half, and what the feed puts back isn't counted" {
  with_range(() => {
    edition = if each(false, true) {
      expire_with_snapshot(9, part_of_range(["p1", "v1"]))
      edition_after([(10, :put("p2", "c1", 20)), (11, :put("v2", "p2", 21))])
    } else {
      expire_with_snapshot(9, part_of_range(["p1", "p2", "v1", "v2"]))
      edition_after([])
    }

    expect edition == removals_of(["v4", "v3", "p4", "p3"])
  })
}

test "added records don't make up for those that a rebuild removes" {
  with_range(() => {
    expire_with_snapshot(9, part_of_range(["p1", "v1"]))
    var additions = List<(Int, Event)>()
    for n in 5..15 {
      additions.extend([(2 * n, :put("p{n}", "c1", 0)), (2 * n + 1, :put("v{n}", "p{n}", 0))])
    }

    expect removals_refusal(additions).contains("3 of 4 products and 3 of 4 variants")
  })
}

test "what the feed deletes at the end of a rebuild is counted" {
  with_range(() => {
    expire_with_snapshot(9, range)
    expect removals_refusal([(10, :delete("p1")), (11, :delete("p2")), (12, :delete("p3"))])
      .contains("3 of 4 products and 3 of 4 variants")
  })
}

test "an edition that ends no rebuild may remove everything, even right after one" {
  with_range(() => {
    if each(false, true) {
      expire_with_snapshot(9, range)
      expect edition_after([]).is_empty()
    }

    expect edition_after(clearance, each("", accept_removals))
      == removals_of(["v4", "v3", "v2", "v1", "p4", "p3", "p2", "p1"])
  })
}

test "a rebuild may remove most of the categories" {
  with_range(() => {
    expect edition_after([(10, :put("c2", none, 0)), (11, :put("c3", none, 0))]).size == 2
    expire_with_snapshot(11, range)
    expect edition_after([]) == [`removed c3 in top {"price":0}`, `removed c2 in top {"price":0}`]
  })
}

// ## Refusing and accepting

test "an empty snapshot is refused, and the next run takes a fresh one" {
  with_range(() => {
    expire_with_snapshot(9, [])
    expect removals_refusal([]).contains("4 of 4 products and 4 of 4 variants")

    var recovered = copy range
    recovered[1] = (10, :put("p1", "c1", 12))
    Peers.script_snapshot(10, recovered)
    expect edition_after([]) == [`updated p1 in c1 {"price":12}`] and latest_edition() == 2
  })
}

test "a snapshot that ends before its variants is refused every time, unless it's accepted" {
  with_range(() => {
    short = part_of_range(["p1", "p2", "p3", "p4", "v1"])
    Peers.script_expiry()
    for _ in 0..2 {
      Peers.script_snapshot(9, short)
      expect removals_refusal([]).contains("0 of 4 products and 3 of 4 variants")
    }

    Peers.script_snapshot(9, short)
    expect edition_after([], accept_removals) == removals_of(["v4", "v3", "v2"])
      and latest_edition() == 2
  })
}

test "a refused snapshot's version is forgotten, but the catalog's isn't" {
  with_range(() => {
    expire_with_snapshot(1000, [])
    _ = removals_refusal([])

    Peers.script_snapshot(8, range[..8])
    run = run_command("{each("", accept_removals)} shop")
    expect run.exit_code == 1 and run.stderr.contains("older than the catalog")

    Peers.script_snapshot(9, range)
    expect edition_after([]).is_empty() and latest_edition() == 2
  })
}

test "only the option of the run that ends a rebuild counts" {
  with_range(() => {
    is_first_accepting = each(true, false)
    expire_with_snapshot(9, [])
    Peers.play([:refuse])
    run = run_command(if is_first_accepting { "{accept_removals} shop" } else { "shop" })
    expect run.exit_code == 1 and run.stderr.contains("403")

    if is_first_accepting {
      _ = removals_refusal([])
    } else {
      expect edition_after([], accept_removals).size == 9
    }
  })
}

test "a rebuild that's asked for removes most of the catalog only if that's accepted" {
  with_wardrobe(() => {
    if each(false, true) {
      Peers.script_snapshot(22, wardrobe_without(most_of_wardrobe))
      expect removals_refusal([], rebuild).contains("5 of 6 products and 5 of 6 variants")
    }

    Peers.script_snapshot(22, wardrobe_without(most_of_wardrobe))
    list = edition_after([], "{rebuild} {accept_removals}")
    expect list.size == 10 and list.all(line => line.starts_with("removed"))
    expect published_ids() == "hats p1 shirts silk toys v1 wear" and latest_edition() == 2
  })
}

// ## With a choice of categories

test "a rebuild is limited for the full catalog, and then for the published list" {
  with_shirts(() => {
    Peers.script_expiry()
    for (gone, options, counts) in [
      ("p1 p2 v1 v2", "", "2 of 2 products and 2 of 2 variants from the published catalog."),
      ("p3 p4 p5 p6 v3 v4 v5 v6", "", "4 of 6 products and 4 of 6 variants."),
      ("p1 p2 p3 p4 v1 v2 v3 v4 v5", "", "4 of 6 products and 5 of 6 variants."),
      ("v1 v2", "--everything", "0 of 2 products and 2 of 2 variants from"),
      ("", "--only hats", "2 of 2 products and 2 of 2 variants from"),
    ] {
      Peers.script_snapshot(17, wardrobe_without(gone))
      expect removals_refusal([], options).contains(counts)
    }

    Peers.script_snapshot(17, wardrobe)
    if each(true, false) {
      expect edition_after([], "--only hats {accept_removals}") == shirts_to_hats
    } else {
      expect edition_after([]).is_empty()
    }

    expect latest_edition() == 2
  })
}

test "a rebuild may remove half of each catalog, and accepting its removals lifts both limits" {
  with_shirts(() => {
    if each(true, false) {
      expire_with_snapshot(17, wardrobe_without("p3 p4 p5 v3 v4 v5"))
      expect edition_after([], "--only silk") == [`removed v1 in p1 {}`, `removed p1 in shirts {}`]
    } else {
      expire_with_snapshot(17, wardrobe_without("p1 p2 p3 p4 v1 v2 v3 v4"))
      expect edition_after([], accept_removals).size == 4
    }
  })
}

test "in a rebuild, ids are checked between the two limits, and a mistake doesn't end it" {
  with_shirts(() => {
    expire_with_snapshot(17, [])
    expect removals_refusal([], "--only shrits").contains("6 of 6 products")

    Peers.script_snapshot(17, wardrobe_without("p1 p2 v1 v2"))
    expect choice_refusal([], "--only shrits").contains("shrits")
    expect removals_refusal([]).contains("2 of 2 products")
  })
}

// ## Generated snapshots

// Here a variant's id is "v", its product's id and a size, and every product is in c1.
fn product_of(id: Str) -> Text? {
  if id[0] == 'v' { Text(id[1..id.size - 1]) } else { none }
}

fn put_of(id: Text) -> Event { :put(id, product_of(id) else "c1", 0) }

fn snapshot_of(stock: [Text]) -> List<(Int, Event)> {
  range[..1] + stock.map(id => (2, put_of(id)))
}

// Up to six products, with up to three variants each.
fn any_stock(edit rng: random.Rng) -> List<Text> {
  var stock = List<Text>()
  for number in 0..rng.below(7) {
    stock.push("p{number}")
    for size in 0..rng.below(4) { stock.push("vp{number}{size}") }
  }

  stock
}

// Scripts a snapshot at this version that lacks any part of the stock, and a feed of any puts and
// deletions. Returns the ids that they leave on sale.
fn script_bad_rebuild(version: Int, stock: [Text], edit rng: random.Rng) -> List<Text> {
  odds = rng.below(5)
  listed = stock.filter(_ => rng.below(4) < odds)
  choices = stock + ["p7", "vp70", "p8"]
  var left = copy listed, changes = List<(Int, Event)>()
  for step in 1..=rng.below(6) {
    id = choices[rng.below(choices.size)]
    if rng.below(2) == 0 {
      changes.push((version + step, put_of(id)))
      left.push_unique(id)
    } else {
      changes.push((version + step, :delete(id)))
      left.retain(other => other != id and product_of(other) != id)
    }
  }

  Peers.script_pages(version, snapshot_of(listed), changes)
  left.filter(id => left.has(product_of(id) else id)).sorted()
}

// How many of the ids with this letter are gone, and how many there were.
fn loss_of(letter: u8, before: [Text], after: [Text]) -> (Int, Int) {
  had = before.filter(id => id[0] == letter)
  (had.count(id => not after.has(id)), had.size)
}

test "however a rebuild is cut short or stopped, it's published just if half is left" (seed: u64) {
  var rng = random.new(seed)
  with_supplier(() => {
    stock = any_stock(edit rng).sorted()
    for folder in ["shop", "spared"] {
      Peers.script_pages(2, snapshot_of(stock), [])
      expect run_command(folder).exit_code == 0
    }

    Peers.script_expiry()
    left = script_bad_rebuild(2 + 1000 * rng.below(2), stock, edit rng)
    stops = rng.below(4)
    for _ in 0..stops { Peers.interrupt_script(rng.below(100)) }
    for _ in 0..stops { expect run_command("shop").stderr.contains("403") }

    run = run_command("shop")
    (products_lost, products) = loss_of('p', stock, left)
    (variants_lost, variants) = loss_of('v', stock, left)
    if products_lost <= products / 2 and variants_lost <= variants / 2 {
      expect run.exit_code == 0 and on_sale() == left
      return
    }

    expect on_sale() == stock and latest_edition() == 1 and read_file("shop/changes/2.json") is none
    expect run.exit_code == 1
    expect run.stderr.contains(
      " {products_lost} of {products} products and {variants_lost} of {variants} variants"
    )

    // Once the supplier has recovered, the folder is just like one that never saw the outage.
    for folder in ["shop", "spared"] {
      if folder == "spared" { Peers.script_expiry() }
      Peers.script_pages(2, snapshot_of(stock), [(3, put_of("p9"))])
      expect run_command(folder).exit_code == 0
    }

    for name in ["catalog.json", "changes/2.json", "state"] {
      expect read_file_bytes("shop/{name}") == read_file_bytes("spared/{name}")
    }
  })
}
