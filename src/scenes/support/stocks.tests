// The catalogs that scripted scenes begin with. Each record or change is given with its version.
import server/scenarios { CommandResult, Peers, run_command }
import ./fake_supplier { Event, FakeSupplier }
import ./shop { edition_after, published_ids, run_to_end, with_supplier }

with scenarios, Peers = FakeSupplier.new()

// ## The range

// One category with four products, which have a variant each.
pub const range: List<(Int, Event)> = [
  (1, :put("c1", none, 0)),
  (2, :put("p1", "c1", 10)),
  (3, :put("p2", "c1", 20)),
  (4, :put("p3", "c1", 30)),
  (5, :put("p4", "c1", 40)),
  (6, :put("v1", "p1", 11)),
  (7, :put("v2", "p2", 21)),
  (8, :put("v3", "p3", 31)),
  (9, :put("v4", "p4", 41)),
]

// The feed deletes each product in the range.
pub const clearance: List<(Int, Event)> = [
  (10, :delete("p1")),
  (11, :delete("p2")),
  (12, :delete("p3")),
  (13, :delete("p4")),
]

// The scene begins at edition 1, which has the whole range.
pub fn with_range(scene: fn()) {
  with_supplier(() => {
    Peers.script_snapshot(9, range)
    expect edition_after([]).size == 9
    scene()
  })
}

// ## The wardrobe

// Nested categories with six products, which have a variant each. No record has fields.
pub const wardrobe: List<(Int, Event)> = [
  (1, :put_bare("wear", none)),
  (2, :put_bare("toys", none)),
  (3, :put_bare("shirts", "wear")),
  (4, :put_bare("hats", "wear")),
  (5, :put_bare("silk", "shirts")),
  (6, :put_bare("p1", "shirts")),
  (7, :put_bare("p2", "silk")),
  (8, :put_bare("p3", "hats")),
  (9, :put_bare("p4", "toys")),
  (10, :put_bare("p5", "wear")),
  (11, :put_bare("p6", none)),
  (12, :put_bare("v1", "p1")),
  (13, :put_bare("v2", "p2")),
  (14, :put_bare("v3", "p3")),
  (15, :put_bare("v4", "p4")),
  (16, :put_bare("v5", "p5")),
  (17, :put_bare("v6", "p6")),
]

pub fn wardrobe_without(gone: Str) -> List<(Int, Event)> {
  wardrobe.filter(((_, event)) => event is :put_bare(id, _) and not gone.words().has(id))
}

// Enough ids that a rebuild which lacks them is refused.
pub const most_of_wardrobe: Str = "p2 p3 p4 p5 p6 v2 v3 v4 v5 v6"

// The changes that mend a catalog whose snapshot lacked p3 and v3.
pub const missing_hat: List<Text> = [`added p3 in hats {}`, `added v3 in p3 {}`]

// The changes when `--only hats` replaces `--only shirts`.
pub const shirts_to_hats: List<Text> = [
  `added hats in wear {}`,
  `added p3 in hats {}`,
  `added v3 in p3 {}`,
  `removed v2 in p2 {}`,
  `removed v1 in p1 {}`,
  `removed p2 in silk {}`,
  `removed p1 in shirts {}`,
  `removed silk in shirts {}`,
  `removed shirts in wear {}`,
]

pub fn price_of_v1(version: Int, price: Int) -> (Int, Event) {
  (version, :update("v1", "price", price))
}

// An update to v1 as JSON, with these other members.
pub fn raw_update_of_v1(version: Int, members: Str) -> Text {
  `{"op":"update","kind":"variant","id":"v1","version":` + "{version},{members}\}"
}

// The scene begins at edition 1, which has the whole wardrobe. The saved position is "saved".
pub fn with_wardrobe(scene: fn()) {
  with_supplier(() => {
    Peers.script_snapshot(17, wardrobe)
    Peers.script_feed([], "saved")
    run_to_end()
    scene()
  })
}

// The scene begins at edition 1, which was made with `--only shirts`.
pub fn with_shirts(scene: fn()) {
  with_supplier(() => {
    Peers.script_snapshot(17, wardrobe)
    Peers.script_feed([])
    summary = "Edition 1 has 7 records: 7 added, 0 updated, 0 removed, 0 held back.\n"
    expect run_command("--only shirts shop") == CommandResult { stdout: summary }
    expect published_ids() == "p1 p2 shirts silk v1 v2 wear"
    scene()
  })
}
