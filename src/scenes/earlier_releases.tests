// States that earlier releases really saved, in old_states/. They're grouped by what they lack,
// and each group names the file in saved/ that has its layout.
import random
import server/scenarios { CommandResult, Peers, read_file, run_command, write_file }
import ./support/fake_supplier { FakeSupplier }
import ./support/shop {
  accept_removals, edition_after, latest_edition, on_sale, published, rebuild, refuse_rebuild,
  run_until_cut_off, saved_state, with_settings, with_supplier,
}
import ./support/stocks { clearance, range, wardrobe_without }
import ./support/stories { Storyteller }

with scenarios, Peers = FakeSupplier.new()

// ## No choice of categories (0008)

// Edition 1 has the whole wardrobe.
const wardrobe_state: [u8] = embed "old_states/wardrobe"

test "an earlier release's folder has the empty choice, and can be given another" {
  with_supplier(() => {
    write_file("shop/state", wardrobe_state)
    expect edition_after([]).is_empty() and published().size == 17
    expect edition_after([], "--except toys")
      == [`removed v4 in p4 {}`, `removed p4 in toys {}`, `removed toys in top {}`]
  })
}

test "an earlier release's folder can be rebuilt, and goes on as it was if that's refused" {
  with_supplier(() => {
    write_file("shop/state", wardrobe_state)
    run_until_cut_off()
    if each(true, false) {
      Peers.script_snapshot(18, wardrobe_without("v4"))
      expect edition_after([], rebuild) == [`removed v4 in p4 {}`]
    } else {
      _ = refuse_rebuild()
      expect edition_after([(18, :delete("v4"))]) == [`removed v4 in p4 {}`]
    }
  })
}

// ## Nothing to say whether a rebuild is under way (0007)

// Edition 1 has the whole range.
const whole_range_state: [u8] = embed "old_states/whole_range"

// Then the position expired, and a run was cut off after an empty snapshot at the same version.
const empty_snapshot_state: [u8] = embed "old_states/empty_snapshot"

// Edition 1 has c1 and the four products. A run was cut off after the feed had deleted them all.
const mid_clearance_state: [u8] = embed "old_states/mid_clearance"

test "a rebuild that an earlier release began is limited too" {
  with_supplier(() => {
    write_file("shop/state", each(empty_snapshot_state, mid_rebuild_state))
    Peers.script_feed([(10, :delete("p1"))])
    run = run_command("shop")
    expect run.exit_code == 1 and run.stderr.contains(accept_removals) and latest_edition() == 1

    Peers.script_snapshot(9, range)
    _ = edition_after([])
    expect latest_edition() == 2 and on_sale().size == 8
  })
}

test "following the feed from an earlier release's state isn't taken for a rebuild" {
  with_supplier(() => {
    write_file("shop/state", each(whole_range_state, mid_clearance_state))
    _ = edition_after(clearance)
    expect latest_edition() == 2 and on_sale().is_empty()
  })
}

test "categories are listed with no supplier settings, and from an earlier release's state" {
  with_settings([], () => {
    write_file("shop/state", whole_range_state)
    stdout = `{"id":"c1","parent":null,"fields":{"price":0},"products":4,"published":4}` + "\n"
    expect run_command("--categories shop") == CommandResult { stdout }
    expect read_file("shop/catalog.json") is none and saved_state() == whole_range_state
  })
}

// ## No place that outlasts its category (0001)
// The first release saved these (see src/first_release.stet). Each folder began with c1, p1 in it,
// v1 in that, and c2, at versions 1 to 4.

// Edition 2 came after a delete of c1 (8) and a put of c1 in c2 (9), and removed p1 and v1.
const reused_id_state: [u8] = embed "old_states/reused_id"

// Then came a move of c2 to c1 (5), which left each inside the other, and edition 3 removed both.
const loop_state: [u8] = embed "old_states/loop"

// A rebuild was cut off after its snapshot, which had p1 in c3 (6).
const mid_rebuild_state: [u8] = embed "old_states/mid_rebuild"

test "a rebuild that the first release began keeps a product whose new category is late" {
  with_supplier(() => {
    write_file("shop/state", mid_rebuild_state)
    expect edition_after([(6, :move("p1", "c3"))]) == ["held p1"]
  })
}

test "what the first release removed with a category stays out until its own change arrives" {
  with_supplier(() => {
    write_file("shop/state", reused_id_state)
    expect edition_after([]).is_empty()
    expect edition_after([(7, :move("p1", "c2"))])
      == [`added p1 in c2 {"price":10}`, `added v1 in p1 {"price":11}`]
  })
}

test "categories that the first release left inside each other wait for the move that parts them" {
  with_supplier(() => {
    write_file("shop/state", loop_state)
    expect edition_after([(10, :put("p2", "c1", 20))]) == ["held p2"]
    expect edition_after([(6, :move("c2", none))]) == [
      `added c2 in top {"price":0}`,
      `added c1 in c2 {"price":0}`,
      `added p2 in c1 {"price":20}`,
    ]
  })
}

// The proofs begin at a new folder, so they say nothing of these states. Here the changes needn't
// make sense together, and may have any version.
test "whatever follows a state of the first release, a product leaves only by its deletion" (
  seed: u64,
) {
  var story = Storyteller { rng: random.new(seed) }
  state = each(reused_id_state, loop_state, mid_rebuild_state)
  with_supplier(() => {
    write_file("shop/state", state)
    for _ in 0..8 {
      changes = story.events(12).filter_map(event => match event {
        :put(_, _, _) | :update(_, _, _) | :move(_, _) | :delete(_) =>
          some((1 + story.rng.below(40), event))
        else => none
      })

      for line in edition_after(changes, accept_removals) {
        ["removed", id, ..] = line.words().list() else continue
        expect id[0] != 'p' or changes.any(((_, event)) => event == :delete(id))
      }
    }
  })
}
