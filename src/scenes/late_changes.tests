// What an edition shows while a change is late. src/replicas.tests has the finer points.
import server/scenarios { Peers }
import ./support/fake_supplier { Event, FakeSupplier }
import ./support/shop { accept_removals, edition_after, expire_with_snapshot, with_supplier }
import ./support/stocks { with_wardrobe }

with scenarios, Peers = FakeSupplier.new()

const c1: (Int, Event) = (1, :put("c1", none, 0))
const p1: (Int, Event) = (2, :put("p1", "c1", 10))
const v1: (Int, Event) = (3, :put("v1", "p1", 11))
const c2: (Int, Event) = (4, :put("c2", none, 0))

// The scene begins at edition 1, which has those four records.
fn with_four_records(scene: fn()) {
  with_supplier(() => {
    Peers.script_snapshot(4, [c1, p1, v1, c2])
    expect edition_after([]).size == 4
    scene()
  })
}

// ## In the feed

test "a product stays in its deleted category until its new one arrives" {
  with_four_records(() => {
    expect edition_after([(6, :move("p1", "c3")), (7, :delete("c1"))]) == ["held c1", "held p1"]
    expect edition_after([(5, :put("c3", none, 0))]) == [
      `added c3 in top {"price":0}`,
      `updated p1 in c3 {"price":10}`,
      `removed c1 in top {"price":0}`,
    ]
  })
}

test "a category's deletion waits for the move that emptied it" {
  with_four_records(() => {
    expect edition_after([(6, :delete("c1"))]) == ["held c1"]
    expect edition_after([(5, :move("p1", "c2"))])
      == [`updated p1 in c2 {"price":10}`, `removed c1 in top {"price":0}`]
  })
}

test "a category's deletion waits for the deletion that emptied it, or for a rebuild" {
  with_four_records(() => {
    expect edition_after([(6, :delete("c1"))]) == ["held c1"]
    edition = if each(false, true) {
      expire_with_snapshot(6, [c2])
      edition_after([], accept_removals)
    } else {
      edition_after([(5, :delete("p1"))])
    }

    expect edition == [
      `removed v1 in p1 {"price":11}`,
      `removed p1 in c1 {"price":10}`,
      `removed c1 in top {"price":0}`,
    ]
  })
}

test "a product stays in a category whose id is used again, until its own move arrives" {
  with_four_records(() => {
    expect edition_after([(6, :delete("c1")), (7, :put("c1", none, 1))])
      == [`updated c1 in top {"price":1}`]
    expect edition_after([(5, :move("p1", "c2"))]) == [`updated p1 in c2 {"price":10}`]
  })
}

test "a product's deletion takes a variant whose move is held, until that can be made" {
  with_four_records(() => {
    expect edition_after([(6, :move("v1", "p2")), (7, :delete("p1"))])
      == [`removed v1 in p1 {"price":11}`, `removed p1 in c1 {"price":10}`, "held v1"]
    expect edition_after([(5, :put("p2", "c1", 20))])
      == [`added p2 in c1 {"price":20}`, `added v1 in p2 {"price":11}`]
  })
}

test "a late move can add a variant that went with its product, until its next move arrives" {
  with_wardrobe(() => {
    expect edition_after([(20, :delete("p1"))])
      == [`removed v1 in p1 {}`, `removed p1 in shirts {}`]
    expect edition_after([(18, :move("v1", "p2"))]) == [`added v1 in p2 {}`]
    expect edition_after([(19, :move("v1", "p1"))]) == [`removed v1 in p2 {}`]
  })
}

// ## In a rebuild

const p1_in_c3: (Int, Event) = (6, :put("p1", "c3", 10))

test "in a rebuild too, a product stays where it is until its new category arrives" {
  with_four_records(() => {
    expire_with_snapshot(4, [c1, c2, v1, p1_in_c3])
    expect edition_after([(6, :move("p1", "c3"))]) == ["held p1"]
    expect edition_after([(5, :put("c3", none, 0))])
      == [`added c3 in top {"price":0}`, `updated p1 in c3 {"price":10}`]
  })
}

test "a category that a rebuild's snapshot lacks stays until its product can leave" {
  with_four_records(() => {
    expire_with_snapshot(4, [c2, v1, p1_in_c3])
    expect edition_after([]) == ["held c1", "held p1"]
    expect edition_after([(5, :put("c3", none, 0)), (6, :move("p1", "c3")), (7, :delete("c1"))])
      == [
        `added c3 in top {"price":0}`,
        `updated p1 in c3 {"price":10}`,
        `removed c1 in top {"price":0}`,
      ]
  })
}
