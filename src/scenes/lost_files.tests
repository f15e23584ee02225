// A folder whose files were lost, damaged or restored between runs.
import random
import server/scenarios {
  Peers, read_file, read_file_bytes, remove_file, run_command, set_peer, write_file,
}
import ./support/fake_supplier { FakeSupplier }
import ./support/shop {
  changes_in, latest_edition, published, published_files, run_to_end, saved_state, with_supplier,
}

with scenarios, Peers = FakeSupplier.new()

// ## Lost and stale files

test "a catalog that was removed is put back, even if the supplier is down" {
  with_supplier(() => {
    run_to_end()
    catalog = read_file("shop/catalog.json")
    remove_file("shop/catalog.json")
    set_peer("supplier", :down)
    expect run_command("shop").exit_code == 1 and read_file("shop/catalog.json") == catalog
  })
}

test "nothing is replaced if the state is lost or damaged, or the catalog is someone else's" {
  with_supplier(() => {
    run_to_end()
    match each(0..3) {
      0 => remove_file("shop/state")
      1 => write_file("shop/state", "damaged")
      else => write_file("shop/catalog.json", "[]")
    }

    Peers.play([:delete("p1")])
    before = (read_file("shop/catalog.json"), changes_in(1))
    expect run_command("shop").exit_code == 3
    expect (read_file("shop/catalog.json"), changes_in(1)) == before
  })
}

test "a published list isn't replaced if the state and the catalog are both lost" {
  with_supplier(() => {
    run_to_end()
    list = changes_in(1)
    remove_file("shop/state")
    remove_file("shop/catalog.json")
    Peers.play([:delete("p1")])
    run = run_command("shop")
    expect changes_in(1) == list and run.exit_code == 3
  })
}

// Leaves a file as it was after an edition. Before the first, it wasn't there.
fn restore(path: Str, backups: [List<u8>], edition: Int) {
  if edition == 0 { remove_file(path) } else { write_file(path, backups[edition - 1]) }
}

test "whichever files are lost or restored, a run goes on only if no edition is past its state" {
  (state_at, catalog_at) = (each(0..=3), each(0..=3))
  has_list = [each(false, true), each(false, true), each(false, true)]
  with_supplier(() => {
    var states = List<List<u8>>(), catalogs = List<List<u8>>()
    for price in 1..=3 {
      Peers.play([:update("v1", "price", price)])
      run_to_end()
      states.push(saved_state())
      catalogs.push(read_file_bytes("shop/catalog.json") else panic("the catalog is missing"))
    }

    restore("shop/state", states, state_at)
    restore("shop/catalog.json", catalogs, catalog_at)
    for at, is_kept in has_list {
      if not is_kept { remove_file("shop/changes/{at + 1}.json") }
    }

    Peers.play([:delete("p1")])
    before = published_files()
    run = run_command("shop")
    after = published_files()
    for name, contents in before { expect name == "catalog.json" or after.get(name) == contents }

    if catalog_at > state_at or has_list[state_at..].has(true) {
      expect run.exit_code == 3 and after == before
    } else {
      expect run.exit_code == 0
        and latest_edition() == state_at + 1
        and published() == Peers.lines()
    }
  })
}

test "a shop's own files among the lists aren't taken for editions" {
  with_supplier(() => {
    run_to_end()
    for name in ["9", "9.json.done", "applied.json"] { write_file("shop/changes/{name}", "") }
    run_to_end()
  })
}

// ## A damaged state

test "a price that was damaged in the state isn't published" {
  with_supplier(() => {
    Peers.play([:update("v1", "price", 1990)])
    run_to_end()
    write_file("shop/state", saved_state().replace("1990", "1190"))
    run = run_command("shop")
    expect published() == Peers.lines()
    expect run.exit_code == 3 and run.stderr.contains("state is damaged")
  })
}

// Flips a bit, zeroes some bytes, drops some, repeats some, or cuts off the end.
fn damaged(file: [u8], edit rng: random.Rng) -> List<u8> {
  start = rng.below(file.size)
  end = min(start + 1 + rng.below(8), file.size)
  match rng.below(5) {
    0 => concat([file[..start], [file[start] ^ (u8(1) << rng.below(8))], file[start + 1..]])
    1 => concat([file[..start], List.filled(end - start, u8(0)), file[end..]])
    2 => concat([file[..start], file[end..]])
    3 => concat([file[..end], file[start..]])
    else => copy file[..start]
  }
}

test "however the state is damaged, the run is refused and changes nothing" (seed: u64) {
  var rng = random.new(seed)
  with_supplier(() => {
    // The state is that of an edition, or of a run that was cut off in its snapshot.
    if rng.below(2) == 0 { Peers.schedule([:refuse]) }
    _ = run_command("shop")
    (state, catalog) = (saved_state(), read_file("shop/catalog.json"))
    for _ in 0..20 {
      file = damaged(state, edit rng)
      if file == state { continue }
      write_file("shop/state", file)
      run = run_command("shop")
      expect run.exit_code == 3 and run.stderr.contains("state is damaged")
      expect saved_state() == file and read_file("shop/catalog.json") == catalog
    }

    write_file("shop/state", state)
    run_to_end()
    expect published() == Peers.lines()
  })
}
