// A folder that's replaced or restored during a run.
import file_details
import file_trees
import io
import sim
import server/scenarios {
  HostProcess, Peers, main_host, remove_file, run_command, set_peer, write_file,
}
import ./support/fake_supplier { FakeSupplier }
import ./support/shop {
  Files, changes_in, edition_after, files_in, latest_edition, rebuild, run_to_end,
  start_waiting_run, with_supplier,
}
import ./support/stocks { price_of_v1, wardrobe, with_wardrobe }

with scenarios, Peers = FakeSupplier.new()

fn copy_into(folder: Str, files: Files) {
  for name, contents in files { write_file("{folder}/{name}", contents) }
}

fn move_shop_away() { main_host().run_function(() => io.rename("shop", "old")) }

fn link_shop_to(folder: Path) {
  main_host().run_function(() => {
    io.remove("shop")
    file_details.make_symlink(folder, "shop")
  })
}

fn empty_shop() {
  main_host()
    .run_function(() => for name in io.list_names("shop") { io.remove_tree("shop/{name}") })
}

fn expect_to_give_up(process: HostProcess) {
  files = files_in("shop")
  exit_code = process.wait_for_exit(1m)
  expect files_in("shop") == files
  expect exit_code == 3 and process.stdout() == "" and process.stderr().contains("during this run")
}

// ## While the run waits for the supplier

test "a run leaves alone a copy that has taken its folder's place" {
  with_wardrobe(() => {
    is_refused = each(false, true)
    Peers.script_feed([price_of_v1(18, 5)], "partway", has_more: is_refused)
    if is_refused { Peers.script_status(403) }
    waiting = start_waiting_run()

    move_shop_away()
    copy_into("shop", files_in("old"))
    expect edition_after([price_of_v1(18, 5), price_of_v1(19, 7)])
      == [`updated v1 in p1 {"price":7}`]

    expect_to_give_up(waiting)
    expect edition_after([price_of_v1(20, 5)]) == [`updated v1 in p1 {"price":5}`]
    expect latest_edition() == 3
  })
}

test "a run doesn't undo a fresh start" {
  with_wardrobe(() => {
    _ = edition_after([price_of_v1(18, 5)])
    Peers.script_feed([])
    waiting = start_waiting_run()

    main_host().run_function(() => io.remove_tree("shop"))
    Peers.script_snapshot(17, wardrobe)
    expect edition_after([]).size == 17 and latest_edition() == 1
    expect_to_give_up(waiting)
  })
}

test "a run doesn't make its folder again once it has been deleted" {
  with_wardrobe(() => {
    Peers.script_feed([])
    waiting = start_waiting_run()

    main_host().run_function(() => io.remove_tree("shop"))
    expect waiting.wait_for_exit(1m) == 3 and waiting.stdout() == ""
    expect not main_host().run_function(() => io.exists("shop"))
  })
}

test "a run leaves alone another folder that its link is pointed at" {
  with_wardrobe(() => {
    _ = edition_after([price_of_v1(18, 5)])
    expect run_command("other").exit_code == 0
    move_shop_away()
    link_shop_to("old")
    Peers.script_feed([])
    waiting = start_waiting_run()

    link_shop_to("other")
    expect_to_give_up(waiting)
  })
}

test "a run doesn't write over a backup that's copied into its folder" {
  with_wardrobe(() => {
    backup = files_in("shop")
    _ = edition_after([price_of_v1(18, 5)])
    Peers.script_feed([])
    waiting = start_waiting_run()

    empty_shop()
    copy_into("shop", backup)
    expect_to_give_up(waiting)
  })
}

test "a run gives up if any one file that it could write over has come from elsewhere" {
  name = each("state", "catalog.json", "changes/2.json")
  with_wardrobe(() => {
    for _ in 0..2 { expect run_command("other").exit_code == 0 }
    Peers.script_feed([])
    waiting = start_waiting_run()

    write_file("shop/{name}", files_in("other")[name])
    expect_to_give_up(waiting)
  })
}

test "a run goes on if readers take its files away, or the same bytes are put back" {
  with_wardrobe(() => {
    Peers.script_feed([price_of_v1(18, 5)])
    waiting = start_waiting_run()

    copy_into("shop", files_in("shop"))
    remove_file("shop/{each("changes/1.json", "catalog.json")}")
    expect waiting.wait_for_exit(1m) == 0 and changes_in(2) == [`updated v1 in p1 {"price":5}`]
  })
}

// ## Before each file operation

// Between them, these runs write for each reason that there is.
type Errand = first_run | later_run | slow_rebuild | refused_rebuild | cut_off | finishing

// Sets up the folder and the supplier, and returns the run's options.
fn prepare(errand: Errand) -> Text {
  if errand is :first_run { return "" }
  for price in [1, 2] {
    Peers.play([:update("v1", "price", price)])
    run_to_end()
  }

  match errand {
    :slow_rebuild => set_peer("supplier", :slow(6s), optional: true)
    :refused_rebuild => Peers.leave_out_of_snapshots(["v1", "v2"])
    :cut_off => set_peer("supplier", :status(403), optional: true)
    :finishing => remove_file("shop/catalog.json")
    :first_run | :later_run => {}
  }

  if errand is :slow_rebuild | :refused_rebuild { rebuild } else { "" }
}

type Restore = swapped | emptied_first | copied_over

// It returns false, and does nothing, in the case that README.md gives as the limit.
fn restore_shop(how: Restore, backup: Files) -> Bool {
  if main_host().run_function(() => io.exists("shop")) {
    match how {
      :swapped => move_shop_away()
      :emptied_first => empty_shop()
      :copied_over => if files_in("shop")
          .keys()
          .any(name => file_trees.is_unfinished(name.trim_prefix("changes/"))) {
        return false
      }
    }
  }

  copy_into("shop", backup)
  true
}

const max_file_operations = 200

test "whenever its folder is restored, a run changes nothing there, or acts as if it began later" {
  set_time_limit(120s)
  (errand, how) = (each(Errand.all), each(Restore.all))
  operation = each(1..=max_file_operations)
  with_supplier(() => {
    expect run_command("backup").exit_code == 0
    backup = files_in("backup")
    options = prepare(errand)
    (run, paused) = sim.pause_at_file_operation(
      operation,
      1m,
      () => run_command("{options} shop"),
      _ => if restore_shop(how, backup) { some(files_in("shop")) } else { none },
    )

    if operation == max_file_operations { expect paused is none }  // So none was left out.
    some(some(restored)) = paused else return
    if files_in("shop") == restored { return }

    copy_into("later", restored)
    expect run_command("{options} later").exit_code == run.exit_code
    expect files_in("shop") == files_in("later")
  })
}
