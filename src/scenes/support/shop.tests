// Runs the real main on the folder named shop, and reads what it has left there.
import io
import json
import server/scenarios {
  Checkpoint, CommandResult, HostProcess, Peers, main_host, peer_address, read_file,
  read_file_bytes, run_command, start_command, wait,
}
import /src/main
import ./fake_supplier { Event, FakeSupplier }

with scenarios, Peers = FakeSupplier.new()

pub const rebuild: Str = "--rebuild"
pub const accept_removals: Str = "--accept-removals"
pub const accept_older_snapshot: Str = "--accept-older-snapshot"

pub const first_stock: List<Event> = [
  :put("c1", none, 0),
  :put("c2", "c1", 0),
  :put("p1", "c1", 10),
  :put("p2", "c2", 20),
  :put("v1", "p1", 11),
  :put("v2", "p2", 21),
]

// The machine has these environment variables, and no others.
pub fn with_settings(variables: [Str], scene: fn()) {
  scenarios.run(main.main, autostart: false, settings: variables, scene)
}

// The scene begins with no folder, and a supplier that has the first stock.
pub fn with_supplier(scene: fn()) {
  with_settings(["SUPPLIER_URL={peer_address("supplier")}"], () => {
    Peers.play(first_stock)
    scene()
  })
}

// ## Running the program

pub fn run_to_end(options: Str = "") { expect run_command("{options} shop").exit_code == 0 }

// Runs with these changes in the feed, and returns what the edition changes and holds back.
pub fn edition_after(changes: [(Int, Event)], options: Str = "") -> List<Text> {
  Peers.script_feed(changes)
  run_to_end(options)
  edition = latest_edition()
  changes_in(edition) + held_back_in(edition).map(id => "held {id}")
}

pub fn expire_with_snapshot(version: Int, records: [(Int, Event)]) {
  Peers.script_expiry()
  Peers.script_snapshot(version, records)
}

// Runs until the scripted replies are used up, and is then refused.
pub fn run_until_cut_off(options: Str = "") {
  Peers.play([:refuse])
  run = run_command("{options} shop")
  expect run.exit_code == 1 and run.stderr.contains("403")
}

// Cuts off up to so many runs after their first reply, and returns the one that isn't cut off.
pub fn run_with_stops(options: Str, stops: Int) -> CommandResult {
  for _ in 0..stops {
    Peers.schedule([:refuse])
    run = run_command("{options} shop")
    Peers.stop_refusing()
    if not run.stderr.contains("403") { return run }
  }

  run_command("{options} shop")
}

// Starts a run, and returns once it's waiting for the reply that was scripted last.
pub fn start_waiting_run(options: Str = "") -> HostProcess {
  Peers.delay_last_reply(30s)
  process = start_command("{options} shop")
  wait(500ms)
  process
}

// The path and query of each request.
pub fn requests(since: Checkpoint) -> List<Text> {
  since.outgoing_calls("GET").map(call => Text(call.text.words().list()[1]))
}

// ## Runs that are refused

// Expects a run to publish nothing and to exit with this code, and returns its message.
pub fn refusal_of(options: Str, exit_code: Int, containing: Str = "") -> Text {
  before = published_files()
  run = run_command("{options} shop")
  expect published_files() == before
  expect run.exit_code == exit_code and run.stdout == "" and run.stderr.contains(containing)
  run.stderr
}

pub fn removals_refusal(changes: [(Int, Event)], options: Str = "") -> Text {
  Peers.script_feed(changes)
  refusal_of(options, 1, accept_removals)
}

pub fn choice_refusal(changes: [(Int, Event)], options: Str) -> Text {
  Peers.script_feed(changes)
  refusal_of(options, 2)
}

// Such a run never reaches the feed.
pub fn older_snapshot_refusal(options: Str) -> Text {
  refusal_of(options, 1, "older than the catalog")
}

// Asks for a rebuild that's refused, since its snapshot is empty.
pub fn refuse_rebuild() -> Text {
  Peers.script_snapshot(1000, [])
  removals_refusal([], rebuild)
}

// ## Reading the folder

pub fn read_json(path: Str) -> json.Doc {
  json.parse(read_file(path) else panic("{path} is missing"))
}

// Describes a record as the fake supplier does.
pub fn line_of(record: json.Node) -> Text {
  "{record.at("id").text()} in {record.at("parent").opt_text() else "top"} {record.at("fields").json()}"
}

pub fn id_in(line: Str) -> Text { line.cut(' ').0 }

pub fn published(folder: Str = "shop") -> List<Text> {
  catalog = read_json("{folder}/catalog.json")
  var lines = List<Text>()
  for list in ["categories", "products", "variants"] {
    for record in catalog.at(list).items() { lines.push(line_of(record)) }
  }

  lines.sorted()
}

pub fn published_ids() -> Text { published().map(line => id_in(line)).join(" ") }

pub fn on_sale() -> List<Text> {
  published().filter(line => line[0] != 'c').map(line => id_in(line))
}

pub fn latest_edition() -> Int { read_json("shop/catalog.json").at("edition").int() }

pub fn changes_in(edition: Int) -> List<Text> {
  list = read_json("shop/changes/{edition}.json")
  var lines = List<Text>()
  for change in list.at("changes").items() {
    lines.push("{change.at("change").text()} {line_of(change)}")
  }

  lines
}

pub fn held_back_in(edition: Int, folder: Str = "shop") -> List<Text> {
  list = read_json("{folder}/changes/{edition}.json")
  var held = List<Text>()
  for key in list.at("held_back").items() { held.push(key.at("id").text()) }
  held
}

pub fn saved_state() -> List<u8> {
  read_file_bytes("shop/state") else panic("the state is missing")
}

// Each file's path below a folder, and its contents.
pub type Files = Map<Text, List<u8>>

pub fn files_in(folder: Path) -> Files {
  main_host().run_function(() => {
    var files: Files = Map()
    for entry in io.walk("{folder}/", _ => true) {
      if entry.stat.kind is :file {
        files[entry.name] = io.read(folder.inside(entry.name) else continue)
      }
    }

    files
  })
}

// The catalog, and all that's among the lists.
pub fn published_files() -> Files {
  var files = files_in("shop")
  files.retain((name, _) => name == "catalog.json" or name.starts_with("changes/"))
  files
}
