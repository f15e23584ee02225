// A supplier for the tests, which uses none of the program's code. Its rows are the truth that a
// catalog is compared with. An id such as p1 is a product's, and one that begins with v is a
// variant's.
import gzip
import server/scenarios { FakeResponse, PeerRequest, Peers }

pub type Event =
  | put(id: Text, parent: Text?, price: Int)
  | put_bare(id: Text, parent: Text?)  // with no fields, and only in a script
  | update(id: Text, field: Text, value: Int?)
  | move(id: Text, parent: Text?)
  | delete(id: Text)
  | dissolve(id: Text, heir: Text?)  // moves what's in a category to its heir, and then deletes it
  | expire  // every token that has been given out
  | lag(Bool)  // whether new changes are kept out of the feed until they're delivered
  | deliver(pick: u8)  // one of the changes that were kept out
  | repeat(pick: u8)  // one of the changes that are in the feed
  | several(List<Event>)  // with no reply between them
  | refuse  // the next call

data Row { version: Int, parent: Text?, fields: Map<Text, Int> }

// What the replies have told a follower of the records that are gone. `listed` has the ids in the
// snapshot, if one was read.
pub data Reports { deleted: Set<Text> = Set(), listed: Set<Text>? = none }

pub fn Reports.say_gone(self, id: Str) -> Bool {
  @deleted.has(id) or (@listed is some(listed) and not listed.has(id))
}

// What a follower has been sent about one id since its snapshot began: the version of the newest
// change of each sort, or 0, and the parent that the newest put or move named.
pub data News {
  put_at: Int = 0,
  updated_at: Int = 0,
  moved_at: Int = 0,
  deleted_at: Int = 0,
  parent: Text? = none,
}

const page_size = 2

pub shared type FakeSupplier {
  rows: Map<Text, Row> = Map(),
  version: Int = 0,
  feed: List<Text> = [],
  late: List<Text> = [],
  is_lagging: Bool = false,
  is_refusing: Bool = false,
  are_parents_first: Bool = false,
  // The ids that snapshots wrongly leave out.
  unlisted: List<Text> = [],
  // For each id that has been deleted and not used again, the change that deleted it.
  deletions: Map<Text, Text> = Map(),
  // Every deletion that there has been, and the id that it deleted.
  deleted_by: Map<Text, Text> = Map(),
  // Every record and parent that have ever been together.
  homes: Set<(Text, Text)> = Set(),
  reports: Reports = Reports {},
  // Each change that has been announced, with its version and its edit.
  edits: Map<Text, (Int, Event)> = Map(),
  snapshot_version: Int = 0,
  news: Map<Text, News> = Map(),
  // A token is this number, a colon, and an id or an index.
  generation: Int = 0,
  upcoming: List<Event> = [],
  // These replies are given first, whatever the rows are.
  script: List<FakeResponse> = [],
}

pub fn FakeSupplier.new() -> FakeSupplier { FakeSupplier {} }

// One of these events happens after each of the next replies.
pub fn FakeSupplier.schedule(edit self, events: [Event]) { @upcoming = events.reversed() }

// An edit that makes no sense, such as a move to a missing parent, is ignored.
pub fn FakeSupplier.play(edit self, events: [Event]) {
  for event in events {
    match event {
      :put(id, parent, price) => if @can_hold(parent, id) {
        @announce(event)
        _ = @deletions.swap_remove(id)
        @rows[id] = Row { version: @version, parent, fields: Map.of_pairs([("price", price)]) }
      }
      :put_bare(_, _) => panic("this event is only for scripts")
      :update(id, field, value) => if @rows.has(id) {
        @announce(event)
        edit row = @rows[id]
        row.version = @version
        if value is some(number) {
          row.fields[field] = number
        } else {
          _ = row.fields.swap_remove(field)
        }
      }
      :move(id, parent) => if @rows.has(id) and @can_hold(parent, id) {
        @announce(event)
        @rows[id] = Row { ..@rows[id], version: @version, parent }
      }
      :delete(id) => if @rows.has(id) { @delete(id) }
      :dissolve(id, heir) => if kind_of(id) == "category" and @can_hold(heir, id) {
        for child in @children(id) { @play([:move(child, heir)]) }
        @play([:delete(id)])
      }
      :expire => @generation += 1
      :lag(is_on) => @is_lagging = is_on
      :deliver(pick) => if not @late.is_empty() { @feed.push(@late.remove(Int(pick) % @late.size)) }
      :repeat(pick) => if not @feed.is_empty() { @feed.push(@feed[Int(pick) % @feed.size]) }
      :several(burst) => @play(burst)
      :refuse => @is_refusing = true
    }
  }
}

fn FakeSupplier.can_hold(self, parent: Text?, id: Str) -> Bool {
  above = parent else return kind_of(id) != "variant"
  row = @rows.get(above) else return false
  above != id and (row.parent is none or @can_hold(row.parent, id))
}

fn FakeSupplier.children(self, id: Str) -> List<Text> {
  @rows.keys().filter(other => @rows[other].parent == id)
}

// A category is emptied first, but a product's variants go without a word.
fn FakeSupplier.delete(edit self, id: Str) {
  for child in @children(id) {
    if kind_of(child) == "variant" { _ = @rows.swap_remove(child) } else { @delete(child) }
  }

  @announce(:delete(id))
  _ = @rows.swap_remove(id)
}

fn FakeSupplier.announce(edit self, event: Event) {
  @version += 1
  change = change_json(@version, event)
  @edits[change] = (@version, event)
  if event is :put(id, some(parent), _) | :move(id, some(parent)) { @homes.add((id, parent)) }
  if event is :delete(id) {
    @deletions[id] = change
    @deleted_by[change] = id
  }

  if @is_lagging { @late.push(change) } else { @feed.push(change) }
}

pub fn FakeSupplier.script_reply(edit self, body: Text) { @script.push(FakeResponse { body }) }

// Scripts a page of the feed. Each change is given with its version.
pub fn FakeSupplier.script_feed(
  edit self,
  changes: [(Int, Event)],
  position: Str = "end",
  has_more: Bool = false,
) {
  @script_reply(feed_json(changes_json(changes), position, has_more))
}

// Scripts the feed's last page, with each change given as JSON.
pub fn FakeSupplier.script_raw_feed(edit self, changes: [Text]) {
  @script_reply(feed_json(changes, "end", false))
}

// Scripts a page of a snapshot. Each record is given as a put.
pub fn FakeSupplier.script_snapshot(
  edit self,
  version: Int,
  records: [(Int, Event)],
  next: Text? = none,
  position: Str = "start",
) {
  @script_reply(snapshot_json(version, position, changes_json(records), next))
}

// Scripts a snapshot and the feed after it, in small pages. The last of each may be empty.
pub fn FakeSupplier.script_pages(
  edit self,
  version: Int,
  records: [(Int, Event)],
  changes: [(Int, Event)],
) {
  for at in 0..=records.size by page_size {
    next: Text? = if at + page_size <= records.size { "{at}" } else { none }
    @script_snapshot(version, records[at..].first_items(page_size), next)
  }

  for at in 0..=changes.size by page_size {
    has_more = at + page_size <= changes.size
    @script_feed(changes[at..].first_items(page_size), "{version}+{at}", has_more)
  }
}

// Puts a 403 before one of the scripted replies.
pub fn FakeSupplier.interrupt_script(edit self, pick: Int) {
  @script.insert(pick % @script.size, FakeResponse { status: 403 })
}

pub fn FakeSupplier.script_expiry(edit self) { @script_status(410) }

pub fn FakeSupplier.script_status(edit self, status: Int, headers: List<(Text, Text)> = []) {
  @script.push(FakeResponse { status, headers })
}

pub fn FakeSupplier.gzip_last_reply(edit self) {
  edit reply = @script[@script.size - 1]
  reply.binary_body = gzip.compress(reply.body)
  reply.headers.push(("content-encoding", "gzip"))
}

// Replaces some text in the reply that was scripted last, with bytes that needn't be UTF-8.
pub fn FakeSupplier.damage_last_reply(edit self, text: Str, damage: [u8]) {
  edit reply = @script[@script.size - 1]
  reply.binary_body = reply.body.bytes.replace(text, damage)
}

// Makes a run wait for the reply that was scripted last.
pub fn FakeSupplier.delay_last_reply(edit self, delay: Duration) {
  @script[@script.size - 1].delay_ms = delay.ms()
}

pub fn FakeSupplier.list_parents_first(edit self, is_on: Bool) { @are_parents_first = is_on }

pub fn FakeSupplier.leave_out_of_snapshots(edit self, take ids: List<Text>) { @unlisted = ids }

pub fn FakeSupplier.stop_refusing(edit self) { @is_refusing = false }

// Stops editing, and delivers every late change, the newest first.
pub fn FakeSupplier.calm_down(edit self) {
  while @late.pop() is some(change) { @feed.push(change) }
  (@upcoming, @is_lagging) = ([], false)
}

// The deleted ids that a follower who has caught up must know about.
pub fn FakeSupplier.announced_deletions(self) -> List<Text> {
  @deletions.filter_map((id, change) => if @feed.has(change) { id } else { none })
}

// What has been reported since the last call.
pub fn FakeSupplier.take_reports(edit self) -> Reports { replace(edit @reports, Reports {}) }

pub fn FakeSupplier.news_of(self, id: Str) -> News { @news.get(id) else News {} }

fn FakeSupplier.note_sent(edit self, version: Int, event: Event) {
  :put(id, _, _) | :update(id, _, _) | :move(id, _) | :delete(id) = event else return
  edit news = @news.get_or_insert(id, News {})
  if event is :put(_, _, _) { news.put_at = max(news.put_at, version) }
  if event is :update(_, _, _) { news.updated_at = max(news.updated_at, version) }
  if event is :delete(_) { news.deleted_at = max(news.deleted_at, version) }
  if event is :put(_, parent, _) | :move(_, parent) and version > news.moved_at {
    (news.moved_at, news.parent) = (version, parent)
  }
}

// Whether the variant has ever been in a product, other than this one, whose id has been deleted.
pub fn FakeSupplier.had_other_deleted_product(self, variant: Text, product: Text) -> Bool {
  @deleted_by.any((_, id) => id != product and @homes.has((variant, id)))
}

// The true catalog, as in `p1 in c1 {"price":5}`, sorted.
pub fn FakeSupplier.lines(self) -> List<Text> {
  @rows.map((id, row) => "{id} in {row.parent else "top"} {row.fields_json()}").sorted()
}

pub FakeSupplier is Peers {
  fn respond(edit self, request: PeerRequest) -> FakeResponse {
    if not @script.is_empty() { return @script.remove(0) }

    token = request.query.get("cursor") else request.query.get("after") else @token("z")
    response = match (request.route, token.strip_prefix(@token(""))) {
      _ if @is_refusing => FakeResponse { status: 403 }
      (_, none) => FakeResponse { status: 410 }
      (["GET", "snapshot"], some(cursor)) => @snapshot_page(cursor)
      (["GET", "changes"], some(position)) => @feed_page(position)
      else => FakeResponse { status: 404 }
    }

    @is_refusing = false
    if @upcoming.pop() is some(event) { @play([event]) }
    response
  }
}

fn FakeSupplier.token(self, place: Str) -> Text { "{@generation}:{place}" }

// Unless a test asks otherwise, the ids go down, so children come before their parents.
fn FakeSupplier.snapshot_page(edit self, cursor: Str) -> FakeResponse {
  ids = @rows.keys().filter(id => not @unlisted.has(id))
  left = if @are_parents_first {
    ids.filter(id => cursor == "z" or id > cursor).sorted()
  } else {
    ids.filter(id => id < cursor).sorted().reversed()
  }

  if cursor == "z" {
    (@reports.listed, @news, @snapshot_version) = (Set(), Map(), @version)
  }

  for id in left.first_items(page_size) {
    @note_sent(@rows[id].version, :put(id, @rows[id].parent, 0))
  }

  if edit @reports.listed is some(listed) { listed.extend(left.first_items(page_size)) }
  records = left.first_items(page_size).map(id => {
    row = @rows[id]
    "\{{header(id, row.version)},\"parent\":{quoted(row.parent)},\"fields\":{row.fields_json()}\}"
  })

  next = if left.size > page_size { some(@token(left[page_size - 1])) } else { none }
  FakeResponse { body: snapshot_json(@version, @token("{@feed.size}"), records, next) }
}

fn FakeSupplier.feed_page(edit self, position: Str) -> FakeResponse {
  start = position.to_int() else panic("the program made up a position")
  end = min(start + page_size, @feed.size)
  for change in copy @feed[start..end] {
    if @deleted_by.get(change) is some(id) { @reports.deleted.add(id) }
    (version, event) = @edits[change]
    if version > @snapshot_version { @note_sent(version, event) }
  }

  FakeResponse { body: feed_json(@feed[start..end], @token("{end}"), end < @feed.size) }
}

fn snapshot_json(version: Int, position: Text, records: [Text], next: Text?) -> Text {
  start = "\"version\":{version},\"position\":{quoted(position)}"
  "\{{start},\"next\":{quoted(next)},\"records\":[{records.join(",")}]\}"
}

fn feed_json(changes: [Text], position: Text, has_more: Bool) -> Text {
  progress = "\"position\":{quoted(position)},\"has_more\":{has_more}"
  "\{{progress},\"changes\":[{changes.join(",")}]\}"
}

fn Row.fields_json(self) -> Text {
  "\{{@fields.map((name, value) => "\"{name}\":{value}").sorted().join(",")}\}"
}

fn changes_json(changes: [(Int, Event)]) -> List<Text> {
  changes.map(((version, event)) => change_json(version, event))
}

fn change_json(version: Int, event: Event) -> Text {
  (op, record, members) = match event {
    :put(id, parent, price) => {
      ("put", id, `,"parent":` + quoted(parent) + `,"fields":{"price":` + "{price}\}")
    }
    :put_bare(id, parent) => ("put", id, `,"parent":` + quoted(parent) + `,"fields":{}`)
    :update(id, field, value) => {
      sent = if value is some(number) { "{number}" } else { "null" }
      ("update", id, ",\"fields\":\{\"{field}\":{sent}\}")
    }
    :move(id, parent) => ("move", id, `,"parent":` + quoted(parent))
    :delete(id) => ("delete", id, "")
    else => panic("this event isn't an edit")
  }

  "\{\"op\":\"{op}\",{header(record, version)}{members}\}"
}

fn header(id: Str, version: Int) -> Text {
  "\"kind\":\"{kind_of(id)}\",\"id\":\"{id}\",\"version\":{version}"
}

fn quoted(id: Text?) -> Text {
  if id is some(text) { "\"{text}\"" } else { "null" }
}

fn kind_of(id: Str) -> Text {
  match id.bytes {
    ['p', '0'..='9', ..] => "product"
    ['v', ..] => "variant"
    else => "category"
  }
}
