// The supplier's HTTP API, which README.md describes. No other module knows its paths or its JSON.
import error
import json { Json }
import settings
import web
import ./records { Action, Change, Fields, Id, Key, Kind, Version, VersionOrZero }

// Far more than any real page. It keeps a false content-length from using up the memory.
const max_page_bytes = 256 << 20

pub type Supplier { api: web.Client }

// A place in the feed or in a snapshot. Only the supplier knows what it means.
pub type Token = Text where not it.is_empty(), "can't be empty"

// `next` is none on the last page.
pub data SnapshotPage { records: List<Change>, next: Token? }
  where every record in records { record.action is :put(_, _) }

// The snapshot includes every change up to `version`, and every later one follows `position`.
pub data SnapshotStart { version: VersionOrZero, position: Token, page: SnapshotPage }

pub data FeedPage { changes: List<Change>, position: Token, has_more: Bool }

// The supplier can no longer go on from the token that it was given.
pub data Expired {}

pub fn from_settings() -> Supplier {
  url = settings.url("SUPPLIER_URL") else fail error.other("SUPPLIER_URL isn't set")
  auth = if settings.has("SUPPLIER_TOKEN") {
    some(web.bearer_from_env("SUPPLIER_TOKEN", url))
  } else {
    none
  }

  retry = web.Retry { max_attempts: 5, first_delay: 1s, statuses: [429, 500, 502, 503, 504] }
  Supplier { api: web.Client { site: web.site(url), auth, timeout: 1m, retry } }
}

pub fn Supplier.start_snapshot(self) -> SnapshotStart {
  reply = @get<SnapshotReply>("/snapshot")
  (some(version), some(position)) = (reply.version, reply.position)
    else fail error.other("the snapshot's first page needs a version and a position")
  SnapshotStart { version, position, page: reply.page() }
}

pub fn Supplier.snapshot_page(self, cursor: Token) -> SnapshotPage {
  @get_unless_expired<SnapshotReply>("/snapshot?cursor={cursor}").page()
}

pub fn Supplier.feed_page(self, position: Token) -> FeedPage {
  reply = @get_unless_expired<FeedReply>("/changes?after={position}")
  changes = reply.changes.map(sent => sent.change())
  FeedPage { changes, position: reply.position, has_more: reply.has_more }
}

fn Supplier.get_unless_expired<T: Json + Owned>(self, path: Url) -> T {
  @get<T>(path) catch error.Error(e) {
    if e.source is :peer and e.code == "410" { fail Expired {} }
    fail e
  }
}

fn Supplier.get<T: Json + Owned>(self, path: Url) -> T {
  request = web.Request { max_body: max_page_bytes, decompress: true }
  response = @api.request(path, request) catch e { fail in_shops_words(e) }
  json.decode<T>(response.full_body())
}

// The library explains these failures by options of its own, which a shop can't set.
fn in_shops_words(take failure: error.Error) -> error.Error {
  if failure.source is not :peer { return failure }
  match failure.code {
    "301" | "302" | "303" | "307" | "308" => error.other(
      "it responded with {failure.code}, and redirects aren't followed. Check SUPPLIER_URL."
    )
    "" if failure.cause is :too_large =>
      error.other("its response was too large. A page may have up to {max_page_bytes >> 20} MiB.")
    else => failure
  }
}

// ## The replies
// A page that breaks any of these rules is refused whole, since a skipped change would be lost for
// good. A member whose type is `T??` may be null, but that isn't the same as leaving it out.

data SnapshotReply is Json {
  version: VersionOrZero?,
  position: Token?,
  records: List<SentRecord>,
  next: Token??,
} where next is not none, "needs a next, which is null on the last page"

data SentRecord { kind: Kind, id: Id, version: Version, parent: Id?, fields: SentFields }
  where kind is not :variant or parent is not none, "a variant needs a parent"

data FeedReply is Json { changes: List<SentChange>, position: Token, has_more: Bool }

type Operation = put | update | move | delete

data SentChange {
  op: Operation,
  kind: Kind,
  id: Id,
  version: Version,
  parent: Id??,
  fields: SentFields?,
}

type SentFields = Map<Text, json.Tree>

fn SnapshotReply.page(self) -> SnapshotPage {
  changes = @records.map(sent => Change {
    key: Key { kind: sent.kind, id: sent.id },
    version: sent.version,
    action: :put(sent.parent, read_fields(sent.fields)),
  })

  SnapshotPage { records: changes, next: @next else none }
}

fn SentChange.change(self) -> Change {
  action: Action = match (@op, @parent, @fields) {
    (:put, parent, some(fields)) => :put(parent else none, read_fields(fields))
    (:put, _, _) => fail @refusal("a put needs fields")
    (:update, none, some(fields)) => :update(read_fields(fields))
    (:update, _, _) => fail @refusal("an update needs fields, and can't have a parent")
    (:move, some(parent), none) => :move(parent)
    (:move, _, _) => fail @refusal("a move needs a parent, and can't have fields")
    (:delete, _, _) => :delete
  }

  if @kind is :variant and action is :put(none, _) | :move(none) {
    fail @refusal("a variant needs a parent")
  }

  Change { key: Key { kind: @kind, id: @id }, version: @version, action }
}

fn SentChange.refusal(self, reason: Str) -> error.Error {
  error.other("the change with version {@version} is invalid: {reason}")
}

// Each value is written in one way, so that a different layout doesn't count as a change. Numbers
// keep their digits.
fn read_fields(sent: SentFields) -> Fields {
  var fields: Fields = Map()
  for name, value in sent {
    var sorted = copy value
    sorted.sort()
    fields[name] = if sorted is :null { none } else { sorted.json() }
  }

  fields
}
