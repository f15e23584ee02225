fn example() -> Supplier {
  Supplier { api: web.Client { site: web.site("https://supplier.example") } }
}

fn feed_page_from(status: u16, body: Str) -> FeedPage {
  with Http = web.FakeHttp { replies: [web.reply(status, body)] } { example().feed_page("1") }
}

fn start_from(status: u16, body: Str) -> SnapshotStart {
  with Http = web.FakeHttp { replies: [web.reply(status, body)] } { example().start_snapshot() }
}

// Reads a change to the variant v1 that has these other members.
fn action_from(members: Str) -> Action {
  change = `{"kind":"variant","id":"v1","version":2,` + members + `}`
  page = feed_page_from(200, `{"position":"2","has_more":false,"changes":[` + change + `]}`)
  page.changes[0].action
}

test "each kind of change is read" {
  expect action_from(`"op":"put","parent":"p1","fields":{}`) == :put("p1", Map())
  expect action_from(`"op":"update","fields":{"a":null}`) == :update(Map.of_pairs([("a", none)]))
  expect action_from(`"op":"move","parent":"p2"`) == :move("p2")
  expect action_from(`"op":"delete","reason":"an unknown member is ignored"`) == :delete
}

test "a whole category or product that has no parent member is at the top level" {
  record =
    `{"op":"put","id":"a","version":2,"fields":{},"kind":"` + each("category", "product") + `"}`
  feed = feed_page_from(200, `{"position":"2","has_more":false,"changes":[` + record + `]}`)
  start = start_from(200, `{"version":2,"position":"2","next":null,"records":[` + record + `]}`)
  expect feed.changes[0].action == :put(none, Map()) and start.page.records == feed.changes
}

test "a value keeps its digits, but not its layout" {
  action =
    action_from(`"op":"update","fields":{"a":{"z": 19.90, "y": [90071992547409931, "\u0041"]}}`)
  expect action is :update(fields) and fields["a"] == `{"y":[90071992547409931,"A"],"z":19.90}`
}

test "half a surrogate pair in an id is read as the replacement character" {
  change = `{"op":"delete","kind":"product","version":2,"id":"a` + each(`\ud800`, `\udc01`) + `"}`
  page = feed_page_from(200, `{"position":"2","has_more":false,"changes":[` + change + `]}`)
  expect page.changes[0].key.id == "a\u{fffd}"
}

test "a change that can't be understood is refused" {
  members = each(
    `"op":"archive"`,
    `"op":"put","parent":"p1"`,
    `"op":"put","fields":{}`,
    `"op":"update"`,
    `"op":"update","parent":"p1","fields":{}`,
    `"op":"move"`,
    `"op":"move","parent":null`,
    `"op":"move","parent":""`,
    `"op":"move","parent":"p1","fields":{}`,
  )
  expect action_from(members) fails _
}

test "a snapshot's first page says where the feed begins" {
  body = `{"version":7,"position":"a","next":"b","records":[`
    + `{"kind":"product","id":"p1","version":3,"fields":{}}]}`
  record = Change { key: Key { kind: :product, id: "p1" }, version: 3, action: :put(none, Map()) }
  page = SnapshotPage { records: [record], next: "b" }
  expect start_from(200, body) == SnapshotStart { version: 7, position: "a", page }
}

test "a page that lacks a member isn't taken for an empty catalog" {
  body = each(
    `{"version":7,"position":"a","records":[]}`,
    `{"version":7,"position":"a","next":null}`,
    `{"version":7,"records":[],"next":null}`,
    `{"position":"a","records":[],"next":null}`,
    `{"version":7,"position":"a","records":[`,
  )
  expect start_from(200, body) fails _
}

fn failure_after(sent: web.SendResult) -> Text {
  with Http = web.FakeHttp { replies: [sent] } {
    _ = example().feed_page("1") catch error.Error(e) { return e.operator_message() }
  }

  panic("the call didn't fail")
}

// The library's messages name the fields of its own types, which a shop can't set.
fn names_code(message: Str) -> Bool {
  message.contains("Request.") or message.replace("SUPPLIER_URL", "").contains("_")
}

test "whatever the status, its message gives it, and names nothing in the code" {
  status = each(300..600)
  if status == 410 { return }
  message = failure_after(web.reply(u16(status), ""))
  expect message.contains("{status}") and not names_code(message)
}

test "however a reply is too large, its message names nothing in the code" {
  message = failure_after(:too_large(200, each(web.TooLarge.all)))
  expect message.contains("too large") and not names_code(message)
}

test "only a 410 in reply to a token means that it has expired" {
  expect feed_page_from(410, "") fails Expired {}
  expect feed_page_from(404, "") fails error.Error { .. }
  expect start_from(410, "") fails error.Error { .. }
}
