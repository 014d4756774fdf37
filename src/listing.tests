import ./samples { january }

data Thing is Json { id: Text, size: Int = 0 }

fn things(ids: [Str]) -> List<Thing> { ids.map(id => Thing { id }) }

fn page(ids: [Str], next_cursor: Str? = none, total_count: Size? = none) -> web.SendResult {
  has_more = next_cursor is not none
  web.reply(200, json.encode(Page<Thing> {
    items: things(ids),
    has_more,
    next_cursor,
    total_count,
  }))
}

fn read_from(edit http: web.FakeHttp) -> Listing<Thing> {
  api = web.Client { site: web.site("https://shop.example/v1") }
  with Http = edit http {
    read<Thing>(api, "/things", january().own.window, thing => thing.id)
  }
}

fn listed(take replies: List<web.SendResult>) -> Listing<Thing> {
  var http = web.FakeHttp { replies }
  read_from(edit http)
}

test "it asks for the whole window, and follows each cursor" {
  var http = web.FakeHttp { replies: [page(["a"], "x&y"), page([], "z"), page(["b"])] }
  expect read_from(edit http)
    == Listing { records: things(["a", "b"]), page_count: 3, cut_short: none }

  first = "https://shop.example/v1/things"
    + "?from=2026-12-19T00%3A00%3A00.000Z&to=2027-02-14T00%3A00%3A00.000Z"
  expect http.sent.map(request => "{request.url}")
    == [first, "{first}&cursor=x%26y", "{first}&cursor=z"]
}

test "a record on two pages is counted once" {
  listing = listed([page(["a", "b"], "x"), page(["b", "c"], total_count: 3)])
  expect listing.records == things(["a", "b", "c"]) and listing.cut_short is none
}

test "a bad page cuts the listing short, and the earlier ones are kept" {
  bad_page = each(
    web.reply(500),
    web.reply(404),
    web.reply(200, `{"items": [`),
    web.reply(200, `{"items": []}`),
    web.reply(200, `{"has_more": false}`),
    web.reply(200, `{"items": null, "has_more": false}`),
    web.reply(200, `{"items": [{}], "has_more": false}`),
    web.reply(200, `{"items": [], "has_more": true}`),
    web.reply(200, `{"items": [{"id": "a", "size": 1}], "has_more": false}`),
    page([], "x"),
  )
  listing = listed([page(["a"], "x"), bad_page, page([])])
  expect listing.records == things(["a"]) and listing.cut_short is not none
}

test "a listing that ends before its own count is cut short" {
  expect listed([page(["a"], "x", 3), page(["b"])]).cut_short == "it counts 3 records, but listed 2"
}

test "the highest count is believed, whichever page gives it" {
  (first, second, third) = each((4, 3, 3), (3, 4, 3), (3, 3, 4), (4, 0, 0))
  listing = listed([page(["a"], "x", first), page(["b"], "y", second), page(["c"], none, third)])
  expect listing.cut_short == "it counts 4 records, but listed 3"
}

test "a repeat doesn't make up for a record that's missing" {
  listing = listed([page(["a", "b"], "x", 3), page(["b"], none, 3)])
  expect listing.cut_short == "it counts 3 records, but listed 2"
}

test "a listing that never gets anywhere is cut short" {
  listing = listed(List.filled_by(200, i => page(["a"], "{i}")))
  expect listing.cut_short == "100 pages in a row had nothing new" and listing.page_count == 101
}
