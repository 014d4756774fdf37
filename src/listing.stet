// Reads every page of a service's list, and says so if it may have missed anything.
import error
import json { Json }
import web
import ./period { Span }

// A service may send a few pages with nothing new, but one that never stops mustn't hang the
// command.
const max_idle_pages = 100

// `has_more` has no default, so that a page which lacks it isn't taken for the last.
data Page<T> {
  items: List<T>,
  has_more: Bool,
  next_cursor: Text? = none,
  total_count: Size? = none,
}

Page<T: Json> is Json

pub data Listing<T> {
  records: List<T>,
  page_count: Int,
  cut_short: Text?,  // why the records may not be all of them
}

type Broken { why: Text }

// What has been read so far.
type Progress<T> {
  by_id: Map<Text, T> = Map(),
  cursors: Set<Text> = Set(),
  page_count: Int = 0,
  idle_pages: Int = 0,
  promised: Size = 0,
}

// Returns each record once. If reading fails partway, it returns what came before that.
pub fn read<T: Json + Owned + Equal + Copy>(
  api: web.Client,
  path: Url,
  window: Span,
  id_of: fn(T) -> Text,
) -> Listing<T> {
  // A listing is only whole if every page came, the last said so, and no page counted more records.
  claim if result.cut_short is none {
    web.Client.get_json<Page<T>> never failed
      and (last web.Client.get_json<Page<T>> returned ending and not ending.has_more)
      and every web.Client.get_json<Page<T>>(_, _) returned page {
        (page.total_count else 0) <= result.records.size
      }
  }

  first_page = path.add_query_param("from", "{window.start}").add_query_param("to", "{window.end}")
  var progress = Progress<T> {}, cut_short: Text? = none
  _ = read_pages(edit progress, api, first_page, id_of) catch Broken(broken) {
    cut_short = broken.why
  }

  Listing { records: progress.by_id.values(), page_count: progress.page_count, cut_short }
}

fn read_pages<T: Json + Owned + Equal + Copy>(
  edit progress: Progress<T>,
  api: web.Client,
  first_page: Url,
  id_of: fn(T) -> Text,
) {
  var cursor: Text? = none
  loop {
    invariant every web.Client.get_json<Page<T>>(_, _) returned earlier {
      (earlier.total_count else 0) <= progress.promised
    }

    page = api.get_json<Page<T>>(
      first_page.add_query_param("cursor", cursor)
    ) catch error.Error(e) {
      fail Broken { why: "page {progress.page_count + 1} couldn't be read: {e.operator_message()}" }
    }

    add_page(edit progress, page, id_of)
    if not page.has_more { break }

    next = page.next_cursor else fail Broken { why: "a page says there's more, but has no cursor" }
    if progress.cursors.has(next) { fail Broken { why: "its pages go around in a circle" } }
    if progress.idle_pages >= max_idle_pages {
      fail Broken { why: "{max_idle_pages} pages in a row had nothing new" }
    }

    progress.cursors.add(next)
    cursor = next
  }

  if progress.by_id.size < progress.promised {
    fail Broken { why: "it counts {progress.promised} records, but listed {progress.by_id.size}" }
  }
}

// Pages can overlap when records are added during the reading, so a repeat is dropped.
fn add_page<T: Owned + Equal + Copy>(
  edit progress: Progress<T>,
  page: Page<T>,
  id_of: fn(T) -> Text,
) {
  claim progress.promised == max(old progress.promised, page.total_count else 0)

  progress.page_count += 1
  progress.idle_pages += 1
  if page.total_count is some(count) { progress.promised = max(progress.promised, count) }

  for record in page.items {
    id = id_of(record)
    if progress.by_id.get(id) is some(earlier) {
      if earlier != record {
        fail Broken { why: "it lists {json.quote(id)} twice, differently" }
      }
    } else {
      progress.by_id[id] = record
      progress.idle_pages = 0
    }
  }
}
