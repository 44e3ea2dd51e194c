// Lists stores of a million keys, checks the answers, and checks that a page takes much less time
// than reading the keys does.

import folders { Index, Marker, Page, PageSize, Query }
import ../store { Store }
import ../tests/samples { Object }

const store_size = 1_000_000

// A listing that read every item would be about as slow as the pass that it's compared with. One
// that leaps is hundreds of times as fast, which leaves room for a busy machine.
const least_speedup = 10

// Paging by 1,000 takes about as long as listing everything at once, and about 200 times as long
// if each page reads its way to the marker.
const most_paging_slowdown = 20

// Paging by 100 bytes would take hours if each page did work for its whole page size.
const byte_paging_limit = 10s

data Wrong { what: Text }

Wrong is Shown {
  fn text(self) -> Text { "wrong: {@what}" }
}

fn confirm(holds: Bool, what: Str) {
  if not holds { fail Wrong { what } }
}

// Returns the best of several runs, since a busy machine only ever adds time.
fn time(what: Str, is_right: fn() -> Bool) -> Duration {
  var best = 1h
  for _ in 0..5 {
    start = Clock.monotonic()
    confirm(is_right(), what)
    best = min(best, Clock.monotonic() - start)
  }

  Console.print("{what}: {best}")
  best
}

fn confirm_leaps(what: Str, full_pass: Duration, is_right: fn() -> Bool) {
  confirm(time(what, is_right) * least_speedup < full_pass, "{what} was too slow")
}

// Ten folders, each with a chain that leads to 100,000 items.
fn nested_key(number: Int) -> List<u8> {
  "user{number / 100_000}/photos/2026/{number.zero_pad(7)}.jpg".into_bytes()
}

fn has_counts(page: Page, folder_count: Int, descendants: Int) -> Bool {
  page.rows.size == folder_count and page.rows.all(row => row.descendants == descendants)
}

fn try_large_folders() {
  store = List.filled_by(store_size, number => Object { key: nested_key(number) })
  full_pass = time("reading every key", () => store.is_sorted_by(object => object.key[..]))
  for marker in [Marker.first, Marker.last] {
    side = if marker is :first { "first" } else { "last" }
    query = Query { page_size: 100, marker, join_chains: true }
    confirm_leaps("the {side} page of 10 folders", full_pass, () => {
      rows = folders.list(store, query).rows
      rows.size == 10 and rows[9].name == "user9/photos/2026/"
    })
  }

  confirm_leaps("counting, with nothing hidden", full_pass, () => {
    query = Query { page_size: 100, count_descendants: true, hide_deleted: false }
    has_counts(folders.list(store, query), 10, 100_000)
  })

  confirm_leaps("opening the last folder", full_pass, () => {
    rows = folders.list(store, Query { prefix: "user9/", page_size: 100 }).rows
    rows.size == 1 and rows[0].name == "user9/photos/"
  })

  confirm_leaps("resuming at the last folder", full_pass, () => {
    rows = folders.list(store, Query { page_size: 100, marker: :after("user8/".bytes) }).rows
    rows.size == 1 and rows[0].name == "user9/"
  })
}

// Every other folder has just one live item, in its middle, and the rest have none.
fn try_deleted_items() {
  store = List.filled_by(store_size, number => {
    Object { key: nested_key(number), deleted: number % 200_000 != 50_000 }
  })

  query = Query { page_size: 100, count_descendants: true, join_chains: true }
  full_pass = time("nearly all deleted", () => has_counts(folders.list(store, query), 5, 1))

  start = Clock.monotonic()
  index = Index.new(store)
  Console.print("building an index: {Clock.monotonic() - start}")
  confirm_leaps(
    "nearly all deleted, by index",
    full_pass,
    () => has_counts(index.list(query), 5, 1),
  )

  confirm_leaps("the same, backward and without counts", full_pass, () => {
    rows = index.list(Query { page_size: 100, marker: :before("user9/".bytes) }).rows
    rows.map(row => row.position) == [50_000, 250_000, 450_000, 650_000, 850_000]
  })
}

fn pages_forward_in_order(store: [Object], page_size: PageSize) -> Bool {
  var query = Query { page_size }, seen = 0
  loop {
    page = folders.list(store, query)
    for row in page.rows {
      if row.position != seen { return false }
      seen += 1
    }

    query.marker = page.next else return seen == store.size
  }
}

fn pages_backward_in_order(store: [Object], page_size: PageSize) -> Bool {
  var query = Query { page_size, marker: :last }, unseen = store.size
  loop {
    page = folders.list(store, query)
    for row in reverse page.rows {
      unseen -= 1
      if row.position != unseen { return false }
    }

    query.marker = page.previous else return unseen == 0
  }
}

fn try_one_flat_folder() {
  store =
    List.filled_by(store_size, number => Object { key: "{number.zero_pad(7)}.jpg".into_bytes() })
  at_once = time("all entries, on one page", () => pages_forward_in_order(store, Int.max_value()))
  forward = time("all entries, forward by 1,000", () => pages_forward_in_order(store, 1000))
  confirm(forward < at_once * most_paging_slowdown, "paging forward was too slow")
  backward = time("all entries, backward by 1,000", () => pages_backward_in_order(store, 1000))
  confirm(backward < at_once * most_paging_slowdown, "paging backward was too slow")
}

// Whether paging from one end to the other gives every entry in its turn, 10 to a page.
fn pages_by_ten(marker: Marker, list_page: fn(Query) -> Summary) -> Bool {
  var query = Query { page_size: store_size, byte_limit: 100, count_descendants: true, marker }
  for seen in 0..store_size by 10 {
    page = list_page(query)
    start = if marker is :first { seen } else { store_size - seen - 10 }
    if page.size != 10 or page.start != start { return false }
    onward = if marker is :first { page.next } else { page.previous }
    query.marker = onward else return seen + 10 == store_size
  }

  false
}

// What's checked of a page, which unlike its rows doesn't borrow from the items.
data Summary { size: Size, start: Size?, previous: Marker?, next: Marker? }

fn summary(page: Page) -> Summary {
  start = page.rows.first()?.position
  Summary { size: page.rows.size, start, previous: page.previous, next: page.next }
}

fn confirm_pages_by_ten(source: Str, list_page: fn(Query) -> Summary) {
  for marker in [Marker.first, Marker.last] {
    direction = if marker is :first { "forward" } else { "backward" }
    what = "all entries of {source}, {direction} by 100 bytes"
    best = time(what, () => pages_by_ten(marker, list_page))
    confirm(best < byte_paging_limit, "{what} was too slow")
  }
}

fn try_byte_limit() {
  objects = List.filled_by(store_size, number => Object { key: number.zero_pad(10).into_bytes() })
  confirm_pages_by_ten("a list", query => summary(folders.list(objects, query)))
  index = Index.new(objects)
  confirm_pages_by_ten("an index", query => summary(index.list(query)))
  store = Store.new(index.into_items())
  confirm_pages_by_ten("a store", query => summary(store.list(query)))
}

fn main() {
  try_large_folders()
  try_deleted_items()
  try_one_flat_folder()
  try_byte_limit()
}
