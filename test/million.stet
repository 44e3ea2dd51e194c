// Lists a million keys, checks the answers, and checks that a page takes much less time than
// reading the keys does.

import folders { Index, Marker, Page, Query }
import ../store { Store }
import ../tests/samples { Object }
import ./helpers/paging { Summary, confirm_paging, summary }
import ./helpers/timing { Wrong, best_time, confirm, confirm_in_time, long_job_limit }

const key_count = 1_000_000

// A listing changes nothing, so it can be timed several times.
const runs = 5

// A listing that read every item would be about as slow as the pass that it's compared with. One
// that leaps is hundreds of times as fast, which leaves room for a busy machine.
const least_speedup = 10

// Paging by 1,000 takes about as long as listing everything at once, and about 200 times as long
// if each page reads its way to the marker.
const most_paging_slowdown = 20

fn confirm_leaps(what: Str, full_pass: Duration, is_right: fn() -> Bool) {
  confirm_in_time(what, full_pass / least_speedup, runs, () => confirm(is_right(), what))
}

// Ten folders, each with a chain that leads to 100,000 items.
fn nested_key(number: Int) -> List<u8> {
  "user{number / 100_000}/photos/2026/{number.zero_pad(7)}.jpg".into_bytes()
}

fn has_counts(page: Page, folder_count: Int, descendants: Int) -> Bool {
  page.rows.size == folder_count and page.rows.all(row => row.descendants == descendants)
}

fn try_large_folders() {
  items = List.filled_by(key_count, number => Object { key: nested_key(number) })
  full_pass = best_time("reading every key", runs, () => {
    confirm(items.is_sorted_by(object => object.key[..]), "the order")
  })

  for marker in [Marker.first, Marker.last] {
    side = if marker is :first { "first" } else { "last" }
    query = Query { page_size: 100, marker, join_chains: true }
    confirm_leaps("the {side} page of 10 folders", full_pass, () => {
      rows = folders.list(items, query).rows
      rows.size == 10 and rows[9].name == "user9/photos/2026/"
    })
  }

  confirm_leaps("counting, with nothing hidden", full_pass, () => {
    query = Query { page_size: 100, count_descendants: true, hide_deleted: false }
    has_counts(folders.list(items, query), 10, 100_000)
  })

  confirm_leaps("opening the last folder", full_pass, () => {
    rows = folders.list(items, Query { prefix: "user9/", page_size: 100 }).rows
    rows.size == 1 and rows[0].name == "user9/photos/"
  })

  confirm_leaps("resuming at the last folder", full_pass, () => {
    rows = folders.list(items, Query { page_size: 100, marker: :after("user8/".bytes) }).rows
    rows.size == 1 and rows[0].name == "user9/"
  })
}

// Every other folder has just one live item, in its middle, and the rest have none.
fn try_deleted_items() {
  items = List.filled_by(key_count, number => {
    Object { key: nested_key(number), deleted: number % 200_000 != 50_000 }
  })

  query = Query { page_size: 100, count_descendants: true, join_chains: true }
  full_pass = best_time("nearly all deleted", runs, () => {
    confirm(has_counts(folders.list(items, query), 5, 1), "the counts")
  })

  start = Clock.monotonic()
  index = Index.new(items)
  Console.print("building an Index: {Clock.monotonic() - start}")
  confirm_leaps(
    "nearly all deleted, by an Index",
    full_pass,
    () => has_counts(index.list(query), 5, 1),
  )

  confirm_leaps("the same, backward and without counts", full_pass, () => {
    rows = index.list(Query { page_size: 100, marker: :before("user9/".bytes) }).rows
    rows.map(row => row.position) == [50_000, 250_000, 450_000, 650_000, 850_000]
  })
}

fn direction(marker: Marker) -> Str {
  if marker is :first { "forward" } else { "backward" }
}

fn try_one_flat_folder() {
  items =
    List.filled_by(key_count, number => Object { key: "{number.zero_pad(7)}.jpg".into_bytes() })
  at_once = best_time("all entries, on one page", runs, () => {
    whole = Query { page_size: Int.max_value() }
    confirm_paging(whole, key_count, key_count, query => summary(folders.list(items, query)))
  })

  for marker in [Marker.first, Marker.last] {
    what = "all entries, {direction(marker)} by 1,000"
    by_rows = Query { page_size: 1000, marker }
    confirm_in_time(what, at_once * most_paging_slowdown, runs, () => {
      confirm_paging(by_rows, key_count, 1000, query => summary(folders.list(items, query)))
    })
  }
}

// Each key has 10 bytes, so 10 entries fill a page.
fn confirm_paging_by_bytes(source: Str, list_page: fn(Query) -> Summary fails Wrong) {
  for marker in [Marker.first, Marker.last] {
    what = "all entries of {source}, {direction(marker)} by 100 bytes"
    by_bytes = Query { page_size: key_count, byte_limit: 100, count_descendants: true, marker }
    confirm_in_time(what, long_job_limit, runs, () => {
      confirm_paging(by_bytes, key_count, 10, list_page)
    })
  }
}

fn try_byte_limit() {
  items = List.filled_by(key_count, number => Object { key: number.zero_pad(10).into_bytes() })
  confirm_paging_by_bytes("a list", query => summary(folders.list(items, query)))
  index = Index.new(items)
  confirm_paging_by_bytes("an Index", query => summary(index.list(query)))
  store = Store.new(index.into_items())
  confirm_paging_by_bytes("a Store", query => summary(store.list(query)))
}

fn main() {
  try_large_folders()
  try_deleted_items()
  try_one_flat_folder()
  try_byte_limit()
}
