// Checks that every kind of listing leaps. In a test, a limit on CPU time is measured in calls and
// loop passes and not by a clock, so these give the same answer on any machine. They see a walk
// over an Index's tally as well as one over the items.

import folders { Index, Marker, Query }
import sim
import tasks
import ../store { Store }
import ./samples { Object }

const run_size = 20_000

// This is a tenth of a pass over one run. It's about four times what the costliest page of a list
// needs, and a little more than a Store's does, whose searches each start from the top of its tree.
// The limit on memory is for a copy of a run, which needn't count as a loop.
const page_limits = tasks.Limits { cpu: :total(15us), memory: 64 << 10 }

// A run's keys are made by putting each item's number in place of the #.
data Run { pattern: Text, deleted: Bool = false }

// Each thing that a listing has to get past, in order of key.
const runs: List<Run> = [
  Run { pattern: "a/#" },
  Run { pattern: "m/a#", deleted: true },
  Run { pattern: "m/chain/of/folders/#" },
  Run { pattern: "m/entry#" },
  Run { pattern: "m/folder#/item" },
  Run { pattern: "m/gone/#", deleted: true },
  Run { pattern: "m/gone#/item", deleted: true },
  Run { pattern: "m/mixed/a/#", deleted: true },
  Run { pattern: "m/mixed/b/#" },
  Run { pattern: "m/mixed/c/#", deleted: true },
  Run { pattern: "m/repeated", deleted: true },
  Run { pattern: "m/repeated" },
  Run { pattern: "m/z#", deleted: true },
  Run { pattern: "z/#" },
]

// These include a prefix that ends inside a part, one with nothing to show, and one with no keys.
const prefixes: List<Text> = ["", "m/", "m/mixed/", "z/", "m/entry1", "m/gone", "n/"]

fn Run.key(self, number: Int) -> List<u8> { @pattern.replace("#", number.zero_pad(5)).into_bytes() }

fn objects_of(parts: [Run]) -> List<Object> {
  parts.flat_map(run => {
    List.filled_by(run_size, number => Object { key: run.key(number), deleted: run.deleted })
  })
}

// Both ends of the list, and both ways from the start, the middle and the end of each run.
fn markers() -> List<Marker> {
  var all = [Marker.first, Marker.last].list()
  for run in runs {
    for number in [0, run_size / 2, run_size - 1] {
      all.push(:after(run.key(number)))
      all.push(:before(run.key(number)))
    }
  }

  all
}

fn is_quick(work: concurrent fn()) -> Bool {
  tasks.isolated(limits: page_limits, work) catch tasks.StopReport(_) { return false }
  true
}

fn expect_leaps_everywhere(options: Query, list_page: concurrent fn(Query)) {
  for prefix in prefixes {
    for marker in markers() {
      query = Query { ..options, prefix, marker }
      expect is_quick(() => list_page(query))
    }
  }
}

fn each_query(hide_deleted: Bool, count_descendants: Bool) -> Query {
  Query { page_size: 3, hide_deleted, count_descendants, join_chains: each(false, true) }
}

test "an Index leaps, whatever the query" {
  index = Index.new(objects_of(runs))
  options = each_query(hide_deleted: each(false, true), count_descendants: each(false, true))
  expect_leaps_everywhere(options, query => { _ = index.list(query) })
}

test "a Store leaps, whatever the query" {
  store = Store.new(objects_of(runs))
  options = each_query(hide_deleted: each(false, true), count_descendants: each(false, true))
  expect_leaps_everywhere(options, query => { _ = store.list(query) })
}

test "a list that hides nothing leaps, whatever else the query asks" {
  objects = objects_of(runs)
  options = each_query(hide_deleted: false, count_descendants: each(false, true))
  expect_leaps_everywhere(options, query => { _ = folders.list(objects, query) })
}

test "a list that hides a few deleted items still leaps over the live ones" {
  var objects = objects_of(runs)
  for position, edit object in objects { object.deleted = position % 100 is 0 | 99 }
  options = each_query(hide_deleted: true, count_descendants: false)
  expect_leaps_everywhere(options, query => { _ = folders.list(objects, query) })
}

test "a list doesn't read the deleted items that are out of its way" {
  objects = objects_of([
    Run { pattern: "a/a#" },
    Run { pattern: "a/b/#", deleted: true },
    Run { pattern: "a/c#" },
    Run { pattern: "b/#", deleted: true },
    Run { pattern: "c/#" },
    Run { pattern: "d/#", deleted: true },
  ])

  // They're in the middle of a folder, past the page's neighbor, or on both sides of the prefix.
  query = each(
    Query { page_size: 1, prefix: "a", marker: each(Marker.first, Marker.last), join_chains: true },
    Query { page_size: 3, prefix: "a/", marker: each(Marker.first, Marker.last) },
    Query { page_size: 3, prefix: "c", marker: each(Marker.first, Marker.last) },
  )

  expect is_quick(() => { _ = folders.list(objects, query) })
}

test "a huge page size with a small byte limit costs what a few rows do" {
  objects = objects_of(runs)
  index = Index.new(objects)
  store = Store.new(objects)

  // That's room for three rows at most.
  few_rows = Query { page_size: Int.max_value(), byte_limit: 20, count_descendants: true }
  options = Query { ..few_rows, join_chains: each(false, true) }
  expect_leaps_everywhere(options, query => { _ = index.list(query) })
  expect_leaps_everywhere(options, query => { _ = store.list(query) })
  expect_leaps_everywhere(Query { ..options, hide_deleted: false }, query => {
    _ = folders.list(objects, query)
  })
}

// Lists a folder between the entries "a" and "z", with room for only the nearer of those.
fn expect_quick_stop_at(folder: [Object], query: Query) {
  entries = samples.objects(["a", "z"])
  objects = entries[..1] + folder + entries[1..]
  expect folders.list(objects, query).rows.size == 1
  expect is_quick(() => { _ = folders.list(objects, query) })
}

test "a list doesn't count the folder that doesn't fit" {
  folder = objects_of([Run { pattern: "m/chain/#" }])
  query = Query { page_size: 9, count_descendants: true, marker: each(Marker.first, Marker.last) }
  expect_quick_stop_at(folder, Query { ..query, byte_limit: 2 })
  expect_quick_stop_at(folder, Query { ..query, byte_limit: 8, join_chains: true })
}

test "a list doesn't read the deleted items at the far end of a folder that can't fit" {
  query = Query { page_size: 9, byte_limit: 2, join_chains: each(false, true) }
  (marker, live) = each((Marker.first, 0), (Marker.last, run_size - 1))
  var folder = objects_of([Run { pattern: "m/#", deleted: true }])
  folder[live].deleted = false
  expect_quick_stop_at(folder, Query { ..query, marker })
}

// The start, the middle and the end of each run.
fn keys_in_runs() -> List<List<u8>> {
  runs.flat_map(run => [0, run_size / 2, run_size - 1].map(number => run.key(number)))
}

test "a lookup and a read by position leap, even over repeated keys" {
  store = Store.new(objects_of(runs))
  for key in keys_in_runs() {
    expect is_quick(() => { _ = store.get(key) })
  }

  for position in 0..store.size() by run_size / 2 {
    expect is_quick(() => { _ = store.item_at(position) })
  }
}

// Without this, a change in how work is counted could leave the others with nothing to catch.
test "the limits stop even the cheapest pass over one run, or a copy of it" {
  sim.allow_panics(2)
  numbers = List.filled(run_size, 0)
  expect not is_quick(() => { _ = numbers.find_where(number => number > 0) })
  expect not is_quick(() => { _ = copy numbers })
}
