// Tries a Store on examples.

import folders { Item, OutOfOrder, Page, Query }
import ../store { Store }

// The version tells apart items that have the same key.
data File { path: Text, deleted: Bool, version: Int = 0 }

File is Item {
  fn key(self) -> [u8] { @path.bytes }
  fn is_deleted(self) -> Bool { @deleted }
}

// A path that starts with "-" makes a deleted file.
fn file(path: Str) -> File {
  File { path: path.trim_prefix("-"), deleted: path.starts_with("-") }
}

fn files(paths: [Str]) -> List<File> { paths.map(path => file(path)) }

test "a store starts empty" {
  store = Store<Text>.empty()
  expect store.size() == 0 and store.item_at(0) is none and store.into_items().is_empty()
}

test "a store refuses a list that's out of order" {
  expect Store.new(files(["a", "a/b", "a.txt"])) fails OutOfOrder { position: 2 }
}

test "a store's items can be read by position, copied and taken back" {
  items = files(["a", "-b", "b", "c/d"])
  store = Store.new(items)
  expect store.size() == 4 and store.item_at(1) == file("-b") and store.item_at(3) == file("c/d")
  expect store.item_at(each(Int.min_value(), -1, 4, Int.max_value())) is none
  expect store.items() == items
  expect store.into_items() == items
}

const counted = Query { page_size: 9, count_descendants: true }

fn describe(page: Page) -> List<Text> {
  page.rows.map(row => {
    count = if row.descendants is some(descendants) { ", count {descendants}" } else { "" }
    "{row.kind} {row.name.utf8_lossy()} at {row.position}{count}"
  })
}

fn store_of_five() -> Store<File> {
  var store = Store<File>.empty()
  for path in ["b/2", "a/b", "a.txt", "a", "b/1"] { expect store.put(file(path)).is_empty() }
  store
}

const rows_of_five: List<Text> = [
  "entry a at 0",
  "entry a.txt at 1",
  "folder a/ at 2, count 1",
  "folder b/ at 3, count 2",
]

test "items go in their places, whatever order they're put in" {
  store = store_of_five()
  expect describe(store.list(counted)) == rows_of_five
  expect store.item_at(3) == file("b/1")
}

test "putting a deleted item hides its key, and putting a live one brings it back" {
  var store = store_of_five()
  expect store.put(file("-a/b")) == files(["a/b"]) and store.size() == 5
  expect describe(store.list(counted))
    == ["entry a at 0", "entry a.txt at 1", "folder b/ at 3, count 2"]
  expect describe(store.list(Query { ..counted, hide_deleted: false })) == rows_of_five
  expect store.get("a/b") == file("-a/b") and store.get("a/") is none

  expect store.put(file("a/b")) == files(["-a/b"])
  expect describe(store.list(counted)) == rows_of_five
}

test "a deleted item with a new key is kept" {
  var store = Store<File>.empty()
  store.put(file("-a"))
  expect store.get("a") == file("-a") and store.size() == 1 and store.list(counted).rows.is_empty()
}

fn version(path: Str, number: Int) -> File { File { ..file(path), version: number } }

test "a put supersedes every copy of its key" {
  copies = [version("-d/k", 1), version("d/k", 2), version("d/k", 3)].list()
  var store = Store.new(copies + files(["d/m"]))
  expect describe(store.list(counted)) == ["folder d/ at 1, count 3"]
  expect store.get("d/k") == copies[1]

  expect store.put(file("-d/k")) == copies and store.size() == 2
  expect describe(store.list(counted)) == ["folder d/ at 1, count 1"]
}

test "a lookup gives the first copy if all are deleted, and not a live neighbor" {
  store = Store.new([file("j"), version("-k", 1), version("-k", 2), file("k/")].list())
  expect store.get("k") == version("-k", 1)
}

test "a chain shrinks and grows as items are put" {
  query = Query { ..counted, join_chains: true }
  var store = Store.new(files(["x/y/z/1", "x/y/z/2", "y"]))
  expect describe(store.list(query)) == ["folder x/y/z/ at 0, count 2", "entry y at 2"]
  store.put(file("x/q"))
  expect describe(store.list(query)) == ["folder x/ at 0, count 3", "entry y at 3"]
  store.put(file("-x/q"))
  expect describe(store.list(query)) == ["folder x/y/z/ at 1, count 2", "entry y at 3"]
}

fn names(page: Page) -> List<Text> { page.rows.map(row => row.name.utf8_lossy()) }

test "a marker from before a change works after it" {
  var query = Query { ..counted, page_size: 2, join_chains: true }
  var store = Store.new(files(["a/1", "b/c/1", "d", "e/1", "f"]))
  first = store.list(query)
  expect names(first) == ["a/", "b/c/"]
  query.marker = try first.next

  for path in ["b/z", "a0", "c"] { store.put(file(path)) }
  store.remove("d")
  second = store.list(query)
  expect names(second) == ["c", "e/"]
  query.marker = try second.next
  third = store.list(query)
  expect names(third) == ["f"] and third.next is none
}

test "removing a key takes just that key, and removing a prefix takes all beneath it" {
  var store = Store.new(files(["a", "a/", "a/b", "-a/c/d", "a0", "ab"]))
  expect store.remove("a/c").is_empty()
  expect store.remove("a") == files(["a"])
  expect store.remove_prefix("a/") == files(["a/", "a/b", "-a/c/d"])
  expect describe(store.list(counted)) == ["entry a0 at 0", "entry ab at 1"]
  expect store.remove_prefix("") == files(["a0", "ab"])
  expect store.list(counted) == Page { rows: [], previous: none, next: none }
}

test "removing a key takes all of its copies" {
  var store = Store.new(files(["", "-k", "k", "-k", "k/1"]))
  expect store.remove("k") == files(["-k", "k", "-k"])
  expect store.remove("") == files([""])
  expect store.into_items() == files(["k/1"])
}
