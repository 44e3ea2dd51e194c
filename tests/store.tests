// Tries a Store on examples.

import folders { Item, OutOfOrder, Page, Query, Store }

// The version tells apart items that have the same key.
data File { path: Text, deleted: Bool, version: Int = 0 }

File is Item {
  fn key(self) -> [u8] { @path.bytes }
  fn is_deleted(self) -> Bool { @deleted }
}

// A path that starts with "-" makes a deleted file.
fn file(path: Str) -> File {
  File { path: path.trim_prefix("-"), deleted: path.starts_with("-") }
}

fn files(paths: [Str]) -> List<File> { paths.map(path => file(path)) }

test "a store starts empty" {
  store = Store<Text>.empty()
  expect store.size() == 0 and store.item_at(0) is none and store.into_items().is_empty()
}

test "a store refuses a list that's out of order" {
  expect Store.new(files(["a", "a/b", "a.txt"])) fails OutOfOrder { position: 2 }
}

test "a store's items can be read by position, copied and taken back" {
  items = files(["a", "-b", "b", "c/d"])
  store = Store.new(items)
  expect store.size() == 4 and store.item_at(1) == file("-b") and store.item_at(3) == file("c/d")
  expect store.item_at(each(Int.min_value(), -1, 4, Int.max_value())) is none
  expect store.items() == items
  expect store.into_items() == items
}

const counted = Query { page_size: 9, count_descendants: true }

fn describe(page: Page) -> List<Text> {
  page.rows.map(row => {
    count = if row.descendants is some(descendants) { ", count {descendants}" } else { "" }
    "{row.kind} {row.name.utf8_lossy()} at {row.position}{count}"
  })
}

test "removing a key takes just that key, and removing a prefix takes all beneath it" {
  var store = Store.new(files(["a", "a/", "a/b", "-a/c/d", "a0", "ab"]))
  expect store.remove("a/c").is_empty()
  expect store.remove("a") == files(["a"])
  expect store.remove_prefix("a/") == files(["a/", "a/b", "-a/c/d"])
  expect describe(store.list(counted)) == ["entry a0 at 0", "entry ab at 1"]
  expect store.remove_prefix("") == files(["a0", "ab"])
  expect store.list(counted) == Page { rows: [], previous: none, next: none }
}

test "removing a key takes all of its copies" {
  var store = Store.new(files(["", "-k", "k", "-k", "k/1"]))
  expect store.remove("k") == files(["-k", "k", "-k"])
  expect store.remove("") == files([""])
  expect store.into_items() == files(["k/1"])
}
