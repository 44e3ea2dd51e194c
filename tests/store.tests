// Tries a Store on examples.

import folders { OutOfOrder, Page, Query }
import ../store { Store }
import ./helpers { describe, names }
import ./samples { Object, object, objects }

test "a Store starts empty" {
  store = Store<Text>.empty()
  expect store.size() == 0 and store.item_at(0) is none and store.into_items().is_empty()
}

test "a Store refuses a list that's out of order" {
  expect Store.new(objects(["a", "a/b", "a.txt"])) fails OutOfOrder { position: 2 }
}

test "a Store's items can be read by position, copied and taken back" {
  items = objects(["a", "-b", "b", "c/d"])
  store = Store.new(items)
  expect store.size() == 4
    and store.item_at(1) == object("-b")
    and store.item_at(3) == object("c/d")
  expect store.item_at(each(Int.min_value(), -1, 4, Int.max_value())) is none
  expect store.items() == items
  expect store.into_items() == items
}

const counted = Query { page_size: 9, count_descendants: true }

fn store_of_five() -> Store<Object> {
  var store = Store<Object>.empty()
  for key in ["b/2", "a/b", "a.txt", "a", "b/1"] { expect store.put(object(key)).is_empty() }
  store
}

const rows_of_five: List<Text> = [
  "entry a at 0",
  "entry a.txt at 1",
  "folder a/ at 2, count 1",
  "folder b/ at 3, count 2",
]

test "items go in their places, whatever order they're put in" {
  store = store_of_five()
  expect describe(store.list(counted)) == rows_of_five
  expect store.item_at(3) == object("b/1")
}

test "putting a deleted item hides its key, and putting a live one brings it back" {
  var store = store_of_five()
  expect store.put(object("-a/b")) == objects(["a/b"]) and store.size() == 5
  expect describe(store.list(counted))
    == ["entry a at 0", "entry a.txt at 1", "folder b/ at 3, count 2"]
  expect describe(store.list(Query { ..counted, hide_deleted: false })) == rows_of_five
  expect store.get("a/b") == object("-a/b") and store.get("a/") is none

  expect store.put(object("a/b")) == objects(["-a/b"])
  expect describe(store.list(counted)) == rows_of_five
}

test "a deleted item with a new key is kept" {
  var store = Store<Object>.empty()
  store.put(object("-a"))
  expect store.get("a") == object("-a")
    and store.size() == 1
    and store.list(counted).rows.is_empty()
}

fn version(key: Str, number: u8) -> Object { Object { ..object(key), version: number } }

test "a put supersedes every copy of its key" {
  copies = [version("-d/k", 1), version("d/k", 2), version("d/k", 3)].list()
  var store = Store.new(copies + objects(["d/m"]))
  expect describe(store.list(counted)) == ["folder d/ at 1, count 3"]
  expect store.get("d/k") == copies[1]

  expect store.put(object("-d/k")) == copies and store.size() == 2
  expect describe(store.list(counted)) == ["folder d/ at 1, count 1"]
}

test "a lookup gives the first copy if all are deleted, and not a live neighbor" {
  store = Store.new([object("j"), version("-k", 1), version("-k", 2), object("k/")].list())
  expect store.get("k") == version("-k", 1)
}

test "a chain shrinks and grows as items are put" {
  query = Query { ..counted, join_chains: true }
  var store = Store.new(objects(["x/y/z/1", "x/y/z/2", "y"]))
  expect describe(store.list(query)) == ["folder x/y/z/ at 0, count 2", "entry y at 2"]
  store.put(object("x/q"))
  expect describe(store.list(query)) == ["folder x/ at 0, count 3", "entry y at 3"]
  store.put(object("-x/q"))
  expect describe(store.list(query)) == ["folder x/y/z/ at 1, count 2", "entry y at 3"]
}

test "a marker from before a change works after it" {
  var query = Query { ..counted, page_size: 2, join_chains: true }
  var store = Store.new(objects(["a/1", "b/c/1", "d", "e/1", "f"]))
  first = store.list(query)
  expect names(first) == ["a/", "b/c/"]
  query.marker = try first.next

  for key in ["b/z", "a0", "c"] { store.put(object(key)) }
  store.remove("d")
  second = store.list(query)
  expect names(second) == ["c", "e/"]
  query.marker = try second.next
  third = store.list(query)
  expect names(third) == ["f"] and third.next is none
}

test "removing a key takes just that key, and removing a prefix takes all beneath it" {
  var store = Store.new(objects(["a", "a/", "a/b", "-a/c/d", "a0", "ab"]))
  expect store.remove("a/c").is_empty()
  expect store.remove("a") == objects(["a"])
  expect store.remove_prefix("a/") == objects(["a/", "a/b", "-a/c/d"])
  expect describe(store.list(counted)) == ["entry a0 at 0", "entry ab at 1"]
  expect store.remove_prefix("") == objects(["a0", "ab"])
  expect store.list(counted) == Page { rows: [], previous: none, next: none }
}

test "removing a key takes all of its copies" {
  var store = Store.new(objects(["", "-k", "k", "-k", "k/1"]))
  expect store.remove("k") == objects(["-k", "k", "-k"])
  expect store.remove("") == objects([""])
  expect store.into_items() == objects(["k/1"])
}

test "a copy of a Store keeps its items when a prefix is removed from the original" {
  var original = Store.new(objects(["a/b", "a/c/d", "-a/cat", "a/d"]))
  copied = copy original
  expect original.remove_prefix("a/c") == objects(["a/c/d", "-a/cat"])

  for (store, size, count) in [(original, 2, 2), (copied, 4, 3)] {
    page = store.list(counted)
    expect store.size() == size and describe(page) == ["folder a/ at 0, count {count}"]
    expect page.previous is none and page.next is none
  }
}
