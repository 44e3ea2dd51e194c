import ./tests/helpers { names }
import ./tests/samples { Object, object, objects }

const keys: List<Text> = ["a", "a.txt", "a/b", "a/c/d", "a/c/e", "a0", "b/c"]

fn names_under(items: [any Item], prefix: Str) -> List<Text> {
  names(list(items, Query { prefix, page_size: 100 }))
}

test "deeper keys are rolled up into one folder each" {
  expect names_under(keys, "") == ["a", "a.txt", "a/", "a0", "b/"]
  expect names_under(keys, "a/") == ["a/b", "a/c/"]
  expect names_under(keys, "a/c/") == ["a/c/d", "a/c/e"]
}

test "a key that is also a folder's name is both an entry and a folder" {
  rows = list(["a", "a.txt", "a/b"], Query { page_size: 3 }).rows
  expect rows[0] == Row { kind: :entry, name: "a", position: 0 }
  expect rows[2] == Row { kind: :folder, name: "a/", position: 2 }
}

test "a prefix may end in the middle of a part" {
  expect names_under(keys, "a") == ["a", "a.txt", "a/", "a0"]
  expect names_under(keys, "a/c") == ["a/c/"]
}

test "nothing is listed where there are no keys" {
  expect names_under(keys, each("0", "a/a", "a/b/", "z")).is_empty()
  expect names_under(List<Text>(), "").is_empty()
}

test "a key that ends with the separator is an entry inside its own folder" {
  expect list(["a/"], Query { page_size: 1 }).rows[0].kind == :folder
  expect list(["a/"], Query { prefix: "a/", page_size: 1 }).rows[0].kind == :entry
}

test "an empty part is a part like any other" {
  items = ["", "/", "//a", "/a"]
  expect names_under(items, "") == ["", "/"]
  expect names_under(items, "/") == ["/", "//", "/a"]
}

test "items with the same key are one entry" {
  expect names_under(["a", "a", "a", "b"], "") == ["a", "b"]
}

test "a folder takes one row of a page" {
  expect names(list(keys, Query { page_size: 4 })) == ["a", "a.txt", "a/", "a0"]
}

test "the separator is the caller's choice" {
  query = Query { separator: ':', page_size: 9 }
  expect names(list(["a/b", "user:1", "user:2"], query)) == ["a/b", "user:"]
}

fn page_at(marker: Marker) -> Page { list(keys, Query { page_size: 2, marker }) }

test "the next marker leads through every row, and then is none" {
  var query = Query { page_size: 2 }, pages = List<List<Text>>()
  loop {
    page = list(keys, query)
    pages.push(names(page))
    query.marker = page.next else break
  }

  expect pages == [["a", "a.txt"], ["a/", "a0"], ["b/"]]
}

test "the previous marker leads back through every row, and then is none" {
  var query = Query { page_size: 2, marker: :last }, pages = List<List<Text>>()
  loop {
    page = list(keys, query)
    pages.push(names(page))
    query.marker = page.previous else break
  }

  expect pages == [["a0", "b/"], ["a.txt", "a/"], ["a"]]
}

test "a last page that is exactly full offers no more" {
  page = list(keys, Query { page_size: 5, marker: each(Marker.first, Marker.last) })
  expect page.rows.size == 5 and page.previous is none and page.next is none
}

test "resuming after an entry doesn't skip the folder of the same name" {
  expect names(list(["a", "a/b"], Query { page_size: 1, marker: :after("a".bytes) })) == ["a/"]
}

test "a marker inside a folder stands for the whole folder" {
  marker = each("a/", "a/b", "a/c/", "a/zzz").bytes
  expect names(page_at(:after(marker))) == ["a0", "b/"]
  expect names(page_at(:before(marker))) == ["a", "a.txt"]
}

test "a marker's row doesn't have to exist any more" {
  expect names(page_at(:after("a.gone".bytes))) == ["a.txt", "a/"]
  expect names(page_at(:before("ab/".bytes))) == ["a/", "a0"]
}

test "a marker beyond the rows gives an empty page that leads back to them" {
  expect page_at(:after("z".bytes)) == Page { rows: [], previous: :last, next: none }
  expect page_at(:before([])) == Page { rows: [], previous: none, next: :first }
}

test "a marker from outside the prefix never brings in keys from outside it" {
  marker = each(Marker.after([]), Marker.after("a".bytes), Marker.before("z/z".bytes))
  expect names(list(keys, Query { prefix: "a/", page_size: 9, marker })) == ["a/b", "a/c/"]
}

test "deleted items are hidden, and so is a folder that holds nothing else" {
  items = objects(["-a", "-b/1", "-b/2/x", "-c/1", "c/2/x", "-c/3", "d"])
  expect names_under(items, "") == ["c/", "d"]
  expect names_under(items, "b/").is_empty()
  expect names_under(items, "c/") == ["c/2/"]
}

test "deleted items are listed if the query asks" {
  query = Query { page_size: 9, hide_deleted: false }
  expect names(list(objects(["-a", "-b/1", "c"]), query)) == ["a", "b/", "c"]
}

test "no page is offered that would hold only deleted items" {
  items = objects(["-a", "-b/1", "c", "-d/1", "-e"])
  page = list(items, Query { page_size: 1, marker: each(Marker.first, Marker.last) })
  expect names(page) == ["c"] and page.previous is none and page.next is none
}

test "a row's position is that of its first visible item" {
  items = objects(["-a", "a", "a", "-b/1", "b/2", "b/3"])
  page = list(items, Query { page_size: 2, marker: each(Marker.first, Marker.last) })
  expect page.rows.map(row => row.position) == [1, 4]
}

test "a marker resumes in the right place after the list has changed" {
  var items = objects(["a", "b/1", "c"])
  marker = try list(items, Query { page_size: 2 }).next
  items[1].deleted = true
  items.insert(0, object("0"))
  expect names(list(items, Query { page_size: 2, marker })) == ["c"]
}

fn counts(items: [Object], query: Query) -> List<Size?> {
  list(items, query).rows.map(row => row.descendants)
}

test "a folder counts the visible items at any depth, but not the entry of the same name" {
  items = objects(["a", "-a/0", "a/1", "-a/2", "a/3/x", "a/3/y/z", "-a/4", "b/"])
  query = Query { page_size: 9, count_descendants: true, marker: each(Marker.first, Marker.last) }
  expect counts(items, query) == [none, 3, 1]
  expect counts(items, Query { ..query, hide_deleted: false }) == [none, 6, 1]
  expect counts(items, Query { ..query, count_descendants: false }) == [none, none, none]
}

fn joined(written: [Str]) -> List<Text> {
  names(list(objects(written), Query { page_size: 9, join_chains: true }))
}

test "a chain of single-child folders is one row" {
  expect joined(["a/b/c/1", "a/b/c/2", "d/e/only"]) == ["a/b/c/", "d/e/"]
}

test "a chain stops at a folder that has anything else to show" {
  expect joined(["a/b/cat/1", "a/b/cow/2"]) == ["a/b/"]
  expect joined(["a/b", "a/b/c"]) == ["a/"]
  expect joined(["a/", "a/b/c"]) == ["a/"]
}

test "hidden items don't stop a chain" {
  expect joined(["-a/0", "a/b/c/1", "-a/b/d/2", "-a/z"]) == ["a/b/c/"]
}

test "a joined name resumes either way, even if the chain has since changed" {
  items = ["0", "a/a", "a/b/c/1", "a/z", "z"]
  query = Query { page_size: 9, join_chains: true }
  expect names(list(items, Query { ..query, marker: :after("a/b/c/".bytes) })) == ["z"]
  expect names(list(items, Query { ..query, marker: :before("a/b/c/".bytes) })) == ["0"]
}

test "the first key that's out of byte order is reported" {
  expect check_order(["a", "a/b", "a.txt", "0"]) fails OutOfOrder { position: 2 }
  check_order(keys)
  check_order(["a", "a", "z", "é"])
  check_order(List<Text>())
}

test "the failure says which item is out of order" {
  expect "{OutOfOrder { position: 2 }}" == "the key of item 2 sorts before the one that it follows"
}

test "an Index refuses a list that's out of order" {
  expect Index.new(objects(["b", "a"])) fails OutOfOrder { position: 1 }
}

test "an Index's items can be taken back, changed and indexed again" {
  query = Query { page_size: 9 }
  before = Index.new(objects(["a/1", "-b/1"]))
  expect names(before.list(query)) == ["a/"]

  var items = before.into_items()
  items[1].deleted = false
  after = Index.new(items)
  expect names(after.list(query)) == ["a/", "b/"]
}
