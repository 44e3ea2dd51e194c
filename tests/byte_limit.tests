// Tries the byte limit on examples, by a plain listing, an Index and a Store.

import folders { ByteLimit, Marker, Query }
import ../store { Store }
import ./helpers { agreed_page, describe }
import ./samples { Object, object, objects }

const six_objects = objects(["a", "bb", "ccc/1", "ccc/2", "dd", "e"])

// Their rows, as `describe` shows them.
const a: Text = "entry a at 0"
const bb: Text = "entry bb at 1"
const ccc: Text = "folder ccc/ at 2, count 2"
const dd: Text = "entry dd at 4"
const e: Text = "entry e at 5"

fn limited(byte_limit: ByteLimit) -> Query {
  Query { page_size: 10, count_descendants: true, byte_limit }
}

// Follows the markers from one end to the other, and returns the pages in the order they came.
fn pages(items: [Object], query: Query) -> List<List<Text>> {
  var all = List<List<Text>>(), cursor = query
  loop {
    page = agreed_page(items, cursor)
    expect not page.rows.is_empty()
    all.push(describe(page))
    cursor.marker = (if query.marker is :first { page.next } else { page.previous }) else return all
  }
}

test "a page may reach the limit exactly, and its markers go on from its own rows" {
  first = agreed_page(six_objects, limited(7))
  expect describe(first) == [a, bb, ccc]
  expect first.previous is none and first.next == :after("ccc/".bytes)

  second = agreed_page(six_objects, Query { ..limited(7), marker: try first.next })
  expect describe(second) == [dd, e]
  expect second.previous == :before("dd".bytes) and second.next is none
}

test "a page doesn't pass over a row to fit in a shorter one" {
  expect pages(six_objects, limited(6)) == [[a, bb], [ccc, dd], [e]]
}

test "paging backward fills each page from its end" {
  query = Query { ..limited(6), marker: :last }
  expect pages(six_objects, query) == [[dd, e], [bb, ccc], [a]]
  expect agreed_page(six_objects, query).next is none
}

test "the page size or the limit fills a page, whichever is reached first" {
  expect describe(agreed_page(six_objects, Query { ..limited(100), page_size: 2 })) == [a, bb]

  page = agreed_page(six_objects, limited(10))
  expect describe(page) == [a, bb, ccc, dd, e]
  expect page.previous is none and page.next is none
}

test "a name takes up all of its bytes, with the prefix" {
  items = objects(["p/a", "p/b", "p/é"])
  rows: List<Text> = ["entry p/a at 0", "entry p/b at 1", "entry p/é at 2"]
  expect pages(items, Query { ..limited(9), prefix: "p/" }) == [rows[..2], rows[2..]]
  expect pages(items, Query { ..limited(10), prefix: "p/" }) == [rows]
}

test "a joined chain takes up bytes, and a hidden item doesn't" {
  items = objects(["-a", "b/c/d/1", "b/c/d/2", "e", "f"])
  expect pages(items, limited(7)) == [["folder b/ at 1, count 2", "entry e at 3", "entry f at 4"]]

  joined = Query { ..limited(7), join_chains: true }
  chain = "folder b/c/d/ at 1, count 2"
  expect pages(items, joined) == [[chain, "entry e at 3"], ["entry f at 4"]]
  expect pages(items, Query { ..joined, marker: :last })
    == [["entry e at 3", "entry f at 4"], [chain]]
  expect pages(items, Query { ..joined, hide_deleted: false })
    == [["entry a at 0", chain], ["entry e at 3", "entry f at 4"]]
}

test "a shortened page's marker works after the Store has changed" {
  var store = Store.new(six_objects), query = limited(6)
  first = store.list(query)
  expect describe(first) == [a, bb]

  store.put(object("c"))
  store.remove("dd")
  query.marker = try first.next
  second = store.list(query)
  expect describe(second) == ["entry c at 2", "folder ccc/ at 3, count 2", "entry e at 5"]
  expect second.next is none
}

test "a name that's longer than the limit gets a page to itself" {
  expected: List<List<Text>> = [[a], [bb], [ccc], [dd], [e]]
  expect pages(six_objects, limited(1)) == expected
  expect pages(six_objects, Query { ..limited(1), marker: :last }) == expected.reversed()
}

test "a chain is joined in full, even if that makes it too long" {
  query = Query { ..limited(4), join_chains: true }
  expect pages(objects(["a", "b/c/d/1", "e"]), query)
    == [["entry a at 0"], ["folder b/c/d/ at 1, count 1"], ["entry e at 2"]]
}

test "the empty key fits on a page that's at the limit, but not with a name that's over it" {
  items = objects(["", "aa"])
  (empty, aa) = ("entry  at 0", "entry aa at 1")
  expect pages(items, Query { ..limited(2), marker: each(Marker.first, Marker.last) })
    == [[empty, aa]]
  expect pages(items, limited(1)) == [[empty], [aa]]
  expect pages(items, Query { ..limited(1), marker: :last }) == [[aa], [empty]]
}

test "a limit is a whole number from 1 up, and by default there's none" {
  expect ByteLimit.of(each(Int.min_value(), -1, 0)) is none
  expect ByteLimit.of(1) == 1
  expect Query { page_size: 1 }.byte_limit == folders.no_byte_limit
  expect pages(six_objects, limited(Int.max_value() - each(0, 1))).size == 1
}
