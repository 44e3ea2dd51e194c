// Tries a query's options together, by a plain listing, an Index and a Store.

import folders { Query }
import ./helpers { agreed_page, describe }
import ./samples { Object, objects }

const counted = Query { page_size: 10, count_descendants: true }
const joined = Query { ..counted, join_chains: true }

// Shows a page that has no other on either side.
fn only_page(items: [Object], query: Query) -> List<Text> {
  page = agreed_page(items, query)
  expect page.previous is none and page.next is none
  describe(page)
}

test "a chain is joined at the caller's separator, under a prefix that ends inside a part" {
  items = objects(["u:12", "u:1:a:x", "u:1:a:y", "u:2:z"])
  expect only_page(items, Query { ..joined, separator: ':', prefix: "u:1" })
    == ["entry u:12 at 0", "folder u:1:a: at 1, count 2"]
}

test "a chain is joined through an empty part" {
  expect only_page(objects(["a//b/1", "a//b/2", "c//"]), joined)
    == ["folder a//b/ at 0, count 2", "folder c// at 2, count 1"]
}

test "a key that's a folder's own name stops its chain only while it's visible" {
  items = objects(["-a/", "a/b/1"])
  expect only_page(items, joined) == ["folder a/b/ at 1, count 1"]
  expect only_page(items, Query { ..joined, hide_deleted: false }) == ["folder a/ at 0, count 2"]
}

test "a marker among deleted items leads somewhere only if they're listed" {
  items = objects(["-a", "-b/1"])
  query = Query { ..counted, marker: :after("a".bytes) }
  expect only_page(items, query).is_empty()

  page = agreed_page(items, Query { ..query, hide_deleted: false })
  expect describe(page) == ["folder b/ at 1, count 1"]
  expect page.previous == :before("b/".bytes) and page.next is none
}

test "a byte limit keeps the rows that are nearest to a marker, and offers both ways on" {
  items = objects(["a", "b", "c", "dddd", "e"])
  page = agreed_page(items, Query { ..counted, byte_limit: 5, marker: :before("e".bytes) })
  expect describe(page) == ["entry c at 2", "entry dddd at 3"]
  expect page.previous == :before("c".bytes) and page.next == :after("dddd".bytes)
}
