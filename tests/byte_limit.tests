// Tries the byte limit on examples, by a plain listing, an Index and a Store.

import folders { ByteLimit, Index, Marker, Page, Query }
import ../store { Store }
import ./plain { Listing }
import ./samples { Object, object, objects }

fn six_objects() -> List<Object> { objects(["a", "bb", "ccc/1", "ccc/2", "dd", "e"]) }

fn limited(byte_limit: ByteLimit) -> Query {
  Query { page_size: 10, count_descendants: true, byte_limit }
}

// Returns the page that all three give.
fn page_of(items: [Object], query: Query) -> Listing {
  page = plain.listing_of(folders.list(items, query))
  expect plain.listing_of(Index<Object>.new(items).list(query)) == page
  expect plain.listing_of(Store<Object>.new(items).list(query)) == page
  page
}

// Shows a folder as its name, its position and its count, as in "ccc/ at 2 of 2".
fn describe(page: Listing) -> List<Text> {
  page.lines.map(line => {
    name = line.name.utf8_lossy()
    if line.descendants is some(count) { "{name} at {line.position} of {count}" } else { name }
  })
}

// Follows the markers from one end to the other, and returns the pages in the order they came.
fn pages(items: [Object], query: Query) -> List<List<Text>> {
  var all = List<List<Text>>(), cursor = query
  loop {
    page = page_of(items, cursor)
    expect not page.lines.is_empty()
    all.push(describe(page))
    cursor.marker = (if query.marker is :first { page.next } else { page.previous }) else return all
  }
}

test "a page may reach the limit exactly, and its markers go on from its own rows" {
  first = page_of(six_objects(), limited(7))
  expect describe(first) == ["a", "bb", "ccc/ at 2 of 2"]
  expect first.previous is none and first.next == :after("ccc/".bytes)

  second = page_of(six_objects(), Query { ..limited(7), marker: try first.next })
  expect describe(second) == ["dd", "e"]
  expect second.previous == :before("dd".bytes) and second.next is none
}

test "a page doesn't pass over a row to fit in a shorter one" {
  expect pages(six_objects(), limited(6)) == [["a", "bb"], ["ccc/ at 2 of 2", "dd"], ["e"]]
}

test "paging backward fills each page from its end" {
  query = Query { ..limited(6), marker: :last }
  expect pages(six_objects(), query) == [["dd", "e"], ["bb", "ccc/ at 2 of 2"], ["a"]]
  expect page_of(six_objects(), query).next is none
}

test "the page size or the limit fills a page, whichever is reached first" {
  expect describe(page_of(six_objects(), Query { ..limited(100), page_size: 2 })) == ["a", "bb"]

  page = page_of(six_objects(), limited(10))
  expect describe(page) == ["a", "bb", "ccc/ at 2 of 2", "dd", "e"]
  expect page.previous is none and page.next is none
}

test "a name takes up all of its bytes, with the prefix" {
  items = objects(["p/a", "p/b", "p/é"])
  expect pages(items, Query { ..limited(9), prefix: "p/" }) == [["p/a", "p/b"], ["p/é"]]
  expect pages(items, Query { ..limited(10), prefix: "p/" }) == [["p/a", "p/b", "p/é"]]
}

test "a joined chain takes up bytes, and a hidden item doesn't" {
  items = objects(["-a", "b/c/d/1", "b/c/d/2", "e", "f"])
  expect pages(items, limited(7)) == [["b/ at 1 of 2", "e", "f"]]

  joined = Query { ..limited(7), join_chains: true }
  expect pages(items, joined) == [["b/c/d/ at 1 of 2", "e"], ["f"]]
  expect pages(items, Query { ..joined, marker: :last }) == [["e", "f"], ["b/c/d/ at 1 of 2"]]
  expect pages(items, Query { ..joined, hide_deleted: false })
    == [["a", "b/c/d/ at 1 of 2"], ["e", "f"]]
}

test "a shortened page's marker works after the store has changed" {
  var store = Store.new(six_objects()), query = limited(6)
  first = plain.listing_of(store.list(query))
  expect describe(first) == ["a", "bb"]

  store.put(object("c"))
  store.remove("dd")
  query.marker = try first.next
  second = plain.listing_of(store.list(query))
  expect describe(second) == ["c", "ccc/ at 3 of 2", "e"] and second.next is none
}

test "a name that's longer than the limit gets a page to itself" {
  expected: List<List<Text>> = [["a"], ["bb"], ["ccc/ at 2 of 2"], ["dd"], ["e"]]
  expect pages(six_objects(), limited(1)) == expected
  expect pages(six_objects(), Query { ..limited(1), marker: :last }) == expected.reversed()
}

test "a chain is joined in full, even if that makes it too long" {
  query = Query { ..limited(4), join_chains: true }
  expect pages(objects(["a", "b/c/d/1", "e"]), query) == [["a"], ["b/c/d/ at 1 of 1"], ["e"]]
}

test "the empty key fits on a page that's at the limit, but not with a name that's over it" {
  items = objects(["", "aa"])
  expect pages(items, Query { ..limited(2), marker: each(Marker.first, Marker.last) })
    == [["", "aa"]]
  expect pages(items, limited(1)) == [[""], ["aa"]]
  expect pages(items, Query { ..limited(1), marker: :last }) == [["aa"], [""]]
}

test "a limit is a whole number from 1 up, and by default there's none" {
  expect ByteLimit.of(each(Int.min_value(), -1, 0)) is none
  expect ByteLimit.of(1) == 1
  expect Query { page_size: 1 }.byte_limit == folders.no_byte_limit
  expect pages(six_objects(), limited(Int.max_value() - each(0, 1))).size == 1
}
