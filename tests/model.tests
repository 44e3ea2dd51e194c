// Compares the package with the plain version, on generated stores and on every small one.

import folders { Index, Marker, Query, Store }
import ./plain { Line, Object }

// With few symbols, keys often share parts. Any of them may be the separator, so it's tried at both
// ends of the byte range, and with symbols that sort just before and after it.
table Symbol | byte: u8 {
  slash      | '/'
  dot        | '.'
  digit      | '0'
  lowest     | 0
  highest    | 255
}

type Word = List<Symbol> where it.size <= 5
type Place = first | last | after(Word) | before(Word)

data Draft { key: Word, deleted: Bool }

data Request {
  prefix: Word,
  separator: Symbol,
  page_size: u8,
  hide_deleted: Bool,
  count_descendants: Bool,
  join_chains: Bool,
}

fn bytes(word: [Symbol]) -> List<u8> { word.map(symbol => symbol.byte) }

fn objects_of(drafts: [Draft]) -> List<Object> {
  drafts.map(draft => Object { key: bytes(draft.key), deleted: draft.deleted })
}

fn store_of(drafts: [Draft]) -> List<Object> {
  objects_of(drafts).sorted_by(object => object.key[..])
}

fn marker_of(place: Place) -> Marker {
  match place {
    :first => :first
    :last => :last
    :after(word) => :after(bytes(word))
    :before(word) => :before(bytes(word))
  }
}

fn query_of(prefix: [u8], request: Request) -> Query {
  from prefix

  Query {
    prefix,
    separator: request.separator.byte,
    page_size: Int(request.page_size) % 4 + 1,
    hide_deleted: request.hide_deleted,
    count_descendants: request.count_descendants,
    join_chains: request.join_chains,
  }
}

fn expect_plain_page(store: [Object], query: Query) {
  expected = plain.listing(store, query)
  expect plain.listing_of(folders.list(store, query)) == expected
  index = Index<Object>.new(store)
  expect plain.listing_of(index.list(query)) == expected
  expect plain.listing_of(Store<Object>.new(store).list(query)) == expected
}

fn expect_each_row_once(store: [Object], query: Query) {
  var forward = List<Line>(), cursor = Query { ..query, marker: :first }
  loop {
    page = folders.list(store, cursor)
    forward.append(plain.lines_of(page.rows))
    cursor.marker = page.next else break
  }

  var backward = List<Line>()
  cursor.marker = :last
  loop {
    page = folders.list(store, cursor)
    backward = plain.lines_of(page.rows) + backward
    cursor.marker = page.previous else break
  }

  expected = plain.all_lines(store, query)
  expect forward == expected and backward == expected
}

test "any page is the plain version's" (drafts: List<Draft>, request: Request, place: Place) {
  store = store_of(drafts)
  marker = marker_of(place)

  // A long prefix seldom matches anything, so its shorter starts are tried too.
  prefix = bytes(request.prefix)
  for size in 0..=prefix.size {
    expect_plain_page(store, Query { ..query_of(prefix[..size], request), marker })
  }
}

test "paging either way yields each row once" (drafts: List<Draft>, request: Request) {
  store = store_of(drafts)
  prefix = bytes(request.prefix)
  for size in 0..=prefix.size {
    expect_each_row_once(store, query_of(prefix[..size], request))
  }
}

// Nothing is promised about the rows, but a caller's mistake shouldn't bring its server down.
test "an unsorted list doesn't cause a panic" (
  drafts: List<Draft>,
  request: Request,
  place: Place,
) {
  prefix = bytes(request.prefix)
  for size in 0..=prefix.size {
    query = Query { ..query_of(prefix[..size], request), marker: marker_of(place) }
    expect folders.list(objects_of(drafts), query).rows.size <= query.page_size
  }
}

const awkward_keys: List<Text> = ["a", "a.", "a/", "a/b", "a/b/c", "a/b/d/e", "a0/b"]

// Each digit of the number in base 3 says whether one of the awkward keys is absent, live or
// deleted.
fn small_store(number: Int) -> List<Object> {
  var store = List<Object>(), digits = number
  for key in awkward_keys {
    if digits % 3 != 0 {
      store.push(Object { key: key.bytes, deleted: digits % 3 == 2 })
    }

    digits /= 3
  }

  store
}

test "every small store is listed as the plain version lists it" {
  join_chains = each(false, true)
  for number in 0..3.pow(awkward_keys.size) {
    store = small_store(number)
    for prefix in ["", "a/"] {
      query = Query { prefix, page_size: 2, count_descendants: true, join_chains }
      expect_each_row_once(store, query)
      for key in awkward_keys {
        expect_plain_page(store, Query { ..query, marker: :after(key.bytes) })
        expect_plain_page(store, Query { ..query, marker: :before(key.bytes) })
      }
    }
  }
}
