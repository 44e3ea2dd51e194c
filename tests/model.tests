// Compares the package with the plain version, on generated lists and on every small one.

import folders { Marker, Query }
import ../store { Store }
import ./helpers { agreed_page }
import ./plain { OwnedRow }
import ./samples { Object }

// With few symbols, keys often share parts. Any of them may be the separator, so it's tried at both
// ends of the byte range, and with symbols that sort just before and after it.
table Symbol | byte: u8 {
  slash      | '/'
  dot        | '.'
  digit      | '0'
  lowest     | 0
  highest    | 255
}

type Word = List<Symbol> where it.size <= 5
type Place = first | last | after(Word) | before(Word)

data Draft { key: Word, deleted: Bool }

data Request {
  prefix: Word,
  separator: Symbol,
  page_size: u8,
  hide_deleted: Bool,
  count_descendants: Bool,
  join_chains: Bool,
  byte_limit: u8?,
}

fn bytes(word: [Symbol]) -> List<u8> { word.map(symbol => symbol.byte) }

fn objects_of(drafts: [Draft]) -> List<Object> {
  drafts.map(draft => Object { key: bytes(draft.key), deleted: draft.deleted })
}

fn sorted_objects_of(drafts: [Draft]) -> List<Object> {
  objects_of(drafts).sorted_by(object => object.key[..])
}

fn marker_of(place: Place) -> Marker {
  match place {
    :first => :first
    :last => :last
    :after(word) => :after(bytes(word))
    :before(word) => :before(bytes(word))
  }
}

fn query_of(prefix: [u8], request: Request) -> Query {
  from prefix

  Query {
    prefix,
    separator: request.separator.byte,
    page_size: Int(request.page_size) % 4 + 1,
    hide_deleted: request.hide_deleted,
    count_descendants: request.count_descendants,
    join_chains: request.join_chains,
    byte_limit: request.byte_limit.map(limit => Int(limit) % 12 + 1) else folders.no_byte_limit,
  }
}

fn expect_plain_page(objects: [Object], query: Query) {
  expect plain.owned_page(agreed_page(objects, query)) == plain.list(objects, query)
}

fn expect_each_row_once(objects: [Object], query: Query) {
  var forward = List<OwnedRow>(), cursor = Query { ..query, marker: :first }
  loop {
    page = folders.list(objects, cursor)
    forward.append(plain.owned_rows(page.rows))
    cursor.marker = page.next else break
  }

  var backward = List<OwnedRow>()
  cursor.marker = :last
  loop {
    page = folders.list(objects, cursor)
    backward = plain.owned_rows(page.rows) + backward
    cursor.marker = page.previous else break
  }

  expected = plain.all_rows(objects, query)
  expect forward == expected and backward == expected
}

test "any page is the plain version's" (drafts: List<Draft>, request: Request, place: Place) {
  objects = sorted_objects_of(drafts)
  marker = marker_of(place)

  // A long prefix seldom matches anything, so its shorter starts are tried too.
  prefix = bytes(request.prefix)
  for size in 0..=prefix.size {
    expect_plain_page(objects, Query { ..query_of(prefix[..size], request), marker })
  }
}

test "paging either way yields each row once" (drafts: List<Draft>, request: Request) {
  objects = sorted_objects_of(drafts)
  prefix = bytes(request.prefix)
  for size in 0..=prefix.size {
    expect_each_row_once(objects, query_of(prefix[..size], request))
  }
}

// Nothing is promised about the rows, but a caller's mistake shouldn't bring its server down.
test "an unsorted list doesn't cause a panic" (
  drafts: List<Draft>,
  request: Request,
  place: Place,
) {
  prefix = bytes(request.prefix)
  for size in 0..=prefix.size {
    query = Query { ..query_of(prefix[..size], request), marker: marker_of(place) }
    expect folders.list(objects_of(drafts), query).rows.size <= query.page_size
  }
}

const awkward_keys: List<Text> = ["a", "a.", "a/", "a/b", "a/b/c", "a/b/d/e", "a0/b"]

// Each digit of the number in base 3 says whether one of the awkward keys is absent, live or
// deleted.
fn small_list(number: Int) -> List<Object> {
  var objects = List<Object>(), digits = number
  for key in awkward_keys {
    if digits % 3 != 0 {
      objects.push(Object { key: key.bytes, deleted: digits % 3 == 2 })
    }

    digits /= 3
  }

  objects
}

test "every small list is listed as the plain version lists it" {
  join_chains = each(false, true)
  for number in 0..3.pow(awkward_keys.size) {
    objects = small_list(number)
    for prefix in ["", "a/"] {
      query = Query { prefix, page_size: 2, count_descendants: true, join_chains }
      expect_each_row_once(objects, query)
      for key in awkward_keys {
        expect_plain_page(objects, Query { ..query, marker: :after(key.bytes) })
        expect_plain_page(objects, Query { ..query, marker: :before(key.bytes) })
      }
    }
  }
}

test "every small list is cut at a byte limit as the plain version cuts it" {
  join_chains = each(false, true)
  (prefix, byte_limit) = each(("", 1), ("", 3), ("", 5), ("", 8), ("a/", 5), ("a/", 9), ("a/", 11))
  query = Query { prefix, page_size: 9, count_descendants: true, join_chains, byte_limit }
  for number in 0..3.pow(awkward_keys.size) {
    objects = small_list(number)
    expect_each_row_once(objects, query)
    for marker in [Marker.first, :last, :after("a".bytes), :before("a0/".bytes)] {
      expect_plain_page(objects, Query { ..query, marker })
    }
  }
}

type Change = put(Draft) | remove(Word) | remove_prefix(Word)

// Makes a change in a Store and in a plain list, and expects the same of both.
fn apply(change: Change, edit store: Store<Object>, edit model: List<Object>) {
  match change {
    :put(draft) => {
      object = Object { key: bytes(draft.key), deleted: draft.deleted }
      expect store.put(object) == plain.put(edit model, object)
    }
    :remove(word) => {
      key = bytes(word)
      expect store.remove(key) == plain.remove(edit model, object => object.key == key)
    }
    :remove_prefix(word) => {
      prefix = bytes(word)
      expect store.remove_prefix(prefix)
        == plain.remove(edit model, object => object.key.starts_with(prefix))
    }
  }

  expect store.items() == model and store.size() == model.size
}

test "after any changes, a Store reads as the plain version does" (
  drafts: List<Draft>,
  changes: List<Change>,
  request: Request,
  place: Place,
) {
  var model = sorted_objects_of(drafts), store = Store<Object>.new(model)
  prefix = bytes(request.prefix)
  for change in changes {
    apply(change, edit store, edit model)
    for object in model {
      expect store.get(object.key) == plain.look_up(model, object.key)
    }

    for size in 0..=prefix.size {
      expect store.get(prefix[..size]) == plain.look_up(model, prefix[..size])
      query = Query { ..query_of(prefix[..size], request), marker: marker_of(place) }
      expect plain.owned_page(store.list(query)) == plain.list(model, query)
    }
  }
}

// Pages from one end to the other, and makes the next batch of changes after each page. Rows are
// told apart by their unjoined names.
fn expect_steady_paging(objects: [Object], batches: [List<Change>], query: Query) {
  var model = copy objects, store = Store<Object>.new(objects), cursor = query
  var seen = Set<List<u8>>(), number = 0
  var always_visible = plain.unjoined_rows(model, query).map(row => row.name)
  loop {
    page = plain.owned_page(store.list(cursor))
    for row in page.rows { expect seen.add(plain.row_name(row.name, query)) }
    cursor.marker = (if query.marker is :first { page.next } else { page.previous }) else break

    if batches.get(number) is some(batch) {
      for change in batch { apply(change, edit store, edit model) }
    }

    number += 1
    visible = plain.unjoined_rows(model, query)
    always_visible.retain(name => visible.any(row => row.name == name))
  }

  expect always_visible.all(name => seen.has(name))
}

test "paging through a changing Store repeats no row, and misses none that stays" (
  drafts: List<Draft>,
  batches: List<List<Change>>,
  request: Request,
) {
  marker = each(Marker.first, Marker.last)
  prefix = bytes(request.prefix)
  for size in 0..=prefix.size {
    expect_steady_paging(sorted_objects_of(drafts), batches, Query {
      ..query_of(prefix[..size], request),
      marker,
    })
  }
}

test "no one change to a small Store upsets the paging" {
  marker = each(Marker.first, Marker.last)
  query = Query { page_size: 1, marker, join_chains: true }

  // Its chains can shrink or grow, and its rows can go, whether or not the marker is on them.
  objects = samples.objects(["./././0", "./0/0", "0", "0/0/0"])
  words: List<Word> = [
    [:dot],
    [:dot, :slash],
    [:dot, :slash, :digit],
    [:digit],
    [:digit, :slash],
    [:digit, :slash, :dot],
  ]
  for word in words {
    for change in [
      Change.put(Draft { key: word, deleted: false }),
      :put(Draft { key: word, deleted: true }),
      :remove(word),
      :remove_prefix(word),
    ] {
      expect_steady_paging(objects, [[change]], query)
      expect_steady_paging(objects, [[], [change]], query)
    }
  }
}
