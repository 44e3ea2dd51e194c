// This file is only here for its proofs. It has the claims that take more than one call to state,
// and those that restate a rule from a user's side. What a single call promises is claimed on that
// call, in folders.stet or store.stet.
//
// The sections are in the order of README.md's "What's proved", which names each line's claims:
// 1. Paging through a list
// 2. Rows
// 3. The byte limit
// 4. A list, an Index and a Store agree
// 5. A Store that changes
// 6. Who calls `is_deleted`

import ./folders { Index, Item, Page, Query, Row, no_byte_limit }
import ./store { Store }
import ./src/lemmas/changes { are_distinct, has_row, identity, is_ahead, names_are_markers }
import ./src/lemmas/order
import ./src/lemmas/pages
import ./src/lemmas/walks
import ./src/rules { Listing }

// 1. Paging through a list
//
// These page as a caller would, and claim what that caller ends up with.

// Every row is there, once, in order.
spec fn is_whole<T: Item>(rows: [Row], listing: Listing<T>) -> Bool {
  listing.are_rows(rows) and every at in 0..listing.items.size {
    if listing.shows(at) { listing.has_row_for(rows, at) }
  }
}

pub fn page_forward<T: Item>(items: [T], query: Query) -> List<Row> {
  from items
  proved require rules.is_in_order(items)
  spec listing = rules.listing(items, query)
  claim terminates
  claim is_whole(result, listing)

  var rows = List<Row>(), cursor = Query { ..query, marker: :first }
  loop {
    invariant rules.is_forward(cursor.marker) and listing.are_rows(rows)
    invariant every at in 0..items.size {
      if listing.shows(at) {
        listing.has_row_for(rows, at) != listing.is_beyond(cursor.marker, at)
      }
    }

    decreases items.size - (rows.last()?.position else -1)

    page = folders.list(items, cursor)
    proof names_are_markers(listing, rows)
    proof names_are_markers(listing, page.rows)
    proof walks.names_in_order(listing)

    // A page that offers another isn't empty, so the paging moves on.
    prove if page.next is not none { page.rows.size > 0 }

    rows.extend(page.rows)
    cursor.marker = page.next else return rows
  }
}

pub fn page_backward<T: Item>(items: [T], query: Query) -> List<Row> {
  from items
  proved require rules.is_in_order(items)
  spec listing = rules.listing(items, query)
  claim terminates
  claim is_whole(result, listing)

  var rows = List<Row>(), cursor = Query { ..query, marker: :last }
  loop {
    invariant identical(cursor, Query { ..query, marker: cursor.marker })
    invariant not rules.is_forward(cursor.marker) and listing.are_rows(rows)
    invariant every at in 0..items.size {
      if listing.shows(at) {
        listing.has_row_for(rows, at) != listing.is_beyond(cursor.marker, at)
      }
    }

    decreases rows.first()?.position else items.size

    page = folders.list(items, cursor)
    prove identical(rules.listing(items, cursor), listing)
    proof names_are_markers(listing, rows)
    proof names_are_markers(listing, page.rows)
    prove if page.previous is not none { page.rows.size > 0 }
    rows = page.rows + rows
    prove listing.are_rows(rows)
    cursor.marker = page.previous else return rows
  }
}

// 2. Rows
//
// These claims say what a user would notice, in terms of only the keys and the rows, so that a
// mistake in rules.stet would show.

spec fn is_visible<T: Item>(item: T, listing: Listing<T>) -> Bool {
  item.key().starts_with(listing.prefix) and not (listing.hide_deleted and item.is_deleted())
}

spec fn leads_to(row: Row, key: [u8]) -> Bool {
  match row.kind {
    :entry => key == row.name
    :folder => key.starts_with(row.name)
  }
}

proof fn row_leads_to_its_items<T: Item>(listing: Listing<T>, row: Row, at: Int) {
  require listing.is_row(row), listing.shows(at)
  claim leads_to(row, listing.key_at(at)) == (listing.name_at(at) == listing.name_at(row.position))
}

pub proof fn no_row_is_a_dead_end<T: Item>(rows: [Row], listing: Listing<T>, row: Row) {
  require listing.are_rows(rows), rows.has(row)
  claim row.position < listing.items.size
  claim is_visible(listing.items[row.position], listing)
  claim leads_to(row, listing.items[row.position].key())
}

pub proof fn one_row_leads_to_each_item<T: Item>(rows: [Row], listing: Listing<T>, at: Size) {
  require is_whole(rows, listing), at < listing.items.size, is_visible(listing.items[at], listing)

  spec key = listing.items[at].key()
  claim any row in rows { leads_to(row, key) }
  claim every j in 0..rows.size {
    every i in 0..j { not (leads_to(rows[i], key) and leads_to(rows[j], key)) }
  }

  prove every row in rows {
    leads_to(row, key) == (listing.name_at(at) == listing.name_at(row.position))
  } by {
    row_leads_to_its_items(listing, row, at)
  }
}

// The order that's claimed above is that of the unjoined names. This is of those that a user sees.
pub proof fn names_ascend<T: Item>(rows: [Row], listing: Listing<T>, i: Size, j: Size) {
  require listing.are_rows(rows), i < j < rows.size
  claim rows[i].name < rows[j].name

  if rows[j].name <= rows[i].name {
    order.names_keep_order(rows[j].name, rows[i].name, listing.prefix, listing.separator)
  }
}

// Opening a folder that was listed never gives an empty page.
pub fn open_folder<T: Item>(items: [T], query: Query, row: Row) -> Page {
  from items
  proved require rules.is_in_order(items)
  proved require rules.listing(items, query).is_row(row) and row.kind is :folder
  claim result.rows.size > 0

  folders.list(items, Query { ..query, prefix: row.name, marker: :first })
}

pub proof fn key_is_entry_and_folder<T: Item>(
  rows: [Row],
  listing: Listing<T>,
  at: Size,
  deeper: Size,
) {
  require is_whole(rows, listing), at < listing.items.size, deeper < listing.items.size

  spec key = listing.items[at].key()
  spec folder = key + [listing.separator]

  require is_visible(listing.items[at], listing), is_visible(listing.items[deeper], listing)
  require not key[listing.prefix.size..].has(listing.separator)
  require listing.items[deeper].key().starts_with(folder)

  claim any row in rows { row.kind is :entry and row.name == key }
  claim any row in rows { row.kind is :folder and row.name.starts_with(folder) }

  unfold rules.row_name(key, listing.prefix, listing.separator)
  unfold rules.row_name(listing.key_at(deeper), listing.prefix, listing.separator)
  prove every row in rows {
    (if listing.name_at(row.position) == key { row.kind is :entry and row.name == key })
      and if listing.name_at(row.position) == folder {
        row.kind is :folder and row.name.starts_with(folder)
      }
  }
}

// A folder's count is of what a user would find under its name, even if it was joined.
pub proof fn count_is_of_what_it_leads_to<T: Item>(listing: Listing<T>, row: Row) {
  require listing.is_row(row), listing.count_descendants, row.kind is :folder
  claim row.descendants is some(count)
    and count
      == listing.items.count(item => is_visible(item, listing) and leads_to(row, item.key()))
}

// 3. The byte limit
//
// These too are from a user's side, and add up the names for themselves.

// A reply with room for the limit can hold any page, unless one name is too long for it by itself.
pub proof fn page_fits_its_reply<T: Item>(items: [T], query: Query) {
  require rules.is_in_order(items), query.byte_limit != no_byte_limit

  spec rows = folders.list(items, query).rows
  claim rows.sum(row => row.name.size) <= query.byte_limit
    or (rows.size == 1 and rows[0].name.size > query.byte_limit)
}

// A byte limit only takes rows off the end that's away from the marker, and no more than it must.
pub proof fn limit_only_shortens<T: Item>(items: [T], query: Query) {
  require rules.is_in_order(items)

  spec unlimited = Query { ..query, byte_limit: no_byte_limit }
  spec page = folders.list(items, query)
  spec whole = folders.list(items, unlimited)
  spec kept = page.rows.size
  spec lost = whole.rows.size - kept
  spec is_forward = query.marker is :first | :after(_)

  claim lost >= 0 and page.rows.is_empty() == whole.rows.is_empty()
  claim page.rows == if is_forward { whole.rows[..kept] } else { whole.rows[lost..] }
  claim if is_forward { page.previous == whole.previous } else { page.next == whole.next }
  claim if lost > 0 {
    next = whole.rows[if is_forward { kept } else { lost - 1 }]
    page.rows.sum(row => row.name.size) + next.name.size > query.byte_limit
  }

  listing = rules.listing(items, query)
  if lost < 0 {
    pages.shorter_is_full(listing, whole.rows, page.rows, unlimited)
  }

  if lost > 0 { pages.shorter_is_full(listing, page.rows, whole.rows, query) }
  pages.shorter_is_part_of_longer(listing, page.rows, whole.rows, query.marker)
}

// 4. A list, an Index and a Store agree

// This also shows that rules.stet leaves nothing about a page open.
pub proof fn index_gives_the_same_page<T: Item + Owned>(index: Index<T>, query: Query) {
  claim index.list(query) == folders.list(index.items, query)

  pages.only_one_page(index.list(query), folders.list(index.items, query), index.items, query)
}

pub proof fn store_gives_the_same_page<T: Item + Owned>(store: Store<T>, query: Query) {
  claim store.list(query) == folders.list(store.contents(), query)

  pages.only_one_page(
    store.list(query),
    folders.list(store.contents(), query),
    store.contents(),
    query,
  )
}

// 5. A Store that changes

// Whatever is put can be looked up, and no item with another key is lost or handed back.
pub fn put_harms_nothing_else<T: Item + Owned>(edit store: Store<T>, take item: T) -> List<T> {
  spec key = (old item).key()
  claim identical(store.get(key), old item)
  claim every other in result { other.key() == key }
  claim every other in (old store).contents() {
    other.key() == key or any kept in store.contents() { identical(kept, other) }
  }

  store.put(item)
}

// Pages on from the query's marker, forward or backward, while a Store changes in any way at all.
// `states` has what it holds at each page. Returns the rows seen, and whether the paging reached
// its end before the states ran out. `name` is that of any row.
pub fn page_through_changes<T: Item + Owned>(
  states: [Store<T>],
  query: Query,
  name: [u8],
) -> (List<Row>, Bool) {
  from states
  spec is_owed = is_ahead(name, query.marker, query)
    and every store in states { has_row(store.contents(), name, query) }
  claim are_distinct(result.0, query)
  claim if result.1 and is_owed {
    any row in result.0 { identity(row, query) == name }
  }

  var rows = List<Row>(), cursor = query
  for store in states {
    // What's been seen is behind the marker, and a row that's owed is either ahead of it or seen.
    invariant every row in rows { not is_ahead(identity(row, query), cursor.marker, query) }
    invariant if is_owed {
      is_ahead(name, cursor.marker, query) or any row in rows { identity(row, query) == name }
    }

    page = store.list(cursor)
    proof changes.page_moves_on(page, store.contents(), cursor)
    proof if is_owed and is_ahead(name, cursor.marker, query) {
      changes.page_skips_nothing(page, store.contents(), cursor, name)
    }

    rows.extend(page.rows)
    onward = if cursor.marker is :first | :after(_) { page.next } else { page.previous }
    cursor.marker = onward else return (rows, true)
  }

  (rows, false)
}

// 6. Who calls `is_deleted`

// A claim about calls has to name the code that answers them, so the next three use this type.
pub data Sample { key: List<u8>, deleted: Bool }

pub Sample is Item {
  fn key(self) -> [u8] { @key }
  fn is_deleted(self) -> Bool { @deleted }
}

// An Index hides and counts by its tally alone, so it can't be reading past deleted items.
pub fn index_never_asks_what_is_deleted(index: Index<Sample>, query: Query) -> Page {
  from index
  claim Sample.is_deleted never called

  index.list(query)
}

pub fn store_never_asks_what_is_deleted(store: Store<Sample>, query: Query) -> Page {
  from store
  claim Sample.is_deleted never called

  store.list(query)
}

pub fn list_asks_only_to_hide(items: [Sample], query: Query) -> Page {
  from items
  require not query.hide_deleted
  claim Sample.is_deleted never called

  folders.list(items, query)
}
