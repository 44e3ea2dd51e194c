// This file is only here for its proofs. It pages through a list as a caller would, and claims what
// that caller ends up with.

import ./folders { Item, Query, Row }
import ./src/lemmas/order
import ./src/lemmas/walks
import ./src/rules { Listing }

// Every row is there, once, in order.
spec fn is_whole<T: Item>(rows: [Row], listing: Listing<T>) -> Bool {
  listing.are_rows(rows) and every at in 0..listing.items.size {
    if listing.shows(at) { listing.has_row_for(rows, at) }
  }
}

// A row's name works as a marker for that row, even if it was joined.
proof fn names_are_markers<T: Item>(listing: Listing<T>, rows: [Row]) {
  require listing.are_rows(rows)
  claim every row in rows {
    listing.shows(row.position) and listing.name_of(row.name) == listing.name_at(row.position)
  } by {
    unfold listing.is_row(row)
    order.name_is_in_its_row(listing.key_at(row.position), listing.prefix, listing.separator)
    order.same_row(listing.key_at(row.position), row.name, listing.prefix, listing.separator)
  }
}

pub fn page_forward<T: Item>(items: [T], query: Query) -> List<Row> {
  from items
  proved require rules.is_in_order(items)
  spec listing = rules.listing(items, query)
  claim terminates
  claim is_whole(result, listing)

  var rows = List<Row>(), cursor = Query { ..query, marker: :first }
  loop {
    invariant identical(cursor, Query { ..query, marker: cursor.marker })
    invariant rules.is_forward(cursor.marker) and listing.are_rows(rows)
    invariant every at in 0..items.size {
      if listing.shows(at) {
        listing.has_row_for(rows, at) != listing.is_beyond(cursor.marker, at)
      }
    }

    decreases items.size - (rows.last()?.position else -1)

    page = folders.list(items, cursor)
    prove identical(rules.listing(items, cursor), listing)
    proof names_are_markers(listing, rows)
    proof names_are_markers(listing, page.rows)
    proof walks.names_in_order(listing)
    prove if page.next is not none { page.rows.size > 0 }
    prove if rows.last() is some(done) and page.rows.last() is some(row) {
      done.position < row.position
    }

    rows.extend(page.rows)
    prove listing.are_rows(rows)
    cursor.marker = page.next else return rows
  }
}

pub fn page_backward<T: Item>(items: [T], query: Query) -> List<Row> {
  from items
  proved require rules.is_in_order(items)
  spec listing = rules.listing(items, query)
  claim terminates
  claim is_whole(result, listing)

  var rows = List<Row>(), cursor = Query { ..query, marker: :last }
  loop {
    invariant identical(cursor, Query { ..query, marker: cursor.marker })
    invariant not rules.is_forward(cursor.marker) and listing.are_rows(rows)
    invariant every at in 0..items.size {
      if listing.shows(at) {
        listing.has_row_for(rows, at) != listing.is_beyond(cursor.marker, at)
      }
    }

    decreases rows.first()?.position else items.size

    page = folders.list(items, cursor)
    prove identical(rules.listing(items, cursor), listing)
    proof names_are_markers(listing, rows)
    proof names_are_markers(listing, page.rows)
    rows = page.rows + rows
    prove listing.are_rows(rows)
    cursor.marker = page.previous else return rows
  }
}
