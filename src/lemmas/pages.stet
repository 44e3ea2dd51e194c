// Why a query has only one right page.

import ../../folders { Item, Marker, Page, Query, Row, no_byte_limit }
import ../rules { Listing, is_forward, is_page, name_bytes }

proof fn only_one_row<T: Item>(listing: Listing<T>, row: Row, other: Row) {
  require listing.is_row(row), listing.is_row(other)
  require listing.name_at(row.position) == listing.name_at(other.position)
  claim row == other
}

// The position in a page of the row that's `step` rows away from the marker.
spec fn place(rows: [Row], marker: Marker, step: Int) -> Int {
  if is_forward(marker) { step } else { rows.size - 1 - step }
}

// Two pages from one marker agree on the `count` rows that are nearest to it.
proof fn nearest_rows_agree<T: Item>(
  listing: Listing<T>,
  rows: [Row],
  others: [Row],
  marker: Marker,
  count: Int,
) {
  require listing.are_rows(rows), listing.are_nearest(rows, marker)
  require listing.are_rows(others), listing.are_nearest(others, marker)
  require 0 <= count <= min(rows.size, others.size)
  decreases count
  claim every step in 0..count {
    rows[place(rows, marker, step)] == others[place(others, marker, step)]
  }

  if count > 0 {
    nearest_rows_agree(listing, rows, others, marker, count - 1)
    only_one_row(
      listing,
      rows[place(rows, marker, count - 1)],
      others[place(others, marker, count - 1)],
    )
  }
}

pub proof fn shorter_is_part_of_longer<T: Item>(
  listing: Listing<T>,
  rows: [Row],
  longer: [Row],
  marker: Marker,
) {
  require listing.are_rows(rows), listing.are_nearest(rows, marker)
  require listing.are_rows(longer), listing.are_nearest(longer, marker)
  require rows.size <= longer.size

  spec offset = if is_forward(marker) { 0 } else { longer.size - rows.size }
  claim rows == longer[offset..offset + rows.size]

  nearest_rows_agree(listing, rows, longer, marker, rows.size)
  prove every at in 0..rows.size { rows[at] == longer[offset + at] } by {
    step = place(rows, marker, at)
    prove rows[place(rows, marker, step)] == longer[place(longer, marker, step)]
  }
}

proof fn long_name_is_listed<T: Item>(listing: Listing<T>, row: Row, at: Int, bytes: Int) {
  require listing.is_row(row), listing.shows(at), listing.is_longer_than(at, bytes)
  require listing.name_at(row.position) == listing.name_at(at)
  claim row.name.size > bytes
}

// A page is shorter than another only if that one's next row would take it over the byte limit.
pub proof fn shorter_is_full<T: Item>(
  listing: Listing<T>,
  rows: [Row],
  longer: [Row],
  query: Query,
) {
  spec marker = query.marker

  require listing.are_rows(rows), listing.are_nearest(rows, marker)
  require listing.are_rows(longer), listing.are_nearest(longer, marker)
  require listing.has_right_size(rows, query), rows.size < longer.size <= query.page_size

  spec next = longer[place(longer, marker, rows.size)]
  claim rows.size > 0 and query.byte_limit != no_byte_limit
  claim query.byte_limit < name_bytes(rows) + next.name.size <= name_bytes(longer)

  shorter_is_part_of_longer(listing, rows, longer, marker)
  prove listing.leaves_out(rows, marker, next.position)
  prove listing.comes_next(rows, marker, next.position)
  prove every at in 0..listing.items.size {
    if listing.comes_next(rows, marker, at) and listing.overflows(rows, at, query.byte_limit) {
      query.byte_limit < name_bytes(rows) + next.name.size
    }
  } by {
    long_name_is_listed(listing, next, at, query.byte_limit - name_bytes(rows))
  }
}

pub proof fn only_one_page<T: Item>(page: Page, other: Page, items: [T], query: Query) {
  require is_page(page, items, query), is_page(other, items, query)
  claim page == other

  listing = rules.listing(items, query)
  if page.rows.size < other.rows.size { shorter_is_full(listing, page.rows, other.rows, query) }
  if other.rows.size < page.rows.size { shorter_is_full(listing, other.rows, page.rows, query) }
  shorter_is_part_of_longer(listing, page.rows, other.rows, query.marker)
}
