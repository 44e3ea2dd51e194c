// Why a query has only one right page.

import ../../folders { Item, Marker, Page, Query, Row }
import ../rules { Listing, is_forward, is_page }

proof fn only_one_row<T: Item>(listing: Listing<T>, row: Row, other: Row) {
  require listing.is_row(row), listing.is_row(other)
  require listing.name_at(row.position) == listing.name_at(other.position)
  claim row == other
}

// The position in a page of the row that's `step` rows away from the marker.
spec fn place(rows: [Row], marker: Marker, step: Int) -> Int {
  if is_forward(marker) { step } else { rows.size - 1 - step }
}

// Two right pages agree on the `count` rows that are nearest to the marker.
proof fn nearest_rows_agree<T: Item>(
  listing: Listing<T>,
  rows: [Row],
  others: [Row],
  marker: Marker,
  page_size: Int,
  count: Int,
) {
  require listing.are_rows(rows), listing.are_nearest(rows, marker, page_size)
  require listing.are_rows(others), listing.are_nearest(others, marker, page_size)
  require 0 <= count <= max(rows.size, others.size)
  decreases count
  claim count <= min(rows.size, others.size)
  claim every step in 0..count {
    rows[place(rows, marker, step)] == others[place(others, marker, step)]
  }

  if count > 0 {
    nearest_rows_agree(listing, rows, others, marker, page_size, count - 1)
    prove count <= min(rows.size, others.size)
    only_one_row(
      listing,
      rows[place(rows, marker, count - 1)],
      others[place(others, marker, count - 1)],
    )
  }
}

pub proof fn only_one_page<T: Item>(page: Page, other: Page, items: [T], query: Query) {
  require is_page(page, items, query), is_page(other, items, query)
  claim page == other

  count = max(page.rows.size, other.rows.size)
  nearest_rows_agree(
    rules.listing(items, query),
    page.rows,
    other.rows,
    query.marker,
    query.page_size,
    count,
  )
  prove every at in 0..count { page.rows[at] == other.rows[at] } by {
    step = place(page.rows, query.marker, at)
    prove page.rows[place(page.rows, query.marker, step)]
      == other.rows[place(other.rows, query.marker, step)]
  }
}
