// Why a walk from one row to the next finds each row once.

import ../../folders { Item, Marker, Query, Row }
import ../rules { Listing, is_forward, is_in_order }
import ./order

pub proof fn names_in_order<T: Item>(listing: Listing<T>) {
  require is_in_order(listing.items)
  claim every j in 0..listing.items.size {
    every i in 0..j { listing.name_at(i) <= listing.name_at(j) }
  } by {
    order.names_keep_order(listing.key_at(i), listing.key_at(j), listing.prefix, listing.separator)
  }
}

// No row has visible items on both sides of a gap.
pub spec fn is_gap<T: Item>(listing: Listing<T>, gap: Int) -> Bool {
  every i in 0..gap {
    every j in gap..listing.items.size {
      if listing.shows(i) and listing.shows(j) { listing.name_at(i) < listing.name_at(j) }
    }
  }
}

pub spec fn shows_nothing<T: Item>(listing: Listing<T>, start: Int, end: Int) -> Bool {
  every at in start..end { not listing.shows(at) }
}

// These are the rows of the visible items in start..end, in any order.
pub spec fn covers<T: Item>(listing: Listing<T>, rows: [Row], start: Int, end: Int) -> Bool {
  (every row in rows { listing.is_row(row) and start <= row.position < end })
    and every at in start..end {
      if listing.shows(at) { listing.has_row_for(rows, at) }
    }
}

pub spec fn ascend(rows: [Row]) -> Bool {
  every j in 0..rows.size {
    every i in 0..j { rows[i].position < rows[j].position }
  }
}

pub spec fn descend(rows: [Row]) -> Bool {
  every j in 0..rows.size {
    every i in 0..j { rows[i].position > rows[j].position }
  }
}

// What a walk in either direction finds.
pub spec fn is_stretch<T: Item>(listing: Listing<T>, rows: [Row], start: Int, end: Int) -> Bool {
  is_gap(listing, start)
    and is_gap(listing, end)
    and covers(listing, rows, start, end)
    and ascend(rows)
}

// What a walk finds in one step, which is a stretch of one row.
pub spec fn is_step<T: Item>(listing: Listing<T>, row: Row, start: Int, end: Int) -> Bool {
  is_gap(listing, start)
    and is_gap(listing, end)
    and listing.is_row(row)
    and start <= row.position < end
    and every at in start..end {
      if listing.shows(at) { listing.name_at(at) == listing.name_at(row.position) }
    }
}

// A marker's gap has the rows that it asks for on one side, and the rest on the other.
pub spec fn is_gap_of<T: Item>(listing: Listing<T>, marker: Marker, gap: Int) -> Bool {
  is_gap(listing, gap) and every at in 0..listing.items.size {
    if listing.shows(at) {
      listing.is_beyond(marker, at) == ((gap <= at) == is_forward(marker))
    }
  }
}

// A key sorts before a row's name exactly when its own row does.
pub proof fn compare_with_name<T: Item>(listing: Listing<T>, key: [u8]) {
  spec name = listing.name_of(key)

  claim every at in 0..listing.items.size {
    (listing.key_at(at) < name) == (listing.name_at(at) < name)
  } by {
    order.name_starts_key(listing.key_at(at), listing.prefix, listing.separator)
  }
}

// Whether a walk stopped because the row of the item at `next` didn't fit.
pub spec fn is_cut<T: Item>(listing: Listing<T>, rows: [Row], next: Int, byte_limit: Int) -> Bool {
  rows.size > 0 and listing.shows(next) and listing.overflows(rows, next, byte_limit)
}

pub proof fn stretch_is_page<T: Item>(
  listing: Listing<T>,
  rows: [Row],
  start: Int,
  end: Int,
  query: Query,
) {
  spec marker = query.marker
  spec next = if is_forward(marker) { end } else { start - 1 }

  require is_in_order(listing.items), 0 <= start <= end <= listing.items.size
  require is_stretch(listing, rows, start, end)
  require rows.size <= query.page_size, rules.is_within(rows, query.byte_limit)
  require is_gap_of(listing, marker, if is_forward(marker) { start } else { end })
  require rows.size == query.page_size
    or is_cut(listing, rows, next, query.byte_limit)
    or if is_forward(marker) {
      shows_nothing(listing, end, listing.items.size)
    } else {
      shows_nothing(listing, 0, start)
    }

  claim listing.are_rows(rows) and listing.are_nearest(rows, marker)
  claim listing.has_right_size(rows, query)
  claim every at in 0..listing.items.size {
    if listing.shows(at) {
      listing.precedes(rows, marker, at) == (at < start)
        and listing.follows(rows, marker, at) == (end <= at)
    }
  }

  names_in_order(listing)
}
