// What a page says in terms of names alone, which is all that outlasts a change to the items.

import ../../folders { Item, Marker, Page, Query, Row }
import ../rules { Listing, is_forward, is_page, row_name }

// A row is known by its name before any joining.
pub spec fn identity(row: Row, query: Query) -> [u8] {
  row_name(row.name, query.prefix, query.separator)
}

// Whether some visible item under the prefix belongs to the row of this name.
pub spec fn has_row<T: Item>(items: [T], name: [u8], query: Query) -> Bool {
  listing = rules.listing(items, query)
  any at in 0..items.size { listing.shows(at) and listing.name_at(at) == name }
}

// Whether paging from the marker has yet to reach a name.
pub spec fn is_ahead(name: [u8], marker: Marker, query: Query) -> Bool {
  match marker {
    :first | :last => true
    :after(key) => row_name(key, query.prefix, query.separator) < name
    :before(key) => name < row_name(key, query.prefix, query.separator)
  }
}

pub spec fn are_distinct(rows: [Row], query: Query) -> Bool {
  every j in 0..rows.size {
    every i in 0..j { identity(rows[i], query) != identity(rows[j], query) }
  }
}

// A row's name works as a marker for that row, even if it was joined.
pub proof fn names_are_markers<T: Item>(listing: Listing<T>, rows: [Row]) {
  require listing.are_rows(rows)
  claim every row in rows {
    listing.shows(row.position) and listing.name_of(row.name) == listing.name_at(row.position)
  }
}

// A page shows only rows that were ahead, and the marker that goes on has them behind it.
pub proof fn page_moves_on<T: Item>(page: Page, items: [T], query: Query) {
  require is_page(page, items, query)

  spec onward = if is_forward(query.marker) { page.next } else { page.previous }
  claim are_distinct(page.rows, query)
  claim every row in page.rows { is_ahead(identity(row, query), query.marker, query) }
  claim if onward is some(marker) {
    is_forward(marker) == is_forward(query.marker)
      and (every row in page.rows { not is_ahead(identity(row, query), marker, query) })
      and every name: [u8] {
        if is_ahead(name, marker, query) { is_ahead(name, query.marker, query) }
      }
  }

  names_are_markers(rules.listing(items, query), page.rows)
}

// A row that was ahead is on the page, or else is still ahead.
pub proof fn page_skips_nothing<T: Item>(page: Page, items: [T], query: Query, name: [u8]) {
  require is_page(page, items, query), has_row(items, name, query)
  require is_ahead(name, query.marker, query)

  spec onward = if is_forward(query.marker) { page.next } else { page.previous }
  claim (any row in page.rows { identity(row, query) == name })
    or (onward is some(marker) and is_ahead(name, marker, query))

  names_are_markers(rules.listing(items, query), page.rows)
}
