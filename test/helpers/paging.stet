// Pages from one end to the other of a listing in which every item is an entry.

import folders { Marker, Page, Query }
import ./timing { confirm }

// What's checked of a page, which unlike its rows doesn't borrow from the items.
pub type Summary { size: Size, start: Size?, previous: Marker?, next: Marker? }

// This also confirms that each row is of the item just after the last row's.
pub fn summary(take page: Page) -> Summary {
  start = page.rows.first()?.position
  if start is some(first) {
    for at, row in page.rows { confirm(row.position - at == first, "a row's position") }
  }

  Summary { size: page.rows.size, start, previous: take page.previous, next: take page.next }
}

// Confirms that every entry comes in its turn, so many to a page. The query's marker is `:first` or
// `:last`.
pub fn confirm_paging(
  query: Query,
  entries: Size,
  per_page: Size,
  list_page: fn(Query) -> Summary fails timing.Wrong,
) {
  is_forward = query.marker is :first
  var cursor = query, seen = 0
  loop {
    page = list_page(cursor)
    start = if is_forward { seen } else { entries - seen - per_page }
    confirm(page.size == per_page and page.start == start, "a page's rows")
    seen += per_page
    cursor.marker = (if is_forward { page.next } else { page.previous }) else break
  }

  confirm(seen == entries, "the number of entries")
}
