// Walks the rows that are directly under one prefix.
//
// In a sorted list, the keys that start with the same bytes are next to each other. So the level is
// one run of the items, and each of its rows is a run inside that.

import ../folders { Item, Page, Query, Row }
import ./names
import ./search

// The items in start..end are those whose keys start with the query's prefix.
// The query isn't kept here, or a page would borrow it, and callers couldn't edit it for the next.
pub type Level<T: Item> { items: [T], start: Size, end: Size }

pub fn Level.new(items: [T], prefix: [u8]) -> Level<T> {
  from items

  start = items.partition_point(item => item.key() < prefix)
  end = search.run_end(items, start, items.size, item => item.key().starts_with(prefix))
  Level { items, start, end }
}

pub fn Level.page(self, query: Query) -> Page {
  from self

  var rows = List<Row>(), at = @start
  while rows.size < query.page_size and at < @end {
    (kind, name) = names.row_of(@items[at].key(), query)
    rows.push(Row { kind, name, position: at })
    at = search.run_end(@items, at + 1, @end, item => names.is_in_row(item.key(), kind, name))
  }

  Page { rows }
}
