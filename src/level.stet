// Walks the rows that are directly under one prefix.
//
// In a sorted list, the keys that start with the same bytes are next to each other. So the level is
// one run of the items, and each of its rows is a run inside that.

import ../folders { Item, Marker, Page, Query, Row }
import ./names
import ./search

// The items in start..end are those whose keys start with the query's prefix.
// The query isn't kept here, or a page would borrow it, and callers couldn't edit it for the next.
pub type Level<T: Item> { items: [T], start: Size, end: Size }

pub fn Level.new(items: [T], prefix: [u8]) -> Level<T> {
  from items

  start = items.partition_point(item => item.key() < prefix)
  end = search.run_end(items, start, items.size, item => item.key().starts_with(prefix))
  Level { items, start, end }
}

// The items in start..end, and the rows that they make.
type Stretch { start: Size, end: Size, rows: List<Row> }

pub fn Level.page(self, query: Query) -> Page {
  from self

  Stretch { start, end, rows } = match query.marker {
    :first => @walk_forward(@start, query)
    :last => @walk_backward(@end, query)
    :after(marker) => @walk_forward(@locate(marker, query).1, query)
    :before(marker) => @walk_backward(@locate(marker, query).0, query)
  }

  previous = if @start < start { marker_before(rows) } else { none }
  next = if end < @end { marker_after(rows) } else { none }
  Page { rows, previous, next }
}

// A page is empty if its marker is beyond all the rows, and then the way back is from that end.
fn marker_before(rows: [Row]) -> Marker {
  if rows.first() is some(row) { :before(row.name) } else { :last }
}

fn marker_after(rows: [Row]) -> Marker {
  if rows.last() is some(row) { :after(row.name) } else { :first }
}

// Returns where the marker's row starts and ends, or where it would be if it has no items.
fn Level.locate(self, marker: [u8], query: Query) -> (Size, Size) {
  (kind, name) = names.row_of(marker, query)
  start = @start + @items[@start..@end].partition_point(item => item.key() < name)
  (start, search.run_end(@items, start, @end, item => names.is_in_row(item.key(), kind, name)))
}

fn Level.walk_forward(self, start: Size, query: Query) -> Stretch {
  from self

  var rows = List<Row>(), end = start
  while rows.size < query.page_size and end < @end {
    first = end
    (kind, name) = names.row_of(@items[first].key(), query)
    end = search.run_end(@items, first + 1, @end, item => names.is_in_row(item.key(), kind, name))
    rows.push(Row { kind, name, position: first })
  }

  Stretch { start, end, rows }
}

fn Level.walk_backward(self, end: Size, query: Query) -> Stretch {
  from self

  var rows = List<Row>(), start = end
  while rows.size < query.page_size and @start < start {
    last = start - 1
    (kind, name) = names.row_of(@items[last].key(), query)
    start = search.run_start(@items, @start, last, item => names.is_in_row(item.key(), kind, name))
    rows.push(Row { kind, name, position: start })
  }

  rows.reverse()
  Stretch { start, end, rows }
}
