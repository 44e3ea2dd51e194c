// Walks the rows that are directly under one prefix.
//
// In a sorted list, the keys that start with the same bytes are next to each other. So the level is
// one run of the items, and each of its rows is a run inside that.

import ../folders { Item, Kind, Marker, Page, Query, Row }
import ./lemmas/runs
import ./lemmas/walks
import ./names
import ./row_buffer { RowBuffer }
import ./rules
import ./view { View }

// The items in start..end are those whose keys start with the query's prefix.
// The query isn't kept here, or a page would borrow it, and callers couldn't edit it for the next.
pub type Level<T: Item> { view: View<T>, start: Size, end: Size } where start <= end <= view.size()

// Whether this is the query's level of a sorted list. Rows are only claimed to be right if it is.
pub spec fn Level.answers(self, query: Query) -> Bool {
  @view.is_sound()
    and rules.is_in_order(@view.items())
    and runs.is_run_of(@view.items(), query.prefix, @start, @end)
    and @view.hides_deleted == query.hide_deleted
}

pub fn Level.new(view: View<T>, prefix: [u8]) -> Level<T> {
  from view
  claim identical(result.view, view)
  claim if rules.is_in_order(view.items()) {
    runs.is_run_of(view.items(), prefix, result.start, result.end)
  }

  start = view.seek(0, view.size(), prefix)
  end = view.run_end(start, view.size(), key => key.starts_with(prefix))
  Level { view, start, end }
}

// The items in start..end, and the rows that they make.
type Stretch { start: Size, end: Size, rows: List<Row> }

pub fn Level.page(self, query: Query) -> Page {
  from self
  spec listing = rules.listing(@view.items(), query)
  claim if @answers(query) { rules.is_page(result, @view.items(), query) }

  Stretch { start, end, rows } = match query.marker {
    :first => @walk_forward(@start, query)
    :last => @walk_backward(@end, query)
    :after(marker) => @walk_forward(@locate(marker, query).1, query)
    :before(marker) => @walk_backward(@locate(marker, query).0, query)
  }

  proof if @answers(query) { walks.stretch_is_page(listing, rows, start, end, query) }

  previous = @view.last_visible(@start, start).map(_ => marker_before(rows))
  next = @view.first_visible(end, @end).map(_ => marker_after(rows))
  Page { rows, previous, next }
}

// A page is empty if its marker is beyond all the rows, and then the way back is from that end.
fn marker_before(rows: [Row]) -> Marker {
  if rows.first() is some(row) { :before(row.name) } else { :last }
}

fn marker_after(rows: [Row]) -> Marker {
  if rows.last() is some(row) { :after(row.name) } else { :first }
}

// Returns where the marker's row starts and ends, or where it would be if it has no items.
fn Level.locate(self, marker: [u8], query: Query) -> (Size, Size) {
  spec listing = rules.listing(@view.items(), query)
  claim @start <= result.0 <= result.1 <= @end
  claim if @answers(query) {
    every at in @start..@end {
      (at < result.0) == (listing.name_at(at) < listing.name_of(marker))
        and (result.1 <= at) == (listing.name_of(marker) < listing.name_at(at))
    }
  }

  // The rows' names are in order too, so a search among the keys finds the marker's row.
  proof if @answers(query) { walks.names_in_order(listing) }
  proof walks.compare_with_name(listing, marker)
  (kind, name) = names.row_of(marker, query)
  start = @view.seek(@start, @end, name)
  end = @row_end(start, kind, name)

  // This is the row's far edge, which an importer's release needs if its item is a variant.
  prove if @answers(query) and start < end { listing.name_at(end - 1) == name }
  prove if @answers(query) and end < @end { name < listing.name_at(end) }
  (start, end)
}

// Both walks begin each row at a visible item, so a folder that has none never becomes a row. They
// move up to that item before they try its row, so that if the page stops there, the search for a
// `next` or a `previous` doesn't read the same hidden items again.
fn Level.walk_forward(self, start: Size, query: Query) -> Stretch {
  from self
  require @start <= start <= @end
  spec listing = rules.listing(@view.items(), query)
  spec starts_at_gap = @answers(query) and walks.is_gap(listing, start)
  claim result.start == start
    and start <= result.end <= @end
    and result.rows.size <= query.page_size
  claim if starts_at_gap { walks.is_stretch(listing, result.rows, start, result.end) }
  claim rules.is_within(result.rows, query.byte_limit)
  claim if starts_at_gap and result.rows.size < query.page_size {
    walks.shows_nothing(listing, result.end, @view.items().size)
      or walks.is_cut(listing, result.rows, result.end, query.byte_limit)
  }

  var buffer = RowBuffer.new(query.byte_limit), end = start
  while buffer.rows.size < query.page_size {
    invariant start <= end <= @end and buffer.rows.size <= query.page_size

    // The buffer's room is what its rows leave of the byte limit.
    invariant buffer.keeps_to(query.byte_limit)

    // Its rows are those of the items that have been passed.
    invariant if starts_at_gap { walks.is_stretch(listing, buffer.rows, start, end) }

    first = @view.first_visible(end, @end) else break
    end = first
    (row, span) = @row_that_fits(first, :forward, buffer, query) else break
    buffer.push(row)
    end = span.end
  }

  Stretch { start, end, rows: buffer.into_rows() }
}

fn Level.walk_backward(self, end: Size, query: Query) -> Stretch {
  from self
  require @start <= end <= @end
  spec listing = rules.listing(@view.items(), query)
  spec starts_at_gap = @answers(query) and walks.is_gap(listing, end)
  claim result.end == end and @start <= result.start <= end and result.rows.size <= query.page_size
  claim if starts_at_gap { walks.is_stretch(listing, result.rows, result.start, end) }
  claim rules.is_within(result.rows, query.byte_limit)
  claim if starts_at_gap and result.rows.size < query.page_size {
    walks.shows_nothing(listing, 0, result.start)
      or walks.is_cut(listing, result.rows, result.start - 1, query.byte_limit)
  }

  var buffer = RowBuffer.new(query.byte_limit), start = end
  while buffer.rows.size < query.page_size {
    invariant @start <= start <= end and buffer.rows.size <= query.page_size

    // As going forward, but the buffer has its rows last first.
    invariant buffer.keeps_to(query.byte_limit)
    invariant if starts_at_gap {
      walks.is_gap(listing, start)
        and walks.covers(listing, buffer.rows, start, end)
        and walks.descend(buffer.rows)
    }

    last = @view.last_visible(@start, start) else break
    start = last + 1
    (row, span) = @row_that_fits(last, :backward, buffer, query) else break
    buffer.push(row)
    start = span.start
  }

  var rows = buffer.into_rows()
  rows.reverse()
  Stretch { start, end, rows }
}

type Direction = forward | backward

// The items in start..end that a walk passes for one row. The one at `first` is the first visible.
type Span { start: Size, first: Size, end: Size }

// Whether the item at `at` is the first visible one of its row that a walk this way would meet.
spec fn Level.meets_row(self, at: Int, direction: Direction, query: Query) -> Bool {
  listing = rules.listing(@view.items(), query)
  @answers(query)
    and listing.shows(at)
    and walks.is_gap(listing, if direction is :forward { at } else { at + 1 })
}

// Returns the row that a walk has met at `at`, or none if its name doesn't fit.
//
// It does as little as it can for a row that doesn't fit, since a plain list may have to read its
// items. Joining only lengthens a name, so it tries the name unjoined first, and it counts last.
inline fn Level.row_that_fits(
  self,
  at: Size,
  direction: Direction,
  buffer: RowBuffer,
  query: Query,
) -> (Row, Span)? {
  from self
  require @start <= at < @end
  spec listing = rules.listing(@view.items(), query)
  claim if result is some((row, span)) {
    buffer.fits(row.name) and @start <= span.start <= at < span.end <= @end
  }

  claim if @meets_row(at, direction, query) and buffer.keeps_to(query.byte_limit) {
    match result {
      some((row, span)) => walks.is_step(listing, row, span.start, span.end)
        and if direction is :forward { span.start == at } else { span.end == at + 1 }
      none => walks.is_cut(listing, buffer.rows, at, query.byte_limit)
    }
  }

  (kind, name) = names.row_of(@view.key_at(at), query)
  if not buffer.fits(name) { return none }

  span = match direction {
    :forward => @leap_forward(at, kind, name, query)
    :backward => @leap_backward(at, kind, name, query)
  }

  listed = @listed_name(kind, name, span.first, span.end, query)
  if not buffer.fits(listed) { return none }

  (@row(kind, listed, span.first, span.end, query), span)
}

// Whether the keys that this kind and name cover are those of the row of the item at `at`.
spec fn Level.is_row_of(self, at: Int, kind: Kind, name: [u8], query: Query) -> Bool {
  listing = rules.listing(@view.items(), query)
  name == listing.name_at(at) and every key: [u8] {
    names.is_in_row(key, kind, name) == (listing.name_of(key) == name)
  }
}

// Returns the span of a row, from its first visible item.
inline fn Level.leap_forward(self, first: Size, kind: Kind, name: [u8], query: Query) -> Span {
  require @start <= first < @end
  spec listing = rules.listing(@view.items(), query)
  spec is_met = @meets_row(first, :forward, query) and @is_row_of(first, kind, name, query)
  claim result.start == first and result.first == first and first < result.end <= @end
  claim if is_met {
    runs.is_span_of_row(listing, first, result.end) and walks.is_gap(listing, result.end)
  }

  proof if is_met { walks.names_in_order(listing) }
  Span { start: first, first, end: @row_end(first + 1, kind, name) }
}

// Returns the span of a row, from its last visible item.
inline fn Level.leap_backward(self, last: Size, kind: Kind, name: [u8], query: Query) -> Span {
  require @start <= last < @end
  spec listing = rules.listing(@view.items(), query)
  spec is_met = @meets_row(last, :backward, query) and @is_row_of(last, kind, name, query)
  claim @start <= result.start <= result.first <= last and result.end == last + 1
  claim if is_met {
    runs.is_span_of_row(listing, result.first, result.end)
      and walks.is_gap(listing, result.start)
      and walks.shows_nothing(listing, result.start, result.first)
  }

  start = @row_start(last, kind, name)
  first = @view.first_visible(start, last) else last
  proof if is_met { walks.names_in_order(listing) }

  // These are the row's edges. Without them the proof is slow, and importers may repeat it.
  prove if is_met { listing.name_at(start) == name }
  prove if is_met and @start < start { listing.name_at(start - 1) < name }
  Span { start, first, end: last + 1 }
}

// Whether the visible items in first..end are those of one row, of this kind.
spec fn Level.has_row(self, kind: Kind, first: Int, end: Int, query: Query) -> Bool {
  listing = rules.listing(@view.items(), query)
  @answers(query)
    and runs.is_span_of_row(listing, first, end)
    and (kind is :folder)
      == rules.is_rolled_up(listing.key_at(first), query.prefix, query.separator)
}

// Returns the name of the row whose visible items are in first..end, with any chain joined to it.
inline fn Level.listed_name(
  self,
  kind: Kind,
  name: [u8],
  first: Size,
  end: Size,
  query: Query,
) -> [u8] {
  from self, name
  require first < end <= @end
  spec listing = rules.listing(@view.items(), query)
  spec is_unjoined_row = @has_row(kind, first, end, query) and name == listing.name_at(first)
  claim if is_unjoined_row { listing.is_listed_name(result, first) }

  if kind is :entry or not query.join_chains { return name }
  proof if is_unjoined_row { runs.folder_span(listing, first, end) }
  last = @view.last_visible(first + 1, end) else first
  names.deepest_folder(name, @view.key_at(first), @view.key_at(last), query.separator)
}

// Makes the row whose visible items are in first..end. The one at `first` is visible.
fn Level.row(self, kind: Kind, name: [u8], first: Size, end: Size, query: Query) -> Row {
  from name
  require first < end <= @end
  spec listing = rules.listing(@view.items(), query)
  spec is_listed_row = @has_row(kind, first, end, query) and listing.is_listed_name(name, first)
  claim result.position == first and result.name == name
  claim if is_listed_row { listing.is_row(result) }

  if kind is :entry { return Row { kind, name, position: first } }
  proof if is_listed_row { runs.folder_count(listing, first, end) }
  descendants = if query.count_descendants { @view.count_visible(first, end) } else { none }

  Row { kind, name, position: first, descendants }
}

// Leaps forward over what's left of a row.
fn Level.row_end(self, at: Size, kind: Kind, name: [u8]) -> Size {
  require at <= @end
  claim at <= result <= @end

  @view.run_end(at, @end, key => names.is_in_row(key, kind, name))
}

// Leaps backward over what's left of a row.
fn Level.row_start(self, at: Size, kind: Kind, name: [u8]) -> Size {
  require @start <= at <= @end
  claim @start <= result <= at

  @view.run_start(@start, at, key => names.is_in_row(key, kind, name))
}
