// Walks the rows that are directly under one prefix.
//
// In a sorted list, the keys that start with the same bytes are next to each other. So the level is
// one run of the items, and each of its rows is a run inside that.

import ../folders { ByteLimit, Item, Kind, Marker, Page, Query, Row, no_byte_limit }
import ./lemmas/runs
import ./lemmas/walks
import ./names
import ./rules
import ./view { View }

// The items in start..end are those whose keys start with the query's prefix.
// The query isn't kept here, or a page would borrow it, and callers couldn't edit it for the next.
pub type Level<T: Item> { view: View<T>, start: Size, end: Size } where start <= end <= view.size()

// Whether this is the query's level of a sorted list. Rows are only claimed to be right if it is.
pub spec fn Level.answers(self, query: Query) -> Bool {
  @view.is_sound()
    and rules.is_in_order(@view.items())
    and runs.is_run_of(@view.items(), query.prefix, @start, @end)
    and @view.hides_deleted == query.hide_deleted
}

pub fn Level.new(view: View<T>, prefix: [u8]) -> Level<T> {
  from view
  claim identical(result.view, view)
  claim if rules.is_in_order(view.items()) {
    runs.is_run_of(view.items(), prefix, result.start, result.end)
  }

  start = view.seek(0, view.size(), prefix)
  end = view.run_end(start, view.size(), key => key.starts_with(prefix))
  Level { view, start, end }
}

// The items in start..end, and the rows that they make.
type Stretch { start: Size, end: Size, rows: List<Row> }

pub fn Level.page(self, query: Query) -> Page {
  from self
  spec listing = rules.listing(@view.items(), query)
  claim if @answers(query) { rules.is_page(result, @view.items(), query) }

  Stretch { start, end, rows } = match query.marker {
    :first => @walk_forward(@start, query)
    :last => @walk_backward(@end, query)
    :after(marker) => @walk_forward(@locate(marker, query).1, query)
    :before(marker) => @walk_backward(@locate(marker, query).0, query)
  }

  proof if @answers(query) { walks.stretch_is_page(listing, rows, start, end, query) }

  previous = @view.last_visible(@start, start).map(_ => marker_before(rows))
  next = @view.first_visible(end, @end).map(_ => marker_after(rows))
  Page { rows, previous, next }
}

// A page is empty if its marker is beyond all the rows, and then the way back is from that end.
fn marker_before(rows: [Row]) -> Marker {
  if rows.first() is some(row) { :before(row.name) } else { :last }
}

fn marker_after(rows: [Row]) -> Marker {
  if rows.last() is some(row) { :after(row.name) } else { :first }
}

// Returns where the marker's row starts and ends, or where it would be if it has no items.
fn Level.locate(self, marker: [u8], query: Query) -> (Size, Size) {
  spec listing = rules.listing(@view.items(), query)
  claim @start <= result.0 <= result.1 <= @end
  claim if @answers(query) {
    every at in @start..@end {
      (at < result.0) == (listing.name_at(at) < listing.name_of(marker))
        and (result.1 <= at) == (listing.name_of(marker) < listing.name_at(at))
    }
  }

  // The rows' names are in order too, so a search among the keys finds the marker's row.
  proof if @answers(query) { walks.names_in_order(listing) }
  proof walks.compare_with_name(listing, marker)
  (kind, name) = names.row_of(marker, query)
  start = @view.seek(@start, @end, name)
  (start, @row_end(start, kind, name))
}

// Returns how long a page's next name may be, once it has taken this one. A page starts with room
// for any name, or paging would never get past one that's longer than the limit.
fn room_after(name: [u8], room: Int, limit: ByteLimit) -> Int {
  require name.size <= room

  if limit == no_byte_limit { room } else { min(room, limit) - name.size }
}

// Both walks begin each row at a visible item, so a folder that has none never becomes a row.
//
// They do as little as they can for a row that doesn't fit, since a plain list may have to read its
// items. Joining only lengthens a name, so they try it unjoined first, and they count last.
fn Level.walk_forward(self, start: Size, query: Query) -> Stretch {
  from self
  require @start <= start <= @end
  spec listing = rules.listing(@view.items(), query)
  spec is_sound = @answers(query) and walks.is_gap(listing, start)
  claim result.start == start
    and start <= result.end <= @end
    and result.rows.size <= query.page_size
  claim if is_sound { walks.is_stretch(listing, result.rows, start, result.end) }
  claim rules.is_within(result.rows, query.byte_limit)
  claim if is_sound and result.rows.size < query.page_size {
    walks.shows_nothing(listing, result.end, @view.items().size)
      or walks.is_cut(listing, result.rows, result.end, query.byte_limit)
  }

  var rows = List<Row>(), end = start, room: Int = no_byte_limit
  while rows.size < query.page_size {
    invariant start <= end <= @end and rows.size <= query.page_size
    invariant walks.leave_room(rows, room, query.byte_limit)
    invariant if is_sound { walks.is_stretch(listing, rows, start, end) }

    first = @view.first_visible(end, @end) else break
    end = first  // If the page stops here, the hidden items before this aren't read again.
    (kind, name) = names.row_of(@view.key_at(first), query)
    if name.size > room { break }

    row_end = @row_end(first + 1, kind, name)
    proof if is_sound { walks.names_in_order(listing) }
    prove if is_sound {
      runs.is_span_of_row(listing, first, row_end) and walks.is_gap(listing, row_end)
    }

    listed = @listed_name(kind, name, first, row_end, query)
    if listed.size > room { break }

    rows.push(@row(kind, listed, first, row_end, query))
    room = room_after(listed, room, query.byte_limit)
    end = row_end
  }

  Stretch { start, end, rows }
}

fn Level.walk_backward(self, end: Size, query: Query) -> Stretch {
  from self
  require @start <= end <= @end
  spec listing = rules.listing(@view.items(), query)
  spec is_sound = @answers(query) and walks.is_gap(listing, end)
  claim result.end == end and @start <= result.start <= end and result.rows.size <= query.page_size
  claim if is_sound { walks.is_stretch(listing, result.rows, result.start, end) }
  claim rules.is_within(result.rows, query.byte_limit)
  claim if is_sound and result.rows.size < query.page_size {
    walks.shows_nothing(listing, 0, result.start)
      or walks.is_cut(listing, result.rows, result.start - 1, query.byte_limit)
  }

  var rows = List<Row>(), start = end, room: Int = no_byte_limit
  while rows.size < query.page_size {
    invariant @start <= start <= end and rows.size <= query.page_size
    invariant walks.leave_room(rows, room, query.byte_limit)
    invariant if is_sound {
      walks.is_gap(listing, start)
        and walks.covers(listing, rows, start, end)
        and walks.descend(rows)
    }

    last = @view.last_visible(@start, start) else break
    start = last + 1
    (kind, name) = names.row_of(@view.key_at(last), query)
    if name.size > room { break }

    row_start = @row_start(last, kind, name)
    first = @view.first_visible(row_start, last) else last
    proof if is_sound { walks.names_in_order(listing) }

    // These are the row's edges. Without them the next step is slow, and importers may repeat it.
    prove if is_sound { listing.name_at(last) == name }
    prove if is_sound { listing.name_at(row_start) == name }
    prove if is_sound { listing.name_at(first) == name }
    prove if is_sound and @start < row_start { listing.name_at(row_start - 1) < name }

    prove if is_sound {
      runs.is_span_of_row(listing, first, last + 1) and walks.is_gap(listing, row_start)
    }

    listed = @listed_name(kind, name, first, last + 1, query)
    if listed.size > room { break }

    rows.push(@row(kind, listed, first, last + 1, query))
    room = room_after(listed, room, query.byte_limit)
    start = row_start
  }

  rows.reverse()
  Stretch { start, end, rows }
}

// Whether the visible items in first..end are those of one row, of this kind.
spec fn Level.has_row(self, kind: Kind, first: Int, end: Int, query: Query) -> Bool {
  listing = rules.listing(@view.items(), query)
  @answers(query)
    and runs.is_span_of_row(listing, first, end)
    and (kind is :folder)
      == rules.is_rolled_up(listing.key_at(first), query.prefix, query.separator)
}

// Returns the name of the row whose visible items are in first..end, with any chain joined to it.
inline fn Level.listed_name(
  self,
  kind: Kind,
  name: [u8],
  first: Size,
  end: Size,
  query: Query,
) -> [u8] {
  from self, name
  require first < end <= @end
  spec listing = rules.listing(@view.items(), query)
  spec is_sound = @has_row(kind, first, end, query) and name == listing.name_at(first)
  claim if is_sound { listing.is_listed_name(result, first) }

  if kind is :entry or not query.join_chains { return name }
  proof if is_sound { runs.folder_span(listing, first, end) }
  last = @view.last_visible(first + 1, end) else first
  names.deepest_folder(name, @view.key_at(first), @view.key_at(last), query.separator)
}

// Makes the row whose visible items are in first..end. The one at `first` is visible.
fn Level.row(self, kind: Kind, name: [u8], first: Size, end: Size, query: Query) -> Row {
  from name
  require first < end <= @end
  spec listing = rules.listing(@view.items(), query)
  spec is_sound = @has_row(kind, first, end, query) and listing.is_listed_name(name, first)
  claim result.position == first and result.name == name
  claim if is_sound { listing.is_row(result) }

  if kind is :entry { return Row { kind, name, position: first } }
  proof if is_sound { runs.folder_count(listing, first, end) }
  descendants = if query.count_descendants { @view.count_visible(first, end) } else { none }

  Row { kind, name, position: first, descendants }
}

// Leaps forward over what's left of a row.
fn Level.row_end(self, at: Size, kind: Kind, name: [u8]) -> Size {
  require at <= @end
  claim at <= result <= @end

  @view.run_end(at, @end, key => names.is_in_row(key, kind, name))
}

// Leaps backward over what's left of a row.
fn Level.row_start(self, at: Size, kind: Kind, name: [u8]) -> Size {
  require @start <= at <= @end
  claim @start <= result <= at

  @view.run_start(@start, at, key => names.is_in_row(key, kind, name))
}
