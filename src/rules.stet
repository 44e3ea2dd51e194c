// Says what a right answer is, for the claims. None of this is compiled, and it calls none of the
// code that it judges.

import ../folders { Item, Marker, Page, Query, Row, no_byte_limit }
import ./opaque_item { is_deleted, key_of }

pub spec fn is_in_order<T: Item>(items: [T]) -> Bool {
  every j in 0..items.size {
    every i in 0..j { key_of(items[i]) <= key_of(items[j]) }
  }
}

pub spec fn is_first_out_of_order<T: Item>(items: [T], at: Int) -> Bool {
  0 < at < items.size and is_in_order(items[..at]) and key_of(items[at]) < key_of(items[at - 1])
}

// Whether a key is inside a folder under the prefix, rather than directly under it.
pub spec fn is_rolled_up(key: [u8], prefix: [u8], separator: u8) -> Bool {
  key.starts_with(prefix) and any at in prefix.size..key.size { key[at] == separator }
}

// A key's row is named by the key, up to and including the first separator after the prefix.
pub spec fn row_name(key: [u8], prefix: [u8], separator: u8) -> [u8] {
  opaque

  if not key.starts_with(prefix) { return key }
  at = key[prefix.size..].find(separator) else return key
  key[..prefix.size + at + 1]
}

// What's being listed, which is the same for every page.
pub data Listing<T: Item> {
  items: [T],
  prefix: [u8],
  separator: u8,
  hide_deleted: Bool,
  count_descendants: Bool,
  join_chains: Bool,
}

pub spec fn listing<T: Item>(items: [T], query: Query) -> Listing<T> {
  Listing {
    items,
    prefix: query.prefix,
    separator: query.separator,
    hide_deleted: query.hide_deleted,
    count_descendants: query.count_descendants,
    join_chains: query.join_chains,
  }
}

pub spec fn Listing.key_at(self, at: Int) -> [u8] {
  if 0 <= at < @items.size { key_of(@items[at]) } else { [] }
}

pub spec fn Listing.name_of(self, key: [u8]) -> [u8] { row_name(key, @prefix, @separator) }
pub spec fn Listing.name_at(self, at: Int) -> [u8] { @name_of(@key_at(at)) }

// Whether an item is visible and under the prefix, so that some row has to stand for it.
pub spec fn Listing.shows(self, at: Int) -> Bool {
  0 <= at < @items.size
    and not (@hide_deleted and is_deleted(@items[at]))
    and @key_at(at).starts_with(@prefix)
}

// A row stands for a visible item, and for the later ones that have the same row name.
pub spec fn Listing.is_row(self, row: Row) -> Bool {
  opaque

  name = @name_at(row.position)
  is_folder = is_rolled_up(@key_at(row.position), @prefix, @separator)
  @shows(row.position)
    and (every at in 0..row.position { not (@shows(at) and @name_at(at) == name) })
    and (row.kind is :folder) == is_folder
    and @is_listed_name(row.name, row.position)
    and (row.descendants is not none) == (is_folder and @count_descendants)
    and if row.descendants is some(count) { count == @count_under(name) }
}

// Whether an item's row is listed under this name, which includes any joined chain.
pub spec fn Listing.is_listed_name(self, name: [u8], at: Int) -> Bool {
  if @join_chains and is_rolled_up(@key_at(at), @prefix, @separator) {
    @is_end_of_chain(name, @name_at(at))
  } else {
    name == @name_at(at)
  }
}

pub spec fn Listing.count_under(self, folder: [u8]) -> Int {
  @items.count(
    item => key_of(item).starts_with(folder) and not (@hide_deleted and is_deleted(item))
  )
}

// The chain from a folder ends at the deepest one that still holds all of its visible items.
pub spec fn Listing.is_end_of_chain(self, joined: [u8], folder: [u8]) -> Bool {
  joined.starts_with(folder) and @holds_all_of(joined, folder) and every other: [u8] {
    if @holds_all_of(other, folder) { other.size <= joined.size }
  }
}

pub spec fn Listing.holds_all_of(self, inner: [u8], folder: [u8]) -> Bool {
  inner.last() == @separator and every at in 0..@items.size {
    if @shows(at) and @key_at(at).starts_with(folder) { @key_at(at).starts_with(inner) }
  }
}

// Right rows, in order of name, so that none is repeated.
pub spec fn Listing.are_rows(self, rows: [Row]) -> Bool {
  (every row in rows { @is_row(row) }) and every j in 0..rows.size {
    every i in 0..j { @name_at(rows[i].position) < @name_at(rows[j].position) }
  }
}

pub spec fn Listing.has_row_for(self, rows: [Row], at: Int) -> Bool {
  any row in rows { @name_at(row.position) == @name_at(at) }
}

pub spec fn is_forward(marker: Marker) -> Bool { marker is :first | :after(_) }

// Whether an item's row is on the side of the marker that was asked for.
pub spec fn Listing.is_beyond(self, marker: Marker, at: Int) -> Bool {
  match marker {
    :first | :last => true
    :after(key) => @name_of(key) < @name_at(at)
    :before(key) => @name_at(at) < @name_of(key)
  }
}

// Whether an item's row sorts before a page's rows. An empty page is at the end that it was
// heading for.
pub spec fn Listing.precedes(self, rows: [Row], marker: Marker, at: Int) -> Bool {
  if rows.first() is some(row) { @name_at(at) < @name_at(row.position) } else { is_forward(marker) }
}

pub spec fn Listing.follows(self, rows: [Row], marker: Marker, at: Int) -> Bool {
  if rows.last() is some(row) {
    @name_at(row.position) < @name_at(at)
  } else {
    not is_forward(marker)
  }
}

pub spec fn Listing.leaves_out(self, rows: [Row], marker: Marker, at: Int) -> Bool {
  @shows(at) and @is_beyond(marker, at) and not @has_row_for(rows, at)
}

// A page has the rows nearest to the marker, and has at least one if there are any.
pub spec fn Listing.are_nearest(self, rows: [Row], marker: Marker) -> Bool {
  (every row in rows { @is_beyond(marker, row.position) }) and every at in 0..@items.size {
    if @leaves_out(rows, marker, at) {
      rows.size > 0
        and if is_forward(marker) {
          @follows(rows, marker, at)
        } else {
          @precedes(rows, marker, at)
        }
    }
  }
}

pub spec fn name_bytes(rows: [Row]) -> Int { rows.sum(row => row.name.size) }

// Only a row that's alone may be over the limit.
pub spec fn is_within(rows: [Row], byte_limit: Int) -> Bool {
  byte_limit == no_byte_limit or rows.size <= 1 or name_bytes(rows) <= byte_limit
}

// Whether an item's row has a name of more than so many bytes, before or after any joining.
pub spec fn Listing.is_longer_than(self, at: Int, bytes: Int) -> Bool {
  opaque

  @name_at(at).size > bytes or any name: [u8] { @is_listed_name(name, at) and name.size > bytes }
}

// Whether an item's row would take these rows over the limit.
pub spec fn Listing.overflows(self, rows: [Row], at: Int, byte_limit: Int) -> Bool {
  byte_limit != no_byte_limit and @is_longer_than(at, byte_limit - name_bytes(rows))
}

// Whether an item's row is the one that a longer page would take next.
pub spec fn Listing.comes_next(self, rows: [Row], marker: Marker, at: Int) -> Bool {
  @leaves_out(rows, marker, at) and every other in 0..@items.size {
    if @leaves_out(rows, marker, other) {
      if is_forward(marker) {
        @name_at(at) <= @name_at(other)
      } else {
        @name_at(other) <= @name_at(at)
      }
    }
  }
}

// A page keeps to both of its limits, and leaves a row out only if it's full by one of them.
pub spec fn Listing.has_right_size(self, rows: [Row], query: Query) -> Bool {
  opaque

  rows.size <= query.page_size
    and is_within(rows, query.byte_limit)
    and (rows.size == query.page_size
      or (every at in 0..@items.size { not @leaves_out(rows, query.marker, at) })
      or any at in 0..@items.size {
        @comes_next(rows, query.marker, at) and @overflows(rows, at, query.byte_limit)
      })
}

// A page offers a way on to each side that has something to show, starting from its own edge.
pub spec fn Listing.has_right_links(self, page: Page, marker: Marker) -> Bool {
  rows = page.rows
  (page.previous is not none)
      == (any at in 0..@items.size { @shows(at) and @precedes(rows, marker, at) })
    and (page.next is not none)
      == (any at in 0..@items.size { @shows(at) and @follows(rows, marker, at) })
    and (if page.previous is some(link) {
      if rows.first() is some(row) {
        link is :before(key) and key == row.name
      } else {
        link is :last
      }
    })
    and if page.next is some(link) {
      if rows.last() is some(row) {
        link is :after(key) and key == row.name
      } else {
        link is :first
      }
    }
}

pub spec fn is_page<T: Item>(page: Page, items: [T], query: Query) -> Bool {
  whole = listing(items, query)
  whole.are_rows(page.rows)
    and whole.are_nearest(page.rows, query.marker)
    and whole.has_right_size(page.rows, query)
    and whole.has_right_links(page, query.marker)
}
