// Says what a right answer is, for the claims. None of this is compiled, and it calls none of the
// code that it judges.

import ../folders { Item, Query, Row }

pub spec fn is_in_order<T: Item>(items: [T]) -> Bool {
  every j in 0..items.size {
    every i in 0..j { items[i].key() <= items[j].key() }
  }
}

// Whether a key is inside a folder under the prefix, rather than directly under it.
pub spec fn is_rolled_up(key: [u8], prefix: [u8], separator: u8) -> Bool {
  key.starts_with(prefix) and any at in prefix.size..key.size { key[at] == separator }
}

// A key's row is named by the key, up to and including the first separator after the prefix.
pub spec fn row_name(key: [u8], prefix: [u8], separator: u8) -> [u8] {
  opaque

  if not key.starts_with(prefix) { return key }
  at = key[prefix.size..].find(separator) else return key
  key[..prefix.size + at + 1]
}

// What's being listed, which is the same for every page.
pub data Listing<T: Item> {
  items: [T],
  prefix: [u8],
  separator: u8,
  hide_deleted: Bool,
  count_descendants: Bool,
  join_chains: Bool,
}

pub spec fn listing<T: Item>(items: [T], query: Query) -> Listing<T> {
  Listing {
    items,
    prefix: query.prefix,
    separator: query.separator,
    hide_deleted: query.hide_deleted,
    count_descendants: query.count_descendants,
    join_chains: query.join_chains,
  }
}

pub spec fn Listing.key_at(self, at: Int) -> [u8] {
  if 0 <= at < @items.size { @items[at].key() } else { [] }
}

pub spec fn Listing.name_of(self, key: [u8]) -> [u8] { row_name(key, @prefix, @separator) }
pub spec fn Listing.name_at(self, at: Int) -> [u8] { @name_of(@key_at(at)) }

// Whether an item is visible and under the prefix, so that some row has to stand for it.
pub spec fn Listing.shows(self, at: Int) -> Bool {
  0 <= at < @items.size
    and not (@hide_deleted and @items[at].is_deleted())
    and @key_at(at).starts_with(@prefix)
}

// A row stands for a visible item, and for the later ones that have the same row name.
pub spec fn Listing.is_row(self, row: Row) -> Bool {
  opaque

  name = @name_at(row.position)
  is_folder = is_rolled_up(@key_at(row.position), @prefix, @separator)
  @shows(row.position)
    and (every at in 0..row.position { not (@shows(at) and @name_at(at) == name) })
    and (row.kind is :folder) == is_folder
    and (if is_folder and @join_chains {
      @is_end_of_chain(row.name, name)
    } else {
      row.name == name
    })
    and (row.descendants is not none) == (is_folder and @count_descendants)
    and if row.descendants is some(count) { count == @count_under(name) }
}

pub spec fn Listing.count_under(self, folder: [u8]) -> Int {
  @items.count(item => item.key().starts_with(folder) and not (@hide_deleted and item.is_deleted()))
}

// The chain from a folder ends at the deepest one that still holds all of its visible items.
pub spec fn Listing.is_end_of_chain(self, joined: [u8], folder: [u8]) -> Bool {
  joined.starts_with(folder) and @holds_all_of(joined, folder) and every other: [u8] {
    if @holds_all_of(other, folder) { other.size <= joined.size }
  }
}

pub spec fn Listing.holds_all_of(self, inner: [u8], folder: [u8]) -> Bool {
  inner.last() == @separator and every at in 0..@items.size {
    if @shows(at) and @key_at(at).starts_with(folder) { @key_at(at).starts_with(inner) }
  }
}
