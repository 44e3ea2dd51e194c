// Lists a flat sorted list of keys as if it were folders, one level and one page at a time.
//
// A key is any bytes, and a Text can be passed wherever bytes are asked for. The end of each folder
// is found by search, so a page takes about as long for a million keys as for a thousand.

pub module

// An importer's release proves this again. If a guard needs more than types, contracts and short
// claims, it proves the long ones too, for the importer's item. So each bound that a guard needs is
// stated by itself, even where a longer claim implies it.
must not panic

import ./src/level { Level }
import ./src/opaque_item { read_key }
import ./src/rules
import ./src/view { Tally, View }

// What the package needs to know about one of the caller's items.
pub trait Item {
  key(self) -> [u8] uses nothing

  // An item is live unless its type's line defines this. A field of the same name isn't enough.
  is_deleted(self) -> Bool uses nothing { false }
}

pub Text is Item {
  fn key(self) -> [u8] { @bytes }
}

pub Str is Item {
  fn key(self) -> [u8] { @bytes }
}

pub type PageSize = Int where it >= 1
pub type ByteLimit = Int where it >= 1

// This isn't none, or a bad number could get in as `ByteLimit.of(n)` and quietly lift the limit.
pub const no_byte_limit: ByteLimit = Int.max_value()

// Says which page to list. The bytes are a row's name, or any key, and stand for the whole row that
// they fall in. That row is left out, and doesn't have to exist, so a marker still works after the
// list has changed.
pub type Marker = first | last | after(List<u8>) | before(List<u8>)

pub data Query {
  // Only keys that start with this are listed. To list a folder, pass its name, separator included.
  prefix: [u8] = [],
  separator: u8 = '/',
  // The most rows on a page. A folder is one row, however much it holds.
  page_size: PageSize,
  marker: Marker = :first,
  // If this is true, the listing is as if the deleted items weren't in the list.
  hide_deleted: Bool = true,
  count_descendants: Bool = false,
  // If this is true, a folder whose only row would be another folder is listed as that one, so "a/"
  // may become "a/b/c/".
  join_chains: Bool = false,
  // The most bytes that a page's names may add up to. A name that's longer than this by itself gets
  // a page of its own, since paging couldn't get past it otherwise.
  byte_limit: ByteLimit = no_byte_limit,
}

pub type Kind = entry | folder

pub data Row {
  kind: Kind,
  // An entry's whole key, or the start that a folder's keys share, which ends with the separator.
  name: [u8],
  // Where the entry is in the list of items. For a folder, it's the first visible item beneath it.
  position: Size,
  // The number of visible items beneath a folder, at any depth. It's none for an entry, and if the
  // query didn't ask for it.
  descendants: Size? = none,
}

pub data Page {
  // These are in order of name, whichever way the caller is paging.
  rows: List<Row>,
  // The markers of the pages on either side. Each is none if there are no more rows that way.
  previous: Marker?,
  next: Marker?,
}

// Returns a page of the entries and folders that are directly under the query's prefix. The items
// have to be sorted by the bytes of their keys. Testing that would mean reading them all, so it's
// left to `check_order`. If they aren't, rows may be missed or repeated, and paging may never end.
//
// To hide deleted items, this reads past each one that it meets, and to count what's left it reads
// the whole folder. An Index or a Store does neither.
pub fn list<T: Item>(items: [T], query: Query) -> Page {
  from items
  claim terminates
  claim if rules.is_in_order(items) { rules.is_page(result, items, query) }

  Level.new(View.new(:plain(items), query.hide_deleted), query.prefix).page(query)
}

// The item at this position has a key that sorts before the previous item's.
pub data OutOfOrder { position: Size }

OutOfOrder is Shown {
  fn text(self) -> Text {
    "the key of item {@position} sorts before the one that it follows"
  }
}

// Fails at the first key that's out of order. Sorting part by part isn't the same as sorting by
// bytes, which puts "a.txt" before "a/b".
pub fn check_order<T: Item>(items: [T]) fails OutOfOrder {
  claim succeeds == rules.is_in_order(items)
  claim if fails OutOfOrder { position } { rules.is_first_out_of_order(items, position) }

  for position in 1..items.size {
    if read_key(items[position]) < read_key(items[position - 1]) { fail OutOfOrder { position } }
  }
}

// A list that's known to be in order, with a running count of the items that aren't deleted. It
// suits a list that's browsed more often than it changes. It owns the items, so that the counts
// can't go stale.
pub type Index<T: Item + Owned> { pub readonly items: List<T>, live_before: Tally }
  where live_before.size == items.size + 1
  claim rules.is_in_order(@items) and view.is_tally(@live_before, @items)

// Reads every item once.
pub fn Index.new(take items: List<T>) -> Index<T> fails OutOfOrder {
  claim succeeds == rules.is_in_order(old items)
  claim if fails OutOfOrder { position } { rules.is_first_out_of_order(old items, position) }
  claim if succeeds { identical(result.items, old items) }

  check_order(items)
  live_before = view.tally(items)
  Index { items, live_before }
}

// Returns the same page as `list`, and leaps even where it hides or counts deleted items.
pub fn Index.list(self, query: Query) -> Page {
  from self
  claim terminates
  claim rules.is_page(result, @items, query)

  Level.new(View.new(:tallied(@items, @live_before), query.hide_deleted), query.prefix).page(query)
}

// Gives the items back, so that they can be changed. If that happens often, use a Store.
pub fn Index.into_items(take self) -> List<T> {
  claim identical(result, old @items)

  take @items
}
