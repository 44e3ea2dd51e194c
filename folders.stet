// Lists a flat sorted list of keys as if it were folders, one level and one page at a time.
//
// A key is any bytes, and a Text can be passed wherever bytes are asked for. The end of each folder
// is found by search, so a page takes about as long for a million keys as for a thousand.

pub module

// An importer's release proves this again, from only types, contracts and short claims. So each
// bound that a guard needs is stated by itself, even where a longer claim implies it.
must not panic

import ./src/lemmas/lists
import ./src/level { Level }
import ./src/names
import ./src/rules
import ./src/tree { Tree }
import ./src/view { Tally, View }

// What the package needs to know about one of the caller's items.
pub trait Item {
  key(self) -> [u8] uses nothing
  is_deleted(self) -> Bool uses nothing { false }
}

pub Text is Item {
  fn key(self) -> [u8] { @bytes }
}

pub Str is Item {
  fn key(self) -> [u8] { @bytes }
}

pub type PageSize = Int where it >= 1

// Says which page to list. The bytes are a row's name, or any key, and stand for the whole row that
// they fall in. That row is left out, and doesn't have to exist, so a marker still works after the
// list has changed.
pub type Marker = first | last | after(List<u8>) | before(List<u8>)

pub data Query {
  // Only keys that start with this are listed. To list a folder, pass its name, separator included.
  prefix: [u8] = [],
  separator: u8 = '/',
  // The most rows on a page. A folder is one row, however much it holds.
  page_size: PageSize,
  marker: Marker = :first,
  // If this is true, the listing is as if the deleted items weren't in the list.
  hide_deleted: Bool = true,
  count_descendants: Bool = false,
  // If this is true, a folder whose only row would be another folder is listed as that one, so "a/"
  // may become "a/b/c/".
  join_chains: Bool = false,
}

pub type Kind = entry | folder

pub data Row {
  kind: Kind,
  // An entry's whole key, or the start that a folder's keys share, which ends with the separator.
  name: [u8],
  // Where the entry is in the list of items. For a folder, it's the first visible item beneath it.
  position: Size,
  // The number of visible items beneath a folder, at any depth. It's none for an entry, and if the
  // query didn't ask for it.
  descendants: Size? = none,
}

pub data Page {
  // These are in order of name, whichever way the caller is paging.
  rows: List<Row>,
  // The markers of the pages on either side. Each is none if there are no more rows that way.
  previous: Marker?,
  next: Marker?,
}

// Returns a page of the entries and folders that are directly under the query's prefix. The items
// have to be sorted by the bytes of their keys. Testing that would mean reading them all, so it's
// left to `check_order`. If they aren't, rows may be missed or repeated, and paging may never end.
//
// To hide deleted items, this reads past each one that it meets, and to count what's left it reads
// the whole folder. An Index or a Store does neither.
pub fn list<T: Item>(items: [T], query: Query) -> Page {
  from items
  claim terminates
  claim if rules.is_in_order(items) { rules.is_page(result, items, query) }

  Level.new(View.new(:plain(items), query.hide_deleted), query.prefix).page(query)
}

// The item at this position has a key that sorts before the previous item's.
pub data OutOfOrder { position: Size }

OutOfOrder is Shown {
  fn text(self) -> Text {
    "the key of item {@position} sorts before the one that it follows"
  }
}

// Fails at the first key that's out of order. Sorting part by part isn't the same as sorting by
// bytes, which puts "a.txt" before "a/b".
pub fn check_order<T: Item>(items: [T]) fails OutOfOrder {
  claim succeeds == rules.is_in_order(items)
  claim if fails OutOfOrder { position } { rules.is_first_out_of_order(items, position) }

  for position in 1..items.size {
    if items[position].key() < items[position - 1].key() { fail OutOfOrder { position } }
  }
}

// A list that's known to be in order, with a running count of the items that aren't deleted. It
// suits a list that's browsed more often than it changes. It owns the items, so that the counts
// can't go stale.
pub type Index<T: Item + Owned> { pub readonly items: List<T>, live_before: Tally }
  where live_before.size == items.size + 1
  claim rules.is_in_order(@items) and view.is_tally(@live_before, @items)

// Reads every item once.
pub fn Index.new(take items: List<T>) -> Index<T> fails OutOfOrder {
  claim succeeds == rules.is_in_order(old items)
  claim if fails OutOfOrder { position } { rules.is_first_out_of_order(old items, position) }
  claim if succeeds { identical(result.items, old items) }

  check_order(items)
  live_before = view.tally(items)
  Index { items, live_before }
}

// Returns the same page as `list`, and leaps even where it hides or counts deleted items.
pub fn Index.list(self, query: Query) -> Page {
  from self
  claim terminates
  claim rules.is_page(result, @items, query)

  Level.new(View.new(:tallied(@items, @live_before), query.hide_deleted), query.prefix).page(query)
}

// Gives the items back, so that they can be changed. If that happens often, use a Store.
pub fn Index.into_items(take self) -> List<T> {
  claim identical(result, old @items)

  take @items
}

// Items that are kept in order while they change. It suits a store that takes uploads and deletions
// while it's browsed.
pub type Store<T: Item + Owned> { tree: Tree<T> }
  claim rules.is_in_order(@tree.items())

// The items that a Store holds now, deleted ones included, in order.
pub spec fn Store.contents(self) -> [T] { @tree.items() }

pub fn Store.empty() -> Store<T> {
  claim result.contents().is_empty()

  Store { tree: :empty }
}

// Starts from items that are sorted by the bytes of their keys.
pub fn Store.new(take items: List<T>) -> Store<T> fails OutOfOrder {
  claim succeeds == rules.is_in_order(old items)
  claim if fails OutOfOrder { position } { rules.is_first_out_of_order(old items, position) }
  claim if succeeds { identical(result.contents(), old items) }

  check_order(items)
  Store { tree: Tree.of(items) }
}

// Returns the page that `list` would give for the items held now. It always leaps, as an Index
// does.
pub fn Store.list(self, query: Query) -> Page {
  from self
  claim terminates
  claim rules.is_page(result, @contents(), query)

  Level.new(View.new(:tree(@tree), query.hide_deleted), query.prefix).page(query)
}

// Puts an item in its place by the bytes of its key. It replaces every item with exactly that key,
// deleted or not, and returns those in order. So putting a deleted item hides the key.
pub fn Store.put(edit self, take item: T) -> ignorable List<T> {
  spec before = (old self).contents()
  spec key = (old item).key()
  claim identical(result, before.filter(other => other.key() == key))
  claim identical(
    @contents(),
    before.filter(other => other.key() < key)
      + [old item]
      + before.filter(other => key < other.key()),
  )

  (start, end) = @run_of(:entry, item.key())
  proof {
    lists.filter_keeps_range(before, 0, start, other => other.key() < key)
    lists.filter_keeps_range(before, start, end, other => other.key() == key)
    lists.filter_keeps_range(before, end, before.size, other => key < other.key())
  }

  replaced = @take_out(start, end)
  @tree = replace(edit @tree, :empty).with_item(start, item)
  replaced
}

// Takes out every item with exactly this key, deleted or not, and returns them in order. Removing
// "a" leaves "a/b".
pub fn Store.remove(edit self, key: [u8]) -> ignorable List<T> {
  claim identical(result, (old self).contents().filter(item => item.key() == key))
  claim identical(@contents(), (old self).contents().filter(item => item.key() != key))

  (start, end) = @run_of(:entry, key)
  proof {
    lists.filter_keeps_range(@contents(), start, end, item => item.key() == key)
    lists.filter_drops_range(@contents(), start, end, item => item.key() != key)
  }

  @take_out(start, end)
}

// Takes out every item whose key starts with the prefix, deleted or not, and returns them in order.
// To delete a folder, pass its name, separator included. The empty prefix empties the store.
pub fn Store.remove_prefix(edit self, prefix: [u8]) -> ignorable List<T> {
  claim identical(result, (old self).contents().filter(item => item.key().starts_with(prefix)))
  claim identical(
    @contents(),
    (old self).contents().filter(item => not item.key().starts_with(prefix)),
  )

  (start, end) = @run_of(:folder, prefix)
  proof {
    lists.filter_keeps_range(@contents(), start, end, item => item.key().starts_with(prefix))
    lists.filter_drops_range(@contents(), start, end, item => not item.key().starts_with(prefix))
  }

  @take_out(start, end)
}

// Returns where the items with one key, or with one prefix, start and end. If there are none, it's
// where they would go.
fn Store.run_of(self, kind: Kind, name: [u8]) -> (Size, Size) {
  claim result.0 <= result.1 <= @tree.size()
  claim every at, item in @contents() {
    (item.key() < name) == (at < result.0)
      and names.is_in_row(item.key(), kind, name) == (result.0 <= at < result.1)
  }

  size = @tree.size()
  start = @tree.partition_point(0, size, item => item.key() < name)
  (start, @tree.partition_point(start, size, item => names.is_in_row(item.key(), kind, name)))
}

fn Store.take_out(edit self, start: Size, end: Size) -> List<T> {
  require start <= end <= @tree.size()
  spec before = (old self).contents()
  claim @tree.size() == (old @tree).size() - (end - start)
  claim identical(result, before[start..end])
  claim identical(@contents(), before[..start] + before[end..])

  var removed = List<T>()
  @tree = replace(edit @tree, :empty).without(start, end, edit removed)
  removed
}

// Returns the first live item with exactly this key, or else the first deleted one, or else none.
pub fn Store.get(self, key: [u8]) -> read T? {
  from self
  spec live = @contents().first_where(item => item.key() == key and not item.is_deleted())
  claim identical(result, live else @contents().first_where(item => item.key() == key))

  (start, end) = @run_of(:entry, key)
  if start == end { return none }
  @tree.item_at(@tree.first_live(start, end) else start)
}

// Returns the number of items, deleted ones included.
pub fn Store.size(self) -> Size {
  claim result == @contents().size

  @tree.size()
}

// Returns the item at a position, such as a row's, or none if there's no such position.
pub fn Store.item_at(self, position: Int) -> read T? {
  claim identical(result, @contents().get(position))

  if 0 <= position < @tree.size() { @tree.item_at(position) } else { none }
}

// Returns a copy of all the items, in order.
pub fn Store.items<T: Item + Owned + Copy>(self) -> List<T> {
  claim identical(result, @contents())

  List.filled_by(@size(), position => copy @tree.item_at(position))
}

// Gives all the items back, in order, without copying them.
pub fn Store.into_items(take self) -> List<T> {
  claim identical(result, (old self).contents())

  var items = List<T>()
  items.reserve(@size())
  (take @tree).move_to(edit items)
  items
}
