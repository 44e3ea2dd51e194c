// Keeps items that can be both changed and listed.
//
// The public methods' claims are for users, so they say `item.key()`. The private ones' say
// `key_of`. src/opaque_item.stet explains why.

pub module

must not panic

import ./folders { Item, Kind, OutOfOrder, Page, Query, check_order }
import ./src/edits
import ./src/lemmas/lists
import ./src/lemmas/runs
import ./src/level { Level }
import ./src/names
import ./src/opaque_item { key_of, read_key }
import ./src/rules
import ./src/tree { Tree }
import ./src/view { View }

// Items that are kept in order while they change. It suits a service that takes uploads and
// deletions while it's browsed.
pub type Store<T: Item + Owned> { tree: Tree<T> }
  claim rules.is_in_order(@tree.items())
  claim @tree.is_balanced()

// The items that a Store holds now, deleted ones included, in order.
pub spec fn Store.contents(self) -> [T] { @tree.items() }

pub fn Store.empty() -> Store<T> {
  claim result.contents().is_empty()

  Store { tree: :empty }
}

// Starts from items that are sorted by the bytes of their keys.
pub fn Store.new(take items: List<T>) -> Store<T> fails OutOfOrder {
  claim succeeds == rules.is_in_order(old items)
  claim if fails OutOfOrder { position } { rules.is_first_out_of_order(old items, position) }
  claim if succeeds { identical(result.contents(), old items) }

  check_order(items)
  Store { tree: edits.tree_of(items) }
}

// Returns the page that `list` would give for the items held now. It always leaps, as an Index
// does.
pub fn Store.list(self, query: Query) -> Page {
  from self
  claim terminates
  claim rules.is_page(result, @contents(), query)

  Level.new(View.new(:tree(@tree), query.hide_deleted), query.prefix).page(query)
}

// Puts an item in its place by the bytes of its key. It replaces every item with exactly that key,
// deleted or not, and returns those in order. So putting a deleted item hides the key.
pub fn Store.put(edit self, take item: T) -> ignorable List<T> {
  spec before = (old self).contents()
  spec key = (old item).key()
  claim identical(result, before.filter(other => other.key() == key))
  claim identical(
    @contents(),
    before.filter(other => other.key() < key)
      + [old item]
      + before.filter(other => key < other.key()),
  )

  (start, end) = @run_of(:entry, read_key(item))
  proof {
    lists.filter_keeps_range(before, 0, start, other => other.key() < key)
    lists.filter_keeps_range(before, start, end, other => other.key() == key)
    lists.filter_keeps_range(before, end, before.size, other => key < other.key())
  }

  replaced = @take_out(start, end)
  @tree = edits.with_item(replace(edit @tree, :empty), start, item)
  replaced
}

// Takes out every item with exactly this key, deleted or not, and returns them in order. Removing
// "a" leaves "a/b".
pub fn Store.remove(edit self, key: [u8]) -> ignorable List<T> {
  claim identical(result, (old self).contents().filter(item => item.key() == key))
  claim identical(@contents(), (old self).contents().filter(item => item.key() != key))

  (start, end) = @run_of(:entry, key)
  proof {
    lists.filter_keeps_range(@contents(), start, end, item => item.key() == key)
    lists.filter_drops_range(@contents(), start, end, item => item.key() != key)
  }

  @take_out(start, end)
}

// Takes out every item whose key starts with the prefix, deleted or not, and returns them in order.
// To delete a folder, pass its name, separator included. The empty prefix empties the Store.
pub fn Store.remove_prefix(edit self, prefix: [u8]) -> ignorable List<T> {
  claim identical(result, (old self).contents().filter(item => item.key().starts_with(prefix)))
  claim identical(
    @contents(),
    (old self).contents().filter(item => not item.key().starts_with(prefix)),
  )

  (start, end) = @run_of(:folder, prefix)
  proof {
    lists.filter_keeps_range(@contents(), start, end, item => item.key().starts_with(prefix))
    lists.filter_drops_range(@contents(), start, end, item => not item.key().starts_with(prefix))
  }

  @take_out(start, end)
}

// Returns where the items with one key, or with one prefix, start and end. If there are none, it's
// where they would go.
fn Store.run_of(self, kind: Kind, name: [u8]) -> (Size, Size) {
  claim result.0 <= result.1 <= @tree.size()
  claim every at, item in @contents() {
    (key_of(item) < name) == (at < result.0)
      and names.is_in_row(key_of(item), kind, name) == (result.0 <= at < result.1)
  }

  size = @tree.size()
  start = @tree.partition_point(0, size, item => read_key(item) < name)
  end = @tree.partition_point(start, size, item => names.is_in_row(read_key(item), kind, name))
  proof runs.edges_show_run(@contents(), kind, name, start, end)
  (start, end)
}

fn Store.take_out(edit self, start: Size, end: Size) -> List<T> {
  require start <= end <= @tree.size()
  spec before = (old self).contents()
  claim @tree.size() == (old @tree).size() - (end - start)
  claim identical(result, before[start..end])
  claim identical(@contents(), before[..start] + before[end..])

  var removed = List<T>()
  @tree = edits.without(replace(edit @tree, :empty), start, end, edit removed)
  removed
}

// Returns the first live item with exactly this key, or else the first deleted one, or else none.
pub fn Store.get(self, key: [u8]) -> read T? {
  from self
  spec live = @contents().first_where(item => item.key() == key and not item.is_deleted())
  claim identical(result, live else @contents().first_where(item => item.key() == key))

  (start, end) = @run_of(:entry, key)

  // This restates the run in the claim's own words, which an importer's release needs.
  prove every at, item in @contents() { (item.key() == key) == (start <= at < end) }
  if start == end { return none }
  @tree.item_at(@tree.first_live(start, end) else start)
}

// Returns the number of items, deleted ones included.
pub fn Store.size(self) -> Size {
  claim result == @contents().size

  @tree.size()
}

// Returns the item at a position, such as a row's, or none if there's no such position.
pub fn Store.item_at(self, position: Int) -> read T? {
  claim identical(result, @contents().get(position))

  if 0 <= position < @tree.size() { @tree.item_at(position) } else { none }
}

// Returns a copy of all the items, in order.
pub fn Store.items<T: Item + Owned + Copy>(self) -> List<T> {
  claim identical(result, @contents())

  List.filled_by(@size(), position => copy @tree.item_at(position))
}

// Gives all the items back, in order, without copying them.
pub fn Store.into_items(take self) -> List<T> {
  claim identical(result, (old self).contents())

  var items = List<T>()
  items.reserve(@size())
  (take @tree).move_to(edit items)
  items
}
