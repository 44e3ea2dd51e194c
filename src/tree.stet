// Keeps a list of items in a balanced tree, so that any position is quick to reach or change. This
// module reads one, and edits.stet makes and changes one.
//
// It's an AVL tree: the heights of a node's two sides differ by at most one. It goes by positions,
// and knows nothing of keys.

import ../folders { Item }
import ./lemmas/lists
import ./opaque_item { is_deleted }

// A balanced tree of this height would have more items than a list can.
pub const max_height = 70

pub type Height = Int where 0 <= it <= max_height
pub type Count = Int where 0 <= it <= Size.max_items()

pub type Tree<T: Item> = empty | node(Node<T>)

// `size` counts this node's item and all those beneath it, and `live` those that aren't deleted.
pub type Node<T: Item> {
  left: Tree<T>,
  item: T,
  is_live: Bool,
  right: Tree<T>,
  size: Count,
  live: Count,
  height: Height,
}
  where live <= size,
    size == left.size() + 1 + right.size(),
    height == max(left.height(), right.height()) + 1
  claim @is_live != is_deleted(@item) and @live == @left.live() + Int(@is_live) + @right.live()

// Makes a node. Its caller works out the size and the height, and so deals with a full tree.
pub fn Tree.branch(
  take left: Tree<T>,
  take item: T,
  take right: Tree<T>,
  size: Count,
  height: Height,
) -> Tree<T> {
  require size == left.size() + 1 + right.size(), height == max(left.height(), right.height()) + 1
  claim result.size() == size and result.height() == height
  claim identical(result.items(), (old left).items() + [old item] + (old right).items())
  claim result.is_balanced() == are_balanced(old left, old right, 1)

  is_live = not item.is_deleted()
  live = left.live() + Int(is_live) + right.live()
  :node(Node { left, item, is_live, right, size, live, height })
}

// Takes the top node apart, into its left side, its item and its right side.
pub inline fn Tree.into_parts(take self) -> (Tree<T>, T, Tree<T>) {
  require @height() > 0
  spec whole = old self
  claim result.0.size() + 1 + result.2.size() == whole.size()
  claim max(result.0.height(), result.2.height()) + 1 == whole.height()
  claim whole.is_balanced() == are_balanced(result.0, result.2, 1)
  claim identical(result.0.items() + [result.1] + result.2.items(), whole.items())

  :node(Node { left, item, right, .. }) = take self else never
  (left, item, right)
}

pub spec fn Tree.items(self) -> [T] {
  claim result.size == @size()
  claim result.count(item => not is_deleted(item)) == @live()

  if self is :node(node) { node.left.items() + [node.item] + node.right.items() } else { [] }
}

// The claims in edits.stet have this as a condition. A claim on Node would need a `proved require`,
// and one of those makes every importer's release prove the package's claims for its own item.
pub spec fn Tree.is_balanced(self) -> Bool {
  if self is :node(node) {
    node.left.is_balanced()
      and node.right.is_balanced()
      and -1 <= node.left.height() - node.right.height() <= 1
  }
}

// Whether two trees are each balanced, and their heights differ by at most `gap`.
pub spec fn are_balanced<T: Item>(left: Tree<T>, right: Tree<T>, gap: Int) -> Bool {
  left.is_balanced() and right.is_balanced() and -gap <= left.height() - right.height() <= gap
}

pub fn Tree.size(self) -> Count {
  if self is :node(node) { node.size } else { 0 }
}

fn Tree.live(self) -> Count {
  claim result <= @size()
  claim result == if self is :node(node) { node.live } else { 0 }

  if self is :node(node) { node.live } else { 0 }
}

pub fn Tree.height(self) -> Height {
  if self is :node(node) { node.height } else { 0 }
}

pub fn Tree.item_at(self, at: Size) -> read T {
  require at < @size()
  decreases @height()
  claim identical(result, @items()[at])

  :node(node) = self else never
  middle = node.left.size()
  if at < middle { return node.left.item_at(at) }
  if at == middle { node.item } else { node.right.item_at(at - middle - 1) }
}

// Returns the first position in start..end whose item isn't `is_before`, or else `end`. In that
// range, the items that are have to come first.
pub fn Tree.partition_point(self, start: Size, end: Size, is_before: fn(T) -> Bool) -> Size {
  require start <= end <= @size()
  decreases @height()
  claim start <= result <= end
  claim result == start or is_before(@items()[result - 1])
  claim result == end or not is_before(@items()[result])

  if start == end { return start }
  :node(node) = self else never
  middle = node.left.size()
  if end <= middle or (start <= middle and not is_before(node.item)) {
    return node.left.partition_point(start, min(end, middle), is_before)
  }

  middle + 1 + node.right.partition_point(max(start - middle - 1, 0), end - middle - 1, is_before)
}

// Returns the position of the first item in start..end that isn't deleted.
pub fn Tree.first_live(self, start: Size, end: Size) -> Size? {
  require start <= end <= @size()
  decreases @height()
  claim if result is some(first) { start <= first < end }
  claim if result is some(first) { not is_deleted(@items()[first]) }
  claim every at in start..(result else end) { is_deleted(@items()[at]) }

  :node(node) = self else return none
  if node.live == 0 { return none }
  middle = node.left.size()
  if start < middle and node.left.first_live(start, min(end, middle)) is some(first) {
    return first
  }

  if start <= middle < end and node.is_live { return middle }
  if end <= middle + 1 { return none }

  // An importer's release needs this step if its `is_deleted` can panic.
  prove every at in start..middle + 1 { is_deleted(@items()[at]) }
  middle + 1 + try node.right.first_live(max(start - middle - 1, 0), end - middle - 1)
}

// Returns the position of the last item in start..end that isn't deleted.
pub fn Tree.last_live(self, start: Size, end: Size) -> Size? {
  require start <= end <= @size()
  decreases @height()
  claim if result is some(last) { start <= last < end }
  claim if result is some(last) { not is_deleted(@items()[last]) }
  claim every at in start..end {
    if not is_deleted(@items()[at]) { result is some(last) and at <= last }
  }

  :node(node) = self else return none
  if node.live == 0 { return none }
  middle = node.left.size()
  prove every at in middle + 1..node.size {
    identical(@items()[at], node.right.items()[at - middle - 1])
  }

  if middle + 1 < end
      and node.right.last_live(max(start - middle - 1, 0), end - middle - 1) is some(last) {
    return middle + 1 + last
  }

  if start <= middle < end and node.is_live { return middle }
  if start < middle { node.left.last_live(start, min(end, middle)) } else { none }
}

// Returns how many items in start..end aren't deleted.
pub fn Tree.count_live(self, start: Size, end: Size) -> Size {
  require start <= end <= @size()
  decreases @height()
  claim result <= end - start
  claim result == @items()[start..end].count(item => not is_deleted(item))

  :node(node) = self else return 0
  if end - start == node.size { return node.live }
  middle = node.left.size()
  proof lists.count_around(
    node.left.items(),
    node.item,
    node.right.items(),
    start,
    end,
    item => not is_deleted(item),
  )
  prove identical(@items(), node.left.items() + [node.item] + node.right.items())
  var count = 0
  if start < middle { count += node.left.count_live(start, min(end, middle)) }
  if start <= middle < end and node.is_live { count += 1 }
  if middle + 1 < end {
    count += node.right.count_live(max(start - middle - 1, 0), end - middle - 1)
  }

  count
}

// Adds the items to the end of a list, in order.
pub fn Tree.move_to(take self, edit list: List<T>) {
  decreases @height()
  claim identical(list, old list + (old self).items())

  :node(Node { left, item, right, .. }) = take self else return
  left.move_to(edit list)
  list.push(item)
  right.move_to(edit list)
}
