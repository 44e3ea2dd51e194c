// Keeps a list of items in a balanced tree, so that any position is quick to reach or change.
//
// It's an AVL tree: the heights of a node's two sides differ by at most one. It goes by positions,
// and knows nothing of keys.

import ../folders { Item }
import ./lemmas/lists

// A balanced tree of this height would have more items than a list can.
const max_height = 70

type Height = Int where 0 <= it <= max_height
type Count = Int where 0 <= it <= Size.max_items()

pub type Tree<T: Item> = empty | node(Node<T>)

// `size` counts this node's item and all those beneath it, and `live` those that aren't deleted.
pub type Node<T: Item> {
  left: Tree<T>,
  item: T,
  is_live: Bool,
  right: Tree<T>,
  size: Count,
  live: Count,
  height: Height,
}
  where live <= size,
    size == left.size() + 1 + right.size(),
    height == max(left.height(), right.height()) + 1
  claim @is_live != @item.is_deleted() and @live == @left.live() + Int(@is_live) + @right.live()
  // A `where` couldn't say this, since an importer's release can't follow it through a recursion.
  claim -1 <= @left.height() - @right.height() <= 1

pub spec fn Tree.items(self) -> [T] {
  claim result.size == @size()
  claim result.count(item => not item.is_deleted()) == @live()

  if self is :node(node) { node.left.items() + [node.item] + node.right.items() } else { [] }
}

pub fn Tree.size(self) -> Count {
  if self is :node(node) { node.size } else { 0 }
}

fn Tree.live(self) -> Count {
  if self is :node(node) { node.live } else { 0 }
}

fn Tree.height(self) -> Height {
  if self is :node(node) { node.height } else { 0 }
}

// Takes a step for each item.
pub fn Tree.of(take items: List<T>) -> Tree<T> {
  claim identical(result.items(), old items)

  take_last(edit items, max_height + 1)
}

// Moves items from the end of a list to a tree, until that has the height or the list is empty.
fn take_last<T: Item>(edit items: List<T>, height: Int) -> Tree<T> {
  require 0 <= height <= max_height + 1
  decreases height
  claim identical(items + result.items(), old items)
  claim items.is_empty() or result.height() == height

  var tree: Tree<T> = :empty
  for level in 0..height {
    invariant identical(items + tree.items(), old items)
    invariant items.is_empty() or tree.height() == level

    item = items.pop() else break
    left = take_last(edit items, level)
    tree = join(left, item, tree)
  }

  tree
}

pub fn Tree.item_at(self, at: Size) -> read T {
  require at < @size()
  decreases @height()
  claim identical(result, @items()[at])

  :node(node) = self else never
  middle = node.left.size()
  if at < middle { return node.left.item_at(at) }
  if at == middle { node.item } else { node.right.item_at(at - middle - 1) }
}

// Returns the first position in start..end whose item isn't `is_before`, or else `end`. In that
// range, the items that are have to come first.
pub fn Tree.partition_point(self, start: Size, end: Size, is_before: fn(T) -> Bool) -> Size {
  require start <= end <= @size()
  decreases @height()
  claim start <= result <= end
  claim result == start or is_before(@items()[result - 1])
  claim result == end or not is_before(@items()[result])

  if start == end { return start }
  :node(node) = self else never
  middle = node.left.size()
  if end <= middle or (start <= middle and not is_before(node.item)) {
    return node.left.partition_point(start, min(end, middle), is_before)
  }

  middle + 1 + node.right.partition_point(max(start - middle - 1, 0), end - middle - 1, is_before)
}

// Returns the position of the first item in start..end that isn't deleted.
pub fn Tree.first_live(self, start: Size, end: Size) -> Size? {
  require start <= end <= @size()
  decreases @height()
  claim if result is some(first) { start <= first < end }
  claim if result is some(first) { not @items()[first].is_deleted() }
  claim every at in start..(result else end) { @items()[at].is_deleted() }

  :node(node) = self else return none
  if node.live == 0 { return none }
  middle = node.left.size()
  if start < middle and node.left.first_live(start, min(end, middle)) is some(first) {
    return first
  }

  if start <= middle < end and node.is_live { return middle }
  if end <= middle + 1 { return none }
  middle + 1 + try node.right.first_live(max(start - middle - 1, 0), end - middle - 1)
}

// Returns the position of the last item in start..end that isn't deleted.
pub fn Tree.last_live(self, start: Size, end: Size) -> Size? {
  require start <= end <= @size()
  decreases @height()
  claim if result is some(last) { start <= last < end }
  claim if result is some(last) { not @items()[last].is_deleted() }
  claim every at in start..end {
    if not @items()[at].is_deleted() { result is some(last) and at <= last }
  }

  :node(node) = self else return none
  if node.live == 0 { return none }
  middle = node.left.size()
  prove every at in middle + 1..node.size {
    identical(@items()[at], node.right.items()[at - middle - 1])
  }

  if middle + 1 < end
      and node.right.last_live(max(start - middle - 1, 0), end - middle - 1) is some(last) {
    return middle + 1 + last
  }

  if start <= middle < end and node.is_live { return middle }
  if start < middle { node.left.last_live(start, min(end, middle)) } else { none }
}

// Returns how many items in start..end aren't deleted.
pub fn Tree.count_live(self, start: Size, end: Size) -> Size {
  require start <= end <= @size()
  decreases @height()
  claim result <= end - start
  claim result == @items()[start..end].count(item => not item.is_deleted())

  :node(node) = self else return 0
  if end - start == node.size { return node.live }
  middle = node.left.size()
  proof lists.count_around(
    node.left.items(),
    node.item,
    node.right.items(),
    start,
    end,
    item => not item.is_deleted(),
  )
  prove identical(@items(), node.left.items() + [node.item] + node.right.items())
  var count = 0
  if start < middle { count += node.left.count_live(start, min(end, middle)) }
  if start <= middle < end and node.is_live { count += 1 }
  if middle + 1 < end {
    count += node.right.count_live(max(start - middle - 1, 0), end - middle - 1)
  }

  count
}

// Adds the items to the end of a list, in order.
pub fn Tree.move_to(take self, edit list: List<T>) {
  decreases @height()
  claim identical(list, old list + (old self).items())

  :node(Node { left, item, right, .. }) = take self else return
  left.move_to(edit list)
  list.push(item)
  right.move_to(edit list)
}

// Returns the tree with one more item, which has the position `at`.
pub fn Tree.with_item(take self, at: Size, take added: T) -> Tree<T> {
  require at <= @size()
  spec before = (old self).items()
  decreases @height()
  claim identical(result.items(), before[..at] + [old added] + before[at..])

  :node(Node { left, item, right, .. }) = take self else return branch(:empty, added, :empty)
  middle = left.size()
  if at <= middle {
    join(left.with_item(at, added), item, right)
  } else {
    join(left, item, right.with_item(at - middle - 1, added))
  }
}

// Moves the items in start..end to the end of a list, in order, and returns what's left. Only the
// nodes on the paths to the two ends of the range are joined again.
pub fn Tree.without(take self, start: Size, end: Size, edit removed: List<T>) -> Tree<T> {
  require start <= end <= @size()
  spec before = (old self).items()
  decreases @height()
  claim result.size() == (old self).size() - (end - start)
  claim identical(result.items(), before[..start] + before[end..])
  claim identical(removed, old removed + before[start..end])

  if start == end { return self }
  :node(Node { left, item, right, .. }) = take self else never
  middle = left.size()
  left_kept = left.without(min(start, middle), min(end, middle), edit removed)
  (right_start, right_end) = (max(start - middle - 1, 0), max(end - middle - 1, 0))
  if start <= middle < end {
    removed.push(item)
    concatenate(left_kept, right.without(right_start, right_end, edit removed))
  } else {
    join(left_kept, item, right.without(right_start, right_end, edit removed))
  }
}

fn concatenate<T: Item>(take left: Tree<T>, take right: Tree<T>) -> Tree<T> {
  claim result.size() == (old left).size() + (old right).size()
  claim identical(result.items(), (old left).items() + (old right).items())

  :node(node) = take right else return left
  (first, rest) = node.split_first()
  join(left, first, rest)
}

fn Node.split_first(take self) -> (T, Tree<T>) {
  decreases @height
  claim result.1.size() == old @size - 1
  claim identical(
    [result.0] + result.1.items(),
    (old @left).items() + [old @item] + (old @right).items(),
  )

  Node { left, item, right, .. } = take self
  :node(node) = take left else return (item, right)
  (first, rest) = node.split_first()
  (first, join(rest, item, right))
}

// Joining two trees adds a level to the taller one, unless a rotation takes that away.
spec fn is_joined_height(height: Int, left: Int, right: Int) -> Bool {
  height == max(left, right) + 1 or (height == max(left, right) and not -1 <= left - right <= 1)
}

// Puts an item between two trees of any heights. It takes a step for each level that they differ
// by.
fn join<T: Item>(take left: Tree<T>, take item: T, take right: Tree<T>) -> Tree<T> {
  decreases left.height() + right.height()
  claim result.size() == (old left).size() + 1 + (old right).size()
  claim identical(result.items(), (old left).items() + [old item] + (old right).items())
  claim is_joined_height(result.height(), (old left).height(), (old right).height())

  if left.height() > right.height() + 1 {
    :node(Node { left: outer, item: top, right: inner, .. }) = take left else never
    prove -1 <= outer.height() - inner.height() <= 1
    balance(outer, top, join(inner, item, right))
  } else if right.height() > left.height() + 1 {
    :node(Node { left: inner, item: top, right: outer, .. }) = take right else never
    prove -1 <= outer.height() - inner.height() <= 1
    balance(join(left, item, inner), top, outer)
  } else {
    branch(left, item, right)
  }
}

// Puts an item between two trees whose heights differ by at most two, and rotates if it's two.
fn balance<T: Item>(take left: Tree<T>, take item: T, take right: Tree<T>) -> Tree<T> {
  proved require -2 <= left.height() - right.height() <= 2
  claim result.size() == (old left).size() + 1 + (old right).size()
  claim identical(result.items(), (old left).items() + [old item] + (old right).items())
  claim is_joined_height(result.height(), (old left).height(), (old right).height())

  if left.height() > right.height() + 1 {
    :node(Node { left: outer, item: top, right: inner, .. }) = take left else never
    prove -1 <= outer.height() - inner.height() <= 1
    if outer.height() >= inner.height() { return branch(outer, top, branch(inner, item, right)) }
    :node(Node { left: before, item: middle, right: after, .. }) = take inner else never
    prove -1 <= before.height() - after.height() <= 1
    branch(branch(outer, top, before), middle, branch(after, item, right))
  } else if right.height() > left.height() + 1 {
    :node(Node { left: inner, item: top, right: outer, .. }) = take right else never
    prove -1 <= outer.height() - inner.height() <= 1
    if outer.height() >= inner.height() { return branch(branch(left, item, inner), top, outer) }
    :node(Node { left: before, item: middle, right: after, .. }) = take inner else never
    prove -1 <= before.height() - after.height() <= 1
    branch(branch(left, item, before), middle, branch(after, top, outer))
  } else {
    branch(left, item, right)
  }
}

// Puts an item between two trees that are already in balance.
fn branch<T: Item>(take left: Tree<T>, take item: T, take right: Tree<T>) -> Tree<T> {
  proved require -1 <= left.height() - right.height() <= 1
  claim result.size() == (old left).size() + 1 + (old right).size()
  claim identical(result.items(), (old left).items() + [old item] + (old right).items())
  claim result.height() == max((old left).height(), (old right).height()) + 1

  // A tree is full when a list would be, and stops the program in the same way.
  size = Count.of(left.size() + 1 + right.size()) else out_of_memory()
  height = Height.of(max(left.height(), right.height()) + 1) else out_of_memory()
  is_live = not item.is_deleted()
  live = left.live() + Int(is_live) + right.live()
  :node(Node { left, item, is_live, right, size, live, height })
}
