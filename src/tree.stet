// Keeps a list of items in a balanced tree, so that any position is quick to reach.
//
// It's an AVL tree: the heights of a node's two sides differ by at most one. It goes by positions,
// and knows nothing of keys.

import ../folders { Item }

// A balanced tree of this height would have more items than a list can.
const max_height = 70

type Height = Int where 0 <= it <= max_height
type Count = Int where 0 <= it <= Size.max_items()

pub type Tree<T: Item> = empty | node(Node<T>)

// The counts are of this node's item and all those beneath it.
pub type Node<T: Item> { left: Tree<T>, item: T, right: Tree<T>, size: Count, height: Height }
  where size == left.size() + 1 + right.size(), height == max(left.height(), right.height()) + 1
  // A `where` couldn't say this, since an importer's release can't follow it through a recursion.
  claim -1 <= @left.height() - @right.height() <= 1

pub spec fn Tree.items(self) -> [T] {
  claim result.size == @size()

  if self is :node(node) { node.left.items() + [node.item] + node.right.items() } else { [] }
}

pub fn Tree.size(self) -> Count {
  if self is :node(node) { node.size } else { 0 }
}

fn Tree.height(self) -> Height {
  if self is :node(node) { node.height } else { 0 }
}

// Takes a step for each item.
pub fn Tree.of(take items: List<T>) -> Tree<T> {
  claim identical(result.items(), old items)

  take_last(edit items, max_height + 1)
}

// Moves items from the end of a list to a tree, until that has the height or the list is empty.
fn take_last<T: Item>(edit items: List<T>, height: Int) -> Tree<T> {
  require 0 <= height <= max_height + 1
  decreases height
  claim identical(items + result.items(), old items)
  claim items.is_empty() or result.height() == height

  var tree: Tree<T> = :empty
  for level in 0..height {
    invariant identical(items + tree.items(), old items)
    invariant items.is_empty() or tree.height() == level

    item = items.pop() else break
    left = take_last(edit items, level)
    tree = join(left, item, tree)
  }

  tree
}

pub fn Tree.item_at(self, at: Size) -> read T {
  require at < @size()
  decreases @height()
  claim identical(result, @items()[at])

  :node(node) = self else never
  middle = node.left.size()
  if at < middle { return node.left.item_at(at) }
  if at == middle { node.item } else { node.right.item_at(at - middle - 1) }
}

// Adds the items to the end of a list, in order.
pub fn Tree.move_to(take self, edit list: List<T>) {
  decreases @height()
  claim identical(list, old list + (old self).items())

  :node(Node { left, item, right, .. }) = take self else return
  left.move_to(edit list)
  list.push(item)
  right.move_to(edit list)
}

// Joining two trees adds a level to the taller one, unless a rotation takes that away.
spec fn is_joined_height(height: Int, left: Int, right: Int) -> Bool {
  height == max(left, right) + 1 or (height == max(left, right) and not -1 <= left - right <= 1)
}

// Puts an item between two trees of any heights. It takes a step for each level that they differ
// by.
fn join<T: Item>(take left: Tree<T>, take item: T, take right: Tree<T>) -> Tree<T> {
  decreases left.height() + right.height()
  claim identical(result.items(), (old left).items() + [old item] + (old right).items())
  claim is_joined_height(result.height(), (old left).height(), (old right).height())

  if left.height() > right.height() + 1 {
    :node(top) = take left else never
    balance(take top.left, take top.item, join(take top.right, item, right))
  } else if right.height() > left.height() + 1 {
    :node(top) = take right else never
    balance(join(left, item, take top.left), take top.item, take top.right)
  } else {
    branch(left, item, right)
  }
}

// Puts an item between two trees whose heights differ by at most two, and rotates if it's two.
fn balance<T: Item>(take left: Tree<T>, take item: T, take right: Tree<T>) -> Tree<T> {
  proved require -2 <= left.height() - right.height() <= 2
  claim identical(result.items(), (old left).items() + [old item] + (old right).items())
  claim is_joined_height(result.height(), (old left).height(), (old right).height())

  if left.height() > right.height() + 1 {
    :node(Node { left: outer, item: top, right: inner, .. }) = take left else never
    if outer.height() >= inner.height() { return branch(outer, top, branch(inner, item, right)) }
    :node(Node { left: before, item: middle, right: after, .. }) = take inner else never
    branch(branch(outer, top, before), middle, branch(after, item, right))
  } else if right.height() > left.height() + 1 {
    :node(Node { left: inner, item: top, right: outer, .. }) = take right else never
    if outer.height() >= inner.height() { return branch(branch(left, item, inner), top, outer) }
    :node(Node { left: before, item: middle, right: after, .. }) = take inner else never
    branch(branch(left, item, before), middle, branch(after, top, outer))
  } else {
    branch(left, item, right)
  }
}

// Puts an item between two trees that are already in balance.
fn branch<T: Item>(take left: Tree<T>, take item: T, take right: Tree<T>) -> Tree<T> {
  proved require -1 <= left.height() - right.height() <= 1
  claim identical(result.items(), (old left).items() + [old item] + (old right).items())
  claim result.height() == max((old left).height(), (old right).height()) + 1

  // A tree is full when a list would be, and stops the program in the same way.
  size = Count.of(left.size() + 1 + right.size()) else out_of_memory()
  height = Height.of(max(left.height(), right.height()) + 1) else out_of_memory()
  :node(Node { left, item, right, size, height })
}
