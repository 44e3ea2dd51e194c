// Makes and changes trees, and keeps them balanced.
//
// Only store.stet imports this. `out_of_memory` is an opt-out, which a program may ban from all the
// code that it loads, so it has to stay out of the modules that folders.stet imports.

import ../folders { Item }
import ./tree { Count, Height, Tree, are_balanced, max_height }

// Takes a step for each item.
pub fn tree_of<T: Item>(take items: List<T>) -> Tree<T> {
  claim identical(result.items(), old items)
  claim result.is_balanced()

  take_last(edit items, max_height + 1)
}

// Moves items from the end of a list to a tree, until that has the height or the list is empty.
fn take_last<T: Item>(edit items: List<T>, height: Int) -> Tree<T> {
  require 0 <= height <= max_height + 1
  decreases height
  claim identical(items + result.items(), old items)
  claim items.is_empty() or result.height() == height
  claim result.is_balanced()

  var tree: Tree<T> = :empty
  for level in 0..height {
    invariant identical(items + tree.items(), old items)
    invariant items.is_empty() or tree.height() == level
    invariant tree.is_balanced()

    item = items.pop() else break
    left = take_last(edit items, level)
    tree = join(left, item, tree)
  }

  tree
}

// Returns the tree with one more item, which has the position `at`.
pub fn with_item<T: Item>(take tree: Tree<T>, at: Size, take added: T) -> Tree<T> {
  require at <= tree.size()
  spec before = (old tree).items()
  decreases tree.height()
  claim identical(result.items(), before[..at] + [old added] + before[at..])
  claim if (old tree).is_balanced() { result.is_balanced() }

  if tree is :empty { return branch(:empty, added, :empty) }
  (left, item, right) = tree.into_parts()
  middle = left.size()
  if at <= middle {
    join(with_item(left, at, added), item, right)
  } else {
    join(left, item, with_item(right, at - middle - 1, added))
  }
}

// Moves the items in start..end to the end of a list, in order, and returns what's left. Only the
// nodes on the paths to the two ends of the range are joined again.
pub fn without<T: Item>(
  take tree: Tree<T>,
  start: Size,
  end: Size,
  edit removed: List<T>,
) -> Tree<T> {
  require start <= end <= tree.size()
  spec before = (old tree).items()
  decreases tree.height()
  claim result.size() == (old tree).size() - (end - start)
  claim identical(result.items(), before[..start] + before[end..])
  claim identical(removed, old removed + before[start..end])
  claim if (old tree).is_balanced() { result.is_balanced() }

  if start == end { return tree }
  (left, item, right) = tree.into_parts()
  middle = left.size()
  left_kept = without(left, min(start, middle), min(end, middle), edit removed)
  (right_start, right_end) = (max(start - middle - 1, 0), max(end - middle - 1, 0))
  if start <= middle < end {
    removed.push(item)
    concatenate(left_kept, without(right, right_start, right_end, edit removed))
  } else {
    join(left_kept, item, without(right, right_start, right_end, edit removed))
  }
}

fn concatenate<T: Item>(take left: Tree<T>, take right: Tree<T>) -> Tree<T> {
  claim result.size() == (old left).size() + (old right).size()
  claim identical(result.items(), (old left).items() + (old right).items())
  claim if (old left).is_balanced() and (old right).is_balanced() { result.is_balanced() }

  if right is :empty { return left }
  (first, rest) = split_first(right)
  join(left, first, rest)
}

fn split_first<T: Item>(take tree: Tree<T>) -> (T, Tree<T>) {
  require tree is :node(_)
  decreases tree.height()
  claim result.1.size() == (old tree).size() - 1
  claim identical([result.0] + result.1.items(), (old tree).items())
  claim if (old tree).is_balanced() { result.1.is_balanced() }

  (left, item, right) = tree.into_parts()
  if left is :empty { return (item, right) }
  (first, rest) = split_first(left)
  (first, join(rest, item, right))
}

// Joining two trees adds a level to the taller one, unless a rotation takes that away.
spec fn is_joined_height(height: Int, left: Int, right: Int) -> Bool {
  height == max(left, right) + 1 or (height == max(left, right) and not -1 <= left - right <= 1)
}

// Puts an item between two trees of any heights. It takes a step for each level that they differ
// by.
fn join<T: Item>(take left: Tree<T>, take item: T, take right: Tree<T>) -> Tree<T> {
  decreases left.height() + right.height()
  claim result.size() == (old left).size() + 1 + (old right).size()
  claim identical(result.items(), (old left).items() + [old item] + (old right).items())
  claim if (old left).is_balanced() and (old right).is_balanced() {
    result.is_balanced()
      and is_joined_height(result.height(), (old left).height(), (old right).height())
  }

  if left.height() > right.height() + 1 {
    (outer, top, inner) = left.into_parts()
    balance(outer, top, join(inner, item, right))
  } else if right.height() > left.height() + 1 {
    (inner, top, outer) = right.into_parts()
    balance(join(left, item, inner), top, outer)
  } else {
    branch(left, item, right)
  }
}

// Puts an item between two trees whose heights differ by at most two, and rotates if it's two.
fn balance<T: Item>(take left: Tree<T>, take item: T, take right: Tree<T>) -> Tree<T> {
  claim result.size() == (old left).size() + 1 + (old right).size()
  claim identical(result.items(), (old left).items() + [old item] + (old right).items())
  claim if are_balanced(old left, old right, 2) {
    result.is_balanced()
      and is_joined_height(result.height(), (old left).height(), (old right).height())
  }

  if left.height() > right.height() + 1 {
    (outer, top, inner) = left.into_parts()
    if outer.height() >= inner.height() { return branch(outer, top, branch(inner, item, right)) }
    (before, middle, after) = inner.into_parts()
    branch(branch(outer, top, before), middle, branch(after, item, right))
  } else if right.height() > left.height() + 1 {
    (inner, top, outer) = right.into_parts()
    if outer.height() >= inner.height() { return branch(branch(left, item, inner), top, outer) }
    (before, middle, after) = inner.into_parts()
    branch(branch(left, item, before), middle, branch(after, top, outer))
  } else {
    branch(left, item, right)
  }
}

// Puts an item between two trees, without rotating.
fn branch<T: Item>(take left: Tree<T>, take item: T, take right: Tree<T>) -> Tree<T> {
  claim result.size() == (old left).size() + 1 + (old right).size()
  claim identical(result.items(), (old left).items() + [old item] + (old right).items())
  claim result.height() == max((old left).height(), (old right).height()) + 1
  claim result.is_balanced() == are_balanced(old left, old right, 1)

  // A tree is full when a list would be, and stops the program in the same way.
  size = Count.of(left.size() + 1 + right.size()) else out_of_memory()
  height = Height.of(max(left.height(), right.height()) + 1) else out_of_memory()
  Tree.branch(left, item, right, size, height)
}
