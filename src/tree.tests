import ../tests/samples { Object }
import ./edits

fn numbered(count: Size) -> List<Object> {
  List.filled_by(count, number => Object { key: "{number}".bytes, deleted: number % 3 == 0 })
}

fn items_of(take tree: Tree<Object>) -> List<Object> {
  var items = List<Object>()
  tree.move_to(edit items)
  items
}

fn is_balanced(tree: Tree<Object>) -> Bool {
  :node(node) = tree else return true
  (node.left.height() - node.right.height()).abs() <= 1
    and is_balanced(node.left)
    and is_balanced(node.right)
}

test "a tree of any size is balanced, and has its items in order" {
  for size in 0..130 {
    items = numbered(size)
    tree = edits.tree_of(items)
    expect is_balanced(tree) and tree.size() == size
    for at, item in items { expect tree.item_at(at) == item }
    expect items_of(tree) == items
  }
}

fn is_live(object: Object) -> Bool { not object.deleted }

test "any range is searched and counted as a list's would be" (deleted: List<Bool>) {
  items = List.filled_by(deleted.size, at => Object { key: [], deleted: deleted[at] })
  tree = edits.tree_of(items)
  for end in 0..=items.size {
    for start in 0..=end {
      range = items[start..end]
      expect tree.first_live(start, end) == range.find_where(is_live).map(at => start + at)
      expect tree.last_live(start, end) == range.find_last_where(is_live).map(at => start + at)
      expect tree.count_live(start, end) == range.count(is_live)
    }
  }
}

test "a partition point is found, wherever it is" {
  tree = edits.tree_of(List.filled_by(20, at => Object { key: [u8(at)] }))
  for end in 0..=tree.size() {
    for start in 0..=end {
      for point in start..=end {
        // The items outside the range are on the wrong side, so reading one would show.
        expect point == tree.partition_point(
          start,
          end,
          item => start <= item.key[0] < point or item.key[0] >= end,
        )
      }
    }
  }
}

test "removing any range leaves a balanced tree of the other items" {
  for size in 0..40 {
    items = numbered(size)
    for end in 0..=size {
      for start in 0..=end {
        var removed = List<Object>()
        rest = edits.without(edits.tree_of<Object>(items), start, end, edit removed)
        expect removed == items[start..end] and is_balanced(rest)
        expect rest.live() == items.count(is_live) - removed.count(is_live)
        expect items_of(rest) == items[..start] + items[end..]
      }
    }
  }
}

test "a tree stays balanced wherever items are added" (places: List<u8>) {
  var tree: Tree<Object> = :empty, model = List<Object>()
  for number, item in numbered(places.size) {
    at = Int(places[number]) % (model.size + 1)
    tree = edits.with_item(tree, at, item)
    model.insert(at, item)
    expect is_balanced(tree) and tree.live() == model.count(is_live)
  }

  expect items_of(tree) == model
}
