import ../tests/plain { Object }

fn numbered(count: Size) -> List<Object> {
  List.filled_by(count, number => Object { key: "{number}".bytes, deleted: number % 3 == 0 })
}

fn items_of(take tree: Tree<Object>) -> List<Object> {
  var items = List<Object>()
  tree.move_to(edit items)
  items
}

fn is_balanced(tree: Tree<Object>) -> Bool {
  :node(node) = tree else return true
  (node.left.height() - node.right.height()).abs() <= 1
    and is_balanced(node.left)
    and is_balanced(node.right)
}

test "a tree of any size is balanced, and has its items in order" {
  for size in 0..130 {
    items = numbered(size)
    tree = Tree.of(items)
    expect is_balanced(tree) and tree.size() == size
    for at, item in items { expect tree.item_at(at) == item }
    expect items_of(tree) == items
  }
}
