test "a reply counts toward each of its ancestors" {
  var tree = Tree.new()
  first = tree.add(10, root)
  reply = tree.add(11, first)
  second = tree.add(20, root)
  deep = tree.add(12, reply)

  expect [root, first, reply, deep, second].map(node => tree.readable_below(node))
    == [4, 2, 1, 0, 0]
  expect tree.readable_within(first) == 3
  expect tree.parent(deep) == reply and tree.level(deep) == 3
}

test "a removal is counted once, and leaves the replies readable" {
  var tree = Tree.new()
  first = tree.add(10, root)
  reply = tree.add(11, first)
  tree.remove(first)
  tree.remove(first)

  expect not tree.is_readable(first) and tree.is_readable(reply)
  expect tree.readable_within(first) == 1 and tree.readable_below(root) == 1
}

test "any number can be an id, and none of them finds the root" (id: CommentId) {
  var tree = Tree.new()
  expect tree.find(id) is none

  node = tree.add(id, root)
  expect tree.find(id) == node and tree.id(node) == id
}
