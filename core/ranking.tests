// Node n + 1 replies to parents[n].
fn ranked(parents: [Node]) -> (Tree, Ranking) {
  var tree = Tree.new(), ranking = Ranking.new()
  for id, parent in parents {
    node = tree.add(id, parent)
    ranking.add(tree, node)
  }

  (tree, ranking)
}

fn Ranking.order(self, parent: Node) -> List<Node> {
  var nodes = List<Node>(), next = @first_reply(parent, _ => true)
  while next is some(reply) {
    nodes.push(reply.node)
    next = @next_reply(reply, _ => true)
  }

  nodes
}

test "picks come first, then higher scores, then older comments" {
  var (tree, ranking) = ranked([root, root, root, root, root])
  ranking.set_score(tree, 1, Int.min_value())
  ranking.set_score(tree, 4, Int.max_value())
  ranking.set_score(tree, 5, -3)
  ranking.set_pick(tree, 5, true)
  expect ranking.order(root) == [5, 4, 2, 3, 1]

  ranking.set_pick(tree, 5, false)
  ranking.set_pick(tree, 4, true)
  expect ranking.order(root) == [4, 2, 3, 5, 1]
}

test "a good reply lifts its ancestors until it falls or is removed" {
  var (tree, ranking) = ranked([root, root, 2, 2, 4])
  ranking.set_score(tree, 5, 9)
  expect ranking.order(root) == [2, 1] and ranking.order(2) == [4, 3]

  ranking.set_score(tree, 5, -1)
  expect ranking.order(root) == [1, 2] and ranking.order(2) == [3, 4]

  ranking.set_score(tree, 5, 9)
  tree.remove(5)
  ranking.update(tree, 5)
  expect ranking.order(root) == [1, 2] and ranking.order(4) == []
}

test "a removed comment is ranked by its replies alone" {
  var (tree, ranking) = ranked([root, root, 1])
  tree.remove(1)
  ranking.update(tree, 1)
  ranking.set_score(tree, 1, 100)
  expect ranking.order(root) == [2, 1]

  tree.remove(3)
  ranking.update(tree, 3)
  expect ranking.order(root) == [2]
}

test "unwanted replies are passed over, but never into another parent's" {
  (_, ranking) = ranked([root, root, 1])
  expect ranking.first_reply(root, node => node != 1)?.node == 2
  expect ranking.first_reply(root, node => node == 3) is none
}
