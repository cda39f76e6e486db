import ./tree { Node, Tree }

// Node n + 1 replies to parents[n], and has its own number as its id.
pub fn tree_of(parents: [Node]) -> Tree {
  var tree = Tree.new()
  for at, parent in parents { _ = tree.add(at + 1, parent) }
  tree
}
