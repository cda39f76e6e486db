import ./page { Budget }
import ./samples { outline, tree_of }
import ./tree { root }

fn rows_with(tree: Tree, shown: [Node], top: Node, offers: [Node]) -> List<Row> {
  var page = Page.new(tree, Set.of(shown), top, Budget { rows: 20, branch_rows: 20 })
  for node in offers { _ = page.offer(tree, node) }
  rows(page, tree, 100)
}

test "replies follow their parent in the order they were taken, and markers come last" {
  tree = tree_of([root, root, root, 2, 2, 2, 5, 1])
  expect outline(rows_with(tree, [root], root, [5, 8, 4])) == "2 >5 >>+1 >4 >+1 1 >8 +1"
}

test "a removed ancestor is a placeholder, and isn't counted behind a marker" {
  var tree = tree_of([root, 1, 1, 3])
  tree.remove(1)
  tree.remove(3)
  expect outline(rows_with(tree, [root], root, [2])) == "(1) >2 >+1"
}

test "a later page keeps its depth in the story, and has no row for its top" {
  tree = tree_of([root, 1, 1, 3, 1])
  expect rows_with(tree, [root, 1, 2], 1, [3]) == [
    Row { depth: 1, content: :comment(3) },
    Row { depth: 2, content: :marker(Marker { id: 101, hidden: 1 }) },
    Row { depth: 1, content: :marker(Marker { id: 100, hidden: 1 }) },
  ]
}
