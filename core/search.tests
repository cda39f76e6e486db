import ./page { Budget }
import ./tree { root }

// Node n + 1 is comments[n], which is its parent and its score, or none for a removed comment.
// Returns the nodes of the first page, in the order they were taken.
fn chosen(
  comments: [(Node, Int?)],
  rows: Int,
  branch_rows: Int,
  target: Node? = none,
) -> List<Node> {
  var tree = Tree.new(), ranking = Ranking.new()
  for id, (parent, score) in comments {
    node = tree.add(id, parent)
    ranking.add(tree, node)
    if score is none { tree.remove(node) }
    ranking.set_score(tree, node, score else 0)
  }

  var page = Page.new(tree, Set.of([root]), root, Budget { rows, branch_rows })
  match target {
    some(node) => fill_toward(edit page, tree, ranking, node)
    none => fill(edit page, tree, ranking)
  }

  copy page.slots.keys()[1..]
}

test "an empty story has an empty page" { expect chosen([], 3, 2) == [] }

test "the best comments are taken, and the last row is left for a marker" {
  expect chosen([(root, 1), (root, 7), (root, 3), (root, 5)], 3, 2) == [2, 4]
}

test "a great reply is found under a poor comment" {
  expect chosen([(root, 5), (root, 4), (root, -9), (3, 50)], 3, 3) == [3, 4]
}

test "one argument can't take the page, however well it scores" {
  argument: List<(Node, Int?)> = [(root, 90), (1, 90), (2, 90), (3, 90), (4, 90)]
  expect chosen(argument + [(root, 1), (root, 2)], 20, 3) == [1, 2, 7, 6]
}

test "a comment that doesn't fit is passed over for a worse one that does" {
  expect chosen([(root, 0), (1, 0), (2, 0), (3, 99), (root, 9), (root, 8)], 3, 3) == [5, 6]
}

test "a long run of placeholders is entered only when nothing else is left" {
  buried: List<(Node, Int?)> = [(root, none), (1, none), (2, none), (3, none), (4, 7)]
  expect chosen(buried, 3, 3) == [1, 2]
  expect chosen(buried + [(root, 0)], 3, 3) == [6]
}

test "a trail is taken first, then what's under its target, and then the rest by rank" {
  comments: List<(Node, Int?)> = [(root, 80), (root, -1), (2, 90), (2, -2), (4, 1), (4, 2), (2, 70)]
  expect chosen(comments, 20, 20, target: 4) == [2, 4, 6, 5, 3, 1, 7]
}

test "a trail that's cut short gets nothing else, even what would take no more rows" {
  expect chosen([(root, 0), (1, 0), (2, 0), (root, 9)], 3, 2, target: 3) == [1]
}
