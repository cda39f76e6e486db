import ./samples { tree_of }

fn first_page(tree: Tree, rows: Int, branch_rows: Int) -> Page {
  Page.new(tree, Set.of([root]), root, Budget { rows, branch_rows })
}

fn Page.hidden_counts(self) -> List<(Node, Int)> { @slots.map((node, slot) => (node, slot.hidden)) }

test "a reply brings its ancestors, and each keeps count of what it still hides" {
  tree = tree_of([root, root, 1, 1, 3, 5])
  var page = first_page(tree, 10, 10)
  expect page.offer(tree, 5)
  expect page.hidden_counts() == [(root, 1), (1, 1), (3, 0), (5, 1)]
  expect page.rows == 6
}

test "a reply is refused whole if its ancestors and their markers don't fit" {
  tree = tree_of([root, root, 1, 1, 3, 5])
  var page = first_page(tree, 5, 10)
  expect not page.offer(tree, 5) and page.is_empty()
  expect page.offer(tree, 3) and page.rows == 5
}

test "a last reply takes the row of its marker, even on a full page" {
  tree = tree_of([root, root, root, 1])
  var page = first_page(tree, 3, 2)
  expect page.offer(tree, 1) and page.rows == 3
  expect page.spare_rows(tree, root) == 0 and page.spare_rows(tree, 1) == 0
  expect page.rows_added_by(tree, 2) == 1 and page.rows_added_by(tree, 4) == 0
  expect page.offer(tree, 4) and page.rows == 3
}

test "a full branch leaves room for the others" {
  tree = tree_of([root, root, 1, 1, 1])
  var page = first_page(tree, 10, 3)
  expect page.offer(tree, 3)
  expect not page.offer(tree, 4) and page.spare_rows(tree, 1) == 0
  expect page.offer(tree, 2)
}

test "a removed comment with nothing readable under it is refused" {
  var tree = tree_of([root, root, 2])
  tree.remove(1)
  tree.remove(2)

  var page = first_page(tree, 10, 10)
  expect not page.offer(tree, 1) and page.offer(tree, 2)
}

test "a later page takes only what's behind its own marker" {
  tree = tree_of([root, root, 1, 1, 3, 4])
  var page = Page.new(tree, Set.of([root, 1, 3]), 1, Budget { rows: 10, branch_rows: 10 })
  expect page.hidden_counts() == [(1, 2)]

  for node in [2, 3, 5] { expect not page.offer(tree, node) }
  expect page.offer(tree, 6)
  expect page.into_shown() == Set.of([root, 1, 3, 4, 6])
}

test "a trail's branch may have its limit on top of the trail's own rows, and no other may" {
  tree = tree_of([root, root, 1, 1, 1, 1, 1, 3, 2, 9])
  var page = first_page(tree, 20, 2)
  expect page.take_trail(tree, 8) and page.rows == 5
  expect page.offer(tree, 4) and page.offer(tree, 5) and not page.offer(tree, 6)
  expect not page.offer(tree, 9) and page.offer(tree, 2)
}

test "a trail stops before the first comment that doesn't fit with its marker" {
  tree = tree_of([root, root, 1, 1, 3, 5])
  var page = first_page(tree, 4, 2)
  expect not page.take_trail(tree, 6)
  expect page.hidden_counts() == [(root, 1), (1, 4)] and page.rows == 3
}

test "the end of a trail takes the row of its marker, even on a full page" {
  tree = tree_of([root, 1, 2])
  var page = first_page(tree, 3, 2)
  expect page.take_trail(tree, 3) and page.rows == 3
}
