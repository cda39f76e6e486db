import ./layout { Row }
import ./tree { Node, Tree }

// Node n + 1 replies to parents[n], and has its own number as its id.
pub fn tree_of(parents: [Node]) -> Tree {
  var tree = Tree.new()
  for at, parent in parents { _ = tree.add(at + 1, parent) }
  tree
}

// Writes rows on one line, with a > for each level of indent. 7 is a comment, (7) is a placeholder,
// and +7 is a marker that hides seven comments.
pub fn outline(rows: [Row]) -> Text {
  words = rows.map(
    row => ">".repeat(row.depth) + match row.content {
      :comment(id) => "{id}"
      :placeholder(id) => "({id})"
      :marker(marker) => "+{marker.hidden}"
    }
  )

  words.join(" ")
}
