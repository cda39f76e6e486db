// What one reader has been shown of a story, and the markers that they can still expand.

import ./layout { MarkerId, Row }
import ./page { Budget, Page, is_connected }
import ./ranking { Ranking }
import ./search
import ./tree { Node, Tree, root }

pub type View {
  // The nodes that were sent as comments or as placeholders, and the root.
  pub readonly shown: Set<Node>,
  // The node that each marker is under. A marker stands for that node's replies that aren't shown,
  // whatever those are by the time it's expanded, so votes can't make it skip or repeat one.
  pub readonly markers: Map<MarkerId, Node>,
  // The story's next marker id when this view last got a page. Every page uses up at least one, so
  // this is higher for a view that was used more recently.
  pub readonly last_used: Int,
}

// Whether every node that's shown has its ancestors shown, and every marker is under a shown node.
pub spec fn View.is_sound(self, tree: Tree) -> Bool {
  is_connected(tree.parents, @shown) and every _, node in @markers { @shown.has(node) }
}

pub fn View.new() -> View { View { shown: Set.of([root]), markers: Map(), last_used: 0 } }

// Uses a marker up, and returns the node that it was under.
pub fn View.take_marker(edit self, marker: MarkerId) -> Node? { @markers.swap_remove(marker) }

// Returns a page of the hidden replies to `top`, and remembers that the reader has it.
pub fn View.show_replies(
  edit self,
  tree: Tree,
  ranking: Ranking,
  top: Node,
  budget: Budget,
  edit next_marker: MarkerId,
) -> List<Row> {
  proved require @is_sound(tree) and @shown.has(top) and budget.is_usable()
  claim @is_sound(tree)

  var page = Page.new(tree, replace(edit @shown, Set()), top, budget)
  search.fill(edit page, tree, ranking)
  rows = layout.rows(page, tree, next_marker)

  for at in 0..page.slots.size {
    invariant every _, node in @markers { page.shown.has(node) }

    if page.slots.value_at(at).hidden > 0 { @markers[next_marker + at] = page.slots.key_at(at) }
  }

  @last_used = next_marker
  next_marker += page.slots.size
  @shown = page.into_shown()
  rows
}
