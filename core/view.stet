// What one reader has been shown of a story, and the markers that they can still expand.

import ./layout { MarkerId, Row }
import ./page { Budget, Page, count_behind, is_connected }
import ./ranking { Ranking }
import ./search
import ./tree { CommentId, Node, Tree, root }

pub type View {
  // The nodes that were sent as comments or as placeholders, and the root.
  pub readonly shown: Set<Node>,
  // The node that each marker is under. A marker stands for that node's replies that aren't shown,
  // whatever those are by the time it's expanded, so votes can't make it skip or repeat one.
  pub readonly markers: Map<MarkerId, Node>,
  // The story's next marker id when this view last got a page. Every page uses up at least one, so
  // this is higher for a view that was used more recently.
  pub readonly last_used: Int,
}

// Whether every node that's shown has its ancestors shown, and every marker is under a shown node
// of its own.
pub spec fn View.is_sound(self, tree: Tree) -> Bool {
  is_connected(tree.parents, @shown) and every id, node in @markers {
    @shown.has(node) and every other, other_node in @markers { other == id or other_node != node }
  }
}

pub spec fn View.has_markers_below(self, limit: MarkerId) -> Bool {
  every id, _ in @markers { id < limit }
}

// Whether this view has all of `earlier`, and `rows` has one row for each comment that it has
// gained since, and no row for any other.
pub spec fn View.gained_just(self, rows: [Row], earlier: Set<Node>, tree: Tree) -> Bool {
  (every node in earlier { @shown.has(node) }) and every id: CommentId {
    rows.count(row => row.is_for(id))
      == Int(tree.find(id) is some(node) and @shown.has(node) and not earlier.has(node))
  }
}

// Whether `rows` has one row for each of this view's markers from `first_new` up, and no row for
// any other.
pub spec fn View.sent_new_markers(self, rows: [Row], first_new: MarkerId) -> Bool {
  every id: MarkerId {
    rows.count(row => row.is_marker(id)) == Int(id >= first_new and @markers.has(id))
  }
}

// Whether a row that's a marker can be expanded in this view, and has the exact number of readable
// comments that are behind it.
pub spec fn View.backs_marker(self, row: Row, tree: Tree) -> Bool {
  :marker(marker) = row.content else return true
  @markers.get(marker.id) is some(top)
    and marker.hidden == count_behind(tree, @shown.keys(), top)
    and marker.hidden > 0
}

pub fn View.new() -> View { View { shown: Set.of([root]), markers: Map(), last_used: 0 } }

// Uses a marker up, and returns the node that it was under.
pub fn View.take_marker(edit self, marker: MarkerId) -> Node? { @markers.swap_remove(marker) }

// Returns a page of the hidden replies to `top`, and remembers that the reader has it.
pub fn View.show_replies(
  edit self,
  tree: Tree,
  ranking: Ranking,
  top: Node,
  budget: Budget,
  edit next_marker: MarkerId,
) -> List<Row> {
  proved require @is_sound(tree) and @shown.has(top) and budget.is_usable()
  proved require @has_markers_below(next_marker) and every _, node in @markers { node != top }
  claim @is_sound(tree) and @has_markers_below(next_marker) and next_marker > old next_marker
  claim @sent_new_markers(result, old next_marker)
  claim every id: MarkerId {
    id >= old next_marker or @markers.get(id) == (old @markers).get(id)
  }

  claim @gained_just(result, old @shown, tree)
  claim every row in result { row.respects_removals(tree) and @backs_marker(row, tree) }
  claim result.size <= budget.rows

  var page = Page.new(tree, replace(edit @shown, Set()), top, budget)
  search.fill(edit page, tree, ranking)
  rows = layout.rows(page, tree, next_marker)

  for at in 0..page.slots.size {
    invariant every id: MarkerId {
      @markers.get(id)
        == if page.has_marker_at(id - next_marker) and id - next_marker < at {
          some(page.slots.key_at(id - next_marker))
        } else {
          (old @markers).get(id)
        }
    }

    if page.slots.value_at(at).hidden > 0 { @markers[next_marker + at] = page.slots.key_at(at) }
  }

  @last_used = next_marker
  next_marker += page.slots.size
  @shown = page.into_shown()
  rows
}
