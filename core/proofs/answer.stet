part of view

spec fn View.has_last_rows(self, tree: Tree) -> Bool {
  every row in @last_answer.rows {
    match row.content {
      :comment(id) | :placeholder(id) => tree.find(id) is some(node)
        and @screen.shown.has(node)
        and row.depth == tree.levels[node] - 1
        and (row.content is :comment(_) or @screen.placeholders.has(node))
      :marker(marker) => @screen.markers.has(marker.id)
    }
  }
}

spec fn View.has_only_last_rows_below(self, tree: Tree) -> Bool {
  (every node in @screen.shown {
    if node != root
        and tree.parents.get(node) is some(parent)
        and @last_answer.has_node(parent, tree) {
      @last_answer.has_node(node, tree)
    }
  })
    and every id, top in @screen.markers {
      if @last_answer.has_node(top, tree) { @last_answer.has_marker(id) }
    }
}

spec fn View.has_last_list(self, tree: Tree) -> Bool {
  tree.has_in_order(@last_answer.removed) and every id in @last_answer.removed {
    tree.find(id) is some(node)
      and @screen.placeholders.has(node)
      and not @last_answer.has_node(node, tree)
  }
}

// Whether this is `before` with its last rows brought up to date, and its nodes and markers to
// match.
spec fn View.has_updated_rows(self, before: View, tree: Tree) -> Bool {
  lost = before.last_answer
  @last_used == before.last_used
    and @last_target == before.last_target
    and @receipt_passed == before.receipt_passed
    and @last_answer == Answer { ..lost, rows: @last_answer.rows }
    and @last_answer.rows == lost.rows.filter_map(row => before.row_now(row, tree))
    and (every node: Node {
      @screen.shown.has(node)
        == (before.screen.shown.has(node) and not before.drops_node(node, tree))
    })
    and (every node: Node {
      @screen.placeholders.has(node)
        == (not before.drops_node(node, tree)
          and (before.screen.placeholders.has(node)
            or (lost.has_node(node, tree) and tree.readable.get(node) == false)))
    })
    and every id: MarkerId {
      @screen.markers.get(id)
        == if before.drops_marker(id, tree) { none } else { before.screen.markers.get(id) }
    }
}

spec fn View.has_counts(self, counts: Map<MarkerId, Int>, tree: Tree) -> Bool {
  (every id: MarkerId { counts.has(id) == @last_answer.has_marker(id) })
    and every id, hidden in counts {
      @screen.markers.get(id) is some(top)
        and hidden == count_behind(tree, @screen.shown.keys(), top)
    }
}

spec fn View.drops_node(self, node: Node, tree: Tree) -> Bool {
  @last_answer.has_node(node, tree) and node < tree.parents.size and tree.readable_within(node) == 0
}

spec fn View.drops_marker(self, id: MarkerId, tree: Tree) -> Bool {
  @last_answer.has_marker(id)
    and @screen.markers.get(id) is some(top)
    and count_behind(tree, @screen.shown.keys(), top) == 0
}

// The rows lose just the nodes and the markers that the view does.
proof fn View.rows_after_update(self, before: View, tree: Tree) {
  spec lost = before.last_answer

  require before.has_last_rows(tree)
  require @last_answer.rows == lost.rows.filter_map(row => before.row_now(row, tree))

  claim every node: Node {
    @last_answer.has_node(node, tree)
      == (lost.has_node(node, tree) and not before.drops_node(node, tree))
  }

  claim every id: MarkerId {
    @last_answer.has_marker(id) == (lost.has_marker(id) and not before.drops_marker(id, tree))
  }

  claim every row in @last_answer.rows {
    row.respects_removals(tree)
      and before.screen.backs_marker(row, tree)
      and if row.node(tree) is some(node) { row.depth == tree.levels[node] - 1 }
  }

  prove every node in 0..tree.parents.size {
    if tree.readable[node] { tree.readable_within(node) > 0 }
  } by {
    tree.is_counted(node, node)
  }
}

// What's dropped has nothing readable in it, so nothing that's kept is under it or counted it.
proof fn View.view_after_update(self, before: View, tree: Tree) {
  require before.screen.is_sound(tree) and before.screen.has_true_placeholders(tree)
  require before.ends_with_its_answer(tree) and @has_updated_rows(before, tree)
  claim @screen.is_sound(tree)
    and @screen.has_true_placeholders(tree)
    and @ends_with_its_answer(tree)
  claim @lacks_just_dropped_rows(before, tree) and @reaches_the_same(before, tree)
  claim every row in @last_answer.rows { @screen.backs_marker(row, tree) }

  @rows_after_update(before, tree)
  prove every node in @screen.shown { node == root or @screen.shown.has(tree.parents[node]) } by {
    if node != root { counts_below_parent(tree, node) }
  }

  prove every _, top in @screen.markers { @screen.shown.has(top) } by {
    has_hidden_reply(tree, before.screen.shown, top)
    tree.readable_in_a_reply(top)
  }

  prove every node in 0..tree.parents.size {
    if tree.readable[node] { tree.readable_within(node) > 0 }
  } by {
    tree.is_counted(node, node)
  }

  prove every top: Node {
    count_behind(tree, @screen.shown.keys(), top)
        == count_behind(tree, before.screen.shown.keys(), top)
      and every node: Node {
        is_behind(tree, @screen.shown.keys(), node, top)
          == is_behind(tree, before.screen.shown.keys(), node, top)
      }
  } by {
    same_behind(tree, @screen.shown, before.screen.shown, top)
  }

  prove every top: Node {
    every node: Node {
      if is_behind(tree, before.screen.shown.keys(), node, top) {
        count_behind(tree, before.screen.shown.keys(), top) > 0
      }
    }
  } by {
    prove range_list(0, tree.readable.size)[node] == node
  }
}

// A page's nodes and markers are the newest in its view, so no others can be under them.
pub proof fn View.page_ends_view(
  self,
  top: Node,
  earlier: Set<Node>,
  first_marker: MarkerId,
  tree: Tree,
) {
  spec rows = @last_answer.rows

  require is_connected(tree.parents, earlier) and @screen.is_sound(tree)
  require @screen.gained_just(rows, earlier, tree) and @screen.sent_new_markers(rows, first_marker)
  require is_outline(rows, top, @screen.markers, tree)
  require every row in rows { row.respects_removals(tree) }
  require every node in @screen.shown {
    earlier.has(node) or tree.readable[node] or @screen.placeholders.has(node)
  }

  require every id, node in @screen.markers { id >= first_marker or earlier.has(node) }
  require tree.has_in_order(@last_answer.removed) and every id in @last_answer.removed {
    tree.find(id) is some(node) and earlier.has(node) and @screen.placeholders.has(node)
  }

  claim @ends_with_its_answer(tree)

  prove every node in 1..tree.parents.size {
    @last_answer.has_node(node, tree) == (rows.count(row => row.is_for(tree.id(node))) > 0)
  }

  prove every node: Node {
    @last_answer.has_node(node, tree) == (@screen.shown.has(node) and not earlier.has(node))
  }

  prove @has_last_rows(tree)
  prove @has_only_last_rows_below(tree)
}

// A new comment is in no view, and doesn't move any other.
pub proof fn View.answer_after_adding(self, before: Tree, tree: Tree) {
  require @screen.is_sound(before) and @ends_with_its_answer(before)
  require before.parents.is_prefix_of(tree.parents) and before.levels.is_prefix_of(tree.levels)
  require every id: CommentId {
    if before.find(id) is some(node) { tree.find(id) == node }
  }

  claim @ends_with_its_answer(tree)
}
