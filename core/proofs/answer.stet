part of view

spec fn Answer.has_rows_on(self, screen: Screen, tree: Tree) -> Bool {
  every row in @rows {
    match row.content {
      :comment(id) | :placeholder(id) => tree.find(id) is some(node)
        and screen.shown.has(node)
        and row.depth == tree.levels[node] - 1
        and (row.content is :comment(_) or screen.placeholders.has(node))
      :marker(marker) => screen.markers.has(marker.id)
    }
  }
}

spec fn Answer.has_no_others_below(self, screen: Screen, tree: Tree) -> Bool {
  (every node in screen.shown {
    if node != root and tree.parents.get(node) is some(parent) and @has_node(parent, tree) {
      @has_node(node, tree)
    }
  })
    and every id, top in screen.markers {
      if @has_node(top, tree) { @has_marker(id) }
    }
}

spec fn Answer.has_list_on(self, screen: Screen, tree: Tree) -> Bool {
  tree.has_in_order(@removed) and every id in @removed {
    tree.find(id) is some(node) and screen.placeholders.has(node) and not @has_node(node, tree)
  }
}

// Whether this is `before` with its last rows brought up to date, and its nodes and markers to
// match.
spec fn View.has_updated_rows(self, before: View, tree: Tree) -> Bool {
  lost = before.last_call.answer
  @last_used == before.last_used
    and @last_call
      == Call { ..before.last_call, answer: Answer { ..lost, rows: @last_call.answer.rows } }
    and @last_call.answer.rows == lost.rows.filter_map(row => before.row_now(row, tree))
    and (every node: Node {
      @screen.shown.has(node)
        == (before.screen.shown.has(node) and not before.drops_node(node, tree))
    })
    and (every node: Node {
      @screen.placeholders.has(node)
        == (not before.drops_node(node, tree)
          and (before.screen.placeholders.has(node)
            or (lost.has_node(node, tree) and tree.readable.get(node) == false)))
    })
    and every id: MarkerId {
      @screen.markers.get(id)
        == if before.drops_marker(id, tree) { none } else { before.screen.markers.get(id) }
    }
}

spec fn View.has_counts(self, counts: Map<MarkerId, Int>, tree: Tree) -> Bool {
  (every id: MarkerId { counts.has(id) == @last_call.answer.has_marker(id) })
    and every id, hidden in counts {
      @screen.markers.get(id) is some(top)
        and hidden == count_behind(tree, @screen.shown.keys(), top)
    }
}

spec fn View.drops_node(self, node: Node, tree: Tree) -> Bool {
  @last_call.answer.has_node(node, tree)
    and node < tree.parents.size
    and tree.readable_within(node) == 0
}

spec fn View.drops_marker(self, id: MarkerId, tree: Tree) -> Bool {
  @last_call.answer.has_marker(id)
    and @screen.markers.get(id) is some(top)
    and count_behind(tree, @screen.shown.keys(), top) == 0
}

// The rows lose just the nodes and the markers that the view does.
proof fn View.rows_after_update(self, before: View, tree: Tree) {
  spec lost = before.last_call.answer

  require lost.has_rows_on(before.screen, tree)
  require @last_call.answer.rows == lost.rows.filter_map(row => before.row_now(row, tree))

  claim every node: Node {
    @last_call.answer.has_node(node, tree)
      == (lost.has_node(node, tree) and not before.drops_node(node, tree))
  }

  claim every id: MarkerId {
    @last_call.answer.has_marker(id) == (lost.has_marker(id) and not before.drops_marker(id, tree))
  }

  claim every row in @last_call.answer.rows {
    row.respects_removals(tree)
      and before.screen.backs_marker(row, tree)
      and if row.node(tree) is some(node) { row.depth == tree.levels[node] - 1 }
  }

  prove every node in 0..tree.parents.size {
    if tree.readable[node] { tree.readable_within(node) > 0 }
  } by {
    tree.is_counted(node, node)
  }
}

// What's dropped has nothing readable in it, so nothing that's kept is under it or counted it.
proof fn View.view_after_update(self, before: View, tree: Tree) {
  require before.screen.is_sound(tree) and before.screen.has_true_placeholders(tree)
  require before.ends_with_its_answer(tree) and @has_updated_rows(before, tree)
  claim @screen.is_sound(tree)
    and @screen.has_true_placeholders(tree)
    and @ends_with_its_answer(tree)
  claim @lacks_just_dropped_rows(before, tree) and @reaches_the_same(before, tree)
  claim every row in @last_call.answer.rows { @screen.backs_marker(row, tree) }

  @rows_after_update(before, tree)
  prove every node in @screen.shown { node == root or @screen.shown.has(tree.parents[node]) } by {
    if node != root { counts_below_parent(tree, node) }
  }

  prove every _, top in @screen.markers { @screen.shown.has(top) } by {
    has_hidden_reply(tree, before.screen.shown, top)
    tree.readable_in_a_reply(top)
  }

  prove every node in 0..tree.parents.size {
    if tree.readable[node] { tree.readable_within(node) > 0 }
  } by {
    tree.is_counted(node, node)
  }

  prove every top: Node {
    count_behind(tree, @screen.shown.keys(), top)
        == count_behind(tree, before.screen.shown.keys(), top)
      and every node: Node {
        is_behind(tree, @screen.shown.keys(), node, top)
          == is_behind(tree, before.screen.shown.keys(), node, top)
      }
  } by {
    same_behind(tree, @screen.shown, before.screen.shown, top)
  }

  prove every top: Node {
    every node: Node {
      if is_behind(tree, before.screen.shown.keys(), node, top) {
        count_behind(tree, before.screen.shown.keys(), top) > 0
      }
    }
  } by {
    prove range_list(0, tree.readable.size)[node] == node
  }

  prove @last_call.answer.has_rows_on(@screen, tree)
  prove @last_call.answer.has_no_others_below(@screen, tree)
}

// A page's nodes and markers are the newest on its screen, so no others can be under them.
proof fn Answer.page_ends_screen(
  self,
  screen: Screen,
  top: Node,
  earlier: Set<Node>,
  first_marker: MarkerId,
  tree: Tree,
) {
  require is_connected(tree.parents, earlier) and screen.is_sound(tree)
  require screen.gained_just(@rows, earlier, tree) and screen.sent_new_markers(@rows, first_marker)
  require is_outline(@rows, top, screen.markers, tree)
  require every row in @rows { row.respects_removals(tree) }
  require every node in screen.shown {
    earlier.has(node) or tree.readable[node] or screen.placeholders.has(node)
  }

  require every id, node in screen.markers { id >= first_marker or earlier.has(node) }
  require tree.has_in_order(@removed) and every id in @removed {
    tree.find(id) is some(node) and earlier.has(node) and screen.placeholders.has(node)
  }

  claim @ends(screen, tree)

  prove every node in 1..tree.parents.size {
    @has_node(node, tree) == (@rows.count(row => row.is_for(tree.id(node))) > 0)
  }

  prove every node: Node {
    @has_node(node, tree) == (screen.shown.has(node) and not earlier.has(node))
  }

  prove @has_rows_on(screen, tree)
  prove @has_no_others_below(screen, tree)
}

// A new comment is in no view, and doesn't move any other.
pub proof fn View.answer_after_adding(self, before: Tree, tree: Tree) {
  require @screen.is_sound(before) and @ends_with_its_answer(before)
  require before.parents.is_prefix_of(tree.parents) and before.levels.is_prefix_of(tree.levels)
  require every id: CommentId {
    if before.find(id) is some(node) { tree.find(id) == node }
  }

  claim @ends_with_its_answer(tree)
}
