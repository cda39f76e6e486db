// A view's last answer, which is kept in case it never reaches the reader's screen.

part of view

// What a reader got for an opening, an expansion or a reveal.
pub data Answer {
  // These go after all that the reader has under `parent`, or at the top level if that's none.
  rows: List<Row> = [],
  parent: CommentId? = none,
  // The marker that stood there, which the rows replace.
  used_marker: MarkerId? = none,
  // The comments of earlier pages that become placeholders, in the order they were added.
  removed: List<CommentId> = [],
  // Whether the call had a target, and the view has that in full.
  is_reached: Bool = false,
  // Whether it started the view, and so replaces the whole screen.
  started_view: Bool = false,
}

pub fn View.keep_answer(edit self, take answer: Answer, target: Node? = none) {
  @last_answer = answer
  @last_target = target
}

// Makes the last answer true of the story as it is now, without choosing its page again. The view
// changes to match, as if the reader had been sent this one in the first place.
pub fn View.update_answer(edit self, tree: Tree) {
  nodes = Set.of(@last_answer.rows.filter_map(row => node_of(row, tree)))
  counts = @recount_markers(nodes, tree)
  @last_answer.rows = @last_answer.rows.filter_map(row => updated(row, counts, tree))
  for marker, hidden in counts {
    if hidden == 0 { _ = @take_marker(marker) }
  }

  @take_back_removed(nodes, tree)
  @list_new_removals(tree)
  @last_answer.is_reached =
    @last_target is some(node) and @shown.has(node) and tree.is_readable(node)
}

// Counts what's now behind each marker of the last page, which has these nodes.
fn View.recount_markers(self, nodes: Set<Node>, tree: Tree) -> Map<MarkerId, Int> {
  on_page = count_hidden_under_each(tree, nodes)
  var counts = Map<MarkerId, Int>()
  for row in @last_answer.rows {
    :marker(marker) = row.content else continue
    top = @markers[marker.id]

    // Only the outermost marker stands beside comments of earlier pages, and needs the whole view.
    counts[marker.id] = on_page.get(top) else count_hidden(tree, @shown, top)
  }

  counts
}

// Remembers that the reader gets each removed one of `nodes` as a placeholder, or not at all. One
// that's left out mustn't stay in the view, or a later reply would be revealed without it.
fn View.take_back_removed(edit self, nodes: Set<Node>, tree: Tree) {
  for node in nodes {
    if tree.readable_within(node) == 0 {
      @shown.swap_remove(node)
      @placeholders.swap_remove(node)
    } else if not tree.is_readable(node) {
      @placeholders.add(node)
    }
  }
}

// Adds to the last answer's list, and keeps what's there, since any resend may be lost too.
fn View.list_new_removals(edit self, tree: Tree) {
  removed = @take_removals(tree)
  if removed.is_empty() { return }

  @last_answer.removed.append(removed)
  @last_answer.removed.sort_by_int(id => tree.node(id))
}

// Returns none if the row no longer stands for anything readable.
fn updated(row: Row, counts: Map<MarkerId, Int>, tree: Tree) -> Row? {
  match row.content {
    :comment(id) | :placeholder(id) => {
      node = tree.node(id)
      if tree.readable_within(node) == 0 { return none }
      layout.row_of(tree, node)
    }
    :marker(marker) => {
      hidden = counts[marker.id]
      if hidden == 0 { return none }
      Row { ..row, content: :marker(Marker { ..marker, hidden }) }
    }
  }
}

fn node_of(row: Row, tree: Tree) -> Node? {
  match row.content {
    :comment(id) | :placeholder(id) => tree.node(id)
    :marker(_) => none
  }
}
