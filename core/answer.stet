// A view's last answer, which is kept in case it never reaches the reader's screen.

part of view

// Names an answer, and so all that's on a screen that has applied it.
pub type Receipt = Serial

// What a reader gets for an opening, an expansion, a reveal or a resend.
pub data Answer {
  receipt: Receipt,
  // These go after all that the reader has under `parent`, or at the top level if that's none.
  rows: List<Row> = [],
  parent: CommentId? = none,
  // The marker that stood there, which the rows replace.
  used_marker: MarkerId? = none,
  // The comments of earlier pages that become placeholders, in the order they were added.
  removed: List<CommentId> = [],
  // Whether the call had a target, and the view has that in full. If it falls short, revealing the
  // target goes on from here.
  is_reached: Bool = false,
  // Whether it started the view, and so replaces the whole screen.
  started_view: Bool = false,
}

// An opening, an expansion or a reveal that succeeded, with all that it takes to resend its answer.
pub data Call {
  answer: Answer,
  // The comment that it went toward, if any.
  target: Node?,
  // An opening has none.
  receipt_passed: Receipt?,
}

// Whether this has the rows and the list of `other`, apart from its markers' counts.
pub fn Answer.repeats(self, other: Answer) -> Bool {
  claim never panics
  claim result
    == (@removed == other.removed and @rows.size == other.rows.size and every at, row in @rows {
      row.depth == other.rows[at].depth and match row.content {
        :marker(marker) => other.rows[at].is_marker(marker.id)
        else => row.content == other.rows[at].content
      }
    })

  if @removed != other.removed or @rows.size != other.rows.size { return false }
  for at, row in @rows {
    if row.uncounted() != other.rows[at].uncounted() { return false }
  }

  true
}

pub spec fn Answer.has_node(self, node: Node, tree: Tree) -> Bool {
  @rows.any(row => row.node(tree) == node)
}

pub spec fn Answer.has_marker(self, id: MarkerId) -> Bool { @rows.any(row => row.is_marker(id)) }

pub spec fn View.ends_with_its_answer(self, tree: Tree) -> Bool {
  @last_call.answer.ends(@screen, tree)
}

// Whether `screen` has all that this answer sent, and nothing under those rows but each other.
spec fn Answer.ends(self, screen: Screen, tree: Tree) -> Bool {
  opaque

  @has_rows_on(screen, tree) and @has_no_others_below(screen, tree) and @has_list_on(screen, tree)
}

// What a row that this view was sent would have to say now, or none if it couldn't be sent.
pub spec fn View.row_now(self, row: Row, tree: Tree) -> Row? {
  content: Content = match row.content {
    :comment(id) | :placeholder(id) => {
      node = try tree.find(id)
      if tree.readable[node] {
        :comment(id)
      } else if count_within(tree.parents, tree.readable, node) > 0 {
        :placeholder(id)
      } else {
        return none
      }
    }
    :marker(marker) => {
      hidden = count_behind(tree, @screen.shown.keys(), try @screen.markers.get(marker.id))
      if hidden == 0 { return none }
      :marker(Marker { id: marker.id, hidden })
    }
  }

  Row { depth: row.depth, content }
}

// Whether this view is `before`, less just the rows that its last answer has lost since.
pub spec fn View.lacks_just_dropped_rows(self, before: View, tree: Tree) -> Bool {
  (every node: Node {
    @screen.shown.has(node)
      == (@last_call.answer.has_node(node, tree)
        or (before.screen.shown.has(node) and not before.last_call.answer.has_node(node, tree)))
  })
    and every id: MarkerId {
      @screen.markers.has(id)
        == (@last_call.answer.has_marker(id)
          or (before.screen.markers.has(id) and not before.last_call.answer.has_marker(id)))
    }
}

// Whether every readable comment is just where it was in `before`, shown or behind the same marker.
pub spec fn View.reaches_the_same(self, before: View, tree: Tree) -> Bool {
  every node: Node {
    (if tree.readable.get(node) == true {
      @screen.shown.has(node) == before.screen.shown.has(node)
    })
      and every id: MarkerId {
        @screen.hides(id, node, tree) == before.screen.hides(id, node, tree)
      }
  }
}

// Whether a screen that holds `receipt` has just what this view has.
pub fn View.is_in_step(self, receipt: Receipt) -> Bool { receipt == @last_call.answer.receipt }

// Whether the last answer would bring a screen that holds `receipt` into step.
pub fn View.can_resend_to(self, receipt: Receipt?) -> Bool {
  @last_call.answer.started_view or (receipt is some(held) and @last_call.receipt_passed == held)
}

// Makes the last answer true of the story as it is now, without choosing its page again. The view
// changes to match, as if the reader had been sent this one in the first place. If more than
// counts has changed, it gets `new_receipt`, since a screen with the earlier one no longer matches.
pub fn View.update_answer(edit self, tree: Tree, new_receipt: Receipt) {
  spec lost = old @last_call.answer

  proved require @screen.is_sound(tree)
    and @screen.has_true_placeholders(tree)
    and @ends_with_its_answer(tree)
  claim never panics
  claim @screen.is_sound(tree)
    and @screen.has_true_placeholders(tree)
    and @ends_with_its_answer(tree)
  claim @last_used == old @last_used
    and @last_call == Call { ..old @last_call, answer: @last_call.answer }
  claim every id, top in @screen.markers { (old @screen.markers).get(id) == top }
  claim @lacks_just_dropped_rows(old self, tree) and @reaches_the_same(old self, tree)
  claim every node in @screen.shown { @screen.has_in_full(node) == tree.readable[node] }
  claim @last_call.answer.rows == lost.rows.filter_map(row => (old self).row_now(row, tree))
  claim every row in @last_call.answer.rows {
    row.respects_removals(tree) and @screen.backs_marker(row, tree)
  }

  claim @last_call.answer.parent == lost.parent
    and @last_call.answer.used_marker == lost.used_marker
    and @last_call.answer.started_view == lost.started_view
  claim @last_call.answer.is_reached
    == (@last_call.target is some(node) and @screen.has_in_full(node))
  claim @last_call.answer.receipt
    == if @last_call.answer.repeats(lost) { lost.receipt } else { new_receipt }
  claim if @last_call.answer.repeats(lost) { @screen.is_same_as(old @screen) }
  claim tree.has_in_order(@last_call.answer.removed)
  claim every id: CommentId {
    @last_call.answer.removed.has(id)
      == (lost.removed.has(id)
        or (tree.find(id) is some(node)
          and (old @screen).has_in_full(node)
          and not tree.readable[node]
          and not lost.has_node(node, tree)))
  }

  earlier = @last_call.answer
  @update_rows(tree)
  proof @rows_after_update(old self, tree)
  proof @view_after_update(old self, tree)
  @list_new_removals(tree)
  prove if @last_call.answer.repeats(lost) { @screen.is_same_as(old @screen) } by {
    prove every node: Node { @screen.shown.has(node) == (old @screen).shown.has(node) }
    prove every node in @screen.shown {
      if lost.has_node(node, tree) { @screen.has_in_full(node) == (old @screen).has_in_full(node) }
    }

    prove every node in 1..tree.parents.size {
      @last_call.answer.removed.has(tree.id(node)) == lost.removed.has(tree.id(node))
    }

    prove every node: Node { @screen.has_in_full(node) == (old @screen).has_in_full(node) }
  }

  @last_call.answer.is_reached =
    @last_call.target is some(node) and @screen.shown.has(node) and tree.is_readable(node)
  if not @last_call.answer.repeats(earlier) { @last_call.answer.receipt = new_receipt }
}

// Updates the last answer's rows, and takes those that are left out from the view too.
fn View.update_rows(edit self, tree: Tree) {
  proved require @screen.is_sound(tree)
    and @screen.has_true_placeholders(tree)
    and @ends_with_its_answer(tree)
  claim never panics
  claim @has_updated_rows(old self, tree)

  nodes = Set.of(@last_call.answer.rows.filter_map(row => node_of(row, tree)))
  counts = @recount_markers(nodes, tree)
  var rows = List<Row>()
  rows.reserve(@last_call.answer.rows.size)
  for at, row in @last_call.answer.rows {
    invariant rows == @last_call.answer.rows[..at].filter_map(done => @row_now(done, tree))

    if @updated(row, counts, tree) is some(kept) { rows.push(kept) }
  }

  @screen.drop_empty_markers(counts)
  @screen.take_back_removed(nodes, tree)
  @last_call.answer.rows = rows
}

// Counts what's now behind each marker of the last page, which has these nodes.
fn View.recount_markers(self, nodes: Set<Node>, tree: Tree) -> Map<MarkerId, Int> {
  proved require @screen.is_sound(tree)
    and @last_call.answer.has_rows_on(@screen, tree)
    and @last_call.answer.has_no_others_below(@screen, tree)
  proved require every node: Node { nodes.has(node) == @last_call.answer.has_node(node, tree) }
  claim never panics
  claim @has_counts(result, tree)

  on_page = count_hidden_under_each(tree, nodes)
  var counts = Map<MarkerId, Int>()
  for at, row in @last_call.answer.rows {
    invariant every id: MarkerId {
      counts.has(id) == @last_call.answer.rows[..at].any(done => done.is_marker(id))
    }

    invariant every id, hidden in counts {
      @screen.markers.get(id) is some(node)
        and hidden == count_behind(tree, @screen.shown.keys(), node)
    }

    :marker(marker) = row.content else continue
    top = @screen.markers[marker.id]
    prove if nodes.has(top) {
      count_behind(tree, nodes.keys(), top) == count_behind(tree, @screen.shown.keys(), top)
    } by {
      same_behind(tree, nodes, @screen.shown, top)
    }

    // Only the outermost marker stands beside comments of earlier pages, and needs the whole view.
    counts[marker.id] = on_page.get(top) else count_hidden(tree, @screen.shown, top)
  }

  counts
}

// Adds to the last answer's list, and keeps what's there, since any resend may be lost too.
fn View.list_new_removals(edit self, tree: Tree) {
  proved require @screen.is_sound(tree)
    and @screen.has_true_placeholders(tree)
    and @ends_with_its_answer(tree)
  proved require every node in @screen.shown {
    if @last_call.answer.has_node(node, tree) { @screen.has_in_full(node) == tree.readable[node] }
  }

  claim never panics
  claim @screen.has_true_placeholders(tree) and @ends_with_its_answer(tree)
  claim identical(@screen.shown, old @screen.shown)
    and identical(@screen.markers, old @screen.markers)
  claim identical(self, View {
    ..old self,
    screen: @screen,
    last_call: Call {
      ..old @last_call,
      answer: Answer { ..old @last_call.answer, removed: @last_call.answer.removed },
    },
  })

  claim every node in @screen.shown { @screen.has_in_full(node) == tree.readable[node] }
  claim tree.has_in_order(@last_call.answer.removed)
  claim every id: CommentId {
    @last_call.answer.removed.has(id)
      == ((old @last_call.answer).removed.has(id)
        or (tree.find(id) is some(node)
          and (old @screen).has_in_full(node)
          and not tree.readable[node]))
  }

  removed = @screen.take_removals(tree)
  if removed.is_empty() { return }

  @last_call.answer.removed.append(removed)
  @last_call.answer.removed.sort_by_int(id => tree.node(id))
}

// Returns none if the row no longer stands for anything readable.
fn View.updated(self, row: Row, counts: Map<MarkerId, Int>, tree: Tree) -> Row? {
  proved require @last_call.answer.has_rows_on(@screen, tree)
    and @last_call.answer.rows.has(row)
    and @has_counts(counts, tree)
  claim never panics
  claim result == @row_now(row, tree)

  match row.content {
    :comment(id) | :placeholder(id) => {
      node = tree.node(id)
      prove if tree.readable[node] { tree.readable_within(node) > 0 } by {
        tree.is_counted(node, node)
      }

      if tree.readable_within(node) == 0 { return none }
      layout.row_of(tree, node)
    }
    :marker(marker) => {
      hidden = counts[marker.id]
      if hidden == 0 { return none }
      Row { ..row, content: :marker(Marker { ..marker, hidden }) }
    }
  }
}

fn node_of(row: Row, tree: Tree) -> Node? {
  match row.content {
    :comment(id) | :placeholder(id) => tree.node(id)
    :marker(_) => none
  }
}
