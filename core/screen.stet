// What one reader has been shown of a story, and the markers that they can still expand.

part proofs/screen

import ./behind {
  all_under_root, count_behind, hidden_under_nearest, is_behind, is_connected, is_in_hidden_reply,
  nearest_shown, reply_toward,
}
import ./layout { MarkerId, Row, is_outline }
import ./page { Budget, Page, extra_rows, goes_toward }
import ./ranking { Ranking }
import ./search
import ./serial { Serial, take_serials }
import ./tree { CommentId, Node, Tree, root }

// What a reader has once they've applied every answer of their view.
pub type Screen {
  // The nodes that were sent as comments or as placeholders, and the root.
  pub readonly shown: Set<Node>,
  // The nodes that the reader knows were removed, from a placeholder's row or any answer's list.
  pub readonly placeholders: Set<Node>,
  // The node that each marker is under. A marker stands for that node's replies that aren't shown,
  // whatever those are by the time it's expanded, so votes can't make it skip or repeat one.
  pub readonly markers: Map<MarkerId, Node>,
}

// Whether every node that's shown has its ancestors shown, and every marker is under a shown node
// of its own.
pub spec fn Screen.is_sound(self, tree: Tree) -> Bool {
  is_connected(tree.parents, @shown) and every id, node in @markers {
    @shown.has(node) and every other, other_node in @markers { other == id or other_node != node }
  }
}

pub spec fn Screen.has_markers_below(self, limit: MarkerId) -> Bool {
  every id, _ in @markers { id < limit }
}

// Whether the reader was sent `node` as a comment, and hasn't been told that it was removed.
pub spec fn Screen.has_in_full(self, node: Node) -> Bool {
  node != root and @shown.has(node) and not @placeholders.has(node)
}

// Whether every placeholder stands for a comment that's shown, and that really was removed.
pub spec fn Screen.has_true_placeholders(self, tree: Tree) -> Bool {
  every node in @placeholders { @shown.has(node) and tree.readable.get(node) == false }
}

// Whether both screens have the same comments, placeholders and markers.
pub spec fn Screen.is_same_as(self, other: Screen) -> Bool {
  (every node: Node {
    @shown.has(node) == other.shown.has(node) and @has_in_full(node) == other.has_in_full(node)
  }) and every id: MarkerId { @markers.get(id) == other.markers.get(id) }
}

// Whether `rows` keeps the rules, as a page of the replies to `top` for a reader who had the nodes
// in `earlier`, and who may be going to a target.
pub spec fn Screen.is_good_page(
  self,
  rows: [Row],
  top: Node,
  target: Node?,
  earlier: Set<Node>,
  budget: Budget,
  tree: Tree,
) -> Bool {
  @gained_just(rows, earlier, tree)
    and is_outline(rows, top, @markers, tree)
    and @keeps_budget(rows, top, target, budget, tree)
    and (@falls_short_of(target) or @spends_budget(rows, top, target, earlier, budget, tree))
    and (if target is some(node) { goes_toward(tree, @shown, earlier, top, node, budget) })
    and @hides_once(tree)
    // A page makes progress, since it's never just a marker.
    and (rows.is_empty() or rows.any(row => row.content is not :marker(_)))
    and every row in rows { row.respects_removals(tree) and @backs_marker(row, tree) }
}

// Whether this screen has all of `earlier`, and `rows` has one row for each comment that it has
// gained since, and no row for any other.
pub spec fn Screen.gained_just(self, rows: [Row], earlier: Set<Node>, tree: Tree) -> Bool {
  (every node in earlier { @shown.has(node) }) and every id: CommentId {
    rows.count(row => row.is_for(id))
      == Int(tree.find(id) is some(node) and @shown.has(node) and not earlier.has(node))
  }
}

// Whether `rows` has one row for each of this screen's markers from `first_new` up, and no row for
// any other.
pub spec fn Screen.sent_new_markers(self, rows: [Row], first_new: MarkerId) -> Bool {
  every id: MarkerId {
    rows.count(row => row.is_marker(id)) == Int(id >= first_new and @markers.has(id))
  }
}

// Whether a row that's a marker can be expanded on this screen, and has the exact number of
// readable comments that are behind it.
pub spec fn Screen.backs_marker(self, row: Row, tree: Tree) -> Bool {
  :marker(marker) = row.content else return true
  @markers.get(marker.id) is some(top)
    and marker.hidden == count_behind(tree, @shown.keys(), top)
    and marker.hidden > 0
}

// Whether a page of the replies to `top` keeps to both of a budget's limits. Only the branch of a
// target has any extra rows.
pub spec fn Screen.keeps_budget(
  self,
  rows: [Row],
  top: Node,
  target: Node?,
  budget: Budget,
  tree: Tree,
) -> Bool {
  rows.size <= budget.rows and every head: Node {
    rows.count(row => row.branch(top, @markers, tree) == head)
      <= budget.branch_rows + extra_rows(tree, top, target, head)
  }
}

// Whether a readable reply to `top`, or to anything on its page, is only hidden if the page or that
// branch has fewer than two rows left. Two are enough for the reply and a marker of its own.
pub spec fn Screen.spends_budget(
  self,
  rows: [Row],
  top: Node,
  target: Node?,
  earlier: Set<Node>,
  budget: Budget,
  tree: Tree,
) -> Bool {
  every node, parent in tree.parents {
    if tree.readable[node]
        and not @shown.has(node)
        and (parent == top or (@shown.has(parent) and not earlier.has(parent))) {
      rows.size + 2 > budget.rows
        or (reply_toward(tree.parents, parent, top) is some(head)
          and rows.count(row => row.branch(top, @markers, tree) == head) + 2
            > budget.branch_rows + extra_rows(tree, top, target, head))
    }
  }
}

pub spec fn Screen.falls_short_of(self, target: Node?) -> Bool {
  target is some(node) and not @shown.has(node)
}

// Whether `node` is a readable comment that's behind one of this screen's markers.
pub spec fn Screen.hides(self, marker: MarkerId, node: Node, tree: Tree) -> Bool {
  @markers.get(marker) is some(top) and is_behind(tree, @shown.keys(), node, top)
}

pub spec fn Screen.has_in_reach(self, node: Node, tree: Tree) -> Bool {
  @shown.has(node) or any id, _ in @markers { @hides(id, node, tree) }
}

// Whether nothing that's behind a marker is also shown, or also behind another.
pub spec fn Screen.hides_once(self, tree: Tree) -> Bool {
  every node: Node {
    every id, _ in @markers {
      if @hides(id, node, tree) {
        not @shown.has(node)
          and every other, _ in @markers { other == id or not @hides(other, node, tree) }
      }
    }
  }
}

// Whether `node` is a readable comment that's shown and isn't in `earlier`, or that's behind one of
// the markers from `first_new` up.
pub spec fn Screen.was_offered(
  self,
  node: Node,
  earlier: Set<Node>,
  first_new: MarkerId,
  tree: Tree,
) -> Bool {
  (tree.readable.get(node) == true and @shown.has(node) and not earlier.has(node))
    or any id, _ in @markers { id >= first_new and @hides(id, node, tree) }
}

// Whether the readable comments that are new on this screen or behind its new markers are just
// those that were hidden under `top`. Its new placeholders come from there too.
pub spec fn Screen.drew_on(
  self,
  top: Node,
  earlier: Set<Node>,
  first_new: MarkerId,
  tree: Tree,
) -> Bool {
  (every node: Node {
    @was_offered(node, earlier, first_new, tree) == is_behind(tree, earlier.keys(), node, top)
  })
    and every node in @shown {
      earlier.has(node) or is_in_hidden_reply(tree, earlier.keys(), node, top)
    }
}

// Whether the marker `used` is gone, the others are as they were in `before`, and the new ones are
// just those in `rows`.
pub spec fn Screen.replaces_marker(
  self,
  rows: [Row],
  used: MarkerId?,
  before: Screen,
  first_new: MarkerId,
  tree: Tree,
) -> Bool {
  @sent_new_markers(rows, first_new) and every id: MarkerId {
    if used == id {
      not @markers.has(id)
    } else if id < first_new {
      @markers.get(id) == before.markers.get(id)
        and every node: Node { @hides(id, node, tree) == before.hides(id, node, tree) }
    }
  }
}

pub spec fn Screen.shows_in_full(self, id: CommentId, tree: Tree) -> Bool {
  tree.find(id) is some(node) and @has_in_full(node)
}

// Whether `removed` is the right list to send with `rows`, to a reader who had `before`.
pub spec fn Screen.lists_removals(
  self,
  rows: [Row],
  removed: [CommentId],
  before: Screen,
  tree: Tree,
) -> Bool {
  // The list has just the removed comments that the reader had in full, once each and in order.
  tree.has_in_order(removed) and every id: CommentId {
    removed.has(id) == (before.shows_in_full(id, tree) and tree.is_removed(id))
      // What the reader has in full is what they were sent in full, less what they were told of.
      and @shows_in_full(id, tree)
        == (rows.any(row => row.content == :comment(id))
          or (before.shows_in_full(id, tree) and not removed.has(id)))
      // No removed comment is left in full on their screen.
      and not (@shows_in_full(id, tree) and tree.is_removed(id))
  }
}

pub fn Screen.new() -> Screen {
  Screen { shown: Set.of([root]), placeholders: Set(), markers: Map() }
}

pub fn Screen.drop_marker(edit self, marker: MarkerId) { @markers.swap_remove(marker) }

// Drops each marker whose count is 0, and leaves those that weren't counted.
pub fn Screen.drop_empty_markers(edit self, counts: Map<MarkerId, Int>) {
  claim identical(self, Screen { ..old self, markers: @markers })
  claim every id: MarkerId {
    @markers.get(id) == if counts.get(id) == 0 { none } else { (old @markers).get(id) }
  }

  for marker, hidden in counts {
    if hidden == 0 { @drop_marker(marker) }
  }
}

pub fn Screen.marker_under(self, node: Node) -> MarkerId? {
  claim every id: MarkerId {
    if result == id { @markers.get(id) == node }
  }

  claim if result is none {
    every _, top in @markers { top != node }
  }

  @markers.filter_map((id, top) => if top == node { some(id) } else { none }).first()
}

// Returns the nearest of `node` and its ancestors that's shown.
pub fn Screen.nearest_to(self, tree: Tree, node: Node) -> Node {
  proved require is_connected(tree.parents, @shown) and node < tree.parents.size
  claim never panics
  claim result == nearest_shown(tree, @shown, node) and @shown.has(result)

  var at = node
  while not @shown.has(at) { at = tree.parent(at) }
  at
}

// Most views never get a second page, so they needn't keep room for one.
pub fn Screen.shrink_to_fit(edit self) {
  claim identical(self, Screen { ..old self, shown: @shown })
  claim @shown.keys() == (old @shown).keys()
  claim every node: Node { @shown.has(node) == (old @shown).has(node) }

  @shown.shrink_to_fit()
}

// Returns the removed comments that the reader still has in full, in the order they were added, and
// remembers that the reader was told. It looks only at this screen's nodes, so removals elsewhere
// cost it nothing, and a removal needn't visit any view.
pub fn Screen.take_removals(edit self, tree: Tree) -> List<CommentId> {
  proved require @is_sound(tree)
  claim never panics
  claim identical(self, Screen { ..old self, placeholders: @placeholders })
  claim if (old self).has_true_placeholders(tree) { @has_true_placeholders(tree) }
  claim every node: Node {
    @placeholders.has(node)
      == ((old @placeholders).has(node)
        or ((old self).has_in_full(node) and not tree.readable[node]))
  }

  claim every id: CommentId {
    result.has(id)
      == (tree.find(id) is some(node) and (old self).has_in_full(node) and not tree.readable[node])
  }

  claim tree.has_in_order(result)

  var removed = List<Node>()
  for at in 0..@shown.size {
    invariant every node: Node {
      removed.has(node)
        == (@shown.position(node) is some(place)
          and place < at
          and @has_in_full(node)
          and not tree.readable[node])
    }

    node = @shown.key_at(at)
    if node != root and not tree.is_readable(node) and not @placeholders.has(node) {
      removed.push(node)
    }
  }

  @placeholders.extend(removed)
  removed.sort()
  prove removed.all_distinct(node => node)
  prove every node in removed { root < node < tree.parents.size }
  removed.map(node => tree.id(node))
}

// Returns a page of the hidden replies to `top`, and remembers that the reader has it. A target has
// to be a readable comment that's in one of those replies.
pub fn Screen.show_replies(
  edit self,
  tree: Tree,
  ranking: Ranking,
  top: Node,
  target: Node?,
  budget: Budget,
  edit next_serial: Serial,
) -> List<Row> {
  proved require @is_sound(tree)
    and @shown.has(top)
    and budget.is_usable()
    and ranking.matches(tree)
  proved require @has_markers_below(next_serial) and every _, node in @markers { node != top }
  proved require if target is some(node) { is_behind(tree, @shown.keys(), node, top) }
  claim @is_sound(tree) and @has_markers_below(next_serial) and next_serial > old next_serial
  claim @sent_new_markers(result, old next_serial)
  claim every id: MarkerId {
    id >= old next_serial or @markers.get(id) == (old @markers).get(id)
  }

  claim @is_good_page(result, top, target, old @shown, budget, tree)
  claim @drew_on(top, old @shown, old next_serial, tree)
  claim every id, _ in old @markers {
    every node: Node { @hides(id, node, tree) == (old self).hides(id, node, tree) }
  }

  claim if (old self).has_true_placeholders(tree) { @has_true_placeholders(tree) }
  claim every node: Node {
    @placeholders.has(node)
      == ((old @placeholders).has(node)
        or (@shown.has(node) and not (old @shown).has(node) and not tree.readable[node]))
  }

  var page = Page.new(tree, replace(edit @shown, Set()), top, budget)
  match target {
    some(node) => search.fill_toward(edit page, tree, ranking, node)
    none => search.fill(edit page, tree, ranking)
  }

  proof page.branches_fit(tree)
  proof page.two_rows_are_enough(tree)
  first_marker = take_serials(edit next_serial, page.slots.size)
  rows = layout.rows(page, tree, first_marker)
  @markers.reserve(page.marker_count())

  for at in 0..page.slots.size {
    invariant every id: MarkerId {
      @markers.get(id)
        == if page.has_marker_at(id - first_marker) and id - first_marker < at {
          some(page.slots.key_at(id - first_marker))
        } else {
          (old @markers).get(id)
        }
    }

    invariant every other: Node {
      @placeholders.has(other)
        == ((old @placeholders).has(other)
          or (page.slots.position(other) is some(place)
            and 0 < place < at
            and not tree.readable[other]))
    }

    node = page.slots.key_at(at)
    if page.slots.value_at(at).hidden > 0 { @markers[first_marker + at] = node }
    if node != top and not tree.is_readable(node) { @placeholders.add(node) }
  }

  spec filled = page
  @shown = page.into_shown()
  proof @markers_are_apart(tree)
  proof page_is_from_its_top(filled, tree)
  proof @page_is_offered(filled, first_marker, tree)
  proof other_markers_are_kept(filled, tree)
  prove @gained_just(rows, old @shown, tree)
  prove is_outline(rows, top, @markers, tree)
  prove @keeps_budget(rows, top, target, budget, tree)
  prove @falls_short_of(target) or @spends_budget(rows, top, target, old @shown, budget, tree)
  rows
}

// Remembers that the reader gets each removed one of `nodes` as a placeholder, or not at all. One
// that's left out mustn't stay in the view, or a later reply would be revealed without it.
pub fn Screen.take_back_removed(edit self, nodes: Set<Node>, tree: Tree) {
  proved require every node in nodes { node < tree.parents.size }
  claim never panics
  claim identical(self, Screen { ..old self, shown: @shown, placeholders: @placeholders })
  claim every node: Node {
    @shown.has(node)
      == ((old @shown).has(node) and not (nodes.has(node) and tree.readable_within(node) == 0))
  }

  claim every node: Node {
    @placeholders.has(node)
      == if nodes.has(node) and (tree.readable_within(node) == 0 or not tree.readable[node]) {
        tree.readable_within(node) != 0
      } else {
        (old @placeholders).has(node)
      }
  }

  for node in nodes {
    if tree.readable_within(node) == 0 {
      @shown.swap_remove(node)
      @placeholders.swap_remove(node)
    } else if not tree.is_readable(node) {
      @placeholders.add(node)
    }
  }
}
