// Turns a filled page into the rows that a reader sees.

part proofs/layout

import ./behind { reply_toward }
import ./page { Page, rows_in_branch }
import ./serial { Serial }
import ./tree { CommentId, Node, Tree, count_within }

// Names one marker, which the reader can use once, by an expansion or a reveal.
pub type MarkerId = Serial

pub data Marker {
  id: MarkerId,
  // How many readable comments were behind it when it was issued, at any depth. It's never 0.
  hidden: Int,
}

// A placeholder stands for a removed comment, whose text and author mustn't be shown.
pub type Content = comment(CommentId) | placeholder(CommentId) | marker(Marker)

pub data Row {
  // How far to indent it. Top-level comments are at 0, and a marker is level with what it hides.
  depth: Int,
  content: Content,
}

// Returns the same row, with a count of 0 if it's a marker.
pub fn Row.uncounted(self) -> Row {
  :marker(marker) = @content else return self
  Row { ..self, content: :marker(Marker { ..marker, hidden: 0 }) }
}

// Whether this is the row of comment `id`, or its placeholder.
pub spec fn Row.is_for(self, id: CommentId) -> Bool {
  @content == :comment(id) or @content == :placeholder(id)
}

pub spec fn Row.is_marker(self, id: MarkerId) -> Bool {
  @content is :marker(marker) and marker.id == id
}

// Whether a row that's for a comment shows it if it's readable, and otherwise only holds the place
// of readable replies.
pub spec fn Row.respects_removals(self, tree: Tree) -> Bool {
  match @content {
    :comment(id) => tree.find(id) is some(node) and tree.readable[node]
    :placeholder(id) => tree.find(id) is some(node)
      and not tree.readable[node]
      and count_within(tree.parents, tree.readable, node) > 0
    :marker(_) => true
  }
}

// Whether a row that's a marker has the id and the count of one of the page's slots.
pub spec fn Row.matches_slot(self, page: Page, first_marker: MarkerId) -> Bool {
  :marker(marker) = @content else return true
  at = marker.id - first_marker
  0 <= at < page.slots.size
    and marker.hidden == page.slots.value_at(at).hidden
    and marker.hidden > 0
}

// The node of a comment or a placeholder. A marker has none.
pub spec fn Row.node(self, tree: Tree) -> Node? {
  match @content {
    :comment(id) | :placeholder(id) => tree.find(id)
    :marker(_) => none
  }
}

// The node that a row's comment answers, or whose hidden replies its marker counts.
pub spec fn Row.parent(self, markers: Map<MarkerId, Node>, tree: Tree) -> Node? {
  match @content {
    :comment(id) | :placeholder(id) => tree.parents.get(try tree.find(id))
    :marker(marker) => markers.get(marker.id)
  }
}

// The reply to `top` whose branch a row is in. The marker under `top` itself is in none.
pub spec fn Row.branch(self, top: Node, markers: Map<MarkerId, Node>, tree: Tree) -> Node? {
  reply_toward(tree.parents, try (@node(tree) else @parent(markers, tree)), top)
}

// Whether someone who sees only the order and the depths of a page of the replies to `top` would
// take each row to be under its real parent.
pub spec fn is_outline(rows: [Row], top: Node, markers: Map<MarkerId, Node>, tree: Tree) -> Bool {
  every at in 0..rows.size { is_in_place(rows, at, top, markers, tree) }
}

spec fn is_in_place(
  rows: [Row],
  at: Int,
  top: Node,
  markers: Map<MarkerId, Node>,
  tree: Tree,
) -> Bool {
  row = rows.get(at) else return false
  parent = row.parent(markers, tree) else return false
  outermost = tree.levels.get(top) else return false
  tree.levels.get(parent) == row.depth
    and row.depth >= outermost
    and (parent == top or is_indented_under(rows, at, parent, tree))
    // A marker comes after the replies that are shown, and has nothing under it.
    and if row.content is :marker(_) and at + 1 < rows.size { rows[at + 1].depth < row.depth }
}

// Whether the row of `parent` comes before row `at`, with no row between them that's less deep than
// row `at`.
spec fn is_indented_under(rows: [Row], at: Int, parent: Node, tree: Tree) -> Bool {
  at < rows.size and any above in 0..at {
    rows[above].node(tree) == parent
      and every between in above + 1..at { rows[between].depth >= rows[at].depth }
  }
}

// The line that a slot's own row is on, and the line of its marker if it has one.
type Lines { own: Int, marker: Int }

// Returns the rows in reading order: each node, then its replies as they were taken, then its
// marker. The slot at position n has the marker `first_marker + n`.
pub fn rows(page: Page, tree: Tree, first_marker: MarkerId) -> List<Row> {
  proved require page.is_sound(tree) and first_marker + page.slots.size <= Int.max_value()
  claim never panics
  claim result.size == page.rows
  claim result.count(row => row.content is not :marker(_)) == page.slots.size - 1
  claim every row in result {
    row.respects_removals(tree) and row.matches_slot(page, first_marker)
  }

  claim every id: CommentId {
    result.count(row => row.is_for(id))
      == Int(tree.find(id) is some(node) and node != page.top and page.slots.has(node))
  }

  claim every id: MarkerId {
    result.count(row => row.is_marker(id)) == Int(page.has_marker_at(id - first_marker))
  }

  claim every markers: Map<MarkerId, Node> {
    if page.has_markers(markers, first_marker) { is_outline(result, page.top, markers, tree) }
  }

  claim every markers: Map<MarkerId, Node> {
    every head: Node {
      if page.has_markers(markers, first_marker) {
        result.count(row => row.branch(page.top, markers, tree) == head)
          == rows_in_branch(tree, page.slots.entry_list(), page.top, head)
      }
    }
  }

  lines = assign_lines(page, tree)
  var numbered = List<(Int, Row)>()
  numbered.reserve(page.rows)
  for at in 0..page.slots.size {
    invariant numbered.size
      == at
        - Int(page.slots.position(page.top) is some(top) and top < at)
        + page.slots.values()[..at].count(slot => slot.hidden > 0)
    invariant numbered.count(((_, row)) => row.content is not :marker(_)) == max(at - 1, 0)
    invariant every (_, row) in numbered {
      row.respects_removals(tree) and row.matches_slot(page, first_marker)
    }

    invariant every id: CommentId {
      numbered.count(((_, row)) => row.is_for(id)) == Int(
        tree.find(id) is some(node)
          and node != page.top
          and page.slots.position(node) is some(place)
          and place < at
      )
    }

    invariant every id: MarkerId {
      numbered.count(((_, row)) => row.is_marker(id))
        == Int(page.has_marker_at(id - first_marker) and id - first_marker < at)
    }

    invariant every (line, row) in numbered {
      row.is_on_line(line, lines, page, tree, first_marker)
        and row.slot(page, tree, first_marker) < at
    }

    invariant every done in 1..at {
      any (_, row) in numbered { row.node(tree) == page.slots.key_at(done) }
    }

    invariant every j in 0..numbered.size {
      every i in 0..j { numbered[i].1.content != numbered[j].1.content }
    }

    invariant every markers: Map<MarkerId, Node> {
      every head: Node {
        if page.has_markers(markers, first_marker) {
          numbered.count(((_, row)) => row.branch(page.top, markers, tree) == head)
            == rows_in_branch(tree, page.slots.entry_list()[..at], page.top, head)
        }
      }
    }

    node = page.slots.key_at(at)
    prove every head: Node {
      rows_in_branch(tree, page.slots.entry_list()[..at + 1], page.top, head)
        == rows_in_branch(tree, page.slots.entry_list()[..at], page.top, head)
          + if reply_toward(tree.parents, node, page.top) == head {
            1 + Int(page.has_marker_at(at))
          } else {
            0
          }
    }

    if node != page.top { numbered.push((lines[at].own, row_of(tree, node))) }

    hidden = page.slots.value_at(at).hidden
    if hidden > 0 {
      marker = Marker { id: first_marker + at, hidden }
      numbered.push((lines[at].marker, Row { depth: tree.level(node), content: :marker(marker) }))
    }
  }

  numbered.sort_by_int(((line, _)) => line)
  proof sorted_lines_are_an_outline(numbered, lines, page, tree, first_marker)
  numbered.map(((_, row)) => row)
}

pub fn row_of(tree: Tree, node: Node) -> Row {
  id = tree.id(node)
  content: Content = if tree.is_readable(node) { :comment(id) } else { :placeholder(id) }
  Row { depth: tree.level(node) - 1, content }
}

// Returns the lines of each slot. The top counts as line 0.
fn assign_lines(page: Page, tree: Tree) -> List<Lines> {
  proved require page.is_sound(tree)
  claim never panics
  claim are_nested(result, page, tree)

  parents = parent_slots(page, tree)
  heights = slot_heights(page, parents)

  // Each reply takes the line that its parent's marker had, and pushes that marker down.
  var lines: List<Lines> = [Lines { own: 0, marker: 1 }]
  lines.reserve(heights.size - 1)
  for at in 1..heights.size {
    invariant lines.size == at and lines[0].own == 0
    invariant every slot in at..heights.size {
      heights[slot]
        == 1 + Int(page.has_marker_at(slot)) + replies_height(parents, heights, slot, at)
    }

    // Each slot has just enough lines left for its replies that are still to come, and its marker.
    invariant every slot, line in lines {
      line.own < line.marker
        and line.marker + replies_height(parents, heights, slot, at) + Int(page.has_marker_at(slot))
          == line.own + heights[slot]
    }

    invariant every slot in 1..at {
      lines[slot].own > 0
        and lines[parents[slot]].own < lines[slot].own
        and lines[slot].own + heights[slot] <= lines[parents[slot]].marker
    }

    // Two slots are apart, or the later one is inside the other and deeper.
    invariant every later in 0..at {
      every slot in 0..later {
        lines[slot].own + heights[slot] <= lines[later].own
          or lines[later].own + heights[later] <= lines[slot].own
          or (lines[slot].own < lines[later].own
            and lines[later].own + heights[later] <= lines[slot].marker
            and slot_level(page, tree, slot) < slot_level(page, tree, later))
      }
    }

    parent = parents[at]
    own = lines[parent].marker
    prove 0 <= parent < at and heights[at] > 0

    lines[parent].marker += heights[at]
    lines.push(Lines { own, marker: own + 1 })
  }

  lines
}

// Returns how many lines each slot takes with all that's under it. Replies come after their
// parents.
fn slot_heights(page: Page, parents: [Int]) -> List<Int> {
  proved require parents.size == page.slots.size and parents.size > 0
  proved require every at in 1..parents.size { 0 <= parents[at] < at }
  claim never panics
  claim result.size == parents.size and every height in result { height <= 2 * parents.size }
  claim every slot, height in result {
    height == 1 + Int(page.has_marker_at(slot)) + replies_height(parents, result, slot, 1)
  }

  var heights = page.slots.map((_, slot) => 1 + Int(slot.hidden > 0))
  for at in reverse 1..heights.size {
    invariant heights[..at].sum() <= 2 * heights.size
    invariant every height in heights { 0 < height <= 2 * heights.size }
    invariant every slot, height in heights {
      height == 1 + Int(page.has_marker_at(slot)) + replies_height(parents, heights, slot, at)
    }

    heights[parents[at]] += heights[at]
  }

  heights
}

// Returns the position of each slot's parent. The top is given its own.
fn parent_slots(page: Page, tree: Tree) -> List<Int> {
  proved require page.is_sound(tree)
  claim never panics
  claim result.size == page.slots.size
  claim every at in 1..result.size {
    0 <= result[at] < at
      and result[at] == slot_parent(page, tree, at)
      and slot_level(page, tree, at) == slot_level(page, tree, result[at]) + 1
  }

  page.slots.map((node, _) => {
    if node == page.top { return 0 }
    page.slots.position(tree.parent(node)) else panic("a page is connected")
  })
}
