part of layout

spec fn slot_level(page: Page, tree: Tree, at: Int) -> Int {
  if 0 <= at < page.slots.size { tree.levels.get(page.slots.key_at(at)) else 0 } else { 0 }
}

// The position of a slot's parent.
spec fn slot_parent(page: Page, tree: Tree, at: Int) -> Int {
  if not (0 < at < page.slots.size) { return 0 }
  page.slots.position(tree.parents.get(page.slots.key_at(at)) else 0) else 0
}

// The position of the slot that a row was made from.
spec fn Row.slot(self, page: Page, tree: Tree, first_marker: MarkerId) -> Int {
  if @content is :marker(marker) { return marker.id - first_marker }
  node = @node(tree) else return -1
  page.slots.position(node) else -1
}

// Whether a row has the line and the depth that go with its slot.
spec fn Row.is_on_line(
  self,
  line: Int,
  lines: [Lines],
  page: Page,
  tree: Tree,
  first_marker: MarkerId,
) -> Bool {
  at = @slot(page, tree, first_marker)
  0 <= at < lines.size
    and if @content is :marker(_) {
      @matches_slot(page, first_marker)
        and line == lines[at].marker
        and @depth == slot_level(page, tree, at)
    } else {
      at > 0 and line == lines[at].own and @depth == slot_level(page, tree, at) - 1
    }
}

// The total height of the replies to `slot` that are at position `first` or later.
spec fn replies_height(parents: [Int], heights: [Int], slot: Int, first: Int) -> Int {
  decreases heights.size - first
  claim result >= 0

  if not (0 <= first < heights.size) { return 0 }
  replies_height(parents, heights, slot, first + 1)
    + if parents.get(first) == slot { max(heights[first], 0) } else { 0 }
}

// Whether each slot's lines are between its parent's row and its parent's marker, and two slots
// only share lines if the deeper one is inside the other in that way.
spec fn are_nested(lines: [Lines], page: Page, tree: Tree) -> Bool {
  lines.size == page.slots.size
    and (every at, line in lines { 0 <= line.own < line.marker and (line.own == 0) == (at == 0) })
    and (every at in 1..lines.size { is_inside(lines, page, at, slot_parent(page, tree, at)) })
    and every later in 0..lines.size {
      every at in 0..later {
        lines[at].marker + Int(page.has_marker_at(at)) <= lines[later].own
          or lines[later].marker + Int(page.has_marker_at(later)) <= lines[at].own
          or (is_inside(lines, page, later, at)
            and slot_level(page, tree, at) < slot_level(page, tree, later))
      }
    }
}

spec fn is_inside(lines: [Lines], page: Page, inner: Int, outer: Int) -> Bool {
  0 <= outer < inner < lines.size
    and lines[outer].own < lines[inner].own
    and lines[inner].marker + Int(page.has_marker_at(inner)) <= lines[outer].marker
}

// Whether `numbered` has the rows of a page, each once and with its line, in the order of those.
spec fn is_in_line_order(
  numbered: [(Int, Row)],
  lines: [Lines],
  page: Page,
  tree: Tree,
  first_marker: MarkerId,
) -> Bool {
  are_nested(lines, page, tree)
    and (every (line, row) in numbered { row.is_on_line(line, lines, page, tree, first_marker) })
    and (every at in 1..page.slots.size {
      any (_, row) in numbered { row.node(tree) == page.slots.key_at(at) }
    })
    and every j in 0..numbered.size {
      every i in 0..j {
        numbered[i].0 <= numbered[j].0 and numbered[i].1.content != numbered[j].1.content
      }
    }
}

// The position of the slot that a row is listed under.
spec fn Row.parent_slot(self, page: Page, tree: Tree, first_marker: MarkerId) -> Int {
  at = @slot(page, tree, first_marker)
  if @content is :marker(_) { at } else { slot_parent(page, tree, at) }
}

spec fn last_row_of(numbered: [(Int, Row)], node: Node, tree: Tree) -> Int? {
  numbered.find_last_where(((_, row)) => row.node(tree) == node)
}

proof fn slot_is_below_top(page: Page, tree: Tree, at: Int) {
  require page.is_sound(tree) and 0 <= at < page.slots.size
  decreases at
  claim slot_level(page, tree, at) >= slot_level(page, tree, 0)
  claim at == 0
    or slot_level(page, tree, at) == slot_level(page, tree, slot_parent(page, tree, at)) + 1

  if at > 0 { slot_is_below_top(page, tree, slot_parent(page, tree, at)) }
}

// A row that's on one of a slot's lines is that slot's own, or is deeper.
proof fn Row.is_deeper_inside(
  self,
  line: Int,
  outer: Int,
  lines: [Lines],
  page: Page,
  tree: Tree,
  first_marker: MarkerId,
) {
  require are_nested(lines, page, tree) and @is_on_line(line, lines, page, tree, first_marker)
  require 0 <= outer < lines.size
  require lines[outer].own <= line < lines[outer].marker + Int(page.has_marker_at(outer))
  claim @node(tree) == page.slots.key_at(outer) or @depth >= slot_level(page, tree, outer)
}

proof fn row_is_under_its_parent(
  numbered: [(Int, Row)],
  at: Int,
  lines: [Lines],
  page: Page,
  tree: Tree,
  first_marker: MarkerId,
) {
  require page.is_sound(tree) and is_in_line_order(numbered, lines, page, tree, first_marker)
  require 0 <= at < numbered.size

  spec parent = numbered[at].1.parent_slot(page, tree, first_marker)
  claim if 0 < parent < lines.size {
    is_indented_under(numbered.map(((_, row)) => row), at, page.slots.key_at(parent), tree)
  }

  if parent > 0 and last_row_of(numbered, page.slots.key_at(parent), tree) is some(above) {
    prove numbered[above].0 == lines[parent].own
    prove above < at
    prove every between in above + 1..at { numbered[between].1.depth >= numbered[at].1.depth } by {
      numbered[between].1.is_deeper_inside(
        numbered[between].0,
        parent,
        lines,
        page,
        tree,
        first_marker,
      )
    }
  }
}

proof fn marker_is_last(
  numbered: [(Int, Row)],
  at: Int,
  lines: [Lines],
  page: Page,
  tree: Tree,
  first_marker: MarkerId,
) {
  require page.is_sound(tree) and is_in_line_order(numbered, lines, page, tree, first_marker)
  require 0 <= at < numbered.size - 1 and numbered[at].1.content is :marker(_)
  claim numbered[at + 1].1.depth < numbered[at].1.depth

  spec next = numbered[at + 1].1
  spec parent = next.parent_slot(page, tree, first_marker)

  // The next row's parent has lines on both sides of the marker, so it's further out.
  prove lines[parent].own <= numbered[at].0
}

proof fn sorted_lines_are_an_outline(
  numbered: [(Int, Row)],
  lines: [Lines],
  page: Page,
  tree: Tree,
  first_marker: MarkerId,
) {
  require page.is_sound(tree) and is_in_line_order(numbered, lines, page, tree, first_marker)
  claim every markers: Map<MarkerId, Node> {
    if page.has_markers(markers, first_marker) {
      is_outline(numbered.map(((_, row)) => row), page.top, markers, tree)
    }
  } by {
    prove every at in 0..numbered.size {
      is_in_place(numbered.map(((_, row)) => row), at, page.top, markers, tree)
    } by {
      spec placed = numbered[at].1
      spec parent = placed.parent_slot(page, tree, first_marker)
      slot_is_below_top(page, tree, parent)
      row_is_under_its_parent(numbered, at, lines, page, tree, first_marker)
      if placed.content is :marker(_) and at + 1 < numbered.size {
        marker_is_last(numbered, at, lines, page, tree, first_marker)
      }
    }
  }
}
