// Turns a filled page into the rows that a reader sees.

import ./page { Page }
import ./tree { CommentId, Node, Tree, count_within }

// Names one marker, which the reader can expand once.
pub type MarkerId = Int

pub data Marker {
  id: MarkerId,
  // How many readable comments were behind it when it was issued, at any depth. It's never 0.
  hidden: Int,
}

// A placeholder stands for a removed comment, whose text and author mustn't be shown.
pub type Content = comment(CommentId) | placeholder(CommentId) | marker(Marker)

pub data Row {
  // How far to indent it. Top-level comments are at 0, and a marker is level with what it hides.
  depth: Int,
  content: Content,
}

// Whether this is the row of comment `id`, or its placeholder.
pub spec fn Row.is_for(self, id: CommentId) -> Bool {
  @content == :comment(id) or @content == :placeholder(id)
}

pub spec fn Row.is_marker(self, id: MarkerId) -> Bool {
  @content is :marker(marker) and marker.id == id
}

// Whether a row that's for a comment shows it if it's readable, and otherwise only holds the place
// of readable replies.
pub spec fn Row.respects_removals(self, tree: Tree) -> Bool {
  match @content {
    :comment(id) => tree.find(id) is some(node) and tree.readable[node]
    :placeholder(id) => tree.find(id) is some(node)
      and not tree.readable[node]
      and count_within(tree.parents, tree.readable, node) > 0
    :marker(_) => true
  }
}

// Whether a row that's a marker has the id and the count of one of the page's slots.
pub spec fn Row.matches_slot(self, page: Page, first_marker: MarkerId) -> Bool {
  :marker(marker) = @content else return true
  at = marker.id - first_marker
  0 <= at < page.slots.size
    and marker.hidden == page.slots.value_at(at).hidden
    and marker.hidden > 0
}

// The line that a slot's own row is on, and the line of its marker if it has one.
type Lines { own: Int, marker: Int }

// Returns the rows in reading order: each node, then its replies as they were taken, then its
// marker. The slot at position n has the marker `first_marker + n`.
pub fn rows(page: Page, tree: Tree, first_marker: MarkerId) -> List<Row> {
  proved require page.is_sound(tree)
  claim result.size == page.rows
  claim result.count(row => row.content is not :marker(_)) == page.slots.size - 1
  claim every row in result {
    row.respects_removals(tree) and row.matches_slot(page, first_marker)
  }

  claim every id: CommentId {
    result.count(row => row.is_for(id))
      == Int(tree.find(id) is some(node) and node != page.top and page.slots.has(node))
  }

  claim every id: MarkerId {
    result.count(row => row.is_marker(id)) == Int(page.has_marker_at(id - first_marker))
  }

  lines = assign_lines(page, tree)
  var numbered = List<(Int, Row)>()
  for at in 0..page.slots.size {
    invariant numbered.size
      == at
        - Int(page.slots.position(page.top) is some(top) and top < at)
        + page.slots.values()[..at].count(slot => slot.hidden > 0)
    invariant numbered.count(((_, row)) => row.content is not :marker(_)) == max(at - 1, 0)
    invariant every (_, row) in numbered {
      row.respects_removals(tree) and row.matches_slot(page, first_marker)
    }

    invariant every id: CommentId {
      numbered.count(((_, row)) => row.is_for(id)) == Int(
        tree.find(id) is some(node)
          and node != page.top
          and page.slots.position(node) is some(place)
          and place < at
      )
    }

    invariant every id: MarkerId {
      numbered.count(((_, row)) => row.is_marker(id))
        == Int(page.has_marker_at(id - first_marker) and id - first_marker < at)
    }

    node = page.slots.key_at(at)
    if node != page.top { numbered.push((lines[at].own, row_of(tree, node))) }

    hidden = page.slots.value_at(at).hidden
    if hidden > 0 {
      marker = Marker { id: first_marker + at, hidden }
      numbered.push((lines[at].marker, Row { depth: tree.level(node), content: :marker(marker) }))
    }
  }

  numbered.sort_by_int(((line, _)) => line)
  numbered.map(((_, row)) => row)
}

fn row_of(tree: Tree, node: Node) -> Row {
  id = tree.id(node)
  content: Content = if tree.is_readable(node) { :comment(id) } else { :placeholder(id) }
  Row { depth: tree.level(node) - 1, content }
}

// Returns the lines of each slot. The top counts as line 0.
fn assign_lines(page: Page, tree: Tree) -> List<Lines> {
  // The lines that each slot takes with all that's under it. Replies come after their parents.
  var heights = page.slots.map((_, slot) => 1 + Int(slot.hidden > 0))
  for at in reverse 1..heights.size { heights[parent_slot(page, tree, at)] += heights[at] }

  // Each reply takes the line that its parent's marker had, and pushes that marker down.
  var lines: List<Lines> = [Lines { own: 0, marker: 1 }]
  for at in 1..heights.size {
    parent = parent_slot(page, tree, at)
    own = lines[parent].marker
    lines[parent].marker += heights[at]
    lines.push(Lines { own, marker: own + 1 })
  }

  lines
}

fn parent_slot(page: Page, tree: Tree, at: Int) -> Int {
  page.slots.position(tree.parent(page.slots.key_at(at))) else panic("a page is connected")
}
