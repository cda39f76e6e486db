// A page that's being filled. It takes any comment that fits, along with its ancestors, and keeps
// count of the rows and of what's still hidden. Which comments to offer it is up to the search.

import ./tree { Node, Tree, root }

// How many rows a page may have. Comments, placeholders and markers take one each.
pub data Budget {
  // The most for the whole page. It has to be at least 3.
  rows: Int,
  // The most for any one branch, which is a comment at the page's outermost level with all that's
  // under it. It has to be at least 2.
  branch_rows: Int,
}

// A smaller budget might never get anywhere: one comment can need a marker for its replies, and
// another for its siblings.
pub fn Budget.is_usable(self) -> Bool { @rows >= 3 and @branch_rows >= 2 }

pub data Slot {
  hidden: Int,   // The readable comments behind this node's marker. At 0 it has no marker.
  branch: Size,  // Which of the page's branches it's in. This means nothing for the top.
}

// The tree has to be the same one, unchanged, in every call.
pub type Page {
  budget: Budget,
  // The node whose replies the page is for. It has a slot, but no row of its own.
  pub readonly top: Node,
  // The nodes on the page, in the order they were taken. So a parent comes before its replies.
  pub readonly slots: Map<Node, Slot>,
  // The nodes that the reader has, from this page and the earlier ones, and the root.
  pub readonly shown: Set<Node>,
  rows: Int,
  branch_rows: List<Int>,
}

// Starts a page of the replies to `top`, for a reader who already has the nodes in `shown`.
pub fn Page.new(tree: Tree, take shown: Set<Node>, top: Node, budget: Budget) -> Page {
  var hidden = tree.readable_below(top)
  for node in shown {
    if node != root and tree.parent(node) == top { hidden -= tree.readable_within(node) }
  }

  var slots = Map<Node, Slot>()
  slots[top] = Slot { hidden, branch: 0 }
  Page { budget, top, slots, shown, rows: Int(hidden > 0), branch_rows: [] }
}

pub fn Page.is_empty(self) -> Bool { @slots.size == 1 }

pub fn Page.into_shown(take self) -> Set<Node> { @shown }

// Puts `node` on the page with its ancestors, if they all fit. Returns whether it's there now.
pub fn Page.offer(edit self, tree: Tree, node: Node) -> Bool {
  if not @fits(tree, node) { return false }

  var path = List<Node>(), at = node
  while not @shown.has(at) {
    path.push(at)
    at = tree.parent(at)
  }

  for step in reverse path { @place(tree, step) }
  true
}

// Returns whether `offer` would take `node`. Taking a node never frees a row, so one that doesn't
// fit now never will, and nor will its replies.
pub fn Page.fits(self, tree: Tree, node: Node) -> Bool { @spare_rows(tree, node) is not none }

// Returns false if no more replies to `node` can fit, which saves trying each of them.
pub fn Page.may_fit_replies(self, tree: Tree, node: Node) -> Bool {
  spare = @spare_rows(tree, node) else return false

  // A last reply can take the row of its marker.
  spare > 0 or (@slots.get(node)?.hidden else tree.readable_below(node)) == 1
}

// Returns how many more rows could go under `node` once it's on the page. That's none if it doesn't
// fit, if it has nothing to read, or if it belongs to another of the reader's pages or markers.
fn Page.spare_rows(self, tree: Tree, node: Node) -> Int? {
  if tree.readable_within(node) == 0 { return none }

  // Each missing node takes a row, and another if anything is left behind its marker.
  var at = node, added = 0, revealed = 0
  while not @shown.has(at) {
    added += 1 + Int(tree.readable_below(at) > revealed)
    revealed = tree.readable_within(at)
    at = tree.parent(at)
  }

  anchor = try @slots.get(at)
  freed = Int(added > 0 and anchor.hidden == revealed)
  branch_rows = if at == @top { added } else { @branch_rows[anchor.branch] + added - freed }
  spare = min(@budget.rows - (@rows + added - freed), @budget.branch_rows - branch_rows)
  if spare >= 0 { spare } else { none }
}

// Moves `node` out from behind the marker of its parent, which is on the page.
fn Page.place(edit self, tree: Tree, node: Node) {
  parent = tree.parent(node)
  @slots[parent].hidden -= tree.readable_within(node)
  freed = Int(@slots[parent].hidden == 0)

  hidden = tree.readable_below(node)
  added = 1 + Int(hidden > 0)
  @rows += added - freed

  branch = if parent == @top { @branch_rows.size } else { @slots[parent].branch }
  if parent == @top { @branch_rows.push(added) } else { @branch_rows[branch] += added - freed }

  @slots[node] = Slot { hidden, branch }
  @shown.add(node)
}
