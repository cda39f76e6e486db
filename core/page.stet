// A page that's being filled. It takes any comment that fits, along with its ancestors, and keeps
// count of the rows and of what's still hidden. Which comments to offer it is up to the search.

part proofs/page

import ./behind {
  all_behind, ancestor_is_shown, behind_after_showing, count_behind, count_hidden,
  counts_below_parent, hidden_under_nearest, is_behind, is_connected, nearest_shown, reply_toward,
  toward_is_below, toward_is_within,
}
import ./tree { Node, Tree, is_within, root }

// How many rows a page may have. Comments, placeholders and markers take one each.
pub data Budget {
  // The most for the whole page. It has to be at least 3.
  rows: Int,
  // The most for any one branch, which is a comment at the page's outermost level with all that's
  // under it. It has to be at least 2.
  branch_rows: Int,
}

// A smaller budget might never get anywhere: one comment can need a marker for its replies, and
// another for its siblings.
pub fn Budget.is_usable(self) -> Bool { @rows >= 3 and @branch_rows >= 2 }

// A new page makes room for up to this many rows, so that the usual page of 100 never has to grow
// its table. A larger budget may go mostly unused. With the top's slot this makes 128, and one more
// would double the table's index.
const usual_rows = 127

pub data Slot {
  hidden: Int,   // The readable comments behind this node's marker. At 0 it has no marker.
  branch: Size,  // Which of the page's branches it's in. This means nothing for the top.
}

// The tree has to be the same one, unchanged, in every call.
pub type Page {
  pub readonly budget: Budget,
  // The node whose replies the page is for. It has a slot, but no row of its own.
  pub readonly top: Node,
  // The nodes on the page, in the order they were taken. So a parent comes before its replies.
  pub readonly slots: Map<Node, Slot>,
  // The nodes that the reader has, from this page and the earlier ones, and the root.
  pub readonly shown: Set<Node>,
  pub readonly shown_earlier: ProofOnly<Set<Node>>,
  // The last node of the trail that the page began with, if it did.
  pub readonly trail_end: ProofOnly<Node?>,
  pub readonly rows: Int,
  // The rows that count toward each branch's limit, which are all but those of a trail.
  branch_rows: List<Int>,
}

// What holds of a page whichever nodes it's offered, and in any order.
pub spec fn Page.is_sound(self, tree: Tree) -> Bool {
  is_connected(tree.parents, @shown)
    and @slots.position(@top) == 0
    and (every at in 1..@slots.size {
      tree.parents.get(@slots.key_at(at)) is some(parent)
        and @slots.position(parent) is some(before)
        and before < at
    })
    and @shown_earlier.has(@top)
    and (every node: Node {
      @shown.has(node) == (@shown_earlier.has(node) or @slots.has(node))
    })
    and (every node, _ in @slots {
      node == @top
        or (node != root and not @shown_earlier.has(node) and tree.readable_within(node) > 0)
    })
    and (every node, slot in @slots { slot.hidden == count_behind(tree, @shown.keys(), node) })
    and @rows == @slots.size - 1 + @slots.values().count(slot => slot.hidden > 0)
    and @counts_branches(tree)
}

pub spec fn Page.is_within_budget(self) -> Bool {
  @budget.is_usable()
    and @rows <= @budget.rows
    and every rows in @branch_rows { rows <= @budget.branch_rows }
}

// The rows that `head`, which is a reply to `top`, takes with all that's under it in `slots`.
pub spec fn rows_in_branch(
  tree: Tree,
  slots: [MapEntry<Node, Slot>],
  top: Node,
  head: Node,
) -> Int {
  claim 0 <= result <= 2 * slots.size

  slots.sum(entry => if reply_toward(tree.parents, entry.key, top) == head {
    1 + Int(entry.value.hidden > 0)
  } else {
    0
  })
}

// The rows that the trail from `top` down to `node` takes in its branch, with its markers, if
// `revealed` comments below `node` are out from behind its marker.
spec fn trail_rows(tree: Tree, top: Node, node: Node, revealed: Int) -> Int {
  decreases node
  claim result >= 0

  if not (top < node < tree.parents.size) { return 0 }
  1
    + Int(tree.readable_below(node) > revealed)
    + trail_rows(tree, top, tree.parents[node], tree.readable_within(node))
}

// The rows that the branch of `head` may have beyond its limit, on a page that goes to `target`.
pub spec fn extra_rows(tree: Tree, top: Node, target: Node?, head: Node) -> Int {
  node = target else return 0
  if reply_toward(tree.parents, node, top) == head { trail_rows(tree, top, node, 0) } else { 0 }
}

// Whether a page has the rows for the trail from `top` down to `node` and the markers that it
// needs, for a reader who has the nodes in `earlier`.
spec fn trail_fits(tree: Tree, earlier: Set<Node>, top: Node, node: Node, budget: Budget) -> Bool {
  head = reply_toward(tree.parents, node, top) else return false
  top_has_marker = count_behind(tree, earlier.keys(), top) > tree.readable_within(head)
  trail_rows(tree, top, node, 0) + Int(top_has_marker) <= budget.rows
}

// Whether a page of the replies to `top`, which took a reader from `earlier` to `shown`, went as
// far toward `target` as it could.
pub spec fn goes_toward(
  tree: Tree,
  shown: Set<Node>,
  earlier: Set<Node>,
  top: Node,
  target: Node,
  budget: Budget,
) -> Bool {
  opaque

  // It goes at least one step,
  reply_toward(tree.parents, target, top) is some(first)
    and shown.has(first)
    and not earlier.has(first)
    // and has each step just if the trail fits that far.
    and (every step: Node {
      if is_within(tree.parents, target, step) and not earlier.has(step) {
        shown.has(step) == trail_fits(tree, earlier, top, step, budget)
      }
    })
    // If it stops short, it has nothing else.
    and (shown.has(target)
      or every node in shown { earlier.has(node) or is_within(tree.parents, target, node) })
}

// Whether nothing has been taken yet, and `target` is a readable comment that belongs on this page.
pub spec fn Page.can_start_toward(self, tree: Tree, target: Node) -> Bool {
  @is_sound(tree)
    and @is_within_budget()
    and @is_new()
    and is_behind(tree, @shown.keys(), target, @top)
}

spec fn Page.is_new(self) -> Bool {
  @slots.size == 1
    and @branch_rows == []
    and @trail_end is none
    and identical(@shown, @shown_earlier)
}

// Whether this is a sound page that began as `start` did, and then went toward `target`.
pub spec fn Page.follows_toward(self, start: Page, tree: Tree, target: Node) -> Bool {
  @is_sound(tree)
    and @top == start.top
    and @budget == start.budget
    and identical(@shown_earlier, start.shown_earlier)
    and goes_toward(tree, @shown, @shown_earlier, @top, target, @budget)
    and (if @shown.has(target) { @trail_end == target })
    and every head: Node {
      extra_rows(tree, @top, @trail_end, head) <= extra_rows(tree, @top, target, head)
    }
}

// Whether there's a slot at this position, and it has a marker.
pub spec fn Page.has_marker_at(self, at: Int) -> Bool {
  0 <= at < @slots.size and @slots.value_at(at).hidden > 0
}

// Whether the entries of `markers` from `first` up are just this page's, numbered by position.
pub spec fn Page.has_markers(self, markers: Map<Int, Node>, first: Int) -> Bool {
  Int.min_value() <= first and first + @slots.size <= Int.max_value() and every id: Int {
    id < first
      or markers.get(id)
        == if @has_marker_at(id - first) { some(@slots.key_at(id - first)) } else { none }
  }
}

// Whether `node` is a hidden reply to the top of a page that has only a marker. That always fits.
pub spec fn Page.has_room_for_first(self, tree: Tree, node: Node) -> Bool {
  @budget.is_usable()
    and @rows <= 1
    and @slots.has(@top)
    and @shown.has(@top)
    and not @shown.has(node)
    and tree.parents.get(node) == @top
    and tree.readable_within(node) > 0
}

// Whether `node` belongs on this page, and both limits would hold with it and its ancestors there.
pub spec fn Page.has_room_for(self, tree: Tree, node: Int) -> Bool {
  root <= node < tree.parents.size
    and tree.readable_within(node) > 0
    and @slots.has(@anchor(tree, node))
    and @room_under(tree, node) >= 0
}

// The rows that would be left under `node` once it was on the page, by the tighter limit.
pub spec fn Page.room_under(self, tree: Tree, node: Int) -> Int {
  min(
    @budget.rows - @rows - @rows_to_show(tree, node, 0),
    @budget.branch_rows - @branch_rows_with(tree, node, 0),
  )
}

// Whether every node would bring the page and its branch to at least as many rows as in `before`.
pub spec fn Page.is_no_roomier_than(self, before: Page, tree: Tree) -> Bool {
  every node: Node {
    @rows + @rows_to_show(tree, node, 0) >= before.rows + before.rows_to_show(tree, node, 0)
      and @branch_rows_with(tree, node, 0) >= before.branch_rows_with(tree, node, 0)
      and @slots.has(@anchor(tree, node)) == before.slots.has(before.anchor(tree, node))
  }
}

// Whether this is a sound page that began as `start` did.
pub spec fn Page.follows(self, start: Page, tree: Tree) -> Bool {
  @is_sound(tree)
    and @top == start.top
    and @budget == start.budget
    and identical(@shown_earlier, start.shown_earlier)
    and @trail_end == start.trail_end
}

// Starts a page of the replies to `top`, for a reader who already has the nodes in `shown`.
pub fn Page.new(tree: Tree, take shown: Set<Node>, top: Node, budget: Budget) -> Page {
  proved require is_connected(tree.parents, shown) and shown.has(top)
  claim never panics
  claim result.is_sound(tree) and result.rows <= 1 and result.is_new()
  claim if budget.is_usable() { result.is_within_budget() }
  claim result.top == top and result.budget == budget and identical(result.shown_earlier, shown)

  hidden = count_hidden(tree, shown, top)
  var slots = Map<Node, Slot>()
  slots.reserve(min(min(budget.rows, hidden), usual_rows) + 1)
  slots[top] = Slot { hidden, branch: 0 }
  Page {
    budget,
    top,
    slots,
    shown_earlier: proof_only(shown),
    trail_end: proof_only(none),
    shown,
    rows: Int(hidden > 0),
    branch_rows: [],
  }
}

pub fn Page.is_empty(self) -> Bool { @slots.size == 1 }

// Every slot but the top's has a row of its own, and the other rows are markers.
pub fn Page.marker_count(self) -> Int { @rows - (@slots.size - 1) }

pub fn Page.into_shown(take self) -> Set<Node> { @shown }

// Puts `node` on the page with its ancestors, if they all fit. Returns whether it's there now.
pub fn Page.offer(edit self, tree: Tree, node: Node) -> Bool {
  proved require @is_sound(tree) and @is_within_budget() and node < tree.parents.size
  claim never panics
  claim @follows(old self, tree) and @is_within_budget()
  claim @slots.size >= old @slots.size
  claim if (old self).has_room_for_first(tree, node) { not @is_empty() }

  // It takes `node` just if there's room, and then takes nothing else but its ancestors.
  claim result == (old self).has_room_for(tree, node)
  claim if result { @shown.has(node) } else { identical(self, old self) }
  claim every other in old @shown { @shown.has(other) }
  claim every other in @shown {
    (old @shown).has(other) or is_within(tree.parents, node, other)
  }

  // The room that's left is just what was foreseen, and no other node has gained any.
  claim @room_under(tree, node) == (old self).room_under(tree, node)
  claim @is_no_roomier_than(old self, tree)

  if not @fits(tree, node) { return false }

  path = @hidden_path(tree, node)
  for left, step in reverse path {
    invariant every i in 0..left { not @shown.has(path[i]) }
    invariant @slots.size == old @slots.size + path.size - left
    invariant left < path.size or identical(self, old self)
    invariant every other in old @shown { @shown.has(other) }
    invariant @is_no_roomier_than(old self, tree)
    invariant if path.get(left) is some(last) {
      @slots.get(last)?.hidden == tree.readable_below(last)
        and @rows == old @rows + (old self).rows_to_show(tree, last, 0)
    }

    invariant if path.get(left) is some(last) and @slots.get(last) is some(slot) {
      slot.branch < @branch_rows.size
        and @branch_rows[slot.branch] == (old self).branch_rows_with(tree, last, 0)
        and every branch, rows in @branch_rows {
          branch == slot.branch or rows <= @budget.branch_rows
        }
    }

    proof counts_below_parent(tree, step)
    @place(tree, step)
  }

  true
}

// Starts an empty page with the trail, which is `target` and its hidden ancestors, or with as much
// of that as fits from the top down. Returns whether all of it did.
pub fn Page.take_trail(edit self, tree: Tree, target: Node) -> Bool {
  proved require @can_start_toward(tree, target)
  claim never panics
  claim @follows_toward(old self, tree, target) and @is_within_budget() and not @is_empty()
  claim result == @shown.has(target)

  proof tree.is_counted(target, target)
  proof hidden_under_nearest(tree, @shown, target, @top)
  trail = @hidden_path(tree, target)
  spec var end = @top
  spec var refused: Node? = none
  for left, step in reverse trail {
    invariant @follows(old self, tree) and @is_just_trail(tree, end)
    invariant end == (trail.get(left) else @top) and refused is none

    if not @extend_trail(tree, step) {
      spec refused = step
      break
    }

    spec end = step
  }

  proof @trail_goes_toward(tree, target, end, refused)
  spec before = self

  // The trail's branch still has its whole limit to spend.
  @branch_rows = [0]
  @trail_end = proof_only(some(end))
  proof @branches_after_trail(before, tree, end)
  @shown.has(target)
}

// Adds the next step to a page that has only a trail, unless that's too many rows for the page.
fn Page.extend_trail(edit self, tree: Tree, step: Node) -> Bool {
  proved require @is_sound(tree) and root < step < tree.parents.size
  proved require @is_just_trail(tree, tree.parents[step]) and tree.readable_within(step) > 0
  proved require not @shown_earlier.has(step)
  claim never panics
  claim result == trail_fits(tree, @shown_earlier, @top, step, @budget)
  claim result or tree.parents[step] != @top
  claim @follows(old self, tree)
  claim if result { @is_just_trail(tree, step) } else { identical(self, old self) }

  proof counts_below_parent(tree, step)
  proof behind_after_showing(tree, @shown_earlier.keys(), step, @top)
  if @rows + @rows_added_by(tree, step) > @budget.rows { return false }
  @place(tree, step)
  true
}

// Returns those of `node` and its ancestors that aren't shown, from the bottom up.
fn Page.hidden_path(self, tree: Tree, node: Node) -> List<Node> {
  proved require is_connected(tree.parents, @shown) and node < tree.parents.size
  proved require tree.readable_within(node) > 0
  claim never panics
  claim @is_path(tree, result, node, @anchor(tree, node)) and @shown.has(@anchor(tree, node))
  claim every step in result { is_within(tree.parents, node, step) }

  var path = List<Node>(), at = node
  while not @shown.has(at) {
    invariant @is_path(tree, path, node, at)
    invariant tree.readable_within(at) > 0

    proof tree.is_within_parent(node, at)
    path.push(at)
    at = tree.parent(at)
  }

  path
}

// Returns whether `offer` would take `node`. Taking a node never frees a row, so one that doesn't
// fit now never will, and nor will its replies.
pub fn Page.fits(self, tree: Tree, node: Node) -> Bool {
  proved require @is_sound(tree) and @is_within_budget() and node < tree.parents.size

  @spare_rows(tree, node) is not none
}

// Counts the readable comments that are behind the marker of `node`, or would be if it were taken.
pub fn Page.hidden_under(self, tree: Tree, node: Node) -> Int {
  @slots.get(node)?.hidden else tree.readable_below(node)
}

// Returns the rows that a hidden node adds once its parent is on the page.
pub fn Page.rows_added_by(self, tree: Tree, node: Node) -> Int {
  is_last = @hidden_under(tree, tree.parent(node)) == tree.readable_within(node)
  1 + Int(tree.readable_below(node) > 0) - Int(is_last)
}

// Returns how many more rows could go under `node` once it's on the page. That's none if it doesn't
// fit, if it has nothing to read, or if it belongs to another of the reader's pages or markers.
pub fn Page.spare_rows(self, tree: Tree, node: Node) -> Int? {
  proved require @is_sound(tree) and @is_within_budget() and node < tree.parents.size
  claim never panics
  claim (result is not none) == @has_room_for(tree, node)
  claim if result is some(rows) { rows == @room_under(tree, node) }
  claim if @has_room_for_first(tree, node) { result is not none }

  if tree.readable_within(node) == 0 { return none }

  // Each missing node takes a row, and another if anything is left behind its marker.
  var at = node, added = 0, revealed = 0
  while not @shown.has(at) {
    invariant at < tree.parents.size and tree.readable_within(at) > 0
    invariant added <= 2 * (node - at)
    invariant added >= 0 and (added > 0) == (revealed > 0)
    invariant @anchor(tree, at) == @anchor(tree, node)
    invariant added + @rows_to_show(tree, at, revealed) == @rows_to_show(tree, node, 0)
    invariant added + @branch_rows_with(tree, at, revealed) == @branch_rows_with(tree, node, 0)

    // However long the path is, there's no need to count past the end of the page.
    if added > @budget.rows - @rows { return none }

    proof counts_below_parent(tree, at)
    added += 1 + Int(tree.readable_below(at) > revealed)
    revealed = tree.readable_within(at)
    at = tree.parent(at)
  }

  anchor = try @slots.get(at)
  freed = Int(added > 0 and anchor.hidden == revealed)
  branch_rows = if at == @top { added } else { @branch_rows[anchor.branch] + added - freed }
  spare = min(@budget.rows - (@rows + added - freed), @budget.branch_rows - branch_rows)
  if spare >= 0 { spare } else { none }
}

// Moves `node` out from behind the marker of its parent, which is on the page.
fn Page.place(edit self, tree: Tree, node: Node) {
  proved require @is_sound(tree) and node < tree.parents.size and not @shown.has(node)
  proved require @slots.has(tree.parent(node)) and tree.readable_within(node) > 0
  claim never panics
  claim @follows(old self, tree) and @slots.size == old @slots.size + 1
  claim every other: Node {
    @shown.has(other) == ((old @shown).has(other) or other == node)
  }

  claim @slots.has(node) and @slots[node].hidden == tree.readable_below(node)
  claim @rows
    == old @rows
      + 1
      + Int(tree.readable_below(node) > 0)
      - Int((old @slots)[tree.parent(node)].hidden == tree.readable_within(node))

  claim tree.parent(node) == @top or @slots[node].branch == (old @slots)[tree.parent(node)].branch
  claim @slots[node].branch < @branch_rows.size
  claim every branch, rows in @branch_rows {
    if branch == @slots[node].branch {
      rows == (old self).branch_rows_with(tree, node, 0)
    } else {
      (old @branch_rows).get(branch) == rows
    }
  }

  claim @is_no_roomier_than(old self, tree)

  proof all_behind(tree, @shown.keys() + [node], node)
  prove every top in 0..tree.parents.size {
    count_behind(tree, @shown.keys() + [node], top)
      == count_behind(tree, @shown.keys(), top)
        - if tree.parent(node) == top { tree.readable_within(node) } else { 0 }
  } by {
    behind_after_showing(tree, @shown.keys(), node, top)
  }

  parent = tree.parent(node)
  prove @slots[parent].hidden >= tree.readable_within(node)
  prove @branch_rows_with(tree, node, 0)
    == 1
      + Int(tree.readable_below(node) > 0)
      + @branch_rows_with(tree, parent, tree.readable_within(node))
  @slots[parent].hidden -= tree.readable_within(node)
  freed = Int(@slots[parent].hidden == 0)

  hidden = tree.readable_below(node)
  added = 1 + Int(hidden > 0)
  @rows += added - freed

  branch = if parent == @top { @branch_rows.size } else { @slots[parent].branch }
  if parent == @top { @branch_rows.push(added) } else { @branch_rows[branch] += added - freed }

  @slots[node] = Slot { hidden, branch }
  @shown.add(node)
  prove @shown.keys() == (old @shown).keys() + [node]
  prove @rows == @slots.size - 1 + @slots.values().count(slot => slot.hidden > 0)
  proof @branches_after_placing(old self, tree, node)
  proof @room_after_placing(old self, tree, node)
}
