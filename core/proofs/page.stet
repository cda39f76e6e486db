part of page

spec fn Page.anchor(self, tree: Tree, node: Int) -> Node { nearest_shown(tree, @shown, node) }

// The rows that `node` and its ancestors would add, if `revealed` comments below it were out from
// behind its marker.
spec fn Page.rows_to_show(self, tree: Tree, node: Int, revealed: Int) -> Int {
  decreases node
  claim result >= -1

  if not (root <= node < tree.parents.size) { return 0 }
  if node == root or @shown.has(node) {
    return -Int(revealed > 0 and @slots.get(node)?.hidden == revealed)
  }

  1
    + Int(tree.readable_below(node) > revealed)
    + @rows_to_show(tree, tree.parents[node], tree.readable_within(node))
}

// The rows that the branch of `node` would then have in all.
spec fn Page.branch_rows_with(self, tree: Tree, node: Int, revealed: Int) -> Int {
  decreases node

  if not (root <= node < tree.parents.size) { return 0 }
  if node == root or @shown.has(node) {
    slot = @slots.get(node) else return 0
    if node == @top { return 0 }
    return (@branch_rows.get(slot.branch) else 0) - Int(revealed > 0 and slot.hidden == revealed)
  }

  1
    + Int(tree.readable_below(node) > revealed)
    + @branch_rows_with(tree, tree.parents[node], tree.readable_within(node))
}

// Whether each branch of the tree that's on the page has a number of its own, and an exact count.
spec fn Page.counts_branches(self, tree: Tree) -> Bool {
  opaque
  (if @trail_end is some(end) and reply_toward(tree.parents, end, @top) is some(first) {
    @slots.has(first)
  })
    and every node, slot in @slots {
      node == @top
        or (reply_toward(tree.parents, node, @top) is some(head)
          and @slots.has(head)
          and slot.branch < @branch_rows.size
          and @branch_rows[slot.branch] >= 0
          and @branch_rows[slot.branch] + extra_rows(tree, @top, @trail_end, head)
            == rows_in_branch(tree, @slots.entry_list(), @top, head)
          and every other, other_slot in @slots {
            other == @top
              or (other_slot.branch == slot.branch)
                == (reply_toward(tree.parents, other, @top) == head)
          })
    }
}

// Placing a node adds to the rows of its own branch, and of no other.
proof fn Page.branches_after_placing(self, before: Page, tree: Tree, node: Node) {
  require before.counts_branches(tree) and before.slots.has(@top) and before.top == @top
  require before.trail_end == @trail_end
  require root < node < tree.parents.size and not before.slots.has(node) and @slots.has(node)
  require before.slots.has(tree.parents[node]) and @slots.has(tree.parents[node])

  spec parent = tree.parents[node]
  spec at = before.slots.position(parent) else 0
  spec branch = @slots[node].branch
  spec added = 1 + Int(@slots[node].hidden > 0)
  spec freed = Int(before.slots[parent].hidden > 0) - Int(@slots[parent].hidden > 0)

  require @slots.entry_list()
    == before.slots.entry_list().with_item_at(at, MapEntry { key: parent, value: @slots[parent] })
      + [MapEntry { key: node, value: @slots[node] }]
  require @slots[parent].branch == before.slots[parent].branch
  require if parent == @top {
    branch == before.branch_rows.size and @branch_rows == before.branch_rows + [added]
  } else {
    branch == @slots[parent].branch
      and branch < before.branch_rows.size
      and @branch_rows
        == before.branch_rows.with_item_at(branch, before.branch_rows[branch] + added - freed)
  }

  claim @counts_branches(tree)

  toward_is_below(tree, @top, @top)
  prove reply_toward(tree.parents, node, @top)
    == if parent == @top { some(node) } else { reply_toward(tree.parents, parent, @top) }
  prove every head: Node {
    rows_in_branch(tree, @slots.entry_list(), @top, head)
      == rows_in_branch(tree, before.slots.entry_list(), @top, head)
        + if reply_toward(tree.parents, node, @top) != head {
          0
        } else if parent == @top {
          added
        } else {
          added - freed
        }
  }

  prove every entry in before.slots.entry_list() {
    reply_toward(tree.parents, entry.key, @top) != node
  }

  prove rows_in_branch(tree, before.slots.entry_list(), @top, node) == 0
  prove every other, slot in @slots {
    other == node or before.slots.get(other)?.branch == slot.branch
  }

  prove every other, _ in before.slots { @slots.has(other) }
}

pub proof fn Page.branches_fit(self, tree: Tree) {
  require @counts_branches(tree) and @is_within_budget() and @budget.is_usable()
  claim every head: Node {
    rows_in_branch(tree, @slots.entry_list(), @top, head)
      <= @budget.branch_rows + extra_rows(tree, @top, @trail_end, head)
  }
}

// Whether `path` leads up from `start` to just below `end`, through hidden nodes that have
// something to read.
spec fn Page.is_path(self, tree: Tree, path: [Node], start: Node, end: Node) -> Bool {
  end < tree.parents.size and (path.first() else end) == start and every i, step in path {
    root < step < tree.parents.size
      and not @shown.has(step)
      and tree.readable_within(step) > 0
      and tree.parents[step] == (path.get(i + 1) else end)
      and end < step
      and every j in 0..i { step < path[j] }
  }
}

// Whether this is `before` with `node` out from behind its parent's marker.
spec fn Page.has_placed(self, before: Page, tree: Tree, node: Node) -> Bool {
  parent = tree.parents.get(node) else return false
  above = before.slots.get(parent) else return false
  slot = @slots.get(node) else return false
  added = 1 + Int(slot.hidden > 0)
  freed = Int(above.hidden == tree.readable_within(node))
  node != root
    and @top == before.top
    and node != @top
    and before.shown.has(parent)
    and not before.shown.has(node)
    and tree.readable_within(node) > 0
    and slot.hidden == tree.readable_below(node)
    and @rows == before.rows + added - freed
    and (every other: Node {
      @shown.has(other) == (before.shown.has(other) or other == node)
    })
    and (every other: Node {
      other == node or other == parent or @slots.get(other) == before.slots.get(other)
    })
    and @slots.get(parent) is some(now)
    and now.hidden == above.hidden - tree.readable_within(node)
    and now.branch == above.branch
    and if parent == @top {
      slot.branch == before.branch_rows.size and @branch_rows == before.branch_rows + [added]
    } else {
      slot.branch == above.branch
        and slot.branch < before.branch_rows.size
        and @branch_rows == before.branch_rows.with_item_at(
          slot.branch,
          before.branch_rows[slot.branch] + added - freed,
        )
    }
}

// Placing a node never makes room for another.
proof fn Page.room_after_placing(self, before: Page, tree: Tree, node: Node) {
  require @has_placed(before, tree, node)
  claim @is_no_roomier_than(before, tree)

  prove every other: Node {
    @rows + @rows_to_show(tree, other, 0) >= before.rows + before.rows_to_show(tree, other, 0)
      and @branch_rows_with(tree, other, 0) >= before.branch_rows_with(tree, other, 0)
      and @slots.has(@anchor(tree, other)) == before.slots.has(before.anchor(tree, other))
  } by {
    @path_after_placing(before, tree, node, other, 0)
  }
}

proof fn Page.path_after_placing(
  self,
  before: Page,
  tree: Tree,
  node: Node,
  other: Node,
  revealed: Int,
) {
  require @has_placed(before, tree, node) and revealed >= 0
  require revealed == 0 or (other < tree.parents.size and revealed <= tree.readable_below(other))
  decreases other
  claim @rows + @rows_to_show(tree, other, revealed)
    >= before.rows + before.rows_to_show(tree, other, revealed)
  claim @branch_rows_with(tree, other, revealed) >= before.branch_rows_with(tree, other, revealed)
  claim @slots.has(@anchor(tree, other)) == before.slots.has(before.anchor(tree, other))

  if root < other < tree.parents.size {
    counts_below_parent(tree, other)
    @path_after_placing(before, tree, node, tree.parents[other], tree.readable_within(other))
  }
}

// A hidden reply has no more room than its parent, less the rows that it adds.
pub proof fn Page.room_for_reply(self, tree: Tree, node: Node) {
  require @is_sound(tree) and @has_room_for(tree, node) and not @shown.has(node)

  spec parent = tree.parents[node]
  claim @has_room_for(tree, parent)
  claim @room_under(tree, node) <= @room_under(tree, parent) - @rows_added_by(tree, node)
  claim @rows_added_by(tree, node) > 0 or @hidden_under(tree, parent) == 1

  counts_below_parent(tree, node)
}

// If there's room for a node, there's room for each of its hidden ancestors.
pub proof fn Page.room_for_ancestor(self, tree: Tree, node: Node, ancestor: Node) {
  require @is_sound(tree) and is_within(tree.parents, node, ancestor) and not @shown.has(ancestor)
  decreases node
  claim not @shown.has(node)
  claim if @has_room_for(tree, node) { @has_room_for(tree, ancestor) }

  if node != ancestor {
    @room_for_ancestor(tree, tree.parents[node], ancestor)
    if @has_room_for(tree, node) { @room_for_reply(tree, node) }
  }
}

// A reply to a node on the page takes a row for itself, and at most one for a marker.
pub proof fn Page.two_rows_are_enough(self, tree: Tree) {
  require @is_sound(tree) and @budget.is_usable()
  claim every node, parent in tree.parents {
    if tree.readable[node]
        and not @shown.has(node)
        and @slots.has(parent)
        and not @has_room_for(tree, node) {
      @rows + 2 > @budget.rows
        or (reply_toward(tree.parents, parent, @top) is some(head)
          and rows_in_branch(tree, @slots.entry_list(), @top, head) + 2
            > @budget.branch_rows + extra_rows(tree, @top, @trail_end, head))
    }
  } by {
    tree.is_counted(node, node)
  }
}

// Whether the page has the trail down to `end` and nothing else. It's empty if that's its top.
spec fn Page.is_just_trail(self, tree: Tree, end: Node) -> Bool {
  slot = @slots.get(end) else return false
  behind = count_behind(tree, @shown_earlier.keys(), @top)
  @budget.is_usable()
    and @rows <= @budget.rows
    and (every node in @shown {
      @shown_earlier.has(node) or is_within(tree.parents, end, node)
    })
    and if reply_toward(tree.parents, end, @top) is some(head) {
      slot.hidden == tree.readable_below(end)
        and slot.branch == 0
        and @branch_rows.size == 1
        and @branch_rows[0] == trail_rows(tree, @top, end, 0)
        and @rows == @branch_rows[0] + Int(behind > tree.readable_within(head))
    } else {
      end == @top and slot.hidden == behind and @branch_rows.size == 0 and @rows == Int(behind > 0)
    }
}

// A longer trail is in the same branch, and takes no fewer rows.
proof fn trail_only_grows(tree: Tree, top: Node, node: Node, ancestor: Node) {
  require is_within(tree.parents, node, ancestor) and top < ancestor
  decreases node
  claim reply_toward(tree.parents, node, top) == reply_toward(tree.parents, ancestor, top)
  claim trail_rows(tree, top, ancestor, 0) <= trail_rows(tree, top, node, 0)

  if node != ancestor { trail_only_grows(tree, top, tree.parents[node], ancestor) }
}

// A trail has every step that fits, if it ends at its target or before a step that doesn't.
proof fn Page.trail_goes_toward(self, tree: Tree, target: Node, end: Node, refused: Node?) {
  require is_connected(tree.parents, @shown) and is_connected(tree.parents, @shown_earlier)
  require @shown_earlier.has(@top) and is_behind(tree, @shown_earlier.keys(), target, @top)
  require @is_just_trail(tree, end) and @shown.has(end)
  require end != @top and is_within(tree.parents, target, end)
  require if refused is some(next) {
    is_within(tree.parents, target, next)
      and next != root
      and tree.parents.get(next) == end
      and not trail_fits(tree, @shown_earlier, @top, next, @budget)
  } else {
    end == target
  }

  claim goes_toward(tree, @shown, @shown_earlier, @top, target, @budget)
  claim @shown.has(target) == (end == target)
  claim every head: Node {
    extra_rows(tree, @top, end, head) <= extra_rows(tree, @top, target, head)
  }

  trail_only_grows(tree, @top, target, end)
  toward_is_below(tree, target, @top)
  if reply_toward(tree.parents, end, @top) is some(first) {
    toward_is_within(tree, end, first)
    ancestor_is_shown(tree, @shown, end, first)
  }

  prove every node: Node {
    if is_within(tree.parents, end, node) { is_within(tree.parents, target, node) }
  } by {
    tree.is_within_ancestor(target, end, node)
  }

  prove every step: Node {
    if is_within(tree.parents, target, step) and not @shown_earlier.has(step) {
      @shown.has(step) == trail_fits(tree, @shown_earlier, @top, step, @budget)
    }
  } by {
    if step <= @top {
      tree.ancestors_are_in_line(target, @top, step)
      ancestor_is_shown(tree, @shown_earlier, @top, step)
    } else if step <= end {
      ancestor_is_shown(tree, @shown, end, step)
      trail_only_grows(tree, @top, end, step)
    } else if refused is some(next) {
      tree.ancestors_are_in_line(target, max(step, next), min(step, next))
      trail_only_grows(tree, @top, step, next)
    }
  }
}

// Once a page has the whole trail, it may take more.
pub proof fn Page.keeps_trail(self, before: Page, start: Page, tree: Tree, target: Node) {
  require before.follows_toward(start, tree, target) and before.shown.has(target)
  require @follows(before, tree) and every node in before.shown { @shown.has(node) }
  claim @follows_toward(start, tree, target)

  prove every step: Node {
    if is_within(tree.parents, target, step) { before.shown.has(step) }
  } by {
    ancestor_is_shown(tree, before.shown, target, step)
  }
}

// A trail's rows move from its branch's count to its extra rows.
proof fn Page.branches_after_trail(self, before: Page, tree: Tree, end: Node) {
  require before.counts_branches(tree) and before.is_just_trail(tree, end) and end != @top
  require identical(@slots, before.slots) and @top == before.top
  require before.trail_end is none and @trail_end == end and @branch_rows == [0]
  claim @counts_branches(tree)
}
