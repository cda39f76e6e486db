part of tree

// A new comment adds one to the subtrees that it's in, and doesn't change how the others are
// related.
proof fn count_after_adding(parents: [Node], readable: [Bool], parent: Node, top: Int) {
  require readable.size == parents.size
  claim count_within(parents + [parent], readable + [true], top)
    == count_within(parents, readable, top) + Int(is_within(parents + [parent], parents.size, top))

  prove every node in 0..parents.size {
    is_within(parents + [parent], node, top) == is_within(parents, node, top)
  }
}

proof fn counts_after_adding(parents: [Node], readable: [Bool], parent: Node) {
  require readable.size == parents.size
  claim count_within(parents, readable, parents.size) == 0
  claim every top in 0..parents.size + 1 {
    count_within(parents + [parent], readable + [true], top)
      == count_within(parents, readable, top)
        + Int(is_within(parents + [parent], parents.size, top))
  } by {
    count_after_adding(parents, readable, parent, top)
  }
}

// A removal takes one from the subtrees that the comment is in.
proof fn counts_after_removing(parents: [Node], readable: [Bool], removed: Int) {
  require 0 <= removed < readable.size and readable[removed]
  claim every top in 0..parents.size {
    count_within(parents, readable.with_item_at(removed, false), top)
      == count_within(parents, readable, top) - Int(is_within(parents, removed, top))
  } by {
    count_differs_at(
      range_list(0, readable.size),
      removed,
      node => readable.with_item_at(removed, false).get(node) == true
        and is_within(parents, node, top),
      node => readable.get(node) == true and is_within(parents, node, top),
    )
  }
}

// What's in a reply's subtree is in its parent's.
pub proof fn Tree.is_within_parent(self, node: Int, reply: Int) {
  require root < reply < @parents.size and is_within(@parents, node, reply)
  decreases node
  claim is_within(@parents, node, @parents[reply])

  if node != reply { @is_within_parent(@parents[node], reply) }
}

// What's below a node is in the subtree of one of its replies.
proof fn Tree.is_within_a_reply(self, node: Int, top: Int) {
  require node != top and is_within(@parents, node, top)
  decreases node
  claim any reply in 1..@parents.size {
    @parents[reply] == top and is_within(@parents, node, reply)
  }

  if @parents[node] != top { @is_within_a_reply(@parents[node], top) }
}

// A readable comment counts toward each subtree that it's in.
pub proof fn Tree.is_counted(self, node: Int, top: Node) {
  require @readable.get(node) == true and is_within(@parents, node, top)
  claim @readable_within(top) > 0

  prove range_list(0, @readable.size)[node] == node
}

// There's something to read below a node just when there is in the subtree of one of its replies.
pub proof fn Tree.readable_in_a_reply(self, top: Node) {
  require top < @parents.size
  claim (@readable_below(top) != 0)
    == any reply in 1..@parents.size { @parents[reply] == top and @readable_within(reply) > 0 }

  spec nodes = range_list(0, @parents.size)
  prove @readable_below(top) == nodes.count(
    node => @readable.get(node) == true and node != top and is_within(@parents, node, top)
  )
  prove every node in 0..@parents.size {
    if @readable[node] and node != top and is_within(@parents, node, top) {
      any reply in 1..@parents.size { @parents[reply] == top and @readable_within(reply) > 0 }
    }
  } by {
    @is_within_a_reply(node, top)
  }

  prove every reply in 1..@parents.size {
    if @parents[reply] == top and @readable_within(reply) > 0 { @readable_below(top) > 0 }
  } by {
    prove every node in 0..@parents.size {
      if is_within(@parents, node, reply) { node != top and is_within(@parents, node, top) }
    } by {
      @is_within_parent(node, reply)
    }
  }
}

// Of two ancestors of a node, the later is under the earlier.
pub proof fn Tree.ancestors_are_in_line(self, node: Node, lower: Node, upper: Node) {
  require is_within(@parents, node, lower) and is_within(@parents, node, upper) and upper <= lower
  decreases node
  claim is_within(@parents, lower, upper)

  if node != lower { @ancestors_are_in_line(@parents[node], lower, upper) }
}

pub proof fn Tree.is_within_ancestor(self, node: Node, lower: Node, upper: Node) {
  require is_within(@parents, node, lower) and is_within(@parents, lower, upper)
  claim is_within(@parents, node, upper)
}
