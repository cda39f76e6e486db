part of behind

// A node is below `top` just when some reply leads toward it.
pub proof fn toward_is_below(tree: Tree, node: Int, top: Int) {
  decreases node
  claim (reply_toward(tree.parents, node, top) is not none)
    == (node != top and is_within(tree.parents, node, top))
  claim if reply_toward(tree.parents, node, top) is some(reply) {
    root < reply < tree.parents.size and tree.parents[reply] == top
  }

  if root < node < tree.parents.size { toward_is_below(tree, tree.parents[node], top) }
}

// A reply leads toward the nodes in its subtree, and no others.
pub proof fn toward_is_within(tree: Tree, node: Int, reply: Node) {
  require root < reply < tree.parents.size
  decreases node
  claim (reply_toward(tree.parents, node, tree.parents[reply]) == reply)
    == is_within(tree.parents, node, reply)

  if root < node < tree.parents.size { toward_is_within(tree, tree.parents[node], reply) }
}

// A new comment doesn't move any other.
pub proof fn toward_after_adding(parents: [Node], parent: Node) {
  require parents.size < Size.max_items()
  claim every top: Node {
    every node in 0..parents.size {
      reply_toward(parents + [parent], node, top) == reply_toward(parents, node, top)
    }
  }
}

pub proof fn ancestor_is_shown(tree: Tree, shown: Set<Node>, node: Node, ancestor: Node) {
  require is_connected(tree.parents, shown) and is_within(tree.parents, node, ancestor)
  decreases node
  claim if shown.has(node) { shown.has(ancestor) }

  if node != ancestor { ancestor_is_shown(tree, shown, tree.parents[node], ancestor) }
}

// A hidden node belongs to the marker of its nearest shown ancestor.
pub proof fn hidden_under_nearest(tree: Tree, shown: Set<Node>, node: Node, top: Node) {
  require is_connected(tree.parents, shown) and shown.has(top)
  decreases node
  claim is_in_hidden_reply(tree, shown.keys(), node, top)
    == (node < tree.parents.size
      and not shown.has(node)
      and nearest_shown(tree, shown, node) == top)

  if root < node < tree.parents.size { hidden_under_nearest(tree, shown, tree.parents[node], top) }
}

// Until a reader has something, every comment is in a hidden reply to the root.
pub proof fn all_under_root(tree: Tree, node: Node) {
  decreases node
  claim is_in_hidden_reply(tree, [root], node, root) == (root < node < tree.parents.size)

  if root < node < tree.parents.size { all_under_root(tree, tree.parents[node]) }
}

proof fn count_of_parts(
  nodes: [Int],
  whole: fn(Int) -> Bool,
  one: fn(Int) -> Bool,
  other: fn(Int) -> Bool,
) {
  require every node in nodes { Int(whole(node)) == Int(one(node)) + Int(other(node)) }
  claim nodes.count(whole) == nodes.count(one) + nodes.count(other)
}

// While none of a node's replies is shown, its marker stands for all that's below it.
pub proof fn all_behind(tree: Tree, shown: [Node], top: Node) {
  require top < tree.parents.size
  require every node in shown { node == root or tree.parents.get(node) != top }
  claim count_behind(tree, shown, top) == tree.readable_below(top)

  prove every node in 0..tree.parents.size {
    is_behind(tree, shown, node, top)
      == (tree.readable[node] and node != top and is_within(tree.parents, node, top))
  } by {
    toward_is_below(tree, node, top)
  }
}

// Showing a node takes its subtree from behind its parent's marker, and changes no other.
pub proof fn behind_after_showing(tree: Tree, shown: [Node], reply: Node, top: Int) {
  require reply < tree.parents.size and not shown.has(reply)
  claim count_behind(tree, shown + [reply], top)
    == count_behind(tree, shown, top)
      - if reply != root and tree.parents[reply] == top { tree.readable_within(reply) } else { 0 }

  if reply != root and tree.parents[reply] == top {
    prove every node in 0..tree.parents.size {
      (reply_toward(tree.parents, node, top) == reply) == is_within(tree.parents, node, reply)
    } by {
      toward_is_within(tree, node, reply)
    }

    count_of_parts(
      range_list(0, tree.readable.size),
      node => is_behind(tree, shown, node, top),
      node => is_behind(tree, shown + [reply], node, top),
      node => tree.readable.get(node) == true and is_within(tree.parents, node, reply),
    )
  } else {
    prove every node in 0..tree.parents.size { reply_toward(tree.parents, node, top) != reply } by {
      toward_is_below(tree, node, top)
    }
  }
}

// What's behind a marker depends only on which of the replies there are shown, and only on those
// with something to read.
pub proof fn same_behind(tree: Tree, shown: Set<Node>, other: Set<Node>, top: Node) {
  require every reply in 1..tree.parents.size {
    if tree.parents[reply] == top and tree.readable_within(reply) > 0 {
      shown.has(reply) == other.has(reply)
    }
  }

  claim every node: Node {
    is_behind(tree, shown.keys(), node, top) == is_behind(tree, other.keys(), node, top)
  }

  claim count_behind(tree, shown.keys(), top) == count_behind(tree, other.keys(), top)

  prove every node: Node {
    is_behind(tree, shown.keys(), node, top) == is_behind(tree, other.keys(), node, top)
  } by {
    if tree.readable.get(node) == true and reply_toward(tree.parents, node, top) is some(reply) {
      toward_is_below(tree, node, top)
      toward_is_within(tree, node, reply)
    }
  }
}

// A marker that counts something has a hidden reply with something to read.
pub proof fn has_hidden_reply(tree: Tree, shown: Set<Node>, top: Node) {
  claim if count_behind(tree, shown.keys(), top) > 0 {
    any reply in 1..tree.parents.size {
      tree.parents[reply] == top and not shown.has(reply) and tree.readable_within(reply) > 0
    }
  }

  if range_list(0, tree.readable.size).first_where(node => is_behind(tree, shown.keys(), node, top))
        is some(node)
      and reply_toward(tree.parents, node, top) is some(reply) {
    toward_is_below(tree, node, top)
    toward_is_within(tree, node, reply)
  }
}

// What's readable in a subtree is also readable below its parent.
pub proof fn counts_below_parent(tree: Tree, node: Node) {
  require root < node < tree.parents.size
  claim 0 <= tree.readable_within(node) <= tree.readable_below(tree.parents[node])

  all_behind(tree, [], tree.parents[node])
  behind_after_showing(tree, [], node, tree.parents[node])
}
