// What's behind a marker, for a reader who has been shown some of a tree's nodes.

part proofs/behind

import ./tree { Node, Tree, is_within, root }

// Whether everything that's shown has its ancestors shown too.
pub spec fn is_connected(parents: [Node], shown: Set<Node>) -> Bool {
  shown.has(root) and every node in shown {
    node < parents.size and (node == root or shown.has(parents[node]))
  }
}

// The nearest of `node` and its ancestors that's shown.
pub spec fn nearest_shown(tree: Tree, shown: Set<Node>, node: Int) -> Node {
  decreases node

  if not (root < node < tree.parents.size) { return root }
  if shown.has(node) { node } else { nearest_shown(tree, shown, tree.parents[node]) }
}

// The reply to `top` that `node` is, or is under. It's none if `node` isn't below `top`.
pub spec fn reply_toward(parents: [Node], node: Int, top: Int) -> Node? {
  decreases node
  claim if result is some(reply) { top < node and reply < parents.size }

  if not (root < node < parents.size and parents[node] < node) { return none }
  if parents[node] == top { node } else { reply_toward(parents, parents[node], top) }
}

// What a marker under `top` stands for: the replies to `top` that aren't shown, and all below them.
// This counts the readable ones, one by one.
pub spec fn count_behind(tree: Tree, shown: [Node], top: Int) -> Int {
  range_list(0, tree.readable.size).count(node => is_behind(tree, shown, node, top))
}

pub spec fn is_behind(tree: Tree, shown: [Node], node: Int, top: Int) -> Bool {
  tree.readable.get(node) == true and is_in_hidden_reply(tree, shown, node, top)
}

pub spec fn is_in_hidden_reply(tree: Tree, shown: [Node], node: Int, top: Int) -> Bool {
  reply_toward(tree.parents, node, top) is some(reply) and not shown.has(reply)
}

// Counts the readable comments that a marker under `top` hides from a reader who has `shown`.
pub fn count_hidden(tree: Tree, shown: Set<Node>, top: Node) -> Int {
  proved require top < tree.parents.size and every node in shown { node < tree.parents.size }
  claim never panics
  claim result == count_behind(tree, shown.keys(), top)

  proof all_behind(tree, [], top)
  var hidden = tree.readable_below(top)
  for at in 0..shown.size {
    invariant hidden == count_behind(tree, shown.keys()[..at], top)

    node = shown.key_at(at)
    proof behind_after_showing(tree, shown.keys()[..at], node, top)
    if node != root and tree.parent(node) == top { hidden -= tree.readable_within(node) }
  }

  hidden
}

// Does the same for a marker under each of the nodes in `shown`, all at once, as a resend needs.
pub fn count_hidden_under_each(tree: Tree, shown: Set<Node>) -> Map<Node, Int> {
  proved require every node in shown { root < node < tree.parents.size }
  claim never panics
  claim every top: Node { result.has(top) == shown.has(top) }
  claim every top, hidden in result { hidden == count_behind(tree, shown.keys(), top) }

  var counts = Map<Node, Int>()
  counts.reserve(shown.size)
  for node in shown { counts[node] = tree.readable_below(node) }
  prove every top in shown { count_behind(tree, [], top) == tree.readable_below(top) } by {
    all_behind(tree, [], top)
  }

  for at in 0..shown.size {
    invariant every top: Node { counts.has(top) == shown.has(top) }
    invariant every top, hidden in counts { hidden == count_behind(tree, shown.keys()[..at], top) }

    node = shown.key_at(at)
    prove every top in shown {
      count_behind(tree, shown.keys()[..at + 1], top)
        == count_behind(tree, shown.keys()[..at], top)
          - if tree.parent(node) == top { tree.readable_within(node) } else { 0 }
    } by {
      behind_after_showing(tree, shown.keys()[..at], node, top)
    }

    if edit counts.get(tree.parent(node)) is some(hidden) { hidden -= tree.readable_within(node) }
  }

  counts
}
