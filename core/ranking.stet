// Keeps each node's replies in order of the best readable comment in their subtrees. A search can
// then go straight to a good comment under a poor one, and a vote only reorders its ancestors.

import sorted { SortedSet }
import ./tree { Node, Tree, root }

// A lower rank is better, and no two comments have the same one.
pub type Rank {
  is_ordinary: Bool,        // The editors' picks come first,
  flipped_score: Int,       // then the higher scores,
  pub readonly node: Node,  // and then the older comments.
}

pub Rank is Ordered

// A reply, with the rank of the best readable comment in its subtree.
pub data Reply { parent: Node, best: Rank, node: Node }

pub Reply is Ordered

// Each list has an item for every node of the tree, which has to be the same one in every call.
pub type Ranking {
  ranks: List<Rank>,
  best: List<Rank?>,          // This is none if nothing in the node's subtree is readable.
  replies: SortedSet<Reply>,  // Those that have a best.
}

const ahead_of_all = Rank { is_ordinary: false, flipped_score: Int.min_value(), node: root }

pub fn Ranking.new() -> Ranking {
  Ranking { ranks: [ahead_of_all], best: [none], replies: SortedSet.new() }
}

pub fn Ranking.rank(self, node: Node) -> Rank { @ranks[node] }

// Ranks the tree's newest node, with a score of 0.
pub fn Ranking.add(edit self, tree: Tree, node: Node) {
  require node == @ranks.size

  @ranks.push(Rank { is_ordinary: true, flipped_score: ~0, node })
  @best.push(none)
  @update(tree, node)
}

pub fn Ranking.set_score(edit self, tree: Tree, node: Node, score: Int) {
  @ranks[node].flipped_score = ~score  // Unlike -score, this can't overflow.
  @update(tree, node)
}

pub fn Ranking.set_pick(edit self, tree: Tree, node: Node, is_pick: Bool) {
  @ranks[node].is_ordinary = not is_pick
  @update(tree, node)
}

// Puts `node` and its ancestors back in order, after its rank has changed or it was removed.
pub fn Ranking.update(edit self, tree: Tree, node: Node) {
  var at = node
  while at != root {
    best = @best_within(tree, at)
    if best == @best[at] { return }

    parent = tree.parent(at)
    if @best[at] is some(before) {
      _ = @replies.remove(Reply { parent, best: before, node: at })
    }

    if best is some(now) { _ = @replies.add(Reply { parent, best: now, node: at }) }
    @best[at] = best
    at = parent
  }
}

fn Ranking.best_within(self, tree: Tree, node: Node) -> Rank? {
  own = if tree.is_readable(node) { some(@ranks[node]) } else { none }
  if tree.readable_below(node) == 0 { return own }

  reply = @first_reply(node, _ => true) else panic("a readable comment is ranked under its parent")
  if own is some(rank) and rank < reply.best { rank } else { reply.best }
}

// Returns the best of the replies to `parent` that are wanted, and have anything readable in them.
pub fn Ranking.first_reply(self, parent: Node, is_wanted: fn(Node) -> Bool) -> Reply? {
  @next_reply(Reply { parent, best: ahead_of_all, node: root }, is_wanted)
}

// Returns the best of the wanted replies that come after `previous`, under the same parent.
pub fn Ranking.next_reply(self, previous: Reply, is_wanted: fn(Node) -> Bool) -> Reply? {
  for reply in @replies.iter().greater_than(previous) {
    if reply.parent != previous.parent { break }
    if is_wanted(reply.node) { return reply }
  }

  none
}
