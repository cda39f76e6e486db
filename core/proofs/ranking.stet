part of ranking

spec fn is_settled_from(tree: Tree, ranks: [Rank], best: [Rank?], first: Int) -> Bool {
  root < first
    and ranks.size == tree.parents.size
    and best.size == ranks.size
    and (every node, rank in ranks { rank.node == node })
    and every node in first..best.size { is_settled(tree, ranks, best, node) }
}

// A subtree's best is no worse than that of any node in it.
proof fn best_rises(tree: Tree, ranks: [Rank], best: [Rank?], node: Int, top: Int) {
  require is_settled_from(tree, ranks, best, top)
    and node < best.size
    and is_within(tree.parents, node, top)
  decreases node
  claim is_no_worse(best[top], best[node])

  if node != top { best_rises(tree, ranks, best, tree.parents[node], top) }
}

// A subtree's best is the rank of a readable comment in it.
proof fn best_is_readable(tree: Tree, ranks: [Rank], best: [Rank?], top: Int, rank: Rank) {
  require is_settled_from(tree, ranks, best, top) and top < best.size and best[top] == rank
  decreases best.size - top
  claim ranks.get(rank.node) == rank
    and tree.readable[rank.node]
    and is_within(tree.parents, rank.node, top)

  prove every reply in 1..best.size {
    if tree.parents[reply] == top and best[reply] == rank {
      ranks.get(rank.node) == rank
        and tree.readable[rank.node]
        and is_within(tree.parents, rank.node, top)
    }
  } by {
    best_is_readable(tree, ranks, best, reply, rank)
    tree.is_within_parent(rank.node, reply)
  }
}

// A node has a best just when there's something to read in its subtree.
proof fn has_best(tree: Tree, ranks: [Rank], best: [Rank?], top: Int) {
  require is_settled_from(tree, ranks, best, top) and top < best.size
  claim (best[top] is not none) == (tree.readable_within(top) > 0)

  if best[top] is some(rank) {
    best_is_readable(tree, ranks, best, top, rank)
    tree.is_counted(rank.node, top)
  }

  prove every node in 0..best.size {
    if tree.readable[node] and is_within(tree.parents, node, top) { best[top] is not none }
  } by {
    best_rises(tree, ranks, best, node, top)
  }
}

// Some reply has a best just when there's something to read below their parent.
proof fn replies_are_ranked(tree: Tree, ranks: [Rank], best: [Rank?], parent: Node) {
  require is_settled_from(tree, ranks, best, parent + 1) and parent < best.size
  claim every reply in parent + 1..best.size {
    (best[reply] is not none) == (tree.readable_within(reply) > 0)
  } by {
    has_best(tree, ranks, best, reply)
  }

  claim (tree.readable_below(parent) != 0) == any reply in 1..best.size {
    tree.parents[reply] == parent and tree.readable_within(reply) > 0
  }

  tree.readable_in_a_reply(parent)
}

// The index has just the replies that have something to read, so none can be stranded.
pub proof fn Ranking.has_readable_replies(self, tree: Tree) {
  require @matches(tree)
  claim every reply: Reply {
    if @has(reply) {
      root < reply.node < tree.parents.size
        and tree.parents[reply.node] == reply.parent
        and tree.readable_within(reply.node) > 0
    }
  }

  claim every node in 1..tree.parents.size {
    if tree.readable_within(node) > 0 {
      @best[node] is some(best) and @has(Reply { parent: tree.parents[node], best, node })
    }
  }

  replies_are_ranked(tree, @ranks, @best, root)
}

// The index has just the places of the nodes that have something to read.
pub proof fn Ranking.has_places(self, tree: Tree) {
  require @matches(tree)
  claim every reply: Reply {
    @has(reply) == (reply.node != root and @place_of(tree, reply.node) == reply)
  }

  claim every node in 1..tree.parents.size {
    (@place_of(tree, node) is not none) == (tree.readable_within(node) > 0)
  }

  @has_readable_replies(tree)
}

// No readable comment is better than the place of a subtree that it's in.
pub proof fn Ranking.is_placed_by_best(self, tree: Tree, node: Node, top: Node) {
  require @matches(tree) and top != root
  require tree.readable.get(node) == true and is_within(tree.parents, node, top)
  claim @place_of(tree, top) is some(place) and place.best <= @rank_of(node)

  best_rises(tree, @ranks, @best, node, top)
}
