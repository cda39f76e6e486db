// Keeps each node's replies in order of the best readable comment in their subtrees. A search can
// then go straight to a good comment under a poor one, and a vote only reorders its ancestors.

part proofs/ranking

import sorted { SortedMap }
import ./tree { Node, Tree, is_within, root }

// A lower rank is better, and no two comments have the same one.
pub type Rank {
  is_ordinary: Bool,        // The editors' picks come first,
  flipped_score: Int,       // then the higher scores,
  pub readonly node: Node,  // and then the older comments.
}

pub Rank is Ordered

// A reply, with the rank of the best readable comment in its subtree.
pub data Reply { parent: Node, best: Rank, node: Node }

pub Reply is Ordered

// Each list has an item for every node of the tree, which has to be the same one in every call.
pub type Ranking {
  ranks: List<Rank>,
  // This is none if nothing in the node's subtree is readable.
  best: List<Rank?>,
  // Those that have a best. It isn't a SortedSet, since that has no claims for proofs to use.
  replies: SortedMap<Reply, ()>,
}
  claim @best.size == @ranks.size and @replies.is_valid()
  claim every node, rank in @ranks { rank.node == node }

pub spec fn Ranking.scores(self) -> [Int] { @ranks.map(rank => -1 - rank.flipped_score) }

pub spec fn Ranking.picks(self) -> [Bool] { @ranks.map(rank => not rank.is_ordinary) }

pub spec fn Ranking.has(self, reply: Reply) -> Bool { @replies.has(reply) }

// The place of `node` among its siblings. It has none if nothing in its subtree is readable.
pub spec fn Ranking.place_of(self, tree: Tree, node: Node) -> Reply? {
  Reply { parent: try tree.parents.get(node), best: try (try @best.get(node)), node }
}

pub spec fn Ranking.rank_of(self, node: Node) -> Rank { @ranks.get(node) else ahead_of_all }

// Whether this is the ranking of `tree`, with every reply in its right place.
pub spec fn Ranking.matches(self, tree: Tree) -> Bool { @matches_except(tree, root) }

// The same, but the best of `stale` may be out of date. The root's is never kept.
pub spec fn Ranking.matches_except(self, tree: Tree, stale: Node) -> Bool {
  @ranks.size == tree.parents.size
    and is_index(@replies, tree.parents, @best)
    and every node in 1..@ranks.size { node == stale or is_settled(tree, @ranks, @best, node) }
}

// Whether this was the ranking of `tree` until its newest comment was added.
pub spec fn Ranking.matches_all_but_newest(self, tree: Tree) -> Bool {
  0 < @ranks.size
    and @ranks.size + 1 == tree.parents.size
    and is_index(@replies, tree.parents, @best)
    and every node in 1..@ranks.size { is_settled(tree, @ranks, @best, node) }
}

const ahead_of_all = Rank { is_ordinary: false, flipped_score: Int.min_value(), node: root }

pub fn Ranking.new() -> Ranking {
  Ranking { ranks: [ahead_of_all], best: [none], replies: SortedMap.new() }
}

pub fn Ranking.rank(self, node: Node) -> Rank { @ranks[node] }

// Ranks the tree's newest node, with a score of 0.
pub fn Ranking.add(edit self, tree: Tree, node: Node) {
  require node == @ranks.size
  proved require @matches_all_but_newest(tree)
  claim @matches(tree)
  claim @scores() == (old self).scores() + [0] and @picks() == (old self).picks() + [false]

  @ranks.push(Rank { is_ordinary: true, flipped_score: ~0, node })
  @best.push(none)
  @update(tree, node)
}

pub fn Ranking.set_score(edit self, tree: Tree, node: Node, score: Int) {
  proved require @matches(tree) and node < @ranks.size
  claim @matches(tree)
  claim @scores() == (old self).scores().with_item_at(node, score)
    and @picks() == (old self).picks()

  @ranks[node].flipped_score = ~score  // Unlike -score, this can't overflow.
  @update(tree, node)
}

pub fn Ranking.set_pick(edit self, tree: Tree, node: Node, is_pick: Bool) {
  proved require @matches(tree) and node < @ranks.size
  claim @matches(tree)
  claim @picks() == (old self).picks().with_item_at(node, is_pick)
    and @scores() == (old self).scores()

  @ranks[node].is_ordinary = not is_pick
  @update(tree, node)
}

// Puts `node` and its ancestors back in order, after its rank has changed or it was removed.
pub fn Ranking.update(edit self, tree: Tree, node: Node) {
  proved require @matches_except(tree, node) and node < @ranks.size
  claim @matches(tree) and @ranks == old @ranks

  var at = node
  while at != root {
    invariant @matches_except(tree, at) and at < @ranks.size and @ranks == old @ranks

    best = @best_within(tree, at)
    if best == @best[at] { return }

    parent = tree.parent(at)
    if @best[at] is some(before) {
      _ = @replies.remove(Reply { parent, best: before, node: at })
    }

    if best is some(now) { _ = @replies.put(Reply { parent, best: now, node: at }, ()) }
    @best[at] = best
    at = parent
  }
}

fn Ranking.best_within(self, tree: Tree, node: Node) -> Rank? {
  proved require @matches_except(tree, node) and root < node < @ranks.size
  claim is_least(tree, @ranks, @best, node, result)
  claim never panics

  proof replies_are_ranked(tree, @ranks, @best, node)
  own = if tree.is_readable(node) { some(@ranks[node]) } else { none }
  if tree.readable_below(node) == 0 { return own }

  reply = @first_reply(node, _ => true) else panic("a readable comment is ranked under its parent")
  if own is some(rank) and rank < reply.best { rank } else { reply.best }
}

// Returns the best of the replies to `parent` that are wanted, and have anything readable in them.
pub fn Ranking.first_reply(self, parent: Node, is_wanted: fn(Node) -> Bool) -> Reply? {
  claim if result is some(found) {
    @has(found) and found.parent == parent and is_wanted(found.node)
  }

  claim every other: Reply {
    if @has(other) and other.parent == parent and other.node != root and is_wanted(other.node) {
      result is some(found) and found <= other
    }
  }

  @next_reply(Reply { parent, best: ahead_of_all, node: root }, is_wanted)
}

// Returns the best of the wanted replies that come after `previous`, under the same parent.
pub fn Ranking.next_reply(self, previous: Reply, is_wanted: fn(Node) -> Bool) -> Reply? {
  claim if result is some(found) {
    @replies.has(found)
      and found.parent == previous.parent
      and previous < found
      and is_wanted(found.node)
  }

  claim every other: Reply {
    if @replies.has(other)
        and other.parent == previous.parent
        and previous < other
        and is_wanted(other.node) {
      result is some(found) and found <= other
    }
  }

  proof @replies.iter().greater_than(previous).is_ascending_when_valid()
  for entry in @replies.iter().greater_than(previous) {
    reply = entry.key
    if reply.parent != previous.parent { break }
    if is_wanted(reply.node) { return reply }
  }

  none
}

// Whether `replies` has just the nodes that have a best, each under its parent.
spec fn is_index(replies: SortedMap<Reply, ()>, parents: [Node], best: [Rank?]) -> Bool {
  (every reply: Reply {
    if replies.has(reply) {
      root < reply.node < best.size
        and parents.get(reply.node) == reply.parent
        and best[reply.node] == reply.best
    }
  })
    and every node: Node {
      if root < node < best.size and node < parents.size and best[node] is some(rank) {
        replies.has(Reply { parent: parents[node], best: rank, node })
      }
    }
}

// Whether a node's best agrees with its own rank and with the bests of its replies.
spec fn is_settled(tree: Tree, ranks: [Rank], best: [Rank?], node: Int) -> Bool {
  0 <= node < best.size and is_least(tree, ranks, best, node, best[node])
}

// Whether `least` is the lowest of the bests of the replies to `node`, and of its own rank if it's
// readable.
spec fn is_least(tree: Tree, ranks: [Rank], best: [Rank?], node: Int, least: Rank?) -> Bool {
  own = if tree.readable.get(node) == true { ranks.get(node) } else { none }
  is_no_worse(least, own)
    and (every reply in 1..best.size {
      if tree.parents.get(reply) == node { is_no_worse(least, best[reply]) }
    })
    and (least == own
      or any reply in 1..best.size { tree.parents.get(reply) == node and best[reply] == least })
}

spec fn is_no_worse(one: Rank?, other: Rank?) -> Bool {
  rank = other else return true
  one is some(lower) and lower <= rank
}

// Picks come first, then higher scores, and then the comments that were reported earlier.
pub proof fn Ranking.is_in_order(self, one: Node, other: Node) {
  require one < @ranks.size and other < @ranks.size
  claim (@rank(one) < @rank(other))
    == if @picks()[one] != @picks()[other] {
      @picks()[one]
    } else if @scores()[one] != @scores()[other] {
      @scores()[one] > @scores()[other]
    } else {
      one < other
    }
}
