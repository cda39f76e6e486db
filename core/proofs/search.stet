part of search

// In this file, `earlier` is what was shown when the search began, so it includes any trail.

// Whether `node` is in the subtree of `first`, or of a later sibling that isn't in `earlier`.
spec fn leads_to(
  first: Reply,
  node: Node,
  earlier: Set<Node>,
  tree: Tree,
  ranking: Ranking,
) -> Bool {
  opaque

  claim if result { first.parent < node }

  reply_toward(tree.parents, node, first.parent) is some(sibling)
    and not earlier.has(sibling)
    and ranking.place_of(tree, sibling) is some(place)
    and first <= place
}

// Whether `first` is a reply that leads only to nodes that the page doesn't have.
spec fn is_untried(
  first: Reply,
  page: Page,
  earlier: Set<Node>,
  tree: Tree,
  ranking: Ranking,
) -> Bool {
  ranking.has(first) and not page.shown.has(first.node) and every node: Node {
    if leads_to(first, node, earlier, tree, ranking) { not page.shown.has(node) }
  }
}

// Counts the leads that have `node` in a subtree that's still to be opened.
spec fn subtree_leads(
  leads: [Lead],
  node: Node,
  earlier: Set<Node>,
  tree: Tree,
  ranking: Ranking,
) -> Int {
  opaque
  leads.count(lead => lead is :replies(first) and leads_to(first, node, earlier, tree, ranking))
}

spec fn comment_leads(leads: [Lead], node: Node) -> Int {
  opaque
  leads.count(lead => lead is :comment(rank) and rank.node == node)
}

// Whether `leads` is `before` and `added`, in any order.
spec fn has_one_more(leads: [Lead], before: [Lead], added: Lead) -> Bool {
  (every lead in leads { lead == added or before.has(lead) })
    and (every node: Node {
      comment_leads(leads, node)
        == comment_leads(before, node) + Int(added is :comment(rank) and rank.node == node)
    })
    and every node: Node {
      every earlier: Set<Node> {
        every tree: Tree {
          every ranking: Ranking {
            subtree_leads(leads, node, earlier, tree, ranking)
              == subtree_leads(before, node, earlier, tree, ranking)
                + Int(added is :replies(first) and leads_to(first, node, earlier, tree, ranking))
          }
        }
      }
    }
}

spec fn are_valid(leads: [Lead], earlier: Set<Node>, tree: Tree, ranking: Ranking) -> Bool {
  every lead in leads {
    match lead {
      :comment(rank) => tree.readable.get(rank.node) == true and rank == ranking.rank_of(rank.node)
      :replies(first) => ranking.has(first) and not earlier.has(first.node)
    }
  }
}

// Whether each candidate that's sought has a lead, no node has two, none that isn't sought has any,
// and none in an unopened subtree is on the page.
spec fn lead_to_candidates(
  leads: [Lead],
  page: Page,
  earlier: Set<Node>,
  parents: [Node],
  tree: Tree,
  ranking: Ranking,
) -> Bool {
  every node: Node {
    unopened = subtree_leads(leads, node, earlier, tree, ranking)
    sought = is_sought(node, earlier, parents, tree)
    Int(sought and is_candidate(page, tree, node))
        <= unopened + comment_leads(leads, node)
        <= Int(sought)
      and (unopened == 0 or not page.shown.has(node))
  }
}

// Whether `leads` and `pending` come of opening `first`. They lead to every candidate that it and
// `before` did, and to no node that those didn't.
spec fn is_split(
  leads: [Lead],
  pending: Reply?,
  before: [Lead],
  first: Reply,
  page: Page,
  earlier: Set<Node>,
  tree: Tree,
  ranking: Ranking,
) -> Bool {
  (if pending is some(reply) { reply == first or first.node <= reply.parent })
    and subtree_leads(leads, first.node, earlier, tree, ranking)
      == subtree_leads(before, first.node, earlier, tree, ranking)
    and every node: Node {
      was_unopened = subtree_leads(before, node, earlier, tree, ranking)
        + Int(leads_to(first, node, earlier, tree, ranking))
      unopened = subtree_leads(leads, node, earlier, tree, ranking)
        + Int(pending is some(reply) and leads_to(reply, node, earlier, tree, ranking))
      lost = was_unopened + comment_leads(before, node) - unopened - comment_leads(leads, node)
      unopened <= was_unopened and lost >= 0 and (lost == 0 or not is_candidate(page, tree, node))
    }
}

proof fn leads_to_itself(first: Reply, earlier: Set<Node>, tree: Tree, ranking: Ranking) {
  require ranking.matches(tree) and ranking.has(first) and not earlier.has(first.node)
  claim leads_to(first, first.node, earlier, tree, ranking)
}

// A reply leads to its own subtree, and to all that its next sibling does.
proof fn split_at_sibling(
  first: Reply,
  next: Reply?,
  page: Page,
  earlier: Set<Node>,
  tree: Tree,
  ranking: Ranking,
) {
  require page.is_sound(tree)
    and ranking.matches(tree)
    and is_untried(first, page, earlier, tree, ranking)
  require every node in earlier { page.shown.has(node) }
  require if next is some(found) {
    ranking.has(found)
      and found.parent == first.parent
      and first < found
      and not page.shown.has(found.node)
  }

  require every other: Reply {
    if ranking.has(other)
        and other.parent == first.parent
        and first < other
        and not page.shown.has(other.node) {
      next is some(found) and found <= other
    }
  }

  claim every node: Node {
    Int(leads_to(first, node, earlier, tree, ranking))
      == Int(is_within(tree.parents, node, first.node))
        + Int(next is some(found) and leads_to(found, node, earlier, tree, ranking))
  } by {
    toward_is_below(tree, node, first.parent)
    toward_is_within(tree, node, first.node)
    if reply_toward(tree.parents, node, first.parent) is some(sibling) {
      prove leads_to(first, sibling, earlier, tree, ranking)
        == leads_to(first, node, earlier, tree, ranking)
    }
  }
}

// The first reply to a hidden node leads to each readable comment below that node, and nowhere
// else.
proof fn split_at_reply(
  first: Reply,
  page: Page,
  earlier: Set<Node>,
  tree: Tree,
  ranking: Ranking,
) {
  require page.is_sound(tree) and ranking.matches(tree) and not page.shown.has(first.parent)
  require every node in earlier { page.shown.has(node) }
  require every other: Reply {
    if ranking.has(other)
        and other.parent == first.parent
        and other.node != root
        and not page.shown.has(other.node) {
      first <= other
    }
  }

  claim every node: Node {
    is_below = node != first.parent and is_within(tree.parents, node, first.parent)
    if leads_to(first, node, earlier, tree, ranking) {
      is_below
    } else {
      not (is_below and tree.readable.get(node) == true)
    }
  } by {
    toward_is_below(tree, node, first.parent)
    if reply_toward(tree.parents, node, first.parent) is some(sibling)
        and tree.readable.get(node) == true {
      toward_is_within(tree, node, sibling)
      ranking.is_placed_by_best(tree, node, sibling)
    }
  }
}

// A reply leads to nothing better than its best.
proof fn leads_to_no_better(
  first: Reply,
  node: Node,
  earlier: Set<Node>,
  tree: Tree,
  ranking: Ranking,
) {
  require ranking.matches(tree) and tree.readable.get(node) == true
  claim if leads_to(first, node, earlier, tree, ranking) { first.best <= ranking.rank_of(node) }

  toward_is_below(tree, node, first.parent)
  if reply_toward(tree.parents, node, first.parent) is some(sibling) {
    toward_is_within(tree, node, sibling)
    ranking.is_placed_by_best(tree, node, sibling)
  }
}

// A reply that leads to a node leads to all that's below it.
proof fn leads_below(
  first: Reply,
  node: Node,
  above: Node,
  earlier: Set<Node>,
  tree: Tree,
  ranking: Ranking,
) {
  require is_within(tree.parents, node, above)
  claim if leads_to(first, above, earlier, tree, ranking) {
    leads_to(first, node, earlier, tree, ranking)
  }
}

// A reply only leads to a candidate if its parent has room for another reply.
proof fn candidates_need_room(
  first: Reply,
  page: Page,
  earlier: Set<Node>,
  tree: Tree,
  ranking: Ranking,
) {
  require page.is_sound(tree) and is_untried(first, page, earlier, tree, ranking)
  claim every node: Node {
    if leads_to(first, node, earlier, tree, ranking) and is_candidate(page, tree, node) {
      page.has_room_for(tree, first.parent)
        and (page.room_under(tree, first.parent) > 0 or page.hidden_under(tree, first.parent) == 1)
    }
  } by {
    toward_is_below(tree, node, first.parent)
    if reply_toward(tree.parents, node, first.parent) is some(sibling) {
      toward_is_within(tree, node, sibling)
      prove leads_to(first, sibling, earlier, tree, ranking)
      page.room_for_ancestor(tree, node, sibling)
      page.room_for_reply(tree, sibling)
    }
  }
}

// A hidden subtree only has a candidate if there's room for its top, and only has one below that if
// something is readable there.
proof fn subtree_needs_room(top: Node, page: Page, tree: Tree) {
  require page.is_sound(tree) and not page.shown.has(top) and top < tree.parents.size
  claim if page.has_room_for(tree, top) {
    page.has_room_for(tree, tree.parents[top])
      and page.room_under(tree, top)
        <= page.room_under(tree, tree.parents[top]) - page.rows_added_by(tree, top)
  } by {
    page.room_for_reply(tree, top)
  }

  claim every node: Node {
    if is_within(tree.parents, node, top) and is_candidate(page, tree, node) {
      page.has_room_for(tree, top) and (node == top or tree.readable_below(top) != 0)
    }
  } by {
    page.room_for_ancestor(tree, node, top)
    toward_is_below(tree, node, top)
    if reply_toward(tree.parents, node, top) is some(reply) {
      toward_is_within(tree, node, reply)
      tree.is_counted(node, reply)
      tree.readable_in_a_reply(top)
    }
  }
}

// When a search begins, a node's first hidden reply leads to each readable comment that's behind
// its marker, and to nothing that's behind another.
proof fn first_leads_to_all(first: Reply?, parent: Node, page: Page, tree: Tree, ranking: Ranking) {
  require page.is_sound(tree) and ranking.matches(tree) and page.shown.has(parent)
  require if first is some(found) { found.parent == parent }
  require every other: Reply {
    if ranking.has(other)
        and other.parent == parent
        and other.node != root
        and not page.shown.has(other.node) {
      first is some(found) and found <= other
    }
  }

  claim every node: Node {
    is_under = not page.shown.has(node) and nearest_shown(tree, page.shown, node) == parent
    if first is some(found) and leads_to(found, node, page.shown, tree, ranking) {
      is_under
    } else {
      not (is_under and tree.readable.get(node) == true)
    }
  } by {
    ranking.has_places(tree)
    hidden_under_nearest(tree, page.shown, node, parent)
    toward_is_below(tree, node, parent)
    if reply_toward(tree.parents, node, parent) is some(sibling)
        and tree.readable.get(node) == true {
      toward_is_within(tree, node, sibling)
      ranking.is_placed_by_best(tree, node, sibling)
    }
  }
}

proof fn best_lead_is_best_candidate(
  others: [Lead],
  rank: Rank,
  page: Page,
  earlier: Set<Node>,
  parents: [Node],
  tree: Tree,
  ranking: Ranking,
) {
  require ranking.matches(tree) and are_valid(others + [Lead.comment(rank)], earlier, tree, ranking)
  require lead_to_candidates(others + [Lead.comment(rank)], page, earlier, parents, tree, ranking)
  require is_minimum(Lead.comment(rank), others, is_better)
  claim every node: Node {
    if is_candidate(page, tree, node) and is_sought(node, earlier, parents, tree) {
      rank <= ranking.rank_of(node)
    }
  } by {
    // A candidate has a lead of one kind or the other, and neither comes before `rank`.
    prove if is_candidate(page, tree, node)
        and is_sought(node, earlier, parents, tree)
        and node != rank.node {
      comment_leads(others, node) + subtree_leads(others, node, earlier, tree, ranking) > 0
    }

    prove if comment_leads(others, node) > 0 { rank <= ranking.rank_of(node) }
    prove every lead in others {
      if lead is :replies(first) and leads_to(first, node, earlier, tree, ranking) {
        rank <= ranking.rank_of(node)
      }
    } by {
      if lead is :replies(first) { leads_to_no_better(first, node, earlier, tree, ranking) }
    }
  }
}

// A comment's ancestors have all been opened, so taking it disturbs no other lead.
proof fn leads_after_offering(
  others: [Lead],
  rank: Rank,
  before: Page,
  page: Page,
  earlier: Set<Node>,
  parents: [Node],
  tree: Tree,
  ranking: Ranking,
) {
  require lead_to_candidates(others + [Lead.comment(rank)], before, earlier, parents, tree, ranking)
  require every node in page.shown {
    before.shown.has(node) or is_within(tree.parents, rank.node, node)
  }

  require every node: Node {
    if is_candidate(page, tree, node) { node != rank.node and is_candidate(before, tree, node) }
  }

  claim lead_to_candidates(others, page, earlier, parents, tree, ranking)

  prove subtree_leads(others, rank.node, earlier, tree, ranking) == 0
  prove every node: Node {
    if is_within(tree.parents, rank.node, node) {
      subtree_leads(others, node, earlier, tree, ranking) == 0
    }
  } by {
    prove every lead in others {
      if lead is :replies(first) { not leads_to(first, node, earlier, tree, ranking) }
    } by {
      if lead is :replies(first) { leads_below(first, rank.node, node, earlier, tree, ranking) }
    }
  }
}

// Counts the nodes before `end` that are in a subtree that's still to be opened.
spec fn count_unopened(
  leads: [Lead],
  end: Node,
  earlier: Set<Node>,
  tree: Tree,
  ranking: Ranking,
) -> Int {
  decreases end
  claim result >= 0

  if end == 0 { return 0 }
  count_unopened(leads, end - 1, earlier, tree, ranking)
    + subtree_leads(leads, end - 1, earlier, tree, ranking)
}

// Trying a lead closes nothing, so the count falls if it opens anything.
proof fn fewer_are_unopened(
  leads: [Lead],
  before: [Lead],
  end: Node,
  earlier: Set<Node>,
  tree: Tree,
  ranking: Ranking,
) {
  require every node: Node {
    subtree_leads(leads, node, earlier, tree, ranking)
      <= subtree_leads(before, node, earlier, tree, ranking)
  }

  decreases end

  spec fall = count_unopened(before, end, earlier, tree, ranking)
    - count_unopened(leads, end, earlier, tree, ranking)
  claim fall >= 0
  claim fall > 0 or every node in 0..end {
    subtree_leads(leads, node, earlier, tree, ranking)
      == subtree_leads(before, node, earlier, tree, ranking)
  }

  if end > 0 {
    fewer_are_unopened(leads, before, end - 1, earlier, tree, ranking)
  }
}

// A node's hidden ancestors are behind the same marker as it is.
proof fn ancestors_are_sought(node: Node, earlier: Set<Node>, tree: Tree) {
  require is_connected(tree.parents, earlier)
  decreases node
  claim every above: Node {
    if is_within(tree.parents, node, above) and not earlier.has(above) {
      not earlier.has(node)
        and nearest_shown(tree, earlier, above) == nearest_shown(tree, earlier, node)
    }
  }

  if root < node < tree.parents.size { ancestors_are_sought(tree.parents[node], earlier, tree) }
}

// If a search has left no candidate behind the marker of `target`, then each one is behind another
// of the markers that the page had before it.
proof fn candidates_are_elsewhere(page: Page, before: Page, target: Node, tree: Tree) {
  require page.is_no_roomier_than(before, tree) and page.is_sound(tree) and before.is_sound(tree)
  require has_tried(page, before.shown, [target], tree)
  claim every node: Node {
    if is_candidate(page, tree, node) {
      nearest = nearest_shown(tree, page.shown, node)
      nearest != target and before.slots.has(nearest)
    }
  } by {
    nearest_after_showing(tree, page.shown, before.shown, node)
  }
}

proof fn nearest_after_showing(tree: Tree, shown: Set<Node>, earlier: Set<Node>, node: Node) {
  require earlier.has(root) and every other in earlier { shown.has(other) }
  decreases node

  spec nearest = nearest_shown(tree, shown, node)
  claim shown.has(nearest)
    and nearest_shown(tree, earlier, nearest) == nearest_shown(tree, earlier, node)

  if root < node < tree.parents.size {
    nearest_after_showing(tree, shown, earlier, tree.parents[node])
  }
}
