// Fills a page with the best comments that fit. The result is as if every hidden comment were
// offered in order of rank, but a subtree is only opened when its best comment's turn comes, and
// is passed over whole once it can't fit.

part proofs/search

import ./behind {
  has_hidden_reply, hidden_under_nearest, is_connected, nearest_shown, reply_toward,
  toward_is_below, toward_is_within,
}
import ./page { Page }
import ./ranking { Rank, Ranking, Reply }
import ./tree { Node, Tree, is_within, root }

// Something that's still to be tried: one comment, or a reply's subtree and its later siblings.
type Lead = comment(Rank) | replies(Reply)

fn Lead.rank(self) -> Rank {
  match self {
    :comment(rank) => rank
    :replies(first) => first.best
  }
}

fn is_better(a: Lead, b: Lead) -> Bool { a.rank() < b.rank() }

fn add_lead(edit leads: Heap<Lead>, lead: Lead) {
  proved require is_heap(leads.items(), is_better)
  claim is_heap(leads.items(), is_better) and has_one_more(leads.items(), (old leads).items(), lead)

  leads.push(lead, is_better)
}

// Whether `node` is a readable comment that the page doesn't have, and has room for.
pub spec fn is_candidate(page: Page, tree: Tree, node: Node) -> Bool {
  tree.readable.get(node) == true and not page.shown.has(node) and page.has_room_for(tree, node)
}

// Whether a reader who has `earlier` would find `node` by expanding a marker of one of `parents`.
spec fn is_sought(node: Node, earlier: Set<Node>, parents: [Node], tree: Tree) -> Bool {
  not earlier.has(node) and parents.has(nearest_shown(tree, earlier, node))
}

// Whether a page that had `earlier` has taken only what was sought, and all of it that fits.
spec fn has_tried(page: Page, earlier: Set<Node>, parents: [Node], tree: Tree) -> Bool {
  every node: Node {
    if is_sought(node, earlier, parents, tree) {
      not is_candidate(page, tree, node)
    } else {
      page.shown.has(node) == earlier.has(node)
    }
  }
}

pub fn fill(edit page: Page, tree: Tree, ranking: Ranking) {
  proved require page.is_sound(tree) and page.is_within_budget() and page.is_empty()
  proved require ranking.matches(tree)
  claim never panics
  claim terminates
  claim page.follows(old page, tree) and page.is_within_budget()
  claim if page.is_empty() { not page.has_marker_at(0) }

  // No comment is left out that there's room for.
  claim every node: Node { not is_candidate(page, tree, node) }

  offer_behind(edit page, tree, ranking, [page.top])
  if page.is_empty() { advance_through_placeholders(edit page, tree, ranking) }
}

// Fills a page with the trail to `target`, then the best comments under it, and then the best of
// the rest. A trail that's cut short has the page to itself.
pub fn fill_toward(edit page: Page, tree: Tree, ranking: Ranking, target: Node) {
  proved require page.can_start_toward(tree, target) and ranking.matches(tree)
  claim never panics
  claim terminates
  claim page.follows_toward(old page, tree, target) and page.is_within_budget()
  claim not page.is_empty()

  // Once the target is reached, no comment is left out that there's room for.
  claim if page.shown.has(target) {
    every node: Node { not is_candidate(page, tree, node) }
  }

  if not page.take_trail(tree, target) { return }

  ancestors = page.slots.keys().filter(node => node != target)
  spec with_trail = page
  offer_behind(edit page, tree, ranking, [target])
  proof candidates_are_elsewhere(page, with_trail, target, tree)
  spec with_replies = page
  prove every node: Node {
    if is_candidate(page, tree, node) { is_sought(node, page.shown, ancestors, tree) }
  }

  offer_behind(edit page, tree, ranking, ancestors)
  prove every node: Node {
    if is_candidate(page, tree, node) { is_candidate(with_replies, tree, node) }
  }

  proof page.keeps_trail(with_trail, old page, tree, target)
}

// Offers the comments that are behind the markers of `parents`, from best to worst.
fn offer_behind(edit page: Page, tree: Tree, ranking: Ranking, parents: [Node]) {
  proved require page.is_sound(tree) and page.is_within_budget() and ranking.matches(tree)
  proved require parents.all_distinct(parent => parent)
    and every parent in parents { page.shown.has(parent) }
  claim never panics
  claim terminates
  claim page.follows(old page, tree) and page.is_within_budget()
  claim page.is_no_roomier_than(old page, tree) and page.slots.size >= (old page).slots.size
  claim every node in (old page).shown { page.shown.has(node) }
  claim has_tried(page, (old page).shown, parents, tree)

  spec earlier = page.shown
  var leads = first_leads(page, tree, ranking, parents)
  spec var waiting = leads.items()
  while leads.pop(is_better) is some(lead) {
    decreases (count_unopened(leads.items(), tree.parents.size, earlier, tree, ranking), leads.size)
    invariant page.follows(old page, tree) and page.is_within_budget()
    invariant are_valid(leads.items(), earlier, tree, ranking) and is_heap(leads.items(), is_better)
    invariant lead_to_candidates(leads.items(), page, earlier, parents, tree, ranking)
    invariant waiting == leads.items()
    invariant page.is_no_roomier_than(old page, tree) and page.slots.size >= (old page).slots.size
    invariant every node: Node {
      is_sought(node, earlier, parents, tree) or page.shown.has(node) == earlier.has(node)
    }

    // Popping reorders the heap, but that changes no count.
    prove has_one_more(waiting, leads.items(), lead)
    prove has_one_more(leads.items() + [lead], leads.items(), lead)
    prove lead_to_candidates(leads.items() + [lead], page, earlier, parents, tree, ranking)
    match lead {
      :comment(rank) => {
        proof best_lead_is_best_candidate(
          leads.items(),
          rank,
          page,
          earlier,
          parents,
          tree,
          ranking,
        )
        spec before = page
        prove is_sought(rank.node, earlier, parents, tree)
        offer_in_turn(edit page, tree, ranking, rank.node, proof_only(earlier), parents)
        proof ancestors_are_sought(rank.node, earlier, tree)
        proof leads_after_offering(
          leads.items(),
          rank,
          before,
          page,
          earlier,
          parents,
          tree,
          ranking,
        )
      }
      :replies(reply) => {
        proof leads_to_itself(reply, earlier, tree, ranking)
        follow(edit leads, reply, page, proof_only(earlier), tree, ranking)
        prove subtree_leads(leads.items(), reply.node, earlier, tree, ranking)
          < subtree_leads(waiting, reply.node, earlier, tree, ranking)
      }
    }

    proof fewer_are_unopened(leads.items(), waiting, tree.parents.size, earlier, tree, ranking)
    spec waiting = leads.items()
  }
}

// Returns a lead for the hidden replies to each of `parents`.
fn first_leads(page: Page, tree: Tree, ranking: Ranking, parents: [Node]) -> Heap<Lead> {
  proved require page.is_sound(tree) and ranking.matches(tree)
  proved require parents.all_distinct(parent => parent)
    and every parent in parents { page.shown.has(parent) }
  claim never panics
  claim are_valid(result.items(), page.shown, tree, ranking) and is_heap(result.items(), is_better)
  claim lead_to_candidates(result.items(), page, page.shown, parents, tree, ranking)

  var leads = Heap<Lead>()
  for at, parent in parents {
    invariant are_valid(leads.items(), page.shown, tree, ranking)
      and is_heap(leads.items(), is_better)
    invariant lead_to_candidates(leads.items(), page, page.shown, parents[..at], tree, ranking)

    first = first_hidden_reply(page, ranking, parent)
    proof first_leads_to_all(first, parent, page, tree, ranking)
    prove not parents[..at].has(parent)
    prove every node: Node {
      parents[..at + 1].has(node) == (parents[..at].has(node) or node == parent)
    }

    if first is some(reply) { add_lead(edit leads, :replies(reply)) }
  }

  leads
}

// A comment is never offered while there's room for a better one that's sought.
fn offer_in_turn(
  edit page: Page,
  tree: Tree,
  ranking: Ranking,
  node: Node,
  earlier: ProofOnly<Set<Node>>,
  parents: [Node],
) {
  proved require page.is_sound(tree) and page.is_within_budget()
  proved require tree.readable.get(node) == true and every other: Node {
    if is_candidate(page, tree, other) and is_sought(other, earlier, parents, tree) {
      ranking.rank_of(node) <= ranking.rank_of(other)
    }
  }

  claim page.follows(old page, tree) and page.is_within_budget()
  claim page.is_no_roomier_than(old page, tree) and page.slots.size >= (old page).slots.size
  claim every other in (old page).shown { page.shown.has(other) }
  claim every other: Node {
    if is_candidate(page, tree, other) { other != node and is_candidate(old page, tree, other) }
  }

  claim every other in page.shown {
    (old page).shown.has(other) or is_within(tree.parents, node, other)
  }

  _ = page.offer(tree, node)
}

// Goes down from `first` toward its best comment for as long as that fits, and leaves a lead for
// all that it passes. It keeps count of the spare rows, since asking the page at each level would
// take time in the square of the depth.
fn follow(
  edit leads: Heap<Lead>,
  first: Reply,
  page: Page,
  earlier: ProofOnly<Set<Node>>,
  tree: Tree,
  ranking: Ranking,
) {
  proved require every node in earlier { page.shown.has(node) }
  proved require page.is_sound(tree) and page.is_within_budget() and ranking.matches(tree)
  proved require is_untried(first, page, earlier, tree, ranking)
  proved require are_valid(leads.items(), earlier, tree, ranking)
    and is_heap(leads.items(), is_better)
  claim never panics
  claim are_valid(leads.items(), earlier, tree, ranking) and is_heap(leads.items(), is_better)
  claim is_split(leads.items(), none, (old leads).items(), first, page, earlier, tree, ranking)

  var reply = first
  proof candidates_need_room(first, page, earlier, tree, ranking)
  var spare = page.spare_rows(tree, first.parent) else return

  // A last reply can take the row of its marker. Any other needs a spare one.
  while spare > 0 or page.hidden_under(tree, reply.parent) == 1 {
    decreases tree.parents.size - reply.node
    invariant are_valid(leads.items(), earlier, tree, ranking) and is_heap(leads.items(), is_better)
    invariant is_split(
      leads.items(),
      reply,
      (old leads).items(),
      first,
      page,
      earlier,
      tree,
      ranking,
    )
    invariant is_untried(reply, page, earlier, tree, ranking)
    invariant spare >= 0
    invariant spare >= page.room_under(tree, reply.parent)
      or not page.has_room_for(tree, reply.parent)

    next = ranking.next_reply(reply, node => not page.shown.has(node))
    proof ranking.has_places(tree)
    proof split_at_sibling(reply, next, page, earlier, tree, ranking)
    if next is some(sibling) { add_lead(edit leads, :replies(sibling)) }

    proof subtree_needs_room(reply.node, page, tree)
    spare -= page.rows_added_by(tree, reply.node)
    if spare < 0 { return }

    if tree.is_readable(reply.node) { add_lead(edit leads, :comment(ranking.rank(reply.node))) }
    if tree.readable_below(reply.node) == 0 { return }

    proof tree.readable_in_a_reply(reply.node)
    reply = first_hidden_reply(page, ranking, reply.node)
      else panic("a readable comment is ranked under its parent")
    proof split_at_reply(reply, page, earlier, tree, ranking)
    prove not leads_to(reply, first.node, earlier, tree, ranking)
    prove is_split(leads.items(), reply, (old leads).items(), first, page, earlier, tree, ranking)
    if reply.best != first.best { return add_lead(edit leads, :replies(reply)) }
  }

  proof candidates_need_room(reply, page, earlier, tree, ranking)
}

// When every hidden comment is under more placeholders than fit, an empty page would leave the
// reader stuck. So this goes as far toward the best of them as it can.
fn advance_through_placeholders(edit page: Page, tree: Tree, ranking: Ranking) {
  proved require page.is_sound(tree) and page.is_within_budget()
  proved require ranking.matches(tree)
  claim never panics
  claim terminates
  claim page.follows(old page, tree) and page.is_within_budget()
  claim if page.is_empty() { not page.has_marker_at(0) }
  claim page.is_no_roomier_than(old page, tree)

  proof has_hidden_reply(tree, page.shown, page.top)
  proof ranking.has_readable_replies(tree)
  var at: Node = page.top
  while first_hidden_reply(page, ranking, at) is some(reply) and page.offer(tree, reply.node) {
    decreases tree.parents.size - at
    invariant if page.is_empty() { at == page.top and identical(page, old page) }

    at = reply.node
  }
}

fn first_hidden_reply(page: Page, ranking: Ranking, parent: Node) -> Reply? {
  ranking.first_reply(parent, node => not page.shown.has(node))
}
