// Fills a page with the best comments that fit. The result is as if every hidden comment were
// offered in order of rank, but a subtree is only opened when its best comment's turn comes, and
// is passed over whole once it can't fit.

part proofs/search

import ./page {
  Page, has_hidden_reply, hidden_under_nearest, reply_toward, toward_is_below, toward_is_within,
}
import ./ranking { Rank, Ranking, Reply }
import ./tree { Node, Tree, is_within, root }

// Something that's still to be tried: one comment, or a reply's subtree and its later siblings.
type Lead = comment(Rank) | replies(Reply)

fn Lead.rank(self) -> Rank {
  match self {
    :comment(rank) => rank
    :replies(first) => first.best
  }
}

fn is_better(a: Lead, b: Lead) -> Bool { a.rank() < b.rank() }

fn add_lead(edit leads: Heap<Lead>, lead: Lead) {
  proved require is_heap(leads.items(), is_better)
  claim is_heap(leads.items(), is_better) and has_one_more(leads.items(), (old leads).items(), lead)

  leads.push(lead, is_better)
}

// Whether `node` is a readable comment that the page doesn't have, and has room for.
pub spec fn is_candidate(page: Page, tree: Tree, node: Node) -> Bool {
  tree.readable.get(node) == true and not page.shown.has(node) and page.has_room_for(tree, node)
}

pub fn fill(edit page: Page, tree: Tree, ranking: Ranking) {
  proved require page.is_sound(tree) and page.is_within_budget() and page.is_empty()
  proved require ranking.matches(tree)
  claim never panics
  claim terminates
  claim page.follows(old page, tree) and page.is_within_budget()
  claim if page.is_empty() { not page.has_marker_at(0) }

  // No comment is left out that there's room for.
  claim every node: Node { not is_candidate(page, tree, node) }

  offer_behind(edit page, tree, ranking, [page.top])
  if page.is_empty() { advance_through_placeholders(edit page, tree, ranking) }
}

// Fills a page with the trail to `target`, then the best comments under it, and then the best of
// the rest. A trail that's cut short has the page to itself.
pub fn fill_toward(edit page: Page, tree: Tree, ranking: Ranking, target: Node) {
  if not page.take_trail(tree, target) { return }

  ancestors = page.slots.keys().filter(node => node != target)
  offer_behind(edit page, tree, ranking, [target])
  offer_behind(edit page, tree, ranking, ancestors)
}

// Offers the comments that are behind the markers of `parents`, from best to worst.
fn offer_behind(edit page: Page, tree: Tree, ranking: Ranking, parents: [Node]) {
  var leads = Heap<Lead>()
  for parent in parents {
    first = first_hidden_reply(page, ranking, parent)
    proof first_leads_to_all(first, page, tree, ranking)
    if first is some(reply) { add_lead(edit leads, :replies(reply)) }
  }

  spec var waiting = leads.items()
  while leads.pop(is_better) is some(lead) {
    decreases (
      count_unopened(leads.items(), tree.parents.size, page.shown_earlier, tree, ranking),
      leads.size,
    )
    invariant page.follows(old page, tree) and page.is_within_budget()
    invariant are_valid(leads.items(), page, tree, ranking) and is_heap(leads.items(), is_better)
    invariant lead_to_candidates(leads.items(), page, tree, ranking)
    invariant waiting == leads.items()

    // Popping reorders the heap, but that changes no count.
    prove has_one_more(waiting, leads.items(), lead)
    prove has_one_more(leads.items() + [lead], leads.items(), lead)
    prove lead_to_candidates(leads.items() + [lead], page, tree, ranking)
    match lead {
      :comment(rank) => {
        proof best_lead_is_best_candidate(leads.items(), rank, page, tree, ranking)
        spec before = page
        offer_in_turn(edit page, tree, ranking, rank.node)
        proof leads_after_offering(leads.items(), rank, before, page, tree, ranking)
      }
      :replies(reply) => {
        proof leads_to_itself(reply, page.shown_earlier, tree, ranking)
        follow(edit leads, reply, page, tree, ranking)
        prove subtree_leads(leads.items(), reply.node, page.shown_earlier, tree, ranking)
          < subtree_leads(waiting, reply.node, page.shown_earlier, tree, ranking)
      }
    }

    proof fewer_are_unopened(
      leads.items(),
      waiting,
      tree.parents.size,
      page.shown_earlier,
      tree,
      ranking,
    )
    spec waiting = leads.items()
  }
}

// A comment is never offered while there's room for a better one.
fn offer_in_turn(edit page: Page, tree: Tree, ranking: Ranking, node: Node) {
  proved require page.is_sound(tree) and page.is_within_budget()
  proved require tree.readable.get(node) == true and every other: Node {
    if is_candidate(page, tree, other) { ranking.rank_of(node) <= ranking.rank_of(other) }
  }

  claim every other: Node {
    if is_candidate(page, tree, other) { other != node and is_candidate(old page, tree, other) }
  }

  claim every other in page.shown {
    (old page).shown.has(other) or is_within(tree.parents, node, other)
  }

  _ = page.offer(tree, node)
}

// Goes down from `first` toward its best comment for as long as that fits, and leaves a lead for
// all that it passes. It keeps count of the spare rows, since asking the page at each level would
// take time in the square of the depth.
fn follow(edit leads: Heap<Lead>, first: Reply, page: Page, tree: Tree, ranking: Ranking) {
  proved require page.is_sound(tree) and page.is_within_budget() and ranking.matches(tree)
  proved require is_untried(first, page, tree, ranking)
  proved require are_valid(leads.items(), page, tree, ranking) and is_heap(leads.items(), is_better)
  claim never panics
  claim are_valid(leads.items(), page, tree, ranking) and is_heap(leads.items(), is_better)
  claim is_split(leads.items(), none, (old leads).items(), first, page, tree, ranking)

  var reply = first
  proof candidates_need_room(first, page, tree, ranking)
  var spare = page.spare_rows(tree, first.parent) else return

  // A last reply can take the row of its marker. Any other needs a spare one.
  while spare > 0 or page.hidden_under(tree, reply.parent) == 1 {
    decreases tree.parents.size - reply.node
    invariant are_valid(leads.items(), page, tree, ranking) and is_heap(leads.items(), is_better)
    invariant is_split(leads.items(), reply, (old leads).items(), first, page, tree, ranking)
    invariant is_untried(reply, page, tree, ranking)
    invariant spare >= 0
    invariant spare >= page.room_under(tree, reply.parent)
      or not page.has_room_for(tree, reply.parent)

    next = ranking.next_reply(reply, node => not page.shown.has(node))
    proof ranking.has_places(tree)
    proof split_at_sibling(reply, next, page, tree, ranking)
    if next is some(sibling) { add_lead(edit leads, :replies(sibling)) }

    proof subtree_needs_room(reply.node, page, tree)
    spare -= page.rows_added_by(tree, reply.node)
    if spare < 0 { return }

    if tree.is_readable(reply.node) { add_lead(edit leads, :comment(ranking.rank(reply.node))) }
    if tree.readable_below(reply.node) == 0 { return }

    proof tree.readable_in_a_reply(reply.node)
    reply = first_hidden_reply(page, ranking, reply.node)
      else panic("a readable comment is ranked under its parent")
    proof split_at_reply(reply, page, tree, ranking)
    prove not leads_to(reply, first.node, page.shown_earlier, tree, ranking)
    prove is_split(leads.items(), reply, (old leads).items(), first, page, tree, ranking)
    if reply.best != first.best { return add_lead(edit leads, :replies(reply)) }
  }

  proof candidates_need_room(reply, page, tree, ranking)
}

// When every hidden comment is under more placeholders than fit, an empty page would leave the
// reader stuck. So this goes as far toward the best of them as it can.
fn advance_through_placeholders(edit page: Page, tree: Tree, ranking: Ranking) {
  proved require page.is_sound(tree) and page.is_within_budget()
  proved require ranking.matches(tree)
  claim never panics
  claim terminates
  claim page.follows(old page, tree) and page.is_within_budget()
  claim if page.is_empty() { not page.has_marker_at(0) }
  claim page.is_no_roomier_than(old page, tree)

  proof has_hidden_reply(tree, page.shown, page.top)
  proof ranking.has_readable_replies(tree)
  var at: Node = page.top
  while first_hidden_reply(page, ranking, at) is some(reply) and page.offer(tree, reply.node) {
    decreases tree.parents.size - at
    invariant if page.is_empty() { at == page.top and identical(page, old page) }

    at = reply.node
  }
}

fn first_hidden_reply(page: Page, ranking: Ranking, parent: Node) -> Reply? {
  ranking.first_reply(parent, node => not page.shown.has(node))
}
