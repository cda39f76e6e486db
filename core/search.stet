// Fills a page with the best comments that fit. The result is as if every hidden comment were
// offered in order of rank, but a subtree is only opened when its best comment's turn comes, and
// is passed over whole once it can't fit.

import ./page { Page, has_hidden_reply }
import ./ranking { Rank, Ranking, Reply }
import ./tree { Node, Tree }

// Something that's still to be tried: one comment, or a reply's subtree and its later siblings.
type Lead = comment(Rank) | replies(Reply)

fn Lead.rank(self) -> Rank {
  match self {
    :comment(rank) => rank
    :replies(first) => first.best
  }
}

fn is_better(a: Lead, b: Lead) -> Bool { a.rank() < b.rank() }

pub fn fill(edit page: Page, tree: Tree, ranking: Ranking) {
  proved require page.is_sound(tree) and page.is_within_budget()
  proved require ranking.matches(tree) and page.budget.is_usable()
  claim page.follows(old page, tree) and page.is_within_budget()
  claim if page.is_empty() { not page.has_marker_at(0) }

  var leads = Heap<Lead>()
  if first_hidden_reply(page, ranking, page.top) is some(first) {
    leads.push(:replies(first), is_better)
  }

  while leads.pop(is_better) is some(lead) {
    match lead {
      :comment(rank) => _ = page.offer(tree, rank.node)
      :replies(reply) => follow(edit leads, reply, page, tree, ranking)
    }
  }

  if page.is_empty() { advance_through_placeholders(edit page, tree, ranking) }
}

// Goes down from `first` toward its best comment for as long as that fits, and leaves a lead for
// all that it passes. It keeps count of the spare rows, since asking the page at each level would
// take time in the square of the depth.
fn follow(edit leads: Heap<Lead>, first: Reply, page: Page, tree: Tree, ranking: Ranking) {
  proved require page.is_sound(tree)

  var reply = first
  var spare = page.spare_rows(tree, first.parent) else return

  // A last reply can take the row of its marker. Any other needs a spare one.
  while spare > 0 or page.hidden_under(tree, reply.parent) == 1 {
    if ranking.next_reply(reply, node => not page.shown.has(node)) is some(sibling) {
      leads.push(:replies(sibling), is_better)
    }

    spare -= page.rows_added_by(tree, reply.node)
    if spare < 0 { return }

    if tree.is_readable(reply.node) { leads.push(:comment(ranking.rank(reply.node)), is_better) }
    if tree.readable_below(reply.node) == 0 { return }

    reply = first_hidden_reply(page, ranking, reply.node)
      else panic("a readable comment is ranked under its parent")
    if reply.best != first.best { return leads.push(:replies(reply), is_better) }
  }
}

// When every hidden comment is under more placeholders than fit, an empty page would leave the
// reader stuck. So this goes as far toward the best of them as it can.
fn advance_through_placeholders(edit page: Page, tree: Tree, ranking: Ranking) {
  proved require page.is_sound(tree) and page.is_within_budget()
  proved require ranking.matches(tree) and page.budget.is_usable()
  claim page.follows(old page, tree) and page.is_within_budget()
  claim if page.is_empty() { not page.has_marker_at(0) }

  proof has_hidden_reply(tree, page.shown, page.top)
  proof ranking.has_readable_replies(tree)
  var at: Node = page.top
  while first_hidden_reply(page, ranking, at) is some(reply) and page.offer(tree, reply.node) {
    invariant if page.is_empty() { at == page.top and identical(page, old page) }

    at = reply.node
  }
}

fn first_hidden_reply(page: Page, ranking: Ranking, parent: Node) -> Reply? {
  ranking.first_reply(parent, node => not page.shown.has(node))
}
