// One reader's view of a story: what they've been shown, and the last answer that they were given.

part answer, proofs/answer, proofs/view

import ./behind {
  count_behind, count_hidden, count_hidden_under_each, counts_below_parent, has_hidden_reply,
  is_behind, is_connected, same_behind,
}
import ./layout { Content, Marker, MarkerId, Row, is_outline }
import ./page { Budget }
import ./ranking { Ranking }
import ./screen { Screen }
import ./serial { Serial, take_serials }
import ./tree { CommentId, Node, Tree, count_within, root }

pub type View {
  pub readonly screen: Screen,
  // The first serial that its latest use took, so it's higher for a view that was used later.
  pub readonly last_used: Serial,
  pub readonly last_call: Call,
}

// What a call asks of its page. The defaults are those of an opening.
pub data Request {
  budget: Budget,
  // The node whose hidden replies the page is for, and the marker that's under it, if any.
  top: Node = root,
  used_marker: MarkerId? = none,
  // A readable comment that's in one of those replies.
  target: Node? = none,
  receipt_passed: Receipt? = none,
}

// Starts a view with its first page, and returns it with the answer to send.
pub fn View.open(
  tree: Tree,
  ranking: Ranking,
  target: Node?,
  budget: Budget,
  edit next_serial: Serial,
) -> (View, Answer) {
  proved require budget.is_usable() and ranking.matches(tree)
  proved require if target is some(node) { tree.readable.get(node) == true }
  claim result.0.screen.is_sound(tree) and result.0.ends_with_its_answer(tree)

  last_used = next_serial
  var screen = Screen.new()
  proof screen.blank_hides_all(tree)
  call = Request { budget, target }.serve(edit screen, tree, ranking, edit next_serial)
  screen.shrink_to_fit()

  // The view keeps the copy, which is made once the page's working lists have been freed. Keeping
  // the original, which lay among those, added about 35 MB to a busy process's peak.
  (View { screen, last_used, last_call: copy call }, call.answer)
}

// Gives the view another page, for an expansion or a reveal.
pub fn View.add_page(
  edit self,
  tree: Tree,
  ranking: Ranking,
  request: Request,
  edit next_serial: Serial,
) {
  proved require request.suits(@screen, tree, next_serial) and ranking.matches(tree)
  claim request.was_served(@last_call, @screen, old @screen, old next_serial, next_serial, tree)
  claim @last_used == old next_serial

  @last_used = next_serial
  @last_call = request.serve(edit @screen, tree, ranking, edit next_serial)
}

// Answers a reveal of a comment that the view already has. That needs no page, but lists removals.
pub fn View.confirm(
  edit self,
  tree: Tree,
  receipt_passed: Receipt,
  target: Node,
  edit next_serial: Serial,
) {
  proved require @screen.is_sound(tree)
  claim @screen.is_sound(tree) and @ends_with_its_answer(tree)

  receipt = @mark_used(edit next_serial)
  answer = Answer { receipt, removed: @screen.take_removals(tree), is_reached: true }
  @last_call = Call { answer, target, receipt_passed }
}

// Puts the page on `screen`, and returns its answer in the form that a view keeps.
fn Request.serve(
  self,
  edit screen: Screen,
  tree: Tree,
  ranking: Ranking,
  edit next_serial: Serial,
) -> Call {
  proved require @suits(screen, tree, next_serial) and ranking.matches(tree)
  claim @was_served(result, screen, old screen, old next_serial, next_serial, tree)

  // The page takes its serials from here up, so no other answer can have this one.
  receipt = next_serial
  if @used_marker is some(marker) { screen.drop_marker(marker) }
  removed = screen.take_removals(tree)
  rows = screen.show_replies(tree, ranking, @top, @target, @budget, edit next_serial)
  proof screen.comments_are_readable_gains(rows, (old screen).shown, tree)
  answer = Answer {
    receipt,
    rows,
    parent: tree.id_unless_root(@top),
    used_marker: @used_marker,
    removed,
    is_reached: @target is some(node) and screen.shown.has(node),
    started_view: @receipt_passed is none,
  }

  proof answer.page_ends_screen(screen, @top, (old screen).shown, receipt, tree)
  Call { answer, target: @target, receipt_passed: @receipt_passed }
}

// Makes this the most recent view, for a use that sends no new page, and returns its serial.
pub fn View.mark_used(edit self, edit next_serial: Serial) -> Serial {
  @last_used = take_serials(edit next_serial, 1)
  @last_used
}

// Drops all but the `keep` views that were used last.
pub fn keep_latest(edit views: Map<Int, View>, keep: Int) {
  proved require keep >= 0
  proved require every reader, view in views {
    every other, theirs in views { other == reader or theirs.last_used != view.last_used }
  }

  claim never panics
  claim views.size == min(keep, (old views).size)
  claim if (old views).size <= keep { identical(views, old views) }
  claim every reader, view in views { identical((old views).get(reader), some(view)) }
  claim every reader, view in old views {
    views.has(reader) or every _, other in views { view.last_used < other.last_used }
  }

  if views.size <= keep { return }

  times = views.map((_, view) => view.last_used).sorted()
  latest_dropped = times[times.size - keep - 1]
  proof later_views_are_counted(views, times, keep)
  spec kept = views.entry_list().filter(entry => entry.value.last_used > latest_dropped)
  prove kept.size == keep
  views.retain((_, view) => view.last_used > latest_dropped)
  prove identical(views.entry_list(), kept)
}
