// Reading views of a moderated comment tree. A server reports what happens to a story's comments,
// and asks for pages of them to show to its readers.

import sorted
import ./core/behind { hidden_under_nearest, nearest_shown, toward_after_adding }
import ./core/layout { MarkerId, Row }
import ./core/page { Budget }
import ./core/ranking { Ranking }
import ./core/serial { Serial, out_of_serials }
import ./core/tree { CommentId, Node, Tree, root }
import ./core/view { Answer, Call, Receipt, Request, View, keep_latest }

// The server's own number for a reader, or for a session or a tab. Each has one view of a story.
pub type ReaderId = Int

// Why a call was refused. It has then changed nothing.
pub type Problem =
  | duplicate_comment
  | unknown_parent
  | unknown_comment
  // An expansion or a reveal has used the marker up, a resend has left it out, or it isn't from
  // this reader's current view.
  | stale_marker
  | budget_too_small
  | negative_count
  // A reader can't be taken to a comment that was removed.
  | removed_comment
  // The reader hasn't opened the story, or their view was dropped.
  | no_view
  // The screen that holds this receipt may not have what the answer would build on.
  | out_of_step

// One story's comments, and its readers' views of them.
pub type Story {
  tree: Tree,
  ranking: Ranking,
  views: Map<ReaderId, View>,
  // The most that `views` has had since it was last shrunk. A Map keeps room for that many, and
  // doesn't say how much room it has.
  most_views: Int = 0,
  // The next number for a marker, a receipt or a use of a view.
  next_serial: Serial,
}
  claim @views.size <= @most_views
  // No reader has a reply without its ancestors.
  claim every _, view in @views { view.screen.is_sound(@tree) }
  // No reader has a placeholder for a comment that's still readable.
  claim every _, view in @views { view.screen.has_true_placeholders(@tree) }
  // Every reader's last answer can be resent.
  claim every _, view in @views { view.ends_with_its_answer(@tree) }
  // No marker's number is ever used again, so one that's stale stays stale.
  claim every _, view in @views { view.screen.has_markers_below(@next_serial) }
  claim every method {
    @next_serial >= old @next_serial and every reader, view in @views {
      every id, node in view.screen.markers {
        id >= old @next_serial
          or ((old @views).get(reader) is some(before) and before.screen.markers.get(id) == node)
      }
    }
  }
  // A receipt stands for just one screen: a view that changes gets one that's never been given.
  claim every _, view in @views { view.last_call.answer.receipt < @next_serial }
  claim every method {
    every reader, view in @views {
      @is_new_receipt(view.last_call.answer.receipt, old self)
        or ((old @views).get(reader) is some(before)
          and view.last_call.answer.receipt == before.last_call.answer.receipt
          and view.screen.is_same_as(before.screen))
    }
  }
  // No two views were used at the same time, so there's no tie for `trim_views` to break.
  claim every reader, view in @views {
    view.last_used < @next_serial
      and every other, theirs in @views { other == reader or theirs.last_used != view.last_used }
  }
  // A comment that a reader has, or has behind a marker, stays in their reach until it's removed or
  // their view is dropped.
  claim every method {
    every reader, view in @views {
      every node: Node {
        if (old @views).get(reader) is some(before)
            and before.screen.has_in_reach(node, old @tree)
            and @tree.readable.get(node) == true {
          view.screen.has_in_reach(node, @tree)
        }
      }
    }
  }
  // The ranking has just the replies with something to read, each placed by its best comment.
  claim @ranking.matches(@tree)
  // No other call changes a score or a pick.
  claim every method except [add, set_score, set_pick] {
    @ranking.scores() == (old @ranking).scores() and @ranking.picks() == (old @ranking).picks()
  }
  // A comment keeps its node and its parent, and a removal is final.
  claim every method {
    every id: CommentId {
      if (old @tree).find(id) is some(node) {
        @tree.find(id) == node
          and @tree.parents[node] == (old @tree).parents[node]
          and ((old @tree).readable[node] or not @tree.readable[node])
      }
    }
  }

// Whether comment `id` is in full on the screen of a reader who has applied every list of removals.
spec fn Story.shows_in_full(self, reader: ReaderId, id: CommentId) -> Bool {
  @views.get(reader) is some(view) and view.screen.shows_in_full(id, @tree)
}

// Whether the reader has a new view whose only page is `rows`.
spec fn Story.starts_view(self, rows: [Row], reader: ReaderId, first_marker: MarkerId) -> Bool {
  @views.get(reader) is some(view)
    // Every readable comment is on the page, or behind one of its markers.
    and (every node: Node {
      view.screen.was_offered(node, Set.of([root]), first_marker, @tree)
        == (@tree.readable.get(node) == true)
    })
    // The reader has just this page's comments in full, whatever their last view had.
    and (every id: CommentId {
      @shows_in_full(reader, id) == rows.any(row => row.content == :comment(id))
    })
    // The markers that work are just those on the page.
    and view.screen.sent_new_markers(rows, first_marker)
    and every id, _ in view.screen.markers { id >= first_marker }
}

// Whether `answer` is a right one to open the story with, as it was in `before`.
spec fn Story.is_opening(
  self,
  answer: Answer,
  reader: ReaderId,
  target: Node?,
  budget: Budget,
  before: Story,
) -> Bool {
  view = @views.get(reader) else return false
  is_reached = target is some(node) and view.screen.has_in_full(node)
  answer == Answer { receipt: answer.receipt, rows: answer.rows, is_reached, started_view: true }
    and view.screen.is_good_page(answer.rows, root, target, Set.of([root]), budget, @tree)
    and @starts_view(answer.rows, reader, before.next_serial)
    and @keeps_answer(reader, answer, target, none)
    and @is_new_receipt(answer.receipt, before)
    and @is_most_recent(reader)
}

// Whether `answer` is the one to resend to the reader, from a call that may have had a target and
// a receipt.
spec fn Story.keeps_answer(
  self,
  reader: ReaderId,
  answer: Answer,
  target: Node?,
  receipt_passed: Receipt?,
) -> Bool {
  @views.get(reader) is some(view) and view.last_call == Call { answer, target, receipt_passed }
}

// Whether `receipt` is higher than any that `before` had given, and lower than any that's to come.
spec fn Story.is_new_receipt(self, receipt: Receipt, before: Story) -> Bool {
  before.next_serial <= receipt < @next_serial
}

// Whether the comments and every other reader's view are as they were in `before`.
spec fn Story.changed_only(self, reader: ReaderId, before: Story) -> Bool {
  identical(@tree, before.tree) and every other: ReaderId {
    other == reader or identical(@views.get(other), before.views.get(other))
  }
}

// Whether this reader's view would be the last to be trimmed.
spec fn Story.is_most_recent(self, reader: ReaderId) -> Bool {
  @views.get(reader) is some(latest)
    and every other, view in @views { other == reader or view.last_used < latest.last_used }
}

// Markers and receipts are numbered upward from `first_serial`. If that's random, one that a
// browser kept from before a restart won't be taken for a new one.
export fn Story.new(first_serial: Size) -> Story {
  claim result.views.is_empty() and result.next_serial == first_serial
  claim every id: CommentId { result.tree.find(id) is none }

  Story { tree: Tree.new(), ranking: Ranking.new(), views: Map(), next_serial: first_serial }
}

// Adds a comment with a score of 0. A top-level comment has no parent.
export fn Story.add(edit self, id: CommentId, parent: CommentId?) fails Problem {
  claim never panics except [sorted.SortedMap.count_one_more]
  claim terminates
  claim if (old @tree).find(id) is not none {
    fails :duplicate_comment
  } else if parent is some(known) and (old @tree).find(known) is none {
    fails :unknown_parent
  } else {
    succeeds
  }

  claim if fails { identical(self, old self) }
  claim if succeeds {
    @tree.find(id) is some(added)
      and @tree.readable == old @tree.readable + [true]
      and @tree.parents[added] == if parent is some(known) { @tree.find(known) } else { root }
      and @ranking.scores() == (old @ranking).scores() + [0]
      and @ranking.picks() == (old @ranking).picks() + [false]
  }

  claim identical(@views, old @views)

  if @tree.find(id) is not none { fail :duplicate_comment }
  parent_node: Node = match parent {
    some(parent_id) => @tree.find(parent_id) else fail :unknown_parent
    none => root
  }

  node = @tree.add(id, parent_node)
  proof toward_after_adding((old @tree).parents, parent_node)
  prove every _, view in @views { view.ends_with_its_answer(@tree) } by {
    view.answer_after_adding(old @tree, @tree)
  }

  @ranking.add(@tree, node)
}

// Sets a comment's score. A higher one is better.
export fn Story.set_score(edit self, id: CommentId, score: Int) fails Problem {
  // A vote can't lose the story. The exception is the check that the index has under 2^48 entries.
  claim never panics except [sorted.SortedMap.count_one_more]
  claim terminates
  claim if @tree.find(id) is none { fails :unknown_comment } else { succeeds }
  claim if fails { identical(self, old self) }
  claim if @tree.find(id) is some(scored) {
    @ranking.scores() == (old @ranking).scores().with_item_at(scored, score)
  }

  claim @ranking.picks() == (old @ranking).picks()
  claim identical(@tree, old @tree) and identical(@views, old @views)

  node = @tree.find(id) else fail :unknown_comment
  @ranking.set_score(@tree, node, score)
}

// Makes a comment an editors' pick, which outranks any score, or takes that back.
export fn Story.set_pick(edit self, id: CommentId, is_pick: Bool) fails Problem {
  claim never panics except [sorted.SortedMap.count_one_more]
  claim terminates
  claim if @tree.find(id) is none { fails :unknown_comment } else { succeeds }
  claim if fails { identical(self, old self) }
  claim if @tree.find(id) is some(picked) {
    @ranking.picks() == (old @ranking).picks().with_item_at(picked, is_pick)
  }

  claim @ranking.scores() == (old @ranking).scores()
  claim identical(@tree, old @tree) and identical(@views, old @views)

  node = @tree.find(id) else fail :unknown_comment
  @ranking.set_pick(@tree, node, is_pick)
}

// Removes a comment for good. Its replies stay readable, under a placeholder.
export fn Story.remove(edit self, id: CommentId) fails Problem {
  claim never panics except [sorted.SortedMap.count_one_more]
  claim terminates
  claim if @tree.find(id) is none { fails :unknown_comment } else { succeeds }
  claim if fails { identical(self, old self) }
  claim if @tree.find(id) is some(removed) {
    @tree.readable == (old @tree.readable).with_item_at(removed, false)
  }

  claim identical(@views, old @views)

  node = @tree.find(id) else fail :unknown_comment
  @tree.remove(node)
  @ranking.update(@tree, node)
}

// Returns the story's first page, and starts a new view in place of any that the reader had.
export fn Story.open(edit self, reader: ReaderId, budget: Budget) -> Answer fails Problem {
  claim never panics except [out_of_serials]
  claim terminates
  claim if budget.rows < 3 or budget.branch_rows < 2 { fails :budget_too_small } else { succeeds }
  claim if fails { identical(self, old self) }
  claim if succeeds { @is_opening(result, reader, none, budget, old self) }
  claim @changed_only(reader, old self)

  if not budget.is_usable() { fail :budget_too_small }
  @start_view(reader, none, budget)
}

// Starts a new view as `open` does, with a first page that goes to `target` or as near as fits.
export fn Story.open_at(edit self, reader: ReaderId, target: CommentId, budget: Budget) -> Answer
    fails Problem {
  claim never panics except [out_of_serials]
  claim terminates
  claim if budget.rows < 3 or budget.branch_rows < 2 {
    fails :budget_too_small
  } else if @tree.find(target) is none {
    fails :unknown_comment
  } else if @tree.is_removed(target) {
    fails :removed_comment
  } else {
    succeeds
  }

  claim if fails { identical(self, old self) }
  claim if succeeds {
    @is_opening(result, reader, @tree.find(target), budget, old self)
  }

  claim @changed_only(reader, old self)

  if not budget.is_usable() { fail :budget_too_small }
  @start_view(reader, @find_target(target), budget)
}

fn Story.start_view(edit self, reader: ReaderId, target: Node?, budget: Budget) -> Answer {
  proved require budget.is_usable() and if target is some(node) { @tree.readable.get(node) == true }
  claim @is_opening(result, reader, target, budget, old self) and @changed_only(reader, old self)

  (view, answer) = View.open(@tree, @ranking, target, budget, edit @next_serial)
  @views[reader] = view
  @most_views = max(@most_views, @views.size)
  answer
}

// Uses a marker up, and returns its rows and the removals that the reader hasn't been told of.
// `receipt` is that of the last answer that their screen applied, as it is in a reveal or a resend.
export fn Story.expand(
  edit self,
  reader: ReaderId,
  receipt: Receipt,
  marker: MarkerId,
  budget: Budget,
) -> Answer fails Problem {
  spec before = (old @views)[reader]
  spec is_live = (old @views).has(reader) and before.screen.markers.has(marker)

  claim never panics except [out_of_serials]
  claim terminates
  claim if budget.rows < 3 or budget.branch_rows < 2 {
    fails :budget_too_small
  } else if not is_live {
    fails :stale_marker
  } else if receipt != before.last_call.answer.receipt {
    fails :out_of_step
  } else {
    succeeds
  }

  claim if fails { identical(self, old self) }

  // The page is made of just what was behind this marker, and goes in its place.
  claim if succeeds {
    screen = @views[reader].screen
    under = before.screen.markers[marker]
    screen.is_good_page(result.rows, under, none, before.screen.shown, budget, @tree)
      and screen.drew_on(under, before.screen.shown, old @next_serial, @tree)
      and under == (if result.parent is some(id) { @tree.find(id) } else { root })
      and screen.replaces_marker(result.rows, marker, before.screen, old @next_serial, @tree)
      and screen.lists_removals(result.rows, result.removed, before.screen, @tree)
  }

  claim if succeeds {
    result.used_marker == marker
      and not result.is_reached
      and not result.started_view
      and @keeps_answer(reader, result, none, receipt)
  }

  claim if succeeds { @is_new_receipt(result.receipt, old self) }
  claim if succeeds { @is_most_recent(reader) }
  claim @changed_only(reader, old self)

  if not budget.is_usable() { fail :budget_too_small }

  edit view = @views.get(reader) else fail :stale_marker
  top = view.screen.markers.get(marker) else fail :stale_marker
  if not view.is_in_step(receipt) { fail :out_of_step }

  request = Request { budget, top, used_marker: marker, receipt_passed: receipt }
  view.add_page(@tree, @ranking, request, edit @next_serial)
  view.last_call.answer
}

// Adds a page to the reader's view that goes to `target`, or as near as fits. It's under the
// nearest ancestor that they have, and uses up any marker there. If the view already has the
// target, there are no rows, and so no parent or marker.
export fn Story.reveal(
  edit self,
  reader: ReaderId,
  receipt: Receipt,
  target: CommentId,
  budget: Budget,
) -> Answer fails Problem {
  spec before = (old @views)[reader]
  spec had_target = (old self).shows_in_full(reader, target)
  spec nearest = nearest_shown(old @tree, before.screen.shown, (old @tree).find(target) else root)

  claim never panics except [out_of_serials]
  claim terminates
  claim if budget.rows < 3 or budget.branch_rows < 2 {
    fails :budget_too_small
  } else if @tree.find(target) is none {
    fails :unknown_comment
  } else if @tree.is_removed(target) {
    fails :removed_comment
  } else if not (old @views).has(reader) {
    fails :no_view
  } else if receipt != before.last_call.answer.receipt {
    fails :out_of_step
  } else {
    succeeds
  }

  claim if fails { identical(self, old self) }
  claim if succeeds { result.is_reached == @shows_in_full(reader, target) }
  claim if succeeds and had_target {
    result.rows.is_empty()
      and result.parent is none
      and result.used_marker is none
      and identical(@views[reader].screen.shown, before.screen.shown)
  }

  // The page goes under the nearest ancestor that the reader has, in place of any marker there.
  // It's made of just what they lacked there, whether or not a marker stood for that.
  claim if succeeds and not had_target {
    screen = @views[reader].screen
    earlier = before.screen.shown
    screen.is_good_page(result.rows, nearest, @tree.find(target), earlier, budget, @tree)
      and screen.drew_on(nearest, earlier, old @next_serial, @tree)
      and nearest == (if result.parent is some(id) { @tree.find(id) } else { root })
      and every id: MarkerId {
        (result.used_marker == id) == (before.screen.markers.get(id) == nearest)
      }
  }

  claim if succeeds {
    screen = @views[reader].screen
    screen.replaces_marker(result.rows, result.used_marker, before.screen, old @next_serial, @tree)
      and screen.lists_removals(result.rows, result.removed, before.screen, @tree)
  }

  claim if succeeds {
    not result.started_view and @keeps_answer(reader, result, @tree.find(target), receipt)
  }

  claim if succeeds { @is_new_receipt(result.receipt, old self) }
  claim if succeeds { @is_most_recent(reader) }
  claim @changed_only(reader, old self)

  if not budget.is_usable() { fail :budget_too_small }
  node = @find_target(target)

  edit view = @views.get(reader) else fail :no_view
  if not view.is_in_step(receipt) { fail :out_of_step }

  if view.screen.shown.has(node) {
    view.confirm(@tree, receipt, node, edit @next_serial)
    return view.last_call.answer
  }

  top = view.screen.nearest_to(@tree, node)
  proof hidden_under_nearest(@tree, view.screen.shown, node, top)
  used_marker = view.screen.marker_under(top)
  request = Request { budget, top, used_marker, target: node, receipt_passed: receipt }
  view.add_page(@tree, @ranking, request, edit @next_serial)
  view.last_call.answer
}

fn Story.find_target(self, target: CommentId) -> Node fails Problem {
  node = @tree.find(target) else fail :unknown_comment
  if not @tree.is_readable(node) { fail :removed_comment }
  node
}

// Returns the reader's last answer again, for a screen that never got it. The page isn't chosen
// again, but its markers are counted anew. A comment that's been removed since isn't sent in full,
// and joins the list if it's on an earlier page. A blank screen has no receipt.
export fn Story.resend(edit self, reader: ReaderId, receipt: Receipt?) -> Answer fails Problem {
  spec before = (old @views)[reader]
  spec lost = before.last_call.answer

  claim never panics except [out_of_serials]
  claim terminates
  claim if not (old @views).has(reader) {
    fails :no_view
  } else if lost.started_view
      or (receipt is not none and receipt == before.last_call.receipt_passed) {
    succeeds
  } else {
    fails :out_of_step
  }

  claim if fails { identical(self, old self) }
  claim if succeeds {
    result.rows == lost.rows.filter_map(row => before.row_now(row, @tree))
      and result.parent == lost.parent
      and result.used_marker == lost.used_marker
      and result.started_view == lost.started_view
      and result.is_reached
        == (before.last_call.target is some(node) and @views[reader].screen.has_in_full(node))
  }

  // The list only gains the removals from earlier pages that the reader hasn't been told of.
  claim if succeeds {
    @tree.has_in_order(result.removed) and every id: CommentId {
      result.removed.has(id)
        == (lost.removed.has(id)
          or ((old self).shows_in_full(reader, id)
            and @tree.is_removed(id)
            and not lost.rows.any(row => row.is_for(id))))
    }
  }

  // Whatever has happened since, the reader is left with no removed comment and no wrong count.
  claim if succeeds {
    (every row in result.rows {
      row.respects_removals(@tree) and @views[reader].screen.backs_marker(row, @tree)
    }) and every id: CommentId { not (@shows_in_full(reader, id) and @tree.is_removed(id)) }
  }

  // They can go on from this answer, or lose it too.
  claim if succeeds {
    @views[reader].lacks_just_dropped_rows(before, @tree)
      and @views[reader].reaches_the_same(before, @tree)
      and @views[reader].last_call == Call { ..before.last_call, answer: result }
  }

  claim if succeeds {
    if result.repeats(lost) {
      result.receipt == lost.receipt
    } else {
      @is_new_receipt(result.receipt, old self)
    }
  }

  claim if succeeds { @is_most_recent(reader) }
  claim @changed_only(reader, old self)

  edit view = @views.get(reader) else fail :no_view
  if not view.can_resend_to(receipt) { fail :out_of_step }

  new_receipt = view.mark_used(edit @next_serial)
  view.update_answer(@tree, new_receipt)
  view.last_call.answer
}

// Drops a reader's view, if they have one. Its markers become stale.
export fn Story.forget(edit self, reader: ReaderId) {
  claim never panics
  claim terminates
  claim not @views.has(reader) and @changed_only(reader, old self)

  _ = @views.swap_remove(reader)
}

// Drops all but the `keep` views that were most recently used. Readers leave without saying so, and
// this is how a server bounds the memory that they take.
export fn Story.trim_views(edit self, keep: Int) fails Problem {
  claim never panics
  claim terminates
  claim if keep < 0 { fails :negative_count } else { succeeds }
  claim if fails { identical(self, old self) }
  claim if old @views.size <= keep {
    identical(self, Story { ..old self, views: @views, most_views: @most_views })
      and identical(@views.entry_list(), (old @views).entry_list())
  }

  // A view is dropped whole, or kept as it was.
  claim every reader, view in @views { identical((old @views).get(reader), some(view)) }
  claim identical(@tree, old @tree)

  // No more are dropped than was asked, and none that was used later than one that's kept.
  claim if succeeds { @views.size == min(keep, old @views.size) }
  claim every reader, view in old @views {
    @views.has(reader) or every _, other in @views { view.last_used < other.last_used }
  }

  // A ranged type would stop the call instead, and the host would lose the story.
  if keep < 0 { fail :negative_count }

  keep_latest(edit @views, keep)
  @free_spare_room()
}

// Shrinks the table of views once half of it is empty. A busy story would soon need the room again
// if that were done at every trim.
fn Story.free_spare_room(edit self) {
  if @views.size >= @most_views / 2 { return }

  @views.shrink_to_fit()
  @most_views = @views.size
}

export fn Story.view_count(self) -> Int { @views.size }
