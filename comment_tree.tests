// Examples of the library's calls, by subject. Each subject starts at a line with `----`. Pages are
// written as `outline` in core/samples.tests says.

import ./core/samples { outline }

const ann = 7
const bo = 8
const small = Budget { rows: 3, branch_rows: 3 }
const smallest = Budget { rows: 3, branch_rows: 2 }
const large = Budget { rows: 100, branch_rows: 100 }

// Each comment is its id, its parent and its score.
fn story_of(comments: [(CommentId, CommentId?, Int)]) -> Story {
  var story = Story.new(0)
  for (id, parent, score) in comments {
    story.add(id, parent)
    story.set_score(id, score)
  }

  story
}

fn five_comments() -> Story {
  story_of([(1, none, 50), (2, none, 40), (3, none, 30), (4, none, 20), (5, none, 10)])
}

fn top_level(ids: [CommentId]) -> Story { story_of(ids.map(id => (id, none, 0))) }

// 4, 5 and 6 reply to 3, and 7, 8 and 9 reply to 6. The editors picked 2.
fn branching_story() -> Story {
  var story = story_of([
    (1, none, 50),
    (2, none, 0),
    (3, none, 0),
    (4, 3, 20),
    (5, 3, 0),
    (6, 3, 0),
    (7, 6, 0),
    (8, 6, 0),
    (9, 6, 5),
    (10, none, 0),
  ])
  story.set_pick(2, true)
  story
}

// These three make a call with the receipt that it needs, if the reader has a view.
fn Story.expand_in_step(edit self, reader: ReaderId, marker: MarkerId, budget: Budget) -> Answer {
  @expand(reader, @views.get(reader)?.last_call.answer.receipt else -1, marker, budget)
}

fn Story.reveal_in_step(edit self, reader: ReaderId, target: CommentId, budget: Budget) -> Answer {
  @reveal(reader, @views.get(reader)?.last_call.answer.receipt else -1, target, budget)
}

fn Story.resend_in_step(edit self, reader: ReaderId) -> Answer {
  @resend(reader, @views.get(reader)?.last_call.receipt_passed)
}

fn last_marker(rows: [Row]) -> MarkerId {
  :marker(marker) = rows[rows.size - 1].content else panic("the page doesn't end with a marker")
  marker.id
}

fn marker_at_depth(rows: [Row], depth: Int) -> MarkerId {
  last_marker(rows.filter(row => row.depth == depth))
}

// ---- Reports ----

test "reports that make no sense are refused" {
  var story = story_of([(1, none, 0)])
  expect story.add(1, none) fails :duplicate_comment
  expect story.add(2, 2) fails :unknown_parent
  expect story.set_score(2, 1) fails :unknown_comment
  expect story.set_pick(2, true) fails :unknown_comment
  expect story.remove(2) fails :unknown_comment
  expect outline(story.open(ann, large).rows) == "1"
}

test "no later report brings a removed comment back" {
  var story = story_of([(1, none, 0), (2, none, 0)])
  story.remove(1)
  story.set_score(1, 99)
  story.set_pick(1, true)
  expect story.add(1, none) fails :duplicate_comment
  expect outline(story.open(ann, large).rows) == "2"
}

// ---- Opening a story ----

test "a story with nothing to read has no rows" {
  var story = story_of([])
  expect story.open(ann, small).rows == []

  story.add(1, none)
  story.remove(1)
  expect story.open(ann, small).rows == []
}

test "a pick is shown first, under its ancestors" {
  var story = story_of([(1, none, 50), (2, none, 0), (3, 2, -5), (4, 2, 1)])
  story.set_pick(3, true)
  expect outline(story.open(ann, large).rows) == "2 >3 >4 1"
}

test "a tie goes to the comment that was reported first, whatever its id" {
  var story = story_of([(5, none, 1), (9, none, 1), (-2, none, 1)])
  expect outline(story.open(ann, large).rows) == "5 9 -2"
}

test "the largest budget shows everything" {
  var story = five_comments()
  budget = Budget { rows: Int.max_value(), branch_rows: Int.max_value() }
  expect outline(story.open(ann, budget).rows) == "1 2 3 4 5"
}

test "a budget that's too small is refused, and costs the reader nothing" {
  var story = five_comments()
  marker = last_marker(story.open(ann, small).rows)
  budget = each(Budget { rows: 2, branch_rows: 9 }, Budget { rows: 9, branch_rows: 1 })
  expect story.open(ann, budget) fails :budget_too_small
  expect story.expand_in_step(ann, marker, budget) fails :budget_too_small
  expect outline(story.expand_in_step(ann, marker, small).rows) == "3 4 5"
}

test "a pick that's too deep for its branch stays behind a marker, and doesn't move the branch up" {
  var story = story_of([(1, none, 0), (2, 1, 0), (3, 2, 0), (4, none, 1)])
  story.set_pick(3, true)
  budget = Budget { rows: 100, branch_rows: 2 }
  first = story.open(ann, budget).rows
  expect outline(first) == "4 1 >+2"

  second = story.expand_in_step(ann, last_marker(first), budget)
  expect outline(second.rows) == ">2 >>3" and second.parent == 1 and second.removed == []
  expect outline(story.open(ann, Budget { rows: 100, branch_rows: 3 }).rows) == "1 >2 >>3 4"
}

// ---- Expanding a marker ----

test "votes between pages neither repeat a comment nor skip one" {
  var story = five_comments()
  first = story.open(ann, small).rows
  expect outline(first) == "1 2 +3"

  story.set_score(1, 0)
  story.set_score(5, 99)
  expect outline(story.expand_in_step(ann, last_marker(first), small).rows) == "5 3 4"
}

test "an expansion follows the removals and replies since its marker was issued" {
  var story = five_comments()
  first = story.open(ann, small).rows
  story.remove(3)
  story.remove(4)
  story.add(6, 4)
  story.add(7, 1)
  expect outline(story.expand_in_step(ann, last_marker(first), large).rows) == "5 (4) >6"
}

test "a later reply to a shown comment that has no marker waits for the story to be opened again" {
  var story = five_comments()
  first = story.open(ann, small).rows
  expect outline(first) == "1 2 +3"

  story.add(6, 1)
  expect outline(story.expand_in_step(ann, last_marker(first), large).rows) == "3 4 5"
  expect outline(story.open(ann, large).rows) == "1 >6 2 3 4 5"
}

test "a shown comment that's then removed isn't sent again, and its replies can be expanded" {
  var story = story_of([(1, none, 9), (2, 1, 3), (3, 1, 2), (4, 1, 1)])
  first = story.open(ann, small).rows
  expect outline(first) == "1 >2 >+2"

  story.remove(1)
  expect outline(story.expand_in_step(ann, last_marker(first), small).rows) == ">3 >4"
  expect outline(story.open(ann, small).rows) == "(1) >2 >+2"
}

test "a marker whose comments were all removed expands to nothing" {
  var story = five_comments()
  first = story.open(ann, small).rows
  for id in 3..=5 { story.remove(id) }
  expect story.expand_in_step(ann, last_marker(first), small).rows == []
}

test "a marker works once, for its own reader, until they open the story again" {
  var story = five_comments()
  anns = last_marker(story.open(ann, small).rows)
  expect story.expand_in_step(bo, anns, small) fails :stale_marker

  bos = last_marker(story.open(bo, small).rows)
  expect story.expand_in_step(bo, anns, small) fails :stale_marker
  expect outline(story.expand_in_step(ann, anns, small).rows) == "3 4 5"
  expect story.expand_in_step(ann, anns, small) fails :stale_marker

  expect outline(story.open(bo, small).rows) == "1 2 +3"
  expect story.expand_in_step(bo, bos, small) fails :stale_marker
}

test "each expansion goes further down a run of placeholders that doesn't fit a page" {
  var story = top_level([1])
  for id in 2..=5 { story.add(id, id - 1) }
  for id in 1..=4 { story.remove(id) }
  var answer = story.open(ann, smallest)
  expect outline(answer.rows) == "(1) >+1" and answer.removed == []

  for (parent, page) in [(1, ">(2) >>+1"), (2, ">>(3) >>>+1"), (3, ">>>(4) >>>>5")] {
    answer = story.expand(ann, answer.receipt, last_marker(answer.rows), smallest)
    expect outline(answer.rows) == page and answer.parent == parent and answer.removed == []
  }
}

// ---- Lists of removals ----

test "an expansion lists the removal of the comment that its rows go under" {
  var story = story_of([(1, none, 0), (2, 1, 0), (3, 1, 0)])
  first = story.open(ann, smallest).rows
  expect outline(first) == "1 >+2"

  story.remove(1)
  second = story.expand_in_step(ann, last_marker(first), smallest)
  expect outline(second.rows) == ">2 >3" and second.removed == [1]
}

test "each removal is listed once, in the order that the comments were reported" {
  var story = top_level([70, 60, 50, 40, 30, 20, 10])
  first = story.open(ann, smallest).rows
  expect outline(first) == "70 60 +5"

  for id in [60, 70, 60] { story.remove(id) }
  second = story.expand_in_step(ann, last_marker(first), smallest)
  expect outline(second.rows) == "50 40 +3" and second.removed == [70, 60]

  for id in [70, 40] { story.remove(id) }
  third = story.expand_in_step(ann, last_marker(second.rows), smallest)
  expect outline(third.rows) == "30 20 10" and third.removed == [40]
}

test "a comment that was sent as a placeholder, or never sent, isn't listed" {
  var story = story_of([(1, none, 0), (2, 1, 0), (3, none, 0), (4, none, 0)])
  story.remove(1)
  first = story.open(ann, smallest).rows
  expect outline(first) == "(1) >2 +2"

  for id in [1, 3] { story.remove(id) }
  second = story.expand_in_step(ann, last_marker(first), smallest)
  expect outline(second.rows) == "4" and second.removed == []
}

test "a removal outlasts refused expansions, and is listed even with no rows" {
  var story = top_level([1, 2, 3, 4])
  first = story.open(ann, smallest).rows
  expect outline(first) == "1 2 +2"

  for id in 2..=4 { story.remove(id) }
  marker = last_marker(first)
  expect story.expand_in_step(ann, marker, Budget {
    rows: 2,
    branch_rows: 2,
  }) fails :budget_too_small

  expect story.expand_in_step(ann, marker + 99, smallest) fails :stale_marker
  second = story.expand_in_step(ann, marker, smallest)
  expect second == Answer { receipt: second.receipt, used_marker: marker, removed: [2] }
}

test "each reader is told separately, and a new view has nothing to tell" {
  var story = top_level([1, 2, 3, 4, 5]), markers = Map<ReaderId, MarkerId>()
  for reader in 7..=9 {
    first = story.open(reader, smallest).rows
    expect outline(first) == "1 2 +3"
    markers[reader] = last_marker(first)
  }

  story.remove(1)
  for reader in [7, 8] {
    told = story.expand_in_step(reader, markers[reader], smallest)
    expect outline(told.rows) == "3 4 5" and told.removed == [1]
  }

  reloaded = story.open(9, smallest).rows
  expect outline(reloaded) == "2 3 +2"
  second = story.expand_in_step(9, last_marker(reloaded), smallest)
  expect outline(second.rows) == "4 5" and second.removed == []
}

test "the list of removals uses none of the budget, and isn't cut short" {
  ids = List.filled_by(200, at => at + 1)
  var story = top_level(ids)
  first = story.open(ann, Budget { rows: 101, branch_rows: 2 }).rows
  expect outline(first) == ids[..100].map(id => "{id}").join(" ") + " +100"

  for id in reverse ids[..100] { story.remove(id) }
  second = story.expand_in_step(ann, last_marker(first), smallest)
  expect outline(second.rows) == "101 102 +98" and second.removed == ids[..100]
}

// ---- Going to a comment ----

test "opening at a comment takes its trail, then its replies, and then the best of the rest" {
  (rows, branch_rows, page) = each(
    (5, 4, "3 >6 >>+3 >+2 +3"),
    (8, 4, "3 >6 >>9 >>7 >>8 >+2 2 +2"),
    (20, 2, "3 >6 >>9 >>7 >>8 >+2 2 1 10"),
    (20, 3, "3 >6 >>9 >>7 >>8 >4 >5 2 1 10"),
    (Int.max_value(), Int.max_value(), "3 >6 >>9 >>7 >>8 >4 >5 2 1 10"),
  )
  var story = branching_story()
  opening = story.open_at(ann, 6, Budget { rows, branch_rows })
  expect outline(opening.rows) == page and opening.is_reached
}

test "opening at a comment whose trail doesn't fit gives just its start, and a reveal goes on" {
  var story = branching_story()
  budget = Budget { rows: 4, branch_rows: 4 }
  opening = story.open_at(ann, 6, budget)
  expect outline(opening.rows) == "3 >+6 +3" and not opening.is_reached

  rest = story.reveal_in_step(ann, 6, budget)
  expect outline(rest.rows) == ">6 >>9 >>+2 >+2" and rest.is_reached
  expect rest.parent == 3 and rest.used_marker == marker_at_depth(opening.rows, 1)
}

test "opening at a comment replaces the reader's view" {
  var story = branching_story()
  stale = last_marker(story.open(ann, smallest).rows)
  story.remove(1)

  opening = story.open_at(ann, 10, smallest)
  expect outline(opening.rows) == "10 2 +7"
  expect story.expand_in_step(ann, stale, smallest) fails :stale_marker
  expect story.expand_in_step(ann, last_marker(opening.rows), smallest).removed == []
}

test "a reveal uses up the marker where it goes, and leaves the others" {
  var story = branching_story()
  first = story.open(ann, smallest).rows
  expect outline(first) == "2 1 +8"

  story.remove(1)
  second = story.reveal_in_step(ann, 8, Budget { rows: 6, branch_rows: 2 })
  expect outline(second.rows) == "3 >6 >>8 >>+2 >+2 10" and second.is_reached
  expect second.parent is none and second.used_marker == last_marker(first)
  expect second.removed == [1]
  expect story.expand_in_step(ann, last_marker(first), smallest) fails :stale_marker

  third = story.reveal_in_step(ann, 5, smallest)
  expect outline(third.rows) == ">5 >4" and third.is_reached and third.removed == []
  expect third.parent == 3 and third.used_marker == marker_at_depth(second.rows, 1)

  fourth = story.expand_in_step(ann, marker_at_depth(second.rows, 2), smallest)
  expect outline(fourth.rows) == ">>9 >>7" and fourth.removed == []
}

test "a reveal needs no marker, and brings the other late replies there into reach" {
  var story = story_of([(1, none, 0), (2, 1, 0)])
  expect outline(story.open(ann, smallest).rows) == "1 >2"

  for id in 3..=6 { story.add(id, 1) }
  story.add(7, none)
  reply = story.reveal_in_step(ann, 6, smallest)
  expect outline(reply.rows) == ">6 >3 >+2" and reply.is_reached
  expect reply.parent == 1 and reply.used_marker is none
  expect outline(story.expand_in_step(ann, last_marker(reply.rows), smallest).rows) == ">4 >5"

  post = story.reveal_in_step(ann, 7, smallest)
  expect outline(post.rows) == "7" and post.is_reached
  expect post.parent is none and post.used_marker is none
}

test "each reveal goes further down a long trail, and one that's not needed still lists removals" {
  var story = top_level([1])
  for id in 2..=7 { story.add(id, id - 1) }
  story.add(8, none)
  story.remove(2)
  budget = Budget { rows: 4, branch_rows: 2 }

  first = story.open_at(ann, 7, budget)
  expect outline(first.rows) == "1 >(2) >>+5 +1" and not first.is_reached

  second = story.reveal_in_step(ann, 7, budget)
  expect outline(second.rows) == ">>3 >>>4 >>>>5 >>>>>+2"
  expect second.parent == 2 and not second.is_reached

  third = story.reveal_in_step(ann, 7, budget)
  expect outline(third.rows) == ">>>>>6 >>>>>>7" and third.parent == 5 and third.is_reached

  story.remove(3)
  fourth = story.reveal_in_step(ann, 7, budget)
  expect fourth == Answer { receipt: fourth.receipt, removed: [3], is_reached: true }

  last = story.expand_in_step(ann, last_marker(first.rows), budget)
  expect outline(last.rows) == "8" and last.removed == []
}

test "going to a comment is refused for the first reason that applies, and changes nothing" {
  var story = branching_story()
  first = story.open(ann, smallest).rows
  expect outline(first) == "2 1 +8"

  for id in [1, 3] { story.remove(id) }
  too_small = Budget { rows: 2, branch_rows: 2 }
  expect story.open_at(ann, 99, too_small) fails :budget_too_small
  expect story.open_at(ann, 99, smallest) fails :unknown_comment
  expect story.open_at(ann, 3, smallest) fails :removed_comment
  expect story.reveal_in_step(ann, 1, smallest) fails :removed_comment
  expect story.reveal_in_step(ann, 2, too_small) fails :budget_too_small
  expect story.reveal_in_step(bo, 99, too_small) fails :budget_too_small
  expect story.reveal_in_step(bo, 99, smallest) fails :unknown_comment
  expect story.reveal_in_step(bo, 1, smallest) fails :removed_comment
  expect story.reveal_in_step(bo, 2, smallest) fails :no_view

  second = story.expand_in_step(ann, last_marker(first), smallest)
  expect outline(second.rows) == "10 +6" and second.removed == [1]
}

// ---- Resending an answer as it was ----

test "a resend has the same page and markers, however the votes and picks have moved" {
  var story = branching_story()
  Answer { receipt, rows, .. } = story.open(ann, smallest)
  expect outline(rows) == "2 1 +8"

  story.set_score(10, 99)
  story.set_pick(2, false)
  for _ in 0..2 {
    expect story.resend_in_step(ann) == Answer { receipt, rows, started_view: true }
  }

  expect outline(story.expand_in_step(ann, last_marker(rows), smallest).rows) == "10 3 >+6"
}

test "a resent expansion has its list and says where it goes, and its used marker stays stale" {
  var story = branching_story()
  first = story.open(ann, Budget { rows: 6, branch_rows: 3 }).rows
  expect outline(first) == "2 1 3 >4 >+5 10"

  story.remove(1)
  under_3 = marker_at_depth(first, 1)
  Answer { receipt, rows, .. } =
    story.expand_in_step(ann, under_3, Budget { rows: 4, branch_rows: 3 })
  expect outline(rows) == ">6 >>9 >>+2 >5"
  expect story.expand_in_step(ann, under_3, smallest) fails :stale_marker
  expect story.resend_in_step(ann)
    == Answer { receipt, rows, parent: 3, used_marker: under_3, removed: [1] }
  expect story.expand_in_step(ann, under_3, smallest) fails :stale_marker

  under_6 = marker_at_depth(rows, 2)
  third = story.expand_in_step(ann, under_6, smallest)
  expect outline(third.rows) == ">>7 >>8" and third.removed == []
  expect story.resend_in_step(ann)
    == Answer { receipt: third.receipt, rows: third.rows, parent: 6, used_marker: under_6 }
}

test "a resend says whether the target is reached, even for a reveal with no rows" {
  var story = branching_story()
  budget = Budget { rows: 4, branch_rows: 4 }
  first = story.open_at(ann, 6, budget)
  expect outline(first.rows) == "3 >+6 +3"
  expect story.resend_in_step(ann)
    == Answer { receipt: first.receipt, rows: first.rows, started_view: true }

  Answer { receipt, rows, .. } = story.reveal_in_step(ann, 6, budget)
  expect outline(rows) == ">6 >>9 >>+2 >+2"
  expect story.resend_in_step(ann) == Answer {
    receipt,
    rows,
    parent: 3,
    used_marker: marker_at_depth(first.rows, 1),
    is_reached: true,
  }

  third = story.reveal_in_step(ann, 6, budget)
  expect third.rows == []
  expect story.resend_in_step(ann) == Answer { receipt: third.receipt, is_reached: true }
}

test "a refused call doesn't replace the last answer, and a new view does" {
  var story = branching_story()
  story.remove(3)
  Answer { receipt, rows, .. } = story.open_at(ann, 4, Budget { rows: 5, branch_rows: 2 })
  expect outline(rows) == "(3) >4 >+5 2 +2"

  expect story.open_at(ann, 99, smallest) fails :unknown_comment
  expect story.reveal_in_step(ann, 3, smallest) fails :removed_comment
  expect story.open(ann, Budget { rows: 2, branch_rows: 2 }) fails :budget_too_small
  expect story.resend_in_step(ann) == Answer { receipt, rows, is_reached: true, started_view: true }

  reloaded = story.open(ann, smallest)
  expect outline(reloaded.rows) == "2 1 +7"
  expect story.resend_in_step(ann)
    == Answer { receipt: reloaded.receipt, rows: reloaded.rows, started_view: true }
}

test "an expansion with no rows is resent with its marker and its list" {
  var story = top_level([1, 2, 3, 4])
  first = story.open(ann, smallest).rows
  expect outline(first) == "1 2 +2"

  for id in [1, 3, 4] { story.remove(id) }
  lost = story.expand_in_step(ann, last_marker(first), smallest)
  expect lost == Answer { receipt: lost.receipt, used_marker: last_marker(first), removed: [1] }
  expect story.resend_in_step(ann) == lost
}

// ---- Resending after the story has changed ----

test "a resent marker keeps its id, and counts what's behind it now" {
  var story = branching_story()
  budget = Budget { rows: 4, branch_rows: 4 }
  expect outline(story.open_at(ann, 6, budget).rows) == "3 >+6 +3"
  lost = story.reveal_in_step(ann, 6, budget).rows
  expect outline(lost) == ">6 >>9 >>+2 >+2"

  story.remove(7)
  story.add(11, 5)
  story.add(12, 9)
  rows = story.resend_in_step(ann).rows
  expect outline(rows) == ">6 >>9 >>+1 >+3"
  for depth in [1, 2] {
    expect marker_at_depth(rows, depth) == marker_at_depth(lost, depth)
  }

  expect outline(story.expand_in_step(ann, marker_at_depth(rows, 2), budget).rows) == ">>8"
  expect outline(story.expand_in_step(ann, marker_at_depth(rows, 1), budget).rows) == ">4 >5 >>11"
}

test "a marker with nothing left behind it isn't resent, and leaves the view" {
  var story = top_level([1, 2, 3, 4])
  lost = story.open(ann, smallest).rows
  expect outline(lost) == "1 2 +2"

  for id in [3, 4] { story.remove(id) }
  expect outline(story.resend_in_step(ann).rows) == "1 2"
  expect story.expand_in_step(ann, last_marker(lost), smallest) fails :stale_marker

  story.add(5, none)
  revealed = story.reveal_in_step(ann, 5, smallest)
  expect outline(revealed.rows) == "5" and revealed.used_marker is none
}

test "a comment that's removed after its answer was lost is only resent as a placeholder" {
  (removals, page) = each(
    ([3], "2 1 (3) >4 >+5 10"),
    ([1], "2 3 >4 >+5 10"),
    ([3, 4], "2 1 (3) >+5 10"),
    ([3, 5, 6, 7, 8, 9], "2 1 (3) >4 10"),
    ([3, 4, 5, 6, 7, 8, 9], "2 1 10"),
    ([1, 2, 3, 4, 5, 6, 7, 8, 9, 10], ""),
  )
  var story = branching_story()
  expect outline(story.open(ann, Budget { rows: 6, branch_rows: 3 }).rows) == "2 1 3 >4 >+5 10"

  loses_resends = each(false, true)
  for id in removals {
    story.remove(id)
    if loses_resends { _ = story.resend_in_step(ann) }
  }

  resent = story.resend_in_step(ann)
  expect outline(resent.rows) == page and resent.removed == []

  // The screen never had them in full, so there's nothing to tell later.
  story.add(11, none)
  expect story.reveal_in_step(ann, 11, smallest).removed == []
}

test "a reply to a comment that a resend left out comes under its placeholder" {
  var story = top_level([1, 2, 3, 4])
  marker = last_marker(story.open(ann, smallest).rows)
  story.remove(2)
  expect outline(story.resend_in_step(ann).rows) == "1 +2"

  story.add(5, 2)
  expect outline(story.resend_in_step(ann).rows) == "1 +3"
  if each(false, true) {
    expect outline(story.expand_in_step(ann, marker, large).rows) == "3 4 (2) >5"
  } else {
    expect outline(story.reveal_in_step(ann, 5, large).rows) == "(2) >5 3 4"
  }
}

test "a target that's removed after its answer was lost isn't reached" {
  (target, page) = each((6, "3 >(6) >>+3 >+2 +3"), (4, "3 >+5 2 +2"))
  var story = branching_story()
  expect story.open_at(ann, target, Budget { rows: 5, branch_rows: 4 }).is_reached

  story.remove(target)
  resent = story.resend_in_step(ann)
  expect outline(resent.rows) == page and not resent.is_reached
}

test "a resent list gains what's been removed from earlier pages, in the order of their reports" {
  var story = branching_story()
  first = story.open(ann, Budget { rows: 6, branch_rows: 3 }).rows
  story.remove(4)
  lost = story.expand_in_step(ann, marker_at_depth(first, 1), Budget { rows: 4, branch_rows: 3 })
  expect outline(lost.rows) == ">6 >>9 >>+2 >5" and lost.removed == [4]

  for id in [10, 6, 3] { story.remove(id) }
  resent = story.resend_in_step(ann)
  expect outline(resent.rows) == ">(6) >>9 >>+2 >5" and resent.removed == [3, 4, 10]
  expect story.resend_in_step(ann) == resent
  expect story.expand_in_step(ann, marker_at_depth(resent.rows, 2), smallest).removed == []
}

test "a resend may have just a placeholder, whose late reply can be revealed" {
  var story = top_level([1])
  lost = story.open(ann, smallest)
  expect outline(lost.rows) == "1"

  story.add(2, 1)
  story.remove(1)
  resent = story.resend(ann, none)
  expect outline(resent.rows) == "(1)" and resent.removed == [] and resent.receipt != lost.receipt

  reply = story.reveal(ann, resent.receipt, 2, smallest)
  expect outline(reply.rows) == ">2" and reply.parent == 1 and reply.is_reached
  expect reply.used_marker is none and reply.removed == []
}

test "an empty first page is resent empty, and a later comment can be revealed on it" {
  var story = story_of([])
  expect story.remove(1) fails :unknown_comment
  lost = story.open(ann, smallest)
  expect lost == Answer { receipt: lost.receipt, started_view: true }

  story.add(1, none)
  expect story.resend(ann, none) == lost

  post = story.reveal(ann, lost.receipt, 1, smallest)
  expect outline(post.rows) == "1" and post.is_reached and post.removed == []
  expect post.receipt != lost.receipt
}

// ---- Receipts ----

test "a tab can't reveal in a view that another tab has replaced" {
  var story = top_level([1, 2, 3, 4])
  story.add(5, 4)
  one = story.open(ann, smallest)
  other = story.open_at(ann, 5, smallest)
  expect outline(one.rows) == "1 2 +3" and outline(other.rows) == "4 >5 +3"

  story.add(6, 5)
  story.remove(1)
  expect story.reveal(ann, one.receipt, 6, smallest) fails :out_of_step

  reply = story.reveal(ann, other.receipt, 6, smallest)
  expect outline(reply.rows) == ">>6" and reply.parent == 5 and reply.removed == []
  expect Set.of([one.receipt, other.receipt, reply.receipt]).size == 3
  expect story.resend(ann, one.receipt) fails :out_of_step
}

test "a screen that lost an answer can't reveal until that's been resent" {
  var story = top_level([1, 2, 3, 4])
  first = story.open(ann, smallest)
  expect outline(first.rows) == "1 2 +2"

  story.remove(1)
  lost = story.expand(ann, first.receipt, last_marker(first.rows), smallest)
  expect outline(lost.rows) == "3 4" and lost.removed == [1]
  expect story.reveal(ann, first.receipt, 3, smallest) fails :out_of_step
  expect story.expand(ann, first.receipt, last_marker(first.rows), smallest) fails :stale_marker
  expect story.reveal(ann, first.receipt, 1, smallest) fails :removed_comment

  for _ in 0..2 { expect story.resend(ann, first.receipt) == lost }
  expect story.resend(ann, lost.receipt) fails :out_of_step
  expect story.resend(ann, none) fails :out_of_step

  third = story.reveal(ann, lost.receipt, 3, smallest)
  expect third == Answer { receipt: third.receipt, is_reached: true }
  expect Set.of([first.receipt, lost.receipt, third.receipt]).size == 3
}

test "a screen that applied a late answer, and not the resent one, can't go on from it" {
  var story = top_level([1, 2, 3, 4])
  late = story.open(ann, smallest)
  expect outline(late.rows) == "1 2 +2"

  story.remove(1)
  resent = story.resend(ann, none)
  expect outline(resent.rows) == "2 +2" and resent.receipt != late.receipt
  expect story.expand(ann, late.receipt, last_marker(late.rows), smallest) fails :out_of_step
  expect story.resend(ann, late.receipt) == resent and resent.started_view

  second = story.expand(ann, resent.receipt, last_marker(resent.rows), smallest)
  expect outline(second.rows) == "3 4" and second.removed == []
}

test "a resend keeps its receipt if just its counts have changed" {
  var story = top_level([1, 2, 3, 4])
  lost = story.open(ann, smallest)
  expect outline(lost.rows) == "1 2 +2"

  story.add(5, none)
  story.set_score(4, 9)
  resent = story.resend(ann, none)
  expect outline(resent.rows) == "1 2 +3" and resent.receipt == lost.receipt

  bos = story.open(bo, smallest)
  expect outline(bos.rows) == "4 1 +3" and bos.receipt != lost.receipt
  marker = last_marker(lost.rows)
  expect story.expand(ann, bos.receipt, marker, smallest) fails :out_of_step
  expect outline(story.expand(ann, lost.receipt, marker, smallest).rows) == "4 3 5"
}

test "a resend whose list has grown gets a new receipt, which later resends keep" {
  var story = top_level([1, 2, 3, 4, 5, 6, 7])
  first = story.open(ann, smallest)
  lost = story.expand(ann, first.receipt, last_marker(first.rows), smallest)
  expect outline(first.rows) == "1 2 +5" and outline(lost.rows) == "3 4 +3" and lost.removed == []

  story.remove(1)
  resent = story.resend(ann, first.receipt)
  expect resent == Answer { ..lost, receipt: resent.receipt, removed: [1] }
  expect Set.of([first.receipt, lost.receipt, resent.receipt]).size == 3
  marker = last_marker(lost.rows)
  expect story.expand(ann, lost.receipt, marker, smallest) fails :out_of_step
  expect story.resend(ann, lost.receipt) fails :out_of_step

  story.add(8, none)
  again = story.resend(ann, first.receipt)
  expect outline(again.rows) == "3 4 +4" and again == Answer { ..resent, rows: again.rows }

  third = story.expand(ann, resent.receipt, marker, smallest)
  expect outline(third.rows) == "5 6 +2" and third.removed == []
}

test "a resend that leaves out a marker gets a new receipt, which a reveal there needs" {
  var story = top_level([1, 2, 3, 4])
  late = story.open(ann, smallest)
  expect outline(late.rows) == "1 2 +2"

  for id in [3, 4] { story.remove(id) }
  resent = story.resend(ann, none)
  expect outline(resent.rows) == "1 2" and resent.removed == []

  story.add(5, none)
  expect story.expand(ann, late.receipt, last_marker(late.rows), smallest) fails :stale_marker
  expect story.reveal(ann, late.receipt, 5, smallest) fails :out_of_step
  expect story.resend(ann, late.receipt) == resent

  post = story.reveal(ann, resent.receipt, 5, smallest)
  expect outline(post.rows) == "5"
  expect post == Answer { receipt: post.receipt, rows: post.rows, is_reached: true }
  expect Set.of([late.receipt, resent.receipt, post.receipt]).size == 3
}

test "another reader's receipt, or that of a trimmed view, is good only for resending an opening" {
  var story = top_level([1, 2, 3, 4])
  anns = story.open(ann, smallest)
  bos = story.open(bo, smallest)
  expect outline(anns.rows) == "1 2 +2" and outline(bos.rows) == "1 2 +2"
  expect story.expand(ann, bos.receipt, last_marker(anns.rows), smallest) fails :out_of_step
  expect story.reveal(ann, bos.receipt, 3, smallest) fails :out_of_step

  story.trim_views(1)
  expect story.resend(ann, anns.receipt) fails :no_view
  more = story.expand(bo, bos.receipt, last_marker(bos.rows), smallest)
  expect outline(more.rows) == "3 4" and more.removed == []

  reloaded = story.open(ann, smallest)
  expect outline(reloaded.rows) == "1 2 +2" and reloaded.removed == []
  expect story.reveal(ann, anns.receipt, 3, smallest) fails :out_of_step
  expect story.resend(ann, more.receipt) == reloaded
  expect Set.of([anns.receipt, bos.receipt, more.receipt, reloaded.receipt]).size == 4
}

// ---- Dropping views ----

test "a forgotten reader's markers are stale, and the others' still work" {
  var story = five_comments()
  anns = last_marker(story.open(ann, small).rows)
  bos = last_marker(story.open(bo, small).rows)
  story.forget(ann)
  story.forget(ann)

  expect story.view_count() == 1
  expect story.expand_in_step(ann, anns, small) fails :stale_marker
  expect outline(story.expand_in_step(bo, bos, small).rows) == "3 4 5"
}

test "trimming keeps the views that were used last" {
  var story = story_of(List.filled_by(9, id => (id, none, 0)))
  var markers = List<MarkerId>()
  for reader in 0..4 { markers.push(last_marker(story.open(reader, small).rows)) }
  markers[0] = last_marker(story.expand_in_step(0, markers[0], small).rows)

  keep = each(0..=5)
  story.trim_views(keep)
  expect story.view_count() == min(keep, 4)
  for place, reader in [0, 3, 2, 1] {
    if place < keep {
      expect story.expand_in_step(reader, markers[reader], small).rows.size == 3
    } else {
      expect story.expand_in_step(reader, markers[reader], small) fails :stale_marker
    }
  }
}

test "trimming takes any count but a negative one" {
  var story = five_comments()
  _ = story.open(ann, small)
  expect story.trim_views(-1) fails :negative_count
  story.trim_views(Int.max_value())
  expect story.view_count() == 1
}

test "a reveal with no rows still counts as using the view" {
  var story = branching_story()
  anns = last_marker(story.open(ann, smallest).rows)
  _ = story.open(bo, smallest)
  revealed = story.reveal_in_step(ann, 2, smallest)
  expect revealed.rows == [] and revealed.is_reached

  story.trim_views(1)
  expect outline(story.expand_in_step(ann, anns, smallest).rows) == "3 >+6 10"
  expect story.reveal_in_step(bo, 2, smallest) fails :no_view
}

test "a resend needs a view, and counts as using it" {
  var story = branching_story()
  _ = story.open(7, smallest)
  _ = story.open(8, Budget { rows: 6, branch_rows: 3 })
  expect story.resend_in_step(9) fails :no_view
  expect outline(story.resend_in_step(7).rows) == "2 1 +8"

  story.trim_views(1)
  expect story.resend_in_step(8) fails :no_view
  expect outline(story.resend_in_step(7).rows) == "2 1 +8"

  story.forget(7)
  expect story.resend_in_step(7) fails :no_view
}
