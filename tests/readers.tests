// Several readers page through a story while it changes. Each page is compared with the model's,
// and each reader's whole screen is checked for what must never happen.

import random
import /comment_tree { Story }
import /core/layout { MarkerId, Row }
import /core/page { Budget }
import /core/tree { CommentId }
import /core/view { Answer, Receipt }
import ./model { Comment, Line }

// A call that succeeded, in the model's ids. `before` and `held` are the reader's screen and its
// receipt from just before it, and an opening has neither.
type Call { answer: Answer, before: List<Row> = [], held: Receipt? = none, target: Int? = none }

// Returns the range of the screen that the rows replace, which is the used marker or nothing.
fn Call.place(self) -> (Int, Int) {
  end = end_of_replies(@before, @answer.parent)
  (end - Int(@answer.used_marker is not none), end)
}

// Returns the page as it reads in that place, in the model's terms.
fn Call.lines(self) -> List<Line> {
  (start, _) = @place()
  lines_of(@before[..start] + @answer.rows, start)
}

type World {
  story: Story,
  comments: List<Comment>,
  // What the story calls each comment. These are in no order, so an id says nothing about age.
  story_ids: List<CommentId>,
  // A reader's screen is their first page, with each expansion or reveal put in its place, and a
  // placeholder for each comment that one listed as removed. Its rows have the model's ids.
  screens: List<List<Row>>,
  last_calls: List<Call>,
  // The readers who have a view, ending with the one who used theirs last.
  recent: List<Int>,
  // Every marker and receipt that any reader was ever given.
  issued: Set<MarkerId>,
  receipts: Set<Receipt>,
}

fn World.new() -> World {
  World {
    story: Story.new(0),
    comments: [],
    story_ids: [],
    screens: [[], [], []],
    last_calls: List.filled(3, Call { answer: Answer { receipt: -1 } }),
    recent: [],
    issued: Set(),
    receipts: Set(),
  }
}

fn World.add(edit self, parent: Int?, edit rng: random.Rng) {
  var story_id = any_id(edit rng)
  while @story_ids.has(story_id) { story_id = any_id(edit rng) }

  @story.add(story_id, parent.map(id => @story_ids[id]))
  @story_ids.push(story_id)
  @comments.push(Comment { parent })
}

fn World.vote(edit self, id: Int, edit rng: random.Rng) {
  @comments[id].score = rng.below(7) - 3  // With so few scores, ties are common.
  @story.set_score(@story_ids[id], @comments[id].score)
}

fn World.remove(edit self, id: Int) {
  @comments[id].is_removed = true
  @story.remove(@story_ids[id])
}

fn World.change_at_random(edit self, edit rng: random.Rng) {
  if @comments.is_empty() { return @add(none, edit rng) }

  id = rng.below(@comments.size)
  match rng.below(12) {
    0..=1 => @add(none, edit rng)
    2..=3 => @add(id, edit rng)
    4..=5 => @add(@comments.size - 1, edit rng)  // This makes long chains.
    6..=8 => @vote(id, edit rng)
    9 => {
      @comments[id].is_pick = not @comments[id].is_pick
      @story.set_pick(@story_ids[id], @comments[id].is_pick)
    }
    else => @remove(id)
  }
}

fn World.open(edit self, reader: Int, budget: Budget) {
  call = Call { answer: @with_model_ids(@story.open(reader, budget)) }
  expect call.lines() == model.page(@comments, [], none, budget.rows, budget.branch_rows)
  @receive_new(reader, call)
}

fn World.open_at(edit self, reader: Int, target: Int, budget: Budget) {
  answer = @with_model_ids(@story.open_at(reader, @story_ids[target], budget))
  call = Call { answer, target }
  expect call.lines() == model.page_to(@comments, [], target, budget.rows, budget.branch_rows)
  @receive_new(reader, call)
}

// Expands one of the reader's markers, and returns false if they have none.
fn World.expand(edit self, reader: Int, budget: Budget, edit rng: random.Rng) -> Bool {
  before = @screens[reader]
  held = @receipt(reader)
  marker = rng.choice(marker_ids(before)) else return false
  answer = @with_model_ids(@story.expand(reader, held, marker, budget))
  call = Call { answer, before, held }

  (at, _) = call.place()
  top = above(before, at)
  expect answer.used_marker == marker and answer.parent == top
  expect call.lines() == model.page(@comments, ids(before), top, budget.rows, budget.branch_rows)
  @receive_new(reader, call)
  true
}

fn World.reveal(edit self, reader: Int, target: Int, budget: Budget) {
  before = @screens[reader]
  held = @receipt(reader)
  answer = @with_model_ids(@story.reveal(reader, held, @story_ids[target], budget))
  call = Call { answer, before, held, target }

  if ids(before).has(target) {
    expect answer.rows == [] and answer.parent is none and answer.used_marker is none
  } else {
    expect answer.parent == model.nearest(@comments, ids(before), target)
    expect (answer.used_marker is not none) == @has_marker_for(reader, target)
    expect call.lines()
      == model.page_to(@comments, ids(before), target, budget.rows, budget.branch_rows)
  }

  @receive_new(reader, call)
}

// Acts as if the last answer had been lost, so the resent one goes on the screen from before it.
fn World.resend(edit self, reader: Int) {
  last = @last_calls[reader]
  lost = last.answer
  answer = @with_model_ids(@story.resend(reader, last.held))
  call = Call { ..last, answer }
  expect answer.parent == lost.parent and answer.used_marker == lost.used_marker

  var expected = List<Line>(), kept = List<Row>()
  for at, line in last.lines() {
    expected.push(model.resent(@comments, ids(last.before + lost.rows), line) else continue)
    kept.push(lost.rows[at])
  }

  expect call.lines() == expected and marker_ids(answer.rows) == marker_ids(kept)

  is_same = answer.removed == lost.removed
    and ids(answer.rows) == ids(lost.rows)
    and ids_in_full(answer.rows) == ids_in_full(lost.rows)
    and marker_ids(answer.rows) == marker_ids(lost.rows)
  if is_same { expect answer.receipt == lost.receipt } else { @note_new_receipt(answer.receipt) }
  @receive(reader, call)
}

// Receives an answer that isn't resent, and so has a receipt and markers that nobody has had.
fn World.receive_new(edit self, reader: Int, call: Call) {
  @note_new_receipt(call.answer.receipt)
  for marker in marker_ids(call.answer.rows) {
    expect not @issued.has(marker)
    @issued.add(marker)
  }

  @receive(reader, call)
}

// Applies an answer where it says, as a browser would, and checks what holds of every answer.
fn World.receive(edit self, reader: Int, call: Call) {
  Call { answer, before, held, target } = call
  (start, end) = call.place()
  expect answer.started_view == (held is none)
  expect answer.used_marker == marker_ids(before[start..end]).first()
  expect answer.removed == model.removals(@comments, ids_in_full(before))

  @screens[reader] = before[..start] + answer.rows + before[end..]
  for id in answer.removed { @apply_removal(reader, id) }
  expect answer.is_reached == (target is some(id) and ids_in_full(@screens[reader]).has(id))
  @check_screen(reader)

  @last_calls[reader] = call
  @recent = @recent.filter(other => other != reader) + [reader]
}

// Takes the reader to any comment, which may be one that's removed or that they have.
fn World.follow_link(edit self, reader: Int, budget: Budget, edit rng: random.Rng) {
  target = rng.below(@comments.size)
  if @comments[target].is_removed {
    expect @story.open_at(reader, @story_ids[target], budget) fails :removed_comment
    expect @story.reveal(
      reader,
      @receipt(reader),
      @story_ids[target],
      budget,
    ) fails :removed_comment
  } else if not @recent.has(reader) {
    expect @story.reveal(reader, @receipt(reader), @story_ids[target], budget) fails :no_view
    @open_at(reader, target, budget)
  } else if rng.below(4) == 0 {
    @open_at(reader, target, budget)
  } else {
    @reveal(reader, target, budget)
  }
}

fn World.apply_removal(edit self, reader: Int, id: Int) {
  expect @comments[id].is_removed
  at = @screens[reader].find_where(row => row.content == :comment(id))
    else panic("a reader was told of a comment that they don't have in full")
  @screens[reader][at].content = :placeholder(id)
}

fn World.receipt(self, reader: Int) -> Receipt { @last_calls[reader].answer.receipt }

fn World.note_new_receipt(edit self, receipt: Receipt) {
  expect not @receipts.has(receipt)
  @receipts.add(receipt)
}

fn World.forget(edit self, reader: Int) {
  @story.forget(reader)
  @keep_views(@recent.filter(other => other != reader))
}

fn World.trim_views(edit self, keep: Int) {
  @story.trim_views(keep)
  @keep_views(@recent.last_items(keep))
}

fn World.keep_views(edit self, take readers: List<Int>) {
  for reader in 0..@screens.size {
    if not readers.has(reader) { @screens[reader] = [] }
  }

  @recent = readers
}

// Sends every number that isn't a marker on the reader's screen. So it tries those that they've
// used, those of their earlier views and of other readers, and those that were never issued.
fn World.send_stale_markers(edit self, reader: Int, budget: Budget) {
  live = marker_ids(@screens[reader])
  for marker in -1..(@issued.keys().max() else 0) + 20 {
    if not live.has(marker) {
      expect @story.expand(reader, @receipt(reader), marker, budget) fails :stale_marker
    }
  }
}

// Makes each call with every receipt that it mustn't take, which anyone may have been given.
fn World.send_wrong_receipts(edit self, reader: Int, budget: Budget, edit rng: random.Rng) {
  last = copy @last_calls[reader]
  marker = rng.choice(marker_ids(@screens[reader]))
  target = rng.below(@comments.size)
  for receipt in @receipts.keys() + [-1] {
    if receipt != last.answer.receipt {
      if marker is some(id) {
        expect @story.expand(reader, receipt, id, budget) fails :out_of_step
      }

      if not @comments[target].is_removed {
        expect @story.reveal(reader, receipt, @story_ids[target], budget) fails :out_of_step
      }
    }

    if not last.answer.started_view and last.held != receipt {
      expect @story.resend(reader, receipt) fails :out_of_step
    }
  }

  if not last.answer.started_view { expect @story.resend(reader, none) fails :out_of_step }
}

// Nothing is there twice, nothing that was removed is there in full, and everything is indented
// under the comment that it answers.
fn World.check_screen(self, reader: Int) {
  screen = @screens[reader]
  expect Set.of(ids(screen)).size == ids(screen).size
  expect ids_in_full(screen).all(id => not @comments[id].is_removed)
  for at, row in screen {
    if id_of(row) is some(id) { expect above(screen, at) == @comments[id].parent }
  }
}

// Whether the reader's screen has a marker under the nearest ancestor of `id` that it shows.
fn World.has_marker_for(self, reader: Int, id: Int) -> Bool {
  screen = @screens[reader]
  nearest = model.nearest(@comments, ids(screen), id)
  lines_of(screen, 0).any(line => line.item is :marker(top, _) and top == nearest)
}

// Returns the readable comments that are on the reader's screen, or behind one of its markers.
fn World.in_reach(self, reader: Int) -> List<Int> {
  List.filled_by(@comments.size, id => id).filter(id => {
    not @comments[id].is_removed and (ids(@screens[reader]).has(id) or @has_marker_for(reader, id))
  })
}

fn World.with_model_ids(self, answer: Answer) -> Answer {
  rows = answer.rows.map(row => Row {
    depth: row.depth,
    content: match row.content {
      :comment(id) => :comment(@model_id(id))
      :placeholder(id) => :placeholder(@model_id(id))
      :marker(marker) => :marker(marker)
    },
  })

  parent = answer.parent.map(id => @model_id(id))
  Answer { ..answer, rows, parent, removed: answer.removed.map(id => @model_id(id)) }
}

fn World.model_id(self, story_id: CommentId) -> Int {
  @story_ids.find(story_id) else panic("a page has a comment that was never reported")
}

fn id_of(row: Row) -> Int? {
  match row.content {
    :comment(id) | :placeholder(id) => id
    :marker(_) => none
  }
}

fn ids(rows: [Row]) -> List<Int> { rows.filter_map(id_of) }

fn ids_in_full(rows: [Row]) -> List<Int> { ids(rows.filter(row => row.content is :comment(_))) }

fn marker_ids(rows: [Row]) -> List<MarkerId> {
  rows.filter_map(row => if row.content is :marker(marker) { some(marker.id) } else { none })
}

// Returns the comment that a row is indented under.
fn above(rows: [Row], at: Int) -> Int? {
  id_of(try rows[..at].last_where(row => row.depth < rows[at].depth))
}

// Returns the position just after all that a screen has under a comment, or at the top level.
fn end_of_replies(screen: [Row], parent: Int?) -> Int {
  if parent is none { return screen.size }

  at = screen.find_where(row => id_of(row) == parent)
    else panic("a page goes under a comment that the reader doesn't have")
  var end = at + 1
  while end < screen.size and screen[end].depth > screen[at].depth { end += 1 }
  end
}

// Returns the rows from `start` on, in the model's terms.
fn lines_of(rows: [Row], start: Int) -> List<Line> {
  List.filled_by(rows.size - start, n => Line {
    depth: rows[start + n].depth,
    item: match rows[start + n].content {
      :comment(id) => :comment(id)
      :placeholder(id) => :placeholder(id)
      :marker(marker) => :marker(above(rows, start + n), marker.hidden)
    },
  })
}

fn any_id(edit rng: random.Rng) -> CommentId {
  match rng.below(20) {
    0 => Int.min_value()
    1 => Int.max_value()
    else => rng.below(400) - 100
  }
}

fn any_budget(edit rng: random.Rng) -> Budget {
  Budget { rows: 3 + rng.below(10), branch_rows: 2 + rng.below(7) }
}

test "every page is the model's, while comments, votes and removals arrive" (seed: u32) {
  set_time_limit(120s)
  var rng = random.new(seed), world = World.new()
  for _ in 0..rng.below(50) { world.change_at_random(edit rng) }

  for _ in 0..15 {
    for _ in 0..rng.below(4) { world.change_at_random(edit rng) }

    reader = rng.below(world.screens.size)
    budget = any_budget(edit rng)
    if rng.below(8) == 0 or not world.expand(reader, budget, edit rng) {
      world.open(reader, budget)
    }
  }
}

test "every list is the model's, while moderators remove what readers have" (seed: u32) {
  set_time_limit(120s)
  var rng = random.new(seed), world = World.new()
  for _ in 0..rng.below(80) { world.change_at_random(edit rng) }

  for _ in 0..15 {
    world.change_at_random(edit rng)

    reader = rng.below(world.screens.size)
    for id in ids(world.screens[reader]) {
      if rng.below(4) == 0 { world.remove(id) }
    }

    budget = any_budget(edit rng)
    if rng.below(4) == 0 { world.send_stale_markers(reader, budget) }
    if not world.expand(reader, budget, edit rng) { world.open(reader, budget) }
  }
}

test "just the markers on a reader's screen work, while views are forgotten and trimmed" (
  seed: u32,
) {
  set_time_limit(120s)
  var rng = random.new(seed), world = World.new()
  for _ in 0..rng.below(50) { world.change_at_random(edit rng) }

  for _ in 0..25 {
    world.change_at_random(edit rng)

    reader = rng.below(world.screens.size)
    budget = any_budget(edit rng)
    match rng.below(10) {
      0 => world.forget(reader)
      1..=2 => world.trim_views(rng.below(4))
      3 => world.open(reader, budget)
      else => if not world.expand(reader, budget, edit rng) { world.open(reader, budget) }
    }

    expect world.story.view_count() == world.recent.size
    for sender in 0..world.screens.size { world.send_stale_markers(sender, budget) }
  }
}

test "a reader who keeps expanding reaches every readable comment, while votes arrive" (seed: u32) {
  set_time_limit(120s)
  var rng = random.new(seed), world = World.new()
  for _ in 0..rng.below(60) { world.change_at_random(edit rng) }

  budget = any_budget(edit rng)
  world.open(0, budget)
  var expansions = 0
  while world.expand(0, budget, edit rng) {
    expansions += 1
    expect expansions <= world.comments.size
    world.vote(rng.below(world.comments.size), edit rng)
  }

  for id, comment in world.comments {
    expect world.screens[0].any(row => row.content == :comment(id)) == not comment.is_removed
  }
}

test "a reader reaches what was there at the start, and what lands behind a marker later" (
  seed: u32,
) {
  set_time_limit(120s)
  var rng = random.new(seed), world = World.new()
  for _ in 0..rng.below(60) { world.change_at_random(edit rng) }

  world.open(0, any_budget(edit rng))
  var in_reach = List.filled(world.comments.size, true), expansions = 0
  loop {
    // The reports stop at last, or the reader might never catch up.
    if expansions < 15 {
      for _ in 0..rng.below(5) { world.change_at_random(edit rng) }
    }

    for id in in_reach.size..world.comments.size { in_reach.push(world.has_marker_for(0, id)) }

    if not world.expand(0, any_budget(edit rng), edit rng) { break }
    expansions += 1

    // One that shows nothing uses up the last marker of a comment, or of the story.
    expect expansions <= 2 * world.comments.size + 1
  }

  screen = world.screens[0]
  for id, comment in world.comments {
    if not in_reach[id] {
      expect not ids(screen).has(id)
    } else if not comment.is_removed {
      expect screen.any(row => row.content == :comment(id))
    }
  }
}

test "every page is the model's and nothing leaves a reader's reach, while they follow links" (
  seed: u32,
) {
  set_time_limit(120s)
  var rng = random.new(seed), world = World.new()
  for _ in 0..rng.below(70) { world.change_at_random(edit rng) }

  for _ in 0..20 {
    for _ in 0..=rng.below(3) { world.change_at_random(edit rng) }

    reader = rng.below(world.screens.size)
    budget = any_budget(edit rng)
    in_reach = Set.of(world.in_reach(reader))
    if rng.below(3) > 0 or not world.expand(reader, budget, edit rng) {
      world.follow_link(reader, budget, edit rng)
    }

    expect Set.of(world.in_reach(reader)).has_all(in_reach)
    if rng.below(6) == 0 { world.trim_views(1 + rng.below(2)) }
    world.send_stale_markers(reader, budget)
  }
}

test "each reveal brings a reader closer to a deep comment, while votes and replies arrive" (
  seed: u32,
) {
  set_time_limit(120s)
  var rng = random.new(seed), world = World.new()
  world.add(none, edit rng)
  var target = 0
  for _ in 0..rng.below(25) {
    world.change_at_random(edit rng)
    world.add(target, edit rng)
    target = world.comments.size - 1
  }

  trail = model.path_to(world.comments, target)
  world.open_at(0, target, any_budget(edit rng))
  var had = 0
  while not ids_in_full(world.screens[0]).has(target) {
    has = trail.count(step => ids(world.screens[0]).has(step))
    expect has > had
    had = has

    world.vote(rng.below(world.comments.size), edit rng)
    world.add(rng.below(world.comments.size), edit rng)
    world.reveal(0, target, any_budget(edit rng))
  }
}

test "a reader whose answers go missing loses nothing, while the story changes in between" (
  seed: u32,
) {
  set_time_limit(120s)
  var rng = random.new(seed), world = World.new()
  for _ in 0..=rng.below(60) { world.change_at_random(edit rng) }

  for _ in 0..12 {
    reader = rng.below(world.screens.size)
    budget = any_budget(edit rng)
    if rng.below(8) == 0 {
      world.open(reader, budget)
    } else if rng.below(3) == 0 or not world.expand(reader, budget, edit rng) {
      world.follow_link(reader, budget, edit rng)
    }

    for _ in 0..rng.below(4) {
      unlucky = rng.choice(world.recent) else break
      for _ in 0..rng.below(4) { world.change_at_random(edit rng) }
      for id in ids(world.screens[unlucky]) {
        if rng.below(12) == 0 { world.remove(id) }
      }

      in_reach = world.in_reach(unlucky)
      world.send_wrong_receipts(unlucky, budget, edit rng)
      world.resend(unlucky)
      expect world.in_reach(unlucky) == in_reach
    }

    if rng.below(6) == 0 { world.trim_views(1 + rng.below(2)) }
    if not world.recent.has(reader) { expect world.story.resend(reader, none) fails :no_view }
    world.send_stale_markers(reader, budget)
  }
}
