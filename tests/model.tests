// A slow, plain version of the rules in NOTES.md. It calls nothing of the library's, and keeps no
// counts or indexes: it tries each comment in turn, and draws the whole page to see if it fits.

// The model knows a comment by its position in the order of reports, and never sees the server's
// id.
pub data Comment { parent: Int?, score: Int = 0, is_pick: Bool = false, is_removed: Bool = false }

// A marker has the id of the comment that it's under, and a count.
pub type Item = comment(Int) | placeholder(Int) | marker(Int?, Int)

pub data Line { depth: Int, item: Item }

// Returns the page of the replies to `top`, for a reader who has the comments in `earlier`.
pub fn page(
  comments: [Comment],
  earlier: [Int],
  top: Int?,
  rows: Int,
  branch_rows: Int,
) -> List<Line> {
  best_first = by_rank(comments, behind(comments, earlier, top))
  var chosen = List<Int>()
  for id in best_first {
    attempt = chosen + path_to(comments, id).filter(step => not (earlier + chosen).has(step))
    if fits(comments, earlier, attempt, top, rows, _ => branch_rows) { chosen = attempt }
  }

  if chosen.is_empty() and best_first.first() is some(best) {
    for step in path_to(comments, best).filter(step => not earlier.has(step)) {
      if not fits(comments, earlier, chosen + [step], top, rows, _ => branch_rows) { break }
      chosen.push(step)
    }
  }

  draw(comments, earlier, chosen, top)
}

// Returns the page that goes to `target`, for a reader who has `earlier` and lacks that comment.
pub fn page_to(
  comments: [Comment],
  earlier: [Int],
  target: Int,
  rows: Int,
  branch_rows: Int,
) -> List<Line> {
  top = nearest(comments, earlier, target)
  trail = path_to(comments, target).filter(step => not earlier.has(step))
  var chosen = copy trail
  while draw(comments, earlier, chosen, top).size > rows { _ = chosen.pop() }
  if chosen != trail { return draw(comments, earlier, chosen, top) }

  trail_rows = 1 + draw(comments, earlier, trail, trail[0]).size
  raised = Map.of_pairs([(trail[0], branch_rows + trail_rows)])
  best_first = by_rank(comments, behind(comments, earlier, top))
  under = best_first.filter(id => path_to(comments, id).has(target))
  for id in under + best_first.filter(id => not under.has(id)) {
    attempt = chosen + path_to(comments, id).filter(step => not (earlier + chosen).has(step))
    if fits(comments, earlier, attempt, top, rows, head => raised.get(head) else branch_rows) {
      chosen = attempt
    }
  }

  draw(comments, earlier, chosen, top)
}

// Returns a line of a lost page as it's resent, or none if it's left out. The reader would have had
// the comments in `shown`.
pub fn resent(comments: [Comment], shown: [Int], line: Line) -> Line? {
  item: Item = match line.item {
    :comment(id) | :placeholder(id) => {
      readable = behind(comments, [], none)
      if not readable.any(other => path_to(comments, other).has(id)) { return none }
      if comments[id].is_removed { :placeholder(id) } else { :comment(id) }
    }
    :marker(top, _) => {
      hidden = behind(comments, shown, top).size
      if hidden == 0 { return none }
      :marker(top, hidden)
    }
  }

  Line { ..line, item }
}

// Returns the removals to list, for a reader whose screen has the comments in `in_full`.
pub fn removals(comments: [Comment], in_full: [Int]) -> List<Int> {
  List.filled_by(comments.size, id => id).filter(id => comments[id].is_removed and in_full.has(id))
}

// Returns a comment's ancestors from the top down, and then the comment.
pub fn path_to(comments: [Comment], id: Int?) -> List<Int> {
  last = id else return []
  path_to(comments, comments[last].parent) + [last]
}

// Returns the nearest of a comment and its ancestors that's shown.
pub fn nearest(comments: [Comment], shown: [Int], id: Int) -> Int? {
  path_to(comments, id).filter(step => shown.has(step)).last()
}

fn by_rank(comments: [Comment], ids: [Int]) -> List<Int> {
  ids.sorted_by(id => (not comments[id].is_pick, -comments[id].score, id))
}

// Returns the readable comments that aren't shown, and whose nearest shown ancestor is `top`.
fn behind(comments: [Comment], shown: [Int], top: Int?) -> List<Int> {
  List.filled_by(comments.size, id => id).filter(id => {
    not comments[id].is_removed and not shown.has(id) and nearest(comments, shown, id) == top
  })
}

fn fits(
  comments: [Comment],
  earlier: [Int],
  chosen: [Int],
  top: Int?,
  rows: Int,
  limit_of: fn(Int) -> Int,
) -> Bool {
  branches = chosen.filter(id => comments[id].parent == top)
  draw(comments, earlier, chosen, top).size <= rows
    and branches.all(id => 1 + draw(comments, earlier, chosen, id).size <= limit_of(id))
}

fn draw(comments: [Comment], earlier: [Int], chosen: [Int], top: Int?) -> List<Line> {
  depth = path_to(comments, top).size
  var lines = List<Line>()
  for id in chosen.filter(id => comments[id].parent == top) {
    item: Item = if comments[id].is_removed { :placeholder(id) } else { :comment(id) }
    lines.push(Line { depth, item })
    lines.append(draw(comments, earlier, chosen, id))
  }

  hidden = behind(comments, earlier + chosen, top).size
  if hidden > 0 { lines.push(Line { depth, item: :marker(top, hidden) }) }
  lines
}
