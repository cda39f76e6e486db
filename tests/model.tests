// A slow, plain version of the rules in NOTES.md. It calls nothing of the library's, and keeps no
// counts or indexes: it tries each comment in turn, and draws the whole page to see if it fits.

// The model knows a comment by its position in the order of reports, and never sees the server's
// id.
pub data Comment { parent: Int?, score: Int = 0, is_pick: Bool = false, is_removed: Bool = false }

// A marker has the id of the comment that it's under, and a count.
pub type Item = comment(Int) | placeholder(Int) | marker(Int?, Int)

pub data Line { depth: Int, item: Item }

// Returns the page of the replies to `top`, for a reader who has the comments in `earlier`.
pub fn page(
  comments: [Comment],
  earlier: [Int],
  top: Int?,
  rows: Int,
  branch_rows: Int,
) -> List<Line> {
  var best_first = behind(comments, earlier, top), chosen = List<Int>()
  best_first.sort_by(id => (not comments[id].is_pick, -comments[id].score, id))

  for id in best_first {
    attempt = chosen + path_to(comments, id).filter(step => not (earlier + chosen).has(step))
    if fits(comments, earlier, attempt, top, rows, branch_rows) { chosen = attempt }
  }

  if chosen.is_empty() and best_first.first() is some(best) {
    for step in path_to(comments, best).filter(step => not earlier.has(step)) {
      if not fits(comments, earlier, chosen + [step], top, rows, branch_rows) { break }
      chosen.push(step)
    }
  }

  draw(comments, earlier, chosen, top)
}

// Returns what an expansion lists, for a reader whose screen has the comments in `in_full`.
pub fn removals(comments: [Comment], in_full: [Int]) -> List<Int> {
  List.filled_by(comments.size, id => id).filter(id => comments[id].is_removed and in_full.has(id))
}

// Returns a comment's ancestors from the top down, and then the comment.
pub fn path_to(comments: [Comment], id: Int?) -> List<Int> {
  last = id else return []
  path_to(comments, comments[last].parent) + [last]
}

// Returns the readable comments that aren't shown, and whose nearest shown ancestor is `top`.
fn behind(comments: [Comment], shown: [Int], top: Int?) -> List<Int> {
  List.filled_by(comments.size, id => id).filter(id => {
    nearest = path_to(comments, id).filter(step => shown.has(step)).last()
    not comments[id].is_removed and not shown.has(id) and nearest == top
  })
}

fn fits(
  comments: [Comment],
  earlier: [Int],
  chosen: [Int],
  top: Int?,
  rows: Int,
  branch_rows: Int,
) -> Bool {
  branches = chosen.filter(id => comments[id].parent == top)
  draw(comments, earlier, chosen, top).size <= rows
    and branches.all(id => 1 + draw(comments, earlier, chosen, id).size <= branch_rows)
}

fn draw(comments: [Comment], earlier: [Int], chosen: [Int], top: Int?) -> List<Line> {
  depth = path_to(comments, top).size
  var lines = List<Line>()
  for id in chosen.filter(id => comments[id].parent == top) {
    item: Item = if comments[id].is_removed { :placeholder(id) } else { :comment(id) }
    lines.push(Line { depth, item })
    lines.append(draw(comments, earlier, chosen, id))
  }

  hidden = behind(comments, earlier + chosen, top).size
  if hidden > 0 { lines.push(Line { depth, item: :marker(top, hidden) }) }
  lines
}
