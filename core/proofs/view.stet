part of view

// Whether the page can be put on `screen`.
pub spec fn Request.suits(self, screen: Screen, tree: Tree, next_serial: Serial) -> Bool {
  @budget.is_usable()
    and screen.is_sound(tree)
    and screen.has_true_placeholders(tree)
    and screen.has_markers_below(next_serial)
    and screen.shown.has(@top)
    and (every id: MarkerId { (@used_marker == id) == (screen.markers.get(id) == @top) })
    and if @target is some(node) { is_behind(tree, screen.shown.keys(), node, @top) }
}

// Whether `call` rightly took the reader from `before` to `screen`, with the serials from `first`
// up to `next`.
pub spec fn Request.was_served(
  self,
  call: Call,
  screen: Screen,
  before: Screen,
  first: Serial,
  next: Serial,
  tree: Tree,
) -> Bool {
  answer = call.answer
  call.target == @target
    and call.receipt_passed == @receipt_passed
    and answer.receipt == first
    and first < next
    and @top == (if answer.parent is some(id) { tree.find(id) } else { root })
    and answer.used_marker == @used_marker
    and answer.is_reached == (@target is some(node) and screen.has_in_full(node))
    and answer.started_view == (@receipt_passed is none)
    and answer.ends(screen, tree)
    and screen.is_sound(tree)
    and screen.has_true_placeholders(tree)
    and screen.has_markers_below(next)
    and screen.is_good_page(answer.rows, @top, @target, before.shown, @budget, tree)
    and screen.drew_on(@top, before.shown, first, tree)
    and screen.replaces_marker(answer.rows, @used_marker, before, first, tree)
    and screen.lists_removals(answer.rows, answer.removed, before, tree)
}

// With no ties, a time's place in order says how many views were used after it.
proof fn later_views_are_counted(views: Map<Int, View>, times: [Int], later: Int) {
  spec unsorted = views.map((_, view) => view.last_used)

  require is_permutation(times, unsorted) and times.is_sorted() and 0 <= later < times.size
  require unsorted.all_distinct(time => time)

  spec split = times.size - later
  spec cutoff = times[split - 1]
  claim views.entry_list().count(entry => entry.value.last_used > cutoff) == later

  prove every at, time in times { (time > cutoff) == (at >= split) }
  prove times.count(time => time > cutoff) == later
}
