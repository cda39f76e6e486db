part of view

// With no ties, a time's place in order says how many views were used after it.
pub proof fn later_views_are_counted(views: Map<Int, View>, times: [Int], later: Int) {
  spec unsorted = views.map((_, view) => view.last_used)

  require is_permutation(times, unsorted) and times.is_sorted() and 0 <= later < times.size
  require unsorted.all_distinct(time => time)

  spec split = times.size - later
  spec cutoff = times[split - 1]
  claim views.entry_list().count(entry => entry.value.last_used > cutoff) == later

  prove every at, time in times { (time > cutoff) == (at >= split) }
  prove times.count(time => time > cutoff) == later
}
