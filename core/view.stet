// One reader's view of a story: what they've been shown, and the last answer that they were given.

part answer, proofs/answer, proofs/view

import ./behind {
  count_behind, count_hidden, count_hidden_under_each, counts_below_parent, has_hidden_reply,
  is_behind, is_connected, same_behind,
}
import ./layout { Content, Marker, MarkerId, Row, is_outline }
import ./screen { Screen }
import ./serial { Serial, take_serials }
import ./tree { CommentId, Node, Tree, count_within, root }

pub type View {
  pub screen: Screen,
  // The first serial that its latest use took, so it's higher for a view that was used later.
  pub readonly last_used: Serial,
  pub readonly last_answer: Answer,
  // The comment that the last answer went toward, if any.
  pub readonly last_target: Node?,
  // The receipt that was passed to the last answer's call. An opening has none.
  pub readonly receipt_passed: Receipt?,
}

pub fn View.new() -> View {
  View {
    screen: Screen.new(),
    last_used: 0,
    last_answer: Answer { receipt: 0 },
    last_target: none,
    receipt_passed: none,
  }
}

// Makes this the most recent view, for a use that's about to take serials from `first` up.
pub fn View.mark_used_at(edit self, first: Serial) { @last_used = first }

// Makes this the most recent view, for a use that sends no new page.
pub fn View.mark_used(edit self, edit next_serial: Serial) {
  @last_used = take_serials(edit next_serial, 1)
}
