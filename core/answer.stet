// A view's last answer, which is kept in case it never reaches the reader's screen.

part of view

// What a reader got for an opening, an expansion or a reveal.
pub data Answer {
  // These go after all that the reader has under `parent`, or at the top level if that's none.
  rows: List<Row> = [],
  parent: CommentId? = none,
  // The marker that stood there, which the rows replace.
  used_marker: MarkerId? = none,
  // The comments of earlier pages that become placeholders, in the order they were added.
  removed: List<CommentId> = [],
  // Whether the call had a target, and the view has that in full.
  is_reached: Bool = false,
  // Whether it started the view, and so replaces the whole screen.
  started_view: Bool = false,
}

pub fn View.keep_answer(edit self, take answer: Answer) { @last_answer = answer }
