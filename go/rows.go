package commenttree

// #include "lib/comment_tree.h"
import "C"

import "unsafe"

// CommentID is the server's own number for a comment. Any value will do.
type CommentID int64

// ReaderID is the server's own number for a reader, or for a session or a tab.
type ReaderID int64

// MarkerID names a marker, which its reader can expand once.
type MarkerID int64

// Receipt names an answer. A screen keeps that of the last one that it applied, and sends it with its
// next call. Like a MarkerID, it's small enough for JavaScript.
type Receipt int64

// NoReceipt is what a blank screen has. No answer comes with it.
const NoReceipt Receipt = 0

// Budget says how many rows a page may have. Comments, placeholders and markers take one each.
type Budget struct {
	// Rows is the most for the whole page. It has to be at least 3.
	Rows int
	// BranchRows is the most for any one comment at the page's outermost level, with all that's
	// under it. It has to be at least 2.
	BranchRows int
}

// Kind says what a Row holds.
type Kind int

const (
	// Comment is a readable comment.
	Comment Kind = iota + 1
	// Placeholder stands for a removed comment, whose text and author mustn't be shown.
	Placeholder
	// Marker stands for hidden comments.
	Marker
)

// Row is one line of a page.
type Row struct {
	Kind Kind
	// Depth is how far to indent it. Top-level comments are at 0, and a marker is level with the
	// replies that it hides.
	Depth int
	// ID is set for a Comment or a Placeholder.
	ID CommentID
	// Marker is set for a Marker, and is what to pass to Expand.
	Marker MarkerID
	// Hidden is how many readable comments were behind a Marker when it was issued.
	Hidden int
}

// Answer is what a reader gets for an opening, an expansion, a reveal or a resend.
type Answer struct {
	// Receipt is new for each answer. A resend keeps it, unless more than markers' counts has changed.
	Receipt Receipt
	// StartedView says whether it's an opening, whose rows replace the whole screen.
	StartedView bool
	// Rows go after all that the reader has under Parent, or at the top level if HasParent is false.
	Rows      []Row
	Parent    CommentID
	HasParent bool
	// If UsedMarker is true, Marker stood there. It's used up, and the rows replace it.
	Marker     MarkerID
	UsedMarker bool
	// Removed has the comments of earlier pages that were sent in full and have since been removed,
	// in the order they were reported. Each is listed only once, so turn it into a placeholder where
	// it stands, even if there are no rows.
	Removed []CommentID
	// Reached says whether the call had a target, and the view has that in full. If it falls short,
	// revealing the target goes on from here.
	Reached bool
}

func (b Budget) toC() *C.comment_tree_Budget {
	return &C.comment_tree_Budget{rows: C.int64_t(b.Rows), branch_rows: C.int64_t(b.BranchRows)}
}

func copyRows(from []C.comment_tree_Row) []Row {
	rows := make([]Row, len(from))
	for i := range from {
		rows[i] = copyRow(&from[i])
	}
	return rows
}

func copyAnswer(answer *C.comment_tree_Answer) Answer {
	copied := Answer{
		Receipt:     Receipt(answer.receipt),
		StartedView: bool(answer.started_view),
		Rows:        copyRows(unsafe.Slice(answer.rows.data, answer.rows.size)),
		Removed:     copyIDs(unsafe.Slice(answer.removed.data, answer.removed.size)),
		Reached:     bool(answer.is_reached),
	}
	if answer.parent.is_some {
		copied.Parent, copied.HasParent = CommentID(answer.parent.value), true
	}
	if answer.used_marker.is_some {
		copied.Marker, copied.UsedMarker = MarkerID(answer.used_marker.value), true
	}
	return copied
}

func copyIDs(from []C.int64_t) []CommentID {
	ids := make([]CommentID, len(from))
	for i, id := range from {
		ids[i] = CommentID(id)
	}
	return ids
}

func copyRow(row *C.comment_tree_Row) Row {
	depth := int(row.depth)
	value := unsafe.Pointer(&row.content.anon0) // cgo shows a union as bytes.
	switch row.content.kind {
	case C.comment_tree_Content_comment:
		return Row{Kind: Comment, Depth: depth, ID: *(*CommentID)(value)}
	case C.comment_tree_Content_placeholder:
		return Row{Kind: Placeholder, Depth: depth, ID: *(*CommentID)(value)}
	case C.comment_tree_Content_marker:
		marker := (*C.comment_tree_Marker)(value)
		return Row{Kind: Marker, Depth: depth, Marker: MarkerID(marker.id), Hidden: int(marker.hidden)}
	}
	panic("commenttree: unknown kind of row")
}
