package commenttree

// #include "lib/comment_tree.h"
import "C"

import "unsafe"

// CommentID is the server's own number for a comment. Any value will do.
type CommentID int64

// ReaderID is the server's own number for a reader, or for a session or a tab.
type ReaderID int64

// MarkerID names a marker, which its reader can expand once.
type MarkerID int64

// Budget says how many rows a page may have. Comments, placeholders and markers take one each.
type Budget struct {
	// Rows is the most for the whole page. It has to be at least 3.
	Rows int
	// BranchRows is the most for any one comment at the page's outermost level, with all that's
	// under it. It has to be at least 2.
	BranchRows int
}

// Kind says what a Row holds.
type Kind int

const (
	// Comment is a readable comment.
	Comment Kind = iota + 1
	// Placeholder stands for a removed comment, whose text and author mustn't be shown.
	Placeholder
	// Marker stands for hidden comments.
	Marker
)

// Row is one line of a page.
type Row struct {
	Kind Kind
	// Depth is how far to indent it. Top-level comments are at 0, and a marker is level with the
	// replies that it hides.
	Depth int
	// ID is set for a Comment or a Placeholder.
	ID CommentID
	// Marker is set for a Marker, and is what to pass to Expand.
	Marker MarkerID
	// Hidden is how many readable comments were behind a Marker when it was issued.
	Hidden int
}

func (b Budget) toC() *C.comment_tree_Budget {
	return &C.comment_tree_Budget{rows: C.int64_t(b.Rows), branch_rows: C.int64_t(b.BranchRows)}
}

func copyRows(list *C.comment_tree_RowList) []Row {
	rows := make([]Row, list.size)
	from := unsafe.Slice(list.data, list.size)
	for i := range from {
		rows[i] = copyRow(&from[i])
	}
	return rows
}

func copyRemoved(expansion *C.comment_tree_Expansion) []CommentID {
	list := &expansion.removed
	ids := make([]CommentID, list.size)
	for i, id := range unsafe.Slice(list.data, list.size) {
		ids[i] = CommentID(id)
	}
	return ids
}

func copyRow(row *C.comment_tree_Row) Row {
	depth := int(row.depth)
	value := unsafe.Pointer(&row.content.anon0) // cgo shows a union as bytes.
	switch row.content.kind {
	case C.comment_tree_Content_comment:
		return Row{Kind: Comment, Depth: depth, ID: *(*CommentID)(value)}
	case C.comment_tree_Content_placeholder:
		return Row{Kind: Placeholder, Depth: depth, ID: *(*CommentID)(value)}
	case C.comment_tree_Content_marker:
		marker := (*C.comment_tree_Marker)(value)
		return Row{Kind: Marker, Depth: depth, Marker: MarkerID(marker.id), Hidden: int(marker.hidden)}
	}
	panic("commenttree: unknown kind of row")
}
