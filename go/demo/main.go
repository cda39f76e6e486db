// Command demo plays the newspaper's server. It keeps the text, reports what happens to the library,
// and prints what readers see as they expand markers and follow links while the votes change.
package main

import (
	"fmt"
	"io"
	"log"
	"os"
	"slices"
	"strings"

	"commenttree"
)

type comment struct {
	parent commenttree.CommentID // 0 for a top-level comment
	score  int64
	text   string
}

// A comment's id is its position here.
var comments = []comment{
	1:  {0, 90, "Ann: The new bridge is ten years overdue."},
	2:  {1, 70, "Bo: And twice its budget."},
	3:  {2, 65, "Ann: Because people like you kept suing."},
	4:  {3, 60, "Bo: Somebody had to."},
	5:  {4, 55, "Ann: Nobody had to."},
	6:  {5, 50, "Bo: Did too."},
	7:  {0, 2, "Cy: Only an idiot would drive over it."},
	8:  {7, 8, "Di: I inspected it. Here is what the load tests mean."},
	9:  {8, 4, "Ed: Thank you, that's clearer than the article."},
	10: {0, 30, "Flo: Will the number 12 bus use it?"},
	11: {10, 12, "Gus: From March."},
	12: {0, 5, "Hal: I'll miss the ferry."},
	13: {0, 3, "Ivy: CHEAP WATCHES"},
	14: {0, 1, "Jo: It has no cycle lane."},
	15: {0, 0, "Kit: Lovely photograph."},
	16: {10, 0, "Lee: And the night bus from June."},
}

const (
	reader    = 42
	friend    = 43
	lateReply = 16 // This one is posted after the reader has opened the story.
)

var budget = commenttree.Budget{Rows: 10, BranchRows: 4}

// A screen is what a browser keeps: its rows, and the receipt of the last answer that it applied.
type screen struct {
	receipt commenttree.Receipt
	rows    []commenttree.Row
}

func main() { run(os.Stdout) }

func run(out io.Writer) {
	story, err := commenttree.New()
	must(err)
	defer story.Close()

	for id := commenttree.CommentID(1); id < lateReply; id++ {
		if parent := comments[id].parent; parent == 0 {
			must(story.Post(id))
		} else {
			must(story.Reply(id, parent))
		}
		must(story.SetScore(id, comments[id].score))
	}
	must(story.Remove(7))
	must(story.SetPick(8, true))

	var mine screen
	mine.apply(story.Open(reader, budget))
	show(out, "The first page, with an editors' pick and one long argument:", mine.rows)

	must(story.SetScore(14, 500))
	must(story.SetScore(1, -20))
	must(story.Remove(13))
	mine.apply(expand(story, reader, mine.receipt, mine.lastMarker()))
	show(out, "Jo is voted up, Ann down and spam removed. The reader expands the last marker:", mine.rows)

	must(story.Remove(3))
	must(story.Remove(15))
	mine.apply(expand(story, reader, mine.receipt, mine.lastMarker()))
	show(out, "Two comments that the reader has are removed. They expand the argument:", mine.rows)

	must(story.Reply(lateReply, comments[lateReply].parent))
	for reached := false; !reached; {
		reached = mine.apply(reveal(story, reader, mine.receipt, lateReply)).Reached
	}
	show(out, "Lee answers Flo, behind no marker. The reader follows a notice, which reveals it:", mine.rows)

	var theirs screen
	reached := theirs.apply(story.OpenAt(friend, 5, budget)).Reached
	show(out, fmt.Sprintf("A friend opens the story at Ann's last reply (reached: %t):", reached), theirs.rows)

	_, err = expand(story, friend, theirs.receipt, theirs.lastMarker()) // This never arrives.
	must(err)
	must(story.SetScore(12, 900))
	must(story.Remove(10))
	theirs.apply(expand(story, friend, theirs.receipt, theirs.lastMarker())) // So they ask again.
	show(out, "The friend's expansion is lost. Hal is voted up and Flo removed before it's resent:", theirs.rows)

	var otherTab screen
	otherTab.apply(story.Open(friend, budget))
	otherTab.apply(expand(story, friend, otherTab.receipt, otherTab.lastMarker()))
	theirs.apply(reveal(story, friend, theirs.receipt, 14))
	show(out, "The friend reads on in a second tab. The first is out of step, and starts afresh:", theirs.rows)
}

// expand and reveal are the server's handlers. They keep nothing from one call to the next.
func expand(story *commenttree.Story, who commenttree.ReaderID, receipt commenttree.Receipt,
	marker commenttree.MarkerID) (commenttree.Answer, error) {
	answer, err := story.Expand(who, receipt, marker, budget)
	if err == commenttree.ErrStaleMarker || err == commenttree.ErrOutOfStep {
		return catchUp(story, who, receipt)
	}
	return answer, err
}

func reveal(story *commenttree.Story, who commenttree.ReaderID, receipt commenttree.Receipt,
	target commenttree.CommentID) (commenttree.Answer, error) {
	answer, err := story.Reveal(who, receipt, target, budget)
	if err == commenttree.ErrNoView || err == commenttree.ErrOutOfStep {
		return catchUp(story, who, receipt)
	}
	return answer, err
}

// catchUp returns the answer that a screen has missed, or a new view if one answer isn't enough.
func catchUp(story *commenttree.Story, who commenttree.ReaderID,
	receipt commenttree.Receipt) (commenttree.Answer, error) {
	answer, err := story.Resend(who, receipt)
	if err == commenttree.ErrNoView || err == commenttree.ErrOutOfStep {
		return story.Open(who, budget)
	}
	return answer, err
}

func isMarker(row commenttree.Row) bool { return row.Kind == commenttree.Marker }

func (s *screen) lastMarker() (marker commenttree.MarkerID) {
	for _, row := range s.rows {
		if isMarker(row) {
			marker = row.Marker
		}
	}
	return marker
}

// apply puts an answer's rows where it says, and applies its list of removals. It returns the answer.
// A browser would first drop the answer if it no longer held the receipt that it had sent for it.
func (s *screen) apply(answer commenttree.Answer, err error) commenttree.Answer {
	must(err)
	s.receipt = answer.Receipt
	if answer.StartedView {
		s.rows = nil
	}
	applyRemovals(s.rows, answer.Removed)

	end := len(s.rows)
	if answer.HasParent {
		end = endOfReplies(s.rows, answer.Parent)
	}
	s.rows = slices.Insert(s.rows, end, answer.Rows...)
	if answer.UsedMarker {
		s.rows = slices.DeleteFunc(s.rows, func(row commenttree.Row) bool {
			return isMarker(row) && row.Marker == answer.Marker
		})
	}
	return answer
}

// endOfReplies returns the position just after all that the screen has under a comment.
func endOfReplies(rows []commenttree.Row, parent commenttree.CommentID) int {
	at := slices.IndexFunc(rows, func(row commenttree.Row) bool { return !isMarker(row) && row.ID == parent })
	end := at + 1
	for end < len(rows) && rows[end].Depth > rows[at].Depth {
		end++
	}
	return end
}

func applyRemovals(rows []commenttree.Row, removed []commenttree.CommentID) {
	for i, row := range rows {
		if row.Kind == commenttree.Comment && slices.Contains(removed, row.ID) {
			rows[i].Kind = commenttree.Placeholder
		}
	}
}

func show(out io.Writer, title string, rows []commenttree.Row) {
	fmt.Fprintln(out, title)
	for _, row := range rows {
		indent := strings.Repeat("  ", row.Depth+1)
		switch row.Kind {
		case commenttree.Comment:
			fmt.Fprintf(out, "%s%s\n", indent, comments[row.ID].text)
		case commenttree.Placeholder:
			fmt.Fprintf(out, "%s[removed]\n", indent)
		case commenttree.Marker:
			fmt.Fprintf(out, "%s[%d more]\n", indent, row.Hidden)
		}
	}
	fmt.Fprintln(out)
}

func must(err error) {
	if err != nil {
		log.Fatal(err)
	}
}
