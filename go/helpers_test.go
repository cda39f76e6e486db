package commenttree

// The helpers that more than one file of tests uses. shapes_test.go has the stories.

import (
	"errors"
	"math"
	"slices"
	"testing"
)

const mb = 1_000_000

// Each budget is named for its two limits.
var (
	rows3Branch3    = Budget{Rows: 3, BranchRows: 3}
	rows12Branch4   = Budget{Rows: 12, BranchRows: 4}
	rows100Branch2  = Budget{Rows: 100, BranchRows: 2}
	rows100Branch10 = Budget{Rows: 100, BranchRows: 10}
	rows100Branch15 = Budget{Rows: 100, BranchRows: 15}
	everything      = Budget{Rows: math.MaxInt, BranchRows: math.MaxInt}
)

func check(t testing.TB, errs ...error) {
	t.Helper()
	if err := errors.Join(errs...); err != nil {
		t.Fatal(err)
	}
}

// held returns how many bytes the story's heap has.
func held(s *Story) int { return int(s.handle.heap.size) }

// samePage ignores the markers' ids, which differ from one view to the next.
func samePage(a, b []Row) bool {
	return slices.EqualFunc(a, b, func(x, y Row) bool {
		x.Marker = y.Marker
		return x == y
	})
}

func markersOf(rows []Row) (markers []MarkerID) {
	for _, row := range rows {
		if row.Kind == Marker {
			markers = append(markers, row.Marker)
		}
	}
	return markers
}

func lastMarker(answer Answer) MarkerID { return answer.Rows[len(answer.Rows)-1].Marker }

// A tab makes each call with the receipt that it needs.
type tab struct {
	story           *Story
	reader          ReaderID
	receipt, passed Receipt
}

func (b *tab) open(budget Budget) (Answer, error) { return b.apply(b.story.Open(b.reader, budget)) }

func (b *tab) openAt(target CommentID, budget Budget) (Answer, error) {
	return b.apply(b.story.OpenAt(b.reader, target, budget))
}

func (b *tab) expand(marker MarkerID, budget Budget) (Answer, error) {
	return b.apply(b.story.Expand(b.reader, b.receipt, marker, budget))
}

func (b *tab) reveal(target CommentID, budget Budget) (Answer, error) {
	return b.apply(b.story.Reveal(b.reader, b.receipt, target, budget))
}

// resend acts as if the last answer had been lost.
func (b *tab) resend() (Answer, error) {
	b.receipt = b.passed
	return b.apply(b.story.Resend(b.reader, b.receipt))
}

func (b *tab) apply(answer Answer, err error) (Answer, error) {
	if err == nil {
		b.receipt, b.passed = answer.Receipt, b.receipt
	}
	return answer, err
}

func newTabs(s *Story, count int) []tab {
	tabs := make([]tab, count)
	for reader := range tabs {
		tabs[reader] = tab{story: s, reader: ReaderID(reader)}
	}
	return tabs
}

// openMany opens a page of 100 rows for that many readers. It returns the page, and each one's tab
// and last marker.
func openMany(t testing.TB, s *Story, readers int) (page []Row, tabs []tab, markers []MarkerID) {
	tabs = newTabs(s, readers)
	for reader := range tabs {
		answer, err := tabs[reader].open(rows100Branch15)
		check(t, err)
		page = answer.Rows
		markers = append(markers, lastMarker(answer))
	}
	return page, tabs, markers
}

// A countRule says whether a marker may lead to that many comments, given what it said.
type countRule func(said, found int) bool

func exactly(said, found int) bool { return found == said }
func noMore(said, found int) bool  { return found <= said } // while comments are removed
func noFewer(said, found int) bool { return found >= said } // while comments are added

// readAll expands every marker, and returns the kind of row that each comment came in. It fails the
// test if a page is too long, or a comment comes twice or before its parent. Any goroutine may call it.
func readAll(t *testing.T, s *Story, parents []int, reader ReaderID, budget Budget, allows countRule) []Kind {
	seen := make([]Kind, len(parents))
	b := tab{story: s, reader: reader}

	// Returns the number of readable comments in the rows and behind their markers.
	var read func(answer Answer, err error) int
	read = func(answer Answer, err error) (total int) {
		if err != nil || len(answer.Rows) > budget.Rows {
			t.Errorf("%d rows, and error %v", len(answer.Rows), err)
		}
		for _, row := range answer.Rows {
			if row.Kind == Marker {
				found := read(b.expand(row.Marker, budget))
				if !allows(row.Hidden, found) {
					t.Errorf("a marker said %d, and led to %d", row.Hidden, found)
				}
				total += found
				continue
			}
			if parent := parents[row.ID]; seen[row.ID] != 0 || parent >= 0 && seen[parent] == 0 {
				t.Errorf("comment %d came twice, or before its parent", row.ID)
			}
			seen[row.ID] = row.Kind
			if row.Kind == Comment {
				total++
			}
		}
		return total
	}
	read(b.open(budget))
	return seen
}

// goQuiet has 100,000 readers come and go, and leaves the story with no views.
func goQuiet(t *testing.T, s *Story) {
	for reader := ReaderID(1); reader <= 100_000; reader++ {
		_, err := s.Open(reader, rows100Branch10)
		check(t, err)
		if reader%10_000 == 0 {
			check(t, s.TrimViews(50_000))
		}
	}
	check(t, s.TrimViews(0))
}
