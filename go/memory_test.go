package commenttree

import (
	"math/rand/v2"
	"slices"
	"testing"
)

const mb = 1_000_000

var frontPage = Budget{Rows: 100, BranchRows: 10}

// A quarter are top-level, and the rest answer any earlier comment.
func bigStory(id int, rng *rand.Rand) (int, int64) {
	if id == 0 || rng.IntN(4) == 0 {
		return -1, rng.Int64N(1000)
	}
	return rng.IntN(id), rng.Int64N(1000)
}

func held(s *Story) int { return int(s.handle.heap.size) }

// goQuiet has 100,000 readers come and go, and leaves the story with no views.
func goQuiet(t *testing.T, s *Story) {
	for reader := ReaderID(1); reader <= 100_000; reader++ {
		_, err := s.Open(reader, frontPage)
		check(t, err)
		if reader%10_000 == 0 {
			check(t, s.TrimViews(50_000))
		}
	}
	check(t, s.TrimViews(0))
}

func TestAStoryThatGoesQuietGivesItsMemoryBack(t *testing.T) {
	s, _ := build(t, 100_000, bigStory)
	goQuiet(t, s)
	if held(s) > 39*mb {
		t.Errorf("it holds %d bytes", held(s))
	}
}

func TestTrimmingASmallStoryGivesItsMemoryBackAndKeepsTheLastViews(t *testing.T) {
	const readers = 50_000
	page := func(first CommentID, hidden int) (rows []Row) {
		for id := first; id < first+99; id++ {
			rows = append(rows, Row{Kind: Comment, ID: id})
		}
		return append(rows, Row{Kind: Marker, Hidden: hidden})
	}

	for keep, limit := range map[int]int{0: 1.4 * mb, 100: 3 * mb} {
		s := newStory(t)
		for id := range CommentID(1000) {
			check(t, s.Post(id+1))
		}
		var kept []Answer
		for reader := range readers {
			first, err := s.Open(ReaderID(readers-1-reader), frontPage)
			check(t, err)
			if reader >= readers-keep {
				kept = slices.Insert(kept, 0, first)
			}
		}
		check(t, s.TrimViews(keep))
		if held(s) > limit {
			t.Errorf("with %d views, it holds %d bytes", keep, held(s))
		}

		for reader, first := range kept {
			resent, err := s.Resend(ReaderID(reader), NoReceipt)
			check(t, err)
			if !samePage(resent.Rows, page(1, 901)) || !slices.Equal(resent.Rows, first.Rows) ||
				resent.Receipt != first.Receipt {
				t.Fatalf("reader %d was resent %+v", reader, resent)
			}
			more, err := s.Expand(ReaderID(reader), first.Receipt, lastMarker(first), frontPage)
			if !samePage(more.Rows, page(100, 802)) {
				t.Fatalf("reader %d got %+v and %v", reader, more, err)
			}
		}
	}
}
