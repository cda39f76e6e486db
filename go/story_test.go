package commenttree

import (
	"errors"
	"math"
	"reflect"
	"slices"
	"testing"
)

var small = Budget{Rows: 3, BranchRows: 3}

func check(t testing.TB, errs ...error) {
	t.Helper()
	if err := errors.Join(errs...); err != nil {
		t.Fatal(err)
	}
}

func newStory(t testing.TB) *Story {
	s, err := New()
	check(t, err)
	t.Cleanup(s.Close)
	return s
}

func TestEachKindOfRow(t *testing.T) {
	s := newStory(t)
	check(t, s.Post(0), s.Reply(math.MinInt64, 0), s.Post(2), s.Post(3), s.Reply(4, 3))
	check(t, s.Remove(0), s.SetPick(math.MinInt64, true), s.SetScore(3, math.MaxInt64))

	rows, err := s.Open(7, small)
	check(t, err)
	marker := rows[2].Marker
	want := []Row{
		{Kind: Placeholder, ID: 0},
		{Kind: Comment, Depth: 1, ID: math.MinInt64},
		{Kind: Marker, Marker: marker, Hidden: 3},
	}
	if !slices.Equal(rows, want) {
		t.Fatalf("opened %+v", rows)
	}

	check(t, s.Remove(math.MinInt64))
	rows, removed, err := s.Expand(7, marker, Budget{Rows: math.MaxInt, BranchRows: math.MaxInt})
	check(t, err)
	want = []Row{{Kind: Comment, ID: 3}, {Kind: Comment, Depth: 1, ID: 4}, {Kind: Comment, ID: 2}}
	if !slices.Equal(rows, want) || !slices.Equal(removed, []CommentID{math.MinInt64}) {
		t.Fatalf("expanded %+v, and listed %v", rows, removed)
	}
}

func TestOpeningAtACommentSaysWhetherItWasReached(t *testing.T) {
	s := newStory(t)
	check(t, s.Post(1), s.Post(2), s.Reply(3, 2), s.Reply(4, 3))

	rows, reached, err := s.OpenAt(7, 4, small)
	want := []Row{{Kind: Comment, ID: 2}, {Kind: Marker, Depth: 1, Hidden: 2}, {Kind: Marker, Hidden: 1}}
	if !samePage(rows, want) || reached {
		t.Fatal(rows, reached, err)
	}

	want[2] = Row{Kind: Comment, ID: 1}
	if rows, reached, err = s.OpenAt(7, 2, small); !samePage(rows, want) || !reached {
		t.Fatal(rows, reached, err)
	}
}

func TestARevealSaysWhereItsRowsGo(t *testing.T) {
	s := newStory(t)
	check(t, s.Post(0), s.Reply(1, 0), s.Reply(2, 1), s.Reply(3, 2), s.Reply(4, 3))
	first, err := s.Open(7, Budget{Rows: 3, BranchRows: 2})
	check(t, err)

	expect := func(target CommentID, want Reveal) {
		t.Helper()
		got, err := s.Reveal(7, target, small)
		check(t, err)
		if !samePage(got.Rows, want.Rows) || !slices.Equal(got.Removed, want.Removed) ||
			got.Parent != want.Parent || got.HasParent != want.HasParent ||
			got.Marker != want.Marker || got.UsedMarker != want.UsedMarker || got.Reached != want.Reached {
			t.Fatalf("revealed %+v", got)
		}
	}
	trail := []Row{
		{Kind: Comment, Depth: 1, ID: 1},
		{Kind: Comment, Depth: 2, ID: 2},
		{Kind: Marker, Depth: 3, Hidden: 2},
	}
	expect(4, Reveal{Rows: trail, Parent: 0, HasParent: true, Marker: first[1].Marker, UsedMarker: true})
	check(t, s.Post(5), s.Remove(1))
	expect(5, Reveal{Rows: []Row{{Kind: Comment, ID: 5}}, Removed: []CommentID{1}, Reached: true})
	check(t, s.Remove(2))
	expect(5, Reveal{Removed: []CommentID{2}, Reached: true})
}

func TestAResendSaysWhatTheLostAnswerDid(t *testing.T) {
	s := newStory(t)
	check(t, s.Post(0), s.Reply(1, 0), s.Reply(2, 1))
	expect := func(want Answer) {
		t.Helper()
		if got, err := s.Resend(7); !reflect.DeepEqual(got, want) {
			t.Fatalf("resent %+v and %v, want %+v", got, err, want)
		}
	}

	first, err := s.Open(7, Budget{Rows: 3, BranchRows: 2})
	check(t, err)
	expect(Answer{Reveal: Reveal{Rows: first, Removed: []CommentID{}}, StartedView: true})

	check(t, s.Remove(0))
	marker := first[1].Marker
	rows, _, err := s.Expand(7, marker, small)
	check(t, err)
	expansion := Reveal{Rows: rows, HasParent: true, Marker: marker, UsedMarker: true, Removed: []CommentID{0}}
	expect(Answer{Reveal: expansion})

	check(t, s.Remove(1))
	expansion.Rows[0].Kind = Placeholder
	expect(Answer{Reveal: expansion})

	check(t, s.Reply(3, 2))
	reveal, err := s.Reveal(7, 3, small)
	check(t, err)
	expect(Answer{Reveal: reveal})
}

func TestRefusalsLeaveTheStoryUsable(t *testing.T) {
	s := newStory(t)
	check(t, s.Post(1), s.Post(3), s.Remove(3))
	_, _, stale := s.Expand(7, 0, small)
	_, tooSmall := s.Open(7, Budget{})
	_, _, deadLink := s.OpenAt(7, 3, small)
	_, neverOpened := s.Reveal(7, 1, small)
	_, nothingSent := s.Resend(7)
	for i, c := range []struct{ got, want error }{
		{s.Post(1), ErrDuplicateComment},
		{s.Reply(2, 9), ErrUnknownParent},
		{s.SetScore(9, 1), ErrUnknownComment},
		{s.SetPick(9, true), ErrUnknownComment},
		{s.Remove(9), ErrUnknownComment},
		{s.TrimViews(-1), ErrNegativeCount},
		{stale, ErrStaleMarker},
		{tooSmall, ErrBudgetTooSmall},
		{deadLink, ErrRemovedComment},
		{neverOpened, ErrNoView},
		{nothingSent, ErrNoView},
		{s.Reply(2, 1), nil},
	} {
		if c.got != c.want {
			t.Errorf("case %d: got %v, want %v", i, c.got, c.want)
		}
	}
}

func TestViewsAreForgotten(t *testing.T) {
	s := newStory(t)
	for reader := range ReaderID(5) {
		if rows, err := s.Open(reader, small); err != nil || len(rows) != 0 {
			t.Fatal(rows, err)
		}
	}
	check(t, s.TrimViews(3), s.Forget(4), s.Forget(0))
	if count, err := s.ViewCount(); count != 2 {
		t.Fatal(count, err)
	}
}

func TestAMarkerFromBeforeARestartIsStale(t *testing.T) {
	start := func() (*Story, MarkerID) {
		s := newStory(t)
		check(t, s.Post(1), s.Post(2), s.Post(3), s.Post(4))
		rows, err := s.Open(7, small)
		check(t, err)
		return s, rows[2].Marker
	}
	_, marker := start()
	restarted, _ := start()
	if _, _, err := restarted.Expand(7, marker, small); err != ErrStaleMarker {
		t.Fatal(err)
	}
}

func TestRunningOutOfMemoryLosesOnlyThatStory(t *testing.T) {
	s, other := newStory(t), newStory(t)
	s.handle.heap.limit = 1 << 20
	var err error
	for id := CommentID(0); err == nil && id < 1<<20; id++ {
		err = s.Post(id)
	}
	if _, later := s.Open(7, small); !errors.Is(err, ErrLost) || later != err {
		t.Fatal(err, later)
	}
	check(t, other.Post(1))
}

func TestRunningOutOfMemoryInAPageGivesNoRows(t *testing.T) {
	s, _ := build(t, 20_000, flat)
	first, err := s.Open(7, small)
	check(t, err)
	check(t, s.Remove(first[0].ID))

	s.handle.heap.limit = s.handle.heap.size
	rows, removed, err := s.Expand(7, first[2].Marker, everything)
	if later := s.Post(-1); rows != nil || removed != nil || !errors.Is(err, ErrLost) || later != err {
		t.Fatal(len(rows), removed, err, later)
	}
}

func TestAClosedStoryRefusesCalls(t *testing.T) {
	s := newStory(t)
	s.Close()
	if err := s.Post(1); err != ErrClosed {
		t.Fatal(err)
	}
}
