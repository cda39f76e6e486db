package commenttree

import (
	"errors"
	"math"
	"reflect"
	"slices"
	"testing"
)

func TestEachKindOfRow(t *testing.T) {
	s := newStory(t)
	check(t, s.Post(0), s.Reply(math.MinInt64, 0), s.Post(2), s.Post(3), s.Reply(4, 3))
	check(t, s.Remove(0), s.SetPick(math.MinInt64, true), s.SetScore(3, math.MaxInt64))

	first, err := s.Open(7, rows3Branch3)
	check(t, err)
	marker := first.Rows[2].Marker
	want := []Row{
		{Kind: Placeholder, ID: 0},
		{Kind: Comment, Depth: 1, ID: math.MinInt64},
		{Kind: Marker, Marker: marker, Hidden: 3},
	}
	if !slices.Equal(first.Rows, want) {
		t.Fatalf("opened %+v", first)
	}

	check(t, s.Remove(math.MinInt64))
	second, err := s.Expand(7, first.Receipt, marker, Budget{Rows: math.MaxInt, BranchRows: math.MaxInt})
	check(t, err)
	want = []Row{{Kind: Comment, ID: 3}, {Kind: Comment, Depth: 1, ID: 4}, {Kind: Comment, ID: 2}}
	if !slices.Equal(second.Rows, want) || !slices.Equal(second.Removed, []CommentID{math.MinInt64}) {
		t.Fatalf("expanded %+v", second)
	}
}

func TestOpeningAtACommentSaysWhetherItWasReached(t *testing.T) {
	s := newStory(t)
	check(t, s.Post(1), s.Post(2), s.Reply(3, 2), s.Reply(4, 3))

	answer, err := s.OpenAt(7, 4, rows3Branch3)
	want := []Row{{Kind: Comment, ID: 2}, {Kind: Marker, Depth: 1, Hidden: 2}, {Kind: Marker, Hidden: 1}}
	if !samePage(answer.Rows, want) || answer.Reached {
		t.Fatal(answer, err)
	}

	want[2] = Row{Kind: Comment, ID: 1}
	if answer, err = s.OpenAt(7, 2, rows3Branch3); !samePage(answer.Rows, want) || !answer.Reached {
		t.Fatal(answer, err)
	}
}

func TestARevealSaysWhereItsRowsGo(t *testing.T) {
	s := newStory(t)
	check(t, s.Post(0), s.Reply(1, 0), s.Reply(2, 1), s.Reply(3, 2), s.Reply(4, 3))
	b := tab{story: s}
	first, err := b.open(Budget{Rows: 3, BranchRows: 2})
	check(t, err)

	expect := func(target CommentID, want Answer) {
		t.Helper()
		got, err := b.reveal(target, rows3Branch3)
		check(t, err)
		if !samePage(got.Rows, want.Rows) || !slices.Equal(got.Removed, want.Removed) ||
			got.Parent != want.Parent || got.HasParent != want.HasParent ||
			got.Marker != want.Marker || got.UsedMarker != want.UsedMarker || got.Reached != want.Reached {
			t.Fatalf("revealed %+v", got)
		}
	}
	trail := []Row{
		{Kind: Comment, Depth: 1, ID: 1},
		{Kind: Comment, Depth: 2, ID: 2},
		{Kind: Marker, Depth: 3, Hidden: 2},
	}
	expect(4, Answer{Rows: trail, Parent: 0, HasParent: true, Marker: first.Rows[1].Marker, UsedMarker: true})
	check(t, s.Post(5), s.Remove(1))
	expect(5, Answer{Rows: []Row{{Kind: Comment, ID: 5}}, Removed: []CommentID{1}, Reached: true})
	check(t, s.Remove(2))
	expect(5, Answer{Removed: []CommentID{2}, Reached: true})
}

func TestAResendSaysWhatTheLostAnswerDid(t *testing.T) {
	s := newStory(t)
	check(t, s.Post(0), s.Reply(1, 0), s.Reply(2, 1))
	b := tab{story: s}
	expect := func(want Answer) {
		t.Helper()
		if got, err := b.resend(); !reflect.DeepEqual(got, want) {
			t.Fatalf("resent %+v and %v, want %+v", got, err, want)
		}
	}

	first, err := b.open(Budget{Rows: 3, BranchRows: 2})
	check(t, err)
	expect(Answer{Receipt: first.Receipt, Rows: first.Rows, Removed: []CommentID{}, StartedView: true})

	check(t, s.Remove(0))
	marker := first.Rows[1].Marker
	lost, err := b.expand(marker, rows3Branch3)
	check(t, err)
	expansion := Answer{Rows: lost.Rows, HasParent: true, Marker: marker, UsedMarker: true, Removed: []CommentID{0}}
	expansion.Receipt = lost.Receipt
	expect(expansion)

	check(t, s.Remove(1))
	changed, err := b.resend()
	if err != nil || changed.Receipt == lost.Receipt {
		t.Fatal(changed, err)
	}
	expansion.Receipt = changed.Receipt
	expansion.Rows[0].Kind = Placeholder
	expect(expansion)

	check(t, s.Reply(3, 2))
	reveal, err := b.reveal(3, rows3Branch3)
	check(t, err)
	expect(reveal)
}

func TestRefusalsLeaveTheStoryUsable(t *testing.T) {
	s := newStory(t)
	check(t, s.Post(1), s.Post(3), s.Remove(3))
	_, stale := s.Expand(7, NoReceipt, 0, rows3Branch3)
	_, tooSmall := s.Open(7, Budget{})
	_, deadLink := s.OpenAt(7, 3, rows3Branch3)
	_, neverOpened := s.Reveal(7, NoReceipt, 1, rows3Branch3)
	_, nothingSent := s.Resend(7, NoReceipt)
	_, opened := s.Open(8, rows3Branch3)
	_, blank := s.Reveal(8, NoReceipt, 1, rows3Branch3)
	for i, c := range []struct{ got, want error }{
		{s.Post(1), ErrDuplicateComment},
		{s.Reply(2, 9), ErrUnknownParent},
		{s.SetScore(9, 1), ErrUnknownComment},
		{s.SetPick(9, true), ErrUnknownComment},
		{s.Remove(9), ErrUnknownComment},
		{s.TrimViews(-1), ErrNegativeCount},
		{stale, ErrStaleMarker},
		{tooSmall, ErrBudgetTooSmall},
		{deadLink, ErrRemovedComment},
		{neverOpened, ErrNoView},
		{nothingSent, ErrNoView},
		{opened, nil},
		{blank, ErrOutOfStep},
		{s.Reply(2, 1), nil},
	} {
		if c.got != c.want {
			t.Errorf("case %d: got %v, want %v", i, c.got, c.want)
		}
	}
}

func TestViewsAreForgotten(t *testing.T) {
	s := newStory(t)
	for reader := range ReaderID(5) {
		if answer, err := s.Open(reader, rows3Branch3); err != nil || len(answer.Rows) != 0 {
			t.Fatal(answer, err)
		}
	}
	check(t, s.TrimViews(3), s.Forget(4), s.Forget(0))
	if count, err := s.ViewCount(); count != 2 {
		t.Fatal(count, err)
	}
}

func TestAMarkerOrAReceiptFromBeforeARestartIsRefused(t *testing.T) {
	start := func() (*Story, Answer) {
		s := newStory(t)
		check(t, s.Post(1), s.Post(2), s.Post(3), s.Post(4))
		first, err := s.Open(7, rows3Branch3)
		check(t, err)
		return s, first
	}
	_, before := start()
	restarted, after := start()
	if _, err := restarted.Expand(7, after.Receipt, lastMarker(before), rows3Branch3); err != ErrStaleMarker {
		t.Error(err)
	}
	if _, err := restarted.Expand(7, before.Receipt, lastMarker(after), rows3Branch3); err != ErrOutOfStep {
		t.Error(err)
	}
	if _, err := restarted.Reveal(7, before.Receipt, 4, rows3Branch3); err != ErrOutOfStep {
		t.Error(err)
	}
}

func TestRunningOutOfMemoryLosesOnlyThatStory(t *testing.T) {
	s, other := newStory(t), newStory(t)
	s.handle.heap.limit = 1 << 20
	var err error
	for id := CommentID(0); err == nil && id < 1<<20; id++ {
		err = s.Post(id)
	}
	if _, later := s.Open(7, rows3Branch3); !errors.Is(err, ErrLost) || later != err {
		t.Fatal(err, later)
	}
	check(t, other.Post(1))
}

func TestRunningOutOfMemoryInAPageGivesNoRows(t *testing.T) {
	s, _ := build(t, 20_000, flat)
	first, err := s.Open(7, rows3Branch3)
	check(t, err)
	check(t, s.Remove(first.Rows[0].ID))

	s.handle.heap.limit = s.handle.heap.size
	answer, err := s.Expand(7, first.Receipt, first.Rows[2].Marker, everything)
	if later := s.Post(-1); answer.Rows != nil || answer.Removed != nil || !errors.Is(err, ErrLost) || later != err {
		t.Fatal(len(answer.Rows), answer.Removed, err, later)
	}
}

func TestRunningOutOfMemoryInATrimFreesJustThatStory(t *testing.T) {
	s, _ := build(t, 200, flat)
	other, _ := build(t, 200, flat)
	openMany(t, s, 1000)
	_, tabs, markers := openMany(t, other, 1)

	s.handle.heap.limit = s.handle.heap.size
	if err := s.TrimViews(10); !errors.Is(err, ErrLost) || held(s) != 0 {
		t.Fatal(err, held(s))
	}
	_, err := tabs[0].expand(markers[0], rows3Branch3)
	check(t, err)
}

func TestAClosedStoryRefusesCalls(t *testing.T) {
	s := newStory(t)
	s.Close()
	if err := s.Post(1); err != ErrClosed {
		t.Fatal(err)
	}
}
