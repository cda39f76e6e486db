package commenttree

import (
	"math/rand/v2"
	"slices"
	"testing"
)

func TestPagesLeaveNoMemoryBehind(t *testing.T) {
	s, _ := build(t, 1000, newsroom)
	visit := func() int {
		for reader := range ReaderID(200) {
			b := tab{story: s, reader: reader}
			first, err := b.open(rows100Branch15)
			check(t, err)
			_, err = b.expand(lastMarker(first), rows100Branch15)
			check(t, err)
			_, err = s.OpenAt(-1-reader, CommentID(reader), rows100Branch15)
			check(t, err)
			_, err = b.reveal(CommentID(999-reader), rows100Branch15)
			check(t, err)
			_, err = b.resend()
			check(t, err)
		}
		check(t, s.TrimViews(0))
		return held(s)
	}
	if first, second := visit(), visit(); second > first {
		t.Fatalf("the heap grew from %d to %d bytes", first, second)
	}
}

func TestListsOfRemovalsLeaveNoMemoryBehind(t *testing.T) {
	s, _ := build(t, 1000, flat)
	visit := func() int {
		first, tabs, markers := openMany(t, s, 2000)
		for _, row := range first[:len(first)-1] {
			check(t, s.Remove(row.ID))
		}
		for reader, marker := range markers {
			if answer, err := tabs[reader].expand(marker, rows100Branch15); len(answer.Removed) != 99 {
				t.Fatal(answer.Removed, err)
			}
			if answer, err := tabs[reader].resend(); len(answer.Removed) != 99 {
				t.Fatal(answer.Removed, err)
			}
		}
		check(t, s.TrimViews(0))
		return held(s)
	}
	if first, second := visit(), visit(); second > first {
		t.Fatalf("the heap grew from %d to %d bytes", first, second)
	}
}

func TestAStoryThatGoesQuietGivesItsMemoryBack(t *testing.T) {
	s, _ := build(t, 100_000, branching)
	goQuiet(t, s)
	if held(s) > 39*mb {
		t.Errorf("it holds %d bytes", held(s))
	}
}

func TestTrimmingASmallStoryGivesItsMemoryBackAndKeepsTheLastViews(t *testing.T) {
	const readers = 50_000
	for keep, limit := range map[int]int{0: 1.4 * mb, 100: 3 * mb} {
		s := topLevelStory(t, 1000)
		var kept []Answer
		for reader := range readers {
			first, err := s.Open(ReaderID(readers-1-reader), rows100Branch10)
			check(t, err)
			if reader >= readers-keep {
				kept = slices.Insert(kept, 0, first)
			}
		}
		check(t, s.TrimViews(keep))
		if held(s) > limit {
			t.Errorf("with %d views, it holds %d bytes", keep, held(s))
		}

		for reader, first := range kept {
			resent, err := s.Resend(ReaderID(reader), NoReceipt)
			check(t, err)
			if !samePage(resent.Rows, topLevelRows(1, 99, 901)) || !slices.Equal(resent.Rows, first.Rows) ||
				resent.Receipt != first.Receipt {
				t.Fatalf("reader %d was resent %+v", reader, resent)
			}
			more, err := s.Expand(ReaderID(reader), first.Receipt, lastMarker(first), rows100Branch10)
			if !samePage(more.Rows, topLevelRows(100, 198, 802)) {
				t.Fatalf("reader %d got %+v and %v", reader, more, err)
			}
		}
	}
}

// readALittle draws a reader's calls from their id, so they get the same view of any copy of a story.
func readALittle(t *testing.T, s *Story, size int, reader ReaderID, mostRows int) {
	rng := rand.New(rand.NewPCG(uint64(reader), 7))
	budget := Budget{Rows: 3 + rng.IntN(mostRows), BranchRows: 2 + rng.IntN(10)}
	b := tab{story: s, reader: reader}
	first, err := b.open(budget)
	check(t, err)
	switch markers := markersOf(first.Rows); {
	case rng.IntN(4) == 0 && len(markers) > 0:
		_, err = b.expand(markers[rng.IntN(len(markers))], budget)
	case rng.IntN(4) == 0:
		_, err = b.reveal(CommentID(rng.IntN(size)), budget)
	}
	check(t, err)
}

// What a story needs is what a copy of it holds that never had any other readers.
func TestATrimmedStoryHoldsAtMostTwiceWhatItNeeds(t *testing.T) {
	for seed := range uint64(12) {
		rng := rand.New(rand.NewPCG(seed, 8))
		size, next := 1+rng.IntN(2000), []shape{branching, newsroom, flat, pairs}[rng.IntN(4)]
		readers, mostRows := 8000+rng.IntN(8000), 1<<rng.IntN(8)
		keep := rng.IntN(1 << rng.IntN(12))
		s, _ := build(t, size, next)
		fresh, _ := build(t, size, next)
		for reader := range ReaderID(readers) {
			readALittle(t, s, size, reader, mostRows)
		}

		// The others go all at once, a few at a time, or before a trim that has nothing to drop.
		order := rng.Perm(readers)
		for _, reader := range order[:keep] {
			readALittle(t, s, size, ReaderID(reader), mostRows)
			readALittle(t, fresh, size, ReaderID(reader), mostRows)
		}
		switch seed % 3 {
		case 1:
			for left := readers; left > keep; left -= 1 + left/10 {
				check(t, s.TrimViews(left))
			}
		case 2:
			for _, reader := range order[keep:] {
				check(t, s.Forget(ReaderID(reader)))
			}
		}
		check(t, s.TrimViews(keep))

		if held(s) > 2*held(fresh)+mb {
			t.Errorf("seed %d: it holds %d bytes, and needs %d", seed, held(s), held(fresh))
		}
		s.Close()
	}
}
