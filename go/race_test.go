package commenttree

import (
	"errors"
	"math/rand/v2"
	"slices"
	"sync"
	"sync/atomic"
	"testing"
)

func isMissing(kind Kind) bool { return kind != Comment }

// A removalLog removes comments, and says what other goroutines can know of that. A removal takes
// effect somewhere between the start of its call and the end.
type removalLog struct {
	story           *Story
	begun, finished []atomic.Bool
}

func newRemovalLog(s *Story, size int) removalLog {
	return removalLog{s, make([]atomic.Bool, size), make([]atomic.Bool, size)}
}

func (l removalLog) remove(id CommentID) error {
	l.begun[id].Store(true)
	defer l.finished[id].Store(true)
	return l.story.Remove(id)
}

func (l removalLog) mayBeRemoved(id CommentID) bool    { return l.begun[id].Load() }
func (l removalLog) isSurelyRemoved(id CommentID) bool { return l.finished[id].Load() }

// readUntilDropped expands markers in the order they came, until there are none or one is stale.
// It fails the test if a view is only partly dropped. Any goroutine may call it.
func readUntilDropped(t *testing.T, s *Story, reader ReaderID) (pages [][]Row, dropped bool) {
	var markers []MarkerID
	b := tab{story: s, reader: reader}
	answer, err := b.open(rows12Branch4)
	for err == nil {
		pages = append(pages, answer.Rows)
		markers = append(markers, markersOf(answer.Rows)...)
		if len(markers) == 0 {
			return pages, false
		}
		answer, err = b.expand(markers[0], rows12Branch4)
		markers = markers[1:]
	}
	if err != ErrStaleMarker {
		t.Error(err)
	}
	for _, marker := range markers {
		if _, err := b.expand(marker, rows12Branch4); err != ErrStaleMarker {
			t.Errorf("a marker of a dropped view gave %v", err)
		}
	}
	return pages, true
}

func TestManyReadersWhileVotesAndRemovalsArrive(t *testing.T) {
	s, parents := build(t, 3000, newsroom)
	mayBeRemoved := func(id int) bool { return id%5 == 0 }
	var readers, voters sync.WaitGroup
	var done atomic.Bool

	for range 3 {
		voters.Go(func() {
			for !done.Load() {
				id := rand.IntN(len(parents))
				err := s.SetScore(CommentID(id), rand.Int64N(1000))
				if err == nil && mayBeRemoved(id) {
					err = s.Remove(CommentID(id))
				}
				if err != nil {
					t.Error(err)
				}
			}
		})
	}
	for reader := range ReaderID(8) {
		readers.Go(func() {
			for id, kind := range readAll(t, s, parents, reader, Budget{12, 4}, noMore) {
				if kind != Comment && !mayBeRemoved(id) {
					t.Errorf("reader %d never got comment %d", reader, id)
				}
			}
		})
	}
	readers.Wait()
	done.Store(true)
	voters.Wait()
}

func TestOnlyOneOfManyClicksOnAMarkerExpandsIt(t *testing.T) {
	s, _ := build(t, 100, flat)
	first, err := s.Open(1, rows3Branch3)
	check(t, err)

	var clicks sync.WaitGroup
	var expanded atomic.Int32
	for range 16 {
		clicks.Go(func() {
			if _, err := s.Expand(1, first.Receipt, lastMarker(first), rows3Branch3); err == nil {
				expanded.Add(1)
			} else if err != ErrStaleMarker {
				t.Error(err)
			}
		})
	}
	clicks.Wait()
	if expanded.Load() != 1 {
		t.Fatalf("expanded %d times", expanded.Load())
	}
}

func TestManyReadersWhileCommentsArrive(t *testing.T) {
	const early, total = 500, 4000
	s, parents := build(t, early, newsroom)
	rng := rand.New(rand.NewPCG(3, 4))
	for id := early; id < total; id++ {
		parent, _ := newsroom(id, rng)
		parents = append(parents, parent)
	}

	var readers, reading, writers sync.WaitGroup
	var done atomic.Bool
	for reader := range ReaderID(6) {
		reading.Add(1)
		readers.Go(func() {
			reading.Done()
			for !done.Load() {
				seen := readAll(t, s, parents, reader, rows12Branch4, noFewer)
				if id := slices.IndexFunc(seen[:early], isMissing); id >= 0 {
					t.Errorf("reader %d never got comment %d", reader, id)
				}
			}
		})
	}
	reading.Wait()

	// Each writer reports every comment, as happens when a report is retried.
	var accepted [total]atomic.Int32
	for range 3 {
		writers.Go(func() {
			for id := early; id < total; id++ {
				if err := report(s, id, parents[id]); err == nil {
					accepted[id].Add(1)
				} else if err != ErrDuplicateComment {
					t.Error(err)
				}
			}
		})
	}
	writers.Wait()
	done.Store(true)
	readers.Wait()

	for id := early; id < total; id++ {
		if times := accepted[id].Load(); times != 1 {
			t.Errorf("comment %d was accepted %d times", id, times)
		}
	}
	if id := slices.IndexFunc(readAll(t, s, parents, 0, rows100Branch15, exactly), isMissing); id >= 0 {
		t.Errorf("comment %d was lost", id)
	}
}

// Each reader is also a moderator, so removals keep arriving for as long as anyone reads.
func TestManyReadersAreToldOfEachOthersRemovals(t *testing.T) {
	const size = 3000
	s, _ := build(t, size, newsroom)
	removals := newRemovalLog(s, size)

	var readers sync.WaitGroup
	var listed atomic.Int32
	for reader := range ReaderID(6) {
		readers.Go(func() {
			b := tab{story: s, reader: reader}
			inFull := map[CommentID]bool{}
			var markers []MarkerID
			receive := func(answer Answer, err error) {
				if err != nil {
					t.Error(err)
				}
				markers = append(markers, markersOf(answer.Rows)...)
				for _, row := range answer.Rows {
					if row.Kind == Comment {
						inFull[row.ID] = true
					}
				}
			}

			for receive(b.open(rows12Branch4)); len(markers) > 0; markers = markers[1:] {
				if err := removals.remove(rand.N(CommentID(size))); err != nil {
					t.Error(err)
				}

				var due []CommentID
				for id := range inFull {
					if removals.isSurelyRemoved(id) {
						due = append(due, id)
					}
				}
				answer, err := b.expand(markers[0], rows12Branch4)
				for _, id := range answer.Removed {
					if !inFull[id] || !removals.mayBeRemoved(id) {
						t.Errorf("reader %d was wrongly told of comment %d", reader, id)
					}
					delete(inFull, id)
					listed.Add(1)
				}
				for _, id := range due {
					if inFull[id] {
						t.Errorf("reader %d still has comment %d in full", reader, id)
					}
				}
				receive(answer, err)
			}
		})
	}
	readers.Wait()
	if listed.Load() == 0 {
		t.Error("no reader was told of anything")
	}
}

// Each reader has several calls under way at once, so reveals and expansions race for the markers
// and for each receipt. A call that loses the race for a receipt is tried again.
func TestRevealsAndExpansionsAtOnceSendEachCommentOnce(t *testing.T) {
	const size, readerCount = 1500, 3
	s, _ := build(t, size, newsroom)
	var sent [readerCount][size]atomic.Int32
	var issued, used atomic.Int32

	var callers sync.WaitGroup
	for reader := range ReaderID(readerCount) {
		var latest atomic.Int64
		inStep := func(call func(Receipt) (Answer, error)) (Answer, error) {
			for {
				receipt := latest.Load()
				answer, err := call(Receipt(receipt))
				if err == nil && !latest.CompareAndSwap(receipt, int64(answer.Receipt)) {
					t.Errorf("two calls of reader %d went on from one receipt", reader)
				}
				if err != ErrOutOfStep {
					return answer, err
				}
			}
		}
		receive := func(answer Answer, err error) {
			if err != nil {
				t.Error(err)
			}
			for _, row := range answer.Rows {
				if row.Kind == Marker {
					issued.Add(1)
				} else {
					sent[reader][row.ID].Add(1)
				}
			}
		}
		receive(inStep(func(Receipt) (Answer, error) { return s.OpenAt(reader, size-1, rows12Branch4) }))

		visit := func(target CommentID) (done bool) {
			reveal, err := inStep(func(held Receipt) (Answer, error) {
				return s.Reveal(reader, held, target, rows3Branch3)
			})
			receive(reveal, errors.Join(err, s.SetScore(target, rand.Int64N(1000))))
			if reveal.UsedMarker {
				used.Add(1)
			}
			for _, marker := range markersOf(reveal.Rows) {
				expand := func(held Receipt) (Answer, error) { return s.Expand(reader, held, marker, rows3Branch3) }
				if answer, err := inStep(expand); err != ErrStaleMarker {
					used.Add(1)
					receive(answer, err)
				}
			}
			return reveal.Reached || err != nil
		}
		for range 3 {
			callers.Go(func() {
				for _, target := range rand.Perm(size) {
					for !visit(CommentID(target)) {
					}
				}
			})
		}
	}
	callers.Wait()

	for reader := range readerCount {
		for id := range size {
			if times := sent[reader][id].Load(); times != 1 {
				t.Errorf("reader %d got comment %d %d times", reader, id, times)
			}
		}
	}
	if used.Load() != issued.Load() {
		t.Errorf("%d markers were issued, and %d used", issued.Load(), used.Load())
	}
}

// Every first answer is lost, and some resends are too. Each reader is also a moderator.
func TestManyReadersGoOnFromResendsWhileCommentsAreRemoved(t *testing.T) {
	const size = 3000
	s, parents := build(t, size, newsroom)
	removals := newRemovalLog(s, size)

	var readers sync.WaitGroup
	for reader := range ReaderID(6) {
		b := tab{story: s, reader: reader}
		seen := make([]Kind, size)
		resend := func(lost Answer, err error) []MarkerID {
			var answer Answer
			var due []CommentID
			for range 1 + rand.IntN(3) {
				for _, row := range lost.Rows {
					if row.Kind == Comment && rand.IntN(40) == 0 {
						err = errors.Join(err, removals.remove(row.ID))
					}
					if row.Kind == Comment && removals.isSurelyRemoved(row.ID) {
						due = append(due, row.ID)
					}
				}
				if err == nil {
					answer, err = b.resend()
				}
			}
			if err != nil {
				t.Error(err)
			}

			for _, id := range answer.Removed {
				if seen[id] != Comment || !removals.mayBeRemoved(id) {
					t.Errorf("reader %d was wrongly told of comment %d", reader, id)
				}
				seen[id] = Placeholder
			}
			for _, row := range answer.Rows {
				if row.Kind == Marker {
					continue
				}
				if parent := parents[row.ID]; seen[row.ID] != 0 || parent >= 0 && seen[parent] == 0 {
					t.Errorf("reader %d got comment %d twice, or before its parent", reader, row.ID)
				}
				if row.Kind == Comment && slices.Contains(due, row.ID) {
					t.Errorf("reader %d was resent removed comment %d", reader, row.ID)
				}
				seen[row.ID] = row.Kind
			}
			return markersOf(answer.Rows)
		}

		readers.Go(func() {
			for markers := resend(b.open(rows12Branch4)); len(markers) > 0; markers = markers[1:] {
				markers = append(markers, resend(b.expand(markers[0], rows12Branch4))...)
			}
			for id, kind := range seen {
				if kind != Comment && !removals.mayBeRemoved(CommentID(id)) {
					t.Errorf("reader %d never got comment %d", reader, id)
				}
			}
		})
	}
	readers.Wait()
}

func TestTrimmingSparesThoseWhoAreReading(t *testing.T) {
	const active, idle = 6, 300
	s, parents := build(t, 500, newsroom)
	for reader := range ReaderID(idle) {
		_, err := s.Open(active+reader, rows12Branch4)
		check(t, err)
	}

	var callers sync.WaitGroup
	for reader := range ReaderID(active) {
		callers.Go(func() {
			if slices.ContainsFunc(readAll(t, s, parents, reader, rows12Branch4, exactly), isMissing) {
				t.Errorf("reader %d missed a comment", reader)
			}
		})
		callers.Go(func() {
			for keep := idle; keep >= active; keep-- {
				if err := s.TrimViews(keep); err != nil {
					t.Error(err)
				}
			}
		})
	}
	callers.Wait()

	check(t, s.TrimViews(active)) // A reader may have started after the last trim.
	for reader := range ReaderID(active) {
		if count, err := s.ViewCount(); count != active-int(reader) {
			t.Fatal(count, err)
		}
		check(t, s.Forget(reader))
	}
}

func TestAViewThatIsDroppedMidReadGoesStaleWhole(t *testing.T) {
	const readerCount = 6
	s, _ := build(t, 500, newsroom)
	want, _ := readUntilDropped(t, s, 0)

	var readers, droppers sync.WaitGroup
	var done atomic.Bool
	for _, drop := range []func() error{
		func() error { return s.TrimViews(rand.IntN(readerCount)) },
		func() error { return s.Forget(rand.N(ReaderID(readerCount))) },
	} {
		droppers.Go(func() {
			for !done.Load() {
				if err := drop(); err != nil {
					t.Error(err)
					return
				}
			}
		})
	}
	for reader := range ReaderID(readerCount) {
		readers.Go(func() {
			drops := 0
			for visit := 0; visit < 2000 && drops < 10; visit++ {
				pages, dropped := readUntilDropped(t, s, reader)
				expected := want
				if dropped {
					drops++
					expected = want[:min(len(pages), len(want))]
				}
				if !slices.EqualFunc(pages, expected, samePage) {
					t.Errorf("reader %d got other pages than they would have alone", reader)
				}
			}
			if drops == 0 {
				t.Errorf("reader %d was never dropped", reader)
			}
		})
	}
	readers.Wait()
	done.Store(true)
	droppers.Wait()
}

func TestSeveralStoriesAtOnce(t *testing.T) {
	var readers sync.WaitGroup
	for story := range 8 {
		s, parents := build(t, 1000+story, newsroom)
		readers.Go(func() {
			defer s.Close()
			for range 5 {
				if slices.ContainsFunc(readAll(t, s, parents, 1, rows12Branch4, exactly), isMissing) {
					t.Errorf("story %d lost a comment", story)
				}
			}
		})
	}
	readers.Wait()
}

func TestClosingWhileOthersCall(t *testing.T) {
	for range 20 {
		s, _ := build(t, 200, flat)
		want, _ := readUntilDropped(t, s, 0)
		last := want[len(want)-1][0].ID // Reports about this one don't change the first two pages.

		visit := func(reader ReaderID) error {
			first, err := s.Open(reader, rows12Branch4)
			if err != nil {
				return err
			}
			second, err := s.Expand(reader, first.Receipt, lastMarker(first), rows12Branch4)
			if !samePage(first.Rows, want[0]) || err == nil && !samePage(second.Rows, want[1]) {
				t.Errorf("reader %d got %+v, and then %+v", reader, first, second)
			}
			return err
		}

		var callers, calling sync.WaitGroup
		var closed atomic.Bool
		for i, call := range []func() error{
			func() error { return visit(1) },
			func() error { return visit(2) },
			func() error { return visit(3) },
			func() error { return s.SetScore(last, -1) },
			func() error { return s.SetPick(last, false) },
			func() error { return s.Forget(0) },
			func() error { return s.TrimViews(3) },
			func() error { _, err := s.ViewCount(); return err },
		} {
			calling.Add(1)
			callers.Go(func() {
				err := call()
				calling.Done()
				for wasClosed := false; err == nil && !wasClosed; {
					wasClosed = closed.Load()
					err = call()
				}
				if err != ErrClosed {
					t.Errorf("caller %d ended with %v", i, err)
				}
			})
		}
		calling.Wait()
		for range 3 {
			callers.Go(func() {
				s.Close()
				closed.Store(true)
			})
		}
		callers.Wait()
	}
}
