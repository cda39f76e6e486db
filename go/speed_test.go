package commenttree

import (
	"math"
	"math/rand/v2"
	"slices"
	"testing"
	"time"
)

const deepStorySize = 20_000

// timeToOpen returns the least of a few times, since a busy machine only adds to them.
func timeToOpen(t *testing.T, s *Story, budget Budget) time.Duration {
	least := time.Duration(math.MaxInt64)
	for range 5 {
		start := time.Now()
		_, err := s.Open(1, budget)
		least = min(least, time.Since(start))
		check(t, err)
	}
	return least
}

// timeLimit is ten times what this machine takes to show all of a shallow story of the same size.
func timeLimit(t *testing.T) time.Duration {
	shallow, _ := build(t, deepStorySize, pairs)
	return 10 * timeToOpen(t, shallow, everything)
}

func TestALongArgumentWhoseLastReplyIsBestOpensQuickly(t *testing.T) {
	s, _ := build(t, deepStorySize, func(id int, _ *rand.Rand) (int, int64) { return id - 1, 0 })
	check(t, s.SetScore(deepStorySize-1, 1))
	if took, limit := timeToOpen(t, s, everything), timeLimit(t); took > limit {
		t.Errorf("it took %v, and the limit is %v", took, limit)
	}
}

// The search goes a page deep into both, and then has to give one up.
func TestTwoArgumentsThatAreDeeperThanThePageOpenQuickly(t *testing.T) {
	const last = 2*deepStorySize - 1
	s, _ := build(t, last+1, func(id int, _ *rand.Rand) (int, int64) { return id - 2, int64(id % 2) })
	check(t, s.SetScore(last-1, 2), s.SetScore(last, 2))
	budget := Budget{Rows: deepStorySize - 1, BranchRows: math.MaxInt}
	if took, limit := timeToOpen(t, s, budget), 2*timeLimit(t); took > limit {
		t.Errorf("it took %v, and the limit is %v", took, limit)
	}
}

// deepArguments draws a shape with a few arguments that go on for the whole story, with more or fewer
// asides. A few comments have a score, either anywhere or only near the end.
func deepArguments(rng *rand.Rand) shape {
	latest := slices.Repeat([]int{-1}, 1+rng.IntN(3))
	asidesInTen := rng.IntN(6)
	firstScored := rng.IntN(2) * deepStorySize * 9 / 10
	return func(id int, rng *rand.Rand) (parent int, score int64) {
		argument := rng.IntN(len(latest))
		parent = latest[argument]
		if rng.IntN(10) >= asidesInTen {
			latest[argument] = id
		}
		if id >= firstScored && rng.IntN(100) == 0 {
			score = rng.Int64N(1000)
		}
		return parent, score
	}
}

func TestDeepStoriesOpenAboutAsQuicklyAsShallowOnes(t *testing.T) {
	for seed := range uint64(8) {
		rng := rand.New(rand.NewPCG(seed, 5))
		s, _ := build(t, deepStorySize, deepArguments(rng))
		for range rng.IntN(3) * 500 {
			check(t, s.Remove(CommentID(rng.IntN(deepStorySize))))
		}

		limit := timeLimit(t)
		rows := 3 + rng.IntN(deepStorySize)
		for _, budget := range []Budget{everything, {rows, math.MaxInt}, {math.MaxInt, rows}} {
			if took := timeToOpen(t, s, budget); took > limit {
				t.Errorf("seed %d with %+v took %v, and the limit is %v", seed, budget, took, limit)
			}
		}
	}
}

// medianTime makes a call for each number from first to last. A busy machine delays only a few.
func medianTime(t *testing.T, first, last int, call func(int) error) time.Duration {
	var times []time.Duration
	for n := first; n <= last; n++ {
		start := time.Now()
		err := call(n)
		times = append(times, time.Since(start))
		check(t, err)
	}
	slices.Sort(times)
	return times[len(times)/2]
}

func TestManyReadersAndManyRemovalsDoNotSlowEachOther(t *testing.T) {
	const size = 100_000

	// Removes comment 1, which every reader has, and that many from the end, which none has.
	measure := func(readers, elsewhere, hidden int) map[string]time.Duration {
		s := topLevelStory(t, size)
		_, tabs, markers := openMany(t, s, readers)

		want := topLevelRows(100, 198, hidden)
		expand := func(reader int) error {
			answer, err := tabs[reader].expand(markers[reader], rows100Branch15)
			if !samePage(answer.Rows, want) || !slices.Equal(answer.Removed, []CommentID{1}) {
				t.Fatalf("reader %d got %+v and %v", reader, answer, err)
			}
			return err
		}
		remove := func(id int) error { return s.Remove(CommentID(id)) }

		times := map[string]time.Duration{}
		check(t, remove(1))
		times["removing what nobody has"] = medianTime(t, size-elsewhere+1, size, remove)
		times["expanding"] = medianTime(t, 0, readers-1, expand)
		times["removing what everyone has"] = medianTime(t, 2, 198, remove)
		return times
	}

	quiet := measure(100, 100, 99_702)
	for call, took := range measure(50_000, 20_000, 79_802) {
		if limit := 10 * quiet[call]; took > limit {
			t.Errorf("%s took %v, and the limit is %v", call, took, limit)
		}
	}
}

func TestGoingToACommentInAWideStoryIsAboutAsQuickAsOpening(t *testing.T) {
	const readers = 200
	s := topLevelStory(t, 100_000)
	want := append([]Row{{Kind: Comment, ID: 99_999}}, topLevelRows(1, 98, 99_901)...)

	limit := 5 * medianTime(t, 1, readers, func(reader int) error {
		_, err := s.Open(ReaderID(reader), rows100Branch2)
		return err
	})
	tabs := newTabs(s, readers+1)
	opening := medianTime(t, 1, readers, func(reader int) error {
		answer, err := tabs[reader].openAt(99_999, rows100Branch2)
		if !samePage(answer.Rows, want) || !answer.Reached {
			t.Fatal(answer, err)
		}
		return err
	})
	revealing := medianTime(t, 1, readers, func(reader int) error {
		_, err := tabs[reader].reveal(50_000, rows100Branch2)
		return err
	})
	if max(opening, revealing) > limit {
		t.Errorf("they took %v and %v, and the limit is %v", opening, revealing, limit)
	}
}

func TestTheHundredthRevealReachesTheEndOfALongArgument(t *testing.T) {
	const last = 10_000
	s := newStory(t)
	check(t, s.Post(1))
	for id := CommentID(2); id <= last; id++ {
		check(t, s.Reply(id, id-1))
	}

	var want []Row
	for depth := range 99 {
		want = append(want, Row{Kind: Comment, Depth: depth, ID: CommentID(depth + 1)})
	}
	want = append(want, Row{Kind: Marker, Depth: 99, Hidden: 9901})
	b := tab{story: s}
	if answer, err := b.openAt(last, rows100Branch2); !samePage(answer.Rows, want) || answer.Reached {
		t.Fatal(answer, err)
	}

	took := medianTime(t, 1, 100, func(n int) error {
		reveal, err := b.reveal(last, rows100Branch2)
		if reveal.Reached != (n == 100) || reveal.Parent != CommentID(99*n) || len(reveal.Rows) != 100 {
			t.Fatalf("reveal %d gave %+v and %v", n, reveal, err)
		}
		return err
	})
	if limit := timeToOpen(t, s, everything); took > limit {
		t.Errorf("a reveal took %v, and showing the whole story takes %v", took, limit)
	}
}

func TestOpeningAtADeepCommentIsAboutAsQuickAsOpeningAShallowStory(t *testing.T) {
	for seed := range uint64(4) {
		rng := rand.New(rand.NewPCG(seed, 6))
		s, _ := build(t, deepStorySize, deepArguments(rng))
		target := CommentID(deepStorySize/2 + rng.IntN(deepStorySize/2))

		limit := timeLimit(t)
		rows := 3 + rng.IntN(deepStorySize)
		for _, budget := range []Budget{everything, {rows, math.MaxInt}, {math.MaxInt, rows}} {
			took := medianTime(t, 1, 5, func(int) error {
				_, err := s.OpenAt(1, target, budget)
				return err
			})
			if took > limit {
				t.Errorf("seed %d with %+v took %v, and the limit is %v", seed, budget, took, limit)
			}
		}
	}
}

func TestResendingIsNoSlowerThanTheCallThatWasLost(t *testing.T) {
	const readers = 200
	s, _ := build(t, 100_000, newsroom)
	tabs := newTabs(s, readers)
	var markers [readers]MarkerID

	// The two take turns, so that a busy machine slows them alike.
	compare := func(name string, call func(reader int) error) {
		slower := 0
		for reader := range readers {
			start := time.Now()
			check(t, call(reader))
			lost := time.Now()
			_, err := tabs[reader].resend()
			check(t, err)
			if time.Since(lost) > lost.Sub(start) {
				slower++
			}
		}
		if slower > readers/2 {
			t.Errorf("resending was slower than %s for %d of %d readers", name, slower, readers)
		}
	}

	for _, first := range []Budget{rows100Branch15, {2000, 15}} {
		compare("opening", func(reader int) error {
			answer, err := tabs[reader].open(first)
			check(t, err)
			markers[reader] = lastMarker(answer)
			return nil
		})
		compare("expanding", func(reader int) error {
			_, err := tabs[reader].expand(markers[reader], rows100Branch15)
			return err
		})
	}
}
