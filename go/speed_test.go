package commenttree

import (
	"math"
	"math/rand/v2"
	"slices"
	"testing"
	"time"
)

const deepStorySize = 20_000

// timeToOpen returns the least of a few times, since a busy machine only adds to them.
func timeToOpen(t *testing.T, s *Story, budget Budget) time.Duration {
	least := time.Duration(math.MaxInt64)
	for range 5 {
		start := time.Now()
		_, err := s.Open(1, budget)
		least = min(least, time.Since(start))
		check(t, err)
	}
	return least
}

// timeLimit is ten times what this machine takes to show all of a shallow story of the same size.
func timeLimit(t *testing.T) time.Duration {
	shallow, _ := build(t, deepStorySize, pairs)
	return 10 * timeToOpen(t, shallow, everything)
}

func TestALongArgumentWhoseLastReplyIsBestOpensQuickly(t *testing.T) {
	s, _ := build(t, deepStorySize, func(id int, _ *rand.Rand) (int, int64) { return id - 1, 0 })
	check(t, s.SetScore(deepStorySize-1, 1))
	if took, limit := timeToOpen(t, s, everything), timeLimit(t); took > limit {
		t.Errorf("it took %v, and the limit is %v", took, limit)
	}
}

// The search goes a page deep into both, and then has to give one up.
func TestTwoArgumentsThatAreDeeperThanThePageOpenQuickly(t *testing.T) {
	const last = 2*deepStorySize - 1
	s, _ := build(t, last+1, func(id int, _ *rand.Rand) (int, int64) { return id - 2, int64(id % 2) })
	check(t, s.SetScore(last-1, 2), s.SetScore(last, 2))
	budget := Budget{Rows: deepStorySize - 1, BranchRows: math.MaxInt}
	if took, limit := timeToOpen(t, s, budget), 2*timeLimit(t); took > limit {
		t.Errorf("it took %v, and the limit is %v", took, limit)
	}
}

// deepArguments draws a shape with a few arguments that go on for the whole story, with more or fewer
// asides. A few comments have a score, either anywhere or only near the end.
func deepArguments(rng *rand.Rand) shape {
	latest := slices.Repeat([]int{-1}, 1+rng.IntN(3))
	asidesInTen := rng.IntN(6)
	firstScored := rng.IntN(2) * deepStorySize * 9 / 10
	return func(id int, rng *rand.Rand) (parent int, score int64) {
		argument := rng.IntN(len(latest))
		parent = latest[argument]
		if rng.IntN(10) >= asidesInTen {
			latest[argument] = id
		}
		if id >= firstScored && rng.IntN(100) == 0 {
			score = rng.Int64N(1000)
		}
		return parent, score
	}
}

func TestDeepStoriesOpenAboutAsQuicklyAsShallowOnes(t *testing.T) {
	for seed := range uint64(8) {
		rng := rand.New(rand.NewPCG(seed, 5))
		s, _ := build(t, deepStorySize, deepArguments(rng))
		for range rng.IntN(3) * 500 {
			check(t, s.Remove(CommentID(rng.IntN(deepStorySize))))
		}

		limit := timeLimit(t)
		rows := 3 + rng.IntN(deepStorySize)
		for _, budget := range []Budget{everything, {rows, math.MaxInt}, {math.MaxInt, rows}} {
			if took := timeToOpen(t, s, budget); took > limit {
				t.Errorf("seed %d with %+v took %v, and the limit is %v", seed, budget, took, limit)
			}
		}
	}
}

// medianTime makes a call for each number from first to last. A busy machine delays only a few.
func medianTime(t *testing.T, first, last int, call func(int) error) time.Duration {
	var times []time.Duration
	for n := first; n <= last; n++ {
		start := time.Now()
		err := call(n)
		times = append(times, time.Since(start))
		check(t, err)
	}
	slices.Sort(times)
	return times[len(times)/2]
}

func TestManyReadersAndManyRemovalsDoNotSlowEachOther(t *testing.T) {
	const size = 100_000

	// Removes comment 1, which every reader has, and that many from the end, which none has.
	measure := func(readers, elsewhere, hidden int) map[string]time.Duration {
		s := newStory(t)
		for id := range CommentID(size) {
			check(t, s.Post(id+1))
		}
		_, markers := openMany(t, s, readers)

		var want []Row
		for id := CommentID(100); id <= 198; id++ {
			want = append(want, Row{Kind: Comment, ID: id})
		}
		want = append(want, Row{Kind: Marker, Hidden: hidden})
		expand := func(reader int) error {
			rows, removed, err := s.Expand(ReaderID(reader), markers[reader], fullPage)
			if !samePage(rows, want) || !slices.Equal(removed, []CommentID{1}) {
				t.Fatalf("reader %d got %+v, %v and %v", reader, rows, removed, err)
			}
			return err
		}
		remove := func(id int) error { return s.Remove(CommentID(id)) }

		times := map[string]time.Duration{}
		check(t, remove(1))
		times["removing what nobody has"] = medianTime(t, size-elsewhere+1, size, remove)
		times["expanding"] = medianTime(t, 0, readers-1, expand)
		times["removing what everyone has"] = medianTime(t, 2, 198, remove)
		return times
	}

	quiet := measure(100, 100, 99_702)
	for call, took := range measure(50_000, 20_000, 79_802) {
		if limit := 10 * quiet[call]; took > limit {
			t.Errorf("%s took %v, and the limit is %v", call, took, limit)
		}
	}
}
