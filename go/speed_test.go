package commenttree

import (
	"math"
	"math/rand/v2"
	"testing"
	"time"
)

const deepStorySize = 20_000

// timeToOpen returns the least of a few times, since a busy machine only adds to them.
func timeToOpen(t *testing.T, s *Story, budget Budget) time.Duration {
	least := time.Duration(math.MaxInt64)
	for range 5 {
		start := time.Now()
		_, err := s.Open(1, budget)
		least = min(least, time.Since(start))
		check(t, err)
	}
	return least
}

// timeLimit is ten times what this machine takes to show all of a shallow story of the same size.
func timeLimit(t *testing.T) time.Duration {
	shallow, _ := build(t, deepStorySize, pairs)
	return 10 * timeToOpen(t, shallow, everything)
}

func TestALongArgumentWhoseLastReplyIsBestOpensQuickly(t *testing.T) {
	s, _ := build(t, deepStorySize, func(id int, _ *rand.Rand) (int, int64) { return id - 1, 0 })
	check(t, s.SetScore(deepStorySize-1, 1))
	if took, limit := timeToOpen(t, s, everything), timeLimit(t); took > limit {
		t.Errorf("it took %v, and the limit is %v", took, limit)
	}
}
