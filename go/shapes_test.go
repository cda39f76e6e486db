package commenttree

// The stories that the tests share.

import (
	"math"
	"math/rand/v2"
	"testing"
)

// A shape gives each comment's parent, or -1 for none, and its score. Ids count up from 0.
type shape func(id int, rng *rand.Rand) (parent int, score int64)

// A third are top-level. The rest answer a recent comment or an early one, and a few get most votes.
func newsroom(id int, rng *rand.Rand) (int, int64) {
	score := int64(1/math.Pow(1-rng.Float64(), 0.8)) - rng.Int64N(4)
	switch {
	case id == 0 || rng.IntN(3) == 0:
		return -1, score
	case rng.IntN(2) == 0:
		return id - 1 - rng.IntN(min(id, 20)), score
	}
	return int(float64(id) * math.Pow(rng.Float64(), 4)), score
}

// A quarter are top-level, and the rest answer any earlier comment.
func branching(id int, rng *rand.Rand) (int, int64) {
	if id == 0 || rng.IntN(4) == 0 {
		return -1, rng.Int64N(1000)
	}
	return rng.IntN(id), rng.Int64N(1000)
}

func flat(_ int, rng *rand.Rand) (int, int64) { return -1, rng.Int64N(100) }

// Each reply beats all of its ancestors, so each one reorders them all.
func chain(id int, _ *rand.Rand) (int, int64) { return id - 1, int64(id) }

// Every top-level comment has one reply, so none of them can fill a page's last row.
func pairs(id int, _ *rand.Rand) (int, int64) {
	if id%2 == 0 {
		return -1, 1
	}
	return id - 1, 0
}

func newStory(t testing.TB) *Story {
	s, err := New()
	check(t, err)
	t.Cleanup(s.Close)
	return s
}

func report(s *Story, id, parent int) error {
	if parent < 0 {
		return s.Post(CommentID(id))
	}
	return s.Reply(CommentID(id), CommentID(parent))
}

func build(t testing.TB, size int, next shape) (s *Story, parents []int) {
	s = newStory(t)
	rng := rand.New(rand.NewPCG(1, 2))
	for id := range size {
		parent, score := next(id, rng)
		parents = append(parents, parent)
		check(t, report(s, id, parent))
		check(t, s.SetScore(CommentID(id), score))
	}
	return s, parents
}

// topLevelStory returns a story whose comments are 1 to last, all top-level and with no votes.
func topLevelStory(t testing.TB, last CommentID) *Story {
	s := newStory(t)
	for id := CommentID(1); id <= last; id++ {
		check(t, s.Post(id))
	}
	return s
}

// topLevelRows returns the rows of such a story's comments from first to last, and then a marker.
func topLevelRows(first, last CommentID, hidden int) (rows []Row) {
	for id := first; id <= last; id++ {
		rows = append(rows, Row{Kind: Comment, ID: id})
	}
	return append(rows, Row{Kind: Marker, Hidden: hidden})
}
