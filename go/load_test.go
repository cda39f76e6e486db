package commenttree

import (
	"math/rand/v2"
	"testing"
)

func TestLargeStoriesAreReadInFull(t *testing.T) {
	for name, c := range map[string]struct {
		size    int
		shape   shape
		budgets []Budget
	}{
		"newsroom": {100_000, newsroom, []Budget{{5000, 15}, everything}},
		"flat":     {100_000, flat, []Budget{{5000, 15}, everything}},
		"chain":    {3000, chain, []Budget{rows100Branch15, everything}},
	} {
		t.Run(name, func(t *testing.T) {
			s, parents := build(t, c.size, c.shape)
			for _, budget := range c.budgets {
				for id, kind := range readAll(t, s, parents, 1, budget, exactly) {
					if kind != Comment {
						t.Fatalf("comment %d was never shown", id)
					}
				}
			}
		})
	}
}

func BenchmarkStory(b *testing.B) {
	for _, c := range []struct {
		name  string
		size  int
		shape shape
	}{
		{"newsroom-10k", 10_000, newsroom},
		{"newsroom-100k", 100_000, newsroom},
		{"newsroom-1M", 1_000_000, newsroom},
		{"flat-1M", 1_000_000, flat},
		{"pairs-100k", 100_000, pairs},
		{"chain-5k", 5000, chain},
	} {
		b.Run(c.name, func(b *testing.B) {
			s, _ := build(b, c.size, c.shape)
			storyBytes := float64(held(s))
			b.Run("open", func(b *testing.B) {
				for i := 0; b.Loop(); i++ {
					_, err := s.Open(ReaderID(i%10_000), rows100Branch15)
					check(b, err)
				}
				views, err := s.ViewCount()
				check(b, err)
				b.ReportMetric(storyBytes/float64(c.size), "B/comment")
				b.ReportMetric((float64(held(s))-storyBytes)/float64(views), "B/view")
			})
			b.Run("open-at", func(b *testing.B) {
				for i := 0; b.Loop(); i++ {
					_, err := s.OpenAt(ReaderID(i%10_000), CommentID(rand.IntN(c.size)), rows100Branch15)
					check(b, err)
				}
			})
			b.Run("vote", func(b *testing.B) {
				for b.Loop() {
					check(b, s.SetScore(CommentID(rand.IntN(c.size)), rand.Int64N(100)))
				}
			})
		})
	}
}
