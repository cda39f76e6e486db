package commenttree

import (
	"math"
	"math/rand/v2"
	"sync"
	"sync/atomic"
	"testing"
)

var (
	fullPage   = Budget{Rows: 100, BranchRows: 15}
	everything = Budget{Rows: math.MaxInt, BranchRows: math.MaxInt}
)

// A shape gives each comment's parent, or -1 for none, and its score. Ids count up from 0.
type shape func(id int, rng *rand.Rand) (parent int, score int64)

// A third are top-level. The rest answer a recent comment or an early one, and a few get most votes.
func newsroom(id int, rng *rand.Rand) (int, int64) {
	score := int64(1/math.Pow(1-rng.Float64(), 0.8)) - rng.Int64N(4)
	switch {
	case id == 0 || rng.IntN(3) == 0:
		return -1, score
	case rng.IntN(2) == 0:
		return id - 1 - rng.IntN(min(id, 20)), score
	}
	return int(float64(id) * math.Pow(rng.Float64(), 4)), score
}

func flat(_ int, rng *rand.Rand) (int, int64) { return -1, rng.Int64N(100) }

// Each reply beats all of its ancestors, so each one reorders them all.
func chain(id int, _ *rand.Rand) (int, int64) { return id - 1, int64(id) }

// Every top-level comment has one reply, so none of them can fill a page's last row.
func pairs(id int, _ *rand.Rand) (int, int64) {
	if id%2 == 0 {
		return -1, 1
	}
	return id - 1, 0
}

func report(s *Story, id, parent int) error {
	if parent < 0 {
		return s.Post(CommentID(id))
	}
	return s.Reply(CommentID(id), CommentID(parent))
}

func build(t testing.TB, size int, next shape) (s *Story, parents []int) {
	s = newStory(t)
	rng := rand.New(rand.NewPCG(1, 2))
	for id := range size {
		parent, score := next(id, rng)
		parents = append(parents, parent)
		check(t, report(s, id, parent))
		check(t, s.SetScore(CommentID(id), score))
	}
	return s, parents
}

// openMany opens a full page for that many readers. It returns the page, and each one's tab and last
// marker.
func openMany(t testing.TB, s *Story, readers int) (page []Row, tabs []tab, markers []MarkerID) {
	tabs = newTabs(s, readers)
	for reader := range tabs {
		answer, err := tabs[reader].open(fullPage)
		check(t, err)
		page = answer.Rows
		markers = append(markers, lastMarker(answer))
	}
	return page, tabs, markers
}

// A countRule says whether a marker may lead to that many comments, given what it said.
type countRule func(said, found int) bool

func exactly(said, found int) bool { return found == said }
func noMore(said, found int) bool  { return found <= said } // while comments are removed
func noFewer(said, found int) bool { return found >= said } // while comments are added

// readAll expands every marker, and returns the kind of row that each comment came in. It fails the
// test if a page is too long, or a comment comes twice or before its parent. Any goroutine may call it.
func readAll(t *testing.T, s *Story, parents []int, reader ReaderID, budget Budget, allows countRule) []Kind {
	seen := make([]Kind, len(parents))
	b := tab{story: s, reader: reader}

	// Returns the number of readable comments in the rows and behind their markers.
	var read func(answer Answer, err error) int
	read = func(answer Answer, err error) (total int) {
		if err != nil || len(answer.Rows) > budget.Rows {
			t.Errorf("%d rows, and error %v", len(answer.Rows), err)
		}
		for _, row := range answer.Rows {
			if row.Kind == Marker {
				found := read(b.expand(row.Marker, budget))
				if !allows(row.Hidden, found) {
					t.Errorf("a marker said %d, and led to %d", row.Hidden, found)
				}
				total += found
				continue
			}
			if parent := parents[row.ID]; seen[row.ID] != 0 || parent >= 0 && seen[parent] == 0 {
				t.Errorf("comment %d came twice, or before its parent", row.ID)
			}
			seen[row.ID] = row.Kind
			if row.Kind == Comment {
				total++
			}
		}
		return total
	}
	read(b.open(budget))
	return seen
}

func TestLargeStoriesAreReadInFull(t *testing.T) {
	for name, c := range map[string]struct {
		size    int
		shape   shape
		budgets []Budget
	}{
		"newsroom": {100_000, newsroom, []Budget{{5000, 15}, everything}},
		"flat":     {100_000, flat, []Budget{{5000, 15}, everything}},
		"chain":    {3000, chain, []Budget{fullPage, everything}},
	} {
		t.Run(name, func(t *testing.T) {
			s, parents := build(t, c.size, c.shape)
			for _, budget := range c.budgets {
				for id, kind := range readAll(t, s, parents, 1, budget, exactly) {
					if kind != Comment {
						t.Fatalf("comment %d was never shown", id)
					}
				}
			}
		})
	}
}

func TestManyReadersWhileVotesAndRemovalsArrive(t *testing.T) {
	s, parents := build(t, 3000, newsroom)
	mayBeRemoved := func(id int) bool { return id%5 == 0 }
	var readers, voters sync.WaitGroup
	var done atomic.Bool

	for range 3 {
		voters.Go(func() {
			for !done.Load() {
				id := rand.IntN(len(parents))
				err := s.SetScore(CommentID(id), rand.Int64N(1000))
				if err == nil && mayBeRemoved(id) {
					err = s.Remove(CommentID(id))
				}
				if err != nil {
					t.Error(err)
				}
			}
		})
	}
	for reader := range ReaderID(8) {
		readers.Go(func() {
			for id, kind := range readAll(t, s, parents, reader, Budget{12, 4}, noMore) {
				if kind != Comment && !mayBeRemoved(id) {
					t.Errorf("reader %d never got comment %d", reader, id)
				}
			}
		})
	}
	readers.Wait()
	done.Store(true)
	voters.Wait()
}

func TestOnlyOneOfManyClicksOnAMarkerExpandsIt(t *testing.T) {
	s, _ := build(t, 100, flat)
	first, err := s.Open(1, small)
	check(t, err)

	var clicks sync.WaitGroup
	var expanded atomic.Int32
	for range 16 {
		clicks.Go(func() {
			if _, err := s.Expand(1, first.Receipt, lastMarker(first), small); err == nil {
				expanded.Add(1)
			} else if err != ErrStaleMarker {
				t.Error(err)
			}
		})
	}
	clicks.Wait()
	if expanded.Load() != 1 {
		t.Fatalf("expanded %d times", expanded.Load())
	}
}

func TestPagesLeaveNoMemoryBehind(t *testing.T) {
	s, _ := build(t, 1000, newsroom)
	visit := func() uint64 {
		for reader := range ReaderID(200) {
			b := tab{story: s, reader: reader}
			first, err := b.open(fullPage)
			check(t, err)
			_, err = b.expand(lastMarker(first), fullPage)
			check(t, err)
			_, err = s.OpenAt(-1-reader, CommentID(reader), fullPage)
			check(t, err)
			_, err = b.reveal(CommentID(999-reader), fullPage)
			check(t, err)
			_, err = b.resend()
			check(t, err)
		}
		check(t, s.TrimViews(0))
		return uint64(s.handle.heap.size)
	}
	if first, second := visit(), visit(); second > first {
		t.Fatalf("the heap grew from %d to %d bytes", first, second)
	}
}

func TestListsOfRemovalsLeaveNoMemoryBehind(t *testing.T) {
	s, _ := build(t, 1000, flat)
	visit := func() uint64 {
		first, tabs, markers := openMany(t, s, 2000)
		for _, row := range first[:len(first)-1] {
			check(t, s.Remove(row.ID))
		}
		for reader, marker := range markers {
			if answer, err := tabs[reader].expand(marker, fullPage); len(answer.Removed) != 99 {
				t.Fatal(answer.Removed, err)
			}
			if answer, err := tabs[reader].resend(); len(answer.Removed) != 99 {
				t.Fatal(answer.Removed, err)
			}
		}
		check(t, s.TrimViews(0))
		return uint64(s.handle.heap.size)
	}
	if first, second := visit(), visit(); second > first {
		t.Fatalf("the heap grew from %d to %d bytes", first, second)
	}
}

func BenchmarkStory(b *testing.B) {
	for _, c := range []struct {
		name  string
		size  int
		shape shape
	}{
		{"newsroom-10k", 10_000, newsroom},
		{"newsroom-100k", 100_000, newsroom},
		{"newsroom-1M", 1_000_000, newsroom},
		{"flat-1M", 1_000_000, flat},
		{"pairs-100k", 100_000, pairs},
		{"chain-5k", 5000, chain},
	} {
		b.Run(c.name, func(b *testing.B) {
			s, _ := build(b, c.size, c.shape)
			storyBytes := float64(s.handle.heap.size)
			b.Run("open", func(b *testing.B) {
				for i := 0; b.Loop(); i++ {
					_, err := s.Open(ReaderID(i%10_000), fullPage)
					check(b, err)
				}
				views, err := s.ViewCount()
				check(b, err)
				b.ReportMetric(storyBytes/float64(c.size), "B/comment")
				b.ReportMetric((float64(s.handle.heap.size)-storyBytes)/float64(views), "B/view")
			})
			b.Run("open-at", func(b *testing.B) {
				for i := 0; b.Loop(); i++ {
					_, err := s.OpenAt(ReaderID(i%10_000), CommentID(rand.IntN(c.size)), fullPage)
					check(b, err)
				}
			})
			b.Run("vote", func(b *testing.B) {
				for b.Loop() {
					check(b, s.SetScore(CommentID(rand.IntN(c.size)), rand.Int64N(100)))
				}
			})
		})
	}
}
