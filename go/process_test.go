//go:build process

package commenttree

// These tests measure the whole process, on Linux with glibc, so each has to be run by itself.
// test/hosts.sh runs them with -short, and slow/memory.sh at full size.

import (
	"fmt"
	"math/rand/v2"
	"os"
	"strings"
	"sync"
	"sync/atomic"
	"testing"
)

// resident returns how many bytes the process has in memory now, and the most that it ever had.
func resident(t *testing.T) (now, peak int) {
	status, err := os.ReadFile("/proc/self/status")
	check(t, err)
	read := func(name string) (kib int) {
		_, rest, _ := strings.Cut(string(status), name)
		_, err := fmt.Sscan(rest, &kib)
		check(t, err)
		return kib * 1024
	}
	return read("VmRSS:"), read("VmHWM:")
}

func sized(short, full int) int {
	if testing.Short() {
		return short
	}
	return full
}

// share has the callers take turns at the numbers from 1 to last.
func share(t *testing.T, callers, last int, call func(n int) error) {
	var group sync.WaitGroup
	var taken atomic.Int64
	for range callers {
		group.Go(func() {
			for n := int(taken.Add(1)); n <= last; n = int(taken.Add(1)) {
				if err := call(n); err != nil {
					t.Error(err)
					return
				}
			}
		})
	}
	group.Wait()
}

func serveBusyStory(t *testing.T, callers int) {
	const size, planned = 100_000, 750 * mb // README.md gives the second.
	s, _ := build(t, size, branching)
	share(t, callers, sized(300_000, 3_000_000), func(n int) error {
		if err := s.SetScore(rand.N(CommentID(size)), rand.Int64N(1000)); err != nil {
			return err
		}
		if _, err := s.Open(ReaderID(n), rows100Branch10); err != nil || n%10_000 != 0 {
			return err
		}
		return s.TrimViews(50_000)
	})

	_, peak := resident(t)
	t.Logf("the process reached %d MB", peak/mb)
	if peak > planned {
		t.Fail()
	}
}

func TestProcessWithOneCaller(t *testing.T)    { serveBusyStory(t, 1) }
func TestProcessWithFiftyCallers(t *testing.T) { serveBusyStory(t, 50) }

func TestProcessWithQuietStories(t *testing.T) {
	for range sized(3, 10) {
		s, _ := build(t, 100_000, branching)
		goQuiet(t, s)
	}

	now, _ := resident(t)
	t.Logf("the process has %d MB", now/mb)
	if now > 390*mb {
		t.Fail()
	}
}

// Each round draws its stories, budgets and callers, and whether readers are new or just reload.
func TestProcessTakesLittleMoreThanItsStoriesHold(t *testing.T) {
	mostHeld := 0
	for seed := range uint64(sized(8, 40)) {
		rng := rand.New(rand.NewPCG(seed, 9))
		stories := make([]*Story, 1+rng.IntN(4))
		for i := range stories {
			stories[i], _ = build(t, 5000, []shape{branching, newsroom, flat}[rng.IntN(3)])
		}
		callers, mostRows := 1<<rng.IntN(7), 50+rng.IntN(150)
		keep := 20_000 / len(stories)
		readers := []int{keep, 1 << 40}[seed%2]

		for range 12 {
			share(t, callers, 5000, func(n int) error {
				budget := Budget{Rows: 3 + rand.IntN(mostRows), BranchRows: 10}
				_, err := stories[n%len(stories)].Open(ReaderID(rand.IntN(readers)), budget)
				return err
			})
			total := 0
			for _, s := range stories {
				total += held(s)
				check(t, s.TrimViews(keep))
			}
			mostHeld = max(mostHeld, total)
		}
		for _, s := range stories {
			s.Close()
		}

		_, peak := resident(t)
		t.Logf("seed %d: the process has reached %d MB, and its stories %d", seed, peak/mb, mostHeld/mb)
		if peak > mostHeld*5/4+50*mb {
			t.FailNow()
		}
	}
}
