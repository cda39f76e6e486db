package commenttree

/*
#include <stdlib.h>
#ifdef __GLIBC__
#include <malloc.h>
static void release_free_pages(void) { malloc_trim(0); }
#else
static void release_free_pages(void) {}
#endif
*/
import "C"

import (
	"sync"
	"time"
)

// Freeing this many bytes at once is always worth a release.
const largeRelease = 16 << 20

var (
	releasing   sync.Mutex
	nextRelease time.Time
)

// releaseMemory gives malloc's free pages back to the system, after a call that freed that many bytes.
//
// glibc keeps a freed block for the threads that use the same arena, and goroutines move from thread
// to thread. So without this, each arena could grow to hold every view.
//
// It takes time in proportion to all of the process's free blocks. A server may trim thousands of
// stories in a row, so releases that follow small trims get at most a twentieth of the time.
func releaseMemory(freed int) {
	isLarge := freed >= largeRelease
	if isLarge {
		releasing.Lock()
	} else if !releasing.TryLock() {
		return
	}
	defer releasing.Unlock()

	if start := time.Now(); isLarge || start.After(nextRelease) {
		C.release_free_pages()
		nextRelease = start.Add(20 * time.Since(start))
	}
}
