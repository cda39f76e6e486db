package commenttree

/*
#include <stdlib.h>
#ifdef __GLIBC__
#include <malloc.h>
static void release_free_pages(void) { malloc_trim(0); }
#else
static void release_free_pages(void) {}
#endif
*/
import "C"

import (
	"sync/atomic"
	"time"
)

// Freeing this many bytes at once is always worth a release.
const largeRelease = 16 << 20

var (
	started     = time.Now()
	nextRelease atomic.Int64 // the time since started
)

// releaseMemory gives malloc's free pages back to the system, after a call that freed that many bytes.
//
// glibc keeps a freed block for the threads that use the same arena, and goroutines move from thread
// to thread. So without this, each arena could grow to hold every view.
//
// It takes time in proportion to all of the process's free blocks. A server may trim thousands of
// stories in a row, so releases that follow small trims get at most a twentieth of the time.
func releaseMemory(freed int) {
	start := time.Since(started)
	if freed < largeRelease && start < time.Duration(nextRelease.Load()) {
		return
	}
	C.release_free_pages()
	took := time.Since(started) - start
	nextRelease.Store(int64(start + 20*took))
}
