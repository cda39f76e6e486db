// Package commenttree picks the best part of a story's comments to fit a page, and lets each reader
// expand it while votes keep changing. The server keeps the text and the accounts.
package commenttree

/*
#cgo LDFLAGS: ${SRCDIR}/lib/libcomment_tree.a
#include <stdlib.h>
#include "lib/comment_tree.h"

// The library keeps pointers to its heap, so this has to be in C's memory.
typedef struct {
  comment_tree_Heap heap;
  comment_tree_Story story;
} handle;
*/
import "C"

import (
	"embed"
	"errors"
	"fmt"
	"math/rand/v2"
	"runtime"
	"sync"
	"unsafe"
)

// Go only knows of the files in lib because they're embedded. That makes go mod vendor copy them, and
// Go's cache notice a new build. The linker leaves this unused copy out.
//
//go:embed lib
var _ embed.FS

// A call that's refused with one of these has changed nothing.
var (
	ErrDuplicateComment = errors.New("commenttree: the comment was already reported")
	ErrUnknownParent    = errors.New("commenttree: the parent hasn't been reported")
	ErrUnknownComment   = errors.New("commenttree: the comment hasn't been reported")
	ErrRemovedComment   = errors.New("commenttree: the comment was removed")
	ErrStaleMarker      = errors.New("commenttree: the marker was used, or isn't in the reader's view")
	ErrNoView           = errors.New("commenttree: the reader has no view")
	ErrOutOfStep        = errors.New("commenttree: the screen is out of step with the reader's view")
	ErrBudgetTooSmall   = errors.New("commenttree: a budget needs 3 rows, and 2 for a branch")
	ErrNegativeCount    = errors.New("commenttree: the count is negative")
	ErrClosed           = errors.New("commenttree: the story is closed")
)

// ErrLost means that a call ran out of memory or met a bug, and that the story's memory was freed.
// Every later call gives it too, so close the story and report its comments to a new one.
var ErrLost = errors.New("commenttree: the story was lost")

var problems = map[C.comment_tree_Problem]error{
	C.comment_tree_Problem_duplicate_comment: ErrDuplicateComment,
	C.comment_tree_Problem_unknown_parent:    ErrUnknownParent,
	C.comment_tree_Problem_unknown_comment:   ErrUnknownComment,
	C.comment_tree_Problem_stale_marker:      ErrStaleMarker,
	C.comment_tree_Problem_budget_too_small:  ErrBudgetTooSmall,
	C.comment_tree_Problem_negative_count:    ErrNegativeCount,
	C.comment_tree_Problem_removed_comment:   ErrRemovedComment,
	C.comment_tree_Problem_no_view:           ErrNoView,
	C.comment_tree_Problem_out_of_step:       ErrOutOfStep,
}

type status = C.comment_tree_TryStatus

// Story holds one story's comments, and its readers' views of them. Any number of goroutines may
// use it, and their calls take turns. Its memory is outside Go's heap, so Close it when it's done.
type Story struct {
	mutex  sync.Mutex
	handle *C.handle // nil once it's closed
	lost   error
}

// New returns a story with no comments.
func New() (*Story, error) {
	s := &Story{handle: (*C.handle)(C.calloc(1, C.sizeof_handle))}
	if s.handle == nil {
		return nil, fmt.Errorf("%w: out of memory", ErrLost)
	}

	// A marker or a receipt from before a restart then won't match a new one, JavaScript can hold
	// them, and none is NoReceipt.
	firstSerial := C.int64_t(1 + rand.Int64N(1<<52))
	err := s.call(func(h *C.handle) status {
		return C.comment_tree_try_Story_new(&h.heap, firstSerial, &h.story)
	})
	if err != nil {
		s.Close()
		return nil, err
	}
	return s, nil
}

// Close frees the story. Closing it again does nothing.
func (s *Story) Close() { releaseMemory(s.free()) }

// free returns how many bytes it freed.
func (s *Story) free() (freed int) {
	s.mutex.Lock()
	defer s.mutex.Unlock()
	if s.handle != nil {
		freed = int(s.handle.heap.size)
		C.comment_tree_free_heap(&s.handle.heap) // The heap holds all that the story owns.
		C.free(unsafe.Pointer(s.handle))
		s.handle = nil
	}
	return freed
}

// Post adds a top-level comment, with a score of 0.
func (s *Story) Post(id CommentID) error {
	return s.add(id, C.comment_tree_IntOrNone{})
}

// Reply adds a reply, with a score of 0. Its parent has to be reported first.
func (s *Story) Reply(id, parent CommentID) error {
	return s.add(id, C.comment_tree_IntOrNone{is_some: true, value: C.int64_t(parent)})
}

func (s *Story) add(id CommentID, parent C.comment_tree_IntOrNone) error {
	return s.change(func(h *C.handle, out *C.comment_tree_NothingOrProblem) status {
		return C.comment_tree_try_Story_add(&h.heap, &h.story, C.int64_t(id), parent, out)
	})
}

// SetScore sets a comment's score. A higher one is better.
func (s *Story) SetScore(id CommentID, score int64) error {
	return s.change(func(h *C.handle, out *C.comment_tree_NothingOrProblem) status {
		return C.comment_tree_try_Story_set_score(&h.heap, &h.story, C.int64_t(id), C.int64_t(score), out)
	})
}

// SetPick makes a comment an editors' pick, which outranks any score, or takes that back.
func (s *Story) SetPick(id CommentID, isPick bool) error {
	return s.change(func(h *C.handle, out *C.comment_tree_NothingOrProblem) status {
		return C.comment_tree_try_Story_set_pick(&h.heap, &h.story, C.int64_t(id), C.bool(isPick), out)
	})
}

// Remove removes a comment for good. Its replies stay readable, under a placeholder.
func (s *Story) Remove(id CommentID) error {
	return s.change(func(h *C.handle, out *C.comment_tree_NothingOrProblem) status {
		return C.comment_tree_try_Story_remove(&h.heap, &h.story, C.int64_t(id), out)
	})
}

// Open returns the story's first page, and starts a new view in place of any that the reader had.
func (s *Story) Open(reader ReaderID, budget Budget) (Answer, error) {
	return s.ask(func(h *C.handle, out *C.comment_tree_AnswerOrProblem) status {
		return C.comment_tree_try_Story_open(&h.heap, &h.story, C.int64_t(reader), budget.toC(), out)
	})
}

// OpenAt starts a new view as Open does, with a first page that has the target under its ancestors.
// If those don't all fit, the target isn't reached, and Reveal goes on from the ones that do. After
// ErrUnknownComment or ErrRemovedComment, the reader still has any view that they had.
func (s *Story) OpenAt(reader ReaderID, target CommentID, budget Budget) (Answer, error) {
	return s.ask(func(h *C.handle, out *C.comment_tree_AnswerOrProblem) status {
		return C.comment_tree_try_Story_open_at(
			&h.heap, &h.story, C.int64_t(reader), C.int64_t(target), budget.toC(), out)
	})
}

// Expand uses a marker up. It returns the rows that go in its place, and the removals that the reader
// hasn't been told of. The receipt is that of the last answer that the screen applied, and has to be
// the reader's latest. After ErrStaleMarker or ErrOutOfStep, try Resend.
func (s *Story) Expand(reader ReaderID, receipt Receipt, marker MarkerID, budget Budget) (Answer, error) {
	return s.ask(func(h *C.handle, out *C.comment_tree_AnswerOrProblem) status {
		return C.comment_tree_try_Story_expand(
			&h.heap, &h.story, C.int64_t(reader), C.int64_t(receipt), C.int64_t(marker), budget.toC(), out)
	})
}

// Reveal adds the target to the reader's view, with the ancestors that they lack, or as many of those
// as fit. It takes a receipt and lists removals as Expand does. If the view already has the target,
// there are no rows. After ErrNoView, OpenAt gives the reader a view.
func (s *Story) Reveal(reader ReaderID, receipt Receipt, target CommentID, budget Budget) (Answer, error) {
	return s.ask(func(h *C.handle, out *C.comment_tree_AnswerOrProblem) status {
		return C.comment_tree_try_Story_reveal(
			&h.heap, &h.story, C.int64_t(reader), C.int64_t(receipt), C.int64_t(target), budget.toC(), out)
	})
}

// Resend returns the answer of the reader's latest Open, OpenAt, Expand or Reveal that succeeded.
// Unless that started the view, the receipt has to be the one that was passed to its call. After
// ErrOutOfStep or ErrNoView, Open gives the reader a view that works.
//
// The page isn't chosen again, and its markers keep their ids. But they're counted anew, a comment
// that's been removed since is a placeholder, and a row that no longer stands for anything readable
// is left out. Removed also gains the comments of earlier pages that have been removed since.
func (s *Story) Resend(reader ReaderID, receipt Receipt) (Answer, error) {
	held := C.comment_tree_IntOrNone{is_some: receipt != NoReceipt, value: C.int64_t(receipt)}
	return s.ask(func(h *C.handle, out *C.comment_tree_AnswerOrProblem) status {
		return C.comment_tree_try_Story_resend(&h.heap, &h.story, C.int64_t(reader), held, out)
	})
}

// Forget drops a reader's view, if they have one. Its markers become stale.
func (s *Story) Forget(reader ReaderID) error {
	return s.call(func(h *C.handle) status {
		return C.comment_tree_try_Story_forget(&h.heap, &h.story, C.int64_t(reader))
	})
}

// TrimViews drops all but the keep views that were most recently used, and gives their memory back.
// Call it now and then, since a view is otherwise kept for as long as the story is.
func (s *Story) TrimViews(keep int) error {
	freed := 0
	err := s.change(func(h *C.handle, out *C.comment_tree_NothingOrProblem) status {
		before := int(h.heap.size)
		ended := C.comment_tree_try_Story_trim_views(&h.heap, &h.story, C.int64_t(keep), out)
		freed = before - int(h.heap.size)
		return ended
	})
	releaseMemory(freed) // The story's other calls needn't wait for this.
	return err
}

// ViewCount returns how many readers have a view.
func (s *Story) ViewCount() (int, error) {
	var count C.int64_t
	err := s.call(func(h *C.handle) status {
		return C.comment_tree_try_Story_view_count(&h.heap, &h.story, &count)
	})
	return int(count), err
}

// ask makes a call that returns an answer, unless it's refused.
func (s *Story) ask(f func(*C.handle, *C.comment_tree_AnswerOrProblem) status) (Answer, error) {
	var out C.comment_tree_AnswerOrProblem
	var answer Answer
	err := s.call(func(h *C.handle) status {
		ended := f(h, &out)
		if ended != C.comment_tree_RETURNED || out.kind != C.comment_tree_AnswerOrProblem_ok {
			return ended
		}
		returned := (*C.comment_tree_Answer)(unsafe.Pointer(&out.anon0))
		answer = copyAnswer(returned)
		return C.comment_tree_try_drop_Answer(&h.heap, returned)
	})
	if err != nil {
		return Answer{}, err
	}
	if out.kind != C.comment_tree_AnswerOrProblem_ok {
		return Answer{}, refusal(unsafe.Pointer(&out.anon0))
	}
	return answer, nil
}

// change makes a call that returns nothing, but may be refused.
func (s *Story) change(f func(*C.handle, *C.comment_tree_NothingOrProblem) status) error {
	var out C.comment_tree_NothingOrProblem
	if err := s.call(func(h *C.handle) status { return f(h, &out) }); err != nil {
		return err
	}
	if out.kind != C.comment_tree_NothingOrProblem_ok {
		return refusal(unsafe.Pointer(&out.anon0))
	}
	return nil
}

func refusal(problem unsafe.Pointer) error {
	err, found := problems[*(*C.comment_tree_Problem)(problem)]
	if !found {
		panic("commenttree: unknown problem")
	}
	return err
}

// call runs f with the story to itself. A list that the library returns is in the story's heap, so
// f has to copy and free it before another call can have that.
func (s *Story) call(f func(*C.handle) status) error {
	s.mutex.Lock()
	defer s.mutex.Unlock()
	if s.handle == nil {
		return ErrClosed
	}
	if s.lost != nil {
		return s.lost
	}

	// Why a call stopped belongs to the thread, so stay on one.
	runtime.LockOSThread()
	defer runtime.UnlockOSThread()
	if f(s.handle) != C.comment_tree_RETURNED {
		s.lost = fmt.Errorf("%w: %s", ErrLost, C.GoString(C.comment_tree_stopped()))
	}
	return s.lost
}
