package commenttree_test

import (
	"errors"
	"fmt"
	"log"

	"commenttree"
)

// A trail that doesn't fit the first page is finished by a reveal.
func ExampleStory_Reveal() {
	story, err := commenttree.New()
	if err != nil {
		log.Fatal(err)
	}
	defer story.Close()
	if err := errors.Join(story.Post(1), story.Post(2), story.Reply(3, 2), story.Reply(4, 3)); err != nil {
		log.Fatal(err)
	}

	const reader = 7
	budget := commenttree.Budget{Rows: 3, BranchRows: 2}
	first, err := story.OpenAt(reader, 4, budget) // 2, its marker, and the top-level marker
	if err != nil {
		log.Fatal(err)
	}
	fmt.Println(first.Rows[0].ID, first.Reached)

	more, err := story.Reveal(reader, first.Receipt, 4, budget) // 3 and 4, in place of the marker under 2
	if err != nil {
		log.Fatal(err)
	}
	fmt.Println(more.Parent, more.Marker == first.Rows[1].Marker, more.Reached)
	// Output:
	// 2 false
	// 2 true true
}
