package main

import "os"

func Example() {
	run(os.Stdout)
	// Output:
	// The first page, with an editors' pick and one long argument:
	//   [removed]
	//     Di: I inspected it. Here is what the load tests mean.
	//       Ed: Thank you, that's clearer than the article.
	//   Ann: The new bridge is ten years overdue.
	//     Bo: And twice its budget.
	//       Ann: Because people like you kept suing.
	//         [3 more]
	//   Flo: Will the number 12 bus use it?
	//     Gus: From March.
	//   [4 more]
	//
	// Jo is voted up, Ann down and spam removed. The reader expands the last marker:
	//   [removed]
	//     Di: I inspected it. Here is what the load tests mean.
	//       Ed: Thank you, that's clearer than the article.
	//   Ann: The new bridge is ten years overdue.
	//     Bo: And twice its budget.
	//       Ann: Because people like you kept suing.
	//         [3 more]
	//   Flo: Will the number 12 bus use it?
	//     Gus: From March.
	//   Jo: It has no cycle lane.
	//   Hal: I'll miss the ferry.
	//   Kit: Lovely photograph.
	//
	// Two comments that the reader has are removed. They expand the argument:
	//   [removed]
	//     Di: I inspected it. Here is what the load tests mean.
	//       Ed: Thank you, that's clearer than the article.
	//   Ann: The new bridge is ten years overdue.
	//     Bo: And twice its budget.
	//       [removed]
	//         Bo: Somebody had to.
	//           Ann: Nobody had to.
	//             Bo: Did too.
	//   Flo: Will the number 12 bus use it?
	//     Gus: From March.
	//   Jo: It has no cycle lane.
	//   Hal: I'll miss the ferry.
	//   [removed]
	//
	// Lee answers Flo, behind no marker. The reader follows a notice, which reveals it:
	//   [removed]
	//     Di: I inspected it. Here is what the load tests mean.
	//       Ed: Thank you, that's clearer than the article.
	//   Ann: The new bridge is ten years overdue.
	//     Bo: And twice its budget.
	//       [removed]
	//         Bo: Somebody had to.
	//           Ann: Nobody had to.
	//             Bo: Did too.
	//   Flo: Will the number 12 bus use it?
	//     Gus: From March.
	//     Lee: And the night bus from June.
	//   Jo: It has no cycle lane.
	//   Hal: I'll miss the ferry.
	//   [removed]
	//
	// A friend opens the story at Ann's last reply (reached: true):
	//   Ann: The new bridge is ten years overdue.
	//     Bo: And twice its budget.
	//       [removed]
	//         Bo: Somebody had to.
	//           Ann: Nobody had to.
	//             Bo: Did too.
	//   [removed]
	//     Di: I inspected it. Here is what the load tests mean.
	//       Ed: Thank you, that's clearer than the article.
	//   [5 more]
	//
	// The friend's expansion is lost. Hal is voted up and Flo removed before it's resent:
	//   Ann: The new bridge is ten years overdue.
	//     Bo: And twice its budget.
	//       [removed]
	//         Bo: Somebody had to.
	//           Ann: Nobody had to.
	//             Bo: Did too.
	//   [removed]
	//     Di: I inspected it. Here is what the load tests mean.
	//       Ed: Thank you, that's clearer than the article.
	//   Jo: It has no cycle lane.
	//   [removed]
	//     Gus: From March.
	//     Lee: And the night bus from June.
	//   Hal: I'll miss the ferry.
	//
	// The friend reads on in a second tab. The first is out of step, and starts afresh:
	//   [removed]
	//     Di: I inspected it. Here is what the load tests mean.
	//       Ed: Thank you, that's clearer than the article.
	//   Hal: I'll miss the ferry.
	//   Jo: It has no cycle lane.
	//   Ann: The new bridge is ten years overdue.
	//     Bo: And twice its budget.
	//       [3 more]
	//   [2 more]
}
