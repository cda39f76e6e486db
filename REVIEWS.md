# Reviews
The owner has since decided every gap below. The first review's gap 1 is mended, and so are the second's 1, 2, 3 and 6. The others need no change in behavior.

## 2027-01-08, at 2d18d93
**No bug was found.** Everything was tried through Go on a release build, from a separate module set up as README.md says.

### What was tried
- **The rules.** A new model of NOTES.md agreed with 2.3 million answers on 40,000 random stories, and each reader's whole screen was checked after every answer. Openings, expansions, reveals and repeated resends were mixed with reports, refusals and trims. The inputs had many ties, ids and scores at both ends of 64 bits, the smallest and largest budgets, and markers that were used up or another reader's.
- **Size.** Flat, star-shaped and random stories of 1,000,000 comments, and threads 10,000 deep, each with tied scores, rising scores and 98% removed. The slowest 100-row page took 18 ms. Ids that differ only in their high bits took about as long as others.
- **Memory and callers.** 20,000 stories at once, and 180,000 readers on 50 goroutines amid votes, removals and trims. Nothing leaked. Running out of memory lost just one story.

### Gaps for the owner to decide
Each follows from README.md or NOTES.md, and was seen. A budget of 3/2 is 3 rows, and 2 for a branch. Each `>` is a level of depth, `(1)` is a placeholder, and `[2]` is a marker for 2 comments.

1. **A removed comment can stay in full until the reader reloads,** unless the server and the screen follow README.md's advice on lost responses exactly. The library can't tell if they don't. Should it number its answers, and refuse a call that's out of step?
   - *Another call comes before the resend.* An expansion that lists 1 as removed is lost. The reader then reveals a comment of that lost page, which is "reached" with no rows. A resend now repeats that empty answer, so the lost rows and the removal never come.
   - *The screen applies the late answer, and not the resent one.* Comments 1 to 4 are top-level, and opening with 3/2 gives `1 2 [2]`. Remove 1, and a resend gives `2 [2]`. If the screen keeps the first, its marker still works, but 1 is never listed.
2. **A removal that overtakes its comment is forgotten.** `Remove(1)` gets `ErrUnknownComment`. After `Post(1)`, readers get 1 in full, unless the server reports the removal again.
3. **A resend can leave a reader with nothing to read or expand, though the story has comments.** Reloading mends it. Should a resend keep or add a marker in these cases? See also the first question in NOTES.md.
   - The only comment is 1, and opening gives `1`. Then 2 replies to 1, and 1 is removed. A resend gives just `(1)`. If 2 is top-level instead, it gives an empty screen.
   - Comments 1 to 4 are top-level, and opening with 3/2 gives `1 2 [2]`. Remove 3 and 4, and a resend gives `1 2`. A new comment 5 is then behind no marker. Had the first answer arrived, its marker would have given 5.
4. **An editors' pick that's too deep counts for nothing, even on a nearly empty page.** 1 and 4 are top-level, 2 replies to 1, and the pick 3 replies to 2. If 4 scores 1, opening with 100/2 gives `4 1 >[2]`, and nothing tells the editors.
5. **A resend can take longer than the lost call, which its ticket asks it not to.** In a view of 500,000 comments, a reveal with no rows took 2 ms. After all but one were removed, its resend took 62 ms. With nothing removed, it took 2 ms.

## 2027-01-08, at 20e7827
**No bug was found.** This review looked where the one above didn't, through Go on a release build. That one's five gaps are still open.

### What was tried
- **Large answers.** Another new model agreed row for row with 16,000 answers, on 428 changing stories of six shapes and up to 140,000 comments at the start. The largest page had 206,529 rows, and the longest list had 28,347 removals. Resends came after up to 70,000 reports.
- **Running out of memory,** at 124 limits in each of 12 steps of a story's life, from the first report to trimming. Each time, the calls either succeeded or gave `ErrLost` from then on, and closing the story was safe.
- **The join with Go.** 100,000 short-lived threads shared a story while the profiler ran, and half of them ran a story of their own out of memory. README.md's two examples print what they say, in static and position-independent builds, and with `-race`, `-asan` and Go's pointer checks.
- **A server that stays up.** 4 million openings amid votes and trims, and 40 stories one after another. Calls didn't slow down, but see gaps 1 and 2.
- **Budgets.** Openings and resends were timed at eight budgets, from the smallest to no limit, on six shapes of 300,000 comments. None took a second, and each resend was quicker than its opening.

### Gaps for the owner to decide
Each was seen. Pages and budgets are written as above.

1. **A story keeps some of its readers' memory until it's closed, even with no views left.** So a server that trims its old stories, but leaves them open, grows with each one. README.md's figures don't suggest that. Should trimming give it back, or should README.md say to close a story that's gone quiet?
   - A story of 1,000 top-level comments takes 0.2 MB. After 50,000 readers open it with 100/10, and `TrimViews(0)`, it holds 23 MB. Later readers of that story reuse it, but other stories can't.
   - A branching story of 100,000 comments takes 18 MB. After 100,000 readers, with `TrimViews(50_000)` after every 10,000, and then `TrimViews(0)`, it holds 214 MB. Ten of those left the process at 2.5 GB, with no views at all.
2. **A busy server can take two to four times the memory that README.md's figures add up to.** They give about 470 MB for 100,000 comments and 50,000 views of 100 rows. With a vote for each opening and a trim after every 10,000, the process leveled off at 1.1 GB with 50 callers. With one caller it was at 2.0 GB after 4 million openings, and still rising. Much of that is glibc's: `MALLOC_ARENA_MAX=1` cut a run with mixed budgets from 4.6 GB to 1.9 GB.
3. **Two tabs with one reader id can show a wrong screen, with no error.** README.md only suggests an id for each tab "if tabs should be independent". An expansion from the older tab is refused as stale, but a reveal has no such check. Comments 1 to 4 are top-level, 5 replies to 4, and every budget is 3/2. One tab opens and gets `1 2 [3]`, and another opens at 5. Then 6 replies to 5, and 1 is removed. The first tab reveals 6, and gets `>>6` under 5, which it lacks, and isn't told of 1. Should an id for each tab be required, or should a reveal name its view?
4. **One removal outside a view can slow its expansion a hundredfold,** though NOTES.md and README.md say that none does. It brings on a cost that the owner has accepted, of a search in which nearly nothing fits, so it isn't listed as a bug. There are 50,000 top-level comments with one reply each, and two with none, reported after the 201st and the 202nd. A reader opens with 100/10, which shows the first of the two. Expanding with 100/10 takes 41 µs, or 5.5 ms if the second was removed. With 500,000 in place of 50,000, it's 49 µs or 70 ms.
5. **With a branch limit of 2, a large page can have nothing to read.** Each of 50 top-level comments has two replies, and is removed. Opening with 100/2 gives just `(1) >[2] [98]`, and expanding the last marker gives the next placeholder alone. That follows from NOTES.md. Should such a page use its spare rows?
6. **A server that vendors its modules doesn't build.** After README.md's setup, `go mod vendor` copies only the archive from go/lib, and `go build` then can't find lib/comment_tree.h.
