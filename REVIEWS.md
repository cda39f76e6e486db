# Reviews

## 2027-01-08, at 2d18d93
**No bug was found.** Everything was tried through Go on a release build, from a separate module set up as README.md says.

### What was tried
- **The rules.** A new model of NOTES.md agreed with 2.3 million answers on 40,000 random stories, and each reader's whole screen was checked after every answer. Openings, expansions, reveals and repeated resends were mixed with reports, refusals and trims. The inputs had many ties, ids and scores at both ends of 64 bits, the smallest and largest budgets, and markers that were used up or another reader's.
- **Size.** Flat, star-shaped and random stories of 1,000,000 comments, and threads 10,000 deep, each with tied scores, rising scores and 98% removed. The slowest 100-row page took 18 ms. Ids that differ only in their high bits took about as long as others.
- **Memory and callers.** 20,000 stories at once, and 180,000 readers on 50 goroutines amid votes, removals and trims. Nothing leaked. Running out of memory lost just one story.

### Gaps for the owner to decide
Each follows from README.md or NOTES.md, and was seen. A budget of 3/2 is 3 rows, and 2 for a branch. Each `>` is a level of depth, `(1)` is a placeholder, and `[2]` is a marker for 2 comments.

1. **A removed comment can stay in full until the reader reloads,** unless the server and the screen follow README.md's advice on lost responses exactly. The library can't tell if they don't. Should it number its answers, and refuse a call that's out of step?
   - *Another call comes before the resend.* An expansion that lists 1 as removed is lost. The reader then reveals a comment of that lost page, which is "reached" with no rows. A resend now repeats that empty answer, so the lost rows and the removal never come.
   - *The screen applies the late answer, and not the resent one.* Comments 1 to 4 are top-level, and opening with 3/2 gives `1 2 [2]`. Remove 1, and a resend gives `2 [2]`. If the screen keeps the first, its marker still works, but 1 is never listed.
2. **A removal that overtakes its comment is forgotten.** `Remove(1)` gets `ErrUnknownComment`. After `Post(1)`, readers get 1 in full, unless the server reports the removal again.
3. **A resend can leave a reader with nothing to read or expand, though the story has comments.** Reloading mends it. Should a resend keep or add a marker in these cases? See also the first question in NOTES.md.
   - The only comment is 1, and opening gives `1`. Then 2 replies to 1, and 1 is removed. A resend gives just `(1)`. If 2 is top-level instead, it gives an empty screen.
   - Comments 1 to 4 are top-level, and opening with 3/2 gives `1 2 [2]`. Remove 3 and 4, and a resend gives `1 2`. A new comment 5 is then behind no marker. Had the first answer arrived, its marker would have given 5.
4. **An editors' pick that's too deep counts for nothing, even on a nearly empty page.** 1 and 4 are top-level, 2 replies to 1, and the pick 3 replies to 2. If 4 scores 1, opening with 100/2 gives `4 1 >[2]`, and nothing tells the editors.
5. **A resend can take longer than the lost call, which its ticket asks it not to.** In a view of 500,000 comments, a reveal with no rows took 2 ms. After all but one were removed, its resend took 62 ms. With nothing removed, it took 2 ms.
