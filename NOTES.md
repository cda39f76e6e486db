# Notes

## Open questions about the spec
- **Does "already shown to that reader" outlast a reload?** We say no. Opening the story again starts a new view, and the old view's markers are refused. Otherwise a comment that had slipped off the first page could never be read again.
- **Do markers and placeholders use up the budget?** We say yes, since they take room on the page.
- **What is "a single argument"?** We take it to be a *branch*: a top-level comment with everything under it, or in an expansion, a direct reply with everything under it. The server sets the most rows that one may take. The limit holds even if the page has rows to spare, and even for an editors' pick, so a pick that's too deep stays behind a marker, and does nothing to move its branch up. With a limit of 15 rows, seven ancestors can be too many. The alternative is to let a pick exceed the limit.
- **What is "the best portion"?** We take it to be the one that never leaves a comment out to make room for worse ones, and not the one with the highest total score.
- **Should a reader be told that a comment they already have was removed?** We say no. So if they expand its marker, the replies go under a comment that their screen still shows in full, and a server that redraws old rows has to check its own removals. The alternative is for an expansion to list the rows that have become placeholders.
- **Should a new reply reach a reader who has its parent, but no marker under it?** We say not until they open the story again. The alternative is a call that issues new markers for a view.
- **Should a marker work again if its response was lost?** We say no, since that would repeat comments, so the reader has to open the story again. The alternative is to keep each view's last page, and send it again.

## Rules that must always hold
1. I never see a reply without the comments that it answers.
2. A removed comment is never sent to me, except as a placeholder that has something readable under it.
3. Expanding never gives me a comment that my view already has, however the votes have moved.
4. A marker tells me exactly how many readable comments were behind it when I got it.
5. If I keep expanding, I reach every comment that was there when I opened the story, unless it's removed first. I reach a later comment too if it lands behind a marker that I haven't expanded yet: that of the nearest ancestor that I have, or the top-level one if I have none. Any other later comment is out of reach until I open the story again.
6. A page never has more rows than its budget, and no branch has more than its limit.
7. A comment is left out only if it doesn't fit beside the better ones.

## Other rules
- Siblings are listed by the best comment that the page shows in each one's subtree. A marker comes after the replies that are shown.
- A removal is final, and leaves the comment's replies readable. Removing it again, or scoring, picking or replying to it, is accepted, since those reports can cross with the removal.
- An expansion uses the scores, removals and replies as they are now, so it can hold more or fewer comments than its marker said, or none.
- Rows that a reader already has are never revised. A later removal of one, or a new reply to one that has no marker, shows when the story is opened again.
- If so many placeholders lie above every hidden comment that none fits, the page has the placeholders that lead toward the best one, and a marker to go on from.
- A call that's refused changes nothing.
