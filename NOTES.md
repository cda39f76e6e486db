# Notes

## Open questions about the spec
None.

## Rules that must always hold
1. I never see a reply without the comments that it answers.
2. A removed comment is never sent to me as a row, except as a placeholder that has something readable under it.
3. Expanding never gives me a comment that my view already has, however the votes have moved.
4. A marker tells me exactly how many readable comments were behind it when I got it.
5. If I keep expanding, I reach every comment that was there when I opened the story, unless it's removed first. I reach a later comment too if it lands behind a marker that I haven't expanded yet: that of the nearest ancestor that I have, or the top-level one if I have none. Any other later comment is out of reach until I open the story again.
6. A page never has more rows than its budget, and no branch has more than its limit.
7. A comment is left out only if it doesn't fit beside the better ones.
8. Once I've applied an expansion's list of removals, no comment that had been removed by then is still in full on my screen.
9. I'm told of a removal only once in a view, and only for a comment that I was sent in full and that really was removed.

## Other rules
- "Already shown" is per view. Opening the story again starts a new one, which may repeat comments and has no removals to tell, and the old view's markers are refused.
- Markers and placeholders use the budget.
- A single argument is a *branch*: a top-level comment with everything under it, or in an expansion, a direct reply with everything under it. Its limit holds even if the page has rows to spare, and even for an editors' pick, so a pick that's too deep stays behind a marker, and does nothing to move its branch up.
- "Best" is by rank, and not by total score: a comment is never left out to make room for worse ones.
- Siblings are listed by the best comment that the page shows in each one's subtree. A marker comes after the replies that are shown.
- A removal is final, and leaves the comment's replies readable. Removing it again, or scoring, picking or replying to it, is accepted, since those reports can cross with the removal.
- An expansion uses the scores, removals and replies as they are now, so it can hold more or fewer comments than its marker said, or none.
- With its rows, an expansion lists each comment anywhere in the view that was sent in full, has since been removed, and hasn't been listed yet. They're in the order in which the comments were first reported. Each becomes a placeholder where it stands, even if nothing readable is under it.
- That list uses none of the budget, is never cut short, and comes even if there are no rows. Each reader is told separately.
- A removal doesn't get slower because many readers have the comment, and nor does an expansion because of removals outside its view.
- A new reply that lands behind no marker waits until the story is opened again.
- A marker works once, even if its response was lost.
- If so many placeholders lie above every hidden comment that none fits, the page has the placeholders that lead toward the best one, and a marker to go on from.
- A call that's refused changes nothing. So a refused expansion lists no removals, and the next one that succeeds has them all.
