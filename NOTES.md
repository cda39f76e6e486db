# Notes
These are the rules that must always hold, and the others that neither SPEC.md nor README.md gives. README.md explains their terms.

## Rules that must always hold
1. However answers are lost or delayed, and however many tabs share my id, I never see a reply without the comments that it answers.
2. No answer that I apply repeats a comment that my view already has, however I mix my calls and however the votes have moved.
3. A removed comment is never sent to me as a row, except as a placeholder that has something readable under it. Once I've applied an answer, no comment that was removed before it is still in full on my screen.
4. I'm told of a removal only once in a view, and only for a comment that I was sent in full and that really was removed.
5. A marker tells me exactly how many readable comments were behind it when I got it.
6. If I keep expanding, I reach every comment that was there when I opened the story, unless it's removed first. I reach a later comment too if it lands behind a marker that I haven't expanded yet: that of the nearest ancestor that I have, or the top-level one if I have none. Any other waits until I open the story again, or a reveal puts rows there. No reveal or resend takes a readable comment out of my reach.
7. A page never has more rows than its budget, and no branch has more than its limit. The one exception is the branch of a trail, which on that page may also have the rows that the trail alone takes there, with its markers.
8. A comment is left out only if it doesn't fit beside the better ones, and never to make room for worse ones. When I'm going to a comment, its trail counts as best, and then what's under it. A trail that's cut short has its page to itself.
9. Going to a readable comment puts it on my screen under all its ancestors, at once if its trail fits the page. Otherwise every call brings me at least one comment closer, however the votes move.
10. If just my last answer was lost, I can go on from its latest resend without reloading. What it repeats doesn't count as sent or told twice.
11. Neither another reader's resend nor giving memory back changes a view that's kept.

## Other rules
### Pages
- A branch is a top-level comment with everything under it, or on a page that goes under a comment, a direct reply with everything under it. Its limit holds even if the page has rows to spare, and even for an editors' pick. So a pick that's too deep stays behind a marker, and does nothing to move its branch up.
- Siblings are listed by the best comment that the page shows in each one's subtree, after any that's on the page's trail.
- If so many placeholders lie above every hidden comment that none fits, the page has the placeholders that lead toward the best one, and a marker to go on from.
- An expansion uses the scores, removals and replies as they are now, so it can hold more or fewer comments than its marker said, or none.

### Removals
- A removal is final, and leaves the comment's replies readable. Removing it again, or scoring, picking or replying to it, is accepted, since those reports can cross with the removal.
- A removed comment is refused as a target, even if it has readable replies or the view has it.
- The list of removals uses none of the budget, and is never cut short. Each reader is told separately.

### Views and refusals
- A new view may repeat the old one's comments, and has no removals to tell.
- A view has a comment once it's sent, and a marker is used up once it's expanded, even if that response was lost.
- Every opening, expansion, reveal or resend that succeeds counts as using the view, even one with no rows.
- A call with several faults is refused for the first of these: too small a budget, an unknown comment, a removed comment, a stale marker or no view, and being out of step. So a repeated expansion is refused as stale.

### Resending
- The last answer can be resent any number of times, even if it had no rows. A resend is refused as out of step unless that answer started the view, or the receipt is the one that was passed to its call.
- The page never gains a row, and its markers keep their ids. Votes and picks change nothing.
- A comment of the page that's been removed since comes as a placeholder, and isn't listed. If it was the target, it isn't reached.
- A placeholder with nothing readable under it is left out, and so is a marker with nothing behind it. The view is then as if that row had never been sent, though its memory needn't shrink.
- A placeholder that's kept may be over just a new reply that's behind no marker. So a resend can leave a reader with nothing there to read or expand.
- Each opening, expansion and reveal gives a receipt that the story has never given before. A resend keeps its answer's if nothing but markers' counts has changed. Otherwise it gets a new one, which later resends keep in the same way.
