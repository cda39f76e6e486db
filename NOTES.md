# Notes

## Open questions about the spec
There are none.

## Rules that must always hold
1. I never see a reply without the comments that it answers.
2. A removed comment is never sent to me as a row, except as a placeholder that has something readable under it.
3. Expanding and revealing never give me a comment that my view already has, however I mix them and however the votes have moved.
4. A marker tells me exactly how many readable comments were behind it when I got it.
5. If I keep expanding, I reach every comment that was there when I opened the story, unless it's removed first. I reach a later comment too if it lands behind a marker that I haven't expanded yet: that of the nearest ancestor that I have, or the top-level one if I have none. Any other later comment is out of reach until I open the story again, or a reveal puts rows there. A reveal takes nothing out of my reach.
6. A page never has more rows than its budget, and no branch has more than its limit. The one exception is the branch of a *trail*, which is the comment that I'm going to and the ancestors of it that I lack. On that page, it may also have the rows that the trail alone takes there, with its markers.
7. A comment is left out only if it doesn't fit beside the better ones. When I'm going to a comment, its trail counts as best, and then what's under it. A trail that's cut short has its page to itself.
8. Once I've applied the list of removals from an expansion or a reveal, no comment that had been removed by then is still in full on my screen.
9. I'm told of a removal only once in a view, and only for a comment that I was sent in full and that really was removed.
10. Going to a readable comment puts it on my screen under all its ancestors, at once if its trail fits the page. Otherwise every call brings me at least one comment closer, however the votes move.
11. If just my last answer was lost, I can go on from its latest resend without reloading. What it repeats doesn't count as sent or told twice.
12. A resend takes nothing readable out of my reach, and changes no other reader's view.
13. However answers are lost or delayed, and however many tabs share my id, no answer that I apply gives me a reply without its parent, repeats a comment, or leaves one in full that was removed before it.
14. Giving memory back changes no view that's kept.

## Other rules
- "Already shown" is per view. Opening the story again, or opening it at a comment, starts a new one, which may repeat comments and has no removals to tell, and the old view's markers are refused.
- Markers and placeholders use the budget.
- A single argument is a *branch*: a top-level comment with everything under it, or on a page that goes under a comment, a direct reply with everything under it. Its limit holds even if the page has rows to spare, and even for an editors' pick, so a pick that's too deep stays behind a marker, and does nothing to move its branch up.
- "Best" is by rank, and not by total score: a comment is never left out to make room for worse ones.
- Siblings are listed by the best comment that the page shows in each one's subtree, but a comment of the page's trail comes first. A marker comes after the replies that are shown.
- A removal is final, and leaves the comment's replies readable. Removing it again, or scoring, picking or replying to it, is accepted, since those reports can cross with the removal.
- An expansion uses the scores, removals and replies as they are now, so it can hold more or fewer comments than its marker said, or none.
- With its rows, an expansion or a reveal lists each comment anywhere in the view that was sent in full, has since been removed, and hasn't been listed yet. They're in the order in which the comments were first reported. Each becomes a placeholder where it stands, even if nothing readable is under it.
- That list uses none of the budget, is never cut short, and comes even if there are no rows. Each reader is told separately.
- A removal doesn't get slower because many readers have the comment, and nor does finding a view's removals because of those outside it.
- A new reply that lands behind no marker waits until the story is opened again, or a reveal puts rows under the nearest ancestor of it that the view has.
- A marker works once, even if its response was lost. A reveal uses up the one that stands where its rows go.
- A view has a comment once it's sent, even if that response was lost. Revealing it in step gives no rows, but still counts as using the view.
- A removed comment is refused as a target, even if it has readable replies or the view has it.
- If so many placeholders lie above every hidden comment that none fits, the page has the placeholders that lead toward the best one, and a marker to go on from.
- A call that's refused changes nothing. So a refused expansion or reveal lists no removals, and the next one that succeeds has them all.

### Receipts
- Every answer has a *receipt*. Each opening, expansion and reveal gives one that the story has never given before. A resend keeps that of the answer that it repeats, unless a row has changed by more than its count, a row is left out or the list has grown. Then it gets a new one, which later resends keep in the same way.
- An expansion, reveal or resend takes the receipt of the last answer that the screen applied. A blank screen's resend has none.
- An expansion or reveal is refused as *out of step* unless that's the reader's latest receipt, which one from before a restart never is.
- A resend is refused as out of step unless the last answer started the view, or the receipt is the one that was passed to that answer's call.
- This refusal comes after all the others. Like them, it doesn't count as using the view.

### Resending
- A reader's last answer is that of their latest opening, expansion or reveal that succeeded, even one with no rows. It can be resent any number of times, and each counts as using the view.
- The page isn't chosen again, and never gains a row. Only removals and new comments change it.
- A comment of the page that's been removed since comes as a placeholder, and isn't listed.
- A placeholder with nothing readable under it any more is left out, and so is a marker with nothing behind it. From then on, the view is as if that row had never been sent.
- The other markers keep their ids, and count what's behind them now.
- The list keeps all that it had, and gains the comments of earlier pages that have been removed since.
- A target that's been removed since isn't reached.

### Memory
- Once a trim leaves few views or none, a story holds at most twice what its comments and those views need, plus 1 MB. That's so even if the trim had nothing to drop. The rest is free for other stories.
- Running out of memory loses only that story.
- A busy process stays within what README.md says to plan for, with no setting of the allocator's.
