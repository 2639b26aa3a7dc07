# Notes

## Open questions
- Should every start that adds an admin log the moderators' names? Only one that demotes an admin
  does. So a thief who appoints someone and then removes the admin's account leaves a moderator whom
  no log or route shows.

## Rules that must always hold
1. Going back past only my own changes never counts as conflict. Nor does withdrawing or remaking my
   change, if since the page last had the text that I leave, I've changed only my own part of it and
   nobody else has changed that part.
2. Cleaning up after someone who doesn't undo me back never puts me in a dispute with them.
   Cleaning up after someone who never goes back past a change of mine never puts me in a dispute
   with them. Nor am I in one with another cleaner, if we only go back to texts that the page builds
   on.
3. An edit of mine is counted as undone at most once, and only if a later revision went back past it.
4. Editors who repeatedly undo each other are found, and a page that's only busy never outranks theirs.
5. Revisions that arrive late or twice give the same results as revisions that arrive once, in order.
6. Only moderators see who is on each side, and only the feed can add revisions. No reply to another
   member or to a stranger depends on what the editors are called.
7. A revision that was acknowledged is never lost or rewritten.
8. An editor who only makes, withdraws and remakes their own separate changes, which nobody else
   touches, is never in a dispute, whatever others do in between.
9. Separate pairs who each add and remove their own change to one version get the same disputes and
   rounds, however their rounds are interleaved.
10. A page's score and counts are always those of its whole stored history, and agree with the
    evidence that moderators see.
11. A page is in the queue exactly when it has open rounds, and its count agrees with its disputes.
    So a settled fight that both sides resume always comes back.
12. The same revisions and the same accepted rulings, in the same order of rulings, give the same
    queue, however late or often the revisions arrive.
13. An acknowledged ruling is never lost or rewritten, and changes no score, no evidence and no reply
    to anyone but moderators.
14. An editor's list has just the pages where they're a side in a dispute, each once, whatever has
    been ruled, and however late or often the revisions arrive.
15. Without `editor`, the rankings' order and `next` depend on nothing stored but the pages' titles,
    scores and counts.
16. Once an admin has been replaced, their password and sessions give no more than any member's,
    unless the new admin appoints them.
17. A list never gets 200 by ignoring a query field or a `from` that it was given.
18. Every name that joining accepts can be appointed and dismissed.

## Other rules
- A withdrawal may count if its editor has also just undone someone, or been undone, since a real
  revert can have the same fingerprints. So two fights that are on the page together can pair the
  wrong editors, whom a moderator can rule `ignored`.
- Finishing someone's partial cleanup undoes it, if theirs left a new text. A moderator can ignore
  that dispute too.
- Rule 8 includes changes that are on the page together, and a real revert with the same fingerprints
  isn't counted. Rules 2 and 4 go by the reverts that are counted.
- An old fight's score never fades. A ruling only takes it out of the queue.
- A vandal is in a dispute if they twice put back exactly the text that the same editor keeps removing.
- A side is one editor, and never a team.
- Nothing waits for a gap in the sequence numbers. Results are corrected if it's filled.
- If two different revisions are posted under one number, the first to arrive is kept. That, a full
  page and whether a ruling is accepted are the only cases in which the order of arrival matters.
- Titles, aliases and fingerprints are compared byte for byte, so the feed has to spell each one way.
- A sequence number is a whole number from 0 up, and belongs to its page.
- A revert of several people's edits counts once against each of them, apart from its own editor.
- Every page that has a revision is ranked, even with a score of 0. Ties go by title.
- A page whose score changes while someone is paging through the rankings may be shown twice, or missed.
  The same goes for an editor's list, and for its open rounds and the queue.
- Each editor's list is a list of its own, so it refuses another editor's `next`.
- An empty `from` gets 400 from `/revisions` and `/rulings`, where it's a number.
- An empty or overlong `editor` gets 400 from any member, even one who'd otherwise get 403. With a
  well-formed one, their 403 comes before the 400 for an unknown field or a bad `from`.
- If stored scores, open rounds or sides need correcting and that can't be saved, the server doesn't start.
- Anyone may sign up. A feed's token can't read anything, and no member can post a revision.
- An admin is also a moderator, and can't be dismissed. Only a start replaces them, and if that can't
  be saved, the server doesn't start.
- `ADMIN_NAME` is matched as at login, so its case doesn't matter.
- A replaced admin whose name is an email address can be appointed by it, since the owner chose it.
- The only admin may remove their account.
- A feed can confirm a guessed alias, since a repeat gets 200 and a contradiction 409. Give a token
  only to a feed that may know the aliases.
- A ruling is a repeat only if its note is the same too, and it's from the same account. Someone who
  takes the name of a moderator who has left is another moderator.
- In a ruling, a null field counts as omitted. An empty note is kept as one, and isn't null.
