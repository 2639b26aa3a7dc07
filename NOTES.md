# Notes

## Rules that must always hold
Here "undo" means counted as undoing, by the rules in README.md.

1. My own work never counts as conflict. That covers going back past only my own changes. It also
   covers withdrawing or remaking my change if, since the page last had the text that I leave, I've
   changed only my own part of it and nobody else has changed that part. So an editor who always keeps
   to such a part is never in a dispute, even while other people's changes are on the page too.
2. Cleaning up never puts me in a dispute with someone who doesn't undo me back, which they can't do
   without going back past a change of mine, or if we both only go back to texts that the page builds
   on.
3. An edit of mine is counted as undone at most once, and only if a later revision went back past it.
4. Editors who repeatedly undo each other are found, and a page that's only busy never outranks theirs.
5. Separate pairs who each add and remove their own change to one version get the same disputes and
   rounds, however their rounds are interleaved.
6. The same revisions, and the same accepted rulings in the same order, give the same results, however
   late or often the revisions arrive. That includes the queue and each editor's list.
7. A page's score and counts are always those of its whole stored history, and agree with the
   evidence that moderators see.
8. A page is in the queue exactly when it has open rounds, and its count agrees with its disputes.
   So a settled fight comes back whenever both sides' new reverts are stored.
9. An editor's list has just the pages where they're a side in a dispute, each once, whatever has
   been ruled.
10. Only the feed can add revisions, and a revision or a ruling that was acknowledged is never lost or
    rewritten.
11. A ruling changes no score, no evidence and no reply to anyone but moderators.
12. Only moderators see who is on each side. No reply to another member or to a stranger depends on
    what the editors are called, and without `editor`, the rankings' order and `next` depend on nothing
    stored but the pages' titles, scores and counts.
13. Once an admin has been replaced, their password and sessions give no more than any member's,
    unless the new admin appoints them.
14. Every name that joining accepts can be appointed and dismissed.
15. A list never gets 200 by ignoring a query field or a `from` that it was given.

## Other rules
- An old fight's score never fades.
- A vandal is in a dispute if they twice put back exactly the text that the same editor keeps removing.
- A revert of several people's edits counts once against each of them, apart from its own editor.
- A sequence number is a whole number from 0 up, and belongs to its page.
- Nothing waits for a gap in the sequence numbers. Results are corrected if it's filled.
- The order of arrival matters in only three cases: which of two different revisions under one number
  is kept, which revisions a full page has room for, and whether a ruling is accepted.
- Titles, aliases and fingerprints are compared byte for byte, so the feed has to spell each one way.
- Every page that has a revision is ranked, even with a score of 0. Ties go by title.
- A page whose score changes while someone is paging through the rankings may be shown twice, or missed.
  The same goes for an editor's list, and for its open rounds and the queue.
- Each editor's list is a list of its own, so it refuses another editor's `next`.
- An empty `from` gets 400 from `/revisions` and `/rulings`, where it's a number.
- `/rankings` gives the first of these that applies: 400 for a malformed `editor` or `limit`, 403 for a
  member who may not pass `editor`, 400 for an unknown field, and 400 for a bad `from`. The other lists
  name an unknown field before a malformed one.
- If stored scores, open rounds or sides need correcting, or an admin needs demoting, and that can't be
  saved, the server doesn't start.
- A feed's token can't read anything. But a feed can confirm a guessed alias, since a repeat gets 200
  and a contradiction 409, so give a token only to a feed that may know the aliases.
- An admin is also a moderator, and can't be dismissed.
- `ADMIN_NAME` is matched as at login, so its case doesn't matter.
- A replaced admin whose name is an email address can be appointed by it, since the owner chose it.
- Someone who takes the name of a moderator who has left is another moderator, so their ruling is never
  a repeat of that one's.
- In a ruling, a null field counts as omitted. An empty note is kept as one, and isn't null.
