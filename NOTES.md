# Notes

## Open questions
SPEC.md is a brief, so each of these was decided here. The owner may want another answer.

- **May a withdrawal count if its editor has also just undone someone, or been undone?** Today it
  may, though SPEC.md says "never", since a real revert can have the same fingerprints. Going by
  each revert's own circle alone would make that rarer, but would drop most rounds of an editor who
  switches between wordings. It matters most where two fights are on the page together. README.md
  has an example, under "Tangled histories".
- **Does finishing someone's partial cleanup undo it?** Yes, if theirs left a new text, so two
  cleaners can end up in a dispute. Fingerprints can't tell that from a revert of two people's edits.
  The alternative is to hold a revert only against the first edit that it wipes out.
- **May the only admin remove their account?** They may. Nobody can then appoint or dismiss a
  moderator until a start with a new `ADMIN_NAME`. The alternative is to refuse.
- **May a feed learn who made a revision?** Only by guessing it. A repeat gets 200 and a
  contradiction 409, so a feed that knows a revision's number and fingerprint can try aliases until
  one fits, even if another feed posted it. Give a token only to a feed that may know the aliases.
- **Do "their own separate changes" include changes that are on the page together?** Yes, so rule 8
  holds for those too. A real revert can have the same fingerprints, and then isn't counted against
  the other editor, even if it wipes out new edits or puts a text back. Rule 4 goes by the reverts
  that are counted. README.md has the rule and its limits, under "Tangled histories".
- **How often is "repeatedly"?** Two editors are in dispute on a page once each has undone the
  other in at least two separate reverts.
- **Should an old fight fade?** It doesn't. The feed sends no times, and going by when a revision
  arrived would let late delivery change the results.
- **Is a persistent vandal in a dispute?** Yes, if they twice put back exactly the text that the
  same editor keeps removing. Fingerprints can't tell that from a disagreement.
- **Is a side one editor or a team?** One editor. Four editors who take turns can be missed until
  two of them have each undone the other twice.
- **What does a gap in the sequence numbers mean?** Nothing waits for it, since a wiki may number
  its revisions across all pages. Results come from what has arrived, and are corrected if the gap
  is filled.

## Rules that must always hold
1. Going back past only my own changes never counts as conflict. Nor does withdrawing or remaking my
   change, if since the page last had the text that I leave, I've changed only my own part of it and
   nobody else has changed that part.
2. Cleaning up after someone who never goes back past a change of mine never puts me in a dispute
   with them. Nor am I in one with another cleaner, if we only go back to texts that the page builds
   on.
3. An edit of mine is counted as undone at most once, and only if a later revision went back past it.
4. Editors who repeatedly undo each other are found, and a page that's only busy never outranks theirs.
5. Revisions that arrive late or twice give the same results as revisions that arrive once, in order.
6. Only moderators see who is on each side, and only the feed can add revisions. No reply to another
   member or to a stranger depends on what the editors are called.
7. A revision that was acknowledged is never lost or rewritten.
8. An editor who only makes, withdraws and remakes their own separate changes, which nobody else
   touches, is never in a dispute, whatever others do in between.
9. Separate pairs who each add and remove their own change to one version get the same disputes and
   rounds, however their rounds are interleaved.
10. A page's score and counts are always those of its whole stored history, and agree with the
    evidence that moderators see.

## Other rules
- If two different revisions are posted under one number, the first to arrive is kept. That and a
  full page are the only cases in which the order of arrival matters.
- Titles, aliases and fingerprints are compared byte for byte, so the feed has to spell each one way.
- A sequence number is a whole number from 0 up, and belongs to its page.
- A revert of several people's edits counts once against each of them, apart from its own editor.
- Every page that has a revision is ranked, even with a score of 0. Ties go by title.
- A page whose score changes while someone is paging through the rankings may be shown twice, or missed.
- If stored scores need correcting and that can't be saved, the server doesn't start.
- Anyone may sign up. A feed's token can't read anything, and no member can post a revision.
- An admin is also a moderator, and can't be dismissed.
