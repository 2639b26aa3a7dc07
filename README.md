# Encyclopedia Revert Watch

An HTTP service that tells a busy article from a fight. A feed posts each revision's page, sequence
number, editor alias and content fingerprint. The service works out which edits were undone, finds
the editors who keep undoing each other, and ranks the pages by that. Moderators rule on those
disputes, and work from a queue of the pages that still have open rounds.

## How pages are scored
- A new text **builds on** the one that it replaced, and on all that that one builds on. A text is
  **taken off** the page by the next revision that doesn't build on it.
- A **revert** is a revision whose fingerprint the page has had before. It goes back to the latest
  such revision, and **undoes**:
  - the edit that took that revision's text off, if one did, unless the page already builds on it
    again
  - each edit that added a text, or put one back, which the revert takes off.
- So it doesn't undo an edit that changed nothing, or that only withdrew or cleaned up a different
  change. An edit that's already counted as undone isn't counted again.
- Two editors are in a **dispute** once each has undone the other in at least two reverts.
- A dispute's **rounds** are the smaller of their two counts of reverts, and a page's **score** is
  the sum of its disputes' rounds.

### Tangled histories
In `cy:a ann:b bo:c ann:d bo:a`, Bo may have wiped out Ann's two edits, or each may have made a
change and withdrawn it. Fingerprints can't tell, so only Bo's own edit is counted as undone. The
rule is that **a revert counts against other editors only if its own editor is seen to have crossed
someone's work since the version that it restores.**

To see that, join the edits from a restored version up to its revert into a circle. An editor has
crossed someone's work if, exactly once on the way round, they find a text other than the one that
they left. Others then made a change that only this editor could have reversed. That's so of every
ordinary revert, whose editor has made no other edit since the version that it restores. The
crossing may be in the revert's own circle, or in a smaller one inside it that its editor began or
ended.

The limits:
- A real revert in such a tangle isn't counted, so two editors who only ever fight that way are
  missed, and two who both keep switching between wordings lose some rounds.
- An editor who withdraws their own change may still be counted as undoing someone else, if they
  crossed anyone's work since the page last had the text that they leave. So two fights that are on
  the page together can show a dispute between editors of different pairs. Here Ann and Bo fight
  over x, and Di and Ed over y, but the one dispute is between Ann and Ed:

      cy:a ann:ax di:axy bo:ay ed:a ann:ax di:axy bo:ay ed:a ann:ax

- A new text is taken to build on the one before it, even if it really replaced that one's change.
- A revert undoes just one edit for the text that it puts back. If that text came off in several
  steps, the later steps aren't counted.
- A partial cleanup that leaves a new text looks like any other edit, so whoever finishes the job
  undoes it. Two cleaners who each finish the other's job twice are in a dispute.
- An edit that's partly withdrawn is already undone. So after `cy:a ann:b`, Bo undoes Ann just once,
  however often `ann:c ann:b bo:a` is repeated.
- A real war can score 0, and so never reach the queue. Each of these does, after `cy:a` and however
  many rounds:
  - Someone edits another section between the rounds, so each text that's added is new:
    `ann:b bo:a cy:a1 ann:b1 bo:a1 cy:a2`, and so on.
  - Each side takes two saves to put its version back: `ann:b ann:b2 bo:c bo:c2`.
  - Two fight two, and a side is only ever one editor: `ann:b bo:a di:b ed:a`.
  - In `ann:b bo:c ann:a`, Bo never undoes Ann, since her own next edit has already undone her revert.
- A bot that only signs one side's text can be named as a side. After `cy:a`, three rounds of
  `ann:b bot:bs bo:a ann:bs bo:a` put it in a dispute with Bo, which a moderator can rule `ignored`.

## Rulings and the queue
A moderator's verdict on a pair decides their dispute's **open rounds**:
- `settled`, `through` a sequence number: the smaller of the two sides' counts of reverts numbered
  after it. One each is enough, even if they undo earlier edits.
- `ignored`: none, whatever the pair does later on that page.
- `reopened`: all of its rounds, as with no ruling.

The latest ruling that applies to a pair is in force, even if late revisions dissolve their dispute
and it returns. `settled` with no `editors` settles the whole page. That applies to every pair,
including those whose dispute appears later, except pairs that are then ignored or settled at least
as far.

The queue has the pages with open rounds. A ruling changes no score and no evidence. A settled fight
on a full page can't return to the queue, since its new revisions are refused, and only the feed is
told.

## Running it
Build it with `stet build`, and start it:

    FEED_TOKENS=wiki:[REDACTED] ADMIN_NAME=boss ADMIN_PASSWORD='a long password' tmp/main

`FEED_TOKENS` is a comma-separated list of `name:token` pairs. `HOST`, `PORT` and `DATA` default to
127.0.0.1, 8080 and the folder data/.

Post a short edit war, and look at it:

    n=0
    for edit in cy:a ann:b bo:a ann:b bo:a ann:b; do
      n=$((n + 1))
      curl 127.0.0.1:8080/revisions -H 'Authorization: Bearer [REDACTED]' --json \
        "{\"page\":\"Tea\",\"sequence\":$n,\"editor\":\"${edit%:*}\",\"fingerprint\":\"${edit#*:}\"}"
    done

    token=$(curl -s 127.0.0.1:8080/login --json '{"name":"boss","password":"a long password"}' |
      sed 's/.*"token":"\([^"]*\)".*/\1/')
    curl 127.0.0.1:8080/rankings -H "Authorization: Bearer $token"
    curl '127.0.0.1:8080/disputes?page=Tea' -H "Authorization: Bearer $token"

The last two answer, apart from the spacing:

    {"pages":[{"page":"Tea","score":2,"disputes":1,"revisions":6}],"next":null}

    {"page":"Tea","disputes":[{"rounds":2,"open":2,"ruling":null,"sides":[
      {"editor":"ann","reverts":[{"sequence":4,"restored":2,"undid":[3]},{"sequence":6,"restored":4,"undid":[5]}]},
      {"editor":"bo","reverts":[{"sequence":3,"restored":1,"undid":[2]},{"sequence":5,"restored":3,"undid":[4]}]}]}]}

Settle it, and it leaves the queue:

    curl 127.0.0.1:8080/rulings -H "Authorization: Bearer $token" --json \
      '{"page":"Tea","editors":["ann","bo"],"verdict":"settled","through":6}'
    curl 127.0.0.1:8080/queue -H "Authorization: Bearer $token"

### Replacing the admin
A start adds an admin if `ADMIN_NAME` is new. If it then names an admin, any other becomes an
ordinary member before the server serves, even in the sessions that they have. Their rulings stay,
and so do the moderators. If `ADMIN_NAME` is unset or names no admin, no role changes.

Unlike a name for joining, `ADMIN_NAME` may be an email address.

If the admin's password has leaked or is lost, or they've removed their account:
1. Restart with a new `ADMIN_PASSWORD`, and an `ADMIN_NAME` that no member has and no admin has had.
   A new password alone changes nothing.
2. Log in under the new name, and check that the reply has `"role":2`. If it doesn't, the old admin
   still has all of their access. The log says why, so mend that and restart.
3. The start that demotes an admin logs each moderator's name. The old admin may have appointed
   anyone, so dismiss those whom you don't know, by `DELETE /moderators/:name`. No other start logs
   them, so if the old admin's account is gone, repeat steps 1 and 2 with yet another name. That
   demotes the admin whom you've just added, and logs the moderators.
4. Look for rulings that you don't trust, since each says who made it, and rule on those pairs again.

Don't appoint an account whose password has leaked, since no route changes a password.

## Routes
| Route | Who | What it does |
|-|-|-|
| `POST /revisions` | the feed | Adds `{page, sequence, editor, fingerprint}`. It answers `{added}`, with 201 if it's new and 200 for a repeat, or 409 `contradiction` if that number has a different revision |
| `POST /histories` | the feed | The same for `{page, revisions: [{sequence, editor, fingerprint}]}`, up to 5,000 at once. All are saved or none |
| `GET /rankings` | anyone signed in | Pages from the highest score down, with no aliases |
| `GET /rankings?editor=` | moderators | The same, for just the pages where that editor is a side in a dispute, whatever has been ruled. Each has its whole page's numbers. Other members get 403, since it shows who is on a side |
| `GET /disputes?page=` | moderators | Each dispute's two sides and their reverts, longest first, with its `open` rounds and the number of the `ruling` in force |
| `GET /revisions?page=` | moderators | The history, with what each revision `restored` and which it was `undone_by` |
| `POST /rulings` | moderators | Adds `{page, editors, verdict, through, note}`. It answers `{number}`, with 201 if it's new and 200 if the same moderator repeats the page's latest. Otherwise it refuses with the first of 400, 404, and 409 `no_dispute`, `unknown_revision` or `rulings_full` |
| `GET /rulings?page=` | moderators | The page's rulings, oldest first, with who made each (`by`) and when (`at`, in Unix seconds) |
| `GET /queue` | moderators | Pages that have `open` rounds, from the most down, with ties by title |
| `PUT`, `DELETE /moderators/:name` | the admin | Appoints or dismisses a moderator. Someone who joined an earlier release under an email address gets 404, since nobody has checked that it's theirs |
| `POST /join`, `POST /login` | anyone | Takes `{name, password}`, and answers with a bearer `token`. Joining gets 400 `bad_name` for a name with an `@` after its first character |
| `POST /logout`, `DELETE /me` | anyone signed in | Ends the session, or removes the account |
| `GET /healthz` | anyone | Says that the server is up |

`GET /rankings`, `/queue`, `/revisions` and `/rulings` take a `limit`, which is 50 by default and 200
at most. Pass a reply's `next` as `from` to get the rest, along with the same `editor` or `page`.
In the rankings, an editor's list and the queue, an empty `from` is the start, and anything else but
that list's own `next` gets 400. A `next` stays good after a restart, and after its page has moved or
left the list.

Those four routes and `GET /disputes` answer 400 `unknown_name`, with the `field`, to a query field
that they don't take. A caller who may not use the route gets 401 or 403 instead.

A title may have 512 bytes, an alias or a fingerprint 256, and the body of `POST /histories` 4 MiB.
A page holds 200,000 revisions, and after that a new one gets 409 `page_full`.

A note may have 1,000 bytes. A page holds 10,000 rulings, since each post to it goes through them all,
and after that a new one gets 409 `rulings_full`. A page that's full of revisions still takes rulings.

Revisions are kept in memory as well as on disk. Each post scores its page afresh, which takes about
25 ms for a full page, or 150 ms with the longest aliases and fingerprints, so load old revisions
through `/histories`. A full page that's tangled throughout takes about 150 ms, and has taken from
0.4 to 0.9 s with the longest fields. Paging through 200,000 revisions takes a minute or two in all.
A ruling scores its page too, and takes about as long. A read of the queue takes
under a millisecond with 100,000 pages, as one of the rankings does.

A read of an editor's list usually takes a millisecond or two with 100,000 pages. At worst it goes
through all of that editor's pages, which takes about 100 ms if they're a side on 50,000 or more.
Keeping the lists adds about 100 ms to a post or a ruling on a page with 80,000 sides, which is the
most. A post that makes 33,000 editors sides at once takes 0.6 to 1 s with the longest fields, and
the store stops a change at about 1 s.

A full page with the longest fields takes about 120 MB, or twice that with 80,000 sides, and scoring
or reading it takes at least 120 MB more. Past three quarters of the memory limit (`STET_MEMORY`, or the machine's), posts and
moderators' reads of long pages get 503 or 507, and the rankings still work.

Each start scores every page before it serves, and corrects any score that an earlier release saved
by other rules. It also saves any open rounds and sides that are missing, so the first start on an
earlier release's data needs room on the disk. Take a backup before it, since an earlier release
refuses this one's data.

## What's proved, and what's tested
Here "undone" means counted as undone by the rules above. Those see only fingerprints, so they can
miss a real fight or pair the wrong editors, as "Tangled histories" shows. No proof rules that out.

Proved, for any history of a page:
- The edits found to be undone are exactly those that the rules above name. None is undone twice,
  or by a revision that doesn't go back past it, and one that changed nothing is never undone.
- Tangles apart, an edit with a new text is undone by the first revert that goes back past it. An
  ordinary revert is never taken for a tangle.
- Tangles apart, once a version is restored, the edit that came just after it is undone. The exception
  is when that edit took the version's text off, and the page already builds on that text again.
- Two editors who add nothing to a page, and only go back to texts that it builds on, are never
  counted as undoing each other.
- A revert is never counted against anyone else if, since the version that it restores, its editor
  has changed only their own part of the page, and nobody else has changed that part. So an editor
  who always keeps to such a part is in no dispute, whatever others do to the rest of the page.
- Separate pairs may take their rounds in any order without changing who undid whom. That's proved
  only for a page whose whole history is rounds of two edits: one editor changes its first text, and
  another puts that text straight back.
- The disputes found are exactly the pairs who have each undone the other twice or more. Each pair
  is listed once, and each side has all of its reverts of the other and no others.
- Two editors are in a dispute only if each has brought back a text that was last on the page before
  a change by the other. So an editor who only goes back past their own changes is in none. Nor is
  one who never goes back to an earlier text, however often others clean up after them.
- An editor whom the rules above count as undoing only their own edits is in no dispute. Nor is a
  cleaner in one with someone who's never counted as undoing them back.
- The score is the sum of the rounds, and is above 0 just when the page has a dispute. The counts of
  disputes and revisions are exact.
- Moderators get each dispute once, longest first. Each side has its reverts in order, with the
  revision that each restored and just the opponent's edits that it undid. The rounds add up to the
  score.
- Moderators get the revisions from `from` on, up to `limit`, each with what it restored and what
  undid it. `next` is the first that didn't fit.

Proved, for any rulings on a page:
- Each dispute that moderators get has the ruling in force and the open rounds that the rules above
  give it. Those are never below 0 or more than its rounds, and with no rulings they're all of them.
- A dispute has an open round if its pair were never ignored, and each side has a revert that's
  numbered after every settlement of that pair or of the page.
- A ruling on one pair changes no other pair's open rounds, and settling a whole page opens none.

Proved of the stored data:
- No route changes or removes a revision or a ruling, and a page's rulings are numbered in the order
  that they're added. That's also checked at each change.
- The history that's scored, and that moderators read, is all of the page's stored revisions, in
  sequence, and no other page's.
- Recording a post is refused just if it contradicts the page or itself, or would take the page over
  200,000 revisions. Otherwise all of its revisions are stored, no others are, and `added` counts
  the new ones.
- A well-formed ruling is a repeat just if the page's latest has the same editors, verdict, `through`,
  note and account. Otherwise it's stored under the next number, or refused for the first 404 or 409
  under "Routes" that applies. A repeat or a refusal changes nothing.
- After any change to a page, by a route or at startup, its stored score, counts and open rounds are
  those that its whole history and its rulings give. Its stored sides are just the editors who are in
  a dispute there. So if this release began the data, all of those are right for every page, and a
  page has a stored score just when it has a revision.
- A ruling changes no revision. On a page whose score is right, it changes no score, and no count of
  disputes or revisions.
- The same revisions give the same scores, sides and histories, in any order or batches and with any
  repeats, as long as no post is refused. With the same rulings in the same order, they give the same
  open rounds too, whenever those rulings came.
- A start finds just the pages whose stored score, counts, sides or open rounds are wrong, and each
  page that it corrects is then right. It trusts that earlier releases stored a score for every page.
- Each page in the rankings, the queue or an editor's list is shown with its own stored numbers. Which
  pages the rankings and the queue list, and the order of all three, are only tested.
- An editor's list has only pages where they're stored as a side. If the whole list comes in one reply,
  it misses none. That a longer one misses none is only tested.

Proved about paging through the rankings, an editor's list or the queue:
- An empty `from` is read as the start of the list, and no other is. Any other has to be written just
  as that list's `next` would be, which is checked on every call.

Proved about aliases:
- Without `editor`, the reply to `GET /rankings`, with its order and its `next`, depends on nothing
  stored but the pages' titles, scores and counts. Those stay the same if the editors are renamed, as
  long as no two get the same alias.

The proofs take the store's own code on trust. They cover the calls that return, so they don't rule
out a panic, or running out of time or memory. They start once a request has been read, and stop
before its reply is turned into JSON.

Only tested:
- That each handler passes its request to the proved code, and sends its answer with the right status.
  The replies are compared with a plain model, after late, repeated and refused posts.
- That simultaneous posts give the same results, that simultaneous rulings are each numbered once, and
  that malformed ones are refused.
- That pairs who take turns get the rounds that they fought, even if a change takes several saves. Each
  change has to be off the page before the next is made.
- That a start corrects and saves every wrong page before it serves, or else exits.
- That an acknowledged revision or ruling survives crashes and disk faults, and a post is saved whole
  or not at all.
- The order of the rankings, and that paging through them reaches every page.
- That an editor's list is in that order, has each page once, and loses none to paging, including
  pages that an earlier release stored.
- That the queue lists just the pages with open rounds, in order, including those that an earlier
  release stored.
- The list of a page's rulings, its paging, and that a ruling keeps its moderator's name.
- That no reply to a stranger, a reader or a feed depends on a ruling.
- That every name that joining accepts can be appointed and dismissed.
- That a list refuses a query field that it doesn't take.
- That a list accepts its own `next` and goes on from there, and that a checksum tells it from a
  damaged one or another list's.
- Who may use each route, and that only moderators may pass `editor`.
- That a replaced admin has only a member's access, even if the start is cut short, and that the
  moderators' names are logged.
- That no other reply to a stranger, a reader or a feed depends on an alias. The exception is that a
  feed which guesses a whole revision is told that it's a repeat. Nothing checks how long a reply takes.
- That a full page can be posted, ruled on and read within the server's limits, with one dispute or
  about 40,000, when there's plenty of memory. With little, a read of it gets only 200, 503 or 507.
- That a page with 200,000 revisions and 10,000 rulings can be read, and that a queue and an editor's
  list of 100,000 pages are listed in order. That takes over a minute, so `stet test` leaves it out.
  After `stet build`, run:

      PROGRAM=$PWD/tmp/main DATA=$(mktemp -d) PORT=8081 URL=http://127.0.0.1:8081 \
        stet run slow/limits.stet
