# Encyclopedia Revert Watch

This is an HTTP service that helps an encyclopedia's volunteer moderators tell a busy article from a
fight, which counting edits can't do.

A feed, which is a program that watches the encyclopedia, posts each revision to it. A revision has a
page, a sequence number, an editor's alias and a fingerprint, which is any string that's equal for
identical texts. From those, the service works out which edits were undone, finds the editors who
keep undoing each other, and ranks the pages by that.

Anyone may join and see the rankings. Only moderators see who is on each side. They rule on each
dispute, and work from a queue of the pages that still need them.

## Try it
You need the Stet toolchain, and curl 7.82 or later. Build the server and start it, with a token for
the feed and an account for the admin, who is also the first moderator:

    stet build
    FEED_TOKENS=wiki:[REDACTED] ADMIN_NAME=boss ADMIN_PASSWORD='a long password' tmp/main

In another terminal, post a short edit war on the page Tea. Here and below, `ann:b` means that the
editor Ann saved a text whose fingerprint is b. So Cy writes the page, Ann changes it, and then she and
Bo keep putting their own versions back:

    n=0
    for edit in cy:a ann:b bo:a ann:b bo:a ann:b; do
      n=$((n + 1))
      curl 127.0.0.1:8080/revisions -H 'Authorization: Bearer [REDACTED]' --json \
        "{\"page\":\"Tea\",\"sequence\":$n,\"editor\":\"${edit%:*}\",\"fingerprint\":\"${edit#*:}\"}"
    done

Log in as the admin, and ask for the rankings:

    token=$(curl -s 127.0.0.1:8080/login --json '{"name":"boss","password":"a long password"}' |
      sed 's/.*"token":"\([^"]*\)".*/\1/')
    curl 127.0.0.1:8080/rankings -H "Authorization: Bearer $token"

Tea scores 2, since each side has undone the other twice:

    {"pages":[{"page":"Tea","score":2,"disputes":1,"revisions":6}],"next":null}

Ask who is fighting:

    curl '127.0.0.1:8080/disputes?page=Tea' -H "Authorization: Bearer $token"

The answer, with line breaks added, has both sides and the revisions in which they undid each other:

    {"page":"Tea","disputes":[{"rounds":2,"open":2,"ruling":null,"sides":[
      {"editor":"ann","reverts":[{"sequence":4,"restored":2,"undid":[3]},{"sequence":6,"restored":4,"undid":[5]}]},
      {"editor":"bo","reverts":[{"sequence":3,"restored":1,"undid":[2]},{"sequence":5,"restored":3,"undid":[4]}]}]}]}

Once you've dealt with the two editors, rule that their dispute is settled through revision 6:

    curl 127.0.0.1:8080/rulings -H "Authorization: Bearer $token" --json \
      '{"page":"Tea","editors":["ann","bo"],"verdict":"settled","through":6}'
    curl 127.0.0.1:8080/queue -H "Authorization: Bearer $token"

The queue is now empty, and Tea comes back to it if both of them undo each other again:

    {"pages":[],"next":null}

## How pages are scored
- A new text **builds on** the one that it replaced, and on all that that one builds on. A text is
  **taken off** the page by the next revision that doesn't build on it.
- A **revert** is a revision whose fingerprint the page has had before. It goes back to the latest
  such revision, and **undoes**:
  - the edit that took that revision's text off, if one did, unless the page already builds on it
    again
  - each edit that added a text, or put one back, which the revert takes off.
- So it doesn't undo an edit that changed nothing, or that only withdrew or cleaned up a different
  change. An edit that's already counted as undone isn't counted again.
- Two editors are in a **dispute** once each has undone the other in at least two reverts.
- A dispute's **rounds** are the smaller of their two counts of reverts, and a page's **score** is
  the sum of its disputes' rounds.

### Tangled histories
In `cy:a ann:b bo:c ann:d bo:a`, Bo may have wiped out Ann's two edits, or each may have made a
change and withdrawn it. Fingerprints can't tell, so only Bo's own edit is counted as undone. The
rule is that **a revert counts against other editors only if its own editor is seen to have crossed
someone's work since the version that it restores.**

To see that, join the edits from a restored version up to its revert into a circle. An editor has
crossed someone's work if, exactly once on the way round, they find a text other than the one that
they left. Others then made a change that only this editor could have reversed. That's so of every
ordinary revert, whose editor has made no other edit since the version that it restores. The
crossing may be in the revert's own circle, or in a smaller one inside it that its editor began or
ended.

### What the scores can get wrong
The service sees only fingerprints, so it can miss a fight or name the wrong editors.

A real war can score 0, and so never reach the queue. Each of these does, after `cy:a`, however many
rounds it lasts:
- Someone edits another section between the rounds, so every text that Ann adds is new:
  `ann:b bo:a cy:a1 ann:b1 bo:a1 cy:a2`, and so on.
- Each side takes two saves to put its version back: `ann:b ann:b2 bo:c bo:c2`.
- Two fight two, since a side is always one editor: `ann:b bo:a di:b ed:a`.
- In `ann:b bo:c ann:a`, Bo never undoes Ann, since her own next edit has already undone her revert.

Other reverts can go uncounted too:
- A real revert in a tangle isn't counted, so two editors who only ever fight that way are missed, and
  two who both keep switching between wordings lose some rounds.
- A new text is taken to build on the one before it, even if it really replaced that one's change.
- A revert undoes just one edit for the text that it puts back. If that text came off in several
  steps, the later steps aren't counted.
- An edit that's partly withdrawn is already undone. So after `cy:a ann:b`, Bo undoes Ann just once,
  however often `ann:c ann:b bo:a` is repeated.

These can put the wrong editors in a dispute, which a moderator can then rule `ignored`:
- A bot that only signs one side's text can be named as a side. After `cy:a`, three rounds of
  `ann:b bot:bs bo:a ann:bs bo:a` put it in a dispute with Bo.
- A partial cleanup that leaves a new text looks like any other edit, so whoever finishes the job
  undoes it. Two cleaners who each finish the other's job twice are in a dispute.
- An editor who withdraws their own change may still be counted as undoing someone else, if they
  crossed anyone's work since the page last had the text that they leave. So two fights that are on
  the page together can show a dispute between editors of different pairs. Here Ann and Bo fight
  over x, and Di and Ed over y, but the one dispute is between Ann and Ed:

      cy:a ann:ax di:axy bo:ay ed:a ann:ax di:axy bo:ay ed:a ann:ax

## Rulings and the queue
The queue has the pages whose disputes have **open rounds**. All of a dispute's rounds are open until
a moderator gives one of three verdicts on its pair of editors:
- `settled`, `through` a sequence number, leaves open the smaller of the two sides' counts of reverts
  numbered after it. One each is enough, even if they undo earlier edits.
- `ignored` leaves none open, whatever the pair does later on that page.
- `reopened` makes them all open again.

The latest ruling that applies to a pair is in force, even if late revisions dissolve their dispute
and it returns. `settled` with no `editors` settles the whole page. That applies to every pair,
including those whose dispute appears later, except pairs that are then ignored or settled at least
as far.

A ruling changes no score and no evidence. A settled fight on a full page can't return to the queue,
since its new revisions are refused, and only the feed is told.

## Routes
The feed sends its token, and a member the one from `/join` or `/login`, as `Authorization: Bearer`.

| Route | Who | What it does |
|-|-|-|
| `POST /revisions` | the feed | Adds `{page, sequence, editor, fingerprint}`. It answers `{added}`, with 201 if it's new and 200 for a repeat, or 409 `contradiction` if that number has a different revision |
| `POST /histories` | the feed | The same for `{page, revisions: [{sequence, editor, fingerprint}]}`, up to 5,000 at once. All are saved or none |
| `GET /rankings` | anyone signed in | Pages from the highest score down, with no aliases |
| `GET /rankings?editor=` | moderators | The same, for just the pages where that editor is a side in a dispute, whatever has been ruled. Each has its whole page's numbers. Other members get 403, since it shows who is on a side |
| `GET /disputes?page=` | moderators | Each dispute's two sides and their reverts, longest first, with its `open` rounds and the number of the `ruling` in force |
| `GET /revisions?page=` | moderators | The history, with what each revision `restored` and which it was `undone_by` |
| `POST /rulings` | moderators | Adds `{page, editors, verdict, through, note}`. It answers `{number}`, with 201 if it's new and 200 if the same moderator repeats the page's latest, with the same note. Otherwise it refuses with the first of 400, 404, and 409 `no_dispute`, `unknown_revision` or `rulings_full` |
| `GET /rulings?page=` | moderators | The page's rulings, oldest first, with who made each (`by`) and when (`at`, in Unix seconds) |
| `GET /queue` | moderators | Pages that have `open` rounds, from the most down, with ties by title |
| `PUT`, `DELETE /moderators/:name` | the admin | Appoints or dismisses a moderator. Someone who joined an earlier release under an email address gets 404, since nobody has checked that it's theirs |
| `POST /join`, `POST /login` | anyone | Takes `{name, password}`, and answers with a bearer `token`. Joining gets 400 `bad_name` for a name with an `@` after its first character |
| `POST /logout`, `DELETE /me` | anyone signed in | Ends the session, or removes the account |
| `GET /healthz` | anyone | Says that the server is up |

`GET /rankings`, `/queue`, `/revisions` and `/rulings` take a `limit`, which is 50 by default and 200
at most. Pass a reply's `next` as `from` to get the rest, along with the same `editor` or `page`.
In the rankings, an editor's list and the queue, an empty `from` is the start, and anything else but
that list's own `next` gets 400. A `next` stays good after a restart, and after its page has moved or
left the list.

Those four routes and `GET /disputes` answer 400 `unknown_name`, with the `field`, to a query field
that they don't take. A caller who may not use the route gets 401 or 403 instead.

## Running a real server
`FEED_TOKENS` is a comma-separated list of `name:token` pairs. `HOST`, `PORT` and `DATA` default to
127.0.0.1, 8080 and the folder data/. Moderators join like anyone else, and the admin appoints them.

Each start scores every page before it serves, and corrects any score that an earlier release saved
by other rules. It also saves any open rounds and sides that are missing, so the first start on an
earlier release's data needs room on the disk. Take a backup before it, since a release that didn't
store those refuses this one's data.

### Replacing the admin
A start adds an admin if `ADMIN_NAME` is new. If it then names an admin, any other becomes an
ordinary member before the server serves, even in the sessions that they have. Their rulings stay,
and so do the moderators. If `ADMIN_NAME` is unset or names no admin, no role changes.

Unlike a name for joining, `ADMIN_NAME` may be an email address.

If the admin's password has leaked or is lost, or they've removed their account:
1. Restart with a new `ADMIN_PASSWORD`, and an `ADMIN_NAME` that no member has and no admin has had.
   A new password alone changes nothing.
2. Log in under the new name, and check that the reply has `"role":2`. If it doesn't, the old admin
   still has all of their access. The log says why, so mend that and restart.
3. The start that demotes an admin logs each moderator's name. The old admin may have appointed
   anyone, so dismiss those whom you don't know, by `DELETE /moderators/:name`. No other start logs
   them, so if the old admin's account is gone, repeat steps 1 and 2 with yet another name. That
   demotes the admin whom you've just added, and logs the moderators.
4. Look for rulings that you don't trust, since each says who made it, and rule on those pairs again.

Don't appoint an account whose password has leaked, since no route changes a password.

### Sizes and speed
A title may have 512 bytes, an alias or a fingerprint 256, and the body of `POST /histories` 4 MiB.
A page holds 200,000 revisions, and after that a new one gets 409 `page_full`.

A note may have 1,000 bytes. A page holds 10,000 rulings, since each post to it goes through them all,
and after that a new one gets 409 `rulings_full`. A page that's full of revisions still takes rulings.

Revisions are kept in memory as well as on disk. Each post scores its page afresh, so load old
revisions through `/histories`. A post to a full page takes about 25 ms, or 150 ms if the page is
tangled throughout or has the longest aliases and fingerprints. With both, it has taken from 0.4 to
0.9 s, and the store stops a change at about 1 s. A ruling scores its page too, and takes about as long.

Keeping the editors' lists adds about 100 ms to a post or a ruling on a page with 80,000 sides, which
is the most. A post that makes 33,000 editors sides at once takes 0.6 to 1 s with the longest fields.

With 100,000 pages, a read of the rankings or the queue takes under a millisecond, and one of an
editor's list usually takes a millisecond or two. At worst that goes through all of the editor's pages,
which takes about 100 ms if they're a side on 50,000 or more. Paging through 200,000 revisions takes a
minute or two in all.

A full page with the longest fields takes about 120 MB, or twice that with 80,000 sides, and scoring
or reading it takes at least 120 MB more. Past three quarters of the memory limit (`STET_MEMORY`, or
the machine's), posts and moderators' reads of long pages get 503 or 507, and the rankings still work.

## What's proved, and what's tested
For a moderator, the proofs mean that a dispute's evidence and numbers follow the rules above, for any
history and any rulings. They don't mean that those rules find every real fight, or only real ones, as
"What the scores can get wrong" shows. So "undone" here means counted as undone by those rules.

These are proved:
- **You see every dispute that the rules find.** Those are just the pairs who have each undone the other
  twice or more, each once and longest first. Each side has all of its reverts of the other, and no
  others. A page's history has its stored revisions in sequence, with what each restored and what
  undid it.
- **No edit counts twice.** An edit is undone at most once, and only by a revision that goes back past
  it. Tangles apart, one with a new text is undone by the first such revert.
- **Nobody is in a dispute just for their own work.** An editor who only goes back past their own
  changes is in none. Nor is one who always keeps to a part of the page that nobody else changes.
- **One-way cleanup is no dispute.** Each side has to have brought back a text that was last on the
  page before a change by the other. And two editors who only go back to texts that the page builds on
  never undo each other.
- **The numbers agree with the evidence.** After any change to a page, its stored score, counts, open
  rounds and sides are those that its whole history and its rulings give. Each list shows a page with
  its own stored numbers. An editor's list has only pages where they're stored as a side, and if it
  comes in one reply, it misses none.
- **A ruling does only what it says.** Each dispute has the ruling in force and the open rounds that
  the rules give it. A ruling on one pair leaves the other pairs alone, and no ruling changes a score
  that was right. A pair who were never ignored have an open round once each has a revert numbered
  after every settlement of that pair or of the page.
- **Late revisions make no difference.** The same revisions give the same scores, sides and histories,
  in any order and with any repeats, as long as no post is refused. With the same rulings in the same
  order, they give the same open rounds too.
- **The record is only added to.** No route changes or removes a revision or a ruling. Recording a
  well-formed post or ruling is refused just for the 404 and the 409s above.
- **The rankings give away no alias.** Without `editor`, their reply depends on nothing stored but the
  pages' titles, scores and counts. Those stay the same if the editors are given other, distinct aliases.

`stet prove --list-claims` prints the exact claims, along with narrower ones. The proofs take the
store's own code on trust. They cover the calls that return, so they don't rule out a panic, or running
out of time or memory. They start once a request has been read, and stop before its reply is turned
into JSON.

These are only tested:
- Each handler passes its request to the proved code, and sends its answer with the right status. The
  replies are compared with a slow, plain model, after late, repeated and refused posts.
- The rankings, the queue and an editor's list have the right pages in the right order, and paging
  reaches them all. The same goes for the list of a page's rulings.
- A list refuses a query field that it doesn't take, and a `from` that's damaged or is another list's.
- Only those who may use a route can, and a replaced admin has only a member's access. The moderators'
  names are logged when an admin is demoted, and every name that joining accepts can be appointed.
- No other reply to a stranger, an ordinary member or a feed depends on an alias, and none depends on a
  ruling. The exception is that a feed which guesses a whole revision is told that it's a repeat.
  Nothing checks how long a reply takes.
- An acknowledged revision or ruling survives crashes and disk faults, and a post is saved whole or not
  at all. Simultaneous posts give the same results, and simultaneous rulings are each numbered once.
- Pairs who take turns on one page get the rounds that they fought, as long as each change is off the
  page before the next is made.
- A start corrects and saves every wrong page before it serves, or else exits. That includes pages that
  an earlier release stored.
- A full page can be posted, ruled on and read within the server's limits when there's plenty of
  memory. With little, a read of it gets only 200, 503 or 507.

To check all of that, run `stet prove --thorough`, and then `stet test --thorough --scripts`. Those
leave out one script that takes minutes, which tries a page with 200,000 revisions and 10,000 rulings,
and lists of 100,000 pages. To run it after `stet build`:

    PROGRAM=$PWD/tmp/main DATA=$(mktemp -d) PORT=8081 URL=http://127.0.0.1:8081 \
      stet run slow/limits.stet

To change the program, start with AGENTS.md, which says where things are.
