# Reviews

## 2027-01-07, of 317cb73
One small bug. No wrong score, list or queue, no lost data and no leaked alias turned up.
A history is written as `editor:fingerprint`, numbered from 1.

### Bug: when memory is tight, reading a long page gets 500
- **Input.** Start with `STET_MEMORY=512M`. Post a page War of 200,000 revisions, in which the editor
  and the fingerprint of revision `n` are both `n % 2`, padded with zeros to 256 bytes. Post five more
  such pages of 25,000 revisions each. Every post gets 201, and the data takes 196 MB. Then, with
  nothing else going on, a moderator reads `GET /disputes?page=War`.
- **Right answer.** 200, or else 503 or 507, which README.md gives for a read of a long page when
  memory is short.
- **What it did.** Nine reads of ten got 500 `over_cpu`, "this needs more CPU time than a request's
  limit of 250 ms: ask for less at a time". There's no way to ask for less, and nothing in the reply
  points to memory. With no `STET_MEMORY`, all ten got 200 on the same data. On another full page,
  `GET /revisions` got 200 seven times and the same 500 three times, under one limit.
- It wasn't seen with 40-byte fingerprints and 12-byte aliases. A faster machine may hide it.

### For the owner to decide
These follow README.md and NOTES.md, or neither rules them out, but each could hurt a user.
1. **Some real wars score 0,** so they never reach the queue. Each of these was repeated six times:
   - After `cy:a`, `ann:b ann:b2 bo:c bo:c2`: each side puts its version back in two saves.
   - After `cy:a`, `ann:b bo:a di:b ed:a`: two against two, and every edit is undone.
   - After `cy:a ann:b`, `ann:c ann:b bo:a`: Bo takes Ann's text off six times, and is counted once.
   - After `cy:a`, `ann:b bo:c ann:a`: Ann takes Bo's change off six times, and he puts it back five.
     He's never counted, since her own next edit has already undone her revert. README.md's limits
     don't name this one.
2. **An admin can't be shut out.** After a start with a new `ADMIN_NAME`, the new admin gets 403 for
   `DELETE /moderators/boss`, and the old one's session still reads the queue. No route changes a
   password, so a leaked one gives lasting access to the aliases.
3. **A misspelled `editor` is ignored.** `GET /rankings?editors=nobody` gets 200 and every page, which
   reads as that editor's fights. `editors` is the field's name in a ruling.
4. **Paging can miss the hottest page.** One whose fight grew between two reads of the queue moved
   ahead of the cursor, and was in neither reply.

The owner has already accepted these, and they're still as described: overlapping fights can pair
the wrong editors, two cleaners who finish each other's job are in a dispute, and so are a bot and a
vandal who blanks a page three times.

### What was tried, on the built server
- 3,000 random pages and 4,075 rulings from eight callers at once, with late, repeated and
  contradicting posts. The rankings, editors' lists, queue, open rounds and undone edits matched a
  separate model, before and after a kill.
- Six kills amid posts and rulings on one page, and starts on both earlier releases' data. Nothing
  that was acknowledged was lost.
- Odd titles, aliases and notes (`null`, NUL, spaces, emoji, the longest), paged from one at a time
  up. Bad cursors and queries, and sequence numbers up to 2^63 - 1.
- Strangers, readers, the feed, a dismissed moderator's replayed ruling, and names taken after their
  owners left.
- 100,000 pages, where the slowest editor's list took 46 ms. A full page with 49,998 disputes, and one
  revision that makes 40,000 editors sides at once, which took 0.5 s with the longest fields.
- Filling the memory and restarting under the same limit, a second server on the same data, and data
  reached through a link. A log that's cut short after a clean stop is refused. After a kill it's
  taken for a torn write, and the server starts with what's left, and logs that.

## 2027-01-07, second review, of a622e35
One more bug, in appointing moderators. No wrong score, lost data or leaked alias turned up. The code
hasn't changed since the review above, so its findings stand, and they weren't tried again.

### Bug: a member who joins with an email address can't be made a moderator
- **Input.** `POST /join` with `{"name":"pat@example.org","password":"another password"}`. It gets 200,
  and Pat can log in and read the rankings. Then the admin sends `PUT /moderators/pat@example.org`.
- **Right answer.** 204, and Pat can read the queue, since README.md lets anyone join and lets the
  admin appoint them. If such names aren't wanted, it's the sign-up that should be refused.
- **What it did.** 404 `not_found`, as if there were no such member, and Pat still gets 403 for
  `GET /queue`. It's the same with `%40` for the `@`, or with Pat's id. Joining again under that name
  gets 409 `taken`, so Pat's only way in is an account under another name, and no reply says so.
- `pat@home` and `pat@` fail too. `@pat` and `pat.smith` work, and so does an address as `ADMIN_NAME`.

### For the owner to decide
These follow README.md and NOTES.md, or neither rules them out, but each could hurt a user.
1. **A war on a busy page can score 0.** After `cy:a0`, take `ann:b0 bo:a0 cy:a1 ann:b1 bo:a1 cy:a2`
   and so on, for six rounds. Ann adds the same sentence each time and Bo removes it, while Cy edits
   another section. Each of Ann's texts is then new, so it's taken for one-way cleanup. Fingerprints
   can't tell the two apart, but README.md's limits don't warn of it.
2. **A bot that only tidies can be named as a side.** After `cy:a`, repeat
   `ann:b bot:bs bo:a ann:bs bo:a` three times. The bot just signs Ann's text, and never removes or
   restores anything. It gets a dispute of two rounds with Bo, and the page is in `editor=bot`'s list.
3. **A full page's fight can't come back.** A page of 200,000 revisions was settled through its last.
   Both sides' next reverts got 409 `page_full`, so only the feed learns that it's no longer watched.
4. **Reading a long page's whole history is slow.** At 200 a reply, `GET /revisions` took 5 s in all for
   50,000 revisions, and 84 to 115 s for about 200,000, with short aliases and 40-byte fingerprints.
   No one reply is slow, and `GET /disputes` covers that whole page in about 0.2 s.
5. **A tangled page can be slower than README.md says.** It gives 450 ms for a post with the longest
   fields. With 200,000 revisions drawn at random from 200 editors and 50,000 texts, posts took 0.6 to
   0.9 s, which is near the store's limit of about 1 s. None was refused, even amid three readers.

### What was tried, on the built server
- Odd JSON, such as repeated, misspelled and mistyped fields, half surrogates and two documents in one
  body. Repeated and badly escaped query fields, idempotency keys, and empty or odd settings.
- About 40 odd member names through joining and appointing, and a new `ADMIN_NAME` that a member has
  already taken, which gives that member nothing.
- Up to 48 moderators reading full pages at once, and 64 posts at once to one, amid reads. All
  succeeded. So did posts, rulings and reads on a full, tangled page with the longest title and fields
  and 9,990 rulings.
- Dismissing a moderator, logging out and leaving, each amid that moderator's rulings. None was stored
  afterwards, and none that was acknowledged was lost.
- Writes that fail partway for lack of room, and SIGTERM amid posts. Nothing acknowledged was lost,
  and writes resumed when there was room. Cursors outlast a restart, and the log had no alias.
- Upgrading 20,000 pages and two with 80,000 sides from the last release, with four kills during the
  start. The rankings and queue were unchanged, and an editor's list of 8,000 matched the disputes.
- Wars amid bots, vandals, blanking and null edits, and 400 reorderings of rounds after other history.
