# Reviews

## 2027-01-07, of 317cb73
One small bug. No wrong score, list or queue, no lost data and no leaked alias turned up.
A history is written as `editor:fingerprint`, numbered from 1.

### Bug: when memory is tight, reading a long page gets 500
- **Input.** Start with `STET_MEMORY=512M`. Post a page War of 200,000 revisions, in which the editor
  and the fingerprint of revision `n` are both `n % 2`, padded with zeros to 256 bytes. Post five more
  such pages of 25,000 revisions each. Every post gets 201, and the data takes 196 MB. Then, with
  nothing else going on, a moderator reads `GET /disputes?page=War`.
- **Right answer.** 200, or else 503 or 507, which README.md gives for a read of a long page when
  memory is short.
- **What it did.** Nine reads of ten got 500 `over_cpu`, "this needs more CPU time than a request's
  limit of 250 ms: ask for less at a time". There's no way to ask for less, and nothing in the reply
  points to memory. With no `STET_MEMORY`, all ten got 200 on the same data. On another full page,
  `GET /revisions` got 200 seven times and the same 500 three times, under one limit.
- It wasn't seen with 40-byte fingerprints and 12-byte aliases. A faster machine may hide it.

### For the owner to decide
These follow README.md and NOTES.md, or neither rules them out, but each could hurt a user.
1. **Some real wars score 0,** so they never reach the queue. Each of these was repeated six times:
   - After `cy:a`, `ann:b ann:b2 bo:c bo:c2`: each side puts its version back in two saves.
   - After `cy:a`, `ann:b bo:a di:b ed:a`: two against two, and every edit is undone.
   - After `cy:a ann:b`, `ann:c ann:b bo:a`: Bo takes Ann's text off six times, and is counted once.
   - After `cy:a`, `ann:b bo:c ann:a`: Ann takes Bo's change off six times, and he puts it back five.
     He's never counted, since her own next edit has already undone her revert. README.md's limits
     don't name this one.
2. **An admin can't be shut out.** After a start with a new `ADMIN_NAME`, the new admin gets 403 for
   `DELETE /moderators/boss`, and the old one's session still reads the queue. No route changes a
   password, so a leaked one gives lasting access to the aliases.
3. **A misspelled `editor` is ignored.** `GET /rankings?editors=nobody` gets 200 and every page, which
   reads as that editor's fights. `editors` is the field's name in a ruling.
4. **Paging can miss the hottest page.** One whose fight grew between two reads of the queue moved
   ahead of the cursor, and was in neither reply.

The owner has already accepted these, and they're still as described: overlapping fights can pair
the wrong editors, two cleaners who finish each other's job are in a dispute, and so are a bot and a
vandal who blanks a page three times.

### What was tried, on the built server
- 3,000 random pages and 4,075 rulings from eight callers at once, with late, repeated and
  contradicting posts. The rankings, editors' lists, queue, open rounds and undone edits matched a
  separate model, before and after a kill.
- Six kills amid posts and rulings on one page, and starts on both earlier releases' data. Nothing
  that was acknowledged was lost.
- Odd titles, aliases and notes (`null`, NUL, spaces, emoji, the longest), paged from one at a time
  up. Bad cursors and queries, and sequence numbers up to 2^63 - 1.
- Strangers, readers, the feed, a dismissed moderator's replayed ruling, and names taken after their
  owners left.
- 100,000 pages, where the slowest editor's list took 46 ms. A full page with 49,998 disputes, and one
  revision that makes 40,000 editors sides at once, which took 0.5 s with the longest fields.
- Filling the memory and restarting under the same limit, a second server on the same data, and data
  reached through a link. A log that's cut short after a clean stop is refused. After a kill it's
  taken for a torn write, and the server starts with what's left, and logs that.
