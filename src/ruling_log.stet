// Keeps each page's rulings, in the order that they were made.
part of state

// Every post to a page goes through all of its rulings, and this keeps that within a change's
// limit.
const max_page_rulings = 10_000

pub type RulingRefusal = unknown_page | no_dispute | unknown_revision | rulings_full

// Each has the ruling's number.
pub type Filed = added(Int) | repeated(Int)

pub fn State.add_ruling(edit self, page: Title, ruling: Ruling) -> Filed {
  latest = @rulings.count_under(page)
  if @rulings.get((page, latest)) is some(known) and ruling.repeats(known) {
    return :repeated(latest)
  }

  if @revisions.count_under(page) == 0 { fail RulingRefusal.unknown_page }
  disputes = @disputes(page)
  if not disputes.any(dispute => ruling.decision.covers(dispute)) { fail RulingRefusal.no_dispute }
  if ruling.decision.verdict is :settled(through) and not @revisions.has((page, through)) {
    fail RulingRefusal.unknown_revision
  }

  if latest >= max_page_rulings { fail RulingRefusal.rulings_full }
  @rulings.insert((page, latest + 1), ruling)
  @rescore(page, disputes)
  :added(latest + 1)
}

fn State.decisions(self, page: Str) -> List<Decision> {
  @rulings.all().under(page).map(row => row.value().decision)
}

pub fn State.decisions_for(self, page: Str, _moderator: Staff<Text>) -> List<Decision> {
  @decisions(page)
}

// Returns up to `limit` of the page's rulings with their numbers, starting at `from`, or none if
// the page has no revisions. They have aliases, so it takes a moderator.
pub fn State.numbered_rulings(
  self,
  page: Str,
  from: Int,
  limit: Size,
  _moderator: Staff<Text>,
) -> List<(Int, Ruling)>? {
  if @revisions.count_under(page) == 0 { return none }
  @rulings.all().under(page).from((page, from)).limit(limit).map(row => (row.key().1, row.value()))
}
