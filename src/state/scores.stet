// Keeps each page's stored score, open rounds and sides in step with its history and its rulings.
part of state

pub spec fn State.summary(self, page: Str) -> Summary? {
  if page.size <= Size.max_items() { @summaries.row(page) } else { none }
}

pub spec fn State.has_same_summaries(self, other: State) -> Bool {
  identical(@summaries, other.summaries)
}

pub spec fn State.open(self, page: Str) -> Int {
  if page.size <= Size.max_items() and @open_rounds.row(page) is some(open) { open } else { 0 }
}

// The page is ranked just if it has a revision, and then by what its whole history gives. Its sides
// are those of its disputes, and its open rounds are those that its rulings leave.
pub spec fn State.is_scored(self, page: Str) -> Bool {
  is_summary_of(@summary(page), @stored_history(page))
    and @has_right_sides(page)
    and @leaves_open(page, @open(page))
}

// `summarize` can't take a claim's list, which has no size limit, so it's given an equal one.
pub spec fn is_summary_of(summary: Summary?, stored: [Revision]) -> Bool {
  found = summary else return stored.is_empty()
  not stored.is_empty() and any history: List<Revision> {
    history == stored and summarize(history) returns _ and summarize(history) == found
  }
}

pub spec fn State.leaves_open(self, page: Str, open: Int) -> Bool {
  is_open_count(open, @stored_history(page), @stored_sequences(page), @stored_decisions(page))
}

pub spec fn is_open_count(
  open: Int,
  stored: [Revision],
  sequences: [Int],
  decisions: [Decision],
) -> Bool {
  if stored.is_empty() { return open == 0 }
  any history: List<Revision> {
    history == stored
      and find_disputes(history) returns _
      and open == total_open(find_disputes(history), sequences, decisions)
  }
}

// This covers all that `rescore` stores.
pub spec fn State.has_same_scores(self, other: State, page: Str) -> Bool {
  @summary(page) == other.summary(page)
    and @open(page) == other.open(page)
    and @has_same_sides(other, page)
}

// Each page is scored, unless its revisions, its rulings and its scores are as they were `before`.
pub spec fn State.scores_what_changed(self, before: State) -> Bool {
  every page: Text {
    @is_scored(page)
      or (@has_same_scores(before, page)
        and @has_same_revisions(before, page)
        and @has_same_decisions(before, page))
  }
}

spec fn State.has_disputes(self, page: Str, disputes: [Dispute]) -> Bool {
  any history: List<Revision> {
    history == @stored_history(page)
      and history.size == @revisions.count_in(:under(page))
      and find_disputes(history) returns _
      and identical(find_disputes(history), disputes)
  }
}

// This is most of the work of scoring a page, so a change does it once, and passes the result on.
fn State.disputes(self, page: Str) -> List<Dispute> {
  claim @has_disputes(page, result)

  find_disputes(@history(page))
}

fn State.fresh_summary(self, page: Str, disputes: [Dispute]) -> Summary? {
  proved require @has_disputes(page, disputes)
  claim every summary: Summary? {
    is_summary_of(summary, @stored_history(page)) == (summary == result)
  }

  revisions = @revisions.count_under(page)
  if revisions == 0 { none } else { tally(disputes, revisions) }
}

fn State.fresh_open_rounds(self, page: Str, disputes: [Dispute]) -> OpenRounds? {
  proved require @has_disputes(page, disputes)
  claim every open: Int { @leaves_open(page, open) == (open == (result else 0)) }

  decisions = @decisions(page)
  if decisions.is_empty() {
    proof standings.all_rounds_start_open(disputes, @stored_sequences(page), decisions)

    // This saves a second walk of the revisions.
    return OpenRounds.of(disputes.sum(dispute => dispute.rounds()))
  }

  OpenRounds.of(find_standings(disputes, @sequences(page), decisions).sum(it => it.open))
}

// This is the only writer of summaries, open rounds and sides.
fn State.rescore(edit self, page: Str, disputes: [Dispute]) {
  proved require @has_disputes(page, disputes)
  claim @is_scored(page)
  claim identical(@revisions, old @revisions) and identical(@rulings, old @rulings)
  claim every other: Text { other == page or @has_same_scores(old self, other) }

  (fresh_summary, fresh_open) = (@fresh_summary(page, disputes), @fresh_open_rounds(page, disputes))
  match fresh_summary {
    some(summary) => @summaries.put(page, summary)
    none => @summaries.remove(page)
  }

  match fresh_open {
    some(open) => @open_rounds.put(page, open)
    none => @open_rounds.remove(page)
  }

  @update_sides(page, disputes)
}

pub proof fn a_new_store_is_scored(page: Str) { claim State {}.is_scored(page) }

// `State.rules` has every change meet the first of these conditions.
pub proof fn a_scored_page_stays_scored(before: State, after: State, page: Str) {
  require after.scores_what_changed(before), before.is_scored(page)

  claim after.is_scored(page)

  if after.has_same_revisions(before, page) and after.has_same_decisions(before, page) {
    same_revisions_give_the_same_history(before, after, page)
    same_rulings_give_the_same_decisions(before, after, page)
  }
}
