// Keeps each page's stored score in step with its history and its rulings.
part of state

pub spec fn State.summary(self, page: Str) -> Summary? {
  if page.size <= Size.max_items() { @summaries.row(page) } else { none }
}

// The page is ranked just if it has a revision, and then by what its whole history and its rulings
// give.
pub spec fn State.is_scored(self, page: Str) -> Bool { @is_summed_up_by(page, @summary(page)) }

pub spec fn State.is_summed_up_by(self, page: Str, summary: Summary?) -> Bool {
  is_summary_of(summary, @stored_history(page), @stored_sequences(page), @stored_decisions(page))
}

// `summarize` can't take a claim's list, which has no size limit, so it's given an equal one.
pub spec fn is_summary_of(
  summary: Summary?,
  stored: [Revision],
  sequences: [Int],
  decisions: [Decision],
) -> Bool {
  found = summary else return stored.is_empty()
  not stored.is_empty() and any history: List<Revision> {
    history == stored
      and summarize(history) returns _
      and summarize(history) == Summary { ..found, closed: 0 }
      and find_disputes(history) returns _
      and found.score - found.closed == total_open(find_disputes(history), sequences, decisions)
  }
}

// Each page is scored, unless its revisions, its rulings and its summary are as they were `before`.
pub spec fn State.scores_what_changed(self, before: State) -> Bool {
  every page: Text {
    @is_scored(page)
      or (@summary(page) == before.summary(page)
        and @has_same_revisions(before, page)
        and @has_same_decisions(before, page))
  }
}

spec fn State.has_disputes(self, page: Str, disputes: [Dispute]) -> Bool {
  any history: List<Revision> {
    history == @stored_history(page)
      and history.size == @revisions.count_in(:under(page))
      and find_disputes(history) returns _
      and identical(find_disputes(history), disputes)
  }
}

// This is most of the work of scoring a page, so a change does it once, and passes the result on.
fn State.disputes(self, page: Str) -> List<Dispute> {
  claim @has_disputes(page, result)

  find_disputes(@history(page))
}

fn State.fresh_summary(self, page: Str, disputes: [Dispute]) -> Summary? {
  proved require @has_disputes(page, disputes)
  claim every summary: Summary? { @is_summed_up_by(page, summary) == (summary == result) }

  summary = tally(disputes, @revisions.count_under(page))
  if summary.revisions == 0 { return none }
  decisions = @decisions(page)
  if decisions.is_empty() {
    proof verdicts.all_rounds_start_open(disputes, @stored_sequences(page), decisions)
    return summary  // This saves a second walk of the revisions.
  }

  open = find_standings(disputes, @sequences(page), decisions).sum(standing => standing.open)
  Summary { ..summary, closed: summary.score - open }
}

// This is the only writer of summaries.
fn State.rescore(edit self, page: Str, disputes: [Dispute]) {
  proved require @has_disputes(page, disputes)
  claim @is_scored(page)
  claim identical(@revisions, old @revisions) and identical(@rulings, old @rulings)
  claim every other: Text {
    other == page or @summary(other) == (old self).summary(other)
  }

  match @fresh_summary(page, disputes) {
    some(summary) => @summaries.put(page, summary)
    none => @summaries.remove(page)
  }
}

// The stored scores may come from a release with other rules, so call this before serving. It can
// be cut short and run again, and needs no disk space if the scores are right.
pub fn correct_stored_scores() {
  pages = database.state().misscored_pages()
  for batch in pages.chunks(1_000) {
    database.change(rules.no_caller(), (state, tx) => {
      tx.allow_when_full()
      state.correct_scores(batch)
    })
  }
}

fn State.misscored_pages(self) -> List<Text> {
  claim every page: Text {
    result.has(page) == (@summary(page) is not none and not @is_scored(page))
  }

  var pages = List<Text>()
  for row in @summaries.all() {
    invariant every page: Text {
      pages.has(page)
        == (@summary(page) is not none and not _rest.rows_left().has(page) and not @is_scored(page))
    }

    if @fresh_summary(row.key(), @disputes(row.key())) != some(row.value()) {
      pages.push(row.key())
    }
  }

  pages
}

// It scores each page again inside the change, so that no revision can arrive in between.
fn State.correct_scores(edit self, pages: [Text]) {
  claim every page in pages { @is_scored(page) }
  claim identical(@revisions, old @revisions) and identical(@rulings, old @rulings)
  claim @scores_what_changed(old self)

  for page in pages { @rescore(page, @disputes(page)) }
}

pub proof fn a_new_store_is_scored(page: Str) { claim State {}.is_scored(page) }

// `State.rules` has every change meet the first of these conditions.
pub proof fn a_scored_page_stays_scored(before: State, after: State, page: Str) {
  require after.scores_what_changed(before), before.is_scored(page)

  claim after.is_scored(page)

  if after.has_same_revisions(before, page) and after.has_same_decisions(before, page) {
    same_revisions_give_the_same_history(before, after, page)
    same_rulings_give_the_same_decisions(before, after, page)
  }
}
