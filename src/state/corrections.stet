// Finds and corrects, at each start, the pages whose stored score, open rounds or sides are wrong.
part of state

const max_batch_pages = 1_000

// The stored scores may come from a release with other rules, so call this before serving. It can
// be cut short and run again, and needs no disk space if the scores are right.
pub fn correct_stored_scores() {
  batches = database.state().batches_to_correct()
  for batch in batches {
    database.change(rules.no_caller(), (state, tx) => {
      tx.allow_when_full()
      state.correct_scores(batch)
    })
  }
}

// A change may edit only so many index keys, and the sides of one full page can take most of those.
// So a batch has no more revisions than such a page.
fn State.batches_to_correct(self) -> List<List<Text>> {
  var batches = List<List<Text>>(), batch = List<Text>(), batch_revisions = 0
  for page in @misscored_pages() {
    revisions = @revisions.count_under(page)
    if batch.size == max_batch_pages or batch_revisions + revisions > max_page_revisions {
      batches.push(replace(edit batch, []))
      batch_revisions = 0
    }

    batch.push(page)
    batch_revisions += revisions
  }

  if not batch.is_empty() { batches.push(batch) }
  batches
}

fn State.misscored_pages(self) -> List<Text> {
  claim every page: Text {
    result.has(page) == (@summary(page) is not none and not @is_scored(page))
  }

  var pages = List<Text>()
  for row in @summaries.all() {
    invariant every page: Text {
      pages.has(page)
        == (@summary(page) is not none and not _rest.rows_left().has(page) and not @is_scored(page))
    }

    if @needs_rescoring(row.key()) { pages.push(row.key()) }
  }

  pages
}

fn State.needs_rescoring(self, page: Str) -> Bool {
  claim result == not @is_scored(page)

  disputes = @disputes(page)
  @summaries.get(page) != @fresh_summary(page, disputes)
    or @open_rounds.get(page) != @fresh_open_rounds(page, disputes)
    or not @side_changes(page, disputes).is_empty()
}

// It scores each page again inside the change, so that no revision can arrive in between.
fn State.correct_scores(edit self, pages: [Text]) {
  claim every page in pages { @is_scored(page) }
  claim identical(@revisions, old @revisions) and identical(@rulings, old @rulings)
  claim @scores_what_changed(old self)

  for page in pages { @rescore(page, @disputes(page)) }
}
