// The stored data, and the rules that every change to it follows.
part pages, proofs/state

import server/http { Staff }
import server/rules
import server/saved_state { Tx }
import server/store
import ./disputes { Summary, summarize }
import ./history { NumberedHistory, Revision, Sequence, Title }

pub type State {
  // The keys keep each page's revisions in sequence, whatever order they arrived in.
  revisions: store.Table<(Text, Int), Revision> = store.Table(),

  // Each of these is worked out afresh from its page's whole history, so a late revision needs no
  // special handling.
  summaries: store.Table<Text, Summary, store.InMemory, SummaryIndexes> = store.Table(),
}

pub State is store.Tables

data SummaryIndexes { rank: store.Index<(Int, Text)> }

SummaryIndexes is store.Indexes<Text, Summary> {
  fn add_keys(edit self, page: Text, summary: Summary) { @rank.add((-summary.score, page)) }
}

pub const database = saved_state.Database<State>.new()

// Other writers wait while a page is scored, and this keeps that wait well within a change's limit.
const max_page_revisions = 200_000

// A `contradiction` has the sequence number under which the page already has a different revision.
pub type Refusal = contradiction(Sequence) | page_full

// Adds the revisions that are new, and returns how many that was. If it fails, so must the change
// that it's in, which then saves none of them.
pub fn State.record(edit self, page: Title, posted: [(Sequence, Revision)]) -> Size {
  claim if succeeds {
    every (sequence, revision) in posted { @revisions.row((page, sequence)) == some(revision) }
  }

  claim if succeeds {
    if result == 0 {
      identical(self, old self)
    } else {
      @summaries.row(page) == some(summarize(@history(page)))
    }
  }

  var added = 0
  for (sequence, revision) in posted {
    if @revisions.get((page, sequence)) is some(known) {
      if known != revision { fail Refusal.contradiction(sequence) }
    } else {
      @revisions.insert((page, sequence), revision)
      added += 1
    }
  }

  if added == 0 { return 0 }
  if @revisions.count_under(page) > max_page_revisions { fail Refusal.page_full }
  @summaries.put(page, summarize(@history(page)))
  added
}

// The stored scores may come from a release with other rules. Call this before serving, while
// nothing else writes. It can be cut short and run again, and needs no disk space if the scores are
// right.
pub fn correct_stored_scores() {
  corrections = database.state().corrected_summaries()
  for batch in corrections.chunks(1_000) {
    database.change(rules.no_caller(), (state, tx) => {
      tx.allow_when_full()
      for (page, summary) in batch { state.summaries.put(page, summary) }
    })
  }
}

fn State.corrected_summaries(self) -> List<(Text, Summary)> {
  var corrections = List<(Text, Summary)>()
  for row in @summaries.all() {
    summary = summarize(@history(row.key()))
    if summary != row.value() { corrections.push((row.key(), summary)) }
  }

  corrections
}

// Lists the pages from the highest score down, and by title where they tie.
pub fn State.rankings(self, cursor: Str, limit: Int) -> store.Page<(Text, Summary)> {
  @summaries.all_by(it => it.rank).page(cursor, limit, (page, summary) => some((page, summary)))
}

pub State is saved_state.Stored {
  keeps_members = true

  fn rules(before: State, after: State, edit tx: Tx) {
    // A new table won't compile until it's listed here.
    State { revisions, summaries: _ } = after

    is_only_added_to = revisions.all_old_rows(before.revisions, _ => false)
    kept_revisions = tx.keeps_rule("a revision is never changed or removed", is_only_added_to)
    proved require kept_revisions
  }
}
