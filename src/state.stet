// The stored data, and the rules that every change to it follows.
import server/http { Staff }
import server/saved_state { Tx }
import server/store
import ./disputes { Summary, summarize }
import ./history { NumberedHistory, Revision, Sequence, Title }

pub type State {
  // The keys keep each page's revisions in sequence, whatever order they arrived in.
  revisions: store.Table<(Text, Int), Revision> = store.Table(),

  // Each of these is worked out afresh from its page's whole history, so a late revision needs no
  // special handling.
  summaries: store.Table<Text, Summary, store.InMemory, SummaryIndexes> = store.Table(),
}

pub State is store.Tables

data SummaryIndexes { rank: store.Index<(Int, Text)> }

SummaryIndexes is store.Indexes<Text, Summary> {
  fn add_keys(edit self, page: Text, summary: Summary) { @rank.add((-summary.score, page)) }
}

pub const database = saved_state.Database<State>.new()

// A different revision already has this sequence number on the page.
pub data Contradiction { sequence: Sequence }

// Returns whether the revision is new. A repeat changes nothing.
pub fn State.record(edit self, page: Title, sequence: Sequence, revision: Revision) -> Bool {
  claim fails == ((old @revisions).row((page, sequence)) is some(known) and known != revision)
  claim if succeeds { result == ((old @revisions).row((page, sequence)) is none) }
  claim if succeeds and result {
    @revisions.row((page, sequence)) == some(revision)
      and @revisions.differs_only_at(old @revisions, (page, sequence))
      and @summaries.row(page) == some(summarize(@history(page)))
      and @summaries.differs_only_at(old @summaries, page)
  } else {
    identical(self, old self)
  }

  if @revisions.get((page, sequence)) is some(known) {
    if known != revision { fail Contradiction { sequence } }
    return false
  }

  @revisions.insert((page, sequence), revision)
  @summaries.put(page, summarize(@history(page)))
  true
}

fn State.history(self, page: Str) -> List<Revision> { @revisions.all().under(page).values() }

// This is the only way that an alias leaves this module, so it takes a moderator, whom only the
// server's own check of a caller can supply. Returns none if the page has no revisions.
pub fn State.numbered_history(self, page: Str, _moderator: Staff<Text>) -> NumberedHistory? {
  sequences = @revisions.all().under(page).map(row => row.key().1)
  if sequences.is_empty() { return none }
  NumberedHistory { sequences, revisions: @history(page) }
}

// Lists the pages from the highest score down, and by title where they tie.
pub fn State.rankings(self, cursor: Str, limit: Int) -> store.Page<(Text, Summary)> {
  @summaries.all_by(it => it.rank).page(cursor, limit, (page, summary) => some((page, summary)))
}

pub State is saved_state.Stored {
  keeps_members = true

  fn rules(before: State, after: State, edit tx: Tx) {
    // A new table won't compile until it's listed here.
    State { revisions, summaries: _ } = after

    is_only_added_to = revisions.all_old_rows(before.revisions, _ => false)
    kept_revisions = tx.keeps_rule("a revision is never changed or removed", is_only_added_to)
    proved require kept_revisions
  }
}
