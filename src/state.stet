// The stored data, and the rules that every change to it follows.
part state/numbered_rows
part state/revisions
part state/rulings
part state/scores
part state/sides
part state/corrections
part state/lists
part state/delivery

import system
import server/http { Staff }
import server/rules
import server/saved_state { Tx }
import server/store
import ./disputes { Dispute, are_in_dispute, find_disputes, find_sides, is_in_a_dispute, names }
import ./history { NumberedHistory, Revision, Sequence, Title }
import ./paging { Place }
import ./rulings { Decision, Ruling }
import ./standings { find_standings, total_open }
import ./summaries { Summary, summarize, tally }

pub type State {
  // The keys keep each page's revisions in sequence, whatever order they arrived in.
  revisions: store.Table<(Text, Int), Revision> = store.Table(),

  // Each of these is worked out afresh from its page's whole history, so a late revision needs no
  // special handling. Any member may read them, so they hold nothing that's only for moderators.
  summaries: store.Table<Text, Summary, store.InMemory, SummaryIndexes> = store.Table(),

  // These are worked out along with the summaries, for the pages that have any.
  open_rounds: store.Table<Text, OpenRounds, store.InMemory, OpenRoundsIndexes> = store.Table(),

  // So are these, which have a page and an editor who's in a dispute there. They leave out the
  // score, or a post would have to rewrite all of its page's sides.
  sides: store.Table<(Text, Text), IsSide, store.InMemory, SideIndexes> = store.Table(),

  // Each page's rulings are numbered from 1.
  rulings: store.Table<(Text, Int), Ruling> = store.Table(),
}

pub State is store.Tables

data SummaryIndexes { rank: store.Index<(Int, Text)> }

SummaryIndexes is store.Indexes<Text, Summary> {
  fn add_keys(edit self, page: Text, summary: Summary) { @rank.add((-summary.score, page)) }
}

type OpenRounds = Int where it > 0

data OpenRoundsIndexes { queue: store.Index<(Int, Text)> }

OpenRoundsIndexes is store.Indexes<Text, OpenRounds> {
  fn add_keys(edit self, page: Text, open: OpenRounds) { @queue.add((-open, page)) }
}

data IsSide {}

data SideIndexes { editor: store.Index<Text> }

SideIndexes is store.Indexes<(Text, Text), IsSide> {
  fn add_keys(edit self, key: (Text, Text), _side: IsSide) { @editor.add(key.1) }
}

pub const database = saved_state.Database<State>.new()

// The limits on a page bound a change. The sides of a full one can take twice the default size.
pub const store_options = saved_state.Options { max_change_bytes: system.no_limit }

pub State is saved_state.Stored {
  keeps_members = true

  fn rules(before: State, after: State, edit tx: Tx) {
    // A new table won't compile until it's listed here.
    State { revisions, summaries, open_rounds: _, sides: _, rulings } = after

    is_only_added_to = revisions.all_old_rows(before.revisions, _ => false)
    kept_revisions = tx.keeps_rule("a revision is never changed or removed", is_only_added_to)
    proved require kept_revisions

    is_only_appended_to = rulings.all_changes(
      before.rulings,
      ((page, number), earlier, _) => earlier is none
        and before.rulings.count_under(page) < number <= rulings.count_under(page),
    )
    kept_rulings =
      tx.keeps_rule("a page's rulings are only added to, in order", is_only_appended_to)
    proved require kept_rulings

    // Checking a score would double the time that a post takes, so this rule is only proved.
    if not tx.skips_proof {
      proved require after.scores_what_changed(before)
    }

    // This much of it is cheap enough to check as well.
    is_rescored = revisions.all_changes(
      before.revisions,
      ((page, _), _, _) => summaries.get(page) != before.summaries.get(page),
    )
    is_counted = summaries.all_changes(
      before.summaries,
      (page, _, summary) => (summary?.revisions else 0) == revisions.count_under(page),
    )
    tx.guard_rule("a page's summary counts all of its revisions", is_rescored and is_counted)
  }
}
