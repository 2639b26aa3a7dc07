// The stored data, and the rules that every change to it follows.
import server/saved_state { Tx }
import server/store
import ./history { Revision, Sequence, Title }

// The keys keep each page's revisions in sequence, whatever order they arrived in.
pub type State { revisions: store.Table<(Text, Int), Revision> = store.Table() }
pub State is store.Tables

pub const database = saved_state.Database<State>.new()

// A different revision already has this sequence number on the page.
pub data Contradiction { sequence: Sequence }

// Returns whether the revision is new. A repeat changes nothing.
pub fn State.record(edit self, page: Title, sequence: Sequence, revision: Revision) -> Bool {
  if @revisions.get((page, sequence)) is some(known) {
    if known != revision { fail Contradiction { sequence } }
    return false
  }

  @revisions.insert((page, sequence), revision)
  true
}

pub State is saved_state.Stored {
  fn rules(before: State, after: State, edit tx: Tx) {
    // A new table won't compile until it's listed here.
    State { revisions } = after

    is_only_added_to = revisions.all_old_rows(before.revisions, _ => false)
    kept_revisions = tx.keeps_rule("a revision is never changed or removed", is_only_added_to)
    proved require kept_revisions
  }
}
