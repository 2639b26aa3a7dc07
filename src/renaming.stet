// Proves that a page's summary doesn't depend on what its editors are called. Anyone who's signed
// in may see a summary, so it mustn't hint at an alias, even by its length or where it sorts.
part proofs/renaming

import ./disputes { Dispute, Side, are_in_dispute, find_disputes, is_conflict, lists_its_reverts }
import ./history { Revision }
import ./lineage { builds_on, origin }
import ./summaries { summarize }
import ./tangles { crosses, is_tangled, trail }
import ./undoing { removes, reverses, undoes }

// The two histories have the same texts, and the same revisions share an editor.
pub spec fn is_renaming(history: [Revision], renamed: [Revision]) -> Bool {
  history.size == renamed.size
    and (every at in 0..history.size { history[at].fingerprint == renamed[at].fingerprint })
    and every a in 0..history.size {
      every b in 0..history.size {
        (history[a].editor == history[b].editor) == (renamed[a].editor == renamed[b].editor)
      }
    }
}

pub proof fn renaming_editors_keeps_the_summary(history: [Revision], renamed: [Revision]) {
  require is_renaming(history, renamed)

  claim if summarize(history) returns one {
    if summarize(renamed) returns other { one == other }
  }

  prove if find_disputes(history) returns found {
    if find_disputes(renamed) returns others {
      found.size == others.size and total_rounds(found) == total_rounds(others)
    }
  } by {
    each_dispute_has_a_twin(history, renamed, find_disputes(history), find_disputes(renamed))
    each_dispute_has_a_twin(renamed, history, find_disputes(renamed), find_disputes(history))
  }
}
