// Proves that nobody is put in a dispute just for undoing their own work, or for cleaning up.
import ./disputes { are_in_dispute, is_conflict }
import ./history { Revision }
import ./lineage { builds_on, restores }
import ./tangles { SplitText, is_change_by, keeps_to_own_part }
import ./undoing { undoes }

// An editor who's only ever counted as undoing their own edits is in no dispute. That count can be
// wrong about one who has just crossed someone's work. See "Tangled histories" in README.md.
pub proof fn undoing_only_your_own_edits_is_no_dispute(
  history: [Revision],
  editor: Str,
  other: Str,
) {
  require every revert in 0..history.size {
    every target in 0..revert {
      if history[revert].editor == editor and undoes(history, revert, target) {
        history[target].editor == editor
      }
    }
  }

  claim not are_in_dispute(history, editor, other) and not are_in_dispute(history, other, editor)
}

// A cleaner is in no dispute with someone who's never counted as undoing them. That count can be
// wrong about an editor who has just crossed someone's work. See "Tangled histories" in README.md.
pub proof fn one_way_cleanup_is_no_dispute(history: [Revision], cleaner: Str, other: Str) {
  require every revert in 0..history.size {
    every target in 0..revert {
      if history[revert].editor == other and undoes(history, revert, target) {
        history[target].editor != cleaner
      }
    }
  }

  claim not are_in_dispute(history, cleaner, other) and not are_in_dispute(history, other, cleaner)
}

// `editor` has brought back a text that was last on the page before some change by `other`.
pub spec fn goes_back_past(history: [Revision], editor: Str, other: Str) -> Bool {
  any revert in 0..history.size {
    history[revert].editor == editor and any version in 0..revert {
      restores(history, revert, version)
        and any at in version + 1..revert { is_change_by(history, other, at) }
    }
  }
}

// An editor who never goes back past a change by `other` is in no dispute with them. That covers
// one who only goes back past their own changes, and a vandal whose every text is new, however
// often they're cleaned up after. It's put in terms of fingerprints, so it doesn't rest on what
// "undoes" means.
pub proof fn a_dispute_takes_going_back_both_ways(history: [Revision], editor: Str, other: Str) {
  require not goes_back_past(history, editor, other)

  claim every revert in 0..history.size { not is_conflict(history, revert, editor, other) }
  claim not are_in_dispute(history, editor, other) and not are_in_dispute(history, other, editor)

  prove every revert in 0..history.size {
    every target in 0..revert {
      if undoes(history, revert, target) {
        history[revert].editor != editor or history[target].editor != other
      }
    }
  } by {
    undoing.an_undoer_goes_back_past_the_edit(history, revert, target)
  }
}

// A revert counts against nobody else if, since the version that it restores, its editor has kept
// to their own part of the page. That holds whatever they did before, and whatever others do to the
// rest. It's put in terms of the page's real texts, so it doesn't rest on what "undoes" means.
pub proof fn withdrawing_your_own_change_is_no_conflict(
  history: [Revision],
  revert: Int,
  version: Int,
  editor: Str,
  other: Str,
  texts: [SplitText],
) {
  require restores(history, revert, version)
  require keeps_to_own_part(history, editor, texts, version, revert)

  claim not is_conflict(history, revert, editor, other)

  tangles.separate_work_never_crosses(history, editor, texts, version, revert)
}

// An editor who always keeps to their own part of the page is in no dispute, whatever others do.
pub proof fn separate_changes_are_no_dispute(
  history: [Revision],
  editor: Str,
  other: Str,
  texts: [SplitText],
) {
  require keeps_to_own_part(history, editor, texts, 0, history.size - 1)

  claim every revert in 0..history.size { not is_conflict(history, revert, editor, other) }
  claim not are_in_dispute(history, editor, other)

  tangles.separate_work_never_crosses(history, editor, texts, 0, history.size - 1)
}

// Each of this editor's edits leaves a text that the page already built on, so it adds nothing.
pub spec fn only_takes_changes_off(history: [Revision], editor: Str) -> Bool {
  every at in 1..history.size {
    if history[at].editor == editor { builds_on(history, at - 1, at) }
  }
}

// Two editors who both only take changes off the page are never counted as undoing each other.
pub proof fn cleaners_never_undo_each_other(history: [Revision], one: Str, other: Str) {
  require only_takes_changes_off(history, one), only_takes_changes_off(history, other)

  claim every revert in 0..history.size { not is_conflict(history, revert, one, other) }
}
