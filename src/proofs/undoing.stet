// Lemmas for the claims about which edits are undone.
part of undoing

proof fn a_reversed_edit_is_undone(history: [Revision], revert: Int, target: Int) {
  require reverses(history, revert, target)

  claim any undoer in 0..=revert { undoes(history, undoer, target) }
}

proof fn newer_texts_build_on(history: [Revision], base: Int, end: Int) {
  require 0 <= base < end <= history.size
  require every since in base..end { lineage.origin(history, since) >= base }
  decreases end

  claim every since in base..end { builds_on(history, since, base) }

  if base < end - 1 { newer_texts_build_on(history, base, end - 1) }
}

// An editor who adds a change again has either made no edit since its last removal, or has taken
// part in a round since then.
proof fn a_repeated_addition_is_no_tangle(history: [Revision], revert: Int, removal: Int) {
  require every at in 0..history.size { same_text(history, 0, at) == (at % 2 == 0) }
  require every at in 1..history.size {
    if at % 2 == 0 { history[at].editor != history[at - 1].editor }
  }

  claim if removal % 2 == 0 and restores(history, revert, removal - 1) {
    not is_tangled(history, revert, removal)
  }

  if removal % 2 == 0
      and restores(history, revert, removal - 1)
      and history[revert].editor != history[removal].editor {
    editor = history[revert].editor
    match range_list(0, revert).find_where(at => at > removal and history[at].editor == editor) {
      some(own) => tangles.undoing_the_last_edit_crosses(history, own + own % 2)
      none => tangles.an_ordinary_revert_is_untangled(history, revert, removal - 1)
    }
  }
}
