// Works out which edits were undone, and by which reverts. Revisions are named here by their
// positions in the page's history.
part proofs/undoing

import ./history { Revision }
import ./lineage {
  Node, builds_on, find_restored, is_built_on, is_tree_of, restores, same_text, tree_of,
}
import ./tangles { find_untangled, is_tangled }

// A revision's text stays on the page while later ones build on it. The first that doesn't removes
// it.
pub spec fn removes(history: [Revision], remover: Int, version: Int) -> Bool {
  0 <= version < remover < history.size
    and not builds_on(history, remover, version)
    and every since in version..remover { builds_on(history, since, version) }
}

// `target` added something, which `revert` removed. An edit that changed nothing, or just withdrew
// or cleaned up a change, has nothing of its own to lose.
pub spec fn wipes_out(history: [Revision], revert: Int, target: Int) -> Bool {
  removes(history, revert, target) and target > 0 and not builds_on(history, target - 1, target)
}

// `revert` restores a version that `target` removed. If the page already builds on that text again,
// then it's already back, and `revert` only takes off what's on top.
pub spec fn puts_back(history: [Revision], revert: Int, target: Int) -> Bool {
  target < revert and not builds_on(history, revert - 1, revert) and any version in 0..target {
    restores(history, revert, version) and removes(history, target, version)
  }
}

pub spec fn reverses(history: [Revision], revert: Int, target: Int) -> Bool {
  (wipes_out(history, revert, target) or puts_back(history, revert, target))
    and not is_tangled(history, revert, target)
}

// Several reverts may reverse an edit, but only the first of them undoes it.
pub spec fn undoes(history: [Revision], revert: Int, target: Int) -> Bool {
  reverses(history, revert, target)
    and every sooner in 0..revert { not reverses(history, sooner, target) }
}

// Returns, for each revision, the one that removed its text.
fn find_removers(history: [Revision], tree: [Node]) -> List<Size?> {
  proved require tree.size == history.size and is_tree_of(history, tree)
  claim result.size == history.size
  claim every version in 0..history.size {
    is_remover_so_far(history, result[version], version, history.size)
  }

  var removers = List<Size?>.filled(history.size, none)

  // The revisions whose texts are still on the page. Each builds on the ones before it, so those
  // that a revert removes are at the end.
  var on_page = List<Size>()
  for at in 0..history.size {
    invariant removers.size == history.size and is_stack_on_page(on_page, removers, at)
    invariant every version in 0..history.size {
      is_remover_so_far(history, removers[version], version, at)
    }

    while on_page.last() is some(last) and not is_built_on(history, tree, at, last) {
      invariant every version in 0..history.size {
        is_remover_so_far(history, removers[version], version, at)
          or (removers[version] == some(at) and removes(history, at, version))
      }

      removers[last] = at
      _ = on_page.pop()
    }

    prove every version in on_page { builds_on(history, at, version) } by {
      lineage.building_on_is_transitive(history, at, on_page[on_page.size - 1], version)
    }

    on_page.push(at)
  }

  removers
}

spec fn is_stack_on_page(on_page: [Size], removers: [Size?], end: Int) -> Bool {
  end <= removers.size
    and (every i in 0..on_page.size {
      every j in 0..i { on_page[j] < on_page[i] }
    })
    and (every target in on_page { target < end and removers[target] is none })
    and (every target in 0..end { removers[target] is not none or on_page.has(target) })
}

spec fn is_remover_so_far(history: [Revision], remover: Size?, version: Int, end: Int) -> Bool {
  match remover {
    some(revert) => revert < end and removes(history, revert, version)
    none => every since in version..end { builds_on(history, since, version) }
  }
}

// Returns, for each revision, the revert that undid it.
pub fn find_undoers(history: [Revision]) -> List<Size?> {
  claim result.size == history.size
  claim every undoer in result {
    if undoer is some(revert) { revert < history.size }
  }

  claim every target in 0..history.size {
    every revert in 0..history.size {
      (result[target] == some(revert)) == undoes(history, revert, target)
    }
  }

  restored = find_restored(history)
  tree = tree_of(history, restored)
  removers = find_removers(history, tree)
  untangled = find_untangled(history, restored)

  // An edit that added something is undone when that's wiped out.
  var undoers = List<Size?>.filled(history.size, none)
  for target in 1..history.size {
    invariant every done in 0..history.size {
      if done < target {
        is_undoer_so_far(history, undoers[done], done, 0)
      } else {
        undoers[done] is none
      }
    }

    revert = removers[target] else continue
    if not is_built_on(history, tree, target - 1, target)
        and may_undo(history, untangled, revert, target) {
      undoers[target] = revert
    }
  }

  // One that removed a text is undone when that's put back, unless it was wiped out sooner.
  for revert in 0..history.size {
    invariant every target in 0..history.size {
      is_undoer_so_far(history, undoers[target], target, revert)
    }

    version = restored[revert] else continue
    target = removers[version] else continue
    if target < revert
        and not is_built_on(history, tree, revert - 1, revert)
        and may_undo(history, untangled, revert, target) {
      undoers[target] = min(undoers[target] else revert, revert)
    }
  }

  undoers
}

fn may_undo(history: [Revision], untangled: [Bool], revert: Size, target: Size) -> Bool {
  untangled[revert] or history[revert].editor == history[target].editor
}

// `undoer` is the first revert to reverse `target`, leaving out texts put back from `end` on.
spec fn is_undoer_so_far(history: [Revision], undoer: Size?, target: Int, end: Int) -> Bool {
  (if undoer is some(revert) { revert < history.size and reverses(history, revert, target) })
    and every sooner in 0..(undoer else history.size) {
      if reverses(history, sooner, target) {
        sooner >= end and not wipes_out(history, sooner, target)
      }
    }
}

pub proof fn an_edit_is_undone_at_most_once(
  history: [Revision],
  target: Int,
  first: Int,
  second: Int,
) {
  require undoes(history, first, target), undoes(history, second, target)

  claim first == second
}

pub proof fn an_edit_that_changed_nothing_is_never_undone(
  history: [Revision],
  revert: Int,
  target: Int,
) {
  require same_text(history, target - 1, target)

  claim not undoes(history, revert, target)
}

// The text of `revert` was on the page before `target`, and hasn't been since.
pub proof fn an_undoer_goes_back_past_the_edit(history: [Revision], revert: Int, target: Int) {
  require undoes(history, revert, target)

  claim target < revert and any version in 0..target { restores(history, revert, version) }

  if wipes_out(history, revert, target) {
    prove builds_on(history, revert - 1, target) and lineage.origin(history, revert) < revert
    prove every since in target..revert { not same_text(history, since, revert) } by {
      prove builds_on(history, since, target)
    }

    version =
      range_list(0, revert).find_last_where(earlier => same_text(history, earlier, revert)) else 0
    prove restores(history, revert, version)
  }
}

pub proof fn the_edit_after_a_restored_version_is_undone(
  history: [Revision],
  revert: Int,
  version: Int,
) {
  require restores(history, revert, version), version + 1 < revert
  require every sooner in 0..=revert { not is_tangled(history, sooner, version + 1) }

  // This leaves out an edit that took the text off, if a later text has brought it back already.
  require builds_on(history, version + 1, version) or not builds_on(history, revert - 1, revert)

  claim any undoer in 0..=revert { undoes(history, undoer, version + 1) }

  target = version + 1
  if builds_on(history, target, version) {
    lineage.a_base_is_older(history, target, version)
    prove not builds_on(history, version, target) and not builds_on(history, revert, target)
    remover = range_list(0, revert)
        .find_where(at => at >= target and not builds_on(history, at, target))
      else revert
    a_reversed_edit_is_undone(history, remover, target)
  } else {
    // The edit took the version's text off, and `revert` puts it back.
    a_reversed_edit_is_undone(history, revert, target)
  }
}

// The claims below are put in terms of fingerprints, so they don't rest on what "builds on" means.
// Here `revert` is the first to bring back a text that's older than the new edit `target`.
pub proof fn going_back_past_a_new_edit_undoes_it(history: [Revision], revert: Int, target: Int) {
  require 0 <= target < revert < history.size, not is_tangled(history, revert, target)
  require lineage.origin(history, revert) < target
  require every since in target..revert { lineage.origin(history, since) >= target }

  claim undoes(history, revert, target)

  newer_texts_build_on(history, target, revert)
  lineage.a_base_is_older(history, revert, target)
}

// In each round, one editor adds a change to the page's first text, and another removes it. Then a
// removal undoes its own round's addition, an addition undoes the last removal of the same change,
// and nothing else is undone, whatever rounds come in between.
pub proof fn interleaved_rounds_stay_apart(history: [Revision], revert: Int, target: Int) {
  require every at in 0..history.size { same_text(history, 0, at) == (at % 2 == 0) }
  require every at in 1..history.size {
    if at % 2 == 0 { history[at].editor != history[at - 1].editor }
  }

  require 0 < target < revert < history.size

  claim undoes(history, revert, target)
    == if target % 2 == 1 { revert == target + 1 } else { restores(history, revert, target - 1) }

  prove every at in 0..history.size {
    every base in 0..history.size {
      builds_on(history, at, base) == (base % 2 == 0 or same_text(history, at, base))
    }
  }

  removal = target + target % 2
  tangles.undoing_the_last_edit_crosses(history, removal)
  prove every later in 0..history.size {
    reverses(history, later, target)
      == if target % 2 == 1 { later == target + 1 } else { restores(history, later, target - 1) }
  } by {
    a_repeated_addition_is_no_tangle(history, later, target)
  }
}
