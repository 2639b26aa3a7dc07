// Works out which edits were undone, and by which reverts. Revisions are named here by their
// positions in the page's history.
import ./history { Revision }
import ./lineage { find_restored, same_text }

// The text of `revert` was on the page before `target`, and hasn't been since.
pub spec fn goes_back_past(history: [Revision], revert: Int, target: Int) -> Bool {
  target < revert
    and (any earlier in 0..target { same_text(history, earlier, revert) })
    and (every since in target..revert { not same_text(history, since, revert) })
}

// Several reverts may go back past an edit, but only the first of them removes it.
pub spec fn removes(history: [Revision], revert: Int, target: Int) -> Bool {
  goes_back_past(history, revert, target)
    and every sooner in 0..revert { not goes_back_past(history, sooner, target) }
}

// If a revert removes several revisions with the same text, it undoes only the first. The others
// changed nothing, or just cleaned up after someone else, so they had nothing of their own to lose.
pub spec fn undoes(history: [Revision], revert: Int, target: Int) -> Bool {
  removes(history, revert, target) and every earlier in 0..target {
    not (same_text(history, earlier, target) and removes(history, revert, earlier))
  }
}

// Returns, for each revision, the revert that removed it.
fn find_removers(history: [Revision]) -> List<Size?> {
  claim result.size == history.size
  claim every remover in result {
    if remover is some(revert) { revert < history.size }
  }

  claim every target in 0..history.size {
    every revert in 0..history.size {
      (result[target] == some(revert)) == removes(history, revert, target)
    }
  }

  var removers = List<Size?>.filled(history.size, none)
  var standing = List<Size>()  // Each revision leaves this at most once, so the work is linear.
  for at, restored in find_restored(history) {
    invariant every target in 0..history.size {
      is_remover_so_far(history, removers[target], target, at)
    }

    if restored is some(version) { remove_after(version, at, edit standing, edit removers) }
    standing.push(at)
  }

  removers
}

// Has `revert` remove the revisions after `version` that are still standing.
fn remove_after(
  version: Size,
  revert: Size,
  edit standing: List<Size>,
  edit removers: List<Size?>,
) {
  proved require revert <= removers.size and is_stack_of_standing(standing, removers, revert)
  claim removers.size == (old removers).size and is_stack_of_standing(standing, removers, revert)
  claim every target in 0..removers.size {
    removers[target]
      == if version < target < revert and (old removers)[target] is none {
        some(revert)
      } else {
        (old removers)[target]
      }
  }

  while standing.last() is some(last) and last > version {
    invariant every target in 0..removers.size {
      removers[target] == (old removers)[target]
        or (version < target < revert
          and (old removers)[target] is none
          and removers[target] == some(revert))
    }

    removers[last] = revert
    _ = standing.pop()
  }
}

spec fn is_stack_of_standing(standing: [Size], removers: [Size?], end: Int) -> Bool {
  end <= removers.size
    and (every i in 0..standing.size {
      every j in 0..i { standing[j] < standing[i] }
    })
    and (every target in standing { target < end and removers[target] is none })
    and (every target in 0..end { removers[target] is not none or standing.has(target) })
}

spec fn is_remover_so_far(history: [Revision], remover: Size?, target: Int, end: Int) -> Bool {
  match remover {
    some(revert) => revert < end and removes(history, revert, target)
    none => every revert in 0..end { not goes_back_past(history, revert, target) }
  }
}

// Returns, for each revision, the revert that undid it.
pub fn find_undoers(history: [Revision]) -> List<Size?> {
  claim result.size == history.size
  claim every undoer in result {
    if undoer is some(revert) { revert < history.size }
  }

  claim every target in 0..history.size {
    every revert in 0..history.size {
      (result[target] == some(revert)) == undoes(history, revert, target)
    }
  }

  var undoers = List<Size?>(), removed_texts = Set<(Size, Str)>()
  removers = find_removers(history)
  for target, remover in removers {
    invariant undoers.size == target
    invariant every done in 0..target {
      every revert in 0..history.size {
        (undoers[done] == some(revert)) == undoes(history, revert, done)
      }
    }

    invariant every done in 0..target {
      if removers[done] is some(revert) { removed_texts.has((revert, history[done].fingerprint)) }
    }

    invariant every removed in removed_texts {
      any done in 0..target {
        removers[done] == some(removed.0) and history[done].fingerprint == removed.1
      }
    }

    if remover is some(revert) and not removed_texts.has((revert, history[target].fingerprint)) {
      removed_texts.add((revert, history[target].fingerprint))
      undoers.push(revert)
    } else {
      undoers.push(none)
    }
  }

  undoers
}

pub proof fn an_edit_is_undone_at_most_once(
  history: [Revision],
  target: Int,
  first: Int,
  second: Int,
) {
  require undoes(history, first, target), undoes(history, second, target)

  claim first == second
}

pub proof fn an_edit_that_changed_nothing_is_never_undone(
  history: [Revision],
  revert: Int,
  target: Int,
) {
  require same_text(history, target - 1, target)

  claim not undoes(history, revert, target)
}
