// Tells editors who touch each other's work from those whose separate changes just overlap in time.
//
// The edits from a version to the revert that restores it make a circle. If an editor's work is
// separate from everyone else's, then whatever the others change in one gap between that editor's
// edits, they change back in another. So exactly one such gap shows that it isn't separate.
part proofs/tangles

import ./history { Revision }
import ./lineage { lists_restored, restores, same_text }

pub spec fn is_change_by(history: [Revision], editor: Str, at: Int) -> Bool {
  0 < at < history.size and history[at].editor == editor and not same_text(history, at - 1, at)
}

// It's a gap if an editor leaves one text, and next finds another.
pub spec fn gap(history: [Revision], left: Int, found: Int) -> Int {
  if same_text(history, left, found) { 0 } else { 1 }
}

pub spec data Trail { first: Int, last: Int, gaps: Int }

// Sums up the changes by `editor` in `version + 1..=end`, if there are any.
pub spec fn trail(history: [Revision], editor: Str, version: Int, end: Int) -> Trail? {
  decreases end - version

  if end <= version { return none }
  so_far = trail(history, editor, version, end - 1)
  if not is_change_by(history, editor, end) { return so_far }
  Trail { first, last, gaps } = so_far else return Trail { first: end, last: end, gaps: 0 }
  Trail { first, last: end, gaps: gaps + gap(history, last, end - 1) }
}

// `editor` begins or ends the circle from `version` to `revert`, and it shows that their work has
// crossed someone else's.
pub spec fn crosses(history: [Revision], editor: Str, version: Int, revert: Int) -> Bool {
  restores(history, revert, version)
    and (history[version + 1].editor == editor or history[revert].editor == editor)
    and has_one_gap(history, editor, version, revert)
}

pub spec fn has_one_gap(history: [Revision], editor: Str, version: Int, revert: Int) -> Bool {
  trail(history, editor, version, revert) is some(circle)
    and circle.gaps + gap(history, circle.last, circle.first - 1) == 1
}

// Since the version that `revert` restores, its editor is seen to have crossed someone's work.
pub spec fn is_untangled(history: [Revision], revert: Int) -> Bool {
  any version in 0..revert {
    restores(history, revert, version) and any to in 0..=revert {
      any from in version..to { crosses(history, history[revert].editor, from, to) }
    }
  }
}

// `target` is someone else's edit, and `revert` may only have withdrawn or remade its editor's own
// change.
pub spec fn is_tangled(history: [Revision], revert: Int, target: Int) -> Bool {
  0 <= target < revert < history.size
    and history[revert].editor != history[target].editor
    and not is_untangled(history, revert)
}

// Returns, for each revision, whether it may be counted as undoing other editors.
pub fn find_untangled(history: [Revision], restored: [Size?]) -> List<Bool> {
  proved require lists_restored(history, restored)
  claim result.size == history.size
  claim every revert in 0..history.size { result[revert] == is_untangled(history, revert) }

  var untangled = List.filled(history.size, false), works = Map<Str, Work>()
  for at in 1..history.size {
    invariant lists_work(history, works, at)
    invariant every revert in 0..history.size {
      untangled[revert] == (revert < at and is_untangled(history, revert))
    }

    if restored[at] == some(at - 1) { continue }
    edit work = works.get_or_insert(history[at].editor, Work {})
    work.add_change(history, at)

    version = restored[at] else continue
    work.close_circle(history, history[at].editor, version, at)
    untangled[at] = work.crossed_from is some(from) and from >= version

    opener = history[version + 1].editor[..]
    works[opener].close_circle(history, opener, version, at)
  }

  untangled
}

// `gaps` is a running count, from the editor's first change up to this one.
data Change { at: Size, gaps: Size }

// An editor's changes so far, and the latest version from which a circle shows them crossing.
data Work { changes: List<Change> = [], crossed_from: Size? = none }

fn Work.add_change(edit self, history: [Revision], at: Size) {
  proved require 0 < at < history.size and is_change_by(history, history[at].editor, at)
  proved require lists_changes(history, history[at].editor, @changes, at)
  claim lists_changes(history, history[at].editor, @changes, at + 1)

  gaps = match @changes.last() {
    some(last) => last.gaps + count_gap(history, last.at, at - 1)
    none => 0
  }

  @changes.push(Change { at, gaps })
}

fn Work.close_circle(edit self, history: [Revision], editor: Str, version: Size, revert: Size) {
  proved require version < revert < history.size
  proved require lists_changes(history, editor, @changes, revert + 1)
  claim @crossed_from
    == if has_one_gap(history, editor, version, revert) {
      some(max((old @crossed_from) else version, version))
    } else {
      old @crossed_from
    }

  (from, to) = (count_through(@changes, version), @changes.size)
  proof changes_give_the_trail(history, editor, @changes, revert + 1, version, revert, from, to)
  (first, last) = (@changes[from], @changes[to - 1])
  if last.gaps - first.gaps + count_gap(history, last.at, first.at - 1) == 1 {
    @crossed_from = max(@crossed_from else version, version)
  }
}

fn count_gap(history: [Revision], left: Int, found: Int) -> Size {
  if history[left].fingerprint == history[found].fingerprint { 0 } else { 1 }
}

// Counts the changes up to and including `end`. Most circles are short, so it searches from the
// back.
fn count_through(changes: [Change], end: Size) -> Size {
  claim result <= changes.size
  claim if are_in_order(changes) {
    every i in 0..changes.size { (i < result) == (changes[i].at <= end) }
  }

  var window = 1
  while window < changes.size and changes[changes.size - window].at > end { window *= 8 }
  start = max(changes.size - window, 0)
  start + changes[start..].partition_point(change => change.at <= end)
}

spec fn lists_work(history: [Revision], works: Map<Str, Work>, end: Int) -> Bool {
  every editor: Text {
    match works.get(editor) {
      some(work) => lists_changes(history, editor, work.changes, end)
        and is_latest_crossing(history, editor, work.crossed_from, end)
      none =>
        lists_changes(history, editor, [], end) and is_latest_crossing(history, editor, none, end)
    }
  }
}

// Of the circles that close before `end` and that `editor` crosses in, `latest` starts last.
spec fn is_latest_crossing(history: [Revision], editor: Str, latest: Size?, end: Int) -> Bool {
  (if latest is some(from) {
    any to in 0..end { crosses(history, editor, from, to) }
  })
    and every to in 0..end {
      every from in 0..to {
        if crosses(history, editor, from, to) { latest is some(last) and last >= from }
      }
    }
}

// `changes` has just the changes by `editor` before `end`, in order.
spec fn lists_changes(history: [Revision], editor: Str, changes: [Change], end: Int) -> Bool {
  (every change in changes { change.at < end and is_change_by(history, editor, change.at) })
    and (every at in 0..end {
      if is_change_by(history, editor, at) {
        any change in changes { change.at == at }
      }
    })
    and are_in_order(changes)
    and every i in 1..changes.size {
      changes[i].gaps == changes[i - 1].gaps + gap(history, changes[i - 1].at, changes[i].at - 1)
    }
}

spec fn are_in_order(changes: [Change]) -> Bool {
  every i in 0..changes.size {
    every j in 0..i { changes[j].at < changes[i].at }
  }
}

// A revision's real text, which the service never sees, split into one editor's part and the rest.
pub spec data SplitText { own: Text, rest: Text }

// In the edits `from + 1..=to`, `editor` changes only their own part of the page, and nobody else
// changes that part.
pub spec fn keeps_to_own_part(
  history: [Revision],
  editor: Str,
  texts: [SplitText],
  from: Int,
  to: Int,
) -> Bool {
  texts.size == history.size
    and 0 <= from
    and to < history.size
    and (every a in from..=to {
      every b in from..=to { same_text(history, a, b) == (texts[a] == texts[b]) }
    })
    and every at in from + 1..=to {
      if history[at].editor == editor {
        texts[at].rest == texts[at - 1].rest
      } else {
        texts[at].own == texts[at - 1].own
      }
    }
}

pub proof fn separate_work_never_crosses(
  history: [Revision],
  editor: Str,
  texts: [SplitText],
  from: Int,
  to: Int,
) {
  require keeps_to_own_part(history, editor, texts, from, to)

  claim every revert in from..=to {
    every version in from..revert { not crosses(history, editor, version, revert) }
  }

  prove every revert in from..=to {
    every version in from..revert {
      fits(trail(history, editor, version, revert), texts, version, revert)
    }
  }
}

pub proof fn undoing_the_last_edit_crosses(history: [Revision], revert: Int) {
  require restores(history, revert, revert - 2),
    history[revert].editor != history[revert - 1].editor

  claim crosses(history, history[revert].editor, revert - 2, revert)
  claim crosses(history, history[revert - 1].editor, revert - 2, revert)
}

// The revert changes the page, and is its editor's only change since the version that it restores.
pub proof fn an_ordinary_revert_is_untangled(history: [Revision], revert: Int, version: Int) {
  require restores(history, revert, version), version + 1 < revert
  require every at in version + 1..revert { not is_change_by(history, history[revert].editor, at) }

  claim is_untangled(history, revert)

  no_changes_leave_no_trail(history, history[revert].editor, version, revert - 1)
}
