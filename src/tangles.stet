// Tells editors who touch each other's work from those whose separate changes just overlap in time.
//
// The edits from a version to the revert that restores it make a circle. If an editor's work is
// separate from everyone else's, then whatever the others change in one gap between that editor's
// edits, they change back in another. So exactly one such gap shows that it isn't separate.
part proofs/tangles

import ./history { Revision }
import ./lineage { lists_restored, restores, same_text }

pub spec fn is_change_by(history: [Revision], editor: Str, at: Int) -> Bool {
  0 < at < history.size and history[at].editor == editor and not same_text(history, at - 1, at)
}

// It's a gap if an editor leaves one text, and next finds another.
pub spec fn gap(history: [Revision], left: Int, found: Int) -> Int {
  if same_text(history, left, found) { 0 } else { 1 }
}

pub spec data Trail { first: Int, last: Int, gaps: Int }

// Sums up the changes by `editor` in `version + 1..=end`, if there are any.
pub spec fn trail(history: [Revision], editor: Str, version: Int, end: Int) -> Trail? {
  decreases end - version

  if end <= version { return none }
  so_far = trail(history, editor, version, end - 1)
  if not is_change_by(history, editor, end) { return so_far }
  Trail { first, last, gaps } = so_far else return Trail { first: end, last: end, gaps: 0 }
  Trail { first, last: end, gaps: gaps + gap(history, last, end - 1) }
}

// The circle that `revert` closes shows that the work of `editor` has crossed someone else's.
pub spec fn crosses(history: [Revision], editor: Str, revert: Int) -> Bool {
  any version in 0..revert {
    restores(history, revert, version)
      and trail(history, editor, version, revert) is some(circle)
      and circle.gaps + gap(history, circle.last, circle.first - 1) == 1
  }
}

pub spec fn has_crossed(history: [Revision], editor: Str, revert: Int) -> Bool {
  crosses(history, editor, revert) or any own in 0..=revert {
    is_change_by(history, editor, own) and crosses(history, editor, own)
  }
}

// For all that has been shown, these two editors only made and withdrew their own changes.
pub spec fn is_tangled(history: [Revision], revert: Int, target: Int) -> Bool {
  0 <= target < revert < history.size
    and history[revert].editor != history[target].editor
    and not has_crossed(history, history[revert].editor, revert)
    and not has_crossed(history, history[target].editor, revert)
}

// `gaps` is a running count, from the editor's first change up to this one.
pub data Change { at: Size, gaps: Size }

// An editor's changes, and the first of them that crossed someone else's work.
pub data Work { changes: List<Change> = [], first_crossing: Size? = none }

pub fn work_by_editor(history: [Revision], restored: [Size?]) -> Map<Str, Work> {
  proved require lists_restored(history, restored)
  claim lists_work(history, result, history.size)

  var works = Map<Str, Work>()
  for at in 1..history.size {
    invariant lists_work(history, works, at)

    if restored[at] == some(at - 1) { continue }
    works.get_or_insert(history[at].editor, Work {}).add(history, restored, at)
  }

  works
}

fn Work.add(edit self, history: [Revision], restored: [Size?], at: Size) {
  proved require lists_restored(history, restored) and 0 < at < history.size
  proved require is_change_by(history, history[at].editor, at)
  proved require is_work_of(history, history[at].editor, self, at)
  claim is_work_of(history, history[at].editor, self, at + 1)

  gaps = match @changes.last() {
    some(last) => last.gaps + count_gap(history, last.at, at - 1)
    none => 0
  }

  @changes.push(Change { at, gaps })
  prove lists_changes(history, history[at].editor, @changes, at + 1)
  if @first_crossing is none and is_crossing(history, restored, @changes, at) {
    @first_crossing = at
  }
}

fn count_gap(history: [Revision], left: Int, found: Int) -> Size {
  if history[left].fingerprint == history[found].fingerprint { 0 } else { 1 }
}

fn is_crossing(history: [Revision], restored: [Size?], changes: [Change], revert: Size) -> Bool {
  proved require lists_restored(history, restored)
  claim every editor: Text {
    every end in revert + 1..=history.size {
      if lists_changes(history, editor, changes, end) { result == crosses(history, editor, revert) }
    }
  }

  version = restored[revert] else return false
  to = count_through(changes, revert)
  from = count_through(changes[..to], version)
  prove every editor: Text {
    every end in revert + 1..=history.size {
      if lists_changes(history, editor, changes, end) {
        is_trail_of(trail(history, editor, version, revert), changes, from, to)
      }
    }
  } by {
    changes_give_the_trail(history, editor, changes, end, version, revert, from, to)
  }

  if from == to { return false }
  (first, last) = (changes[from], changes[to - 1])
  last.gaps - first.gaps + count_gap(history, last.at, first.at - 1) == 1
}

// Counts the changes up to and including `end`. Most circles are short, so it searches from the
// back.
fn count_through(changes: [Change], end: Size) -> Size {
  claim result <= changes.size
  claim if are_in_order(changes) {
    every i in 0..changes.size { (i < result) == (changes[i].at <= end) }
  }

  var window = 1
  while window < changes.size and changes[changes.size - window].at > end { window *= 8 }
  start = max(changes.size - window, 0)
  start + changes[start..].partition_point(change => change.at <= end)
}

// Returns whether `revert` may be held against the editor of `target`.
pub fn is_settled(
  history: [Revision],
  restored: [Size?],
  works: Map<Str, Work>,
  revert: Size,
  target: Size,
) -> Bool {
  proved require lists_restored(history, restored) and lists_work(history, works, history.size)
  require target < revert
  claim result == not is_tangled(history, revert, target)

  (editor, other) = (history[revert].editor[..], history[target].editor[..])
  editor == other
    or is_known_to_cross(history, restored, works, editor, revert)
    or is_known_to_cross(history, restored, works, other, revert)
}

fn is_known_to_cross(
  history: [Revision],
  restored: [Size?],
  works: Map<Str, Work>,
  editor: Str,
  revert: Size,
) -> Bool {
  proved require lists_restored(history, restored) and lists_work(history, works, history.size)
  require revert < history.size
  claim result == has_crossed(history, editor, revert)

  work = works.get(editor) else return false
  (work.first_crossing is some(first) and first <= revert)
    or is_crossing(history, restored, work.changes, revert)
}

pub spec fn lists_work(history: [Revision], works: Map<Str, Work>, end: Int) -> Bool {
  every editor: Text {
    match works.get(editor) {
      some(work) => is_work_of(history, editor, work, end)
      none => every at in 0..end { not is_change_by(history, editor, at) }
    }
  }
}

pub spec fn is_work_of(history: [Revision], editor: Str, work: Work, end: Int) -> Bool {
  lists_changes(history, editor, work.changes, end)
    and (if work.first_crossing is some(first) {
      first < end and is_change_by(history, editor, first) and crosses(history, editor, first)
    })
    and every own in 0..(work.first_crossing else end) {
      not (is_change_by(history, editor, own) and crosses(history, editor, own))
    }
}

// `changes` has just the changes by `editor` before `end`, in order.
pub spec fn lists_changes(history: [Revision], editor: Str, changes: [Change], end: Int) -> Bool {
  (every change in changes { change.at < end and is_change_by(history, editor, change.at) })
    and (every at in 0..end {
      if is_change_by(history, editor, at) {
        any change in changes { change.at == at }
      }
    })
    and are_in_order(changes)
    and every i in 1..changes.size {
      changes[i].gaps == changes[i - 1].gaps + gap(history, changes[i - 1].at, changes[i].at - 1)
    }
}

pub spec fn are_in_order(changes: [Change]) -> Bool {
  every i in 0..changes.size {
    every j in 0..i { changes[j].at < changes[i].at }
  }
}

// A revision's real text, which the service never sees, split into one editor's part and the rest.
pub spec data SplitText { own: Text, rest: Text }

// In the edits `from + 1..=to`, `editor` changes only their own part of the page, and nobody else
// changes that part.
pub spec fn keeps_to_own_part(
  history: [Revision],
  editor: Str,
  texts: [SplitText],
  from: Int,
  to: Int,
) -> Bool {
  texts.size == history.size
    and 0 <= from
    and to < history.size
    and (every a in from..=to {
      every b in from..=to { same_text(history, a, b) == (texts[a] == texts[b]) }
    })
    and every at in from + 1..=to {
      if history[at].editor == editor {
        texts[at].rest == texts[at - 1].rest
      } else {
        texts[at].own == texts[at - 1].own
      }
    }
}

pub proof fn separate_work_never_crosses(
  history: [Revision],
  editor: Str,
  texts: [SplitText],
  from: Int,
  to: Int,
) {
  require keeps_to_own_part(history, editor, texts, from, to)

  claim every revert in from..=to {
    every version in from..revert {
      not (restores(history, revert, version) and crosses(history, editor, revert))
    }
  }

  prove every revert in from..=to {
    every version in from..revert {
      fits(trail(history, editor, version, revert), texts, version, revert)
    }
  }
}

pub proof fn undoing_the_last_edit_crosses(history: [Revision], revert: Int) {
  require restores(history, revert, revert - 2),
    history[revert].editor != history[revert - 1].editor

  claim crosses(history, history[revert].editor, revert)
}
