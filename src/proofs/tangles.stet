// Why the running counts give an editor's trail, and why separate work never has just one gap.
part of tangles

spec fn is_trail_of(summed: Trail?, changes: [Change], from: Int, to: Int) -> Bool {
  match summed {
    some(found) => 0 <= from < to <= changes.size
      and found.first == changes[from].at
      and found.last == changes[to - 1].at
      and found.gaps == changes[to - 1].gaps - changes[from].gaps
    none => from == to
  }
}

proof fn changes_give_the_trail(
  history: [Revision],
  editor: Str,
  changes: [Change],
  end: Int,
  version: Int,
  revert: Int,
  from: Int,
  to: Int,
) {
  require lists_changes(history, editor, changes, end), version <= revert < end
  require 0 <= from <= changes.size, 0 <= to <= changes.size
  require every i in 0..changes.size { (i < from) == (changes[i].at <= version) }
  require every i in 0..changes.size { (i < to) == (changes[i].at <= revert) }
  decreases revert - version

  claim is_trail_of(trail(history, editor, version, revert), changes, from, to)

  if version < revert {
    sooner = if is_change_by(history, editor, revert) { to - 1 } else { to }
    changes_give_the_trail(history, editor, changes, end, version, revert - 1, from, sooner)
  }
}

// An editor's own part changes only along their trail, and the rest changes only in its gaps.
spec fn fits(summed: Trail?, texts: [SplitText], version: Int, end: Int) -> Bool {
  0 <= version <= end < texts.size and match summed {
    some(found) => version < found.first <= found.last <= end
      and texts[found.first - 1].own == texts[version].own
      and texts[found.last].own == texts[end].own
      and found.gaps >= 0
      and if found.gaps <= 1 {
        (texts[found.first - 1].rest == texts[found.last].rest) == (found.gaps == 0)
      }
    none => texts[version].own == texts[end].own
  }
}

proof fn no_changes_leave_no_trail(history: [Revision], editor: Str, version: Int, end: Int) {
  require every at in version + 1..=end { not is_change_by(history, editor, at) }
  decreases end - version

  claim trail(history, editor, version, end) is none

  if version < end { no_changes_leave_no_trail(history, editor, version, end - 1) }
}
