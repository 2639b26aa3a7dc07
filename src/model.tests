// A slow, plain account of the rules, written from their wording. It shares no code with the
// service.
import ./history { Revision }

// Returns the changes that are in each revision's text, each named by the text that it first made.
fn contents(history: [Revision]) -> List<Set<Text>> {
  var found = List<Set<Text>>(), changes = Set<Text>()
  for at, revision in history {
    match history[..at].find_where(earlier => earlier.fingerprint == revision.fingerprint) {
      some(earlier) => changes = found[earlier]
      none => changes.add(revision.fingerprint)
    }

    found.push(changes)
  }

  found
}

// Replays the history, and returns who undid each revision.
pub fn undoers(history: [Revision]) -> List<Int?> {
  on_page = contents(history)
  var undone_by = List<Int?>.filled(history.size, none)
  for revert, revision in history {
    restored = history[..revert].find_last_where(
      earlier => earlier.fingerprint == revision.fingerprint
    ) else continue
    for between in restored + 1..revert {
      (own, put_back) = (history[between].fingerprint, revision.fingerprint)
      is_wiped_out = not on_page[between - 1].has(own)
        and on_page[between..revert].all(changes => changes.has(own))
        and not on_page[revert].has(own)
      took_it_off = on_page[restored..between].all(changes => changes.has(put_back))
        and not on_page[between].has(put_back)
      if undone_by[between] is none and (is_wiped_out or took_it_off) {
        undone_by[between] = revert
      }
    }
  }

  undone_by
}

fn times_reverted(history: [Revision], editor: Str, opponent: Str) -> Int {
  var reverts = List<Int>()
  for target, undoer in undoers(history) {
    if undoer is some(revert)
        and history[revert].editor == editor
        and history[target].editor == opponent {
      reverts.push_unique(revert)
    }
  }

  reverts.size
}

// Returns the rounds of each dispute.
pub fn rounds(history: [Revision]) -> List<Int> {
  editors = Set.of(history.map(revision => revision.editor)).keys()
  var found = List<Int>()
  for at, one in editors {
    for other in editors[..at] {
      both = min(times_reverted(history, one, other), times_reverted(history, other, one))
      if both >= 2 { found.push(both) }
    }
  }

  found
}
