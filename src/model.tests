// A slow, plain account of the rules, written from their wording. It shares no code with the
// service.
import ./history { Revision }

// Replays the history, and returns who undid each revision.
pub fn undoers(history: [Revision]) -> List<Int?> {
  var undone_by = List<Int?>.filled(history.size, none), gone = Set<Int>()
  for revert, revision in history {
    restored = history[..revert].find_last_where(
      earlier => earlier.fingerprint == revision.fingerprint
    ) else continue
    var texts = List<Text>()
    for between in restored + 1..revert {
      if gone.has(between) { continue }
      gone.add(between)
      if not texts.has(history[between].fingerprint) { undone_by[between] = revert }
      texts.push(history[between].fingerprint)
    }
  }

  undone_by
}

fn times_reverted(history: [Revision], editor: Str, opponent: Str) -> Int {
  var reverts = List<Int>()
  for target, undoer in undoers(history) {
    if undoer is some(revert)
        and history[revert].editor == editor
        and history[target].editor == opponent {
      reverts.push_unique(revert)
    }
  }

  reverts.size
}

// Returns the rounds of each dispute.
pub fn rounds(history: [Revision]) -> List<Int> {
  editors = Set.of(history.map(revision => revision.editor)).keys()
  var found = List<Int>()
  for at, one in editors {
    for other in editors[..at] {
      both = min(times_reverted(history, one, other), times_reverted(history, other, one))
      if both >= 2 { found.push(both) }
    }
  }

  found
}
