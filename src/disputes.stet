// Finds the editors who keep undoing each other on a page.
import ./history { Revision }
import ./undoing { find_undoers, undoes }

// Each side of a dispute has made at least this many reverts of the other.
const min_rounds = 2

// `reverts` has the position of each revision in which this editor undid their opponent.
pub data Side { editor: Text, reverts: Set<Size> }
pub data Dispute { first: Side, second: Side }

// A revert only makes a round if the other side has one to match it, so one-way cleanup adds
// nothing.
pub fn Dispute.rounds(self) -> Size { min(@first.reverts.size, @second.reverts.size) }

// In `revert`, `editor` undid an edit by `opponent`, who is someone else.
pub spec fn is_conflict(history: [Revision], revert: Int, editor: Str, opponent: Str) -> Bool {
  editor != opponent
    and 0 <= revert < history.size
    and history[revert].editor == editor
    and any target in 0..revert {
      history[target].editor == opponent and undoes(history, revert, target)
    }
}

pub spec fn undoes_repeatedly(history: [Revision], editor: Str, opponent: Str) -> Bool {
  any later in 0..history.size {
    is_conflict(history, later, editor, opponent)
      and any sooner in 0..later { is_conflict(history, sooner, editor, opponent) }
  }
}

pub spec fn are_in_dispute(history: [Revision], one: Str, other: Str) -> Bool {
  undoes_repeatedly(history, one, other) and undoes_repeatedly(history, other, one)
}

pub spec fn is_in_a_dispute(history: [Revision], editor: Str) -> Bool {
  any opponent: Text { are_in_dispute(history, editor, opponent) }
}

pub spec fn lists_its_reverts(history: [Revision], side: Side, opponent: Str) -> Bool {
  every revert: Size {
    side.reverts.has(revert) == is_conflict(history, revert, side.editor, opponent)
  }
}

// Returns the reverts by which one editor undid another, keyed by those two in that order.
fn find_conflicts(history: [Revision]) -> Map<(Str, Str), Set<Size>> {
  claim every pair: (Text, Text) {
    every revert: Size {
      has_revert(result, pair.0, pair.1, revert) == is_conflict(history, revert, pair.0, pair.1)
    }
  }

  var conflicts = Map<(Str, Str), Set<Size>>()
  undoers = find_undoers(history)
  for target, undoer in undoers {
    invariant every pair: (Text, Text) {
      every revert: Size {
        has_revert(conflicts, pair.0, pair.1, revert)
          == (pair.0 != pair.1
            and revert < history.size
            and history[revert].editor == pair.0
            and any done in 0..target {
              history[done].editor == pair.1 and undoers[done] == some(revert)
            })
      }
    }

    revert = undoer else continue
    (editor, opponent) = (history[revert].editor[..], history[target].editor[..])
    if editor != opponent {
      conflicts.get_or_insert((editor, opponent), Set()).add(revert)
    }
  }

  conflicts
}

spec fn has_revert(
  conflicts: Map<(Str, Str), Set<Size>>,
  editor: Str,
  opponent: Str,
  revert: Size,
) -> Bool {
  conflicts.get((editor, opponent)) is some(reverts) and reverts.has(revert)
}

// Returns each pair of editors once, with the lower alias first.
pub fn find_disputes(history: [Revision]) -> List<Dispute> {
  // Each side has all of its reverts of the other, and no others.
  claim every dispute in result {
    lists_its_reverts(history, dispute.first, dispute.second.editor)
      and lists_its_reverts(history, dispute.second, dispute.first.editor)
  }

  claim every dispute in result {
    dispute.first.editor < dispute.second.editor and dispute.rounds() >= 2
  }

  // Every dispute that's listed is real, none is missed, and none is listed twice.
  claim every dispute in result {
    are_in_dispute(history, dispute.first.editor, dispute.second.editor)
  }

  claim every one: Text {
    every other: Text {
      if one < other and are_in_dispute(history, one, other) {
        any dispute in result {
          dispute.first.editor == one and dispute.second.editor == other
        }
      }
    }
  }

  claim every i in 0..result.size {
    every j in 0..i {
      result[i].first.editor != result[j].first.editor
        or result[i].second.editor != result[j].second.editor
    }
  }

  conflicts = find_conflicts(history)
  prove every pair: (Text, Text) {
    is_repeated(conflicts, pair.0, pair.1) == undoes_repeatedly(history, pair.0, pair.1)
  } by {
    two_reverts_are_repeated(history, conflicts, pair.0, pair.1)
  }

  var disputes = List<Dispute>()
  for (editor, opponent), reverts in conflicts {
    invariant every dispute in disputes {
      is_repeated(conflicts, dispute.first.editor, dispute.second.editor)
        and is_repeated(conflicts, dispute.second.editor, dispute.first.editor)
        and not _rest.has((dispute.first.editor, dispute.second.editor))
    }

    invariant every pair: (Text, Text) {
      if pair.0 < pair.1
          and is_repeated(conflicts, pair.0, pair.1)
          and is_repeated(conflicts, pair.1, pair.0)
          and not _rest.has((pair.0, pair.1)) {
        any dispute in disputes {
          dispute.first.editor == pair.0 and dispute.second.editor == pair.1
        }
      }
    }

    invariant every i in 0..disputes.size {
      every j in 0..i {
        disputes[i].first.editor != disputes[j].first.editor
          or disputes[i].second.editor != disputes[j].second.editor
      }
    }

    if editor > opponent or reverts.size < min_rounds { continue }
    replies = conflicts.get((opponent, editor)) else continue
    if replies.size < min_rounds { continue }
    disputes.push(Dispute {
      first: Side { editor, reverts },
      second: Side { editor: opponent, reverts: replies },
    })
  }

  disputes
}

spec fn is_repeated(conflicts: Map<(Str, Str), Set<Size>>, editor: Str, opponent: Str) -> Bool {
  conflicts.get((editor, opponent)) is some(reverts) and reverts.size >= 2
}

proof fn two_reverts_are_repeated(
  history: [Revision],
  conflicts: Map<(Str, Str), Set<Size>>,
  editor: Str,
  opponent: Str,
) {
  require every revert: Size {
    has_revert(conflicts, editor, opponent, revert)
      == is_conflict(history, revert, editor, opponent)
  }

  claim is_repeated(conflicts, editor, opponent) == undoes_repeatedly(history, editor, opponent)

  // The set's first two members are the two reverts that "repeatedly" asks for.
  if conflicts.get((editor, opponent)) is some(reverts) and reverts.size >= 2 {
    (a, b) = (reverts.keys()[0], reverts.keys()[1])
    prove a != b
      and is_conflict(history, a, editor, opponent)
      and is_conflict(history, b, editor, opponent)
  }
}

pub spec fn names(disputes: [Dispute], editor: Str) -> Bool {
  any dispute in disputes {
    dispute.first.editor == editor or dispute.second.editor == editor
  }
}

pub fn find_sides(disputes: [Dispute]) -> Set<Str> {
  claim every editor: Text { result.has(editor) == names(disputes, editor) }

  var editors = Set<Str>()
  for dispute in disputes {
    editors.add(dispute.first.editor)
    editors.add(dispute.second.editor)
  }

  editors
}
