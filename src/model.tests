// A slow, plain account of the rules, written from their wording. It shares no code with the
// service.
import ./history { Revision }
import ./rulings { Decision, Verdict }
import ./standings { Standing }

// Returns the changes that are in each revision's text, each named by the text that it first made.
fn contents(history: [Revision]) -> List<Set<Text>> {
  var found = List<Set<Text>>(), changes = Set<Text>()
  for at, revision in history {
    match history[..at].find_where(earlier => earlier.fingerprint == revision.fingerprint) {
      some(earlier) => changes = found[earlier]
      none => changes.add(revision.fingerprint)
    }

    found.push(changes)
  }

  found
}

fn restored_by(history: [Revision], revert: Int) -> Int? {
  history[..revert].find_last_where(earlier => earlier.fingerprint == history[revert].fingerprint)
}

// Going round from the restored version to the revert, and on to that version again, the editor
// just once finds a text other than the one that they left.
fn shows_crossing(history: [Revision], editor: Str, revert: Int) -> Bool {
  restored = restored_by(history, revert) else return false
  var found = List<Text>(), left = List<Text>(), gaps = 0
  for at in restored + 1..=revert {
    if history[at].editor == editor and history[at].fingerprint != history[at - 1].fingerprint {
      found.push(history[at - 1].fingerprint)
      left.push(history[at].fingerprint)
    }
  }

  for i, text in left {
    if text != found[(i + 1) % found.size] { gaps += 1 }
  }

  gaps == 1
}

// The revert's own circle shows its editor crossing someone's work, or one inside it does that they
// began or ended.
fn is_clear(history: [Revision], restored: Int, revert: Int) -> Bool {
  editor = history[revert].editor
  for end in restored..=revert {
    start = restored_by(history, end) else continue
    is_theirs = history[start + 1].editor == editor or history[end].editor == editor
    if start >= restored and is_theirs and shows_crossing(history, editor, end) { return true }
  }

  false
}

// Replays the history, and returns who undid each revision.
pub fn undoers(history: [Revision]) -> List<Int?> {
  on_page = contents(history)
  var undone_by = List<Int?>.filled(history.size, none)
  for revert, revision in history {
    restored = restored_by(history, revert) else continue
    counts_against_others = is_clear(history, restored, revert)
    for between in restored + 1..revert {
      if history[between].editor != revision.editor and not counts_against_others { continue }

      (own, put_back) = (history[between].fingerprint, revision.fingerprint)
      is_wiped_out = not on_page[between - 1].has(own)
        and on_page[between..revert].all(changes => changes.has(own))
        and not on_page[revert].has(own)
      took_it_off = on_page[restored..between].all(changes => changes.has(put_back))
        and not on_page[between].has(put_back)
        and not on_page[revert - 1].has(put_back)
      if undone_by[between] is none and (is_wiped_out or took_it_off) {
        undone_by[between] = revert
      }
    }
  }

  undone_by
}

fn reverts_of(history: [Revision], editor: Str, opponent: Str) -> List<Int> {
  var reverts = List<Int>()
  for target, undoer in undoers(history) {
    if undoer is some(revert)
        and history[revert].editor == editor
        and history[target].editor == opponent {
      reverts.push_unique(revert)
    }
  }

  reverts
}

// Returns the rounds of each dispute.
pub fn rounds(history: [Revision]) -> List<Int> {
  editors = Set.of(history.map(revision => revision.editor)).keys()
  var found = List<Int>()
  for at, one in editors {
    for other in editors[..at] {
      both = min(reverts_of(history, one, other).size, reverts_of(history, other, one).size)
      if both >= 2 { found.push(both) }
    }
  }

  found
}

// Returns the editors who are a side in at least one dispute, in order.
pub fn sides(history: [Revision]) -> List<Text> {
  editors = Set.of<Text>(history.map(revision => revision.editor)).keys().sorted()
  editors.filter(
    one => editors.any(
      other => one != other
        and reverts_of(history, one, other).size >= 2
        and reverts_of(history, other, one).size >= 2
    )
  )
}

pub fn open_rounds(history: [Revision], sequences: [Int], decisions: [Decision]) -> Int {
  editors = Set.of(history.map(revision => revision.editor)).keys()
  var open = 0
  for at, one in editors {
    for other in editors[..at] {
      open += standing(history, sequences, decisions, one, other).open
    }
  }

  open
}

// Replays the rulings for one pair of editors.
pub fn standing(
  history: [Revision],
  sequences: [Int],
  decisions: [Decision],
  one: Str,
  other: Str,
) -> Standing {
  var ruling: Int? = none, verdict = Verdict.reopened
  for at, decision in decisions {
    applies = match (decision.editors, verdict, decision.verdict) {
      (some(pair), _, _) => [one, other].has(pair.first) and [one, other].has(pair.second)
      (none, :settled(so_far), :settled(through)) => so_far < through
      (none, _, _) => verdict is not :ignored
    }

    if applies {
      ruling = at + 1
      verdict = decision.verdict
    }
  }

  (ones, others) = (reverts_of(history, one, other), reverts_of(history, other, one))
  if ones.size < 2 or others.size < 2 or verdict is :ignored { return Standing { open: 0, ruling } }
  last_closed = if verdict is :settled(through) { through } else { -1 }
  open = min(
    ones.filter(revert => sequences[revert] > last_closed).size,
    others.filter(revert => sequences[revert] > last_closed).size,
  )
  Standing { open, ruling }
}
