// Puts the findings about a page as a moderator reads them, with sequence numbers for positions.
import json { Json }
import ./disputes { Side, are_in_dispute, find_disputes, is_conflict, lists_its_reverts }
import ./history { NumberedHistory }
import ./lineage { find_restored, lists_restored, restores, same_text }
import ./rulings { Decision }
import ./standings { find_standings, stands_so, total_open }
import ./summaries { summarize }
import ./undoing { find_undoers, undoes }

// `undid` has just the opponent's edits, though the revert may have undone other people's too.
pub data RevertReport is Json { sequence: Int, restored: Int, undid: List<Int> }
pub data SideReport is Json { editor: Text, reverts: List<RevertReport> }

// `ruling` is the number of the one in force, and `open` is the rounds that it leaves open.
pub data DisputeReport { rounds: Int, open: Int, ruling: Int?, sides: List<SideReport> }
pub DisputeReport is Json { writes_null = true }

// The numbers of the edits by `opponent` that `revert` undid, among the first `end` revisions.
pub spec fn edits_undone(history: NumberedHistory, revert: Int, opponent: Str, end: Int) -> [Int] {
  decreases end

  if not (0 < end <= history.revisions.size) { return [] }
  (sooner, target) = (edits_undone(history, revert, opponent, end - 1), end - 1)
  if history.revisions[target].editor == opponent and undoes(history.revisions, revert, target) {
    sooner + [history.sequences[target]]
  } else {
    sooner
  }
}

pub spec fn describes_revert(
  history: NumberedHistory,
  report: RevertReport,
  revert: Int,
  opponent: Str,
) -> Bool {
  NumberedHistory { sequences, revisions } = history
  0 <= revert < revisions.size
    and report.sequence == sequences[revert]
    and report.undid == edits_undone(history, revert, opponent, revisions.size)
    and any version in 0..revert {
      report.restored == sequences[version] and restores(revisions, revert, version)
    }
}

// The side has each of its reverts of `opponent` once, in order, and no others.
pub spec fn describes_side(history: NumberedHistory, side: SideReport, opponent: Str) -> Bool {
  opaque

  any reverts: List<Size> {
    reverts.size == side.reverts.size
      and (every i in 1..reverts.size { reverts[i - 1] < reverts[i] })
      and (every revert: Size {
        reverts.has(revert) == is_conflict(history.revisions, revert, side.editor, opponent)
      })
      and every i, revert in reverts {
        describes_revert(history, side.reverts[i], revert, opponent)
      }
  }
}

pub spec fn describes_dispute(history: NumberedHistory, report: DisputeReport) -> Bool {
  [first, second] = report.sides else return false
  first.editor < second.editor
    and are_in_dispute(history.revisions, first.editor, second.editor)
    and describes_side(history, first, second.editor)
    and describes_side(history, second, first.editor)
    and report.rounds == min(first.reverts.size, second.reverts.size)
}

pub spec fn DisputeReport.is_between(self, one: Str, other: Str) -> Bool {
  @sides.size == 2 and @sides[0].editor == one and @sides[1].editor == other
}

// The longer dispute comes first, and those that tie go by their editors' aliases.
pub spec fn DisputeReport.comes_before(self, other: DisputeReport) -> Bool {
  @sides.size == 2
    and other.sides.size == 2
    and if @rounds != other.rounds {
      @rounds > other.rounds
    } else if @sides[0].editor != other.sides[0].editor {
      @sides[0].editor < other.sides[0].editor
    } else {
      @sides[1].editor < other.sides[1].editor
    }
}

pub fn report_disputes(history: NumberedHistory, decisions: [Decision]) -> List<DisputeReport> {
  claim every report in result { describes_dispute(history, report) }
  claim every one: Text {
    every other: Text {
      if one < other and are_in_dispute(history.revisions, one, other) {
        any report in result { report.is_between(one, other) }
      }
    }
  }

  claim every i in 0..result.size {
    every j in 0..i { result[j].comes_before(result[i]) }
  }

  // The reports add up to what the rankings say of the page.
  claim if summarize(history.revisions) returns summary {
    result.size == summary.disputes and result.sum(report => report.rounds) == summary.score
  }

  // Each has its own dispute's standing, and they add up to what the queue says of the page.
  claim if find_disputes(history.revisions) returns disputes {
    result.sum(report => report.open) == total_open(disputes, history.sequences, decisions)
      and every report in result {
        any dispute in disputes {
          report.is_between(dispute.first.editor, dispute.second.editor)
            and stands_so(dispute, history.sequences, decisions, report.open, report.ruling)
        }
      }
  }

  (restored, undone) = (find_restored(history.revisions), group_undone_edits(history))
  found = find_disputes(history.revisions)
  standings = find_standings(found, history.sequences, decisions)
  var reports = List<DisputeReport>()
  for at, dispute in found {
    invariant reports.size == at
    invariant every i in 0..at {
      describes_dispute(history, reports[i])
        and reports[i].is_between(found[i].first.editor, found[i].second.editor)
        and reports[i].open == standings[i].open
        and reports[i].ruling == standings[i].ruling
    }

    invariant reports.sum(report => report.rounds)
      == found[..at].sum(done => min(done.first.reverts.size, done.second.reverts.size))

    invariant reports.sum(report => report.open) == standings[..at].sum(done => done.open)

    first = report_side(history, restored, undone, dispute.first, dispute.second.editor)
    second = report_side(history, restored, undone, dispute.second, dispute.first.editor)
    reports.push(DisputeReport {
      rounds: dispute.rounds(),
      open: standings[at].open,
      ruling: standings[at].ruling,
      sides: [first, second],
    })
  }

  reports.sort_by(
    report => (-report.rounds, report.sides[0].editor[..], report.sides[1].editor[..])
  )
  reports
}

// Returns the edits that each revert undid, by the revert and their editor.
fn group_undone_edits(history: NumberedHistory) -> Map<(Size, Str), List<Int>> {
  claim groups_undone_edits(history, result, history.revisions.size)

  NumberedHistory { sequences, revisions } = history
  var undone = Map<(Size, Str), List<Int>>()
  for target, undoer in find_undoers(revisions) {
    invariant groups_undone_edits(history, undone, target)

    revert = undoer else continue
    undone.get_or_insert((revert, revisions[target].editor), []).push(sequences[target])
  }

  undone
}

spec fn groups_undone_edits(
  history: NumberedHistory,
  undone: Map<(Size, Str), List<Int>>,
  end: Int,
) -> Bool {
  every key: (Size, Text) {
    match undone.get((key.0, key.1)) {
      some(edits) => edits == edits_undone(history, key.0, key.1, end)
      none => edits_undone(history, key.0, key.1, end).is_empty()
    }
  }
}

fn report_side(
  history: NumberedHistory,
  restored: [Size?],
  undone: Map<(Size, Str), List<Int>>,
  side: Side,
  opponent: Str,
) -> SideReport {
  proved require lists_restored(history.revisions, restored)
  proved require groups_undone_edits(history, undone, history.revisions.size)
  proved require lists_its_reverts(history.revisions, side, opponent)
  claim result.editor == side.editor and result.reverts.size == side.reverts.size
  claim describes_side(history, result, opponent)

  positions = side.reverts.keys().sorted()
  reverts = positions.map(revert => RevertReport {
    sequence: history.sequences[revert],
    restored: history.sequences[restored[revert] else panic("a revert restores a revision")],
    undid: undone[(revert, opponent)],
  })

  prove every i in 1..positions.size { positions[i - 1] < positions[i] }
  prove every revert: Size { positions.has(revert) == side.reverts.has(revert) }
  SideReport { editor: side.editor, reverts }
}

// `restored` is the latest earlier revision with the same text.
pub data RevisionReport {
  sequence: Int,
  editor: Text,
  fingerprint: Text,
  restored: Int?,
  undone_by: Int?,
}

pub RevisionReport is Json { writes_null = true }

pub spec fn describes_revision(history: NumberedHistory, report: RevisionReport, at: Int) -> Bool {
  NumberedHistory { sequences, revisions } = history
  0 <= at < revisions.size
    and report.sequence == sequences[at]
    and report.editor == revisions[at].editor
    and report.fingerprint == revisions[at].fingerprint
    and (match report.restored {
      some(sequence) => any version in 0..at {
        sequences[version] == sequence and restores(revisions, at, version)
      }
      none => every earlier in 0..at { not same_text(revisions, earlier, at) }
    })
    and match report.undone_by {
      some(sequence) => any revert in 0..revisions.size {
        sequences[revert] == sequence and undoes(revisions, revert, at)
      }
      none => every revert in 0..revisions.size { not undoes(revisions, revert, at) }
    }
}

// Reports on the revisions at the positions `start..end`.
pub fn report_revisions(history: NumberedHistory, start: Size, end: Size) -> List<RevisionReport> {
  require start <= end <= history.revisions.size
  claim result.size == end - start
  claim every i, report in result { describes_revision(history, report, start + i) }

  NumberedHistory { sequences, revisions } = history
  (restored, undoers) = (find_restored(revisions), find_undoers(revisions))
  var reports = List<RevisionReport>()
  for at in start..end {
    invariant reports.size == at - start

    reports.push(RevisionReport {
      sequence: sequences[at],
      editor: revisions[at].editor,
      fingerprint: revisions[at].fingerprint,
      restored: restored[at].map(version => sequences[version]),
      undone_by: undoers[at].map(revert => sequences[revert]),
    })
  }

  reports
}
