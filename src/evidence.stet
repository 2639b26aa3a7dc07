// Puts the findings about a page as a moderator reads them, with sequence numbers for positions.
import json { Json }
import ./disputes { Side, find_disputes }
import ./history { NumberedHistory }
import ./lineage { find_restored, restores, same_text }
import ./undoing { find_undoers, undoes }

// `undid` has just the opponent's edits, though the revert may have undone other people's too.
pub data RevertReport is Json { sequence: Int, restored: Int, undid: List<Int> }
pub data SideReport is Json { editor: Text, reverts: List<RevertReport> }
pub data DisputeReport is Json { rounds: Int, sides: List<SideReport> }

// Lists the longest dispute first, and those that tie by their editors' aliases.
pub fn report_disputes(history: NumberedHistory) -> List<DisputeReport> {
  NumberedHistory { sequences, revisions } = history
  restored = find_restored(revisions)

  // The edits that each revert undid, by the revert and their editor.
  var undone = Map<(Size, Str), List<Int>>()
  for target, undoer in find_undoers(revisions) {
    revert = undoer else continue
    undone.get_or_insert((revert, revisions[target].editor), []).push(sequences[target])
  }

  var reports = List<DisputeReport>()
  for dispute in find_disputes(revisions) {
    sides = [(dispute.first, dispute.second), (dispute.second, dispute.first)].map(
      ((side, opponent)) => {
        reverts = side.reverts.keys().sorted().map(revert => RevertReport {
          sequence: sequences[revert],
          restored: sequences[restored[revert] else panic("a revert restores a revision")],
          undid: undone[(revert, opponent.editor)],
        })

        SideReport { editor: side.editor, reverts }
      }
    )

    reports.push(DisputeReport { rounds: dispute.rounds(), sides })
  }

  reports.sort_by(
    report => (-report.rounds, report.sides[0].editor[..], report.sides[1].editor[..])
  )
  reports
}

// `restored` is the latest earlier revision with the same text.
pub data RevisionReport {
  sequence: Int,
  editor: Text,
  fingerprint: Text,
  restored: Int?,
  undone_by: Int?,
}

pub RevisionReport is Json { writes_null = true }

pub spec fn describes_revision(history: NumberedHistory, report: RevisionReport, at: Int) -> Bool {
  NumberedHistory { sequences, revisions } = history
  0 <= at < revisions.size
    and report.sequence == sequences[at]
    and report.editor == revisions[at].editor
    and report.fingerprint == revisions[at].fingerprint
    and (match report.restored {
      some(sequence) => any version in 0..at {
        sequences[version] == sequence and restores(revisions, at, version)
      }
      none => every earlier in 0..at { not same_text(revisions, earlier, at) }
    })
    and match report.undone_by {
      some(sequence) => any revert in 0..revisions.size {
        sequences[revert] == sequence and undoes(revisions, revert, at)
      }
      none => every revert in 0..revisions.size { not undoes(revisions, revert, at) }
    }
}

// Reports on the revisions at the positions `start..end`.
pub fn report_revisions(history: NumberedHistory, start: Size, end: Size) -> List<RevisionReport> {
  require start <= end <= history.revisions.size
  claim result.size == end - start
  claim every i, report in result { describes_revision(history, report, start + i) }

  NumberedHistory { sequences, revisions } = history
  (restored, undoers) = (find_restored(revisions), find_undoers(revisions))
  var reports = List<RevisionReport>()
  for at in start..end {
    invariant reports.size == at - start
    invariant every i, report in reports { describes_revision(history, report, start + i) }

    reports.push(RevisionReport {
      sequence: sequences[at],
      editor: revisions[at].editor,
      fingerprint: revisions[at].fingerprint,
      restored: restored[at].map(version => sequences[version]),
      undone_by: undoers[at].map(revert => sequences[revert]),
    })
  }

  reports
}
