// Puts the findings about a page as a moderator reads them, with sequence numbers for positions.
import json { Json }
import ./disputes { Side, find_disputes }
import ./history { NumberedHistory }
import ./lineage { find_restored }
import ./undoing { find_undoers }

// `undid` has just the opponent's edits, though the revert may have undone other people's too.
pub data RevertReport is Json { sequence: Int, restored: Int, undid: List<Int> }
pub data SideReport is Json { editor: Text, reverts: List<RevertReport> }
pub data DisputeReport is Json { rounds: Int, sides: List<SideReport> }

// Lists the longest dispute first, and those that tie by their editors' aliases.
pub fn report_disputes(history: NumberedHistory) -> List<DisputeReport> {
  NumberedHistory { sequences, revisions } = history
  restored = find_restored(revisions)

  // The edits that each revert undid, by the revert and their editor.
  var undone = Map<(Size, Str), List<Int>>()
  for target, undoer in find_undoers(revisions) {
    revert = undoer else continue
    undone.get_or_insert((revert, revisions[target].editor), []).push(sequences[target])
  }

  var reports = List<DisputeReport>()
  for dispute in find_disputes(revisions) {
    sides = [(dispute.first, dispute.second), (dispute.second, dispute.first)].map(
      ((side, opponent)) => {
        reverts = side.reverts.keys().sorted().map(revert => RevertReport {
          sequence: sequences[revert],
          restored: sequences[restored[revert] else panic("a revert restores a revision")],
          undid: undone[(revert, opponent.editor)],
        })

        SideReport { editor: side.editor, reverts }
      }
    )

    reports.push(DisputeReport { rounds: dispute.rounds(), sides })
  }

  reports.sort_by(
    report => (-report.rounds, report.sides[0].editor[..], report.sides[1].editor[..])
  )
  reports
}

// `restored` is the latest earlier revision with the same text.
pub data RevisionReport {
  sequence: Int,
  editor: Text,
  fingerprint: Text,
  restored: Int?,
  undone_by: Int?,
}

pub RevisionReport is Json { writes_null = true }

// Reports on the revisions at the positions `start..end`.
pub fn report_revisions(history: NumberedHistory, start: Size, end: Size) -> List<RevisionReport> {
  require start <= end <= history.revisions.size

  NumberedHistory { sequences, revisions } = history
  (restored, undoers) = (find_restored(revisions), find_undoers(revisions))
  var reports = List<RevisionReport>()
  for at in start..end {
    reports.push(RevisionReport {
      sequence: sequences[at],
      editor: revisions[at].editor,
      fingerprint: revisions[at].fingerprint,
      restored: restored[at].map(version => sequences[version]),
      undone_by: undoers[at].map(revert => sequences[revert]),
    })
  }

  reports
}
