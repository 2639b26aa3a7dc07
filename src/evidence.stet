// Puts the findings about a page as a moderator reads them, with sequence numbers for positions.
import json { Json }
import ./disputes { Side, find_disputes }
import ./history { NumberedHistory }
import ./undoing { find_restored, find_undoers }

// `undid` has just the opponent's edits, though the revert may have undone other people's too.
pub data RevertReport is Json { sequence: Int, restored: Int, undid: List<Int> }
pub data SideReport is Json { editor: Text, reverts: List<RevertReport> }
pub data DisputeReport is Json { rounds: Int, sides: List<SideReport> }

// Lists the longest dispute first, and those that tie by their editors' aliases.
pub fn report_disputes(history: NumberedHistory) -> List<DisputeReport> {
  NumberedHistory { sequences, revisions } = history
  restored = find_restored(revisions)

  // The edits that each revert undid, by the revert and their editor.
  var undone = Map<(Size, Str), List<Int>>()
  for target, undoer in find_undoers(revisions) {
    revert = undoer else continue
    undone.get_or_insert((revert, revisions[target].editor), []).push(sequences[target])
  }

  var reports = List<DisputeReport>()
  for dispute in find_disputes(revisions) {
    sides = [(dispute.first, dispute.second), (dispute.second, dispute.first)].map(
      ((side, opponent)) => {
        reverts = side.reverts.keys().sorted().map(revert => RevertReport {
          sequence: sequences[revert],
          restored: sequences[restored[revert] else panic("a revert restores a revision")],
          undid: undone[(revert, opponent.editor)],
        })

        SideReport { editor: side.editor, reverts }
      }
    )

    reports.push(DisputeReport { rounds: dispute.rounds(), sides })
  }

  reports.sort_by(
    report => (-report.rounds, report.sides[0].editor[..], report.sides[1].editor[..])
  )
  reports
}
