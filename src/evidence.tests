import random
import ./history { Revision }
import ./model
import ./samples { history_of, random_history }

// Numbers the revisions 10, 20, 30 and so on.
fn numbered(revisions: List<Revision>) -> NumberedHistory {
  NumberedHistory { sequences: List.filled_by(revisions.size, at => (at + 1) * 10), revisions }
}

test "a side's evidence has its reverts in order, and only its opponent's edits" {
  [dispute] = report_disputes(
    numbered(history_of("cy:a ann:b di:c ann:d bo:a ann:d bo:a ann:d")),
    [],
  ) else panic("there's one")
  expect dispute.sides[1] == SideReport {
    editor: "bo",
    reverts: [
      RevertReport { sequence: 50, restored: 10, undid: [20, 40] },
      RevertReport { sequence: 70, restored: 50, undid: [60] },
    ],
  }
}

test "the longest dispute comes first, and ties go by alias" {
  history = history_of(
    "zed:a yul:b zed:a yul:b zed:a yul:b"
      + " ann:c bo:d ann:c bo:d ann:c bo:d"
      + " mo:e ned:f mo:e ned:f mo:e ned:f mo:e ned:f"
  )
  expect report_disputes(numbered(history), [])
      .map(report => (report.rounds, report.sides[0].editor))
    == [(3, "mo"), (2, "ann"), (2, "yul")]
}

test "the reports agree with the model, and with each other" (seed: u64) {
  var rng = random.new(seed)
  revisions = random_history(edit rng)
  history = numbered(revisions)
  reports = report_revisions(history, 0, revisions.size)
  expect reports.map(report => report.undone_by)
    == model.undoers(revisions).map(undoer => undoer.map(at => (at + 1) * 10))

  disputes = report_disputes(history, [])
  expect disputes.map(dispute => dispute.rounds) == model.rounds(revisions).sorted().reversed()
  for dispute in disputes {
    for at, side in dispute.sides {
      opponent = dispute.sides[1 - at].editor
      expected = reports.filter_map(revert => {
        undid = reports.filter(
          report => report.editor == opponent and report.undone_by == some(revert.sequence)
        )
        if revert.editor != side.editor or undid.is_empty() { return none }
        RevertReport {
          sequence: revert.sequence,
          restored: try revert.restored,
          undid: undid.map(report => report.sequence),
        }
      })

      expect side.reverts == expected
    }
  }
}
