import ./samples { history_of }

// Numbers the revisions 10, 20, 30 and so on.
fn numbered(words: Str) -> NumberedHistory {
  revisions = history_of(words)
  NumberedHistory { sequences: List.filled_by(revisions.size, at => (at + 1) * 10), revisions }
}

test "a side's evidence has its reverts in order, and only its opponent's edits" {
  [dispute] = report_disputes(numbered("cy:a ann:b di:c ann:d bo:a ann:d bo:a ann:d"))
    else panic("there's one")
  expect dispute.sides[1] == SideReport {
    editor: "bo",
    reverts: [
      RevertReport { sequence: 50, restored: 10, undid: [20, 40] },
      RevertReport { sequence: 70, restored: 50, undid: [60] },
    ],
  }
}

test "the longest dispute comes first, and ties go by alias" {
  history = numbered(
    "zed:a yul:b zed:a yul:b zed:a yul:b"
      + " ann:c bo:d ann:c bo:d ann:c bo:d"
      + " mo:e ned:f mo:e ned:f mo:e ned:f mo:e ned:f"
  )
  expect report_disputes(history).map(report => (report.rounds, report.sides[0].editor))
    == [(3, "mo"), (2, "ann"), (2, "yul")]
}
