// Scores a page by its disputes.
import server/store
import ./disputes { Dispute, are_in_dispute, find_disputes }
import ./history { Revision }

// All that the rankings say about a page. It names nobody, and rulings have no bearing on it.
pub data Summary { score: Int, disputes: Size, revisions: Size }

// The release that brought rulings kept the rounds that they'd closed here, and its rows still have
// to be read. Open rounds now have a table of their own, which a start fills in.
pub Summary is store.Row { removed = ["closed"] }

// Says what a history's summary should be, for the claims and the tests. The server calls `tally`.
pub fn summarize(history: [Revision]) -> Summary {
  claim result.score == find_disputes(history)
    .sum(dispute => min(dispute.first.reverts.size, dispute.second.reverts.size))
  claim result.score >= 0
  claim (result.score > 0) == any one: Text {
    any other: Text { are_in_dispute(history, one, other) }
  }

  claim result.disputes == find_disputes(history).size and result.revisions == history.size
  claim result.score >= 2 * result.disputes and (result.disputes > 0) == (result.score > 0)

  tally(find_disputes(history), history.size)
}

// This takes disputes that are already found, since that's most of the work of scoring a page, and
// its sides and open rounds need them too.
pub fn tally(disputes: [Dispute], revisions: Size) -> Summary {
  Summary { score: disputes.sum(dispute => dispute.rounds()), disputes: disputes.size, revisions }
}
