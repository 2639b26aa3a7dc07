// Proves that the rankings give away no alias and no ruling. They're all that a member who isn't a
// moderator can read. Nothing calls this code.
import ./paging { Place }
import ./queries { Limit }
import ./routes/rankings { rankings_reply }
import ./state { State }
import ./summaries { Summary }

// Two stores with the same summaries give the same reply, with its order and its `next`, whatever
// else they hold. `fails nothing` rules out a refusal that depends on the rest. The summaries are
// made from the revisions, and renaming.stet covers that.
pub fn rankings_read_only_the_summaries(
  one: State,
  other: State,
  after: Place?,
  limit: Limit,
) -> ProofOnly<Bool> fails nothing {
  claim if one.has_same_summaries(other) { result }

  (ones, others) = (rankings_reply(one, after, limit), rankings_reply(other, after, limit))
  proof_only(identical(ones, others))
}

// A field that the rankings don't show could still get into their order or a cursor.
pub proof fn a_summary_has_only_its_score_and_counts(one: Summary, other: Summary) {
  require one.score == other.score, one.disputes == other.disputes, one.revisions == other.revisions

  claim identical(one, other)
}
