// Proves that the rankings give away no alias and no ruling. They're all that a member who isn't a
// moderator can read. Nothing calls this code.
part of state

// Replacing everything but the summaries makes no difference to the reply, with its order and its
// `next`. `fails nothing` rules out a refusal that depends on the rest. The summaries are made from
// the revisions, and renaming.stet covers that.
pub fn rankings_read_only_the_summaries(
  take state: State,
  take other: State,
  after: Place?,
  limit: Limit,
) -> ProofOnly<Bool> fails nothing {
  claim result

  before = rankings_reply(state, after, limit)
  replaced = State { ..other, summaries: take state.summaries }
  proof_only(identical(before, rankings_reply(replaced, after, limit)))
}

// A field that the rankings don't show could still get into their order or a cursor.
pub proof fn a_summary_has_only_its_score_and_counts(one: Summary, other: Summary) {
  require one.score == other.score, one.disputes == other.disputes, one.revisions == other.revisions

  claim identical(one, other)
}
