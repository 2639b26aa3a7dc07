// Proves that the rankings give away no alias. They're all that a member who isn't a moderator can
// read. Nothing calls this code.
part of state

// Only the revisions and the rulings have aliases, and replacing them all makes no difference to
// the reply. `fails nothing` rules out a refusal that depends on them. The summaries are made from
// them, and renaming.stet covers that, apart from the closed rounds, which the reply doesn't show.
pub fn rankings_ignore_the_revisions(
  edit state: State,
  other: State,
  wanted: Wanted,
) -> ProofOnly<Bool> fails nothing {
  claim result

  before = rankings_reply(state, wanted)
  state.revisions = copy other.revisions
  state.rulings = copy other.rulings
  proof_only(identical(before, rankings_reply(state, wanted)))
}
