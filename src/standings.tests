import random
import ./disputes { find_disputes }
import ./history { Sequence }
import ./model
import ./rulings { Pair }
import ./samples { history_of, random_decision, random_history }

fn on_pair(verdict: Verdict) -> Decision {
  Decision { editors: Pair { first: "ann", second: "bo" }, verdict }
}

fn on_page(through: Sequence) -> Decision { Decision { editors: none, verdict: :settled(through) } }

// The revisions are numbered 10, 20, 30 and so on.
fn standing_in(words: Str, decisions: [Decision]) -> Standing {
  history = history_of(words)
  sequences = List.filled_by(history.size, at => (at + 1) * 10)
  [only] = find_standings(find_disputes(history), sequences, decisions) else panic("there's one")
  only
}

// Ann's reverts are 40, 60 and 80, and Bo's are 30, 50, 70 and 90.
fn standing(decisions: [Decision]) -> Standing {
  standing_in("cy:a" + " ann:b bo:a".repeat(4), decisions)
}

test "a settled dispute has the rounds that both sides fought after it" {
  expect [10, 30, 40, 50, 60, 70, 80, 90].map(
    through => standing([on_pair(:settled(through))]).open
  ) == [3, 3, 2, 2, 1, 1, 0, 0]
}

test "a revert after a settlement counts, even if it undoes an edit from before it" {
  // At 80 Ann undoes Bo's 70, and at 110 Bo wipes out her 80, along with other people's edits.
  words = "cy:a" + " ann:b bo:a".repeat(3) + " ann:b di:c ed:d bo:a"
  expect standing_in(words, [on_pair(:settled(70))]).open == 1
}

test "a pair's latest ruling is in force, even if it settles less" {
  expect standing([]) == Standing { open: 3, ruling: none }
  expect standing([on_pair(:ignored)]) == Standing { open: 0, ruling: 1 }
  expect standing([on_pair(:ignored), on_pair(:reopened)]) == Standing { open: 3, ruling: 2 }
  expect standing([on_pair(:ignored), on_pair(:settled(50))]) == Standing { open: 2, ruling: 2 }
  expect standing([on_page(90), on_pair(:settled(50))]) == Standing { open: 2, ruling: 2 }
}

test "settling the page passes over a pair that's then ignored, or settled at least as far" {
  expect standing([on_pair(:ignored), on_page(50)]) == Standing { open: 0, ruling: 1 }
  expect standing([on_pair(:settled(50)), on_page(50)]) == Standing { open: 2, ruling: 1 }
  expect standing([on_pair(:settled(50)), on_page(60)]) == Standing { open: 1, ruling: 2 }
  expect standing([on_page(60), on_page(60), on_page(50)]) == Standing { open: 1, ruling: 1 }
  expect standing([on_page(90), on_pair(:reopened), on_page(50)]) == Standing { open: 2, ruling: 3 }
}

test "the standings agree with the model" (seed: u64) {
  var rng = random.new(seed)
  history = random_history(edit rng)
  sequences = List.filled_by(history.size, at => at * 3)
  decisions = List.filled_by(rng.below(10), _ => random_decision(edit rng, sequences))
  found = find_disputes(history)
  expect find_standings(found, sequences, decisions) == found.map(dispute => {
    model.standing(history, sequences, decisions, dispute.first.editor, dispute.second.editor)
  })
}
