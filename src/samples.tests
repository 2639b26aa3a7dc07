// Histories and rulings for the tests.
import random
import ./history { Revision }
import ./rulings { Decision, Pair }

// Reads a history such as "ann:a bo:b ann:a", in which each word is an editor and a fingerprint.
pub fn history_of(words: Str) -> List<Revision> {
  words.words().map(word => {
    (editor, fingerprint) = word.cut(':')
    Revision { editor, fingerprint: fingerprint else panic("a word has no fingerprint") }
  })
}

// Few editors and few texts, so that most histories have disputes.
pub fn random_history(edit rng: random.Rng) -> List<Revision> {
  (editors, texts) = (2 + rng.below(3), 2 + rng.below(5))
  List.filled_by(1 + rng.below(40), _ => Revision {
    editor: "e{rng.below(editors)}",
    fingerprint: "t{rng.below(texts)}",
  })
}

// It's about the editors of a `random_history`.
pub fn random_decision(edit rng: random.Rng, sequences: [Int]) -> Decision {
  first = rng.below(2)
  editors = Pair { first: "e{first}", second: "e{first + 1 + rng.below(2)}" }
  through = sequences[rng.below(sequences.size)]
  match rng.below(6) {
    0 => Decision { editors, verdict: :ignored }
    1 => Decision { editors, verdict: :reopened }
    2 | 3 => Decision { editors, verdict: :settled(through) }
    else => Decision { editors: none, verdict: :settled(through) }
  }
}
