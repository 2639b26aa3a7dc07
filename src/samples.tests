// Histories for the tests.
import random
import ./history { Revision }

// Reads a history such as "ann:a bo:b ann:a", in which each word is an editor and a fingerprint.
pub fn history_of(words: Str) -> List<Revision> {
  words.words().map(word => {
    (editor, fingerprint) = word.cut(':')
    Revision { editor, fingerprint: fingerprint else panic("a word has no fingerprint") }
  })
}

// Few editors and few texts, so that most histories have disputes.
pub fn random_history(edit rng: random.Rng) -> List<Revision> {
  (editors, texts) = (2 + rng.below(3), 2 + rng.below(5))
  List.filled_by(1 + rng.below(40), _ => Revision {
    editor: "e{rng.below(editors)}",
    fingerprint: "t{rng.below(texts)}",
  })
}
