// Histories for the tests.
import ./history { Revision }

// Reads a history such as "ann:a bo:b ann:a", in which each word is an editor and a fingerprint.
pub fn history_of(words: Str) -> List<Revision> {
  words.words().map(word => {
    (editor, fingerprint) = word.cut(':')
    Revision { editor, fingerprint: fingerprint else panic("a word has no fingerprint") }
  })
}
