// Tells editors who touch each other's work from those whose separate changes just overlap in time.
import ./history { Revision }
import ./lineage { same_text }

// A revision's real text, which the service never sees, split into one editor's part and the rest.
pub spec data SplitText { own: Text, rest: Text }

// `editor` changes only their own part of the page, and nobody else changes that part.
pub spec fn keeps_to_own_part(history: [Revision], editor: Str, texts: [SplitText]) -> Bool {
  texts.size == history.size
    and (every a in 0..texts.size {
      every b in 0..texts.size { same_text(history, a, b) == (texts[a] == texts[b]) }
    })
    and every at in 1..texts.size {
      if history[at].editor == editor { texts[at].rest == texts[at - 1].rest } else { texts[at].own == texts[at - 1].own }
    }
}
