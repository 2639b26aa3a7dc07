// What a moderator's ruling says.
import ./disputes { Dispute }
import ./history { Alias, Sequence }

pub data Pair { first: Alias, second: Alias } where first < second

// `settled` has the number of the last revision that it covers.
pub type Verdict = settled(Sequence) | ignored | reopened

// What a ruling decides. With no `editors`, it's about the whole page. A page's decisions are
// listed oldest first, and numbered from 1.
pub data Decision { editors: Pair?, verdict: Verdict }
  where editors is not none or verdict is :settled(_)

pub fn Decision.covers(self, dispute: Dispute) -> Bool {
  pair = @editors else return true
  pair.first == dispute.first.editor and pair.second == dispute.second.editor
}

pub type Note = Text where it.size <= 1_000

// `by` is the moderator's name, which someone else may take once they've left.
pub data Ruling { decision: Decision, note: Note?, member_id: Text, by: Text, at: Moment }

pub fn Ruling.repeats(self, earlier: Ruling) -> Bool {
  @decision == earlier.decision and @note == earlier.note and @member_id == earlier.member_id
}
