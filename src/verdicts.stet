// Works out which ruling is in force on each of a page's disputes, and how many rounds it leaves
// open.
import ./disputes { Dispute }
import ./history { Alias, Sequence }

pub data Pair { first: Alias, second: Alias } where first < second

// `settled` has the number of the last revision that it covers.
pub type Verdict = settled(Sequence) | ignored | reopened

// What a ruling decides. With no `editors`, it's about the whole page. A page's decisions are
// listed oldest first, and numbered from 1.
pub data Decision { editors: Pair?, verdict: Verdict }
  where editors is not none or verdict is :settled(_)

pub fn Decision.covers(self, dispute: Dispute) -> Bool {
  pair = @editors else return true
  pair.first == dispute.first.editor and pair.second == dispute.second.editor
}

pub type Note = Text where it.size <= 1_000

// `by` is the moderator's name, which someone else may take once they've left.
pub data Ruling { decision: Decision, note: Note?, member_id: Text, by: Text, at: Moment }

pub fn Ruling.repeats(self, earlier: Ruling) -> Bool {
  @decision == earlier.decision and @note == earlier.note and @member_id == earlier.member_id
}

pub data InForce { number: Int, verdict: Verdict }

// `ruling` is the number of the one in force.
pub data Standing { open: Int, ruling: Int? }

// Returns the standing of each dispute. `sequences` has the number of the revision at each
// position.
pub fn find_standings(
  disputes: [Dispute],
  sequences: [Int],
  decisions: [Decision],
) -> List<Standing> {
  rulings = find_rulings_in_force(decisions)
  disputes.map(dispute => {
    ruling = rulings.on(dispute.first.editor, dispute.second.editor)
    Standing { open: open_rounds(dispute, sequences, ruling?.verdict), ruling: ruling?.number }
  })
}

fn open_rounds(dispute: Dispute, sequences: [Int], verdict: Verdict?) -> Int {
  match verdict {
    some(:settled(through)) => min(
      dispute.first.reverts.count(revert => sequences[revert] > through),
      dispute.second.reverts.count(revert => sequences[revert] > through),
    )
    some(:ignored) => 0
    some(:reopened) | none => dispute.rounds()
  }
}

// `on_others` is for the pairs that no ruling names.
data RulingsInForce { on_named: Map<(Str, Str), InForce>, on_others: InForce? }

fn RulingsInForce.on(self, first: Str, second: Str) -> InForce? {
  @on_named.get((first, second)) else @on_others
}

// Going from the latest ruling back takes one pass, however many pairs a whole-page ruling covers.
fn find_rulings_in_force(decisions: [Decision]) -> RulingsInForce {
  var on_named = Map<(Str, Str), InForce>()

  // Of the later rulings on the whole page, this is the first to settle it furthest.
  var furthest: InForce? = none
  for at, decision in reverse decisions {
    ruling = InForce { number: at + 1, verdict: decision.verdict }.followed_by(furthest)
    match decision.editors {
      some(pair) => if not on_named.has((pair.first, pair.second)) {
        on_named[(pair.first, pair.second)] = ruling
      }
      none => furthest = ruling
    }
  }

  RulingsInForce { on_named, on_others: furthest }
}

// Returns the ruling that's in force after this one, and then one on the whole page.
fn InForce.followed_by(self, whole_page: InForce?) -> InForce {
  later = whole_page else return self
  match (@verdict, later.verdict) {
    (:ignored, _) => self
    (:settled(own), :settled(through)) if own >= through => self
    else => later
  }
}
