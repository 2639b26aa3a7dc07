// Works out which ruling is in force on each of a page's disputes, and how many rounds it leaves
// open.
part proofs/standings

import ./disputes { Dispute, Side }
import ./rulings { Decision, Verdict }

pub data InForce { number: Int, verdict: Verdict }

// `ruling` is the number of the one in force.
pub data Standing { open: Int, ruling: Int? }

// Whether a decision applies to a pair who have `so_far` in force.
pub spec fn applies(decision: Decision, so_far: Verdict?, first: Str, second: Str) -> Bool {
  if decision.editors is some(pair) { return pair.first == first and pair.second == second }
  match (so_far, decision.verdict) {
    (some(:ignored), _) => false
    (some(:settled(own)), :settled(through)) => own < through
    else => true
  }
}

// The number of the latest of the first `end` decisions that applies to the pair, or 0 if none
// does.
pub spec fn latest_to_apply(decisions: [Decision], end: Int, first: Str, second: Str) -> Int {
  decreases end

  claim 0 <= result <= decisions.size and result <= max(end, 0)

  claim if result > 0 and decisions[result - 1].editors is some(pair) {
    pair.first == first and pair.second == second
  }

  if not (0 < end <= decisions.size) { return 0 }
  sooner = latest_to_apply(decisions, end - 1, first, second)
  if applies(decisions[end - 1], verdict_of(decisions, sooner), first, second) {
    end
  } else {
    sooner
  }
}

pub spec fn verdict_of(decisions: [Decision], number: Int) -> Verdict? {
  if 0 < number <= decisions.size { decisions[number - 1].verdict } else { none }
}

pub spec fn number_in_force(decisions: [Decision], dispute: Dispute) -> Int {
  latest_to_apply(decisions, decisions.size, dispute.first.editor, dispute.second.editor)
}

pub spec fn reverts_after(side: Side, sequences: [Int], through: Int) -> Int {
  side.reverts.keys().count(revert => revert < sequences.size and sequences[revert] > through)
}

pub spec fn rounds_left_open(dispute: Dispute, sequences: [Int], verdict: Verdict?) -> Int {
  claim 0 <= result <= min(dispute.first.reverts.size, dispute.second.reverts.size)

  match verdict {
    some(:settled(through)) => min(
      reverts_after(dispute.first, sequences, through),
      reverts_after(dispute.second, sequences, through),
    )
    some(:ignored) => 0
    some(:reopened) | none => min(dispute.first.reverts.size, dispute.second.reverts.size)
  }
}

pub spec fn open_in(dispute: Dispute, sequences: [Int], decisions: [Decision]) -> Int {
  rounds_left_open(dispute, sequences, verdict_of(decisions, number_in_force(decisions, dispute)))
}

pub spec fn total_open(disputes: [Dispute], sequences: [Int], decisions: [Decision]) -> Int {
  disputes.sum(dispute => open_in(dispute, sequences, decisions))
}

pub spec fn stands_so(
  dispute: Dispute,
  sequences: [Int],
  decisions: [Decision],
  open: Int,
  ruling: Int?,
) -> Bool {
  open == open_in(dispute, sequences, decisions) and match ruling {
    some(number) => number > 0 and number == number_in_force(decisions, dispute)
    none => number_in_force(decisions, dispute) == 0
  }
}

// Returns the standing of each dispute. `sequences` has the number of the revision at each
// position.
pub fn find_standings(
  disputes: [Dispute],
  sequences: [Int],
  decisions: [Decision],
) -> List<Standing> {
  claim result.size == disputes.size
  claim every at, dispute in disputes {
    stands_so(dispute, sequences, decisions, result[at].open, result[at].ruling)
  }

  claim result.sum(standing => standing.open) == total_open(disputes, sequences, decisions)

  rulings = find_rulings_in_force(decisions)
  disputes.map(dispute => {
    ruling = rulings.on(dispute.first.editor, dispute.second.editor)
    Standing { open: open_rounds(dispute, sequences, ruling?.verdict), ruling: ruling?.number }
  })
}

fn open_rounds(dispute: Dispute, sequences: [Int], verdict: Verdict?) -> Int {
  claim result == rounds_left_open(dispute, sequences, verdict)

  match verdict {
    some(:settled(through)) => min(
      dispute.first.reverts.count(revert => sequences[revert] > through),
      dispute.second.reverts.count(revert => sequences[revert] > through),
    )
    some(:ignored) => 0
    some(:reopened) | none => dispute.rounds()
  }
}

// `on_others` is for the pairs that no ruling names.
data RulingsInForce { on_named: Map<(Str, Str), InForce>, on_others: InForce? }

fn RulingsInForce.on(self, first: Str, second: Str) -> InForce? {
  @on_named.get((first, second)) else @on_others
}

// Going from the latest ruling back takes one pass, however many pairs a whole-page ruling covers.
fn find_rulings_in_force(decisions: [Decision]) -> RulingsInForce {
  claim every pair: (Text, Text) {
    is_numbered(
      result.on(pair.0, pair.1),
      decisions,
      latest_to_apply(decisions, decisions.size, pair.0, pair.1),
    )
  }

  var on_named = Map<(Str, Str), InForce>()

  // Of the later rulings on the whole page, this is the first to settle it furthest.
  var furthest: InForce? = none
  for at, decision in reverse decisions {
    invariant furthest is none or is_settlement_after(furthest, decisions, at)
    invariant every pair: (Text, Text) {
      last = latest_to_apply(decisions, decisions.size, pair.0, pair.1)
      match on_named.get((pair.0, pair.1)) {
        some(known) => is_numbered(known, decisions, last)
        none =>
          last == overruled(decisions, latest_to_apply(decisions, at, pair.0, pair.1), furthest)
      }
    }

    ruling = InForce { number: at + 1, verdict: decision.verdict }.followed_by(furthest)
    match decision.editors {
      some(pair) => if not on_named.has((pair.first, pair.second)) {
        on_named[(pair.first, pair.second)] = ruling
      }
      none => furthest = ruling
    }
  }

  RulingsInForce { on_named, on_others: furthest }
}

// Returns the ruling that's in force after this one, and then one on the whole page.
fn InForce.followed_by(self, whole_page: InForce?) -> InForce {
  later = whole_page else return self
  match (@verdict, later.verdict) {
    (:ignored, _) => self
    (:settled(own), :settled(through)) if own >= through => self
    else => later
  }
}

pub proof fn all_rounds_start_open(disputes: [Dispute], sequences: [Int], decisions: [Decision]) {
  require decisions.is_empty()

  claim total_open(disputes, sequences, decisions)
    == disputes.sum(dispute => min(dispute.first.reverts.size, dispute.second.reverts.size))
}

// Whatever else has been ruled, a pair who were never ignored can't go on fighting unseen.
pub proof fn a_resumed_fight_is_open(
  dispute: Dispute,
  sequences: [Int],
  decisions: [Decision],
  one: Size,
  other: Size,
) {
  require dispute.first.reverts.has(one), dispute.second.reverts.has(other)
  require one < sequences.size, other < sequences.size
  require every decision in decisions {
    not decision.covers(dispute) or match decision.verdict {
      :settled(through) => through < sequences[one] and through < sequences[other]
      :ignored => false
      :reopened => true
    }
  }

  claim open_in(dispute, sequences, decisions) > 0
}

pub proof fn a_ruling_leaves_other_pairs_alone(
  dispute: Dispute,
  sequences: [Int],
  decisions: [Decision],
  latest: Decision,
) {
  require not latest.covers(dispute)

  claim open_in(dispute, sequences, decisions + [latest]) == open_in(dispute, sequences, decisions)
}

pub proof fn settling_a_page_opens_no_round(
  dispute: Dispute,
  sequences: [Int],
  decisions: [Decision],
  latest: Decision,
) {
  require latest.editors is none

  claim open_in(dispute, sequences, decisions + [latest]) <= open_in(dispute, sequences, decisions)
}
