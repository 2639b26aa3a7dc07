// Terms for the proof that one pass from the latest ruling back finds those in force.
part of standings

// `ruling` is the decision with this number, or none if that's 0.
spec fn is_numbered(ruling: InForce?, decisions: [Decision], number: Int) -> Bool {
  found = ruling else return number == 0
  found.number == number and verdict_of(decisions, number) == some(found.verdict)
}

spec fn is_settlement_after(ruling: InForce?, decisions: [Decision], number: Int) -> Bool {
  ruling is some(found)
    and found.number > number
    and found.verdict is :settled(_)
    and is_numbered(ruling, decisions, found.number)
}

// The number that's in force after decision `number`, and then a ruling on the whole page.
spec fn overruled(decisions: [Decision], number: Int, whole_page: InForce?) -> Int {
  later = whole_page else return number
  match (verdict_of(decisions, number), later.verdict) {
    (some(:ignored), _) => number
    (some(:settled(own)), :settled(through)) if own >= through => number
    else => later.number
  }
}
