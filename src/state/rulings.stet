// Keeps each page's rulings, in the order that they were made.
part of state

// Every post to a page goes through all of its rulings, and this keeps that within a change's
// limit.
const max_page_rulings = 10_000

pub type RulingRefusal = unknown_page | no_dispute | unknown_revision | rulings_full

// Each has the ruling's number.
pub type Filed = added(Int) | repeated(Int)

// The decision's pair are in a dispute in `history`, or if it names none, some pair are.
pub spec fn finds_a_dispute(decision: Decision, history: [Revision]) -> Bool {
  match decision.editors {
    some(pair) => are_in_dispute(history, pair.first, pair.second)
    none => any one: Text {
      any other: Text { are_in_dispute(history, one, other) }
    }
  }
}

pub fn State.add_ruling(edit self, page: Title, ruling: Ruling) -> Filed {
  claim @scores_what_changed(old self) and identical(@revisions, old @revisions)

  // A new ruling is stored under the page's next number, and anything else changes nothing.
  claim if succeeds and result is :added(number) {
    number == (old @rulings).count_in(:under(page)) + 1
      and number == @rulings.count_in(:under(page))
      and (old @rulings).row((page, number)) is none
      and @rulings.row((page, number)) == some(ruling)
      and @rulings.differs_only_at(old @rulings, (page, number))
  } else {
    identical(self, old self)
  }

  // It's a repeat, or is refused, for these reasons alone. The limit is the one that README.md
  // gives.
  claim {
    count = (old @rulings).count_in(:under(page))
    if (old @rulings).row((page, count)) is some(last)
        and last.decision == ruling.decision
        and last.note == ruling.note
        and last.member_id == ruling.member_id {
      succeeds and result is :repeated(number) and number == count
    } else if (old self).stored_history(page).is_empty() {
      fails RulingRefusal.unknown_page
    } else if not finds_a_dispute(ruling.decision, (old self).stored_history(page)) {
      fails RulingRefusal.no_dispute
    } else if ruling.decision.verdict is :settled(through)
        and (old self).revision(page, through) is none {
      fails RulingRefusal.unknown_revision
    } else if count >= 10_000 {
      fails RulingRefusal.rulings_full
    } else {
      succeeds and result is :added(_)
    }
  }

  // Nothing that the rankings show of any page changes.
  claim if (old self).is_scored(page) {
    every title: Text {
      @summary(title)?.score == (old self).summary(title)?.score
        and @summary(title)?.disputes == (old self).summary(title)?.disputes
        and @summary(title)?.revisions == (old self).summary(title)?.revisions
    }
  }

  latest = @rulings.count_under(page)
  if @rulings.get((page, latest)) is some(known) and ruling.repeats(known) {
    return :repeated(latest)
  }

  if @revisions.count_under(page) == 0 { fail RulingRefusal.unknown_page }
  disputes = @disputes(page)
  if not disputes.any(dispute => ruling.decision.covers(dispute)) { fail RulingRefusal.no_dispute }
  if ruling.decision.verdict is :settled(through) and not @revisions.has((page, through)) {
    fail RulingRefusal.unknown_revision
  }

  if latest >= max_page_rulings { fail RulingRefusal.rulings_full }
  @rulings.insert((page, latest + 1), ruling)
  @rescore(page, disputes)
  :added(latest + 1)
}

pub spec fn State.decision(self, page: Str, number: Int) -> Decision? {
  row_at(@rulings, page, number)?.decision
}

pub spec fn State.stored_decisions(self, page: Str) -> [Decision] {
  opaque

  claim result.size == stored_numbers(@rulings, page).size
  claim every at, number in stored_numbers(@rulings, page) {
    @decision(page, number) == some(result[at])
  }

  @rulings.entries().filter(((key, _)) => key.0 == page).map(((_, ruling)) => ruling.decision)
}

fn State.decisions(self, page: Str) -> List<Decision> {
  claim result == @stored_decisions(page)

  var decisions = List<Decision>()
  spec var numbers = List<Int>()
  for row in @rulings.all().under(page) {
    invariant has_walked(@rulings, page, numbers, _rest.rows_left())
    invariant decisions.size == numbers.size
    invariant every at in 0..decisions.size { @decision(page, numbers[at]) == some(decisions[at]) }

    decisions.push(row.value().decision)
    spec numbers = numbers + [row.key().1]
  }

  proof only_one_list_of_numbers(@rulings, page, numbers)
  decisions
}

pub fn State.decisions_for(self, page: Str, _moderator: Staff<Text>) -> List<Decision> {
  claim result == @stored_decisions(page)

  @decisions(page)
}

pub spec fn State.has_same_decisions(self, other: State, page: Str) -> Bool {
  every number: Int { @decision(page, number) == other.decision(page, number) }
}

// It doesn't matter who made them, or when.
pub proof fn same_rulings_give_the_same_decisions(one: State, other: State, page: Str) {
  require one.has_same_decisions(other, page)

  claim one.stored_decisions(page) == other.stored_decisions(page)

  only_one_list_of_numbers(other.rulings, page, stored_numbers(one.rulings, page))
}

// Returns up to `limit` of the page's rulings with their numbers, starting at `from`, or none if
// the page has no revisions. They have aliases, so it takes a moderator.
pub fn State.numbered_rulings(
  self,
  page: Str,
  from: Int,
  limit: Size,
  _moderator: Staff<Text>,
) -> List<(Int, Ruling)>? {
  if @revisions.count_under(page) == 0 { return none }
  @rulings.all().under(page).from((page, from)).limit(limit).map(row => (row.key().1, row.value()))
}
