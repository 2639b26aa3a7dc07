// Carries a renaming through each step of the scoring, and then pairs off the disputes.
part of renaming

proof fn same_origins(history: [Revision], renamed: [Revision], at: Int) {
  require is_renaming(history, renamed)

  claim origin(history, at) == origin(renamed, at)
}

proof fn same_bases(history: [Revision], renamed: [Revision], at: Int, base: Int) {
  require is_renaming(history, renamed)
  decreases at

  claim builds_on(history, at, base) == builds_on(renamed, at, base)

  same_origins(history, renamed, at)
  if origin(history, at) > 0 { same_bases(history, renamed, origin(history, at) - 1, base) }
}

// Here an editor is named by `own`, which is any revision of theirs.
proof fn same_trails(history: [Revision], renamed: [Revision], own: Int, version: Int, end: Int) {
  require is_renaming(history, renamed), 0 <= own < history.size
  decreases end - version

  claim trail(history, history[own].editor, version, end)
    == trail(renamed, renamed[own].editor, version, end)

  if version < end { same_trails(history, renamed, own, version, end - 1) }
}

proof fn same_crossings(history: [Revision], renamed: [Revision], own: Int) {
  require is_renaming(history, renamed), 0 <= own < history.size

  claim every to in 0..history.size {
    every from in 0..to {
      crosses(history, history[own].editor, from, to)
        == crosses(renamed, renamed[own].editor, from, to)
    }
  } by {
    same_trails(history, renamed, own, from, to)
  }
}

proof fn same_reversals(history: [Revision], renamed: [Revision], revert: Int, target: Int) {
  require is_renaming(history, renamed)

  claim reverses(history, revert, target) == reverses(renamed, revert, target)

  if 0 <= target < revert < history.size {
    // A tangle goes by the crossings of the revert's editor.
    same_crossings(history, renamed, revert)
    prove is_tangled(history, revert, target) == is_tangled(renamed, revert, target)
    prove every at in 0..history.size {
      every base in 0..history.size { builds_on(history, at, base) == builds_on(renamed, at, base) }
    } by {
      same_bases(history, renamed, at, base)
    }
  }
}

proof fn same_conflicts(history: [Revision], renamed: [Revision], own: Int, other: Int) {
  require is_renaming(history, renamed), 0 <= own < history.size, 0 <= other < history.size

  claim every revert in 0..history.size {
    is_conflict(history, revert, history[own].editor, history[other].editor)
      == is_conflict(renamed, revert, renamed[own].editor, renamed[other].editor)
  }

  prove every revert in 0..history.size {
    every target in 0..history.size {
      reverses(history, revert, target) == reverses(renamed, revert, target)
    }
  } by {
    same_reversals(history, renamed, revert, target)
  }

  prove every revert in 0..history.size {
    every target in 0..history.size {
      undoes(history, revert, target) == undoes(renamed, revert, target)
    }
  }
}

spec fn total_rounds(found: [Dispute]) -> Int {
  found.sum(dispute => min(dispute.first.reverts.size, dispute.second.reverts.size))
}

// This is what `find_disputes` claims.
spec fn lists_disputes(history: [Revision], found: [Dispute]) -> Bool {
  (every dispute in found { is_dispute_of(history, dispute) })
    and (every one: Text {
      every other: Text {
        if one < other and are_in_dispute(history, one, other) {
          any dispute in found {
            dispute.first.editor == one and dispute.second.editor == other
          }
        }
      }
    })
    and every i in 0..found.size {
      every j in 0..i {
        found[i].first.editor != found[j].first.editor
          or found[i].second.editor != found[j].second.editor
      }
    }
}

spec fn is_dispute_of(history: [Revision], dispute: Dispute) -> Bool {
  Dispute { first, second } = dispute
  first.editor < second.editor
    and are_in_dispute(history, first.editor, second.editor)
    and lists_its_reverts(history, first, second.editor)
    and lists_its_reverts(history, second, first.editor)
}

// `twin` is as long as `dispute`, and between the same two editors, who may have changed sides.
spec fn is_twin(history: [Revision], renamed: [Revision], dispute: Dispute, twin: Dispute) -> Bool {
  opaque

  dispute.rounds() == twin.rounds() and any a in 0..history.size {
    any b in 0..history.size {
      history.size == renamed.size
        and history[a].editor == dispute.first.editor
        and history[b].editor == dispute.second.editor
        and is_between(twin, renamed[a].editor, renamed[b].editor)
    }
  }
}

spec fn is_between(dispute: Dispute, one: Str, other: Str) -> Bool {
  (dispute.first.editor == one and dispute.second.editor == other)
    or (dispute.first.editor == other and dispute.second.editor == one)
}

proof fn as_many_members(one: Set<Size>, other: Set<Size>) {
  require every member: Size { one.has(member) == other.has(member) }

  claim one.size == other.size
}

proof fn as_many_reverts(
  history: [Revision],
  renamed: [Revision],
  own: Int,
  other: Int,
  side: Side,
  twin: Side,
) {
  require is_renaming(history, renamed), 0 <= own < history.size, 0 <= other < history.size
  require side.editor == history[own].editor,
    lists_its_reverts(history, side, history[other].editor)
  require twin.editor == renamed[own].editor,
    lists_its_reverts(renamed, twin, renamed[other].editor)

  claim side.reverts.size == twin.reverts.size

  same_conflicts(history, renamed, own, other)
  as_many_members(side.reverts, twin.reverts)
}

proof fn a_dispute_has_a_twin(
  history: [Revision],
  renamed: [Revision],
  dispute: Dispute,
  others: [Dispute],
) {
  require is_renaming(history, renamed),
    is_dispute_of(history, dispute),
    lists_disputes(renamed, others)

  claim any twin in others { is_twin(history, renamed, dispute, twin) }

  a = history.find_where(revision => revision.editor == dispute.first.editor) else 0
  b = history.find_where(revision => revision.editor == dispute.second.editor) else 0
  prove a < history.size
    and b < history.size
    and history[a].editor == dispute.first.editor
    and history[b].editor == dispute.second.editor
  same_conflicts(history, renamed, a, b)
  same_conflicts(history, renamed, b, a)
  prove are_in_dispute(renamed, renamed[a].editor, renamed[b].editor)
    and are_in_dispute(renamed, renamed[b].editor, renamed[a].editor)
  prove any twin in others { is_between(twin, renamed[a].editor, renamed[b].editor) }
  if others.first_where(each => is_between(each, renamed[a].editor, renamed[b].editor))
      is some(twin) {
    (own, other) = if twin.first.editor == renamed[a].editor {
      (twin.first, twin.second)
    } else {
      (twin.second, twin.first)
    }

    as_many_reverts(history, renamed, a, b, dispute.first, own)
    as_many_reverts(history, renamed, b, a, dispute.second, other)
  }
}

proof fn each_dispute_has_a_twin(
  history: [Revision],
  renamed: [Revision],
  found: [Dispute],
  others: [Dispute],
) {
  require is_renaming(history, renamed),
    lists_disputes(history, found),
    lists_disputes(renamed, others)

  claim found.size <= others.size and total_rounds(found) <= total_rounds(others)

  prove every dispute in found {
    any twin in others { is_twin(history, renamed, dispute, twin) }
  } by {
    a_dispute_has_a_twin(history, renamed, dispute, others)
  }

  twins_add_up(history, renamed, found, others)
}

// No two disputes share a twin, so the twins have at least as many rounds in all.
proof fn twins_add_up(
  history: [Revision],
  renamed: [Revision],
  found: [Dispute],
  others: [Dispute],
) {
  require every dispute in found {
    any twin in others { is_twin(history, renamed, dispute, twin) }
  }

  require every twin in others {
    every i in 0..found.size {
      every j in 0..i {
        not (is_twin(history, renamed, found[i], twin)
          and is_twin(history, renamed, found[j], twin))
      }
    }
  }

  decreases found.size

  claim found.size <= others.size and total_rounds(found) <= total_rounds(others)

  if found.last() is some(last)
      and others.find_where(twin => is_twin(history, renamed, last, twin)) is some(at) {
    twins_add_up(history, renamed, found[..found.size - 1], others.without(at))
  }
}
