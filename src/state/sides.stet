// Keeps track of who is a side in a dispute on each page.
part of state

// A text in a claim may be too large for a key.
pub spec fn State.is_side(self, page: Str, editor: Str) -> Bool {
  page.size <= Size.max_items()
    and editor.size <= Size.max_items()
    and @sides.row((page, editor)) is not none
}

pub spec fn State.fights_on(self, page: Str, editor: Str) -> Bool {
  is_in_a_dispute(@stored_history(page), editor)
}

pub spec fn State.has_right_sides(self, page: Str) -> Bool {
  every editor: Text { @is_side(page, editor) == @fights_on(page, editor) }
}

pub spec fn State.has_same_sides(self, other: State, page: Str) -> Bool {
  every editor: Text { @is_side(page, editor) == other.is_side(page, editor) }
}

data SideChanges { added: Set<Str>, removed: List<Text> }

fn SideChanges.is_empty(self) -> Bool { @added.is_empty() and @removed.is_empty() }

// A page may have 80,000 sides, and a post seldom changes more than two.
fn State.side_changes(self, page: Str, disputes: [Dispute]) -> SideChanges {
  from disputes
  proved require @has_disputes(page, disputes)
  claim every editor: Text {
    result.added.has(editor) == (@fights_on(page, editor) and not @is_side(page, editor))
      and result.removed.has(editor) == (@is_side(page, editor) and not @fights_on(page, editor))
  }

  claim result.is_empty() == @has_right_sides(page)

  prove every editor: Text { names(disputes, editor) == @fights_on(page, editor) }

  var added = find_sides(disputes), removed = List<Text>()
  for row in @sides.all().under(page) {
    invariant every editor: Text {
      is_walked = @is_side(page, editor) and not _rest.rows_left().has((page, editor))
      added.has(editor) == (names(disputes, editor) and not is_walked)
        and removed.has(editor) == (is_walked and not names(disputes, editor))
    }

    (_, editor) = row.key()
    if not added.swap_remove(editor) { removed.push(editor) }
  }

  SideChanges { added, removed }
}

fn State.update_sides(edit self, page: Str, disputes: [Dispute]) {
  proved require @has_disputes(page, disputes)
  claim @has_right_sides(page)
  claim every other: Text { other == page or @has_same_sides(old self, other) }
  claim identical(self, State { ..old self, sides: @sides })

  changes = @side_changes(page, disputes)
  @apply_side_changes(page, changes)
}

fn State.apply_side_changes(edit self, page: Str, changes: SideChanges) {
  claim every editor: Text {
    @is_side(page, editor)
      == (changes.added.has(editor)
        or ((old self).is_side(page, editor) and not changes.removed.has(editor)))
  }

  claim every other: Text { other == page or @has_same_sides(old self, other) }
  claim identical(self, State { ..old self, sides: @sides })

  for editor in changes.removed { @sides.remove((page, editor)) }
  for editor in changes.added { @sides.put((page, editor), IsSide {}) }
}
