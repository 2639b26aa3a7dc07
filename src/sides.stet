// Keeps track of who is a side in a dispute on each page.
part of state

// A text in a claim may be too large for a key.
pub spec fn State.is_side(self, page: Str, editor: Str) -> Bool {
  page.size <= Size.max_items()
    and editor.size <= Size.max_items()
    and @sides.row((page, editor)) is not none
}

pub spec fn State.has_right_sides(self, page: Str) -> Bool {
  every editor: Text {
    @is_side(page, editor) == is_in_a_dispute(@stored_history(page), editor)
  }
}

pub spec fn State.has_same_sides(self, other: State, page: Str) -> Bool {
  every editor: Text { @is_side(page, editor) == other.is_side(page, editor) }
}

data SideChanges { added: Set<Str>, removed: List<Text> }

fn SideChanges.is_empty(self) -> Bool { @added.is_empty() and @removed.is_empty() }

// A page may have 80,000 sides, and a post seldom changes more than two.
fn State.side_changes(self, page: Str, disputes: [Dispute]) -> SideChanges {
  from disputes

  var added = find_sides(disputes), removed = List<Text>()
  for row in @sides.all().under(page) {
    (_, editor) = row.key()
    if not added.swap_remove(editor) { removed.push(editor) }
  }

  SideChanges { added, removed }
}

fn State.update_sides(edit self, page: Str, disputes: [Dispute]) {
  changes = @side_changes(page, disputes)
  for editor in changes.removed { @sides.remove((page, editor)) }
  for editor in changes.added { @sides.put((page, editor), IsSide {}) }
}
