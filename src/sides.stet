// Keeps track of who is a side in a dispute on each page.
part of state

// A text in a claim may be too large for a key.
pub spec fn State.is_side(self, page: Str, editor: Str) -> Bool {
  page.size <= Size.max_items()
    and editor.size <= Size.max_items()
    and @sides.row((page, editor)) is not none
}

pub spec fn State.has_right_sides(self, page: Str) -> Bool {
  every editor: Text {
    @is_side(page, editor) == is_in_a_dispute(@stored_history(page), editor)
  }
}

pub spec fn State.has_same_sides(self, other: State, page: Str) -> Bool {
  every editor: Text { @is_side(page, editor) == other.is_side(page, editor) }
}

data SideChanges { added: Set<Str>, removed: List<Text> }

fn SideChanges.is_empty(self) -> Bool { @added.is_empty() and @removed.is_empty() }

// A page may have 80,000 sides, and a post seldom changes more than two.
fn State.side_changes(self, page: Str, disputes: [Dispute]) -> SideChanges {
  from disputes

  var added = find_sides(disputes), removed = List<Text>()
  for row in @sides.all().under(page) {
    (_, editor) = row.key()
    if not added.swap_remove(editor) { removed.push(editor) }
  }

  SideChanges { added, removed }
}

fn State.update_sides(edit self, page: Str, disputes: [Dispute]) {
  changes = @side_changes(page, disputes)
  for editor in changes.removed { @sides.remove((page, editor)) }
  for editor in changes.added { @sides.put((page, editor), IsSide {}) }
}

// Where a page comes in the rankings: its score, negated, and its title.
pub type Place = (Int, Text)

// Returns the first `count` pages after `after` in the rankings on which `editor` is a side. That
// shows who is on a side, so it takes a moderator.
pub fn State.fought_pages(
  self,
  editor: Str,
  after: Place?,
  count: Size,
  _moderator: Staff<Text>,
) -> List<Text> {
  // An editor with many pages usually has enough of them close by. Looking any further than they
  // have pages would cost more than sorting those.
  total = @sides.count_by(it => it.editor, editor)
  var nearby = List<Text>()
  for row in @summaries.all_by(it => it.rank).after(after).limit(total) {
    if @sides.has((row.key(), editor)) { nearby.push(row.key()) }
    if nearby.size == count { return nearby }
  }

  var places = List<Place>()
  for row in @sides.all_with_key(it => it.editor, editor) {
    (page, _) = row.key()
    place: Place = (-@summary_of(page).score, page)
    if after is some(last) and place <= last { continue }
    places.push(place)
  }

  places.sort()
  places.first_items(count).map(((_, page)) => page)
}
