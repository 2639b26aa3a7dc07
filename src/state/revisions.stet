// Keeps each page's revisions, and reads its history: all of them, in sequence, and no other
// page's.
part of state

// Other writers wait while a page is scored, and this keeps that wait within a change's limit.
const max_page_revisions = 200_000

// A `contradiction` has the sequence number under which the page already has a different revision.
pub type Refusal = contradiction(Sequence) | page_full

// A revision is posted under `sequence`, and the page or the same post has a different one there.
pub spec fn State.is_contradicted(
  self,
  page: Str,
  posted: [(Sequence, Revision)],
  sequence: Int,
) -> Bool {
  any one in posted {
    one.0 == sequence
      and ((@revision(page, sequence) is some(known) and known != one.1)
        or any other in posted { other.0 == sequence and other.1 != one.1 })
  }
}

// Counts the numbers in the first `end` posted revisions that the page doesn't have, each just
// once.
pub spec fn State.count_new(self, page: Str, posted: [(Sequence, Revision)], end: Int) -> Int {
  decreases end

  if not (0 < end <= posted.size) { return 0 }
  sequence = posted[end - 1].0
  is_new = @revision(page, sequence) is none
    and every sooner in 0..end - 1 { posted[sooner].0 != sequence }
  @count_new(page, posted, end - 1) + if is_new { 1 } else { 0 }
}

// Every revision is as it was `before`, unless it's new and was posted to this page.
pub spec fn State.only_adds(
  self,
  before: State,
  page: Str,
  posted: [(Sequence, Revision)],
) -> Bool {
  every key: (Text, Int) {
    @revisions.row(key) == before.revisions.row(key)
      or (before.revisions.row(key) is none
        and key.0 == page
        and any entry in posted { entry.0 == key.1 and @revisions.row(key) == some(entry.1) })
  }
}

// Adds the revisions that are new, and returns how many that was. If it fails, so must the change
// that it's in, which then saves none of them.
pub fn State.record(edit self, page: Title, posted: [(Sequence, Revision)]) -> Size {
  claim if succeeds {
    every (sequence, revision) in posted { @revisions.row((page, sequence)) == some(revision) }
  }

  claim @only_adds(old self, page, posted) and identical(@rulings, old @rulings)

  claim if succeeds {
    if result == 0 { identical(self, old self) } else { @is_scored(page) }
  }

  claim if succeeds { @scores_what_changed(old self) }

  // A post is refused for these two reasons alone. The limit is the one that README.md gives.
  claim if any entry in posted { (old self).is_contradicted(page, posted, entry.0) } {
    fails Refusal.contradiction(sequence) and (old self).is_contradicted(page, posted, sequence)
  } else {
    new = (old self).count_new(page, posted, posted.size)
    if new > 0 and (old @revisions).count_in(:under(page)) + new > 200_000 {
      fails Refusal.page_full
    } else {
      succeeds and result == new
    }
  }

  var added = 0
  for at, (sequence, revision) in posted {
    invariant every done in 0..at {
      @revisions.row((page, posted[done].0)) == some(posted[done].1)
    }

    invariant @only_adds(old self, page, posted[..at])
    invariant added == (old self).count_new(page, posted, at)
    invariant @revisions.count_in(:under(page)) == (old @revisions).count_in(:under(page)) + added

    if @revisions.get((page, sequence)) is some(known) {
      if known != revision { fail Refusal.contradiction(sequence) }
    } else {
      @revisions.insert((page, sequence), revision)
      added += 1
    }
  }

  if added == 0 { return 0 }
  if @revisions.count_under(page) > max_page_revisions { fail Refusal.page_full }
  @rescore(page, @disputes(page))
  added
}

pub spec fn State.revision(self, page: Str, sequence: Int) -> Revision? {
  row_at(@revisions, page, sequence)
}

pub spec fn State.stored_sequences(self, page: Str) -> [Int] { stored_numbers(@revisions, page) }

pub spec fn State.stored_history(self, page: Str) -> [Revision] {
  opaque

  claim result.size == @stored_sequences(page).size
  claim every at, sequence in @stored_sequences(page) {
    @revision(page, sequence) == some(result[at])
  }

  @revisions.entries().filter(((key, _)) => key.0 == page).map(((_, revision)) => revision)
}

fn State.sequences(self, page: Str) -> List<Int> {
  claim result == @stored_sequences(page)

  var sequences = List<Int>()
  for row in @revisions.all().under(page) {
    invariant has_walked(@revisions, page, sequences, _rest.rows_left())

    sequences.push(row.key().1)
  }

  proof only_one_list_of_numbers(@revisions, page, sequences)
  sequences
}

fn State.history(self, page: Str) -> List<Revision> {
  claim result == @stored_history(page) and result.size == @revisions.count_in(:under(page))

  var history = List<Revision>()
  spec var sequences = List<Int>()
  for row in @revisions.all().under(page) {
    invariant has_walked(@revisions, page, sequences, _rest.rows_left())
    invariant history.size == sequences.size
    invariant history.size + _rest.rows_left().size() == @revisions.count_in(:under(page))
    invariant every at in 0..history.size { @revision(page, sequences[at]) == some(history[at]) }

    history.push(row.value())
    spec sequences = sequences + [row.key().1]
  }

  proof only_one_list_of_numbers(@revisions, page, sequences)
  history
}

// This lets aliases leave the module, so it takes a moderator, whom only the server's own check of
// a caller can supply. Returns none if the page has no revisions.
pub fn State.numbered_history(self, page: Str, _moderator: Staff<Text>) -> NumberedHistory? {
  claim (result is none) == every sequence: Int { @revision(page, sequence) is none }
  claim if result is some(found) {
    found.sequences == @stored_sequences(page) and found.revisions == @stored_history(page)
  }

  sequences = @sequences(page)
  if sequences.is_empty() { return none }
  NumberedHistory { sequences, revisions: @history(page) }
}

pub spec fn State.has_same_revisions(self, other: State, page: Str) -> Bool {
  every sequence: Int { @revision(page, sequence) == other.revision(page, sequence) }
}

// Nothing else has any bearing on it, such as other pages, or the order in which they arrived.
pub proof fn same_revisions_give_the_same_history(one: State, other: State, page: Str) {
  require one.has_same_revisions(other, page)

  claim one.stored_sequences(page) == other.stored_sequences(page)
  claim one.stored_history(page) == other.stored_history(page)

  only_one_list_of_numbers(other.revisions, page, one.stored_sequences(page))
}
