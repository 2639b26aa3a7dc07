// Reads a page's history from the store: all of its revisions, in sequence, and no other page's.
part of state

// A text or a number in a claim may be too large for a key.
pub spec fn State.revision(self, page: Str, sequence: Int) -> Revision? {
  if page.size <= Size.max_items() and Int.min_value() <= sequence <= Int.max_value() {
    @revisions.row((page, sequence))
  } else {
    none
  }
}

// `sequences` has the number of each of the page's revisions, from the lowest up, and no others.
pub spec fn State.lists_sequences(self, page: Str, sequences: [Int]) -> Bool {
  (every i in 0..sequences.size {
    every j in 0..i { sequences[j] < sequences[i] }
  })
    and (every sequence in sequences { @revision(page, sequence) is not none })
    and every sequence: Int { @revision(page, sequence) is none or sequences.has(sequence) }
}

// And `revisions` has the page's revision for each of those numbers.
pub spec fn State.lists_history(self, page: Str, sequences: [Int], revisions: [Revision]) -> Bool {
  @lists_sequences(page, sequences)
    and revisions.size == sequences.size
    and every at in 0..sequences.size { @revision(page, sequences[at]) == some(revisions[at]) }
}

pub spec fn State.stored_sequences(self, page: Str) -> [Int] {
  opaque

  claim @lists_sequences(page, result)

  @revisions.entries().filter(((key, _)) => key.0 == page).map(((key, _)) => key.1)
}

pub spec fn State.stored_history(self, page: Str) -> [Revision] {
  opaque

  claim @lists_history(page, @stored_sequences(page), result)

  @revisions.entries().filter(((key, _)) => key.0 == page).map(((_, revision)) => revision)
}

fn State.sequences(self, page: Str) -> List<Int> {
  claim result == @stored_sequences(page)

  var sequences = List<Int>()
  for row in @revisions.all().under(page) {
    invariant @has_walked(page, sequences, _rest.rows_left())

    sequences.push(row.key().1)
  }

  proof only_one_list_of_sequences(self, page, sequences)
  sequences
}

fn State.history(self, page: Str) -> List<Revision> {
  claim result == @stored_history(page) and result.size == @revisions.count_in(:under(page))

  var history = List<Revision>()
  spec var sequences = List<Int>()
  for row in @revisions.all().under(page) {
    invariant @has_walked(page, sequences, _rest.rows_left())
    invariant history.size == sequences.size
    invariant history.size + _rest.rows_left().size() == @revisions.count_in(:under(page))
    invariant every at in 0..history.size { @revision(page, sequences[at]) == some(history[at]) }

    history.push(row.value())
    spec sequences = sequences + [row.key().1]
  }

  proof only_one_list_of_sequences(self, page, sequences)
  history
}

// This lets aliases leave the module, so it takes a moderator, whom only the server's own check of
// a caller can supply. Returns none if the page has no revisions.
pub fn State.numbered_history(self, page: Str, _moderator: Staff<Text>) -> NumberedHistory? {
  claim (result is none) == every sequence: Int { @revision(page, sequence) is none }
  claim if result is some(found) {
    found.sequences == @stored_sequences(page) and found.revisions == @stored_history(page)
  }

  sequences = @sequences(page)
  if sequences.is_empty() { return none }
  NumberedHistory { sequences, revisions: @history(page) }
}

pub spec fn State.has_same_revisions(self, other: State, page: Str) -> Bool {
  every sequence: Int { @revision(page, sequence) == other.revision(page, sequence) }
}

// Nothing else has any bearing on it, such as other pages, or the order in which they arrived.
pub proof fn same_revisions_give_the_same_history(one: State, other: State, page: Str) {
  require one.has_same_revisions(other, page)

  claim one.stored_sequences(page) == other.stored_sequences(page)
  claim one.stored_history(page) == other.stored_history(page)
}
