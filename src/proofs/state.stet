// Lemmas for the claims about the stored data.
part of state

// A walk of the page has given `sequences` in order, and has the rest of its revisions `left`.
spec fn State.has_walked(
  self,
  page: Str,
  sequences: [Int],
  left: SpecMap<(Text, Int), Revision>,
) -> Bool {
  (every i in 0..sequences.size {
    every j in 0..i { sequences[j] < sequences[i] }
  })
    and (every done in sequences { @revision(page, done) is not none })
    and every sequence: Int {
      if left.has((page, sequence)) {
        every done in sequences { done < sequence }
      } else {
        @revision(page, sequence) is none or sequences.has(sequence)
      }
    }
}

proof fn only_one_list_of_sequences(state: State, page: Str, sequences: [Int]) {
  require state.lists_sequences(page, sequences)

  claim sequences == state.stored_sequences(page)

  same_members_sorted(sequences, state.stored_sequences(page), (a, b) => a < b)
}

proof fn one_more_post(before: State, after: State, posts: [Post], at: Int) {
  require 0 <= at < posts.size, before.holds_just(posts[..at])
  require after.only_adds(before, posts[at].page, posts[at].revisions)
  require every (sequence, revision) in posts[at].revisions {
    after.revisions.row((posts[at].page, sequence)) == some(revision)
  }

  claim after.holds_just(posts[..at + 1])
}

proof fn same_deliveries_give_the_same_revisions(
  one: State,
  other: State,
  prompt: [Post],
  late: [Post],
  page: Str,
) {
  require one.holds_just(prompt), other.holds_just(late)
  require delivers_all(prompt, late), delivers_all(late, prompt)

  claim one.has_same_revisions(other, page)
}
