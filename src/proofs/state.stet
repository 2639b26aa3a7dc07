// Lemmas for the claims about the stored data.
part of state

// A walk of the page has given `sequences` in order, and has the rest of its revisions `left`.
spec fn State.has_walked(
  self,
  page: Str,
  sequences: [Int],
  left: SpecMap<(Text, Int), Revision>,
) -> Bool {
  (every i in 0..sequences.size {
    every j in 0..i { sequences[j] < sequences[i] }
  })
    and (every done in sequences { @revision(page, done) is not none })
    and every sequence: Int {
      if left.has((page, sequence)) {
        every done in sequences { done < sequence }
      } else {
        @revision(page, sequence) is none or sequences.has(sequence)
      }
    }
}

proof fn only_one_list_of_sequences(state: State, page: Str, sequences: [Int]) {
  require state.lists_sequences(page, sequences)

  claim sequences == state.stored_sequences(page)
}

// The same two, for a page's rulings.
spec fn State.has_walked_rulings(
  self,
  page: Str,
  numbers: [Int],
  left: SpecMap<(Text, Int), Ruling>,
) -> Bool {
  (every i in 0..numbers.size {
    every j in 0..i { numbers[j] < numbers[i] }
  })
    and (every done in numbers { @decision(page, done) is not none })
    and every number: Int {
      if left.has((page, number)) {
        every done in numbers { done < number }
      } else {
        @decision(page, number) is none or numbers.has(number)
      }
    }
}

proof fn only_one_list_of_numbers(state: State, page: Str, numbers: [Int]) {
  require state.lists_numbers(page, numbers)

  claim numbers == state.stored_numbers(page)
}
