// Says what it means to read a page's rows in order. Its revisions and its rulings are both keyed
// by its title and a number, so these terms serve for either table.
part of state

pub type NumberedRows<Row: Copy + Owned> = store.Table<(Text, Int), Row>

// A text or a number in a claim may be too large for a key.
pub spec fn row_at<Row: Copy + Owned>(rows: NumberedRows<Row>, page: Str, number: Int) -> Row? {
  if page.size <= Size.max_items() and Int.min_value() <= number <= Int.max_value() {
    rows.row((page, number))
  } else {
    none
  }
}

// `numbers` has the number of each of the page's rows, from the lowest up, and no others.
pub spec fn lists_numbers<Row: Copy + Owned>(
  rows: NumberedRows<Row>,
  page: Str,
  numbers: [Int],
) -> Bool {
  (every i in 0..numbers.size {
    every j in 0..i { numbers[j] < numbers[i] }
  })
    and (every number in numbers { row_at(rows, page, number) is not none })
    and every number: Int { row_at(rows, page, number) is none or numbers.has(number) }
}

pub spec fn stored_numbers<Row: Copy + Owned>(rows: NumberedRows<Row>, page: Str) -> [Int] {
  opaque

  claim lists_numbers(rows, page, result)

  rows.entries().filter(((key, _)) => key.0 == page).map(((key, _)) => key.1)
}

// A walk of the page has given `numbers` in order, and has the rest of its rows `left`.
spec fn has_walked<Row: Copy + Owned>(
  rows: NumberedRows<Row>,
  page: Str,
  numbers: [Int],
  left: SpecMap<(Text, Int), Row>,
) -> Bool {
  (every i in 0..numbers.size {
    every j in 0..i { numbers[j] < numbers[i] }
  })
    and (every done in numbers { row_at(rows, page, done) is not none })
    and every number: Int {
      if left.has((page, number)) {
        every done in numbers { done < number }
      } else {
        row_at(rows, page, number) is none or numbers.has(number)
      }
    }
}

proof fn only_one_list_of_numbers<Row: Copy + Owned>(
  rows: NumberedRows<Row>,
  page: Str,
  numbers: [Int],
) {
  require lists_numbers(rows, page, numbers)

  claim numbers == stored_numbers(rows, page)
}
