import ./samples { history_of }

test "a revision restores the latest one with its text" {
  expect find_restored(history_of("ann:a bo:b ann:a bo:b cy:a"))
    == [none, none, some(0), some(1), some(2)]
}

// Lists the texts that the last revision builds on.
fn bases(words: Str) -> Text {
  history = history_of(words)
  tree = tree_of(history, find_restored(history))
  var found = List<Text>()
  for base, revision in history {
    if is_built_on(history, tree, history.size - 1, base) {
      found.push_unique(revision.fingerprint)
    }
  }

  found.join(" ")
}

test "a text builds on those that were under it when it was new" {
  expect bases("ann:a") == "a"
  expect bases("ann:a bo:b cy:c bo:b di:d") == "a b d"
  expect bases("ann:a bo:b cy:c ann:a di:d cy:c") == "a b c"
  expect bases("ann:a bo:b ann:a cy:c bo:b") == "a b"
  expect bases("bo:a bo:b bo:c bo:x bo:c bo:d bo:e bo:f bo:y bo:f bo:g bo:h bo:i")
    == "a b c d e f g h i"
}
