import random
import ./samples { history_of, random_history }
import ./summaries { Summary, summarize }

fn score(words: Str) -> Int { summarize(history_of(words)).score }

test "a busy page isn't a fight" {
  expect summarize(history_of("ann:a bo:b ann:c bo:d ann:e bo:f"))
    == Summary { score: 0, disputes: 0, revisions: 6 }
}

test "undoing your own edits isn't a conflict" {
  expect find_conflicts(history_of("bo:a ann:b ann:a ann:b ann:a ann:b ann:a")).is_empty()
}

test "a revert of your own edit and someone else's is a conflict with them alone" {
  history = history_of("cy:a ann:b bo:c ann:a")
  expect find_conflicts(history).keys() == [("ann", "bo")]
}

test "one-way cleanup isn't a dispute" {
  expect score("ann:a vandal:x ann:a vandal:y ann:a vandal:z ann:a") == 0
}

test "cleaning up after someone who only undoes other people isn't a dispute with them" {
  history = history_of("cy:a" + " ann:b bo:a".repeat(3) + " ann:x di:a ann:y di:a ann:z di:a")
  expect find_disputes(history).map(found => "{found.first.editor} {found.second.editor}")
    == ["ann bo"]
}

test "a dispute starts when each side has undone the other twice" {
  expect score("cy:a ann:b bo:a ann:b") == 0
  expect score("cy:a ann:b bo:a ann:b bo:a") == 0
  expect find_disputes(history_of("cy:a ann:b bo:a ann:b bo:a ann:b")) == [
    Dispute {
      first: Side { editor: "ann", reverts: Set.of([3, 5]) },
      second: Side { editor: "bo", reverts: Set.of([2, 4]) },
    },
  ]
}

test "a revert of many edits counts once" { expect score("cy:a ann:b ann:c bo:a bo:d ann:c") == 0 }

test "more cleanup by one side doesn't raise the score" {
  expect score("cy:a ann:b bo:a ann:b bo:a ann:b bo:a ann:x bo:a ann:y bo:a") == 2
}

test "a page's score adds up the rounds of its disputes" {
  history = history_of("cy:a ann:b bo:a ann:b bo:a ann:b bo:a ann:b di:c ed:b di:c ed:b di:c")
  expect summarize(history) == Summary { score: 3 + 2, disputes: 2, revisions: 13 }
}

test "three editors who undo each other in a circle have no dispute" {
  expect score("di:a ann:b bo:a cy:b ann:a bo:b cy:a ann:b bo:a cy:b") == 0
}

test "editors who take turns to try a change and withdraw it have no dispute" {
  expect summarize(history_of("cy:a" + " ann:b ann:a bo:c bo:a".repeat(4)))
    == Summary { score: 0, disputes: 0, revisions: 17 }
  expect summarize(history_of("cy:a" + " ann:b ann:b2 ann:a bo:c bo:c2 bo:a".repeat(5)))
    == Summary { score: 0, disputes: 0, revisions: 31 }
}

test "two fights on one page don't hide each other" {
  expect score("cy:a" + " ann:b bo:a di:c ed:a".repeat(20)) == 38

  history = history_of("cy:a" + " ann:b ann:b2 bo:a di:c di:c2 ed:a".repeat(4))
  expect summarize(history).score == 6
  expect find_disputes(history)
      .map(found => (found.first.editor, found.second.editor, found.rounds()))
    == [("ann", "bo", 3), ("di", "ed", 3)]
}

// One editor makes a change to the text "base", in several saves, and another takes it off.
fn round_of(adder: Str, remover: Str, change: Str, saves: Int) -> Text {
  List.filled_by(saves, save => " {adder}:{change}.{save}").join("") + " {remover}:base"
}

test "editors who only withdraw their own changes have no conflict, in any turns" (seed: u64) {
  var rng = random.new(seed), words = "cy:base"
  for _ in 0..rng.below(30) {
    (editor, saves) = ("e{rng.below(3)}", 1 + rng.below(3))
    words += round_of(editor, editor, "{editor}-{saves}", saves)
  }

  expect find_conflicts(history_of(words)).is_empty()
}

test "separate pairs get the rounds that they fought, however they're interleaved" (seed: u64) {
  var rng = random.new(seed), rounds = List<Text>(), expected = List<(Text, Text, Int)>()
  for pair in 0..1 + rng.below(4) {
    (adder, remover) = ("adder{pair}", "remover{pair}")

    // Every removal is a revert, and so is adding a change for any but the first time.
    var times_put_back = 0
    for change in 0..1 + rng.below(2) {
      (repeats, saves) = (rng.below(5), 1 + rng.below(3))
      rounds.grow_by(1 + repeats, round_of(adder, remover, "{pair}-{change}", saves))
      times_put_back += repeats
    }

    if times_put_back >= 2 { expected.push((adder, remover, times_put_back)) }
  }

  rng.shuffle(edit rounds)
  found = find_disputes(history_of("cy:base" + rounds.join("")))
    .map(dispute => (dispute.first.editor, dispute.second.editor, Int(dispute.rounds())))
  expect found.sorted() == expected
}

test "editors whose own changes are on the page together have no dispute" {
  // Ann's change is b and Bo's is c. They withdraw them in the order they made them, or the
  // reverse.
  expect score("cy:a" + " ann:ab bo:abc ann:ac bo:a bo:ac ann:abc bo:ab ann:a".repeat(4)) == 0
  expect score("cy:a" + " ann:ab bo:abc bo:ab ann:a bo:ac ann:abc ann:ac bo:a".repeat(4)) == 0
}

test "editors who each change their own line of a page have no conflict" (seed: u64) {
  var rng = random.new(seed)
  (editors, wordings) = (2 + rng.below(3), 2 + rng.below(2))
  var lines = List<Text>.filled(editors, "0")
  var words = "cy:{lines.join("")}"
  for _ in 0..rng.below(60) {
    editor = rng.below(editors)
    lines[editor] = "{rng.below(wordings)}"
    words += " e{editor}:{lines.join("")}"
  }

  expect find_conflicts(history_of(words)).is_empty()
}

test "an editor who keeps to their own line undoes nobody, whatever else happens" (seed: u64) {
  // Before this, e0 may have undone anyone. From here on, the others fight over the second line.
  var rng = random.new(seed)
  var history = random_history(edit rng) + history_of("cy:00"), lines = [0, 0]
  start = history.size
  for _ in 0..rng.below(60) {
    editor = rng.below(3)
    lines[min(editor, 1)] = rng.below(3)
    history += history_of("e{editor}:{lines[0]}{lines[1]}")
  }

  for (editor, _), reverts in find_conflicts(history) {
    expect editor != "e0" or reverts.all(revert => revert < start)
  }
}

// Ann and Bo fight over the line x. Di only adds and withdraws the line y, though withdrawing it
// brings back a text that Bo had taken off.
test "an editor whose own change overlaps other people's fight isn't drawn into it" {
  history = history_of(
    "cy:a ann:ax bo:a di:ay ann:axy bo:ay ann:axy di:ax bo:a"
      + " di:ay ann:axy bo:ay ann:axy bo:ay ann:axy di:ax bo:a"
  )
  expect find_disputes(history).map(found => "{found.first.editor} {found.second.editor}").sorted()
    == ["ann bo"]
}

test "having once cleaned up after a vandal doesn't turn later withdrawals into a dispute" {
  separate_changes = " ann:ab bo:abc ann:ac bo:a bo:ac ann:abc bo:ab ann:a".repeat(4)
  expect score("cy:a vandal:x ann:a" + separate_changes) == 0
}

test "an editor who tries a change between the rounds of a fight isn't drawn into it" {
  history = history_of("cy:a" + " ann:ax di:axy di:ax bo:a di:ay di:a".repeat(4))
  expect find_conflicts(history)
    .keys()
    .all(((editor, opponent)) => editor != "di" and opponent != "di")
  expect summarize(history) == Summary { score: 3, disputes: 1, revisions: 25 }
}

test "two editors who share the cleaning up aren't in a dispute with each other" {
  history = history_of("cy:a ann:b" + " ann:c bo:b ed:a".repeat(3) + " ann:c ed:b bo:a".repeat(3))
  expect find_disputes(history).map(found => "{found.first.editor} {found.second.editor}").sorted()
    == ["ann bo", "ann ed"]
}

test "editors who only take changes off never undo each other, in any steps" (seed: u64) {
  // The text n has the first n of Ann's changes.
  var rng = random.new(seed), words = "cy:0 ann:1 ann:2 ann:3", on_page = 3
  for _ in 0..rng.below(60) {
    next = rng.below(4)
    words += if next > on_page { " ann:{next}" } else { " cleaner{rng.below(3)}:{next}" }
    on_page = next
  }

  for (editor, opponent), _ in find_conflicts(history_of(words)) {
    expect editor == "ann" or opponent == "ann"
  }
}
