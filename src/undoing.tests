import ./samples { history_of }

// Writes "1<2" if revision 1 was undone by revision 2. They're numbered from `first`.
fn undone(words: Str, first: Int = 0) -> Text {
  var found = List<Text>()
  for target, undoer in find_undoers(history_of(words)) {
    if undoer is some(revert) { found.push("{first + target}<{first + revert}") }
  }

  found.join(" ")
}

test "new text undoes nothing" {
  expect undone("") == ""
  expect undone("ann:a bo:b ann:c bo:d") == ""
}

test "a revert undoes the edits since the version that it restores" {
  expect undone("ann:a bo:b ann:a") == "1<2"
  expect undone("ann:a bo:b cy:c bo:d ann:a") == "1<4 2<4 3<4"
}

test "putting text back undoes the revert that removed it" {
  expect undone("ann:a bo:b ann:a bo:b ann:a") == "1<2 2<3 3<4"
}

test "an edit stays with the first revert that undid it" {
  expect undone("ann:a bo:b cy:c ann:a bo:b") == "1<3 2<3 3<4"
  expect undone("ann:a bo:b cy:c bo:b cy:c di:a") == "1<5 2<3 3<4 4<5"
}

test "an edit that changed nothing neither undoes nor is undone" {
  expect undone("ann:a bo:a cy:a") == ""
  expect undone("ann:a bo:b cy:b bo:a") == "1<3"
}

test "withdrawing an edit doesn't undo whoever cleaned up in the meantime" {
  expect undone("ann:a bo:b vandal:x cy:b bo:a") == "1<4 2<3"
  expect undone("ann:a bo:b vandal:x cy:b vandal:x cy:b bo:a") == "1<6 2<3 3<4 4<5"
}

test "putting a text back undoes the edit that took it off, and not a later withdrawal" {
  expect undone("cy:a" + " ann:b ann:a bo:c bo:a".repeat(4), first: 1)
    == "2<3 3<6 4<5 5<8 6<7 7<10 8<9 9<12 10<11 11<14 12<13 13<16 14<15 16<17"
}

test "one revert can put a text back and wipe out another" {
  expect undone("cy:a ann:b bo:a di:c ed:a ann:b di:c", first: 1) == "2<3 3<6 4<5 5<7 6<7"
}

test "a revert undoes a text's author, and not those who only kept it there" {
  expect undone("cy:a ann:b vandal:x bo:b ann:a", first: 1) == "2<5 3<4"
  expect undone("cy:a ann:b bo:b di:a", first: 1) == "2<4"
}

test "a change that's remade in several saves is undone by its removal, and not by its next save" {
  expect undone("cy:a" + " ann:b ann:b2 ann:b3 bo:a".repeat(2), first: 1)
    == "2<5 3<5 4<5 5<6 6<9 7<9 8<9"
}

test "an edit that's wiped out stays with that revert when the text it took off comes back" {
  expect undone("cy:a ann:b bo:a di:c ann:b bo:a di:c", first: 1) == "2<3 3<5 4<5 5<6"
}

test "a revert isn't held against an editor who may just have withdrawn their own change" {
  expect undone("cy:a ann:b bo:c ann:d bo:a", first: 1) == "3<5"

  // Di may have removed Ann's change, which leaves just Bo's own.
  expect undone("cy:a ann:b bo:c di:d bo:a", first: 1) == "3<5"
}

test "a revert wipes out a mix of new edits that can't be read as separate changes" {
  expect undone("cy:a ann:b bo:c bo:d ann:a", first: 1) == "2<5 3<5 4<5"
  expect undone("cy:a ann:b bo:c ann:d di:a", first: 1) == "2<5 3<5 4<5"
  expect undone("cy:a ann:b bo:c di:d bo:e ann:a", first: 1) == "2<6 3<6 4<6 5<6"
}

test "a revert counts if its editor was plainly undone, or undid someone, since its version" {
  expect undone("cy:a ann:b bo:a ann:c bo:a ann:b", first: 1) == "2<3 3<6 4<5"
  expect undone("cy:a ann:b vandal:x bo:b ann:c bo:a", first: 1) == "2<6 3<4 5<6"
}

test "taking off a later change doesn't put back the text under it" {
  // Ann's c brought b back with it, so Bo only undid Ann, and not Ed.
  expect undone("cy:a ann:b ann:c bo:b ed:a ann:c bo:b", first: 1) == "2<5 3<4 4<6 6<7"
}
