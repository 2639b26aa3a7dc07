const by_ann = Revision { editor: "ann", fingerprint: "a" }

// Returns whether the rules allow this change to a State that has one revision. The routes never
// break a rule, so nothing else would notice if one were weakened.
fn is_allowed(change: fn(edit State)) -> Bool {
  var before = State {}
  _ = before.record("Tea", 1, by_ann)
  var after = copy before, tx = saved_state.fake_tx("wiki", Moment.epoch())
  change(edit after)
  saved_state.run_rules(before, after, edit tx)
  tx.broken_rule is none
}

test "a revision is never changed or removed" {
  expect is_allowed(state => state.revisions.put(("Tea", 2), by_ann))
  expect not is_allowed(state => state.revisions.remove(("Tea", 1)))
  expect not is_allowed(state => state.revisions.put(("Tea", 1), Revision {
    ..by_ann,
    editor: "bo",
  }))
}
