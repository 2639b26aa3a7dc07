import random
import system { FakeDisk, FakeEnv }
import ./model
import ./samples { history_of, random_history }

const by_ann = Revision { editor: "ann", fingerprint: "a" }

// Returns the rule, if any, that refuses this change to a State that has one revision. The routes
// never break a rule, so nothing else would notice if one were weakened.
fn broken_rule(change: fn(edit State)) -> Text? {
  var before = State {}
  _ = before.record("Tea", [(1, by_ann)])
  broken_rule_from(before, change)
}

fn broken_rule_from(before: State, change: fn(edit State)) -> Text? {
  var after = copy before, tx = saved_state.fake_tx("wiki", Moment.epoch())
  change(edit after)
  saved_state.run_rules(before, after, edit tx)
  tx.broken_rule.map(rule => "{rule.text()}")
}

test "a revision is never changed or removed" {
  rule: Text? = "a revision is never changed or removed"
  expect broken_rule(state => { _ = state.record("Tea", [(2, by_ann)]) }) is none
  expect broken_rule(state => state.revisions.remove(("Tea", 1))) == rule
  expect broken_rule(state => state.revisions.put(("Tea", 1), Revision { ..by_ann, editor: "bo" }))
    == rule
}

test "a page's summary counts all of its revisions" {
  rule: Text? = "a page's summary counts all of its revisions"
  of_two = Summary { score: 0, disputes: 0, revisions: 2 }
  expect broken_rule(state => state.revisions.put(("Tea", 2), by_ann)) == rule
  expect broken_rule(state => state.revisions.put(("Coffee", 1), by_ann)) == rule
  expect broken_rule(state => state.summaries.put("Tea", of_two)) == rule
  expect broken_rule(state => state.summaries.put("Coffee", of_two)) == rule
  expect broken_rule(state => state.summaries.remove("Tea")) == rule
}

fn ruling_of(decision: Decision) -> Ruling {
  Ruling { decision, note: none, member_id: "1", by: "mia", at: Moment.epoch() }
}

fn settlement(through: Sequence) -> Ruling {
  ruling_of(Decision { editors: none, verdict: :settled(through) })
}

// Tea has a dispute of two rounds, in revisions 0 to 5.
fn state_with_war() -> State {
  var state = State {}
  for at, revision in history_of("cy:a ann:b bo:a ann:b bo:a ann:b") {
    _ = state.record("Tea", [(at, revision)])
  }

  state
}

test "a page's rulings are only added to, in order" {
  var before = state_with_war()
  _ = before.add_ruling("Tea", settlement(1))
  rule: Text? = "a page's rulings are only added to, in order"
  expect broken_rule_from(before, state => { _ = state.add_ruling("Tea", settlement(2)) }) is none
  expect broken_rule_from(before, state => state.rulings.remove(("Tea", 1))) == rule
  for number in [0, 1, 3] {
    expect broken_rule_from(before, state => state.rulings.put(("Tea", number), settlement(2)))
      == rule
  }
}

test "a page holds 10,000 rulings, and then still takes a repeat or a revision" {
  var state = state_with_war()
  for number in 1..10_000 { state.rulings.put(("Tea", number), settlement(1)) }
  expect state.add_ruling("Tea", settlement(2)) == :added(10_000)
  expect state.add_ruling("Tea", settlement(3)) fails :rulings_full
  expect state.add_ruling("Tea", settlement(99)) fails :unknown_revision
  expect state.add_ruling("Tea", settlement(2)) == :repeated(10_000)
  expect state.record("Tea", [(6, by_ann)]) == 1
}

test "a summary is corrected whichever part of it is wrong" {
  right = Summary { score: 0, disputes: 0, revisions: 1 }
  var state = State {}
  _ = state.record("Tea", [(1, by_ann)])
  wrong = each(
    Summary { ..right, score: 2 },
    Summary { ..right, disputes: 1 },
    Summary { ..right, revisions: 2 },
  )
  state.summaries.put("Tea", wrong)
  state.summaries.put("Coffee", wrong)

  state.correct_scores(state.misscored_pages())
  expect state.rankings(none, 10) == [("Tea", right)]
}

test "correcting a page's score goes by its rulings" {
  var state = state_with_war()
  _ = state.add_ruling("Tea", settlement(3))
  state.summaries.put("Tea", Summary { score: 7, disputes: 1, revisions: 6 })
  state.open_rounds.remove("Tea")

  state.correct_scores(state.misscored_pages())
  expect state.summaries.get("Tea") == Summary { score: 2, disputes: 1, revisions: 6 }
  expect state.open_rounds.get("Tea") == 1
}

test "open rounds are corrected even if the summary is right" {
  var state = state_with_war()
  _ = state.record("Calm", [(1, by_ann)])
  state.open_rounds.put(each("Tea", "Calm"), 1)

  state.correct_scores(state.misscored_pages())
  expect state.open_rounds.all().to_list() == [("Tea", 2)]
}

test "a page's sides are corrected even if its numbers are right" {
  var state = state_with_war()
  if each(false, true) { state.sides.remove(("Tea", "bo")) }
  if each(false, true) { state.sides.put(("Tea", "cy"), IsSide {}) }

  state.correct_scores(state.misscored_pages())
  expect state.sides.all().keys() == [("Tea", "ann"), ("Tea", "bo")]
  expect state.misscored_pages().is_empty()
}

test "a batch of corrections has no more revisions than a full page" {
  var state = State {}
  for (page, revisions) in [("A", 1), ("B", 199_999), ("C", 1), ("D", 1)] {
    for sequence in 0..revisions { state.revisions.put((page, sequence), by_ann) }
    state.summaries.put(page, Summary { score: 2, disputes: 1, revisions })
  }

  expect state.batches_to_correct() == [["A", "B"], ["C", "D"]]
}

test "revisions in any order, and with repeats, rank as the model does" (seed: u64) {
  var rng = random.new(seed), expected = List<(Text, Summary)>()
  var deliveries = List<(Text, Int, Revision)>(), expected_sides = List<(Text, Text)>()
  for page in ["Te", "Tea", "Tea/Green"] {
    history = random_history(edit rng)
    rounds = model.rounds(history)
    expected.push(
      (page, Summary { score: rounds.sum(), disputes: rounds.size, revisions: history.size })
    )
    for editor in model.sides(history) { expected_sides.push((page, editor)) }
    for at, revision in history {
      for _ in 0..1 + rng.below(2) { deliveries.push((page, at * 7, revision)) }
    }
  }

  rng.shuffle(edit deliveries)
  var state = State {}
  for (page, sequence, revision) in deliveries { _ = state.record(page, [(sequence, revision)]) }
  expect state.rankings(none, 10) == expected.sorted_by(((_, summary)) => -summary.score)
  expect state.sides.all().keys() == expected_sides
}

test "a page's history is in numeric order, and has nothing from a page with a similar title" {
  titles = ["Te", "Tea", "Tea\u{0}", "Tea\u{0}1", "Tea ", "Tea/1", "tea"]
  var state = State {}
  for sequence in [10, Int.max_value(), 256, 0, 1 << 32, 9, 255] {
    for page in titles {
      _ = state.record(page, [(sequence, Revision { editor: page, fingerprint: "{sequence}" })])
    }
  }

  in_order = [0, 9, 10, 255, 256, 1 << 32, Int.max_value()]
  for page in titles {
    expect state.sequences(page) == in_order
    expect state.history(page)
      == in_order.map(sequence => Revision { editor: page, fingerprint: "{sequence}" })
  }
}

// Saves wrong scores, as a release with other rules might have.
fn save_wrong_scores(pages: Int) {
  database.change(rules.no_caller(), (state, tx) => {
    tx.skip_proof()
    for number in 0..pages {
      state.revisions.put(("Page {number}", 1), by_ann)
      state.summaries.put("Page {number}", Summary { score: 2, disputes: 1, revisions: 1 })
    }
  })
}

test "every wrong score is corrected, even if that takes several changes"
    with Fs, Disk, FileInfo, FileControl = FakeDisk.new(), Env = FakeEnv.new() {
  with saved_state.Store = database.open() {
    save_wrong_scores(1_001)
    correct_stored_scores()
    expect database.state().summaries.all().values()
      == List.filled(1_001, Summary { score: 0, disputes: 0, revisions: 1 })
  }
}

// A dispute takes five revisions, and a zero byte takes two in a key.
test "a start stores the sides of the most crowded page"
    with Fs, Disk, FileInfo, FileControl = FakeDisk.new(), Env = FakeEnv.new() {
  set_time_limit(2m)
  page = "\u{0}".repeat(512)
  with saved_state.Store = database.open(store_options) {
    database.change(rules.no_caller(), (state, tx) => {
      tx.skip_proof()
      for at in 0..max_page_revisions {
        editor = "{at / 5}-{at % 2}".pad_start(256, '\u{0}')
        state.revisions.put((page, at), Revision { editor, fingerprint: "{at % 2}" })
      }

      state.summaries.put(page, Summary { score: 0, disputes: 0, revisions: max_page_revisions })
    })

    correct_stored_scores()

    // The first pair is a revert short, since its texts are new.
    expect database.state().sides.size() == 79_998
  }
}

test "on a full disk, a correction may use the store's reserve"
    with Fs, Disk, FileInfo, FileControl = FakeDisk.new(), Env = FakeEnv.new() {
  with saved_state.Store = database.open() {
    save_wrong_scores(1)
    database.close()
  }

  Disk.free_bytes = 0
  with saved_state.Store = database.open() {
    correct_stored_scores()
    expect database.state().misscored_pages().is_empty()
  }
}
