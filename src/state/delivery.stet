// Proves that late and repeated posts give the same results. Nothing calls this code.
part of state

// The rankings and the queue show a page's scores, and the moderators' reports are made from its
// history and its decisions.
pub spec fn State.has_same_results(self, other: State, page: Str) -> Bool {
  @has_same_scores(other, page)
    and @stored_sequences(page) == other.stored_sequences(page)
    and @stored_history(page) == other.stored_history(page)
    and @stored_decisions(page) == other.stored_decisions(page)
}

// This holds however the revisions reached the two stores, and whenever the rulings came among
// them.
pub proof fn same_revisions_give_the_same_results(one: State, other: State, page: Str) {
  require one.is_scored(page), other.is_scored(page), one.has_same_revisions(other, page)
  require one.has_same_decisions(other, page)

  claim one.has_same_results(other, page)

  same_revisions_give_the_same_history(one, other, page)
  same_rulings_give_the_same_decisions(one, other, page)
}

pub data Post { page: Title, revisions: List<(Sequence, Revision)> }

pub spec fn delivers(posts: [Post], page: Str, sequence: Int, revision: Revision) -> Bool {
  any post in posts {
    post.page == page
      and any entry in post.revisions { entry.0 == sequence and entry.1 == revision }
  }
}

// Returns a new store after these posts, or fails if one is refused.
fn store_after(posts: [Post]) -> State {
  claim if succeeds {
    result.holds_just(posts) and every page: Text { result.is_scored(page) }
  }

  claim if succeeds { identical(result.rulings, State {}.rulings) }

  var state = State {}
  for at, post in posts {
    // The store has the posts so far, and nothing else.
    invariant state.holds_just(posts[..at])

    // A new store is scored, and each post keeps it so.
    invariant every page: Text { state.is_scored(page) }

    spec before = state
    _ = state.record(post.page, post.revisions)
    prove every page: Text { state.is_scored(page) } by {
      a_scored_page_stays_scored(before, state, page)
    }
  }

  state
}

spec fn State.holds_just(self, posts: [Post]) -> Bool {
  (every key: (Text, Int) {
    if @revisions.row(key) is some(revision) { delivers(posts, key.0, key.1, revision) }
  })
    and every post in posts {
      every (sequence, revision) in post.revisions {
        @revisions.row((post.page, sequence)) == some(revision)
      }
    }
}

pub spec fn delivers_all(posts: [Post], others: [Post]) -> Bool {
  every post in others {
    every (sequence, revision) in post.revisions { delivers(posts, post.page, sequence, revision) }
  }
}

// Two feeds deliver the same revisions, each in its own order and batches, and with any repeats. If
// neither is refused, every page gets the same results.
pub fn delivery_makes_no_difference(prompt: [Post], late: [Post], page: Str) -> ProofOnly<Bool> {
  claim if succeeds and delivers_all(prompt, late) and delivers_all(late, prompt) { result }

  (one, other) = (store_after(prompt), store_after(late))
  prove if delivers_all(prompt, late) and delivers_all(late, prompt) {
    one.has_same_results(other, page)
  } by {
    same_revisions_give_the_same_results(one, other, page)
  }

  proof_only(one.has_same_results(other, page))
}
