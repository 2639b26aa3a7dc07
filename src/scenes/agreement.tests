// Compares the server's replies with the slow model, after random posts and rulings.
import json
import random
import server/scenarios { TestClient, power_loss, start }
import ../evidence { DisputeReport, RevisionReport }
import ../history { Revision }
import ../main { with_server }
import ../model
import ../routes/queue { QueuedPage }
import ../routes/rankings { RankedPage }
import ../rulings { Decision }
import ../samples { random_decision, random_history }
import ../standings { Standing }
import ./steps { is_refused_as, is_ruling, log_in, new_moderator, post_history, read_pages, rule }

fn read_revisions(moderator: TestClient, page: Str, limit: Int) -> List<RevisionReport> {
  var reports = List<RevisionReport>(), from = 0
  loop {
    reply = moderator.get("/revisions?page={page.percent_encode()}&limit={limit}&from={from}")
    reports.append(json.decode<List<RevisionReport>>(reply.json_at("revisions")))
    from = json.decode<Int?>(reply.json_at("next")) else return reports
  }
}

// A page's whole history on the wiki, and the positions and rulings that the server has accepted so
// far.
data ModelPage {
  title: Text,
  history: List<Revision>,
  accepted: Set<Int> = Set(),
  decisions: List<Decision> = [],
}

// Posts a few revisions, which may be late or repeats. Now and then, one is a contradiction.
fn ModelPage.post_some(edit self, edit rng: random.Rng) {
  batch = List.filled_by(1 + rng.below(20), _ => Int(rng.below(@history.size)))
  words = batch.map(at => "{@history[at].editor}:{@history[at].fingerprint}").join(" ")
  if rng.below(5) == 0 {
    taken = @accepted.keys() + batch
    reply = post_history(@title, batch + [taken[rng.below(taken.size)]], "{words} forger:forged")
    expect reply.status() == 409
  } else {
    known = @accepted.size
    @accepted.extend(batch)
    expect post_history(@title, batch, words).int_at("added") == @accepted.size - known
  }
}

// Posts a ruling, which may be about a dispute or a revision that hasn't arrived.
fn ModelPage.rule_once(edit self, moderator: TestClient, edit rng: random.Rng) {
  decision = random_decision(edit rng, List.filled_by(@history.size, at => at))
  editors = if decision.editors is some(pair) { "{pair.second} {pair.first}" } else { "" }
  reply = match decision.verdict {
    :settled(through) => rule(moderator, @title, editors, "settled", through)
    :ignored => rule(moderator, @title, editors, "ignored")
    :reopened => rule(moderator, @title, editors, "reopened")
  }

  sequences = @accepted.keys().sorted()
  history = sequences.map(at => @history[at])
  rounds = match decision.editors {
    some(pair) => model.standing(history, sequences, [], pair.first, pair.second).open
    none => model.rounds(history).sum()
  }

  if @decisions.last() == some(decision) {
    expect is_ruling(reply, 200, @decisions.size)
  } else if history.is_empty() {
    expect reply.status() == 404
  } else if rounds == 0 {
    expect is_refused_as(reply, "no_dispute")
  } else if decision.verdict is :settled(through) and not @accepted.has(through) {
    expect is_refused_as(reply, "unknown_revision")
  } else {
    @decisions.push(decision)
    expect is_ruling(reply, 201, @decisions.size)
  }
}

test "the replies agree with the model, whatever has arrived or been refused" (seed: u64)
    with scenarios {
  with_server(() => {
    var rng = random.new(seed), expected = List<RankedPage>()
    var pages = ["Tea", "Te", "Té", "A&B=C+D", "Tea/..", "tea"].map(title => ModelPage {
      title,
      history: random_history(edit rng),
    })

    var expected_queue = List<QueuedPage>(), sides = Set<(Text, Text)>()
    moderator = new_moderator("mia")
    for _ in 0..24 {
      chosen = rng.below(pages.size)
      pages[chosen].post_some(edit rng)
      for _ in 0..rng.below(3) { pages[chosen].rule_once(moderator, edit rng) }
    }

    power_loss()
    start([])
    admin = log_in("boss")
    for page in pages {
      disputes = admin.get("/disputes?page={page.title.percent_encode()}")
      if page.accepted.is_empty() {
        expect disputes.status() == 404
        continue
      }

      sequences = page.accepted.keys().sorted()
      history = sequences.map(at => page.history[at])
      (rounds, undoers) = (model.rounds(history), model.undoers(history))
      listed = json.decode<List<DisputeReport>>(disputes.json_at("disputes"))
      expect listed.map(found => found.rounds) == rounds.sorted().reversed()
      for found in listed {
        (one, other) = (found.sides[0].editor, found.sides[1].editor)
        expect Standing { open: found.open, ruling: found.ruling }
          == model.standing(history, sequences, page.decisions, one, other)
      }

      for editor in model.sides(history) { sides.add((page.title, editor)) }
      open = model.open_rounds(history, sequences, page.decisions)
      if open > 0 {
        expected_queue.push(QueuedPage { page: page.title, open, score: rounds.sum() })
      }

      reports = read_revisions(admin, page.title, 4 + rng.below(8))
      expect reports.map(report => report.sequence) == sequences
      expect reports.map(report => Revision {
        editor: report.editor,
        fingerprint: report.fingerprint,
      }) == history

      expect reports.map(report => report.undone_by)
        == undoers.map(undoer => undoer.map(at => sequences[at]))
      expected.push(RankedPage {
        page: page.title,
        score: rounds.sum(),
        disputes: rounds.size,
        revisions: history.size,
      })
    }

    expected.sort_by(ranked => (-ranked.score, ranked.page[..]))
    expect read_pages<RankedPage>(admin, "/rankings?limit={1 + rng.below(4)}") == expected
    for editor in ["e0", "e1", "e2", "e3", "forger"] {
      expect read_pages<RankedPage>(admin, "/rankings?editor={editor}&limit={1 + rng.below(4)}")
        == expected.filter(ranked => sides.has((ranked.page, editor)))
    }

    expected_queue.sort_by(it => (-it.open, it.page[..]))
    expect read_pages<QueuedPage>(admin, "/queue?limit={1 + rng.below(4)}") == expected_queue
  })
}
