// Paging through the lists with `limit`, `next` and `from`.
import random
import server/scenarios { Reply, start }
import ../main { with_server }
import ./steps {
  add_history, add_nine_pages, fights, log_in, long_war, new_moderator, post_history, refuses_field,
  rule, short_war, sign_up, titles, war_of, war_with_a_bot,
}

test "a list has 50 items by default, and 200 at most" with scenarios {
  with_server(() => {
    expect post_history("Tea", List.filled_by(201, at => at), "ann:a ".repeat(201)).status() == 201
    for number in 0..200 { add_history("Page {number}", short_war) }

    admin = log_in("boss")
    add_history("War", war_of(100), first: 0)
    for through in 0..=200 {
      expect rule(admin, "War", "", "settled", through).status() == 201
    }

    lists = [
      ("/rankings?from=", "pages"),
      ("/rankings?editor=ann", "pages"),
      ("/queue?from=", "pages"),
      ("/revisions?page=Tea", "revisions"),
      ("/rulings?page=War", "rulings"),
    ]
    for (path, items) in lists {
      expect admin.get(path).int_at("{items}.size") == 50
      expect admin.get("{path}&limit=200").int_at("{items}.size") == 200
      for limit in [0, 201] { expect admin.get("{path}&limit={limit}").status() == 400 }
    }
  })
}

test "an editor's list goes on from a page that has left it, and refuses a bad cursor"
    with scenarios {
  with_server(() => {
    mia = new_moderator("mia")
    for page in ["A.é?>", "B", "C"] { add_history(page, short_war, first: 10, step: 10) }
    first = mia.get("/rankings?editor=ann&limit=1")
    expect mia.get("/rankings?editor=ann&limit=3").json_at("next") == "null"

    unnarrowed = mia.get("/rankings?limit=1").text_at("next")
    for bad in ["x", "2", ".", "2.!", "2._w", "{Int.min_value()}.QQ", unnarrowed] {
      expect refuses_field(mia.get("/rankings?editor=ann&limit=1&from={bad}"), "from")
    }

    add_history("A.é?>", "ann:a", first: 45)
    expect mia.get("/rankings?editor=ann&from={first.text_at("next")}").body
      == mia.get("/rankings?editor=ann").body
    expect fights(mia, "ann") == ["B 2", "C 2"]
  })
}

test "a list refuses junk and another list's next, and its own outlasts a restart" with scenarios {
  with_server(() => {
    admin = log_in("boss")
    add_nine_pages(admin)
    lists = ["/rankings?limit=2", "/rankings?editor=di&limit=2", "/queue?limit=1"]
    nexts = lists.map(list => admin.get(list).text_at("next"))
    for at, list in lists {
      expect refuses_field(admin.get("{list}&from=junk"), "from")
      for other, next in nexts {
        expect admin.get("{list}&from={next}").status() == if other == at { 200 } else { 400 }
      }
    }

    expect titles(admin.get("/rankings?from=&limit=2")) == ["Jam", "Rice"]
    expect sign_up("reader").get("/rankings?editor=di&from=junk").status() == 403

    scenarios.kill()
    start([])
    expect titles(admin.get("{lists[0]}&from={nexts[0]}")) == ["Tea", "Salt"]
    expect titles(admin.get("{lists[1]}&from={nexts[1]}")) == ["Figs", "Kale"]
    expect titles(admin.get("{lists[2]}&from={nexts[2]}")) == ["Tea"]
  })
}

// Returns the number that each page is sorted by, negated, and its title.
fn places(reply: Reply, sorted_by: Str) -> List<(Int, Text)> {
  List.filled_by(
    reply.int_at("pages.size"),
    i => (-reply.int_at("pages.{i}.{sorted_by}"), reply.text_at("pages.{i}.page")),
  )
}

// Cuts the text short, or adds, changes or drops a character.
fn damaged(text: Str, edit rng: random.Rng) -> Text {
  (at, added) = (rng.below(text.size), ["0", "1", "A", "g", ".", "-", "_", "%2B"][rng.below(8)])
  match rng.below(5) {
    0 => text[..at]
    1 => text + added
    2 => text[..at] + added + text[at..]
    3 => text[..at] + added + text[at + 1..]
    else => text[..at] + text[at + 1..]
  }
}

test "a list goes on from just where its own next was, and refuses any other from" (seed: u64)
    with scenarios {
  with_server(() => {
    var rng = random.new(seed)
    admin = log_in("boss")
    pages: List<Text> = ["A.é?>", "B", "B.", "B\u{0}", "w".repeat(512)]
    for page in pages {
      add_history(page, if rng.below(2) == 0 { short_war } else { long_war }, first: 10, step: 10)
    }

    lists = [
      ("/rankings?", "score"),
      ("/rankings?editor=ann&", "score"),
      ("/rankings?editor=bo&", "score"),
      ("/queue?", "open"),
    ]
    limit = 1 + rng.below(pages.size - 1)
    firsts = lists.map(((list, _)) => admin.get("{list}limit={limit}"))
    nexts = firsts.map(first => first.text_at("next"))

    // Each page stays, rises, leaves the queue, or falls and may lose its dispute.
    for page in pages {
      match rng.below(4) {
        0 => {}
        1 => add_history(page, "bo:a ann:b ".repeat(2), first: 100)
        2 => expect rule(admin, page, "ann bo", "ignored").status() == 201
        else => add_history(page, "ann:a", first: 45)
      }
    }

    for at, (list, sorted_by) in lists {
      last = places(firsts[at], sorted_by)[limit - 1]
      expect places(admin.get("{list}from={nexts[at]}"), sorted_by)
        == places(admin.get("{list}from="), sorted_by).filter(place => place > last)

      for from in List.filled_by(5, _ => damaged(nexts[at], edit rng)) {
        if from.is_empty() or from == nexts[at] { continue }
        expect refuses_field(admin.get("{list}from={from}"), "from")
      }

      for other, next in nexts {
        if other != at { expect refuses_field(admin.get("{list}from={next}"), "from") }
      }
    }
  })
}

test "the cursors that an earlier release gave out still work" with scenarios {
  with_server(() => {
    admin = log_in("boss")
    add_nine_pages(admin)
    add_history("Nuts", war_with_a_bot)
    expect rule(admin, "Nuts", "bot bo", "ignored").status() == 201

    expect titles(admin.get("/rankings?limit=2&from=6.UmljZQ.06c8b219")) == ["Nuts", "Tea"]
    expect titles(admin.get("/rankings?editor=di&from=6.UmljZQ.158f350e")) == ["Figs", "Kale"]
    expect titles(admin.get("/queue?limit=2&from=7.SmFt.79275497")) == ["Tea", "Nuts"]
  })
}
