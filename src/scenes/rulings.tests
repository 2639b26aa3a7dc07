// Making rulings, and reading them back.
import tasks
import server/scenarios { power_loss, start }
import ../main { with_server }
import ./steps {
  add_history, fights, is_refused_as, is_ruling, log_in, new_moderator, post_history, queued, rule,
  war_of, warn_both,
}

test "a ruling is a repeat only of the page's latest, with the same note and account"
    with scenarios {
  with_server(() => {
    mia = new_moderator("mia")
    for page in ["Tea", "Te"] { add_history(page, war_of(4)) }
    expect is_ruling(warn_both(mia), 201, 1)
    expect is_ruling(rule(mia, "Tea", "bo ann", "settled", 9), 201, 2)
    expect is_ruling(rule(mia, "Te", "bo ann", "settled", 9), 201, 1)

    power_loss()
    start([])
    scenarios.wait(5s)
    expect is_ruling(rule(log_in("mia"), "Tea", "ann bo", "settled", 9), 200, 2)
    expect is_ruling(warn_both(mia), 201, 3)

    expect mia.delete("/me").status() == 204
    expect is_ruling(warn_both(new_moderator("mia")), 201, 4)
    expect is_ruling(warn_both(log_in("boss")), 201, 5)
  })
}

test "a ruling is refused for its form, then its page, its dispute and its revision"
    with scenarios {
  with_server(() => {
    mia = new_moderator("mia")
    add_history("Tea", war_of(4))
    add_history("Calm", "ann:a bo:b ann:a")
    for page in ["Tea", "Unknown"] {
      expect rule(mia, page, "ann bo", "settled").status() == 400
      expect rule(mia, page, "ann bo", "settled", -1).status() == 400
      expect rule(mia, page, "ann bo", "closed").status() == 400
      for verdict in ["ignored", "reopened"] {
        expect rule(mia, page, "ann bo", verdict, 9).status() == 400
        expect rule(mia, page, "", verdict).status() == 400
      }

      for editors in [" ", "ann", "ann ann", "ann bo cy", "ann {"b".repeat(257)}"] {
        expect rule(mia, page, editors, "settled", 9).status() == 400
      }
    }

    expect rule(mia, "Unknown", "ann cy", "settled", 99).status() == 404
    expect is_refused_as(rule(mia, "Tea", "ann cy", "settled", 99), "no_dispute")
    expect is_refused_as(rule(mia, "Calm", "", "settled", 99), "no_dispute")
    for editors in ["ann bo", ""] {
      expect is_refused_as(rule(mia, "Tea", editors, "settled", 10), "unknown_revision")
    }

    longest = "é".repeat(500)
    expect rule(mia, "Tea", "bo ann", "settled", 9, longest + "!").status() == 400
    expect is_ruling(rule(mia, "Tea", "bo ann", "settled", 9, longest), 201, 1)
  })
}

test "a page's rulings are listed oldest first, and outlast their moderator" with scenarios {
  with_server(() => {
    (admin, mia) = (log_in("boss"), new_moderator("mia"))
    for page in ["Te", "Tea", "Teas"] { add_history(page, war_of(4)) }
    expect rule(mia, "Teas", "ann bo", "reopened").status() == 201

    began = Clock.now().seconds()
    expect warn_both(mia).status() == 201
    expect rule(mia, "Tea", "bo ann", "ignored").status() == 201
    whole_page = `{"page":"Tea","editors":null,"verdict":"settled","through":1,"note":""}`
    expect admin.post("/rulings", whole_page).status() == 201
    ended = Clock.now().seconds()

    expect admin.delete("/moderators/mia").status() == 204
    expect warn_both(mia).status() == 403
    expect mia.delete("/me").status() == 204
    scenarios.wait(1h)

    all = admin.get("/rulings?page=Tea&limit=3")
    times = List.filled_by(3, i => all.int_at("rulings.{i}.at"))
    expect times.all(at => began <= at <= ended)
    expect all.body
      == `{"page":"Tea","rulings":[`
        + `{"number":1,"editors":["ann","bo"],"verdict":"settled","through":9,"note":"Warned both",`
        + `"by":"mia","at":`
        + "{times[0]}},"
        + `{"number":2,"editors":["ann","bo"],"verdict":"ignored","through":null,"note":null,`
        + `"by":"mia","at":`
        + "{times[1]}},"
        + `{"number":3,"editors":null,"verdict":"settled","through":1,"note":"",`
        + `"by":"boss","at":`
        + "{times[2]}}"
        + `],"next":null}`

    middle = admin.get("/rulings?page=Tea&from=2&limit=1")
    expect middle.json_at("rulings") == "[{all.json_at("rulings.1")}]"
      and middle.int_at("next") == 3
    expect admin.get("/rulings?page=Tea&from={Int.max_value()}").json_at("rulings") == "[]"
    expect admin.get("/rulings?page=Te").body == `{"page":"Te","rulings":[],"next":null}`
    expect admin.get("/rulings?page=Teas").text_at("rulings.0.verdict") == "reopened"
    expect admin.get("/rulings?page=T").status() == 404
    for query in ["", "?page=", "?page=Tea&from=-1", "?page=T&from=x"] {
      expect admin.get("/rulings{query}").status() == 400
    }
  })
}

test "a ruling that's posted twice at once is added once" with scenarios {
  with_server(() => {
    mia = new_moderator("mia")
    add_history("Tea", war_of(4))
    replies = simulate(only: [], () => tasks.map_index(2, _ => warn_both(mia)))
    for status in [200, 201] { expect replies.any(reply => is_ruling(reply, status, 1)) }
  })
}

test "whatever fails while moderators and the feed act at once, an acknowledged ruling is kept"
    with scenarios {
  with_server(() => {
    moderators = [new_moderator("mia"), log_in("boss")]
    add_history("Tea", war_of(4))
    throughs = [9, 7]
    replies = simulate(() => tasks.map_index(3, i => {
      moderator = moderators.get(i) else return post_history("Tea", [10, 11], "ann:b bo:a")
      rule(moderator, "Tea", "ann bo", "settled", throughs[i])
    }))

    power_loss()
    start([])
    expect post_history("Tea", [10, 11], "ann:b bo:a").status() is 200 | 201
    listed = moderators[0].get("/rulings?page=Tea")
    kept = List.filled_by(listed.int_at("rulings.size"), i => listed.int_at("rulings.{i}.through"))
    for i, through in throughs {
      if replies[i].end is :status(200 | 201) {
        expect kept[replies[i].int_at("number") - 1] == through
      }
    }

    open = match kept.last() {
      some(through) => (11 - through) / 2
      none => 4
    }

    expect queued(moderators[0]) == ["Tea: open {open}, score 4"]
    expect fights(moderators[0], "ann") == ["Tea 4"]
  })
}
