// How rulings and later revisions decide a page's open rounds, and its place in the queue.
// Returns each dispute's editors, rounds, open rounds and ruling.
import json
import server/scenarios { TestClient, start }
import ../evidence { RevertReport }
import ../main { with_server }
import ./steps {
  add_history, fights, is_refused_as, is_ruling, log_in, new_moderator, post_history, queued, rule,
  short_war, war_of, war_with_a_bot, warn_both,
}

fn standings(moderator: TestClient, page: Str) -> List<Text> {
  reply = moderator.get("/disputes?page={page}")
  List.filled_by(reply.int_at("disputes.size"), i => {
    at = "disputes.{i}"
    "{reply.text_at("{at}.sides.0.editor")} {reply.text_at("{at}.sides.1.editor")}: "
      + ["rounds", "open", "ruling"].map(name => "{name} {reply.json_at("{at}.{name}")}").join(", ")
  })
}

test "a dispute shows its open rounds and its ruling, and keeps its place" with scenarios {
  with_server(() => {
    mia = new_moderator("mia")
    add_history("Rice", war_of(4) + " di:c ed:a".repeat(3))
    expect standings(mia, "Rice")
      == ["ann bo: rounds 3, open 3, ruling null", "di ed: rounds 2, open 2, ruling null"]

    expect rule(mia, "Rice", "ann bo", "ignored").status() == 201
    expect standings(mia, "Rice")
      == ["ann bo: rounds 3, open 0, ruling 1", "di ed: rounds 2, open 2, ruling null"]
  })
}

test "a page leaves the queue when it's settled or ignored, and returns if it's resumed or reopened"
    with scenarios {
  with_server(() => {
    mia = new_moderator("mia")
    add_history("Tea", war_of(4))
    add_history("Milk", war_of(3))
    expect mia.get("/queue").body
      == `{"pages":[{"page":"Tea","open":3,"score":3},{"page":"Milk","open":2,"score":2}],`
        + `"next":null}`

    (ranked, milk) = (mia.get("/rankings").body, "Milk: open 2, score 2")
    for status in [201, 200] { expect is_ruling(warn_both(mia), status, 1) }

    expect queued(mia) == [milk] and mia.get("/rankings").body == ranked

    add_history("Tea", "ann:b", first: 10)
    expect queued(mia) == [milk]
    add_history("Tea", "bo:a", first: 11)
    expect queued(mia) == [milk, "Tea: open 1, score 4"]
    expect standings(mia, "Tea") == ["ann bo: rounds 4, open 1, ruling 1"]
    disputes = mia.get("/disputes?page=Tea")
    expect [0, 1].sum(side => disputes.int_at("disputes.0.sides.{side}.reverts.size")) == 9

    expect is_ruling(rule(mia, "Tea", "ann bo", "ignored"), 201, 2)
    add_history("Tea", "ann:b bo:a", first: 12)
    expect queued(mia) == [milk]
    expect is_ruling(rule(mia, "Tea", "ann bo", "reopened"), 201, 3)
    expect queued(mia) == ["Tea: open 5, score 5", milk]

    first_two = mia.get("/rulings?page=Tea&limit=2")
    expect first_two.int_at("rulings.size") == 2 and first_two.int_at("next") == 3
    expect mia.delete("/me").status() == 204
    scenarios.kill()
    start([])
    admin = log_in("boss")
    expect queued(admin) == ["Tea: open 5, score 5", milk]
    expect admin.get("/rulings?page=Tea&limit=2").body == first_two.body
    expect admin.get("/rulings?page=Milk").json_at("rulings") == "[]"
  })
}

test "settling a whole page covers later disputes, but not a pair that's ignored or settled further"
    with scenarios {
  with_server(() => {
    (mia, ignored) = (new_moderator("mia"), "ann bo: rounds 2, open 0, ruling 1")
    add_history("Rice", "cy:a" + " ann:b bo:a di:c ed:a".repeat(3))
    expect queued(mia) == ["Rice: open 4, score 4"]

    expect is_ruling(rule(mia, "Rice", "ann bo", "ignored"), 201, 1)
    expect is_ruling(rule(mia, "Rice", "", "settled", 9), 201, 2)
    expect standings(mia, "Rice") == [ignored, "di ed: rounds 2, open 1, ruling 2"]

    expect is_ruling(rule(mia, "Rice", "", "settled", 13), 201, 3)
    expect is_ruling(rule(mia, "Rice", "", "settled", 5), 201, 4)
    settled = "di ed: rounds 2, open 0, ruling 3"
    expect standings(mia, "Rice") == [ignored, settled] and queued(mia).is_empty()

    add_history("Rice", "fay:d gus:a ".repeat(3), first: 14)
    expect standings(mia, "Rice") == [ignored, settled, "fay gus: rounds 2, open 2, ruling 3"]
    expect queued(mia) == ["Rice: open 2, score 6"]
  })
}

test "late revisions from before a settlement open no rounds" with scenarios {
  with_server(() => {
    mia = new_moderator("mia")
    add_history("Salt", war_of(1))
    add_history("Salt", "ann:b bo:a ".repeat(3), first: 6)
    expect is_refused_as(rule(mia, "Salt", "ann bo", "settled", 5), "unknown_revision")
    expect is_ruling(rule(mia, "Salt", "ann bo", "settled", 9), 201, 1)
    expect queued(mia) == ["Salt: open 1, score 3"]

    add_history("Salt", "ann:b bo:a", first: 4)
    expect queued(mia) == ["Salt: open 1, score 4"]
  })
}

test "a ruling still applies when its dispute is dissolved and returns" with scenarios {
  with_server(() => {
    mia = new_moderator("mia")
    add_history("Oats", short_war, first: 10, step: 10)
    expect is_ruling(rule(mia, "Oats", "ann bo", "ignored"), 201, 1)

    add_history("Oats", "ann:a", first: 45)
    expect is_refused_as(rule(mia, "Oats", "ann bo", "reopened"), "no_dispute")
    expect is_ruling(rule(mia, "Oats", "ann bo", "ignored"), 200, 1)
    expect queued(mia).is_empty()

    expect post_history("Oats", [70, 80], "bo:a ann:b").status() == 201
    expect standings(mia, "Oats") == ["ann bo: rounds 2, open 0, ruling 1"]
    expect queued(mia).is_empty()
  })
}

test "a bot can be named as a side, and ignoring it leaves the real fight open" with scenarios {
  with_server(() => {
    admin = log_in("boss")
    add_history("Nuts", war_with_a_bot)
    expect standings(admin, "Nuts")
      == ["ann bo: rounds 3, open 3, ruling null", "bo bot: rounds 2, open 2, ruling null"]
    reverts = admin.get("/disputes?page=Nuts").json_at("disputes.1.sides.1.reverts")
    expect json.decode<List<RevertReport>>(reverts).map(revert => revert.sequence) == [8, 13]

    ruling = `{"page":"Nuts","editors":["bot","bo"],"verdict":"ignored","through":null,"note":null}`
    expect is_ruling(admin.post("/rulings", ruling), 201, 1)
    expect queued(admin) == ["Nuts: open 3, score 5"] and fights(admin, "bot") == ["Nuts 5"]
  })
}
