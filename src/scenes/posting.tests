// Posting revisions, one at a time or as a history.
import random
import tasks
import server/scenarios { Reply, power_loss, start }
import ../main { with_server }
import ../samples { history_of, random_history }
import ./steps { add_history, fights, log_in, post, post_history, short_war, sign_up, the_feed }

test "a repeat adds nothing, and a contradiction is refused, even after a power loss"
    with scenarios {
  with_server(() => {
    first = post("Tea", 1, "ann", "a")
    expect first.status() == 201 and first.int_at("added") == 1

    power_loss()
    start([])
    expect post("Tea", 1, "bo", "a").status() == 409
    expect post("Tea", 1, "ann", "b").text_at("error") == "contradiction"
    repeat = post("Tea", 1, "ann", "a")
    expect repeat.status() == 200 and repeat.int_at("added") == 0
    expect post("Coffee", 1, "bo", "b").status() == 201
  })
}

test "both routes keep a revision byte for byte" with scenarios {
  with_server(() => {
    expect post("Tea", 1, "Ann", "Ab").status() == 201
    expect post_history("Tea", [1], "Ann:Ab").status() == 200
    for (editor, fingerprint) in [("ann", "Ab"), ("Ann", "ab"), ("Ann ", "Ab"), ("Ann", " Ab")] {
      expect post("Tea", 1, editor, fingerprint).status() == 409
    }

    for page in ["tea", "Tea "] { expect post(page, 1, "bo", "c").status() == 201 }
  })
}

test "a malformed revision is refused" with scenarios {
  with_server(() => {
    expect post("", 1, "ann", "a").status() == 400
    expect post("Tea", -1, "ann", "a").status() == 400
    expect post("Tea", 1, "", "a").status() == 400
    expect post("Tea", 1, "ann", "").status() == 400
    expect post("Tea", 1, "ann", "a".repeat(257)).status() == 400
    expect the_feed().post("/revisions", `{"page":"Tea","sequence":1}`).status() == 400
    expect post("t".repeat(512), Int.max_value(), "e".repeat(256), "f".repeat(256)).status() == 201
  })
}

test "of two different revisions posted at once under one number, just one is kept" with scenarios {
  with_server(() => {
    statuses =
      simulate(only: [], () => tasks.map_index(2, i => post("Tea", 1, "ann", "v{i}").status()))
    expect statuses.has(201) and statuses.has(409)
  })
}

// Several tasks post a history at once, last revision first, and each tries its own just once.
fn post_all_at_once(page: Str, words: Str) -> List<Reply> {
  history = history_of(words)
  tasks.map_index(history.size, i => {
    at = history.size - 1 - i
    post(page, (at + 1) * 10, history[at].editor, history[at].fingerprint)
  })
}

test "whatever fails, an acknowledged revision is kept, and a retry completes the page"
    with scenarios {
  with_server(() => {
    reader = sign_up("reader")
    replies = simulate(() => post_all_at_once("Tea", short_war))

    for i, retry in post_all_at_once("Tea", short_war) {
      expect retry.status() == 200 or (retry.status() == 201 and replies[i].end is not :status(201))
    }

    expect reader.get("/rankings").json_at("pages")
      == `[{"page":"Tea","score":2,"disputes":1,"revisions":6}]`
    expect fights(log_in("boss"), "bo") == ["Tea 2"]
  })
}

test "a history is posted in one request, in any order, and is saved whole or not at all"
    with scenarios {
  with_server(() => {
    reader = sign_up("reader")
    expect post_history("Tea", [], "").int_at("added") == 0
    expect post_history("Tea", [1, 1], "cy:a cy:b").status() == 409
    expect reader.get("/rankings").json_at("pages") == "[]"

    expect post_history("Tea", [6, 1, 3, 1], "ann:b cy:a bo:a cy:a").int_at("added") == 3
    expect post_history("Tea", [2, 3], "di:x di:y").text_at("error") == "contradiction"
    partly_new = post_history("Tea", [1, 2, 3, 4, 5, 6], short_war)
    expect partly_new.status() == 201 and partly_new.int_at("added") == 3
    expect post_history("Tea", [1, 2, 3, 4, 5, 6], short_war).status() == 200
    expect reader.get("/rankings").json_at("pages")
      == `[{"page":"Tea","score":2,"disputes":1,"revisions":6}]`
  })
}

test "a history reads the same, whether it's posted whole or a revision at a time" (seed: u64)
    with scenarios {
  with_server(() => {
    var rng = random.new(seed), words = ""
    for at, revision in random_history(edit rng) {
      expect post("Singly", at + 1, revision.editor, revision.fingerprint).status() == 201
      words += " {revision.editor}:{revision.fingerprint}"
    }

    add_history("Whole", words)
    admin = log_in("boss")
    for list in ["disputes", "revisions"] {
      expect admin.get("/{list}?page=Singly").json_at(list)
        == admin.get("/{list}?page=Whole").json_at(list)
    }

    for path in ["/rankings", "/rankings?editor=e0", "/rankings?editor=e1", "/queue"] {
      reply = admin.get(path)
      expect reply.int_at("pages.size") == 0
        or reply.json_at("pages.0").replace("Singly", "Whole") == reply.json_at("pages.1")
    }
  })
}

test "a history with a malformed revision, or with too many, is refused whole" with scenarios {
  with_server(() => {
    expect post_history("Tea", [1, -1], "ann:a bo:b").status() == 400
    too_many = post_history("Tea", List.filled_by(5_001, at => at), "ann:a ".repeat(5_001))
    expect too_many.status() == 400 and too_many.contains("at most 5,000")
    expect sign_up("reader").get("/rankings").json_at("pages") == "[]"
  })
}

test "whatever fails, a history is saved with its score or not at all" with scenarios {
  with_server(() => {
    reader = sign_up("reader")
    reply = simulate(() => post_history("Tea", [1, 2, 3, 4, 5, 6], short_war))
    power_loss()
    start([])

    ranked = reader.get("/rankings").json_at("pages")
    added = post_history("Tea", [1, 2, 3, 4, 5, 6], short_war).int_at("added")
    if ranked == "[]" {
      expect added == 6 and reply.end is not :status(201)
    } else {
      expect added == 0 and ranked == `[{"page":"Tea","score":2,"disputes":1,"revisions":6}]`
    }
  })
}
