// Which pages the rankings and an editor's list have, and in what order.
import server/scenarios
import ../main { with_server }
import ../routes/rankings { RankedPage }
import ./steps {
  add_history, add_nine_pages, log_in, long_war, new_moderator, post, queued, read_pages, short_war,
  sign_up,
}

test "pages are ranked by their disputes, and not by how busy they are" with scenarios {
  with_server(() => {
    reader = sign_up("reader")
    expect reader.get("/rankings").body == `{"pages":[],"next":null}`

    add_history("Busy", "ann:a bo:b ann:c bo:d ann:e bo:f ann:g bo:h ann:i bo:j")
    add_history("Attacked", "ann:a vandal:x ann:a vandal:y ann:a vandal:z ann:a")
    add_history("Tea", short_war)
    add_history("Yogurt", long_war)

    first = reader.get("/rankings?limit=3")
    expect first.json_at("pages.0") == `{"page":"Yogurt","score":3,"disputes":1,"revisions":8}`
    expect first.json_at("pages.1") == `{"page":"Tea","score":2,"disputes":1,"revisions":6}`
    expect first.json_at("pages.2") == `{"page":"Attacked","score":0,"disputes":0,"revisions":7}`
    expect reader.get("/rankings?from={first.text_at("next")}").body
      == `{"pages":[{"page":"Busy","score":0,"disputes":0,"revisions":10}],"next":null}`
  })
}

test "a late revision can make a dispute, or show that there wasn't one" with scenarios {
  with_server(() => {
    reader = sign_up("reader")
    add_history("Tea", "cy:a ann:b bo:a ann:b bo:a", first: 10, step: 10)
    expect post("Tea", 5, "di", "b").status() == 201   // So Ann's first edit was a revert, of Cy.
    expect post("Tea", 15, "bo", "c").status() == 201  // And of Bo.
    expect reader.get("/rankings").int_at("pages.0.score") == 2

    expect post("Tea", 35, "di", "b").status() == 201  // Di undid Bo before Ann could.
    expect reader.get("/rankings").int_at("pages.0.score") == 0
  })
}

test "an editor's list is complete, wherever their pages are in the rankings" with scenarios {
  with_server(() => {
    mia = new_moderator("mia")
    var opponents = Map<Text, Text>()
    for number in 0..24 {
      (opponent, rounds) = match number % 6 {
        0 => ("top", 5)
        1 | 2 => ("bottom", 2)
        else => ("scattered", 2 + number % 4)
      }

      opponents["Page {number}"] = opponent
      add_history("Page {number}", "cy:a" + " ann:b {opponent}:a".repeat(rounds + 1))
    }

    all = read_pages<RankedPage>(mia, "/rankings?limit=50")
    for limit in [1, 3, 4, 50] {
      expect read_pages<RankedPage>(mia, "/rankings?editor=ann&limit={limit}") == all
      for editor in ["top", "bottom", "scattered"] {
        expect read_pages<RankedPage>(mia, "/rankings?editor={editor}&limit={limit}")
          == all.filter(it => opponents.get(it.page) is some(opponent) and opponent == editor)
      }
    }
  })
}

// README.md lists these among its limits.
test "some real wars score 0, and stay out of the queue" with scenarios {
  with_server(() => {
    admin = log_in("boss")
    add_nine_pages(admin)
    queue = queued(admin)
    add_history("Mint", "cy:a0 ann:b0 bo:a0 cy:a1 ann:b1 bo:a1 cy:a2 ann:b2 bo:a2")
    add_history("Peas", "cy:a" + " ann:b bo:c ann:a".repeat(6))
    add_history("Soup", "cy:a" + " ann:b ann:b2 bo:c bo:c2".repeat(6))
    add_history("Yams", "cy:a" + " ann:b bo:a di:b ed:a".repeat(6))

    mint = admin.get("/revisions?page=Mint")
    expect List.filled_by(9, at => mint.json_at("revisions.{at}.undone_by"))
      == ["null", "3", "null", "null", "6", "null", "null", "9", "null"]
    expect queued(admin) == queue
    expect read_pages<RankedPage>(admin, "/rankings?limit=50")
        .last_items(5)
        .map(it => "{it.page} {it.score}")
      == ["Mint 0", "Peas 0", "Plum 0", "Soup 0", "Yams 0"]
  })
}
