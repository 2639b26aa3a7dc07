// Starting on what earlier releases saved, and correcting it.
// The first release saved this, with a score of 2 for Tinkering and 0 for Two fights. After "cy:a",
// one has "ann:b ann:a bo:c bo:a" 4 times, and the other "ann:b bo:a di:c ed:a" 20 times.
import json
import server/scenarios { anonymous, power_loss, start }
import ../main { with_server }
import ../routes/rankings { RankedPage, Rankings }
import ./steps {
  add_history, fights, log_in, new_moderator, queued, read_pages, rule, short_war, sign_up,
}

const first_release_data = embed "first_release_data/"

// The release that brought rulings saved this, with the open rounds inside each page's summary. Ann
// and Bo fight on all five pages, and are ignored on Rice and Oats. Di and Ed are settled on Rice,
// where Fay and Gus fight too.
const rulings_release_data = embed "rulings_release_data/"

// Stops the server, and puts an earlier release's files in the folder old/.
fn write_old_data(files: [(Str, [u8])]) {
  scenarios.kill()
  for (name, contents) in files { scenarios.write_file("old/{name}", contents) }
}

test "data from the first release is ranked by today's rules, even if a start is cut short"
    with scenarios {
  with_server(() => {
    write_old_data(first_release_data)
    simulate(() => start(["DATA=old"]))

    expect sign_up("reader").get("/rankings").json_at("pages")
      == `[{"page":"Two fights","score":38,"disputes":2,"revisions":81},`
        + `{"page":"Tinkering","score":0,"disputes":0,"revisions":17}]`
    expect queued(log_in("boss")) == ["Two fights: open 38, score 38"]
  })
}

test "data from the release that brought rulings keeps its queue, even if a start is cut short"
    with scenarios {
  with_server(() => {
    write_old_data(rulings_release_data)
    simulate(() => start(["DATA=old"]))
    admin = log_in("boss")
    expect fights(admin, "fay") == ["Rice 6"]
    expect queued(admin) == [
      "Tea: open 5, score 5",
      "Milk: open 2, score 2",
      "Rice: open 2, score 6",
      "Salt: open 1, score 4",
    ]
  })
}

const no_pages = `{"pages":[],"next":null}`

test "an editor's list has the pages where they're a side, including those that were already stored"
    with scenarios {
  with_server(() => {
    write_old_data(rulings_release_data)
    start(["DATA=old"])
    admin = log_in("boss")
    anns: List<Text> = ["Rice 6", "Tea 5", "Salt 4", "Milk 2", "Oats 2"]
    expect fights(admin, "ann") == anns and fights(admin, "bo") == anns
    expect admin.get("/rankings?editor=di").body
      == `{"pages":[{"page":"Rice","score":6,"disputes":3,"revisions":19}],"next":null}`

    for editor in ["cy", "Ann", "an", "ann%20", "a".repeat(256)] {
      reply = admin.get("/rankings?editor={editor}")
      expect reply.status() == 200 and reply.body == no_pages
    }

    for editor in ["", "a".repeat(257), "é".repeat(129).percent_encode()] {
      expect admin.get("/rankings?editor={editor}").status() == 400
    }

    add_history("Jam", "cy:a" + " di:b hal:a".repeat(8))
    add_history("Figs", "cy:a" + " di:b hal:a".repeat(2))
    add_history("Kale", "cy:a" + " di:b ed:a".repeat(3))
    first = json.decode<Rankings>(admin.get("/rankings?editor=di&limit=2").body)
    expect first.pages.map(it => "{it.page} {it.score}") == ["Jam 7", "Rice 6"]
    expect admin.get("/rankings?editor=di&limit=2&from={first.next else ""}").body
      == `{"pages":[{"page":"Kale","score":2,"disputes":1,"revisions":7}],"next":null}`

    add_history("Figs", "di:b", first: 6)
    expect fights(admin, "di") == ["Jam 7", "Rice 6", "Figs 2", "Kale 2"]
    add_history("Kale", "ann:c ed:a", first: 8)
    expect fights(admin, "ann") == anns

    add_history("Plum", "cy:a kim:b lee:a kim:b lee:a kim:b", first: 10, step: 10)
    expect fights(admin, "lee") == ["Plum 2"]
    add_history("Plum", "kim:a", first: 45)
    expect fights(admin, "lee").is_empty() and fights(admin, "kim").is_empty()

    scenarios.kill()
    start(["DATA=old"])
    expect fights(admin, "hal") == ["Jam 7", "Figs 2"]
    expect read_pages<RankedPage>(admin, "/rankings?limit=2").map(it => it.page)
      == ["Jam", "Rice", "Tea", "Salt", "Figs", "Kale", "Milk", "Oats", "Plum"]
  })
}

test "the server doesn't start until it can save its corrections" with scenarios {
  with_server(() => {
    write_old_data(first_release_data)
    scenarios.set_disk_fault(:full)
    since = scenarios.checkpoint()

    // Adding an admin would need the disk too.
    start(["DATA=old", "ADMIN_NAME=", "ADMIN_PASSWORD="])
    expect anonymous().get("/healthz").end is :refused
    expect since.exit_codes() == [1]

    scenarios.set_disk_fault(:ok)
    start(["DATA=old"])
    expect sign_up("reader").get("/rankings").int_at("pages.0.score") == 38
  })
}

test "the server starts on a full disk if its scores are up to date" with scenarios {
  with_server(() => {
    reader = sign_up("reader")
    add_history("Tea", short_war, first: 10, step: 10)
    mia = new_moderator("mia")
    expect rule(mia, "Tea", "", "settled", 40).status() == 201
    power_loss()
    scenarios.set_disk_fault(:full, optional: true)
    start([])
    expect reader.get("/rankings").int_at("pages.0.score") == 2
    expect queued(mia) == ["Tea: open 1, score 2"]
  })
}
