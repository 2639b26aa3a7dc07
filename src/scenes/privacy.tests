// What outsiders can tell about aliases and rulings, by comparing their replies in two worlds.
import server/scenarios { TestClient, anonymous, as_user }
import server/two_worlds
import ../main { other_feed_token, with_server }
import ./steps {
  add_history, log_in, new_moderator, post, post_history, revision_json, rule, short_war, sign_up,
  the_feed, war_of, warn_both,
}

fn another_feed() -> TestClient {
  as_user("mirror").with_header("authorization", "Bearer {other_feed_token}")
}

// The same war is fought in two worlds, by aliases that have other lengths and sort the other way.
fn post_secret_war(edit worlds: two_worlds.Worlds, outsiders: [TestClient]) {
  renamed = short_war.replace("ann", "zachary").replace("bo", "m").replace("cy", "abigail")
  _ = worlds.secretly_either(
    owner: new_moderator("mod"),
    outsiders: outsiders,
    () => post_history("Tea", [1, 2, 3, 4, 5, 6], short_war),
    () => post_history("Tea", [1, 2, 3, 4, 5, 6], renamed),
  )

  for outsider in outsiders { _ = rule(outsider, "Tea", "ann bo", "ignored") }
  worlds.also_get(["/disputes?page=Tea", "/revisions?page=Tea", "/rankings?editor=ann"])
}

test "no stranger, reader or dismissed moderator can tell who edited a page" with scenarios {
  set_time_limit(2m)
  two_worlds.run(with_server, worlds => {
    (reader, dismissed) = (sign_up("reader"), new_moderator("pat"))
    expect log_in("boss").delete("/moderators/pat").status() == 204
    post_secret_war(edit worlds, [anonymous(), reader, dismissed])

    // These tie with it, so an alias could show in the order, or in a cursor.
    for page in ["Coffee", "Water"] {
      add_history(page, "di:a ed:b di:a ed:b di:a")
      expect post(page, 6, "ed", "b").status() == 201
    }

    next = reader.get("/rankings?limit=2").text_at("next")
    worlds.also_get(["/rankings?from={next}"])
  })
}

test "nobody but a moderator can tell that there's a ruling" with scenarios {
  set_time_limit(2m)
  two_worlds.run(with_server, worlds => {
    (mia, reader) = (new_moderator("mia"), sign_up("reader"))
    for page in ["Coffee", "Tea", "Water"] { add_history(page, war_of(4)) }
    outsiders = [anonymous(), reader, the_feed()]
    _ = worlds.secretly(owner: mia, outsiders: outsiders, () => warn_both(mia))

    for outsider in outsiders { _ = warn_both(outsider) }
    add_history("Tea", "bo:a", first: 10)
    expect post("Tea", 11, "bo", "a").status() == 201
    next = reader.get("/rankings?limit=2").text_at("next")
    worlds.also_get(["/rankings?from={next}", "/rulings?page=Tea", "/disputes?page=Tea"])
  })
}

// A feed has to be told a repeat from a contradiction, so a post that guesses a whole revision does
// show that it's right (NOTES.md). A wrong guess mustn't show any more.
test "a feed that guesses wrong can't tell who edited a page" with scenarios {
  set_time_limit(2m)
  two_worlds.run(
    with_server,
    worlds => {
      mirror = another_feed()
      post_secret_war(edit worlds, [mirror])

      history = `{"page":"Tea","revisions":[{"sequence":2,"editor":"di","fingerprint":"b"}]}`
      expect mirror.post("/histories", history).status() == 409
      expect mirror.post("/revisions", revision_json("Tea", 2, "di", "b")).status() == 409
    },
    except: ["POST /revisions", "POST /histories"],
  )
}
