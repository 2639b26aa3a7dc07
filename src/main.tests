// These tests run the real server on a simulated network, disk and clock.
import json
import tasks
import server/scenarios { Reply, TestClient, anonymous, as_user, power_loss, start }

const feed_token = "the-feed-token-for-tests"

fn with_server(scene: fn()) {
  scenarios.run(main, settings: ["FEED_TOKENS=wiki:{feed_token}"], scene)
}

fn the_feed() -> TestClient {
  as_user("feed").with_header("authorization", "Bearer {feed_token}")
}

fn revision_json(page: Str, sequence: Int, editor: Str, fingerprint: Str) -> Text {
  json.object()
    .put("page", page)
    .put("sequence", sequence)
    .put("editor", editor)
    .put("fingerprint", fingerprint)
    .finish()
}

fn post(page: Str, sequence: Int, editor: Str, fingerprint: Str) -> Reply {
  the_feed().post("/revisions", revision_json(page, sequence, editor, fingerprint))
}

test "a repeat adds nothing, and a contradiction is refused, even after a power loss"
    with scenarios {
  with_server(() => {
    first = post("Tea", 1, "ann", "a")
    expect first.status() == 201 and first.int_at("added") == 1

    power_loss()
    start([])
    expect post("Tea", 1, "bo", "a").status() == 409
    expect post("Tea", 1, "ann", "b").text_at("error") == "contradiction"
    repeat = post("Tea", 1, "ann", "a")
    expect repeat.status() == 200 and repeat.int_at("added") == 0
    expect post("Coffee", 1, "bo", "b").status() == 201
  })
}

test "a malformed revision is refused" with scenarios {
  with_server(() => {
    expect post("", 1, "ann", "a").status() == 400
    expect post("Tea", -1, "ann", "a").status() == 400
    expect post("Tea", 1, "", "a").status() == 400
    expect post("Tea", 1, "ann", "").status() == 400
    expect post("Tea", 1, "ann", "a".repeat(257)).status() == 400
    expect the_feed().post("/revisions", `{"page":"Tea","sequence":1}`).status() == 400
    expect post("t".repeat(512), Int.max_value(), "e".repeat(256), "f".repeat(256)).status() == 201
  })
}

test "only the feed can post a revision" with scenarios {
  with_server(() => {
    forger = anonymous().with_header("authorization", "Bearer [REDACTED]")
    for client in [anonymous(), forger] {
      expect client.post("/revisions", revision_json("Tea", 1, "ann", "a")).status() == 401
    }
  })
}

test "of two different revisions posted at once under one number, just one is kept" with scenarios {
  with_server(() => {
    statuses =
      simulate(only: [], () => tasks.map_index(2, i => post("Tea", 1, "ann", "v{i}").status()))
    expect statuses.has(201) and statuses.has(409)
  })
}
