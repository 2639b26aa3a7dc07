// Who may use each route.
import server/access_test { Customer }
import server/request_search
import server/scenarios { anonymous }
import ../main { with_server }
import ../samples { history_of }
import ./steps {
  add_history, fights, log_in, new_moderator, post, post_history, revision_json, rule, short_war,
  sign_up, the_feed, war_of, warn_both,
}

test "only the feed can post a revision" with scenarios {
  with_server(() => {
    forger = anonymous().with_header("authorization", "Bearer [REDACTED]")
    for client in [anonymous(), forger, sign_up("reader")] {
      expect client.post("/revisions", revision_json("Tea", 1, "ann", "a")).status() == 401
    }
  })
}

test "not even an admin can post a revision" with scenarios {
  with_server(() => {
    expect log_in("boss").post("/revisions", revision_json("Tea", 1, "ann", "a")).status() == 401
  })
}

test "only a member who is signed in sees the rankings" with scenarios {
  with_server(() => {
    expect anonymous().get("/rankings").status() == 401
    expect the_feed().get("/rankings").status() == 401

    reader = sign_up("reader")
    expect reader.post("/logout", "").status() == 204
    expect reader.get("/rankings").status() == 401

    returned = log_in("reader")
    expect returned.get("/rankings").status() == 200
    expect returned.delete("/me").status() == 204
    expect returned.get("/rankings").status() == 401
  })
}

test "a member sees disputes only while an admin has them as a moderator" with scenarios {
  with_server(() => {
    (admin, moderator, member) = (log_in("boss"), new_moderator("mod"), sign_up("pat"))
    add_history("Tea", short_war)
    for client in [anonymous(), the_feed()] {
      expect client.get("/disputes?page=Tea").status() == 401
    }

    for client in [member, moderator] { expect client.put("/moderators/pat", "").status() == 403 }
    expect member.get("/disputes?page=Tea").status() == 403

    expect admin.put("/moderators/pat", "").status() == 204
    expect moderator.delete("/moderators/pat").status() == 403
    expect member.get("/disputes?page=Tea").status() == 200

    expect admin.delete("/moderators/pat").status() == 204
    expect member.get("/disputes?page=Tea").status() == 403
    expect admin.put("/moderators/nobody", "").status() == 404
    expect admin.delete("/moderators/boss").status() == 403
  })
}

test "only a moderator can narrow the rankings to an editor" with scenarios {
  with_server(() => {
    (mia, reader) = (new_moderator("mia"), sign_up("reader"))
    add_history("Tea", short_war)
    for (client, status) in [(reader, 403), (the_feed(), 401), (anonymous(), 401)] {
      for editor in ["ann", "nobody"] {
        expect client.get("/rankings?editor={editor}").status() == status
      }
    }

    expect reader.get("/rankings?editor=").status() == 400
    expect fights(mia, "ann") == ["Tea 2"]
    expect log_in("boss").delete("/moderators/mia").status() == 204
    expect mia.get("/rankings?editor=ann").status() == 403
  })
}

test "only a moderator can rule, or read the rulings or the queue" with scenarios {
  with_server(() => {
    add_history("Tea", war_of(4))
    for (client, status) in [(sign_up("pat"), 403), (the_feed(), 401), (anonymous(), 401)] {
      expect warn_both(client).status() == status
      for path in ["/rulings?page=Tea", "/queue"] { expect client.get(path).status() == status }
    }

    expect log_in("boss").get("/rulings?page=Tea").json_at("rulings") == "[]"
  })
}

// Everyone shares the same pages, so the next two tests are about roles. They find each route by
// themselves, including any that's added later.
fn set_up_customer(name: Str) -> Customer {
  (admin, moderator, reader) = (log_in("boss"), new_moderator("{name}-mod"), sign_up(name))
  for at, revision in history_of(short_war) {
    expect post(name, (at + 1) * 10, revision.editor, revision.fingerprint).status() == 201
  }

  expect post_history(name, [70, 80], "bo:a ann:b").status() == 201
  for verdict in ["ignored", "reopened"] {
    expect rule(moderator, name, "ann bo", verdict).status() == 201
  }

  expect rule(moderator, name, "bo ann", "settled", 40, "Warned both").status() == 201
  for path in ["/disputes", "/revisions", "/rulings"] {
    expect moderator.get("{path}?page={name}").status() == 200
  }

  add_history("{name} too", short_war)
  for path in ["/rankings", "/queue"] {
    next = moderator.get("{path}?limit=1").text_at("next")
    expect moderator.get("{path}?from={next}").status() == 200
  }

  _ = sign_up("{name}-spare")
  expect admin.put("/moderators/{name}-spare", "").status() == 204
  expect admin.delete("/moderators/{name}-spare").status() == 204
  Customer {
    people: [admin, moderator, reader, the_feed()],
    refused: [
      (moderator, "/moderators/*"),
      (moderator, "POST /* except /join /login /logout /rulings"),
      (reader, "/* except /rankings /join /login /logout /me /healthz"),
      (the_feed(), "GET PUT DELETE /* except /healthz"),
    ],
  }
}

test "each route refuses those who may not use it" with scenarios {
  set_time_limit(5m)
  access_test.run(with_server, set_up_customer, [:shared("/*")])
}

test "no sequence of requests breaks a rule or causes a panic" (seed: request_search.Seed)
    with scenarios {
  request_search.run(with_server, seed, set_up_customer)
}
