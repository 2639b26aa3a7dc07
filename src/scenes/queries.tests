// The query fields that each list takes, and those that it refuses.
import random
import server/scenarios { anonymous }
import ../main { with_server }
import ./steps {
  add_history, add_nine_pages, fights, log_in, refuses_field, short_war, sign_up, the_feed,
}

test "a misspelled filter is refused" with scenarios {
  with_server(() => {
    (admin, reader) = (log_in("boss"), sign_up("reader"))
    add_nine_pages(admin)
    misspelled = [
      ("/rankings?editors=ann", "editors", 400),
      ("/rankings?editor=ann&page=Tea", "page", 403),
      ("/queue?editor=ann", "editor", 403),
      ("/disputes?page=Tea&limit=1", "limit", 403),
      ("/disputes?pages=Tea", "pages", 403),
      ("/revisions?page=Tea&form=5", "form", 403),
      ("/rulings?page=Tea&editor=ann", "editor", 403),
    ]
    for (path, field, readers_status) in misspelled {
      reply = admin.get(path)
      expect refuses_field(reply, field) and reply.text_at("message").contains(field)
      expect reader.get(path).status() == readers_status
      for client in [anonymous(), the_feed()] { expect client.get(path).status() == 401 }
    }

    expect fights(admin, "hal") == ["Jam 7", "Figs 2"]
  })
}

// Each list's path, a query that it accepts, and the fields that README.md gives it.
const list_routes: List<(Text, Text, Text)> = [
  ("/disputes", "page=Tea", "page"),
  ("/queue", "", "from limit"),
  ("/rankings", "", "editor from limit"),
  ("/rankings", "editor=ann", "editor from limit"),
  ("/revisions", "page=Tea", "page from limit"),
  ("/rulings", "page=Tea", "page from limit"),
]

test "every list refuses every field that it doesn't take" (seed: u64) with scenarios {
  with_server(() => {
    for (method, path) in scenarios.served_routes() {
      expect method != "GET" or path == "/healthz" or list_routes.any(route => route.0 == path)
    }

    var rng = random.new(seed)
    admin = log_in("boss")
    add_history("Tea", short_war)
    (known, odd) =
      (["page", "editor", "from", "limit", ""], ["", "s", "?", ";", "[]", " ", "é", "&"])
    for (path, query, taken) in list_routes {
      expect admin.get("{path}?&{query}&").status() == 200
      for name in known {
        (extra, value) = (odd[rng.below(odd.size)], ["", "=", "=1", "=ann"][rng.below(4)])
        for field in ["{name}", name.upper_ascii(), "{name}{extra}", "{extra}{name}"] {
          pair = field.percent_encode().replace("%3F", "?").replace("%3B", ";") + value
          if pair.is_empty() or taken.words().any(word => word == field) { continue }
          sent = if rng.below(2) == 0 { "{pair}&{query}" } else { "{query}&{pair}" }
          reply = admin.get("{path}?{sent}")
          expect reply.status() == 400 and (field.is_empty() or reply.text_at("field") == field)
        }
      }

      for malformed in ["%ff", "%", "from%"] {
        expect admin.get("{path}?{query}&{malformed}=1").status() == 400
      }
    }
  })
}

test "a member gets 403 before an unknown field's 400, but after a malformed one's in the rankings"
    with scenarios {
  with_server(() => {
    member = sign_up("@pat")
    for path in ["/rankings?editor=ann&x=1", "/queue?limit=0"] {
      expect member.get(path).status() == 403
    }

    expect refuses_field(member.get("/rankings?editor=&x=1"), "editor")
    expect refuses_field(member.get("/rankings?editor=ann&limit=0"), "limit")
  })
}

test "each list names the first field that it finds fault with" with scenarios {
  with_server(() => {
    admin = log_in("boss")
    add_history("Tea", short_war)
    refused = [
      ("/rankings?x=1&limit=0", "limit"),
      ("/queue?x=1&limit=0", "x"),
      ("/rankings?x=1&from=junk", "x"),
      ("/rankings?editor=ann&x=1&from=junk", "x"),
      ("/disputes?page=None&x=1", "x"),
      ("/rankings?editor=ann&editor=di", "editor"),
      ("/revisions?page=Tea&from=", "from"),
      ("/rulings?page=Tea&from=", "from"),
    ]
    for (path, field) in refused { expect refuses_field(admin.get(path), field) }
  })
}
