// Joining, and the names that a member may have.
import random
import server/scenarios { anonymous, as_user }
import ../main { start_with_earlier_account, with_server }
import ./steps { log_in, new_moderator, role_of, send_password }

test "a name and a password may be sent as a form" with scenarios {
  with_server(() => {
    for path in ["/join", "/login"] {
      reply = anonymous().post(path, "name=pat&password=pat+has+a+long+password", :form)
      expect role_of(as_user("pat").with_login(reply)) == :reader
    }

    expect role_of(log_in("pat")) == :reader
  })
}

test "nobody can join under an email address" with scenarios {
  with_server(() => {
    for name in ["pat@example.org", "pat@home", "pat@", "@pat@home", "é@"] {
      refusal = send_password("/join", name)
      expect refusal.status() == 400 and refusal.text_at("error") == "bad_name"
      expect refusal.text_at("message").contains("choose another")
      expect send_password("/login", name).status() == 401
    }

    form = "name=pat%40home&password=a+long+password"
    expect anonymous().post("/join", form, :form).text_at("error") == "bad_name"

    moderators = [new_moderator("@pat"), new_moderator("pat.smith")]
    for moderator in moderators { expect moderator.get("/queue").status() == 200 }
    expect log_in("boss").delete("/moderators/@pat").status() == 204
    expect moderators[0].get("/queue").status() == 403
  })
}

test "an account that's named by an address still works, and the admin is told why it isn't found"
    with scenarios {
  with_server(() => {
    for name in ["pat@example.org", "@pat@home"] { start_with_earlier_account(name, 0) }
    (admin, pat) = (log_in("boss"), log_in("pat@example.org"))
    refusal = admin.put("/moderators/pat@example.org", "")
    expect refusal.status() == 404 and refusal.text_at("message").contains("email address")
    expect pat.get("/rankings").status() == 200 and role_of(pat) == :reader

    expect not admin.put("/moderators/nobody", "").contains("email address")
    expect admin.put("/moderators/@pat@home", "").status() == 204
  })
}

// These mean something in an address or a path, or change with case or normalization.
const name_parts: List<Text> = [
  "pat",
  "K",
  "@",
  ".",
  "..",
  "/",
  "\\",
  ";",
  ":",
  "%",
  "%2F",
  "?",
  "#",
  "+",
  "*",
  " ",
  "é",
  "ß",
  "İ",
  "\u{301}",
  "＠",
  "😀",
]

test "every name that joining accepts can be appointed and dismissed" (seed: u64) with scenarios {
  with_server(() => {
    var rng = random.new(seed)
    admin = log_in("boss")
    for _ in 0..20 {
      name = List.filled_by(1 + rng.below(4), _ => name_parts[rng.below(name_parts.size)]).join("")
      joined = send_password("/join", name)
      if joined.status() != 200 {
        expect joined.text_at("error") is "bad_name" | "taken"
        continue
      }

      (member, path) = (as_user("member").with_login(joined), "/moderators/{name.percent_encode()}")
      expect admin.put(path, "").status() == 204 and role_of(member) == :moderator
      expect admin.delete(path).status() == 204 and role_of(member) == :reader
    }
  })
}
