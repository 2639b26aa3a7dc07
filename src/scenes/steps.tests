// The steps that several subjects' scenes share: signing in, posting, ruling and reading lists.
import json { Json }
import server/scenarios { Reply, TestClient, anonymous, as_user }
import ../main { feed_token, password_of }
import ../routes/queue { QueuedPage }
import ../routes/rankings { RankedPage }
import ../samples { history_of }

pub fn the_feed() -> TestClient {
  as_user("feed").with_header("authorization", "Bearer {feed_token}")
}

// `path` is /join or /login.
pub fn send_password(path: Str, name: Str) -> Reply {
  anonymous()
    .post(path, json.object().put("name", name).put("password", password_of(name)).finish())
}

pub fn sign_up(name: Str) -> TestClient { as_user(name).with_login(send_password("/join", name)) }

pub fn log_in(name: Str) -> TestClient { as_user(name).with_login(send_password("/login", name)) }

pub fn new_moderator(name: Str) -> TestClient {
  member = sign_up(name)
  expect log_in("boss").put("/moderators/{name}", "").status() == 204
  member
}

pub type Role = reader | moderator | admin

// An admin is the only one who's told that there's nobody of that name.
pub fn role_of(session: TestClient) -> Role {
  match (session.get("/queue").status(), session.delete("/moderators/nobody").status()) {
    (403, 403) => :reader
    (200, 403) => :moderator
    (200, 404) => :admin
    else => panic("no role has that access")
  }
}

pub const short_war = "cy:a ann:b bo:a ann:b bo:a ann:b"
pub const long_war = "cy:a ann:b bo:a ann:b bo:a ann:b bo:a ann:b"

pub fn war_of(turns: Int) -> Text { "cy:a" + " ann:b bo:a".repeat(turns) }

// The bot only signs Ann's text.
pub const war_with_a_bot = "cy:a" + " ann:b bot:bs bo:a ann:bs bo:a".repeat(3)

pub fn revision_json(page: Str, sequence: Int, editor: Str, fingerprint: Str) -> Text {
  json.object()
    .put("page", page)
    .put("sequence", sequence)
    .put("editor", editor)
    .put("fingerprint", fingerprint)
    .finish()
}

pub fn post(page: Str, sequence: Int, editor: Str, fingerprint: Str) -> Reply {
  the_feed().post("/revisions", revision_json(page, sequence, editor, fingerprint))
}

// Posts numbered revisions in one request.
pub fn post_history(page: Str, sequences: [Int], words: Str) -> Reply {
  var entries = List<Text>()
  for at, revision in history_of(words) {
    entries.push(
      json.object()
        .put("sequence", sequences[at])
        .put("editor", revision.editor)
        .put("fingerprint", revision.fingerprint)
        .finish()
    )
  }

  the_feed()
    .post("/histories", "\{\"page\":{json.quote(page)},\"revisions\":[{entries.join(",")}]}")
}

// Posts a history that has to be accepted. Its revisions are numbered `step` apart, from `first`.
pub fn add_history(page: Str, words: Str, first: Int = 1, step: Int = 1) {
  sequences = List.filled_by(words.words().count(), at => first + at * step)
  expect post_history(page, sequences, words).status() == 201
}

// `editors` is words, and "" leaves them out.
pub fn rule(
  moderator: TestClient,
  page: Str,
  editors: Str,
  verdict: Str,
  through: Int? = none,
  note: Str? = none,
) -> Reply {
  var body = json.object().put("page", page).put("verdict", verdict)
  if not editors.is_empty() {
    body = body.put("editors", editors.words().map(word => "{word}"))
  }

  if through is some(sequence) { body = body.put("through", sequence) }
  if note is some(text) { body = body.put("note", text) }
  moderator.post("/rulings", body.finish())
}

// This settles a `war_of(4)` on Tea through its last revision.
pub fn warn_both(moderator: TestClient) -> Reply {
  rule(moderator, "Tea", "bo ann", "settled", 9, "Warned both")
}

pub fn is_ruling(reply: Reply, status: Int, number: Int) -> Bool {
  reply.status() == status and reply.body == json.object().put("number", number).finish()
}

pub fn is_refused_as(reply: Reply, code: Str) -> Bool {
  reply.status() == 409 and reply.text_at("error") == code
}

pub fn refuses_field(reply: Reply, field: Str) -> Bool {
  reply.status() == 400 and reply.text_at("field") == field
}

// The rankings are Jam 7, Rice 6, Tea 5, Salt 4, then Figs, Kale, Milk and Oats with 2, and Plum 0.
// The queue starts with Jam 7 and Tea 5, since only 2 of Rice's rounds are open, and 1 of Salt's.
pub fn add_nine_pages(moderator: TestClient) {
  add_history("Jam", "cy:a" + " di:b hal:a".repeat(8))
  add_history("Rice", "cy:a" + " ann:b bo:a di:c ed:a".repeat(3) + " fay:d gus:a".repeat(3))
  add_history("Tea", war_of(6))
  add_history("Salt", war_of(5))
  add_history("Figs", "cy:a" + " di:b hal:a".repeat(2) + " di:b")
  add_history("Kale", "cy:a" + " di:b ed:a".repeat(3))
  for page in ["Milk", "Oats"] { add_history(page, war_of(3)) }
  add_history("Plum", "cy:a")

  expect rule(moderator, "Rice", "", "settled", 13).status() == 201
  expect rule(moderator, "Salt", "ann bo", "settled", 9).status() == 201
  expect rule(moderator, "Oats", "ann bo", "ignored").status() == 201
}

// Follows `next` to the end of a list of pages. `path` has to have a query.
pub fn read_pages<T: Json + Owned>(client: TestClient, path: Str) -> List<T> {
  var pages = List<T>(), from = ""
  loop {
    reply = client.get("{path}&from={from}")
    pages.append(json.decode<List<T>>(reply.json_at("pages")))
    from = json.decode<Text?>(reply.json_at("next")) else return pages
  }
}

pub fn fights(moderator: TestClient, editor: Str) -> List<Text> {
  read_pages<RankedPage>(moderator, "/rankings?editor={editor.percent_encode()}")
    .map(it => "{it.page} {it.score}")
}

pub fn queued(moderator: TestClient) -> List<Text> {
  read_pages<QueuedPage>(moderator, "/queue?limit=1")
    .map(it => "{it.page}: open {it.open}, score {it.score}")
}

pub fn titles(reply: Reply) -> List<Text> {
  List.filled_by(reply.int_at("pages.size"), i => reply.text_at("pages.{i}.page"))
}
