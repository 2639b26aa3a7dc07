// Runs the built server on real sockets and files, with the largest page that it allows.
import exec
import json { Json }
import settings
import web

const feed_token: Literal = "the-feed-token-for-tests"
const admin_password: Literal = "a long password"

const max_page_revisions = 200_000
const max_request_revisions = 5_000
const max_text_size = 256

data Entry is Json { sequence: Int, editor: Text, fingerprint: Text }
data History is Json { page: Text, revisions: List<Entry> }
data Revision is Json { page: Text, sequence: Int, editor: Text, fingerprint: Text }
data Receipt is Json { added: Int }
data Login is Json { name: Text, password: Text }
data Session is Json { token: Text }
data RankedPage is Json { page: Text, score: Int, revisions: Int }
data Rankings is Json { pages: List<RankedPage> }
data Dispute is Json { rounds: Int }
data Disputes is Json { disputes: List<Dispute> }
data Revisions is Json { revisions: List<Entry> }

// Starts the server, and waits until it says that it's ready.
fn start() -> exec.Child {
  program = settings.program("PROGRAM") else panic("PROGRAM isn't set")
  options = exec.Start {
    output: :pipe,
    error: :inherit,
    overrides: exec.any_environment(),
    settings: [
      exec.EnvVar { name: "FEED_TOKENS", value: "wiki:{feed_token}" },
      exec.EnvVar { name: "ADMIN_NAME", value: "boss" },
      exec.EnvVar { name: "ADMIN_PASSWORD", value: "{admin_password}" },
    ],
  }

  :started(server) = exec.start(program, options) else panic("the server didn't start")
  if Exec.stream(server, :output)?.next() is none { panic("the server didn't start") }
  server
}

// Two editors take turns to put their own text back.
fn war_entry(sequence: Int) -> Entry {
  side = (sequence % 2).zero_pad(max_text_size)
  Entry { sequence, editor: side, fingerprint: side }
}

fn war_revision(sequence: Int) -> Text {
  Entry { editor, fingerprint, .. } = war_entry(sequence)
  json.encode(Revision { page: "War", sequence, editor, fingerprint })
}

// The first revision comes last, when the page is at its longest.
fn post_longest_war(feed: web.Client) {
  for first in 1..max_page_revisions by max_request_revisions {
    count = min(max_request_revisions, max_page_revisions - first)
    history = History { page: "War", revisions: List.filled_by(count, i => war_entry(first + i)) }
    if feed.post_json<Receipt>("/histories", json.encode(history)).added != count {
      panic("a history wasn't added")
    }
  }

  if feed.post_json<Receipt>("/revisions", war_revision(0)).added != 1 {
    panic("the late revision wasn't added")
  }

  one_more = web.Request { method: "POST", body: :json(war_revision(max_page_revisions)) }
  if feed.send("/revisions", one_more).status() != some(409) {
    panic("a full page took another revision")
  }

  if feed.post_json<Receipt>("/revisions", war_revision(0)).added != 0 {
    panic("a full page added a repeat")
  }
}

fn check_longest_war(admin: web.Client) {
  // Every revision but the first two is a revert, and each side has half of them.
  rounds = (max_page_revisions - 2) / 2
  expected = RankedPage { page: "War", score: rounds, revisions: max_page_revisions }
  if admin.get_json<Rankings>("/rankings").pages != [expected] { panic("the rankings are wrong") }
  if admin.get_json<Disputes>("/disputes?page=War").disputes != [Dispute { rounds }] {
    panic("the disputes are wrong")
  }

  last = max_page_revisions - 1
  if admin.get_json<Revisions>("/revisions?page=War&from={last}").revisions != [war_entry(last)] {
    panic("the history is wrong")
  }
}

fn main() {
  url = settings.url("URL") else panic("URL isn't set")
  var server = start()
  post_longest_war(web.Client {
    site: web.site(url),
    auth: web.bearer_from_secret(feed_token, url),
  })

  // What was acknowledged is really on the disk.
  _ = exec.stop(server, :kill, 0s)
  server = start()

  var admin = web.Client { site: web.site(url) }
  session = admin.post_json<Session>("/login", json.encode(Login {
    name: "boss",
    password: admin_password,
  }))

  admin.auth = web.bearer_from_secret(session.token, url)
  check_longest_war(admin)

  if exec.stop(server, :term, 10s) is not :exited(0) { panic("the server didn't stop cleanly") }
}
