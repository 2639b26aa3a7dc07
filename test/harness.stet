// What the scripts here and in slow/ share: starting the built server, posting to it and reading
// its replies. It has no main, so it isn't a script itself.
import exec
import json { Json }
import settings
import web

const feed_token: Literal = "the-feed-token-for-tests"
const admin_password: Literal = "a long password"

pub const max_page_revisions = 200_000
pub const max_text_size = 256
const max_request_revisions = 5_000
const max_note_size = 1_000

pub data Entry is Json { sequence: Int, editor: Text, fingerprint: Text }
data History is Json { page: Text, revisions: List<Entry> }
pub data Receipt is Json { added: Int }
data Login is Json { name: Text, password: Text }
data Session is Json { token: Text }
data Ruling is Json { page: Text, editors: List<Text>?, verdict: Text, through: Int, note: Text }
data Filed is Json { number: Int }
pub data RankedPage is Json { page: Text, score: Int, revisions: Int }
pub data Rankings is Json { pages: List<RankedPage>, next: Text? }
pub data QueuedPage is Json { page: Text, open: Int }
pub data Queue is Json { pages: List<QueuedPage>, next: Text? }

// Starts the server with any further settings, and waits until it says that it's ready.
pub fn start(take more: List<exec.EnvVar> = []) -> exec.Child {
  program = settings.program("PROGRAM") else panic("PROGRAM isn't set")
  options = exec.Start {
    output: :pipe,
    error: :inherit,
    overrides: exec.any_environment(),
    settings: more + [
      exec.EnvVar { name: "FEED_TOKENS", value: "wiki:{feed_token}" },
      exec.EnvVar { name: "ADMIN_NAME", value: "boss" },
      exec.EnvVar { name: "ADMIN_PASSWORD", value: "{admin_password}" },
    ],
  }

  :started(server) = exec.start(program, options) else panic("the server didn't start")
  if Exec.stream(server, :output)?.next() is none { panic("the server didn't start") }
  server
}

pub fn stop_cleanly(take server: exec.Child) {
  if exec.stop(server, :term, 10s) is not :exited(0) { panic("the server didn't stop cleanly") }
}

pub fn the_feed(url: Url) -> web.Client {
  web.Client { site: web.site(url), auth: web.bearer_from_secret(feed_token, url) }
}

pub fn log_in(url: Url) -> web.Client {
  var admin = web.Client { site: web.site(url) }
  session = admin.post_json<Session>("/login", json.encode(Login {
    name: "boss",
    password: admin_password,
  }))

  admin.auth = web.bearer_from_secret(session.token, url)
  admin
}

// Returns the ruling's number.
pub fn settle(admin: web.Client, page: Str, editors: List<Text>?, through: Int) -> Int {
  ruling = Ruling { page, editors, verdict: "settled", through, note: "n".repeat(max_note_size) }
  admin.post_json<Filed>("/rulings", json.encode(ruling)).number
}

// Two editors take turns to put their own text back.
pub fn war_entry(sequence: Int) -> Entry {
  side = (sequence % 2).zero_pad(max_text_size)
  Entry { sequence, editor: side, fingerprint: side }
}

// Posts the revisions `first..end`, which have to be new, `batch` at a time.
pub fn post_in_batches(
  feed: web.Client,
  page: Str,
  first: Int,
  end: Int,
  batch: Int,
  entry: fn(Int) -> Entry,
) {
  for from in first..end by batch {
    history = History {
      page,
      revisions: List.filled_by(min(batch, end - from), i => entry(from + i)),
    }

    if feed.post_json<Receipt>("/histories", json.encode(history)).added != history.revisions.size {
      panic("a history wasn't added")
    }
  }
}

pub fn post_war(feed: web.Client, page: Str, first: Int, end: Int) {
  post_in_batches(feed, page, first, end, max_request_revisions, war_entry)
}
