// Runs the built server on real sockets and files, with the largest pages that it allows.
import exec
import json { Json }
import settings
import web

const feed_token: Literal = "the-feed-token-for-tests"
const admin_password: Literal = "a long password"

pub const max_page_revisions = 200_000
pub const max_request_revisions = 5_000
const max_text_size = 256
const max_note_size = 1_000

pub data Entry is Json { sequence: Int, editor: Text, fingerprint: Text }
pub data History is Json { page: Text, revisions: List<Entry> }
data Revision is Json { page: Text, sequence: Int, editor: Text, fingerprint: Text }
pub data Receipt is Json { added: Int }
data Login is Json { name: Text, password: Text }
data Session is Json { token: Text }
pub data RankedPage is Json { page: Text, score: Int, revisions: Int }
pub data Rankings is Json { pages: List<RankedPage>, next: Text? }
data Dispute is Json { rounds: Int, open: Int }
data Disputes is Json { disputes: List<Dispute> }
data Revisions is Json { revisions: List<Entry> }
data Ruling is Json { page: Text, editors: List<Text>?, verdict: Text, through: Int, note: Text }
data Filed is Json { number: Int }
pub data QueuedPage is Json { page: Text, open: Int }
pub data Queue is Json { pages: List<QueuedPage>, next: Text? }

// Starts the server with any further settings, and waits until it says that it's ready.
pub fn start(take more: List<exec.EnvVar> = []) -> exec.Child {
  program = settings.program("PROGRAM") else panic("PROGRAM isn't set")
  options = exec.Start {
    output: :pipe,
    error: :inherit,
    overrides: exec.any_environment(),
    settings: more + [
      exec.EnvVar { name: "FEED_TOKENS", value: "wiki:{feed_token}" },
      exec.EnvVar { name: "ADMIN_NAME", value: "boss" },
      exec.EnvVar { name: "ADMIN_PASSWORD", value: "{admin_password}" },
    ],
  }

  :started(server) = exec.start(program, options) else panic("the server didn't start")
  if Exec.stream(server, :output)?.next() is none { panic("the server didn't start") }
  server
}

pub fn the_feed(url: Url) -> web.Client {
  web.Client { site: web.site(url), auth: web.bearer_from_secret(feed_token, url) }
}

pub fn log_in(url: Url) -> web.Client {
  var admin = web.Client { site: web.site(url) }
  session = admin.post_json<Session>("/login", json.encode(Login {
    name: "boss",
    password: admin_password,
  }))

  admin.auth = web.bearer_from_secret(session.token, url)
  admin
}

// Returns the ruling's number.
pub fn settle(admin: web.Client, page: Str, editors: List<Text>?, through: Int) -> Int {
  ruling = Ruling { page, editors, verdict: "settled", through, note: "n".repeat(max_note_size) }
  admin.post_json<Filed>("/rulings", json.encode(ruling)).number
}

// Two editors take turns to put their own text back.
pub fn war_entry(sequence: Int) -> Entry {
  side = (sequence % 2).zero_pad(max_text_size)
  Entry { sequence, editor: side, fingerprint: side }
}

pub fn post_war(feed: web.Client, page: Str, first: Int, count: Int) {
  history = History { page, revisions: List.filled_by(count, i => war_entry(first + i)) }
  if feed.post_json<Receipt>("/histories", json.encode(history)).added != count {
    panic("a history wasn't added")
  }
}

fn war_revision(sequence: Int) -> Text {
  Entry { editor, fingerprint, .. } = war_entry(sequence)
  json.encode(Revision { page: "War", sequence, editor, fingerprint })
}

// The first revision comes last, when the page is at its longest.
fn post_longest_war(feed: web.Client) {
  for first in 1..max_page_revisions by max_request_revisions {
    count = min(max_request_revisions, max_page_revisions - first)
    history = History { page: "War", revisions: List.filled_by(count, i => war_entry(first + i)) }
    if feed.post_json<Receipt>("/histories", json.encode(history)).added != count {
      panic("a history wasn't added")
    }
  }

  if feed.post_json<Receipt>("/revisions", war_revision(0)).added != 1 {
    panic("the late revision wasn't added")
  }

  one_more = web.Request { method: "POST", body: :json(war_revision(max_page_revisions)) }
  if feed.send("/revisions", one_more).status() != some(409) {
    panic("a full page took another revision")
  }

  if feed.post_json<Receipt>("/revisions", war_revision(0)).added != 0 {
    panic("a full page added a repeat")
  }
}

// This leaves one revert by each side.
fn settle_longest_war(admin: web.Client) {
  editors: List<Text> = [war_entry(0).editor, war_entry(1).editor]
  if settle(admin, "War", editors, max_page_revisions - 3) != 1 { panic("the war wasn't settled") }
}

fn check_longest_war(admin: web.Client) {
  // Every revision but the first two is a revert, and each side has half of them.
  rounds = (max_page_revisions - 2) / 2
  expected = RankedPage { page: "War", score: rounds, revisions: max_page_revisions }
  if admin.get_json<Rankings>("/rankings").pages != [expected] { panic("the rankings are wrong") }
  if admin.get_json<Disputes>("/disputes?page=War").disputes != [Dispute { rounds, open: 1 }] {
    panic("the disputes are wrong")
  }

  if admin.get_json<Queue>("/queue").pages != [QueuedPage { page: "War", open: 1 }] {
    panic("the queue is wrong")
  }

  last = max_page_revisions - 1
  if admin.get_json<Revisions>("/revisions?page=War&from={last}").revisions != [war_entry(last)] {
    panic("the history is wrong")
  }
}

// A dispute takes five revisions, and JSON takes six bytes for a control character. So this page
// has the longest report, at about 130 MB.
const dispute_revisions = 5

fn brawl_entry(sequence: Int) -> Entry {
  editor = "{sequence / dispute_revisions}-{sequence % 2}".pad_start(max_text_size, '\u{1}')
  Entry { ..war_entry(sequence), editor }
}

fn post_largest_brawl(feed: web.Client) {
  count = 2_000  // Many more wouldn't fit in a request's body.
  for first in 0..max_page_revisions by count {
    history = History {
      page: "Brawl",
      revisions: List.filled_by(count, i => brawl_entry(first + i)),
    }

    _ = feed.post_json<Receipt>("/histories", json.encode(history))
  }
}

fn check_largest_brawl(admin: web.Client) {
  if settle(admin, "Brawl", none, max_page_revisions - 1) != 1 { panic("the brawl wasn't settled") }
  reply = admin.request("/disputes?page=Brawl", web.Request { max_body: 200 << 20 })

  // The first pair is a revert short, since its texts are new.
  expected = List.filled(max_page_revisions / dispute_revisions - 1, Dispute { rounds: 2, open: 0 })
  if json.decode<Disputes>(reply.body).disputes != expected {
    panic("the brawl's disputes are wrong")
  }

  editor = brawl_entry(max_page_revisions - 1).editor
  fights = admin.get_json<Rankings>("/rankings?editor={editor}").pages
  if fights.map(it => it.page) != ["Brawl"] { panic("the last brawler's list is wrong") }
}

fn main() {
  url = settings.url("URL") else panic("URL isn't set")
  var server = start()
  feed = the_feed(url)
  post_longest_war(feed)
  settle_longest_war(log_in(url))

  // What was acknowledged is really on the disk.
  _ = exec.stop(server, :kill, 0s)
  server = start()

  admin = log_in(url)
  check_longest_war(admin)

  post_largest_brawl(feed)
  check_largest_brawl(admin)

  if exec.stop(server, :term, 10s) is not :exited(0) { panic("the server didn't stop cleanly") }
}
