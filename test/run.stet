// Runs the built server, on real sockets and files.
import exec
import json { Json }
import settings
import web

const feed_token: Literal = "the-feed-token-for-tests"

data Posted is Json { page: Text, sequence: Int, editor: Text, fingerprint: Text }
data Receipt is Json { added: Int }

// Starts the server, and waits until it says that it's ready.
fn start() -> exec.Child {
  program = settings.program("PROGRAM") else panic("PROGRAM isn't set")
  options = exec.Start {
    output: :pipe,
    error: :inherit,
    overrides: exec.any_environment(),
    settings: [exec.EnvVar { name: "FEED_TOKENS", value: "wiki:{feed_token}" }],
  }

  :started(server) = exec.start(program, options) else panic("the server didn't start")
  if Exec.stream(server, :output)?.next() is none { panic("the server didn't start") }
  server
}

fn main() {
  url = settings.url("URL") else panic("URL isn't set")
  var feed = web.Client { site: web.site(url) }, server = start()
  feed.auth = web.bearer_from_secret(feed_token, url)
  revision = json.encode(Posted { page: "Tea", sequence: 1, editor: "ann", fingerprint: "a" })
  if feed.post_json<Receipt>("/revisions", revision).added != 1 {
    panic("the revision wasn't added")
  }

  _ = exec.stop(server, :kill, 0s)
  server = start()
  if feed.post_json<Receipt>("/revisions", revision).added != 0 { panic("the revision was lost") }

  if exec.stop(server, :term, 10s) is not :exited(0) { panic("the server didn't stop cleanly") }
}
