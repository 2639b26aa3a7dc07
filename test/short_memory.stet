// Reads a full page from the built server when it has little memory to spare.
import exec
import settings
import web
import ./run { log_in, max_page_revisions, max_request_revisions, post_war, start, the_feed }

fn start_with_memory(limit: Literal) -> exec.Child {
  start([exec.EnvVar { name: "STET_MEMORY", value: "{limit}" }])
}

fn post_long_war(feed: web.Client, page: Str, revisions: Int) {
  for first in 0..revisions by max_request_revisions {
    post_war(feed, page, first, max_request_revisions)
  }
}

// README.md gives 503 and 507 for short memory.
fn check_read(admin: web.Client, list: Str) {
  status = admin.send("/{list}?page=War", web.Request { max_body: 200 << 20 }).status() else 0
  if status is not 200 | 503 | 507 { panic("/{list} got {status}") }
}

fn check_rankings(admin: web.Client) {
  if admin.send("/rankings", web.Request {}).status() != some(200) { panic("the rankings failed") }
}

fn main() {
  url = settings.url("URL") else panic("URL isn't set")
  server = start_with_memory("512M")
  feed = the_feed(url)
  post_long_war(feed, "War", max_page_revisions)
  for number in 0..5 { post_long_war(feed, "Page {number}", 25_000) }

  admin = log_in(url)
  for _ in 0..10 { check_read(admin, "disputes") }
  for _ in 0..10 { check_read(admin, "revisions") }
  check_rankings(admin)
  if exec.stop(server, :term, 10s) is not :exited(0) { panic("the server didn't stop cleanly") }
}
