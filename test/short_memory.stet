// Reads a full page from the built server when it has little memory to spare.
import exec
import settings
import tasks
import web
import ./harness { log_in, max_page_revisions, post_war, start, stop_cleanly, the_feed, war_entry }

fn start_with_memory(limit: Literal) -> exec.Child {
  start([exec.EnvVar { name: "STET_MEMORY", value: "{limit}" }])
}

// README.md gives 503 and 507 for short memory.
fn check_read(admin: web.Client, list: Str) {
  status = admin.send("/{list}?page=War", web.Request { max_body: 200 << 20 }).status() else 0
  if status is not 200 | 503 | 507 { panic("/{list} got {status}") }
}

fn check_lists(url: Url, times: Int) {
  admin = log_in(url)
  for list in ["disputes", "revisions", "rulings"] {
    for _ in 0..times { check_read(admin, list) }
    _ = tasks.map_index(4, _ => check_read(admin, list))
  }

  // These fail unless they get a 2xx.
  _ = admin.request("/rankings", web.Request {})
  _ = admin.request("/rankings?editor={war_entry(0).editor}", web.Request {})
  _ = admin.request("/queue", web.Request {})
}

fn main() {
  url = settings.url("URL") else panic("URL isn't set")
  var server = start_with_memory("512M")
  feed = the_feed(url)
  post_war(feed, "War", 0, max_page_revisions)
  for number in 0..5 { post_war(feed, "Page {number}", 0, 25_000) }
  check_lists(url, 10)

  // These go from too little for any read of the full page to enough for each.
  limits: [Literal] = ["448M", "540M", "640M"]
  for limit in limits {
    _ = exec.stop(server, :kill, 0s)
    server = start_with_memory(limit)
    check_lists(url, 2)
  }

  stop_cleanly(server)
}
