// Runs the built server with a page that has all the rulings and revisions that it can hold, and
// with 100,000 pages. It takes a few minutes, and README.md says how to run it.
import json { Json }
import settings
import tasks
import web
import ../test/harness {
  Queue, QueuedPage, Rankings, log_in, max_page_revisions, post_war, settle, start, stop_cleanly,
  the_feed, war_entry,
}

const max_page_rulings = 10_000
const page_count = 100_000

data NumberedRuling is Json { number: Int }
data Rulings is Json { rulings: List<NumberedRuling>, next: Int? }
data Dispute is Json { open: Int, ruling: Int }
data Disputes is Json { disputes: List<Dispute> }

// All but the last ruling are made while the page is short, since each of them scores it.
fn check_fullest_page(feed: web.Client, admin: web.Client) {
  page = "W".repeat(512)
  editors: List<Text> = [war_entry(0).editor, war_entry(1).editor]
  post_war(feed, page, 0, 6)
  for number in 1..max_page_rulings {
    if settle(admin, page, editors, number % 2) != number { panic("a ruling wasn't added") }
  }

  post_war(feed, page, 6, max_page_revisions)
  if settle(admin, page, none, max_page_revisions - 1) != max_page_rulings {
    panic("the full page didn't take a ruling")
  }

  disputes = admin.get_json<Disputes>("/disputes?page={page}").disputes
  if disputes != [Dispute { open: 0, ruling: max_page_rulings }] { panic("the disputes are wrong") }

  last = admin.get_json<Rulings>("/rulings?page={page}&limit=200&from={max_page_rulings - 199}")
  if last.rulings.size != 200 or last.next is not none { panic("the rulings are wrong") }
}

fn check_longest_queue(feed: web.Client, admin: web.Client) {
  expected = List.filled_by(page_count, i => QueuedPage { page: "Page {i}", open: 2 + i % 3 })
  _ = tasks.map_index(page_count, max_tasks: 16, i => {
    post_war(feed, expected[i].page, 0, 2 + 2 * expected[i].open)
  })

  var listed = List<QueuedPage>(), from = ""
  loop {
    reply = admin.get_json<Queue>("/queue?limit=200&from={from}")
    listed.extend(reply.pages)
    from = reply.next else break
  }

  if listed != expected.sorted_by(it => (-it.open, it.page[..])) { panic("the queue is wrong") }
}

// One editor is a side on all of those pages, and on the fullest one.
fn check_longest_list(admin: web.Client) {
  var listed = 0, from = "", narrowed_from = ""
  loop {
    all = admin.get_json<Rankings>("/rankings?limit=200&from={from}")
    narrowed = admin.get_json<Rankings>(
      "/rankings?editor={war_entry(0).editor}&limit=200&from={narrowed_from}"
    )
    if narrowed.pages != all.pages or (narrowed.next is none) != (all.next is none) {
      panic("the editor's list is wrong")
    }

    listed += narrowed.pages.size
    from = all.next else break
    narrowed_from = narrowed.next else break
  }

  if listed != page_count + 1 { panic("the editor's list is short") }
}

fn main() {
  url = settings.url("URL") else panic("URL isn't set")
  server = start()
  (feed, admin) = (the_feed(url), log_in(url))
  check_fullest_page(feed, admin)
  check_longest_queue(feed, admin)
  check_longest_list(admin)
  stop_cleanly(server)
}
