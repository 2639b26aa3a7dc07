// Runs the built server on real sockets and files, with the largest pages that it allows.
import exec
import json { Json }
import settings
import web
import ./harness {
  Entry, Queue, QueuedPage, RankedPage, Rankings, Receipt, log_in, max_page_revisions,
  max_text_size, post_in_batches, post_war, settle, start, stop_cleanly, the_feed, war_entry,
}

data Revision is Json { page: Text, sequence: Int, editor: Text, fingerprint: Text }
data Dispute is Json { rounds: Int, open: Int }
data Disputes is Json { disputes: List<Dispute> }
data Revisions is Json { revisions: List<Entry> }

fn war_revision(sequence: Int) -> Text {
  Entry { editor, fingerprint, .. } = war_entry(sequence)
  json.encode(Revision { page: "War", sequence, editor, fingerprint })
}

// The first revision comes last, when the page is at its longest.
fn post_longest_war(feed: web.Client) {
  post_war(feed, "War", 1, max_page_revisions)
  if feed.post_json<Receipt>("/revisions", war_revision(0)).added != 1 {
    panic("the late revision wasn't added")
  }

  one_more = web.Request { method: "POST", body: :json(war_revision(max_page_revisions)) }
  if feed.send("/revisions", one_more).status() != some(409) {
    panic("a full page took another revision")
  }

  if feed.post_json<Receipt>("/revisions", war_revision(0)).added != 0 {
    panic("a full page added a repeat")
  }
}

// This leaves one revert by each side.
fn settle_longest_war(admin: web.Client) {
  editors: List<Text> = [war_entry(0).editor, war_entry(1).editor]
  if settle(admin, "War", editors, max_page_revisions - 3) != 1 { panic("the war wasn't settled") }
}

fn check_longest_war(admin: web.Client) {
  // Every revision but the first two is a revert, and each side has half of them.
  rounds = (max_page_revisions - 2) / 2
  expected = RankedPage { page: "War", score: rounds, revisions: max_page_revisions }
  if admin.get_json<Rankings>("/rankings").pages != [expected] { panic("the rankings are wrong") }
  if admin.get_json<Disputes>("/disputes?page=War").disputes != [Dispute { rounds, open: 1 }] {
    panic("the disputes are wrong")
  }

  if admin.get_json<Queue>("/queue").pages != [QueuedPage { page: "War", open: 1 }] {
    panic("the queue is wrong")
  }

  last = max_page_revisions - 1
  if admin.get_json<Revisions>("/revisions?page=War&from={last}").revisions != [war_entry(last)] {
    panic("the history is wrong")
  }
}

// A dispute takes five revisions, and JSON takes six bytes for a control character. So this page
// has the longest report, at about 130 MB.
const dispute_revisions = 5

fn brawl_entry(sequence: Int) -> Entry {
  editor = "{sequence / dispute_revisions}-{sequence % 2}".pad_start(max_text_size, '\u{1}')
  Entry { ..war_entry(sequence), editor }
}

fn post_largest_brawl(feed: web.Client) {
  batch = 2_000  // Many more wouldn't fit in a request's body.
  post_in_batches(feed, "Brawl", 0, max_page_revisions, batch, brawl_entry)
}

fn check_largest_brawl(admin: web.Client) {
  if settle(admin, "Brawl", none, max_page_revisions - 1) != 1 { panic("the brawl wasn't settled") }
  reply = admin.request("/disputes?page=Brawl", web.Request { max_body: 200 << 20 })

  // The first pair is a revert short, since its texts are new.
  expected = List.filled(max_page_revisions / dispute_revisions - 1, Dispute { rounds: 2, open: 0 })
  if json.decode<Disputes>(reply.body).disputes != expected {
    panic("the brawl's disputes are wrong")
  }

  editor = brawl_entry(max_page_revisions - 1).editor
  fights = admin.get_json<Rankings>("/rankings?editor={editor}").pages
  if fights.map(it => it.page) != ["Brawl"] { panic("the last brawler's list is wrong") }
}

fn main() {
  url = settings.url("URL") else panic("URL isn't set")
  var server = start()
  feed = the_feed(url)
  post_longest_war(feed)
  settle_longest_war(log_in(url))

  // What was acknowledged is really on the disk.
  _ = exec.stop(server, :kill, 0s)
  server = start()

  admin = log_in(url)
  check_longest_war(admin)

  post_largest_brawl(feed)
  check_largest_brawl(admin)

  stop_cleanly(server)
}
