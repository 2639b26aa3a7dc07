// The rankings, which anyone who is signed in may see. Moderators may narrow them to one editor's
// fights.
import codec
import error
import json { Json }
import server/http { Later, MaybeStaff, Request, Staff }
import server/verbs { Verbs }
import ./disputes { Summary }
import ./history { Alias }
import ./queries
import ./state { Place, State, database }

pub fn add_routes(edit router: http.Router<Text>) { router.read("GET /rankings", list_rankings) }

pub type PageSize = Int where 1 <= it <= 200

pub data Wanted { editor: Alias?, from: Text = "", limit: PageSize = 50 }
Wanted is http.Query { null_is_none = false }

pub data RankedPage is Json { page: Text, score: Int, disputes: Int, revisions: Int }
pub data Rankings { pages: List<RankedPage>, next: Text? }
Rankings is Json { writes_null = true }

// A member who may not pass `editor` gets 403 even if the query has an unknown field.
fn list_rankings(caller: MaybeStaff<Text>, request: Request, query: Later<Wanted>) -> Rankings {
  editor = query.read().editor else return list_every_page(request, query)
  moderator = caller.staff else fail error.forbidden("only a moderator can see an editor's fights")
  wanted = queries.read(request, query)
  database.read(request, state => fights_reply(state, wanted, editor, moderator))
}

fn list_every_page(request: Request, query: Later<Wanted>) -> Rankings {
  wanted = queries.read(request, query)
  database.read(request, state => rankings_reply(state, wanted))
}

// privacy.stet proves that this gives away no alias, so put any new logic for other members here.
pub fn rankings_reply(state: State, wanted: Wanted) -> Rankings {
  // Each page is shown with its own summary.
  claim every ranked in result.pages {
    state.summary(ranked.page) is some(summary)
      and ranked.score == summary.score
      and ranked.disputes == summary.disputes
      and ranked.revisions == summary.revisions
  }

  found = state.rankings(wanted.from, wanted.limit)
  pages = found.items.map(((page, summary)) => ranked_page(page, summary))
  Rankings { pages, next: found.next }
}

fn ranked_page(page: Str, summary: Summary) -> RankedPage {
  RankedPage {
    page,
    score: summary.score,
    disputes: summary.disputes,
    revisions: summary.revisions,
  }
}

fn fights_reply(state: State, wanted: Wanted, editor: Str, moderator: Staff<Text>) -> Rankings {
  // The editor is a side on each page, which is shown with its own summary.
  claim every ranked in result.pages {
    state.is_side(ranked.page, editor)
      and state.summary(ranked.page) is some(summary)
      and ranked.score == summary.score
      and ranked.disputes == summary.disputes
      and ranked.revisions == summary.revisions
  }

  // A list that fits in one reply has all of the ranked pages on which they're a side.
  claim if wanted.from.is_empty() and result.next is none {
    every page: Text {
      if state.is_side(page, editor) and state.summary(page) is not none {
        any ranked in result.pages { ranked.page == page }
      }
    }
  }

  // One more than fits shows whether there's a `next`.
  found = state.fought_pages(editor, read_cursor(wanted.from), wanted.limit + 1, moderator)
  pages = found.first_items(wanted.limit).map(page => ranked_page(page, state.summary_of(page)))
  next = if found.size > wanted.limit { some(cursor_after(pages[wanted.limit - 1])) } else { none }
  Rankings { pages, next }
}

// The store's own cursors only suit a walk of one index.
fn cursor_after(last: RankedPage) -> Text { "{last.score}.{codec.base64_url(last.page)}" }

// Anything but a cursor starts the list again, as it does in the other lists.
fn read_cursor(cursor: Str) -> Place? {
  (digits, encoded) = cursor.cut('.')
  score = try Size.of(try digits.to_int())
  title = try codec.from_base64(try encoded)
  (-score, try title.into_text())
}
