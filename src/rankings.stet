// The rankings, which anyone who is signed in may see.
import json { Json }
import server/http { Request, SignedIn }
import server/verbs { Verbs }
import ./state { State, database }

pub fn add_routes(edit router: http.Router<Text>) { router.read("GET /rankings", list_rankings) }

pub type PageSize = Int where 1 <= it <= 200
pub data Wanted is http.Query { from: Text = "", limit: PageSize = 50 }

pub data RankedPage is Json { page: Text, score: Int, disputes: Int, revisions: Int }
pub data Rankings { pages: List<RankedPage>, next: Text? }
Rankings is Json { writes_null = true }

fn list_rankings(_: SignedIn<Text>, request: Request, wanted: Wanted) -> Rankings {
  database.read(request, state => rankings_reply(state, wanted))
}

// privacy.stet proves that this gives away no alias, so put any new logic here.
pub fn rankings_reply(state: State, wanted: Wanted) -> Rankings {
  // Each page is shown with its own summary.
  claim every ranked in result.pages {
    state.summary(ranked.page) is some(summary)
      and ranked.score == summary.score
      and ranked.disputes == summary.disputes
      and ranked.revisions == summary.revisions
  }

  found = state.rankings(wanted.from, wanted.limit)
  pages = found.items.map(((page, summary)) => RankedPage {
    page,
    score: summary.score,
    disputes: summary.disputes,
    revisions: summary.revisions,
  })

  Rankings { pages, next: found.next }
}
