// The rankings, which anyone who is signed in may see.
import json { Json }
import server/http { Request, SignedIn }
import server/verbs { Verbs }
import ./state { database }

pub fn add_routes(edit router: http.Router<Text>) { router.read("GET /rankings", list_rankings) }

pub type PageSize = Int where 1 <= it <= 200
data Wanted is http.Query { from: Text = "", limit: PageSize = 50 }

data RankedPage is Json { page: Text, score: Int, disputes: Int, revisions: Int }
data Rankings { pages: List<RankedPage>, next: Text? }
Rankings is Json { writes_null = true }

fn list_rankings(_: SignedIn<Text>, request: Request, wanted: Wanted) -> Rankings {
  database.read(request, state => {
    found = state.rankings(wanted.from, wanted.limit)
    pages = found.items.map(((page, summary)) => {
      RankedPage {
        page,
        score: summary.score,
        disputes: summary.disputes,
        revisions: summary.revisions,
      }
    })

    Rankings { pages, next: found.next }
  })
}
