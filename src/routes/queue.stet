// The pages that have open rounds, which moderators work from.
import json { Json }
import server/http { Later, Request, Staff }
import server/verbs { Verbs }
import ../paging { Place, Portion }
import ../queries { Limit }
import ../state { State, database }

pub fn add_routes(edit router: http.Router<Text>) { router.read("GET /queue", list_queue) }

data Wanted is http.Query { from: Text = "", limit: Limit = 50 }

pub data QueuedPage is Json { page: Text, open: Int, score: Int }
type Queue = Portion<QueuedPage>

fn list_queue(moderator: Staff<Text>, request: Request, query: Later<Wanted>) -> Queue {
  wanted = queries.read(request, query)
  after = paging.read_cursor(:queue, wanted.from)
  database.read(request, state => queue_reply(state, after, wanted.limit, moderator))
}

fn queue_reply(state: State, after: Place?, limit: Limit, moderator: Staff<Text>) -> Queue {
  // Each page is shown with its own numbers.
  claim every queued in result.pages {
    state.summary(queued.page) is some(summary)
      and queued.open == state.open(queued.page)
      and queued.score == summary.score
  }

  paging.portion_of(
    :queue,
    limit,
    at_most => state.queue(after, at_most, moderator)
      .map(((page, open)) => QueuedPage { page, open, score: state.summary_of(page).score }),
    QueuedPage.place,
  )
}

fn QueuedPage.place(self) -> Place { Place { count: @open, page: @page } }
