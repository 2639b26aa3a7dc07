// What only moderators see: who is on each side of a dispute, and the revisions that show it.
import error
import json { Json }
import server/http { Request, Staff }
import server/verbs { Verbs }
import ./evidence { DisputeReport }
import ./history { Title }
import ./state { database }

pub fn add_routes(edit router: http.Router<Text>) { router.read("GET /disputes", list_disputes) }

// A title goes in the query, since it may be "AC/DC" or "..", which a path would mangle.
data OfPage is http.Query { page: Title }

data Disputes is Json { page: Text, disputes: List<DisputeReport> }

fn list_disputes(moderator: Staff<Text>, request: Request, wanted: OfPage) -> Disputes {
  database.read(request, state => {
    history = error.found(state.numbered_history(wanted.page, moderator))
    Disputes { page: wanted.page, disputes: evidence.report_disputes(history) }
  })
}
