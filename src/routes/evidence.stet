// The routes by which moderators see who is on each side of a dispute, and the revisions that show
// it.
import error
import json { Json }
import server/http { Later, Request, Response, Staff }
import server/verbs { Verbs }
import ../evidence { DisputeReport, RevisionReport, describes_revision }
import ../history { NumberedHistory, Sequence, Title }
import ../queries { Limit }
import ../state { database }

pub fn add_routes(edit router: http.Router<Text>) {
  router.with(queries.long_read, group => {
    group.read("GET /disputes", list_disputes)
    group.read("GET /revisions", list_revisions)
  })
}

// A title goes in the query, since it may be "AC/DC" or "..", which a path would mangle.
data OfPage is http.Query { page: Title }

data Disputes is Json { page: Text, disputes: List<DisputeReport> }

// The reply can be very large, so it's encoded inside the read, which lets other requests run.
fn list_disputes(moderator: Staff<Text>, request: Request, query: Later<OfPage>) -> Response {
  wanted = queries.read(request, query)
  database.read(request, state => {
    disputes = evidence.report_disputes(
      error.found(state.numbered_history(wanted.page, moderator)),
      state.decisions_for(wanted.page, moderator),
    )
    http.json_of(200, Disputes { page: wanted.page, disputes })
  })
}

data WantedRevisions is http.Query { page: Title, from: Sequence = 0, limit: Limit = 50 }

data Revisions { page: Text, revisions: List<RevisionReport>, next: Int? }
Revisions is Json { writes_null = true }

fn list_revisions(
  moderator: Staff<Text>,
  request: Request,
  query: Later<WantedRevisions>,
) -> Revisions {
  wanted = queries.read(request, query)
  database.read(request, state => {
    history = error.found(state.numbered_history(wanted.page, moderator))
    revisions_reply(history, wanted)
  })
}

fn revisions_reply(history: NumberedHistory, wanted: WantedRevisions) -> Revisions {
  proved require history.sequences.is_sorted()
  claim result.page == wanted.page

  // It skips just the revisions before `from`, and `next` is the first that it had no room for.
  claim any skipped in 0..=history.sequences.size {
    (every at, sequence in history.sequences { (at < skipped) == (sequence < wanted.from) })
      and result.revisions.size == min(wanted.limit, history.sequences.size - skipped)
      and (every i, report in result.revisions { describes_revision(history, report, skipped + i) })
      and result.next == history.sequences.get(skipped + result.revisions.size)
  }

  start = history.sequences.partition_point(sequence => sequence < wanted.from)
  end = min(start + wanted.limit, history.sequences.size)
  Revisions {
    page: wanted.page,
    revisions: evidence.report_revisions(history, start, end),
    next: history.sequences.get(end),
  }
}
