// The routes that the feed posts revisions to.
import error
import json { Json }
import server/auth
import server/config
import server/http { Request, Response, SignedIn }
import server/verbs { Verbs }
import ../history { Alias, Fingerprint, Revision, Sequence, Title }
import ../state { Refusal, database }

// A feed's token works on these routes alone, and nothing else works on them. They get more CPU
// time than usual, since scoring one of the longest pages takes most of the default.
pub fn add_routes(edit router: http.Router<Text>) {
  router.with(http.Options { caller_kinds: ["feed"], cpu: 1s }, group => {
    group.write("POST /revisions", post_revision)
    group.with(
      http.Options { max_body: 4 << 20 },
      large => large.write("POST /histories", post_history),
    )
  })
}

pub fn sign_in(request: http.SignInRequest, tokens: config.Tokens) -> auth.SignIn<Text> {
  auth.restrict_to_routes_of_kind("feed", auth.by_token(request.bearer(), tokens))
}

data PostedRevision is Json {
  page: Title,
  sequence: Sequence,
  editor: Alias,
  fingerprint: Fingerprint,
}

fn post_revision(feed: SignedIn<Text>, request: Request, posted: PostedRevision) -> Response {
  revision = Revision { editor: posted.editor, fingerprint: posted.fingerprint }
  record(feed, request, posted.page, [(posted.sequence, revision)])
}

data HistoryEntry is Json { sequence: Sequence, editor: Alias, fingerprint: Fingerprint }
type HistoryEntries = List<HistoryEntry> where it.size <= 5_000, "can have at most 5,000 revisions"
data PostedHistory is Json { page: Title, revisions: HistoryEntries }

// Scoring a page takes time in proportion to its length, so a long history is best posted here,
// where it's scored once for the whole request.
fn post_history(feed: SignedIn<Text>, request: Request, posted: PostedHistory) -> Response {
  revisions = posted.revisions.map(
    entry => (entry.sequence, Revision { editor: entry.editor, fingerprint: entry.fingerprint })
  )
  record(feed, request, posted.page, revisions)
}

data Receipt is Json { added: Int }

fn record(
  feed: SignedIn<Text>,
  request: Request,
  page: Title,
  revisions: [(Sequence, Revision)],
) -> Response {
  database.write(request, feed, (state, _) => {
    added = state.record(page, revisions) catch refusal { fail error_for(refusal) }
    http.json_of(if added > 0 { 201 } else { 200 }, Receipt { added })
  })
}

fn error_for(refusal: Refusal) -> error.Error {
  match refusal {
    :contradiction(sequence) => error.conflict(
      "revision {sequence} was already posted with other content",
      code: "contradiction",
    )
    :page_full => error.conflict("the page can't hold that many revisions", code: "page_full")
  }
}
