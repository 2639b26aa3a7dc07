// The routes that the feed posts revisions to.
import error
import json { Json }
import server/auth
import server/config
import server/http { Request, Response, SignedIn }
import server/verbs { Verbs }
import ./history { Alias, Fingerprint, Revision, Sequence, Title }
import ./state { Contradiction, database }

// A feed's token works on these routes alone, and nothing else works on them.
pub fn add_routes(edit router: http.Router<Text>) {
  router.with(http.Options { caller_kinds: ["feed"] }, group => {
    group.write("POST /revisions", post_revision)
  })
}

pub fn sign_in(request: http.SignInRequest, tokens: config.Tokens) -> auth.SignIn<Text> {
  auth.restrict_to_routes_of_kind("feed", auth.by_token(request.bearer(), tokens))
}

data PostedRevision is Json {
  page: Title,
  sequence: Sequence,
  editor: Alias,
  fingerprint: Fingerprint,
}

data Receipt is Json { added: Int }

fn post_revision(feed: SignedIn<Text>, request: Request, posted: PostedRevision) -> Response {
  revision = Revision { editor: posted.editor, fingerprint: posted.fingerprint }
  database.write(request, feed, (state, _) => {
    is_new = state.record(posted.page, posted.sequence, revision) catch Contradiction(e) {
      fail error.conflict(
        "revision {e.sequence} was already posted with other content",
        code: "contradiction",
      )
    }

    if is_new {
      http.json_of(201, Receipt { added: 1 })
    } else {
      http.json_of(200, Receipt { added: 0 })
    }
  })
}
