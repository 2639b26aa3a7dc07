// Encyclopedia Revert Watch: a feed posts revisions, and the service finds the pages where editors
// keep undoing each other. NOTES.md lists the rules that must always hold.

import cores
import settings
import system
import server/auth
import server/config
import server/http
import server/members
import server/saved_state
import ./fairness  // so that a release proves it
import ./privacy   // so that a release proves it
import ./renaming  // so that a release proves it
import ./routes/accounts
import ./routes/evidence
import ./routes/feed
import ./routes/queue
import ./routes/rankings
import ./routes/rulings
import ./state { database }

fn add_routes(edit router: http.Router<Text>) {
  accounts.add_routes(edit router)
  evidence.add_routes(edit router)
  feed.add_routes(edit router)
  queue.add_routes(edit router)
  rankings.add_routes(edit router)
  rulings.add_routes(edit router)
  router.health("/healthz", () => true)
}

fn sign_in(request: http.SignInRequest, feed_tokens: config.Tokens) -> auth.SignIn<Text> {
  as_feed = feed.sign_in(request, feed_tokens)
  if as_feed is :known(_) { as_feed } else { members.identify_caller(request, database.members()) }
}

fn main() {
  system.private_file_modes()  // so that this machine's other users can't read what it saves
  host = settings.host("HOST") else "127.0.0.1"
  port = settings.port("PORT") else 8080
  feed_tokens = config.tokens_from_env("FEED_TOKENS")
  http_config = http.Config { max_body: 65_536, staff_role: accounts.moderator_role }

  // Check the settings first, since opening the data may upgrade it, and that can't be undone.
  http_config.validate(host)
  with saved_state.Store = database.open(state.store_options) {
    accounts.install_admin()
    state.correct_stored_scores()
    cores.each(config.core_count(port), _ => {
      http.serve(
        host,
        port,
        http_config,
        request => sign_in(request, feed_tokens),
        http.coded_errors,
        add_routes,
        store: database.upkeep(),
      )
    })
  }
}
