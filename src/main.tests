// The ways to start the real server on a simulated network, disk and clock. The tests that do so
// are in scenes/, which has a file for each subject.
import server/rules
import server/scenarios { start }

pub const feed_token = "the-feed-token-for-tests"
pub const other_feed_token = "another-feed-token-for-tests"

pub fn password_of(name: Str) -> Text { "{name} has a long password" }

pub fn with_server(scene: fn()) {
  settings = [
    "FEED_TOKENS=wiki:{feed_token},mirror:{other_feed_token}",
    "ADMIN_NAME=boss",
    "ADMIN_PASSWORD={password_of("boss")}",
  ]
  scenarios.run(main, settings: settings, scene)
}

pub fn restart_with_admin(name: Str) {
  scenarios.kill()
  start(["ADMIN_NAME={name}", "ADMIN_PASSWORD={password_of(name)}"])
}

// Saves an account that only an earlier release could leave, and starts with no ADMIN_NAME.
pub fn start_with_earlier_account(name: Str, role: Int) {
  scenarios.kill()
  scenarios.main_host().run_function(() => {
    with saved_state.Store = database.open() {
      password = members.hash_password(password_of(name), database)
      database.change(rules.no_caller(), (_, tx) => {
        added = members.add_account(edit tx, name, password, database)
        members.set_role(edit tx, added.id, role, members.allowed_by_app(), database)
      })

      database.close()
    }
  })

  start(["ADMIN_NAME="])
}
