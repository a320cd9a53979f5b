// A posting service that finds the phrases that are suddenly rising among the accounts that each
// reader follows. NOTES.md lists the rules that must always hold.

import cores
import settings
import system
import server/auth
import server/config
import server/http
import server/members
import server/private_rows
import server/saved_state
import ./access
import ./accounts
import ./catch_up_route
import ./moderation
import ./muting
import ./posts
import ./state { admin_role, database, moderator_role }
import ./ties
import ./topic_posts_route
import ./topics_route

// Every read of a stored post goes through the checks in access.stet.
claim never uses private_rows.read_as except [access.pass_for]
claim never uses private_rows.Private.read_for_index

// No route is let off the proofs of `State.rules`, and only one function sets a role.
claim never uses saved_state.Tx.skip_proof
claim never uses members.set_role except [moderation.change_role]

// A circle that posts all that its quotas allow takes seconds. Such a read gives way to others.
const long_read = http.Options { slow: :cut, memory: 2 << 30 }

fn add_routes(edit router: http.Router<Text>) {
  accounts.add_routes(edit router)
  posts.add_routes(edit router)
  ties.add_routes(edit router)
  muting.add_routes(edit router)
  moderation.add_routes(edit router)
  router.with(long_read, group => {
    topics_route.add_routes(edit group)
    catch_up_route.add_routes(edit group)
    topic_posts_route.add_routes(edit group)
  })

  router.health("/healthz", () => true)
}

fn sign_in(request: http.SignInRequest) -> auth.SignIn<Text> {
  members.identify_caller(request, database.members())
}

// HOSTS lists the names that the server answers to, and DATA is the folder for its data.
fn main() {
  system.private_file_modes()  // so that this machine's other users can't read what it saves
  host = settings.host("HOST") else "127.0.0.1"
  port = settings.port("PORT") else 8080

  http_config = http.Config {
    max_body: 65_536,
    time_limit: 60s,  // for the topics of the largest circle that the quotas allow
    staff_role: moderator_role,
    logged_params: ["id"],  // The log shows each write's :id, so it mustn't be a secret.
  }

  // Check the settings first, since opening the data may upgrade it, and that can't be undone.
  http_config.validate(host)
  with saved_state.Store = database.open() {
    members.add_admin_from_env("ADMIN_NAME", "ADMIN_PASSWORD", database, role: admin_role)
    cores.each(config.core_count(port), _ => {
      http.serve(
        host,
        port,
        http_config,
        sign_in,
        http.coded_errors,
        add_routes,
        store: database.upkeep(),
      )
    })
  }
}
