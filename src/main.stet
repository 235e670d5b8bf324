// Starts the server, which embeds the built page. Its settings are HOST, PORT, HOSTS, DATA,
// STET_BEHIND_PROXY, ADMIN_EMAIL, ADMIN_PASSWORD and those in mail_settings.stet.

import cores
import settings
import system
import server/backend
import server/built_page
import server/compression
import server/config
import server/earlier_pages
import server/http
import server/members
import server/private_rows
import server/saved_state
import ./access
import ./closing
import ./closing_proof
import ./people
import ./routes
import ./secrecy_proof
import ./state { database }

// Only these can look inside a sealed bid: one shows it to whoever placed it, one ends its round,
// and the rules only say whether a change is allowed.
claim never uses private_rows.read_as except [
  access.own_amounts,
  closing.close,
  state.State.rules,
  state.State.invariants,
]

// A close unseals the bids, so it only runs for a director or at the deadline. This doesn't stop a
// new export from calling one of these on a copy of the data. The leak tests look for that.
claim never uses closing.close except [closing.close_early, closing.close_if_due]

// Roles aren't in the State, so this keeps someone who has a sealed bid from becoming a director.
claim never uses members.set_role except [people.give_role]

// Demoting or disabling a director has to withdraw the invitations that could bring them back. The
// other two callers of `give_role` only promote, or give a role to someone who hasn't joined.
claim never uses members.disable except [people.restrict_and_withdraw_invitations]

claim never uses people.give_role except [
  people.restrict_and_withdraw_invitations,
  people.set_role,
  people.Invitation.save,
]

fn main() {
  system.private_file_modes()  // so that this machine's other users can't read what it saves
  host = settings.host("HOST") else "127.0.0.1"
  port = settings.port("PORT") else 8080
  routes.config().validate(host)  // so that a bad setting stops it before it upgrades the data
  var page = built_page.load()
  with saved_state.Store = database.open(state.store_options) {
    // After a deploy, a returning visitor then downloads only what has changed in the scripts.
    earlier_pages.remember(edit page, database.upload_folder().path)
    people.add_first_director()

    // Up to four cores serve requests. They share what's provided above, and each has its own
    // copy of anything that's created inside this call (stet doc SERVICE.cores).
    cores.each(config.core_count(port), _ => {
      http.serve(
        host,
        port,
        routes.config(),
        routes.identify,
        backend.error_response,
        store: database.upkeep(),
        router => {
          routes.add(edit router)

          router.public_page("GET /*", page)
          router.health("/healthz", () => true)
        },
        order: compression.Gzipped(),
      )
    })
  }
}
