// Starts the server, which embeds the built page. Its settings are HOST, PORT, HOSTS, DATA,
// STET_BEHIND_PROXY, ADMIN_EMAIL, ADMIN_PASSWORD and those in mail_settings.stet.

import cores
import settings
import system
import server/backend
import server/built_page
import server/compression
import server/config
import server/earlier_pages
import server/http
import server/members
import server/private_rows
import server/rules
import server/saved_state
import ./access
import ./account_mail
import ./flood_limit { FloodLimit }
import ./moderation
import ./people
import ./privacy  // so that a release proves it
import ./results
import ./routes
import ./state { database }

// Nothing else can look inside a saved reply.
claim never uses private_rows.read_as except [
  state.State.own_journey,
  state.State.all_journeys,
  state.State.invariants,
]

// The team only see replies as the totals in a survey's results.
claim never uses state.State.all_journeys except [results.of_survey]

// Only planners and admins see when replies were sent, and only one call moves them.
claim never uses state.State.all_sendings except [access.sendings]
claim never uses state.State.mark_replies except [moderation.confirm]

// Only an admin can give a role, or take one away.
claim never uses members.set_role except [people.give_role]

// Only an admin can let a disabled person back in. That takes enabling them, or else removing their
// account, which frees their address for a new one.
claim never uses members.enable except [people.set_disabled]
claim never uses members.withdraw_invitation except [people.withdraw]
claim never uses members.remove_account except [people.withdraw]

fn main() {
  system.private_file_modes()  // so that this machine's other users can't read what it saves
  host = settings.host("HOST") else "127.0.0.1"
  port = settings.port("PORT") else 8080
  routes.config().validate(host)  // so that a bad setting stops it before it upgrades the data
  var page = built_page.load()
  mail_status = settings.give(account_mail.status())
  with saved_state.Store = database.open(state.store_options), settings.Given = mail_status {
    // After a deploy, a returning visitor then downloads only what has changed in the scripts.
    earlier_pages.remember(edit page, database.upload_folder().path)
    people.add_first_admin()

    // Earlier releases kept no record of a deleted line, which is needed to stop its trains from
    // getting second surveys. Nothing says which release saved the data, so every start fills in
    // any that are missing.
    database.change(rules.no_caller(), (db, _) => db.recall_deleted_lines())

    // Up to four cores serve requests. They share what's provided above, and each has its own
    // copy of anything that's created inside this call (stet doc SERVICE.cores).
    cores.each(config.core_count(port), _ => {
      http.serve(
        host,
        port,
        routes.config(),
        routes.identify,
        backend.error_response,
        store: database.upkeep(),
        router => {
          routes.add(edit router)

          router.public_page("GET /*", page)
          router.health("/healthz", () => true)
        },
        order: compression.Gzipped(FloodLimit {}),
      )
    })
  }
}
