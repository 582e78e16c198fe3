// Starts the server, which embeds the built page. Its settings are HOST, PORT, HOSTS, DATA,
// STET_BEHIND_PROXY, ADMIN_EMAIL, ADMIN_PASSWORD, TZ and those in mail_settings.stet.

import cores
import settings
import system
import server/backend
import server/built_page
import server/compression
import server/config
import server/earlier_pages
import server/http
import server/members
import server/private_rows
import server/saved_state
import ./access
import ./ballot_box
import ./crew
import ./fair_passing
import ./fair_table
import ./people
import ./routes
import ./secrecy
import ./state { database }
import ./voting

// A ballot is only opened for the person who cast it, or to be counted as the vote closes.
claim never uses private_rows.read_as except [ballot_box.own_vote, ballot_box.count]
claim never uses ballot_box.count except [voting.close, state.State.rules]

// Nor can it be guessed, by comparing it with a new one. secrecy.stet proves the rest.
claim never uses private_rows.Private.new except [voting.vote]

// `State.rules` can't tell a letting-in from any other new role, so each has to go through this.
claim never uses members.set_role except [crew.set_role]

fn main() {
  system.private_file_modes()  // so that this machine's other users can't read what it saves
  host = settings.host("HOST") else "127.0.0.1"
  port = settings.port("PORT") else 8080
  routes.config().validate(host)  // so that a bad setting stops it before it upgrades the data
  var page = built_page.load()
  with saved_state.Store = database.open(state.store_options) {
    // After a deploy, a returning visitor then downloads only what has changed in the scripts.
    earlier_pages.remember(edit page, database.upload_folder().path)
    people.add_first_admin()

    // Up to four cores serve requests. They share what's provided above, and each has its own
    // copy of anything that's created inside this call (stet doc SERVICE.cores).
    cores.each(config.core_count(port), _ => {
      http.serve(
        host,
        port,
        routes.config(),
        routes.identify,
        backend.error_response,
        store: database.upkeep(),
        router => {
          routes.add(edit router)

          router.public_page("GET /*", page)
          router.health("/healthz", () => true)
        },
        order: compression.Gzipped(),
      )
    })
  }
}
