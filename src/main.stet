// Starts the server, which embeds the built page. Its settings are HOST, PORT, HOSTS, DATA,
// STET_BEHIND_PROXY, ADMIN_EMAIL, ADMIN_PASSWORD and those in mail_settings.stet.

import cores
import settings
import system
import server/backend
import server/built_page
import server/compression
import server/config
import server/earlier_pages
import server/http
import server/private_rows
import server/saved_state
import ./access
import ./moderating
import ./overturning
import ./people
import ./routes
import ./rows/ruling
import ./rules/quote_rules
import ./state { database }

// Only these functions can look inside a saved post, quote, appeal or report, and the last two
// give out none of its words.
claim never uses private_rows.read_as except [
  access.words,
  access.quoted_passage,
  access.appeal_reason,
  access.reports,
  access.with_reason,
  quote_rules.is_faithful,
]

claim never uses quote_rules.is_faithful except [state.State.rules]

// Only these can publish a post, bring one back, or make a regular, on a moderator's word.
claim never uses ruling.approval except [moderating.approve]
claim never uses ruling.overturning except [overturning.overturn]

claim never uses ruling.naming except [
  people.name_regular,
  people.set_role,
  people.Invitation.save,
  people.add_first_admin,
]

// An export can also be called as a function, which would get round those lists.
claim never uses moderating.approve except [moderating.add_routes]
claim never uses overturning.overturn except [overturning.add_routes]
claim never uses people.name_regular except [people.add_routes]
claim never uses people.set_role except [people.add_routes]

fn main() {
  system.private_file_modes()  // so that this machine's other users can't read what it saves
  host = settings.host("HOST") else "127.0.0.1"
  port = settings.port("PORT") else 8080
  routes.config().validate(host)  // so that a bad setting stops it before it upgrades the data
  var page = built_page.load()
  with saved_state.Store = database.open(state.store_options) {
    // After a deploy, a returning visitor then downloads only what has changed in the scripts.
    earlier_pages.remember(edit page, database.upload_folder().path)
    people.add_first_admin()
    people.release_stranded_vouches()

    // Up to four cores serve requests. They share what's provided above, and each has its own
    // copy of anything that's created inside this call (stet doc SERVICE.cores).
    cores.each(config.core_count(port), _ => {
      http.serve(
        host,
        port,
        routes.config(),
        routes.identify,
        backend.error_response,
        store: database.upkeep(),
        router => {
          routes.add(edit router)

          router.public_page("GET /*", page)
          router.health("/healthz", () => true)
        },
        order: compression.Gzipped(),
      )
    })
  }
}
