// Starts the server, which embeds the built page. Its settings are HOST, PORT, HOSTS, DATA,
// STET_BEHIND_PROXY, ADMIN_EMAIL, ADMIN_PASSWORD and those in mail_settings.stet.

import cores
import settings
import system
import server/backend
import server/built_page
import server/compression
import server/config
import server/earlier_pages
import server/http
import server/private_rows
import server/saved_state
import ./access
import ./guide
import ./month
import ./pairing
import ./people
import ./proposals
import ./review
import ./routes
import ./state { database }
import ./upgrades

// Only these can look inside a saved month or processor.
claim never uses private_rows.read_as except [
  access.reader_for,
  upgrades.unpair_sent_back_in,
  state.State.rules,
  state.State.check_link,
  state.State.check_all_sound,
]

// Only this closes a month, and it checks that the founder saw the latest revision.
claim never uses month.Month.close except [review.close]

// Only these propose or pair lines, and each is proved to repeat no rejection.
claim never uses proposals.for_month except [guide.proposed, guide.check_still_proposed]
claim never uses month.Month.pair_obvious except [pairing.save_paired]

fn main() {
  system.private_file_modes()  // so that this machine's other users can't read what it saves
  host = settings.host("HOST") else "127.0.0.1"
  port = settings.port("PORT") else 8080
  routes.config().validate(host)  // so that a bad setting stops it before it upgrades the data
  var page = built_page.load()
  with saved_state.Store = database.open(state.store_options) {
    // After a deploy, a returning visitor then downloads only what has changed in the scripts.
    earlier_pages.remember(edit page, database.upload_folder().path)
    people.add_first_founder()
    upgrades.run()

    // Up to four cores serve requests. They share what's provided above, and each has its own
    // copy of anything that's created inside this call (stet doc SERVICE.cores).
    cores.each(config.core_count(port), _ => {
      http.serve(
        host,
        port,
        routes.config(),
        routes.identify,
        backend.error_response,
        store: database.upkeep(),
        router => {
          routes.add(edit router)

          router.public_page("GET /*", page)
          router.health("/healthz", () => true)
        },
        order: compression.Gzipped(),
      )
    })
  }
}
