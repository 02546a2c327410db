// A travel catalog on Postgres, which merges duplicate hotels and pairs up their room types. Any
// number of copies can share the database. database.stet has the tables, and access.stet says who
// may do what. NOTES.md lists the rules that must always hold, and README.md says what's proved.

import cores
import keys
import settings
import system
import server/config
import server/db { Db, Tx }
import server/http
import ./access { Role }
import ./accounts
import ./combined
import ./database
import ./doubts
import ./hotel_merges
import ./hotels
import ./listings
import ./managers
import ./offers
import ./reservations
import ./reviews
import ./room_codes
import ./room_type_edits
import ./room_types
import ./sheets

// No route can merge rooms except through a function whose claims say when it may.
claim never uses room_types.absorb except [room_types.merge_partners, room_types.merge_by_hand]

// A reservation is only saved by the route whose claims tie it to the wording that its guest read.
claim never uses access.reservations_to_add except [reservations.save]
claim never uses reservations.save except [reservations.reserve]

// A review is only written by the route that looks for its guest's others.
claim never uses access.own_reviews except [reviews.put_review]

fn add_routes(edit router: http.Router<Text>) {
  accounts.add_routes(edit router)
  listings.add_routes(edit router)
  hotels.add_routes(edit router)
  managers.add_routes(edit router)
  combined.add_routes(edit router)
  offers.add_routes(edit router)
  reservations.add_routes(edit router)
  reviews.add_routes(edit router)
  router.health("/healthz", () => true)

  // These compare every pair of a hotel's rooms, and can't pause in the middle of a transaction.
  router.with(http.Options { cpu: 2s }, group => {
    room_codes.add_routes(edit group)
    hotel_merges.add_routes(edit group)
    doubts.add_routes(edit group)
    room_type_edits.add_routes(edit group)
  })

  // So do these. An answer can also have 1,000 groups.
  router.with(http.Options { cpu: 5s, max_body: 1 << 20, time_limit: 3m }, group => {
    sheets.add_routes(edit group)
  })
}

// HOSTS lists the names that the server answers to, and DATABASE_URL names the database.
fn main() {
  system.private_file_modes()  // so that this machine's other users can't read what it saves
  host = settings.host("HOST") else "127.0.0.1"
  port = settings.port("PORT") else 8080
  admin_token = Keys.get("ADMIN_TOKEN") else fail config.invalid("ADMIN_TOKEN", "it isn't set")
  if not keys.has_min_size(admin_token, 16) {
    fail config.invalid("ADMIN_TOKEN", "it's under 16 bytes, so it could be guessed")
  }

  http_config = http.Config { max_body: 65_536, staff_role: Int(Role.admin) }

  // Check the settings first, since a migration can't be undone.
  http_config.validate(host)

  // Transactions behave as if they ran one at a time, across all copies of the server. So what a
  // handler has checked is still true when it commits. long_changes.stet has the one exception.
  var opened = db.open_from_settings(db.all_serializable())
  opened.migrate<database.Migrations>()

  // Up to four cores serve requests. They share what's created above, and the database's
  // connections. Each has its own copy of anything that's created inside this call.
  cores.each(config.core_count(port), _ => {
    with Db = opened {
      http.serve(
        host,
        port,
        http_config,
        request => access.sign_in(request, admin_token),
        http.json_errors,
        add_routes,
      )
    }
  })
}
