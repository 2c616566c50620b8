// Follows each firefighter's duty across crews and incidents, and predicts when a crew must stand
// down. Any number of copies can share the database. NOTES.md lists what must always hold.

import cores
import keys
import settings
import system
import server/config
import server/db { Db }
import server/http
import ./access { Role }
import ./accounts
import ./booking_reports
import ./bookings
import ./crew_types
import ./crews
import ./database
import ./duty_report
import ./entries
import ./firefighters
import ./forecasts
import ./limits
import ./memberships
import ./offers
import ./queries
import ./releases
import ./today

pub fn add_routes(edit router: http.Router<Text>) {
  accounts.add_routes(edit router)
  limits.add_routes(edit router)
  firefighters.add_routes(edit router)
  crew_types.add_routes(edit router)
  crews.add_routes(edit router)
  memberships.add_routes(edit router)
  entries.add_routes(edit router)
  duty_report.add_routes(edit router)

  // The limit is on each stretch of work, and these yield between crews. But reading 25 of the
  // largest crews is one stretch, which is too near the usual limit.
  router.with(http.Options { cpu: 2s }, group => {
    forecasts.add_routes(edit group)
    offers.add_routes(edit group)
    booking_reports.add_routes(edit group)
    releases.add_routes(edit group)
    bookings.add_routes(edit group)
  })

  router.health("/healthz", () => true)
}

// HOSTS lists the names that the server answers to, and DATABASE_URL names the database.
pub fn main() {
  system.private_file_modes()  // so that this machine's other users can't read what it saves
  host = settings.host("HOST") else "127.0.0.1"
  port = settings.port("PORT") else 8080
  admin_token = Keys.get("ADMIN_TOKEN") else fail config.invalid("ADMIN_TOKEN", "it isn't set")
  if not keys.has_min_size(admin_token, 16) {
    fail config.invalid("ADMIN_TOKEN", "it's under 16 bytes, so it could be guessed")
  }

  agency_zone = today.zone_from_settings()
  http_config = http.Config { max_body: 65_536, staff_role: Int(Role.agency) }

  // Check the settings first, since a migration can't be undone.
  http_config.validate(host)

  // Transactions behave as if they ran one at a time, across all copies of the server. So what a
  // handler has checked is still true when it commits.
  var opened = db.open_from_settings(db.all_serializable())
  opened.migrate<database.Migrations>()

  // Up to four cores serve requests. They share what's created above, and the database's
  // connections. Each has its own copy of anything that's created inside this call.
  cores.each(config.core_count(port), _ => {
    with Db = opened, settings.Given = settings.give(agency_zone) {
      http.serve(
        host,
        port,
        http_config,
        request => access.sign_in(request, admin_token),
        http.json_errors,
        add_routes,
        order: queries.KnownNamesOnly {},
      )
    }
  })
}
