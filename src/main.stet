// Checks dealers' claims for a manufacturer's price cuts. Any number of copies can share the
// database. NOTES.md lists the rules that must always hold, and README.md says what checks each.

import cores
import keys
import settings
import system
import server/config
import server/db { Db, Tx }
import server/http
import ./access { Role }
import ./accounts
import ./catalog
import ./claims
import ./database
import ./ledger
import ./movements
import ./statements
import ./stock
import ./units

// Movements and credits only change through functions that have claims about it. So a new route
// can't change a unit's history and skip the take-back, or pay without an assessment.
claim never uses access.movements_to_change except [
  movements.insert,
  movements.mark_voided,
  movements.mark_repriced,
]

claim never uses access.movement_units_to_change except [movements.insert]
claim never uses movements.insert except [movements.record]
claim never uses movements.mark_voided except [movements.void]
claim never uses movements.mark_repriced except [movements.reprice]

claim never uses access.credits_to_change except [
  ledger.grant,
  ledger.mark_taken_back,
  ledger.take_back_claim,
]

claim never uses ledger.grant except [claims.approve]
claim never uses ledger.mark_taken_back except [ledger.take_back_batch]
claim never uses ledger.take_back_batch except [ledger.take_back_unsupported]
claim never uses ledger.take_back_claim except [claims.reverse_claim]

// Nothing else keeps two changes to a unit apart, so each locks its units before it writes.
claim before access.movements_to_change() inside db.change { units.lock returned _ }
claim before access.credits_to_change() inside db.change { units.lock returned _ }

claim before ledger.take_back_unsupported(_, serials, _) inside db.change {
  units.lock(_, serials) returned _
}

// Whichever route records a movement has to check its dates.
claim before movements.record(_, _, _, entry, _) inside db.change {
  movements.check_dates(entry) returned _
}

// Only a closing writes a statement or its lines.
claim never uses access.statements_for_admin except [statements.close]
claim never uses access.statement_lines_for_admin except [statements.close]

fn add_routes(edit router: http.Router<Text>) {
  accounts.add_routes(edit router)
  catalog.add_routes(edit router)
  movements.add_routes(edit router)
  claims.add_routes(edit router)
  ledger.add_routes(edit router)
  statements.add_routes(edit router)
  stock.add_routes(edit router)
  router.health("/healthz", () => true)
}

// HOSTS lists the names that the server answers to, and DATABASE_URL names the database.
fn main() {
  system.private_file_modes()  // so that this machine's other users can't read what it saves
  host = settings.host("HOST") else "127.0.0.1"
  port = settings.port("PORT") else 8080
  admin_token = Keys.get("ADMIN_TOKEN") else fail config.invalid("ADMIN_TOKEN", "it isn't set")
  if not keys.has_min_size(admin_token, 16) {
    fail config.invalid("ADMIN_TOKEN", "it's under 16 bytes, so it could be guessed")
  }

  // A body has room for the most serial numbers that a request may name, at their longest.
  // Replaying that many units can outlast the usual CPU limit, if several dealers report on each.
  http_config = http.Config { max_body: 131_072, cpu: 5s, staff_role: Int(Role.reviewer) }

  // Check the settings first, since a migration can't be undone.
  http_config.validate(host)

  // A change locks what it depends on, across all copies of the server. A take-back or a closing
  // can take seconds, and if it were serializable, quicker writes would keep making it start again.
  var opened = db.open_from_settings(db.all_read_committed())
  opened.migrate<database.Migrations>()

  // Up to four cores serve requests. They share what's created above, and the database's
  // connections.
  cores.each(config.core_count(port), _ => {
    with Db = opened {
      http.serve(
        host,
        port,
        http_config,
        request => access.sign_in(request, admin_token),
        http.json_errors,
        add_routes,
      )
    }
  })
}
