// An HTTP service that applies each control panel's saved rules to its takes, and logs the
// crosspoints that they change. Any number of copies can share the database. NOTES.md lists the
// rules that must always hold, and README.md says what keeps each.

import cores
import settings
import server/config
import server/db { Db }
import server/http
import server/members
import server/session
import server/session_sql
import server/slots
import ./access
import ./applying
import ./database
import ./engineers
import ./holds
import ./locking
import ./logging
import ./panels
import ./releases
import ./review
import ./routers
import ./rules
import ./salvos
import ./switching
import ./tie_lines
import ./turns

// Whichever route applies a salvo, it admits the panel and loads that panel's rules in the same
// transaction, and passes all of those on.
claim before applying.apply_salvo(_, panel, rules, _, _) inside db.transaction_no_retry {
  last access.admit_panel(_, _) returned admitted
    and admitted.id == panel.id
    and last salvos.load_rules(owner, _) returned loaded
    and owner.id == panel.id
    and identical(loaded, rules)
}

// It has locked the routers for those takes in that transaction too, and passes on what it found.
claim before applying.apply_salvo(_, _, _, sent, locked) inside db.transaction_no_retry {
  last locking.lock_for_salvo(_, takes) returned found
    and takes == sent
    and identical(found, locked)
}

// Whichever route adds or removes a tie-line, it holds the lock that a salvo would need.
claim before switching.save_new_line(_, _, to_router_id, line) inside db.change {
  last access.lock_routers(_, ids) returned _
    and ids.has(to_router_id)
    and ids.has(line.from_router_id)
}

claim before switching.delete_idle_line(_, _, to_router_id, _) inside db.change {
  last access.lock_routers(_, ids) returned _ and ids.has(to_router_id)
}

// Only a salvo switches the routers or adds to the log, and without an entry the database lets no
// crosspoint change.
claim never uses switching.save_plan except [applying.apply_salvo]
claim never uses access.Panel.log except [logging.add_to_log]
claim never uses logging.add_to_log except [applying.apply_salvo]

// Whichever route releases holds, it admits the caller and locks routers in the same transaction.
claim before holds.release(_, releaser, _) inside db.transaction, db.change {
  access.lock_routers returned _ and match releaser.who {
    :panel(id) => last access.admit_panel(_, _) returned admitted and admitted.id == id
    :engineer(_) =>
      last access.admit_engineer_releaser(_, _) returned admitted and admitted.who == releaser.who
  }
}

// Only a salvo and a release write holds and their history.
claim never uses access.Panel.holds except [holds.place]
claim never uses access.Panel.history_to_write except [holds.place]
claim never uses holds.place except [applying.apply_salvo]
claim never uses access.Releaser.holds except [holds.release]
claim never uses access.Releaser.history_to_write except [holds.release]

const admin_role = 1

fn add_routes(edit router: http.Router<Text>) {
  engineers.add_routes(edit router)
  routers.add_routes(edit router)
  panels.add_routes(edit router)
  rules.add_routes(edit router)
  salvos.add_routes(edit router)
  releases.add_routes(edit router)
  tie_lines.add_routes(edit router)
  review.add_routes(edit router)
  router.health("/healthz", () => true)
}

// HOSTS lists the names that the server answers to, and DATABASE_URL names the database.
fn main() {
  host = settings.host("HOST") else "127.0.0.1"
  port = settings.port("PORT") else 8080
  http_config = http.Config { max_body: 65_536, staff_role: admin_role }

  // Calls that are waiting may hold half of the database's connections.
  seats = turns.Seats { count: (settings.int("SQL_POOL", 1) else 16).ceil_div(2) }

  // Check the settings first, since a migration can't be undone.
  http_config.validate(host)
  session.bearer_only()

  // The locks in access.stet keep what a handler has checked true until it commits. Under
  // serializable transactions, a slow salvo could lose every try to takes on other routers.
  var opened = db.open_from_settings(db.all_read_committed())
  opened.idle_transaction_timeout = 10s  // It has to outlast the CPU time that a salvo may take.
  opened.migrate<database.Migrations>()

  with Db = opened,
      session.Sessions = session_sql.in_db(),
      slots.Slots = slots.SlotTable.new(),
      settings.Given = settings.give(seats) {
    members.add_admin_from_env("ADMIN_NAME", "ADMIN_PASSWORD", database.accounts, admin_role)
    cores.each(config.core_count(port), _ => {
      http.serve(host, port, http_config, access.sign_in, http.json_errors, add_routes)
    })
  }
}
