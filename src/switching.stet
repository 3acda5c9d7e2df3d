// Saves changes to the routers. A router's crosspoints and the tie-lines that lead into it are one
// group of rows, with one lock.
import error
import maps
import sql { Row }
import server/db { Tx }
import server/db_group
import server/row
import ./access { Engineer, Panel }
import ./planning { Plan, Rule }
import ./ports { Port }
import ./wiring { Crosspoints, Take, TieLine, Wiring }

// `salvo_id` is the salvo that last changed it, which ties it to its entry in the log.
data Crosspoint is Row { source_id: Int, salvo_id: Int }

pub data IncomingLine { from_router_id: Int, destination_id: Int, source_id: Int }
IncomingLine is Row

data Router { crosspoints: Map<Int, Crosspoint> = Map(), tie_lines: Map<Int, IncomingLine> = Map() }

fn Router.tables(edit self, edit tables: db_group.Tables) {
  tables.rows("crosspoint (router_id, destination_id)", edit @crosspoints)
  tables.rows("tie_line (to_router_id, id)", edit @tie_lines)
}

fn Router.routes_on(self, line: IncomingLine) -> i128 {
  maps.count(@crosspoints, crosspoint => crosspoint.source_id == line.source_id)
}

// The library refuses to save a router for which this is false.
fn Router.shares_no_tie_line(self) -> Bool { @tie_lines.all((_, line) => @routes_on(line) <= 1) }

fn router_key(id: Int) -> db_group.Key { db_group.key(["{id}"]) }

// ## Tie-lines

// Returns the new line's id.
pub fn add_tie_line(edit tx: Tx, _by: Engineer, to_router_id: Int, line: IncomingLine) -> Int {
  (_, saved) = db_group.update(
    edit tx,
    router_key(to_router_id),
    Router {},
    Router.tables,
    Router.shares_no_tie_line,
    router => {
      // Those destinations would start to carry a route that no panel's rules had been tested on.
      if router.routes_on(line) > 0 {
        fail error.conflict("a destination is switched to that source", code: "in_use")
      }

      maps.add(edit router.tie_lines, line)
    },
  )

  maps.last_key(saved.tie_lines)
}

pub fn remove_tie_line(edit tx: Tx, _by: Engineer, to_router_id: Int, id: Int) {
  _ = db_group.update(
    edit tx,
    router_key(to_router_id),
    Router {},
    Router.tables,
    Router.shares_no_tie_line,
    router => {
      line = error.found(router.tie_lines.swap_remove(id))
      if router.routes_on(line) > 0 {
        fail error.conflict("a route is using that tie-line", code: "in_use")
      }
    },
  )
}

// ## Salvos

pub data Applied { salvo_id: Int, plan: Plan }

// Locks the routers that the takes name, and changes and logs their crosspoints in the caller's
// transaction. It fails as `planning.plan` does.
pub fn apply_salvo(edit tx: Tx, panel: Panel, rules: [Rule], takes: [Take]) -> Applied {
  named = load_ports(
    edit tx,
    takes.map(wanted => wanted.source_id) + takes.map(wanted => wanted.destination_id),
  )
  router_ids = Set.of(named.map(port => port.router_id)).keys().sorted()
  plant = load_wiring(edit tx, named, router_ids)
  salvo_id = row.required(tx.execute_one<Int>("select nextval('salvo_id')"))

  (plan, _) = db_group.update_several(
    edit tx,
    Map.of(router_ids, id => (id, Router {})),
    (routers, groups) => {
      for id in router_ids {
        groups.add(router_key(id), edit routers[id], Router.tables, Router.shares_no_tie_line)
      }
    },
    routers => {
      planned = planning.plan(plant, crosspoints_of(routers), rules, takes)
      for change in planned.changes {
        edit router = routers[plant.port(change.destination_id).router_id]
        router.crosspoints[change.destination_id] = Crosspoint {
          source_id: change.source_id,
          salvo_id,
        }
      }

      planned
    },
  )

  made_at = Clock.now()
  take_for = takes_by_destination(plant, plan.after, takes)
  _ = tx.insert_all(
    panel.log(),
    plan.changes.map(change => LogEntry {
      salvo_id,
      panel_id: panel.id,
      made_at,
      router_id: plant.port(change.destination_id).router_id,
      destination_id: change.destination_id,
      previous_source_id: change.previous_source_id,
      source_id: change.source_id,
      take_source_id: take_for[change.destination_id].source_id,
      take_destination_id: take_for[change.destination_id].destination_id,
    }),
  )

  Applied { salvo_id, plan }
}

data LogEntry is Row {
  salvo_id: Int,
  panel_id: Int,
  made_at: Moment,
  router_id: Int,
  destination_id: Int,
  previous_source_id: Int?,
  source_id: Int,
  take_source_id: Int,
  take_destination_id: Int,
}

// Finds the take that each of a salvo's crosspoints is for.
fn takes_by_destination(plant: Wiring, after: Crosspoints, takes: [Take]) -> Map<Int, Take> {
  var found = Map<Int, Take>()
  for wanted in takes {
    found[wanted.destination_id] = wanted
    if plant.line_feeding(after, wanted.destination_id) is some(line) {
      found[line.destination_id] = wanted
    }
  }

  found
}

fn load_ports(edit tx: Tx, ids: [Int]) -> List<Port> {
  tx.all<Port>("""
    select port.*, router.name as router
    from {access.ports()} join {access.routers()} on router.id = port.router_id
    where port.id = any({ids})
    """)
}

// This has the lines that leave these routers too, since a take mustn't name either end of one.
// They're read before the routers are locked, which is safe as every transaction is serializable.
fn load_wiring(edit tx: Tx, named: [Port], router_ids: [Int]) -> Wiring {
  lines = tx.all<TieLine>("""
    select * from {access.tie_lines()}
    where from_router_id = any({router_ids}) or to_router_id = any({router_ids}) order by id
    """)
  ends =
    load_ports(edit tx, lines.map(line => line.source_id) + lines.map(line => line.destination_id))
  Wiring {
    ports: Map.of(named + ends, port => (port.id, port)),
    // allow(slow-guard): there are few tie-lines, and the proofs rely on this check of them.
    tie_lines: Map.of(lines, line => (line.source_id, line)),
  }
}

fn crosspoints_of(routers: Map<Int, Router>) -> Crosspoints {
  var crosspoints = Crosspoints()
  for _, router in routers {
    for destination_id, crosspoint in router.crosspoints {
      crosspoints[destination_id] = crosspoint.source_id
    }
  }

  crosspoints
}
