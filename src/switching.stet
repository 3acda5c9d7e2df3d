// Saves changes to the routers. Each router's crosspoints are one group of rows, with one lock.
import sql { Row }
import server/db { Tx }
import server/db_group
import server/row
import ./access { Panel }
import ./planning { Plan, Rule }
import ./ports { Port }
import ./wiring { Crosspoints, Take, Wiring }

// `salvo_id` is the salvo that last changed it, which ties it to its entry in the log.
data Crosspoint is Row { source_id: Int, salvo_id: Int }

data Router { crosspoints: Map<Int, Crosspoint> = Map() }

fn Router.tables(edit self, edit tables: db_group.Tables) {
  tables.rows("crosspoint (router_id, destination_id)", edit @crosspoints)
}

fn router_key(id: Int) -> db_group.Key { db_group.key(["{id}"]) }

pub data Applied { salvo_id: Int, plan: Plan }

// Locks the routers that the takes name, and changes and logs their crosspoints in the caller's
// transaction. It fails as `planning.plan` does.
pub fn apply_salvo(edit tx: Tx, panel: Panel, rules: [Rule], takes: [Take]) -> Applied {
  named = load_ports(
    edit tx,
    takes.map(wanted => wanted.source_id) + takes.map(wanted => wanted.destination_id),
  )
  router_ids = Set.of(named.map(port => port.router_id)).keys().sorted()
  plant = Wiring { ports: Map.of(named, port => (port.id, port)), tie_lines: Map() }
  salvo_id = row.required(tx.execute_one<Int>("select nextval('salvo_id')"))

  (plan, _) = db_group.update_several(
    edit tx,
    Map.of(router_ids, id => (id, Router {})),
    (routers, groups) => {
      for id in router_ids {
        groups.add(router_key(id), edit routers[id], Router.tables, _ => true)
      }
    },
    routers => {
      planned = planning.plan(plant, crosspoints_of(routers), rules, takes)
      for change in planned.changes {
        edit router = routers[plant.port(change.destination_id).router_id]
        router.crosspoints[change.destination_id] = Crosspoint {
          source_id: change.source_id,
          salvo_id,
        }
      }

      planned
    },
  )

  made_at = Clock.now()
  _ = tx.insert_all(
    panel.log(),
    plan.changes.map(change => LogEntry {
      salvo_id,
      panel_id: panel.id,
      made_at,
      router_id: plant.port(change.destination_id).router_id,
      destination_id: change.destination_id,
      previous_source_id: change.previous_source_id,
      source_id: change.source_id,
    }),
  )

  Applied { salvo_id, plan }
}

data LogEntry is Row {
  salvo_id: Int,
  panel_id: Int,
  made_at: Moment,
  router_id: Int,
  destination_id: Int,
  previous_source_id: Int?,
  source_id: Int,
}

fn load_ports(edit tx: Tx, ids: [Int]) -> List<Port> {
  tx.all<Port>("""
    select port.*, router.name as router
    from {access.ports()} join {access.routers()} on router.id = port.router_id
    where port.id = any({ids})
    """)
}

fn crosspoints_of(routers: Map<Int, Router>) -> Crosspoints {
  var crosspoints = Crosspoints()
  for _, router in routers {
    for destination_id, crosspoint in router.crosspoints {
      crosspoints[destination_id] = crosspoint.source_id
    }
  }

  crosspoints
}
