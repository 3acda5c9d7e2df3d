// Saves changes to the routers. A router's crosspoints and the tie-lines that lead into it are one
// group of rows. The group's own lock comes too late for what's read beforehand, so each change
// follows `access.lock_routers`.
import error
import maps
import sql { Row }
import server/db { Tx }
import server/db_group
import ./access { Engineer }
import ./planning { Plan }
import ./wiring { Crosspoints, Wiring }

// `salvo_id` is the salvo that last changed it, which ties it to its entry in the log.
data Crosspoint is Row { source_id: Int, salvo_id: Int }

pub data IncomingLine { from_router_id: Int, destination_id: Int, source_id: Int }
IncomingLine is Row

data Router { crosspoints: Map<Int, Crosspoint> = Map(), tie_lines: Map<Int, IncomingLine> = Map() }

fn Router.tables(edit self, edit tables: db_group.Tables) {
  tables.rows("crosspoint (router_id, destination_id)", edit @crosspoints)
  tables.rows("tie_line (to_router_id, id)", edit @tie_lines)
}

fn Router.routes_on(self, line: IncomingLine) -> i128 {
  maps.count(@crosspoints, crosspoint => crosspoint.source_id == line.source_id)
}

// The library refuses to save a router for which this is false.
fn Router.shares_no_tie_line(self) -> Bool { @tie_lines.all((_, line) => @routes_on(line) <= 1) }

fn router_key(id: Int) -> db_group.Key { db_group.key(["{id}"]) }

// ## Tie-lines

// Saves a line that tie_lines.stet has checked, and returns its id.
pub fn save_new_line(edit tx: Tx, _by: Engineer, to_router_id: Int, line: IncomingLine) -> Int {
  (_, saved) = db_group.update(
    edit tx,
    router_key(to_router_id),
    Router {},
    Router.tables,
    Router.shares_no_tie_line,
    router => maps.add(edit router.tie_lines, line),
  )

  maps.last_key(saved.tie_lines)
}

// Fails with 404 if the line has gone, or 409 if it isn't idle.
pub fn delete_idle_line(edit tx: Tx, _by: Engineer, to_router_id: Int, id: Int) {
  _ = db_group.update(
    edit tx,
    router_key(to_router_id),
    Router {},
    Router.tables,
    Router.shares_no_tie_line,
    router => {
      line = error.found(router.tie_lines.swap_remove(id))
      if router.routes_on(line) > 0 {
        fail error.conflict("a route is using that tie-line", code: "in_use")
      }
    },
  )
}

// ## Crosspoints

// Saves a plan that was made on `plant`, from these routers' crosspoints as `before` has them.
pub fn save_plan(
  edit tx: Tx,
  router_ids: [Int],
  plant: Wiring,
  before: Crosspoints,
  plan: Plan,
  salvo_id: Int,
) {
  proved require plan.changes.all_distinct(change => change.destination_id)

  _ = db_group.update_several(
    edit tx,
    Map.of(router_ids, id => (id, Router {})),
    (routers, groups) => {
      for id in router_ids {
        groups.add(router_key(id), edit routers[id], Router.tables, Router.shares_no_tie_line)
      }
    },
    routers => switch(edit routers, plant, before, plan, salvo_id),
  )
}

spec fn saved_at(routers: Map<Int, Router>, router_id: Int, destination_id: Int) -> Crosspoint? {
  (try routers.get(router_id)).crosspoints.get(destination_id)
}

// Makes the plan's changes to these routers. `before` has the crosspoints that it was made from.
fn switch(
  edit routers: Map<Int, Router>,
  plant: Wiring,
  before: Crosspoints,
  planned: Plan,
  salvo_id: Int,
) {
  // The plant was read apart from the routers, and a line that it lacked would pass for a source.
  require routers.all(
    (_, router) => router.tie_lines.all((_, line) => plant.tie_lines.has(line.source_id))
  )
  require crosspoints_of(routers) == before
  proved require planned.changes.all_distinct(change => change.destination_id)

  // Each change is made on its destination's router, and nothing else is touched.
  claim every change in planned.changes {
    plant.ports.get(change.destination_id) is some(port)
      and saved_at(routers, port.router_id, change.destination_id)
        == Crosspoint { source_id: change.source_id, salvo_id }
  }

  claim every router_id: Int {
    every id: Int {
      saved_at(routers, router_id, id) == saved_at(old routers, router_id, id)
        or (plant.ports.get(id)?.router_id == router_id
          and any change in planned.changes { change.destination_id == id })
    }
  }

  claim every id: Int {
    routers.get(id)?.tie_lines == (old routers).get(id)?.tie_lines
  }

  for at, change in planned.changes {
    invariant every done in planned.changes[..at] {
      plant.ports.get(done.destination_id) is some(port)
        and saved_at(routers, port.router_id, done.destination_id)
          == Crosspoint { source_id: done.source_id, salvo_id }
    }

    invariant every router_id: Int {
      every id: Int {
        saved_at(routers, router_id, id) == saved_at(old routers, router_id, id)
          or (plant.ports.get(id)?.router_id == router_id
            and any done in planned.changes { done.destination_id == id })
      }
    }

    edit router = routers[plant.port(change.destination_id).router_id]
    router.crosspoints[change.destination_id] = Crosspoint { source_id: change.source_id, salvo_id }
  }
}

fn crosspoints_of(routers: Map<Int, Router>) -> Crosspoints {
  // None is left out, and none is made up.
  claim every _, router in routers {
    every id, _ in router.crosspoints { result.has(id) }
  }

  claim every id, source_id in result {
    any _, router in routers { router.crosspoints.get(id)?.source_id == source_id }
  }

  var crosspoints = Crosspoints()
  for _, router in routers {
    for destination_id, crosspoint in router.crosspoints {
      crosspoints[destination_id] = crosspoint.source_id
    }
  }

  crosspoints
}
