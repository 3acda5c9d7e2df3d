// Saves changes to the routers. A router's crosspoints and the tie-lines that lead into it are one
// group of rows. The group's own lock comes too late for what's read beforehand, so each change
// follows `access.lock_routers`.
import error
import maps
import sql { Row }
import tasks
import server/db { Tx }
import server/db_group
import server/row
import ./access { Engineer, Panel }
import ./aside
import ./holds { Holds }
import ./loading
import ./locking { Locked }
import ./logging
import ./planning { Change, Plan, Rule }
import ./wiring { Crosspoints, SentTake, Take, TieLine, Wiring }

// `salvo_id` is the salvo that last changed it, which ties it to its entry in the log.
data Crosspoint is Row { source_id: Int, salvo_id: Int }

pub data IncomingLine { from_router_id: Int, destination_id: Int, source_id: Int }
IncomingLine is Row

data Router { crosspoints: Map<Int, Crosspoint> = Map(), tie_lines: Map<Int, IncomingLine> = Map() }

fn Router.tables(edit self, edit tables: db_group.Tables) {
  tables.rows("crosspoint (router_id, destination_id)", edit @crosspoints)
  tables.rows("tie_line (to_router_id, id)", edit @tie_lines)
}

fn Router.routes_on(self, line: IncomingLine) -> i128 {
  maps.count(@crosspoints, crosspoint => crosspoint.source_id == line.source_id)
}

// The library refuses to save a router for which this is false.
fn Router.shares_no_tie_line(self) -> Bool { @tie_lines.all((_, line) => @routes_on(line) <= 1) }

fn router_key(id: Int) -> db_group.Key { db_group.key(["{id}"]) }

// ## Tie-lines

// Returns the new line's id.
pub fn add_tie_line(edit tx: Tx, _by: Engineer, to_router_id: Int, line: IncomingLine) -> Int {
  is_held = holds.load(edit tx, [line.destination_id]).has(line.destination_id)
  (_, saved) = db_group.update(
    edit tx,
    router_key(to_router_id),
    Router {},
    Router.tables,
    Router.shares_no_tie_line,
    router => {
      // Those destinations would start to carry a route that no panel's rules had been tested on.
      if router.routes_on(line) > 0 {
        fail error.conflict("a destination is switched to that source", code: "in_use")
      }

      // Any panel's take could then switch it, as the line's far end.
      if is_held {
        fail error.conflict("that destination is held", code: "held")
      }

      maps.add(edit router.tie_lines, line)
    },
  )

  maps.last_key(saved.tie_lines)
}

pub fn remove_tie_line(edit tx: Tx, _by: Engineer, to_router_id: Int, id: Int) {
  _ = db_group.update(
    edit tx,
    router_key(to_router_id),
    Router {},
    Router.tables,
    Router.shares_no_tie_line,
    router => {
      line = error.found(router.tie_lines.swap_remove(id))
      if router.routes_on(line) > 0 {
        fail error.conflict("a route is using that tie-line", code: "in_use")
      }
    },
  )
}

// ## Salvos

pub data Applied { salvo_id: Int, plan: Plan }

// Changes and logs the takes' crosspoints and places their holds, in the caller's transaction. It
// fails as `Wiring.resolve` and `planning.plan` do.
pub fn apply_salvo(
  edit tx: Tx,
  panel: Panel,
  rules: [Rule],
  sent: [SentTake],
  locked: Locked,
) -> Applied {
  // The salvo is only planned by these rules and takes, on the plant that was just loaded.
  claim before aside.plan(given_plant, _, _, _, given_rules, given_takes) {
    identical(given_rules, rules)
      and wiring.are_as_sent(given_takes, sent, locked.shown)
      and last loading.load_wiring returned loaded
      and identical(given_plant, loaded)
  }

  // It begins with the crosspoints that were loaded for the routers that are locked.
  claim before aside.plan(_, given_before, _, _, _, _) {
    last loading.load_crosspoints(_, ids) returned loaded
      and ids == locked.router_ids
      and identical(given_before, loaded)
  }

  // The routers are only switched by that plan, from the crosspoints that it began with.
  claim before switch(_, given_plant, given_before, given_plan, _) {
    last aside.plan(plant: planned_on, before: began_with) returned made
      and identical(given_plant, planned_on)
      and identical(given_before, began_with)
      and identical(given_plan, made)
  }

  // That plant is loaded for the routers that are locked, and has no named port from any other.
  claim before loading.load_wiring(_, ports, ids) {
    ids == locked.router_ids and every port in ports { ids.has(port.router_id) }
  }

  // Nobody is shown the wrong picture, even by a salvo that also switches the one they asked for.
  claim if succeeds {
    last loading.load_wiring returned loaded and every asked in sent {
      shows = loaded.origin(result.plan.after, asked.destination_id)
      shows is not none
        and (asked.source_id is none or shows == asked.source_id)
        and if asked.same_as is some(id) { shows == locked.shown.get(id) }
    }
  }

  // They're judged by the holds on their destinations, which are loaded under those locks too.
  claim before holds.load(_, ids) {
    every asked in sent { ids.has(asked.destination_id) }
  }

  claim before aside.plan(_, _, given_holds, panel_id, _, _) {
    panel_id == panel.id and last holds.load returned loaded and identical(given_holds, loaded)
  }

  // The takes' own holds are placed if, and only if, the salvo is accepted.
  claim if succeeds { holds.place returned _ }
  claim before holds.place(_, placer, given_holds, given_takes, given_id, _) {
    placer.id == panel.id
      and wiring.are_as_sent(given_takes, sent, locked.shown)
      and last aside.plan(held: judged_by) returned _
      and last switch(salvo_id: id) returned _
      and identical(given_holds, judged_by)
      and given_id == id
  }

  // What's logged, once, is the plan that they were switched by.
  claim if succeeds {
    last switch(planned: made, salvo_id: id) returned _
      and id == result.salvo_id
      and identical(made, result.plan)
  }

  claim if succeeds {
    logging.add_to_log.calls.size == 1
      and last logging.add_to_log(entries: entries) returned _
      and logging.records(entries, result.plan.changes, result.salvo_id, panel.id)
      and last loading.load_wiring returned loaded
      and last aside.plan(takes: made) returned _
      and logging.name_their_takes(entries, made, loaded, result.plan.after)
  }

  Locked { router_ids, shown } = locked
  port_ids = wiring.port_ids(sent) + shown.values()

  // A port that has only just been added to some other router is too late for this salvo.
  named = loading.load_ports(edit tx, port_ids).filter(port => router_ids.has(port.router_id))
  plant = loading.load_wiring(edit tx, named, router_ids)
  held = holds.load(edit tx, sent.map(asked => asked.destination_id))
  salvo_id = row.required(tx.execute_one<Int>("select nextval('salvo_id')"))
  before = loading.load_crosspoints(edit tx, router_ids)
  takes = plant.resolve(sent, shown)
  plan = aside.plan(plant, before, held, panel.id, rules, takes)

  _ = db_group.update_several(
    edit tx,
    Map.of(router_ids, id => (id, Router {})),
    (routers, groups) => {
      for id in router_ids {
        groups.add(router_key(id), edit routers[id], Router.tables, Router.shares_no_tie_line)
      }
    },
    routers => switch(edit routers, plant, before, plan, salvo_id),
  )

  now = Clock.now()
  logging.add_to_log(
    edit tx,
    panel,
    logging.entries_for(plan, plant, takes, salvo_id, panel.id, now),
  )
  holds.place(edit tx, panel, held, takes, salvo_id, now)
  Applied { salvo_id, plan }
}

spec fn saved_at(routers: Map<Int, Router>, router_id: Int, destination_id: Int) -> Crosspoint? {
  (try routers.get(router_id)).crosspoints.get(destination_id)
}

// Makes the plan's changes to these routers. `before` has the crosspoints that it was made from.
fn switch(
  edit routers: Map<Int, Router>,
  plant: Wiring,
  before: Crosspoints,
  planned: Plan,
  salvo_id: Int,
) {
  // The plant was read apart from the routers, and a line that it lacked would pass for a source.
  require routers.all(
    (_, router) => router.tie_lines.all((_, line) => plant.tie_lines.has(line.source_id))
  )
  require crosspoints_of(routers) == before
  proved require planned.changes.all_distinct(change => change.destination_id)

  // Each change is made on its destination's router, and nothing else is touched.
  claim every change in planned.changes {
    plant.ports.get(change.destination_id) is some(port)
      and saved_at(routers, port.router_id, change.destination_id)
        == Crosspoint { source_id: change.source_id, salvo_id }
  }

  claim every router_id: Int {
    every id: Int {
      saved_at(routers, router_id, id) == saved_at(old routers, router_id, id)
        or (plant.ports.get(id)?.router_id == router_id
          and any change in planned.changes { change.destination_id == id })
    }
  }

  claim every id: Int {
    routers.get(id)?.tie_lines == (old routers).get(id)?.tie_lines
  }

  for at, change in planned.changes {
    invariant every done in planned.changes[..at] {
      plant.ports.get(done.destination_id) is some(port)
        and saved_at(routers, port.router_id, done.destination_id)
          == Crosspoint { source_id: done.source_id, salvo_id }
    }

    invariant every router_id: Int {
      every id: Int {
        saved_at(routers, router_id, id) == saved_at(old routers, router_id, id)
          or (plant.ports.get(id)?.router_id == router_id
            and any done in planned.changes { done.destination_id == id })
      }
    }

    edit router = routers[plant.port(change.destination_id).router_id]
    router.crosspoints[change.destination_id] = Crosspoint { source_id: change.source_id, salvo_id }
  }
}

// ## Logging

// ## Loading

fn crosspoints_of(routers: Map<Int, Router>) -> Crosspoints {
  // None is left out, and none is made up.
  claim every _, router in routers {
    every id, _ in router.crosspoints { result.has(id) }
  }

  claim every id, source_id in result {
    any _, router in routers { router.crosspoints.get(id)?.source_id == source_id }
  }

  var crosspoints = Crosspoints()
  for _, router in routers {
    for destination_id, crosspoint in router.crosspoints {
      crosspoints[destination_id] = crosspoint.source_id
    }
  }

  crosspoints
}
