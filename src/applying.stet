// The steps of a salvo whose routers are locked: load the plant, plan the changes, switch the
// routers, write the log and place the holds. The claims follow those steps in order.
import server/db { Tx }
import server/row
import ./access { Panel }
import ./aside
import ./holds
import ./loading
import ./locking { Locked }
import ./logging
import ./planning { Plan, Rule }
import ./switching
import ./wiring { SentTake }

pub data Applied { salvo_id: Int, plan: Plan }

// Changes and logs the takes' crosspoints and places their holds, in the caller's transaction. It
// fails as `Wiring.resolve` and `planning.plan` do.
pub fn apply_salvo(
  edit tx: Tx,
  panel: Panel,
  rules: [Rule],
  sent: [SentTake],
  locked: Locked,
) -> Applied {
  // Loading. The plant is that of the locked routers, and has no named port from any other.
  claim before loading.load_wiring(_, ports, ids) {
    ids == locked.router_ids and every port in ports { ids.has(port.router_id) }
  }

  // The holds are loaded for every destination that the salvo names.
  claim before holds.load(_, ids) {
    every asked in sent { ids.has(asked.destination_id) }
  }

  // Planning. The planner gets the rules, the takes as they were sent, and the loaded plant.
  claim before aside.plan(given_plant, _, _, _, given_rules, given_takes) {
    identical(given_rules, rules)
      and wiring.are_as_sent(given_takes, sent, locked.shown)
      and last loading.load_wiring returned loaded
      and identical(given_plant, loaded)
  }

  // The planner gets the crosspoints that were loaded for the locked routers.
  claim before aside.plan(_, given_before, _, _, _, _) {
    last loading.load_crosspoints(_, ids) returned loaded
      and ids == locked.router_ids
      and identical(given_before, loaded)
  }

  // The planner gets the holds that were loaded, and judges them for this panel.
  claim before aside.plan(_, _, given_holds, panel_id, _, _) {
    panel_id == panel.id and last holds.load returned loaded and identical(given_holds, loaded)
  }

  // Nobody is shown the wrong picture, even by a salvo that also switches the one they asked for.
  claim if succeeds {
    last loading.load_wiring returned loaded and every asked in sent {
      shows = loaded.origin(result.plan.after, asked.destination_id)
      shows is not none
        and (asked.source_id is none or shows == asked.source_id)
        and if asked.same_as is some(id) { shows == locked.shown.get(id) }
    }
  }

  // Switching. The routers get the planner's plan, with the plant and crosspoints that it had.
  claim before switching.switch(_, given_plant, given_before, given_plan, _) {
    last aside.plan(plant: planned_on, before: began_with) returned made
      and identical(given_plant, planned_on)
      and identical(given_before, began_with)
      and identical(given_plan, made)
  }

  // The result has the plan and the salvo's id that the routers were switched by.
  claim if succeeds {
    last switching.switch(planned: made, salvo_id: id) returned _
      and id == result.salvo_id
      and identical(made, result.plan)
  }

  // Logging. The log is written once, with an entry for each change that names its take.
  claim if succeeds {
    logging.add_to_log.calls.size == 1
      and last logging.add_to_log(entries: entries) returned _
      and logging.records(entries, result.plan.changes, result.salvo_id, panel.id)
      and last loading.load_wiring returned loaded
      and last aside.plan(takes: made) returned _
      and logging.name_their_takes(entries, made, loaded, result.plan.after)
  }

  // Holding. A salvo that's accepted places its takes' holds.
  claim if succeeds { holds.place returned _ }

  // Holds are only placed once the routers are switched, and over those that the planner saw.
  claim before holds.place(_, placer, given_holds, given_takes, given_id, _) {
    placer.id == panel.id
      and wiring.are_as_sent(given_takes, sent, locked.shown)
      and last aside.plan(held: judged_by) returned _
      and last switching.switch(salvo_id: id) returned _
      and identical(given_holds, judged_by)
      and given_id == id
  }

  Locked { router_ids, shown } = locked
  port_ids = wiring.port_ids(sent) + shown.values()

  // A port that has only just been added to some other router is too late for this salvo.
  named = loading.load_ports(edit tx, port_ids).filter(port => router_ids.has(port.router_id))
  plant = loading.load_wiring(edit tx, named, router_ids)
  held = holds.load(edit tx, sent.map(asked => asked.destination_id))
  salvo_id = row.required(tx.execute_one<Int>("select nextval('salvo_id')"))
  before = loading.load_crosspoints(edit tx, router_ids)
  takes = plant.resolve(sent, shown)
  plan = aside.plan(plant, before, held, panel.id, rules, takes)

  switching.save_plan(edit tx, router_ids, plant, before, plan, salvo_id)
  now = Clock.now()
  new_entries = logging.entries_for(plan, plant, takes, salvo_id, panel.id, now)
  logging.add_to_log(edit tx, panel, new_entries)
  holds.place(edit tx, panel, held, takes, salvo_id, now)
  Applied { salvo_id, plan }
}
