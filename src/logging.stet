// Writes the log, which has one entry for each crosspoint that a salvo changes. review.stet reads
// it.
import sql { Row }
import server/db { Tx }
import ./access { Panel }
import ./planning { Change, Plan }
import ./wiring { Crosspoints, Take, Wiring }

data LogEntry is Row {
  salvo_id: Int,
  panel_id: Int,
  made_at: Moment,
  router_id: Int,
  destination_id: Int,
  previous_source_id: Int?,
  source_id: Int,
  take_source_id: Int,
  take_destination_id: Int,
}

// There's an entry for each change, which says what it was and who made it, and no other.
pub spec fn records(entries: [LogEntry], changes: [Change], salvo_id: Int, panel_id: Int) -> Bool {
  entries.size == changes.size and every i, entry in entries {
    entry.salvo_id == salvo_id
      and entry.panel_id == panel_id
      and entry.destination_id == changes[i].destination_id
      and entry.previous_source_id == changes[i].previous_source_id
      and entry.source_id == changes[i].source_id
  }
}

spec fn is_for(wanted: Take, destination_id: Int, plant: Wiring, after: Crosspoints) -> Bool {
  wanted.destination_id == destination_id
    or plant.passes(after, wanted.destination_id, destination_id)
}

pub spec fn name_their_takes(
  entries: [LogEntry],
  takes: [Take],
  plant: Wiring,
  after: Crosspoints,
) -> Bool {
  every entry in entries {
    any wanted in takes {
      entry.take_source_id == wanted.source_id
        and entry.take_destination_id == wanted.destination_id
        and is_for(wanted, entry.destination_id, plant, after)
    }
  }
}

pub fn entries_for(
  plan: Plan,
  plant: Wiring,
  takes: [Take],
  salvo_id: Int,
  panel_id: Int,
  made_at: Moment,
) -> List<LogEntry> {
  claim records(result, plan.changes, salvo_id, panel_id)
  claim name_their_takes(result, takes, plant, plan.after)

  take_for = takes_by_destination(plant, plan.after, takes)
  plan.changes.map(change => LogEntry {
    salvo_id,
    panel_id,
    made_at,
    router_id: plant.port(change.destination_id).router_id,
    destination_id: change.destination_id,
    previous_source_id: change.previous_source_id,
    source_id: change.source_id,
    take_source_id: take_for[change.destination_id].source_id,
    take_destination_id: take_for[change.destination_id].destination_id,
  })
}

pub fn add_to_log(edit tx: Tx, panel: Panel, entries: [LogEntry]) {
  _ = tx.insert_all(panel.log(), entries)
}

// Finds the take that each of a salvo's crosspoints is for.
fn takes_by_destination(plant: Wiring, after: Crosspoints, takes: [Take]) -> Map<Int, Take> {
  claim every id, wanted in result { takes.has(wanted) and is_for(wanted, id, plant, after) }

  var found = Map<Int, Take>()
  for wanted in takes {
    found[wanted.destination_id] = wanted
    if plant.line_feeding(after, wanted.destination_id) is some(line) {
      found[line.destination_id] = wanted
    }
  }

  found
}
