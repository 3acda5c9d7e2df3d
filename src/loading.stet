// Reads the part of the plant that a salvo is planned on. The caller has locked those routers.
import sql { Row }
import server/db { Tx }
import ./access
import ./aside
import ./ports { Port, SavedPort }
import ./wiring { Crosspoints, TieLine, Wiring }

pub fn load_ports(edit tx: Tx, ids: [Int]) -> List<SavedPort> {
  tx.all<SavedPort>("""
    select port.*, router.name as router
    from {access.ports()} join {access.routers()} on router.id = port.router_id
    where port.id = any({ids})
    """)
}

// This has the lines that leave these routers too, since a take mustn't name either end of one.
pub fn load_wiring(edit tx: Tx, named: [SavedPort], router_ids: [Int]) -> Frozen<Wiring> {
  claim if succeeds {
    last load_lines(_, asked_for) returned lines
      and asked_for == router_ids
      and (every line in lines { result.tie_lines.has(line.source_id) })
      and (every _, line in result.tie_lines { lines.has(line) })
  }

  lines = load_lines(edit tx, router_ids)
  ends =
    load_ports(edit tx, lines.map(line => line.source_id) + lines.map(line => line.destination_id))
  plant = aside.compute(() => wiring_of(named, ends, lines))
  prove identical(plant, wiring_of(named, ends, lines))
  plant
}

// It's frozen so that the request's core needn't copy it.
fn wiring_of(named: [SavedPort], ends: [SavedPort], lines: [TieLine]) -> Frozen<Wiring> {
  claim (every line in lines { result.tie_lines.has(line.source_id) })
    and (every _, line in result.tie_lines { lines.has(line) })

  Frozen.of(Wiring {
    ports: Map.of(named + ends, saved => (saved.id, Port(saved))),
    // `TieLines` compares every two lines, which is a million steps for 1,000 of them.
    // allow(slow-guard): the proofs rely on that check, and it runs aside.
    tie_lines: Map.of(lines, line => (line.source_id, line)),
  })
}

fn load_lines(edit tx: Tx, router_ids: [Int]) -> List<TieLine> {
  tx.all<TieLine>("""
    select * from {access.tie_lines()}
    where from_router_id = any({router_ids}) or to_router_id = any({router_ids}) order by id
    """)
}

data Switched is Row { destination_id: Int, source_id: Int }

// The planner can't run aside during a group's change, so these are read ahead of that.
pub fn load_crosspoints(edit tx: Tx, router_ids: [Int]) -> Crosspoints {
  rows = tx.all<Switched>("""
    select destination_id, source_id from {access.crosspoints()}
    where router_id = any({router_ids}) order by router_id, destination_id
    """)
  Map.of(rows, switched => (switched.destination_id, switched.source_id))
}
