// A small plant for tests. A port's id has three digits: its router, 1 for a source or 2 for a
// destination, and its number. Numbers 1 to 3 are ordinary, and those from 7 are tie-lines' ends.
import json
import ./holds { Mode, Terms }
import ./ports { Attributes, Port, SavedPort }
import ./wiring { SentTake, Take, TieLine, Wiring }

// Two lead from router 1 to router 2, one leads back, and one leads from router 3 to router 2.
pub const sample_lines: List<TieLine> = [
  TieLine { id: 1, destination_id: 127, source_id: 217 },
  TieLine { id: 2, destination_id: 128, source_id: 218 },
  TieLine { id: 3, destination_id: 227, source_id: 117 },
  TieLine { id: 4, destination_id: 327, source_id: 219 },
]

// Source 1 of each router is a program and destination 1 is a transmitter. Source 3 has no
// category.
pub fn label_of(id: Int) -> Text? {
  match id % 100 {
    11 => "program"
    12 => "camera"
    13 => none
    21 => "transmitter"
    22 | 23 => "monitor"
    else => "tie"
  }
}

// A source's label is its category, and a destination's is its level.
pub fn attributes_of(id: Int, label: Str?) -> Text {
  text = label else return `{}`
  json.object().put(if id % 100 < 20 { "category" } else { "level" }, text).finish()
}

pub fn sample_port(id: Int) -> SavedPort { labeled_port(id, label_of(id)) }

pub fn labeled_port(id: Int, label: Str?) -> SavedPort {
  SavedPort {
    id,
    router_id: id / 100,
    router: "Router {id / 100}",
    kind: if id % 100 < 20 { :source } else { :destination },
    name: "Port {id}",
    attributes: json.AsText(json.decode<Attributes>(attributes_of(id, label))),
  }
}

pub fn sample_port_ids() -> List<Int> {
  var ids = List<Int>()
  for router in 1..=3 {
    for number in [11, 12, 13, 21, 22, 23] { ids.push(router * 100 + number) }
  }

  for line in sample_lines { ids.extend([line.destination_id, line.source_id]) }
  ids
}

pub fn sample_wiring() -> Wiring {
  Wiring {
    ports: Map.of(sample_port_ids(), id => (id, Port(sample_port(id)))),
    tie_lines: Map.of(sample_lines, line => (line.source_id, line)),
  }
}

// Each pair is a source and a destination.
pub fn takes_of(pairs: [(Int, Int)]) -> List<Take> {
  pairs.map(((source_id, destination_id)) => Take { source_id, destination_id })
}

pub fn as_sent(takes: [Take]) -> List<SentTake> {
  takes.map(wanted => {
    SentTake {
      source_id: wanted.source_id,
      destination_id: wanted.destination_id,
      hold: wanted.hold,
    }
  })
}

pub fn by_source(source_id: Int, destination_id: Int) -> SentTake {
  SentTake { source_id, destination_id }
}

pub fn holding(
  source_id: Int,
  destination_id: Int,
  mode: Mode,
  reason: holds.Reason? = none,
) -> SentTake {
  SentTake { source_id, destination_id, hold: Terms { mode, reason } }
}

pub fn same_as(other_id: Int, destination_id: Int, hold: Terms? = none) -> SentTake {
  SentTake { same_as: other_id, destination_id, hold }
}
