// How takes become crosspoints. Ports go by their ids, which are unique across routers.
import json { Json }
import sql { Row }
import ./ports { Port }

// What a panel asks for: to see this source at this destination.
pub data Take is Json { source_id: Int, destination_id: Int }

// The source that each destination is switched to, on its own router.
pub type Crosspoints = Map<Int, Int>

// A cable from a destination of one router to a source of another. It's in use while some
// destination is switched to that source, so there's no separate record of who holds it.
pub data TieLine { id: Int, destination_id: Int, source_id: Int }
pub TieLine is Row

// The ports that a salvo names, and its routers' tie-lines with the ports at their ends. A tie-line
// is under the id of its source, and the first that's free is the one that's used.
pub data Wiring { ports: Map<Int, Port>, tie_lines: Map<Int, TieLine> }

// Why the take at `position` of a salvo can't be made, whatever the panel's rules are.
pub data Unroutable { position: Int, obstacle: Obstacle }

pub type Obstacle =
  | unknown_source
  | unknown_destination
  | tie_line_port
  | repeated_destination
  | no_free_tie_line

pub fn Wiring.port(self, id: Int) -> read Port {
  @ports.get(id) else panic("a salvo's ports, and the ends of its tie-lines, are all loaded")
}

// Returns the tie-line that this destination is using.
pub fn Wiring.line_feeding(self, crosspoints: Crosspoints, destination_id: Int) -> TieLine? {
  @tie_lines.get(try crosspoints.get(destination_id))
}

// Fails unless each take goes from a source to a destination of its own, and neither is the end of
// a tie-line. A take that named one of those could join or replace another route's signal.
pub fn Wiring.check_takes(self, takes: [Take]) {
  var named = Set<Int>()
  for position, wanted in takes {
    if @obstacle_to(wanted) is some(obstacle) { fail Unroutable { position, obstacle } }
    if named.has(wanted.destination_id) {
      fail Unroutable { position, obstacle: :repeated_destination }
    }

    named.add(wanted.destination_id)
  }
}

fn Wiring.obstacle_to(self, wanted: Take) -> Obstacle? {
  if @ports.get(wanted.source_id)?.kind is not some(:source) { return :unknown_source }
  if @ports.get(wanted.destination_id)?.kind is not some(:destination) {
    return :unknown_destination
  }

  if @tie_lines.has(wanted.source_id) { return :tie_line_port }
  if @tie_lines.any((_, line) => line.destination_id == wanted.destination_id) {
    return :tie_line_port
  }

  none
}

// Returns the crosspoints as they'd be after these takes, which have passed `check_takes`.
pub fn Wiring.expand(self, before: Crosspoints, takes: [Take]) -> Crosspoints {
  var after = copy before

  // The takes happen together, so a tie-line that one of them gives up is free for any other.
  for wanted in takes {
    if @line_kept_by(after, wanted) is none { _ = after.swap_remove(wanted.destination_id) }
  }

  for position, wanted in takes {
    if not @connect(edit after, wanted) {
      fail Unroutable { position, obstacle: :no_free_tie_line }
    }
  }

  after
}

// Returns false if the take spans routers, and has no tie-line to use.
fn Wiring.connect(self, edit crosspoints: Crosspoints, wanted: Take) -> Bool {
  if @are_on_one_router(wanted.source_id, wanted.destination_id) {
    crosspoints[wanted.destination_id] = wanted.source_id
    return true
  }

  line =
    (@line_kept_by(crosspoints, wanted) else @free_line_for(crosspoints, wanted)) else return false
  crosspoints[line.destination_id] = wanted.source_id
  crosspoints[wanted.destination_id] = line.source_id
  true
}

// A destination stays on its tie-line if that can carry its new source.
fn Wiring.line_kept_by(self, crosspoints: Crosspoints, wanted: Take) -> TieLine? {
  line = try @line_feeding(crosspoints, wanted.destination_id)
  if @can_carry(line, wanted) { line } else { none }
}

fn Wiring.free_line_for(self, crosspoints: Crosspoints, wanted: Take) -> TieLine? {
  for _, line in @tie_lines {
    if @can_carry(line, wanted)
        and not crosspoints.any((_, source_id) => source_id == line.source_id) {
      return line
    }
  }

  none
}

fn Wiring.can_carry(self, line: TieLine, wanted: Take) -> Bool {
  @are_on_one_router(wanted.source_id, line.destination_id)
    and @are_on_one_router(line.source_id, wanted.destination_id)
}

fn Wiring.are_on_one_router(self, source_id: Int, destination_id: Int) -> Bool {
  @port(source_id).router_id == @port(destination_id).router_id
}
