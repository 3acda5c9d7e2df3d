// The routes by which engineers link routers.
import error
import json { Json }
import sql { Row }
import server/db { Page, Tx }
import server/http { Created }
import server/row
import server/verbs { Verbs }
import ./access { Engineer }
import ./api { NoSearch, Paged }
import ./engineer_calls
import ./ports { Kind }
import ./switching

pub fn add_routes(edit router: http.Router<Text>) {
  engineer_calls.add_edit_route(edit router, "POST /tie-lines", add_tie_line)
  router.read("GET /tie-lines", list_tie_lines)
  engineer_calls.add_edit_route(edit router, "DELETE /tie-lines/:id", remove_tie_line)
}

// The signal leaves one router at `destination_id`, and enters the other at `source_id`.
data NewTieLine is Json { destination_id: Int, source_id: Int }

// `used_by` is the destination that it's feeding, or none if it's free.
data TieLineView is Row {
  id: Int,
  from_router_id: Int,
  destination_id: Int,
  to_router_id: Int,
  source_id: Int,
  used_by: Int?,
}

TieLineView is Json { writes_null = true }

fn views() -> sql.Rows<TieLineView> {
  """
    select tie_line.*, crosspoint.destination_id as used_by
    from {access.tie_lines()} left join {access.crosspoints()}
      on crosspoint.router_id = tie_line.to_router_id and crosspoint.source_id = tie_line.source_id
    """
}

fn add_tie_line(engineer: Engineer, edit tx: Tx, new: NewTieLine) -> Created<TieLineView> {
  from_router_id = error.check_field(
    "destination_id",
    router_of(edit tx, :destination, new.destination_id),
    "isn't a destination",
  )
  to_router_id =
    error.check_field("source_id", router_of(edit tx, :source, new.source_id), "isn't a source")
  error.check(from_router_id != to_router_id, "a tie-line links two different routers")

  access.lock_routers(edit tx, [from_router_id, to_router_id])
  check_ports_are_free(edit tx, new, to_router_id)
  line = switching.IncomingLine {
    from_router_id,
    destination_id: new.destination_id,
    source_id: new.source_id,
  }

  id = switching.save_new_line(edit tx, engineer, to_router_id, line)
  Created(row.required(tx.find<TieLineView>(views(), id)))
}

fn router_of(edit tx: Tx, kind: Kind, port_id: Int) -> Int? {
  tx.one<Int>("select router_id from {access.ports()} where id = {port_id} and kind = {kind}")
}

// What a new line's two ports are already used for.
data PortUses is Row {
  line_with_either_port: Int?,
  line_feeding_destination: Int?,
  is_source_routed: Bool,
  is_destination_held: Bool,
}

// Fails with 409 for the first of those uses. The caller has locked both routers.
fn check_ports_are_free(edit tx: Tx, new: NewTieLine, to_router_id: Int) {
  NewTieLine { destination_id, source_id } = new
  found = row.required(tx.one<PortUses>("""
    select
      (select id from {access.tie_lines()}
        where destination_id = {destination_id} or source_id = {source_id} limit 1)
        as line_with_either_port,
      (select id from {views()} line where used_by = {destination_id}) as line_feeding_destination,
      exists (select 1 from {access.crosspoints()}
        where router_id = {to_router_id} and source_id = {source_id}) as is_source_routed,
      exists (select 1 from {access.holds()} where destination_id = {destination_id})
        as is_destination_held
    """))

  if found.line_with_either_port is some(other) {
    fail error.conflict("tie-line {other} has one of those ports", code: "port_taken")
  }

  // No take may name a tie-line's port, so that destination couldn't give the other line up.
  if found.line_feeding_destination is some(other) {
    fail error.conflict("that destination is using tie-line {other}", code: "in_use")
  }

  // Its destinations would start to carry a route that no panel's rules had been tested on.
  if found.is_source_routed {
    fail error.conflict("a destination is switched to that source", code: "in_use")
  }

  // Any panel's take could then switch it, as the line's far end.
  if found.is_destination_held {
    fail error.conflict("that destination is held", code: "held")
  }
}

fn list_tie_lines(_: Engineer, query: Paged<NoSearch>) -> Page<TieLineView> {
  db.page<TieLineView>(views(), "id", query.page)
}

fn remove_tie_line(engineer: Engineer, edit tx: Tx, id: Int) {
  line = error.found(tx.find<TieLineView>(views(), id))
  access.lock_routers(edit tx, [line.from_router_id, line.to_router_id])
  switching.delete_idle_line(edit tx, engineer, line.to_router_id, id)
}
