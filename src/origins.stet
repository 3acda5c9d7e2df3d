// The source that each destination shows. A route can only be changed under the lock of its
// destination's router, even at the far end of its tie-line, so that one lock keeps it as it is.
import sql { Row }
import server/db { Tx }
import ./access

// `origin_id` is the source that the destination shows, which is on another router if `source_id`
// is the end of a tie-line.
pub data Route is Row { router_id: Int, destination_id: Int, source_id: Int, origin_id: Int }

pub fn views() -> sql.Rows<Route> {
  """
    select here.router_id, here.destination_id, here.source_id,
      coalesce(far.source_id, here.source_id) as origin_id
    from {access.crosspoints()} here
      left join {access.tie_lines()} on tie_line.source_id = here.source_id
      left join {access.crosspoints()} far on far.destination_id = tie_line.destination_id
    """
}

// Each is under the id of its destination. One that has nothing routed to it is left out.
pub type Origins = Map<Int, Int>

pub fn load(edit tx: Tx, destination_ids: [Int]) -> Origins {
  rows =
    tx.all<Route>("select * from {views()} route where destination_id = any({destination_ids})")
  Map.of(rows, route => (route.destination_id, route.origin_id))
}

// Returns the routers of the sources that these destinations show.
pub fn routers(edit tx: Tx, destination_ids: [Int]) -> List<Int> {
  shown = load(edit tx, destination_ids)
  access.routers_of(edit tx, shown.values())
}
