// The routes that show the crosspoints and the holds as they are, and how they came to be so.
import json { Json }
import sql { Row }
import server/db { Page, Tx }
import server/http { SignedIn }
import server/verbs { Verbs }
import ./access { Engineer }
import ./api { NoSearch, Paged }
import ./holds { Action, Hold, Mode }
import ./origins
import ./routers

pub fn add_routes(edit router: http.Router<Text>) {
  router.read("GET /log", list_log)
  router.read("GET /hold-log", list_history)
  router.with(access.engineers_and_panels, group => {
    group.query("GET /routers/:id/crosspoints", list_crosspoints)
    group.read("GET /holds", list_holds)
  })
}

data CrosspointView { destination_id: Int, source_id: Int, origin_id: Int, hold: Hold? = none }
CrosspointView is Row { skip hold }
CrosspointView is Json { writes_null = true }

fn list_crosspoints(
  _: SignedIn<Text>,
  edit tx: Tx,
  id: Int,
  query: Paged<NoSearch>,
) -> Page<CrosspointView> {
  routers.check_exists(edit tx, id)
  rows: sql.Rows<CrosspointView> = "select * from {origins.views()} route where router_id = {id}"
  var page = tx.page<CrosspointView>(rows, "destination_id", query.page)
  held = holds.load(edit tx, page.items.map(item => item.destination_id))
  for edit item in page.items { item.hold = held.get(item.destination_id) }
  page
}

data HoldSearch is http.Query { panel_id: Int? = none, router_id: Int? = none }

fn list_holds(_: SignedIn<Text>, query: Paged<HoldSearch>) -> Page<Hold> {
  var rows = holds.views()
  if query.search.panel_id is some(id) { rows = rows.where("panel_id = {id}") }
  if query.search.router_id is some(id) {
    rows = rows.where(
      "destination_id in (select port.id from {access.ports()} where port.router_id = {id})"
    )
  }

  db.page<Hold>(rows, "destination_id", query.page)
}

// The names are those that the panel, the router and the ports have now.
data Entry is Row {
  id: Int,
  made_at: Moment,
  salvo_id: Int,
  panel_id: Int,
  panel: Text,
  router_id: Int,
  router: Text,
  destination_id: Int,
  destination: Text,
  source_id: Int,
  source: Text,
  previous_source_id: Int?,
  take_source_id: Int,
  take_destination_id: Int,
}

Entry is Json { writes_null = true }

data Search is http.Query {
  salvo_id: Int? = none,
  panel_id: Int? = none,
  router_id: Int? = none,
  destination_id: Int? = none,
  since: Moment? = none,
  before: Moment? = none,
}

fn list_log(engineer: Engineer, query: Paged<Search>) -> Page<Entry> {
  var rows: sql.Rows<Entry> = """
    select log_entry.*, panel.name as panel, router.name as router,
      destination.name as destination, source.name as source
    from {engineer.log()}
      join {engineer.panels()} on panel.id = log_entry.panel_id
      join {access.routers()} on router.id = log_entry.router_id
      join {access.ports()} destination on destination.id = log_entry.destination_id
      join {access.ports()} source on source.id = log_entry.source_id
    """
  if query.search.salvo_id is some(id) { rows = rows.where("salvo_id = {id}") }
  if query.search.panel_id is some(id) { rows = rows.where("panel_id = {id}") }
  if query.search.router_id is some(id) { rows = rows.where("router_id = {id}") }
  if query.search.since is some(time) { rows = rows.where("made_at >= {time}") }
  if query.search.before is some(time) { rows = rows.where("made_at < {time}") }

  // What a destination shows can change at the far end of its tie-line, so those entries count too.
  if query.search.destination_id is some(id) {
    rows = rows.where_any(["destination_id = {id}", "take_destination_id = {id}"])
  }

  db.page<Entry>(rows, "id desc", query.page)
}

// `engineer` is the name of the one who released the hold, if one did.
data HoldEntry is Row {
  id: Int,
  action: Action,
  made_at: Moment,
  destination_id: Int,
  panel_id: Int,
  mode: Mode,
  reason: Text?,
  salvo_id: Int?,
  engineer: Text?,
}

HoldEntry is Json { writes_null = true }

data HistorySearch is http.Query { destination_id: Int? = none, panel_id: Int? = none }

fn list_history(engineer: Engineer, query: Paged<HistorySearch>) -> Page<HoldEntry> {
  var rows = engineer.history()
  if query.search.destination_id is some(id) { rows = rows.where("destination_id = {id}") }
  if query.search.panel_id is some(id) { rows = rows.where("panel_id = {id}") }
  db.page<HoldEntry>(rows, "id desc", query.page)
}
