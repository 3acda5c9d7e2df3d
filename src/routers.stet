// The routes that describe the plant's routers and their ports.
import error
import json { Json }
import sql { Row }
import server/db { Page, Tx }
import server/http { Created, SignedIn }
import server/row_ids { Id }
import server/verbs { Verbs }
import ./access { Engineer, Ports, Routers }
import ./api { Name, NoSearch, Paged }
import ./engineer_calls
import ./ports { Attributes, Kind }

pub fn add_routes(edit router: http.Router<Text>) {
  router.change("POST /routers", add_router)
  engineer_calls.add_edit_route(edit router, "POST /routers/:id/ports", add_port)
  engineer_calls.add_edit_route(edit router, "PUT /ports/:id", relabel_port)

  router.with(access.engineers_and_panels, group => {
    group.read("GET /routers", list_routers)
    group.query("GET /routers/:id/ports", list_ports)
  })
}

data NewRouter is Json { name: Name }
data Router is Json, Row { id: Id<Routers>, name: Text }

fn add_router(engineer: Engineer, edit tx: Tx, new: NewRouter) -> Created<Router> {
  added = tx.execute_one<Router>("""
    insert into {engineer.routers()} (name) values ({new.name})
    on conflict (name) do nothing returning *
    """)
  Created(added else fail error.conflict("another router has that name", code: "name_taken"))
}

fn list_routers(_: SignedIn<Text>, query: Paged<NoSearch>) -> Page<Router> {
  db.page<Router>(access.routers(), "id", query.page)
}

pub fn check_exists(edit tx: Tx, id: Int) { _ = error.found(tx.find<Router>(access.routers(), id)) }

data NewPort is Json { kind: Kind, name: Name, attributes: Attributes = Map() }

data PortView is Json, Row {
  id: Id<Ports>,
  router_id: Int,
  kind: Kind,
  name: Text,
  attributes: json.AsText<Attributes>,
}

fn add_port(engineer: Engineer, edit tx: Tx, id: Int, new: NewPort) -> Created<PortView> {
  check_exists(edit tx, id)
  ports = engineer.lock_ports(edit tx, id)
  added = tx.execute_one<PortView>("""
    insert into {ports} (router_id, kind, name, attributes)
    values ({id}, {new.kind}, {new.name}, {json.AsText(new.attributes)})
    on conflict (router_id, kind, name) do nothing returning *
    """)
  Created(added else fail port_name_taken())
}

fn port_name_taken() -> error.Error {
  error.conflict("the router has another port of that kind and name", code: "name_taken")
}

fn list_ports(_: SignedIn<Text>, edit tx: Tx, id: Int, query: Paged<NoSearch>) -> Page<PortView> {
  check_exists(edit tx, id)
  tx.page<PortView>(access.ports().where("router_id = {id}"), "id", query.page)
}

// Both are required, so that leaving the attributes out can't erase them.
data PortLabel is Json { name: Name, attributes: Attributes }

fn relabel_port(engineer: Engineer, edit tx: Tx, id: Int, label: PortLabel) -> PortView {
  router_id = error.found(access.routers_of(edit tx, [id]).first())
  ports = engineer.lock_ports(edit tx, router_id)
  changed = tx.execute_one<PortView>("""
    update {ports} set name = {label.name}, attributes = {json.AsText(label.attributes)}
    where id = {id} returning *
    """) catch error.Error { cause: :duplicate(_), .. } {
    fail port_name_taken()
  }

  error.found(changed)
}
