// The routes that describe the plant's routers.
import error
import json { Json }
import sql { Row }
import server/db { Page, Tx }
import server/http { Created, SignedIn }
import server/row_ids { Id }
import server/verbs { Verbs }
import ./access { Engineer, Routers }
import ./api { Name, Paging }

pub fn add_routes(edit router: http.Router<Text>) {
  router.change("POST /routers", add_router)
  router.read("GET /routers", list_routers)
}

data NewRouter is Json { name: Name }
data Router is Json, Row { id: Id<Routers>, name: Text }

fn add_router(engineer: Engineer, edit tx: Tx, new: NewRouter) -> Created<Router> {
  added = tx.execute_one<Router>("""
    insert into {engineer.routers()} (name) values ({new.name})
    on conflict (name) do nothing returning *
    """)
  Created(added else fail error.conflict("another router has that name", code: "name_taken"))
}

fn list_routers(_: SignedIn<Text>, paging: Paging) -> Page<Router> {
  db.page<Router>(access.routers(), "id", paging.page())
}
