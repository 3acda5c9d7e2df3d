// Who is calling, and which rows they may reach. A statement takes each table from one of these
// functions, so a handler can't reach a table without the caller that it asks for.

import sql
import server/auth
import server/http { SignedIn }
import server/members_sql
import server/row_ids
import server/tables
import server/verbs
import ./database

// ## Callers

pub fn sign_in(request: http.SignInRequest) -> auth.SignIn<Text> {
  members_sql.identify_caller(request, database.accounts)
}

// A person who has logged in. All engineers share the whole plant.
pub check Engineer { pub readonly session: SignedIn<Text> }

pub Engineer is verbs.Caller<Text> {
  checks = ["engineer"]

  fn admit(take by: SignedIn<Text>, _given: (), edit _tx: verbs.NoDatabase) -> Engineer {
    Engineer { session: by }
  }
}

// ## Tables

type Everything<T> = sql.Writable<T, sql.Everyone>

pub type Routers {}
Routers is tables.Shared { name = "router" }

pub Routers is row_ids.Table {
  Key = Int
  fn column() -> row_ids.Column { Routers.whole().ids_in("id") }
}

pub fn routers() -> sql.Rows<Routers> { Routers.rows().read_only() }
pub fn Engineer.routers(self) -> Everything<Routers> { Routers.rows() }

pub type Ports {}

Ports is tables.Shared {
  name = "port"
  fixed = ["router_id", "kind"]
}

pub Ports is row_ids.Table {
  Key = Int
  fn column() -> row_ids.Column { Ports.whole().ids_in("id") }
}

pub fn ports() -> sql.Rows<Ports> { Ports.rows().read_only() }
pub fn Engineer.ports(self) -> Everything<Ports> { Ports.rows() }
