// What the routes' inputs have in common.
import error
import format
import url
import server/db
import server/http { InQuery, Query, Request }
import server/owned

pub type Name = Text where 1 <= it.char_count() <= 100

// ## Queries
// The library ignores a name that it doesn't know, so each list takes one of these two instead.

// A long list's query, which may have `after`, `limit` and the fields of S.
pub type Paged<S> { pub readonly search: S, pub readonly page: db.PageRequest }

pub data NoSearch {}
pub NoSearch is Query

type Paging = owned.Wanted<500>

const names_in<T: Query>: List<Str> = format.names_of<T, InQuery>()

pub Paged<S: Query + Owned + http.Input> is http.Input {
  source = :query

  fn read(request: Request, _name: Str) -> Paged<S> {
    check_names(request, names_in<S> + names_in<Paging>)
    sent = request.any_sent()
    Paged { search: sent.read<S>(), page: sent.read<Paging>().page() }
  }
}

// The query of a list that's always sent whole.
pub type NoQuery {}

pub NoQuery is http.Input {
  source = :query

  fn read(request: Request, _name: Str) -> NoQuery {
    check_names(request, [])
    NoQuery {}
  }
}

fn check_names(request: Request, known: [Str]) {
  query = request.target().cut('?').1 else return
  for param in url.parse_query(query) {
    if not known.has(param.name) {
      fail error.with_field(error.bad_request("this list doesn't take that name"), param.name)
    }
  }
}
