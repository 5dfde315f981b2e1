// What the routes that list rows share: their paging, and their filters.
import error
import format
import sql { Row }
import url
import server/db
import server/http
import server/owned

// Reads a list's `after` and `limit` from the query string.
pub type Paging = owned.Wanted<100>

// A record whose fields are a list's filters.
pub trait Filters: http.Query {
  const names: List<Str> = format.names_of<Self, http.InQuery>()
}

pub data NoFilters is http.Query, Filters {}

// Returns the page that a list was asked for. The library ignores any parameter that it doesn't
// read, so this refuses them, or a mistyped filter would list everything.
pub fn page_for<F: Filters>(request: http.Request, paging: Paging) -> db.PageRequest {
  (_, query) = request.target().cut('?')
  for url.Param { name, .. } in url.parse_query(query else "") {
    if name != "after" and name != "limit" and not F.names.has(name) {
      fail error.with_field(error.bad_request("isn't a parameter of this list"), name)
    }
  }

  paging.page()
}

// ## Lists whose rows each have an incident and a crew

pub data Filter is Filters { incident_id: Int? = none, crew_id: Int? = none }

// An empty filter is refused, and doesn't count as left out.
pub Filter is http.Query { null_is_none = false }

pub fn Filter.apply<T: sql.Named>(self, take rows: sql.Rows<T>) -> sql.Rows<T> {
  Filter { incident_id, crew_id } = self  // With no `..`, so that a new filter can't be left out.
  if incident_id is some(id) { rows = rows.where("incident_id = {id}") }
  if crew_id is some(id) { rows = rows.where("crew_id = {id}") }
  rows
}

// Filters the rows, and returns the page of them that was asked for, by rising id. A handler takes
// `filter` and `paging` as two inputs, so that a bad filter is the first thing to be refused.
pub fn filtered<Item: Row + Owned, T: sql.Named>(
  take rows: sql.Rows<T>,
  filter: Filter,
  paging: Paging,
  request: http.Request,
) -> db.Page<Item> {
  db.page<Item>(filter.apply(rows), "id", page_for<Filter>(request, paging))
}
