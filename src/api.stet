// The inputs, replies and refusals that several routes share.
import error { Sentence }
import json { Json }
import sql { Row }
import url
import server/db
import server/http
import server/owned
import ./price_book { Code }

pub data Added is Json, Row { id: Int }

// The tasks of one work order or one claim.
pub type Tasks = List<Code> where 1 <= it.size <= 100

// Reads a list's `after` and `limit` from the query string.
pub type Paging = owned.Wanted<100>

// Returns the page that a list was asked for. The library ignores any parameter that it doesn't
// read, so this refuses them, or a mistyped filter would list everything.
pub fn page_for(request: http.Request, paging: Paging, filters: [Str]) -> db.PageRequest {
  (_, query) = request.target().cut('?')
  for url.Param { name, .. } in url.parse_query(query else "") {
    if name != "after" and name != "limit" and not filters.has(name) {
      fail error.with_field(error.bad_request("isn't a parameter of this list"), name)
    }
  }

  paging.page()
}

pub data Filter { incident_id: Int? = none, crew_id: Int? = none }

// An empty filter is refused, and doesn't count as left out.
pub Filter is http.Query { null_is_none = false }

pub const filter_names: List<Str> = ["incident_id", "crew_id"]

pub fn Filter.apply<T: sql.Named>(self, take rows: sql.Rows<T>) -> sql.Rows<T> {
  if @incident_id is some(id) { rows = rows.where("incident_id = {id}") }
  if @crew_id is some(id) { rows = rows.where("crew_id = {id}") }
  rows
}

// For a field that's well formed, but doesn't make sense.
pub fn refuse(field: Str, take reason: Sentence, code: Sentence) -> error.Error {
  error.with_field(error.new(422, reason, code), field)
}
